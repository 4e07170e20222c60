import ./samples { load }

test "contents are weighed exactly" {
  loads = [load(1, tons: 81, iron: 613, impurity: 47), load(2, tons: 120, iron: 500, impurity: 10)]
  expect contents(loads) == Contents { tons: 201, iron_kg: 109_653, impurity_kg: 5007 }
  expect contents([]) == Contents { tons: 0, iron_kg: 0, impurity_kg: 0 }
}

test "a heavier load counts for more in a blend" {
  loads = [load(1, tons: 80, iron: 600, impurity: 80), load(2, tons: 120, iron: 650, impurity: 30)]
  expect blend(loads) == Quality { iron: 630, impurity: 50 }
}

test "rounding never flatters a blend" {
  loads = [load(1, tons: 80, iron: 619, impurity: 51), load(2, tons: 120, iron: 620, impurity: 50)]
  expect blend(loads) == Quality { iron: 619, impurity: 51 }
}

test "no loads have no blend" { expect blend([]) is none }
