import ./samples { load }

test "contents are weighed exactly" {
  loads = [load(1, tons: 81, iron: 613, impurity: 47), load(2, tons: 120, iron: 500, impurity: 1)]
  expect contents(loads) == Contents { tons: 201, iron_kg: 109_653, impurity_kg: 3927 }
  expect contents([]) == Contents { tons: 0, iron_kg: 0, impurity_kg: 0 }
}
