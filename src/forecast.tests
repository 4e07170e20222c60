import ./samples { load }

test "a train's forecast narrows to the truth as its results arrive" {
  loads = [load(1, tons: 80, iron: 604, impurity: 55), load(2, tons: 120, iron: 631, impurity: 42)]
  for (reported, iron, impurity, pay) in [
    (0, (618, 648), (44, 74), (7600, 20_000)),
    (1, (619, 637), (46, 64), (12_000, 20_000)),
    (2, (620, 620), (48, 48), (20_000, 20_000)),
  ] {
    lab = Lab { reported }
    range = blend_range(lab, loads) else panic("the train isn't empty")
    expect (range.iron.low, range.iron.high) == iron
    expect (range.impurity.low, range.impurity.high) == impurity
    expect pay_range(lab, :standard, loads) == pay
  }
}

test "an empty train has no forecast" {
  expect blend_range(Lab { reported: 0 }, []) is none
  expect pay_range(Lab { reported: 0 }, :premium, []) == (0, 0)
}
