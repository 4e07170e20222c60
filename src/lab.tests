import ./samples { load }
import ./shift { Shift }

fn lab_after(trucks: Size) -> Lab {
  var shift = Shift.from_seed(1)
  for _ in 0..trucks { shift.play(:tip(:dump)) }
  shift.lab()
}

test "a result arrives four trucks after its load" {
  expect not lab_after(each(0..=4)).has_result(load(1))
  expect lab_after(5).has_result(load(1)) and not lab_after(5).has_result(load(2))
}

test "the last results arrive only after the last train has left" {
  var shift = Shift.from_seed(1)
  for train in 0..6 {
    for _ in 0..12 { shift.play(:tip(:dump)) }
    expect shift.lab().reported == train * 12 + 8
    shift.play(:send_train)
  }

  expect shift.lab().reported == 72
}
