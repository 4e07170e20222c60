import ./samples { load }
import ./shift { Shift }

fn lab_after(trucks: Size) -> Lab {
  var shift = Shift.from_seed(1)
  for _ in 0..trucks { shift.play(:tip(:dump)) }
  shift.lab()
}

test "a result arrives four trucks after its load" {
  expect not lab_after(each(0..=4)).has_result(load(1))
  expect lab_after(5).has_result(load(1)) and not lab_after(5).has_result(load(2))
}

test "the last results arrive only after the last train has left" {
  var shift = Shift.from_seed(1)
  for train in 0..6 {
    for _ in 0..12 { shift.play(:tip(:dump)) }
    expect shift.lab().reported == train * 12 + 8
    shift.play(:send_train)
  }

  expect shift.lab().reported == 72
}

test "a train's forecast narrows to the truth as its results arrive" {
  loads = [load(1, tons: 80, iron: 604, impurity: 55), load(2, tons: 120, iron: 631, impurity: 42)]
  for (reported, iron, impurity, pay) in [
    (0, (618, 648), (44, 74), (7600, 20_000)),
    (1, (619, 637), (46, 64), (12_000, 20_000)),
    (2, (620, 620), (48, 48), (20_000, 20_000)),
  ] {
    lab = Lab { reported }
    range = lab.forecast(loads) else panic("the train isn't empty")
    expect (range.iron.low, range.iron.high) == iron
    expect (range.impurity.low, range.impurity.high) == impurity
    expect lab.pay_range(:standard, loads) == pay
  }
}

test "an empty train has no forecast" {
  expect Lab { reported: 0 }.forecast([]) is none
  expect Lab { reported: 0 }.pay_range(:premium, []) == (0, 0)
}

test "once every result is in, a load's gain is one figure, which can be a loss" {
  lab = Lab { reported: 2 }
  expect lab.gain_range(:standard, [], load(1)) == (10_000, 10_000)
  expect lab.gain_range(:standard, [load(1)], load(2, iron: 615)) == (10_000, 10_000)
  expect lab.gain_range(:standard, [load(1)], load(2, iron: 614)) == (7600, 7600)
  expect lab.gain_range(:standard, [load(1)], load(2, iron: 470)) == (-10_000, -10_000)
}

test "a load that's sure to add to the pay never shows a loss, however rough the train's range" {
  lab = Lab { reported: 1 }
  loads = [load(2, iron: 600), load(3, iron: 600), load(4, iron: 600)]
  good = load(1, iron: 640, impurity: 30)
  expect lab.pay_range(:standard, loads).1 > lab.pay_range(:standard, loads + [good]).0
  expect lab.gain_range(:standard, loads, good).0 > 0
}

// Every load that the control room couldn't tell from this one.
fn lookalikes(real: Load) -> List<Load> {
  var all = List<Load>()
  for iron in real.estimate.iron.low..=real.estimate.iron.high {
    for impurity in real.estimate.impurity.low..=real.estimate.impurity.high {
      all.push(Load(real.number, real.tons, real.estimate, Quality { iron, impurity }))
    }
  }

  all
}

test "the gain's range runs from the least to the most that a secret load could bring" {
  (contract, known) = (each(Contract.all), load(1, iron: each(600, 650), impurity: each(20, 50)))
  secret = load(2, iron: 610, impurity: 30)
  gains = lookalikes(secret).map(real => contract.pay([known, real]) - contract.pay([known]))
  (least, most) = Lab { reported: 1 }.gain_range(contract, [known], secret)
  expect gains.min() == least and gains.max() == most
}

// A secret wagon's iron goes up a hundred kilograms at a time, and the range allows for each
// kilogram between, which can be worth a tenth of iron and a tenth of impurity.
test "and it holds every gain that a secret wagon allows, with at most two tenths to spare" {
  (contract, known) = (each(Contract.all), load(1, iron: each(600, 650), impurity: each(20, 50)))
  secret = load(2, iron: 610, impurity: 30)
  gains = lookalikes(secret).map(real => contract.pay([real, known]) - contract.pay([real]))
  (least, most) = Lab { reported: 1 }.gain_range(contract, [secret], known)
  expect gains.min() == least
  expect gains.max() is some(real_most) and real_most <= most <= real_most + 200 * (10 + 2 * 2)
}
