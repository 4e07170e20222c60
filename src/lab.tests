import ./samples { load }

fn lab_after(trucks: Size) -> Lab {
  var shift = Shift.from_seed(1)
  for _ in 0..trucks { shift.play(:tip(:dump)) }
  Lab.of(shift)
}

test "a result arrives four trucks after its load" {
  expect not lab_after(each(0..=4)).has_result(load(1))
  expect lab_after(5).has_result(load(1)) and not lab_after(5).has_result(load(2))
}

test "the last results arrive only after the last train has left" {
  var shift = Shift.from_seed(1)
  for train in 0..6 {
    for _ in 0..12 { shift.play(:tip(:dump)) }
    expect Lab.of(shift).reported == train * 12 + 8
    shift.play(:send_train)
  }

  expect Lab.of(shift).reported == 72
}

test "a train's forecast narrows to the truth as its results arrive" {
  loads = [load(1, tons: 80, iron: 604, impurity: 55), load(2, tons: 120, iron: 631, impurity: 42)]
  for (reported, iron, impurity, pay) in [
    (0, (618, 648), (44, 74), (7600, 20_000)),
    (1, (619, 637), (46, 64), (12_000, 20_000)),
    (2, (620, 620), (48, 48), (20_000, 20_000)),
  ] {
    lab = Lab { reported }
    range = lab.forecast(loads) else panic("the train isn't empty")
    expect (range.iron.low, range.iron.high) == iron
    expect (range.impurity.low, range.impurity.high) == impurity
    expect lab.pay_range(:standard, loads) == pay
  }
}

test "an empty train has no forecast" {
  expect Lab { reported: 0 }.forecast([]) is none
  expect Lab { reported: 0 }.pay_range(:premium, []) == (0, 0)
}

test "once every result is in, a load's gain is one figure, which can be a loss" {
  lab = Lab { reported: 2 }
  expect lab.gain_range(:standard, [], load(1)) == (10_000, 10_000)
  expect lab.gain_range(:standard, [load(1)], load(2, iron: 615)) == (10_000, 10_000)
  expect lab.gain_range(:standard, [load(1)], load(2, iron: 614)) == (7600, 7600)
  expect lab.gain_range(:standard, [load(1)], load(2, iron: 470)) == (-10_000, -10_000)
}

test "a load that's sure to add to the pay never shows a loss, however rough the train's range" {
  lab = Lab { reported: 1 }
  loads = [load(2, iron: 600), load(3, iron: 600), load(4, iron: 600)]
  good = load(1, iron: 640, impurity: 30)
  expect lab.pay_range(:standard, loads).1 > lab.pay_range(:standard, loads + [good]).0
  expect lab.gain_range(:standard, loads, good).0 > 0
}

// Every load that the control room couldn't tell from this one.
fn lookalikes(real: Load) -> List<Load> {
  var all = List<Load>()
  for iron in real.estimate.iron.low..=real.estimate.iron.high {
    for impurity in real.estimate.impurity.low..=real.estimate.impurity.high {
      all.push(Load(real.number, real.tons, real.estimate, Quality { iron, impurity }))
    }
  }

  all
}

test "the gain's range runs from the least to the most that a secret load could bring" {
  (contract, known) = (each(Contract.all), load(1, iron: each(600, 650), impurity: each(20, 50)))
  secret = load(2, iron: 610, impurity: 30)
  gains = lookalikes(secret).map(real => contract.pay([known, real]) - contract.pay([known]))
  (least, most) = Lab { reported: 1 }.gain_range(contract, [known], secret)
  expect gains.min() == least and gains.max() == most
}

// A secret wagon's iron goes up a hundred kilograms at a time, and the range allows for each
// kilogram between, which can be worth a tenth of iron and a tenth of impurity.
test "and it holds every gain that a secret wagon allows, with at most two tenths to spare" {
  (contract, known) = (each(Contract.all), load(1, iron: each(600, 650), impurity: each(20, 50)))
  secret = load(2, iron: 610, impurity: 30)
  gains = lookalikes(secret).map(real => contract.pay([real, known]) - contract.pay([real]))
  (least, most) = Lab { reported: 1 }.gain_range(contract, [secret], known)
  expect gains.min() == least
  expect gains.max() is some(real_most) and real_most <= most <= real_most + 200 * (10 + 2 * 2)
}

fn advice_for(wagons: Size, iron: Int, impurity: Int) -> Advice? {
  loads = List.filled_by(wagons, at => load(at + 1, iron: iron, impurity: impurity))
  Lab { reported: wagons }.advice(:standard, loads, fillable: 8 - wagons)
}

test "the advice is what would bring the train to its contract" {
  expect advice_for(0, 0, 0) == Advice { iron: :grade(620), impurity: :grade(50) }
  expect advice_for(6, 610, 40) == Advice { iron: :grade(658), impurity: :grade(75) }
  expect advice_for(7, 630, 70) == Advice { iron: :grade(562), impurity: :past_fixing }
  expect advice_for(8, 620, 50) is none
}

test "the advice is rounded to the safe side" {
  expect advice_for(1, 619, 51) == Advice { iron: :grade(621), impurity: :grade(49) }
  expect advice_for(1, 621, 49) == Advice { iron: :grade(620), impurity: :grade(50) }
}

// Seven loads of 100 tons, and one wagon to fill.
fn advice_with_one_to_go(reported: Size, iron: Int, impurity: Int) -> Advice {
  loads = List.filled_by(7, at => load(at + 1, iron: iron, impurity: impurity))
  Lab { reported }.advice(:standard, loads, fillable: 1) else panic("a wagon can be filled")
}

test "the advice is sure just when the heaviest load of the pit's ore couldn't prove it wrong" {
  for (iron, need) in [
    (604, Need.past_fixing),
    (605, Need.long_shot),
    (609, Need.long_shot),
    (610, Need.grade(708)),
    (645, Need.grade(475)),
    (646, Need.any_ore),
  ] {
    expect advice_with_one_to_go(7, iron, 40).iron == need
  }

  for (impurity, need) in [
    (38, Need.any_ore),
    (39, Need.grade(114)),
    (54, Need.grade(15)),
    (55, Need.long_shot),
    (56, Need.long_shot),
    (57, Need.past_fixing),
  ] {
    expect advice_with_one_to_go(7, 620, impurity).impurity == need
  }
}

test "the advice isn't sure while a result could still go either way" {
  expect advice_with_one_to_go(7, 590, 59) == Advice { iron: :past_fixing, impurity: :past_fixing }
  expect advice_with_one_to_go(0, 590, 59) == Advice { iron: :long_shot, impurity: :long_shot }
  expect advice_with_one_to_go(7, 646, 25) == Advice { iron: :any_ore, impurity: :any_ore }
  expect advice_with_one_to_go(0, 646, 25) == Advice { iron: :grade(470), impurity: :grade(120) }
}

test "the advice can ask for the very best ore in the pit" {
  loads = [load(1, iron: 548, impurity: 82)]
  advice = Lab { reported: 1 }.advice(:standard, loads, fillable: 1)
  expect advice == Advice { iron: :grade(710), impurity: :grade(10) }
}
