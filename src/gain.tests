import ./samples { load }

test "once every result is in, a load's gain is one figure, which can be a loss" {
  lab = Lab { reported: 2 }
  expect gain_range(lab, :standard, [], load(1)) == (10_000, 10_000)
  expect gain_range(lab, :standard, [load(1)], load(2, iron: 615)) == (10_000, 10_000)
  expect gain_range(lab, :standard, [load(1)], load(2, iron: 614)) == (7600, 7600)
  expect gain_range(lab, :standard, [load(1)], load(2, iron: 470)) == (-10_000, -10_000)
}

test "a load that's sure to add to the pay never shows a loss, however rough the train's range" {
  lab = Lab { reported: 1 }
  loads = [load(2, iron: 600), load(3, iron: 600), load(4, iron: 600)]
  good = load(1, iron: 640, impurity: 30)
  expect pay_range(lab, :standard, loads).1 > pay_range(lab, :standard, loads + [good]).0
  expect gain_range(lab, :standard, loads, good).0 > 0
}

// Every load that the control room couldn't tell from this one.
fn lookalikes(real: Load) -> List<Load> {
  var all = List<Load>()
  for iron in real.estimate.iron.low..=real.estimate.iron.high {
    for impurity in real.estimate.impurity.low..=real.estimate.impurity.high {
      all.push(Load(real.number, real.tons, real.estimate, Quality { iron, impurity }))
    }
  }

  all
}

test "the gain's range runs from the least to the most that a secret load could bring" {
  (contract, known) = (each(Contract.all), load(1, iron: each(600, 650), impurity: each(20, 50)))
  secret = load(2, iron: 610, impurity: 30)
  gains = lookalikes(secret).map(real => contract.pay([known, real]) - contract.pay([known]))
  (least, most) = gain_range(Lab { reported: 1 }, contract, [known], secret)
  expect gains.min() == least and gains.max() == most
}

// A secret wagon's iron goes up a hundred kilograms at a time, and the range allows for each
// kilogram between, which can be worth a tenth of iron and a tenth of impurity.
test "and it holds every gain that a secret wagon allows, with at most two tenths to spare" {
  (contract, known) = (each(Contract.all), load(1, iron: each(600, 650), impurity: each(20, 50)))
  secret = load(2, iron: 610, impurity: 30)
  gains = lookalikes(secret).map(real => contract.pay([real, known]) - contract.pay([real]))
  (least, most) = gain_range(Lab { reported: 1 }, contract, [secret], known)
  expect gains.min() == least
  expect gains.max() is some(real_most) and real_most <= most <= real_most + 200 * (10 + 2 * 2)
}
