import ./samples { load }

fn standard_rate(iron: Grade, impurity: Grade) -> Size {
  Contract.standard.rate(Quality { iron, impurity })
}

test "a blend that just meets the contract earns its price, and a richer one earns no more" {
  expect standard_rate(620, 50) == 100
  expect standard_rate(690, 10) == 100
}

test "a miss costs $10 a ton, and $2 for each tenth of iron or impurity" {
  expect standard_rate(619, 50) == 88
  expect standard_rate(620, 51) == 88
  expect standard_rate(610, 55) == 60
}

test "spare iron doesn't make up for impurity" { expect standard_rate(690, 60) == 70 }

test "waste earns nothing, and costs nothing" { expect standard_rate(500, 100) == 0 }

test "two loads that would each miss can meet the contract together" {
  dirty = load(1, iron: 650, impurity: 70)
  lean = load(2, iron: 590, impurity: 30)
  expect Contract.standard.pay([dirty]) == 5000 and Contract.standard.pay([lean]) == 3000
  expect Contract.standard.pay([dirty, lean]) == 20_000
}

test "an empty train earns nothing" { expect each(Contract.all).pay([]) == 0 }
