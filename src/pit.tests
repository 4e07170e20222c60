fn dig_with(seed: Int) -> List<Load> {
  var rng = random.new(seed)
  dig(edit rng, 72)
}

test "a seed always digs the same loads, and another seed digs others" {
  expect dig_with(7) == dig_with(7)
  expect dig_with(7) != dig_with(8)
}

test "an estimate is rough, in whole percents, and holds the truth" (seed: Int) {
  for load in dig_with(seed) {
    Estimate { iron, impurity } = load.estimate
    for (span, truth) in [(iron, load.truth.iron), (impurity, load.truth.impurity)] {
      expect span.low <= truth <= span.high
      expect span.low % 10 == 0 and span.high % 10 == 0 and span.high - span.low >= 20
    }
  }
}

test "every 24 trucks include rich ore and four loads of waste" (seed: Int) {
  for round in dig_with(seed).chunks(24) {
    expect round.count(load => load.estimate.iron.low <= 500) == 4
    expect round.count(load => load.estimate.iron.low >= 620) >= 4
  }
}
