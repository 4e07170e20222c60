fn dig_with(seed: Int, ground: Ground = :ordinary) -> List<Load> {
  var rng = random.new(seed)
  dig(edit rng, 72, ground)
}

test "a seed always digs the same loads, and another seed digs others" {
  ground = each(Ground.all)
  expect dig_with(7, ground) == dig_with(7, ground)
  expect dig_with(7, ground) != dig_with(8, ground)
}

test "an estimate is rough, in whole percents, and holds the truth" (seed: Int, ground: Ground) {
  for load in dig_with(seed, ground) {
    Estimate { iron, impurity } = load.estimate
    for (span, truth) in [(iron, load.truth.iron), (impurity, load.truth.impurity)] {
      expect span.low <= truth <= span.high
      expect span.low % 10 == 0 and span.high % 10 == 0 and span.high - span.low >= 20
    }
  }
}

test "every 24 trucks include rich ore and four loads of waste" (seed: Int) {
  for round in dig_with(seed).chunks(24) {
    expect round.count(load => load.estimate.iron.low <= 500) == 4
    expect round.count(load => load.estimate.iron.low >= 620) >= 4
  }
}

// The lowest iron and impurity that each face's estimates start at, in whole percents.
const faces = [(62, 1), (60, 2), (61, 6), (55, 1), (57, 4), (47, 8)]

fn could_be_from(load: Load, face: (Int, Int)) -> Bool {
  0 <= load.estimate.iron.low - 10 * face.0 <= 30
    and 0 <= load.estimate.impurity.low - 10 * face.1 <= 10
}

// Whether each run can be given a face of its own. Rich and good ore overlap, so this has to
// search.
fn can_be_from(loads: [Load], unvisited: [(Int, Int)]) -> Bool {
  loads.is_empty() or unvisited.any(face => {
    loads[..4].all(load => could_be_from(load, face))
      and can_be_from(loads[4..], unvisited.filter(other => other != face))
  })
}

test "ore comes in runs of four, and every 24 trucks visit all six faces" (seed: Int) {
  for round in dig_with(seed).chunks(24) { expect can_be_from(round, faces) }
}

test "waste can come in any run, whenever it came in the round before" {
  var seen = Set<List<Int>>()
  for seed in 0..2000 {
    runs = dig_with(seed).chunks(24).map(round => {
      (round.find_where(load => load.estimate.iron.low <= 500) else panic("there's waste")) / 4
    })

    seen.add(runs)
  }

  expect seen.size == 6 * 6 * 6
}

fn many_loads() -> List<Load> {
  List.filled_by(1000, seed => dig_with(seed)).flat_map(loads => loads)
}

// Each number from 0 to `last` comes up within a quarter of its fair share, and no other comes up.
fn expect_even(numbers: [Int], last: Int) {
  var counts = List.filled(last + 1, 0)
  for number in numbers { counts[number] += 1 }
  for count in counts {
    expect 3 * numbers.size < 4 * count * (last + 1) < 5 * numbers.size
  }
}

test "the truth is equally likely to be anywhere in a range, its ends included" {
  loads = many_loads()
  iron = loads.map(load => (load.estimate.iron, Int(load.truth.iron)))
  impurity = loads.map(load => (load.estimate.impurity, Int(load.truth.impurity)))
  for (grades, width) in [
    (iron, 30),
    (iron, 40),
    (iron, 50),
    (iron, 60),
    (impurity, 20),
    (impurity, 30),
  ] {
    this_wide = grades.filter(((span, _)) => span.high - span.low == width)
    expect_even(this_wide.map(((span, truth)) => truth - span.low), width)
  }
}

test "the pit's loads reach each of its limits" {
  truths = many_loads().map(load => load.truth)
  (iron, impurity) = (truths.map(truth => truth.iron), truths.map(truth => truth.impurity))
  expect iron.min() == 470 and iron.max() == 710
  expect impurity.min() == 10 and impurity.max() == 120
}

test "a load can weigh anything from 80 to 120 tons" {
  expect_even(many_loads().map(load => load.tons - 80), 40)
}

// The ordinary and the mixed load of every third truck, in many shifts.
fn many_edge_loads() -> List<(Load, Load)> {
  List
    .filled_by(3000, seed => {
      (ordinary, mixed) = (dig_with(seed), dig_with(seed, :mixed))
      List.filled_by(24, at => (ordinary[3 * at + 2], mixed[3 * at + 2]))
    })
    .flat_map(pairs => pairs)
}

test "at the edge of the ore too, the truth is equally likely to be anywhere in its ranges" {
  truths = many_edge_loads().map(((_, load)) => load.truth)
  expect_even(truths.map(truth => truth.iron - 520), 180)
  expect_even(truths.map(truth => truth.impurity - 10), 80)
}

fn is_rich(load: Load) -> Bool { load.truth.iron > load.estimate.middle().iron }

test "an edge load's iron says nothing of its impurity, of the next one or of the ordinary load" {
  pairs = many_edge_loads()
  combinations = List.filled_by(pairs.size - 1, at => {
    (ordinary, load) = pairs[at]
    var bits = 0
    for clue in [
      is_rich(load),
      load.truth.impurity > 50,
      is_rich(pairs[at + 1].1),
      is_rich(ordinary),
    ] {
      bits = 2 * bits + if clue { 1 } else { 0 }
    }

    bits
  })

  expect_even(combinations, 15)
}
