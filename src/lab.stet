// What the control room knows. The screen learns a load's quality only by asking the lab.
part lab_proofs

import ./contract { Contract }
import ./gain { gain_between, is_between, pay_is_by_weight, true_gain }
import ./ore {
  Contents, Estimate, Grade, Load, Quality, Span, blend, contents, impurity_in, iron_in, least_tons,
  lies_within, most_tons, pit_limits, tons_in,
}
import ./yard { Wagons, wagons_per_train }

// A load's result arrives once this many more trucks have tipped.
pub const delay = 4

// The lab rushed the load with this number, when this many trucks had tipped.
pub data Rush { number: Size, trucks_tipped: Size }

// The usual results come back in order, so the lab has reported on the loads numbered 1 to
// `reported`, and on those that were rushed.
pub data Lab { reported: Size, rushes: List<Rush> = [] }

pub fn Lab.has_result(self, load: Load) -> Bool {
  load.number <= @reported or @rushes.any(rush => rush.number == load.number)
}

// Those of these loads that have a result, in the order that their results came.
pub fn Lab.results(self, loads: [Load]) -> List<Load> {
  loads.filter(load => @has_result(load)).sorted_by(load => @result_time(load))
}

// Time is counted in trucks. A usual result comes as its truck tips, so it's ahead of any rushes
// before the next one.
fn Lab.result_time(self, load: Load) -> (Int, Int) {
  at = @rushes.find_where(rush => rush.number == load.number) else return (load.number + delay, 0)
  (@rushes[at].trucks_tipped, at + 1)
}

// The range to show for a load, which is a single figure once its result has arrived.
pub fn Lab.reading(self, load: Load) -> Estimate {
  claim lies_within(load.truth, result)
  claim if @has_result(load) {
    result.worst() == load.truth and result.best() == load.truth
  } else {
    result == load.estimate
  }

  if not @has_result(load) { return load.estimate }
  Estimate { iron: Span.exactly(load.truth.iron), impurity: Span.exactly(load.truth.impurity) }
}

// The range to show for a train's blend, or none if it's empty. It's rounded as `blend` rounds.
pub fn Lab.forecast(self, loads: [Load]) -> Estimate? {
  claim (result is none) == loads.is_empty()
  claim if result is some(range) and blend(loads) is some(truth) { lies_within(truth, range) }

  // It's no wider than it has to be: each end is the blend of that end of every load's range.
  claim if result is some(range) {
    range.iron.low == weigh(self, loads, known => known.iron.low) / tons_in(loads)
      and range.iron.high == weigh(self, loads, known => known.iron.high) / tons_in(loads)
      and range.impurity.low
        == weigh(self, loads, known => known.impurity.low).ceil_div(tons_in(loads))
      and range.impurity.high
        == weigh(self, loads, known => known.impurity.high).ceil_div(tons_in(loads))
  }

  if loads.is_empty() { return none }
  tons = contents(loads).tons
  least_iron = loads.sum(load => load.tons * @reading(load).iron.low)
  most_iron = loads.sum(load => load.tons * @reading(load).iron.high)
  least_impurity = loads.sum(load => load.tons * @reading(load).impurity.low)
  most_impurity = loads.sum(load => load.tons * @reading(load).impurity.high)
  prove least_iron <= iron_in(loads) <= most_iron
  prove least_impurity <= impurity_in(loads) <= most_impurity
  Estimate {
    iron: Span { low: least_iron / tons, high: most_iron / tons },
    impurity: Span { low: least_impurity.ceil_div(tons), high: most_impurity.ceil_div(tons) },
  }
}

// The kilograms in these loads, if each had this grade from the range that's shown for it.
pub spec fn weigh(lab: Lab, loads: [Load], grade: fn(Estimate) -> Int) -> Int {
  loads.sum(load => load.tons * grade(lab.reading(load)))
}

// The least and the most that a train with these loads could pay.
pub fn Lab.pay_range(self, contract: Contract, loads: [Load]) -> (Size, Size) {
  claim result.0 <= contract.pay(loads) <= result.1

  // Its ends are what the worst and the best blend in the forecast would pay.
  claim if @forecast(loads) is some(range) {
    result.0 == tons_in(loads) * contract.rate(range.worst())
      and result.1 == tons_in(loads) * contract.rate(range.best())
  } else {
    result == (0, 0)
  }

  range = @forecast(loads) else return (0, 0)
  tons = contents(loads).tons
  prove if blend(loads) is some(truth) {
    contract.rate(range.worst()) <= contract.rate(truth) <= contract.rate(range.best())
  }

  // Without this step, the proof needs a long search.
  prove if blend(loads) is some(truth) {
    tons * contract.rate(range.worst())
      <= tons * contract.rate(truth)
      <= tons * contract.rate(range.best())
  }

  (tons * contract.rate(range.worst()), tons * contract.rate(range.best()))
}

// The least and the most that one more load could add to the pay of a train with these loads.
pub fn Lab.gain_range(self, contract: Contract, loads: [Load], added: Load) -> (Int, Int) {
  require loads.size < wagons_per_train

  claim if contract.pay(loads) returns before and contract.pay(loads + [added]) returns after {
    result.0 <= after - before <= result.1
  }

  claim if @has_result(added) and every load in loads { @has_result(load) } { result.0 == result.1 }

  if loads.is_empty() { return @pay_range(contract, [added]) }
  worst = @supposing(loads, known => known.worst())
  best = @supposing(loads, known => known.best())
  prove 0 <= tons_in(loads) <= 120 * loads.size
  prove 0 <= iron_in(loads) <= 1000 * tons_in(loads)
    and 0 <= impurity_in(loads) <= 1000 * tons_in(loads)
  spec real = Contents {
    tons: tons_in(loads),
    iron_kg: iron_in(loads),
    impurity_kg: impurity_in(loads),
  }

  prove worst.iron_kg <= iron_in(loads) <= best.iron_kg
  prove best.impurity_kg <= impurity_in(loads) <= worst.impurity_kg
  prove tons_in(loads + [added]) == tons_in(loads) + added.tons
  prove iron_in(loads + [added]) == iron_in(loads) + added.tons * added.truth.iron
  prove impurity_in(loads + [added]) == impurity_in(loads) + added.tons * added.truth.impurity
  proof pay_is_by_weight(contract, loads)
  proof pay_is_by_weight(contract, loads + [added])
  prove if contract.pay(loads) returns before and contract.pay(loads + [added]) returns after {
    after - before == true_gain(contract, real, added.tons, added.truth)
  }

  prove is_between(real, worst, best)
  prove if every load in loads { @has_result(load) } { worst == best }
  gain_between(contract, worst, best, added.tons, @reading(added))
}

// What these loads would hold, if each had this quality from the range that's shown for it.
pub fn Lab.supposing(self, loads: [Load], quality: fn(Estimate) -> Quality) -> Contents {
  Contents {
    tons: loads.sum(load => Int(load.tons)),
    iron_kg: loads.sum(load => load.tons * quality(@reading(load)).iron),
    impurity_kg: loads.sum(load => load.tons * quality(@reading(load)).impurity),
  }
}
