// What the control room knows. The screen learns a load's quality only by asking the lab.
part lab_proofs

import ./contract { Contract }
import ./ore {
  Estimate, Grade, Load, Span, blend, contents, impurity_in, iron_in, lies_within, tons_in,
}
import ./shift { Shift }
import ./yard { wagons_per_train }

// A load's result arrives once this many more trucks have tipped.
pub const delay = 4

// Results come back in order, so the lab has reported on the loads numbered 1 to `reported`.
pub data Lab { reported: Size }

// The lab catches up when the shift is over.
pub fn Lab.of(shift: Shift) -> Lab {
  claim every load in shift.dug {
    result.has_result(load) == (shift.is_over() or load.number + delay <= shift.yard.received.size)
  }

  if shift.is_over() { return Lab { reported: shift.dug.size } }
  Lab { reported: max(shift.yard.received.size - delay, 0) }
}

pub fn Lab.has_result(self, load: Load) -> Bool { load.number <= @reported }

// The range to show for a load, which is a single figure once its result has arrived.
pub fn Lab.reading(self, load: Load) -> Estimate {
  claim lies_within(load.truth, result)
  claim if @has_result(load) {
    result.worst() == load.truth and result.best() == load.truth
  } else {
    result == load.estimate
  }

  if not @has_result(load) { return load.estimate }
  Estimate { iron: Span.exactly(load.truth.iron), impurity: Span.exactly(load.truth.impurity) }
}

// The range to show for a train's blend, or none if it's empty. It's rounded as `blend` rounds.
pub fn Lab.forecast(self, loads: [Load]) -> Estimate? {
  claim (result is none) == loads.is_empty()
  claim if result is some(range) and blend(loads) is some(truth) { lies_within(truth, range) }

  // It's no wider than it has to be: each end is the blend of that end of every load's range.
  claim if result is some(range) {
    range.iron.low == weigh(self, loads, known => known.iron.low) / tons_in(loads)
      and range.iron.high == weigh(self, loads, known => known.iron.high) / tons_in(loads)
      and range.impurity.low
        == weigh(self, loads, known => known.impurity.low).ceil_div(tons_in(loads))
      and range.impurity.high
        == weigh(self, loads, known => known.impurity.high).ceil_div(tons_in(loads))
  }

  if loads.is_empty() { return none }
  tons = contents(loads).tons
  least_iron = loads.sum(load => load.tons * @reading(load).iron.low)
  most_iron = loads.sum(load => load.tons * @reading(load).iron.high)
  least_impurity = loads.sum(load => load.tons * @reading(load).impurity.low)
  most_impurity = loads.sum(load => load.tons * @reading(load).impurity.high)
  prove least_iron <= iron_in(loads) <= most_iron
  prove least_impurity <= impurity_in(loads) <= most_impurity
  Estimate {
    iron: Span { low: least_iron / tons, high: most_iron / tons },
    impurity: Span { low: least_impurity.ceil_div(tons), high: most_impurity.ceil_div(tons) },
  }
}

// The kilograms in these loads, if each had this grade from the range that's shown for it.
spec fn weigh(lab: Lab, loads: [Load], grade: fn(Estimate) -> Int) -> Int {
  loads.sum(load => load.tons * grade(lab.reading(load)))
}

// The least and the most that a train with these loads could pay.
pub fn Lab.pay_range(self, contract: Contract, loads: [Load]) -> (Size, Size) {
  claim result.0 <= contract.pay(loads) <= result.1

  // Its ends are what the worst and the best blend in the forecast would pay.
  claim if @forecast(loads) is some(range) {
    result.0 == tons_in(loads) * contract.rate(range.worst())
      and result.1 == tons_in(loads) * contract.rate(range.best())
  } else {
    result == (0, 0)
  }

  range = @forecast(loads) else return (0, 0)
  tons = contents(loads).tons
  prove if blend(loads) is some(truth) {
    contract.rate(range.worst()) <= contract.rate(truth) <= contract.rate(range.best())
  }

  // Without this step, the proof needs a long search.
  prove if blend(loads) is some(truth) {
    tons * contract.rate(range.worst())
      <= tons * contract.rate(truth)
      <= tons * contract.rate(range.best())
  }

  (tons * contract.rate(range.worst()), tons * contract.rate(range.best()))
}

// What the rest of a train needs, to meet one of its contract's two limits.
pub type Need =
  | any_ore       // The limit will be met, whatever is added.
  | grade(Grade)  // A guide to the least iron, or the most impurity, that the rest can average.
  | past_fixing   // The limit will be missed, whatever is added.

pub data Advice { iron: Need, impurity: Need }

const usual_tons = 100

// What the empty wagons need for the train to meet its contract, or none if it's full. This is a
// guide: it takes the middle of each estimate, and supposes that the loads to come are usual ones.
pub fn Lab.advice(self, contract: Contract, loads: [Load]) -> Advice? {
  if loads.size >= wagons_per_train { return none }
  to_come = (wagons_per_train - loads.size) * usual_tons
  iron_short = loads.sum(load => load.tons * (contract.min_iron - @reading(load).middle().iron))
  impurity_to_spare =
    loads.sum(load => load.tons * (contract.max_impurity - @reading(load).middle().impurity))
  iron = contract.min_iron + iron_short.ceil_div(to_come)
  impurity = contract.max_impurity + impurity_to_spare.floor_div(to_come)
  Advice { iron: need(iron, is_easy: iron < 0), impurity: need(impurity, is_easy: impurity > 0) }
}

// `is_easy` says what to make of a figure that's outside 0 to 100%.
fn need(figure: Int, is_easy: Bool) -> Need {
  if Grade.of(figure) is some(grade) { return :grade(grade) }
  if is_easy { :any_ore } else { :past_fixing }
}
