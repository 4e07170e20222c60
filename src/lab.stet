// What the control room knows. The screen learns a load's quality only by asking the lab.
part lab_proofs

import ./ore { Contents, Estimate, Load, Quality, Span, impurity_in, iron_in, lies_within, tons_in }

// A load's result arrives once this many more trucks have tipped.
pub const delay = 4

// The lab rushed the load with this number, when this many trucks had tipped.
pub data Rush { number: Size, trucks_tipped: Size }

// The usual results come back in order, so the lab has reported on the loads numbered 1 to
// `reported`, and on those that were rushed.
pub data Lab { reported: Size, rushes: List<Rush> = [] }

pub fn Lab.has_result(self, load: Load) -> Bool {
  load.number <= @reported or @rushes.any(rush => rush.number == load.number)
}

// Those of these loads that have a result, in the order that their results came.
pub fn Lab.results(self, loads: [Load]) -> List<Load> {
  loads.filter(load => @has_result(load)).sorted_by(load => @result_time(load))
}

// Time is counted in trucks. A usual result comes as its truck tips, so it's ahead of any rushes
// before the next one.
fn Lab.result_time(self, load: Load) -> (Int, Int) {
  at = @rushes.find_where(rush => rush.number == load.number) else return (load.number + delay, 0)
  (@rushes[at].trucks_tipped, at + 1)
}

// The range to show for a load, which is a single figure once its result has arrived.
pub fn Lab.reading(self, load: Load) -> Estimate {
  claim lies_within(load.truth, result)
  claim if @has_result(load) {
    result.worst() == load.truth and result.best() == load.truth
  } else {
    result == load.estimate
  }

  if not @has_result(load) { return load.estimate }
  Estimate { iron: Span.exactly(load.truth.iron), impurity: Span.exactly(load.truth.impurity) }
}

// What these loads would hold, if each had this quality from the range that's shown for it.
pub fn Lab.supposing(self, loads: [Load], quality: fn(Estimate) -> Quality) -> Contents {
  Contents {
    tons: loads.sum(load => Int(load.tons)),
    iron_kg: loads.sum(load => load.tons * quality(@reading(load)).iron),
    impurity_kg: loads.sum(load => load.tons * quality(@reading(load)).impurity),
  }
}
