// A load of ore: what's really in it, and what the control room is told.

// A share of the ore's weight, in tenths of a percent. That's also kilograms per ton.
pub type Grade = Int where 0 <= it <= 1000

// What one truck can carry.
pub const least_tons = 80
pub const most_tons = 120
pub type Tons = Int where least_tons <= it <= most_tons

pub data Quality { iron: Grade, impurity: Grade }

// Both ends are included.
pub data Span { low: Grade, high: Grade }

pub fn Span.exactly(grade: Grade) -> Span { Span { low: grade, high: grade } }

pub data Estimate { iron: Span, impurity: Span }

pub fn Estimate.worst(self) -> Quality { Quality { iron: @iron.low, impurity: @impurity.high } }
pub fn Estimate.best(self) -> Quality { Quality { iron: @iron.high, impurity: @impurity.low } }

pub fn Estimate.middle(self) -> Quality {
  Quality { iron: (@iron.low + @iron.high) / 2, impurity: (@impurity.low + @impurity.high) / 2 }
}

pub spec fn lies_within(quality: Quality, estimate: Estimate) -> Bool {
  estimate.iron.low <= quality.iron <= estimate.iron.high
    and estimate.impurity.low <= quality.impurity <= estimate.impurity.high
}

// The worst and the best ore that the pit has, in either ground.
pub const pit_limits = Estimate {
  iron: Span { low: 470, high: 710 },
  impurity: Span { low: 10, high: 120 },
}

// A load has the number of the truck that brought it, and nothing can change one once it's dug.
pub type Load {
  pub readonly number: Size,
  pub readonly tons: Tons,
  pub readonly estimate: Estimate,
  pub readonly truth: Quality,
}
  // The truth always lies within the truck's estimate.
  claim lies_within(@truth, @estimate)

  // No load is outside the pit's limits. These figures are the owner's, and not the constant's.
  claim 470 <= @truth.iron <= 710 and 10 <= @truth.impurity <= 120

pub fn Load.new(number: Size, tons: Tons, estimate: Estimate, truth: Quality) -> Load {
  proved require lies_within(truth, estimate) and lies_within(truth, pit_limits)

  Load { number, tons, estimate, truth }
}

// What some loads really weigh. These are whole numbers, so nothing is lost to rounding.
pub data Contents { tons: Size, iron_kg: Size, impurity_kg: Size }

// These contents, and that many more tons of ore.
pub fn Contents.plus(self, tons: Tons, quality: Quality) -> Contents {
  Contents {
    tons: @tons + tons,
    iron_kg: @iron_kg + tons * quality.iron,
    impurity_kg: @impurity_kg + tons * quality.impurity,
  }
}

pub fn contents(loads: [Load]) -> Contents {
  claim result.tons == tons_in(loads)
  claim result.iron_kg == iron_in(loads)
  claim result.impurity_kg == impurity_in(loads)

  Contents {
    tons: loads.sum(load => Int(load.tons)),
    iron_kg: loads.sum(load => load.tons * load.truth.iron),
    impurity_kg: loads.sum(load => load.tons * load.truth.impurity),
  }
}

pub spec fn tons_in(loads: [Load]) -> Int { loads.sum(load => Int(load.tons)) }
pub spec fn iron_in(loads: [Load]) -> Int { loads.sum(load => load.tons * load.truth.iron) }
pub spec fn impurity_in(loads: [Load]) -> Int { loads.sum(load => load.tons * load.truth.impurity) }

// The quality of some loads once they're mixed, or none if there are no loads. Iron is rounded down
// and impurity up, so a blend that looks good enough for a contract really is.
pub fn blend(loads: [Load]) -> Quality? {
  claim (result is none) == loads.is_empty()
  claim if result is some(mixed) {
    mixed.iron * tons_in(loads) <= iron_in(loads) < (mixed.iron + 1) * tons_in(loads)
  }

  claim if result is some(mixed) {
    (mixed.impurity - 1) * tons_in(loads) < impurity_in(loads) <= mixed.impurity * tons_in(loads)
  }

  if loads.is_empty() { return none }
  contents(loads).blend()
}

pub fn Contents.blend(self) -> Quality {
  require @tons > 0

  Quality { iron: @iron_kg / @tons, impurity: @impurity_kg.ceil_div(@tons) }
}
