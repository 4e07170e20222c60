// What each buyer wants, and what a train pays.
import ./ore { Grade, Load, Quality, blend, contents, impurity_in, iron_in, tons_in }

// The price is in dollars a ton.
pub table Contract | title: Str | min_iron: Grade | max_impurity: Grade | price: Size {
  standard         | "Standard" | 620             | 50                  | 100
  premium          | "Premium"  | 640             | 40                  | 140
  clean            | "Clean"    | 610             | 33                  | 120
  bulk             | "Bulk"     | 605             | 65                  | 80
}

// A blend that misses its contract loses this many dollars a ton, and then more for each tenth of a
// percent that it misses by.
pub const off_spec_penalty = 10
pub const penalty_per_tenth = 2

// The dollars that a ton of this blend earns.
pub fn Contract.rate(self, quality: Quality) -> Size {
  claim result <= @price
  claim (result == @price) == (quality.iron >= @min_iron and quality.impurity <= @max_impurity)

  missed_by = max(@min_iron - quality.iron, 0) + max(quality.impurity - @max_impurity, 0)
  if missed_by == 0 { return @price }
  max(@price - off_spec_penalty - penalty_per_tenth * missed_by, 0)
}

pub proof fn better_ore_never_pays_less(contract: Contract, worse: Quality, better: Quality) {
  require worse.iron <= better.iron and worse.impurity >= better.impurity
  claim contract.rate(worse) <= contract.rate(better)
}

// The dollars that a train with these loads earns.
pub fn Contract.pay(self, loads: [Load]) -> Size {
  claim if blend(loads) is some(mixed) {
    result == tons_in(loads) * @rate(mixed)
  } else {
    result == 0
  }

  // The full price is paid just when the true contents meet the contract, to the kilogram.
  claim result <= tons_in(loads) * @price
  claim (result == tons_in(loads) * @price) == is_met(self, loads)

  mixed = blend(loads) else return 0
  contents(loads).tons * @rate(mixed)
}

spec fn is_met(contract: Contract, loads: [Load]) -> Bool {
  iron_in(loads) >= contract.min_iron * tons_in(loads)
    and impurity_in(loads) <= contract.max_impurity * tons_in(loads)
}
