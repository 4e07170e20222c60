// What the rest of a train needs, to meet its contract. The advice knows only what the lab has
// said.
part advice_proofs

import ./contract { Contract }
import ./lab { Lab, look_alike, look_alikes_weigh_the_same, the_truth_is_between, weigh }
import ./ore {
  Contents, Grade, Load, Quality, impurity_in, iron_in, least_tons, most_tons, pit_limits, tons_in,
}
import ./shift { Move, Shift }
import ./yard { Wagons, wagons_per_train }

// What the rest of a train needs, to meet one of its contract's two limits.
pub type Need =
  | any_ore       // The limit will be met, whatever is added.
  | grade(Grade)  // The least iron, or the most impurity, that's enough in every load to come.
  | long_shot     // No grade in the pit is enough at every weight, but the limit may still be met.
  | past_fixing   // The limit will be missed, whatever is added.

pub data Advice { iron: Need, impurity: Need }

// What the wagons that can still be filled need for the train to meet its contract, or none if
// there are none.
pub fn Advice.of(lab: Lab, contract: Contract, loads: [Load], fillable: Wagons) -> Advice? {
  if fillable == 0 { return none }
  aboard = Aboard {
    worst: lab.supposing(loads, known => known.worst()),
    likely: lab.supposing(loads, known => known.middle()),
    best: lab.supposing(loads, known => known.best()),
  }

  Advice {
    iron: need(:min_iron(contract.min_iron), aboard, fillable),
    impurity: need(:max_impurity(contract.max_impurity), aboard, fillable),
  }
}

// What the train holds, if each load is at the worst end of its range, its middle or its best end.
data Aboard { worst: Contents, likely: Contents, best: Contents }

fn need(limit: Limit, aboard: Aboard, fillable: Wagons) -> Need {
  require fillable > 0

  // A sure answer has to hold at the far end of each range, with the heaviest loads of the pit's
  // worst or best ore to come.
  (worst_margin, best_margin) = (limit.margin(pit_limits.worst()), limit.margin(pit_limits.best()))
  room = fillable * most_tons
  if limit.spare_kg(aboard.worst) + worst_margin * room >= 0 { return :any_ore }
  if limit.spare_kg(aboard.best) + best_margin * room < 0 { return :past_fixing }

  // A grade takes the middle of each range, and supposes that each wagon gets a load.
  margin = margin_to_make_up(-limit.spare_kg(aboard.likely), fillable)
  if margin > best_margin { :long_shot } else { :grade(limit.grade_at(max(margin, worst_margin))) }
}

// The tenths by which each load to come has to beat a limit, whatever it weighs, if those aboard
// miss it by this many kilograms. If they have some to spare, that's negative. Light loads do the
// least to make up a miss, and heavy ones the most to use up what's spare.
fn margin_to_make_up(missed_kg: Int, to_come: Wagons) -> Int {
  require to_come > 0

  // It's enough for every weight that they could come to, and a tenth less isn't.
  claim every tons in 80 * to_come..=120 * to_come { result * tons >= missed_kg }
  claim (result - 1) * 80 * to_come < missed_kg or (result - 1) * 120 * to_come < missed_kg

  missed_kg.ceil_div(to_come * if missed_kg > 0 { least_tons } else { most_tons })
}

// One of a contract's two limits. Its methods measure toward better ore, so that more is better for
// iron and for impurity alike, and a miss is negative.
type Limit = min_iron(Grade) | max_impurity(Grade)

// The tenths by which this ore beats the limit.
fn Limit.margin(self, quality: Quality) -> Int {
  match self {
    :min_iron(least) => quality.iron - least
    :max_impurity(most) => most - quality.impurity
  }
}

// The kilograms by which these contents beat the limit.
fn Limit.spare_kg(self, contents: Contents) -> Int {
  match self {
    :min_iron(least) => contents.iron_kg - least * contents.tons
    :max_impurity(most) => most * contents.tons - contents.impurity_kg
  }
}

// The grade that beats the limit by this many tenths.
fn Limit.grade_at(self, margin: Int) -> Grade {
  match self {
    :min_iron(least) => least + margin
    :max_impurity(most) => most - margin
  }
}
