// What one more load adds to a train's pay, when neither is known exactly.
part gain_proofs

import ./contract { Contract, off_spec_penalty, penalty_per_tenth }
import ./forecast { no_forecast_leaks_a_result, pay_range }
import ./lab { Lab, look_alike, look_alikes_weigh_the_same, the_truth_is_between, weigh }
import ./ore {
  Contents, Estimate, Load, Quality, Tons, blend, impurity_in, iron_in, lies_within, tons_in,
}
import ./yard { wagons_per_train }

// The least and the most that one more load could add to the pay of a train with these loads.
pub fn gain_range(lab: Lab, contract: Contract, loads: [Load], added: Load) -> (Int, Int) {
  require loads.size < wagons_per_train

  claim if contract.pay(loads) returns before and contract.pay(loads + [added]) returns after {
    result.0 <= after - before <= result.1
  }

  claim if lab.has_result(added) and every load in loads { lab.has_result(load) } {
    result.0 == result.1
  }

  if loads.is_empty() { return pay_range(lab, contract, [added]) }
  worst = lab.supposing(loads, known => known.worst())
  best = lab.supposing(loads, known => known.best())
  proof the_real_gain_is_tried(lab, contract, loads, added, worst, best)
  gain_between(contract, worst, best, added.tons, lab.reading(added))
}

// The same, for a train that holds anything from `worst` to `best`. It holds the same ore with the
// load as without it, so subtracting one range of pay from another would be far too wide. And the
// gain jumps wherever a blend crosses a limit, so this tries every blend that it could have.
fn gain_between(
  contract: Contract,
  worst: Contents,
  best: Contents,
  added_tons: Tons,
  added: Estimate,
) -> (Int, Int) {
  require worst.tons == best.tons > 0

  claim every real: Contents, truth: Quality {
    if is_between(real, worst, best) and lies_within(truth, added) {
      result.0 <= true_gain(contract, real, added_tons, truth) <= result.1
    }
  }

  spec is_exact = worst == best and added.worst() == added.best()
  claim if is_exact { result.0 == result.1 }

  // Start from one gain that's possible.
  first = pay_for(contract, worst.plus(added_tons, added.worst())) - pay_for(contract, worst)
  var least = first, most = first
  (poor, rich) = (worst.blend(), best.blend())
  prove every real: Contents {
    if is_between(real, worst, best) {
      poor.iron <= iron_of(real) <= rich.iron
        and rich.impurity <= impurity_of(real) <= poor.impurity
    }
  }

  for iron in poor.iron..rich.iron + 1 {
    for impurity in rich.impurity..poor.impurity + 1 {
      invariant if is_exact { least == first and most == first }
      invariant every real: Contents, truth: Quality {
        if is_between(real, worst, best)
            and lies_within(truth, added)
            and (iron_of(real) < iron or (iron_of(real) == iron and impurity_of(real) < impurity)) {
          least <= true_gain(contract, real, added_tons, truth) <= most
        }
      }

      gains = gain_at(contract, Quality { iron, impurity }, worst, best, added_tons, added)
      (least, most) = (min(least, gains.0), max(most, gains.1))
    }
  }

  (least, most)
}

// And the same, if that train's blend rounds to `mixed`.
fn gain_at(
  contract: Contract,
  mixed: Quality,
  worst: Contents,
  best: Contents,
  added_tons: Tons,
  added: Estimate,
) -> (Int, Int) {
  require worst.tons == best.tons > 0

  claim every real: Contents, truth: Quality {
    if is_between(real, worst, best)
        and lies_within(truth, added)
        and iron_of(real) == mixed.iron
        and impurity_of(real) == mixed.impurity {
      result.0 <= true_gain(contract, real, added_tons, truth) <= result.1
    }
  }

  tons = worst.tons
  poorest = Contents {
    tons,
    iron_kg: max(mixed.iron * tons, worst.iron_kg),
    impurity_kg: min(mixed.impurity * tons, worst.impurity_kg),
  }

  richest = Contents {
    tons,
    iron_kg: min((mixed.iron + 1) * tons - 1, best.iron_kg),
    impurity_kg: max((mixed.impurity - 1) * tons + 1, best.impurity_kg),
  }

  prove every real: Contents, truth: Quality {
    if is_between(real, worst, best)
        and lies_within(truth, added)
        and iron_of(real) == mixed.iron
        and impurity_of(real) == mixed.impurity {
      pay_with(contract, poorest, added_tons, added.worst()) - tons * contract.rate(mixed)
        <= true_gain(contract, real, added_tons, truth)
        <= pay_with(contract, richest, added_tons, added.best()) - tons * contract.rate(mixed)
    }
  } by {
    prove is_between(real, poorest, richest)
    richer_pays_no_less(contract, poorest, real, added_tons, added.worst(), truth)
    richer_pays_no_less(contract, real, richest, added_tons, truth, added.best())
  }

  pay = tons * contract.rate(mixed)
  least = pay_for(contract, poorest.plus(added_tons, added.worst()))
  most = pay_for(contract, richest.plus(added_tons, added.best()))
  (least - pay, most - pay)
}

fn pay_for(contract: Contract, train: Contents) -> Size {
  require train.tons > 0

  claim result == pay_by_weight(contract, train.tons, train.iron_kg, train.impurity_kg)

  train.tons * contract.rate(train.blend())
}
