// What one more load adds to a train's pay, when neither is known exactly.
import ./contract { Contract, off_spec_penalty, penalty_per_tenth }
import ./ore {
  Contents, Estimate, Load, Quality, Tons, blend, impurity_in, iron_in, lies_within, tons_in,
}

// The least and the most, for a train that holds anything from `worst` to `best`. It holds the same
// ore with the load as without it, so subtracting one range of pay from another would be far too
// wide. And the gain jumps wherever a blend crosses a limit, so this tries every blend that it
// could have.
pub fn gain_between(
  contract: Contract,
  worst: Contents,
  best: Contents,
  added_tons: Tons,
  added: Estimate,
) -> (Int, Int) {
  require worst.tons == best.tons > 0

  claim every real: Contents, truth: Quality {
    if is_between(real, worst, best) and lies_within(truth, added) {
      result.0 <= true_gain(contract, real, added_tons, truth) <= result.1
    }
  }

  spec is_exact = worst == best and added.worst() == added.best()
  claim if is_exact { result.0 == result.1 }

  // Start from one gain that's possible.
  first = pay_for(contract, worst.plus(added_tons, added.worst())) - pay_for(contract, worst)
  var least = first, most = first
  (poor, rich) = (worst.blend(), best.blend())
  prove every real: Contents {
    if is_between(real, worst, best) {
      poor.iron <= iron_of(real) <= rich.iron
        and rich.impurity <= impurity_of(real) <= poor.impurity
    }
  }

  for iron in poor.iron..rich.iron + 1 {
    for impurity in rich.impurity..poor.impurity + 1 {
      invariant if is_exact { least == first and most == first }
      invariant every real: Contents, truth: Quality {
        if is_between(real, worst, best)
            and lies_within(truth, added)
            and (iron_of(real) < iron or (iron_of(real) == iron and impurity_of(real) < impurity)) {
          least <= true_gain(contract, real, added_tons, truth) <= most
        }
      }

      gains = gain_at(contract, Quality { iron, impurity }, worst, best, added_tons, added)
      (least, most) = (min(least, gains.0), max(most, gains.1))
    }
  }

  (least, most)
}

// The same, if that train's blend rounds to `mixed`.
fn gain_at(
  contract: Contract,
  mixed: Quality,
  worst: Contents,
  best: Contents,
  added_tons: Tons,
  added: Estimate,
) -> (Int, Int) {
  require worst.tons == best.tons > 0

  claim every real: Contents, truth: Quality {
    if is_between(real, worst, best)
        and lies_within(truth, added)
        and iron_of(real) == mixed.iron
        and impurity_of(real) == mixed.impurity {
      result.0 <= true_gain(contract, real, added_tons, truth) <= result.1
    }
  }

  tons = worst.tons
  poorest = Contents {
    tons,
    iron_kg: max(mixed.iron * tons, worst.iron_kg),
    impurity_kg: min(mixed.impurity * tons, worst.impurity_kg),
  }

  richest = Contents {
    tons,
    iron_kg: min((mixed.iron + 1) * tons - 1, best.iron_kg),
    impurity_kg: max((mixed.impurity - 1) * tons + 1, best.impurity_kg),
  }

  prove every real: Contents, truth: Quality {
    if is_between(real, worst, best)
        and lies_within(truth, added)
        and iron_of(real) == mixed.iron
        and impurity_of(real) == mixed.impurity {
      pay_with(contract, poorest, added_tons, added.worst()) - tons * contract.rate(mixed)
        <= true_gain(contract, real, added_tons, truth)
        <= pay_with(contract, richest, added_tons, added.best()) - tons * contract.rate(mixed)
    }
  } by {
    prove is_between(real, poorest, richest)
    richer_pays_no_less(contract, poorest, real, added_tons, added.worst(), truth)
    richer_pays_no_less(contract, real, richest, added_tons, truth, added.best())
  }

  pay = tons * contract.rate(mixed)
  least = pay_for(contract, poorest.plus(added_tons, added.worst()))
  most = pay_for(contract, richest.plus(added_tons, added.best()))
  (least - pay, most - pay)
}

fn pay_for(contract: Contract, train: Contents) -> Size {
  require train.tons > 0

  claim result == pay_by_weight(contract, train.tons, train.iron_kg, train.impurity_kg)

  train.tons * contract.rate(train.blend())
}

// What that many more tons add to the pay of a train with these contents.
pub spec fn true_gain(contract: Contract, real: Contents, tons: Int, truth: Quality) -> Int {
  opaque
  pay_with(contract, real, tons, truth)
    - pay_by_weight(contract, real.tons, real.iron_kg, real.impurity_kg)
}

spec fn pay_with(contract: Contract, real: Contents, tons: Int, truth: Quality) -> Int {
  pay_by_weight(
    contract,
    real.tons + tons,
    real.iron_kg + tons * truth.iron,
    real.impurity_kg + tons * truth.impurity,
  )
}

spec fn pay_by_weight(contract: Contract, tons: Int, iron_kg: Int, impurity_kg: Int) -> Int {
  if tons <= 0 { return 0 }
  tons * rate_by_grade(contract, iron_kg / tons, impurity_kg.ceil_div(tons))
}

// So the gain that's claimed here is in terms of what trains are really paid.
pub proof fn pay_is_by_weight(contract: Contract, loads: [Load]) {
  claim if contract.pay(loads) returns pay {
    pay == pay_by_weight(contract, tons_in(loads), iron_in(loads), impurity_in(loads))
  }

  if blend(loads) returns some(mixed) {
    prove mixed.iron == iron_in(loads) / tons_in(loads)
    prove mixed.impurity == impurity_in(loads).ceil_div(tons_in(loads))
  }
}

spec fn rate_by_grade(contract: Contract, iron: Int, impurity: Int) -> Int {
  missed_by = max(contract.min_iron - iron, 0) + max(impurity - contract.max_impurity, 0)
  if missed_by == 0 { return contract.price }
  max(contract.price - off_spec_penalty - penalty_per_tenth * missed_by, 0)
}

pub spec fn is_between(real: Contents, worst: Contents, best: Contents) -> Bool {
  real.tons == worst.tons
    and worst.iron_kg <= real.iron_kg <= best.iron_kg
    and best.impurity_kg <= real.impurity_kg <= worst.impurity_kg
}

// The two figures of a blend.
spec fn iron_of(train: Contents) -> Int {
  opaque
  train.iron_kg / max(train.tons, 1)
}

spec fn impurity_of(train: Contents) -> Int {
  opaque
  train.impurity_kg.ceil_div(max(train.tons, 1))
}

proof fn richer_pays_no_less(
  contract: Contract,
  poor: Contents,
  rich: Contents,
  tons: Tons,
  worse: Quality,
  better: Quality,
) {
  require is_between(rich, poor, rich)
  require worse.iron <= better.iron and worse.impurity >= better.impurity

  claim pay_with(contract, poor, tons, worse) <= pay_with(contract, rich, tons, better)

  total = poor.tons + tons
  (least_iron, most_iron) = (poor.iron_kg + tons * worse.iron, rich.iron_kg + tons * better.iron)
  (most_impurity, least_impurity) =
    (poor.impurity_kg + tons * worse.impurity, rich.impurity_kg + tons * better.impurity)
  prove rate_by_grade(contract, least_iron / total, most_impurity.ceil_div(total))
    <= rate_by_grade(contract, most_iron / total, least_impurity.ceil_div(total))
}
