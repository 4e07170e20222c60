// Why a range of gains holds the real one, and gives no result away.
part of gain

// A range of gains doesn't depend on a result that's neither due nor rushed.
pub proof fn no_gain_leaks_a_result(
  lab: Lab,
  contract: Contract,
  loads: [Load],
  twins: [Load],
  added: Load,
  twin: Load,
) {
  require loads.size == twins.size < wagons_per_train and look_alike(lab, added, twin)
  require every at in 0..loads.size { look_alike(lab, loads[at], twins[at]) }

  claim if gain_range(lab, contract, loads, added) returns gains
      and gain_range(lab, contract, twins, twin) returns same {
    gains == same
  }

  no_forecast_leaks_a_result(lab, contract, [added], [twin])
  look_alikes_weigh_the_same(lab, loads, twins)
}

// The train's real contents are among those that `gain_between` tries, and the gain that it works
// out for them by weight is the difference in pay.
proof fn the_real_gain_is_tried(
  lab: Lab,
  contract: Contract,
  loads: [Load],
  added: Load,
  worst: Contents,
  best: Contents,
) {
  require loads.size < wagons_per_train
  require would_hold(lab, loads, known => known.worst(), worst)
  require would_hold(lab, loads, known => known.best(), best)

  spec real = Contents {
    tons: tons_in(loads),
    iron_kg: iron_in(loads),
    impurity_kg: impurity_in(loads),
  }

  claim is_between(real, worst, best)
  claim if every load in loads { lab.has_result(load) } { worst == best }
  claim if contract.pay(loads) returns before and contract.pay(loads + [added]) returns after {
    after - before == true_gain(contract, real, added.tons, added.truth)
  }

  the_truth_is_between(lab, loads)
  prove tons_in(loads + [added]) == tons_in(loads) + added.tons
  prove iron_in(loads + [added]) == iron_in(loads) + added.tons * added.truth.iron
  prove impurity_in(loads + [added]) == impurity_in(loads) + added.tons * added.truth.impurity
  pay_is_by_weight(contract, loads)
  pay_is_by_weight(contract, loads + [added])
}

// Whether these are the loads' contents, if each has this quality from the range that's shown for
// it.
spec fn would_hold(
  lab: Lab,
  loads: [Load],
  quality: fn(Estimate) -> Quality,
  held: Contents,
) -> Bool {
  held.tons == tons_in(loads)
    and held.iron_kg == weigh(lab, loads, known => quality(known).iron)
    and held.impurity_kg == weigh(lab, loads, known => quality(known).impurity)
}

// What that many more tons add to the pay of a train with these contents.
spec fn true_gain(contract: Contract, real: Contents, tons: Int, truth: Quality) -> Int {
  opaque
  pay_with(contract, real, tons, truth)
    - pay_by_weight(contract, real.tons, real.iron_kg, real.impurity_kg)
}

spec fn pay_with(contract: Contract, real: Contents, tons: Int, truth: Quality) -> Int {
  pay_by_weight(
    contract,
    real.tons + tons,
    real.iron_kg + tons * truth.iron,
    real.impurity_kg + tons * truth.impurity,
  )
}

spec fn pay_by_weight(contract: Contract, tons: Int, iron_kg: Int, impurity_kg: Int) -> Int {
  if tons <= 0 { return 0 }
  tons * rate_by_grade(contract, iron_kg / tons, impurity_kg.ceil_div(tons))
}

// So the gain that's claimed here is in terms of what trains are really paid.
pub proof fn pay_is_by_weight(contract: Contract, loads: [Load]) {
  claim if contract.pay(loads) returns pay {
    pay == pay_by_weight(contract, tons_in(loads), iron_in(loads), impurity_in(loads))
  }

  if blend(loads) returns some(mixed) {
    prove mixed.iron == iron_in(loads) / tons_in(loads)
    prove mixed.impurity == impurity_in(loads).ceil_div(tons_in(loads))
  }
}

spec fn rate_by_grade(contract: Contract, iron: Int, impurity: Int) -> Int {
  missed_by = max(contract.min_iron - iron, 0) + max(impurity - contract.max_impurity, 0)
  if missed_by == 0 { return contract.price }
  max(contract.price - off_spec_penalty - penalty_per_tenth * missed_by, 0)
}

spec fn is_between(real: Contents, worst: Contents, best: Contents) -> Bool {
  real.tons == worst.tons
    and worst.iron_kg <= real.iron_kg <= best.iron_kg
    and best.impurity_kg <= real.impurity_kg <= worst.impurity_kg
}

// The two figures of a blend.
spec fn iron_of(train: Contents) -> Int {
  opaque
  train.iron_kg / max(train.tons, 1)
}

spec fn impurity_of(train: Contents) -> Int {
  opaque
  train.impurity_kg.ceil_div(max(train.tons, 1))
}

proof fn richer_pays_no_less(
  contract: Contract,
  poor: Contents,
  rich: Contents,
  tons: Tons,
  worse: Quality,
  better: Quality,
) {
  require is_between(rich, poor, rich)
  require worse.iron <= better.iron and worse.impurity >= better.impurity

  claim pay_with(contract, poor, tons, worse) <= pay_with(contract, rich, tons, better)

  total = poor.tons + tons
  (least_iron, most_iron) = (poor.iron_kg + tons * worse.iron, rich.iron_kg + tons * better.iron)
  (most_impurity, least_impurity) =
    (poor.impurity_kg + tons * worse.impurity, rich.impurity_kg + tons * better.impurity)
  prove rate_by_grade(contract, least_iron / total, most_impurity.ceil_div(total))
    <= rate_by_grade(contract, most_iron / total, least_impurity.ceil_div(total))
}
