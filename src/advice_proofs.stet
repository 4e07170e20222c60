// What's promised of the advice: it can be relied on, and it gives no result away.
part of advice

// Where the advice is sure, it's right, whatever the loads aboard turn out to be and whatever goes
// in any of the wagons that it counts.
pub proof fn sure_advice_comes_true(
  lab: Lab,
  contract: Contract,
  loads: [Load],
  fillable: Wagons,
  rest: [Load],
) {
  require rest.size <= fillable

  claim if Advice.of(lab, contract, loads, fillable) is some(advice) {
    comes_true(advice.iron, iron_in(loads + rest) >= contract.min_iron * tons_in(loads + rest))
  }

  claim if Advice.of(lab, contract, loads, fillable) is some(advice) {
    comes_true(
      advice.impurity,
      impurity_in(loads + rest) <= contract.max_impurity * tons_in(loads + rest),
    )
  }

  the_truth_is_between(lab, loads)
  prove 0 <= tons_in(rest) <= most_tons * rest.size
  prove 470 * tons_in(rest) <= iron_in(rest) <= 710 * tons_in(rest)
  prove 10 * tons_in(rest) <= impurity_in(rest) <= 120 * tons_in(rest)
  prove tons_in(loads + rest) == tons_in(loads) + tons_in(rest)
  prove iron_in(loads + rest) == iron_in(loads) + iron_in(rest)
  prove impurity_in(loads + rest) == impurity_in(loads) + impurity_in(rest)
}

// So it's right whatever the player then does, up to the moment that the train leaves.
pub proof fn no_moves_prove_sure_advice_wrong(
  lab: Lab,
  contract: Contract,
  shift: Shift,
  moves: [Move],
) {
  claim if Advice.of(lab, contract, shift.yard.train, shift.fillable_wagons()) returns some(advice)
      and shift.train_after(moves) returns train {
    comes_true(advice.iron, iron_in(train) >= contract.min_iron * tons_in(train))
      and comes_true(advice.impurity, impurity_in(train) <= contract.max_impurity * tons_in(train))
  }

  if shift.train_after(moves) returns train {
    rest = train[shift.yard.train.size..]
    sure_advice_comes_true(lab, contract, shift.yard.train, shift.fillable_wagons(), rest)
  }
}

spec fn comes_true(need: Need, is_met: Bool) -> Bool {
  match need {
    :any_ore => is_met
    :grade(_) | :long_shot => true
    :past_fixing => not is_met
  }
}

// The advice holds out no false hope. Unless it says that the rest can't fix a limit, the pit's ore
// could still meet it, if the loads aboard turn out well. And a grade is one that a load can have.
pub proof fn the_advice_asks_only_for_real_ore(
  lab: Lab,
  contract: Contract,
  loads: [Load],
  fillable: Wagons,
) {
  spec tons = tons_in(loads) + 120 * fillable
  spec most_iron = weigh(lab, loads, known => known.best().iron) + 710 * 120 * fillable
  spec least_impurity = weigh(lab, loads, known => known.best().impurity) + 10 * 120 * fillable

  claim if Advice.of(lab, contract, loads, fillable) is some(advice) {
    (advice.iron is :past_fixing or most_iron >= contract.min_iron * tons)
      and (advice.impurity is :past_fixing or least_impurity <= contract.max_impurity * tons)
  }

  claim if Advice.of(lab, contract, loads, fillable) is some(advice) {
    (if advice.iron is :grade(least) { 470 <= least <= 710 })
      and (if advice.impurity is :grade(most) { 10 <= most <= 120 })
  }

  the_truth_is_between(lab, loads)
}

// Once every result aboard is in, a grade is safe to follow. If each wagon that's counted gets a
// load that meets it, the train meets that limit, whatever those loads weigh.
pub proof fn an_advised_grade_is_safe(lab: Lab, contract: Contract, loads: [Load], rest: [Load]) {
  require every load in loads { lab.has_result(load) }
  require rest.size <= wagons_per_train

  claim if Advice.of(lab, contract, loads, rest.size) is some(advice)
      and advice.iron is :grade(least)
      and every load in rest { load.truth.iron >= least } {
    iron_in(loads + rest) >= contract.min_iron * tons_in(loads + rest)
  }

  claim if Advice.of(lab, contract, loads, rest.size) is some(advice)
      and advice.impurity is :grade(most)
      and every load in rest { load.truth.impurity <= most } {
    impurity_in(loads + rest) <= contract.max_impurity * tons_in(loads + rest)
  }

  prove weigh(lab, loads, known => known.middle().iron) == iron_in(loads)
  prove weigh(lab, loads, known => known.middle().impurity) == impurity_in(loads)
  prove 80 * rest.size <= tons_in(rest) <= 120 * rest.size

  if Advice.of(lab, contract, loads, rest.size) returns some(advice) {
    if advice.iron is :grade(least) {
      a_blend_meets_what_each_load_does(rest, least)
      shortfall_kg = contract.min_iron * tons_in(loads) - iron_in(loads)
      a_margin_is_enough(least - contract.min_iron, shortfall_kg, rest.size, tons_in(rest))
    }

    if advice.impurity is :grade(most) {
      a_blend_meets_what_each_load_does(rest, most)
      excess_kg = impurity_in(loads) - contract.max_impurity * tons_in(loads)
      a_margin_is_enough(contract.max_impurity - most, excess_kg, rest.size, tons_in(rest))
    }
  }

  prove tons_in(loads + rest) == tons_in(loads) + tons_in(rest)
  prove iron_in(loads + rest) == iron_in(loads) + iron_in(rest)
  prove impurity_in(loads + rest) == impurity_in(loads) + impurity_in(rest)
}

proof fn a_margin_is_enough(margin: Int, missed_kg: Int, to_come: Wagons, tons: Int) {
  require to_come > 0 and 80 * to_come <= tons <= 120 * to_come
  require margin >= margin_to_make_up(missed_kg, to_come)

  claim margin * tons >= missed_kg
}

proof fn a_blend_meets_what_each_load_does(loads: [Load], grade: Grade) {
  claim if every load in loads { load.truth.iron >= grade } {
    iron_in(loads) >= grade * tons_in(loads)
  }

  claim if every load in loads { load.truth.impurity <= grade } {
    impurity_in(loads) <= grade * tons_in(loads)
  }

  if loads.size > 0 {
    a_blend_meets_what_each_load_does(loads[..loads.size - 1], grade)
  }
}

// The advice doesn't depend on a result that's neither due nor rushed.
pub proof fn no_advice_leaks_a_result(
  lab: Lab,
  contract: Contract,
  loads: [Load],
  twins: [Load],
  fillable: Wagons,
) {
  require loads.size == twins.size
  require every at in 0..loads.size { look_alike(lab, loads[at], twins[at]) }

  claim if Advice.of(lab, contract, loads, fillable) returns advice
      and Advice.of(lab, contract, twins, fillable) returns same {
    advice == same
  }

  look_alikes_weigh_the_same(lab, loads, twins)
}
