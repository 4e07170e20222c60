// What the lab promises, besides ranges that hold the truth: they're as narrow as the results
// allow, and no narrower.
part of lab

// A range of 0 to 100% would hold the truth too.
pub proof fn a_forecast_ends_exact(lab: Lab, contract: Contract, loads: [Load]) {
  require every load in loads { lab.has_result(load) }

  claim if lab.forecast(loads) is some(range) { range.worst() == range.best() }
  claim if lab.pay_range(contract, loads) returns pay { pay.0 == pay.1 }
}

// The player can't tell these loads apart. They differ at most in a truth that isn't reported yet.
pub spec fn look_alike(lab: Lab, one: Load, other: Load) -> Bool {
  one.number == other.number
    and one.tons == other.tons
    and one.estimate == other.estimate
    and (is_secret(lab, one) or one.truth == other.truth)
}

spec fn is_secret(lab: Lab, load: Load) -> Bool {
  load.number > lab.reported and every rush in lab.rushes { rush.number != load.number }
}

// Nothing that the lab says of a load or a train depends on a result that's neither due nor rushed.
pub proof fn no_result_leaks_early(lab: Lab, contract: Contract, loads: [Load], twins: [Load]) {
  require loads.size == twins.size
  require every at in 0..loads.size { look_alike(lab, loads[at], twins[at]) }

  claim every at in 0..loads.size { lab.reading(loads[at]) == lab.reading(twins[at]) }
  claim if lab.forecast(loads) returns range and lab.forecast(twins) returns same { range == same }
  claim if lab.pay_range(contract, loads) returns pay
      and lab.pay_range(contract, twins) returns same {
    pay == same
  }

  look_alikes_weigh_the_same(lab, loads, twins)
}

// Nor does what it says that one more load would gain.
pub proof fn no_gain_leaks_a_result(
  lab: Lab,
  contract: Contract,
  loads: [Load],
  twins: [Load],
  added: Load,
  twin: Load,
) {
  require loads.size == twins.size < wagons_per_train and look_alike(lab, added, twin)
  require every at in 0..loads.size { look_alike(lab, loads[at], twins[at]) }

  claim if lab.gain_range(contract, loads, added) returns gains
      and lab.gain_range(contract, twins, twin) returns same {
    gains == same
  }

  no_result_leaks_early(lab, contract, [added], [twin])
  look_alikes_weigh_the_same(lab, loads, twins)
}

// So a figure that's worked out from these sums gives no secret away.
pub proof fn look_alikes_weigh_the_same(lab: Lab, loads: [Load], twins: [Load]) {
  require loads.size == twins.size
  require every at in 0..loads.size { look_alike(lab, loads[at], twins[at]) }

  claim tons_in(loads) == tons_in(twins)
  claim weigh(lab, loads, known => known.worst().iron)
    == weigh(lab, twins, known => known.worst().iron)
  claim weigh(lab, loads, known => known.worst().impurity)
    == weigh(lab, twins, known => known.worst().impurity)
  claim weigh(lab, loads, known => known.middle().iron)
    == weigh(lab, twins, known => known.middle().iron)
  claim weigh(lab, loads, known => known.middle().impurity)
    == weigh(lab, twins, known => known.middle().impurity)
  claim weigh(lab, loads, known => known.best().iron)
    == weigh(lab, twins, known => known.best().iron)
  claim weigh(lab, loads, known => known.best().impurity)
    == weigh(lab, twins, known => known.best().impurity)

  sums_agree(loads, twins, load => Int(load.tons))
  sums_agree(loads, twins, load => load.tons * lab.reading(load).worst().iron)
  sums_agree(loads, twins, load => load.tons * lab.reading(load).worst().impurity)
  sums_agree(loads, twins, load => load.tons * lab.reading(load).middle().iron)
  sums_agree(loads, twins, load => load.tons * lab.reading(load).middle().impurity)
  sums_agree(loads, twins, load => load.tons * lab.reading(load).best().iron)
  sums_agree(loads, twins, load => load.tons * lab.reading(load).best().impurity)
}

proof fn sums_agree(loads: [Load], twins: [Load], amount: fn(Load) -> Int) {
  require loads.size == twins.size
  require every at in 0..loads.size { amount(loads[at]) == amount(twins[at]) }

  claim loads.sum(amount) == twins.sum(amount)

  if loads.size > 0 {
    sums_agree(loads[..loads.size - 1], twins[..twins.size - 1], amount)
  }
}
