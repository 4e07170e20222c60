// What's promised of the lab: the truth is within its ranges, and they give no result away. The
// proofs of the forecast, the gain and the advice rest on these.
part of lab

// The kilograms in these loads, if each had this grade from the range that's shown for it.
pub spec fn weigh(lab: Lab, loads: [Load], grade: fn(Estimate) -> Int) -> Int {
  loads.sum(load => load.tons * grade(lab.reading(load)))
}

// Some loads hold no less than they would at the worst end of each range, and no more than at the
// best.
pub proof fn the_truth_is_between(lab: Lab, loads: [Load]) {
  claim weigh(lab, loads, known => known.worst().iron) <= iron_in(loads)
  claim iron_in(loads) <= weigh(lab, loads, known => known.best().iron)
  claim weigh(lab, loads, known => known.best().impurity) <= impurity_in(loads)
  claim impurity_in(loads) <= weigh(lab, loads, known => known.worst().impurity)
}

// The player can't tell these loads apart. They differ at most in a truth that isn't reported yet.
pub spec fn look_alike(lab: Lab, one: Load, other: Load) -> Bool {
  one.number == other.number
    and one.tons == other.tons
    and one.estimate == other.estimate
    and (is_secret(lab, one) or one.truth == other.truth)
}

spec fn is_secret(lab: Lab, load: Load) -> Bool {
  load.number > lab.reported and every rush in lab.rushes { rush.number != load.number }
}

// A load's range doesn't depend on a result that's neither due nor rushed.
pub proof fn no_reading_leaks_a_result(lab: Lab, load: Load, twin: Load) {
  require look_alike(lab, load, twin)

  claim lab.reading(load) == lab.reading(twin)
}

// Nor do these sums, so a figure that's worked out from them gives no secret away.
pub proof fn look_alikes_weigh_the_same(lab: Lab, loads: [Load], twins: [Load]) {
  require loads.size == twins.size
  require every at in 0..loads.size { look_alike(lab, loads[at], twins[at]) }

  claim tons_in(loads) == tons_in(twins)
  claim weigh(lab, loads, known => known.worst().iron)
    == weigh(lab, twins, known => known.worst().iron)
  claim weigh(lab, loads, known => known.worst().impurity)
    == weigh(lab, twins, known => known.worst().impurity)
  claim weigh(lab, loads, known => known.middle().iron)
    == weigh(lab, twins, known => known.middle().iron)
  claim weigh(lab, loads, known => known.middle().impurity)
    == weigh(lab, twins, known => known.middle().impurity)
  claim weigh(lab, loads, known => known.best().iron)
    == weigh(lab, twins, known => known.best().iron)
  claim weigh(lab, loads, known => known.best().impurity)
    == weigh(lab, twins, known => known.best().impurity)

  sums_agree(loads, twins, load => Int(load.tons))
  sums_agree(loads, twins, load => load.tons * lab.reading(load).worst().iron)
  sums_agree(loads, twins, load => load.tons * lab.reading(load).worst().impurity)
  sums_agree(loads, twins, load => load.tons * lab.reading(load).middle().iron)
  sums_agree(loads, twins, load => load.tons * lab.reading(load).middle().impurity)
  sums_agree(loads, twins, load => load.tons * lab.reading(load).best().iron)
  sums_agree(loads, twins, load => load.tons * lab.reading(load).best().impurity)
}

proof fn sums_agree(loads: [Load], twins: [Load], amount: fn(Load) -> Int) {
  require loads.size == twins.size
  require every at in 0..loads.size { amount(loads[at]) == amount(twins[at]) }

  claim loads.sum(amount) == twins.sum(amount)

  if loads.size > 0 {
    sums_agree(loads[..loads.size - 1], twins[..twins.size - 1], amount)
  }
}
