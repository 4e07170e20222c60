// What's promised of a forecast, besides ranges that hold the truth: they're as narrow as the
// results allow, and no narrower.
part of forecast

// A range of 0 to 100% would hold the truth too.
pub proof fn a_forecast_ends_exact(lab: Lab, contract: Contract, loads: [Load]) {
  require every load in loads { lab.has_result(load) }

  claim if blend_range(lab, loads) is some(range) { range.worst() == range.best() }
  claim if pay_range(lab, contract, loads) returns pay { pay.0 == pay.1 }
}

// A forecast doesn't depend on a result that's neither due nor rushed.
pub proof fn no_forecast_leaks_a_result(
  lab: Lab,
  contract: Contract,
  loads: [Load],
  twins: [Load],
) {
  require loads.size == twins.size
  require every at in 0..loads.size { look_alike(lab, loads[at], twins[at]) }

  claim if blend_range(lab, loads) returns range and blend_range(lab, twins) returns same {
    range == same
  }

  claim if pay_range(lab, contract, loads) returns pay
      and pay_range(lab, contract, twins) returns same {
    pay == same
  }

  look_alikes_weigh_the_same(lab, loads, twins)
}
