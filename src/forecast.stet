// What a train's blend and its pay could be, from what the lab has said of its loads.
part forecast_proofs

import ./contract { Contract }
import ./lab { Lab, look_alike, look_alikes_weigh_the_same, the_truth_is_between, weigh }
import ./ore { Estimate, Load, Span, blend, contents, lies_within, tons_in }

// The range to show for a train's blend, or none if it's empty. It's rounded as `blend` rounds.
pub fn blend_range(lab: Lab, loads: [Load]) -> Estimate? {
  claim (result is none) == loads.is_empty()
  claim if result is some(range) and blend(loads) is some(truth) { lies_within(truth, range) }

  // It's no wider than it has to be: each end is the blend of that end of every load's range.
  claim if result is some(range) {
    range.iron.low == weigh(lab, loads, known => known.iron.low) / tons_in(loads)
      and range.iron.high == weigh(lab, loads, known => known.iron.high) / tons_in(loads)
      and range.impurity.low
        == weigh(lab, loads, known => known.impurity.low).ceil_div(tons_in(loads))
      and range.impurity.high
        == weigh(lab, loads, known => known.impurity.high).ceil_div(tons_in(loads))
  }

  if loads.is_empty() { return none }
  worst = lab.supposing(loads, known => known.worst())
  best = lab.supposing(loads, known => known.best())
  proof the_truth_is_between(lab, loads)
  (poor, rich) = (worst.blend(), best.blend())
  Estimate {
    iron: Span { low: poor.iron, high: rich.iron },
    impurity: Span { low: rich.impurity, high: poor.impurity },
  }
}

// The least and the most that a train with these loads could pay.
pub fn pay_range(lab: Lab, contract: Contract, loads: [Load]) -> (Size, Size) {
  claim result.0 <= contract.pay(loads) <= result.1

  // Its ends are what the worst and the best blend in the forecast would pay.
  claim if blend_range(lab, loads) is some(range) {
    result.0 == tons_in(loads) * contract.rate(range.worst())
      and result.1 == tons_in(loads) * contract.rate(range.best())
  } else {
    result == (0, 0)
  }

  range = blend_range(lab, loads) else return (0, 0)
  tons = contents(loads).tons
  prove if blend(loads) is some(truth) {
    contract.rate(range.worst()) <= contract.rate(truth) <= contract.rate(range.best())
  }

  // Without this step, the proof needs a long search.
  prove if blend(loads) is some(truth) {
    tons * contract.rate(range.worst())
      <= tons * contract.rate(truth)
      <= tons * contract.rate(range.best())
  }

  (tons * contract.rate(range.worst()), tons * contract.rate(range.best()))
}
