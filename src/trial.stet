// Trying a load on the train without putting it there. A try knows only what the lab has said.
import ./forecast { a_forecast_ends_exact, blend_range }
import ./gain { gain_range }
import ./ore { Estimate, blend, lies_within }
import ./shift {
  Move, Refusal, Shift, after_move, what_a_reclaim_does, what_a_tip_does, what_sending_a_train_does,
}
import ./yard { Pile }

// Where the train's next load could come from.
pub type Source = truck | pile(Pile)

pub fn Source.move(self) -> Move {
  match self {
    :truck => :tip(:train)
    :pile(pile) => :reclaim(pile, :train)
  }
}

// The train's blend with the load of this number, and the dollars that it would gain, after any
// loader's fee. The ranges are single figures once every result is in.
pub data Trial { number: Size, blend: Estimate, least_gain: Int, most_gain: Int }

// Fails with the reason that the move would be refused for.
pub fn Trial.of(shift: Shift, source: Source) -> Trial {
  claim fails == (shift.refusal(source.move()) is not none)
  claim every reason: Refusal {
    if fails reason { shift.refusal(source.move()) == reason }
  }

  // It's about the load that the move would add, and gives the lab's forecast for that train.
  claim if succeeds and after_move(shift, source.move()) returns loaded {
    loaded.yard.train.last() is some(added)
      and added.number == result.number
      and blend_range(shift.lab(), loaded.yard.train) == result.blend
  }

  // The gain is the pay with that load, less the pay without it, less what the loader would charge.
  claim if succeeds
      and after_move(shift, source.move()) returns loaded
      and shift.contract() is some(terms)
      and terms.pay(shift.yard.train) returns before
      and terms.pay(loaded.yard.train) returns after {
    result.least_gain
      <= after - before - (loaded.loader_bill - shift.loader_bill)
      <= result.most_gain
  }

  // A range of any width would meet those, so it has to close once the results are in.
  claim if succeeds
      and after_move(shift, source.move()) returns loaded
      and every wagon in loaded.yard.train { shift.lab().has_result(wagon) } {
    result.blend.worst() == result.blend.best() and result.least_gain == result.most_gain
  }

  if shift.refusal(source.move()) is some(reason) { fail reason }
  contract = shift.contract() else panic("the shift isn't over")
  load = shift.load_for(source.move()) else panic("the move is allowed, so it has a load")
  fee = shift.loader_charge(source.move())
  prove if after_move(shift, source.move()) returns loaded {
    loaded.yard.train == shift.yard.train + [load] and loaded.loader_bill == shift.loader_bill + fee
  }

  lab = shift.lab()
  range = blend_range(lab, shift.yard.train + [load]) else panic("the train would have a load")
  (least, most) = gain_range(lab, contract, shift.yard.train, load)
  prove if every wagon in shift.yard.train + [load] { lab.has_result(wagon) } {
    range.worst() == range.best() and least == most
  } by {
    a_forecast_ends_exact(lab, contract, shift.yard.train + [load])
  }

  Trial { number: load.number, blend: range, least_gain: least - fee, most_gain: most - fee }
}

// The player makes the move that was tried, and at any `later` time sends that train with nothing
// more. The receipt has the blend that was given. What the move and the train add to the earnings
// is what the train would have paid without the load, and the gain that was given.
pub proof fn a_try_never_misleads(
  shift: Shift,
  source: Source,
  loaded: Shift,
  later: Shift,
  sent: Shift,
) {
  require after_move(shift, source.move()) returns _ and after_move(shift, source.move()) == loaded
  require later.yard.train == loaded.yard.train and later.contract() == shift.contract()
  require later.refusal(:send_train) is none
  require after_move(later, :send_train) returns _ and after_move(later, :send_train) == sent

  claim if Trial.of(shift, source) returns answer {
    sent.departures.last() is some(receipt)
      and if blend(receipt.wagons) returns mixed {
        mixed is some(truth) and lies_within(truth, answer.blend)
      }
  }

  claim if Trial.of(shift, source) returns answer
      and shift.contract() is some(terms)
      and terms.pay(shift.yard.train) returns as_it_stood
      and shift.earnings() returns at_try
      and loaded.earnings() returns at_move
      and later.earnings() returns before
      and sent.earnings() returns after {
    answer.least_gain <= (at_move - at_try) + (after - before) - as_it_stood <= answer.most_gain
  }

  if shift.refusal(source.move()) is none {
    match source {
      :truck => what_a_tip_does(shift, :train)
      :pile(pile) => what_a_reclaim_does(shift, pile, :train)
    }
  }

  what_sending_a_train_does(later)
}
