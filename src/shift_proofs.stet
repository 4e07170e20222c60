// What's promised of a shift: of any move, of each kind of move, and of a whole shift. The game
// runs none of this file.
part of shift

// A claim can't call a method that edits, so the promises below speak of `Shift.play` through this.
pub fn after_move(shift: Shift, move: Move) -> Shift {
  claim never panics

  var after = copy shift
  after.play(move) catch _ {}
  after
}

// This covers a move that's refused too.
pub proof fn what_any_move_does(before: Shift, move: Move) {
  spec after = after_move(before, move)
  claim after.dug == before.dug and after.timetable == before.timetable

  // Every move brings the end nearer, so no shift can go on forever.
  claim if is_allowed(before, move) { 0 <= most_moves_left(after) < most_moves_left(before) }

  // No move lets a train end up with more loads than were counted for it.
  claim if move is not :send_train {
    after.yard.train.size + after.fillable_wagons()
      <= before.yard.train.size + before.fillable_wagons()
  }

  // Loading it takes just one off the count, so every wagon that's counted can really be filled.
  claim if is_allowed(before, move) and move is :tip(:train) | :reclaim(_, :train) {
    after.fillable_wagons() == before.fillable_wagons() - 1
  }
}

pub proof fn what_a_tip_does(before: Shift, destination: Destination) {
  require is_allowed(before, :tip(destination))

  // It puts the next truck's load where the player asked, and no other load moves.
  spec after = after_move(before, :tip(destination))
  claim every place: Destination {
    loads_at(after.yard, place)
      == if place == destination {
        loads_at(before.yard, place) + [before.line()[0]]
      } else {
        loads_at(before.yard, place)
      }
  }

  claim after.yard.shipped == before.yard.shipped and after.departures == before.departures

  // The line of trucks moves by one.
  claim after.line() == before.line()[1..]

  // It's free.
  claim after.loader_bill == before.loader_bill and after.rushes == before.rushes
  claim if before.earnings() returns had and after.earnings() returns has { has == had }
}

pub proof fn what_a_reclaim_does(before: Shift, pile: Pile, outlet: Outlet) {
  require is_allowed(before, :reclaim(pile, outlet))

  // It takes that pile's top layer to where the player asked, and no other load moves.
  spec after = after_move(before, :reclaim(pile, outlet))
  claim before.yard.piles[pile].last() is some(top) and every place: Destination {
    if place == :pile(pile) {
      loads_at(after.yard, place) + [top] == loads_at(before.yard, place)
    } else if place == destination_of(outlet) {
      loads_at(after.yard, place) == loads_at(before.yard, place) + [top]
    } else {
      loads_at(after.yard, place) == loads_at(before.yard, place)
    }
  }

  claim after.yard.shipped == before.yard.shipped and after.departures == before.departures
  claim after.line() == before.line()

  // The loader charges for each ton of the layer that it lifts, and there's no other charge.
  claim before.yard.piles[pile].last() is some(top)
    and after.loader_bill == before.loader_bill + loader_fee * top.tons
  claim after.rushes == before.rushes
  claim if before.earnings() returns had and after.earnings() returns has {
    has == had - (after.loader_bill - before.loader_bill)
  }
}

pub proof fn what_sending_a_train_does(before: Shift) {
  require is_allowed(before, :send_train)

  // The train takes all of its own loads away, and no other load moves.
  spec after = after_move(before, :send_train)
  claim after.yard.shipped == before.yard.shipped + before.yard.train
    and after.yard.train.is_empty()
  claim after.yard.piles == before.yard.piles and after.yard.dump == before.yard.dump
  claim after.line() == before.line()

  // It joins the trains that pay, with just the loads that were aboard.
  claim after.departures.size == before.departures.size + 1
    and after.departures[..before.departures.size] == before.departures
    and after.departures[before.departures.size].wagons == before.yard.train

  // It adds its pay under the contract that was on show, and nothing is charged.
  claim after.loader_bill == before.loader_bill and after.rushes == before.rushes
  claim if before.earnings() returns had and after.earnings() returns has {
    before.contract() is some(contract) and has == had + contract.pay(before.yard.train)
  }
}

pub proof fn what_a_rush_does(before: Shift, number: Size) {
  require is_allowed(before, :rush(number))

  // It buys the truth about that load, which was still a secret, and nothing about any other.
  spec after = after_move(before, :rush(number))
  claim every load in after.dug {
    shown = after.lab().reading(load)
    if load.number == number {
      not before.lab().has_result(load)
        and shown.worst() == load.truth
        and shown.best() == load.truth
    } else {
      shown == before.lab().reading(load)
    }
  }

  // It moves no ore.
  claim after.yard == before.yard and after.departures == before.departures
  claim after.line() == before.line()

  // It's billed as one rush, and there's no other charge.
  claim after.rushes == before.rushes + [Rush { number, trucks_tipped: after.yard.received.size }]
  claim after.loader_bill == before.loader_bill
  claim if before.earnings() returns had and after.earnings() returns has { has == had - rush_fee }
}

// The loads that are aboard after these moves, or as the train leaves if one of them sends it.
pub fn Shift.train_after(self, moves: [Move]) -> List<Load> {
  claim never panics

  // No moves put more loads on a train than were counted, or disturb those that were aboard.
  claim @yard.train.size <= result.size <= @yard.train.size + @fillable_wagons()
  claim result[..@yard.train.size] == @yard.train

  var later = copy self
  for move in moves {
    invariant later.yard.train.size + later.fillable_wagons()
      <= @yard.train.size + @fillable_wagons()
    invariant @yard.train.size <= later.yard.train.size
      and later.yard.train[..@yard.train.size] == @yard.train

    if move is :send_train and later.refusal(move) is none { break }
    later.play(move) catch _ {}
  }

  later.yard.train
}

pub proof fn the_player_is_never_stuck(shift: Shift) {
  claim shift.is_over() or shift.refusal(:tip(:dump)) is none or shift.refusal(:send_train) is none
}

// The last row of the report is the sum of the three above it.
pub proof fn the_report_adds_up(shift: Shift) {
  require shift.is_over()

  claim tons_in(shift.dug)
    == tons_in(shift.yard.shipped) + tons_in(shift.yard.stockpiled()) + tons_in(shift.yard.dump)
  claim iron_in(shift.dug)
    == iron_in(shift.yard.shipped) + iron_in(shift.yard.stockpiled()) + iron_in(shift.yard.dump)
}

// The moves that the rules allow. This reads the shift's fields, and shares no helper with the
// code.
spec fn is_allowed(shift: Shift, move: Move) -> Bool {
  yard = shift.yard
  tipped_for_this_train = yard.received.size - shift.departures.size * trucks_per_train
  shift.departures.size < shift.timetable.size and match move {
    :tip(destination) => tipped_for_this_train < trucks_per_train and can_take(yard, destination)
    :reclaim(pile, outlet) => yard.piles[pile].size > 0 and can_take(yard, destination_of(outlet))
    :send_train => tipped_for_this_train == trucks_per_train
    :rush(number) => shift.rushes.size < rushes_per_shift
      and 1 <= number <= shift.dug.size
      and not is_known(shift, number)
      and can_be_sampled(shift, shift.dug[number - 1])
  }
}

// Whether the load with this number has its result, while the shift is on.
spec fn is_known(shift: Shift, number: Int) -> Bool {
  number + lab.delay <= shift.yard.received.size
    or any rush in shift.rushes { rush.number == number }
}

spec fn can_be_sampled(shift: Shift, load: Load) -> Bool {
  yard = shift.yard
  yard.received.size < load.number <= yard.received.size + trucks_in_view
    or yard.train.has(load)
    or any pile in yard.piles { pile.has(load) }
}

spec fn can_take(yard: Yard, destination: Destination) -> Bool {
  match destination {
    :train => yard.train.size < wagons_per_train
    :pile(pile) => yard.piles[pile].size < layers_per_pile
    :dump => true
  }
}

// Whether this is an honest thing to tell the player about that move.
spec fn is_true_of(reason: Refusal, shift: Shift, move: Move) -> Bool {
  match reason {
    :shift_over => shift.departures.size == shift.timetable.size
    :train_due => move is :tip(_) and is_allowed(shift, :send_train)
    :train_not_due => move is :send_train and is_allowed(shift, :tip(:dump))
    :train_full => move is :tip(:train) | :reclaim(_, :train) and not can_take(shift.yard, :train)
    :pile_full => move is :tip(:pile(pile)) and not can_take(shift.yard, :pile(pile))
    :pile_empty => move is :reclaim(pile, _) and shift.yard.piles[pile].is_empty()
    :no_rushes_left => move is :rush(_) and shift.rushes.size == rushes_per_shift
    :no_such_load => move is :rush(number) and every load in shift.dug { load.number != number }
    :has_result =>
      move is :rush(number) and 1 <= number <= shift.dug.size and is_known(shift, number)
    :dumped => move is :rush(number) and any load in shift.yard.dump { load.number == number }
    :shipped => move is :rush(number) and any load in shift.yard.shipped { load.number == number }
    :not_in_view =>
      move is :rush(number) and shift.yard.received.size + trucks_in_view < number <= shift.dug.size
  }
}

// No shift has more moves to go than this: two for a truck, and one for a layer, a train or a rush.
spec fn most_moves_left(shift: Shift) -> Int {
  yard = shift.yard
  layers = yard.piles[0].size + yard.piles[1].size + yard.piles[2].size
  trains = shift.timetable.size - shift.departures.size
  2 * (shift.dug.size - yard.received.size) + layers + trains + rushes_per_shift - shift.rushes.size
}

spec fn loads_at(yard: Yard, destination: Destination) -> [Load] {
  match destination {
    :train => yard.train
    :pile(pile) => yard.piles[pile]
    :dump => yard.dump
  }
}

spec fn destination_of(outlet: Outlet) -> Destination {
  if outlet is :train { :train } else { :dump }
}

spec fn is_numbered(loads: [Load]) -> Bool {
  every at, load in loads { load.number == at + 1 }
}
