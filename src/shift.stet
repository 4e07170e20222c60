// One game: a line of trucks, a timetable of trains, and the moves that the player may make.
import random
import ./contract { Contract }
import ./lab { Lab, Rush }
import ./ore { Load, iron_in, tons_in }
import ./pit { Ground }
import ./yard {
  Destination, Outlet, Pile, Wagons, Yard, is_on_hand_or_gone, layers_per_pile, pile_count,
  wagons_per_train,
}

// A train is due to leave once this many trucks have tipped since the last one left.
pub const trucks_per_train = 12

// The timetable and the final report have room for this many.
const max_trains = 6

// The dollars that the loader charges for each ton that it takes off a stockpile.
pub const loader_fee = 3

// The player can see this many trucks at the head of the line.
pub const trucks_in_view = 4

// The dollars that the lab charges to rush a sample, and how many it will rush.
pub const rush_fee = 500
pub const rushes_per_shift = 6

pub type Move = tip(Destination) | reclaim(Pile, Outlet) | send_train | rush(number: Size)

pub type Refusal =
  | shift_over
  | train_due
  | train_not_due
  | train_full
  | pile_full
  | pile_empty
  | no_rushes_left
  | no_such_load
  | has_result
  | dumped
  | shipped
  | not_in_view

// A train that has left.
pub data Departure { contract: Contract, wagons: List<Load> }

pub fn Departure.pay(self) -> Size { @contract.pay(@wagons) }

pub type Shift {
  pub readonly dug: List<Load>,
  pub readonly timetable: List<Contract>,
  pub readonly yard: Yard = Yard.new(),
  pub readonly departures: List<Departure> = [],
  pub readonly loader_bill: Size = 0,
  pub readonly rushes: List<Rush> = [],
}
  claim @timetable.size <= max_trains
  claim is_numbered(@dug) and @dug.size == @timetable.size * trucks_per_train

  // The yard has the loads that were dug, in order and unchanged, as far as the line has moved.
  claim @yard.received.size <= @dug.size and @yard.received == @dug[..@yard.received.size]

  // Trains leave on time, each under its own contract, and what's paid for is what was shipped.
  claim 0 <= @yard.received.size - @departures.size * trucks_per_train <= trucks_per_train
  claim every at, departure in @departures { departure.contract == @timetable[at] }
  claim @departures.flat_map(departure => departure.wagons) == @yard.shipped

  // No load is left aboard at the end, where the report wouldn't list it.
  claim if @departures.size == @timetable.size { @yard.train.is_empty() }

  // The bill never passes the fee on all the ore that has reached a train or the dump.
  claim @loader_bill
    <= loader_fee * (tons_in(@yard.train) + tons_in(@yard.dump) + tons_in(@yard.shipped))

  // Only real loads are rushed, and none of them twice.
  claim @rushes.size <= rushes_per_shift
  claim every rush in @rushes { 1 <= rush.number <= @dug.size }
  claim every later in 0..@rushes.size {
    every earlier in 0..later { @rushes[earlier].number != @rushes[later].number }
  }

spec fn is_numbered(loads: [Load]) -> Bool {
  every at, load in loads { load.number == at + 1 }
}

pub fn Shift.new(dug: [Load], timetable: [Contract]) -> Shift {
  proved require timetable.size <= max_trains
  proved require is_numbered(dug) and dug.size == timetable.size * trucks_per_train

  claim result.dug == dug and result.timetable == timetable and result.rushes.is_empty()
  claim result.line() == dug and result.departures.is_empty() and result.earnings() == 0

  Shift { dug, timetable }
}

// The first train is always an easy one, since the stockpiles start empty.
pub fn Shift.from_seed(seed: Int, ground: Ground = :ordinary) -> Shift {
  claim result.line().size == 72 and result.timetable.size == 6 and result.earnings() == 0

  var rng = random.new(seed)
  var timetable: List<Contract> = [:bulk, :standard, :standard, :clean, :premium, :premium]
  rng.shuffle(edit timetable[1..])
  Shift(pit.dig(edit rng, timetable.size * trucks_per_train, ground), timetable)
}

// The loads that haven't been tipped, with the next one first.
pub fn Shift.line(self) -> [Load] { @dug[@yard.received.size..] }

pub fn Shift.has_begun(self) -> Bool { not @yard.received.is_empty() or not @rushes.is_empty() }

pub fn Shift.is_over(self) -> Bool {
  // No shift ends with a truck still waiting, or a load aboard a train that never pays.
  claim if result { @yard.received == @dug and @yard.train.is_empty() }

  @departures.size == @timetable.size
}

// The contract of the train that's being loaded, or none once the shift is over.
pub fn Shift.contract(self) -> Contract? { @timetable.get(@departures.size) }

pub fn Shift.trucks_until_due(self) -> Size {
  (@departures.size + 1) * trucks_per_train - @yard.received.size
}

// How many more loads could board the train that's being loaded. A buried layer counts, since the
// loader works for as long as the player likes.
pub fn Shift.fillable_wagons(self) -> Wagons {
  // It's nothing just when no move can load the train.
  claim if not @is_over() {
    (result > 0)
      == (is_allowed(self, :tip(:train))
        or any pile in 0..pile_count { is_allowed(self, :reclaim(pile, :train)) })
  }

  layers = @yard.piles.sum(pile => pile.size)
  min(wagons_per_train - @yard.train.size, @trucks_until_due() + layers)
}

// What the lab has reported so far. It catches up when the shift is over.
pub fn Shift.lab(self) -> Lab {
  claim every load in @dug {
    result.has_result(load)
      == (@is_over()
        or load.number + lab.delay <= @yard.received.size
        or any rush in @rushes { rush.number == load.number })
  }

  reported = if @is_over() { @dug.size } else { max(@yard.received.size - lab.delay, 0) }
  Lab { reported, rushes: @rushes }
}

pub fn Shift.rushes_left(self) -> Size { rushes_per_shift - @rushes.size }

pub fn Shift.lab_bill(self) -> Size {
  // These figures are the owner's, and don't come from the constants.
  claim result == 500 * @rushes.size and @rushes.size <= 6

  rush_fee * @rushes.size
}

// The dollars that the trains have paid, less the loader's bill and the lab's.
pub fn Shift.earnings(self) -> Int {
  @departures.sum(departure => departure.pay()) - @loader_bill - @lab_bill()
}

// The last row of the report is the sum of the three above it.
pub proof fn the_report_adds_up(shift: Shift) {
  require shift.is_over()

  claim tons_in(shift.dug)
    == tons_in(shift.yard.shipped) + tons_in(shift.yard.stockpiled()) + tons_in(shift.yard.dump)
  claim iron_in(shift.dug)
    == iron_in(shift.yard.shipped) + iron_in(shift.yard.stockpiled()) + iron_in(shift.yard.dump)
}

// The moves that the rules allow. This reads the shift's fields, and shares no helper with the
// code.
spec fn is_allowed(shift: Shift, move: Move) -> Bool {
  yard = shift.yard
  tipped_for_this_train = yard.received.size - shift.departures.size * trucks_per_train
  shift.departures.size < shift.timetable.size and match move {
    :tip(destination) => tipped_for_this_train < trucks_per_train and can_take(yard, destination)
    :reclaim(pile, outlet) => yard.piles[pile].size > 0 and can_take(yard, destination_of(outlet))
    :send_train => tipped_for_this_train == trucks_per_train
    :rush(number) => shift.rushes.size < rushes_per_shift
      and 1 <= number <= shift.dug.size
      and not is_known(shift, number)
      and can_be_sampled(shift, shift.dug[number - 1])
  }
}

// Whether the load with this number has its result, while the shift is on.
spec fn is_known(shift: Shift, number: Int) -> Bool {
  number + lab.delay <= shift.yard.received.size
    or any rush in shift.rushes { rush.number == number }
}

spec fn can_be_sampled(shift: Shift, load: Load) -> Bool {
  yard = shift.yard
  yard.received.size < load.number <= yard.received.size + trucks_in_view
    or yard.train.has(load)
    or any pile in yard.piles { pile.has(load) }
}

spec fn can_take(yard: Yard, destination: Destination) -> Bool {
  match destination {
    :train => yard.train.size < wagons_per_train
    :pile(pile) => yard.piles[pile].size < layers_per_pile
    :dump => true
  }
}

// Whether this is an honest thing to tell the player about that move.
spec fn is_true_of(reason: Refusal, shift: Shift, move: Move) -> Bool {
  match reason {
    :shift_over => shift.departures.size == shift.timetable.size
    :train_due => move is :tip(_) and is_allowed(shift, :send_train)
    :train_not_due => move is :send_train and is_allowed(shift, :tip(:dump))
    :train_full => move is :tip(:train) | :reclaim(_, :train) and not can_take(shift.yard, :train)
    :pile_full => move is :tip(:pile(pile)) and not can_take(shift.yard, :pile(pile))
    :pile_empty => move is :reclaim(pile, _) and shift.yard.piles[pile].is_empty()
    :no_rushes_left => move is :rush(_) and shift.rushes.size == rushes_per_shift
    :no_such_load => move is :rush(number) and every load in shift.dug { load.number != number }
    :has_result =>
      move is :rush(number) and 1 <= number <= shift.dug.size and is_known(shift, number)
    :dumped => move is :rush(number) and any load in shift.yard.dump { load.number == number }
    :shipped => move is :rush(number) and any load in shift.yard.shipped { load.number == number }
    :not_in_view =>
      move is :rush(number) and shift.yard.received.size + trucks_in_view < number <= shift.dug.size
  }
}

pub fn Shift.refusal(self, move: Move) -> Refusal? {
  claim (result is none) == is_allowed(self, move)
  claim if result is some(reason) { is_true_of(reason, self, move) }

  if @is_over() { return :shift_over }
  is_due = @trucks_until_due() == 0
  match move {
    :tip(_) if is_due => :train_due
    :tip(:pile(pile)) if not @yard.has_room(:pile(pile)) => :pile_full
    :reclaim(pile, _) if @yard.piles[pile].is_empty() => :pile_empty
    :tip(:train) | :reclaim(_, :train) if not @yard.has_room(:train) => :train_full
    :send_train if not is_due => :train_not_due
    :rush(number) => @rush_refusal(number)
    else => none
  }
}

fn Shift.rush_refusal(self, number: Size) -> Refusal? {
  claim if not @is_over() { (result is none) == is_allowed(self, :rush(number)) }
  claim if not @is_over() and result is some(reason) { is_true_of(reason, self, :rush(number)) }

  if @rushes_left() == 0 { return :no_rushes_left }
  load = @dug.get(number - 1) else return :no_such_load
  proof is_on_hand_or_gone(@yard, load)
  if @lab().has_result(load) { return :has_result }
  if @yard.dump.has(load) { return :dumped }
  if @yard.shipped.has(load) { return :shipped }
  if number > @yard.received.size + trucks_in_view { return :not_in_view }
  none
}

pub proof fn the_player_is_never_stuck(shift: Shift) {
  claim shift.is_over() or shift.refusal(:tip(:dump)) is none or shift.refusal(:send_train) is none
}

// This is for claims, which can't call a method that edits.
pub fn after_move(shift: Shift, move: Move) -> Shift {
  var after = copy shift
  after.play(move) catch _ {}
  after
}

// The loads that are aboard after these moves, or as the train leaves if one of them sends it. This
// is for claims, which can't call a method that edits.
pub fn Shift.train_after(self, moves: [Move]) -> List<Load> {
  claim never panics

  // No moves put more loads on a train than were counted, or disturb those that were aboard.
  claim @yard.train.size <= result.size <= @yard.train.size + @fillable_wagons()
  claim result[..@yard.train.size] == @yard.train

  var later = copy self
  for move in moves {
    invariant later.yard.train.size + later.fillable_wagons()
      <= @yard.train.size + @fillable_wagons()
    invariant @yard.train.size <= later.yard.train.size
      and later.yard.train[..@yard.train.size] == @yard.train

    if move is :send_train and later.refusal(move) is none { break }
    later.play(move) catch _ {}
  }

  later.yard.train
}

// No shift has more moves to go than this: two for a truck, and one for a layer, a train or a rush.
spec fn most_moves_left(shift: Shift) -> Int {
  yard = shift.yard
  layers = yard.piles[0].size + yard.piles[1].size + yard.piles[2].size
  trains = shift.timetable.size - shift.departures.size
  2 * (shift.dug.size - yard.received.size) + layers + trains + rushes_per_shift - shift.rushes.size
}

spec fn loads_at(yard: Yard, destination: Destination) -> [Load] {
  match destination {
    :train => yard.train
    :pile(pile) => yard.piles[pile]
    :dump => yard.dump
  }
}

spec fn destination_of(outlet: Outlet) -> Destination {
  if outlet is :train { :train } else { :dump }
}

pub fn Shift.play(edit self, move: Move) {
  claim never panics
  claim fails == ((old self).refusal(move) is not none)
  claim if fails { self == old self }
  claim every reason: Refusal {
    if fails reason { (old self).refusal(move) == reason }
  }

  claim @dug == old @dug and @timetable == old @timetable

  // Every move brings the end nearer, so no shift can go on forever.
  claim if succeeds { 0 <= most_moves_left(self) < most_moves_left(old self) }

  // No move lets a train end up with more loads than were counted for it.
  claim if move is not :send_train {
    @yard.train.size + @fillable_wagons() <= (old @yard).train.size + (old self).fillable_wagons()
  }

  // Loading it takes just one off the count, so every wagon that's counted can really be filled.
  claim if succeeds and move is :tip(:train) | :reclaim(_, :train) {
    @fillable_wagons() == (old self).fillable_wagons() - 1
  }

  // A tip puts the next truck's load where the player asked, and no other load moves.
  claim if succeeds and move is :tip(destination) {
    every place: Destination {
      loads_at(@yard, place)
        == if place == destination {
          loads_at(old @yard, place) + [(old self).line()[0]]
        } else {
          loads_at(old @yard, place)
        }
    }
  }

  // A reclaim takes that pile's top layer to where the player asked, and no other load moves.
  claim if succeeds and move is :reclaim(pile, outlet) {
    (old @yard).piles[pile].last() is some(top) and every place: Destination {
      if place == :pile(pile) {
        loads_at(@yard, place) + [top] == loads_at(old @yard, place)
      } else if place == destination_of(outlet) {
        loads_at(@yard, place) == loads_at(old @yard, place) + [top]
      } else {
        loads_at(@yard, place) == loads_at(old @yard, place)
      }
    }
  }

  // A train takes all of its own loads away and no others, and nothing else ships a load.
  claim if succeeds and move is :send_train {
    @yard.shipped == (old @yard).shipped + (old @yard).train
      and @yard.train.is_empty()
      and @yard.piles == (old @yard).piles
      and @yard.dump == (old @yard).dump
  } else {
    @yard.shipped == (old @yard).shipped
  }

  // A rush moves no ore, and nothing else is billed as one.
  claim if succeeds and move is :rush(number) {
    @yard == old @yard
      and @rushes == old @rushes + [Rush { number, trucks_tipped: @yard.received.size }]
  } else {
    @rushes == old @rushes
  }

  // It buys the truth about that load, which was still a secret, and nothing about any other.
  claim if succeeds and move is :rush(number) {
    every load in @dug {
      shown = @lab().reading(load)
      if load.number == number {
        not (old self).lab().has_result(load)
          and shown.worst() == load.truth
          and shown.best() == load.truth
      } else {
        shown == (old self).lab().reading(load)
      }
    }
  }

  // Only a tip moves the line of trucks, and then by one.
  claim if succeeds and move is :tip(_) {
    @line() == (old self).line()[1..]
  } else {
    @line() == (old self).line()
  }

  // The loader charges for each ton of the layer that it lifts, and for nothing else.
  claim if succeeds and move is :reclaim(pile, _) {
    (old @yard).piles[pile].last() is some(top)
      and @loader_bill == old @loader_bill + loader_fee * top.tons
  } else {
    @loader_bill == old @loader_bill
  }

  // Only sending a train adds one to those that pay, and it has just the loads that were aboard.
  claim if succeeds and move is :send_train {
    @departures.size == old @departures.size + 1
      and @departures[..old @departures.size] == old @departures
      and @departures[old @departures.size].wagons == (old @yard).train
  } else {
    @departures == old @departures
  }

  // A train adds its pay under the contract that was on show, and only the two bills take any away.
  claim if (old self).earnings() returns before and @earnings() returns after {
    if succeeds and move is :send_train {
      (old self).contract() is some(contract) and after == before + contract.pay((old @yard).train)
    } else if succeeds and move is :rush(_) {
      after == before - rush_fee
    } else {
      after == before - (@loader_bill - old @loader_bill)
    }
  }

  if @refusal(move) is some(reason) { fail reason }

  // So the loader's bill is far from overflowing.
  prove tons_in(@yard.received) <= 120 * @yard.received.size
  prove @loader_bill <= loader_fee * tons_in(@yard.received)
  match move {
    :tip(destination) => @yard.tip(@dug[@yard.received.size], destination)
    :reclaim(pile, outlet) => @loader_bill += loader_fee * @yard.reclaim(pile, outlet).tons
    :send_train => {
      @departures.push(Departure { contract: @timetable[@departures.size], wagons: @yard.train })
      @yard.ship()
    }
    :rush(number) => @rushes.push(Rush { number, trucks_tipped: @yard.received.size })
  }
}
