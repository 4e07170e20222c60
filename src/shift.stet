// One game: a line of trucks, a timetable of trains, and the moves that the player may make.
// shift_proofs.stet has what's promised of each move, and the terms that the claims here use.
part shift_proofs

import random
import ./contract { Contract }
import ./lab { Lab, Rush }
import ./ore { Load, iron_in, tons_in }
import ./pit { Ground }
import ./yard {
  Destination, Outlet, Pile, Wagons, Yard, is_on_hand_or_gone, layers_per_pile, pile_count,
  wagons_per_train,
}

// A train is due to leave once this many trucks have tipped since the last one left.
pub const trucks_per_train = 12

// The timetable and the final report have room for this many.
const max_trains = 6

// The dollars that the loader charges for each ton that it takes off a stockpile.
pub const loader_fee = 3

// The player can see this many trucks at the head of the line.
pub const trucks_in_view = 4

// The dollars that the lab charges to rush a sample, and how many it will rush.
pub const rush_fee = 500
pub const rushes_per_shift = 6

pub type Move = tip(Destination) | reclaim(Pile, Outlet) | send_train | rush(number: Size)

pub type Refusal =
  | shift_over
  | train_due
  | train_not_due
  | train_full
  | pile_full
  | pile_empty
  | no_rushes_left
  | no_such_load
  | has_result
  | dumped
  | shipped
  | not_in_view

// A train that has left.
pub data Departure { contract: Contract, wagons: List<Load> }

pub fn Departure.pay(self) -> Size { @contract.pay(@wagons) }

pub type Shift {
  pub readonly dug: List<Load>,
  pub readonly timetable: List<Contract>,
  pub readonly yard: Yard = Yard.new(),
  pub readonly departures: List<Departure> = [],
  pub readonly loader_bill: Size = 0,
  pub readonly rushes: List<Rush> = [],
}
  claim @timetable.size <= max_trains
  claim is_numbered(@dug) and @dug.size == @timetable.size * trucks_per_train

  // The yard has the loads that were dug, in order and unchanged, as far as the line has moved.
  claim @yard.received.size <= @dug.size and @yard.received == @dug[..@yard.received.size]

  // Trains leave on time, each under its own contract, and what's paid for is what was shipped.
  claim 0 <= @yard.received.size - @departures.size * trucks_per_train <= trucks_per_train
  claim every at, departure in @departures { departure.contract == @timetable[at] }
  claim @departures.flat_map(departure => departure.wagons) == @yard.shipped

  // No load is left aboard at the end, where the report wouldn't list it.
  claim if @departures.size == @timetable.size { @yard.train.is_empty() }

  // The bill never passes the fee on all the ore that has reached a train or the dump.
  claim @loader_bill
    <= loader_fee * (tons_in(@yard.train) + tons_in(@yard.dump) + tons_in(@yard.shipped))

  // Only real loads are rushed, and none of them twice.
  claim @rushes.size <= rushes_per_shift
  claim every rush in @rushes { 1 <= rush.number <= @dug.size }
  claim every later in 0..@rushes.size {
    every earlier in 0..later { @rushes[earlier].number != @rushes[later].number }
  }

pub fn Shift.new(dug: [Load], timetable: [Contract]) -> Shift {
  proved require timetable.size <= max_trains
  proved require is_numbered(dug) and dug.size == timetable.size * trucks_per_train

  claim result.dug == dug and result.timetable == timetable and result.rushes.is_empty()
  claim result.line() == dug and result.departures.is_empty() and result.earnings() == 0

  Shift { dug, timetable }
}

// The first train is always an easy one, since the stockpiles start empty.
pub fn Shift.from_seed(seed: Int, ground: Ground = :ordinary) -> Shift {
  claim result.line().size == 72 and result.timetable.size == 6 and result.earnings() == 0

  var rng = random.new(seed)
  var timetable: List<Contract> = [:bulk, :standard, :standard, :clean, :premium, :premium]
  rng.shuffle(edit timetable[1..])
  Shift(pit.dig(edit rng, timetable.size * trucks_per_train, ground), timetable)
}

// Makes a move, or fails with the reason that it's refused for.
pub fn Shift.play(edit self, move: Move) {
  claim never panics
  claim fails == ((old self).refusal(move) is not none)
  claim if fails { self == old self }
  claim every reason: Refusal {
    if fails reason { (old self).refusal(move) == reason }
  }

  if @refusal(move) is some(reason) { fail reason }

  // So the loader's bill is far from overflowing.
  prove tons_in(@yard.received) <= 120 * @yard.received.size
  prove @loader_bill <= loader_fee * tons_in(@yard.received)
  charge = @loader_charge(move)
  match move {
    :tip(destination) => @yard.tip(@dug[@yard.received.size], destination)
    :reclaim(pile, outlet) => _ = @yard.reclaim(pile, outlet)
    :send_train => {
      @departures.push(Departure { contract: @timetable[@departures.size], wagons: @yard.train })
      @yard.ship()
    }
    :rush(number) => @rushes.push(Rush { number, trucks_tipped: @yard.received.size })
  }

  @loader_bill += charge
}

// The load that a move would tip, lift or rush, if there is one.
pub fn Shift.load_for(self, move: Move) -> Load? {
  match move {
    :tip(_) => @line().first()
    :reclaim(pile, _) => @yard.piles[pile].last()
    :send_train => none
    :rush(number) => @dug.get(number - 1)
  }
}

// The dollars that the loader would charge for a move.
pub fn Shift.loader_charge(self, move: Move) -> Size {
  if move is :reclaim(_, _) and @load_for(move) is some(layer) {
    loader_fee * layer.tons
  } else {
    0
  }
}

pub fn Shift.refusal(self, move: Move) -> Refusal? {
  claim (result is none) == is_allowed(self, move)
  claim if result is some(reason) { is_true_of(reason, self, move) }

  if @is_over() { return :shift_over }
  is_due = @trucks_until_due() == 0
  match move {
    :tip(_) if is_due => :train_due
    :tip(:pile(pile)) if not @yard.has_room(:pile(pile)) => :pile_full
    :reclaim(pile, _) if @yard.piles[pile].is_empty() => :pile_empty
    :tip(:train) | :reclaim(_, :train) if not @yard.has_room(:train) => :train_full
    :send_train if not is_due => :train_not_due
    :rush(number) => @rush_refusal(number)
    else => none
  }
}

fn Shift.rush_refusal(self, number: Size) -> Refusal? {
  claim if not @is_over() { (result is none) == is_allowed(self, :rush(number)) }
  claim if not @is_over() and result is some(reason) { is_true_of(reason, self, :rush(number)) }

  if @rushes_left() == 0 { return :no_rushes_left }
  load = @load_for(:rush(number)) else return :no_such_load
  proof is_on_hand_or_gone(@yard, load)
  if @lab().has_result(load) { return :has_result }
  if @yard.dump.has(load) { return :dumped }
  if @yard.shipped.has(load) { return :shipped }
  if number > @yard.received.size + trucks_in_view { return :not_in_view }
  none
}

// The loads that haven't been tipped, with the next one first.
pub fn Shift.line(self) -> [Load] { @dug[@yard.received.size..] }

pub fn Shift.has_begun(self) -> Bool { not @yard.received.is_empty() or not @rushes.is_empty() }

pub fn Shift.is_over(self) -> Bool {
  // No shift ends with a truck still waiting, or a load aboard a train that never pays.
  claim if result { @yard.received == @dug and @yard.train.is_empty() }

  @departures.size == @timetable.size
}

// The contract of the train that's being loaded, or none once the shift is over.
pub fn Shift.contract(self) -> Contract? { @timetable.get(@departures.size) }

pub fn Shift.trucks_until_due(self) -> Size {
  (@departures.size + 1) * trucks_per_train - @yard.received.size
}

// How many more loads could board the train that's being loaded. A buried layer counts, since the
// loader works for as long as the player likes.
pub fn Shift.fillable_wagons(self) -> Wagons {
  // It's nothing just when no move can load the train.
  claim if not @is_over() {
    (result > 0)
      == (is_allowed(self, :tip(:train))
        or any pile in 0..pile_count { is_allowed(self, :reclaim(pile, :train)) })
  }

  layers = @yard.piles.sum(pile => pile.size)
  min(wagons_per_train - @yard.train.size, @trucks_until_due() + layers)
}

// What the lab has reported so far. It catches up when the shift is over.
pub fn Shift.lab(self) -> Lab {
  claim every load in @dug {
    result.has_result(load)
      == (@is_over()
        or load.number + lab.delay <= @yard.received.size
        or any rush in @rushes { rush.number == load.number })
  }

  reported = if @is_over() { @dug.size } else { max(@yard.received.size - lab.delay, 0) }
  Lab { reported, rushes: @rushes }
}

pub fn Shift.rushes_left(self) -> Size { rushes_per_shift - @rushes.size }

pub fn Shift.lab_bill(self) -> Size {
  // These figures are the owner's, and don't come from the constants.
  claim result == 500 * @rushes.size and @rushes.size <= 6

  rush_fee * @rushes.size
}

// The dollars that the trains have paid, less the loader's bill and the lab's.
pub fn Shift.earnings(self) -> Int {
  @departures.sum(departure => departure.pay()) - @loader_bill - @lab_bill()
}
