// Plays whole shifts beside a plain model, which has its own copy of every rule and figure.
import random
import ./lab { Lab }
import ./ore { Load }
import ./shift { Move, Shift }

type Place = line | train | pile(Int) | dump | gone

// The model has no stacks. It only says where each load is, by its position in the line.
type Model { dug: List<Load>, places: List<Place>, trains_gone: Int = 0, dollars: Int = 0 }

fn Model.loads_in(self, place: Place) -> List<Load> {
  @dug.filter(load => @places[load.number - 1] == place)
}

fn Model.tipped(self) -> Int { @places.count(place => place != :line) }

// Returns false if the move is refused.
fn Model.play(edit self, move: Move, contract_name: Str) -> Bool {
  is_due = @tipped() == (@trains_gone + 1) * 12
  match move {
    :tip(destination) => {
      place: Place = match destination {
        :train => :train
        :pile(pile) => :pile(pile)
        :dump => :dump
      }

      if is_due or @is_full(place) { return false }
      @places[@tipped()] = place
    }
    :reclaim(pile, outlet) => {
      place: Place = if outlet is :train { :train } else { :dump }
      newest = @places.find_last_where(other => other == :pile(pile)) else return false
      if @is_full(place) { return false }
      @places[newest] = place
      @dollars -= 3 * @dug[newest].tons
    }
    :send_train => {
      if not is_due { return false }
      @dollars += pay_for(@loads_in(:train), contract_name)
      for edit place in @places {
        if place is :train { place = :gone }
      }

      @trains_gone += 1
    }
  }

  true
}

fn Model.is_full(self, place: Place) -> Bool {
  count = @loads_in(place).size
  (place is :train and count == 8) or (place is :pile(_) and count == 5)
}

table terms(contract_name: Str) -> (Int, Int, Int) {
  "standard" => (620, 50, 100)
  "premium"  => (640, 40, 140)
  "clean"    => (610, 33, 120)
  "bulk"     => (605, 65, 80)
  else       => panic("the model doesn't know that contract")
}

// This counts the tenths that were missed one at a time, and never divides.
fn pay_for(loads: [Load], contract_name: Str) -> Int {
  (min_iron, max_impurity, price) = terms(contract_name)
  var tons = 0, iron = 0, impurity = 0, missed = 0
  for load in loads {
    tons += load.tons
    iron += load.tons * load.truth.iron
    impurity += load.tons * load.truth.impurity
  }

  for tenth in 1..=min_iron {
    if iron < tenth * tons { missed += 1 }
  }

  for tenth in max_impurity..1000 {
    if impurity > tenth * tons { missed += 1 }
  }

  tons * if missed == 0 { price } else { max(price - 10 - 2 * missed, 0) }
}

fn in_order(loads: [Load]) -> List<Load> { loads.sorted_by(load => load.number) }

fn every_move() -> List<Move> {
  var moves: List<Move> = [:tip(:train), :tip(:dump), :send_train]
  for pile in 0..3 {
    moves.append([:tip(:pile(pile)), :reclaim(pile, :train), :reclaim(pile, :dump)])
  }

  moves
}

// The favorite moves come up more often, so that some shifts fill their piles and trains.
test "a whole shift of random moves agrees with the model" (seed: Int, favorites: [Move; 6]) {
  var shift = Shift.from_seed(seed), rng = random.new(seed)
  var model = Model { dug: shift.dug, places: List.filled(72, Place.line) }
  var moves = every_move()
  moves.extend(favorites)
  while model.trains_gone < 6 {
    move = moves[rng.below(moves.size)]
    is_allowed = model.play(move, shift.timetable[model.trains_gone].name)
    if is_allowed { shift.play(move) } else { expect shift.play(move) fails _ }

    expect shift.line() == model.loads_in(:line)
    expect in_order(shift.yard.train) == model.loads_in(:train)
    for pile in 0..3 { expect shift.yard.piles[pile] == model.loads_in(:pile(pile)) }
    expect in_order(shift.yard.dump) == model.loads_in(:dump)
    expect in_order(shift.yard.shipped) == model.loads_in(:gone)
    expect shift.earnings() == model.dollars
    expect shift.is_over() == (model.trains_gone == 6)
    expect Lab.of(shift).reported == if shift.is_over() { 72 } else { max(model.tipped() - 4, 0) }
  }
}
