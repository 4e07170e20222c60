// Plays whole shifts beside a plain model, which has its own copy of every rule and figure.
import random
import ./ore { Load }
import ./pit { Ground }
import ./samples { numbers }
import ./shift { Move, Refusal, Shift }

pub type Place = line | train | pile(Int) | dump | gone

// Iron and impurity are in tenths of a percent, and the price is in dollars a ton.
pub data Terms { title: Text, min_iron: Int, max_impurity: Int, price: Int }

// The model has no stacks. It only says where each load is, by its position in the line.
pub data Model {
  dug: List<Load>,
  timetable: List<Terms>,
  places: List<Place>,
  boarded: List<List<Load>>,  // For each train, in the order that they got on.
  trains_gone: Int = 0,
  loader_bill: Int = 0,
  lab_bill: Int = 0,
  rushes_left: Int = 6,
  results: List<Int> = [],  // The loads' numbers, in the order that their results came.
}

// Takes the loads and the order of the contracts from a shift that hasn't begun.
pub fn Model.new(shift: Shift) -> Model {
  Model {
    dug: shift.dug,
    timetable: shift.timetable.map(contract => terms(contract.name)),
    places: List.filled(shift.dug.size, Place.line),
    boarded: List.filled(shift.timetable.size, List<Load>()),
  }
}

pub fn Model.place_of(self, load: Load) -> Place { @places[load.number - 1] }

// The oldest is first.
pub fn Model.loads_in(self, place: Place) -> List<Load> {
  @dug.filter(load => @place_of(load) == place)
}

pub fn Model.tipped(self) -> Int { @places.count(place => place != :line) }
pub fn Model.trucks_until_due(self) -> Int { (@trains_gone + 1) * 12 - @tipped() }
pub fn Model.is_over(self) -> Bool { @trains_gone == @timetable.size }

// The contract of the train that's being loaded.
pub fn Model.terms(self) -> Terms { @timetable[@trains_gone] }

// The number of the last load whose usual turn at the lab has come.
pub fn Model.reported(self) -> Int {
  if @is_over() { @dug.size } else { max(@tipped() - 4, 0) }
}

pub fn Model.has_result(self, load: Load) -> Bool { @results.has(load.number) }

// Why this load can't be rushed, or none if it can.
pub fn Model.rush_refusal(self, number: Int) -> Refusal? {
  if @rushes_left == 0 { return :no_rushes_left }
  load = @dug.first_where(other => other.number == number) else return :no_such_load
  if @has_result(load) { return :has_result }
  match @place_of(load) {
    :train | :pile(_) => none
    :line => if @loads_in(:line).first_items(4).has(load) { none } else { :not_in_view }
    :dump => :dumped
    :gone => :shipped
  }
}

pub fn Model.pay(self, train: Int) -> Int {
  weight = weigh(@boarded[train])
  weight.tons * @timetable[train].rate(weight)
}

pub fn Model.earnings(self) -> Int {
  List.filled_by(@trains_gone, train => @pay(train)).sum() - @loader_bill - @lab_bill
}

// Returns false if the move is refused.
pub fn Model.play(edit self, move: Move) -> Bool {
  is_due = @trucks_until_due() == 0
  match move {
    :tip(destination) => {
      place: Place = match destination {
        :train => :train
        :pile(pile) => :pile(pile)
        :dump => :dump
      }

      if is_due or @is_full(place) { return false }
      @put(@tipped(), place)
    }
    :reclaim(pile, outlet) => {
      place: Place = if outlet is :train { :train } else { :dump }
      newest = @places.find_last_where(other => other == :pile(pile)) else return false
      if @is_full(place) { return false }
      @put(newest, place)
      @loader_bill += 3 * @dug[newest].tons
    }
    :send_train => {
      if not is_due { return false }
      for edit place in @places {
        if place is :train { place = :gone }
      }

      @trains_gone += 1
    }
    :rush(number) => {
      if @rush_refusal(number) is not none { return false }
      @results.push(number)
      @lab_bill += 500
      @rushes_left -= 1
    }
  }

  for number in 1..=@reported() { @results.push_unique(number) }
  true
}

fn Model.put(edit self, at: Int, place: Place) {
  @places[at] = place
  if place is :train { @boarded[@trains_gone].push(@dug[at]) }
}

pub fn Model.is_full(self, place: Place) -> Bool {
  count = @loads_in(place).size
  (place is :train and count == 8) or (place is :pile(_) and count == 5)
}

// The most loads that could still board this train. It works nothing out, but sends the train every
// truck and every layer until the rules refuse, and counts what got on.
pub fn Model.loads_to_come(self) -> Int {
  var trial = copy self, boarded = 0
  for move in [Move.tip(:train), :reclaim(0, :train), :reclaim(1, :train), :reclaim(2, :train)] {
    while trial.play(move) { boarded += 1 }
  }

  boarded
}

table terms(contract_name: Str) -> Terms {
  "standard" => Terms { title: "Standard", min_iron: 620, max_impurity: 50, price: 100 }
  "premium"  => Terms { title: "Premium", min_iron: 640, max_impurity: 40, price: 140 }
  "clean"    => Terms { title: "Clean", min_iron: 610, max_impurity: 33, price: 120 }
  "bulk"     => Terms { title: "Bulk", min_iron: 605, max_impurity: 65, price: 80 }
  else       => panic("the model doesn't know that contract")
}

// A weight, and the kilograms of iron and of impurity in it.
pub data Weight { tons: Int = 0, iron: Int = 0, impurity: Int = 0 }

// Iron is rounded down to a tenth of a percent, and impurity up.
pub fn Weight.iron_grade(self) -> Int { @iron / @tons }
pub fn Weight.impurity_grade(self) -> Int { (@impurity + @tons - 1) / @tons }

pub fn weigh(loads: [Load]) -> Weight {
  var total = Weight {}
  for load in loads {
    total.tons += load.tons
    total.iron += load.tons * load.truth.iron
    total.impurity += load.tons * load.truth.impurity
  }

  total
}

// This counts the tenths that were missed one at a time, and never divides.
pub fn Terms.rate(self, weight: Weight) -> Int {
  var missed = 0
  for tenth in 1..=@min_iron {
    if weight.iron < tenth * weight.tons { missed += 1 }
  }

  for tenth in @max_impurity..1000 {
    if weight.impurity > tenth * weight.tons { missed += 1 }
  }

  @rate_for(missed)
}

// The dollars a ton for a blend that misses by this many tenths in all.
pub fn Terms.rate_for(self, missed: Int) -> Int {
  if missed == 0 { @price } else { max(@price - 10 - 2 * missed, 0) }
}

fn in_order(loads: [Load]) -> List<Load> { loads.sorted_by(load => load.number) }

fn every_move() -> List<Move> {
  var moves: List<Move> = [:tip(:train), :tip(:dump), :send_train]
  for pile in 0..3 {
    moves.append([:tip(:pile(pile)), :reclaim(pile, :train), :reclaim(pile, :dump)])
  }

  moves
}

// Moves that finish the shift, with refused ones among them. The favorites come up more often, so
// that some shifts fill their piles and trains. Some shifts use up their rushes at once, and some
// hardly try any.
pub fn random_moves(seed: Int, favorites: [Move]) -> List<Move> {
  var model = Model(Shift.from_seed(seed)), rng = random.new(seed), moves = List<Move>()
  choices = every_move() + favorites
  moves_per_rush = [2, 6, 15, 1000][rng.below(4)]
  while not model.is_over() {
    move = if rng.below(moves_per_rush) == 0 {
      Move.rush(max(model.tipped() + rng.between(-6, 6), 0))
    } else {
      choices[rng.below(choices.size)]
    }

    _ = model.play(move)
    moves.push(move)
  }

  moves
}

test "a whole shift of random moves agrees with the model" (
  seed: Int,
  ground: Ground,
  favorites: [Move; 6],
) {
  var shift = Shift.from_seed(seed, ground), model = Model(shift)
  expect model.dug.size == 72 and model.timetable.size == 6
  for move in random_moves(seed, favorites) {
    if move is :rush(number) { expect shift.refusal(move) == model.rush_refusal(number) }
    if model.play(move) { shift.play(move) } else { expect shift.play(move) fails _ }

    expect shift.line() == model.loads_in(:line)
    expect in_order(shift.yard.train) == model.loads_in(:train)
    for pile in 0..3 { expect shift.yard.piles[pile] == model.loads_in(:pile(pile)) }
    expect in_order(shift.yard.dump) == model.loads_in(:dump)
    expect in_order(shift.yard.shipped) == model.loads_in(:gone)
    expect shift.yard.shipped + shift.yard.train == model.boarded.flat_map(wagons => wagons)
    expect shift.loader_bill == model.loader_bill and shift.earnings() == model.earnings()
    expect shift.is_over() == model.is_over()
    expect shift.lab().reported == model.reported()
    expect shift.lab_bill() == model.lab_bill and shift.rushes_left() == model.rushes_left
    expect numbers(shift.lab().results(shift.dug)) == model.results
  }
}
