// Tries loads all through shifts of random moves, and reads each answer back from the status line.
import ./app { App }
import ./games { Run, game_of, keys_for }
import ./model { Model, Weight, random_moves }
import ./pit { Ground }
import ./screens { Field, Grades, Range, Screen, extremes, read_range }

const tries: List<(Text, Move)> = [
  ("T", :tip(:train)),
  ("A", :reclaim(0, :train)),
  ("S", :reclaim(1, :train)),
  ("D", :reclaim(2, :train)),
]

// The least and the most that the status line says would be gained. It has to end in its full stop.
fn read_gain(screen: Screen) -> (Int, Int) {
  (_, some(sentence)) = screen.status().cut_text(". ") else panic("there are two sentences")
  bare = sentence.strip_suffix(".") else panic("it was cut off")
  amounts = bare.replace("–", " ").replace("$", "").replace(",", "")
  figures = amounts.words().filter_map(word => word.to_int())
  (first, last) = (figures[0], figures[figures.size - 1])
  if bare.starts_with("Loses") { (-last, -first) } else { (first, last) }
}

// `after` is the model once the move has been made.
fn expect_answer(screen: Screen, before: Model, after: Model) {
  train = before.trains_gone
  loads = after.boarded[train]
  words = screen.status().words().list()
  expect words[1] == "#{loads[loads.size - 1].number}:"

  // It's what's known now, though making the move may bring another result.
  (worst, best) = extremes(before, loads)
  iron = Field { column: 11 + words[1].size, row: 22, width: words[3].char_count() - 1 }
  impurity = Field {
    column: iron.column + iron.width + 11,
    row: 22,
    width: words[5].char_count() - 1,
  }

  screen.expect_grades(
    iron,
    impurity,
    Grades {
      iron: Range { low: worst.iron_grade(), high: best.iron_grade() },
      impurity: Range { low: best.impurity_grade(), high: worst.impurity_grade() },
    },
    before.terms(),
  )

  (least, most) = read_gain(screen)
  fee = after.loader_bill - before.loader_bill
  expect least <= after.pay(train) - before.pay(train) - fee <= most
  if loads.all(load => before.has_result(load)) { expect least == most }
}

test "all through a shift, a try says what the model's move would do, and changes nothing" (
  seed: Int,
  ground: Ground,
  favorites: [Move; 6],
) {
  set_time_limit(120s)
  var game = game_of(Shift.from_seed(seed, ground)), model = Model(game.app.shift)
  for at, move in random_moves(seed, favorites) {
    (key, tried) = tries[at % tries.size]
    shift = game.app.shift
    screen = game.look_after(key)
    var after = copy model
    if after.play(tried) {
      expect_answer(screen, model, after)
    } else {
      expect game.look_after(keys_for(tried)) == screen
    }

    expect game.app.shift == shift
    _ = model.play(move)
    game.app.play(move)
    game.app.carry_on()
  }
}

// Dumps trucks until the train is due, and returns its receipt.
fn send_off(app: App, typed: Str) -> Screen {
  var game = game_of(app.shift)
  _ = game.press(typed)
  game.look_after("w".repeat(game.app.shift.trucks_until_due()) + "\r")
}

fn earned(screen: Screen) -> Int {
  (_, some(amount)) = screen.line(0).cut_text("Earned ") else panic("the title has the earnings")
  amount.replace("$", "").replace(",", "").to_int() else panic("they're in dollars")
}

// This works nothing out, and goes only by what a player can see.
test "the receipt and the earnings bear out any try" (seed: Int, ground: Ground, length: u8) {
  var game = Run.part_way(seed, ground, length).game
  for (key, _) in tries {
    screen = game.look_after(key)
    ["With", _, "iron", iron, "impurity", impurity, ..] =
      screen.status().words().list() else continue
    receipt = send_off(game.app, key.lower_ascii())
    for (said, row) in [(iron, 12), (impurity, 13)] {
      range = read_range(said.trim_chars(",").trim_suffix(".")) else panic("it gave a grade")
      expect receipt.range(29, row, 4) is some(real) and range.low <= real.low <= range.high
    }

    (least, most) = read_gain(screen)
    expect least <= earned(receipt) - earned(send_off(game.app, "")) <= most
  }
}

// Each way in which `before` and `after` can miss one limit, for every kilogram from `low` to
// `high` that the wagons could hold.
fn misses(low: Int, high: Int, before: fn(Int) -> Int, after: fn(Int) -> Int) -> Set<(Int, Int)> {
  var all = Set<(Int, Int)>()
  for kg in low..=high { all.add((max(before(kg), 0), max(after(kg), 0))) }
  all
}

// What this load would add to the pay of a train that isn't empty, for every kilogram of iron and
// of impurity that it could have aboard.
fn gains(model: Model, added: Weight) -> List<Int> {
  (worst, best) = extremes(model, model.boarded[model.trains_gone])
  (terms, tons, more) = (model.terms(), worst.tons, worst.tons + added.tons)
  short = misses(
    worst.iron,
    best.iron,
    kg => terms.min_iron - kg / tons,
    kg => terms.min_iron - (kg + added.iron) / more,
  )
  dirty = misses(
    best.impurity,
    worst.impurity,
    kg => kg.ceil_div(tons) - terms.max_impurity,
    kg => (kg + added.impurity).ceil_div(more) - terms.max_impurity,
  )
  short.keys().flat_map(iron => dirty.map(impurity => {
    more * terms.rate_for(iron.1 + impurity.1) - tons * terms.rate_for(iron.0 + impurity.0)
  }))
}

test "a gain's ends are the least and the most that the ranges allow" (
  seed: Int,
  ground: Ground,
  length: u8,
) {
  var run = Run.part_way(seed, ground, length)
  model = run.model
  for (key, move) in tries {
    var after = copy model
    aboard = model.boarded[model.trains_gone]
    if aboard.is_empty() or not after.play(move) { continue }
    (worst, best) = extremes(model, after.boarded[model.trains_gone][aboard.size..])
    fee = after.loader_bill - model.loader_bill
    (least, most) = read_gain(run.game.look_after(key))
    expect gains(model, worst).min() == least + fee and gains(model, best).max() == most + fee
  }
}
