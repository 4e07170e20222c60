// Trying a load by the keys. Examples from shift 7 come first, and then shifts of random moves.
import ./app { App }
import ./games { Run, game_of, keys_for, seeded_game }
import ./model { Model, Weight, random_moves }
import ./pit { Ground }
import ./screens { Field, Grades, Range, Screen, extremes, read_range }

// The train is due with five loads, #3 is on pile 1 and #8 on pile 2, and all have their results.
const due_train = "tt1wttt2wwww"

test "a try gives the blend and the gain, even when the train is due, and changes nothing else" {
  var game = seeded_game(7)
  before = game.look_after(due_train)
  shift = game.app.shift
  expect before.text(19, 13, 61).starts_with("$40,160 for") and before.line(0).ends_with(" $0")
  for (key, answer) in [
    ("A", "With #3: iron 64.4, impurity 5.8. Gains $7,623."),
    ("S", "With #8: iron 65.3, impurity 6.8. Loses $2,298."),
  ] {
    screen = game.look_after(key)
    expect screen.status() == answer and game.app.shift == shift
    for row in 0..22 { expect screen.line(row) == before.line(row) }
  }
}

test "the receipt and the earnings bear a try out" {
  receipt = seeded_game(7).look_after(due_train + "ASs\r")
  expect receipt.line(12) == "Iron 65.3 ≥ 60.5" and receipt.line(13) == "Impurity 6.8 ≤ 6.5"
  expect receipt.line(17).ends_with("= $38,144") and receipt.line(0).ends_with("Earned $37,862")
}

test "a move replaces the answer, and the next try counts the load that it added" {
  expect seeded_game(7).look_after(due_train + "ASa").status().starts_with("The train is due.")
  expect seeded_game(7).look_after(due_train + "ASaS").status()
    == "With #8: iron 65.1, impurity 6.2. Gains $7,238."
}

test "an empty train pays nothing, and a try takes the pile's top layer" {
  expect seeded_game(7).look_after("11wwwwA").status()
    == "With #2: iron 61.7, impurity 3.3. Gains $8,239."
  expect seeded_game(7).look_after("11wwwwAzA").status()
    == "With #1: iron 64.4, impurity 4.3. Gains $7,854."
}

test "trying the next truck has no loader's fee, and takes no time" {
  screen = seeded_game(7).look_after("r\rT")
  expect screen.status() == "With #1: iron 64.4, impurity 4.3. Gains $8,160."
  expect screen.text(0, 2, 13) == "next ▶ ▗█#1" and screen.line(0).ends_with("Earned -$500")
  expect screen.line(1).contains("12 more before the train leaves")
}

test "a try is refused in the words of its move" {
  expect seeded_game(7).look_after("D").status() == "That pile is empty."
  expect seeded_game(7).look_after("1tttttttt" + each("T", "A")).status() == "The train is full."
  expect seeded_game(7).look_after("1ttttttttwwwT").status()
    == "The trucks have to wait. Press Enter to send the train."
}

test "an empty pile is the reason that's given, even if the train is full too" {
  expect seeded_game(7).look_after("tttttttt" + each("a", "A")).status() == "That pile is empty."
}

test "a try doesn't begin the shift, and m leaves no answer from the other ground" {
  var game = seeded_game(7), mixed = seeded_game(7, :mixed)
  tried = each("D", "T", "TASDT")
  _ = game.press(tried + "q")
  expect game.session.has_quit()

  game = seeded_game(7)
  expect game.look_after(tried + "?m\r") == mixed.look_after("")
}

test "a rush or a refusal replaces the answer, but the rules and a canceled rush don't" {
  expect seeded_game(7).look_after("Tr\r").status() == "#1 was rushed, for $500."
  expect seeded_game(7).look_after(due_train + "Ar\r").status().starts_with("The train is due.")
  expect seeded_game(7).look_after("T" + each("a", "A")).status() == "That pile is empty."
  expect seeded_game(7).look_after("tT" + each("?\r", "r2\x1b", "qn"))
    == seeded_game(7).look_after("tT")
  expect seeded_game(7).look_after(due_train + "A\r\r").status() == ""
}

test "while a result is out, for the load or for a wagon, a try gives ranges" {
  expect seeded_game(7).look_after("T").status()
    == "With #1: iron 60–65, impurity 3–6. Gains $6,120–$8,160."
  expect seeded_game(7).look_after("tt1wttt2A").status()
    == "With #3: iron 63.3–65.4, impurity 5.2–6.6. Gains $7,623–$21,679."
  expect seeded_game(7).look_after("wwtttT").status()
    == "With #6: iron 61.7–65.9, impurity 4.8–7.5. Between -$3,150 and +$8,400."
}

test "a gain is one figure while results are out, if the train pays nothing either way" {
  var game = seeded_game(7)
  _ = game.press("wwwwwwwwwwww\r\rwwwwwwww1")
  expect game.look_after("T").status() == "With #22: iron 49–54, impurity 9–12. Gains $0."
  expect game.look_after("tA").status()
    == "With #21: iron 48.5–53.5, impurity 8.6–11.6. Loses $315."
}

const tries: List<(Text, Move)> = [
  ("T", :tip(:train)),
  ("A", :reclaim(0, :train)),
  ("S", :reclaim(1, :train)),
  ("D", :reclaim(2, :train)),
]

// The least and the most that the status line says would be gained. It has to end in its full stop.
fn read_gain(screen: Screen) -> (Int, Int) {
  (_, some(sentence)) = screen.status().cut_text(". ") else panic("there are two sentences")
  bare = sentence.strip_suffix(".") else panic("it was cut off")
  amounts = bare.replace("–", " ").replace("$", "").replace(",", "")
  figures = amounts.words().filter_map(word => word.to_int())
  (first, last) = (figures[0], figures[figures.size - 1])
  if bare.starts_with("Loses") { (-last, -first) } else { (first, last) }
}

// `after` is the model once the move has been made.
fn expect_answer(screen: Screen, before: Model, after: Model) {
  train = before.trains_gone
  loads = after.boarded[train]
  words = screen.status().words().list()
  expect words[1] == "#{loads[loads.size - 1].number}:"

  // It's what's known now, though making the move may bring another result.
  (worst, best) = extremes(before, loads)
  iron = Field { column: 11 + words[1].size, row: 22, width: words[3].char_count() - 1 }
  impurity = Field {
    column: iron.column + iron.width + 11,
    row: 22,
    width: words[5].char_count() - 1,
  }

  screen.expect_grades(
    iron,
    impurity,
    Grades {
      iron: Range { low: worst.iron_grade(), high: best.iron_grade() },
      impurity: Range { low: best.impurity_grade(), high: worst.impurity_grade() },
    },
    before.terms(),
  )

  (least, most) = read_gain(screen)
  fee = after.loader_bill - before.loader_bill
  expect least <= after.pay(train) - before.pay(train) - fee <= most
  if loads.all(load => before.has_result(load)) { expect least == most }
}

test "all through a shift, a try says what the model's move would do, and changes nothing" (
  seed: Int,
  ground: Ground,
  favorites: [Move; 6],
) {
  set_time_limit(120s)
  var game = game_of(Shift.from_seed(seed, ground)), model = Model(game.app.shift)
  for at, move in random_moves(seed, favorites) {
    (key, tried) = tries[at % tries.size]
    shift = game.app.shift
    screen = game.look_after(key)
    var after = copy model
    if after.play(tried) {
      expect_answer(screen, model, after)
    } else {
      expect game.look_after(keys_for(tried)) == screen
    }

    expect game.app.shift == shift
    _ = model.play(move)
    game.app.play(move)
    game.app.carry_on()
  }
}

// Dumps trucks until the train is due, and returns its receipt.
fn send_off(app: App, typed: Str) -> Screen {
  var game = game_of(app.shift)
  _ = game.press(typed)
  game.look_after("w".repeat(game.app.shift.trucks_until_due()) + "\r")
}

fn earned(screen: Screen) -> Int {
  (_, some(amount)) = screen.line(0).cut_text("Earned ") else panic("the title has the earnings")
  amount.replace("$", "").replace(",", "").to_int() else panic("they're in dollars")
}

// This works nothing out, and goes only by what a player can see.
test "the receipt and the earnings bear out any try" (seed: Int, ground: Ground, length: u8) {
  var game = Run.part_way(seed, ground, length).game
  for (key, _) in tries {
    screen = game.look_after(key)
    ["With", _, "iron", iron, "impurity", impurity, ..] =
      screen.status().words().list() else continue
    receipt = send_off(game.app, key.lower_ascii())
    for (said, row) in [(iron, 12), (impurity, 13)] {
      range = read_range(said.trim_chars(",").trim_suffix(".")) else panic("it gave a grade")
      expect receipt.range(29, row, 4) is some(real) and range.low <= real.low <= range.high
    }

    (least, most) = read_gain(screen)
    expect least <= earned(receipt) - earned(send_off(game.app, "")) <= most
  }
}

// Each way in which `before` and `after` can miss one limit, for every kilogram from `low` to
// `high` that the wagons could hold.
fn misses(low: Int, high: Int, before: fn(Int) -> Int, after: fn(Int) -> Int) -> Set<(Int, Int)> {
  var all = Set<(Int, Int)>()
  for kg in low..=high { all.add((max(before(kg), 0), max(after(kg), 0))) }
  all
}

// What this load would add to the pay of a train that isn't empty, for every kilogram of iron and
// of impurity that it could have aboard.
fn gains(model: Model, added: Weight) -> List<Int> {
  (worst, best) = extremes(model, model.boarded[model.trains_gone])
  (terms, tons, more) = (model.terms(), worst.tons, worst.tons + added.tons)
  short = misses(
    worst.iron,
    best.iron,
    kg => terms.min_iron - kg / tons,
    kg => terms.min_iron - (kg + added.iron) / more,
  )
  dirty = misses(
    best.impurity,
    worst.impurity,
    kg => kg.ceil_div(tons) - terms.max_impurity,
    kg => (kg + added.impurity).ceil_div(more) - terms.max_impurity,
  )
  short.keys().flat_map(iron => dirty.map(impurity => {
    more * terms.rate_for(iron.1 + impurity.1) - tons * terms.rate_for(iron.0 + impurity.0)
  }))
}

test "a gain's ends are the least and the most that the ranges allow" (
  seed: Int,
  ground: Ground,
  length: u8,
) {
  var run = Run.part_way(seed, ground, length)
  model = run.model
  for (key, move) in tries {
    var after = copy model
    aboard = model.boarded[model.trains_gone]
    if aboard.is_empty() or not after.play(move) { continue }
    (worst, best) = extremes(model, after.boarded[model.trains_gone][aboard.size..])
    fee = after.loader_bill - model.loader_bill
    (least, most) = read_gain(run.game.look_after(key))
    expect gains(model, worst).min() == least + fee and gains(model, best).max() == most + fee
  }
}
