// After every key of a whole shift, the train has to show just what the model says. Examples
// follow.
import extra/tui { Color }
import ./games { sample_game, watch_control_room }
import ./model { Model, random_moves, weigh }
import ./pit { Ground }
import ./players { Player }
import ./samples
import ./screens { Field, Grades, Range, Screen, extremes, known, money, percent }
import ./shift { Move }

fn expect_train(screen: Screen, model: Model) {
  (terms, loads) = (model.terms(), model.boarded[model.trains_gone])
  expect screen.line(6).starts_with("─ Train {model.trains_gone + 1} of 6 · {terms.title} ─")
  screen.expect_wagons(0, loads, model)
  for wagon in 0..8 {
    column = 8 + 9 * wagon
    if loads.get(wagon) is some(load) {
      (iron, impurity) = (Field { column, row: 9, width: 9 }, Field { column, row: 10, width: 9 })
      screen.expect_grades(iron, impurity, known(model, load), terms)
    } else {
      expect screen.text(column, 9, 9) == "" and screen.text(column, 10, 9) == ""
    }
  }

  expect screen.text(0, 11, 19) == "Iron ≥ {percent(terms.min_iron)}"
  expect screen.text(0, 12, 19) == "Impurity ≤ {percent(terms.max_impurity)}"
  expect screen.text(0, 13, 19) == "Pays ${terms.price}/t"
  if loads.is_empty() {
    expect [11, 12, 13].map(row => screen.text(19, row, 61)).join("") == "The train is empty."
  } else {
    expect_forecast(screen, model, loads)
    expect_advice(screen, model, loads)
  }
}

fn expect_forecast(screen: Screen, model: Model, loads: [Load]) {
  (terms, truth) = (model.terms(), weigh(loads))
  (worst, best) = extremes(model, loads)
  iron = Range { low: worst.iron_grade(), high: best.iron_grade() }
  impurity = Range { low: best.impurity_grade(), high: worst.impurity_grade() }
  screen.expect_grades(
    Field { column: 19, row: 11, width: 11 },
    Field { column: 19, row: 12, width: 11 },
    Grades { iron, impurity },
    terms,
  )
  expect_gauge(screen, 11, iron.low - terms.min_iron, iron.high - terms.min_iron)
  expect_gauge(screen, 12, terms.max_impurity - impurity.high, terms.max_impurity - impurity.low)

  (least, most) = (truth.tons * terms.rate(worst), truth.tons * terms.rate(best))
  pay = if least == most { money(least) } else { "{money(least)}–{money(most)}" }
  expect screen.text(19, 13, 61) == "{pay} for {truth.tons} t as it stands"

  // So what's on the screen holds the truth.
  expect iron.low <= truth.iron_grade() <= iron.high
  expect impurity.low <= truth.impurity_grade() <= impurity.high
  expect least <= model.pay(model.trains_gone) <= most
}

// The blend beats its limit by `least` to `most` tenths. A cell is lit if that takes in either of
// its own two tenths, and it's green if those meet the contract.
fn expect_gauge(screen: Screen, row: Int, least: Int, most: Int) {
  expect screen.text(42, row, 1) == "│"
  for (first_column, first_margin, color) in [(30, -24, Color.red), (43, 0, Color.green)] {
    for cell in 0..12 {
      (column, margin) = (first_column + cell, first_margin + 2 * cell)
      mark = if column == 30 and least < margin {
        "◀"
      } else if column == 54 and most > margin + 1 {
        "▶"
      } else if least <= margin + 1 and margin <= most {
        "■"
      } else {
        "·"
      }

      expect screen.text(column, row, 1) == mark
      expect screen.color(column, row, 1) == if mark == "·" { :usual } else { color }
    }
  }
}

fn expect_advice(screen: Screen, model: Model, loads: [Load]) {
  to_come = model.loads_to_come()
  if to_come == 0 {
    expect screen.advice() == ("", "")
    return
  }

  terms = model.terms()
  iron = loads.map(load => (Int(load.tons), known(model, load).iron))
  impurity = loads.map(load => (Int(load.tons), known(model, load).impurity))
  expect screen.advice().0 == advice("≥", iron, to_come, terms.min_iron, 470, 710)
  expect screen.advice().1 == advice("≤", impurity, to_come, terms.max_impurity, 120, 10)
}

// Each wagon is a weight and a range, and the pit's ore runs from `worst` to `best`.
fn advice(
  sign: Str,
  wagons: [(Int, Range)],
  to_come: Int,
  limit: Int,
  worst: Int,
  best: Int,
) -> Text {
  step = (best - worst).sign()
  margins = wagons.map(((tons, range)) => {
    [range.low, range.high].map(grade => tons * (grade - limit) * step).sorted()
  })

  // It's sure only if it would be right at every extreme, including wagons that stay empty.
  var outcomes = List<Bool>()
  for end in 0..2 {
    for (tons, grade) in [(0, 0), (120, worst), (120, best)] {
      outcomes.push(margins.sum(ends => ends[end]) + to_come * tons * (grade - limit) * step >= 0)
    }
  }

  if not outcomes.has(false) { return "any ore will do" }
  if not outcomes.has(true) { return "the rest can't fix it" }

  // If each load is in the middle of its range, the figure that's advised has to be just enough for
  // every weight that those to come could have. This tries every grade, from the worst to the best.
  likely = wagons.sum(((tons, range)) => tons * ((range.low + range.high) / 2 - limit))
  weights = List.filled_by(40 * to_come + 1, extra => 80 * to_come + extra)
  for better_by in 0..=(best - worst).abs() {
    grade = worst + step * better_by
    if weights.all(tons => (likely + tons * (grade - limit)) * step >= 0) {
      return "the rest needs {sign} {percent(grade)}"
    }
  }

  "a fix is a long shot"
}

test "the train shows its wagons, forecast, gauges and advice as the model has them" (
  seed: Int,
  ground: Ground,
  favorites: [Move; 6],
) {
  watch_control_room(Shift.from_seed(seed, ground), random_moves(seed, favorites), expect_train)
}

test "and so does a train that's loaded with care, whose blend is close to its limits" {
  seed = each(0..4)
  watch_control_room(Shift.from_seed(seed), Player.planner.moves(seed), expect_train)
}

// No pit digs so many of these, but they reach the advice's other answers.
test "and so does a train of the pit's very best ore, or of its worst" {
  (iron, impurity) = each((710, 10), (470, 120))
  dug = List.filled_by(72, at => samples.load(at + 1, iron: iron, impurity: impurity))
  shift = Shift(dug, List.filled(6, Contract.standard))
  moves = List.filled(each(0, 6), Move.tip(:dump)) + List.filled(8, Move.tip(:train))
  watch_control_room(shift, moves, expect_train)
}

test "the train shows a range that narrows as its results arrive" {
  rough = sample_game().press("tt")
  expect rough.contains("≥ 62.0   60.5–63.5  ····■■■■■■■■│■■■■■■■■····  the rest needs ≥ 62.0")
  expect rough.contains("≤ 5.0    4–7        ··■■■■■■■■■■│■■■■■■······  the rest needs ≤ 4.8")
  expect rough.contains("$3,260–$16,300 for 163 t")

  exact = sample_game().press("ttwwww")
  expect exact.contains("≥ 62.0   60.8       ······■·····│············  the rest needs ≥ 62.4")
  expect exact.contains("≤ 5.0    4.5        ············│··■·········  the rest needs ≤ 5.1")
  expect exact.contains("$10,758 for 163 t")
}

test "a blend that's off the gauge shows as an arrow" {
  expect sample_game()
    .press("wwwwwwwwwwww\r\rwwwwwwwwwt")
    .contains("71–74      ············│···········▶")
}
