// Playing in mixed ground, and switching to it. pit.tests and shift.tests check how it's dug.
import ./games { seeded_game, six_trains }
import ./pit { Ground }
import ./shift { Shift }

test "a mixed shift has the ordinary trucks, but for every third" {
  var mixed = seeded_game(7, :mixed), ordinary = seeded_game(7)
  (screen, usual) = (mixed.look_after(""), ordinary.look_after(""))
  expect [2, 4, 5].map(row => screen.text(32, row, 12)) == ["▗█#3 99t", "52–70", "1–9"]
  for row in 2..=5 {
    for column in [8, 20, 44] {
      expect screen.text(column, row, 12) == usual.text(column, row, 12)
    }
  }

  receipt = mixed.look_after("ttwttwttwttw\r")
  expect receipt.line(12) == "Iron 63.3 ≥ 60.5" and receipt.line(13) == "Impurity 5.3 ≤ 6.5"
  expect receipt.line(17) == "772 t × $80 = $61,760"
  expect ordinary.look_after("ttwttwttwttw\r").line(17) == receipt.line(17)
}

test "a mixed shift has the pay and the ore that its seed has always had" {
  report = seeded_game(7, :mixed).look_after(six_trains)
  expect List.filled_by(6, train => report.text(64, 3 + train, 16))
    == ["$63,120", "$75,240", "$92,452", "$0", "$0", "$63,640"]
  expect report.line(11) == "Earned $294,452" and report.line(18) == "Dug 7,214 4,427,479 388,588"
}

test "every screen of a mixed shift says so in its title" {
  var game = seeded_game(7, :mixed)
  title = game.look_after(each("", "?", "wwwwwwwwwwww\r", six_trains)).line(0)
  expect title.starts_with("WHERE THIS TRUCK DUMPS Mixed shift 7 Earned $")
}

test "after a mixed shift's report, r and n both start a mixed shift" {
  var game = seeded_game(7, :mixed)
  expect game.press(six_trains + "r").contains("Mixed shift 7 ")
  expect game.app.shift == Shift.from_seed(7, :mixed)

  Random.below.answer_next(41)
  expect game.press(six_trains + "n").contains("Mixed shift 42 ")
  expect game.app.shift == Shift.from_seed(42, :mixed)
}

test "m on any page of the rules switches the ground, and keeps the seed" {
  var game = seeded_game(7), mixed = seeded_game(7, :mixed), ordinary = seeded_game(7)
  to_rules = each("?", "? ", "?  ", "a\r?")
  expect game.look_after(to_rules).line(23).contains(" m mixed ground ")
  expect game.press("m") == mixed.press(to_rules) and game.app.shift == mixed.app.shift
  expect game.look_after("").line(23).contains(" m ordinary ground ")
  expect game.press("m") == ordinary.press(to_rules) and game.app.shift == ordinary.app.shift
}

test "m does nothing in the control room, and isn't offered once the shift has begun" {
  var game = seeded_game(7, each(Ground.all))
  before = game.press(each("", "t?", "w? ", "1z?", "r\r?", "r3\r? "))
  app = game.app
  expect not before.contains("  m mixed") and not before.contains("  m ordinary")
  expect game.press("m") == before and game.app == app
}

test "m still works after a rush that was refused, and in a replayed shift" {
  var game = seeded_game(7)
  expect game.press(each("r9\r", six_trains + "r") + "?m").contains("Mixed shift 7 ")
}
