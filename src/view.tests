// A Session runs the view with no terminal.
import random
import ./games { Game, random_key, sample_game, seeded_game, six_trains, whole_sample }
import ./pit { Ground }
import ./shift { Shift }

test "a mixed shift has the ordinary trucks, but for every third" {
  var mixed = seeded_game(7, :mixed), ordinary = seeded_game(7)
  (screen, usual) = (mixed.look_after(""), ordinary.look_after(""))
  expect [2, 4, 5].map(row => screen.text(32, row, 12)) == ["▗█#3 99t", "52–70", "1–9"]
  for row in 2..=5 {
    for column in [8, 20, 44] {
      expect screen.text(column, row, 12) == usual.text(column, row, 12)
    }
  }

  receipt = mixed.look_after("ttwttwttwttw\r")
  expect receipt.line(12) == "Iron 63.3 ≥ 60.5" and receipt.line(13) == "Impurity 5.3 ≤ 6.5"
  expect receipt.line(17) == "772 t × $80 = $61,760"
  expect ordinary.look_after("ttwttwttwttw\r").line(17) == receipt.line(17)
}

test "every screen of a mixed shift says so in its title" {
  var game = seeded_game(7, :mixed)
  title = game.look_after(each("", "?", "wwwwwwwwwwww\r", six_trains)).line(0)
  expect title.starts_with("WHERE THIS TRUCK DUMPS Mixed shift 7 Earned $")
}

test "after a mixed shift's report, r and n both start a mixed shift" {
  var game = seeded_game(7, :mixed)
  expect game.press(six_trains + "r").contains("Mixed shift 7 ")
  expect game.app.shift == Shift.from_seed(7, :mixed)

  Random.below.answer_next(41)
  expect game.press(six_trains + "n").contains("Mixed shift 42 ")
  expect game.app.shift == Shift.from_seed(42, :mixed)
}

test "the help gives the rules, and takes no move" {
  expect sample_game()
    .press("?")
    .contains("A train has 8 wagons, and is due to leave every 12 trucks.")
  expect sample_game().press("t?tw1" + each("\r", "\x1b", "?")) == sample_game().press("t")
}

test "Space turns the help's page, and the others are like the first in taking no move" {
  expect sample_game().press("? ").contains("Every third truck shows")
  expect sample_game().press("?  ").contains("A load that misses the grade may still do")
  expect sample_game().press(each("?   ", "? ??", "?  ??")) == sample_game().press("?")
  expect sample_game().press(each("t? tw1", "t?  tw1") + each("\r", "\x1b", "?"))
    == sample_game().press("t")
}

test "m on any page of the rules switches the ground, and keeps the seed" {
  var game = seeded_game(7), mixed = seeded_game(7, :mixed), ordinary = seeded_game(7)
  to_rules = each("?", "? ", "?  ", "a\r?")
  expect game.look_after(to_rules).line(23).contains(" m mixed ground ")
  expect game.press("m") == mixed.press(to_rules) and game.app.shift == mixed.app.shift
  expect game.look_after("").line(23).contains(" m ordinary ground ")
  expect game.press("m") == ordinary.press(to_rules) and game.app.shift == ordinary.app.shift
}

test "m does nothing in the control room, and isn't offered once the shift has begun" {
  var game = seeded_game(7, each(Ground.all))
  before = game.press(each("", "t?", "w? ", "1z?", "r\r?", "r3\r? "))
  app = game.app
  expect not before.contains("  m mixed") and not before.contains("  m ordinary")
  expect game.press("m") == before and game.app == app
}

test "m still works after a rush that was refused, and in a replayed shift" {
  var game = seeded_game(7)
  expect game.press(each("r9\r", six_trains + "r") + "?m").contains("Mixed shift 7 ")
}

fn has_quit_after(typed: Str) -> Bool {
  var game = sample_game()
  _ = game.press(typed)
  game.session.has_quit()
}

test "q asks first if there's a shift to lose" {
  expect has_quit_after("q") and has_quit_after(whole_sample + "q") and has_quit_after("tqy")
  expect not has_quit_after(each("tq", "tqq", "tqny", "ty"))
  expect sample_game().press("tq").contains("Walk off this shift?")
  expect sample_game().press("tqtw1" + each("n", "\x1b")) == sample_game().press("t")
}

test "q asks first on a receipt too, and in the help" {
  expect not has_quit_after(each("wwwwwwwwwwww\rq", "t?q"))
}

test "q asks first on the last receipt, and quits at once on the report" {
  var game = seeded_game(7)
  receipt = game.press("ttttttttwwww\r\r".repeat(5) + "ttttttttwwww\r")
  expect receipt.contains("Train 6 is away")
  expect game.press("q").contains("Walk off this shift?") and not game.session.has_quit()
  expect game.press(each("", "q", "\r") + each("n", "\x1b")) == receipt

  report = game.press("\r")
  expect report.contains("$297,750") and report.contains("Greenhorn")
  expect not game.session.has_quit()
  _ = game.press("q")
  expect game.session.has_quit()
}

// Tries q on a copy of the game, and returns whether it asked. If it didn't, it has to have quit.
fn does_q_ask(app: App, size: (Int, Int)) -> Bool {
  var trial = Game { app, session: ui.Session.new(size) }
  has_asked = trial.press("q").contains("Walk off this shift?")
  expect trial.session.has_quit() == not has_asked
  has_asked
}

// This goes by what the player has seen, and tries q after every key, in a small terminal too.
test "q asks from the first truck or rush until the report is shown, and at no other time" {
  var rng = random.new(each(0..3))
  var game = seeded_game(rng.below(1000))
  var has_begun = false, has_seen_report = false
  while not has_seen_report {
    screen = game.press(random_key(edit rng))
    has_begun = has_begun or screen.contains("#1 → ") or screen.contains("5 rushes left")
    has_seen_report = screen.contains("Where it all went")
    for size in [(80, 24), (60, 20)] {
      expect does_q_ask(game.app, size) == (has_begun and not has_seen_report)
    }
  }

  _ = game.press("r")
  expect not does_q_ask(game.app, (80, 24))
  _ = game.press("t")
  expect does_q_ask(game.app, (80, 24))
}

test "a terminal that's too small says so, and takes no move until it's larger" {
  var game = sample_game()
  game.session.resize(each((79, 24), (80, 23)))
  expect game.press("t").contains("at least 80 by 24")
  game.session.resize((80, 24))
  expect game.press("") == sample_game().press("")
}

test "a larger terminal has the game in its middle" {
  var game = sample_game()
  game.session.resize((100, 30))
  expect game.press("").lines()[3].starts_with(" ".repeat(11) + "WHERE THIS TRUCK DUMPS")
}

test "a terminal can be resized to anything" (columns: u8, rows: u8) {
  var game = sample_game()
  _ = game.press("t1")
  game.session.resize((Int(columns), Int(rows)))
  _ = game.press("qy")
  expect game.session.has_quit()
}

test "random keys reach the report, and every screen on the way can be drawn" {
  var rng = random.new(each(0..5))
  var game = seeded_game(rng.below(1000))
  while game.app.screen is not :report { _ = game.press(random_key(edit rng)) }

  expect game.press("").contains("Where it all went")
}

const help_screen: Str = embed "golden/help.txt"
const second_help_screen: Str = embed "golden/second_help.txt"
const third_help_screen: Str = embed "golden/third_help.txt"
const control_room_screen: Str = embed "golden/control_room.txt"
const question_screen: Str = embed "golden/rush_question.txt"
const receipt_screen: Str = embed "golden/receipt.txt"
const report_screen: Str = embed "golden/report.txt"

// The other tests read figures. These pin the labels, the keys and the rules' own numbers.
test "each screen is as its picture in golden/ shows it" {
  expect sample_game().press("?").lines() == help_screen.lines()
  expect sample_game().press("? ").lines() == second_help_screen.lines()
  expect sample_game().press("?  ").lines() == third_help_screen.lines()
  expect sample_game().press("wwttt1awwwwww\r").lines() == receipt_screen.lines()
  expect sample_game().press("wwttt1awwwwww\r\r2t23t12wt").lines() == control_room_screen.lines()
  expect sample_game().press("1tr\rr1\rr").lines() == question_screen.lines()
  expect sample_game().press(whole_sample).lines() == report_screen.lines()
}

test "the help writes each color's meaning in that color" {
  var game = sample_game()
  screen = game.look_after("?")
  expect screen.text(2, 22, 5) == "Green" and screen.color(2, 22, 5) == :green
  expect screen.text(37, 22, 6) == "yellow" and screen.color(37, 22, 6) == :yellow
  expect screen.text(55, 22, 3) == "red" and screen.color(55, 22, 3) == :red
}
