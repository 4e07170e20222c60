// When q asks first. main.tests checks that the program then ends, and tries Ctrl-C.
import random
import extra/term_ui as ui
import ./app { App }
import ./games { Game, random_key, sample_game, seeded_game, whole_sample }

fn has_quit_after(typed: Str) -> Bool {
  var game = sample_game()
  _ = game.press(typed)
  game.session.has_quit()
}

test "q asks first if there's a shift to lose" {
  expect has_quit_after("q") and has_quit_after(whole_sample + "q") and has_quit_after("tqy")
  expect not has_quit_after(each("tq", "tqq", "tqny", "ty"))
  expect sample_game().press("tq").contains("Walk off this shift?")
  expect sample_game().press("tqtw1" + each("n", "\x1b")) == sample_game().press("t")
}

test "q asks first on a receipt too, and in the help" {
  expect not has_quit_after(each("wwwwwwwwwwww\rq", "t?q"))
}

test "q asks first on the last receipt, and quits at once on the report" {
  var game = seeded_game(7)
  receipt = game.press("ttttttttwwww\r\r".repeat(5) + "ttttttttwwww\r")
  expect receipt.contains("Train 6 is away")
  expect game.press("q").contains("Walk off this shift?") and not game.session.has_quit()
  expect game.press(each("", "q", "\r") + each("n", "\x1b")) == receipt

  report = game.press("\r")
  expect report.contains("$297,750") and report.contains("Greenhorn")
  expect not game.session.has_quit()
  _ = game.press("q")
  expect game.session.has_quit()
}

// Tries q on a copy of the game, and returns whether it asked. If it didn't, it has to have quit.
fn does_q_ask(app: App, size: (Int, Int)) -> Bool {
  var trial = Game { app, session: ui.Session.new(size) }
  has_asked = trial.press("q").contains("Walk off this shift?")
  expect trial.session.has_quit() == not has_asked
  has_asked
}

// This goes by what the player has seen, and tries q after every key, in a small terminal too.
test "q asks from the first truck or rush until the report is shown, and at no other time" {
  var rng = random.new(each(0..3))
  var game = seeded_game(rng.below(1000))
  var has_begun = false, has_seen_report = false
  while not has_seen_report {
    screen = game.press(random_key(edit rng))
    has_begun = has_begun or screen.contains("#1 → ") or screen.contains("5 rushes left")
    has_seen_report = screen.contains("Where it all went")
    for size in [(80, 24), (60, 20)] {
      expect does_q_ask(game.app, size) == (has_begun and not has_seen_report)
    }
  }

  _ = game.press("r")
  expect not does_q_ask(game.app, (80, 24))
  _ = game.press("t")
  expect does_q_ask(game.app, (80, 24))
}
