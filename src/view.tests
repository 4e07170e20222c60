// What all the screens share: the terminal's size, and a picture of each.
import random
import ./games { random_key, sample_game, seeded_game, whole_sample }

test "a terminal that's too small says so, and takes no move until it's larger" {
  var game = sample_game()
  game.session.resize(each((79, 24), (80, 23)))
  expect game.press("t").contains("at least 80 by 24")
  game.session.resize((80, 24))
  expect game.press("") == sample_game().press("")
}

test "a larger terminal has the game in its middle" {
  var game = sample_game()
  game.session.resize((100, 30))
  expect game.press("").lines()[3].starts_with(" ".repeat(11) + "WHERE THIS TRUCK DUMPS")
}

test "a terminal can be resized to anything" (columns: u8, rows: u8) {
  var game = sample_game()
  _ = game.press("t1")
  game.session.resize((Int(columns), Int(rows)))
  _ = game.press("qy")
  expect game.session.has_quit()
}

test "random keys reach the report, and every screen on the way can be drawn" {
  var rng = random.new(each(0..5))
  var game = seeded_game(rng.below(1000))
  while game.app.screen is not :report { _ = game.press(random_key(edit rng)) }

  expect game.press("").contains("Where it all went")
}

const basics_page: Str = embed "golden/help_basics.txt"
const extras_page: Str = embed "golden/help_extras.txt"
const advice_page: Str = embed "golden/help_advice.txt"
const control_room_screen: Str = embed "golden/control_room.txt"
const question_screen: Str = embed "golden/rush_question.txt"
const receipt_screen: Str = embed "golden/receipt.txt"
const report_screen: Str = embed "golden/report.txt"

// The other tests read figures. These pin the labels, the keys and the rules' own numbers.
test "each screen is as its picture in golden/ shows it" {
  expect sample_game().press("?").lines() == basics_page.lines()
  expect sample_game().press("? ").lines() == extras_page.lines()
  expect sample_game().press("?  ").lines() == advice_page.lines()
  expect sample_game().press("wwttt1awwwwww\r").lines() == receipt_screen.lines()
  expect sample_game().press("wwttt1awwwwww\r\r2t23t12wt").lines() == control_room_screen.lines()
  expect sample_game().press("1tr\rr1\rr").lines() == question_screen.lines()
  expect sample_game().press(whole_sample).lines() == report_screen.lines()
}
