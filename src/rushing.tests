// Rushing a sample by the keys, mostly in shift 7.
import ./games { game_of, seeded_game }
import ./model { random_moves }
import ./pit { Ground }
import ./screens { Screen }
import ./shift { Shift }

// The number, iron and impurity of the truck that has this many ahead of it.
fn truck(screen: Screen, ahead: Int) -> Text {
  column = 10 + 12 * ahead
  [screen.text(column, 2, 4), screen.text(column, 4, 8), screen.text(column, 5, 8)].join(" ")
}

fn lab_list(screen: Screen) -> Text {
  [2, 3, 4, 5].map(row => screen.text(58, row, 4)).join(" ").trim()
}

fn expect_account(screen: Screen, earned: Str, rushes_left: Int) {
  expect screen.line(0).ends_with(" Earned {earned}")
  expect screen.text(60, 6, 2) == "{rushes_left}"
}

test "r and Enter rushes the next truck, and takes no time" {
  var game = seeded_game(7)
  screen = game.look_after("r\r")
  expect truck(screen, 0) == "#1 64.4 4.3" and truck(screen, 1) == "#2 61–65 2–4"
  expect screen.text(58, 2, 22) == "#1 64.4 4.3 in line"
  expect screen.line(1).contains("12 more before the train leaves")
  expect_account(screen, "-$500", 5)
  expect game.press("q").contains("Walk off this shift?")
}

test "a buried layer can be rushed, and stays buried" {
  var game = seeded_game(7)
  screen = game.look_after("ww11r3\r")
  expect screen.text(0, 19, 3) == "#3" and screen.text(9, 19, 11) == "64.0 2.3"
  expect screen.text(0, 18, 3) == "#4" and screen.text(9, 18, 11) == "60–63 3–6"

  loaded = game.look_after("a")
  expect loaded.text(9, 7, 3) == "#4"
  expect_account(loaded, "-$782", 5)
}

test "a rushed wagon narrows the forecast, the pay and the advice" {
  before = seeded_game(7).look_after("wwttt")
  expect before.text(19, 11, 11) == "61.2–65.9" and before.text(19, 12, 11) == "3.9–6.6"
  expect before.text(19, 13, 61).starts_with("$19,040–$22,400 for")

  after = seeded_game(7).look_after("wwtttr5\r")
  expect after.text(19, 11, 11) == "61.6–64.4" and after.text(19, 12, 11) == "4.5–6.2"
  expect after.text(19, 13, 61).starts_with("$22,400 for")
  expect after.advice() == ("the rest needs ≥ 59.3", "the rest needs ≤ 7.0")
}

test "a rushed result goes to the top of the lab's list, and doesn't come again" {
  var game = seeded_game(7)
  expect lab_list(game.look_after("wwtttr5\r")) == "#5 #1"
  expect lab_list(game.look_after("www")) == "#4 #3 #2 #5"
  expect lab_list(game.look_after("w")) == "#4 #3 #2 #5"
  expect lab_list(game.look_after("w")) == "#6 #4 #3 #2"
  expect lab_list(seeded_game(7).look_after("r4\rr1\rr3\r")) == "#3 #1 #4"
}

test "a refused or canceled rush closes the question, and costs nothing" {
  var game = seeded_game(7)
  _ = game.press("tttttw")
  for (number, reason) in [
    ("2", "That load already has its result."),
    ("6", "That load has been dumped."),
    ("11", "That truck isn't in view yet."),
    ("0", "There's no such load."),
    ("73", "There's no such load."),
    ("9223372036854775807", "There's no such load."),
    ("18446744073709551623", "There's no such load."),  // This would wrap around to 7.
  ] {
    screen = game.look_after("r{number}\r")
    expect screen.status() == reason and screen.color(0, 22, 80) == :red
  }

  screen = game.look_after("rw1\x1b")
  expect_account(screen, "$0", 6)
  expect truck(screen, 0).starts_with("#7 ") and game.app.screen is :control_room
}

test "the Enter that answers doesn't send a train that's due" {
  var game = seeded_game(7)
  screen = game.look_after("ttttttttwwwwr\r")
  expect truck(screen, 0) == "#13 67.5 3.6" and screen.line(6).contains("Train 1 of 6")

  receipt = game.look_after("\r")
  expect receipt.line(17).ends_with("= $63,120") and receipt.line(0).ends_with("Earned $62,620")
  expect truck(game.look_after("\r"), 0) == "#13 67.5 3.6"
}

const six_rushes = "r1\rr2\rr3\rr4\rttr5\rr6\r"

test "with no rushes left, r still asks, so a number that's typed from habit tips no truck" {
  var game = seeded_game(7)
  asking = game.look_after(six_rushes + "r")
  expect asking.status() == "Rush which load? _ No rushes are left."
  expect asking.line(23) == "Esc cancel q quit"

  screen = game.look_after("3\r")
  expect screen.status() == "There are no rushes left in this shift."
  expect game.app.screen is :control_room and truck(screen, 0).starts_with("#3 ")
  expect screen.line(19) == "········ ········ ········ 6 ≥64.0 ≤4.0 $140/t"
  expect_account(screen, "-$3,000", 0)
}

test "with no rushes left, any answer is refused for that, and doesn't send a train that's due" {
  var game = seeded_game(7)
  _ = game.press(six_rushes + each("", "wwwwwwwwww"))
  shift = game.app.shift
  answer = each("", "0", "1", "13", "72", "73", "18446744073709551623")
  expect game.look_after("r{answer}\r").status() == "There are no rushes left in this shift."
  expect game.app.shift == shift and game.app.screen is :control_room
}

test "there are six rushes in a shift, and six again in the next" {
  var game = seeded_game(7)
  screen = game.look_after(six_rushes + "r\r")
  expect screen.status() == "There are no rushes left in this shift."
  expect_account(screen, "-$3,000", 0)

  report = game.look_after("ttttttwwww\r\r" + "ttttttttwwww\r\r".repeat(5))
  expect report.line(10) == "Lab's bill -$3,000" and report.line(11) == "Earned $294,750"

  key = each("r", "n")
  again = game.look_after(key)
  expect_account(again, "$0", 6)
  expect again.text(58, 2, 22) == "None yet."
  if key == "r" { expect truck(again, 0) == "#1 60–65 3–6" }
}

test "a rushed load from the edge of the ore is the same in every run" {
  expect truck(seeded_game(7, :mixed).look_after("r3\r"), 2) == "#3 56.1 1.9"
}

test "Enter alone is refused after the last truck" {
  var game = seeded_game(7)
  asking = game.look_after("wwwwwwwwwwww\r\r".repeat(5) + "wwwwwwwwwwwwr")
  expect not asking.line(23).contains("next truck")

  screen = game.look_after("\r")
  expect screen.status() == "There's no such load."
  expect_account(screen, "$0", 6)
}

fn answer_after(typed: Str) -> Text { seeded_game(7).look_after(typed).text(0, 22, 60) }

test answer_after {
  "r"           => "Rush which load? _"
  "r1234567890" => "Rush which load? 1234567890_"
  "r12\x7f"     => "Rush which load? 1_"
  "r12\x08"     => "Rush which load? 1_"
  "r1\x7f\x7f4" => "Rush which load? 4_"
  "r1\rr"       => "Rush which load? _"
  "r13\x7f\r"   => "#1 was rushed, for $500."
  "tr4\x7f\r"   => "#2 was rushed, for $500."
  "r003\r"      => "#3 was rushed, for $500."
}

test "a number shows in full up to 40 digits" {
  zeros = "0".repeat(40)
  expect answer_after("r{zeros[..39]}2") == "Rush which load? {zeros[..39]}2_"
  expect answer_after("r{zeros}2") == "Rush which load? …{zeros[..38]}2_"
  expect answer_after("r{zeros[..each(39, 40)]}2\r") == "#2 was rushed, for $500."
}

test "a number that's longer than its row shows its end, and still counts in full" {
  zeros = "0".repeat(500)
  expect answer_after("r1{zeros}2") == "Rush which load? …{zeros[..38]}2_"
  expect answer_after("r1{zeros}2\r") == "There's no such load."
  expect answer_after("r{zeros}2\r") == "#2 was rushed, for $500."
}

test "while it's asking, the control room stays in view, and no key but Enter changes the shift" {
  var game = seeded_game(7)
  before = game.look_after(each("123t", "123twwwwwwww"))
  shift = game.app.shift
  _ = game.press("r")
  for key in ' '..='~' {
    if key == 'q' { continue }
    screen = game.look_after("{Char(key)}")
    expect game.app.shift == shift and screen.status().starts_with("Rush which load?")
    for row in 0..22 { expect screen.line(row) == before.line(row) }
  }

  expect game.look_after("\x1b") == before
}

test "q works as ever while it's asking, and the question is still there afterward" {
  var game = seeded_game(7)
  asking = game.press("tr1")
  expect game.press("q").contains("Walk off this shift?")
  expect game.press("2\r" + each("n", "\x1b")) == asking
  _ = game.press("qy")
  expect game.session.has_quit()

  game = seeded_game(7)
  _ = game.press(each("rq", "r9\rq"))
  expect game.session.has_quit()
}

test "R asks for a rush, as r does" {
  screen = seeded_game(7).look_after("ttR3\r")
  expect truck(screen, 0) == "#3 64.0 2.3" and screen.text(0, 2, 13) == "next ▶ ▗█#3"
  expect screen.text(0, 19, 60) == "········ ········ ········"
  expect_account(screen, "-$500", 5)
}

test "a rush that's asked for with R and refused leaves a train that's due to be topped up" {
  var game = seeded_game(7)
  screen = game.look_after("tt1wttt2wwwwR3\r")
  expect screen.status() == "That load already has its result."
  expect screen.line(6).contains("Train 1 of 6")
  expect game.look_after("a\r").line(0).ends_with("Earned $47,783")
}

type Digit = Int where 0 <= it <= 9

test "asking for a rush never moves ore or sends a train, whether Caps Lock is on or off" (
  seed: Int,
  ground: Ground,
  length: u8,
  digits: [Digit; 2],
) {
  var before = Shift.from_seed(seed, ground)
  moves = random_moves(seed, [])
  for move in moves[..length % moves.size] {
    before.play(move) catch _ {}
  }

  for number in ["", "{before.yard.received.size + 1}", "{digits[0]}{digits[1]}"] {
    for ending in ["\r", "\x7f\r", "\x1b"] {
      var small = game_of(before), capital = game_of(before)
      (usual, with_caps_lock) =
        (small.press("r{number}{ending}"), capital.press("R{number}{ending}"))
      for after in [small.app.shift, capital.app.shift] {
        expect after.yard == before.yard and after.departures == before.departures
      }

      expect with_caps_lock == usual and capital.app == small.app
    }
  }
}
