// A Session runs the view with no terminal.
import random
import ./contract { Contract }
import ./games { Game, sample_game, seeded_game }
import ./pit { Ground }
import ./samples { load, numbers }
import ./shift { Shift }

fn random_key(edit rng: random.Rng) -> Text {
  rng.choice(["t", "w", "1", "2", "3", "a", "s", "d", "z", "x", "c", "r", "?", "\r"])
    else panic("there are keys")
}

test "each key sends a load to its own place" {
  var game = sample_game()
  _ = game.press("tw111222333asdzxc")
  yard = game.app.shift.yard
  expect numbers(yard.train) == [1, 5, 8, 11] and numbers(yard.dump) == [2, 4, 7, 10]
  expect yard.piles.map(pile => numbers(pile)) == [[3], [6], [9]]
}

test "a buried layer shows its estimate until its result arrives" {
  expect sample_game().press("1111").contains("#1   81t 60–63  4–7")
  expect not sample_game().press("1111").contains("60.6")
  expect sample_game().press("11111").contains("#1   81t 60.6   4.5")
}

test "a result says where its load is now" {
  expect sample_game().press("t2wwwww").contains("#1  60.6   4.5 train")
  expect sample_game().press("t2wwwww").contains("#2  61.1   4.5 pile 2")
  expect sample_game().press("t2wwwww").contains("#3  61.6   4.5 dump")
  expect sample_game().press("wwwwwwwtwwww\r\r").contains("#8  64.1   4.5 shipped")
}

test "the tons add up on the screen" {
  expect sample_game()
    .press("twwwwwwwwwww\r\rt12")
    .contains("Tons tipped 1,320 = train 93 + piles 189 + dump 957 + shipped 81")
}

test "a refusal is explained until the next move" {
  expect sample_game().press("a").contains("That pile is empty.")
  expect not sample_game().press("a3").contains("That pile is empty.")
  expect sample_game().press("a3").contains("#1 → pile 3")
}

fn sample_status(typed: Str) -> Text { sample_game().look_after(typed).status() }

test sample_status {
  ""                      => ""
  "tw"                    => "#2 → dump"
  "wt"                    => "#2 → train"
  "123"                   => "#3 → pile 3"
  "1122a"                 => "#2 → train"
  "1122xx"                => "#3 → dump"
  "1s"                    => "That pile is empty."
  "222222"                => "That pile is full."
  "ttttttttt"             => "The train is full."
  "3ttttttttd"            => "The train is full."
  "t\r"                   => "The train isn't due to leave yet."
  "wwwwwwwwwww"           => "#11 → dump"
  "wwwwwwwwwwww"          => "The train is due. Press Enter to send it."
  "wwwwwwwwwwww1"         => "The trucks have to wait. Press Enter to send the train."
  "wwwwwwwwwwww\r\r"      => ""
  "tr\r"                  => "#2 was rushed, for $500."
  "wwwwwwwwwwwwr\r"       => "The train is due. Press Enter to send it."
  "wwwwwwwwwwwwr12\r"     => "That load has been dumped."
  "wwwwwwwwwwwt\r\rr12\r" => "That load has been shipped."
}

test "a refusal is red, and the call to send the train is yellow" {
  var game = sample_game()
  expect game.look_after("a").color(0, 22, 80) == :red
  expect game.look_after("wwwwwwwwwwww").color(0, 22, 80) == :yellow
}

// This knows nothing of the rules or the keys, and goes only by what a player can see.
test "the keys under a pile take the layer that's shown on top of it, and no other" {
  var game = sample_game()
  before = game.look_after("12312312323")
  column = each(0, 20, 40)
  [to_train, "train", to_dump, "dump"] =
    before.text(column, 20, 20).words().list() else panic("a pile has two keys")
  top_row = [15, 16, 17, 18, 19].first_where(row => before.text(column, row, 1) == "#")
    else panic("the pile has a layer")

  is_for_train = each(true, false)
  after = game.look_after(if is_for_train { to_train } else { to_dump })
  expect after.text(9, 7, 8) == if is_for_train { before.text(column, top_row, 8) } else { "▌ ▐" }
  for row in 15..=19 {
    for left in [0, 20, 40] {
      was_taken = (left, row) == (column, top_row)
      expect after.text(left, row, 20)
        == if was_taken { "········" } else { before.text(left, row, 20) }
    }
  }
}

test "a train that's due offers a top-up only if one is possible" {
  expect sample_game().press("1wwwwwwwwwww").contains("Top it up from the piles")
  expect sample_game()
    .press(each("1ttttttttwww", "twwwwwwwwwww"))
    .contains("The train is due. Press Enter")
}

test "the train shows a range that narrows as its results arrive" {
  rough = sample_game().press("tt")
  expect rough.contains("≥ 62.0   60.5–63.5  ····■■■■■■■■│■■■■■■■■····  the rest needs ≥ 62.0")
  expect rough.contains("≤ 5.0    4–7        ··■■■■■■■■■■│■■■■■■······  the rest needs ≤ 4.8")
  expect rough.contains("$3,260–$16,300 for 163 t")

  exact = sample_game().press("ttwwww")
  expect exact.contains("≥ 62.0   60.8       ······■·····│············  the rest needs ≥ 62.4")
  expect exact.contains("≤ 5.0    4.5        ············│··■·········  the rest needs ≤ 5.1")
  expect exact.contains("$10,758 for 163 t")
}

test "a blend that's off the gauge shows as an arrow" {
  expect sample_game()
    .press("wwwwwwwwwwww\r\rwwwwwwwwwt")
    .contains("71–74      ············│···········▶")
}

test "the advice says when one wagon can't save the train" {
  var game = sample_game()
  game.app.shift = Shift(List.filled_by(12, at => load(at + 1, impurity: 90)), [Contract.standard])
  expect game.press("ttttttt").contains("the rest can't fix it")
  expect not game.press("t").contains("the rest")
}

test "the advice doesn't write off a train that the next truck saves" {
  var game = seeded_game(668)
  screen = game.press("ttttttttwwww\r\r".repeat(3) + "ttttttt")
  expect not screen.contains("can't fix it") and screen.contains("a fix is a long shot")
  expect game.press("twwww\r").contains("On spec")
}

test "the advice counts only the wagons that the trucks and the layers can still fill" {
  expect seeded_game(7).look_after("w1wttttt").advice()
    == ("the rest needs ≥ 54.2", "the rest needs ≤ 4.5")
  expect seeded_game(7).look_after("w1wtttttwww").advice()
    == ("the rest needs ≥ 50.8", "the rest needs ≤ 3.7")
  expect seeded_game(7).look_after("w1wtttttwwww").advice()
    == ("any ore will do", "a fix is a long shot")
  expect seeded_game(2).look_after("wwwwttttwww").advice()
    == ("the rest can't fix it", "the rest can't fix it")
}

test "the advice counts a layer, whether it's buried or not" {
  expect seeded_game(7).look_after("w1wtttttwww" + each("1", "2")).advice()
    == ("the rest needs ≥ 49.7", "the rest needs ≤ 3.2")
}

test "there's no advice once the last layer is dumped, but there's still a forecast" {
  var game = seeded_game(7)
  screen = game.look_after("w1wtttttwwwwz")
  expect screen.advice() == ("", "")
  expect screen.text(19, 11, 11) == "65.8" and screen.text(19, 12, 11) == "7.6"
  expect screen.text(19, 13, 61) == "$23,088 for 481 t as it stands"
}

test "a short train that nothing more can reach gets no advice, and is paid for what it has" {
  expect seeded_game(7).look_after("wwttttwwwwww").advice() == ("", "")

  var game = seeded_game(7)
  expect game.press("wwttttwwwwww\r").contains("= $30,800")
}

test "a receipt shows what the train really held, and what that pays" {
  on_spec = sample_game().press("wwttttwwwwww\r")
  expect on_spec.contains("Iron       62.3            ≥ 62.0")
  expect on_spec.contains("Impurity    4.5            ≤ 5.0")
  expect on_spec.contains("On spec") and on_spec.contains("338 t × $100 = $33,800")
  expect on_spec.contains("Earned $33,800")

  off_spec = sample_game().press("ttwwwwwwwwww\r")
  expect off_spec.contains("loses $34 a ton") and off_spec.contains("163 t × $66 = $10,758")
  expect sample_game().press("wwwwwwwwwwww\r").contains("It left empty")
}

test "the train rolls away, and no truck moves until the receipt is closed" {
  var game = sample_game()
  expect game.press("twwwwwwwwwww\rtw1").contains("#1   81t")
  for _ in 0..train_panel.train_width {
    game.session.advance(roll_time)
    _ = game.press("")
  }

  expect not game.press("").contains("▀") and game.session.next_timeout() is none
  expect game.app.shift.line().size == 12
  expect game.press("\r").contains("Train 2 of 2")
}

const whole_shift = "wwttt1awwwwww\r\r2t3wwwwwwwww\r\r"

test "the report accounts for every dollar, ton and kilogram" {
  report = sample_game().press(whole_shift)
  for line in [
    "1 Standard            338    62.3 (62.0)         4.5 (5.0)         $33,800",
    "2 Premium              94    67.1 (64.0)         4.5 (4.0)         $11,280",
    "Loader's bill                                                        -$258",
    "Lab's bill                                                              $0",
    "Earned                                                             $44,822",
    "Shipped               432        273,842            19,440",
    "Left on the piles     188        126,158             8,460",
    "Dumped              1,600      1,076,856            72,000",
    "Dug                 2,220      1,476,856            99,900",
    "★☆☆☆☆  Greenhorn",
  ] {
    expect report.contains(line)
  }
}

test "after the report, r replays the shift and n starts a new one" {
  var game = sample_game()
  _ = game.press(whole_shift + "r")
  expect game.app.shift == Shift.from_seed(7)

  game = sample_game()
  Random.below.answer_next(41)
  expect game.press(whole_shift + "n").contains("Shift 42 ")
  expect game.app.shift == Shift.from_seed(42)
}

test "a mixed shift has the ordinary trucks, but for every third" {
  var mixed = seeded_game(7, :mixed), ordinary = seeded_game(7)
  (screen, usual) = (mixed.look_after(""), ordinary.look_after(""))
  expect [2, 4, 5].map(row => screen.text(32, row, 12)) == ["▗█#3 99t", "52–70", "1–9"]
  for row in 2..=5 {
    for column in [8, 20, 44] {
      expect screen.text(column, row, 12) == usual.text(column, row, 12)
    }
  }

  receipt = mixed.look_after("ttwttwttwttw\r")
  expect receipt.line(12) == "Iron 63.3 ≥ 60.5" and receipt.line(13) == "Impurity 5.3 ≤ 6.5"
  expect receipt.line(17) == "772 t × $80 = $61,760"
  expect ordinary.look_after("ttwttwttwttw\r").line(17) == receipt.line(17)
}

const six_trains = "ttttttttwwww\r\r".repeat(6)

test "every screen of a mixed shift says so in its title" {
  var game = seeded_game(7, :mixed)
  title = game.look_after(each("", "?", "wwwwwwwwwwww\r", six_trains)).line(0)
  expect title.starts_with("WHERE THIS TRUCK DUMPS Mixed shift 7 Earned $")
}

test "after a mixed shift's report, r and n both start a mixed shift" {
  var game = seeded_game(7, :mixed)
  expect game.press(six_trains + "r").contains("Mixed shift 7 ")
  expect game.app.shift == Shift.from_seed(7, :mixed)

  Random.below.answer_next(41)
  expect game.press(six_trains + "n").contains("Mixed shift 42 ")
  expect game.app.shift == Shift.from_seed(42, :mixed)
}

test "the help gives the rules, and takes no move" {
  expect sample_game()
    .press("?")
    .contains("A train has 8 wagons, and is due to leave every 12 trucks.")
  expect sample_game().press("t?tw1" + each("\r", "\x1b", "?")) == sample_game().press("t")
}

test "Space turns the help's page, and the others are like the first in taking no move" {
  expect sample_game().press("? ").contains("Every third truck shows")
  expect sample_game().press("?  ").contains("A load that misses the grade may still do")
  expect sample_game().press(each("?   ", "? ??", "?  ??")) == sample_game().press("?")
  expect sample_game().press(each("t? tw1", "t?  tw1") + each("\r", "\x1b", "?"))
    == sample_game().press("t")
}

test "m on any page of the rules switches the ground, and keeps the seed" {
  var game = seeded_game(7), mixed = seeded_game(7, :mixed), ordinary = seeded_game(7)
  to_rules = each("?", "? ", "?  ", "a\r?")
  expect game.look_after(to_rules).line(23).contains(" m mixed ground ")
  expect game.press("m") == mixed.press(to_rules) and game.app.shift == mixed.app.shift
  expect game.look_after("").line(23).contains(" m ordinary ground ")
  expect game.press("m") == ordinary.press(to_rules) and game.app.shift == ordinary.app.shift
}

test "m does nothing in the control room, and isn't offered once the shift has begun" {
  var game = seeded_game(7, each(Ground.all))
  before = game.press(each("", "t?", "w? ", "1z?", "r\r?", "r3\r? "))
  app = game.app
  expect not before.contains("  m mixed") and not before.contains("  m ordinary")
  expect game.press("m") == before and game.app == app
}

test "m still works after a rush that was refused, and in a replayed shift" {
  var game = seeded_game(7)
  expect game.press(each("r9\r", six_trains + "r") + "?m").contains("Mixed shift 7 ")
}

fn has_quit_after(typed: Str) -> Bool {
  var game = sample_game()
  _ = game.press(typed)
  game.session.has_quit()
}

test "q asks first if there's a shift to lose" {
  expect has_quit_after("q") and has_quit_after(whole_shift + "q") and has_quit_after("tqy")
  expect not has_quit_after(each("tq", "tqq", "tqny", "ty"))
  expect sample_game().press("tq").contains("Walk off this shift?")
  expect sample_game().press("tqtw1" + each("n", "\x1b")) == sample_game().press("t")
}

test "q asks first on a receipt too, and in the help" {
  expect not has_quit_after(each("wwwwwwwwwwww\rq", "t?q"))
}

test "q asks first on the last receipt, and quits at once on the report" {
  var game = seeded_game(7)
  receipt = game.press("ttttttttwwww\r\r".repeat(5) + "ttttttttwwww\r")
  expect receipt.contains("Train 6 is away")
  expect game.press("q").contains("Walk off this shift?") and not game.session.has_quit()
  expect game.press(each("", "q", "\r") + each("n", "\x1b")) == receipt

  report = game.press("\r")
  expect report.contains("$297,750") and report.contains("Greenhorn")
  expect not game.session.has_quit()
  _ = game.press("q")
  expect game.session.has_quit()
}

// Tries q on a copy of the game, and returns whether it asked. If it didn't, it has to have quit.
fn does_q_ask(app: App, size: (Int, Int)) -> Bool {
  var trial = Game { app, session: ui.Session.new(size) }
  has_asked = trial.press("q").contains("Walk off this shift?")
  expect trial.session.has_quit() == not has_asked
  has_asked
}

// This goes by what the player has seen, and tries q after every key, in a small terminal too.
test "q asks from the first truck or rush until the report is shown, and at no other time" {
  var rng = random.new(each(0..3))
  var game = seeded_game(rng.below(1000))
  var has_begun = false, has_seen_report = false
  while not has_seen_report {
    screen = game.press(random_key(edit rng))
    has_begun = has_begun or screen.contains("#1 → ") or screen.contains("5 rushes left")
    has_seen_report = screen.contains("Where it all went")
    for size in [(80, 24), (60, 20)] {
      expect does_q_ask(game.app, size) == (has_begun and not has_seen_report)
    }
  }

  _ = game.press("r")
  expect not does_q_ask(game.app, (80, 24))
  _ = game.press("t")
  expect does_q_ask(game.app, (80, 24))
}

test "a terminal that's too small says so, and takes no move until it's larger" {
  var game = sample_game()
  game.session.resize(each((79, 24), (80, 23)))
  expect game.press("t").contains("at least 80 by 24")
  game.session.resize((80, 24))
  expect game.press("") == sample_game().press("")
}

test "a larger terminal has the game in its middle" {
  var game = sample_game()
  game.session.resize((100, 30))
  expect game.press("").lines()[3].starts_with(" ".repeat(11) + "WHERE THIS TRUCK DUMPS")
}

test "a terminal can be resized to anything" (columns: u8, rows: u8) {
  var game = sample_game()
  _ = game.press("t1")
  game.session.resize((Int(columns), Int(rows)))
  _ = game.press("qy")
  expect game.session.has_quit()
}

test "random keys reach the report, and every screen on the way can be drawn" {
  var rng = random.new(each(0..5))
  var game = seeded_game(rng.below(1000))
  while game.app.screen is not :report { _ = game.press(random_key(edit rng)) }

  expect game.press("").contains("Where it all went")
}

const help_screen: Str = embed "golden/help.txt"
const second_help_screen: Str = embed "golden/second_help.txt"
const third_help_screen: Str = embed "golden/third_help.txt"
const control_room_screen: Str = embed "golden/control_room.txt"
const question_screen: Str = embed "golden/rush_question.txt"
const receipt_screen: Str = embed "golden/receipt.txt"
const report_screen: Str = embed "golden/report.txt"

// The other tests read figures. These pin the labels, the keys and the rules' own numbers.
test "each screen is as its picture in golden/ shows it" {
  expect sample_game().press("?").lines() == help_screen.lines()
  expect sample_game().press("? ").lines() == second_help_screen.lines()
  expect sample_game().press("?  ").lines() == third_help_screen.lines()
  expect sample_game().press("wwttt1awwwwww\r").lines() == receipt_screen.lines()
  expect sample_game().press("wwttt1awwwwww\r\r2t23t12wt").lines() == control_room_screen.lines()
  expect sample_game().press("1tr\rr1\rr").lines() == question_screen.lines()
  expect sample_game().press(whole_shift).lines() == report_screen.lines()
}

test "the help writes each color's meaning in that color" {
  var game = sample_game()
  screen = game.look_after("?")
  expect screen.text(2, 22, 5) == "Green" and screen.color(2, 22, 5) == :green
  expect screen.text(37, 22, 6) == "yellow" and screen.color(37, 22, 6) == :yellow
  expect screen.text(55, 22, 3) == "red" and screen.color(55, 22, 3) == :red
}
