// Each receipt of a whole shift, and then the report, has to show just what the model says.
// Examples follow.
import ./games { Run, game_of, keys_for, sample_game, seeded_game, six_trains, whole_sample }
import ./model { Model, random_moves, weigh }
import ./pit { Ground }
import ./players { Player }
import ./screens { Field, Grades, Screen, exactly, money, percent }
import ./shift { Move }

fn true_grades(loads: [Load]) -> Grades {
  weight = weigh(loads)
  Grades { iron: exactly(weight.iron_grade()), impurity: exactly(weight.impurity_grade()) }
}

fn expect_receipt(screen: Screen, model: Model) {
  train = model.trains_gone - 1
  (terms, loads) = (model.timetable[train], model.boarded[train])
  screen.expect_title_bar(model)
  expect screen.line(6).starts_with("─ Train {train + 1} is away ─")
  screen.expect_wagons(0, loads, model)

  settlement = List.filled_by(13, at => screen.line(10 + at)).filter(line => line != "")
  if loads.is_empty() {
    expect settlement == ["It left empty, and pays nothing."] and screen.color(0, 11, 80) == :red
    return
  }

  (weight, grades) = (weigh(loads), true_grades(loads))
  rate = terms.rate(weight)
  expect settlement == [
    "True contents {terms.title} contract",
    "Iron {percent(grades.iron.low)} ≥ {percent(terms.min_iron)}",
    "Impurity {percent(grades.impurity.low)} ≤ {percent(terms.max_impurity)}",
    if rate == terms.price {
      "On spec, so it earns the full price."
    } else {
      "Off spec, so it loses ${terms.price - rate} a ton."
    },
    "{weight.tons} t × ${rate} = {money(model.pay(train))}",
  ]

  (iron, impurity) =
    (Field { column: 29, row: 12, width: 4 }, Field { column: 29, row: 13, width: 4 })
  screen.expect_grades(iron, impurity, grades, terms)
  expect screen.color(0, 15, 80) == if rate == terms.price { :green } else { :red }
}

fn expect_takings(screen: Screen, model: Model) {
  expect screen.line(2) == "Train Tons Iron (need) Impurity (max) Paid"
  for train, terms in model.timetable {
    (row, loads) = (3 + train, model.boarded[train])
    expect screen.text(0, row, 31) == "{train + 1} {terms.title} {weigh(loads).tons}"
    expect screen.text(35, row, 15) == "({percent(terms.min_iron)})"
    expect screen.text(54, row, 26) == "({percent(terms.max_impurity)}) {money(model.pay(train))}"
    if loads.is_empty() {
      expect screen.text(31, row, 4) == "" and screen.text(50, row, 4) == ""
    } else {
      (iron, impurity) = (Field { column: 31, row, width: 4 }, Field { column: 50, row, width: 4 })
      screen.expect_grades(iron, impurity, true_grades(loads), terms)
    }
  }

  expect screen.line(9) == "Loader's bill {money(-model.loader_bill)}"
  expect screen.line(10) == "Lab's bill {money(-model.lab_bill)}"
  expect screen.line(11) == "Earned {money(model.earnings())}"
}

fn expect_accounts(screen: Screen, model: Model) {
  on_piles = model.dug.filter(load => model.place_of(load) is :pile(_))
  expect screen.line(14) == "Tons Iron, kg Impurity, kg"
  for at, (name, weight) in [
    ("Shipped", weigh(model.loads_in(:gone))),
    ("Left on the piles", weigh(on_piles)),
    ("Dumped", weigh(model.loads_in(:dump))),
    ("Dug", weigh(model.dug)),
  ] {
    figures = [weight.tons, weight.iron, weight.impurity].map(amount => amount.with_commas())
    expect screen.line(15 + at) == "{name} {figures.join(" ")}"
  }
}

table rank_lines(earnings: Int) -> (Str, Str) {
  ..=299_999        => ("★☆☆☆☆ Greenhorn", "Earn $300,000 to make Truck spotter.")
  300_000..=379_999 => ("★★☆☆☆ Truck spotter", "Earn $380,000 to make Dispatcher.")
  380_000..=449_999 => ("★★★☆☆ Dispatcher", "Earn $450,000 to make Grade controller.")
  450_000..=499_999 => ("★★★★☆ Grade controller", "Earn $500,000 to make Blend master.")
  else              => ("★★★★★ Blend master", "")
}

fn expect_rank(screen: Screen, earnings: Int) {
  (rank, next) = rank_lines(earnings)
  expect screen.line(20) == rank and screen.line(21) == next
}

fn expect_receipts_and_report(seed: Int, moves: [Move], ground: Ground = :ordinary) {
  var run = Run(Shift.from_seed(seed, ground))
  for move in moves {
    if run.play(move) is some(receipt) { expect_receipt(receipt, run.model) }
  }

  (report, model) = (run.game.look_after(""), run.model)
  report.expect_title_bar(model)
  expect_takings(report, model)
  expect_accounts(report, model)
  expect_rank(report, model.earnings())
}

test "each receipt and the report agree with the model" (
  seed: Int,
  ground: Ground,
  favorites: [Move; 6],
) {
  expect_receipts_and_report(seed, random_moves(seed, favorites), ground)
}

test "and so they do for players who meet their contracts" (seed: Int, player: Player) {
  expect_receipts_and_report(seed, player.moves(seed))
}

test "and for one who sends every train away empty" {
  one_train = List.filled(12, Move.tip(:dump)) + [Move.send_train]
  expect_receipts_and_report(1, List.filled(6, one_train).flat_map(moves => moves))
}

test "the report names each rank from its first dollar, and the next one to aim for" {
  earnings = each(300_000, 380_000, 450_000, 500_000) - each(0, 1)
  var frame = Frame.new((80, 24))
  draw_rank(edit frame, 20, earnings)
  expect_rank(Screen(frame), earnings)
}

test "a train keeps its own loads, in order, as it rolls to the left" {
  shift = Shift.from_seed(1)
  var game = game_of(shift), model = Model(shift)
  for move in List.filled(4, Move.tip(:dump))
      + List.filled(8, Move.tip(:train))
      + [Move.send_train] {
    _ = game.press(keys_for(move))
    expect model.play(move)
  }

  for rolled in 1..=72 {
    game.session.advance(25ms)
    game.look_after("").expect_wagons(-rolled, model.boarded[0], model)
  }
}

test "a receipt shows what the train really held, and what that pays" {
  on_spec = sample_game().press("wwttttwwwwww\r")
  expect on_spec.contains("Iron       62.3            ≥ 62.0")
  expect on_spec.contains("Impurity    4.5            ≤ 5.0")
  expect on_spec.contains("On spec") and on_spec.contains("338 t × $100 = $33,800")
  expect on_spec.contains("Earned $33,800")

  off_spec = sample_game().press("ttwwwwwwwwww\r")
  expect off_spec.contains("loses $34 a ton") and off_spec.contains("163 t × $66 = $10,758")
  expect sample_game().press("wwwwwwwwwwww\r").contains("It left empty")
}

test "the train rolls away, and no truck moves until the receipt is closed" {
  var game = sample_game()
  expect game.press("twwwwwwwwwww\rtw1").contains("#1   81t")
  for _ in 0..train_panel.train_width {
    game.session.advance(25ms)
    _ = game.press("")
  }

  expect not game.press("").contains("▀") and game.session.next_timeout() is none
  expect game.app.shift.line().size == 12
  expect game.press("\r").contains("Train 2 of 2")
}

test "the keys of the other screens do nothing on a receipt" {
  var game = seeded_game(7)
  receipt = game.look_after("wwwwwwwwwwww\r")
  for key in ["?", "r", "m", " "] { expect game.look_after(key) == receipt }
  expect game.press("\r").contains("Train 2 of 6")
}

test "the report accounts for every dollar, ton and kilogram" {
  report = sample_game().press(whole_sample)
  for line in [
    "1 Standard            338    62.3 (62.0)         4.5 (5.0)         $33,800",
    "2 Premium              94    67.1 (64.0)         4.5 (4.0)         $11,280",
    "Loader's bill                                                        -$258",
    "Lab's bill                                                              $0",
    "Earned                                                             $44,822",
    "Shipped               432        273,842            19,440",
    "Left on the piles     188        126,158             8,460",
    "Dumped              1,600      1,076,856            72,000",
    "Dug                 2,220      1,476,856            99,900",
    "★☆☆☆☆  Greenhorn",
  ] {
    expect report.contains(line)
  }
}

test "a shift with a negative seed is played to its report like any other" {
  var game = seeded_game(-5)
  screen = game.look_after("")
  expect screen.line(0).contains(" Shift -5 ")
  expect [2, 4, 5].map(row => screen.text(10, row, 8)) == ["#1 119t", "64–68", "1–4"]
  expect game.look_after(six_trains).line(11) == "Earned $239,706"
}

test "after the report, r replays the shift and n starts a new one" {
  var game = sample_game()
  _ = game.press(whole_sample + "r")
  expect game.app.shift == Shift.from_seed(7)

  game = sample_game()
  Random.below.answer_next(41)
  expect game.press(whole_sample + "n").contains("Shift 42 ")
  expect game.app.shift == Shift.from_seed(42)
}
