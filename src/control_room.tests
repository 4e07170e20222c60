// After every key of a whole shift, each panel has to show just what the model says. Examples
// follow.
import ./games { sample_game, seeded_game, watch_control_room }
import ./model { Model, Place, random_moves, weigh }
import ./pit { Ground }
import ./screens { Field, Screen, known, money, percent }
import ./shift { Move }

fn expect_trucks(screen: Screen, model: Model) {
  remaining = model.trucks_until_due()
  title = if remaining > 0 {
    "{remaining} more before the train leaves"
  } else {
    "waiting for the train to leave"
  }

  expect screen.text(0, 1, 57).contains("Trucks · {title} ─")
  expect screen.text(0, 2, 8) == if remaining > 0 { "next ▶" } else { "" }

  line = model.loads_in(:line)
  if line.is_empty() {
    expect [2, 3, 4, 5].map(row => screen.text(0, row, 57)).join("") == "That was the last truck."
    return
  }

  expect screen.text(0, 4, 8) == "iron" and screen.text(0, 5, 8) == "impurity"
  for place in 0..4 {
    column = 8 + 12 * place
    if line.get(place) is some(load) {
      screen.expect_tag(column + 2, 2, load, model)
      (iron, impurity) = (Field { column, row: 4, width: 12 }, Field { column, row: 5, width: 12 })
      screen.expect_grades(iron, impurity, known(model, load), model.terms())

      // A truck is faint just when it will miss this train.
      expect screen.style(column, 2).dim == (place >= remaining)
    } else {
      for row in 2..=5 { expect screen.text(column, row, 12) == "" }
    }
  }
}

// A load's iron and then its impurity, on one row.
fn expect_grades_in_row(screen: Screen, column: Int, row: Int, load: Load, model: Model) {
  (iron, impurity) = (Field { column, row, width: 6 }, Field { column: column + 6, row, width: 5 })
  screen.expect_grades(iron, impurity, known(model, load), model.terms())
}

fn name_of(place: Place) -> Text {
  match place {
    :line => "in line"
    :train => "train"
    :pile(pile) => "pile {pile + 1}"
    :dump => "dump"
    :gone => "shipped"
  }
}

fn expect_results(screen: Screen, model: Model) {
  for age in 0..4 {
    row = 2 + age
    if model.results.reversed().get(age) is some(number) {
      load = model.dug[number - 1]
      expect screen.text(58, row, 4) == "#{number}" and screen.style(58, row).bold == (age == 0)
      expect_grades_in_row(screen, 62, row, load, model)
      expect screen.text(73, row, 7) == name_of(model.place_of(load))
    } else {
      expect screen.text(58, row, 22) == if age == 0 { "None yet." } else { "" }
    }
  }
}

fn expect_rushes_left(screen: Screen, model: Model) {
  noun = if model.rushes_left == 1 { "rush" } else { "rushes" }
  expect screen.text(58, 6, 22).starts_with("─ {model.rushes_left} {noun} left ─")
}

fn expect_piles(screen: Screen, model: Model) {
  for pile, hints in ["a train z dump", "s train x dump", "d train c dump"] {
    column = 20 * pile
    expect screen.text(column, 14, 20).contains(" Pile {pile + 1} ")
    expect screen.text(column, 20, 20) == hints

    // The oldest layer is on the ground.
    layers = model.loads_in(:pile(pile))
    for height in 0..5 {
      row = 19 - height
      if layers.get(height) is some(load) {
        screen.expect_tag(column, row, load, model)
        expect_grades_in_row(screen, column + 9, row, load, model)
      } else {
        expect screen.text(column, row, 20) == "········"
      }
    }
  }
}

fn expect_timetable(screen: Screen, model: Model) {
  for later in 1..=5 {
    train = model.trains_gone + later
    if train < model.timetable.size { expect screen.style(61, 14 + later).dim == (later > 1) }
    expect screen.text(60, 14 + later, 20)
      == if model.timetable.get(train) is some(terms) {
        "{train + 1} ≥{percent(terms.min_iron)} ≤{percent(terms.max_impurity)} ${terms.price}/t"
      } else if later == 1 {
        "This is the last."
      } else {
        ""
      }
  }
}

fn expect_tally(screen: Screen, model: Model) {
  places: List<List<Place>> = [[:train], [:pile(0), :pile(1), :pile(2)], [:dump], [:gone]]
  tons = places.map(group => group.sum(place => weigh(model.loads_in(place)).tons))
  [train, piles, dump, shipped] =
    tons.map(amount => amount.with_commas()) else panic("there are four")
  parts = "train {train} + piles {piles} + dump {dump} + shipped {shipped}"
  expect screen.line(21) == "Tons tipped {tons.sum().with_commas()} = {parts}"
}

test "the control room shows each load, figure and color where the model has it" (
  seed: Int,
  ground: Ground,
  favorites: [Move; 6],
) {
  watch_control_room(
    Shift.from_seed(seed, ground),
    random_moves(seed, favorites),
    (screen, model) => {
      screen.expect_title_bar(model)
      expect_trucks(screen, model)
      expect_results(screen, model)
      expect_rushes_left(screen, model)
      expect_piles(screen, model)
      expect_timetable(screen, model)
      expect_tally(screen, model)
    },
  )
}

test "a buried layer shows its estimate until its result arrives" {
  expect sample_game().press("1111").contains("#1   81t 60–63  4–7")
  expect not sample_game().press("1111").contains("60.6")
  expect sample_game().press("11111").contains("#1   81t 60.6   4.5")
}

test "a result says where its load is now" {
  expect sample_game().press("t2wwwww").contains("#1  60.6   4.5 train")
  expect sample_game().press("t2wwwww").contains("#2  61.1   4.5 pile 2")
  expect sample_game().press("t2wwwww").contains("#3  61.6   4.5 dump")
  expect sample_game().press("wwwwwwwtwwww\r\r").contains("#8  64.1   4.5 shipped")
}

test "the tons add up on the screen" {
  expect sample_game()
    .press("twwwwwwwwwww\r\rt12")
    .contains("Tons tipped 1,320 = train 93 + piles 189 + dump 957 + shipped 81")
}

test "a refusal is explained until the next move" {
  expect sample_game().press("a").contains("That pile is empty.")
  expect not sample_game().press("a3").contains("That pile is empty.")
  expect sample_game().press("a3").contains("#1 → pile 3")
}

fn sample_status(typed: Str) -> Text { sample_game().look_after(typed).status() }

test sample_status {
  ""                      => ""
  "tw"                    => "#2 → dump"
  "wt"                    => "#2 → train"
  "123"                   => "#3 → pile 3"
  "1122a"                 => "#2 → train"
  "1122xx"                => "#3 → dump"
  "1s"                    => "That pile is empty."
  "222222"                => "That pile is full."
  "ttttttttt"             => "The train is full."
  "3ttttttttd"            => "The train is full."
  "t\r"                   => "The train isn't due to leave yet."
  "wwwwwwwwwww"           => "#11 → dump"
  "wwwwwwwwwwww"          => "The train is due. Press Enter to send it."
  "wwwwwwwwwwww1"         => "The trucks have to wait. Press Enter to send the train."
  "wwwwwwwwwwww\r\r"      => ""
  "tr\r"                  => "#2 was rushed, for $500."
  "wwwwwwwwwwwwr\r"       => "The train is due. Press Enter to send it."
  "wwwwwwwwwwwwr12\r"     => "That load has been dumped."
  "wwwwwwwwwwwt\r\rr12\r" => "That load has been shipped."
}

test "a train that's due is the reason that's given, even if the pile is full too" {
  expect seeded_game(7).look_after("11111wwwwwww1").status()
    == "The trucks have to wait. Press Enter to send the train."
}

test "a refusal is red, and the call to send the train is yellow" {
  var game = sample_game()
  expect game.look_after("a").color(0, 22, 80) == :red
  expect game.look_after("wwwwwwwwwwww").color(0, 22, 80) == :yellow
}

test "a train that's due offers a top-up only if one is possible" {
  expect sample_game().press("1wwwwwwwwwww").contains("Top it up from the piles")
  expect sample_game()
    .press(each("1ttttttttwww", "twwwwwwwwwww"))
    .contains("The train is due. Press Enter")
}
