// Trying a load by the keys, mostly in shift 7.
import ./games { seeded_game }

// The train is due with five loads, #3 is on pile 1 and #8 on pile 2, and all have their results.
const due_train = "tt1wttt2wwww"

test "a try gives the blend and the gain, even when the train is due, and changes nothing else" {
  var game = seeded_game(7)
  before = game.look_after(due_train)
  shift = game.app.shift
  expect before.text(19, 13, 61).starts_with("$40,160 for") and before.line(0).ends_with(" $0")
  for (key, answer) in [
    ("A", "With #3: iron 64.4, impurity 5.8. Gains $7,623."),
    ("S", "With #8: iron 65.3, impurity 6.8. Loses $2,298."),
  ] {
    screen = game.look_after(key)
    expect screen.status() == answer and game.app.shift == shift
    for row in 0..22 { expect screen.line(row) == before.line(row) }
  }
}

test "the receipt and the earnings bear a try out" {
  receipt = seeded_game(7).look_after(due_train + "ASs\r")
  expect receipt.line(12) == "Iron 65.3 ≥ 60.5" and receipt.line(13) == "Impurity 6.8 ≤ 6.5"
  expect receipt.line(17).ends_with("= $38,144") and receipt.line(0).ends_with("Earned $37,862")
}

test "a move replaces the answer, and the next try counts the load that it added" {
  expect seeded_game(7).look_after(due_train + "ASa").status().starts_with("The train is due.")
  expect seeded_game(7).look_after(due_train + "ASaS").status()
    == "With #8: iron 65.1, impurity 6.2. Gains $7,238."
}

test "an empty train pays nothing, and a try takes the pile's top layer" {
  expect seeded_game(7).look_after("11wwwwA").status()
    == "With #2: iron 61.7, impurity 3.3. Gains $8,239."
  expect seeded_game(7).look_after("11wwwwAzA").status()
    == "With #1: iron 64.4, impurity 4.3. Gains $7,854."
}

test "trying the next truck has no loader's fee, and takes no time" {
  screen = seeded_game(7).look_after("r\rT")
  expect screen.status() == "With #1: iron 64.4, impurity 4.3. Gains $8,160."
  expect screen.text(0, 2, 13) == "next ▶ ▗█#1" and screen.line(0).ends_with("Earned -$500")
  expect screen.line(1).contains("12 more before the train leaves")
}

test "a try is refused in the words of its move" {
  expect seeded_game(7).look_after("D").status() == "That pile is empty."
  expect seeded_game(7).look_after("1tttttttt" + each("T", "A")).status() == "The train is full."
  expect seeded_game(7).look_after("1ttttttttwwwT").status()
    == "The trucks have to wait. Press Enter to send the train."
}

test "a try doesn't begin the shift, and m leaves no answer from the other ground" {
  var game = seeded_game(7), mixed = seeded_game(7, :mixed)
  tried = each("D", "T", "TASDT")
  _ = game.press(tried + "q")
  expect game.session.has_quit()

  game = seeded_game(7)
  expect game.look_after(tried + "?m\r") == mixed.look_after("")
}

test "a rush or a refusal replaces the answer, but the rules and a canceled rush don't" {
  expect seeded_game(7).look_after("Tr\r").status() == "#1 was rushed, for $500."
  expect seeded_game(7).look_after(due_train + "Ar\r").status().starts_with("The train is due.")
  expect seeded_game(7).look_after("T" + each("a", "A")).status() == "That pile is empty."
  expect seeded_game(7).look_after("tT" + each("?\r", "r2\x1b", "qn"))
    == seeded_game(7).look_after("tT")
  expect seeded_game(7).look_after(due_train + "A\r\r").status() == ""
}

test "other capitals do nothing, apart from R" {
  var game = seeded_game(7)
  before = game.look_after(each("11wwww", "11wwwwA"))
  app = game.app
  for key in "BCEFGHIJKLMNOPQUVWXYZ".chars {
    expect game.look_after("{key}") == before and game.app == app
  }
}

test "nor do these or R, at either question or on another screen" {
  var game = seeded_game(7)
  to_report = "wwwwww\r\r" + "wwwwwwwwwwww\r\r".repeat(5)
  before = game.look_after("123www" + each("r", "r1", "q", "?", "? ", "?  ", "wwwwww\r", to_report))
  app = game.app
  for key in ["T", "A", "S", "D", "R"] { expect game.look_after(key) == before and game.app == app }
}

test "while a result is out, for the load or for a wagon, a try gives ranges" {
  expect seeded_game(7).look_after("T").status()
    == "With #1: iron 60–65, impurity 3–6. Gains $6,120–$8,160."
  expect seeded_game(7).look_after("tt1wttt2A").status()
    == "With #3: iron 63.3–65.4, impurity 5.2–6.6. Gains $7,623–$21,679."
  expect seeded_game(7).look_after("wwtttT").status()
    == "With #6: iron 61.7–65.9, impurity 4.8–7.5. Between -$3,150 and +$8,400."
}
