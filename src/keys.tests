// Which key makes which move, and which keys do nothing.
import ./games { sample_game, seeded_game }
import ./samples { numbers }

test "each key sends a load to its own place" {
  var game = sample_game()
  _ = game.press("tw111222333asdzxc")
  yard = game.app.shift.yard
  expect numbers(yard.train) == [1, 5, 8, 11] and numbers(yard.dump) == [2, 4, 7, 10]
  expect yard.piles.map(pile => numbers(pile)) == [[3], [6], [9]]
}

// This knows nothing of the rules or the keys, and goes only by what a player can see.
test "the keys under a pile take the layer that's shown on top of it, and no other" {
  var game = sample_game()
  before = game.look_after("12312312323")
  column = each(0, 20, 40)
  [to_train, "train", to_dump, "dump"] =
    before.text(column, 20, 20).words().list() else panic("a pile has two keys")
  top_row = [15, 16, 17, 18, 19].first_where(row => before.text(column, row, 1) == "#")
    else panic("the pile has a layer")

  is_for_train = each(true, false)
  after = game.look_after(if is_for_train { to_train } else { to_dump })
  expect after.text(9, 7, 8) == if is_for_train { before.text(column, top_row, 8) } else { "▌ ▐" }
  for row in 15..=19 {
    for left in [0, 20, 40] {
      was_taken = (left, row) == (column, top_row)
      expect after.text(left, row, 20)
        == if was_taken { "········" } else { before.text(left, row, 20) }
    }
  }
}

test "capitals do nothing, apart from T, A, S, D and R" {
  var game = seeded_game(7)
  before = game.look_after(each("11wwww", "11wwwwA"))
  app = game.app
  for key in "BCEFGHIJKLMNOPQUVWXYZ".chars {
    expect game.look_after("{key}") == before and game.app == app
  }
}

test "nor do those five, at either question or on another screen" {
  var game = seeded_game(7)
  to_report = "wwwwww\r\r" + "wwwwwwwwwwww\r\r".repeat(5)
  before = game.look_after("123www" + each("r", "r1", "q", "?", "? ", "?  ", "wwwwww\r", to_report))
  app = game.app
  for key in ["T", "A", "S", "D", "R"] { expect game.look_after(key) == before and game.app == app }
}

test "Alt and a key makes that key's move, and first cancels the rush question" {
  var game = seeded_game(7)
  expect game.look_after("\x1bt").status() == "#1 → train"

  screen = game.look_after("r\x1b3")
  expect screen.status() == "#2 → pile 3" and screen.line(6).contains(" 6 rushes left ")
  expect screen.line(0).ends_with(" Earned $0")
}
