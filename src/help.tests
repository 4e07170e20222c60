// The rules screen. view.tests has a picture of each page.
import ./games { sample_game }

test "the help gives the rules, and takes no move" {
  expect sample_game()
    .press("?")
    .contains("A train has 8 wagons, and is due to leave every 12 trucks.")
  expect sample_game().press("t?tw1" + each("\r", "\x1b", "?")) == sample_game().press("t")
}

test "Space turns the help's page, and the others are like the first in taking no move" {
  expect sample_game().press("? ").contains("Every third truck shows")
  expect sample_game().press("?  ").contains("A load that misses the grade may still do")
  expect sample_game().press(each("?   ", "? ??", "?  ??")) == sample_game().press("?")
  expect sample_game().press(each("t? tw1", "t?  tw1") + each("\r", "\x1b", "?"))
    == sample_game().press("t")
}

test "the help writes each color's meaning in that color" {
  var game = sample_game()
  screen = game.look_after("?")
  expect screen.text(2, 22, 5) == "Green" and screen.color(2, 22, 5) == :green
  expect screen.text(37, 22, 6) == "yellow" and screen.color(37, 22, 6) == :yellow
  expect screen.text(55, 22, 3) == "red" and screen.color(55, 22, 3) == :red
}
