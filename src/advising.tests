// The advice beside the gauges, in the shifts where players have found fault with it.
import ./screens { advice_after, game_of }
import ./shift { Shift }

test "a layer that would take the train off spec misses the advised grade, heavy or light" {
  expect advice_after(193, "ttttt1ttwwww").0 == "the rest needs ≥ 58.4"
  expect advice_after(145, "ttttwt1twwww").0 == "the rest needs ≥ 65.1"
  expect advice_after(136, "tttttw1twwww") == ("the rest needs ≥ 58.2", "the rest needs ≤ 11.0")
}

test "a try says what those layers would do" {
  for (seed, typed, answer) in [
    (193, "ttttt1ttwwwwA", "iron 60.4, impurity 4.1. Loses $341."),
    (145, "ttttwt1twwwwA", "iron 60.4, "),
    (136, "tttttw1twwwwA", "impurity 6.6. "),
  ] {
    var game = game_of(Shift.from_seed(seed))
    expect game.look_after(typed).line(22).contains(answer)
  }
}

test "the grade allows for the weights of many wagons, while results are still out" {
  expect advice_after(7, "tt") == ("the rest needs ≥ 59.9", "the rest needs ≤ 7.3")
}
