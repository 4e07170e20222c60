// The advice beside the gauges, in the shifts where players have found fault with it.
import ./screens { advice_after, game_of }
import ./shift { Shift }

test "a layer that would take the train off spec misses the advised grade, heavy or light" {
  expect advice_after(193, "ttttt1ttwwww") == ("the rest needs ≥ 58.4", "any ore will do")
  expect advice_after(145, "ttttwt1twwww") == ("the rest needs ≥ 65.1", "any ore will do")
  expect advice_after(136, "tttttw1twwww") == ("the rest needs ≥ 58.2", "the rest needs ≤ 11.0")
}

test "a try says what those layers would do" {
  for (seed, typed, answer) in [
    (193, "ttttt1ttwwwwA", "iron 60.4, impurity 4.1. Loses $341."),
    (145, "ttttwt1twwwwA", "iron 60.4, "),
    (136, "tttttw1twwwwA", "impurity 6.6. "),
  ] {
    var game = game_of(Shift.from_seed(seed))
    expect game.look_after(typed).line(22).contains(answer)
  }
}

test "the grade allows for the weights of many wagons, while results are still out" {
  expect advice_after(7, "tt") == ("the rest needs ≥ 59.9", "the rest needs ≤ 7.3")
}

test "the advice doesn't ask for ore that the pit doesn't have" {
  expect advice_after(106, "tttttt1t") == ("the rest can't fix it", "the rest needs ≤ 12.0")
  expect advice_after(7, "wwwwtttt1www") == ("any ore will do", "the rest can't fix it")
}

test "a fix is a long shot if the best ore would only do in heavy loads" {
  expect advice_after(106, "ttt1tw1twwww") == ("a fix is a long shot", "the rest needs ≤ 9.8")
}
