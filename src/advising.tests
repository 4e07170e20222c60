// The advice beside the gauges, in the shifts where players have found fault with it.
import ./games { seeded_game }

test "a layer that would take the train off spec misses the advised grade, heavy or light" {
  expect seeded_game(193).look_after("ttttt1ttwwww").advice()
    == ("the rest needs ≥ 58.4", "any ore will do")
  expect seeded_game(145).look_after("ttttwt1twwww").advice()
    == ("the rest needs ≥ 65.1", "any ore will do")
  expect seeded_game(136).look_after("tttttw1twwww").advice()
    == ("the rest needs ≥ 58.2", "the rest needs ≤ 11.0")
}

test "a try says what those layers would do" {
  for (seed, typed, answer) in [
    (193, "ttttt1ttwwwwA", "iron 60.4, impurity 4.1. Loses $341."),
    (145, "ttttwt1twwwwA", "iron 60.4, "),
    (136, "tttttw1twwwwA", "impurity 6.6. "),
  ] {
    expect seeded_game(seed).look_after(typed).status().contains(answer)
  }
}

test "the grade allows for the weights of many wagons, while results are still out" {
  expect seeded_game(7).look_after("tt").advice()
    == ("the rest needs ≥ 59.9", "the rest needs ≤ 7.3")
}

test "the advice doesn't ask for ore that the pit doesn't have" {
  expect seeded_game(106).look_after("tttttt1t").advice()
    == ("the rest can't fix it", "the rest needs ≤ 12.0")
  expect seeded_game(7).look_after("wwwwtttt1www").advice()
    == ("any ore will do", "the rest can't fix it")
}

test "a fix is a long shot if the best ore would only do in heavy loads" {
  expect seeded_game(106).look_after("ttt1tw1twwww").advice()
    == ("a fix is a long shot", "the rest needs ≤ 9.8")
}
