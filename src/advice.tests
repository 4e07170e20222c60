// Examples of the advice. train_panel.tests compares it with the model's, all through whole shifts.
import ./games { sample_game, seeded_game }
import ./samples { load }

fn advice_for(wagons: Size, iron: Int, impurity: Int) -> Advice? {
  loads = List.filled_by(wagons, at => load(at + 1, iron: iron, impurity: impurity))
  Advice.of(Lab { reported: wagons }, :standard, loads, fillable: 8 - wagons)
}

test "the advice is what would bring the train to its contract" {
  expect advice_for(0, 0, 0) == Advice { iron: :grade(620), impurity: :grade(50) }
  expect advice_for(6, 610, 40) == Advice { iron: :grade(658), impurity: :grade(75) }
  expect advice_for(7, 630, 70) == Advice { iron: :grade(562), impurity: :past_fixing }
  expect advice_for(8, 620, 50) is none
}

test "the advice is rounded to the safe side" {
  expect advice_for(1, 619, 51) == Advice { iron: :grade(621), impurity: :grade(49) }
  expect advice_for(1, 621, 49) == Advice { iron: :grade(620), impurity: :grade(50) }
}

// Seven loads of 100 tons, and one wagon to fill.
fn advice_with_one_to_go(reported: Size, iron: Int, impurity: Int) -> Advice {
  loads = List.filled_by(7, at => load(at + 1, iron: iron, impurity: impurity))
  Advice.of(Lab { reported }, :standard, loads, fillable: 1) else panic("a wagon can be filled")
}

test "the advice is sure just when the heaviest load of the pit's ore couldn't prove it wrong" {
  for (iron, need) in [
    (604, Need.past_fixing),
    (605, Need.long_shot),
    (609, Need.long_shot),
    (610, Need.grade(708)),
    (645, Need.grade(475)),
    (646, Need.any_ore),
  ] {
    expect advice_with_one_to_go(7, iron, 40).iron == need
  }

  for (impurity, need) in [
    (38, Need.any_ore),
    (39, Need.grade(114)),
    (54, Need.grade(15)),
    (55, Need.long_shot),
    (56, Need.long_shot),
    (57, Need.past_fixing),
  ] {
    expect advice_with_one_to_go(7, 620, impurity).impurity == need
  }
}

test "the advice isn't sure while a result could still go either way" {
  expect advice_with_one_to_go(7, 590, 59) == Advice { iron: :past_fixing, impurity: :past_fixing }
  expect advice_with_one_to_go(0, 590, 59) == Advice { iron: :long_shot, impurity: :long_shot }
  expect advice_with_one_to_go(7, 646, 25) == Advice { iron: :any_ore, impurity: :any_ore }
  expect advice_with_one_to_go(0, 646, 25) == Advice { iron: :grade(470), impurity: :grade(120) }
}

test "the advice can ask for the very best ore in the pit" {
  loads = [load(1, iron: 548, impurity: 82)]
  advice = Advice.of(Lab { reported: 1 }, :standard, loads, fillable: 1)
  expect advice == Advice { iron: :grade(710), impurity: :grade(10) }
}

test "the advice says when one wagon can't save the train" {
  var game = sample_game()
  game.app.shift = Shift(List.filled_by(12, at => load(at + 1, impurity: 90)), [Contract.standard])
  expect game.press("ttttttt").contains("the rest can't fix it")
  expect not game.press("t").contains("the rest")
}

test "the advice doesn't write off a train that the next truck saves" {
  var game = seeded_game(668)
  screen = game.press("ttttttttwwww\r\r".repeat(3) + "ttttttt")
  expect not screen.contains("can't fix it") and screen.contains("a fix is a long shot")
  expect game.press("twwww\r").contains("On spec")
}

test "the advice counts only the wagons that the trucks and the layers can still fill" {
  expect seeded_game(7).look_after("w1wttttt").advice()
    == ("the rest needs ≥ 54.2", "the rest needs ≤ 4.5")
  expect seeded_game(7).look_after("w1wtttttwww").advice()
    == ("the rest needs ≥ 50.8", "the rest needs ≤ 3.7")
  expect seeded_game(7).look_after("w1wtttttwwww").advice()
    == ("any ore will do", "a fix is a long shot")
  expect seeded_game(2).look_after("wwwwttttwww").advice()
    == ("the rest can't fix it", "the rest can't fix it")
}

test "the advice counts a layer, whether it's buried or not" {
  expect seeded_game(7).look_after("w1wtttttwww" + each("1", "2")).advice()
    == ("the rest needs ≥ 49.7", "the rest needs ≤ 3.2")
}

test "there's no advice once the last layer is dumped, but there's still a forecast" {
  var game = seeded_game(7)
  screen = game.look_after("w1wtttttwwwwz")
  expect screen.advice() == ("", "")
  expect screen.text(19, 11, 11) == "65.8" and screen.text(19, 12, 11) == "7.6"
  expect screen.text(19, 13, 61) == "$23,088 for 481 t as it stands"
}

test "a short train that nothing more can reach gets no advice, and is paid for what it has" {
  expect seeded_game(7).look_after("wwttttwwwwww").advice() == ("", "")

  var game = seeded_game(7)
  expect game.press("wwttttwwwwww\r").contains("= $30,800")
}

test "a layer that would take the train off spec misses the advised grade, heavy or light" {
  expect seeded_game(193).look_after("ttttt1ttwwww").advice()
    == ("the rest needs ≥ 58.4", "any ore will do")
  expect seeded_game(145).look_after("ttttwt1twwww").advice()
    == ("the rest needs ≥ 65.1", "any ore will do")
  expect seeded_game(136).look_after("tttttw1twwww").advice()
    == ("the rest needs ≥ 58.2", "the rest needs ≤ 11.0")
}

test "a try says what those layers would do" {
  for (seed, typed, answer) in [
    (193, "ttttt1ttwwwwA", "iron 60.4, impurity 4.1. Loses $341."),
    (145, "ttttwt1twwwwA", "iron 60.4, "),
    (136, "tttttw1twwwwA", "impurity 6.6. "),
  ] {
    expect seeded_game(seed).look_after(typed).status().contains(answer)
  }
}

test "the grade allows for the weights of many wagons, while results are still out" {
  expect seeded_game(7).look_after("tt").advice()
    == ("the rest needs ≥ 59.9", "the rest needs ≤ 7.3")
}

test "the advice doesn't ask for ore that the pit doesn't have" {
  expect seeded_game(106).look_after("tttttt1t").advice()
    == ("the rest can't fix it", "the rest needs ≤ 12.0")
  expect seeded_game(7).look_after("wwwwtttt1www").advice()
    == ("any ore will do", "the rest can't fix it")
}

test "a fix is a long shot if the best ore would only do in heavy loads" {
  expect seeded_game(106).look_after("ttt1tw1twwww").advice()
    == ("a fix is a long shot", "the rest needs ≤ 9.8")
}
