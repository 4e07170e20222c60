// The first train that README.md walks a new player through.
import ./games { seeded_game }

test "the first train goes as README.md shows it" {
  var game = seeded_game(7)
  start = game.look_after("")
  expect [11, 12, 13].map(row => start.text(0, row, 19))
    == ["Iron ≥ 60.5", "Impurity ≤ 6.5", "Pays $80/t"]
  expect game.look_after("tt1T").status()
    == "With #4: iron 60.3–64.3, impurity 2.7–5.3. Gains $3,278–$7,520."
  expect game.look_after("wttt2wwww").status().starts_with("The train is due. Top it up")
  expect game.look_after("A").status() == "With #3: iron 64.4, impurity 5.8. Gains $7,623."
  expect game.look_after("S").status() == "With #8: iron 65.3, impurity 6.8. Loses $2,298."

  receipt = game.look_after("a\r")
  expect receipt.line(0).ends_with("Earned $47,783")
  expect receipt.line(15) == "On spec, so it earns the full price."
  expect receipt.line(17) == "601 t × $80 = $48,080"
  expect game.press("\r").contains("Train 2 of 6")
}
