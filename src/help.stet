// The rules, which are shown before the first shift and whenever the player asks.
import extra/tui { Frame }
import ./contract { off_spec_penalty, penalty_per_tenth }
import ./lab
import ./paint
import ./shift { loader_fee, trucks_per_train }
import ./yard { layers_per_pile, wagons_per_train }

pub fn draw(edit frame: Frame) {
  rules = """
    You run the control room of an iron mine. Send each truck to the train, a
    stockpile or the waste dump, and earn all you can before the shift ends.

    A train has {wagons_per_train} wagons, and is due to leave every {trucks_per_train} trucks. It pays full price
    if its true blend has enough iron and little enough impurity. If not, it
    loses ${off_spec_penalty} a ton, and ${penalty_per_tenth} more for each 0.1% that it misses by.

    A truck shows only a range, such as 58–63% iron. The truth is always in that
    range, and the lab reports it {lab.delay} trucks later.

    A stockpile holds {layers_per_pile} layers and gives back the newest first, for ${loader_fee} a ton.
    Save rich ore for the fussy trains, and leave a wagon free to fix the blend.
    """
  for at, line in rules.lines() { frame.put(2, 2 + at, line, paint.plain) }

  for at, (names, action) in [
    ("t", "tip the next truck into the train"),
    ("1 2 3", "tip it onto a stockpile"),
    ("w", "tip it on the waste dump"),
    ("a s d", "load the top layer of pile 1, 2 or 3 into the train"),
    ("z x c", "take that layer to the dump, to reach what's under it"),
    ("Enter", "send the train, once it's due"),
  ] {
    frame.put(4, 15 + at, names, paint.key)
    frame.put(12, 15 + at, action, paint.plain)
  }

  frame.put(2, 22, "Green meets this train's contract,", paint.good)
  frame.put(37, 22, "yellow might,", paint.doubtful)
  frame.put(51, 22, "and red doesn't.", paint.bad)
  paint.key_hints(edit frame, 0, paint.rows - 1, [
    ("Enter", "go to the control room"),
    ("q", "quit"),
  ])
}
