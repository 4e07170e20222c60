# Reviews

## 2027-01-07, at bc228ef: no bug found
Everything was played in the built program, on a terminal.
- The ticket's eight cases.
- 100 whole shifts of random moves and rushes (seeds 1 to 50, in both grounds), against a model written
  for this review. The piles, the forecast, the tally, the earnings, each receipt's pay and the report's
  sums matched. All four tries were made before every move. Each refusal was right, and each of the
  35,354 answers held the true gain, gave the model's blend and fit its row.
- The rush question, with 0, 73, leading zeros, numbers too large to hold, 20,000 digits, a paste, no
  rushes left and no trucks left.
- `q` at the rush question, on the last receipt and in a small terminal, and other keys while it asks.
- Arrows, function keys, Ctrl and Alt, other alphabets, invalid bytes, and a whole shift typed at once.
- A replay, a new shift, `m` after a try, sizes from 0 by 0 to 900 by 300, extreme and invalid seeds,
  Ctrl-C, SIGTERM and no terminal.

### For the owner to decide
README.md or NOTES.md allows each of these, but each could cost a player something.

1. **Should `R` open the rush question?** With Caps Lock on it does nothing, as the ticket says, so a
   number that's typed from habit tips trucks. That's what the ticket cured for `r` with no rushes left,
   and tries now give a player a reason to have Caps Lock on. In seed 7, `ttR3` tips #3 onto pile 3.
   After `tt1wttt2wwww`, `R3` and Enter sends the train without its top-up. Alt and a digit at the rush
   question also tips a truck.
2. **Is a try's range of gains narrow enough?** While a result is out, it can run past what any ore
   would give. That happened in 18% of the answers above. It was by more than $1,000 in 131 of them, and
   by $1,874 at worst. In 32, it allowed a loss or a gain that couldn't happen. The truth was always inside.
   - Seed 35, `twttttttww2T` says "Between -$8,630 and +$17,992." No ore in the ranges loses more than
     $6,980.
   - Seed 19, `tt3wtwtttwdw3D` says "Between -$119 and +$17,541." Any ore in the ranges gains at least $47.

## 2027-01-07, at 4a93405: no bug found
This looked where the review above didn't, again in the built program.
- 200 whole shifts (seeds 101 to 200, in both grounds), with play that favors the piles, the train, the
  dump or a mix. On 65,374 screens, a new model matched the gauges, the advice, the lab's list, the later
  trains, the status line, and each load's figures and colors. So did the receipts, 227 of them for empty
  trains, and each report's trains and rank. Opening the rules or either question on the way changed nothing.
- The pit in those seeds. Each truth is in its range, and they're spread evenly. Each mixed shift has its
  ordinary shift's weights, contracts and other 48 loads. A random shift's number digs it again.
- Resizing on every screen and under both questions, with keys typed while it was too small.
- Ctrl-Z, `bg` and `fg` at the rush question, a closed terminal, SIGHUP, SIGINT and SIGQUIT. Input or
  output that's redirected, and the program piped into itself.
- Keypad, rxvt and Linux console keys, mouse reports, a terminal's replies and CR LF. NO_COLOR, and other
  values of TERM and LANG.
- 30,000 tries in mixed ground took under half a millisecond each, in 3 MB. It uses no CPU while it waits.

### For the owner to decide
README.md allows both of these, since it calls the advice's grade a guide, but the rules screen doesn't
say so. The two questions above are still open.

1. **Should the advice's grade be safe to follow?** It supposes loads of 100 tons, even when the only load
   left is on show with its weight. In seed 193, `ttttt1ttwwww` leaves an on-spec train due, with one empty
   wagon. The advice is "the rest needs ≥ 58.0" and "≤ 20.1". The only layer is #6, at exactly 58.0 and
   1.9, but it weighs 119 tons. `a` and Enter sends the train off spec, at 60.4, and it loses $12 a ton.
   `A` does warn of that, with "Loses $341."
2. **Should the advice ask for ore that the pit doesn't have?** No load can have over 71% iron, but the
   advice goes by 100%. In seed 106, `tttttt1t` gives "the rest needs ≥ 91.3", and a player may spend rich
   ore on a train that can't be saved. Of the 13,241 screens with advice, 849 gave a grade of iron for a
   train that no ore in the pit could bring up to its contract.

## The owner's answers, 2027-01-07
All four questions above are settled. `R` asks for a rush, an advised grade is enough at any weight, and
the advice goes by the pit's limits. A try's range of gains stays as wide as it is, and Alt and a key
still counts as Esc and then that key.
