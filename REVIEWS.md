# Reviews

## 2027-01-07, at bc228ef: no bug found
Everything was played in the built program, on a terminal.
- The ticket's eight cases.
- 100 whole shifts of random moves and rushes (seeds 1 to 50, in both grounds), against a model written
  for this review. The piles, the forecast, the tally, the earnings, each receipt's pay and the report's
  sums matched. All four tries were made before every move. Each refusal was right, and each of the
  35,354 answers held the true gain, gave the model's blend and fit its row.
- The rush question, with 0, 73, leading zeros, numbers too large to hold, 20,000 digits, a paste, no
  rushes left and no trucks left.
- `q` at the rush question, on the last receipt and in a small terminal, and other keys while it asks.
- Arrows, function keys, Ctrl and Alt, other alphabets, invalid bytes, and a whole shift typed at once.
- A replay, a new shift, `m` after a try, sizes from 0 by 0 to 900 by 300, extreme and invalid seeds,
  Ctrl-C, SIGTERM and no terminal.

### For the owner to decide
README.md or NOTES.md allows each of these, but each could cost a player something.

1. **Should `R` open the rush question?** With Caps Lock on it does nothing, as the ticket says, so a
   number that's typed from habit tips trucks. That's what the ticket cured for `r` with no rushes left,
   and tries now give a player a reason to have Caps Lock on. In seed 7, `ttR3` tips #3 onto pile 3.
   After `tt1wttt2wwww`, `R3` and Enter sends the train without its top-up. Alt and a digit at the rush
   question also tips a truck.
2. **Is a try's range of gains narrow enough?** While a result is out, it can run past what any ore
   would give. That happened in 18% of the answers above. It was by more than $1,000 in 131 of them, and
   by $1,874 at worst. In 32, it allowed a loss or a gain that couldn't happen. The truth was always inside.
   - Seed 35, `twttttttww2T` says "Between -$8,630 and +$17,992." No ore in the ranges loses more than
     $6,980.
   - Seed 19, `tt3wtwtttwdw3D` says "Between -$119 and +$17,541." Any ore in the ranges gains at least $47.
