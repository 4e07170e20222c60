# Notes

## Rules that must always hold, in either ground
1. **Nothing is lost or made up.** Every load that was tipped is in exactly one place: a train, a
   stockpile or the dump. The tons of ore and of iron add up. A move shifts no load but its own.
2. **A stockpile gives back its newest layer first.**
3. **A load never changes.** Its true quality is fixed when it's dug, wherever it goes. It's never
   outside the pit's limits, which are 47.0 to 71.0 iron and 1.0 to 12.0 impurity.
4. **The screen never lies.** The truth is within the range shown, for a load and for a train. Each
   figure and key stands by the load or the pile that it belongs to.
5. **The lab is late, but exact.** A load's true quality is hidden until its result is due or I've
   rushed it, and neither the advice nor a try gives it away.
6. **A train pays for what's really in it,** once, and better ore never pays less.
7. **I'm never stuck.** There's a move until the shift is over, and a refused one changes nothing.
8. **A stray `q` loses nothing.** From the first truck or rush until the report is shown, it never
   ends the game without asking.
9. **A rush buys the truth about one load, and does nothing else.** It tells nothing about any other,
   and every other result comes just when it would have. Neither a rush nor asking for one moves or
   changes ore or sends a train, whether Caps Lock is on or off. I pay $500 for each, never twice for
   one load, and never for more than six in a shift.
10. **A try changes nothing, and never misleads me.** No ore moves, no time passes, nothing is charged,
    and the shift doesn't begin. It's refused just when its move would be, in the same words. If I make
    that move and the train leaves with nothing more, the receipt and my earnings match its figures, or
    lie within its ranges.
11. **I can rely on the advice.** It says that a train can't be fixed, or that any ore will do, only
    when that's certain, whatever moves follow. No moves can put more loads on a train than it counts.
    Once every result aboard is in, if I fill every wagon that's counted with loads that each meet the
    advised grade, the train meets that limit, whatever they weigh.

## Other rules that a player would notice
### The ore
- One figure stands for all impurities.
- A load weighs 80 to 120 tons, which is shown exactly. It stays whole, as one layer or one wagon.
- Ore comes in runs of four trucks from one face of the pit, and every 24 trucks visit all six faces.
- In mixed ground, every third truck shows 52–70 iron and 1–9 impurity instead. The weights, the contracts
  and the other 48 loads are those of the seed's ordinary shift.
- A load can't be taken off the train or the dump, or moved from one pile to another.

### Trains and earnings
- There's no clock. The game waits for each key, and time is counted in trucks.
- Every shift has the same six contracts. Bulk is first, and the seed shuffles the rest.
- When a train is due, the trucks wait and the loader still works. A train can't leave early, but it
  can leave partly filled or empty.
- A blend's iron is rounded down to a tenth of a percent, and its impurity up.
- A receipt shows its train's true blend at once, so a train of one load tells its quality before the
  lab does. That load has left by then.
- Ore that's left on a pile at the end earns nothing. Earnings can be negative.
- The iron in each place is totaled only in the final report, since it would give results away. The
  report has the lab's bill even if it's $0.
- The ranks begin at $300,000, $380,000, $450,000 and $500,000.

### The advice
- It counts the wagons that can still be filled. That's the lesser of the empty wagons, and the trucks
  still to be tipped before the train is due plus all the layers on the piles, buried or not. If that's
  none, there's no advice.
- It goes by the pit's limits, and by nothing else about loads to come, not even the weights on show.
  For iron and for impurity separately, it gives the first of these that applies:
  - "any ore will do", if even the worst such ore can't make the train miss that limit, whatever the
    loads aboard turn out to be.
  - "the rest can't fix it", if even the best such ore can't make the train meet it, whatever they turn
    out to be.
  - A grade from within those limits, as in "the rest needs ≥ 58.4".
  - "a fix is a long shot", if no grade within them is enough.
- The advised grade is the least iron, or the most impurity, that's enough whatever the loads to come
  weigh. It supposes that every wagon that's counted is filled, and that a load aboard with no result is
  in the middle of its range. A load that misses the grade may still do.
- While a result is out, the advice can give the pit's worst grade, such as "≤ 12.0", or call a fix a
  long shot, where the result would make it sure.

### Rushes and tries
- A rush gives its result at once, and takes no time. The load has to be without a result, and be one of
  the four trucks in view, on the train or on a pile, even buried.
- At the rush question, Enter rushes the number that's typed, Backspace corrects, Esc cancels and `q`
  works as ever. Every other key is ignored, even `?`. Enter alone means the next truck, so after the
  last truck it's refused, since there's no such load.
- A refused rush costs nothing, and has one reason. With none left, `r` still asks, says that there are
  none, and refuses every answer for that. Otherwise a load that has its result is refused for that,
  wherever it is.
- The lab's list is in the order that results came. A rushed load isn't listed again at its usual turn.
- A try's gain is what the train would pay with that load, less what it would pay as it stands, less any
  loader's fee. Its range takes the loads aboard to be the same ore with the new load as without it, so
  it's usually much narrower than the gap between the two ranges of pay.
- A try's answer stays until the next move, try or rush, even when the train is due, and through the
  rules screen and a canceled rush. A refusal replaces it, and switching the ground clears it.

### The keys and the terminal
- Space goes from the last page of the rules to the first.
- `m` works on any page of the rules, and is offered only while it works. A rush that's refused or
  canceled doesn't stop it. `n` and `r` on the report keep the kind of shift.
- Nothing is saved. `q` quits at once before the first truck or rush, and on the report. Ctrl-C never
  asks.
- Capitals do nothing, apart from `T`, `A`, `S`, `D` and `R` in the control room. So `R` doesn't replay
  a shift from its report.
- Alt and a key counts as Esc and then that key, so it makes the move or the try. At the rush question,
  it cancels the question first.
- A terminal that's too small takes no moves until it's made larger.
