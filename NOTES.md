# Notes

## Rules that must always hold, in either ground
1. **Nothing is lost or made up.** Every load that was tipped is in exactly one place: a train, a
   stockpile or the dump. The tons of ore and of iron add up. A move shifts no load but its own.
2. **A stockpile gives back its newest layer first.**
3. **A load never changes.** Its true quality is fixed when it's dug, wherever it goes. It's never
   outside the pit's limits, which are 47.0 to 71.0 iron and 1.0 to 12.0 impurity.
4. **The screen never lies.** The truth is within the range shown, for a load and for a train. Each
   figure and key stands by the load or the pile that it belongs to.
5. **The lab is late, but exact.** A load's true quality is hidden until its result is due or I've
   rushed it, and neither the advice nor a try gives it away.
6. **A train pays for what's really in it,** once, and better ore never pays less.
7. **I'm never stuck.** There's a move until the shift is over, and a refused one changes nothing.
8. **A stray `q` loses nothing.** From the first truck or rush until the report is shown, it never
   ends the game without asking.
9. **A rush buys the truth about one load, and does nothing else.** It tells nothing about any other,
   and every other result comes just when it would have. Neither a rush nor asking for one moves or
   changes ore or sends a train, whether Caps Lock is on or off. I pay $500 for each, never twice for
   one load, and never for more than six in a shift.
10. **A try changes nothing, and never misleads me.** No ore moves, no time passes, nothing is charged,
    and the shift doesn't begin. It's refused just when its move would be, in the same words. If I make
    that move and the train leaves with nothing more, the receipt and my earnings match its figures, or
    lie within its ranges.
11. **I can rely on the advice.** It says that a train can't be fixed, or that any ore will do, only
    when that's certain, whatever moves follow. No moves can put more loads on a train than it counts.
    Once every result aboard is in, if I fill every wagon that's counted with loads that each meet the
    advised grade, the train meets that limit, whatever they weigh.

## Other rules that a player would notice
### The ore
- One figure stands for all impurities.
- A load's weight is shown exactly. It stays whole, as one layer or one wagon.
- Ore comes in runs of four trucks from one face of the pit, and every 24 trucks visit all six faces.
- A load can't be taken off the train or the dump, or moved from one pile to another.

### Trains and earnings
- There's no clock. The game waits for each key, and time is counted in trucks.
- Every shift has the same six contracts. Bulk is first, and the seed shuffles the rest.
- When a train is due, the trucks wait and the loader still works. A train can't leave early, but it
  can leave partly filled or empty.
- A blend's iron is rounded down to a tenth of a percent, and its impurity up.
- A receipt shows its train's true blend at once, so a train of one load tells its quality before the
  lab does. That load has left by then.
- Ore that's left on a pile at the end earns nothing. Earnings can be negative.
- The iron in each place is totaled only in the final report, since it would give results away. The
  report has the lab's bill even if it's $0.
- The ranks begin at $300,000, $380,000, $450,000 and $500,000.

### The advice
- While a result is out, the advice can give the pit's worst grade, such as "≤ 12.0", or call a fix a
  long shot, where the result would make it sure.

### Rushes and tries
- The rush question takes digits, Backspace, Enter, Esc and `q`, and ignores every other key, even `?`.
  Enter alone after the last truck is refused, since there's no such load.
- A rush is refused for one reason. Having none left comes first. Otherwise a load that has its result
  is refused for that, wherever it is.
- The lab's list is in the order that results came. A rushed load isn't listed again at its usual turn.
- A try's answer stays through the rules screen and a canceled rush. A refusal replaces it, and
  switching the ground clears it.
- A try's range of gains takes the loads aboard to be the same ore with the new load as without it. So
  it's usually much narrower than the gap between the two ranges of pay.

### The keys and the terminal
- Space goes from the last page of the rules to the first.
- `m` works on any page of the rules, and is offered only while it works. A rush that's refused or
  canceled doesn't stop it. `n` and `r` on the report keep the kind of shift.
- Nothing is saved, and Ctrl-C quits without asking.
- Capitals do nothing, apart from `T`, `A`, `S`, `D` and `R` in the control room. So `R` doesn't replay
  a shift from its report.
- Alt and a key counts as Esc and then that key, so it makes the move or the try. At the rush question,
  it cancels the question first.
- A terminal that's too small takes no moves until it's made larger.
