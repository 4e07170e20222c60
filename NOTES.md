# Notes

## Open questions about the spec
None.

## Rules that must always hold
1. **Nothing is lost or made up.** Every load that was tipped is in exactly one place: a train, a
   stockpile or the dump. The tons of ore and of iron add up. A move shifts no load but its own.
2. **A stockpile gives back its newest layer first.**
3. **A load never changes.** Its true quality is fixed when it's dug, wherever it goes. It's never
   outside the pit's limits, which are 47.0 to 71.0 iron and 1.0 to 12.0 impurity.
4. **The screen never lies.** The truth is within the range shown, for a load and for a train. Each
   figure and key stands by the load or the pile that it belongs to. The advice says that a train can't
   be fixed, or that any ore will do, only when that's certain, whatever moves follow. No moves can put
   more loads on a train than the advice counts.
5. **The lab is late, but exact.** A load's true quality is hidden until its result is due or I've
   rushed it, and neither the advice nor a try gives it away.
6. **A train pays for what's really in it,** once, and better ore never pays less.
7. **I'm never stuck.** There's a move until the shift is over, and a refused one changes nothing.
8. **A stray `q` loses nothing.** From the first truck or rush until the report is shown, it never
   ends the game without asking.
9. **A rush tells the truth about the one load that I paid for,** and nothing about any other. It moves
   and changes no ore, and every other result comes just when it would have.
10. **I pay $500 for each sample that's rushed,** never twice for one load, and never for more than
    six in a shift.
11. **A try changes nothing.** No ore moves, no time passes, nothing is charged, and the shift doesn't
    begin. It's refused just when its move would be, in the same words.
12. **A try never misleads me.** If I make that move and the train leaves with nothing more, the receipt
    and my earnings bear it out: they match its figures, or lie within its ranges.
13. **Once every result aboard is in, the advised grade is safe.** If I fill every wagon that's counted
    with loads that each meet it, the train meets that limit, whatever they weigh.
14. **Asking for a rush never moves ore or sends a train,** whether Caps Lock is on or off.

All of these hold in mixed ground too.

## Other rules that a player would notice
- There's no clock. The game waits for each key, and time is counted in trucks.
- One figure stands for all impurities.
- A load stays whole, as one layer or one wagon.
- A receipt shows its train's true blend at once, so a train of one load tells its quality before the
  lab does. That load has left by then.
- When a train is due, the trucks wait and the loader still works. A train can't leave early, but it
  can leave partly filled or empty.
- A load can't be taken off the train or the dump, or moved from one pile to another.
- A load weighs 80 to 120 tons, and its weight is shown exactly.
- The truth is equally likely to be anywhere in a truck's range.
- Ore comes in runs of four trucks from one face of the pit, and every 24 trucks visit all six faces.
  In mixed ground, every third load is from the edge of the ore instead.
- A mixed shift has the weights, the contracts and the other 48 loads of its seed's ordinary shift.
- The rules have three pages, and Space goes from the last to the first.
- `m` works on any page of the rules, and is offered only while it works. A rush that's refused or
  canceled doesn't stop it. `n` and `r` on the report keep the kind of shift.
- The rush question takes digits, Backspace, Enter, Esc and `q`, and ignores every other key, even `?`.
  Enter alone after the last truck is refused, since there's no such load.
- A rush is refused for one reason. With none left, `r` still asks, and every answer is refused for
  that. Otherwise a load that has its result is refused for that, wherever it is.
- A try's answer stays through the rules screen and a canceled rush. A refusal replaces it, and
  switching the ground clears it.
- A try's range of gains takes the loads aboard to be the same ore with the new load as without it. So
  it's usually much narrower than the gap between the two ranges of pay.
- The lab's list is in the order that results came. A rushed load isn't listed again at its usual turn.
- The report has the lab's bill even if it's $0.
- Every shift has the same six contracts. Bulk is first, and the seed shuffles the rest.
- While a result is out, the advice can give the pit's worst grade, such as "≤ 12.0", or call a fix a
  long shot, where the result would make it sure.
- A blend's iron is rounded down to a tenth of a percent, and its impurity up.
- The iron in each place is totaled only in the final report, since it would give results away.
- Ore that's left on a pile at the end earns nothing. Earnings can be negative.
- The ranks begin at $300,000, $380,000, $450,000 and $500,000.
- Nothing is saved. `q` quits at once before the first truck or rush, and on the report. Ctrl-C never
  asks.
- With Caps Lock on, `t`, `a`, `s` and `d` only try their moves, `r` still asks for a rush in the
  control room, and other letters do nothing. So `R` doesn't replay a shift from its report.
- Alt and a key counts as Esc and then that key, so it makes the move or the try. At the rush question,
  it cancels the question first.
- A terminal that's too small takes no moves until it's made larger.
