# Notes

## Open questions about the spec
SPEC.md is a short brief. These are the readings that were chosen.
- **Is there a clock?** No. The game waits for each key, and time is counted in trucks.
- **How many impurities?** One figure stands for all of them.
- **Can part of a layer be reclaimed?** No. A load stays whole, as one layer or one wagon.

## Rules that must always hold
1. **Nothing is lost or made up.** Every load that was tipped is in exactly one place: a train, a
   stockpile or the dump. The tons of ore and of iron add up.
2. **A stockpile gives back its newest layer first.**
3. **A load never changes.** Its true quality is fixed when it's dug, wherever it goes.
4. **The screen never lies.** The truth is within the range shown, for a load and for a train.
5. **The lab is late, but exact.** A load's true quality is hidden until its result is due.
6. **A train pays for what's really in it,** once, and better ore never pays less.
7. **I'm never stuck.** There's a move until the shift is over, and a refused one changes nothing.
