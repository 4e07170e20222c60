 WHERE THIS TRUCK DUMPS                                     Shift 7   Earned $0

─ The advice ───────────────────────────────────────────────────────────────────
  Beside the gauges, the advice says what the rest of the train needs. It
  counts the empty wagons that the trucks and the layers can still fill.

  In either ground, a load has 47.0 to 71.0% iron and 1.0 to 12.0% impurity.
  The advice goes by those limits, and by nothing else about loads to come.

    any ore will do         even with the worst ore, the train meets its limit
    the rest can't fix it   even with the best ore, the train misses its limit
    the rest needs ≥ or ≤   the least iron, or most impurity, that's enough
    a fix is a long shot    no grade within the pit's limits is enough
  The first two are certain, whatever the loads aboard turn out to be.

─ The advised grade ────────────────────────────────────────────────────────────
  It's enough whatever the loads to come weigh, from 80 to 120 tons each. It
  supposes that every wagon that's counted is filled, and that a load aboard
  with no result is in the middle of its range. Once every result aboard is
  in, filling those wagons with loads that meet the grade meets that limit.

  A load that misses the grade may still do, as a try will show.

Enter go to the control room  Space first page  m mixed ground  q quit
