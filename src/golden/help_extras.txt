 WHERE THIS TRUCK DUMPS                                     Shift 7   Earned $0

─ Rushing a sample ─────────────────────────────────────────────────────────────
  For $500, the lab gives you one load's exact figures at once. No truck
  moves meanwhile. You get 6 rushes a shift, in either kind of ground.

  You can rush a load that has no result yet, if it's one of the 4 trucks in
  view, on the train or on a pile, even buried. A refusal costs nothing.
    r       in the control room, ask which load, so you can type its number
    Enter   rush that load, or the next truck if you typed nothing
    Esc     cancel

─ Mixed ground ─────────────────────────────────────────────────────────────────
  A mixed shift is dug along the edge of the ore. Every third truck shows
  52–70% iron and 1–9% impurity, and is equally likely to be anywhere in
  those ranges. All else is as in the ordinary shift with the same number.
    m       switch between ordinary and mixed, until your first tip or rush

─ Trying a load ────────────────────────────────────────────────────────────────
  A try is free, and moves nothing. It gives the train's blend with that load,
  and what you'd gain or lose after any fee, as ranges until results are in.
    T A S D in the control room, try the move that t, a, s or d would make

Enter go to the control room  Space more rules  m mixed ground  q quit
