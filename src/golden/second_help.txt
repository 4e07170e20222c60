 WHERE THIS TRUCK DUMPS                                     Shift 7   Earned $0

─ Mixed ground ─────────────────────────────────────────────────────────────────
  A mixed shift is dug along the edge of the ore. Every third truck shows
  52–70% iron and 1–9% impurity, and is equally likely to be anywhere in
  those ranges. All else is as in the ordinary shift with the same number.

    m       switch between ordinary and mixed, before the first truck















Enter go to the control room  Space first page  m mixed ground  q quit
