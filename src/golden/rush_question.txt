 WHERE THIS TRUCK DUMPS                                Shift 7   Earned -$1,000
─ Trucks · 10 more before the train leaves ────────────── ─ Lab results ────────
next ▶  ▗█#3   83t  ▗█#4   84t  ▗█#5   85t  ▗█#6   86t    #1  60.6   4.5 pile 1
        ▝O▀▀▀▀▀OO▘  ▝O▀▀▀▀▀OO▘  ▝O▀▀▀▀▀OO▘  ▝O▀▀▀▀▀OO▘    #3  61.6   4.5 in line
iron       61.6        62–65       62–65       63–66
impurity   4.5         4–7         4–7         4–7
─ Train 1 of 2 · Standard ─────────────────────────────── ─ 4 rushes left ──────
 ▄█▄▄██▌ #2   82t ▌      ▐ ▌      ▐ ▌      ▐ ▌      ▐ ▌      ▐ ▌      ▐ ▌      ▐
◢O▀OO▀O▘╴▀o▀▀▀▀o▀╴▀o▀▀▀▀o▀╴▀o▀▀▀▀o▀╴▀o▀▀▀▀o▀╴▀o▀▀▀▀o▀╴▀o▀▀▀▀o▀╴▀o▀▀▀▀o▀╴▀o▀▀▀▀o▀
          61–64
          4–7
Iron      ≥ 62.0   61–64      ·······■■■■■│■■■■■■■■■■■·  the rest needs ≥ 62.0
Impurity  ≤ 5.0    4–7        ··■■■■■■■■■■│■■■■■■······  the rest needs ≤ 4.9
Pays      $100/t   $2,460–$8,200 for 82 t as it stands
─ Pile 1 ────────── ─ Pile 2 ────────── ─ Pile 3 ────────── ─ Later trains ─────
········            ········            ········             2 ≥64.0 ≤4.0 $140/t
········            ········            ········
········            ········            ········
········            ········            ········
#1   81t 60.6   4.5 ········            ········
a train  z dump     s train  x dump     d train  c dump
Tons tipped 163 = train 82 + piles 81 + dump 0 + shipped 0
Rush which load? _                                           It costs $500.
0–9 its number  Enter the next truck  Backspace correct  Esc cancel  q quit
