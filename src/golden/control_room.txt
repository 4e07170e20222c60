 WHERE THIS TRUCK DUMPS                                Shift 7   Earned $33,542
─ Trucks · 3 more before the train leaves ─────────────── ─ Lab results ────────
next ▶  ▗█#22 102t  ▗█#23 103t  ▗█#24 104t                #17 68.6   4.5 train
        ▝O▀▀▀▀▀OO▘  ▝O▀▀▀▀▀OO▘  ▝O▀▀▀▀▀OO▘                #16 68.1   4.5 pile 3
iron       71–74       71–74       71–74                  #15 67.6   4.5 pile 2
impurity   4–7         4–7         4–7                    #14 67.1   4.5 train
─ Train 2 of 2 · Premium ──────────────────────────────── ─ 6 rushes left ──────
 ▄█▄▄██▌ #14  94t #17  97t #21 101t ▌      ▐ ▌      ▐ ▌      ▐ ▌      ▐ ▌      ▐
◢O▀OO▀O▘╴▀o▀▀▀▀o▀╴▀o▀▀▀▀o▀╴▀o▀▀▀▀o▀╴▀o▀▀▀▀o▀╴▀o▀▀▀▀o▀╴▀o▀▀▀▀o▀╴▀o▀▀▀▀o▀╴▀o▀▀▀▀o▀
          67.1     68.6     70–73
          4.5      4.5      4–7
Iron      ≥ 64.0   68.6–69.6  ············│···········▶  the rest needs ≥ 61.6
Impurity  ≤ 4.0    4.4–5.4    ·····■■■■■■·│············  the rest needs ≤ 3.3
Pays      $140/t   $29,784–$35,624 for 292 t as it stands
─ Pile 1 ────────── ─ Pile 2 ────────── ─ Pile 3 ────────── ─ Later trains ─────
········            ········            ········             This is the last.
········            ········            ········
········            #19  99t 69–72  4–7 ········
········            #15  95t 67.6   4.5 ········
#18  98t 69–72  4–7 #13  93t 66.6   4.5 #16  96t 68.1   4.5
a train  z dump     s train  x dump     d train  c dump
Tons tipped 1,911 = train 292 + piles 481 + dump 800 + shipped 338
#21 → train
t train  1 2 3 stockpile  w dump  Enter send train  r rush  ? help  q quit
