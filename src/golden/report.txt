 WHERE THIS TRUCK DUMPS                                Shift 7   Earned $44,822
─ The shift is over ────────────────────────────────────────────────────────────
  Train                Tons    Iron (need)    Impurity (max)            Paid
  1 Standard            338    62.3 (62.0)         4.5 (5.0)         $33,800
  2 Premium              94    67.1 (64.0)         4.5 (4.0)         $11,280
  Loader's bill                                                        -$258
  Lab's bill                                                              $0
  Earned                                                             $44,822





─ Where it all went ────────────────────────────────────────────────────────────
                       Tons       Iron, kg      Impurity, kg
  Shipped               432        273,842            19,440
  Left on the piles     188        126,158             8,460
  Dumped              1,600      1,076,856            72,000
  Dug                 2,220      1,476,856            99,900

  ★☆☆☆☆  Greenhorn
  Earn $300,000 to make Truck spotter.

n new shift  r replay this one  q quit
