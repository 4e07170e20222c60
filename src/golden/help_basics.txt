 WHERE THIS TRUCK DUMPS                                     Shift 7   Earned $0

  You run the control room of an iron mine. Send each truck to the train, a
  stockpile or the waste dump, and earn all you can before the shift ends.

  A train has 8 wagons, and is due to leave every 12 trucks. It pays full price
  if its true blend has enough iron and little enough impurity. If not, it
  loses $10 a ton, and $2 more for each 0.1% that it misses by.

  A truck shows only a range, such as 58–63% iron. The truth is always in that
  range, and the lab reports it 4 trucks later, unless you pay to rush it.

  A stockpile holds 5 layers and gives back the newest first, for $3 a ton.
  Save rich ore for the fussy trains, and leave a wagon free to fix the blend.

    t       tip the next truck into the train
    1 2 3   tip it onto a stockpile
    w       tip it on the waste dump
    a s d   load the top layer of pile 1, 2 or 3 into the train
    z x c   take that layer to the dump, to reach what's under it
    Enter   send the train, once it's due

  Green meets this train's contract, yellow might, and red doesn't.
Enter go to the control room  Space more rules  m mixed ground  q quit
