# Where This Truck Dumps

An ore blending game for a terminal of at least 80 by 24. Send each of 72 trucks to the train, a
stockpile or the waste dump, knowing only a rough range for its iron and impurity. The lab reports
the truth four trucks later, when the load may already be buried. Six trains each pay for what's
really in them.

    stet build
    tmp/main              # a random shift
    tmp/main --seed 7     # the same shift each time

| Key | What it does |
|-|-|
| `t` | tips the next truck into the train |
| `1` `2` `3` | tips it onto a stockpile, which holds five layers |
| `w` | tips it on the waste dump |
| `a` `s` `d` | loads the top layer of pile 1, 2 or 3 into the train, for $3 a ton |
| `z` `x` `c` | takes that layer to the dump, for the same fee |
| Enter | sends the train, once it's due |
| `?`, `q` | shows the rules, quits |

A train has eight wagons, and is due every 12 trucks. It pays its contract's price if the blend has
enough iron and little enough impurity. If not, it loses $10 a ton, and $2 more for each 0.1% that it
misses by, down to nothing. Spare iron earns nothing, so save rich ore for the fussy trains.

## What's proved
These hold for any seed and any moves. The proofs don't rule out a panic.
- Every load that was tipped is in exactly one place, unchanged since it was dug, and the tons of ore
  and of iron add up. A load goes where it's sent.
- A stockpile gives back its top layer, and that's always its newest.
- A load's true quality is within the range that the lab gives for it. That range is the truck's
  estimate until the result is due, and exact from then on.
- A train's true blend, to a tenth of a percent, and its pay are within the ranges that are forecast.
- The loads that are paid for are just those that were shipped, each once. A train earns its full
  price just when its true contents meet its contract, and never more. A better blend never earns
  less a ton.
- There's always a move until the shift is over, and a refused move changes nothing.

## What's only tested
- The prices, penalties, fees and total earnings, the length of the lab's delay, and which moves are
  refused. Whole shifts of random moves are compared with a separate model.
- The keys and the screens: that they show the proved figures, and that no figure or color in the
  control room gives away a result early. A script plays a whole shift in the built program.
- The advice on what the rest of a train needs, which is only a guide.
- That skill pays. Of three automatic players, the one that uses the stockpiles earns far the most.
