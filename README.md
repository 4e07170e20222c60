# Where This Truck Dumps

An ore blending game for a terminal of at least 80 by 24. Send each of 72 trucks to the train, a
stockpile or the waste dump, knowing only a rough range for its iron and impurity. The lab reports
the truth four trucks later, when the load may already be buried. Six trains each pay for what's
really in them.

    stet build
    tmp/main              # a random shift
    tmp/main --seed 7     # the same shift each time
    tmp/main --mixed      # a shift in mixed ground

| Key | What it does |
|-|-|
| `t` | tips the next truck into the train |
| `1` `2` `3` | tips it onto a stockpile, which holds five layers |
| `w` | tips it on the waste dump |
| `a` `s` `d` | loads the top layer of pile 1, 2 or 3 into the train, for $3 a ton |
| `z` `x` `c` | takes that layer to the dump, for the same fee |
| `T` `A` `S` `D` | tries the move that the small letter would make, without making it |
| Enter | sends the train, once it's due |
| `r` or `R` | asks which load to rush through the lab, for $500 |
| `?` | shows the rules, from the control room, and Space turns their three pages |
| `m` | switches between ordinary and mixed ground, on the rules screen, until the first truck or rush |
| `q` | quits, but asks first from the first truck or rush until the report is shown |

A train has eight wagons, and is due every 12 trucks. It pays its contract's price if the blend has
enough iron and little enough impurity. If not, it loses $10 a ton, and $2 more for each 0.1% that it
misses by, down to nothing. Spare iron earns nothing, so save rich ore for the fussy trains.

The advice beside the gauges says what the rest of the train needs. It counts only the wagons that
can still be filled. That's the lesser of the empty wagons, and the trucks still to be tipped before
the train is due plus all the layers on the piles, buried or not. If that's none, there's no advice.

In either ground, a load has 47.0 to 71.0 iron and 1.0 to 12.0 impurity. The advice goes by those limits,
and by nothing else about loads to come. For iron and for impurity separately, it gives the first of
these that applies:
- "any ore will do", if even the worst such ore can't make the train miss that limit, whatever the loads
  aboard turn out to be.
- "the rest can't fix it", if even the best such ore can't make the train meet it, whatever they turn
  out to be.
- A grade from within those limits, as in "the rest needs ≥ 58.4".
- "a fix is a long shot", if no grade within them is enough.

The advised grade is the least iron, or the most impurity, that's enough whatever the loads to come
weigh, from 80 to 120 tons each. It doesn't go by the weights on show. It supposes that every wagon
that's counted is filled, though you may not want every layer, and that a load aboard with no result is
in the middle of its range. A load that misses the grade may still do, as a try will show.

In mixed ground, every third truck shows 52–70 iron and 1–9 impurity, and could be anywhere in those
ranges. The rest is as in that seed's ordinary shift.

A rush gives one load's result at once, and takes no time. You get six a shift, in either ground.
After `r`, type the load's number and press Enter, or press Enter alone for the next truck. Backspace
corrects, and Esc cancels. The load has to be without a result, and be one of the four trucks in view,
on the train or on a pile, even buried. A refusal costs nothing. With no rushes left, `r` still asks,
says that there are none, and refuses any answer.

A try says what one more load would do for the train:

    With #3: iron 64.4, impurity 5.8. Gains $7,623.

The gain is what the train would pay with that load, less what it would pay as it stands, less any
loader's fee. Tries are free and unlimited, and don't begin the shift. One is refused just when its move
would be. The answer stays until the next move, try or rush, even when the train is due. A try knows no
more than you do, so until that load and those aboard all have their results, it gives ranges:

    With #6: iron 61.7–65.9, impurity 4.8–7.5. Between -$3,150 and +$8,400.

## What's proved
These hold for any seed, either ground and any moves. A rush is one of the moves.
- Every load that was tipped is in exactly one place, unchanged since it was dug, and the tons of ore
  and of iron add up. At the end, what was shipped, stockpiled and dumped comes to what was dug.
- A load goes where it's sent, and every other load stays where it was, in the same order. Only a
  tip moves the line of trucks, and a train takes just its own loads away.
- A stockpile gives back its top layer, and that's always its newest.
- The loader charges its fee for each ton of the layer that it lifts, and for nothing else.
- Every load has 47.0 to 71.0 iron, and 1.0 to 12.0 impurity.
- A load's true quality is within the range that the lab gives for it. That range is the truck's
  estimate until the result is due or rushed, and exact from then on.
- A rush gives the exact truth about one load that had no result, and nothing about any other. It moves
  and changes no ore, and delays no other result.
- The lab's bill is $500 for each rush. No load is rushed twice, and no more than six in a shift.
- A try changes nothing but the status line. It's refused just when its move would be, for the same
  reason.
- A try names the load that its move would add. If you make that move and the train leaves with nothing
  more, the receipt's blend and your gain are within the try's ranges. Those are single figures once
  that load and the loads aboard have their results. Until then, the width of the gain's range is only
  tested.
- Switching the ground does nothing once a truck has tipped or a sample has been rushed.
- A train's true blend, to a tenth of a percent, and its pay are within the ranges that are forecast.
  Each range runs from the worst to the best ore that could be aboard, so it's a single figure once
  every result is in.
- A result that's neither due nor rushed has no effect on a load's range, a train's forecast or the
  advice. The same is proved of the lab's sum for what one more load would gain, but it's only tested
  that a try uses that sum.
- The count of wagons that can still be filled is exact. No moves put more loads on the train, and
  there are moves that put that many on.
- When the advice for that count says that the rest can't fix a train's iron or impurity, or that any
  ore will do, it's right, whatever moves are then made.
- Unless the advice says that the rest can't fix a limit, the heaviest loads of the pit's best ore could
  still meet it, if the loads aboard turn out well. An advised grade is always within the pit's limits.
- Once every result aboard is in, an advised grade is safe. If every wagon that's counted gets a load
  that meets it, the train meets that limit, whatever those loads weigh.
- The loads that are paid for are just those that were shipped, each once. A train earns its full
  price just when its true contents meet its contract, and never more. A better blend never earns
  less a ton.
- Earnings start at nothing, and change only by a train's pay, the loader's charge or the lab's. Any
  sum earns the highest rank whose threshold it meets.
- A move is refused just when the rules forbid it, for a reason that's true, and then the shift is
  unchanged. There's always a move until the shift is over, and each one brings the end nearer.
- Making a move never panics. It gives the status line the right load, or the real reason for a
  refusal. Each train that leaves opens a receipt.

The proofs stop short of the keys and of all drawing. Apart from the lab's bill and the pit's limits,
they use the program's own constants, so they don't say that the loader's fee is $3, the delay four
trucks or the view four trucks long. Nor do they rule out a panic in digging a shift, in working out a
blend, a forecast, the advice, a pay or a try, or in drawing. Sums and indexes there are checked as the
game runs, and a panic during play undoes just that key.

## What's only tested
- The figures: the prices, the penalties, the fee, the lab's delay, the timetable and the room in a
  train or a pile. Whole shifts of random moves are compared with a separate model. Each rank is
  tested on both sides of its first dollar.
- The keys and the screens. Whole shifts are typed in, and the loads, ranges, gauges, sums and their
  colors are read back from the cells and compared with that model: in the control room after every
  key, on every receipt, and in the report. One picture of each screen pins its words, and examples
  cover the status line. A script plays a whole shift in the built program.
- The rush question: that the number that's typed is the one that's rushed, and that no key moves ore
  while it's open. `r` and `R` are both tried at random points in shifts. The order of the lab's list is
  compared with the model's.
- That each capital tries its own letter's move, and that the status line shows the answer. One of the
  four is tried before every move of whole shifts, and compared with the model.
- The width of a try's range of gains. It allows for grades between the tenths, which no load has. So
  an end can be beyond what any ore would give, occasionally by more than $1,000, and it can show a small
  loss that can't happen.
- When `q` asks first. It's tried after every key of whole shifts.
- That the screens and the tries ask the lab, and so give no result away early. A receipt and the
  earnings do reflect a departed train's true blend.
- That the screen's advice counts the wagons that can still be filled, and is blank if there are none.
- That the advised grade asks for no more than it has to, and takes a load with no result to be in the
  middle of its range. If no grade would be enough, a fix is called a long shot, unless it's sure to fail.
  "Any ore will do" is said whenever it's certain.
- The pit's runs of ore, and that the truth is equally likely to be anywhere in a range.
- That a mixed shift differs from the ordinary one only in every third load's ore, and that `--mixed`,
  `m`, `n` and `r` give the right kind of shift.
- That skill pays. Of three automatic players, the one that uses the stockpiles earns far the most, in
  either ground. None of them rushes.
