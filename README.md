# Where This Truck Dumps

This is an ore blending game for the terminal. You run the control room of an iron mine, and send each
of 72 trucks to a train, a stockpile or the waste dump. A truck shows only a rough range for its iron
and its impurity. The lab reports the truth four trucks later, when the load may already be buried, and
each of six trains pays for what's really in it.

You might enjoy it if you like solitaire, or puzzles in which you have to act before you know
everything. There's no clock, and you don't need to know anything about mining.

## Play a first train
You need Stet, and a terminal of at least 80 by 24. Build the game, and start shift 7:

    stet build
    tmp/main --seed 7

1. The rules appear first. Press Enter to go to the control room. Train 1 pays $80 a ton for a blend
   with at least 60.5% iron and at most 6.5% impurity.
2. Type `tt1`. That tips two trucks into the train, and saves the third on pile 1.
3. Type a capital `T` to try the next truck on the train. Nothing moves, and the answer is in ranges,
   since the lab hasn't reported yet:

       With #4: iron 60.3–64.3, impurity 2.7–5.3. Gains $3,278–$7,520.

4. Type `wttt2wwww`. That dumps a truck, loads three, saves one on pile 2 and dumps four more. Twelve
   trucks have now tipped, so the train is due, but you can still top it up from the piles.
5. Type `A` to try the top of pile 1, and then `S` to try pile 2. Their results are in, so both answers
   are exact:

       With #3: iron 64.4, impurity 5.8. Gains $7,623.
       With #8: iron 65.3, impurity 6.8. Loses $2,298.

6. Type `a` to load #3, and press Enter to send the train. After the loader's fee you've earned $47,783,
   and the receipt says:

       On spec, so it earns the full price.
       601 t × $80 = $48,080

Press Enter to go on to train 2. Leave out `--seed` for a random shift. Add `--mixed` for mixed ground,
where every third truck could hold almost anything.

## The keys
| Key | What it does |
|-|-|
| `t` | tips the next truck into the train, which has eight wagons |
| `1` `2` `3` | tips it onto a stockpile, which holds five layers |
| `w` | tips it on the waste dump |
| `a` `s` `d` | loads the top layer of pile 1, 2 or 3 into the train, for $3 a ton |
| `z` `x` `c` | takes that layer to the dump, for the same fee |
| `T` `A` `S` `D` | tries the move that the small letter would make, free and as often as you like |
| Enter | sends the train, which is due every 12 trucks |
| `r` or `R` | asks for a load's number, and rushes its result for $500, up to six times a shift |
| `?` | shows the rules, from the control room, and Space turns their three pages |
| `m` | switches between ordinary and mixed ground, on the rules screen, until the first truck or rush |
| `q` | quits, but asks first if you're in the middle of a shift |

A train that misses its contract loses $10 a ton, and $2 more for each 0.1% that it misses by, down to
nothing. Spare iron earns nothing, so save rich ore for the fussy trains. The advice beside the gauges
says what the rest of the train needs. [NOTES.md](NOTES.md) has the fine print.

## What's proved, and what's only tested
What's proved holds for any seed, either ground and any moves, including rushes.

**No ore is lost or changed.** It's proved that every load that was tipped is in exactly one place,
unchanged since it was dug, and that the tons of ore and of iron add up. A load goes where it's sent
and moves no other, and a stockpile gives back its newest layer. Every load is within the pit's
limits, which are 47 to 71% iron and 1 to 12% impurity. It's only tested that ore comes in runs, that
the truth is equally likely to be anywhere in a range, and that mixed ground changes only every third
load.

**The ranges hold the truth, and give nothing away.** It's proved that a load's quality, a train's
blend and its pay are within their ranges, which become exact once the results are in. A result that's
neither due nor rushed has no effect on them, on the advice or on the sum for what one more load would
gain. A rush reveals its own load and no other, moves no ore and delays no result. It's only tested
that the screens and the tries use those figures, and so keep the secrets. A receipt and the earnings
do reflect a departed train's true blend.

**The money is right.** It's proved that each shipped load is paid for once, that a train earns its
full price just when its true contents meet its contract, and that a better blend never earns less a
ton. Earnings change only by a train's pay, the loader's fee on the tons that it lifts, and $500 for
each rush. No load is rushed twice, nor more than six in a shift. You get the highest rank that you've
reached. The prices, penalties, fee and ranks themselves are only tested.

**The advice can be relied on.** It's proved that "any ore will do" and "the rest can't fix it" come
true whatever you then do, and that the count of wagons that can still be filled is exact. Once every
result aboard is in, filling all those wagons with loads that meet the advised grade meets that limit,
whatever they weigh. A grade is always within the pit's limits, and a train that isn't written off
could still meet that limit with the heaviest loads of the pit's best ore, if the loads aboard turn
out well. It's only tested that the screen uses that count, that a grade asks for no more than it has
to and takes an unreported load at the middle of its range, and that "any ore will do" and "a fix is a
long shot" appear whenever they should.

**A try doesn't mislead.** It's proved that a try changes only the status line, and is refused just
when its move would be. If you make that move and the train leaves with nothing more, the blend and
your gain are within its ranges, which are exact once that load and those aboard have their results.
Until then, the width of the range of gains is only tested. It allows for grades between the tenths,
which no load has. So an end can be beyond what any ore would give, occasionally by more than $1,000,
and it can show a small loss that can't happen.

**You're never stuck.** It's proved that there's always a move until the shift is over, that each
brings the end nearer, and that making one never panics. A move is refused just when the rules forbid
it, for a true reason, and then the shift is unchanged. The status line is given the right load or
reason, and each train opens a receipt. Switching the ground does nothing once the shift has begun.
When `q` asks first is only tested.

**The keys and all drawing are only tested.** That includes the rush question, the options and the
order of the lab's list. Whole shifts are typed in, and the figures and colors on the screen are
compared with a separate model. A picture of each screen pins its words, a script plays a shift in the
built program, and three automatic players, none of which rushes, check that using the stockpiles
pays.

Apart from the lab's bill and the pit's limits, the proofs use the program's own constants. So the lab's
delay, the timetable, the trucks in view and the room in a train or a pile are only tested. Nor do the
proofs rule out a panic in digging a shift, in working out a blend, a forecast, the advice, a pay or a
try, or in drawing. Sums and indexes there are checked as the game runs, and a panic during play undoes
just that key.
