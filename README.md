# River Gauging Cableway

Forecasters measure a river's flow from a cable that's strung between its banks. A trolley runs
along the cable, and a winch lowers a current meter into the water on a weighted line. This program
is a TCP server that plays that machine above a made-up river, so that field software can be tested
in a flood without waiting for one.

These are the words that it uses:
- A **sounding** measures the water's depth and speed at one place. The current drags the line
  downstream, so the machine corrects the depth for that.
- A **strip** is the part of the river's width that one sounding stands for. Its flow is its width
  times that depth and speed, and its **share** is its percentage of the whole flow.
- A **crossing** takes soundings from bank to bank, and adds more where a strip's share is too
  large.
- A **gauging** is the result of a crossing. Its **total** gives the sum of the strips' flows. It's
  marked **doubtful** if the river rose or fell too much meanwhile, or a share is still too large.
  The server keeps its gaugings in a **book**.
- A **rating** tells the river's flow from its level alone. It's made from the gaugings in the book.
- An **order** is a command that puts the machine to work: `SOUND`, `CROSS` or `RESUME`.

## Running a crossing
Build the server and start it:

    stet build
    tmp/main --listen 127.0.0.1:9000

Leave it running, and paste this into bash in another terminal. It orders a crossing of just two
soundings, with no limit on a strip's share, and reads the five lines of the reply.

    exec 3<>/dev/tcp/127.0.0.1/9000
    echo 'CROSS first=2 share=100' >&3
    head -n 5 <&3

After about four seconds, you have the two soundings, their strips and the total. Only `start` and
`end` will differ, since they count from when the server started.

    SOUNDING position=15.000 depth=2.442 speed=1.280 level=5.000 line=9.443 angle=1.071
    SOUNDING position=45.000 depth=2.873 speed=1.426 level=5.000 line=9.876 angle=1.564
    STRIP from=0.000 to=30.000 position=15.000 depth=2.442 speed=1.280 flow=93.773 share=43.278
    STRIP from=30.000 to=60.000 position=45.000 depth=2.873 speed=1.426 flow=122.907 share=56.723
    OK flow=216.680 strips=2 number=1 start=193 end=425 mean-level=5.000 first-level=5.000 last-level=5.000 rise=0.000 fall=0.000 verdict=good

So this gauging found a flow of 216.680 m³/s, with the river's level at 5 m. A plain `CROSS` takes
20 soundings or more, and comes closer to the true 226.263.

The server has three more options. `--seed N` picks the riverbed, `--width N` is 10 to 1000 m (60 by
default), and `--pace N` is how many simulated seconds pass in a real one, from 1 to 3600 (60 by
default). Nothing is saved. There is no sign-in, so listen only where every caller may stop the
machine or flood the river.

## The protocol
A command is one line, and its reply ends with a line that starts with `OK` or `ERR`. Units are m,
m/s, m³/s, degrees and percent, with up to three decimal places, and whole simulated seconds.
Positions are from the left bank. Levels are from the lowest point of the bed: the river starts at
5 m, and the cable is at 12 m.

| Command | What it does |
|-|-|
| `SOUND position` | Measures one place. `depth` is corrected for drag, `line` and `angle` are the raw readings at the bed, and `speed` is the average from surface to bed. |
| `CROSS [option=value …]` | Sends a `SOUNDING` line as each is taken, then the `STRIP` lines from left to right, then the total. |
| `STOP` | Ends the order that's under way, if any. Its caller gets `ERR stopped`, for it and for each order that's waiting behind it. A crossing is kept, to be resumed. |
| `RESUME` | Carries on with the crossing that's kept, or answers `ERR nothing-stopped`. Sends a `SOUNDING` line for each one taken from then on, then the `STRIP` lines and the total of the whole crossing. |
| `STATUS` | Gives `time`, `machine` (`idle` or `busy`), `width`, `level`, `position`, `line`, `angle` and `meter` (`dry` or `wet`). |
| `RIVER level seconds` | Moves the water steadily to a level from 4 to 10 m, over 0 to 604800 seconds. `RIVER 9 3600` is a flood. |
| `TRUTH` | Gives the `level` and the real `flow` right now, to check a gauging against. |
| `GAUGINGS` | Sends a line for each gauging in the book, oldest first: `GAUGING used=yes` or `GAUGING used=no`, then all that followed `OK` in its total. It ends `OK gaugings=N used=N`. |
| `ACCEPT number` | Makes a gauging used. It answers `OK`, even if it already was, or `ERR no-gauging` if the book doesn't hold it. |
| `REJECT number` | Makes a gauging unused, and answers in the same way. |
| `RATING` | Sends `POINT level= flow= gaugings= doubtful=` for each point of the rating, lowest first. The last two count its gaugings, and the doubtful ones among them. It ends `OK points=N`. |
| `FLOW [level]` | Gives the `level`, `flow` and `verdict` by the rating, for a level from 4 to 10 m, or else for the river's level now. |

| Option of `CROSS` | Range | Default | Meaning |
|-|-|-|-|
| `first` | 1 to 500 | 20 | How many evenly spaced soundings it starts with |
| `extra` | 0 to 500 | 30 | How many more it may add |
| `share` | 1 to 100 | 10 | The largest percentage of the flow that one strip may carry |
| `rise` | 0 to 6 | 0.15 | The most that the river may rise during the crossing |
| `fall` | 0 to 6 | 0.15 | The most that the river may fall during the crossing |

The total's `number` counts finished crossings from 1. Its `start` and `end` are when its `CROSS` was
ordered and when it finished, by the clock of `STATUS`. Its `mean-level` is the level that its flow
belongs to: the average of its soundings' levels, each weighted by its strip's flow, or
`first-level` if there's no flow.

The total gives the river's greatest `rise` and `fall`, each from any level since the `CROSS` to any
later one. It ends with `verdict=good`, or with `verdict=doubtful doubts=…`, which names each limit
that was passed, in the order `rise,fall,share`. Reaching a limit exactly isn't doubtful.

There is one machine, and an order gets `ERR busy` while another is under way. A connection's
commands are answered one after another, so use a second connection to watch, stop or flood an
order. `ERR bad-argument` comes with the command's usage. When the server stops, the order that's
under way and any that are waiting behind it get `ERR shutdown`. The connection is closed after
`ERR unknown-command`, `ERR too-long` (over 256 bytes), `ERR full` (too many callers) and `ERR idle`.

A line that's empty, or only spaces and tabs, is skipped with no reply. If a caller closes its
sending side partway through any other line, that line gets `ERR unfinished-line`, after the earlier
replies. It isn't obeyed, since it may have been cut short.

### Stopping the machine
When a `STOP` ends a caller's order, every `SOUND`, `CROSS` and `RESUME` that's waiting behind it on
that connection gets `ERR stopped` in its turn, and does nothing. An order is waiting if its whole
line arrived before the `STOP`. Other waiting lines are answered as usual, and so is an order with a
bad argument. To go on, read those replies and then send an order. One that's sent sooner may be
refused too.

A connection can be held ready for a `STOP`, even if it has never spoken, since silence counts only
while the machine is idle. It gets `ERR idle` and is closed once it has been silent, and the machine
idle, for an unbroken real minute, or up to five seconds later.

### Resuming a crossing
A crossing, new or resumed, is stopped by a `STOP`, or once the server notices that its caller has
hung up. Either way it's kept until it's resumed, or the machine takes a new `CROSS`. Single
soundings may be ordered meanwhile. However they end, they leave it alone and are no part of it.

`RESUME` is an order like the others. Any caller may send it, and gets the reply. The crossing goes
on with the options of its `CROSS`. Its finished soundings stand, and one that was cut short is
taken afresh. It may be stopped and resumed any number of times.

The river is still watched while a crossing is stopped. So a rise or a fall in that time counts
toward its verdict, even if it has passed by the `RESUME`.

### The book
A crossing enters the book as it finishes, whether or not its caller reads the total. Single
soundings and unfinished crossings don't. All callers share the book, and can use it while the
machine is busy. Each reply shows it at one moment. A restart empties it.

A gauging is **used** if it counts toward the rating. A good one starts as used, and a doubtful one
as unused. `ACCEPT` and `REJECT` overrule that, but don't change its verdict. The book holds 1,000.
To make room for another, the oldest unused gauging goes, or the oldest of all if every one is used.

### The rating
The rating is a row of **points**, each a level and its flow. It's made of just the gaugings that
are used now.
1. Those with the same `mean-level` form a group. Groups are in order of level.
2. While a group's average flow, unrounded, is no more than that of the group just below it, the two
   join.
3. Each group gives a point: the average `mean-level` and average flow of all its gaugings.

At a point's level, `FLOW` gives that point's flow, and rests on it alone. Between neighboring
points, the flow is on the straight line between them as `RATING` shows them, and rests on both.
Below the lowest point, above the highest, or with no points, the answer is `ERR unrated`.

A flow's verdict is `good`, or `doubtful doubts=…` in the order `gauging,gap,scatter`. `gauging`
means that a point it rests on holds a doubtful gauging, `gap` that it rests on two points over 1 m
apart, and `scatter` that a point it rests on is scattered. A point is scattered if the flow of any
of its gaugings differs from the point's flow, as `RATING` shows it, by over 5% of the point's flow.

Mean levels, points and these flows are rounded to the nearest thousandth, with halves going up.

## Limits
- `good` says that the order's limits were kept, and not that the flow is right. A share is of the
  flow that was measured, and a strip isn't split or doubted just for being wide. So too small a
  `first` can miss a whole channel.
- In a fast flood, a flow is well off even at its `mean-level`. On the default river, a plain
  `CROSS` is about 6% low during `RIVER 9 3600` from 5 m, and about 22% low during `RIVER 10 2000`
  from 4 m.
- A single sounding has no verdict. Its `depth` and `level` are from when the weight touched the
  bed, and its `speed` is from afterward, even if the river has moved in between.
- The banks are upright and the bed never dries, so the river has the same width at every level.
- `scatter` only compares the gaugings in one point, so a rough gauging that makes a point alone
  isn't noticed. One that is noticed is still averaged with the others until it's rejected.
- A full book can drop its only flood gauging, even to make room for an unused one. The rating then
  no longer reaches that level.
- A full server closes no connection to make room, since it may be held ready for a `STOP`. So
  silent connections can keep new callers out until the machine has been idle for a minute.
- If over 64 KB is waiting behind a stopped order, the server can't tell where it ends. So every
  later order on that connection gets `ERR stopped`, and its caller has to connect again.
- Closing the sending side cancels nothing. A `STOP` ends whichever order is under way when its turn
  comes, even if its sender has left. So send `STOP` on a connection that has no order waiting.

## What's proved
`stet prove` shows that SPEC.md's three rules hold, whatever the callers and the river do:
1. **The strips cover the river's width exactly,** with no gap or overlap.
2. **The trolley never travels with the meter underwater.** In any second in which it moves, the
   meter is above the water from start to end.
3. **A crossing is doubtful exactly when it passes one of its limits** on a rise, a fall or a share.
   Every level since its `CROSS` counts, including those while it was stopped.

It also proves these:
- **Soundings.** A depth comes from a reading with the weight on the bed, and is never more than the
  line would show if it hung straight. A speed is the average of a full set of readings at that
  place, with the meter at the right depths.
- **Crossings.** There is one strip for each sounding that was reported, each strip has the right
  flow, and the total is their sum. A crossing takes its `first` soundings, and adds at most `extra`
  more, only where a share is too large.
- **Orders.** The machine refuses an order only for the reasons above, and never lets one displace
  another. An order's results are queued for its caller alone. The trolley moves only toward the
  place that's being sounded.
- **Stops.** A crossing that's cut short is kept with all its finished soundings, until the machine
  takes a `CROSS` or a `RESUME`. `RESUME` carries on with that very crossing, and none can finish
  twice.
- **The book.** It gains each finished crossing's total, under a new number. A gauging leaves only a
  full book, by the rule above. `ACCEPT` and `REJECT` change only whether one gauging is used.
- **The rating.** Its points, flows and doubts follow the rules above, from just the used gaugings.
  A higher level never has less flow, and every gauging behind a good flow is within 5% of its
  point's flow.
- **Crashes.** No simulated second can panic, and no index or whole-number arithmetic in this code
  can fail, until a 64-bit counter runs out. Running out of memory isn't covered.

`stet prove --list-claims` lists every claim.

## What's only tested
`stet test --scripts` tries the rest, on a simulated network and on the built server.
- **Accuracy.** The proofs take the instruments' readings as given, so they don't show that a
  measurement is close to the truth. In the tests:
  - A depth is never more than the real one, and at most 1 mm less, at every level and over every
    height of the bed.
  - In a steady river, a speed is within 1% of the real one, and a resumed crossing measures just
    what an unstopped one would. A plain `CROSS` is within 3% of the true flow on the beds of seeds
    1 to 20, though a few others are just outside that.
  - The bounds that stand in for `pow`, `cos` and the like, which the prover can't follow, change no
    reading.
- **The wire.** The proofs start once a command reaches the machine or the book. Tests show that
  each line is read rightly and gets there, and that its reply is worded rightly and sent, from the
  book and the level of that moment, with any doubts in their order.
- **Waiting orders.** Those behind a stopped order are found and refused, and later ones are taken.
- **Connections.** A silent one is closed only after its idle minute, a hang-up is noticed, a full
  server turns callers away, and a shutdown is prompt. A connection gives up its order only as it
  ends, or as the server stops.
- **Progress.** The clock keeps its pace, the water gets to where `RIVER` sent it, orders finish,
  and each extra sounding goes to the right place in its strip.

Two things are checked as the server runs: that the made-up bed is in range, before it listens, and
that an order's queue is still there when its caller reads it, where a failure would end just that
connection. A connection that's ended by a panic, or by its limit on memory or time, should give up
just its own order, but that's neither proved nor tested.
