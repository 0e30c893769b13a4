# River Gauging Cableway

A TCP server that plays the trolley, winch and current meter of a cableway above a made-up river,
so that field software can be tested in a flood. Callers order one sounding or a full crossing. The
machine corrects for the current dragging its line, adds soundings where one strip carries too much
of the water, and returns the total flow, strip by strip. It keeps those gaugings in a book, and
rates the river from them, so that a caller can tell its flow from its level alone.

## Running it

    stet build
    tmp/main --listen 127.0.0.1:9000

`--seed N` picks the riverbed, `--width N` is 10 to 1000 m (60 by default), and `--pace N` is how
many simulated seconds pass in a real one, from 1 to 3600 (60 by default). Nothing is saved. There
is no sign-in, so listen only where every caller may stop the machine or flood the river.

Then, in bash:

    exec 3<>/dev/tcp/127.0.0.1/9000
    echo 'SOUND 27.5' >&3; head -n 1 <&3
    echo 'CROSS first=2 share=100' >&3; head -n 5 <&3

prints, over a few seconds, and with its own `start` and `end`:

    OK position=27.500 depth=2.901 speed=1.436 level=5.000 line=9.904 angle=1.600
    SOUNDING position=15.000 depth=2.442 speed=1.280 level=5.000 line=9.443 angle=1.071
    SOUNDING position=45.000 depth=2.873 speed=1.426 level=5.000 line=9.876 angle=1.564
    STRIP from=0.000 to=30.000 position=15.000 depth=2.442 speed=1.280 flow=93.773 share=43.278
    STRIP from=30.000 to=60.000 position=45.000 depth=2.873 speed=1.426 flow=122.907 share=56.723
    OK flow=216.680 strips=2 number=1 start=193 end=425 mean-level=5.000 first-level=5.000 last-level=5.000 rise=0.000 fall=0.000 verdict=good

## The protocol
A command is one line, and its reply ends with a line that starts with `OK` or `ERR`. Units are m,
m/s, m³/s, degrees and percent, with up to three decimal places, and whole simulated seconds.
Positions are from the left bank. Levels are from the lowest point of the bed: the river starts at
5 m, and the cable is at 12 m.

| Command | What it does |
|-|-|
| `SOUND position` | Measures one place. `depth` is corrected for drag, `line` and `angle` are the raw readings at the bed, and `speed` is the average from surface to bed. |
| `CROSS [option=value …]` | Sends a `SOUNDING` line as each is taken, then the `STRIP` lines from left to right, then the total. |
| `STOP` | Ends the order that's under way, if any. Its caller gets `ERR stopped`, for it and for each order that's waiting behind it. A crossing is kept, to be resumed. |
| `RESUME` | Carries on with the crossing that's kept, or answers `ERR nothing-stopped`. Sends a `SOUNDING` line for each one taken from then on, then the `STRIP` lines and the total of the whole crossing. |
| `STATUS` | Gives `time`, `machine` (`idle` or `busy`), `width`, `level`, `position`, `line`, `angle` and `meter` (`dry` or `wet`). |
| `RIVER level seconds` | Moves the water steadily to a level from 4 to 10 m, over 0 to 604800 seconds. `RIVER 9 3600` is a flood. |
| `TRUTH` | Gives the `level` and the real `flow` right now, to check a gauging against. |
| `GAUGINGS` | Sends a line for each gauging in the book, oldest first: `GAUGING used=yes` or `GAUGING used=no`, then all that followed `OK` in its total. It ends `OK gaugings=N used=N`. |
| `ACCEPT number` | Makes a gauging used. It answers `OK`, even if it already was, or `ERR no-gauging` if the book doesn't hold it. |
| `REJECT number` | Makes a gauging unused, and answers in the same way. |
| `RATING` | Sends `POINT level= flow= gaugings= doubtful=` for each point of the rating, lowest first. The last two count its gaugings, and the doubtful ones among them. It ends `OK points=N`. |
| `FLOW [level]` | Gives the `level`, `flow` and `verdict` by the rating, for a level from 4 to 10 m, or else for the river's level now. |

| Option of `CROSS` | Range | Default | Meaning |
|-|-|-|-|
| `first` | 1 to 500 | 20 | How many evenly spaced soundings it starts with |
| `extra` | 0 to 500 | 30 | How many more it may add |
| `share` | 1 to 100 | 10 | The largest percentage of the flow that one strip may carry |
| `rise` | 0 to 6 | 0.15 | The most that the river may rise during the crossing |
| `fall` | 0 to 6 | 0.15 | The most that the river may fall during the crossing |

The total's `number` counts finished crossings from 1. Its `start` and `end` are when its `CROSS` was
ordered and when it finished, by the clock of `STATUS`. Its `mean-level` is the level that its flow
belongs to: the average of its soundings' levels, each weighted by its strip's flow, or
`first-level` if there's no flow.

The total gives the river's greatest `rise` and `fall`, each from any level since the `CROSS` to any
later one. It ends with `verdict=good`, or with `verdict=doubtful doubts=…`, which names each limit
that was passed, in the order `rise,fall,share`.

There is one machine, and an order gets `ERR busy` while another is under way. A connection's
commands are answered one after another, so use a second connection to watch, stop or flood an
order. `ERR bad-argument` comes with the command's usage. When the server stops, the order that's
under way and any that are waiting behind it get `ERR shutdown`. The connection is closed after
`ERR unknown-command`, `ERR too-long` (over 256 bytes), `ERR full` (too many callers) and `ERR idle`.

A line that's empty, or only spaces and tabs, is skipped with no reply. If a caller closes its
sending side partway through any other line, that line gets `ERR unfinished-line`, after the earlier
replies. It isn't obeyed, since it may have been cut short.

## Stopping the machine
When a `STOP` ends a caller's order, every `SOUND`, `CROSS` and `RESUME` that's waiting behind it on
that connection gets `ERR stopped` in its turn, and does nothing. An order is waiting if its whole
line arrived before the `STOP`. Other waiting lines are answered as usual, and so is an order with a
bad argument. To go on, read those replies and then send an order. One that's sent sooner may be
refused too.

A connection can be held ready for a `STOP`, even if it has never spoken, since silence counts only
while the machine is idle. It gets `ERR idle` and is closed once it has been silent, and the machine
idle, for an unbroken real minute, or up to five seconds later.

## Resuming a crossing
A crossing, new or resumed, is stopped by a `STOP`, or once the server notices that its caller has
hung up. Either way it's kept until it's resumed, or the machine takes a new `CROSS`. Single
soundings may be ordered meanwhile. However they end, they leave it alone and are no part of it.

`RESUME` is an order like the others. Any caller may send it, and gets the reply. The crossing goes
on with the options of its `CROSS`. Its finished soundings stand, and one that was cut short is
taken afresh. It may be stopped and resumed any number of times.

The river is still watched while a crossing is stopped. So a rise or a fall in that time counts
toward its verdict, even if it has passed by the `RESUME`.

## The book
A crossing enters the book as it finishes, whether or not its caller reads the total. Single
soundings and unfinished crossings don't. All callers share the book, and can use it while the
machine is busy. Each reply shows it at one moment. A restart empties it.

A good gauging starts as used, and a doubtful one as unused. `ACCEPT` and `REJECT` overrule that,
but don't change its verdict. The book holds 1,000. To make room for another, the oldest unused
gauging goes, or the oldest of all if every one is used.

## The rating
It's made of just the gaugings that are used now.
1. Those with the same `mean-level` form a group. Groups are in order of level.
2. While a group's average flow, unrounded, is no more than that of the group just below it, the two
   join.
3. Each group gives a point: the average `mean-level` and average flow of all its gaugings.

At a point's level, `FLOW` gives that point's flow, and rests on it alone. Between neighboring
points, the flow is on the straight line between them as `RATING` shows them, and rests on both.
Below the lowest point, above the highest, or with no points, the answer is `ERR unrated`.

A flow's verdict is `good`, or `doubtful doubts=…` in the order `gauging,gap,scatter`. `gauging`
means that a point it rests on holds a doubtful gauging, `gap` that it rests on two points over 1 m
apart, and `scatter` that a point it rests on is scattered. A point is scattered if the flow of any
of its gaugings differs from the point's flow, as `RATING` shows it, by over 5% of the point's flow.

Mean levels, points and these flows are rounded to the nearest thousandth, with halves going up.

## Limits
- `good` says that the order's limits were kept, and not that the flow is right. A share is of the
  flow that was measured, and a strip isn't split or doubted just for being wide. So too small a
  `first` can miss a whole channel.
- In a fast flood, a flow is well off even at its `mean-level`. On the default river, a plain
  `CROSS` is about 6% low during `RIVER 9 3600` from 5 m, and about 22% low during `RIVER 10 2000`
  from 4 m.
- A single sounding has no verdict. Its `depth` and `level` are from when the weight touched the
  bed, and its `speed` is from afterward, even if the river has moved in between.
- The banks are upright and the bed never dries, so the river has the same width at every level.
- `scatter` only compares the gaugings in one point, so a rough gauging that makes a point alone
  isn't noticed. One that is noticed is still averaged with the others until it's rejected.
- A full book can drop its only flood gauging, even to make room for an unused one. The rating then
  no longer reaches that level.
- A full server closes no connection to make room, since it may be held ready for a `STOP`. So
  silent connections can keep new callers out until the machine has been idle for a minute.
- If over 64 KB is waiting behind a stopped order, the server can't tell where it ends. So every
  later order on that connection gets `ERR stopped`, and its caller has to connect again.
- Closing the sending side cancels nothing. A `STOP` ends whichever order is under way when its turn
  comes, even if its sender has left. So send `STOP` on a connection that has no order waiting.

## What's proved
Of the gauging that a crossing hands over, however often it was stopped:
- The strips cover the river's width exactly, with no gap or overlap, and each holds its sounding.
- They're made of just the soundings that were reported during that crossing, to any of its callers,
  one strip for each. No place is reported twice.
- Each strip's flow is its width times its depth times its speed, to the nearest liter a second, and
  the total is their sum.
- It's doubtful exactly when the river's greatest rise, its greatest fall, or one strip's share is
  over its limit in the `CROSS`. That rise and that fall are the greatest from any level since the
  `CROSS` to any later one, including those while it was stopped.
- It has at least `first` soundings, and at most `extra` more. It has too large a share only when it
  has used them all, or an overloaded strip is under 3 mm wide.
- The first soundings are one in each of `first` equal parts of the river. Each later one is in, or
  on the edge of, a strip that was over the caller's limit at the time.

Of a stopped crossing:
- A crossing that ends without entering the book is kept, whether a `STOP` ended it or its
  connection gave it up. It has its options, its start and its finished soundings, and no reading
  of one that was cut short.
- It stays until the machine takes a `CROSS` or a `RESUME`. Meanwhile it only notes the river's
  level, whatever else callers do.
- `RESUME` is refused just when the machine is busy, nothing is kept or the server is stopping.
  Otherwise it carries on with that very crossing.
- Nothing is kept while a crossing is under way or as it finishes, so none can finish twice.

Of the total and the book:
- The total has that gauging's flow, levels and doubts, the next number, and the times at which its
  `CROSS` was ordered and it finished. Its `mean-level` is the weighted average described above.
- The book gains just the total that's queued for the caller, in the same second, and it's used just
  if it's good. No number is given twice.
- A gauging leaves only when a book of 1,000 gains another, and it's the one that the rule names.
- The only other change is an `ACCEPT` or a `REJECT`, which sets whether that one gauging is used.
  It changes no total or verdict, and nothing of the machine, the river or an order.

Of the rating that's made from a book:
- Each used gauging is in just one point, and no other gauging is in any. A point has the rounded
  averages of its gaugings, counts them and the doubtful ones, and is scattered just when one's flow
  is over 5% from its own.
- The groups are in order of level, and gaugings at one level are never parted. Each group's average
  flow is more than that of the group below. Levels join only where they must: however a group is
  cut between two levels, its upper part averages no more than its lower.
- Every level from the lowest point to the highest has a flow, and no other level does. That flow is
  the point's, or is on the line between its two points. It has the doubt `gauging` exactly when one
  of them holds a doubtful gauging, `gap` exactly when they're over 1 m apart, and `scatter` exactly
  when one of them is scattered.
- Every gauging behind a good flow is within 5% of its point's flow.
- A higher level never has less flow.

Of each sounding, going by the readings that it's given:
- Its depth comes from one reading that shows the weight on the bed, and is corrected for drag. It's
  never more than the line would show if it hung straight.
- Its speed is the average of speeds that were read at that place: 40 seconds at 0.6 of the depth if
  that's under 0.75 m, and otherwise 40 each at 0.8 and 0.2. A second counts just when the meter is
  in the water and within 2 cm of its setting.

That those readings are true to the river, and reach the sounding unchanged each second, is only
tested. So it isn't proved that a depth, a speed or a flow is close to the real one.

Of the machine, whatever the callers and the river do:
- In any second in which the trolley moves, the meter is above the water from start to end. No
  command makes the trolley or the winch jump.
- An idle machine takes any valid `SOUND` or `CROSS` until the server is stopping, and no order
  after that.
- A new order never displaces one that's under way. The trolley moves only toward the place that
  this order is sounding, and a sounding is reported only with the trolley at its place.
- An order ends only with its result, with a `STOP`, or when its own connection gives it up. That a
  connection does so only as it ends, or as the server stops, is only tested.
- An order's soundings and result are queued for that order alone, and a connection reads only the
  queue of the order that it placed.
- Of the commands, only `RIVER` changes where the water is heading, and just as its caller asked.
  That the water then gets there is only tested.
- No simulated second can panic: the physics stays in range, and an order's news has somewhere to
  go. Nor can any index or whole-number arithmetic in this code fail. Both hold until a 64-bit
  counter runs out.

**Where the proofs stop:**
- They say what a command does once it reaches the machine or the book. That each command is read
  rightly and gets there, and that its reply is worded rightly and sent, is only tested.
- The rules about the machine hold for each public method of `State`, including any that's added
  later. Code that changed the state in another way would go around them. There is none, and it
  could only be in src/state*.stet or in the seven small functions that src/main.stet lists.
- The prover can't follow `pow`, `cos`, `atan` and the like, so the code holds their answers between
  bounds that mathematics gives (src/math_bounds.stet). That those bounds change no reading is only
  tested.
- That a connection gives up just its own order isn't proved if it's ended by a panic, or by its
  limit on memory or time. Running out of memory isn't covered at all.

**Checked at run time:** that the made-up bed is in range, once, before the server listens; and that
an order's queue is still there when its caller reads it, where a failure would end just that
connection.

**Also only tested:**
- A depth is never more than the real one, and at most 1 mm less. That's tried at every level and
  over every height of the bed.
- In a steady river, a speed is within 1% of the real one. The usual crossing is within 3% of the
  true flow on the beds of seeds 1 to 20, though a few others are just outside that.
- In a steady river, a resumed crossing measures just what an unstopped one would.
- Orders finish, and each extra sounding goes to the right place in its strip.
- The orders that were waiting behind a stopped one are refused, and later ones are taken.
- A silent connection is closed only after its idle minute, blank lines are skipped, and an
  unfinished line isn't obeyed.
- `GAUGINGS`, `RATING` and `FLOW` go by the book and the level of that moment.
- Doubts come in their order, the clock keeps its pace, hang-ups are noticed, a full server turns
  callers away, and a shutdown is prompt.
