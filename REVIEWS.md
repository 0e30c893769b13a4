# Reviews
The owner has since settled all of the questions below. README.md says what holds now.

## 2027-01-08, at b54b786
**No bug found.**

### For the owner to decide
The program does each of these as its documents say, but each could hurt a user. Worst first.

1. **An order that's waiting behind a stopped one restarts the machine, and a `CROSS` discards the
   crossing.** A sends `CROSS first=4 share=100` and `CROSS first=2 share=100` together, and B sends
   `STOP` after two soundings. The second crossing starts at once, so B's `STATUS` shows
   `machine=busy`, and the two soundings can never be resumed. It's the same if A hung up just
   before the `STOP`. Should a `STOP` also end the orders that the stopped caller has waiting?
2. **A link that drops during a `RESUME` loses the whole crossing.** `CROSS first=6 share=100` is
   stopped after two soundings. A sends `RESUME` and hangs up. The machine works on for 3.5 s, and
   B's `RESUME` then gives `ERR nothing-stopped`. The ticket says that a hang-up isn't kept, but
   also that field links drop. Should the soundings that a `STOP` had kept survive?
3. **The connection that's held ready for a `STOP` is closed after a silent minute.** With `--pace
   1`, A sends `CROSS`, which takes 37 minutes. B is closed after 60 s, with no `ERR` line, and has
   to connect again before it can stop the machine. Should it stay open during an order?
4. **A surge that comes and goes during a stop spoils the verdict.** `CROSS first=2 share=100` is
   stopped after one sounding, and `RIVER 6 0`, `RIVER 5 0` and `RESUME` follow. Both soundings are
   at 5 m and the flow is the unstopped 216.680, but it's `doubtful doubts=rise,fall`, so the rating
   leaves it out. The ticket doesn't say whether a stopped crossing watches the river.

### What was tried, on the built server
- 1,636 random crossings on rivers 10 to 1,000 m wide, with some 2,500 stops, resumed from three
  connections while another moved the river. Soundings, strips, totals, doubts, the book (past
  1,000), `RATING` and `FLOW` all agreed with a separate model.
- The edges of the arguments, exponents, odd bytes, CR LF, the longest line, and a request in HTTP.
- Hang-ups by close and by reset, a closed sending side, 300 callers resuming at once, 300 unread
  listings of a full book, a 15 s freeze of the process, and a shutdown during a `RESUME`.
- The accuracy in README.md. The usual crossing was at most 2.8% out on seeds 1 to 20, at 25 levels
  and three widths, and 3.2% on the next 500 seeds. Speeds were within 1% at every depth from 0.455
  to 1.954 m.

## 2027-01-08, a second review, at 0fa347e
**No bug found.**

### For the owner to decide
These are besides the four above. Each is as documented, but could hurt a user. Worst first.

1. **One rough gauging bends the rating, and its flows are still called good.** Take a `CROSS` at
   each of 5, 5.5, 6, 6.5 and 7 m, and `FLOW 5.5` gives 296.980, where `TRUTH` gives 295.387. Add one
   `CROSS first=1 share=100` at 5.4 m, which is good and so is used at once. `FLOW 5.5` now gives
   `flow=344.357 verdict=good`, 17% too much, and `FLOW 6` is 10% too much. Should a point whose
   gaugings disagree, or one that was taken with loose limits, add a doubt?
2. **A full book drops the flood gaugings, which are the hardest to get again.** With `--width 10`,
   take one good gauging at 9 m, and then 999 under 5 m. The next crossing, a doubtful one in a
   flood, pushes out the first, so `FLOW 9` goes from `flow=165.743 verdict=good` to `ERR unrated`.
   The crossing after that pushes out the doubtful one, so `ACCEPT 1001` gives `ERR no-gauging`.
   Should the book keep the gaugings at the ends of its rating, and its newest unused ones?
3. **In a fast flood, a flow is well off the true one even at its `mean-level`.** From 5 m, `RIVER 9
   3600` and `CROSS` give 411.239 at 6.380 m, where `TRUTH` gives 436.746, so it's 6% low. From 4 m,
   `RIVER 10 2000` leaves it 21% low. Both are doubtful, but README.md calls `mean-level` "the level
   that its flow belongs to", and a forecaster may `ACCEPT` them. Should its limits say so?
4. **A stray newline, or a missing one, loses a `STOP`.** A blank line gets `ERR unknown-command`
   and closes the connection, so a `STOP` after it isn't obeyed. A `STOP` with no newline, whose
   sender then closes its sending side, gets no reply at all. The crossing goes on in both cases.
   Should a blank line be skipped, and an unfinished one get an `ERR`?

### What was tried, on the built server
- Some 8,000 single soundings on four beds, while the river jumped and ramped between 4 and 10 m,
  with stops among them. None hung, and each place's bed stayed the same to 1 mm.
- 1,000 depths worked out afresh from their raw `line` and `angle`, at up to 26.6°. All agreed to
  within 0.6 mm.
- `share=1` with 500 extras, and a `first` of 1 to 20 in low water, on six beds.
- Long waits: an eight-minute sounding at `--pace 1` with half a command behind it, 500 soundings
  that their caller didn't read for over three minutes, and a crossing that was kept for 16
  simulated days. Nothing was lost, and the kept crossing's memory didn't grow.
- Up to 300,000 commands sent together against a full book. All were answered, the clock kept its
  pace, and another caller's `STOP` took at most 3 ms.
- A server that's full, by files and by memory. The order under way survived, and a caller that had
  already spoken could stop it. A new caller's `STOP`, or one from a caller that had been silent
  until then, got `ERR full`.
- Hang-ups and shutdowns with up to 30,000 commands waiting, a bad line behind a long unread reply,
  each command sent a byte at a time, numbers that wrap at 64 bits, extreme seeds, bad options and
  a port in use.
