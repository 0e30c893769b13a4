# Reviews

## 2027-01-08, at b54b786
**No bug found.**

### For the owner to decide
The program does each of these as its documents say, but each could hurt a user. Worst first.

1. **An order that's waiting behind a stopped one restarts the machine, and a `CROSS` discards the
   crossing.** A sends `CROSS first=4 share=100` and `CROSS first=2 share=100` together, and B sends
   `STOP` after two soundings. The second crossing starts at once, so B's `STATUS` shows
   `machine=busy`, and the two soundings can never be resumed. It's the same if A hung up just
   before the `STOP`. Should a `STOP` also end the orders that the stopped caller has waiting?
2. **A link that drops during a `RESUME` loses the whole crossing.** `CROSS first=6 share=100` is
   stopped after two soundings. A sends `RESUME` and hangs up. The machine works on for 3.5 s, and
   B's `RESUME` then gives `ERR nothing-stopped`. The ticket says that a hang-up isn't kept, but
   also that field links drop. Should the soundings that a `STOP` had kept survive?
3. **The connection that's held ready for a `STOP` is closed after a silent minute.** With `--pace
   1`, A sends `CROSS`, which takes 37 minutes. B is closed after 60 s, with no `ERR` line, and has
   to connect again before it can stop the machine. Should it stay open during an order?
4. **A surge that comes and goes during a stop spoils the verdict.** `CROSS first=2 share=100` is
   stopped after one sounding, and `RIVER 6 0`, `RIVER 5 0` and `RESUME` follow. Both soundings are
   at 5 m and the flow is the unstopped 216.680, but it's `doubtful doubts=rise,fall`, so the rating
   leaves it out. The ticket doesn't say whether a stopped crossing watches the river.

### What was tried, on the built server
- 1,636 random crossings on rivers 10 to 1,000 m wide, with some 2,500 stops, resumed from three
  connections while another moved the river. Soundings, strips, totals, doubts, the book (past
  1,000), `RATING` and `FLOW` all agreed with a separate model.
- The edges of the arguments, exponents, odd bytes, CR LF, the longest line, and a request in HTTP.
- Hang-ups by close and by reset, a closed sending side, 300 callers resuming at once, 300 unread
  listings of a full book, a 15 s freeze of the process, and a shutdown during a `RESUME`.
- The accuracy in README.md. The usual crossing was at most 2.8% out on seeds 1 to 20, at 25 levels
  and three widths, and 3.2% on the next 500 seeds. Speeds were within 1% at every depth from 0.455
  to 1.954 m.
