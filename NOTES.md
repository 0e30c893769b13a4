# Notes

## Rules that must always hold
1. The strips cover the river's width exactly, with no gap or overlap.
2. The trolley never travels with the meter underwater.
3. A crossing is marked doubtful exactly when the river rose too much or fell too much during it, or
   one strip carried too large a share.
4. The total flow is the sum of the strips that the caller is shown.
5. A line that's dragged downstream never makes the river seem deeper than it is. A reported depth
   is never more than the real depth at the reported level, and at most 1 mm less.
6. While a strip carries too large a share, the machine adds soundings, but no more in all than the
   `CROSS` allowed.
7. A crossing never loses or repeats a finished sounding, however often it's stopped or its link
   drops.
8. Nobody else's order moves the machine during a caller's, and an order's reply goes to its caller
   alone.
9. No order that was waiting behind a stopped one moves the machine or discards its crossing.
10. Every crossing, resumed or not, enters the book just once, as it finishes, under a number that's
    never reused. Nothing else enters it.
11. A gauging in the book says just what its total said. Accepting it doesn't change its verdict.
12. All callers share one book. `GAUGINGS`, `ACCEPT`, `REJECT`, `RATING` and `FLOW` never disturb
    the machine or the river, and each reply shows the book at one moment.
13. The rating rests on all the used gaugings and no others, and a flow that rests on a doubtful
    gauging or a scattered point is never called good.
14. The rating never gives less flow at a higher level.

## Other rules
The machine and the river:
- The trolley moves at 1 m/s and the winch at 0.5 m/s. The trolley travels only with the meter at
  least 0.5 m above the water, and otherwise waits while the meter is lifted.
- An order is answered as its last measurement ends. The idle machine then lifts the meter 1 m clear
  of the water, and stays where it is.
- A `RIVER` command replaces any change of level that's under way.
- Speed is the average of 40 seconds each at 0.8 and 0.2 of the depth, or at 0.6 in water under
  0.75 m deep. Seconds in which the meter is dry, or over 2 cm from its setting, don't count, so a
  very fast change of level delays a sounding.

Crossings:
- The first soundings are in the middles of `first` equal parts of the river, from left to right. No
  place is sounded twice.
- Strips meet halfway between soundings, and the outer two reach the banks.
- Each extra sounding goes beside the strip with the most flow, halfway to the next sounding or the
  bank, on the side where that strip reaches further. If that strip is under 3 mm wide, the crossing
  ends instead.
- Shares are shown rounded up, so they may add up to a little over 100.
- A surge that passes is both a rise and a fall, however brief it is, and so is a dip that recovers.
- A total's `end` is the second in which its `last-level` was read. That's the last one for which
  `STATUS` shows the crossing as under way.

Stops and hang-ups:
- A `STOP` that finds the machine idle does nothing, even if an order is about to start.
- A sounding is finished once it has a `SOUNDING` line, which goes to whoever had the crossing then.
  It isn't sent again, even if that caller never read it.
- A caller that only closes its sending side still gets its replies. A hang-up may not be noticed
  until a sounding or two later. Until then that caller's orders go on, so a crossing may finish,
  and an order that was waiting may start.

Lines:
- A command's name may be in either case. Options are in lower case, and each may be given once.
- Any byte breaks a caller's silence, even one of a blank or unfinished line.
- A blank line of over 256 bytes is too long. One that's cut off between its CR and its LF is still
  blank.
