# Notes

## Open questions about the spec
- **Is a strip's share the measured one or the real one?** Here it's the measured one, since that's
  all that the machine sees. So a wide strip with a shallow sounding can hide a channel. With
  `--seed 674`, `RIVER 4 0` and `CROSS first=1`, a strip shows 6% and really carries 25%, and the
  total is 16% low but good. Of 1,000 beds at that level, the worst was 14% out with `first=5`, and
  3.2% with the default of 20. The alternative is to split, or doubt, any strip that's too wide.
- **How much is "too much"?** The spec gives no numbers. A crossing is doubtful if the river rose by
  more than 0.15 m, or a strip carried more than 10% of the flow. A caller can set either.
- **Should a falling river be doubtful too?** It spoils a measurement as much, but the spec names
  only a rise, so a fall isn't marked. The report gives the first and last levels. A crossing during
  which the river falls from 10 m to 6.3 m is good, with 806 m³/s, as the real flow goes from 1,247
  to about 420. The alternative is to hold a fall to the same limit.
- **Should a single sounding be marked when the river moves?** Its depth is read first and its speed
  afterward, and `level` is from the first. So after a jump from 5 m to 10 m it can pair a depth of
  2.9 m with the speed of 7.9 m of water, and say `OK`. The spec marks only crossings. The
  alternative is to mark it, or to take it again.
- **What is the width of a river that rises?** Here the banks are upright walls and the bed never
  dries, so there is one width at every level.
- **Do callers share the machine?** Here they do: there is one river and one trolley. There is no
  sign-in, so any caller may stop an order or start a flood.
- **Should closing the sending side cancel a caller's commands?** Here it doesn't, so that `nc -N`
  works. A hang-up looks the same until a reply can't be sent. So a departed caller's `SOUND` runs
  to its end, and a `STOP` that it had sent behind it can end someone else's order.

## Rules that must always hold
1. The strips cover the river's width exactly, with no gap or overlap.
2. The trolley never travels with the meter underwater.
3. A crossing is marked doubtful exactly when the river rose too much during it, or one strip
   carried too large a share.
4. The total flow is the sum of the strips that I'm shown.
5. A line that's dragged downstream doesn't make the river seem deeper than it is, beyond 1 mm of
   rounding.
6. While a strip carries too large a share, the machine adds soundings, up to the number I allow.
7. Nobody else's order moves the machine during mine, and I get only my own results.

## Other rules
- Reaching a limit exactly isn't doubtful. Shares are shown rounded up, so they may add up to a
  little over 100.
- A crossing's rise is watched from when it's ordered, and counts a recovery from a dip.
- Strips meet halfway between soundings, and the outer two reach the banks.
- Each extra sounding goes beside the strip with the most flow, halfway to the next sounding or the
  bank, on the side where that strip reaches further.
- Speed is the average of 40 seconds each at 0.8 and 0.2 of the depth, or at 0.6 in water under
  0.75 m deep. Seconds in which the meter is over 2 cm from its setting don't count, so a very
  fast change of level delays a sounding.
- The trolley moves at 1 m/s and the winch at 0.5 m/s. The trolley travels only with the meter at
  least 0.5 m above the water, and otherwise waits while the meter is lifted.
- An order is answered as its last measurement ends. The idle machine then lifts the meter 1 m clear
  of the water, and stays where it is.
- A stopped crossing gives no total. The soundings that were already sent stand.
- A caller that only closes its sending side still gets its replies. One that hangs up loses its
  order, but that may not be noticed until a sounding or two later.
- A `RIVER` command replaces any change of level that's under way.
- A command's name may be in either case. Options are in lower case, and each may be given once.
