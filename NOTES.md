# Notes

## Open questions about the spec
- **How much is "too much"?** The spec gives no numbers. A crossing is doubtful if the river rose by
  more than 0.15 m, or a strip carried more than 10% of the flow. A caller can set either.
- **Should a falling river be doubtful too?** It spoils a measurement as much, but the spec names
  only a rise, so a fall isn't marked. The report gives the first and last levels.
- **What is the width of a river that rises?** Here the banks are upright walls and the bed never
  dries, so there is one width at every level.
- **Do callers share the machine?** Here they do: there is one river and one trolley. There is no
  sign-in, so any caller may stop an order or start a flood.

## Rules that must always hold
1. The strips cover the river's width exactly, with no gap or overlap.
2. The trolley never travels with the meter underwater.
3. A crossing is marked doubtful exactly when the river rose too much during it, or one strip
   carried too large a share.
4. The total flow is the sum of the strips that I'm shown.
5. A line that's dragged downstream doesn't make the river seem deeper than it is.
6. While a strip carries too large a share, the machine adds soundings, up to the number I allow.
7. Nobody else's order moves the machine during mine, and I get only my own results.
