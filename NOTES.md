# Notes

## Open questions about the spec
- **What is "out of range"?** The spec gives no numbers. The default is 100 K to 373 K, and an input
  may set its own range.
- **What if only the changed column has no equilibrium?** The run prints no profile at all, not even
  the unchanged one, so that a script never takes half a result for a whole one.
- **Which is "the top of convection" if there are several regions?** It's the top of the one that
  rises from the surface. Regions aloft are listed beside it.
- **Which way are pressures ordered?** From the top down. A list that starts at the surface is
  refused, and not turned over.

## Rules that must always hold
1. A column whose pressures aren't strictly ordered is never solved.
2. I'm told of an equilibrium only if incoming and outgoing energy agree within my tolerance, at
   the top of the column and at every edge below it.
3. If temperatures leave the range, the run says so, says whether moisture feedback did it, and
   gives no profile.
4. Every layer has one label. It's convective if it's mixed with a neighbor, and otherwise radiative.
5. No layer is left unstable, and convection never carries heat downward.
6. The response is the difference between two equilibria that both meet these rules, and that
   differ only in the absorber that I changed.
