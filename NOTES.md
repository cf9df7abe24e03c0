# Notes

## Open questions about the spec
- **What is "out of range"?** The spec gives no numbers. The default is 100 K to 373 K, and an input
  may set its own range.
- **What if only the changed column has no equilibrium?** The run prints no profile at all, not even
  the unchanged one, so that a script never takes half a result for a whole one.
- **Which is "the top of convection" if there are several regions?** It's the top of the one that
  rises from the surface. Regions aloft are listed beside it.
- **Which way are pressures ordered?** From the top down. A list that starts at the surface is
  refused, and not turned over.
- **When has moisture feedback "driven" a column out of range?** When one of the fixed amounts of
  vapor listed below keeps it inside. So a column that needs an amount between them, or a moister
  one, is only called out of range. And a changed column can be blamed though it would also overheat
  with the first equilibrium's vapor. The alternative is to ask only about that vapor.
- **Does a balance count if a real column would oscillate around it?** It's printed if the search
  lands on it, with no warning, and otherwise the run says that temperatures didn't settle. The
  alternatives are to look harder for it, or to refuse it, which needs the surface's heat capacity.
- **Should a run say that a column has several equilibria?** It gives one, and doesn't look for
  others, though they can be tens of kelvins apart, and one may be in range when this one isn't.

## Rules that must always hold
1. A column whose pressures aren't strictly ordered is never solved.
2. I'm told of an equilibrium only if incoming and outgoing energy agree within my tolerance, at
   the top of the column and at every edge below it.
3. If temperatures leave the range, the run says so, says whether moisture feedback did it, and
   gives no profile.
4. Every layer has one label. It's convective if it's mixed with a neighbor, and otherwise radiative.
5. No layer is left unstable, and convection never carries heat downward.
6. The response is the difference between two equilibria that both meet these rules, and that
   differ only in the absorber that I changed.

## Other rules
- If a column has several equilibria, it gets the one that it reaches by warming from 100 K, with
  thin and thick layers at the same pace. The changed column goes on from the first equilibrium.
- The tolerance judges the final flows, and doesn't affect the temperatures.
- The range judges the final temperatures, and doesn't affect them. A search that goes below 20 K or
  above 2000 K stops there, and counts as out of range.
- Moisture feedback is blamed if the column stays inside that end of the range with its vapor held
  fixed: at the amounts that it started with or, if it's too hot, those of air at any multiple of 10 K
  from 100 to 240 K. If it settles beyond both ends, each is judged, and one that feedback drove is
  the one that's named.
- If the search keeps oscillating, as it can when vapor absorbs much sunlight, there's no profile, and
  the run says that the temperatures didn't settle. It says the same if a layer's emission is too
  small for a float, as when its only band starts at 60,000 cm⁻¹.
- A convecting region ends at the edges of its layers, so the top of convection is always one of the
  given pressures.
- Changing `h2o` scales the relative humidity and its minimum, if `humidity` is given. A change that
  takes any amount over 1, or leaves a layer with no infrared absorption, is bad input.
- A heating rate that's too large for a float, as in an opaque layer of 1e-307 hPa, is printed as
  `Infinity` or `-Infinity`, which `--json` puts in quotes.
