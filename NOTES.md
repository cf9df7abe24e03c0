# Notes

## Open questions about the spec
- Where a humid column has several equilibria, the search sometimes lands on another than the one
  that the column would settle at (see README.md). Should it take shorter steps throughout? That would
  change those reports and slow every run, which the ticket on denied equilibria forbids, so it doesn't.

## Rules that must always hold
1. A column whose pressures aren't strictly ordered is never solved. That goes for the levels and the
   surface pressure that I give, as well as for the edges.
2. I'm told of an equilibrium only if incoming and outgoing energy agree within my tolerance, at
   the top of the column and at every edge below it.
3. If the reference's temperatures leave the range, the run says so, says whether moisture feedback
   did it, and gives no profile.
4. Every layer of an equilibrium has one label. It's convective if it's mixed with a neighbor, and
   otherwise radiative.
5. No layer of an equilibrium is left unstable, and convection never carries heat downward.
6. The response is the difference between two equilibria that both meet these rules, and that
   differ only in the absorber that I changed.
7. I'm told that my model agrees, in words or by exit code, just when every difference is within my
   limits.
8. A valid `model` never alters the reference: the equilibrium, the response and any failure to find
   them are the same without it.
9. Given the equilibrium's own temperatures and fluxes at full precision, every difference is
   exactly 0.
10. Any report for a column given by levels is the same as the report for the edges worked out from
    them.
11. A column that settles in range, warming from 100 K or going on after a `change`, gets that
    equilibrium, within the limits that README.md gives.
12. I'm warned of pure steam just when a reported equilibrium has it.

## Other rules
- A list of pressures that starts at the surface is refused, and not turned over.
- A `null` for the edges, the levels or the surface pressure counts as left out.
- A mistake in which of those three are given names one field, by the first of these that applies:
  both lists, `pressure_levels_hpa`; neither list, `pressure_edges_hpa`; levels with no surface
  pressure or edges with one, `surface_pressure_hpa`; an empty list of levels, `pressure_levels_hpa`.
  Those come before any mistake in the size or the order of the pressures.
- Levels so close together that two edges round to the same number are bad input.
- "Out of range" means outside the input's own range, or else outside 100 K to 373 K.
- If either the column or the changed one has no equilibrium, the run prints no profile and no
  comparison, so that a script never takes half a result for a whole one.
- The top of convection is the top of the region that rises from the surface. Regions aloft are
  listed beside it.
- If a column has several equilibria, it gets the one that it reaches by warming from 100 K, with
  thin and thick layers at the same pace. The changed column goes on from the first equilibrium.
  The run doesn't look for others or mention them, even if one is in range when this one isn't.
- A balance that a real column would oscillate around counts. It's printed with no warning, if the
  search lands on it.
- The tolerance judges the final flows, and doesn't affect the temperatures.
- The range judges the final temperatures, and doesn't affect them. A column is judged where it
  settles, however cold it gets on the way. One that cools without end is out of range, and so is one
  that passes 100,000 K.
- Moisture feedback is blamed if the column stays inside that end of the range with its vapor held
  fixed: at the amounts that it started with or, if it's too hot, those of air at any multiple of 10 K
  from 100 to 240 K. If it settles beyond both ends, each is judged, and one that feedback drove is
  the one that's named. So a column that needs some other amount is only called out of range, and a
  changed column can be blamed though it would also overheat with the first equilibrium's vapor.
- If the search keeps oscillating, as it can when vapor absorbs much sunlight, there's no profile, and
  the run says that the temperatures didn't settle. It says the same if a layer's emission is too
  small for a float, as when its only band starts at 60,000 cm⁻¹.
- A convecting region ends at the edges of its layers, so the top of convection is always one of the
  edges, whether I gave them or they were worked out from my levels.
- Changing `h2o` scales the relative humidity and its minimum, if `humidity` is given. A change that
  takes any amount over 1, or leaves a layer with no infrared absorption, is bad input.
- A heating rate that's too large for a float, as in an opaque layer of 1e-307 hPa, is printed as
  `Infinity` or `-Infinity`, which `--json` puts in quotes.
- Only the relative humidity can make pure steam. A `minimum_kg_kg` of 1 gets no warning, as a fixed
  `h2o` doesn't. The warning follows the report, and a run whose output was lost gets none.
- A mistake in `model` is bad input, even if the column has no equilibrium.
- A `model` that's `null` is such a mistake. A `null` for its vapor or one of its fluxes counts as left
  out, but an empty list is a mistake.
- A model's `vapor_kg_kg` also takes the place of a fixed `h2o`. If no band absorbs by `h2o`, it's
  printed and has no effect.
- The verdict and the worst differences go by unrounded numbers, so a model can differ by what's
  printed as `+1.000` with a limit of 1.
