# Notes

## Rules that must always hold
1. A column whose pressures aren't strictly ordered is never solved. That goes for the levels and the
   surface pressure that I give, as well as for the edges.
2. I'm told of an equilibrium only if incoming and outgoing energy agree within my tolerance, at
   the top of the column and at every edge below it.
3. If the reference's final temperatures are outside my range, the run says so, says whether moisture
   feedback did it, and gives no profile.
4. Every layer of an equilibrium has one label. It's convective if it's mixed with a neighbor, and
   otherwise radiative.
5. No layer of an equilibrium is left unstable, and convection never carries heat downward.
6. The response is the difference between two equilibria that both meet these rules, and that
   differ only in the absorber that I changed.
7. I'm told that my model agrees, in words or by exit code, just when every difference is within my
   limits.
8. A valid `model` never alters the reference: the equilibrium, the response and any failure to find
   them are the same without it.
9. Given the equilibrium's own temperatures and fluxes at full precision, every difference is
   exactly 0.
10. Any report for a column given by levels is the same as the report for the edges worked out from
    them.
11. Within the search's limits, which README.md gives, a column that settles in range gets that
    equilibrium. It warms from 100 K, or goes on from the first equilibrium after a `change`, with
    thin and thick layers at the same pace. The run doesn't look for other equilibria or mention
    them, even if one is in range when this one isn't.
12. I'm warned of pure steam just when a reported equilibrium has it.

## Other rules

### The input
- A `null` counts as left out for the edges, the levels, the surface pressure, `humidity`, `change`, a
  band's `to_cm`, and a model's vapor and fluxes. Anywhere else it's a mistake. An empty list never
  stands for a pressure or a flux that's left out.
- A mistake in which pressures are given names one field, by the first of these that applies:
  both lists, `pressure_levels_hpa`; neither list, `pressure_edges_hpa`; levels with no surface
  pressure or edges with one, `surface_pressure_hpa`; an empty list of levels, `pressure_levels_hpa`.
  Those come before any mistake in the size or the order of the pressures, and having neither list
  comes before any other missing field.
- Changing `h2o` scales the relative humidity and its minimum, if `humidity` is given. A change that
  takes any amount over 1, or leaves a layer with no infrared absorption, is bad input.
- Any mistake in `model` is bad input, even if the column has no equilibrium.

### The equilibrium
- The tolerance judges the final flows, and the range the final temperatures. Neither affects the
  temperatures.
- Moisture feedback is blamed if the column stays inside that end of the range with its vapor held
  fixed: at the amounts that it started with or, if it's too hot, those of air at any multiple of 10 K
  from 100 to 240 K. If it settles beyond both ends, each is judged, and one that feedback drove is
  the one that's named. So a column that needs some other amount is only called out of range, and a
  changed column can be blamed though it would also overheat with the first equilibrium's vapor.

### The report
- A convecting region ends at the edges of its layers, so the top of convection is always one of the
  edges, whether I gave them or they were worked out from my levels. Regions aloft are listed beside it.
- A heating rate that's too large for a float, as in an opaque layer of 1e-307 hPa, is printed as
  `Infinity` or `-Infinity`, which `--json` puts in quotes.
- Only the relative humidity can make pure steam, so neither a `minimum_kg_kg` of 1 nor a fixed `h2o`
  gets a warning. The warning follows the report, and a run whose output was lost gets none.
- A model's `vapor_kg_kg` also takes the place of a fixed `h2o`. If no band absorbs by `h2o`, it's
  printed and has no effect.
- The worst differences go by unrounded numbers, as the verdict does, so a model can differ by what's
  printed as `+1.000` with a limit of 1.
