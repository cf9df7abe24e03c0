# column-equilibrium

This command finds the temperatures at which sunlight, infrared radiation and convection balance in a
single column of air. It's a small reference case for scientists who want to check the physics of a
large weather model. You describe the column in JSON, and it prints the equilibrium. It can also show
how the equilibrium responds to a changed absorber, and how far your own model's column is from it.

## A first run

Build the command with `stet build`, which writes tmp/main. Then give it a column. This one has three
layers, and one gas that absorbs all infrared alike.

```sh
tmp/main <<'END'
{
  "pressure_edges_hpa": [0, 200, 500, 1000],
  "sunlight_w_m2": 340,
  "surface_albedo": 0.3,
  "absorbers_kg_kg": {"gas": 0.001},
  "infrared_bands": [{"absorption": {"gas": {"m2_kg": 0.1}}}]
}
END
```

It prints this report:

```text
Equilibrium         within 0.001 W/m2 at every edge
Incoming            340.000 W/m2
Outgoing            340.000 W/m2
Surface             286.061 K
Top of convection   500.000 hPa
Convecting regions  500.000 to 1000.000 hPa

Layers
layer  pressure  temperature       label  vapor  solar  infrared
            hPa            K              kg/kg  K/day     K/day
    1   100.000      222.492   radiative      0  0.000     0.000
    2   350.000      240.115   radiative      0  0.000     0.000
    3   750.000      270.824  convective      0  0.000    -1.266

Energy flows at the edges, in W/m2
pressure    solar    solar  infrared  infrared  convective    net
     hPa     down       up      down        up          up   down
   0.000  340.000  102.000     0.000   238.000       0.000  0.000
 200.000  340.000  102.000    39.907   277.907       0.000  0.000
 500.000  340.000  102.000    99.071   337.071       0.000  0.000
1000.000  340.000  102.000   216.688   379.703      74.985  0.000
```

The first lines say that as much energy leaves the column as enters it. The table of layers runs from
the top down, and gives each one's temperature, label, vapor and heating rates. Here only the lowest
layer convects. The last table gives the energy that crosses each edge.

## Running it

The command reads the file that you name, or else standard input. With `--json`, it prints the same
numbers at full precision, in place of the tables.

To see the response to a changed absorber, give the input a `change`. The file examples/earth.json
doubles the CO2 of a humid column of 16 layers. Its bands are illustrative, and aren't fitted to spectra.

```sh
tmp/main examples/earth.json | grep -A 2 '^Response'
```

```text
Response to co2 x 2
Forcing             +2.991 W/m2 at the top, +4.761 at the top of convection
Surface warming     +2.316 K
```

If the column or the changed one has no equilibrium, the command says why on standard error, and prints
no profile and no comparison. That's what happens with examples/runaway.json, which moisture feedback
overheats.

| Exit code | Meaning |
|-|-|
| 0 | An equilibrium was found, and your model agrees with it if you gave one. |
| 1 | No equilibrium was found. |
| 2 | The input is bad. |
| 3 | The output was lost. |
| 4 | Your model's column differs from the equilibrium. |

The last section of this page says [what's proved and what's only tested](#how-far-to-trust-it).

## The input

The input is JSON, and an unknown field is an error. Layers count from the top down. A *profile* is
a list with a number from 0 to 1 for each layer, or one such number for them all.

| Field | Meaning | Default |
|-|-|-|
| `pressure_edges_hpa` | The edges of the layers, strictly rising from the top to the surface. A list that starts at the surface is refused | required, unless you give levels |
| `pressure_levels_hpa`, `surface_pressure_hpa` | Together, in place of the edges: a pressure for each layer, and the surface's. See below | none |
| `sunlight_w_m2` | Sunlight on a horizontal surface at the top | required |
| `cos_zenith` | The slant of the sun's beam. It doesn't scale the sunlight | 0.5 |
| `surface_albedo` | The share of sunlight that the surface reflects | required |
| `humidity` | `{"relative": profile, "minimum_kg_kg": 0}`. It sets the absorber `h2o`, which then follows the temperature. For fixed vapor with no feedback, put `h2o` in `absorbers_kg_kg` instead | none |
| `absorbers_kg_kg` | `{"name": profile}`, in mass fractions | none |
| `infrared_bands` | A list of `{"from_cm": 0, "to_cm": 600, "absorption": …}`, in rising order of wavenumber (cm⁻¹). `from_cm` defaults to 0 and `to_cm` to infinity. Gaps are clear. Every layer has to absorb some infrared | required |
| `solar_bands` | A list of `{"share": 0.25, "absorption": …}`. The rest of the sunlight isn't absorbed by the air | none |
| `convection` | The slope that rising air sets: `{"lapse_rate_k_km": 6.5}`, `"dry"` or `"moist"`. `"off"` gives pure radiative balance | 6.5 K/km |
| `change` | `{"absorber": "co2", "factor": 2}` solves again with that absorber scaled | none |
| `tolerance_w_m2` | How closely energy has to balance at each edge. Below about 1e-10, rounding may prevent it, or below 1e-8 if a layer is within a nanokelvin of convecting | 0.001 |
| `temperature_range_k` | `{"low": 100, "high": 373}`, each from 50 to 1000 | as shown |
| `model` | Your own model's column, to compare with the equilibrium. It can't be `null`. See below | none |

An `absorption` is `{"name": {"m2_kg": 0.1, "pressure_exponent": 0}}`, for each absorber that acts in
the band. The exponent may be left out.

### Giving levels in place of edges

If you have a pressure for each layer and don't know the edges, give those levels and the surface's
pressure:

    "pressure_levels_hpa": [100, 300, 700],
    "surface_pressure_hpa": 1000,

The top edge is then 0, the edge between two layers is the mean of their levels, and the bottom edge
is the surface pressure. Here that's 0, 200, 500 and 1000, and the run goes as if you had given those.
Profiles have a value for each level, and a model's fluxes have one more.

The levels have to be above 0 and rise strictly from the top down, and the surface pressure has to be
more than the last of them. That's so even where levels out of order would give edges that are in order.
Levels so close together that two edges round to the same number are bad input too.

**A layer's pressure can differ from the level that you gave.** It's still the mean of the layer's
edges, which is 100, 350 and 750 here, and that's where its temperature applies, and your model's
too. If you know your model's edges, it's better compared by those.

### Pure steam

A layer is pure steam when the vapor pressure that `humidity` gives it reaches its own pressure. That
can happen if you give one relative humidity to a column with a high top. If either equilibrium of a
printed report has such a layer, a warning on standard error names the highest. The report and the exit
code are the same as without it.

    column-equilibrium: warning: humidity makes pure steam in layer 1

## Comparing your model

If the input has a `model`, the report ends with a comparison against the column before any `change`.
This is the first run's column again, with a model's temperatures and one of its fluxes:

```sh
tmp/main <<'END' | grep -A 4 '^Comparison'
{
  "pressure_edges_hpa": [0, 200, 500, 1000],
  "sunlight_w_m2": 340,
  "surface_albedo": 0.3,
  "absorbers_kg_kg": {"gas": 0.001},
  "infrared_bands": [{"absorption": {"gas": {"m2_kg": 0.1}}}],
  "model": {
    "temperatures_k": [222, 243, 271],
    "surface_temperature_k": 286,
    "infrared_up_w_m2": [238, 279, 339, 379]
  }
}
END
```

```text
Comparison with the model
Verdict            differs
Worst temperature  +2.885 K at layer 2 (limit 1)
Worst flux         -2.769 W/m2 in infrared up at 200.000 hPa (limit 1)
Model's surface    286.000 K, difference -0.061 K
```

Tables of the model's layers, radiation and flux differences follow those lines.

**A sound model can differ from the reference.** The reference may be one of several equilibria,
which can be tens of kelvins apart, or one that a real column would oscillate around. The run
doesn't warn of either.

| Field of `model` | Meaning | Default |
|-|-|-|
| `temperatures_k` | A list with one for each layer, from 50 to 1000. `temperature_range_k` doesn't judge them | required |
| `surface_temperature_k` | The same, for the surface | required |
| `vapor_kg_kg` | A profile. It's used exactly, even below the humidity's minimum or where it leaves a layer clear | the column's own rule, at your temperatures |
| `solar_down_w_m2`, `solar_up_w_m2`, `infrared_down_w_m2`, `infrared_up_w_m2` | Any of your fluxes, each a list with one for each edge from the top down, none negative | none |
| `within_k`, `within_w_m2` | Your limits, above 0 | 1 |

- A **temperature difference** is yours less the equilibrium's, for each layer and the surface.
- A **flux difference** is yours less the one that's worked out at *your* temperatures and vapor, with
  no mixing. So it tests your radiation alone. The comparison's heating rates and net flow are also
  those of that radiation.
- A layer is **unstable** by as much as it's colder than air lifted from your layer or surface just
  below, by the column's `convection`. That doesn't affect the verdict.
- Your model **agrees**, and the run exits with 0, if no difference is larger in size than its limit,
  before rounding. Otherwise it **differs**, and the run prints everything and exits with 4.
- The **worst** of each kind goes by size. A tie goes to the highest in the column, and then to the
  order of the fluxes above.

In `--json`, `comparison` is null without `model`. It holds `agrees`, `surface_temperature_k`,
`surface_difference_k`, your `layers`, the worked-out fluxes at the `edges`, and `flux_differences`,
which has a list under the name of each flux that you gave.

## The physics

- **Layers** are isothermal, at the mean p of their edges' pressures. An absorber of mass fraction q
  adds an optical depth of `m2_kg` × (p / 1000 hPa)^`pressure_exponent` × q × Δp / g. Nothing scatters.
- **Infrared** goes in two streams. A layer passes exp(−1.66 τ), and emits the rest of Planck's law
  for the band. The surface is black, and has a temperature of its own.
- **Sunlight** fades by exp(−τ / `cos_zenith`) going down, and by exp(−1.66 τ) once it's reflected.
- **Vapor** has pressure e = relative humidity × 6.112 hPa × exp(L / Rv × (1 / 273.15 K − 1 / T)), up
  to p. Then q = ε e / (p − (1 − ε) e), where ε = Rd / Rv, or the minimum if that's more.
- **Convection** mixes a layer with the layer or surface below if it would be colder than air lifted
  from there. A lapse rate Γ means T ∝ p^(Rd Γ / g), and `"moist"` is the saturated pseudoadiabat. A
  mixed region keeps to that slope and balances as a whole, and only carries heat upward.
- **Forcing** is instantaneous: the change in net downward radiation at the first equilibrium's
  temperatures. There's no stratospheric adjustment.
- **Constants:** g = 9.80665 m/s², Rd = 287.04, Rv = 461.5 and cp = 1004 J/kg/K, L = 2.501e6 J/kg and
  σ = 5.670374419e-8 W/m²/K⁴.

## The search and its limits

The search lets the column warm from 100 K, or go on from the first equilibrium after a `change`, and
judges it where it settles. It tries up to 2,000 steps and 50 more for each layer, none of which changes
a temperature by over 5%. If the column hasn't settled, it starts again with up to 20,000 steps of 0.2%.

- **It gives up after those,** and says that the temperatures didn't settle. That's meant for a column
  that keeps oscillating, as one can when vapor absorbs much sunlight, but one whose swings die away
  very slowly can be told so too. Giving up takes seconds for 40 layers, and 20 s or more for 137.
- **It can land on the wrong one of several equilibria,** since its steps are longer than a real
  column's. That's the one that's printed, or judged out of range. It happened in about 1 of 200 random
  columns whose vapor absorbs sunlight, and in a fine grid of steamy layers. A layer can be off by over
  100 K. It can also land on a balance that a real column would oscillate around.
- **A layer or the surface that cools past 20 K waits there** until the column warms it again, and is
  out of range if it never does. It comes back sooner than it would from further down, which could
  matter only where there are several equilibria.
- **A layer or the surface that passes 100,000 K counts as heating without end,** and so as out of
  range, though vapor might have come to shade it.
- **It can't work with numbers that don't fit a float,** as when a layer's only band starts at
  60,000 cm⁻¹ or the sunlight is near 1e308 W/m². It may then say that the temperatures didn't settle.

### How long it takes

A column of 137 layers takes about 0.2 s, one of 500 about 5 s, and one of 1,000 about a minute.
A column with `humidity` that overheats can take 25 times as long, to see whether feedback did it.
One whose layers turn to steam one by one takes about 2 s for 160 layers, 40 s for 500 and 10 minutes
for 1,000.

## How far to trust it

In short, every run checks that its equilibrium balances within your tolerance, is in range and is
stable, and it's proved that nothing is reported without that check. The formulas of the physics are
only tested, and so is whether the search finds an equilibrium when there is one. `stet prove` checks
the proofs, and `stet test --scripts` runs the tests.

### What's proved

These hold for every input.
- Edges pass their check just when there are two or more, starting at 0 or above and rising strictly.
  No column is solved on any others.
- You have to give either the edges alone, or levels and a surface pressure. Anything else is bad input.
  Levels pass their check just when there's one or more, the pressure rises strictly from 0 through
  them to the surface, and rounding leaves each layer some thickness.
- Levels are turned into edges by the rule above, and the results, or the failure to get any, are just
  what you'd get by giving those edges yourself.
- The column that's solved has your edges, sunlight, surface, humidity, convection, tolerance,
  range and bands. Its optical depths follow the formula above, and the rest of the spectrum is clear.
- A change multiplies the absorber that it names by your factor, and alters nothing else in the
  input. The second column is built from that input in the same way. Its search starts from the first
  equilibrium, whose own search starts cold.
- Nothing but help is printed on standard output unless the column, and the changed one if you asked
  for it, passed the checks below. If a run then exits with 0 or 4, it has printed the report of
  those results and nothing else.
- A column counts as out of range just when its search settles with a temperature outside your range,
  or stops with one above 100,000 K.
- Moisture feedback is judged to have made a column too hot, or too cold, just when holding its vapor
  at one of the amounts in NOTES.md prevents that. It's never blamed without `humidity`.
- The report has the temperatures and the flows that were checked, and one label for each layer,
  which is convective just when the layer is mixed with a neighbor. The top of convection is the top
  of the mixing that reaches the surface.
- Each warming is the second equilibrium's temperature less the first's. Each forcing is the second
  column's net radiation less the first's, at the first's temperatures, and at the top or at the
  first's top of convection.
- A `model` with a list of the wrong length is bad input, even if there's no equilibrium. A valid
  `model` alters neither equilibrium, nor a failure to find one.
- The comparison has a difference for each layer, for the surface, and for each edge of just the
  fluxes that you gave, as defined above. Its `agrees` is true just when all are within your limits.
  Unless it exits with 3, a run with a comparison exits with 0 if it agrees, and otherwise with 4.
- Given the equilibrium's own temperatures and fluxes, and no `vapor_kg_kg`, every difference is
  exactly 0.
- A printed report gets one warning of pure steam just when either equilibrium has such a layer, and
  it's for the highest. No other run gets one.

### What's checked on every run

It's proved that no equilibrium can skip these checks.
- Energy going down and coming up agree within the tolerance, at the top and at every edge, for the
  radiation of the temperatures that are reported. Inside a convecting region, the convective flow is
  taken to be whatever radiation leaves over, so it's the region as a whole that's checked.
- Every temperature is in range.
- No layer is unstable, and mixed layers are on the slope of rising air. Convection carries heat only
  upward, and only where there's mixing.

The proofs are about runs that finish, and don't rule out a panic. They take the physics and the
search as given, so they'd hold with a wrong formula for a flux, or a search that always gave up.
**So "no equilibrium" doesn't prove that there's none.** See the search's limits above.
The tolerance is in W/m², so the check says little about the temperature of a nearly clear layer.

### What's only tested

- The physics is only tested. That means a layer's mass and middle pressure, and the fluxes, vapor,
  slopes and heating rates. They're compared with exact gray solutions, and whole runs are compared with
  an independent time-marching model to 1e-4 K. That covers uneven grids of one to six layers, every
  kind of convection, and a change to each absorber. Five lifts along the moist adiabat are also held to
  within 1e-6 K of a much finer integration.
- Tests show that a valid input is accepted, that the search finds an equilibrium when there is one, and
  which one it finds if there are several. Steamy, swinging, smoky and hazy columns with no convection
  are compared with a march in short steps, and humid grids of up to 220 layers have to settle.
- Gray columns are held to 1e-10 W/m², to test that the search goes as far as rounding allows, in thin
  layers too.
- The exit codes of failures are tested: 1 if no equilibrium was found, 2 for bad input and 3 for lost
  output.
- When there's no equilibrium, tests check that the message gives the cause that was found and names
  the right layer or the surface. They also check that feedback is judged at each end of the range, from
  where that column's search started.
- The rest of the comparison is tested: the worst differences, how unstable a layer is, and the
  temperatures, vapor, heating rates and fluxes that it lists. All but the worst are checked against the
  independent model.
- Tests show that the numbers from `--json` are accepted as a `model` and give differences of 0, with or
  without their vapor, and that a `model` that's `null` is refused.
- Tests show that each of your levels lies in its own layer, and which field a mistake in the pressures
  names.
- Reading the file and its JSON is only tested, and so are listing the convecting regions and laying the
  report out as tables or JSON. That includes the verdict's word, and the wording of the steam warning
  with its layer's number.
