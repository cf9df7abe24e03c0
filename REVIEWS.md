# Reviews

## 2027-01-08, at d0d0768

The code hasn't changed since the review below, and its bug is still open.

### Bug: a `change` to a small humid column is told "no equilibrium", though it has one

    tmp/main <<'END'
    {"pressure_edges_hpa": [0, 1, 10, 100, 1000],
     "sunlight_w_m2": 340, "surface_albedo": 0.3,
     "humidity": {"relative": 0.5},
     "absorbers_kg_kg": {"co2": 6e-4, "haze": 1e-6},
     "infrared_bands": [
       {"to_cm": 200, "absorption": {"h2o": {"m2_kg": 0.1, "pressure_exponent": 1}}},
       {"from_cm": 1250, "absorption": {"co2": {"m2_kg": 0.02, "pressure_exponent": 1}}}],
     "solar_bands": [{"share": 0.02, "absorption": {"haze": {"m2_kg": 100}}}],
     "change": {"absorber": "haze", "factor": 0.5}}
    END

**What the program did.** It printed neither profile, exited with 1, and said
`no equilibrium with haze x 0.5: the search ended before the temperatures settled`. In steps of 0.01
up to 1, factors of 0.46, 0.48 to 0.5, 0.61 and 0.62 fail, and the rest work. It also fails with
`"off"` or `"moist"` convection.

**The right answer.** A response in which the surface goes from 255.145 to 255.128 K, and layer 1 from
293.720 to 248.654 K. The program gives that second profile itself, with `haze` at 5e-7 and no
`change`. A separate time-marching model also settles there, going on from the first equilibrium.
NOTES.md allows this message for a search that oscillates, "as it can when vapor absorbs much
sunlight". But this vapor absorbs none, and the column is stable, so I count it as a bug.

**It isn't the bug below.** That one goes away with a longer search, and README.md warns only of
columns of over 100 layers. This one has four. Of 200,000 random two-band columns with a haze and a
`change`, 32 of 4 to 16 layers failed this way. A scratch build with 15 times as many steps failed on
all 32 too. Each changed column was solved when it was given directly, and the separate model agreed
to 2e-6 K. Earth's example didn't fail this way in any variant that I tried.

### For the owner to decide

These follow README.md or NOTES.md, but could hurt a user.
- **A dry column whose equilibrium is in range can be called out of range,** if the search dips below
  20 K on its way. This one gets `the surface falls below 100 K`, which is the message for a final
  temperature too. The separate model settles with the surface at 107.061 K and the air from 231 to
  330 K. I only saw this where next to no sunlight is absorbed by the ground.

      {"pressure_edges_hpa": [0, 50, 100, 150, 200, 250, 300, 350, 400, 450, 500,
         550, 600, 650, 700, 750, 800, 850, 900, 950, 1000],
       "sunlight_w_m2": 100, "surface_albedo": 0.3, "absorbers_kg_kg": {"smoke": 1e-3},
       "infrared_bands": [{"from_cm": 1250, "absorption": {"smoke": {"m2_kg": 10}}}],
       "solar_bands": [{"share": 1, "absorption": {"smoke": {"m2_kg": 1}}}]}

- **One relative humidity for a column with a high top makes pure steam, with no warning.** Give
  examples/earth.json `"relative": 0.5`, and two more layers with edges at 0.1 and 1 hPa and 3e-6 of
  `o3`. Both get 1 kg/kg of vapor, which shows only in the layers' own rows.
- **Where vapor absorbs sunlight, "didn't settle" doesn't always mean that the column oscillates.** Of
  nine such columns that got the message, the separate model settled in three, of 20 to 40 layers.

### Tried, with no other bug found

- 160,000 random columns of 1 to 60 layers over surfaces from 6 to 92,000 hPa, with clouds, ozone and
  every kind of convection. None panicked, and 100,000 were run with a tolerance of 1e-9 W/m², which
  every search that settled in range met. Among the other 60,000, those with no `humidity` got the
  same answer by a `change` as directly.
- 5,000 dry columns of 40 to 200 layers, with optical depths up to 100,000, and 100,000 variants of
  Earth's example with a `change`. None failed to settle.
- Which equilibrium is chosen when there's convection, before and after a `change`. In 1,075 of 1,200
  variants of Earth's example the separate model agreed to 0.01 K. In the rest I stopped it unsettled.
- The tables of layers, flows and warming against `--json`, in 1,179 reports.
- Wrong forms of `convection`, nulls, percentages, a byte order mark, UTF-16, no sunlight, extreme
  pressures, bands and lapse rates, and fill values such as 9.97e36 among a model's fluxes. A lone
  band 1e-7 cm⁻¹ wide didn't settle, which I don't count, since one of 0.001 cm⁻¹ did.
- 30,000 infrared bands took 6 s for 16 layers and a `change`.

## 2027-01-07, at 93cd41e

### Bug: a humid column on a fine grid is told "no equilibrium", though it has one

This writes a column of 160 levels, evenly spaced in log pressure from 0.01 hPa:

    python3 - > /tmp/fine.json <<'END'
    import json
    n = 160
    print(json.dumps({
      "pressure_levels_hpa": [0.01 * 10 ** (5 * i / n) for i in range(n)],
      "surface_pressure_hpa": 1000,
      "sunlight_w_m2": 260,
      "surface_albedo": 0.3,
      "humidity": {"relative": 0.5, "minimum_kg_kg": 3e-6},
      "absorbers_kg_kg": {"co2": 6e-4},
      "infrared_bands": [
        {"to_cm": 1100, "absorption": {"co2": {"m2_kg": 4, "pressure_exponent": 1}}},
        {"from_cm": 1200, "absorption": {"h2o": {"m2_kg": 0.1}}}]}))
    END
    tmp/main /tmp/fine.json

**What the program did.** In each case below it printed no profile, exited with 1, and said
`no equilibrium: the search ended before the temperatures settled`. The first does the same when
it's given by its edges. NOTES.md keeps that answer for a column that keeps oscillating, or whose
emission is too small for a float. These are neither, and their air absorbs no sunlight.

**The right answers.**
1. As it stands: an equilibrium, with the surface at 309.946 K and the coldest layer at 189 K. The
   program itself reaches that, and passes its own checks, if `co2` starts at 6e-7 with
   `"change": {"absorber": "co2", "factor": 1000}`. With n = 137 it gives 309.922 K.
2. With n = 120 and `"convection": "off"`: an equilibrium, with the surface at 369.41 K. A separate
   model settles there, when it warms from 100 K in small steps as NOTES.md describes.
3. As in 2, with 340 W/m² of sunlight: "moisture feedback drives temperatures out of range", as
   SPEC.md and rule 3 require, and as the program says with n = 91. The separate model settles with
   the surface at 397.6 K.

The first case fails for n = 146, 151, 153 and every n from 155 to 200. The second fails for 106, and
every n from 108 to 137. Those were the largest tried. A `change` can end the same way, and lose both
profiles: try the second case with `co2` at 3e-4 and a factor of 2. Of 6,941 random columns with 60 to
200 levels, 13 got this message. A scratch build that searched for longer found that two of those have
an equilibrium in range, and that the other 11 go out of range.

### For the owner to decide

These follow README.md or NOTES.md, but could hurt a user.
- **Standard pressure levels are often refused.** The usual 37, from 1 to 1000 hPa, are bad input over
  a surface at 1000 or 985 hPa. The ticket doesn't list that. See the open questions in NOTES.md.
- **Levels can make a perfect model differ.** Give examples/earth.json by its own layers' pressures,
  with its own equilibrium as the `model`. It differs by 1.148 K at layer 1, and exits with 4.
  README.md warns that the pressures move, but the report doesn't.
- **Several equilibria aren't rare, and the run doesn't mention them.** Of 1,500 Earth-like columns,
  each also reached from half and from twice its CO2, 79 of those 3,000 runs ended elsewhere, some by
  over 100 K in a layer. One of 30,000 other columns was called out of range, though a `change`
  reached an equilibrium of it that's in range.
- **A balance that a real column would oscillate around gets no warning.** The tests' `restless`
  column has no profile at 180 W/m², and an ordinary report at 181.
- **Feedback can go unnamed.** Two of those 30,000 columns were only called out of range, though they
  stay in range with vapor fixed at 1e-4 kg/kg.
- **`"model": null` exits with 0,** just as a model that agrees does, so a script that failed to fill
  in its model would pass.

### Tried, with no other bug found

- 150 mixes of the three pressure fields, each left out, null, empty, wrong or right. Also tied,
  nearly tied, tiny and huge levels.
- 4,000 Earth-like columns of 1 to 137 levels, each with a change. Levels and edges gave the same
  output, messages and exit codes. The 3,547 that were solved matched separately written fluxes to
  1e-6 W/m², and agreed exactly with themselves as a `model`.
- Which equilibrium is chosen, against the separate model, in about 4,000 humid columns of up to 20
  layers with no convection. About 300 of them had a change.
- Input that's cut short, doubled, nested, reached by a link or piped from the program itself.
  Repeated keys, odd absorbers' names, numbers that aren't finite, and a report sent to a full disk.
- 1,000 levels took 23 s, and a humid column of 500 that overheats took 47 s.
