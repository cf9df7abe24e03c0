#!/bin/sh
# Tests the output and exit codes of the built program, $PROGRAM. It runs in an empty folder.
set -eu

project=$(dirname "$0")/..
. "$project/test/helpers.sh"

expect_exit 2 "$PROGRAM" missing
expect_text err 'no such file or folder'

expect_exit 0 "$PROGRAM" --help
expect_text out usage
expect_text out oscillate

expect_exit 0 "$PROGRAM" "$project/examples/earth.json"
diff "$project/src/golden/earth.txt" out

expect_exit 2 "$PROGRAM" --jsno "$project/examples/earth.json"
[ ! -s out ] || { echo "a wrong option printed a profile"; exit 1; }

models=$project/src/golden/models
expect_exit 4 "$PROGRAM" "$models/unstable.json"
diff "$models/unstable.txt" out

if [ -w /dev/full ]; then
  for column in "$project/examples/earth.json" "$models/close.json" "$models/unstable.json"; do
    expect_exit 3 sh -c '"$0" "$1" > /dev/full' "$PROGRAM" "$column"
    expect_text err 'the output is incomplete'
  done

  expect_exit 3 sh -c '"$0" "$1" > /dev/full' "$PROGRAM" "$project/src/golden/high_top.json"
  ! grep -q steam err || { echo "a lost report got a warning"; exit 1; }
fi

expect_exit 1 "$PROGRAM" "$project/examples/runaway.json"
expect_text err 'moisture feedback drives temperatures out of range'
[ ! -s out ] || { echo "a runaway printed a profile"; exit 1; }

# Writes a gray column of 250 equal layers, whose diffuse optical depth is 2, with this convection.
gray_column() {
  cat <<END
{
  "pressure_edges_hpa": [$(seq -s, 0 4 1000)],
  "sunlight_w_m2": 320,
  "surface_albedo": 0.25,
  "absorbers_kg_kg": {"gas": 0.001},
  "infrared_bands": [{"absorption": {"gas": {"m2_kg": 0.11815241}}}],
  "convection": $1
}
END
}

# In the exact solution the surface emits twice the 240 W/m2 that it absorbs, which takes 303.324 K.
gray_column '"off"' > fine.json
expect_exit 0 "$PROGRAM" fine.json
expect_text out 'Surface             303.324 K'

gray_column '"moist"' > fine.json
expect_exit 0 "$PROGRAM" fine.json
expect_text out 'to 1000.000 hPa'
[ "$(grep -cE '^ *[0-9]+ .* (radiative|convective) ' out)" = 250 ] || { echo "a layer has no label"; exit 1; }

# Levels at the middles of those layers give the same edges.
mv out by_edges
sed "s/\"pressure_edges_hpa.*/\"pressure_levels_hpa\": [$(seq -s, 2 4 998)], \"surface_pressure_hpa\": 1000,/" \
  fine.json > levels.json
expect_text levels.json pressure_levels_hpa
expect_exit 0 "$PROGRAM" levels.json
diff by_edges out

# In an isothermal model, the infrared that goes up is the surface's 221.499 W/m2 at every edge.
gray_column "\"moist\", \"model\": {
  \"temperatures_k\": [$(seq 250 | sed 's/.*/250/' | paste -sd, -)],
  \"surface_temperature_k\": 250,
  \"infrared_up_w_m2\": [$(seq -s, 100 350)]
}" > fine.json
expect_exit 4 "$PROGRAM" fine.json
expect_text out '+128.501 W/m2 in infrared up at 1000.000 hPa'
