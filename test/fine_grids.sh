#!/bin/sh
# Tests humid columns on fine grids. They're too large for the tests in src/, which aren't optimized.
set -eu

project=$(dirname "$0")/..
. "$project/test/helpers.sh"

# Writes a column of $1 levels, evenly spaced in log pressure from $2 hPa, with convection $3.
humid_column() {
  levels=$(awk -v n="$1" -v top="$2" 'BEGIN { for (i = 0; i < n; i++) print top * (1000 / top) ^ (i / n) }')
  cat <<END
{
  "pressure_levels_hpa": [$(echo "$levels" | paste -sd, -)],
  "surface_pressure_hpa": 1000,
  "sunlight_w_m2": 250,
  "surface_albedo": 0.3,
  "humidity": {"relative": 0.6},
  "absorbers_kg_kg": {"co2": 5e-4},
  "infrared_bands": [
    {"to_cm": 1100, "absorption": {"co2": {"m2_kg": 5, "pressure_exponent": 1}}},
    {"from_cm": 1200, "absorption": {"h2o": {"m2_kg": 0.1}}}
  ],
  "convection": "$3",
  "temperature_range_k": {"low": 50, "high": 1000}
}
END
}

# A humid column that settles on a coarse grid settles on finer ones too, whatever its top.
expect_settles() {
  for grid in '40 0.01' '137 0.003' '170 0.1' '220 0.01'; do
    if ! humid_column $grid "$1" | "$PROGRAM" > "$1.out" 2> "$1.err"; then
      echo "levels and top of $grid, convection $1: $(cat "$1.err")"
      exit 1
    fi
  done
}

# Each kind of convection runs beside the rest of the script, which would otherwise take minutes.
trap wait EXIT
sweeps=
for convection in off dry moist; do
  expect_settles $convection &
  sweeps="$sweeps $!"
done

# Humid columns of 160 and 120 levels, whose upper layers turn to steam one after another.
fine=$project/src/golden/fine
for name in convecting still; do
  expect_exit 0 "$PROGRAM" "$fine/$name.json"
  diff "$fine/$name.txt" out
  echo 'column-equilibrium: warning: humidity makes pure steam in layer 1' | diff - err
done

sed 's/"sunlight_w_m2": 260/"sunlight_w_m2": 340/' "$fine/still.json" > sunny.json
expect_exit 1 "$PROGRAM" sunny.json
expect_text err 'moisture feedback drives temperatures out of range'
[ ! -s out ] || { echo "a fine runaway printed a profile"; exit 1; }

sed 's/{"co2": 0.0006}/{"co2": 0.0003}, "change": {"absorber": "co2", "factor": 2}/' \
  "$fine/still.json" > doubled.json
expect_exit 0 "$PROGRAM" doubled.json
expect_text out 'Surface             345.184 K'
expect_text out 'Surface             369.519 K'

for sweep in $sweeps; do wait "$sweep"; done
