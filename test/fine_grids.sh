#!/bin/sh
# A humid column that settles on a coarse grid settles on finer ones too, whatever its top and its
# convection. These are too large for the tests in src/, which aren't optimized.
set -eu

# Writes a column of $1 levels, evenly spaced in log pressure from $2 hPa, with convection $3.
humid_column() {
  levels=$(awk -v n="$1" -v top="$2" 'BEGIN { for (i = 0; i < n; i++) print top * (1000 / top) ^ (i / n) }')
  cat <<END
{
  "pressure_levels_hpa": [$(echo "$levels" | paste -sd, -)],
  "surface_pressure_hpa": 1000,
  "sunlight_w_m2": 250,
  "surface_albedo": 0.3,
  "humidity": {"relative": 0.6},
  "absorbers_kg_kg": {"co2": 5e-4},
  "infrared_bands": [
    {"to_cm": 1100, "absorption": {"co2": {"m2_kg": 5, "pressure_exponent": 1}}},
    {"from_cm": 1200, "absorption": {"h2o": {"m2_kg": 0.1}}}
  ],
  "convection": "$3",
  "temperature_range_k": {"low": 50, "high": 1000}
}
END
}

failed=0
for convection in off dry moist; do
  for grid in '40 0.01' '137 0.003' '170 0.1' '220 0.01'; do
    if ! humid_column $grid $convection | "$PROGRAM" > out 2> err; then
      echo "levels and top of $grid, convection $convection: $(cat err)"
      failed=1
    fi
  done
done

exit $failed
