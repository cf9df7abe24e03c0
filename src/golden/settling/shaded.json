{
  "pressure_edges_hpa": [0, 500, 1000],
  "sunlight_w_m2": 338,
  "surface_albedo": 0.3,
  "convection": "off",
  "humidity": {"relative": 1},
  "absorbers_kg_kg": {"haze": [0, 2.1e-6], "co2": [0.0263, 0]},
  "infrared_bands": [
    {"to_cm": 37.3, "absorption": {"haze": {"m2_kg": 5.85}}},
    {"from_cm": 200, "absorption": {"co2": {"m2_kg": 0.53, "pressure_exponent": 1}}}
  ],
  "solar_bands": [
    {"share": 0.41, "absorption": {"h2o": {"m2_kg": 1.82, "pressure_exponent": 1}, "haze": {"m2_kg": 59.4}}}
  ]
}
