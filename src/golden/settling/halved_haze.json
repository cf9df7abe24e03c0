{
  "pressure_edges_hpa": [0, 1, 10, 100, 1000],
  "sunlight_w_m2": 340,
  "surface_albedo": 0.3,
  "humidity": {"relative": 0.5},
  "absorbers_kg_kg": {"co2": 0.0006, "haze": 1e-06},
  "infrared_bands": [
    {"to_cm": 200, "absorption": {"h2o": {"m2_kg": 0.1, "pressure_exponent": 1}}},
    {"from_cm": 1250, "absorption": {"co2": {"m2_kg": 0.02, "pressure_exponent": 1}}}
  ],
  "solar_bands": [{"share": 0.02, "absorption": {"haze": {"m2_kg": 100}}}],
  "change": {"absorber": "haze", "factor": 0.5}
}
