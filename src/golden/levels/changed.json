{
  "pressure_levels_hpa": [70, 250, 525, 850],
  "surface_pressure_hpa": 985.5,
  "sunlight_w_m2": 340,
  "surface_albedo": 0.3,
  "humidity": {"relative": [0, 0.2, 0.45, 0.7], "minimum_kg_kg": 3e-06},
  "absorbers_kg_kg": {"co2": 0.0006},
  "infrared_bands": [
    {"to_cm": 600, "absorption": {"h2o": {"m2_kg": 1}}},
    {"from_cm": 600, "to_cm": 750, "absorption": {"co2": {"m2_kg": 0.5, "pressure_exponent": 1}}},
    {"from_cm": 1250, "absorption": {"h2o": {"m2_kg": 0.5}}}
  ],
  "solar_bands": [{"share": 0.25, "absorption": {"h2o": {"m2_kg": 0.01}}}],
  "change": {"absorber": "co2", "factor": 2}
}
