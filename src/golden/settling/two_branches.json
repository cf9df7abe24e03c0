{
  "pressure_edges_hpa": [0.1, 527, 781, 924, 1013.25],
  "sunlight_w_m2": 309,
  "surface_albedo": 0.08,
  "cos_zenith": 0.36,
  "absorbers_kg_kg": {"co2": 0.000164},
  "humidity": {"relative": [0.49, 0.68, 0.28, 0.49], "minimum_kg_kg": 3e-06},
  "infrared_bands": [
    {"absorption": {"co2": {"m2_kg": 0.465, "pressure_exponent": 0.5}, "h2o": {"m2_kg": 0.109}}}
  ],
  "solar_bands": [{"share": 0.25, "absorption": {"h2o": {"m2_kg": 0.00186}}}],
  "change": {"absorber": "co2", "factor": 0.5}
}
