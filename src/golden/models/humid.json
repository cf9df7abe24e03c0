{
  "pressure_edges_hpa": [0, 200, 600, 1000],
  "sunlight_w_m2": 340,
  "surface_albedo": 0.3,
  "humidity": {"relative": [0, 0.3, 0.6], "minimum_kg_kg": 3e-06},
  "absorbers_kg_kg": {"co2": 0.0006},
  "infrared_bands": [
    {"to_cm": 600, "absorption": {"h2o": {"m2_kg": 1}}},
    {"from_cm": 600, "to_cm": 750, "absorption": {"co2": {"m2_kg": 0.5}}},
    {"from_cm": 1250, "absorption": {"h2o": {"m2_kg": 0.5}}}
  ],
  "solar_bands": [{"share": 0.25, "absorption": {"h2o": {"m2_kg": 0.01}}}],
  "convection": "moist",
  "change": {"absorber": "co2", "factor": 2},
  "model": {
    "temperatures_k": [194, 223, 262],
    "surface_temperature_k": 273,
    "solar_down_w_m2": [340.0, 340.0, 339.8, 331.7],
    "solar_up_w_m2": [97.6, 97.6, 97.7, 99.5],
    "infrared_down_w_m2": [0.0, 8.0, 37.5, 183.6],
    "infrared_up_w_m2": [248.8, 258.1, 287.2, 315.0],
    "within_k": 5,
    "within_w_m2": 0.5
  }
}
