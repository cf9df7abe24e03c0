{
  "pressure_edges_hpa": [
    0, 0.1, 1, 5, 15, 30, 60, 100, 150, 200, 275, 350, 450, 550, 650, 750, 850, 925, 1000
  ],
  "sunlight_w_m2": 340,
  "surface_albedo": 0.29,
  "humidity": {"relative": 0.5, "minimum_kg_kg": 3e-06},
  "absorbers_kg_kg": {"co2": 0.0006, "o3": [3e-06, 3e-06, 8e-06, 1.2e-05, 8e-06, 4e-06, 1.5e-06, 6e-07, 3e-07, 1e-07, 5e-08, 5e-08, 5e-08, 5e-08, 5e-08, 5e-08, 5e-08, 5e-08]},
  "infrared_bands": [
    {"from_cm": 0, "to_cm": 400, "absorption": {"h2o": {"m2_kg": 20, "pressure_exponent": 1}}},
    {"from_cm": 400, "to_cm": 600, "absorption": {"h2o": {"m2_kg": 0.6, "pressure_exponent": 1}}},
    {"from_cm": 600, "to_cm": 640, "absorption": {"co2": {"m2_kg": 1.5, "pressure_exponent": 1}, "h2o": {"m2_kg": 0.1}}},
    {"from_cm": 640, "to_cm": 700, "absorption": {"co2": {"m2_kg": 15, "pressure_exponent": 0.3}}},
    {"from_cm": 700, "to_cm": 750, "absorption": {"co2": {"m2_kg": 0.4, "pressure_exponent": 1}, "h2o": {"m2_kg": 0.03}}},
    {"from_cm": 750, "to_cm": 1250, "absorption": {"h2o": {"m2_kg": 0.008}, "o3": {"m2_kg": 15}}},
    {"from_cm": 1250, "absorption": {"h2o": {"m2_kg": 3, "pressure_exponent": 1}}}
  ],
  "solar_bands": [
    {"share": 0.018, "absorption": {"o3": {"m2_kg": 250}}},
    {"share": 0.25, "absorption": {"h2o": {"m2_kg": 0.025}}}
  ],
  "convection": {"lapse_rate_k_km": 6.5},
  "change": {"absorber": "co2", "factor": 2}
}
