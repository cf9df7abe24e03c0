{
  "pressure_edges_hpa": [0, 0.004, 0.016, 200, 500, 1000],
  "sunlight_w_m2": 320,
  "surface_albedo": 0.25,
  "humidity": {"relative": [0, 0.2, 0.01, 0.2, 0.4]},
  "absorbers_kg_kg": {"gas": 0.001},
  "infrared_bands": [
    {"absorption": {"gas": {"m2_kg": 0.1}, "h2o": {"m2_kg": 0.01, "pressure_exponent": 1}}}
  ],
  "convection": "dry",
  "change": {"absorber": "h2o", "factor": 2.5}
}
