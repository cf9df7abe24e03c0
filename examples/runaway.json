{
  "pressure_edges_hpa": [0, 50, 100, 200, 400, 600, 800, 1000],
  "sunlight_w_m2": 500,
  "surface_albedo": 0.25,
  "humidity": {"relative": 1},
  "infrared_bands": [{"absorption": {"h2o": {"m2_kg": 0.1}}}]
}
