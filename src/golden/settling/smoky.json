{
  "pressure_edges_hpa": [
    0, 50, 100, 150, 200, 250, 300, 350, 400, 450, 500, 550, 600, 650, 700, 750, 800, 850, 900, 950,
    1000
  ],
  "sunlight_w_m2": 100,
  "surface_albedo": 0.3,
  "absorbers_kg_kg": {"smoke": 0.001},
  "infrared_bands": [{"from_cm": 1250, "absorption": {"smoke": {"m2_kg": 10}}}],
  "solar_bands": [{"share": 1, "absorption": {"smoke": {"m2_kg": 1}}}]
}
