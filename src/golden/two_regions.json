{
  "pressure_edges_hpa": [0, 100, 200, 300, 500, 700, 850, 1000],
  "sunlight_w_m2": 300,
  "surface_albedo": 0.2,
  "humidity": null,
  "change": null,
  "absorbers_kg_kg": {
    "gas": [0.001, 0.001, 0.001, 0.001, 0.001, 0.001, 0.001],
    "haze": [0, 0, 0.001, 0, 0, 0, 0]
  },
  "infrared_bands": [{"absorption": {"gas": {"m2_kg": 2}}}],
  "solar_bands": [{"share": 0.5, "absorption": {"haze": {"m2_kg": 2}}}],
  "convection": {"lapse_rate_k_km": 4},
  "temperature_range_k": {"high": 450}
}
