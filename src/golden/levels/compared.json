{
  "pressure_levels_hpa": [150, 450, 850],
  "surface_pressure_hpa": 1000,
  "sunlight_w_m2": 320,
  "surface_albedo": 0.25,
  "absorbers_kg_kg": {"gray": 0.001},
  "infrared_bands": [{"absorption": {"gray": {"m2_kg": 0.1}}}],
  "model": {
    "temperatures_k": [226, 246, 274],
    "surface_temperature_k": 287,
    "infrared_up_w_m2": [241, 295, 350, 384]
  }
}
