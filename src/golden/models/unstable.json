{
  "pressure_edges_hpa": [0, 200, 500, 1000],
  "sunlight_w_m2": 320,
  "surface_albedo": 0.25,
  "absorbers_kg_kg": {"gray": 0.001},
  "infrared_bands": [{"absorption": {"gray": {"m2_kg": 0.1}}}],
  "model": {
    "temperatures_k": [224, 236, 270],
    "surface_temperature_k": 288,
    "infrared_up_w_m2": [239, 278.5, 344, 390],
    "infrared_down_w_m2": [0, 41, 95, 213]
  }
}
