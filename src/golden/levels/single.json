{
  "pressure_edges_hpa": null,
  "pressure_levels_hpa": [400],
  "surface_pressure_hpa": 1013.25,
  "sunlight_w_m2": 320,
  "surface_albedo": 0.25,
  "absorbers_kg_kg": {"gray": 0.001},
  "infrared_bands": [{"absorption": {"gray": {"m2_kg": 0.1}}}]
}
