{
  "grid": { "radius": 0.04, "height": 0.01, "columns": 4, "rows": 1 },
  "metal": {
    "density": 2500, "latent_heat": 400000, "solidus": 660, "liquidus": 660,
    "solid": { "specific_heat": 1000, "conductivity": 100 },
    "liquid": { "specific_heat": 1000, "conductivity": 100 }
  },
  "regions": [
    { "material": "casting", "temperature": 660,
      "shape": { "cylinder": { "inner_radius": 0.02, "radius": 0.03, "bottom": 0, "top": 0.01 } } },
    { "material": "feeder", "temperature": 660,
      "shape": { "cylinder": { "inner_radius": 0.03, "radius": 0.04, "bottom": 0, "top": 0.01 } } }
  ],
  "cooling": { "side": { "ambient": 110, "heat_transfer": 2000 } },
  "time": { "end": 100, "report_every": 4, "min_step": 0.4, "max_step": 0.4 },
  "tolerances": {}
}
