{
  "grid": { "radius": 0.04, "height": 0.04, "columns": 4, "rows": 4 },
  "metal": {
    "density": 2600, "latent_heat": 390000, "solidus": 555, "liquidus": 615, "shrinkage": 0.04,
    "solid": { "specific_heat": 1000, "conductivity": 150 },
    "liquid": { "specific_heat": 1100, "conductivity": 80 }
  },
  "cooling": {
    "side": { "ambient": 25, "heat_transfer": 1500 },
    "bottom": { "ambient": 25, "heat_transfer": 3000 }
  },
  "time": { "end": 600, "report_every": 10, "max_step": 0.05 },
  "regions": [
    { "material": "casting", "temperature": 650,
      "shape": { "cylinder": { "radius": 0.04, "bottom": 0, "top": 0.01 } } },
    { "material": "casting", "temperature": 650,
      "shape": { "cylinder": { "radius": 0.01, "bottom": 0.01, "top": 0.02 } } },
    { "material": "casting", "temperature": 650,
      "shape": { "cylinder": { "radius": 0.04, "bottom": 0.01, "top": 0.02, "inner_radius": 0.03 } } },
    { "material": "casting", "temperature": 650,
      "shape": { "cylinder": { "radius": 0.04, "bottom": 0.02, "top": 0.03 } } },
    { "material": "feeder", "temperature": 650,
      "shape": { "cylinder": { "radius": 0.04, "bottom": 0.03, "top": 0.04 } } }
  ]
}
