{
  "grid": { "radius": 0.02, "height": 0.05, "columns": 2, "rows": 5 },
  "metal": {
    "density": 2600, "latent_heat": 390000, "solidus": 555, "liquidus": 615,
    "solid": { "specific_heat": 1000, "conductivity": 150 },
    "liquid": { "specific_heat": 1100, "conductivity": 80 }
  },
  "mold_materials": { "iron": { "density": 7000, "specific_heat": 500, "conductivity": 50 } },
  "cooling": { "top": { "ambient": 25, "heat_transfer": 2000 } },
  "time": { "end": 2000, "report_every": 30, "max_step": 0.05 },
  "regions": [
    { "material": "casting", "temperature": 550,
      "shape": { "cylinder": { "radius": 0.01, "bottom": 0, "top": 0.04 } } },
    { "material": "feeder", "temperature": 700,
      "shape": { "cylinder": { "radius": 0.01, "bottom": 0.04, "top": 0.05 } } },
    { "material": "iron", "temperature": 1400,
      "shape": { "cylinder": { "radius": 0.02, "bottom": 0, "top": 0.03, "inner_radius": 0.01 } } }
  ]
}
