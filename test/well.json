{
  "grid": { "radius": 0.15, "height": 0.16, "columns": 60, "rows": 64 },
  "metal": {
    "density": 2550, "latent_heat": 397000, "solidus": 660, "liquidus": 660, "shrinkage": 0.06,
    "solid": { "specific_heat": 1100, "conductivity": 215 },
    "liquid": { "specific_heat": 1180, "conductivity": 92 }
  },
  "mold_materials": { "sleeve": { "density": 500, "specific_heat": 900, "conductivity": 0.2 } },
  "regions": [
    { "material": "sleeve", "temperature": 25,
      "shape": { "cylinder": { "radius": 0.15, "bottom": 0, "top": 0.16 } } },
    { "material": "casting", "temperature": 730,
      "shape": { "polygon": [[0.06, 0], [0.15, 0], [0.15, 0.04], [0.07, 0.12], [0.06, 0.12]] } },
    { "material": "feeder", "temperature": 730,
      "shape": { "cylinder": { "radius": 0.05, "bottom": 0.04, "top": 0.12 } } },
    { "material": "feeder", "temperature": 730,
      "shape": { "cylinder": { "radius": 0.07, "bottom": 0.12, "top": 0.13 } } }
  ],
  "cooling": { "bottom": { "ambient": 25, "heat_transfer": 3000 } },
  "time": { "end": 7200, "report_every": 600 }
}
