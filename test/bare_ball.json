{
  "grid": { "radius": 0.04, "height": 0.09, "columns": 8, "rows": 18 },
  "metal": {
    "density": 2550, "latent_heat": 397000, "solidus": 660, "liquidus": 660,
    "solid": { "specific_heat": 1100, "conductivity": 215 },
    "liquid": { "specific_heat": 1180, "conductivity": 92 }
  },
  "cooling": {
    "top": { "ambient": 25, "heat_transfer": 1000 },
    "side": { "ambient": 25, "heat_transfer": 1000 },
    "bottom": { "ambient": 25, "heat_transfer": 1000 }
  },
  "time": { "end": 600, "report_every": 10, "max_step": 0.05 },
  "regions": [
    { "material": "casting", "temperature": 700,
      "shape": { "sphere": { "radius": 0.03, "center_height": 0.03 } } },
    { "material": "feeder", "temperature": 700,
      "shape": { "polygon": [[0, 0.05], [0.011, 0.05], [0.037, 0.09], [0, 0.09]] } }
  ]
}
