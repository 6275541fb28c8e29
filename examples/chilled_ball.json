{
  "grid": { "radius": 0.1, "height": 0.24, "columns": 50, "rows": 120 },
  "metal": {
    "density": 2550, "latent_heat": 397000, "solidus": 660, "liquidus": 660,
    "solid": { "specific_heat": 1100, "conductivity": 215 },
    "liquid": { "specific_heat": 1180, "conductivity": 92 }
  },
  "mold_materials": {
    "sand": { "density": 1550, "specific_heat": 1050, "conductivity": 0.7 },
    "sleeve": { "density": 500, "specific_heat": 900, "conductivity": 0.2 },
    "chill": { "density": 7200, "specific_heat": 550, "conductivity": 45, "contact_resistance": 0.0005 }
  },
  "regions": [
    { "material": "sand", "temperature": 25,
      "shape": { "cylinder": { "radius": 0.1, "bottom": 0, "top": 0.24 } } },
    { "material": "chill", "temperature": 25,
      "shape": { "cylinder": { "radius": 0.05, "bottom": 0, "top": 0.06 } } },
    { "material": "sleeve", "temperature": 25,
      "shape": { "cylinder": { "radius": 0.06, "bottom": 0.14, "top": 0.24 } } },
    { "material": "feeder", "temperature": 730,
      "shape": { "polygon": [[0, 0.12], [0.028, 0.12], [0.046, 0.23], [0, 0.23]] } },
    { "material": "casting", "temperature": 730,
      "shape": { "sphere": { "radius": 0.05, "center_height": 0.09 } } }
  ],
  "cooling": {
    "top": { "ambient": 25, "heat_transfer": 10, "emissivity": 0.2 },
    "side": { "ambient": 25, "heat_transfer": 10 }
  },
  "time": { "end": 7200, "report_every": 200 },
  "liquid_cutoff": 0.5
}
