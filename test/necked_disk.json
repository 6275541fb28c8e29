{
  "grid": { "radius": 0.06, "height": 0.08, "columns": 6, "rows": 8 },
  "metal": {
    "density": 2600, "latent_heat": 390000, "solidus": 555, "liquidus": 615, "shrinkage": 0.05,
    "solid": { "specific_heat": 1000, "conductivity": 150 },
    "liquid": { "specific_heat": 1100, "conductivity": 80 }
  },
  "mold_materials": {
    "chill": { "density": 7200, "specific_heat": 550, "conductivity": 45, "contact_resistance": 0.0005 }
  },
  "cooling": { "top": { "ambient": 25, "heat_transfer": 10, "emissivity": 0.8 } },
  "time": { "end": 600, "report_every": 10, "max_step": 0.05 },
  "liquid_cutoff": 0.5,
  "regions": [
    { "material": "chill", "temperature": 25,
      "shape": { "cylinder": { "radius": 0.06, "bottom": 0, "top": 0.08 } } },
    { "material": "casting", "temperature": 680,
      "shape": { "cylinder": { "radius": 0.04, "bottom": 0.01, "top": 0.04 } } },
    { "material": "casting", "temperature": 680,
      "shape": { "cylinder": { "radius": 0.01, "bottom": 0.04, "top": 0.06 } } },
    { "material": "feeder", "temperature": 680,
      "shape": { "cylinder": { "radius": 0.04, "bottom": 0.06, "top": 0.08 } } }
  ]
}
