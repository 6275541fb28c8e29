{
  "grid": { "radius": 0.19, "height": 0.2, "columns": 76, "rows": 80 },
  "metal": {
    "density": 7400, "latent_heat": 270000, "solidus": 1450, "liquidus": 1505, "shrinkage": 0.03,
    "solid": { "specific_heat": 680, "conductivity": 31 },
    "liquid": { "specific_heat": 800, "conductivity": 27 }
  },
  "mold_materials": {
    "sand": { "density": 1550, "specific_heat": 1100, "conductivity": 1.0, "contact_resistance": 0.001 },
    "sleeve": { "density": 500, "specific_heat": 900, "conductivity": 0.3 }
  },
  "regions": [
    { "material": "sand", "temperature": 25,
      "shape": { "cylinder": { "radius": 0.19, "bottom": 0, "top": 0.17 } } },
    { "material": "sleeve", "temperature": 25,
      "shape": { "cylinder": { "radius": 0.06, "bottom": 0.11, "top": 0.2 } } },
    { "material": "casting", "temperature": 1560,
      "shape": { "polygon": [[0, 0.04], [0.025, 0.04], [0.035, 0.11], [0, 0.11]] } },
    { "material": "casting", "temperature": 1560,
      "shape": { "cylinder": { "radius": 0.11, "bottom": 0.06, "top": 0.08 } } },
    { "material": "casting", "temperature": 1560,
      "shape": { "cylinder": { "inner_radius": 0.11, "radius": 0.15, "bottom": 0.04, "top": 0.1 } } },
    { "material": "feeder", "temperature": 1560,
      "shape": { "cylinder": { "radius": 0.045, "bottom": 0.11, "top": 0.19 } } }
  ],
  "cooling": {
    "top": { "ambient": 25, "heat_transfer": 12, "emissivity": 0.8 },
    "side": { "ambient": 25, "heat_transfer": 10, "emissivity": 0.8 },
    "bottom": { "ambient": 25, "heat_transfer": 5 }
  },
  "time": { "end": 7200, "report_every": 120, "max_step": 2 },
  "tolerances": { "residual": 1e-6, "energy": 1e-6 }
}
