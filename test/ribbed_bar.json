{
  "grid": { "radius": 0.025, "height": 0.06, "columns": 10, "rows": 24 },
  "metal": {
    "density": 2550, "latent_heat": 397000, "solidus": 660, "liquidus": 660,
    "solid": { "specific_heat": 1100, "conductivity": 215 },
    "liquid": { "specific_heat": 1180, "conductivity": 92 }
  },
  "mold_materials": {
    "chill": { "density": 7200, "specific_heat": 550, "conductivity": 45, "contact_resistance": 0.0005 }
  },
  "regions": [
    { "material": "casting", "temperature": 730,
      "shape": { "polygon": [[0, 0], [0.0195, 0.0], [0.0205, 0.001], [0.0195, 0.002],
        [0.0205, 0.003], [0.0195, 0.004], [0.0205, 0.005], [0.0195, 0.006],
        [0.0205, 0.007], [0.0195, 0.008], [0.0205, 0.009], [0.0195, 0.01],
        [0.0205, 0.011], [0.0195, 0.012], [0.0205, 0.013], [0.0195, 0.014],
        [0.0205, 0.015], [0.0195, 0.016], [0.0205, 0.017], [0.0195, 0.018],
        [0.0205, 0.019], [0.0195, 0.02], [0.0205, 0.021], [0.0195, 0.022],
        [0.0205, 0.023], [0.0195, 0.024], [0.0205, 0.025], [0.0195, 0.026],
        [0.0205, 0.027], [0.0195, 0.028], [0.0205, 0.029], [0.0195, 0.03],
        [0.0205, 0.031], [0.0195, 0.032], [0.0205, 0.033], [0.0195, 0.034],
        [0.0205, 0.035], [0.0195, 0.036], [0.0205, 0.037], [0.0195, 0.038],
        [0.0205, 0.039], [0.0195, 0.04], [0.0205, 0.041], [0.0195, 0.042],
        [0.0205, 0.043], [0.0195, 0.044], [0.0205, 0.045], [0.0195, 0.046],
        [0.0205, 0.047], [0.0195, 0.048], [0.0205, 0.049], [0.0195, 0.05],
        [0.0205, 0.051], [0.0195, 0.052], [0.0205, 0.053], [0.0195, 0.054],
        [0.0205, 0.055], [0.0195, 0.056], [0.0205, 0.057], [0.0195, 0.058],
        [0.0205, 0.059], [0.0195, 0.06], [0, 0.06]] } },
    { "material": "feeder", "temperature": 730,
      "shape": { "cylinder": { "radius": 0.005, "bottom": 0, "top": 0.06 } } }
  ],
  "cooling": {
    "top": { "ambient": 25, "heat_transfer": 100 },
    "side": { "ambient": 25, "heat_transfer": 100 },
    "bottom": { "ambient": 25, "heat_transfer": 100 }
  },
  "time": { "end": 7200, "report_every": 600 }
}
