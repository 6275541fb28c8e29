# Reviews

## 2027-01-06, at 3c6d5d3
One bug was found.

### Bug: a small bar of pure metal gets false pockets at the default settings
This is an aluminum bar, 20 mm across, in sand. The metal and the sand are the chilled ball's, with
shrinkage added.

    { "grid": { "radius": 0.02, "height": 0.04, "columns": 10, "rows": 40 },
      "metal": { "density": 2550, "latent_heat": 397000, "solidus": 660, "liquidus": 660,
        "solid": { "specific_heat": 1100, "conductivity": 215 },
        "liquid": { "specific_heat": 1180, "conductivity": 92 }, "shrinkage": 0.03 },
      "mold_materials": { "sand": { "density": 1550, "specific_heat": 1050, "conductivity": 0.7 } },
      "regions": [
        { "material": "sand", "temperature": 25,
          "shape": { "cylinder": { "radius": 0.02, "bottom": 0, "top": 0.04 } } },
        { "material": "casting", "temperature": 730,
          "shape": { "cylinder": { "radius": 0.01, "bottom": 0, "top": 0.03 } } },
        { "material": "feeder", "temperature": 730,
          "shape": { "cylinder": { "radius": 0.01, "bottom": 0.03, "top": 0.04 } } } ],
      "cooling": { "side": { "ambient": 25, "heat_transfer": 10 } },
      "time": { "end": 600, "report_every": 600 } }

**The right answer is no pocket,** and no cavity in the casting. The ends are insulated and every row
is the same, so each ring of casting stays liquid just as long as the feeder's ring above it. SPEC.md
and rule 1 of NOTES.md allow a pocket only when liquid loses its last path.

**The program reports two,** with exit code 0 and no warning:

    Pocket 1: cut off from the feeder at 47.992 s
      place   r 1, z 8 mm, within r 0.0 to 2, z 0.0 to 16.0 mm
      volume  0.201 cm3, of which 0.0779 cm3 is liquid
    Pocket 2: cut off from the feeder at 48.058 s
      place   r 1, z 29.0 mm, within r 0.0 to 2, z 28.0 to 30.0 mm
      volume  0.0251 cm3, of which 0.00763 cm3 is liquid
    ...
    Cavities: 0.00257 cm3 in the casting, 0.374 cm3 in the feeder.

- The cells on the axis should all freeze at once, but their saved `frozen_at` differ by 45 ms.
- The count changes with settings that shouldn't matter. It's 1 with `report_every` 10, 5 on 40 x 80
  cells, and 0 on 10 x 20.
- It's common. Of 240 such bars, 20 to 200 mm across, on various grids and with a `max_step` of 1 to 5,
  47 got false pockets.
- The bar needn't be even. With the feeder at 750 °C, on 40 x 80 cells, it freezes toward its feeder and
  still gets two pockets, at 47.717 and 47.747 s. It gets none with a `max_step` of 0.1 or 0.01.
- It isn't the limit that README.md names, which is for a bar that takes days or has a loose `residual`.
  A pocket remains with `pocket_time` 0.1, and with `residual` 1e-8.
- The job above gets no pocket with any one of `max_step` 0.1, `residual` 1e-9, `pocket_time` 1, a
  `liquidus` of 660.01, or the liquid's `conductivity` at 215.

### For the owner to decide
README.md or NOTES.md allows each of these, but they could mislead an engineer.

1. **An emptied cell still holds heat, which now bears on how long a cover can wait.** With README.md's
   cover on the wheel, the feeder "froze last at r 1.25, z 188.8 mm, at 1452.73 s". That cell is wholly
   cavity. Should the report say when the last place to freeze, or a path, is empty?
2. **Metal that melts feeds nothing, and doesn't shrink.** A feeder that starts 10 K below its melting
   point, and is melted by its casting, counts as feeding it and freezes last. Yet it gets no cavity,
   and all 1.88 cm3 of pipe is in the casting. A feeder that's melted again by a hot change, as for an
   exothermic topping, also leaves pipe in its casting. Should melting give liquid back?
3. **A high `pocket_time`, which README.md suggests against false pockets, changes the answer silently.**
   At 30, the wheel's pocket comes at 157 s in place of 129 s, with 20.2 cm3 of cavity in place of 26.3.
   At 10000 it has no pocket, and "The pipe stays in the feeder." Should there be a warning?
4. **"Pockets: 0" doesn't mean a sound casting.** It's printed for a feeder below its casting, and for one
   that runs empty. Only the pipe's lines give that away, and a job with no `shrinkage` has none.
5. **An outline that crosses itself at one of its corners counts as touching.** The polygon
   `[[0,0],[0.02,0.02],[0.02,0],[0,0.02]]` is refused. With `[0.01,0.01]` before its last corner, it's the
   same hourglass, and is run. Should it be refused too?

### What else was tried, with no bug
- About 40 odd or wrong jobs: each rule of `changes`, an `at` from 5e-324 to 1e308, one a rounding away
  from a report or the end, nulls, repeated or misspelled fields, and a byte-order mark.
- The wheel's saved results are the same with empty lists, with changes at the end time, and with a
  change of any one surface to its own values at a report time.
- 681 random molds with changes, some of them hot. None panicked, stopped, stepped past a change or
  had more cavity than a cell's volume. In 488 with no heating, tighter tolerances and shorter steps left the
  number of pockets alone, and the cavities of those that froze added up.
- Both examples with covers, 10,000 changes, cutoffs from 0 to 0.999999, no superheat, and tight and
  loose tolerances. The covered wheel on 97,000 cells took 100 s, and the ball on 54,000 took 114 s.
- A job that's piped in or cut short, results given as a job, a full standard output, and `--out` as a
  link, a link to the job, a folder or a pipe.
