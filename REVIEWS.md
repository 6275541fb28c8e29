# Reviews
Both bugs below have been fixed, and so have the climbing metal and the missing walls. The owner settled
the other questions, and README.md gives each as a limit.

## 2027-01-06, a second review, at cde54b5
One new bug was found. The code hasn't changed since the review below, so its bug is still open.

### Bug: fine ribs make a casting freeze more slowly than a smooth one
This is a bare aluminum bar, 40 mm across, with 45° ribs that are 1 mm deep and 2 mm apart, like a
thread. Its cells are 2.5 mm, like the wheel's. At the `...`, the corners go on in the same way, one
for each millimeter of height.

    { "grid": { "radius": 0.025, "height": 0.06, "columns": 10, "rows": 24 },
      "metal": { "density": 2550, "latent_heat": 397000, "solidus": 660, "liquidus": 660,
        "solid": { "specific_heat": 1100, "conductivity": 215 },
        "liquid": { "specific_heat": 1180, "conductivity": 92 } },
      "regions": [
        { "material": "casting", "temperature": 730,
          "shape": { "polygon": [[0, 0], [0.0195, 0], [0.0205, 0.001], [0.0195, 0.002], ...,
                                 [0.0205, 0.059], [0.0195, 0.06], [0, 0.06]] } },
        { "material": "feeder", "temperature": 730,
          "shape": { "cylinder": { "radius": 0.005, "bottom": 0, "top": 0.06 } } } ],
      "cooling": { "top": { "ambient": 25, "heat_transfer": 100 },
        "side": { "ambient": 25, "heat_transfer": 100 },
        "bottom": { "ambient": 25, "heat_transfer": 100 } },
      "time": { "end": 7200, "report_every": 600 } }

**It should freeze sooner than a smooth bar of radius 20 mm,** which takes 152 s on each grid tried. It
has the same volume, and its side has 41% more area. NOTES.md says that a sloping surface is cooled, or
meets the mold, over its true area. A grid that's too coarse to show the ribs could fairly give the smooth
bar's time, but not a longer one.

**The program takes 193 s,** which is 27% longer, with exit code 0 and no warning:

| Cell size, mm | 2.5 | 1.25 | 1 | 0.625 | 0.5 | 0.3125 | 0.25 |
|-|-|-|-|-|-|-|-|
| The last cell freezes at, s | 193.29 | 193.40 | 195.10 | 129.95 | 145.22 | 130.81 | 130.29 |

- README.md's check, to run again with more cells and a lower `max_step`, seems to confirm the wrong
  answer. The first three grids agree to 1%, and `max_step` 0.05 with `residual` 1e-9 gives 193.22 s.
- It happens in a mold too. In an insulated die of the ball's `chill`, 60 mm in radius and at 25 °C, the
  smooth bar takes 16.3 s. The ribbed one takes 20.9 s with cells of 2.5 or 1.25 mm, and 15.5 s with 0.5 mm.

### For the owner to decide
The written rules allow each of these, but they could mislead an engineer.

1. **Metal climbs out of a feeder's well, through an empty neck.** That follows README.md's shrinkage
   rule 3, since an emptied cell counts as liquid for paths. But rule 9 of NOTES.md says that metal never
   runs uphill. Which should give way?
   - The job has the metal above with `shrinkage` 0.06, at 730 °C. The ball's `sleeve`, at 25 °C, fills a
     grid of 0.15 x 0.16 m and 60 x 64 cells. Only the bottom is cooled, to 25 °C at 3000 W/m²K.
   - The casting is `[[0.06,0],[0.15,0],[0.15,0.04],[0.07,0.12],[0.06,0.12]]`. The feeder is two cylinders:
     a well of radius 0.05 from 0.04 to 0.12, and a neck of radius 0.07 from 0.12 to 0.13.
   - The neck is the well's only way out, and is wholly empty by 50 s. By 135 s the well has lost 77.6 cm3,
     though none of it has frozen. So the casting gets 56.9 cm3 of cavity, in place of about 134.
2. **A sloping wall gets one-cell pockets that come and go with the grid.** Liquid never passes across a
   corner, so the tip of a slanted wedge of liquid keeps breaking off. Should a pocket of one cell be marked
   as too small for the grid?
   - The job has the wheel's materials, temperatures and cooling, with sand filling a grid of 0.14 x 0.2 m.
     The casting is `[[0.1,0.03],[0.117,0.03],[0.043,0.11],[0.02,0.11]]`. Its feeder has radius 0.055, from
     0.11 to 0.18, in a sleeve of radius 0.075, from 0.11 to 0.2.
   - Cells of 4, 2, 1.33, 1, 0.67 and 0.5 mm give 9, 5, 0, 11, 0 and 0 pockets. At 1 mm, a `liquid_cutoff`
     of 0.7 gives 36. A tapered wall that stands upright got none.
   - It isn't the first review's bug. This is an alloy, and `max_step` 0.1 leaves all 5 pockets at 2 mm.
3. **The drawings can leave out a wall that the grid has.** Put the wheel's web from 0.0625 to 0.07, which
   is three cells thick. `--maps` then draws mold in its place, and shows the rim as fed with nothing
   joining it to the hub. The order of freezing has no web either. Should metal show in preference to mold?

### What else was tried, with no bug
- Both examples turned upside down, and on a grid with twice the radius or height. The freezing times and
  pockets stay the same.
- 56 runs of the examples, nearly all with odd properties or settings: a copper mold, a sleeve of air, a
  mold at or above the melting point, a freezing range of 1e-9 K, almost no latent heat, fixed steps of up to
  100 s, 1 to 3 iterations, and an `energy` down to 1e-15. Each finished, or stopped and said why.
- The ball as a polygon of 100 or 20,000 edges, and the former reversed, closed or with each corner doubled.
  All freeze within 0.1% of the sphere's time. A repeated region or material, two shapes in one region and a
  corner of three numbers are refused.
- A ball in a thin insulating shell, against a heat balance. It's within 5% if the shell is two cells thick,
  or four or more, and 9% at 2.5 cells. A shell that's thinner than a cell freezes up to 56% too soon.
- 52 bars whose spray is turned off partway, some with no superheat and a cutoff of 0. None got a false
  pocket, or had its casting melt again.

## 2027-01-06, at 3c6d5d3
One bug was found.

### Bug: a small bar of pure metal gets false pockets at the default settings
This is an aluminum bar, 20 mm across, in sand. The metal and the sand are the chilled ball's, with
shrinkage added.

    { "grid": { "radius": 0.02, "height": 0.04, "columns": 10, "rows": 40 },
      "metal": { "density": 2550, "latent_heat": 397000, "solidus": 660, "liquidus": 660,
        "solid": { "specific_heat": 1100, "conductivity": 215 },
        "liquid": { "specific_heat": 1180, "conductivity": 92 }, "shrinkage": 0.03 },
      "mold_materials": { "sand": { "density": 1550, "specific_heat": 1050, "conductivity": 0.7 } },
      "regions": [
        { "material": "sand", "temperature": 25,
          "shape": { "cylinder": { "radius": 0.02, "bottom": 0, "top": 0.04 } } },
        { "material": "casting", "temperature": 730,
          "shape": { "cylinder": { "radius": 0.01, "bottom": 0, "top": 0.03 } } },
        { "material": "feeder", "temperature": 730,
          "shape": { "cylinder": { "radius": 0.01, "bottom": 0.03, "top": 0.04 } } } ],
      "cooling": { "side": { "ambient": 25, "heat_transfer": 10 } },
      "time": { "end": 600, "report_every": 600 } }

**The right answer is no pocket,** and no cavity in the casting. The ends are insulated and every row
is the same, so each ring of casting stays liquid just as long as the feeder's ring above it. SPEC.md
and rule 1 of NOTES.md allow a pocket only when liquid loses its last path.

**The program reports two,** with exit code 0 and no warning:

    Pocket 1: cut off from the feeder at 47.992 s
      place   r 1, z 8 mm, within r 0.0 to 2, z 0.0 to 16.0 mm
      volume  0.201 cm3, of which 0.0779 cm3 is liquid
    Pocket 2: cut off from the feeder at 48.058 s
      place   r 1, z 29.0 mm, within r 0.0 to 2, z 28.0 to 30.0 mm
      volume  0.0251 cm3, of which 0.00763 cm3 is liquid
    ...
    Cavities: 0.00257 cm3 in the casting, 0.374 cm3 in the feeder.

- The cells on the axis should all freeze at once, but their saved `frozen_at` differ by 45 ms.
- The count changes with settings that shouldn't matter. It's 1 with `report_every` 10, 5 on 40 x 80
  cells, and 0 on 10 x 20.
- It's common. Of 240 such bars, 20 to 200 mm across, on various grids and with a `max_step` of 1 to 5,
  47 got false pockets.
- The bar needn't be even. With the feeder at 750 °C, on 40 x 80 cells, it freezes toward its feeder and
  still gets two pockets, at 47.717 and 47.747 s. It gets none with a `max_step` of 0.1 or 0.01.
- It isn't the limit that README.md names, which is for a bar that takes days or has a loose `residual`.
  A pocket remains with `pocket_time` 0.1, and with `residual` 1e-8.
- The job above gets no pocket with any one of `max_step` 0.1, `residual` 1e-9, `pocket_time` 1, a
  `liquidus` of 660.01, or the liquid's `conductivity` at 215.

### For the owner to decide
README.md or NOTES.md allows each of these, but they could mislead an engineer.

1. **An emptied cell still holds heat, which now bears on how long a cover can wait.** With README.md's
   cover on the wheel, the feeder "froze last at r 1.25, z 188.8 mm, at 1452.73 s". That cell is wholly
   cavity. Should the report say when the last place to freeze, or a path, is empty?
2. **Metal that melts feeds nothing, and doesn't shrink.** A feeder that starts 10 K below its melting
   point, and is melted by its casting, counts as feeding it and freezes last. Yet it gets no cavity,
   and all 1.88 cm3 of pipe is in the casting. A feeder that's melted again by a hot change, as for an
   exothermic topping, also leaves pipe in its casting. Should melting give liquid back?
3. **A high `pocket_time`, which README.md suggests against false pockets, changes the answer silently.**
   At 30, the wheel's pocket comes at 157 s in place of 129 s, with 20.2 cm3 of cavity in place of 26.3.
   At 10000 it has no pocket, and "The pipe stays in the feeder." Should there be a warning?
4. **"Pockets: 0" doesn't mean a sound casting.** It's printed for a feeder below its casting, and for one
   that runs empty. Only the pipe's lines give that away, and a job with no `shrinkage` has none.
5. **An outline that crosses itself at one of its corners counts as touching.** The polygon
   `[[0,0],[0.02,0.02],[0.02,0],[0,0.02]]` is refused. With `[0.01,0.01]` before its last corner, it's the
   same hourglass, and is run. Should it be refused too?

### What else was tried, with no bug
- About 40 odd or wrong jobs: each rule of `changes`, an `at` from 5e-324 to 1e308, one a rounding away
  from a report or the end, nulls, repeated or misspelled fields, and a byte-order mark.
- The wheel's saved results are the same with empty lists, with changes at the end time, and with a
  change of any one surface to its own values at a report time.
- 681 random molds with changes, some of them hot. None panicked, stopped, stepped past a change or
  had more cavity than a cell's volume. In 488 with no heating, tighter tolerances and shorter steps left the
  number of pockets alone, and the cavities of those that froze added up.
- Both examples with covers, 10,000 changes, cutoffs from 0 to 0.999999, no superheat, and tight and
  loose tolerances. The covered wheel on 97,000 cells took 100 s, and the ball on 54,000 took 114 s.
- A job that's piped in or cut short, results given as a job, a full standard output, and `--out` as a
  link, a link to the job, a folder or a pipe.
