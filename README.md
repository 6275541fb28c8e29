# moldfront

moldfront shows a foundry engineer how metal will freeze in a round mold, and where the casting may be
left hollow. You describe the shapes, the materials and the cooling in a job file, and it prints how
the solid advances and where the casting freezes last.

Metal shrinks as it freezes, so a casting needs a supply of liquid until it's solid. The report and
this page use these words:

- The **feeder** is a reservoir of metal that's joined to the casting. Liquid is **fed** while it has a
  liquid path to the feeder.
- A **pocket** is a body of liquid that has no such path, usually because a thinner part froze first.
- A **cavity** is the empty space that shrinkage leaves. The **pipe** is the cavity that forms in fed
  metal. In a sound casting, it stays in the feeder.
- The mold is the same all the way around its axis, so the program works on a grid of radius and height.
  Each **cell** of that grid stands for a ring.
- A cell counts as liquid while its liquid fraction is above the **cutoff**. The **front** is the
  boundary between those cells and the solid metal.

## Running a job
From the top of the project, build the program and run it on a steel wheel in sand:

    stet build -o tmp/moldfront
    tmp/moldfront examples/wheel.json

The wheel's thin web freezes first, and cuts off its rim. Each line in square brackets stands for lines
that are left out here.

    76 x 80 cells of 2.5 x 2.5 mm, casting 2865.1 cm3, feeder 508.9 cm3

         time s     solid %     fed cm3 trapped cm3   liquid lies within
           0.00         0.0      3374.0         0.0   r 0.0 to 150.0, z 40.0 to 190.0 mm
         120.00        49.4      2350.0         0.0   r 0.0 to 147.5, z 45.0 to 190.0 mm
    Pocket 1: cut off from the feeder at 129.301 s
      place   r 121.6, z 70.0 mm, within r 70.0 to 147.5, z 47.5 to 92.5 mm
      volume  1413.6 cm3, of which 875.0 cm3 is liquid
         240.00        75.5       669.1       571.4   r 0.0 to 135.0, z 57.5 to 190.0 mm
    [nine more rows, and a drawing of the order of freezing]

    Finished at 1243.98 s: all of the metal is solid.
    The casting froze last at r 1.25, z 108.8 mm, at 803.96 s.
    The feeder froze last at r 1.25, z 158.8 mm, at 1243.80 s.
    Pockets: 1.
    [the number of steps, their largest errors, and a drawing of the cavities]

    Cavities: 26.3 cm3 in the casting, 75.0 cm3 in the feeder.
    Pipe: 75.0 cm3, within r 0.0 to 45.0, z 152.5 to 190.0 mm.
    The pipe stays in the feeder.
    Cavity of pocket 1: 26.3 cm3, within r 102.5 to 135.0, z 70.0 to 92.5 mm.

Here `r` is the radius and `z` is the height. A pocket's place is its mean radius and height, and its
volume is that of its cells' rings.

The other example is a ball that freezes toward its feeder, and so has no pocket. `--maps` also draws
the front at each report, and `--out` saves the pockets, fronts, accepted steps and final cells as JSON:

    tmp/moldfront examples/chilled_ball.json --maps --out tmp/results.json

| Exit code | Meaning |
|-|-|
| 0 | All of the metal froze, or the end time came |
| 1 | An error stayed above tolerance. The accepted steps are still shown and saved |
| 2 | The job or the command line is wrong |
| 3 | The results can't be saved |
| 101 | The report couldn't be printed, or the program has a bug |
| 102 | Memory ran out, as it does if the grid is too large |

## The job file
Start from a file in examples/. Units are SI (m, s, kg, J, W), with temperatures in °C, here and in
the results. Heights are measured from the bottom of the grid. Defaults are in brackets.

| Field | What it holds |
|-|-|
| `grid` | `radius` and `height`, divided evenly into `columns` and `rows` |
| `metal` | `density`, `latent_heat`, `solidus`, `liquidus` (the same, for a pure metal), and the `specific_heat` and `conductivity` of the `solid` and the `liquid` |
| `metal.shrinkage` | The share of its volume that liquid loses on freezing, which is 0 or more and below 1 [0] |
| `mold_materials` | For each name, `density`, `specific_heat`, `conductivity`, and `contact_resistance` against the metal in m²K/W [0] |
| `regions` | Each has a `material` (`casting`, `feeder` or a mold material), a starting `temperature` and a `shape`. Later ones cover earlier ones, and what's left is air |
| a `shape` | A `cylinder` (`radius`, `inner_radius` [0], `bottom`, `top`), a `sphere` (`radius`, `center_height`), or a `polygon` of [radius, height] corners that's turned about the axis |
| `cooling` | For the exposed `top`, `side` and `bottom` faces: `ambient`, `heat_transfer` in W/m²K, `emissivity` [0] and `changes` [none]. One that's left out is insulated |
| a change | `at`, and the `ambient`, `heat_transfer` and `emissivity` [0] from then on |
| `time` | `end`, `report_every`, `max_step` [1] and `min_step` [1e-6] |
| `liquid_cutoff` | A cell counts as liquid while its liquid fraction is above this [0.3] |
| `tolerances.residual` | A step's heat imbalance in its worst cell, as the kelvins that it would warm that cell by [1e-6] |
| `tolerances.energy` | The heat made or lost since the start, as a share of all the metal's latent heat [1e-6] |
| `tolerances.max_iterations` | For each attempt at a step [30] |
| `tolerances.pocket_time` | How exact a pocket's time is, in seconds, as "How it works" explains [0.001] |

## Shrinkage
If `metal.shrinkage` is above 0, the report goes on, however the run ended, with a drawing of the
cavities and their sizes. A character is `O` if any of its cells is at least half empty, and `o` if
any is partly empty. The wheel's report above ends with such sizes. Its feeder is large enough to
hold the pipe, but its rim is cut off, and gets a cavity of its own.

A feeder that's too small gives a line such as "The pipe takes 2.51 cm3 from the casting." `--out`
adds `pipe`, and a `cavity` for each pocket, with `volume`, `in_casting` and, unless it's empty,
`extent`. Each metal cell gets its `cavity` too, in m³.

The cavities follow from six rules.

1. A cell that starts above the cutoff holds its ring's volume times its liquid fraction as liquid.
   Other cells hold none.
2. While a cell holds liquid, its solid grows by its ring's volume times any fall of its liquid
   fraction below its lowest so far. Each cm³ of solid uses 1 / (1 - shrinkage) cm³ of liquid.
3. The loss is made up from higher rows of the cell's body, which is the face-joined cells that count as
   liquid. A cell may give only if a path through the body joins the two without rising above the
   giver's row. So metal doesn't climb out of a well, but two arms that are joined below drain together.
   Of the cells that may give, those in the highest row with liquid do, in proportion to their liquid,
   and what each gives becomes cavity in it. What none can give is cavity in the freezing cell.
4. When cells fall to the cutoff, the rest of their liquid freezes at once, lowest first, and is fed
   in the same way before they leave their body.
5. Melting gives no liquid back, and no cavity is refilled.
6. Cavity that forms in a fed body is the pipe's. From the moment that a pocket is cut off until it's
   fed again, cavity that forms in it is that pocket's. Its parts keep its number if it splits, and
   pockets that melt together go on under the lowest number.

## Cooling that changes
`top`, `side` and `bottom` may each have a list of `changes`. If you put this in place of the `top` in
examples/wheel.json, the feeder is open for 90 s, and is then covered with insulating powder:

    "top": { "ambient": 25, "heat_transfer": 12, "emissivity": 0.8,
             "changes": [ { "at": 90, "ambient": 25, "heat_transfer": 5 } ] }

To find how long the cover can wait, run the job with several values of `at`, and compare the pockets
and cavities.

- A surface starts with its own values. From a change's `at`, in seconds from the start, it has that
  change's values, until the next one. The other two surfaces aren't affected.
- A change is whole, with the same fields, ranges and defaults as a surface. So the cover above has an
  `emissivity` of 0, and not 0.8. A change has no `changes` of its own.
- Each `at` has to be above 0, and above the one before it. Otherwise the job is refused, with a message
  that names the list, such as `cooling.top.changes`.
- An empty list is the same as none. A change at or after `time.end` does nothing.
- A change adds no row, line or field to the report or the results.
- A change covers all of its surface, so this cover lies on the mold's top as well as the feeder's. For
  a spray that starts later, give the surface a `heat_transfer` of 0 to begin with.

## How it works
Each step is backward Euler on the cells' enthalpies, which are their heat contents, latent heat
included. It's iterated by Newton's method, with the conductances from the start of the step. A step
that misses a tolerance is thrown away and halved, and if it still misses at `min_step`, the run
stops. In a slow or long run, steps aim for a residual below the tolerance, so that their errors
don't add up to false pockets. Paths to the feeder are checked whenever cells pass the cutoff within
a step, so a pocket's time isn't rounded to a step's end. A step ends at each change of cooling, so
a change takes effect at its `at` exactly, however briefly it lasts.

Cells that pass the cutoff within `pocket_time` of the first of them are all taken to do so when the
last one does, wherever steps and reports fall. Otherwise rounding would break a wall that freezes
evenly into false pockets. Until that much time has gone by, a report shows those cells as they were.
Shrinkage follows the same groups, so a cell that dips below the cutoff and is back within its group
keeps its liquid.

The tolerances say how well the grid's equations are solved, and not whether the grid is fine
enough, so run again with more cells and a lower `max_step` to see that. The wheel takes about 2 s
with 6,000 cells, and 100 s with 100,000, a fifth of it for shrinkage. Heat moves only by conduction,
and the liquid that feeds shrinkage carries none.

## Limits
### Try a finer grid
- A bar that's only one cell in radius may get a false pocket if its feeder is hotter, chiefly in a die.
  Give it two cells or more.
- One-cell pockets along a sloping wall may come from the grid, since liquid passes through a cell's
  faces and never across a corner. Try other grids.
- Cells that are too coarse to show ribs needn't show their gain in area, and give about the smooth
  surface's answer. Several coarse grids may then agree. The bare bar in test/ribbed_bar.json has ribs
  1 mm deep. It takes 153 s with cells of 1, 1.25 or 2.5 mm, as a smooth one nearly does, and 130 s with
  cells of 0.25 mm. With cells of about 2 mm (12 by 30), it takes 2.2% longer than the smooth one.

### Check the tolerances
- A pocket's time is exact to within `pocket_time`. One that lasts for less may go unreported, so a
  casting that freezes in milliseconds needs a lower `pocket_time`.
- A high `pocket_time` can delay or hide a real pocket, with no warning. At 30, the wheel's comes at 157 s
  in place of 129 s, and at 10000 it has none.
- A `residual` that's far looser than the default may break a wall that freezes evenly into false pockets.

### Read the cavities as well as the pockets
- "Pockets: 0." doesn't prove a sound casting. It's printed for a feeder that runs empty or is too low,
  so give the metal its `shrinkage`, and read the pipe's lines too.
- Any liquid cell of the feeder counts as feeding the liquid that it's joined to, whatever its height,
  and even under a frozen top. So a feeder that's wholly below its casting gives no pocket, though
  it makes up none of the casting's shrinkage.
- A cell that shrinkage has emptied still conducts heat, gives up its latent heat and counts as liquid
  for paths. So an empty feeder still counts as feeding, and a pocket may hold less liquid than its
  report says. The last place to freeze may be an empty cell.
- Metal that melts feeds nothing, and doesn't shrink. A feeder that starts solid and is then melted counts
  for paths, but makes up none of the casting's shrinkage.

### Look twice at a pocket's lines
- Liquid that never had a path to the feeder is a pocket too. It's reported when it first appears, at
  the start or on melting, and is marked "never fed".
- A pocket's volume is that of its cells' whole rings, though they may be partly frozen. The liquid
  that's left in them is given beside it.

### Check the shapes yourself
- An outline that crosses itself exactly at a corner counts as touching, and isn't refused.
- In a drawing, a character shows its middle cell. If that isn't metal and another of its cells is, it
  shows that one: the lowest, then the innermost. Pockets and cavities come before either. So no wall is
  left out, but a thin core or gap may be hidden. `--out` gives every cell.

### Ask for less if a run is too slow or too large
- The number of steps has no limit, and a run goes on while any step down to `min_step` meets the
  tolerances. With a `residual` of 1e-13, which is near rounding, the ball takes over 10 minutes in
  place of 2 s.
- There's no largest grid. One that's too large for memory ends with exit code 102.

## What's proved
`stet prove` shows that these hold for every input. They're about the cells as the program has computed
them, so they don't rule out a false pocket that comes from numerical error. Each topic comes up again
under "What's only tested", which says where its proofs stop.

- **Liquid.** After each step, a cell counts as liquid exactly when it's metal and its enthalpy is above
  the cutoff's. The paths and a report's front may lag that by `pocket_time`.
- **Paths.** Whenever the paths are checked, a cell counts as fed exactly when it has a liquid path to the
  feeder. However a run ends, they're checked for its final cells.
- **Pockets.** At each check, all liquid that has just lost its last path is put in a new pocket. So is
  liquid that appears with no path, unless it's joined to some that was already trapped. No solid or fed
  cell is put in one. Each pocket is one whole body of liquid, and no check reports a cell twice. A pocket
  that only shrinks, splits or grows doesn't count as a new one. The run's pockets are just those that the
  checks found, in order.
- **Tolerances.** The residual and the total energy error are checked at every step, from the enthalpies
  before and after it, and a step is kept only if both are within tolerance.
- **Stopping.** A run stops for its tolerances exactly when it gives up on a step, and it only gives up on
  one that it tried and found out of tolerance. That step changes no cell, and adds no step, pocket, cavity
  or freezing time.
- **The last place to freeze.** The place that's named has the latest freezing time in the casting or the
  feeder, and is named only once all of that part is solid.
- **Shrinkage.** The search for bodies of liquid only puts cells together if liquid paths join them.
  Freezing a list of cells changes no liquid or cavity outside that list, raises no cell's liquid and
  shrinks no cavity.
- **Cooling.** Each surface is turned into a schedule, which has its own values and just those of its
  changes that come before the end time. At any time, a schedule gives the `ambient`, `heat_transfer` and
  `emissivity` of its latest change, or the surface's own before the first. No step runs past a change in
  a schedule.
- **Finishing early.** The metal counts as frozen for good only if all of it is solid, and no schedule's
  `ambient` is above the solidus, then or after a later change.

## What's only tested
`stet test --scripts` tries these on examples and on generated jobs. None of them is proved.

- **The heat flow** is tested against heat balances and exact solutions. For bare metal, they're a flat
  front (within 0.5%), and a round front, a ball, a cooling cylinder and an alloy whose liquid conducts
  less than its solid (1%). In a mold (1%), they're a pure metal and an alloy on iron, and through a
  contact resistance, an alloy on sand, a round front and a ball.
- **The area** that heat leaves through is tested against that of generated balls, cones and rings (2%).
  Generated ribs on any slope have at least the smooth surface's area, and at most their true one (2%).
- **Liquid.** Tests check the enthalpy that's worked out for the cutoff from the metal's properties.
- **Paths and pockets.** The moments of the checks before the last, the grouping by `pocket_time`, and a
  pocket's time, place and volume are tested by hand and against a separate model of whole runs on
  generated molds. Generated bars that freeze evenly, or toward their feeder, get no pocket. Those are in
  sand, 20 to 200 mm across and two cells or more in radius, of pure metal or an alloy, with a `max_step`
  up to 5.
- **Tolerances.** The proof uses the program's own temperatures, volumes, heat flows and sum of the energy.
  So each accepted step's errors are tested against a separate model on generated molds.
- **Stopping.** Tests check that steps do converge, how long they are, and that a step is shortened as far
  as `min_step` before the run gives up.
- **The last place to freeze.** Tests check the freezing times themselves.
- **Shrinkage.** Between the search and the freezing, `tiers_of` rebuilds a body's cells row by row. That
  it keeps just those cells is only tested, and so it isn't proved that the cells which are frozen together
  are joined. Tests also check that a body leaves out no cell that's joined to it, that the right body is
  frozen at the right moment, and which of its cells may give to which.
- **The cavities'** sizes, places and owners are tested by hand and against a separate model of whole runs
  on generated molds. That covers that metal never rises above the row that it came from, that the cavities
  add up to the shrinkage times the liquid used, and that no cell loses more than it held. Tests also check
  that shrinkage changes no temperature, step, front or pocket.
- **Cooling.** Tests check that the run is given each surface's schedule up to your `time.end`, and that
  each face is cooled by its own surface's. The heat that leaves as the cooling changes is tested by hand,
  and the models of steps, pockets and cavities are all run with generated changes.
- **Finishing early.** Tests check that the mold mustn't be above the solidus either, and that a run
  finishes before `time.end` just when the metal is frozen for good.
- **Files and the report.** Tests cover reading the job and drawing it on the grid, and all that's printed
  or saved, including the reason for a stop.
