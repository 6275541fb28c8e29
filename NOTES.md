# Notes

## Rules that must always hold
1. I'm told of a pocket at the moment that it loses its last liquid path to the feeder: never while
   it has one, and not again as it shrinks or splits. If melting gives it a path and it loses that
   too, I'm told again.
2. A bar that freezes evenly, or toward its feeder, gets no pocket, so long as it's two cells or more
   in radius.
3. A pocket's volume is that of its rings around the axis, so a cell far out counts for more.
4. No step is kept if its residual or the total energy error is above my tolerance. If no step can
   meet them, the run stops and says why, and all that it shows and saves comes from accepted steps.
5. Heat is neither made nor lost: what the cells give up, latent heat included, has left through
   the cooled surfaces, each of which follows only its own values and its own changes.
6. The front moves as fast as the physics says, wherever there's an exact answer to compare with.
7. A mistake in my job file is refused by its path, as I spelled it, and never simulated as something
   else. Each name in that path is cut to 100 bytes.
8. No metal is made or lost: the cavities add up to the shrinkage times the liquid used, and no cell
   loses more than it held.
9. Metal never rises above the row that it came from on its way to a freezing cell, or runs from one
   body to another. So a pocket that freezes alone leaves the shrinkage times the liquid that it held
   when it was cut off.
10. No temperature, step, front or pocket depends on the shrinkage.

## Other rules
### Shapes and their surfaces
- A cell belongs to a shape if its center is in it. A center that's on an edge counts as a hair
  farther out and higher, so shapes that share an edge leave no gap.
- A region is refused if it reaches outside the grid, has edges that cross or is left with no cell,
  and so is a job with no casting or no feeder. A polygon's edges may touch.
- The grid's top, side and bottom are open to the air. Empty space that's sealed off from them
  carries no heat, and `--out` gives its cells the role "cavity", though it isn't shrinkage.
- A sloping surface is cooled, or meets the mold, over its true area. It's cooled partly as a side
  and partly as a top or a bottom, by the squared cosines of its angles with them. But where a polygon
  turns both ways within three cells, as at ribs, its area is measured between the corners of its
  drawn cells. That lies between the smooth surface's area and the true one.

### Freezing
- An alloy's liquid fraction falls evenly from its liquidus to its solidus. A pure metal that starts
  exactly at its melting point is liquid.
- A pure metal conducts as a solid at its melting point, and as a liquid from 1 K above it, with a
  blend between. The side of a front that faces hotter liquid conducts as that liquid does.
- "Froze last", the order of freezing and "solid %" go by the liquid fraction itself, down to 0. The
  front, the pockets and the fed and trapped volumes go by the cutoff.

### Steps, and the end of a run
- Steps aim to change no cell by more than 5 K or 0.2 in liquid fraction. Missing that aim never
  stops a run. A step may be shorter than `min_step` in order to land on a report time or a change.
- A run ends early once all of the metal is solid and nothing is hot enough to melt it again. That
  counts each surface's present `ambient` and those still to come before `time.end`, but no past one.
- When a run ends or stops, the cells that have passed the cutoff count at once, so its last front
  and its pockets agree with its final cells. A stop at a report time may then show that row again.
- `--out` is written once, whole, when the run ends or stops, so Ctrl-C or `| head` saves nothing.
  It may not name the job file. Its cells are numbered from 0, outward from the axis and then upward.

### Shrinkage
- Shrinkage is worked out up to each step's end and each moment that cells pass the cutoff. Between
  two of those, a body's rows freeze in turn, lowest first. If several cells of one row draw on cells
  that run dry, each gets the same share of what it still lacks.
- If only one part of a split pocket is fed again, or melts into another pocket, the other parts keep
  their number. If an old pocket melts into fed liquid just as that's cut off, the whole body is a new
  pocket, and the cavity that then forms in it is the new pocket's.
- Rounding doesn't decide a tie. A loss that's made up to within a billionth leaves no cavity lower
  down, and a cell that's within a billionth of half empty is drawn as `O`.
- "Pipe: none." has no second line, since there's no pipe to stay in the feeder.
