# Notes

## Open questions
- **Is liquid that never had a path to the feeder a pocket?** The spec asks for "any liquid cut off
  from the feeder", but also for a report "exactly when it loses its last liquid path". Nothing
  feeds such liquid, so it's reported when it first appears, at the start or on melting, and is
  marked "never fed".
- **Which volume is a pocket's "true ring-shaped volume"?** Its cells may be partly frozen. The
  report gives the volume of their rings, and beside it the liquid that's left in them.
- **When does the feeder stop feeding?** Here, any liquid cell of the feeder supplies the liquid that
  it's joined to, whatever its height, and even under a frozen top. So a feeder that's wholly below
  its casting gives no pocket. The alternative is to feed only what's lower than the feeder's liquid.
- **How exact is "exactly when"?** Here it's to within `pocket_time`, 1 ms by default, or rounding
  would break a wall that freezes evenly into false pockets. A pocket that lasts for less than that
  may go unreported, so a casting that freezes in milliseconds needs a lower one. One that freezes
  slowly, or has a loose `residual`, needs a higher one: an even bar gets false pockets if it's 2 m
  across and takes days, or 0.5 m across with a `residual` of 1e-3. The alternative is a default
  that's a share of the time gone by.
- **Should a run give up when its steps stay very short?** Here it goes on while any step down to
  `min_step` meets the tolerances. With a `residual` of 1e-13, which is near rounding, the ball takes
  over 10 minutes in place of 2 s. The alternative is a limit on the number of steps.
- **Should there be a largest grid?** The spec gives none, so one that's too large for memory isn't
  refused by name, and ends with exit code 102.

## Rules that must always hold
1. I'm told of a pocket at the moment that it loses its last liquid path to the feeder: never while
   it has one, and not again as it shrinks or splits.
2. A pocket's volume is that of its rings around the axis, so a cell far out counts for more.
3. No step is kept if its residual or the total energy error is above my tolerance.
4. If no step can meet my tolerances, the run stops and says why, and all that it shows and saves
   comes from accepted steps.
5. Heat is neither made nor lost: what the cells give up, latent heat included, has left through
   the cooled surfaces.
6. The front moves as fast as the physics says, wherever there's an exact answer to compare with.
7. A mistake in my job file is refused by name, and never simulated as something else.

## Other rules
- Liquid passes through a cell's faces, and never across a corner.
- A pocket that regains its path by melting is reported again if it loses it again.
- Cells that pass the cutoff within `pocket_time` of the first of them all do so when the last does,
  wherever steps and reports fall. Until that much time has gone by, a report shows them as they
  were.
- When a run ends or stops, the cells that have passed the cutoff count at once, so its last front
  and its pockets agree with its final cells. A stop at a report time may then show that row again.
- A cell belongs to a shape if its center is in it. A center that's on an edge counts as a hair
  farther out and higher, so shapes that share an edge leave no gap.
- A region is refused if it reaches outside the grid, has edges that cross or is left with no cell,
  and so is a job with no casting or no feeder. A polygon's edges may touch.
- The grid's top, side and bottom are open to the air. Empty space that's sealed off from them
  carries no heat.
- A sloping surface is cooled, or meets the mold, over its true area. It's cooled partly as a side
  and partly as a top or a bottom, by the squared cosines of its angles with them.
- An alloy's liquid fraction falls evenly from its liquidus to its solidus. A pure metal that starts
  exactly at its melting point is liquid.
- "Froze last", the order of freezing and "solid %" go by the liquid fraction itself, down to 0. The
  front, the pockets and the fed and trapped volumes go by the cutoff.
- A run ends early once all of the metal is solid and nothing is hot enough to melt it again.
- Steps aim to change no cell by more than 5 K or 0.2 in liquid fraction. Missing that aim never
  stops a run. A step may be shorter than `min_step` in order to land on a report time.
- `--out` is written once, whole, when the run ends or stops, so Ctrl-C or `| head` saves nothing.
  It may not name the job file. Its cells are numbered from 0, outward from the axis and then upward.
