# Notes

## Open questions
- **Is liquid that never had a path to the feeder a pocket?** The spec asks for "any liquid cut off
  from the feeder", but also for a report "exactly when it loses its last liquid path". Nothing
  feeds such liquid, so it's reported when it first appears, at the start or on melting, and is
  marked "never fed".
- **Which volume is a pocket's "true ring-shaped volume"?** Its cells may be partly frozen. The
  report gives the volume of their rings, and beside it the liquid that's left in them.
- **When does the feeder stop feeding?** Here, any liquid cell of the feeder supplies the liquid that
  it's joined to, whatever its height, and even under a frozen top.

## Rules that must always hold
1. I'm told of a pocket at the moment that it loses its last liquid path to the feeder: never while
   it has one, and not again as it shrinks or splits.
2. A pocket's volume is that of its rings around the axis, so a cell far out counts for more.
3. No step is kept if its residual or the total energy error is above my tolerance.
4. If no step can meet my tolerances, the run stops and says why, and all that it shows and saves
   comes from accepted steps.
5. Heat is neither made nor lost: what the cells give up, latent heat included, has left through
   the cooled surfaces.
6. The front moves as fast as the physics says, wherever there's an exact answer to compare with.
7. A mistake in my job file is refused by name, and never simulated as something else.
