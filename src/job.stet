// The job file, which has all that the engineer supplies.
import json { Json }
import ./grid { Grid }
import ./materials { Metal, MoldMaterial }
import ./quantities { Celsius, Fraction, NonNegative, Positive, ProperFraction }
import ./refusals
import ./shapes { Shape }

pub data Job {
  grid: Grid,
  metal: Metal,
  mold_materials: Map<Text, MoldMaterial> = Map(),
  regions: List<Region>,
  cooling: Cooling,
  time: Timing,
  tolerances: Tolerances = Tolerances {},
  liquid_cutoff: ProperFraction = 0.3,
}

Job is Json

// `material` is "casting", "feeder" or the name of a mold material.
pub data Region { material: Text, temperature: Celsius, shape: Shape }

// A surface that's left out is insulated. A run works from the schedules in cooling.stet.
pub data Cooling { top: Surface? = none, side: Surface? = none, bottom: Surface? = none }

// A surface has its own values until its first change. Both records spell those values out, since
// the library reads a shared `format.Flat` record last, and a refusal would then pass over the
// first mistake in the file.
pub data Surface {
  ambient: Celsius,
  heat_transfer: NonNegative,
  emissivity: Fraction = 0.0,
  changes: Changes = [],
}

// All of a surface's values, from `at` until its next change.
pub data Change {
  at: Positive,
  ambient: Celsius,
  heat_transfer: NonNegative,
  emissivity: Fraction = 0.0,
}

pub type Changes = List<Change> where is_in_order(it), "must have each at above the one before it"

fn is_in_order(changes: [Change]) -> Bool {
  every index in 1..changes.size { changes[index - 1].at < changes[index].at }
}

pub data Timing {
  end: Positive,
  report_every: Positive,
  max_step: Positive = 1.0,
  min_step: Positive = 1e-6,
} where min_step <= max_step, "has its min_step above its max_step"

// Reports count from 0. One that only rounding would put before the end is moved to the end.
pub fn Timing.report_time(self, index: Int) -> F64 {
  time = F64(index) * @report_every
  if time * (1.0 + 1e-12) >= @end { @end } else { time }
}

pub data Tolerances {
  residual: Positive = 1e-6,
  energy: Positive = 1e-6,
  pocket_time: Positive = 1e-3,
  max_iterations: Iterations = 30,
}

pub type Iterations = Int where it >= 1, "must be 1 or more"

pub data InvalidJob { message: Text }

pub fn parse(text: Str) -> Job {
  json.decode_strict<Job>(text) catch e { fail InvalidJob { message: refusals.explain(e, text) } }
}
