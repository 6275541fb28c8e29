// The job file, which has all that the engineer supplies.
import json { Json }
import ./grid { Face, Grid }
import ./materials { Metal, MoldMaterial }
import ./quantities { Celsius, Fraction, NonNegative, Positive, ProperFraction }
import ./refusals
import ./shapes { Shape }

pub data Job {
  grid: Grid,
  metal: Metal,
  mold_materials: Map<Text, MoldMaterial> = Map(),
  regions: List<Region>,
  cooling: Cooling,
  time: Timing,
  tolerances: Tolerances = Tolerances {},
  liquid_cutoff: ProperFraction = 0.3,
}

Job is Json

// `material` is "casting", "feeder" or the name of a mold material.
pub data Region { material: Text, temperature: Celsius, shape: Shape }

// An exposed face is cooled according to the way that it looks. One that has none is insulated.
pub data Cooling { top: Surface? = none, side: Surface? = none, bottom: Surface? = none }

pub fn Cooling.facing(self, face: Face) -> read Surface? {
  match face {
    :inner | :outer => @side
    :bottom => @bottom
    :top => @top
  }
}

// A surface has its own values until its first change.
pub data Surface {
  ambient: Celsius,
  heat_transfer: NonNegative,
  emissivity: Fraction = 0.0,
  changes: Changes = [],
}

// All of a surface's values, from `at` until its next change.
pub data Change {
  at: Positive,
  ambient: Celsius,
  heat_transfer: NonNegative,
  emissivity: Fraction = 0.0,
}

pub type Changes = List<Change> where is_in_order(it), "must have each at above the one before it"

fn is_in_order(changes: [Change]) -> Bool {
  every index in 1..changes.size { changes[index - 1].at < changes[index].at }
}

// How many of the changes have taken effect by this time.
fn Surface.changes_made(self, time: F64) -> Size {
  claim result <= @changes.size
  claim every index, change in @changes { (index < result) == (change.at <= time) }

  @changes.partition_point(change => change.at <= time)
}

// The values that hold at this time, as a surface that never changes.
pub fn Surface.at(self, time: F64) -> Surface {
  claim if every change in @changes { time < change.at } {
    identical(result.ambient, @ambient)
      and identical(result.heat_transfer, @heat_transfer)
      and identical(result.emissivity, @emissivity)
  }

  claim every index, change in @changes {
    if change.at <= time and (index + 1 == @changes.size or time < @changes[index + 1].at) {
      identical(result.ambient, change.ambient)
        and identical(result.heat_transfer, change.heat_transfer)
        and identical(result.emissivity, change.emissivity)
    }
  }

  (ambient, heat_transfer, emissivity) = match @changes[..@changes_made(time)].last() {
    some(latest) => (latest.ambient, latest.heat_transfer, latest.emissivity)
    none => (@ambient, @heat_transfer, @emissivity)
  }

  Surface { ambient, heat_transfer, emissivity }
}

// Whether no surface has a change between the two times.
pub spec fn Cooling.is_steady(self, from: F64, to: F64) -> Bool {
  is_steady(@top, from, to) and is_steady(@side, from, to) and is_steady(@bottom, from, to)
}

spec fn is_steady(cooled_by: Surface?, from: F64, to: F64) -> Bool {
  if cooled_by is some(surface) {
    every change in surface.changes { change.at <= from or change.at >= to }
  } else {
    true
  }
}

// The time of the first change to any surface after `time`, or `until` if that's sooner.
pub fn Cooling.steady_until(self, time: F64, until: F64) -> F64 {
  require time < until
  claim time < result <= until and @is_steady(time, result)

  steady_until(@top, time, steady_until(@side, time, steady_until(@bottom, time, until)))
}

fn steady_until(cooled_by: Surface?, time: F64, until: F64) -> F64 {
  surface = cooled_by else return until
  next = surface.changes.get(surface.changes_made(time)) else return until
  min(next.at, until)
}

// Whether no surface's ambient is above `degrees`, at this time or any later one.
pub fn Cooling.stays_at_or_below(self, degrees: F64, time: F64) -> Bool {
  [Face.top, Face.outer, Face.bottom].all(face => {
    surface = @facing(face) else return true
    to_come = surface.changes[surface.changes_made(time)..]
    surface.at(time).ambient <= degrees and to_come.all(change => change.ambient <= degrees)
  })
}

// Leaves out the changes that come at or after `end`.
pub fn Cooling.before(self, end: F64) -> Cooling {
  Cooling { top: @top?.before(end), side: @side?.before(end), bottom: @bottom?.before(end) }
}

fn Surface.before(self, end: F64) -> Surface {
  Surface { ..self, changes: @changes.filter(change => change.at < end) }
}

pub data Timing {
  end: Positive,
  report_every: Positive,
  max_step: Positive = 1.0,
  min_step: Positive = 1e-6,
} where min_step <= max_step, "has its min_step above its max_step"

// Reports count from 0. One that only rounding would put before the end is moved to the end.
pub fn Timing.report_time(self, index: Int) -> F64 {
  time = F64(index) * @report_every
  if time * (1.0 + 1e-12) >= @end { @end } else { time }
}

pub data Tolerances {
  residual: Positive = 1e-6,
  energy: Positive = 1e-6,
  pocket_time: Positive = 1e-3,
  max_iterations: Iterations = 30,
}

pub type Iterations = Int where it >= 1, "must be 1 or more"

pub data InvalidJob { message: Text }

pub fn parse(text: Str) -> Job {
  json.decode_strict<Job>(text) catch e { fail InvalidJob { message: refusals.explain(e, text) } }
}
