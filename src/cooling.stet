// How the exposed faces are cooled at each moment of a run.
import ./grid { Face }
import ./job { Change, Cooling, Surface }
import ./quantities { Celsius, Fraction, NonNegative, Positive }

// How one surface is cooled at one moment.
pub data Conditions { ambient: Celsius, heat_transfer: NonNegative, emissivity: Fraction = 0.0 }

// The `initial` conditions hold until the first period starts, and each period's until the next.
pub data Schedule { initial: Conditions, periods: Periods }
pub data Period { start: Positive, conditions: Conditions }

pub type Periods = List<Period>
  where every index in 1..it.size { it[index - 1].start < it[index].start }

// An exposed face is cooled according to the way that it looks. One that has none is insulated.
pub data Schedules { top: Schedule?, side: Schedule?, bottom: Schedule? }

pub fn Schedules.new(cooling: Cooling, end: F64) -> Schedules {
  Schedules {
    top: cooling.top.map(surface => Schedule(surface, end)),
    side: cooling.side.map(surface => Schedule(surface, end)),
    bottom: cooling.bottom.map(surface => Schedule(surface, end)),
  }
}

// Leaves out the changes that come at or after `end`.
pub fn Schedule.new(surface: Surface, end: F64) -> Schedule {
  claim has_values(result.initial, surface.ambient, surface.heat_transfer, surface.emissivity)

  // There's a period for each of the other changes, and for nothing else.
  claim every change in surface.changes {
    if change.at < end {
      any period in result.periods { is_period_of(period, change) }
    }
  }

  claim every period in result.periods {
    any change in surface.changes { change.at < end and is_period_of(period, change) }
  }

  Surface { ambient, heat_transfer, emissivity, changes } = surface
  Schedule {
    initial: Conditions { ambient, heat_transfer, emissivity },
    periods: changes.filter(change => change.at < end).map(change => period_of(change)),
  }
}

fn period_of(change: Change) -> Period {
  Change { at, ambient, heat_transfer, emissivity } = change
  Period { start: at, conditions: Conditions { ambient, heat_transfer, emissivity } }
}

pub spec fn is_period_of(period: Period, change: Change) -> Bool {
  identical(period.start, change.at)
    and has_values(period.conditions, change.ambient, change.heat_transfer, change.emissivity)
}

pub spec fn has_values(
  conditions: Conditions,
  ambient: F64,
  heat_transfer: F64,
  emissivity: F64,
) -> Bool {
  identical(conditions.ambient, ambient)
    and identical(conditions.heat_transfer, heat_transfer)
    and identical(conditions.emissivity, emissivity)
}

pub fn Schedules.facing(self, face: Face) -> read Schedule? {
  match face {
    :inner | :outer => @side
    :bottom => @bottom
    :top => @top
  }
}

// How many of the periods have started by this time.
fn Schedule.started(self, time: F64) -> Size {
  claim result <= @periods.size
  claim every index, period in @periods { (index < result) == (period.start <= time) }

  @periods.partition_point(period => period.start <= time)
}

pub fn Schedule.at(self, time: F64) -> Conditions {
  claim if every period in @periods { time < period.start } { identical(result, @initial) }
  claim every index, period in @periods {
    if period.start <= time and (index + 1 == @periods.size or time < @periods[index + 1].start) {
      identical(result, period.conditions)
    }
  }

  @periods[..@started(time)].last()?.conditions else @initial
}

// Whether no surface has a change between the two times.
pub spec fn Schedules.is_steady(self, from: F64, to: F64) -> Bool {
  is_steady(@top, from, to) and is_steady(@side, from, to) and is_steady(@bottom, from, to)
}

spec fn is_steady(cooled_by: Schedule?, from: F64, to: F64) -> Bool {
  if cooled_by is some(schedule) {
    every period in schedule.periods { period.start <= from or period.start >= to }
  } else {
    true
  }
}

// The time of the first change to any surface after `time`, or `until` if that's sooner.
pub fn Schedules.steady_until(self, time: F64, until: F64) -> F64 {
  require time < until
  claim time < result <= until and @is_steady(time, result)

  steady_until(@top, time, steady_until(@side, time, steady_until(@bottom, time, until)))
}

fn steady_until(cooled_by: Schedule?, time: F64, until: F64) -> F64 {
  schedule = cooled_by else return until
  next = schedule.periods.get(schedule.started(time)) else return until
  min(next.start, until)
}

// Whether no surface's ambient is above `degrees`, at this time or any later one.
pub fn Schedules.stays_at_or_below(self, degrees: F64, time: F64) -> Bool {
  [Face.top, Face.outer, Face.bottom].all(face => {
    schedule = @facing(face) else return true
    to_come = schedule.periods[schedule.started(time)..]
    schedule.at(time).ambient <= degrees
      and to_come.all(period => period.conditions.ambient <= degrees)
  })
}
