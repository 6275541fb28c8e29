// Chooses the length of each time step, and accepts or rejects its result.
import ./heat { Errors, Heat, attempt_step, cell_residual, total_energy_error, total_lost }
import ./job { Timing, Tolerances }
import ./layout { Layout }

// Steps are sized to change no cell by much more than this.
const kelvins_per_step = 5.0
const fraction_per_step = 0.2

// The first step to try. Starting from a huge max_step would waste many attempts.
const first_seconds = 0.01

pub data Step { end_time: F64, seconds: F64, iterations: Int, errors: Errors }

// Even the shortest step that's allowed was out of tolerance.
pub data Rejected { step: Step }

pub type Stepper {
  pub readonly tolerances: Tolerances,
  pub readonly time: F64,
  pub readonly heat: Heat,
  pub readonly steps: List<Step>,
  timing: Timing,
  planned_seconds: F64,
}
  // No step is kept with an error above its tolerance.
  claim every step in @steps {
    step.errors.residual <= @tolerances.residual and step.errors.energy <= @tolerances.energy
  }

pub fn Stepper.new(layout: Layout, timing: Timing, tolerances: Tolerances) -> Stepper {
  heat = Heat { enthalpy: layout.start_enthalpy, lost: 0.0 }
  planned_seconds = F64(first_seconds).clamp(timing.min_step, timing.max_step)
  Stepper { tolerances, time: 0.0, heat, steps: [], timing, planned_seconds }
}

// Takes one step, which ends no later than `until` or the next change of cooling.
pub fn Stepper.advance(edit self, layout: Layout, until: F64) {
  require @time < until
  claim identical(@tolerances, old @tolerances)
  claim @heat.enthalpy.size == (old @heat).enthalpy.size
  claim if succeeds { @steps.size == (old @steps).size + 1 }

  // No step runs past a change of cooling.
  claim layout.cooling.is_steady(old @time, @time)

  // The heat that's kept is within both tolerances, for the time that has really gone by.
  claim if succeeds {
    every cell in 0..layout.materials.size {
      cell_residual(layout, old @heat, @heat, old @time, @time - old @time, cell)
        <= @tolerances.residual
    }
  }

  claim if succeeds {
    identical(@heat.lost, total_lost(layout, old @heat, @heat, old @time, @time - old @time))
      and total_energy_error(layout, @heat) <= @tolerances.energy
  }

  // It gives up only on a step that it has really tried, and found to be out of tolerance.
  claim if fails Rejected(rejected) {
    identical(
      rejected.step.errors,
      attempt_step(layout, @heat, @time, rejected.step.seconds, @tolerances).errors,
    )
      and not (rejected.step.errors.residual <= @tolerances.residual
        and rejected.step.errors.energy <= @tolerances.energy)
  }

  // A rejected step leaves no trace.
  claim if fails { identical(self, old self) }

  latest_end = layout.cooling.steady_until(@time, until)
  var planned = @planned_seconds
  loop {
    end_time = step_end(@time, planned, latest_end)
    seconds = end_time - @time
    attempt = attempt_step(layout, @heat, @time, seconds, @tolerances)
    step = Step { end_time, seconds, iterations: attempt.iterations, errors: attempt.errors }
    can_shorten = min(planned, seconds) > @timing.min_step
    if not step.errors.are_within(@tolerances) {
      if not can_shorten { fail Rejected { step } }
      planned = max(min(planned, seconds) / 2.0, @timing.min_step)
      continue
    }

    ideal = seconds / relative_change(layout, @heat.enthalpy, attempt.heat.enthalpy)
    if can_shorten and ideal < min(planned, seconds) / 2.0 {
      planned = max(ideal, @timing.min_step)
      continue
    }

    @time = end_time
    @heat = attempt.heat
    @steps.push(step)
    @planned_seconds = min(ideal, 1.5 * planned).clamp(@timing.min_step, @timing.max_step)
    return
  }
}

// Whatever the rounding, the clock moves, and no sliver of a step is left before `until`.
fn step_end(time: F64, seconds: F64, until: F64) -> F64 {
  require time < until
  claim result <= until

  end = max(time + seconds, time.nextafter(until))
  if end < until and time + seconds * (1.0 + 1e-6) < until { end } else { until }
}

// The largest change in any cell, as a multiple of what one step should bring.
fn relative_change(layout: Layout, before: [F64], after: [F64]) -> F64 {
  var largest = 0.0
  for cell, filling in layout.materials {
    material = filling else continue
    kelvins = material.temperature(after[cell]) - material.temperature(before[cell])
    fraction = material.liquid_fraction(after[cell]) - material.liquid_fraction(before[cell])
    change = max(kelvins.abs() / kelvins_per_step, fraction.abs() / fraction_per_step)
    largest = max(largest, change)
  }

  largest
}
