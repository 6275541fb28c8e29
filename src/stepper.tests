import math { pi }
import ./job { Change, Cooling, Job, Surface }
import ./samples { alloy, drawn, pure, spray }

const cup = ["FFs.", "CCss", "CCCs", "iiis"]

fn run_until(job: Job, until: F64) -> Stepper {
  layout = Layout(job)
  var stepper = Stepper(layout, job.time, job.tolerances)
  while stepper.time < until { stepper.advance(layout, until) }
  stepper
}

fn rejected_step(job: Job) -> Step? {
  _ = run_until(job, 100.0) catch Rejected(rejected) { return rejected.step }
  none
}

test "the heat that the cells gave up has left through the surface" {
  job = Job { ..drawn(cup), metal: each(pure, alloy) }
  heat = run_until(job, 100.0).heat
  var given_up = 0.0
  for cell, start in Layout(job).start_enthalpy {
    given_up += (start - heat.enthalpy[cell]) * pi * F64(2 * (cell % 4) + 1) * 1e-6
  }

  expect given_up > 100_000.0 and heat.lost.is_near(given_up, 0.05)
}

test "an insulated mold settles where a heat balance says" {
  // Two rings of metal give their superheat, latent heat and more to six of iron.
  job = Job { ..drawn(["Fi", "Ci"]), cooling: Cooling {} }
  joules = 5000.0 * (40.0 * 1200.0 + 400_000.0 + 660.0 * 1000.0) + 21e6 * 20.0
  iron_enthalpy = run_until(job, 300.0).heat.enthalpy[1]
  expect (iron_enthalpy / 3.5e6).is_near(joules / (5e6 + 21e6), 1e-3)
}

test "steps of a fixed length land on the time that was asked for" {
  job = Job {
    ..drawn(cup),
    time: Timing { end: 3.0, report_every: 3.0, min_step: 0.1, max_step: 0.1 },
  }

  stepper = run_until(job, 3.0)
  expect stepper.time == 3.0 and stepper.steps.size == 30
  expect step_end(1e12, 1e-9, 2e12) > 1e12
}

// Both cells stay at the melting point, so the spray takes heat at a steady rate.
test "a spray cools for just as long as it's on, even if that's less than min_step" {
  (on, off) = each((0.3, 2.6), (1.25, 1.251), (1e-9, 1.0), (2.0, 2.0 + 1e-15))
  var job = drawn(["F", "C"])
  for edit region in job.regions { region.temperature = 660.0 }
  job.metal.solid = job.metal.liquid
  (job.time.min_step, job.time.max_step) = (1.0, 1.0)
  changes = [
    Change { at: on, ambient: 20.0, heat_transfer: 2000.0 },
    Change { at: off, ambient: 20.0, heat_transfer: 0.0 },
  ]
  job.cooling = Cooling { bottom: Surface { ..spray, heat_transfer: 0.0, changes } }
  watts = 1e-4 * pi * 640.0 / (1.0 / 2000.0 + 0.005 / 100.0)
  expect (run_until(job, 4.0).heat.lost / (watts * (off - on))).is_near(1.0, 1e-9)
}

test "a change that only rounding keeps from a report time doesn't stop the run" {
  var job = drawn(cup)
  change = Change { at: each(0.3, 5e-324), ambient: 20.0, heat_transfer: 5.0 }
  job.cooling.top = Surface { ..spray, changes: [change] }
  expect run_until(job, 3.0 * 0.1).steps.any(step => step.end_time == change.at)
}

test "a step that doesn't converge is retried shorter, and rejected if it can't be" {
  var job = drawn(cup)
  job.tolerances = Tolerances { residual: 0.01, energy: 0.01, max_iterations: 1 }
  expect rejected_step(job) is none

  job.time.min_step = 0.125
  expect rejected_step(job) is some(step) and step.seconds == 0.125 and step.errors.residual > 0.01
}

test "either tolerance alone can stop the run" {
  by_residual = rejected_step(Job { ..drawn(cup), tolerances: Tolerances { residual: 1e-30 } })
  expect by_residual is some(step) and step.errors.energy <= 1e-6
  by_energy = rejected_step(Job { ..drawn(cup), tolerances: Tolerances { energy: 1e-30 } })
  expect by_energy is some(other) and other.errors.residual <= 1e-6
}

test "a loose residual doesn't use up a tight energy tolerance" {
  tolerances = Tolerances { residual: 10.0, energy: 1e-12 }
  expect rejected_step(Job { ..drawn(cup), metal: each(pure, alloy), tolerances }) is none
}

test "numbers that overflow stop the run" {
  var job = drawn(cup)
  job.metal.liquid.conductivity = 1e308
  expect rejected_step(job) is not none
}

test "a huge max_step isn't tried first" {
  var job = drawn(cup)
  job.time.max_step = 1e308
  expect Stepper(Layout(job), job.time, job.tolerances).planned_seconds <= 1.0
  expect rejected_step(job) is none
}

test "the clock only goes forward, and no step changes a cell by more than twice the aim" {
  job = Job { ..drawn(cup), metal: each(pure, alloy) }
  layout = Layout(job)
  var stepper = Stepper(layout, job.time, job.tolerances)
  while stepper.time < 60.0 {
    before = copy stepper
    stepper.advance(layout, 60.0)
    expect before.time < stepper.time <= min(60.0, before.time + 1.00001 * job.time.max_step)
    for cell, filling in layout.materials {
      material = filling else continue
      (was, now) = (before.heat.enthalpy[cell], stepper.heat.enthalpy[cell])
      expect material.temperature(now).is_near(material.temperature(was), 10.0)
      expect material.liquid_fraction(now).is_near(material.liquid_fraction(was), 0.4)
    }
  }
}
