import math { pi }
import ./job { Cooling, Job }
import ./samples { alloy, drawn, pure, spray }

fn first_step(job: Job, seconds: F64) -> Attempt {
  layout = Layout(job)
  start = Heat { enthalpy: layout.start_enthalpy, lost: 0.0 }
  attempt_step(layout, start, 0.0, seconds, job.tolerances)
}

test "a step into freezing matches a heat balance worked by hand" {
  attempt = first_step(Job { ..drawn(["F", "C"]), cooling: Cooling { side: spray } }, 2.0)
  flux = (660.0 - 20.0) / (1.0 / 2000.0 + 0.005 / 100.0)
  expected = 2500.0 * (400_000.0 + 40.0 * 1200.0) - 2.0 * flux * 2.0 / 0.01
  expect attempt.heat.enthalpy.all(enthalpy => enthalpy.is_near(expected, 1e-3))
  expect attempt.heat.lost.is_near(2.0 * flux * 4e-4 * pi, 1e-9)
}

test "a step converges through every phase, for short steps and long ones" {
  job = Job { ..drawn(["FFs.", "CCss", "CCCs", "iiis"]), metal: each(pure, alloy) }
  expect first_step(job, each(0.001, 1.0, 20.0, 1000.0)).errors.are_within(job.tolerances)
}

test "a step that's cut short owns up to its imbalance" {
  var job = Job { ..drawn(["F", "C"]), cooling: Cooling { side: spray } }
  job.tolerances.max_iterations = 1
  errors = first_step(job, 2.0).errors

  // The one iteration stops at the melting point, having given up only the superheat.
  missing = 2.0 * 640.0 / 5.5e-4 * 2.0 / 0.01 - 2500.0 * 40.0 * 1200.0
  expect errors.residual.is_near(missing / (2500.0 * 1000.0), 1e-9)
  expect errors.energy.is_near(missing / (2500.0 * 400_000.0), 1e-12)
}

test "an error may equal its tolerance, but has to be a number" {
  expect Errors { residual: 1e-6, energy: 1e-6 }.are_within(Tolerances {})
  bad = each(2e-6, F64.nan(), F64.infinity())
  expect not Errors { residual: bad, energy: 0.0 }.are_within(Tolerances {})
  expect not Errors { residual: 0.0, energy: bad }.are_within(Tolerances {})
}
