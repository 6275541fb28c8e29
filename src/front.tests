import math { pi }
import ./job { Cooling, Job }
import ./samples { drawn, finished, spray }

test "the front lies between liquid and solid metal, and not along the mold" {
  var job = drawn(["CCFs"])
  job.regions[1].temperature = 500.0
  front = Front(Simulation(job))
  expect front.points.map(point => point.r.round_to(9)) == [0.01, 0.02]
  expect front.solid_fraction.is_near(3.0 / 9.0, 1e-12)
  expect front.trapped_volume.is_near(1e-6 * pi, 1e-15)
  expect front.fed_volume.is_near(5e-6 * pi, 1e-15)
}

test "the last place to freeze is named only once it has frozen" {
  job = Job { ..drawn(["F", "F", "C", "C"]), cooling: Cooling { bottom: spray } }
  var run = Simulation(job)
  while run.frozen_at[2] is none { run.advance(1000.0) }
  expect last_to_freeze(run, :casting)?.place == job.grid.center(1)
  expect last_to_freeze(run, :feeder) is none
  expect last_to_freeze(finished(job), :feeder)?.place == job.grid.center(3)
}

test "the last place to freeze is the farthest from the cooling, wherever that's listed" {
  (cooling, cell) = each((Cooling { top: spray }, 0), (Cooling { top: spray, bottom: spray }, 2))
  run = finished(Job { ..drawn(["F", "C", "C", "C", "C"]), cooling })
  expect last_to_freeze(run, :casting) is some(spot)
    and spot.place == run.layout.grid.center(cell)
    and spot.time == run.frozen_at[cell]
}

test "a front that's level lies between its two rows" {
  expect Front(Simulation(drawn(["F", "c"]))).points is [point]
    and point.r.is_near(0.005, 1e-12)
    and point.z.is_near(0.01, 1e-12)
}
