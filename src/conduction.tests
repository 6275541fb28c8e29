import math { pi }
import ./job { Cooling, Job }
import ./materials { MoldMaterial }
import ./samples { drawn, sand }

fn network_of(job: Job) -> Network {
  layout = Layout(job)
  Network(layout, layout.start_enthalpy)
}

test "contact resistance applies only between the metal and the mold" {
  var job = drawn(["F..", "Css"])
  job.mold_materials["sand"] = MoldMaterial { ..sand, contact_resistance: 0.002 }
  network = network_of(job)
  expect network.outward[0].is_near(2e-4 * pi / (0.005 / 100.0 + 0.002 + 0.005), 1e-12)
  expect network.outward[1].is_near(4e-4 * pi / 0.01, 1e-12)
  expect network.upward[0].is_near(1e-4 * pi / (0.01 / 100.0), 1e-12)
  expect network.outward[2] == 0.0 and network.upward[1] == 0.0
}

test "the cells lose in all just what leaves the surface" (degrees: [u8; 6]) {
  network = network_of(drawn(["Fs.", "Cis"]))
  temperatures = degrees.map(each => F64(each))
  expect network.inflows(temperatures).sum().is_near(-network.surface_loss(temperatures), 1e-9)
}

test "a face radiates by the fourth power of its own temperature" {
  sky = Surface { ambient: each(20.0, 1200.0), heat_transfer: 0.0, emissivity: 0.5 }
  network = network_of(Job { ..drawn(["F", "C"]), cooling: Cooling { top: sky } })
  flux = network.surface_loss([700.0, 700.0]) / (1e-4 * pi)
  skin = 973.15 - flux * 0.005 / 100.0
  expect flux.is_near(0.5 * 5.670374e-8 * (skin.powi(4) - (sky.ambient + 273.15).powi(4)), 0.1)
}
