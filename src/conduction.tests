import math { pi }
import ./gauge { Setting, measured_area }
import ./grid { Face, Grid }
import ./job { Change, Cooling, Job, Surface }
import ./materials { MoldMaterial }
import ./samples { drawn, sand, spray }
import ./shapes { Shape, Sphere }

fn network_of(job: Job) -> Network {
  layout = Layout(job)
  Network(layout, layout.start_enthalpy, 0.0)
}

test "contact resistance applies only between the metal and the mold" {
  var job = drawn(["F..", "Css"])
  job.mold_materials["sand"] = MoldMaterial { ..sand, contact_resistance: 0.002 }
  network = network_of(job)
  expect network.outward[0].is_near(2e-4 * pi / (0.005 / 100.0 + 0.002 + 0.005), 1e-12)
  expect network.outward[1].is_near(4e-4 * pi / 0.01, 1e-12)
  expect network.upward[0].is_near(1e-4 * pi / (0.01 / 100.0), 1e-12)
  expect network.outward[2] == 0.0 and network.upward[1] == 0.0
}

test "the cells lose in all just what leaves the surface" (degrees: [u8; 6]) {
  network = network_of(drawn(["Fs.", "Cis"]))
  temperatures = degrees.map(each => F64(each))
  expect network.inflows(temperatures).sum().is_near(-network.surface_loss(temperatures), 1e-9)
}

test "a face radiates by the fourth power of its own temperature" {
  sky = Surface { ambient: each(20.0, 1200.0), heat_transfer: 0.0, emissivity: 0.5 }
  network = network_of(Job { ..drawn(["F", "C"]), cooling: Cooling { top: sky } })
  flux = network.surface_loss([700.0, 700.0]) / (1e-4 * pi)
  skin = 973.15 - flux * 0.005 / 100.0
  expect flux.is_near(0.5 * 5.670374e-8 * (skin.powi(4) - (sky.ambient + 273.15).powi(4)), 0.1)
}

test "a change to one surface leaves the other two as they were" {
  covered = Surface { ..spray, changes: [Change { at: 5.0, ambient: 90.0, heat_transfer: 1.0 }] }
  var job = drawn([".F.", "CCs", ".Ci"])
  plain = network_of(job)
  (cooling, faces): (Cooling, List<Face>) = each(
    (Cooling { ..job.cooling, top: covered }, [Face.top]),
    (Cooling { ..job.cooling, side: covered }, [Face.inner, Face.outer]),
    (Cooling { ..job.cooling, bottom: covered }, [Face.bottom]),
  )
  layout = Layout(Job { ..job, cooling })
  expect Network(layout, layout.start_enthalpy, 4.9) == plain
  later = Network(layout, layout.start_enthalpy, 5.0)
  for index, cooled in layout.cooled_faces {
    expect (later.outlets[index] != plain.outlets[index]) == faces.has(cooled.face)
  }
}

type Millimeters = Int where 25 <= it <= 60
type Body = ball(Millimeters) | cone(Millimeters, Millimeters) | ring(Millimeters, Millimeters)

// Each of these stands clear of the grid's edges. The cone is on its point, and the ring's section
// is a diamond.
fn Body.shape(self) -> Shape {
  match self {
    :ball(radius) => :sphere(Sphere { radius: meters(radius), center_height: 0.062 })
    :cone(radius, height) => {
      top = meters(2 + height)
      :polygon([(0.0, 0.002), (meters(radius), top), (0.0, top)])
    }
    :ring(width, height) => {
      (dr, dz) = (meters(width) / 2.0, meters(height) / 2.0)
      :polygon([(0.031 - dr, 0.04), (0.031, 0.04 + dz), (0.031 + dr, 0.04), (0.031, 0.04 - dz)])
    }
  }
}

fn Body.area(self) -> F64 {
  match self {
    :ball(radius) => 4.0 * pi * meters(radius) * meters(radius)
    :cone(radius, height) =>
      pi * meters(radius) * (meters(radius) + meters(radius).hypot(meters(height)))
    :ring(width, height) => 2.0 * pi * 0.031 * 2.0 * meters(width).hypot(meters(height))
  }
}

fn meters(millimeters: Int) -> F64 { F64(millimeters) / 1000.0 }

test "heat leaves any body through its true area, to within 2%" (body: Body, setting: Setting) {
  grid = Grid { radius: 0.064, height: 0.124, columns: 256, rows: 496 }
  expect (measured_area(body.shape(), grid, setting) / body.area()).is_near(1.0, 0.02)
}
