// Measures the area that the program gives a shape, by the heat that flows out through it.
import math { dot }
import ./conduction { Network }
import ./grid { Grid }
import ./job { Cooling, Job, Surface }
import ./layout { Layout, Role }
import ./materials { MoldMaterial }
import ./samples { drawn, iron, region_of, round_region }
import ./shapes { Shape }

// What the shape is made of, and what fills the rest of the grid.
pub table Setting | body: Str | role: Role | around: Str? {
  in_air          | "casting" | :casting   | none
  in_mold         | "casting" | :casting   | "iron"
  as_core         | "iron"    | :mold      | "casting"
}

// The shape is 1 K warmer than what's around it. Its surface passes 1 W/m²K, and all else conducts
// so well that it doesn't count, so the watts are the square meters. The shape has to stand clear
// of the grid's lowest millimeter, which has the feeder that every job needs.
pub fn measured_area(shape: Shape, grid: Grid, setting: Setting) -> F64 {
  air = Surface { ambient: 0.0, heat_transfer: 1.0 }
  var job = Job { ..drawn(["CF"]), grid, cooling: Cooling { top: air, side: air, bottom: air } }
  job.mold_materials["iron"] = MoldMaterial { ..iron, contact_resistance: 1.0 }
  job.regions = [region_of(setting.body, shape), round_region("feeder", radius: 0.001, top: 0.001)]
  if setting.around is some(material) {
    job.regions.insert(0, round_region(material, radius: grid.radius, top: grid.height))
  }

  layout = Layout(job)
  temperatures = layout.roles.map(role => if role == setting.role { 1.0 } else { 0.0 })
  -dot(Network(layout, layout.start_enthalpy, 0.0).inflows(temperatures), temperatures)
}
