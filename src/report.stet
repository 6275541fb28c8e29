// The lines that the engineer reads. Lengths are in millimeters, and volumes in cubic centimeters.
import printf
import ./cavities { Cavities, Cavity }
import ./front { Front, last_to_freeze }
import ./grid { Extent, Point }
import ./job { Tolerances }
import ./layout { Layout, Role }
import ./pocket_log { Pocket }
import ./simulation { Ending, Simulation }
import ./stepper { Step }

pub fn heading(layout: Layout) -> Text {
  grid = layout.grid
  parts = [Role.casting, Role.feeder].map(role => {
    cells = layout.cells_where(cell => layout.roles[cell] == role)
    "{role.name} {cubic_cm(grid.total_volume(cells))} cm3"
  })

  cell_size = "{mm(grid.cell_width())} x {mm(grid.cell_height())} mm"
  titles = table_row(["time s", "solid %", "fed cm3", "trapped cm3"], "liquid lies within")
  "{grid.columns} x {grid.rows} cells of {cell_size}, {parts.join(", ")}\n\n{titles}"
}

pub fn front_row(front: Front) -> Text {
  numbers = [
    decimal(front.time, 2),
    (100.0 * front.solid_fraction).to_fixed(1),
    cubic_cm(front.fed_volume),
    cubic_cm(front.trapped_volume),
  ]
  table_row(numbers, if front.liquid_extent is some(extent) { span(extent) } else { "-" })
}

fn table_row(numbers: [Text], last: Str) -> Text {
  "{numbers.map(number => number.pad_start(11)).join(" ")}   {last}"
}

pub fn pocket_lines(number: Int, pocket: Pocket) -> Text {
  cause = if pocket.was_fed { "cut off from the feeder" } else { "never fed, first liquid" }
  """
    Pocket {number}: {cause} at {decimal(pocket.time, 3)} s
      place   {place(pocket.center)}, within {span(pocket.extent)}
      volume  {cubic_cm(pocket.volume)} cm3, of which {cubic_cm(pocket.liquid_volume)} cm3 is liquid
    """
}

pub fn summary(run: Simulation, ending: Ending) -> Text {
  var lines: List<Text> = [verdict(run, ending)]
  for role in [Role.casting, Role.feeder] {
    lines.push(
      if last_to_freeze(run, role) is some(spot) {
        "The {role.name} froze last at {place(spot.place)}, at {decimal(spot.time, 2)} s."
      } else {
        "The {role.name} hasn't finished freezing."
      }
    )
  }

  lines.push("Pockets: {run.log.pockets.size}.")
  steps = run.stepper.steps
  lines.push("Accepted steps: {steps.size}.")
  if steps.max_by(step => step.errors.residual) is some(worst) {
    lines.push("Largest residual: {scientific(worst.errors.residual)} K.")
  }

  if steps.max_by(step => step.errors.energy) is some(worst) {
    lines.push("Largest energy error: {scientific(worst.errors.energy)} of the latent heat.")
  }

  lines.join("\n")
}

pub fn cavity_lines(layout: Layout, cavities: Cavities) -> Text {
  volumes = cavities.by_cell()
  parts = [Role.casting, Role.feeder].map(role => {
    cells = layout.cells_where(cell => layout.roles[cell] == role)
    "{cubic_cm(cells.sum(cell => volumes[cell]))} cm3 in the {role.name}"
  })

  pipe = Cavity(layout, cavities.pipe)
  var lines: List<Text> = ["Cavities: {parts.join(", ")}.", "Pipe: {size_and_place(pipe)}."]
  if pipe.in_casting > 0.0 {
    lines.push("The pipe takes {cubic_cm(pipe.in_casting)} cm3 from the casting.")
  } else if pipe.volume > 0.0 {
    lines.push("The pipe stays in the feeder.")
  }

  for index, hollows in cavities.pockets {
    lines.push("Cavity of pocket {index + 1}: {size_and_place(Cavity(layout, hollows))}.")
  }

  lines.join("\n")
}

fn size_and_place(cavity: Cavity) -> Text {
  extent = cavity.extent else return "none"
  "{cubic_cm(cavity.volume)} cm3, within {span(extent)}"
}

// Says in one line why the run ended.
pub fn verdict(run: Simulation, ending: Ending) -> Text {
  time = "{decimal(run.time(), 2)} s"
  match ending {
    :frozen => "Finished at {time}: all of the metal is solid."
    :end_time => "Reached the end time, {time}."
    :stopped(step) => "Stopped at {time}: {rejection(step, run.stepper.tolerances)}"
  }
}

fn rejection(step: Step, tolerances: Tolerances) -> Text {
  checks = [
    ("residual", step.errors.residual, tolerances.residual),
    ("energy error", step.errors.energy, tolerances.energy),
  ]
  reasons = checks.filter_map(((name, error, tolerance)) => excess(name, error, tolerance))
  iterations = step.iterations.with_noun("iteration", "iterations")
  effort = "{iterations} of a {scientific(step.seconds)} s step"
  "{reasons.join(" and ")} after {effort}. That step can't be shortened, and wasn't kept."
}

fn excess(name: Str, error: F64, tolerance: F64) -> Text? {
  if error <= tolerance { return none }
  if not error.is_finite() { return "the {name} overflowed" }

  // An error that creeps up on its tolerance needs more digits to tell the two apart.
  var digits: Digits = 3
  while digits < 17 and as_read(error, digits) == as_read(tolerance, digits) { digits += 1 }
  comparison = "{scientific(error, digits)} > {scientific(tolerance, digits)}"
  "the {name} stayed above tolerance ({comparison})"
}

fn place(point: Point) -> Text { "r {mm(point.r)}, z {mm(point.z)} mm" }

fn span(extent: Extent) -> Text {
  radii = "r {mm(extent.inner_radius)} to {mm(extent.outer_radius)}"
  "{radii}, z {mm(extent.bottom)} to {mm(extent.top)} mm"
}

pub fn mm(meters: F64) -> Text { decimal(meters * 1e3, 1) }
fn cubic_cm(cubic_meters: F64) -> Text { decimal(cubic_meters * 1e6, 1) }

// No two different F64s agree to 17 digits.
type Digits = Int where 1 <= it <= 17

fn scientific(value: F64, digits: Digits = 3) -> Text { printf.format_double(value, 'g', digits) }
fn as_read(value: F64, digits: Digits) -> F64? { scientific(value, digits).to_float() }

// A small value keeps three digits, so that a tiny pocket never shows as 0.
pub fn decimal(value: F64, places: Int) -> Text {
  is_small = 0.0 < value < F64(10).powi(2 - places)
  if is_small { scientific(value) } else { value.to_fixed(places) }
}
