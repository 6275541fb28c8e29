import ./grid { Grid }
import ./job { Cooling, Region }
import ./polygons { Corners }
import ./samples { drawn, region_of, round_region, sand, spray }
import ./shapes { Cylinder, Shape, Sphere }

fn layout_refusal(job: Job) -> Text {
  _ = Layout(job) catch e { return e.message }
  "accepted"
}

fn refusal_with_region(region: Region) -> Text {
  job = drawn(["CF."])
  layout_refusal(Job { ..job, regions: job.regions + [region] })
}

test "a later region covers an earlier one" {
  var job = drawn(["CF."])
  job.regions.insert(0, round_region("sand", radius: 0.03, top: 0.01))
  expect Layout(job).roles == [:casting, :feeder, :mold]
}

test "faces are cooled where they meet open air, but not at the axis or in sealed space" {
  layout =
    Layout(Job { ..drawn([".F", "CC", ".C", "ss"]), cooling: Cooling { top: spray, side: spray } })
  expect layout.roles[2] == :sealed and layout.roles[6] == :air
  expect layout.cooled_faces.map(cooled => "{cooled.cell} {cooled.face.name}")
    == ["1 outer", "3 outer", "4 top", "5 outer", "7 inner", "7 outer", "7 top"]
}

test "a face on a slope counts for the cosine of its angle with the later region's surface" {
  slope: Corners = [(0.0, 0.0), (0.03, 0.0), (0.0, 0.04)]
  var job = drawn(["..F", "...", "...", "..."])
  job.regions.push(region_of("casting", :polygon(slope)))
  for cooled in Layout(job).cooled_faces.filter(each => each.cell != 11) {
    expect cooled.share.is_near(
      match cooled.face {
        :outer => 0.8
        :top => 0.6
        else => 1.0
      },
      1e-12,
    )
  }

  // A block that covers the slope's upper part meets it on the level.
  job.regions.push(round_region("sand", radius: 0.02, top: 0.04, bottom: 0.01))
  expect Layout(job).contact_shares[(1, Face.top)] == 1.0
}

test "a region that can't be simulated as written is refused" {
  expect refusal_with_region(round_region("snad", radius: 0.01, top: 0.01))
    == `"regions[2]": no material is named "snad"`
  expect refusal_with_region(round_region("sand", radius: 0.04, top: 0.01))
    == `"regions[2]": reaches outside the grid`
  expect refusal_with_region(round_region("sand", radius: 0.001, top: 0.01))
    .starts_with(`"regions[2]": has no cell`)
  expect refusal_with_region(round_region("sand", radius: 0.01, top: 0.01))
    .starts_with(`"regions[0]": has no cell`)
  expect refusal_with_region(round_region("sand", radius: 0.01, top: 0.01, temperature: 1e308))
    .contains("heat content")
}

test "a mold material whose heat overflows is named" {
  var job = drawn(["CFs"])
  job.mold_materials["sand"].density = 1e308
  expect layout_refusal(job).starts_with(`"regions[2]": its heat content`)
    and layout_refusal(job).contains("sand")
}

test "a job needs a casting and a feeder, whose names are reserved" {
  expect layout_refusal(drawn(["Cs"])) == `"regions": needs one whose material is "feeder"`
  expect layout_refusal(drawn(["Fs"])) == `"regions": needs one whose material is "casting"`
  expect layout_refusal(Job { ..drawn(["CF"]), mold_materials: Map.of_pairs([("feeder", sand)]) })
    == `a mold material can't be named "feeder"`
}

test "a cone that's drawn against the slope of its mold leaves no gap" {
  cone: Corners = [(0.0, 0.0), (0.1, 0.1), (0.0, 0.1)]
  mold: Corners = [(0.0, 0.0), (0.1, 0.0), (0.1, 0.1)]
  feeder = round_region("feeder", radius: 0.1, top: 0.12, bottom: 0.1)
  job = Job {
    ..drawn(["CF"]),
    grid: Grid { radius: 0.1, height: 0.12, columns: 50, rows: 60 },
    regions: [region_of("sand", :polygon(mold)), region_of("casting", :polygon(cone)), feeder],
  }

  expect Layout(job).materials.count(material => material is none) == 0
}

// The tests below draw on 12 by 12 cells, with corners on the cells' centers and faces, so that
// many centers lie on an edge.
type HalfCells = Int where 0 <= it <= 24
type Microns = Int where 1 <= it <= 50_000

fn lattice_length(half_cells: Int, cell: Microns) -> F64 { F64(half_cells * cell) / 2e6 }

fn lattice_polygon(corners: [(Int, Int)], cell: Microns) -> Shape {
  :polygon(corners.map(((r, z)) => (lattice_length(r, cell), lattice_length(z, cell))))
}

fn lattice_job(shape: Shape, cell: Microns) -> Job {
  (side, height) = (lattice_length(24, cell), lattice_length(26, cell))
  feeder = round_region("feeder", radius: side, top: height, bottom: side)
  Job {
    ..drawn(["CF"]),
    grid: Grid { radius: side, height, columns: 12, rows: 13 },
    regions: [region_of("casting", shape), feeder],
  }
}

// Marks the cells that a shape gets, which are none if it's refused.
fn lattice_cells(shape: Shape, cell: Microns) -> List<Bool> {
  layout = Layout(lattice_job(shape, cell)) catch _ { return List.filled(144, false) }
  layout.roles[..144].map(role => role is :casting)
}

test "however a square is cut in two, each cell is in just one part" (
  bottom: HalfCells,
  top: HalfCells,
  cell: Microns,
) {
  inner = lattice_cells(lattice_polygon([(0, 0), (bottom, 0), (top, 24), (0, 24)], cell), cell)
  outer = lattice_cells(lattice_polygon([(bottom, 0), (24, 0), (24, 24), (top, 24)], cell), cell)
  expect outer == inner.map(is_inside => not is_inside)
}

fn lattice_shapes(lengths: [HalfCells; 6], cell: Microns) -> List<Shape> {
  [a, b, c, d, e, f] = lengths
  tube = Cylinder {
    inner_radius: lattice_length(a / 2, cell),
    radius: lattice_length(13 + b / 3, cell),
    bottom: lattice_length(c / 2, cell),
    top: lattice_length(13 + d / 3, cell),
  }

  ball = Sphere {
    radius: lattice_length(1 + e / 3, cell),
    center_height: lattice_length(10 + f / 6, cell),
  }

  [lattice_polygon([(a, b), (c, d), (e, f)], cell), :cylinder(tube), :sphere(ball)]
}

test "a drawing gets the same cells at any scale" (lengths: [HalfCells; 6], cell: Microns) {
  // Cells of 1/64 m have no rounding.
  exact: Microns = 15_625
  expect lattice_shapes(lengths, cell).map(shape => lattice_cells(shape, cell))
    == lattice_shapes(lengths, exact).map(shape => lattice_cells(shape, exact))
}

test "a polygon with two corners in the wrong order is refused" {
  bow_tie: Corners = [(0.0, 0.0), (0.08, 0.0), (0.0, 0.1), (0.08, 0.1)]
  feeder = round_region("feeder", radius: 0.1, top: 0.2, bottom: 0.1)
  job = Job {
    ..drawn(["CF"]),
    grid: Grid { radius: 0.1, height: 0.2, columns: 20, rows: 40 },
    regions: [region_of("casting", :polygon(bow_tie)), feeder],
  }

  expect layout_refusal(job)
    == `"regions[0]": has edges that cross, so check the order of its corners`
}

// Solves in whole numbers for a point that's strictly between the ends of both edges.
fn meet_inside(a: (Int, Int), b: (Int, Int), c: (Int, Int), d: (Int, Int)) -> Bool {
  whole = (b.0 - a.0) * (d.1 - c.1) - (b.1 - a.1) * (d.0 - c.0)
  along_first = (c.0 - a.0) * (d.1 - c.1) - (c.1 - a.1) * (d.0 - c.0)
  along_second = (c.0 - a.0) * (b.1 - a.1) - (c.1 - a.1) * (b.0 - a.0)
  [along_first, along_second].all(along => 0 < along * whole < whole * whole)
}

// So few places make corners that repeat, edges that touch and edges in one line common.
type Place = Int where 0 <= it <= 4
type Outline = List<(Place, Place)> where 3 <= it.size <= 7

test "a polygon is refused for its outline exactly when two edges cross" (
  outline: Outline,
  cell: Microns,
) {
  corners = outline.map(((r, z)) => (1 + 5 * r, 3 + 5 * z))
  edges = List.filled_by(corners.size, at => (corners[at], corners[(at + 1) % corners.size]))
  crosses = edges.any(((a, b)) => edges.any(((c, d)) => meet_inside(a, b, c, d)))
  message = layout_refusal(lattice_job(lattice_polygon(corners, cell), cell))
  expect message.contains("has edges that cross") == crosses
}
