// Solids of revolution, each described by its section in the plane of radius and height.
import ./grid { Face, Grid, Point, Wall }
import ./quantities { NonNegative, Positive }

pub type Shape = cylinder(Cylinder) | sphere(Sphere) | polygon(Corners)

pub data Cylinder {
  radius: Positive,
  inner_radius: NonNegative = 0.0,
  bottom: NonNegative,
  top: Positive,
} where inner_radius < radius and bottom < top, "needs inner_radius < radius and bottom < top"

pub data Sphere { radius: Positive, center_height: Positive }

// Each corner is a radius and a height.
pub type Corners = List<(NonNegative, NonNegative)> where it.size >= 3, "needs 3 corners or more"

pub fn Shape.contains(self, point: Point) -> Bool {
  match self {
    :cylinder(cylinder) => cylinder.inner_radius <= point.r < cylinder.radius
      and cylinder.bottom <= point.z < cylinder.top
    :sphere(sphere) => point.r.hypot(point.z - sphere.center_height) < sphere.radius
    :polygon(corners) => edges_outside(corners, point) % 2 == 1
  }
}

// Counts the edges that a ray crosses on its way outward from the point.
fn edges_outside(corners: Corners, point: Point) -> Int {
  var count = 0
  for index in 0..corners.size {
    if edge_at(corners, index).radius_at(point.z) is some(r) and point.r < r { count += 1 }
  }

  count
}

data Edge { start: Point, end: Point }

fn edge_at(corners: Corners, index: Size) -> Edge {
  ((r0, z0), (r1, z1)) = (corners[index], corners[(index + 1) % corners.size])
  Edge { start: Point { r: r0, z: z0 }, end: Point { r: r1, z: z1 } }
}

fn edges_of(corners: Corners) -> List<Edge> {
  List.filled_by(corners.size, index => edge_at(corners, index))
}

// This is none if the edge doesn't span that height.
fn Edge.radius_at(self, z: F64) -> F64? {
  if (@start.z <= z) == (@end.z <= z) { return none }
  @start.r + (@end.r - @start.r) * ((z - @start.z) / (@end.z - @start.z))
}

// A sloping surface is drawn as a staircase of faces, which has too much area however fine the grid
// is. So each face counts for only a share of its area, the cosine of its angle with the surface,
// and those shares add up to the true area. The face has to have the shape on just one side.
//
// Ribs may be too fine to have all of their stairs, and cosines would then leave area out. So there
// the share is that of the whole `wall`, which is the straight piece of staircase that the face is
// in.
pub fn Shape.surface_share(self, grid: Grid, cell: Size, face: Face, wall: fn() -> Wall) -> F64 {
  Point { r, z } = grid.probe(cell)
  is_upright = face is :inner | :outer
  match self {
    :cylinder(_) => 1.0
    :sphere(sphere) => {
      sine = (if is_upright { z - sphere.center_height } else { r }) / sphere.radius
      (1.0 - sine * sine).sqrt()
    }
    :polygon(corners) => {
      reach = rib_cells * max(grid.cell_width(), grid.cell_height())
      if is_ribbed(corners, Point { r, z }, reach) and wall_share(corners, wall()) is some(share) {
        return share
      }

      to_face = if face is :outer | :top { grid.distance_to(face) } else { -grid.distance_to(face) }
      if is_upright { return uprightness(corners, Point { r: r + to_face, z }) }

      // A level face is an upright one, once radius and height have changed places.
      uprightness(corners.map(corner => (corner.1, corner.0)), Point { r: z + to_face, z: r })
    }
  }
}

// The cosine of the angle between the axis and the nearest edge that's level with the point.
fn uprightness(corners: Corners, point: Point) -> F64 {
  cuts = edges_of(corners)
    .filter_map(edge => edge.radius_at(point.z).map(r => (edge, (r - point.r).abs())))
  (nearest, _) = cuts.min_by(cut => cut.1) else panic("a line through a polygon meets an edge")
  (width, height) = (nearest.end.r - nearest.start.r, nearest.end.z - nearest.start.z)
  height.abs() / width.hypot(height)
}

// On a rib whose sides are longer than this, the cosines lose under 2% even if it has no stairs.
const rib_cells = 3.0

// Whether the outline turns both ways between edges that come within reach of a point.
fn is_ribbed(corners: Corners, point: Point, reach: F64) -> Bool {
  near = edges_of(corners).filter(edge => {
    edge.start != edge.end and edge.nearest_to(point).distance_to(point) <= reach
  })

  turns = List.filled_by(near.size, at => {
    next = near[(at + 1) % near.size]
    if next.start == near[at].end { near[at].side_of(next.end) } else { 0 }
  })

  turns.has(1) and turns.has(-1)
}

// Measures a wall between the points of the outline that are nearest to its ends. Each wall begins
// where another ends, so together they go all the way along the outline, and skip only its ribs. On
// a plain slope, this is the cosine. It's none if both ends are nearest to the same corner.
fn wall_share(corners: Corners, wall: Wall) -> F64? {
  length = nearest_on(corners, wall.start).distance_to(nearest_on(corners, wall.end))
  if length > 0.0 { length / wall.start.distance_to(wall.end) } else { none }
}

fn nearest_on(corners: Corners, point: Point) -> Point {
  edges_of(corners).map(edge => edge.nearest_to(point)).min_by(each => each.distance_to(point))
    else panic("a polygon has edges")
}

fn Edge.nearest_to(self, point: Point) -> Point {
  (width, height) = (@end.r - @start.r, @end.z - @start.z)
  along = (point.r - @start.r) * width + (point.z - @start.z) * height
  whole = width * width + height * height
  if along <= 0.0 { return @start }
  if along >= whole { return @end }
  Point { r: @start.r + width * along / whole, z: @start.z + height * along / whole }
}

pub fn Shape.fits_in(self, grid: Grid) -> Bool {
  match self {
    :cylinder(cylinder) => cylinder.radius <= grid.radius and cylinder.top <= grid.height
    :sphere(sphere) => {
      // The sum may round up when a sphere just touches the top.
      top = (sphere.center_height + sphere.radius) * (1.0 - 2.0 * F64.epsilon())
      sphere.radius <= min(grid.radius, sphere.center_height) and top <= grid.height
    }
    :polygon(corners) => corners.all(((r, z)) => r <= grid.radius and z <= grid.height)
  }
}

// Edges that only touch, or run along each other, don't count.
pub fn Shape.has_crossing_edges(self) -> Bool {
  :polygon(corners) = self else return false
  edges = edges_of(corners)
  for index, edge in edges {
    if edges[..index].any(other => edge.separates(other) and other.separates(edge)) { return true }
  }

  false
}

// Whether the other edge's ends are on opposite sides of this one's line.
fn Edge.separates(self, other: Edge) -> Bool { @side_of(other.start) * @side_of(other.end) < 0 }

// This is 1 on the left, -1 on the right, and 0 if only rounding keeps the point off the line.
fn Edge.side_of(self, point: Point) -> Int {
  left = (@end.r - @start.r) * (point.z - @start.z)
  right = (@end.z - @start.z) * (point.r - @start.r)
  if left.is_near(right, 1e-9 * left.abs()) { 0 } else if left > right { 1 } else { -1 }
}
