// The geometry of a polygon and its edges, in the plane of radius and height.
import ./grid { Point }
import ./quantities { NonNegative }

// Each corner is a radius and a height.
pub type Corners = List<(NonNegative, NonNegative)> where it.size >= 3, "needs 3 corners or more"

pub data Edge { start: Point, end: Point }

fn edge_at(corners: Corners, index: Size) -> Edge {
  ((r0, z0), (r1, z1)) = (corners[index], corners[(index + 1) % corners.size])
  Edge { start: Point { r: r0, z: z0 }, end: Point { r: r1, z: z1 } }
}

pub fn edges_of(corners: Corners) -> List<Edge> {
  List.filled_by(corners.size, index => edge_at(corners, index))
}

// A ray that goes outward from a point inside crosses an odd number of edges. This is asked for
// every cell of the grid, so it doesn't allocate the list of `edges_of`.
pub fn encloses(corners: Corners, point: Point) -> Bool {
  var crossed = 0
  for index in 0..corners.size {
    if edge_at(corners, index).radius_at(point.z) is some(r) and point.r < r { crossed += 1 }
  }

  crossed % 2 == 1
}

pub fn nearest_on(corners: Corners, point: Point) -> Point {
  edges_of(corners).map(edge => edge.nearest_to(point)).min_by(each => each.distance_to(point))
    else panic("a polygon has edges")
}

// This is none if the edge doesn't span that height.
pub fn Edge.radius_at(self, z: F64) -> F64? {
  if (@start.z <= z) == (@end.z <= z) { return none }
  @start.r + (@end.r - @start.r) * ((z - @start.z) / (@end.z - @start.z))
}

pub fn Edge.nearest_to(self, point: Point) -> Point {
  (width, height) = (@end.r - @start.r, @end.z - @start.z)
  along = (point.r - @start.r) * width + (point.z - @start.z) * height
  whole = width * width + height * height
  if along <= 0.0 { return @start }
  if along >= whole { return @end }
  Point { r: @start.r + width * along / whole, z: @start.z + height * along / whole }
}

// Whether the other edge's ends are on opposite sides of this one's line.
pub fn Edge.separates(self, other: Edge) -> Bool { @side_of(other.start) * @side_of(other.end) < 0 }

// This is 1 on the left, -1 on the right, and 0 if only rounding keeps the point off the line.
pub fn Edge.side_of(self, point: Point) -> Int {
  left = (@end.r - @start.r) * (point.z - @start.z)
  right = (@end.z - @start.z) * (point.r - @start.r)
  if left.is_near(right, 1e-9 * left.abs()) { 0 } else if left > right { 1 } else { -1 }
}
