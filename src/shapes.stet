// Solids of revolution, each described by its section in the plane of radius and height.
import ./grid { Grid, Point }
import ./quantities { NonNegative, Positive }

pub type Shape = cylinder(Cylinder) | sphere(Sphere) | polygon(Corners)

pub data Cylinder {
  radius: Positive,
  inner_radius: NonNegative = 0.0,
  bottom: NonNegative,
  top: Positive,
} where inner_radius < radius and bottom < top, "needs inner_radius < radius and bottom < top"

pub data Sphere { radius: Positive, center_height: Positive }

// Each corner is a radius and a height.
pub type Corners = List<(NonNegative, NonNegative)> where it.size >= 3, "needs 3 corners or more"

pub fn Shape.contains(self, point: Point) -> Bool {
  match self {
    :cylinder(cylinder) => cylinder.inner_radius <= point.r < cylinder.radius
      and cylinder.bottom <= point.z < cylinder.top
    :sphere(sphere) => point.r.hypot(point.z - sphere.center_height) < sphere.radius
    :polygon(corners) => edges_outside(corners, point) % 2 == 1
  }
}

// Counts the edges that a ray crosses on its way outward from the point.
fn edges_outside(corners: Corners, point: Point) -> Int {
  var count = 0
  for index, (r0, z0) in corners {
    (r1, z1) = corners[(index + 1) % corners.size]
    spans_height = (z0 <= point.z) != (z1 <= point.z)
    if spans_height and point.r < r0 + (r1 - r0) * (point.z - z0) / (z1 - z0) { count += 1 }
  }

  count
}

pub fn Shape.fits_in(self, grid: Grid) -> Bool {
  match self {
    :cylinder(cylinder) => cylinder.radius <= grid.radius and cylinder.top <= grid.height
    :sphere(sphere) => {
      // The sum may round up when a sphere just touches the top.
      top = (sphere.center_height + sphere.radius) * (1.0 - 2.0 * F64.epsilon())
      sphere.radius <= min(grid.radius, sphere.center_height) and top <= grid.height
    }
    :polygon(corners) => corners.all(((r, z)) => r <= grid.radius and z <= grid.height)
  }
}
