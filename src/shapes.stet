// Solids of revolution, each described by its section in the plane of radius and height, and the
// points that they cover.
import ./grid { Point }
import ./polygons { Corners, encloses }
import ./quantities { NonNegative, Positive }

pub type Shape = cylinder(Cylinder) | sphere(Sphere) | polygon(Corners)

pub data Cylinder {
  radius: Positive,
  inner_radius: NonNegative = 0.0,
  bottom: NonNegative,
  top: Positive,
} where inner_radius < radius and bottom < top, "needs inner_radius < radius and bottom < top"

pub data Sphere { radius: Positive, center_height: Positive }

pub fn Shape.contains(self, point: Point) -> Bool {
  match self {
    :cylinder(cylinder) => cylinder.inner_radius <= point.r < cylinder.radius
      and cylinder.bottom <= point.z < cylinder.top
    :sphere(sphere) => point.r.hypot(point.z - sphere.center_height) < sphere.radius
    :polygon(corners) => encloses(corners, point)
  }
}
