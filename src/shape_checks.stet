// The checks that a region's shape has to pass before it's put on the grid.
import ./grid { Grid }
import ./polygons { edges_of }
import ./shapes { Shape }

pub fn fits_in(shape: Shape, grid: Grid) -> Bool {
  match shape {
    :cylinder(cylinder) => cylinder.radius <= grid.radius and cylinder.top <= grid.height
    :sphere(sphere) => {
      // The sum may round up when a sphere just touches the top.
      top = (sphere.center_height + sphere.radius) * (1.0 - 2.0 * F64.epsilon())
      sphere.radius <= min(grid.radius, sphere.center_height) and top <= grid.height
    }
    :polygon(corners) => corners.all(((r, z)) => r <= grid.radius and z <= grid.height)
  }
}

// Edges that only touch, or run along each other, don't count.
pub fn has_crossing_edges(shape: Shape) -> Bool {
  :polygon(corners) = shape else return false
  edges = edges_of(corners)
  for index, edge in edges {
    if edges[..index].any(other => edge.separates(other) and other.separates(edge)) { return true }
  }

  false
}
