// How much of a face's area counts. A sloping surface is drawn as a staircase of faces, which has
// too much area however fine the grid is. So each face counts for only a share of its area, and
// those shares add up to the true area.
import ./grid { Extent, Face, Grid, Point }
import ./polygons { Corners, Edge, edges_of, nearest_on }
import ./shapes { Shape, Sphere }

// The regions' shapes in the job's order, and for each cell the index of the one that it's in.
pub data Coverage { grid: Grid, shapes: List<Shape>, shape_indexes: List<Size?> }

// The face has to be on its cell's side of a surface, with another region or none beyond it.
pub fn Coverage.area_share(self, cell: Size, face: Face) -> F64 {
  own = @shape_indexes[cell] else panic("only a filled cell has a surface")

  // The surface between two regions is that of the later one, which covers the other.
  match @shapes[max(own, @index_beyond(cell, face) else own)] {
    :cylinder(_) => 1.0
    :sphere(sphere) => sphere_share(sphere, @grid.probe(cell), face)
    :polygon(corners) =>
      @rib_share(corners, cell, face) else slope_share(corners, @grid, cell, face)
  }
}

fn Coverage.index_beyond(self, cell: Size, face: Face) -> Size? {
  @shape_indexes[try @grid.neighbor(cell, face)]
}

// The cosine of the face's angle with the sphere.
fn sphere_share(sphere: Sphere, point: Point, face: Face) -> F64 {
  offset = if face is :inner | :outer { point.z - sphere.center_height } else { point.r }
  sine = offset / sphere.radius
  (1.0 - sine * sine).sqrt()
}

// The cosine of the face's angle with the polygon's nearest edge.
fn slope_share(corners: Corners, grid: Grid, cell: Size, face: Face) -> F64 {
  Point { r, z } = grid.probe(cell)
  to_face = if face is :outer | :top { grid.distance_to(face) } else { -grid.distance_to(face) }
  if face is :inner | :outer { return uprightness(corners, Point { r: r + to_face, z }) }

  // A level face is an upright one, once radius and height have changed places.
  uprightness(corners.map(corner => (corner.1, corner.0)), Point { r: z + to_face, z: r })
}

// The cosine of the angle between the axis and the nearest edge that's level with the point.
fn uprightness(corners: Corners, point: Point) -> F64 {
  cuts = edges_of(corners)
    .filter_map(edge => edge.radius_at(point.z).map(r => (edge, (r - point.r).abs())))
  (nearest, _) = cuts.min_by(cut => cut.1) else panic("a line through a polygon meets an edge")
  (width, height) = (nearest.end.r - nearest.start.r, nearest.end.z - nearest.start.z)
  height.abs() / width.hypot(height)
}

// On a rib whose sides are longer than this, the cosines lose under 2% even if it has no stairs.
const rib_cells = 3.0

// Ribs may be too fine to have all of their stairs, and cosines would then leave area out. So there
// the face's whole stair is measured, between the points of the outline that are nearest to its
// ends. Each stair begins where another ends, so together they go all the way along the outline,
// and skip only its ribs. On a plain slope, this would be the cosine.
//
// It's none away from ribs, or if both ends are nearest to the same corner.
fn Coverage.rib_share(self, corners: Corners, cell: Size, face: Face) -> F64? {
  reach = rib_cells * max(@grid.cell_width(), @grid.cell_height())
  if not is_ribbed(corners, @grid.probe(cell), reach) { return none }
  stair = @stair(cell, face)
  length = nearest_on(corners, stair.start).distance_to(nearest_on(corners, stair.end))
  if length > 0.0 { length / stair.start.distance_to(stair.end) } else { none }
}

// Whether the outline turns both ways between edges that come within reach of a point.
fn is_ribbed(corners: Corners, point: Point, reach: F64) -> Bool {
  near = edges_of(corners).filter(edge => {
    edge.start != edge.end and edge.nearest_to(point).distance_to(point) <= reach
  })

  turns = List.filled_by(near.size, at => {
    next = near[(at + 1) % near.size]
    if next.start == near[at].end { near[at].side_of(next.end) } else { 0 }
  })

  turns.has(1) and turns.has(-1)
}

// The straight line of faces that a face is in, as far as they part the same two regions.
fn Coverage.stair(self, cell: Size, face: Face) -> Edge {
  (own, beyond) = (@shape_indexes[cell], @index_beyond(cell, face))
  ways = if face is :inner | :outer { [Face.bottom, Face.top] } else { [Face.inner, Face.outer] }
  ends = ways.map(way => {
    var last = cell
    while @grid.neighbor(last, way) is some(next)
        and @shape_indexes[next] == own
        and @index_beyond(next, face) == beyond {
      last = next
    }

    last
  })

  box_side(@grid.extent(ends) else panic("a stair has ends"), face)
}

fn box_side(box: Extent, face: Face) -> Edge {
  Edge {
    start: Point {
      r: if face is :outer { box.outer_radius } else { box.inner_radius },
      z: if face is :top { box.top } else { box.bottom },
    },
    end: Point {
      r: if face is :inner { box.inner_radius } else { box.outer_radius },
      z: if face is :bottom { box.bottom } else { box.top },
    },
  }
}
