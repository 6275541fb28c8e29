import ./grid { Grid }

const unit_cells = Grid { radius: 4.0, height: 4.0, columns: 4, rows: 4 }

// The rows go from the bottom up.
fn covered(shape: Shape) -> Text {
  marks =
    List.filled_by(16, cell => if shape.contains(unit_cells.center(cell)) { "#" } else { "." })
  marks.chunks(4).map(row => row.join("")).join(" ")
}

test "a shape covers the cells whose centers are in it" {
  tube = Cylinder { inner_radius: 1.0, radius: 3.0, bottom: 1.0, top: 3.0 }
  expect covered(:cylinder(tube)) == ".... .##. .##. ...."
  expect covered(:sphere(Sphere { radius: 2.0, center_height: 2.0 })) == "#... ##.. ##.. #..."
  expect covered(:polygon([(0.0, 0.0), (4.2, 0.0), (0.0, 4.2)])) == "#### ###. ##.. #..."
}

test "a polygon may be concave, go either way round, and have a corner level with a center" {
  notched: Corners = [(0.0, 0.0), (4.0, 0.0), (1.0, 1.5), (4.0, 4.0), (0.0, 4.0)]
  expect covered(:polygon(notched)) == "###. #... ##.. ###."
  expect covered(:polygon(notched.reversed())) == covered(:polygon(notched))
}
