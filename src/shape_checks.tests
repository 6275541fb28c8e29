import ./shapes { Cylinder, Sphere }

test "a shape may touch the grid's edge, but not cross it" {
  grid = Grid { radius: 0.1, height: 0.3, columns: 1, rows: 1 }
  expect fits_in(:sphere(Sphere { radius: 0.1, center_height: 0.2 }), grid)
  expect not fits_in(:sphere(Sphere { radius: 0.1, center_height: each(0.09, 0.21) }), grid)
  expect fits_in(:cylinder(Cylinder { radius: 0.1, bottom: 0.0, top: 0.3 }), grid)
  expect not fits_in(:cylinder(Cylinder { radius: 0.11, bottom: 0.0, top: 0.3 }), grid)
  expect not fits_in(:polygon([(0.0, 0.0), (0.1, 0.0), (0.0, 0.31)]), grid)
  expect not fits_in(:cylinder(Cylinder { radius: 0.1, bottom: 0.0, top: 0.31 }), grid)
  expect not fits_in(:sphere(Sphere { radius: 0.11, center_height: 0.15 }), grid)
  expect not fits_in(:polygon([(0.0, 0.0), (0.11, 0.0), (0.0, 0.3)]), grid)
}
