// The grid of radius and height. Each cell stands for a ring around the axis. Cells are numbered
// outward from the axis, a row at a time, starting at the bottom.
import math { pi }
import ./quantities { Positive }

// The upper bound only keeps the number of cells within a Size. Memory runs out long before it.
pub type CellCount = Int where 1 <= it <= 100_000_000

pub data Grid { radius: Positive, height: Positive, columns: CellCount, rows: CellCount }
pub data Point { r: F64, z: F64 }

pub fn Point.distance_to(self, other: Point) -> F64 { (other.r - @r).hypot(other.z - @z) }

// The smallest box around some cells, out to their faces.
pub data Extent { inner_radius: F64, outer_radius: F64, bottom: F64, top: F64 }

pub fn Grid.cell_count(self) -> Size { @columns * @rows }
pub fn Grid.cell_width(self) -> F64 { @radius / F64(@columns) }
pub fn Grid.cell_height(self) -> F64 { @height / F64(@rows) }
pub fn Grid.column(self, cell: Size) -> Size { cell % @columns }
pub fn Grid.row(self, cell: Size) -> Size { cell / @columns }

pub fn Grid.center(self, cell: Size) -> Point {
  Point {
    r: (F64(@column(cell)) + 0.5) * @cell_width(),
    z: (F64(@row(cell)) + 0.5) * @cell_height(),
  }
}

// The point that decides which shapes a cell is in. Round numbers often put a center exactly on an
// edge, where rounding could leave it out of the shapes on both sides. So this is a hair away from
// the center, at a slope that no edge is likely to have.
pub fn Grid.probe(self, cell: Size) -> Point {
  center = @center(cell)
  Point { r: center.r + 1e-6 * @cell_width(), z: center.z + 1e-6 / pi * @cell_height() }
}

pub type Face = inner | outer | bottom | top

// Returns the cell on the other side of a face, or none at the axis and the grid's edges.
pub fn Grid.neighbor(self, cell: Size, face: Face) -> Size? {
  match face {
    :inner => if @column(cell) > 0 { cell - 1 } else { none }
    :outer => if @column(cell) + 1 < @columns { cell + 1 } else { none }
    :bottom => if cell >= @columns { cell - @columns } else { none }
    :top => if cell + @columns < @cell_count() { cell + @columns } else { none }
  }
}

pub fn Grid.area(self, cell: Size, face: Face) -> F64 {
  column = F64(@column(cell))
  width = @cell_width()
  match face {
    :inner => 2.0 * pi * column * width * @cell_height()
    :outer => 2.0 * pi * (column + 1.0) * width * @cell_height()
    :bottom | :top => pi * (2.0 * column + 1.0) * width * width
  }
}

// The distance from a cell's center to one of its faces.
pub fn Grid.distance_to(self, face: Face) -> F64 {
  match face {
    :inner | :outer => @cell_width() / 2.0
    :bottom | :top => @cell_height() / 2.0
  }
}

pub fn Grid.volume(self, cell: Size) -> F64 { @area(cell, :top) * @cell_height() }

pub fn Grid.total_volume(self, cells: [Size]) -> F64 { cells.sum(cell => @volume(cell)) }

// The mean radius and height of some cells, weighted by volume.
pub fn Grid.mean_position(self, cells: [Size]) -> Point {
  require not cells.is_empty()

  volume = @total_volume(cells)
  Point {
    r: cells.sum(cell => @center(cell).r * @volume(cell)) / volume,
    z: cells.sum(cell => @center(cell).z * @volume(cell)) / volume,
  }
}

// Returns none if there are no cells.
pub fn Grid.extent(self, cells: [Size]) -> Extent? {
  columns = cells.map(cell => @column(cell))
  rows = cells.map(cell => @row(cell))
  Extent {
    inner_radius: F64(try columns.min()) * @cell_width(),
    outer_radius: F64((try columns.max()) + 1) * @cell_width(),
    bottom: F64(try rows.min()) * @cell_height(),
    top: F64((try rows.max()) + 1) * @cell_height(),
  }
}

// Of the first `count` cells, those that pass a test.
pub fn cells_where(count: Size, test: fn(Size) -> Bool) -> List<Size> {
  claim is_increasing(result)
  claim every cell in result { cell < count and test(cell) }
  claim every cell in 0..count {
    if test(cell) { result.has(cell) }
  }

  var cells = List<Size>()
  for cell in 0..count {
    if test(cell) { cells.push(cell) }
  }

  cells
}

pub spec fn is_increasing(cells: [Size]) -> Bool {
  every later in 0..cells.size {
    every earlier in 0..later { cells[earlier] < cells[later] }
  }
}
