// Sections through the axis, drawn in text.
import ./cavities { Cavities }
import ./grid { Grid }
import ./report { decimal, mm }
import ./simulation { Simulation }

const mold_mark: u8 = '.'
const empty_mark: u8 = ' '
const pocket_mark: u8 = '@'
const half_empty_mark: u8 = 'O'
const partly_empty_mark: u8 = 'o'

// A cell that's exactly half cavity may come out a little under, by rounding.
const half = 0.5 - 1e-9

// The picture fits a terminal of 80 columns.
const max_half_width = 34
const max_lines = 36

// Where the front is now.
pub fn front_map(run: Simulation) -> Text {
  marks = cell_marks(run, cell => {
    if run.log.tracker.fed[cell] {
      '~'
    } else if run.log.tracker.liquid_at_check[cell] {
      pocket_mark
    } else {
      '#'
    }
  })

  "{section(run.layout.grid, marks, marks)}# solid   ~ fed liquid   @ trapped liquid   . mold"
}

// The order of freezing on the left, and the pockets on the right.
pub fn history_map(run: Simulation) -> Text {
  latest = run.frozen_at.filter_map(time => time).max_by(time => time) else 0.0
  order = cell_marks(run, cell => {
    time = run.frozen_at[cell] else return '~'
    if time == 0.0 { '0' } else { '0' + u8((10.0 * time / latest).to_int_clamped(0, 9)) }
  })

  var pockets = cell_marks(run, cell => part_mark(run, cell))
  for pocket in run.log.pockets {
    for cell in pocket.cells { pockets[cell] = pocket_mark }
  }

  section(run.layout.grid, order, pockets) + """
    Left:  0-9 froze in that tenth of the first {decimal(latest, 2)} s   ~ not yet frozen
    Right: @ pocket when it formed   # casting   F feeder   . mold
    """
}

// Where shrinkage has left cavity.
pub fn cavity_map(run: Simulation, cavities: Cavities) -> Text {
  volumes = cavities.by_cell()
  marks = cell_marks(run, cell => {
    if volumes[cell] / run.layout.grid.volume(cell) >= half {
      half_empty_mark
    } else if volumes[cell] > 0.0 {
      partly_empty_mark
    } else {
      part_mark(run, cell)
    }
  })

  legend = "O half empty or more   o partly empty   # casting   F feeder   . mold"
  section(run.layout.grid, marks, marks) + legend
}

fn part_mark(run: Simulation, cell: Size) -> u8 {
  if run.layout.roles[cell] is :feeder { 'F' } else { '#' }
}

fn cell_marks(run: Simulation, metal_mark: fn(Size) -> u8) -> List<u8> {
  List.filled_by(run.layout.roles.size, cell => match run.layout.roles[cell] {
    :casting | :feeder => metal_mark(cell)
    :mold => mold_mark
    :air | :sealed => empty_mark
  })
}

// Draws to scale, taking a character to be twice as tall as it's wide. A very flat or very thin
// grid is stretched.
fn section(grid: Grid, left: [u8], right: [u8]) -> Text {
  character = max(grid.radius / F64(max_half_width), grid.height / F64(2 * max_lines))
  width = (grid.radius / character).round().to_int_clamped(8, max_half_width)
  lines = (grid.height / (2.0 * character)).round().to_int_clamped(4, max_lines)
  var text = "   z mm\n"
  for line in reverse 0..lines {
    rows = band(line, lines, grid.rows)
    var drawn = "{mm((F64(line) + 0.5) * grid.height / F64(lines)).pad_start(7)} "
    for at in reverse 0..width {
      drawn.push_char(mark(grid, left, rows, band(at, width, grid.columns)))
    }

    drawn.push('|')
    for at in 0..width {
      drawn.push_char(mark(grid, right, rows, band(at, width, grid.columns)))
    }

    text.add("{drawn.trim_end()}\n")
  }

  radius = mm(grid.radius)
  "{text}   r mm {radius.pad_end(width)}0{radius.pad_start(width)}\n"
}

// The rows or the columns that one character stands for. There's always at least one.
type Band { start: Size, end: Size }

fn band(index: Size, characters: Size, cells: Size) -> Band {
  start = index * cells / characters
  Band { start, end: max(start + 1, (index + 1) * cells / characters) }
}

// A character shows its middle cell, except that no pocket, cavity or metal is too small to be
// shown.
fn mark(grid: Grid, marks: [u8], rows: Band, columns: Band) -> Char {
  var covered = List<u8>()  // The lowest come first, and in each row the innermost.
  for row in rows.start..rows.end {
    covered.extend(marks[row * grid.columns..][columns.start..columns.end])
  }

  for shown in [pocket_mark, half_empty_mark, partly_empty_mark] {
    if covered.has(shown) { return Char(shown) }
  }

  middle = marks[(rows.start + rows.end) / 2 * grid.columns + (columns.start + columns.end) / 2]
  Char(if is_metal(middle) { middle } else { covered.first_where(is_metal) else middle })
}

fn is_metal(shown: u8) -> Bool { shown != mold_mark and shown != empty_mark }
