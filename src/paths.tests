// In a picture, `o` is an open cell, `S` is an open start and `s` is a closed one.
fn flooded(rows: [Str]) -> List<Text> {
  columns = rows[0].size
  marks = rows.join("")
  var starts = List<Size>()
  for cell, mark in marks.bytes {
    if mark is 'S' | 's' { starts.push(cell) }
  }

  reached = reachable(columns, marks.bytes.map(mark => mark is 'S' | 'o'), starts)
  reached.chunks(columns)
    .map(row => row.map(is_reached => if is_reached { "*" } else { "." }).join(""))
}

test "a path may wind in every direction" {
  expect flooded(["ooooo", "o...o", "o.Soo", "o...."]) == ["*****", "*...*", "*.***", "*...."]
}

test "a path doesn't cross a corner, or wrap from one row to the next" {
  expect flooded(["S.", ".o"]) == ["*.", ".."]
  expect flooded(["..S", "o.."]) == ["..*", "..."]
  expect flooded(["..o", "S.."]) == ["...", "*.."]
}

test "a closed start reaches nothing" {
  expect flooded(["o", "s", "o", "S"]) == [".", ".", "*", "*"]
}

test "bodies that meet only at a corner, or across the end of a row, are apart" {
  open = "o.oo.ooo.o..".bytes.map(mark => mark == 'o')
  expect bodies(3, open) == [[0, 3, 6, 7, 9], [2, 5]]
}

type Columns = Int where 1 <= it <= 5

test "each open cell is in one body, with just the cells that it can reach" (
  columns: Columns,
  open: [Bool; 20],
) {
  found = bodies(columns, open)
  for cell in 0..20 {
    reached = reachable(columns, open, [cell])
    joined = List.filled_by(20, other => Size(other)).filter(other => reached[other])
    own = found.filter(body => body.has(cell))
    expect if open[cell] { own == [joined] } else { own.is_empty() }
  }
}
