// In a picture, `o` is an open cell, `S` is an open start and `s` is a closed one.
fn flooded(rows: [Str]) -> List<Text> {
  columns = rows[0].size
  marks = rows.join("")
  var starts = List<Size>()
  for cell, mark in marks.bytes {
    if mark is 'S' | 's' { starts.push(cell) }
  }

  reached = reachable(columns, marks.bytes.map(mark => mark is 'S' | 'o'), starts)
  reached.chunks(columns)
    .map(row => row.map(is_reached => if is_reached { "*" } else { "." }).join(""))
}

test "a path may wind in every direction" {
  expect flooded(["ooooo", "o...o", "o.Soo", "o...."]) == ["*****", "*...*", "*.***", "*...."]
}

test "a path doesn't cross a corner, or wrap from one row to the next" {
  expect flooded(["S.", ".o"]) == ["*.", ".."]
  expect flooded(["..S", "o.."]) == ["..*", "..."]
  expect flooded(["..o", "S.."]) == ["...", "*.."]
}

test "a closed start reaches nothing" {
  expect flooded(["o", "s", "o", "S"]) == [".", ".", "*", "*"]
}
