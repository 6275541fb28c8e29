// Plays frames of one row, whose first cell is the feeder and in which `o` is liquid.
fn reports(frames: [Str]) -> List<Text> {
  var tracker = Tracker(frames[0].size, frames[0].size, [0]), found = List<Text>()
  for index, frame in frames {
    for pool in tracker.update(frame.bytes.map(mark => mark == 'o')) {
      cause = if pool.was_fed { "cut off" } else { "never fed" }
      found.push("{index}: {pool.cells} {cause}")
    }
  }

  found
}

test "freezing toward the feeder leaves no pocket" {
  expect reports(["ooo", "oo.", "o..", "..."]).is_empty()
}

test "a pocket is reported once, however it shrinks, splits or grows" {
  expect reports(["ooooo", "o.ooo", "o.o.o", "..ooo", "....o"]) == ["1: [2, 3, 4] cut off"]
}

test "all liquid is cut off when the feeder freezes" {
  expect reports(["oooo", ".o.o"]) == ["1: [1] cut off", "1: [3] cut off"]
}

test "a pocket that regains its path can lose it again" {
  expect reports(["ooo", "o.o", "ooo", "o.o"]) == ["1: [2] cut off", "3: [2] cut off"]
}

test "liquid that starts or melts in isolation was never fed" {
  expect reports(["o.o..", "o.o.o"]) == ["0: [2] never fed", "1: [4] never fed"]
}

// Gives each liquid cell the lowest number in its body of liquid, and each solid cell -1.
fn plain_labels(columns: Int, liquid: [Bool]) -> List<Int> {
  var labels: List<Int> =
    List.filled_by(liquid.size, cell => if liquid[cell] { Int(cell) } else { -1 })
  loop {
    before = copy labels
    for a in 0..liquid.size {
      for b in 0..liquid.size {
        distance = (a / columns - b / columns).abs() + (a % columns - b % columns).abs()
        if distance == 1 and liquid[a] and liquid[b] { labels[a] = min(labels[a], labels[b]) }
      }
    }

    if labels == before { return labels }
  }
}

type SmallCell = Int where 0 <= it < 12
type Columns = Int where 1 <= it <= 4

test "matches a plain model as cells freeze and melt" (
  columns: Columns,
  feeder: [SmallCell; 2],
  changes: List<[SmallCell; 3]>,
) {
  var tracker = Tracker(columns, 12, [feeder[0], feeder[1]])
  var liquid = List.filled(12, true)
  var was_liquid = List.filled(12, false)
  var was_fed = List.filled(12, false)
  for flipped in changes {
    for cell in flipped { liquid[cell] = not liquid[cell] }
    labels = plain_labels(columns, liquid)
    fed = labels.map(label => label >= 0 and feeder.any(cell => labels[cell] == label))

    var expected = List<Pool>()
    for label in 0..12 {
      if labels[label] != label or fed[label] { continue }
      cells = List.filled_by(12, cell => Size(cell)).filter(cell => labels[cell] == label)
      if cells.any(cell => was_fed[cell]) { expected.push(Pool { cells, was_fed: true }) }
      if cells.all(cell => not was_liquid[cell]) { expected.push(Pool { cells, was_fed: false }) }
    }

    expect tracker.update(liquid).sorted_by(pool => pool.cells[0]) == expected
    expect tracker.fed == fed
    was_liquid = liquid
    was_fed = fed
  }
}
