import ./job { Cooling, Job }
import ./samples { drawn, finished, round_region, spray }

test "the front is drawn on both sides of the axis" {
  var job = drawn(["CCFs"])
  job.regions[1].temperature = 500.0
  expect front_map(Simulation(job)).lines()[1]
    == "   8.75 ........~~~~~~~~~########@@@@@@@@@|@@@@@@@@@########~~~~~~~~~........"
}

test "the history has the order of freezing on the left, and the pockets on the right" {
  job = drawn(["F.", "C.", "CC", "CC", "CC", "CC"])
  lines = history_map(finished(job)).lines()
  expect lines[1].contains("|FFF") and lines.any(line => line.contains("999|@@@"))
  expect history_map(Simulation(job)).lines()[1].contains("~~~|FFF")
}

test "a digit is the tenth of the run in which its cell froze" {
  // Heat leaves by the top, so the upper cells freeze in turn. The lowest starts solid.
  var job = Job { ..drawn(["F", "C", ".", "c"]), cooling: Cooling { top: spray } }
  for edit region in job.regions { region.temperature = min(region.temperature, 660.0) }
  run = finished(job)
  [_, none, some(last), some(first)] = run.frozen_at else panic("expected two times")
  expect 0.4 < first / last < 0.5
  rows = history_map(run)
    .lines()
    .filter(line => line.contains("|"))
    .map(line => line.cut('|').0.last_bytes(1))
  expect rows.chunks_by(mark => mark).map(same => same[0]).join("") == "49 0"
}

fn right_half(picture: Str) -> List<Text> {
  picture.lines().filter_map(line => line.cut('|').1.map(half => copy half))
}

test "a web and a fin that are one cell thick are drawn, in sand or in the air" {
  var job = drawn(["CF"])
  job.grid = Grid { radius: 0.068, height: 0.032, columns: 68, rows: 32 }
  job.metal.shrinkage = 0.03
  job.regions = [
    round_region("casting", radius: 0.01, top: 0.024, bottom: 0.008),
    round_region("casting", radius: 0.06, top: 0.013, bottom: 0.012),
    round_region("casting", radius: 0.064, top: 0.024, bottom: 0.004, inner_radius: 0.056),
    round_region("casting", radius: 0.041, top: 0.028, bottom: 0.013, inner_radius: 0.04),
    round_region("feeder", radius: 0.01, top: 0.029, bottom: 0.024),
  ]
  around = each(".", " ")
  if around == "." {
    job.regions.insert(0, round_region("sand", radius: 0.068, top: 0.032))
  }

  for edit region in job.regions { region.temperature = 660.0 }
  parts = [
    "FFFFF.............................",
    "FFFFF...............#.............",
    "#####...............#.......####..",
    "#####...............#.......####..",
    "################################..",
    "#####.......................####..",
    "............................####..",
    "..................................",
  ].map(line => copy line.replace(".", around).trim_end())

  run = Simulation(job)
  expect right_half(history_map(run)) == parts
  expect right_half(cavity_map(run, run.cavities else panic("expected cavities"))) == parts
  expect right_half(front_map(run)) == parts.map(line => line.replace("F", "~").replace("#", "~"))
}

type FineCell = Int where 0 <= it < 10_000

test "a pocket of one cell shows on a fine grid" (cell: FineCell) {
  var marks = List<u8>.filled(10_000, '#')
  marks[cell] = pocket_mark
  picture = section(Grid { radius: 1.0, height: 1.0, columns: 100, rows: 100 }, marks, marks)
  expect picture.count("@") == 2 and picture.lines().all(line => line.size <= 80)
}

type Cells = Int where 1 <= it <= 150

test "on any grid, one cell of metal shows in both halves, whatever its mark" (
  columns: Cells,
  rows: Cells,
  place: u16,
) {
  (metal, around) = (each("#", "F", "~", "7"), each(".", " "))
  var marks = List.filled(columns * rows, around[0])
  marks[Int(place) % marks.size] = metal[0]
  picture = section(Grid { radius: 1.0, height: 1.0, columns, rows }, marks, marks)
  expect picture.lines().any(line => {
    line.cut('|') is (left, some(right)) and left[8..].contains(metal) and right.contains(metal)
  })
}

// The rows of one character's cells go from the bottom up.
fn mark_of(rows: [Str]) -> Char {
  grid = Grid { radius: 1.0, height: 1.0, columns: 3, rows: 3 }
  mark(grid, rows.join("").bytes, Band { start: 0, end: 3 }, Band { start: 0, end: 3 })
}

test "a character shows a pocket or cavity, then its middle metal, then its lowest and innermost" {
  expect mark_of(["12.", "...", "..@"]) == '@' and mark_of(["12.", ".3.", "..o"]) == 'o'
  expect mark_of(["12.", ".3.", "4.."]) == '3'
  expect mark_of([".12", "3..", "4.."]) == '1' and mark_of(["  .", "  3", "4  "]) == '3'
  expect mark_of(["...", ". .", "..."]) == ' ' and mark_of(["   ", " . ", "   "]) == '.'
}

test "a character shows the emptiest of its cells, however small" (cell: FineCell) {
  grid = Grid { radius: 1.0, height: 1.0, columns: 100, rows: 100 }
  var marks = List<u8>.filled(10_000, '#')
  marks[cell] = partly_empty_mark
  expect section(grid, marks, marks).count("o") == 2
  marks = List<u8>.filled(10_000, partly_empty_mark)
  marks[cell] = half_empty_mark
  expect section(grid, marks, marks).count("O") == 2
}

test "a cell that's exactly half cavity is drawn as half empty, in both halves" {
  // Each cell of a single row keeps its own shrinkage.
  var job = drawn(["FCCC.s"])
  (shrinkage, marks) = each((0.5, "O"), (0.4999, "o"))
  (job.metal.shrinkage, job.time.min_step) = (shrinkage, each(0.1, 0.13, 0.17))
  run = finished(job)
  line = cavity_map(run, run.cavities else panic("expected cavities")).lines()[1]
  expect line[8..] == ".....      {marks.repeat(23)}|{marks.repeat(23)}      ....."
}
