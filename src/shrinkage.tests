// Runs the real main on small jobs whose metal shrinks, and reads what it adds to the report and
// the results.
import json
import math { pi }
import server/scenarios { read_file }
import ./grid { Extent }
import ./results { Results }
import ./tool { Case, cold_surface, refused, ring_json, with_tool }

// Expects the report of metal that doesn't shrink, then a drawing that's laid out like its last
// one, and then the lines. `rows` is the right half of the drawing, with repeats left out.
fn Case.expect_cavities(self, rows: List<Text>, lines: Str, exit_code: Int = 0) {
  (plain, outcome) = (Case { ..self, shrinkage: 0.0 }.run(), @run())
  expect outcome.exit_code == exit_code and outcome.stderr == plain.stderr
  added = outcome.stdout.strip_prefix("{plain.stdout}\n") else panic("the earlier lines changed")
  legend = "O half empty or more   o partly empty   # casting   F feeder   . mold\n\n"
  (drawing, rest) = added.cut_text(legend)
  expect rest == "{lines}\n"

  history = plain.stdout.split_text("\n\n").get(2)?.cut_text("Left:").0 else panic("no drawing")
  expect drawing.lines().map(line => line.first_bytes(8))
    == history.lines().map(line => line.first_bytes(8))
  expect drawing.lines().last() == history.lines().last()

  var shown = List<Text>()
  for line in drawing.lines() {
    (left, some(right)) = line.cut('|') else continue
    expect left[8..].trim_start().bytes.reversed() == right.bytes
    shown.push(right.bytes.chunks_by(mark => mark).map(same => "{Char(same[0])}").join(""))
  }

  shown.dedup()
  expect shown == rows
}

test "a feeder that's large enough holds all of the pipe" with scenarios {
  with_tool(() => Case { shrinkage: 0.05 }.expect_cavities(["o", "#"], """
    Cavities: 0.0 cm3 in the casting, 2.51 cm3 in the feeder.
    Pipe: 2.51 cm3, within r 0.0 to 20.0, z 30.0 to 40.0 mm.
    The pipe stays in the feeder.
    """))
}

test "a feeder that holds too little lets the pipe into the casting" with scenarios {
  with_tool(() => Case { shrinkage: 0.3 }.expect_cavities(["O", "o", "#"], """
    Cavities: 2.51 cm3 in the casting, 12.6 cm3 in the feeder.
    Pipe: 15.1 cm3, within r 0.0 to 20.0, z 20.0 to 40.0 mm.
    The pipe takes 2.51 cm3 from the casting.
    """))
}

test "a feeder that freezes early leaves a cavity at the top of the pocket" with scenarios {
  cooling = cold_surface("top", 900) + ", " + cold_surface("bottom", 2000)
  with_tool(() => Case { shrinkage: 0.05, cooling }.expect_cavities(["o", "#"], """
    Cavities: 1.1 cm3 in the casting, 1.41 cm3 in the feeder.
    Pipe: 1.41 cm3, within r 0.0 to 20.0, z 30.0 to 40.0 mm.
    The pipe stays in the feeder.
    Cavity of pocket 1: 1.1 cm3, within r 0.0 to 20.0, z 20.0 to 30.0 mm.
    """))
}

test "metal doesn't run up from a feeder that's below the casting" with scenarios {
  regions: List<Text> = [ring_json("feeder", 0, 2, 0, 1), ring_json("casting", 0, 2, 1, 4)]
  cooling = cold_surface("top", 2000)
  with_tool(() => Case { shrinkage: 0.05, regions, cooling }.expect_cavities(["o"], """
    Cavities: 1.88 cm3 in the casting, 0.628 cm3 in the feeder.
    Pipe: 2.51 cm3, within r 0.0 to 20.0, z 0.0 to 40.0 mm.
    The pipe takes 1.88 cm3 from the casting.
    """))
}

test "a run that reaches its end time shows what the top row has given so far" with scenarios {
  regions: List<Text> = [ring_json("casting", 0, 4, 0, 2), ring_json("feeder", 0, 2, 1, 2)]
  with_tool(
    () => Case { shrinkage: 0.1, columns: 2, rows: 2, regions, end: 4.0 }.expect_cavities(
      ["o", "#"],
      """
        Cavities: 1.68 cm3 in the casting, 0.559 cm3 in the feeder.
        Pipe: 2.23 cm3, within r 0.0 to 40.0, z 10.0 to 20.0 mm.
        The pipe takes 1.68 cm3 from the casting.
        """,
    )
  )
}

test "a well keeps its metal once the neck above it is empty" with scenarios {
  regions: List<Text> = [
    ring_json("casting", 0, 6, 0, 1),
    ring_json("casting", 4, 6, 0, 3),
    ring_json("feeder", 0, 2, 2, 3),
    ring_json("feeder", 0, 6, 3, 4),
  ]
  with_tool(
    () => Case { shrinkage: 0.45, columns: 3, regions, end: 20.0 }.expect_cavities(
      ["O", "F o", " #", "#"],
      """
        Cavities: 30.8 cm3 in the casting, 113.1 cm3 in the feeder.
        Pipe: 143.9 cm3, within r 0.0 to 60.0, z 20.0 to 40.0 mm.
        The pipe takes 30.8 cm3 from the casting.
        """,
    )
  )
}

test "two arms that are joined below drain together" with scenarios {
  regions: List<Text> = [
    ring_json("casting", 0, 6, 0, 1),
    ring_json("casting", 4, 6, 0, 3),
    ring_json("feeder", 0, 2, 1, 4),
  ]
  with_tool(
    () => Case { shrinkage: 0.4, columns: 3, regions, end: 6.0 }.expect_cavities(
      ["O", "o o", "F #", "#"],
      """
        Cavities: 27.2 cm3 in the casting, 18.0 cm3 in the feeder.
        Pipe: 45.2 cm3, within r 0.0 to 60.0, z 20.0 to 40.0 mm.
        The pipe takes 27.2 cm3 from the casting.
        """,
    )
  )
}

const bar_and_ring = Case {
  shrinkage: 0.06,
  columns: 3,
  rows: 3,
  regions: [
    ring_json("casting", 0, 2, 0, 2),
    ring_json("feeder", 0, 2, 2, 3),
    ring_json("casting", 4, 6, 0, 2),
  ],
}

test "a ring that was never fed leaves the shrinkage of all of its liquid" with scenarios {
  with_tool(() => bar_and_ring.expect_cavities(["o", "# o", "# #"], """
    Cavities: 7.54 cm3 in the casting, 2.26 cm3 in the feeder.
    Pipe: 2.26 cm3, within r 0.0 to 20.0, z 20.0 to 30.0 mm.
    The pipe stays in the feeder.
    Cavity of pocket 1: 7.54 cm3, within r 40.0 to 60.0, z 10.0 to 20.0 mm.
    """))
}

test "a run that stops shows the cavities of its accepted steps" with scenarios {
  with_tool(
    () => Case { shrinkage: 0.05, max_iterations: 1 }.expect_cavities(
      ["o", "#"],
      """
        Cavities: 0.0 cm3 in the casting, 1.32 cm3 in the feeder.
        Pipe: 1.32 cm3, within r 0.0 to 20.0, z 30.0 to 40.0 mm.
        The pipe stays in the feeder.
        """,
      exit_code: 1,
    )
  )
}

test "if nothing freezes, the pipe and each pocket's cavity are empty" with scenarios {
  with_tool(() => Case { ..bar_and_ring, cooling: "", end: 4.0 }.expect_cavities(["F", "# #"], """
    Cavities: 0.0 cm3 in the casting, 0.0 cm3 in the feeder.
    Pipe: none.
    Cavity of pocket 1: none.
    """))
}

test "a shrinkage of 1 is refused by name" with scenarios {
  with_tool(() => {
    expect Case { shrinkage: 1.0 }.run()
      == refused(`"metal.shrinkage": must be 0 or more, and below 1`)
  })
}

fn Case.saved(self) -> Text {
  _ = @run("--out out.json")
  read_file("out.json") else panic("no results were saved")
}

test "--out saves the pipe, each pocket's cavity and each metal cell's" with scenarios {
  with_tool(() => {
    saved = json.decode<Results>(bar_and_ring.saved())
    core = pi * 4e-6
    pipe = saved.pipe else panic("expected a pipe")
    expect pipe.volume.is_near(0.18 * core, 1e-15) and pipe.in_casting == 0.0
    expect pipe.extent == Extent { inner_radius: 0.0, outer_radius: 0.02, bottom: 0.02, top: 0.03 }
    cavity = saved.pockets[0].cavity else panic("expected a cavity")
    expect cavity.volume.is_near(0.6 * core, 1e-15) and cavity.in_casting == cavity.volume
    expect cavity.extent
      == Extent { inner_radius: 0.04, outer_radius: 0.06, bottom: 0.01, top: 0.02 }
    expect saved.cells.map(cell => cell.cavity.map(volume => (volume / core).round_to(9)))
      == [0.0, none, 0.0, 0.0, none, 0.6, 0.18, none, none]
  })
}

test "an empty cavity is saved with no extent, beside its pocket's other fields" with scenarios {
  with_tool(() => {
    saved = Case { ..bar_and_ring, cooling: "", end: 4.0 }.saved()
    expect saved.contains(`"pipe":{"volume":0,"in_casting":0},"pockets":[{"time":0,`)
    expect saved.contains(`"cells":[2,5],"cavity":{"volume":0,"in_casting":0}}],`)
  })
}

test "metal that doesn't shrink prints and saves nothing about cavities" with scenarios {
  with_tool(() => {
    plain = Case { ..bar_and_ring, shrinkage: 0.0 }
    expect plain.run().stdout.ends_with("of the latent heat.\n")
    saved = plain.saved()
    expect not saved.contains("pipe") and not saved.contains("cavity")
  })
}

test "a stopped run saves the same cavities as one that ends at its last accepted step"
    with scenarios {
  with_tool(() => {
    job = Case { shrinkage: 0.3, max_iterations: 1 }
    stopped = json.decode<Results>(job.saved())
    last = stopped.steps.last() else panic("expected some steps")
    ended = json.decode<Results>(Case { ..job, end: last.end_time }.saved())
    expect stopped.ending == "stopped" and ended.ending == "end_time"
    expect stopped.pipe == ended.pipe and stopped.cells == ended.cells
  })
}
