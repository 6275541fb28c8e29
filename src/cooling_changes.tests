// Runs the real main on small jobs whose cooling changes.
import server/scenarios { CommandResult, read_file, run_command, write_file }
import ./main

// Metal at its melting point. By default, it's a bar of four cells with its feeder on top.
data Case {
  cooling: Text,
  grid: Text = `"radius": 0.02, "height": 0.04, "columns": 1, "rows": 4`,
  casting: Text = `"radius": 0.02, "bottom": 0, "top": 0.03`,
  feeder: Text = `"radius": 0.02, "bottom": 0.03, "top": 0.04`,
  shrinkage: F64 = 0.0,
  end: F64 = 600.0,
  report_every: F64 = 10.0,
}

fn Case.run(self) -> CommandResult {
  write_file(
    "job.json",
    """
      \{
        "grid": \{ {@grid} },
        "metal": \{
          "density": 2500, "latent_heat": 400000, "solidus": 660, "liquidus": 660,
          "solid": \{ "specific_heat": 1000, "conductivity": 100 },
          "liquid": \{ "specific_heat": 1000, "conductivity": 100 },
          "shrinkage": {@shrinkage}
        },
        "regions": [
          \{ "material": "casting", "temperature": 660, "shape": \{ "cylinder": \{ {@casting} } } },
          \{ "material": "feeder", "temperature": 660, "shape": \{ "cylinder": \{ {@feeder} } } }
        ],
        "cooling": \{ {@cooling} },
        "time": \{ "end": {@end}, "report_every": {@report_every}, "min_step": 0.5, "max_step": 0.5 }
      }
      """,
  )
  run_command("job.json --out out.json")
}

// Expects the report's rows and closing lines, apart from the errors, which are only rounding.
fn Case.expect_report(self, expected: Str) {
  outcome = @run()
  expect outcome.exit_code == 0 and outcome.stderr == ""
  paragraphs = outcome.stdout.split_text("\n\n").filter(each => not each.contains("z mm\n"))
  lines = paragraphs[1..].flat_map(each => each.lines())
  expect lines[1..].filter(line => not line.starts_with("Largest")) == expected.lines()
}

// Each change is its time and its heat transfer, to an ambient of 110.
fn surface(name: Str, start: Str, changes: [(F64, Int)]) -> Text {
  listed = changes.map(((at, film)) => "\{ \"at\": {at}, {cold(film)} }")
  "\"{name}\": \{ {start}, \"changes\": [{listed.join(", ")}] }"
}

fn cold(heat_transfer: Int) -> Text { "\"ambient\": 110, \"heat_transfer\": {heat_transfer}" }

fn with_tool(scene: fn()) { scenarios.run(main.main, autostart: false, scene) }

test "nothing freezes until a spray is turned on" with scenarios {
  cooling = surface("bottom", cold(0), [(20.0, 2000)])
  with_tool(() => Case { cooling }.expect_report("""
           0.00         0.0        50.3         0.0   r 0.0 to 20.0, z 0.0 to 40.0 mm
          10.00         0.0        50.3         0.0   r 0.0 to 20.0, z 0.0 to 40.0 mm
          20.00         0.0        50.3         0.0   r 0.0 to 20.0, z 0.0 to 40.0 mm
          30.00        25.0        37.7         0.0   r 0.0 to 20.0, z 10.0 to 40.0 mm
          40.00        41.7        37.7         0.0   r 0.0 to 20.0, z 10.0 to 40.0 mm
          50.00        56.2        25.1         0.0   r 0.0 to 20.0, z 20.0 to 40.0 mm
          60.00        72.9        12.6         0.0   r 0.0 to 20.0, z 30.0 to 40.0 mm
          70.00        83.6        12.6         0.0   r 0.0 to 20.0, z 30.0 to 40.0 mm
          80.00        98.0         0.0         0.0   -
          81.50       100.0         0.0         0.0   -
    Finished at 81.50 s: all of the metal is solid.
    The casting froze last at r 10.0, z 25.0 mm, at 61.20 s.
    The feeder froze last at r 10.0, z 35.0 mm, at 81.35 s.
    Pockets: 0.
    Accepted steps: 163.
    """))
}

test "a cover stops the radiation too, as it gives no emissivity" with scenarios {
  cooling = surface("top", cold(900) + `, "emissivity": 0.8`, [(4.0, 0)])
  with_tool(() => Case { cooling, end: 10.0, report_every: 2.0 }.expect_report("""
           0.00         0.0        50.3         0.0   r 0.0 to 20.0, z 0.0 to 40.0 mm
           2.00         2.5        50.3         0.0   r 0.0 to 20.0, z 0.0 to 40.0 mm
           4.00         5.0        50.3         0.0   r 0.0 to 20.0, z 0.0 to 40.0 mm
           6.00         5.0        50.3         0.0   r 0.0 to 20.0, z 0.0 to 40.0 mm
           8.00         5.0        50.3         0.0   r 0.0 to 20.0, z 0.0 to 40.0 mm
          10.00         5.0        50.3         0.0   r 0.0 to 20.0, z 0.0 to 40.0 mm
    Reached the end time, 10.00 s.
    The casting hasn't finished freezing.
    The feeder hasn't finished freezing.
    Pockets: 0.
    Accepted steps: 20.
    """))
}

test "the front waits while a spray is off" with scenarios {
  disk = Case {
    cooling: surface("side", cold(4000), [(4.0, 0), (12.0, 4000)]),
    grid: `"radius": 0.04, "height": 0.01, "columns": 2, "rows": 1`,
    casting: `"radius": 0.04, "bottom": 0, "top": 0.01`,
    feeder: `"radius": 0.02, "bottom": 0, "top": 0.01`,
    report_every: 4.0,
  }

  with_tool(() => disk.expect_report("""
           0.00         0.0        50.3         0.0   r 0.0 to 40.0, z 0.0 to 10.0 mm
           4.00        31.4        50.3         0.0   r 0.0 to 40.0, z 0.0 to 10.0 mm
           8.00        31.4        50.3         0.0   r 0.0 to 40.0, z 0.0 to 10.0 mm
          12.00        31.4        50.3         0.0   r 0.0 to 40.0, z 0.0 to 10.0 mm
          16.00        62.9        12.6         0.0   r 0.0 to 20.0, z 0.0 to 10.0 mm
          20.00        76.6        12.6         0.0   r 0.0 to 20.0, z 0.0 to 10.0 mm
          24.00        83.5        12.6         0.0   r 0.0 to 20.0, z 0.0 to 10.0 mm
          28.00        93.7         0.0         0.0   -
          30.50       100.0         0.0         0.0   -
    Finished at 30.50 s: all of the metal is solid.
    The casting froze last at r 30.0, z 5 mm, at 17.55 s.
    The feeder froze last at r 10.0, z 5 mm, at 30.14 s.
    Pockets: 0.
    Accepted steps: 61.
    """))
}

test "two surfaces that change at once leave a pocket and its cavity" with scenarios {
  top = surface("top", `"ambient": 660, "heat_transfer": 900`, [(10.0, 900)])
  bottom = surface("bottom", cold(0), [(10.0, 2000)])
  with_tool(() => Case { cooling: "{top}, {bottom}", shrinkage: 0.05 }.expect_report("""
           0.00         0.0        50.3         0.0   r 0.0 to 20.0, z 0.0 to 40.0 mm
          10.00         0.0        50.3         0.0   r 0.0 to 20.0, z 0.0 to 40.0 mm
          20.00        36.8        37.7         0.0   r 0.0 to 20.0, z 10.0 to 40.0 mm
    Pocket 1: cut off from the feeder at 24.778 s
      place   r 10.0, z 20.0 mm, within r 0.0 to 20.0, z 10.0 to 30.0 mm
      volume  25.1 cm3, of which 22.0 cm3 is liquid
          30.00        65.4         0.0        25.1   r 0.0 to 20.0, z 10.0 to 30.0 mm
          40.00        88.5         0.0        12.6   r 0.0 to 20.0, z 20.0 to 30.0 mm
          44.50       100.0         0.0         0.0   -
    Finished at 44.50 s: all of the metal is solid.
    The casting froze last at r 10.0, z 25.0 mm, at 44.36 s.
    The feeder froze last at r 10.0, z 35.0 mm, at 31.13 s.
    Pockets: 1.
    Accepted steps: 89.
    Cavities: 1.1 cm3 in the casting, 1.41 cm3 in the feeder.
    Pipe: 1.41 cm3, within r 0.0 to 20.0, z 30.0 to 40.0 mm.
    The pipe stays in the feeder.
    Cavity of pocket 1: 1.1 cm3, within r 0.0 to 20.0, z 20.0 to 30.0 mm.
    """))
}

test "an empty list, and changes at or after the end, print and save the same as none"
    with scenarios {
  top = surface("top", cold(900), [])
  bottom = surface("bottom", cold(2000), [(20.0, 0), (50.0, 9000)])
  listed = Case { cooling: "{top}, {bottom}", end: 20.0 }
  plain = Case { ..listed, cooling: "\"top\": \{ {cold(900)} }, \"bottom\": \{ {cold(2000)} }" }
  with_tool(() => {
    expect (listed.run(), read_file("out.json")) == (plain.run(), read_file("out.json"))
    listed.expect_report("""
             0.00         0.0        50.3         0.0   r 0.0 to 20.0, z 0.0 to 40.0 mm
            10.00        36.8        37.7         0.0   r 0.0 to 20.0, z 10.0 to 40.0 mm
      Pocket 1: cut off from the feeder at 14.778 s
        place   r 10.0, z 20.0 mm, within r 0.0 to 20.0, z 10.0 to 30.0 mm
        volume  25.1 cm3, of which 22.0 cm3 is liquid
            20.00        65.4         0.0        25.1   r 0.0 to 20.0, z 10.0 to 30.0 mm
      Reached the end time, 20.00 s.
      The casting hasn't finished freezing.
      The feeder hasn't finished freezing.
      Pockets: 1.
      Accepted steps: 40.
      """)
  })
}

test "a change between two reports adds no row" with scenarios {
  // The spray freezes 2.5% of the bar each second.
  cooling = surface("bottom", cold(0), [(3.3, 2000), (7.3, 0)])
  with_tool(() => Case { cooling, end: 10.0 }.expect_report("""
           0.00         0.0        50.3         0.0   r 0.0 to 20.0, z 0.0 to 40.0 mm
          10.00        10.0        50.3         0.0   r 0.0 to 20.0, z 0.0 to 40.0 mm
    Reached the end time, 10.00 s.
    The casting hasn't finished freezing.
    The feeder hasn't finished freezing.
    Pockets: 0.
    Accepted steps: 21.
    """))
}

test "a change that's out of order, or at 0, is refused by its list's name" with scenarios {
  name = each("top", "side", "bottom")
  with_tool(() => {
    expect Case { cooling: surface(name, cold(900), [(8.0, 0), (8.0, 50)]) }.run()
      == refusal("\"cooling.{name}.changes\": must have each at above the one before it")
    expect Case { cooling: surface(name, cold(900), [(0.0, 50)]) }.run()
      == refusal("\"cooling.{name}.changes[0].at\": must be above 0")
  })
}

fn refusal(message: Str) -> CommandResult {
  CommandResult { exit_code: 2, stderr: "moldfront: {message}\n" }
}
