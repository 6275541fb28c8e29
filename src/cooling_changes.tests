// Runs the real main on small jobs whose cooling changes.
import server/scenarios { read_file }
import ./tool { Case, cold, cold_surface, expect_report, refused, ring_json, with_tool }

const bar = Case { report_every: 10.0, step: 0.5 }
const saving = "--out out.json"

// Each change is its time and its heat transfer, to an ambient of 110.
fn surface(name: Str, start: Str, changes: [(F64, Int)]) -> Text {
  listed = changes.map(((at, film)) => "\{ \"at\": {at}, {cold(film)} }")
  "\"{name}\": \{ {start}, \"changes\": [{listed.join(", ")}] }"
}

test "nothing freezes until a spray is turned on" with scenarios {
  cooling = surface("bottom", cold(0), [(20.0, 2000)])
  with_tool(() => expect_report(Case { ..bar, cooling }.run(saving), """
           0.00         0.0        50.3         0.0   r 0.0 to 20.0, z 0.0 to 40.0 mm
          10.00         0.0        50.3         0.0   r 0.0 to 20.0, z 0.0 to 40.0 mm
          20.00         0.0        50.3         0.0   r 0.0 to 20.0, z 0.0 to 40.0 mm
          30.00        25.0        37.7         0.0   r 0.0 to 20.0, z 10.0 to 40.0 mm
          40.00        41.7        37.7         0.0   r 0.0 to 20.0, z 10.0 to 40.0 mm
          50.00        56.2        25.1         0.0   r 0.0 to 20.0, z 20.0 to 40.0 mm
          60.00        72.9        12.6         0.0   r 0.0 to 20.0, z 30.0 to 40.0 mm
          70.00        83.6        12.6         0.0   r 0.0 to 20.0, z 30.0 to 40.0 mm
          80.00        98.0         0.0         0.0   -
          81.50       100.0         0.0         0.0   -
    Finished at 81.50 s: all of the metal is solid.
    The casting froze last at r 10.0, z 25.0 mm, at 61.20 s.
    The feeder froze last at r 10.0, z 35.0 mm, at 81.35 s.
    Pockets: 0.
    Accepted steps: 163.
    """))
}

test "a cover stops the radiation too, as it gives no emissivity" with scenarios {
  cooling = surface("top", cold(900) + `, "emissivity": 0.8`, [(4.0, 0)])
  with_tool(
    () => expect_report(Case { ..bar, cooling, end: 10.0, report_every: 2.0 }.run(saving), """
             0.00         0.0        50.3         0.0   r 0.0 to 20.0, z 0.0 to 40.0 mm
             2.00         2.5        50.3         0.0   r 0.0 to 20.0, z 0.0 to 40.0 mm
             4.00         5.0        50.3         0.0   r 0.0 to 20.0, z 0.0 to 40.0 mm
             6.00         5.0        50.3         0.0   r 0.0 to 20.0, z 0.0 to 40.0 mm
             8.00         5.0        50.3         0.0   r 0.0 to 20.0, z 0.0 to 40.0 mm
            10.00         5.0        50.3         0.0   r 0.0 to 20.0, z 0.0 to 40.0 mm
      Reached the end time, 10.00 s.
      The casting hasn't finished freezing.
      The feeder hasn't finished freezing.
      Pockets: 0.
      Accepted steps: 20.
      """)
  )
}

test "the front waits while a spray is off" with scenarios {
  disk = Case {
    ..bar,
    cooling: surface("side", cold(4000), [(4.0, 0), (12.0, 4000)]),
    columns: 2,
    rows: 1,
    regions: [ring_json("casting", 0, 4, 0, 1), ring_json("feeder", 0, 2, 0, 1)],
    report_every: 4.0,
  }

  with_tool(() => expect_report(disk.run(saving), """
           0.00         0.0        50.3         0.0   r 0.0 to 40.0, z 0.0 to 10.0 mm
           4.00        31.4        50.3         0.0   r 0.0 to 40.0, z 0.0 to 10.0 mm
           8.00        31.4        50.3         0.0   r 0.0 to 40.0, z 0.0 to 10.0 mm
          12.00        31.4        50.3         0.0   r 0.0 to 40.0, z 0.0 to 10.0 mm
          16.00        62.9        12.6         0.0   r 0.0 to 20.0, z 0.0 to 10.0 mm
          20.00        76.6        12.6         0.0   r 0.0 to 20.0, z 0.0 to 10.0 mm
          24.00        83.5        12.6         0.0   r 0.0 to 20.0, z 0.0 to 10.0 mm
          28.00        93.7         0.0         0.0   -
          30.50       100.0         0.0         0.0   -
    Finished at 30.50 s: all of the metal is solid.
    The casting froze last at r 30.0, z 5 mm, at 17.55 s.
    The feeder froze last at r 10.0, z 5 mm, at 30.14 s.
    Pockets: 0.
    Accepted steps: 61.
    """))
}

test "two surfaces that change at once leave a pocket and its cavity" with scenarios {
  top = surface("top", `"ambient": 660, "heat_transfer": 900`, [(10.0, 900)])
  bottom = surface("bottom", cold(0), [(10.0, 2000)])
  with_tool(
    () => expect_report(
      Case { ..bar, cooling: "{top}, {bottom}", shrinkage: 0.05 }.run(saving),
      """
               0.00         0.0        50.3         0.0   r 0.0 to 20.0, z 0.0 to 40.0 mm
              10.00         0.0        50.3         0.0   r 0.0 to 20.0, z 0.0 to 40.0 mm
              20.00        36.8        37.7         0.0   r 0.0 to 20.0, z 10.0 to 40.0 mm
        Pocket 1: cut off from the feeder at 24.778 s
          place   r 10.0, z 20.0 mm, within r 0.0 to 20.0, z 10.0 to 30.0 mm
          volume  25.1 cm3, of which 22.0 cm3 is liquid
              30.00        65.4         0.0        25.1   r 0.0 to 20.0, z 10.0 to 30.0 mm
              40.00        88.5         0.0        12.6   r 0.0 to 20.0, z 20.0 to 30.0 mm
              44.50       100.0         0.0         0.0   -
        Finished at 44.50 s: all of the metal is solid.
        The casting froze last at r 10.0, z 25.0 mm, at 44.36 s.
        The feeder froze last at r 10.0, z 35.0 mm, at 31.13 s.
        Pockets: 1.
        Accepted steps: 89.
        Cavities: 1.1 cm3 in the casting, 1.41 cm3 in the feeder.
        Pipe: 1.41 cm3, within r 0.0 to 20.0, z 30.0 to 40.0 mm.
        The pipe stays in the feeder.
        Cavity of pocket 1: 1.1 cm3, within r 0.0 to 20.0, z 20.0 to 30.0 mm.
        """,
    )
  )
}

test "an empty list, and changes at or after the end, print and save the same as none"
    with scenarios {
  top = surface("top", cold(900), [])
  bottom = surface("bottom", cold(2000), [(20.0, 0), (50.0, 9000)])
  listed = Case { ..bar, cooling: "{top}, {bottom}", end: 20.0 }
  plain = Case { ..listed, cooling: cold_surface("top", 900) + ", " + cold_surface("bottom", 2000) }
  with_tool(() => {
    expect (listed.run(saving), read_file("out.json")) == (plain.run(saving), read_file("out.json"))
    expect_report(listed.run(saving), """
             0.00         0.0        50.3         0.0   r 0.0 to 20.0, z 0.0 to 40.0 mm
            10.00        36.8        37.7         0.0   r 0.0 to 20.0, z 10.0 to 40.0 mm
      Pocket 1: cut off from the feeder at 14.778 s
        place   r 10.0, z 20.0 mm, within r 0.0 to 20.0, z 10.0 to 30.0 mm
        volume  25.1 cm3, of which 22.0 cm3 is liquid
            20.00        65.4         0.0        25.1   r 0.0 to 20.0, z 10.0 to 30.0 mm
      Reached the end time, 20.00 s.
      The casting hasn't finished freezing.
      The feeder hasn't finished freezing.
      Pockets: 1.
      Accepted steps: 40.
      """)
  })
}

test "a change between two reports adds no row" with scenarios {
  // The spray freezes 2.5% of the bar each second.
  cooling = surface("bottom", cold(0), [(3.3, 2000), (7.3, 0)])
  with_tool(() => expect_report(Case { ..bar, cooling, end: 10.0 }.run(saving), """
           0.00         0.0        50.3         0.0   r 0.0 to 20.0, z 0.0 to 40.0 mm
          10.00        10.0        50.3         0.0   r 0.0 to 20.0, z 0.0 to 40.0 mm
    Reached the end time, 10.00 s.
    The casting hasn't finished freezing.
    The feeder hasn't finished freezing.
    Pockets: 0.
    Accepted steps: 21.
    """))
}

test "a change that's out of order, or at 0, is refused by its list's name" with scenarios {
  name = each("top", "side", "bottom")
  with_tool(() => {
    expect Case { ..bar, cooling: surface(name, cold(900), [(8.0, 0), (8.0, 50)]) }.run(saving)
      == refused("\"cooling.{name}.changes\": must have each at above the one before it")
    expect Case { ..bar, cooling: surface(name, cold(900), [(0.0, 50)]) }.run(saving)
      == refused("\"cooling.{name}.changes[0].at\": must be above 0")
  })
}
