// Runs the real main on the job files in test/, and expects the answers that the owner has
// recorded.
import json
import server/scenarios { CommandResult, read_file, run_command, write_file }
import ./tool { expect_report, with_tool }

const necked_disk: [u8] = embed "../test/necked_disk.json"
const bare_ball: [u8] = embed "../test/bare_ball.json"
const ribbed_bar: [u8] = embed "../test/ribbed_bar.json"
const hollow_block: [u8] = embed "../test/hollow_block.json"
const remelted_bar: [u8] = embed "../test/remelted_bar.json"

fn run_job(job: [u8], options: Str = "") -> CommandResult {
  write_file("job.json", job)
  run_command("job.json {options}")
}

test "a neck that freezes in a chill cuts off the disk below it" with scenarios {
  with_tool(() => expect_report(run_job(necked_disk), """
           0.00         0.0       257.6         0.0   r 0.0 to 40.0, z 10.0 to 80.0 mm
    Pocket 1: cut off from the feeder at 6.411 s
      place   r 22.6, z 25.0 mm, within r 0.0 to 40.0, z 10.0 to 40.0 mm
      volume  106.8 cm3, of which 83.6 cm3 is liquid
          10.00        54.2        56.5        53.4   r 0.0 to 30.0, z 10.0 to 80.0 mm
          20.00        92.2        12.6        3.14   r 0.0 to 20.0, z 20.0 to 80.0 mm
          28.30       100.0         0.0         0.0   -
    Finished at 28.30 s: all of the metal is solid.
    The casting froze last at r 5, z 25.0 mm, at 24.10 s.
    The feeder froze last at r 5, z 75.0 mm, at 28.25 s.
    Pockets: 1.
    Accepted steps: 569.
    Cavities: 4.18 cm3 in the casting, 8.7 cm3 in the feeder.
    Pipe: 8.7 cm3, within r 0.0 to 40.0, z 70.0 to 80.0 mm.
    The pipe stays in the feeder.
    Cavity of pocket 1: 4.18 cm3, within r 0.0 to 30.0, z 20.0 to 40.0 mm.
    """))
}

test "a bare ball is cut off from the cone that feeds it" with scenarios {
  with_tool(() => expect_report(run_job(bare_ball), """
           0.00         0.0       183.4         0.0   r 0.0 to 35.0, z 0.0 to 90.0 mm
          10.00        54.1        94.2         0.0   r 0.0 to 25.0, z 5 to 85.0 mm
          20.00        95.3        10.6         0.0   r 0.0 to 15.0, z 20.0 to 55.0 mm
    Pocket 1: cut off from the feeder at 20.100 s
      place   r 7.31, z 33.1 mm, within r 0.0 to 15.0, z 20.0 to 50.0 mm
      volume  10.2 cm3, of which 7.98 cm3 is liquid
          23.94       100.0         0.0         0.0   -
    Finished at 23.94 s: all of the metal is solid.
    The casting froze last at r 2.5, z 32.5 mm, at 23.93 s.
    The feeder froze last at r 2.5, z 52.5 mm, at 20.40 s.
    Pockets: 1.
    Accepted steps: 526.
    """))
}

test "ribs that are finer than the cells give about a smooth bar's time" with scenarios {
  with_tool(() => expect_report(run_job(ribbed_bar), """
           0.00         0.0        75.4         0.0   r 0.0 to 20.0, z 0.0 to 60.0 mm
         153.27       100.0         0.0         0.0   -
    Finished at 153.27 s: all of the metal is solid.
    The casting froze last at r 6.25, z 31.3 mm, at 149.43 s.
    The feeder froze last at r 1.25, z 31.3 mm, at 153.25 s.
    Pockets: 0.
    Accepted steps: 183.
    """))
}

test "sealed space carries no heat, and is saved with the role cavity" with scenarios {
  with_tool(() => {
    expect_report(run_job(hollow_block, "--out out.json"), """
             0.00         0.0       175.9         0.0   r 0.0 to 40.0, z 0.0 to 40.0 mm
            10.00        57.4       103.7         0.0   r 0.0 to 40.0, z 10.0 to 40.0 mm
            20.00        86.0        25.1         0.0   r 0.0 to 20.0, z 20.0 to 40.0 mm
            29.15       100.0         0.0         0.0   -
      Finished at 29.15 s: all of the metal is solid.
      The casting froze last at r 15.0, z 25.0 mm, at 26.24 s.
      The feeder froze last at r 5, z 35.0 mm, at 29.10 s.
      Pockets: 0.
      Accepted steps: 586.
      Cavities: 0.0 cm3 in the casting, 7.04 cm3 in the feeder.
      Pipe: 7.04 cm3, within r 0.0 to 40.0, z 30.0 to 40.0 mm.
      The pipe stays in the feeder.
      """)
    saved = json.parse(read_file("out.json") else panic("no results were saved"))
    expect [4, 5, 6, 7].map(cell => saved.at("cells").item(cell).at("role").text())
      == ["casting", "cavity", "cavity", "casting"]
  })
}

test "a bar that hot iron melts has a pocket that was never fed, and then one that's cut off"
    with scenarios {
  with_tool(() => expect_report(run_job(remelted_bar), """
           0.00        80.0        3.14         0.0   r 0.0 to 10.0, z 40.0 to 50.0 mm
    Pocket 1: never fed, first liquid at 0.304 s
      place   r 5, z 10.0 mm, within r 0.0 to 10.0, z 0.0 to 20.0 mm
      volume  6.28 cm3, of which 1.89 cm3 is liquid
    Pocket 2: cut off from the feeder at 27.845 s
      place   r 5, z 20.0 mm, within r 0.0 to 10.0, z 0.0 to 40.0 mm
      volume  12.6 cm3, of which 12.6 cm3 is liquid
          30.00        15.4         0.0        12.6   r 0.0 to 10.0, z 0.0 to 40.0 mm
          60.00        65.7         0.0        6.28   r 0.0 to 10.0, z 0.0 to 20.0 mm
          77.90       100.0         0.0         0.0   -
    Finished at 77.90 s: all of the metal is solid.
    The casting froze last at r 5, z 5 mm, at 77.86 s.
    The feeder froze last at r 5, z 45.0 mm, at 36.39 s.
    Pockets: 2.
    Accepted steps: 1602.
    """))
}
