// These tests run the real main on a simulated machine.
import json
import server/scenarios {
  CommandResult, check_all_or_nothing, check_concurrent, read_file, run_command, write_file,
}
import ./results { Results }
import ./tool { refused, with_tool }

// A tube at its melting point, whose feeder is its outer ring. Each cooled face loses 1 MW/m², so
// the feeder is down to the cutoff after 6.125 s, when the casting is still 51% liquid.
const tube: [u8] = embed "../test/tube.json"

fn with_tube(scene: fn()) {
  with_tool(() => {
    write_file("tube.json", tube)
    scene()
  })
}

fn change_job(original: Str, replacement: Str) {
  job = read_file("tube.json") else panic("no job was written")
  write_file("tube.json", job.replace(original, replacement))
}

test "a run reports the front, the pocket and the last place to freeze" with scenarios {
  with_tube(() => {
    outcome = run_command("tube.json")
    expect outcome.exit_code == 0 and outcome.stderr == ""
    expect outcome.stdout.starts_with("""
      4 x 1 cells of 10.0 x 10.0 mm, casting 15.7 cm3, feeder 22.0 cm3

           time s     solid %     fed cm3 trapped cm3   liquid lies within
             0.00         0.0        37.7         0.0   r 20.0 to 40.0, z 0.0 to 10.0 mm
             4.00        40.0        37.7         0.0   r 20.0 to 40.0, z 0.0 to 10.0 mm
      Pocket 1: cut off from the feeder at 6.125 s
        place   r 25.0, z 5 mm, within r 20.0 to 30.0, z 0.0 to 10.0 mm
        volume  15.7 cm3, of which 8.01 cm3 is liquid
             8.00        80.0         0.0        15.7   r 20.0 to 30.0, z 0.0 to 10.0 mm
            11.20       100.0         0.0         0.0   -
      """)
    expect outcome.stdout.contains("""
      Finished at 11.20 s: all of the metal is solid.
      The casting froze last at r 25.0, z 5 mm, at 11.06 s.
      The feeder froze last at r 35.0, z 5 mm, at 8.76 s.
      Pockets: 1.
      Accepted steps: 28.
      """)
  })
}

// The feeder passes the cutoff at 6.125 s, and the casting at 8.75 s.
test "a report between two cells that freeze together shows nothing trapped" with scenarios {
  with_tube(() => {
    change_job("\{}", `{"pocket_time": 3}`)
    stdout = run_command("tube.json").stdout
    expect stdout.contains("8.00        80.0        37.7         0.0   r 20.0 to 40.0")
    expect stdout.contains("Pockets: 0.") and not stdout.contains("Pocket 1")
  })
}

test "a pocket is reported even if the run ends within pocket_time of it" with scenarios {
  with_tube(() => {
    change_job("\{}", `{"pocket_time": 3, "max_iterations": 1}`)
    (ending, exit_code) = each(
      (`"end": 8.4, "report_every": 4`, 0),
      (`"end": 100, "report_every": 4`, 1),
      (`"end": 100, "report_every": 8.4`, 1),
    )
    change_job(`"end": 100, "report_every": 4`, ending)
    outcome = run_command("tube.json")
    expect outcome.exit_code == exit_code and outcome.stdout.count("Pocket 1") == 1
    expect outcome.stdout.contains("""
      Pocket 1: cut off from the feeder at 6.125 s
        place   r 25.0, z 5 mm, within r 20.0 to 30.0, z 0.0 to 10.0 mm
        volume  15.7 cm3, of which 8.01 cm3 is liquid
             8.40        84.0         0.0        15.7   r 20.0 to 30.0, z 0.0 to 10.0 mm\n\n
      """)
  })
}

test "a stop at a report time shows that row again, once its last pocket is found" with scenarios {
  with_tube(() => {
    change_job("\{}", `{"pocket_time": 3, "max_iterations": 1, "residual": 10}`)
    change_job(`"report_every": 4`, `"report_every": 8.4`)
    outcome = run_command("tube.json")
    expect outcome.exit_code == 1 and outcome.stderr.contains("8.40 s: the energy error stayed")
    expect outcome.stdout.contains("""
             0.00         0.0        37.7         0.0   r 20.0 to 40.0, z 0.0 to 10.0 mm
             8.40        84.0        37.7         0.0   r 20.0 to 40.0, z 0.0 to 10.0 mm
      Pocket 1: cut off from the feeder at 6.125 s
        place   r 25.0, z 5 mm, within r 20.0 to 30.0, z 0.0 to 10.0 mm
        volume  15.7 cm3, of which 8.01 cm3 is liquid
             8.40        84.0         0.0        15.7   r 20.0 to 30.0, z 0.0 to 10.0 mm\n\n
      """)
  })
}

test "--maps draws the front at each report" with scenarios {
  with_tube(() => {
    expect run_command("tube.json").stdout.count("z mm\n") == 1
    expect run_command("tube.json --maps").stdout.count("z mm\n") == 5
  })
}

test "a run that reaches its end time says what hasn't frozen" with scenarios {
  with_tube(() => {
    change_job(`"end": 100, "report_every": 4`, `"end": 0.9, "report_every": 0.3`)
    outcome = run_command("tube.json")
    expect outcome.exit_code == 0 and outcome.stdout.count(" 0.9  ") == 1
    expect outcome.stdout.contains("Reached the end time, 0.9 s.\nThe casting hasn't finished")
  })
}

test "a run that stops partway says why, and shows its last accepted step" with scenarios {
  with_tube(() => {
    // One iteration is enough until the step in which the feeder finishes freezing.
    change_job("\{}", `{"max_iterations": 1, "energy": 1}`)
    outcome = run_command("tube.json")
    why = "Stopped at 8.40 s: the residual stayed above tolerance (2.29 > 1e-06) after "
      + "1 iteration of a 0.4 s step. That step can't be shortened, and wasn't kept.\n"
    expect outcome.exit_code == 1 and outcome.stderr == "moldfront: {why}"
    expect outcome.stdout.contains(why) and outcome.stdout.contains("8.40        84.0")
    expect outcome.stdout.contains(
      "feeder hasn't finished freezing.\nPockets: 1.\nAccepted steps: 21."
    )
  })
}

test "a stop for the energy error names that alone" with scenarios {
  with_tube(() => {
    change_job("\{}", `{"max_iterations": 1, "residual": 10}`)
    outcome = run_command("tube.json")
    expect outcome.exit_code == 1
    expect outcome.stderr.contains(
      "s: the energy error stayed above tolerance (0.00333 > 1e-06) after"
    )
  })
}

test "an error that's only just above its tolerance doesn't print as equal to it" with scenarios {
  with_tube(() => {
    change_job("\{}", `{"max_iterations": 1, "residual": 10, "energy": 0.00333}`)
    expect run_command("tube.json").stderr.contains("above tolerance (0.003333 > 0.00333) after")
  })
}

test "a job that can't be read or is invalid exits with 2" with scenarios {
  with_tube(() => {
    expect run_command("x") == refused(`"x": no such file or folder`)
    change_job("2500", "-1")
    expect run_command("tube.json") == refused(`"metal.density": must be above 0`)
    write_file("tube.json", tube)
    change_job("feeder", "riser")
    expect run_command("tube.json") == refused(`"regions[1]": no material is named "riser"`)
    expect run_command("").exit_code == 2
  })
}

test "an outline that crosses itself is refused" with scenarios {
  with_tube(() => {
    change_job(
      `"cylinder": { "inner_radius": 0.02, "radius": 0.03, "bottom": 0, "top": 0.01 }`,
      `"polygon": [[0, 0], [0.02, 0.01], [0.02, 0], [0, 0.01]]`,
    )
    expect run_command("tube.json")
      == refused(`"regions[0]": has edges that cross, so check the order of its corners`)
  })
}

test "a stray field, or a faulty mold material, is refused by its name" with scenarios {
  with_tube(() => {
    graphite = `"graphite": { "density": -1, "specific_heat": 700, "conductivity": 100 }`
    (before, added, message) = each(
      (
        `"tolerances"`,
        `"comment": "second try"`,
        `"comment": line 16: the name at column 3 isn't allowed here`,
      ),
      (
        `"solid":`,
        `"contraction": 0.06`,
        `"metal.contraction": line 5: the name at column 5 isn't allowed here`,
      ),
      (
        `"regions"`,
        `"mold_materials": { ` + "{graphite} }",
        `"mold_materials.graphite.density, line 8": must be above 0`,
      ),
    )
    change_job(before, "{added}, {before}")
    expect run_command("tube.json") == refused(message)
  })
}

fn saved_results() -> Results {
  json.decode<Results>(read_file("out.json") else panic("no results were saved"))
}

test "--out saves what was reported" with scenarios {
  with_tube(() => {
    expect run_command("tube.json --out out.json") == run_command("tube.json")
    saved = saved_results()
    expect saved.ending == "frozen" and saved.steps.size == 28
    expect saved.fronts.map(front => front.points.size) == [0, 0, 1, 0]
    expect saved.pockets.map(each => each.cut_off.value) is [pocket]
      and pocket.time.is_near(6.125, 1e-9)
      and pocket.volume.is_near(15.708e-6, 1e-9)
    expect saved.cells.map(cell => cell.frozen_at?.round_to(2)) == [none, none, 11.06, 8.76]
  })
}

test "each pocket is printed once, in order, and saved" with scenarios {
  with_tube(() => {
    // This adds a ring at the axis, with a gap between it and the tube.
    core = `{ "cylinder": { "radius": 0.01, "bottom": 0, "top": 0.01 } }`
    change_job(
      `"regions": [`,
      `"regions": [{ "material": "casting", "temperature": 660, "shape": ` + "{core} \},",
    )
    lines = run_command("tube.json --out out.json").stdout.lines()
    expect lines.filter(line => line.starts_with("Pocket")) == [
      "Pocket 1: never fed, first liquid at 0.000 s",
      "Pocket 2: cut off from the feeder at 6.125 s",
      "Pockets: 2.",
    ]
    pockets = saved_results().pockets.map(saved => saved.cut_off.value)
    expect pockets.map(pocket => "{pocket.cells} {pocket.was_fed}") == ["[0] false", "[2] true"]
  })
}

test "--out saves the cells as the last step left them" with scenarios {
  with_tube(() => {
    change_job(`"end": 100`, `"end": 10`)
    expect run_command("tube.json --out out.json").exit_code == 0
    saved = saved_results()
    expect saved.ending == "end_time" and saved.casting_froze_last is none
    expect saved.feeder_froze_last is some(spot) and spot.place.r.is_near(0.035, 1e-12)
    expect saved.cells.map(cell => cell.role) == [:air, :air, :casting, :feeder]
    [air, _, casting, feeder] = saved.cells else panic("expected four cells")
    expect air.temperature is none and air.liquid_fraction is none
    expect casting.temperature == 660.0 and casting.liquid_fraction == casting.enthalpy / 1e9
    expect feeder.temperature == 660.0 + feeder.enthalpy / 2.5e6 and feeder.liquid_fraction == 0.0
  })
}

test "the summary gives the largest errors of any accepted step" with scenarios {
  with_tube(() => {
    change_job("\{}", `{"max_iterations": 1, "residual": 10, "energy": 1}`)
    change_job(`"end": 100`, `"end": 10`)
    stdout = run_command("tube.json").stdout
    expect stdout.contains("Largest residual: 2.29 K.\nLargest energy error: 0.00333 of")
  })
}

test "a stop says so when the numbers overflow, and shows its last front once" with scenarios {
  with_tube(() => {
    change_job(`"ambient": 110`, `"ambient": 1e200`)
    outcome = run_command("tube.json --out out.json")
    expect outcome.exit_code == 1
    expect outcome.stderr.contains("the residual overflowed and the energy error overflowed")
    expect saved_results().fronts.size == 1 and saved_results().steps.is_empty()
  })
}

test "a stopped run saves the same as one that ends at its last accepted step" with scenarios {
  with_tube(() => {
    change_job("\{}", `{"max_iterations": 1}`)
    expect run_command("tube.json --out out.json").exit_code == 1
    stopped = saved_results()
    expect stopped.ending == "stopped" and stopped.reason.contains("stayed above tolerance")

    change_job(`"end": 100`, `"end": ` + "{stopped.steps[20].end_time}")
    expect run_command("tube.json --out out.json").exit_code == 0
    expect Results { ..saved_results(), ending: "stopped", reason: stopped.reason } == stopped
  })
}

test "a bad --out is refused before the run" with scenarios {
  with_tube(() => {
    expect run_command("tube.json --out ./tube.json") == refused("--out would overwrite the job")
    expect run_command("tube.json --out tube.json") == refused("--out would overwrite the job")
    expect read_file("tube.json") == tube.utf8()
    outcome = run_command("tube.json --out missing/out.json")
    expect outcome.exit_code == 3 and outcome.stdout == ""
  })
}

test "whatever fails, the results file is the old one or the new one" with scenarios {
  with_tube(() => {
    write_file("out.json", "old")
    check_all_or_nothing("tube.json --out out.json")
  })
}

test "two runs may save to one file at once" with scenarios {
  with_tube(() => {
    write_file("other.json", tube.replace("2500", "2600"))
    check_concurrent("tube.json --out out.json", "other.json --out out.json")
  })
}
