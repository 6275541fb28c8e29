// Helpers for the tests that run the real main on a simulated machine.
import server/scenarios { CommandResult, run_command, write_file }
import ./main

pub fn with_tool(scene: fn()) { scenarios.run(main.main, autostart: false, scene) }

// All that the command gives for a job or a command line that it refuses.
pub fn refused(message: Str) -> CommandResult {
  CommandResult { exit_code: 2, stderr: "moldfront: {message}\n" }
}

// Expects the report's rows and closing lines. The heading and the drawings are left out, and so
// are the errors, whose digits depend on rounding.
pub fn expect_report(outcome: CommandResult, expected: Str) {
  expect outcome.exit_code == 0 and outcome.stderr == ""
  paragraphs = outcome.stdout.split_text("\n\n").filter(each => not each.contains("z mm\n"))
  lines = paragraphs[1..].flat_map(each => each.lines())
  expect lines[1..].filter(line => not line.starts_with("Largest")) == expected.lines()
}

// A region of metal at its melting point, with its sizes in centimeters.
pub fn ring_json(material: Str, inner: Int, outer: Int, bottom: Int, top: Int) -> Text {
  """
    \{ "material": "{material}", "temperature": 660, "shape": \{ "cylinder": \{
      "inner_radius": {inner}e-2, "radius": {outer}e-2, "bottom": {bottom}e-2, "top": {top}e-2 } } }
    """
}

// The values of a surface whose ambient is 550 K below the melting point.
pub fn cold(heat_transfer: Int) -> Text { "\"ambient\": 110, \"heat_transfer\": {heat_transfer}" }

pub fn cold_surface(name: Str, heat_transfer: Int) -> Text {
  "\"{name}\": \{ {cold(heat_transfer)} }"
}

// A small job file, with steps of a fixed length. Cells are 2 cm wide and 1 cm tall. By default,
// it's a bar with its feeder on top, cooled from below. It's written as text, so that it can hold
// values that a Job can't.
pub data Case {
  columns: Int = 1,
  rows: Int = 4,
  regions: List<Text> = [ring_json("casting", 0, 2, 0, 3), ring_json("feeder", 0, 2, 3, 4)],
  cooling: Text = cold_surface("bottom", 2000),
  shrinkage: F64 = 0.0,
  end: F64 = 600.0,
  report_every: F64 = 20.0,
  step: F64 = 0.4,
  max_iterations: Int = 30,
}

pub fn Case.run(self, options: Str = "") -> CommandResult {
  write_file(
    "job.json",
    """
      \{
        "grid": \{ "radius": {2 * @columns}e-2, "height": {@rows}e-2, "columns": {@columns}, "rows": {@rows} },
        "metal": \{
          "density": 2500, "latent_heat": 400000, "solidus": 660, "liquidus": 660,
          "solid": \{ "specific_heat": 1000, "conductivity": 100 },
          "liquid": \{ "specific_heat": 1000, "conductivity": 100 },
          "shrinkage": {@shrinkage}
        },
        "regions": [{@regions.join(", ")}],
        "cooling": \{ {@cooling} },
        "time": \{ "end": {@end}, "report_every": {@report_every}, "min_step": {@step}, "max_step": {@step} },
        "tolerances": \{ "max_iterations": {@max_iterations} }
      }
      """,
  )
  run_command("job.json {options}")
}
