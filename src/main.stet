// The moldfront command, which reads a job, runs it and prints what happens.
import cli
import io
import system
import ./front { Front }
import ./job { Timing, parse }
import ./picture
import ./report
import ./simulation { Ending, Simulation }

const exit_stopped: u8 = 1
const exit_invalid: u8 = 2

// Simulates metal freezing in a round mold, and reports the solid front and any liquid that's cut
// off from the feeder.
data Options {
  job: cli.File,  // a JSON file of shapes, materials, cooling and tolerances (see README.md)
  maps: Bool,     // draw the front at each report time
}

Options is cli.Cli { job as "JOB" }

// Runs to the end, printing each pocket as it forms and the front at each report time.
fn follow(edit run: Simulation, timing: Timing, show_front: fn(Simulation)) -> Ending {
  var reports = 0, pockets_shown: Size = 0
  loop {
    for pocket in run.pockets[pockets_shown..] {
      pockets_shown += 1
      Console.print(report.pocket_lines(pockets_shown, pocket))
    }

    is_report_due = run.time() >= timing.report_time(reports)
    if is_report_due {
      show_front(run)
      reports += 1
    }

    _ = Stdout.flush()  // Lost output is reported when the program exits.
    ending = advance_or_end(edit run, timing.report_time(reports), timing.end) else continue
    if not is_report_due { show_front(run) }
    return ending
  }
}

fn advance_or_end(edit run: Simulation, next_report: F64, end_time: F64) -> Ending? {
  if run.is_frozen_for_good() { return :frozen }
  if run.time() >= end_time { return :end_time }
  run.advance(next_report) catch rejected { return :stopped(rejected.step) }
  none
}

fn complain(exit_code: u8, message: Str) -> u8 {
  io.report(exit_code, "moldfront: {system.unquoted_line(message)}")
}

fn main() -> u8 {
  options = cli.read<Options>("moldfront") catch e { return cli.report(e) }
  text = io.read_text(options.job.path()) catch e { return complain(exit_invalid, "{e}") }
  job = parse(text) catch e { return complain(exit_invalid, e.message) }
  var run = Simulation(job) catch e { return complain(exit_invalid, e.message) }

  Console.print(report.heading(run.layout))
  ending = follow(edit run, job.time, now => {
    Console.print(report.front_row(Front(now)))
    if options.maps { Console.print("{picture.front_map(now)}\n") }
  })

  Console.print("\n{picture.history_map(run)}")
  Console.print("\n{report.summary(run, ending)}")
  if ending is :stopped(_) { complain(exit_stopped, report.verdict(run, ending)) } else { 0 }
}
