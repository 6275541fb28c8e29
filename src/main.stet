// The moldfront command, which reads a job, runs it and prints what happens.
import cli
import io
import system
import ./front { Front }
import ./job { InvalidJob, Timing, parse }
import ./picture
import ./report
import ./results
import ./simulation { Ending, Simulation }

const exit_stopped: u8 = 1
const exit_invalid: u8 = 2
const exit_unsaved: u8 = 3

// Simulates metal freezing in a round mold, and reports the solid front and any liquid that's cut
// off from the feeder.
data Options {
  job: cli.File,   // a JSON file of shapes, materials, cooling and tolerances (see README.md)
  maps: Bool,      // draw the front at each report time
  out: cli.File?,  // save the pockets, fronts, accepted steps and cells in this JSON file
}

Options is cli.Cli { job as "JOB" }

// How many reports and pockets have been printed, and the time of the latest front.
type Progress { reports: Int = 0, pockets: Size = 0, front_time: F64? = none }

// Runs to the end, printing each pocket as it forms and the front at each report time.
fn follow(edit run: Simulation, timing: Timing, show_front: fn(Simulation)) -> Ending {
  // However the run ends, its last cells have had their paths checked.
  claim run.log.open_group is none

  // The run stops at the first step that can't be accepted, and only then.
  claim before Simulation.advance(_, _) { Simulation.advance never failed }
  claim (result is :stopped(_)) == Simulation.advance failed _

  var shown = Progress {}
  ending = take_steps(edit run, timing, edit shown, show_front)

  // A run that stops at a report time has shown its last front already. But that row is out of date
  // if a group is open, since finishing checks the paths for its cells.
  is_last_front_shown = shown.front_time == run.time() and run.log.open_group is none
  run.finish()
  print_new_pockets(run, edit shown)
  if not is_last_front_shown { show_front(run) }
  _ = Stdout.flush()
  ending
}

// Prints what's due before each step, and returns once there's no step left to take.
fn take_steps(
  edit run: Simulation,
  timing: Timing,
  edit shown: Progress,
  show_front: fn(Simulation),
) -> Ending {
  loop {
    if run.ending(timing.end) is some(ending) { return ending }
    print_new_pockets(run, edit shown)
    if run.time() >= timing.report_time(shown.reports) {
      show_front(run)
      shown.front_time = run.time()
      shown.reports += 1
    }

    _ = Stdout.flush()  // Lost output is reported when the program exits.
    run.advance(timing.report_time(shown.reports)) catch rejected { return :stopped(rejected.step) }
  }
}

fn print_new_pockets(run: Simulation, edit shown: Progress) {
  for pocket in run.log.pockets[shown.pockets..] {
    shown.pockets += 1
    Console.print(report.pocket_lines(shown.pockets, pocket))
  }
}

type Failure { exit_code: u8, message: Text }

fn simulate_job(options: Options) {
  // A run that stopped is never taken for a success.
  claim if succeeds { Simulation.advance never failed }

  path = options.job.path()
  text = io.read_text(path) catch e { fail Failure { exit_code: exit_invalid, message: "{e}" } }
  job = parse(text)
  var run = Simulation(job), fronts = List<Front>()
  if options.out is some(out) { check_output(out.path(), path) }

  Console.print(report.heading(run.layout))
  ending = follow(edit run, job.time, now => {
    front = Front(now)
    Console.print(report.front_row(front))
    if options.maps { Console.print("{picture.front_map(now)}\n") }
    if options.out is not none { fronts.push(front) }
  })

  Console.print("\n{picture.history_map(run)}\n\n{report.summary(run, ending)}")
  if run.cavities is some(cavities) {
    Console.print("\n{picture.cavity_map(run, cavities)}\n")
    Console.print(report.cavity_lines(run.layout, cavities))
  }

  if options.out is some(out) { io.save(out.path(), results.encode(run, ending, fronts)) }
  if ending is :stopped(_) {
    fail Failure { exit_code: exit_stopped, message: report.verdict(run, ending) }
  }
}

type Abandoned {}

// Begins a save and abandons it, so that a mistyped path is found before a long run.
fn check_output(out: Path, job: Path) {
  if io.is_same_file(out, job) {
    fail Failure { exit_code: exit_invalid, message: "--out would overwrite the job" }
  }

  io.save_with(out, _ => fail Abandoned {}) catch Abandoned {} {}
}

fn complain(exit_code: u8, message: Str) -> u8 {
  io.report(exit_code, "moldfront: {system.unquoted_line(message)}")
}

fn main() -> u8 {
  options = cli.read<Options>("moldfront") catch e { return cli.report(e) }
  simulate_job(options) catch e {
    return match e {
      Failure(failure) => complain(failure.exit_code, failure.message)
      InvalidJob(invalid) => complain(exit_invalid, invalid.message)
      io.Error(error) => complain(exit_unsaved, "can't save the results: {error}")
    }
  }

  0
}
