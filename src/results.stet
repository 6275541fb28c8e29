// The results file, which is in the same units as the job.
import json { Json }
import ./front { Front, HotSpot, last_to_freeze }
import ./grid { Grid, Point }
import ./layout { Role }
import ./report
import ./pocket_log { Pocket }
import ./simulation { Ending, Simulation }
import ./stepper { Step }

pub data Results {
  ending: Text,
  reason: Text,
  grid: Grid,
  casting_froze_last: HotSpot?,
  feeder_froze_last: HotSpot?,
  pockets: List<Pocket>,
  fronts: List<Front>,
  steps: List<Step>,
  cells: List<Cell>,
}

Results is Json

// A cell as the last accepted step left it.
pub data Cell {
  center: Point,
  role: Role,
  enthalpy: F64,
  temperature: F64?,
  liquid_fraction: F64?,
  frozen_at: F64?,
}

pub fn encode(run: Simulation, ending: Ending, take fronts: List<Front>) -> Text {
  results = Results {
    ending: match ending {
      :frozen => "frozen"
      :end_time => "end_time"
      :stopped(_) => "stopped"
    },
    reason: report.verdict(run, ending),
    grid: run.layout.grid,
    casting_froze_last: last_to_freeze(run, :casting),
    feeder_froze_last: last_to_freeze(run, :feeder),
    pockets: run.log.pockets,
    fronts,
    steps: run.stepper.steps,
    cells: List.filled_by(run.layout.roles.size, cell => describe_cell(run, cell)),
  }

  json.encode(results) + "\n"
}

fn describe_cell(run: Simulation, cell: Size) -> Cell {
  enthalpy = run.stepper.heat.enthalpy[cell]
  Cell {
    center: run.layout.grid.center(cell),
    role: run.layout.roles[cell],
    enthalpy,
    temperature: run.temperature(cell),
    liquid_fraction: run.layout.materials[cell].map(material => material.liquid_fraction(enthalpy)),
    frozen_at: run.frozen_at[cell],
  }
}
