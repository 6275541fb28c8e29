// The results file, which is in the same units as the job.
import format { Flat }
import json { Json }
import ./cavities { Cavity }
import ./front { Front, HotSpot, last_to_freeze }
import ./grid { Grid, Point }
import ./layout { Role }
import ./report
import ./pocket_log { Pocket }
import ./simulation { Ending, Simulation }
import ./stepper { Step }

// The pipe and the cavities are left out if the metal doesn't shrink.
pub data Results {
  ending: Text,
  reason: Text,
  grid: Grid,
  casting_froze_last: HotSpot?,
  feeder_froze_last: HotSpot?,
  pipe: Cavity?,
  pockets: List<SavedPocket>,
  fronts: List<Front>,
  steps: List<Step>,
  cells: List<Cell>,
}

Results is Json

pub data SavedPocket { cut_off: Flat<Pocket>, cavity: Cavity? }

// A cell as the last accepted step left it.
pub data Cell {
  center: Point,
  role: Role,
  enthalpy: F64,
  temperature: F64?,
  liquid_fraction: F64?,
  frozen_at: F64?,
  cavity: F64?,
}

pub fn encode(run: Simulation, ending: Ending, take fronts: List<Front>) -> Text {
  cavity_by_cell = run.cavities?.by_cell()
  results = Results {
    ending: match ending {
      :frozen => "frozen"
      :end_time => "end_time"
      :stopped(_) => "stopped"
    },
    reason: report.verdict(run, ending),
    grid: run.layout.grid,
    casting_froze_last: last_to_freeze(run, :casting),
    feeder_froze_last: last_to_freeze(run, :feeder),
    pipe: run.cavities.map(cavities => Cavity(run.layout, cavities.pipe)),
    pockets: List.filled_by(run.log.pockets.size, index => SavedPocket {
      cut_off: Flat(run.log.pockets[index]),
      cavity: run.cavities.map(cavities => Cavity(run.layout, cavities.pockets[index])),
    }),
    fronts,
    steps: run.stepper.steps,
    cells: List.filled_by(run.layout.roles.size, cell => {
      describe_cell(run, cell, cavity_by_cell.map(volumes => volumes[cell]))
    }),
  }

  json.encode(results) + "\n"
}

fn describe_cell(run: Simulation, cell: Size, cavity: F64?) -> Cell {
  enthalpy = run.stepper.heat.enthalpy[cell]
  Cell {
    center: run.layout.grid.center(cell),
    role: run.layout.roles[cell],
    enthalpy,
    temperature: run.temperature(cell),
    liquid_fraction: run.layout.materials[cell].map(material => material.liquid_fraction(enthalpy)),
    frozen_at: run.frozen_at[cell],
    cavity: if run.layout.roles[cell].is_metal { cavity } else { none },
  }
}
