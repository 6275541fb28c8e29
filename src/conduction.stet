// The ways that heat can flow, between cells and out to the surroundings.
import ./cooling { Conditions }
import ./grid { Face }
import ./layout { CooledFace, Layout }
import ./quantities { absolute_zero }

const stefan_boltzmann = 5.670374419e-8

// Conductances, in watts per kelvin, from each cell to the next one out and to the one above.
pub data Network { columns: Size, outward: List<F64>, upward: List<F64>, outlets: List<Outlet> }
pub data Outlet { cell: Size, conductance: F64, ambient: F64 }

// The surfaces have the cooling that holds at `time`.
pub fn Network.new(layout: Layout, enthalpy: [F64], time: F64) -> Network {
  Network {
    columns: layout.grid.columns,
    outward: List.filled_by(enthalpy.size, cell => conductance(layout, enthalpy, cell, :outer)),
    upward: List.filled_by(enthalpy.size, cell => conductance(layout, enthalpy, cell, :top)),
    outlets: layout.cooled_faces.map(cooled => outlet(layout, enthalpy[cooled.cell], cooled, time)),
  }
}

// The sum of the conductances around each cell.
pub fn Network.total_conductances(self) -> List<F64> {
  var totals = List.filled_by(@outward.size, cell => @outward[cell] + @upward[cell])
  for cell in 1..totals.size { totals[cell] += @outward[cell - 1] }
  for cell in @columns..totals.size { totals[cell] += @upward[cell - @columns] }
  for each in @outlets { totals[each.cell] += each.conductance }
  totals
}

// The net watts that flow into each cell from its neighbors.
pub fn Network.conducted(self, temperatures: [F64]) -> List<F64> {
  var inflows = List.filled(temperatures.size, 0.0)
  exchange(@outward, 1, temperatures, edit inflows)
  exchange(@upward, @columns, temperatures, edit inflows)
  inflows
}

// The net watts that flow into each cell, from the surroundings too.
pub fn Network.inflows(self, temperatures: [F64]) -> List<F64> {
  var inflows = @conducted(temperatures)
  for each in @outlets { inflows[each.cell] -= each.flow(temperatures) }
  inflows
}

// The watts that leave through all of the cooled faces.
pub fn Network.surface_loss(self, temperatures: [F64]) -> F64 {
  @outlets.sum(each => each.flow(temperatures))
}

fn Outlet.flow(self, temperatures: [F64]) -> F64 { @conductance * (temperatures[@cell] - @ambient) }

fn exchange(conductances: [F64], stride: Size, temperatures: [F64], edit inflows: [F64]) {
  for cell in 0..temperatures.size - stride {
    flow = conductances[cell] * (temperatures[cell] - temperatures[cell + stride])
    inflows[cell] -= flow
    inflows[cell + stride] += flow
  }
}

// Half of each cell and the contact between them are resistances in series.
fn conductance(layout: Layout, enthalpy: [F64], cell: Size, face: Face) -> F64 {
  other = layout.grid.neighbor(cell, face) else return 0.0
  near = layout.materials[cell] else return 0.0
  far = layout.materials[other] else return 0.0
  distance = layout.grid.distance_to(face)
  near_half = distance / near.conductivity(enthalpy[cell], far.temperature(enthalpy[other]))
  far_half = distance / far.conductivity(enthalpy[other], near.temperature(enthalpy[cell]))
  contact = match (near, far) {
    (:metal(_), :mold(mold)) | (:mold(mold), :metal(_)) =>
      mold.contact_resistance / layout.contact_shares[(cell, face)]
    else => 0.0
  }

  layout.grid.area(cell, face) / (near_half + contact + far_half)
}

fn outlet(layout: Layout, enthalpy: F64, cooled: CooledFace, time: F64) -> Outlet {
  material = layout.materials[cooled.cell] else panic("only a filled cell is cooled")
  conditions =
    layout.cooling.facing(cooled.face)?.at(time) else panic("an insulated face isn't cooled")
  conductivity = material.conductivity(enthalpy, conditions.ambient)
  area = cooled.share * layout.grid.area(cooled.cell, cooled.face)

  // This is for a square meter of the surface, which the whole of the face conducts to.
  resistance = cooled.share * layout.grid.distance_to(cooled.face) / conductivity
  skin = skin_temperature(conditions, material.temperature(enthalpy), resistance)
  film = film_coefficient(conditions, skin)
  Outlet {
    cell: cooled.cell,
    conductance: area * film / (1.0 + film * resistance),
    ambient: conditions.ambient,
  }
}

// Convection and radiation together, per square meter and per kelvin above the ambient.
fn film_coefficient(conditions: Conditions, skin: F64) -> F64 {
  hot = skin - absolute_zero
  cold = conditions.ambient - absolute_zero
  radiation = conditions.emissivity * stefan_boltzmann * (hot * hot + cold * cold) * (hot + cold)
  conditions.heat_transfer + radiation
}

// Finds by bisection the temperature at which a face sheds just what its cell conducts to it.
// Radiating at the cell's own temperature would overcool a poor conductor such as sand.
fn skin_temperature(conditions: Conditions, center: F64, resistance: F64) -> F64 {
  var low = min(center, conditions.ambient), high = max(center, conditions.ambient)
  for _ in 0..24 {
    skin = (low + high) / 2.0
    shed = film_coefficient(conditions, skin) * (skin - conditions.ambient)
    if shed * resistance > center - skin { high = skin } else { low = skin }
  }

  (low + high) / 2.0
}
