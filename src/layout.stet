// Draws a job's regions on its grid.
import json { Json }
import ./areas { Coverage }
import ./cooling { Schedules }
import ./grid { Face, Grid, cells_where }
import ./job { InvalidJob, Job }
import ./materials { Material, Metal }
import ./paths { reachable }
import ./shape_checks { fits_in, has_crossing_edges }

// Air is open to the surroundings. Sealed space is empty too, but isn't open, and carries no heat.
pub table Role | is_metal: Bool {
  air          | false
  sealed       | false
  mold         | false
  casting      | true
  feeder       | true
}

// The results file has its own word for sealed space. Everywhere else, a cavity is shrinkage.
pub Role is Json { sealed as "cavity" }

// `share` is how much of the face's area counts, which is less than all of it on a slope.
pub data CooledFace { cell: Size, face: Face, share: F64 }

// The first three lists have an item for each cell.
pub data Layout {
  roles: List<Role>,
  materials: List<Material?>,
  start_enthalpy: List<F64>,
  cooled_faces: List<CooledFace>,

  // The same share, for each outer or top face that has metal on one side and mold on the other.
  contact_shares: Map<(Size, Face), F64>,
  grid: Grid,
  metal: Metal,
  cooling: Schedules,  // This has only the changes that come before the end time.
}

pub fn Layout.new(job: Job) -> Layout {
  claim if succeeds { result.start_enthalpy.size == result.roles.size }

  for name in ["casting", "feeder"] {
    if job.mold_materials.has(name) {
      fail InvalidJob { message: "a mold material can't be named \"{name}\"" }
    }
  }

  count = job.grid.cell_count()
  var layout = Layout {
    roles: List.filled(count, Role.sealed),  // This lasts unless a region or the air reaches it.
    materials: List<Material?>.filled(count, none),
    start_enthalpy: List.filled(count, 0.0),
    cooled_faces: [],
    contact_shares: Map(),
    grid: job.grid,
    metal: job.metal,
    cooling: Schedules(job.cooling, job.time.end),
  }

  var coverage = Coverage {
    grid: job.grid,
    shapes: job.regions.map(region => region.shape),
    shape_indexes: List<Size?>.filled(count, none),
  }

  // A later region covers an earlier one, so it gets the first choice of cells.
  for index in reverse 0..job.regions.size { layout.fill_region(job, index, edit coverage) }
  for role in [Role.casting, Role.feeder] {
    if not layout.roles.has(role) {
      fail InvalidJob { message: "\"regions\": needs one whose material is \"{role.name}\"" }
    }
  }

  layout.let_air_in()
  layout.cool_exposed_faces(coverage)
  layout.find_contacts(coverage)
  layout
}

pub fn Layout.cells_where(self, test: fn(Size) -> Bool) -> List<Size> {
  cells_where(@roles.size, test)
}

pub fn Layout.metal_cells(self) -> List<Size> {
  claim every cell in result { cell < @roles.size }
  claim every cell in 0..@roles.size { result.has(cell) == @roles[cell].is_metal }

  @cells_where(cell => @roles[cell].is_metal)
}

fn Layout.fill_region(edit self, job: Job, index: Size, edit coverage: Coverage) {
  region = job.regions[index]
  (role, material) = filling(job, region.material)
    else fail invalid_region(index, "no material is named \"{region.material}\"")
  if not fits_in(region.shape, @grid) { fail invalid_region(index, "reaches outside the grid") }
  if has_crossing_edges(region.shape) {
    fail invalid_region(index, "has edges that cross, so check the order of its corners")
  }

  enthalpy = material.enthalpy(region.temperature)
  if not material.temperature(enthalpy).is_finite() {
    reason = "its heat content is too large or too small to compute with"
    fail invalid_region(index, "{reason}, so check its temperature and \"{region.material}\"")
  }

  cells = @cells_where(
    cell => coverage.shape_indexes[cell] is none and region.shape.contains(@grid.probe(cell))
  )
  if cells.is_empty() {
    fail invalid_region(index, "has no cell, as the grid is too coarse or later regions cover it")
  }

  for cell in cells {
    @roles[cell] = role
    coverage.shape_indexes[cell] = index
    @materials[cell] = material
    @start_enthalpy[cell] = enthalpy
  }
}

fn invalid_region(index: Size, reason: Str) -> InvalidJob {
  InvalidJob { message: "\"regions[{index}]\": {reason}" }
}

fn filling(job: Job, name: Str) -> (Role, Material)? {
  match name {
    "casting" => (Role.casting, Material.metal(job.metal))
    "feeder" => (Role.feeder, Material.metal(job.metal))
    else => (Role.mold, Material.mold(try job.mold_materials.get(name)))
  }
}

fn Layout.let_air_in(edit self) {
  edge = @cells_where(cell => Face.all.any(face => @is_exposed(cell, face)))
  is_air = reachable(@grid.columns, @roles.map(role => role is :sealed), edge)
  for cell in 0..is_air.size {
    if is_air[cell] { @roles[cell] = :air }
  }
}

fn Layout.is_exposed(self, cell: Size, face: Face) -> Bool {
  other = @grid.neighbor(cell, face) else return face is not :inner
  @roles[other] is :air
}

fn Layout.cool_exposed_faces(edit self, coverage: Coverage) {
  for cell in @cells_where(each => @materials[each] is not none) {
    for face in Face.all {
      if @cooling.facing(face) is not none and @is_exposed(cell, face) {
        share = coverage.area_share(cell, face)
        @cooled_faces.push(CooledFace { cell, face, share })
      }
    }
  }
}

fn Layout.find_contacts(edit self, coverage: Coverage) {
  for cell in 0..@roles.size {
    for face in [Face.outer, Face.top] {
      other = @grid.neighbor(cell, face) else continue
      (near, far) = (@roles[cell], @roles[other])
      if (near.is_metal and far is :mold) or (near is :mold and far.is_metal) {
        @contact_shares[(cell, face)] = coverage.area_share(cell, face)
      }
    }
  }
}
