import ./grid { Grid }
import ./job { Region }
import ./samples { drawn, sand, spray }
import ./shapes { Corners, Cylinder, Shape }

fn region_of(material: Str, shape: Shape) -> Region {
  Region { material, temperature: 20.0, shape }
}

fn block(material: Str, radius: F64) -> Region {
  region_of(material, :cylinder(Cylinder { radius, bottom: 0.0, top: 0.01 }))
}

fn refusal(job: Job) -> Text {
  _ = Layout(job) catch e { return e.message }
  "accepted"
}

fn refusal_of(region: Region) -> Text {
  job = drawn(["CF."])
  refusal(Job { ..job, regions: job.regions + [region] })
}

test "a later region covers an earlier one" {
  var job = drawn(["CF."])
  job.regions.insert(0, block("sand", 0.03))
  expect Layout(job).roles == [:casting, :feeder, :mold]
}

test "faces are cooled where they meet open air, but not at the axis or in a sealed cavity" {
  layout =
    Layout(Job { ..drawn([".F", "CC", ".C", "ss"]), cooling: Cooling { top: spray, side: spray } })
  expect layout.roles[2] == :cavity and layout.roles[6] == :air
  expect layout.cooled_faces.map(cooled => "{cooled.cell} {cooled.face.name}")
    == ["1 outer", "3 outer", "4 top", "5 outer", "7 inner", "7 outer", "7 top"]
}

test "a region that can't be simulated as written is refused" {
  expect refusal_of(block("snad", 0.01)) == `"regions[2]": no material is named "snad"`
  expect refusal_of(block("sand", 0.04)) == `"regions[2]": reaches outside the grid`
  expect refusal_of(block("sand", 0.001)).starts_with(`"regions[2]": has no cell`)
  expect refusal_of(block("sand", 0.01)).starts_with(`"regions[0]": has no cell`)
  expect refusal_of(Region { ..block("sand", 0.01), temperature: 1e308 }).contains("heat content")
}

test "a job needs a casting and a feeder, whose names are reserved" {
  expect refusal(drawn(["Cs"])) == `"regions": needs one whose material is "feeder"`
  expect refusal(drawn(["Fs"])) == `"regions": needs one whose material is "casting"`
  expect refusal(Job { ..drawn(["CF"]), mold_materials: Map.of_pairs([("feeder", sand)]) })
    == `a mold material can't be named "feeder"`
}

test "a cone that's drawn against the slope of its mold leaves no gap" {
  cone: Corners = [(0.0, 0.0), (0.1, 0.1), (0.0, 0.1)]
  mold: Corners = [(0.0, 0.0), (0.1, 0.0), (0.1, 0.1)]
  feeder = Cylinder { radius: 0.1, bottom: 0.1, top: 0.12 }
  job = Job {
    ..drawn(["CF"]),
    grid: Grid { radius: 0.1, height: 0.12, columns: 50, rows: 60 },
    regions: [
      region_of("sand", :polygon(mold)),
      region_of("casting", :polygon(cone)),
      region_of("feeder", :cylinder(feeder)),
    ],
  }

  expect Layout(job).materials.count(material => material is none) == 0
}
