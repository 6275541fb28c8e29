import ./cooling { Conditions, Schedule }

const wheel: [u8] = embed "../examples/wheel.json"

fn parse_refusal(text: Str) -> Text {
  _ = parse(text) catch e { return e.message }
  "accepted"
}

// The refusal of the wheel, once some of its text is replaced.
fn wheel_refusal(original: Str, replacement: Str) -> Text {
  parse_refusal(wheel.utf8_lossy().replace(original, replacement))
}

test "a job is read, with defaults for what it leaves out" {
  job = parse(wheel.utf8_lossy())
  expect job.regions.size == 6 and job.metal.liquid.conductivity == 27.0
  expect job.liquid_cutoff == 0.3 and job.time.min_step == 1e-6
}

test "a mistake is refused by name" {
  expect wheel_refusal("7400", "0") == `"metal.density": must be above 0`
  expect wheel_refusal("7400", each("1e999", `"NaN"`, `"Infinity"`)).contains("metal.density")
  expect wheel_refusal("1450", "1600").contains("has its solidus above its liquidus")
  expect wheel_refusal("1560", "-300").contains("regions[2].temperature")
  expect wheel_refusal("emissivity", "emisivity").contains("line 27: emisivity isn't allowed")
  expect wheel_refusal(`"columns": 76`, `"columns": 0`).contains("grid.columns")
  expect wheel_refusal(`"max_step": 2`, `"min_step": 2`)
    .contains("has its min_step above its max_step")
  expect wheel_refusal(`"top": 0.08`, `"top": 0.05`).contains("bottom < top")
  expect wheel_refusal(`"end": 7200,`, "").contains("time.end")
}

test "a number outside its range is refused by name" {
  expect wheel_refusal(`"emissivity": 0.8`, `"emissivity": ` + each("80", "-0.1"))
    == `"cooling.top.emissivity": must be from 0 to 1`
  expect wheel_refusal(`"heat_transfer": 5`, `"heat_transfer": -5`)
    == `"cooling.bottom.heat_transfer": must be 0 or more`
  expect wheel_refusal(`"residual": 1e-6`, `"max_iterations": 0`)
    == `"tolerances.max_iterations": must be 1 or more`
  expect wheel_refusal(`"time":`, `"liquid_cutoff": ` + each("1", "-0.1") + `, "time":`)
    == `"liquid_cutoff": must be 0 or more, and below 1`
}

test "shrinkage is 0 unless it's given, and has to be 0 or more and below 1" {
  expect parse(wheel.utf8_lossy()).metal.shrinkage == 0.03
  expect parse(wheel.utf8_lossy().replace(`"shrinkage": 0.03,`, "")).metal.shrinkage == 0.0
  given = `"shrinkage": 0.03`
  expect wheel_refusal(given, `"shrinkage": ` + each("0", "0.999")) == "accepted"
  expect wheel_refusal(given, `"shrinkage": ` + each("1", "3", "-0.01"))
    == `"metal.shrinkage": must be 0 or more, and below 1`
  expect wheel_refusal(given, `"shrinkage": ` + each("null", `"NaN"`)).contains("metal.shrinkage")
}

const open_top = `"heat_transfer": 12,`

fn with_changes(changes: Str) -> Text { "{open_top} \"changes\": [{changes}]," }
fn refusal_of_changes(changes: Str) -> Text { wheel_refusal(open_top, with_changes(changes)) }
fn cover_at(at: Str) -> Text { `{ "ambient": 25, "heat_transfer": 5, "at": ` + "{at} }" }

test "each change has to be after 0, and after the one before it" {
  expect refusal_of_changes(each("", cover_at("1e-9"), cover_at("1e9"))) == "accepted"
  expect refusal_of_changes(cover_at(each("0", "-1")))
    == `"cooling.top.changes[0].at": must be above 0`
  expect refusal_of_changes(["1", "9", each("9", "8")].map(at => cover_at(at)).join(", "))
    == `"cooling.top.changes": must have each at above the one before it`
}

test "a change has a surface's fields and ranges, and no changes of its own" {
  (fields, complaint) = each(
    (`"ambient": 25, "heat_transfer": 5`, "cooling.top.changes[0].at"),
    (`"at": "NaN", "ambient": 25, "heat_transfer": 5`, "cooling.top.changes[0].at"),
    (`"at": 9, "heat_transfer": 5`, "cooling.top.changes[0].ambient"),
    (`"at": 9, "ambient": 25`, "cooling.top.changes[0].heat_transfer"),
    (`"at": 9, "ambient": -274, "heat_transfer": 5`, "must be -273.15 or more"),
    (`"at": 9, "ambient": 25, "heat_transfer": -1`, "must be 0 or more"),
    (`"at": 9, "ambient": 25, "heat_transfer": 5, "emissivity": 2`, "must be from 0 to 1"),
    (
      `"at": 9, "ambient": 25, "heat_transfer": 5, "changes": []`,
      `changes[0].changes": line 27: the name at column 108 isn't allowed`,
    ),
  )
  expect refusal_of_changes("\{ {fields} }").contains(complaint)
}

test "of two mistakes in a surface or a change, the first in the file is named" {
  expect wheel_refusal(open_top, `"heat_transfer": -1, "zinc": 0,`)
    == `"cooling.top.heat_transfer": must be 0 or more`
  expect refusal_of_changes(`{ "ambient": -300, "heat_transfer": 5, "at": 0 }`)
    == `"cooling.top.changes[0].ambient": must be -273.15 or more`
}

test "a surface has each change's values from its time on, and carries nothing over" {
  spray = `{ "at": 100, "ambient": 15, "heat_transfer": 900, "emissivity": 0.5 }`
  job = parse(wheel.utf8_lossy().replace(open_top, with_changes("{cover_at("90")}, {spray}")))
  top = Schedule(job.cooling.top else panic("no top was read"), job.time.end)
  expect top.at(each(0.0, 89.999))
    == Conditions { ambient: 25.0, heat_transfer: 12.0, emissivity: 0.8 }
  expect top.at(each(90.0, 99.999)) == Conditions { ambient: 25.0, heat_transfer: 5.0 }
  expect top.at(each(100.0, 1e9))
    == Conditions { ambient: 15.0, heat_transfer: 900.0, emissivity: 0.5 }
}

test "a field or a mold material that's given twice is refused" {
  expect wheel_refusal("7400", `7400, "density": 7000`) == `"metal.density": appears twice`
  expect wheel_refusal(`"sleeve": {`, `"sand": {`).contains("appears twice")
}

// None is a name that a job has, or is near one.
fn odd_name() -> Str { each("zinc", "my note", "Kühlung.2", "x[0]*") }

// The positions of each object's braces.
fn objects_in(text: Str) -> List<(Size, Size)> {
  var open = List<Size>(), objects = List<(Size, Size)>()
  for at, byte in text.bytes {
    if byte == '{' { open.push(at) }
    if byte == '}' { objects.push((open.pop() else panic("unmatched brace"), at)) }
  }

  objects
}

test "an unknown or repeated field is named, first or last in any object" {
  text = wheel.utf8_lossy().replace(open_top, with_changes(cover_at("90")))
  name = odd_name()
  for (open, close) in objects_in(text) {
    expect parse_refusal("{text[..open + 1]}\"{name}\": 0,{text[open + 1..]}").contains(name)
    expect parse_refusal("{text[..close]}, \"{name}\": 0{text[close..]}").contains(name)

    first = text[open..].split('"').get(1) else panic("an object has a field")
    repeated = parse_refusal("{text[..close]}, {text[open + 1..]}")
    expect repeated.contains(first) and repeated.contains("appears twice")
  }
}

test "an unknown shape is named, and so is its region" {
  name = odd_name()
  shape = each("\{ \"{name}\": \{ \"radius\": 1 } }", "\"{name}\"")
  message = wheel_refusal(`{ "cylinder": { "radius": 0.11, "bottom": 0.06, "top": 0.08 } }`, shape)
  expect message.contains(name) and message.contains("regions[3].shape")
  expect message.contains("must be cylinder, sphere or polygon")
}

test "a faulty mold material is named, and so is its line" {
  name = odd_name()
  fields = each(
    `"density": -1, "specific_heat": 1, "conductivity": 1`,
    `"density": 1, "specific_heat": "high", "conductivity": 1`,
    `"density": 1, "specific_heat": 1`,
    `"density": 1, "density": 1`,
    `"densty": 1`,
    `"colour": 1`,
  )
  message = wheel_refusal(`"sleeve": {`, "\"{name}\": \{ {fields} }, \"sleeve\": \{")
  expect message.contains("mold_materials.{name}.") and message.contains("line 10")
}

test "the default tolerances are those in README.md" {
  expect Tolerances {}
    == Tolerances { residual: 1e-6, energy: 1e-6, pocket_time: 0.001, max_iterations: 30 }
}
