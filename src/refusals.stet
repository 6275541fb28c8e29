// Says why a job's JSON was refused. The library's own message is for logs, and so hides the names
// that the engineer wrote.
import json

pub fn explain(error: json.Error, text: Str) -> Text {
  if error.path.is_empty() { return "{error}" }
  place = error.path + (line_detail(error) else "")
  "\"{place}\": {error.reason}{shape_detail(error.path, text) else ""}"
}

// Where the library's path for logs hides a name, it ends with the line, and that still helps. This
// relies on its form, which is as in `mold_materials.*.density, line 10`.
fn line_detail(error: json.Error) -> Text? {
  (_, number) = error.logged_path().cut_text(", line ")
  ", line {try number}"
}

// The path lacks the faulty name if a shape is only a word, or has a second field.
fn shape_detail(path: Str, text: Str) -> Text? {
  job = json.parse_with(text, json.Options { allow_duplicates: true }) catch _ { return none }
  for index, region in (try job.at("regions").as_list()).list() {
    (shape, place) = (region.at("shape"), "regions[{index}].shape")
    if path == place and shape.as_text() is some(word) {
      return ". It's given as {json.quote(word)}"
    }

    fields = shape.as_object()?.list() else continue
    if fields is [first, second, ..] and path == "{place}.{first.name}" {
      fault = if second.name == first.name { "appears twice" } else { "follows it" }
      return ". A shape has just one field, but {json.quote(second.name)} {fault}"
    }
  }

  none
}
