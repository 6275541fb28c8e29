import ./crossings { Instant }
import ./samples { drawn }

// Cells 0, 1 and 2 of "FCCC" freeze at 11, 13 and 14 s, in steps that end at the given times.
fn pockets_after(step_ends: [F64], pocket_time: F64) -> List<Text> {
  layout = Layout(drawn(["FCCC"]))
  var log = PocketLog(layout, [true, true, true, true], pocket_time), start = 10.0
  for end in step_ends {
    span = Span { start: instant(start), end: instant(end) }
    log.note_step(layout, Frozen.of(span), span.crossings([0, 1, 2, 3], 0.0), (_, _) => {})
    start = end
  }

  log.pockets.map(pocket => "{pocket.cells} at {pocket.time}")
}

fn instant(time: F64) -> Instant {
  Instant { time, enthalpy: [11.0, 13.0, 14.0, 99.0].map(frozen_at => frozen_at - time) }
}

test "a group is never longer than the tolerance, wherever the steps end" {
  step_ends = [each(10.5, 11.0, 12.0, 13.0, 13.5, 14.0), 18.0]
  expect pockets_after(step_ends, 1.0) == ["[1, 2, 3] at 11"]
  expect pockets_after(step_ends, 2.0) == ["[2, 3] at 13"]
  expect pockets_after(step_ends, 3.0) == ["[3] at 14"]
}

test "a pocket is reported by the first step that ends after its group" {
  expect pockets_after([12.0], 1.0).is_empty()
  expect pockets_after([12.0, 12.5], 1.0) == ["[1, 2, 3] at 11"]
}
