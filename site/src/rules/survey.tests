import ./changes { Change }
import ./examples { example_by }
import ./sample

test "an edited survey reads back the same, with its missing lengths and its resets" (
  readings: [Reading; 4],
  edits: List<Change>,
) {
  var edited = sample.survey()
  edited.stakes[0].readings = readings
  for change in edits {
    edited = changes.changed(edited, change) catch _ { continue }
  }

  expect json.decode<Survey>(json.encode(edited)) == edited
}

test "a file can't bring what an edit would refuse" {
  (good, bad) = each(
    (`"id":2`, `"id":1`),
    ("2026-07-17", "2026-06-12"),
    ("2026-07-17", "2026-08-21"),
    (`"density":900`, `"density":1001`),
    (`"reading_error":3`, `"reading_error":11`),
    (`"reading_error":3`, `"reading_error":-1`),
    (`"reading_error":3`, `"reading_error":2.5`),
    (`"elevation":2440`, `"elevation":-1`),
    (`"found":0.42`, `"found":-0.01`),
    (`"fresh":0.35`, `"fresh":20.01`),
    (`"height":100`, `"height":0`),
    ("[0.320,", "[-0.320,"),
  )
  expect json.try_decode<Survey>(json.encode(sample.survey()).replace(good, bad)) is none
}

test "a survey that was saved before there was a choice uses the nearest stake" {
  with_line = json.encode(example_by(:line, []))
  expect json.decode<Survey>(with_line).chosen_method == :line
  expect json.decode<Survey>(with_line.replace(`,"chosen_method":"line"`, "")) == sample.survey()
  expect sample.survey().chosen_method == :nearest
  expect json.try_decode<Survey>(with_line.replace(`"line"`, `"spline"`)) is none
}

test "a survey that was saved before there was a reading error has 0, in either format" {
  without = json.encode(sample.survey()).replace(`,"reading_error":3`, "")
  saved = if each(true, false) { without } else { without.replace(`"stet_version":2,`, "") }
  expect json.decode<Survey>(saved) == Survey { ..sample.survey(), reading_error: 0 }
}
