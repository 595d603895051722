import ./changes
import ./sample

test "no two visits are written alike" (months_on: List<i8>) {
  var edited = sample.survey()
  for count in months_on {
    date = sample.day(8, 20).plus_months(count) else panic("that's a date")
    edited = changes.changed(edited, :add_visit(date)) catch _ { continue }
  }

  expect Set.of(List.filled_by(edited.visits.size, i => visit(edited, i))).size
    == edited.visits.size
}
