import ./sample_json { file_json, rider_json, span_json }
import ./samples { at, set }

// The minutes on a break, for records with these times of day.
fn minutes_on_break(breaks: [(Str, Str)]) -> Minutes {
  records = breaks.map(((start, end)) => span_json("05T{start}", "05T{end}"))
  source = file_json([rider_json("asha", breaks: records)])
  Minutes.of(parse(source).riders["asha"].breaks)
}

test "a break has the same minutes, however many records it's logged in" {
  whole = set([(at(5, 12), at(5, 12, 20))])
  expect minutes_on_break([("12:00:00", "12:20:00")]) == whole
  expect minutes_on_break([("12:00:00", "12:10:30"), ("12:10:30", "12:20:00")]) == whole
  expect minutes_on_break([("12:10:20", "12:20:00"), ("12:00:00", "12:10:40")]) == whole
  expect minutes_on_break([
    ("12:00:30", "12:01:30"),
    ("12:01:30", "12:02:30"),
    ("12:01:40", "12:01:40"),
  ]) == set([(at(5, 12, 1), at(5, 12, 2))])
}

test "any time between two breaks keeps its minute out of both" {
  expect minutes_on_break([("12:00:00", "12:10:30"), ("12:10:30.000001", "12:20:00")])
    == set([(at(5, 12), at(5, 12, 10)), (at(5, 12, 11), at(5, 12, 20))])
}
