import ./samples { at, set, span }

// Each working day's day of the month, and its span.
fn days_of(slots: [Span], deliveries: [Span] = [], day_start: DayStart = 0) -> List<(Int, Span)> {
  split(slots, Minutes.of(deliveries), day_start).map(day => (Int(day.date.day), day.span))
}

test "a day holds all its slots, and a day with no work is left out" {
  slots = [span(at(9, 8), at(9, 9)), span(at(5, 18), at(5, 22)), span(at(5, 12), at(5, 15))]
  expect days_of(slots) == [(5, span(at(5, 12), at(6, 0))), (9, span(at(9, 8), at(10, 0)))]
  expect days_of([]) == []
}

test "a slot that passes midnight stays in the day that it starts on" {
  expect days_of([span(at(5, 22), at(6, 2))]) == [(5, span(at(5, 22), at(6, 2)))]
}

test "minutes that two days booked go to the earlier one" {
  expect days_of([span(at(5, 22), at(6, 2)), span(at(6, 1), at(6, 5))])
    == [(5, span(at(5, 22), at(6, 2))), (6, span(at(6, 2), at(7, 0)))]
}

test "a delivery keeps its day open past midnight, until the next day's slot" {
  evening = span(at(5, 20), at(6, 0))
  delivery = span(at(5, 23, 50), at(6, 0, 30))
  expect days_of([evening], [delivery]) == [(5, span(at(5, 20), at(6, 0, 30)))]
  expect days_of([evening, span(at(6, 0, 15), at(6, 4))], [delivery])
    == [(5, span(at(5, 20), at(6, 0, 15))), (6, span(at(6, 0, 15), at(7, 0)))]
}

test "a delivery that starts at midnight is the new day's, unless a slot has just ended" {
  delivery = span(at(6, 0), at(6, 0, 20))
  expect days_of([span(at(5, 20), at(5, 23, 59))], [delivery])
    == [(5, span(at(5, 20), at(6, 0))), (6, span(at(6, 0), at(7, 0)))]
  expect days_of([span(at(5, 20), at(6, 0))], [delivery]) == [(5, span(at(5, 20), at(6, 0, 20)))]
}

test "a later start of day keeps a night's slots together" {
  slots = [span(at(5, 22), at(6, 0)), span(at(6, 0), at(6, 2))]
  expect days_of(slots).size == 2
  expect days_of(slots, day_start: 240) == [(5, span(at(5, 22), at(6, 4)))]
}

test "the ends of the calendar have days" {
  slots = [span(first_minute, first_minute + 1), span(last_minute - 1, last_minute)]
  expect split(slots, set([]), 240).map(day => "{day.date}") == ["0000-12-31", "9999-12-30"]
}

test "a slot that's longer than a day is one day, and the next has the date that it begins on" {
  slots = [span(at(5, 22), at(7, 2)), span(at(6, 10), at(7, 5))]
  expect days_of(slots) == [(5, span(at(5, 22), at(7, 2))), (7, span(at(7, 2), at(8, 0)))]
}

test "a delivery that's longer than a day is only cut where a slot begins" {
  delivery = span(at(5, 23), at(8, 1))
  expect days_of([], [delivery]) == [(5, delivery)]
  expect days_of([span(at(7, 10), at(7, 14))], [delivery])
    == [(5, span(at(5, 23), at(7, 10))), (7, span(at(7, 10), at(8, 1)))]
}

test "a day may start in the last minute before midnight" {
  slots = [span(at(5, 23, 58), at(5, 23, 59)), span(at(5, 23, 59), at(6, 0))]
  expect days_of(slots, day_start: 1439) == [(4, slots[0]), (5, span(at(5, 23, 59), at(6, 23, 59)))]
}
