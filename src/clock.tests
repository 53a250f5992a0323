import ./samples { at, span }

fn instant(text: Str) -> Instant { time.parse(text) else panic("that's a timestamp") }

fn on_the_5th(time_of_day: Str) -> Instant { instant("2027-01-05T{time_of_day}+05:30") }

test "part of a minute is touched, but isn't filled" {
  start = on_the_5th("10:00:59")
  end = on_the_5th("10:03:00.001")
  expect minutes_touched(start, end) == span(at(5, 10, 0), at(5, 10, 4))
  expect minutes_filled(start, end) == span(at(5, 10, 1), at(5, 10, 3))
  expect minutes_filled(start, on_the_5th("10:01:59")) is none
  expect minutes_touched(start, start) is none
}

test "a time with any offset is shown by the clock in India" {
  night = minutes_touched(instant("2027-01-05T18:30:00Z"), instant("2027-01-05T14:05:00-05:00"))
  expect night == span(at(6, 0), at(6, 0, 35))
  expect timestamp(at(6, 0, 35)) == "2027-01-06T00:35:00+05:30"
}

test "a minute's timestamp reads back as that minute" (minute: Minute) {
  read = instant(timestamp(minute))
  expect is_whole_minute(read) and rounded_down(read) == minute and rounded_up(read) == minute
}
