import ./samples { set, span }

test "spans that overlap or touch become one run, whatever their order" {
  expect set([(20, 30), (0, 10), (10, 12), (22, 25), (0, 10)]).runs == [span(0, 12), span(20, 30)]
  expect set([]).count() == 0
}

test "a set can reach both ends of the calendar" {
  always = set([(first_minute, last_minute)])
  expect always.without(set([(0, 1)])).runs == [span(first_minute, 0), span(1, last_minute)]
  expect always.without(always).count() == 0
}

// These are short and close together, so that they often overlap or touch.
type Offset = Int where 0 <= it < 30
type Length = Int where 1 <= it <= 6

fn set_of(drawn: [(Offset, Length)]) -> Minutes {
  Minutes.of(drawn.map(((start, length)) => span(start, start + length)))
}

fn is_drawn(drawn: [(Offset, Length)], minute: Int) -> Bool {
  drawn.any(((start, length)) => start <= minute < start + length)
}

fn expect_members(found: Minutes, is_member: fn(Int) -> Bool) {
  var count = 0
  for minute in 0..40 {
    expect found.runs.any(run => run.has(minute)) == is_member(minute)
    if is_member(minute) { count += 1 }
  }

  expect found.count() == count
}

test "each operation agrees with a look at every minute" (
  a: List<(Offset, Length)>,
  b: List<(Offset, Length)>,
  most: Offset,
) {
  expect_members(set_of(a).union(set_of(b)), m => is_drawn(a, m) or is_drawn(b, m))
  expect_members(set_of(a).intersection(set_of(b)), m => is_drawn(a, m) and is_drawn(b, m))
  expect_members(set_of(a).without(set_of(b)), m => is_drawn(a, m) and not is_drawn(b, m))
  expect_members(set_of(a).inside(span(10, 20)), m => is_drawn(a, m) and 10 <= m < 20)
  expect_members(set_of(a).earliest(most), m => {
    is_drawn(a, m) and List.filled_by(m, i => i).count(earlier => is_drawn(a, earlier)) < most
  })
}
