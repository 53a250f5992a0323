// Sets of whole minutes. The rules about a rider's time are all written as operations on these.

// A minute, counted from the start of 1970 by the clock in India. The range is that of the
// calendar, from January 1 of the year 1 to the end of December 30, 9999.
pub type Minute = Int where first_minute <= it <= last_minute

pub const minutes_per_day = 1440
pub const first_minute = -719_162 * minutes_per_day
pub const last_minute = 2_932_896 * minutes_per_day

// The minutes from `start` up to `end`, which isn't one of them.
pub data Span { start: Minute, end: Minute } where start < end

pub fn Span.has(self, minute: Int) -> Bool { @start <= minute < @end }

pub fn Span.size(self) -> Int { @end - @start }

// Whether any of the spans has this minute.
pub spec fn covers(spans: [Span], minute: Int) -> Bool {
  any span in spans { span.start <= minute < span.end }
}

// Whether the spans are in order, with at least a minute between any two.
pub spec fn are_apart(spans: [Span]) -> Bool {
  every j in 0..spans.size {
    every i in 0..j { spans[i].end < spans[j].start }
  }
}

// A set of minutes, held as its unbroken runs.
pub type Minutes { pub readonly runs: List<Span> }
  claim are_apart(@runs)

// A ledger has millions of runs, so reading them compares just neighbors, and not every pair.
pub Minutes is StandIn {
  fn stand_in(self) -> List<Span> { copy @runs }

  fn from_stand_in(take runs: List<Span>) -> Minutes? {
    if every i in 1..runs.size { runs[i - 1].end < runs[i].start } {
      Minutes { runs }
    } else {
      none
    }
  }
}

pub spec fn Minutes.has(self, minute: Int) -> Bool { covers(@runs, minute) }

// The spans may overlap, and be in any order.
pub fn Minutes.of(spans: [Span]) -> Minutes {
  claim every minute: Int { result.has(minute) == covers(spans, minute) }

  sorted = spans.sorted_by(span => span.start)
  var runs = List<Span>()
  for at, span in sorted {
    invariant every minute: Int { covers(runs, minute) == covers(sorted[..at], minute) }

    add_run(edit runs, span)
  }

  Minutes { runs }
}

// Adds a span that starts no earlier than any of the runs, and joins it to the last if they meet.
fn add_run(edit runs: List<Span>, span: Span) {
  proved require are_apart(runs), every run in runs { run.start <= span.start }
  claim are_apart(runs), every run in runs { run.start <= span.start }
  claim every minute: Int {
    covers(runs, minute) == (covers(old runs, minute) or span.start <= minute < span.end)
  }

  if runs.last() is some(last) and span.start <= last.end {
    runs[runs.size - 1] = Span { start: last.start, end: max(last.end, span.end) }
  } else {
    runs.push(span)
  }
}

pub fn Minutes.union(self, other: Minutes) -> Minutes {
  claim every minute: Int { result.has(minute) == (@has(minute) or other.has(minute)) }

  Minutes.of(@runs + other.runs)
}

pub fn Minutes.intersection(self, other: Minutes) -> Minutes {
  claim every minute: Int { result.has(minute) == (@has(minute) and other.has(minute)) }

  var shared = List<Span>(), mine = 0, theirs = 0
  while mine < @runs.size and theirs < other.runs.size {
    invariant every minute: Int {
      (@has(minute) and other.has(minute))
        == (covers(shared, minute)
          or (covers(@runs[mine..], minute) and covers(other.runs[theirs..], minute)))
    }

    a = @runs[mine]
    b = other.runs[theirs]
    start = max(a.start, b.start)
    end = min(a.end, b.end)
    if start < end { shared.push(Span { start, end }) }
    if a.end <= b.end { mine += 1 } else { theirs += 1 }
  }

  Minutes.of(shared)
}

pub spec fn share_a_minute(a: Minutes, b: Minutes) -> Bool {
  any minute: Int { a.has(minute) and b.has(minute) }
}

pub fn Minutes.overlaps(self, other: Minutes) -> Bool {
  claim result == share_a_minute(self, other)

  shared = @intersection(other)
  prove if shared.runs.size > 0 { shared.has(shared.runs[0].start) }
  not shared.runs.is_empty()
}

pub fn Minutes.inside(self, span: Span) -> Minutes {
  claim every minute: Int { result.has(minute) == (@has(minute) and span.has(minute)) }

  // Binary searches skip the other runs, since this is called for every day of a long history.
  nearby = Minutes { runs: @runs[@runs_ended_by(span.start)..@runs_begun_before(span.end)] }
  nearby.intersection(Minutes { runs: [span] })
}

pub fn Minutes.without(self, other: Minutes) -> Minutes {
  claim every minute: Int {
    result.has(minute) == (@has(minute) and not other.has(minute))
  }

  @intersection(other.complement())
}

fn Minutes.complement(self) -> Minutes {
  claim every minute in first_minute..last_minute { result.has(minute) == not @has(minute) }

  var gaps = List<Span>(), start: Minute = first_minute
  for at, run in @runs {
    invariant start == if at == 0 { first_minute } else { @runs[at - 1].end }
    invariant every minute: Int {
      covers(gaps, minute) == (first_minute <= minute < start and not @has(minute))
    }

    if start < run.start { gaps.push(Span { start, end: run.start }) }
    start = run.end
  }

  if start < last_minute { gaps.push(Span { start, end: last_minute }) }
  Minutes.of(gaps)
}

// Returns the set's first `most` minutes, or all of them if it has fewer.
pub fn Minutes.earliest(self, most: Int) -> Minutes {
  require most >= 0
  claim result.count() <= most
  claim every minute: Int {
    if result.has(minute) { @has(minute) }
  }

  claim every minute: Int {
    if @has(minute) and not result.has(minute) {
      result.count() == most and every run in result.runs { run.end <= minute }
    }
  }

  var runs = List<Span>(), left = most
  for at, run in @runs {
    invariant runs == @runs[..at], 0 <= left, left == most - runs.sum(it => it.end - it.start)

    if run.size() > left {
      if left > 0 { runs.push(Span { start: run.start, end: run.start + left }) }
      break
    }

    runs.push(run)
    left -= run.size()
  }

  proof sizes_add_up(runs, last_minute)
  Minutes { runs }
}

// Returns the earliest minute of the set that isn't before `from`.
pub fn Minutes.first_from(self, from: Minute) -> Minute? {
  claim if result is some(first) { first >= from and @has(first) }
  claim every minute: Int {
    if minute >= from and @has(minute) { result is some(first) and first <= minute }
  }

  run = try @runs.get(@runs_ended_by(from))
  max(run.start, from)
}

pub fn Minutes.run_at(self, minute: Minute) -> Span? {
  claim (result is not none) == @has(minute)
  claim if result is some(run) {
    run.has(minute) and not @has(run.end) and every inner in run.start..run.end { @has(inner) }
  }

  run = try @runs.get(@runs_ended_by(minute))
  if run.has(minute) { run } else { none }
}

fn Minutes.runs_ended_by(self, minute: Minute) -> Int {
  claim 0 <= result <= @runs.size
  claim every i, run in @runs { (run.end <= minute) == (i < result) }

  @runs.partition_point(run => run.end <= minute)
}

fn Minutes.runs_begun_before(self, minute: Minute) -> Int {
  claim 0 <= result <= @runs.size
  claim every i, run in @runs { (run.start < minute) == (i < result) }

  @runs.partition_point(run => run.start < minute)
}

pub fn Minutes.count(self) -> Size {
  claim result == covered_before(@runs, last_minute)

  proof sizes_add_up(@runs, last_minute)
  @runs.sum(run => run.end - run.start)
}

// Counts the minutes before `end` that the spans cover, one minute at a time.
pub spec fn covered_before(spans: [Span], end: Int) -> Int {
  decreases end - first_minute
  claim 0 <= result <= max(end - first_minute, 0)

  if end <= first_minute { return 0 }
  covered_before(spans, end - 1) + Int(covers(spans, end - 1))
}

proof fn sizes_add_up(runs: [Span], end: Int) {
  decreases (runs.size, end - first_minute)
  require are_apart(runs), first_minute <= end <= last_minute, every run in runs { run.end <= end }
  claim covered_before(runs, end) == runs.sum(run => run.end - run.start)

  if runs.size > 0 {
    sizes_add_up(runs[..runs.size - 1], end)
    last_run_adds_its_minutes(runs, end)
  }
}

proof fn last_run_adds_its_minutes(runs: [Span], end: Int) {
  decreases end - first_minute
  require are_apart(runs), runs.size > 0

  spec last = runs[runs.size - 1]
  claim covered_before(runs, end)
    == covered_before(runs[..runs.size - 1], end) + max(min(end, last.end) - last.start, 0)

  if end > first_minute { last_run_adds_its_minutes(runs, end - 1) }
}

pub proof fn subset_is_no_larger(part: Minutes, whole: Minutes) {
  require every minute: Int {
    if part.has(minute) { whole.has(minute) }
  }

  claim part.count() <= whole.count()
}

// Three sets that share no minute fit in any set that holds them all.
pub proof fn parts_are_no_larger(a: Minutes, b: Minutes, c: Minutes, whole: Minutes) {
  require every minute: Int {
    Int(a.has(minute)) + Int(b.has(minute)) + Int(c.has(minute)) <= Int(whole.has(minute))
  }

  claim a.count() + b.count() + c.count() <= whole.count()
}

pub proof fn cover_is_no_smaller(a: Minutes, b: Minutes, c: Minutes, whole: Minutes) {
  require every minute: Int {
    if whole.has(minute) { a.has(minute) or b.has(minute) or c.has(minute) }
  }

  claim a.count() + b.count() + c.count() >= whole.count()
}

// A set within a span can be counted by looking at just that span's minutes.
pub proof fn count_is_within(set: Minutes, span: Span) {
  require every minute: Int {
    if set.has(minute) { span.has(minute) }
  }

  claim set.count() == range_list(span.start, span.end).count(minute => set.has(minute))

  covered_up_to(set, span, last_minute)
}

proof fn covered_up_to(set: Minutes, span: Span, end: Int) {
  decreases end - first_minute
  require every minute: Int {
    if set.has(minute) { span.has(minute) }
  }

  claim covered_before(set.runs, end)
    == range_list(span.start, min(end, span.end)).count(minute => set.has(minute))

  if end > first_minute { covered_up_to(set, span, end - 1) }
}

// Three sets still fit in a whole that lacks some of their minutes, if it has as many others.
pub proof fn traded_parts_are_no_larger(
  a: Minutes,
  b: Minutes,
  c: Minutes,
  gained: Minutes,
  given_up: Minutes,
  whole: Minutes,
) {
  require every minute: Int {
    Int(a.has(minute)) + Int(b.has(minute)) + Int(c.has(minute)) + Int(gained.has(minute))
      <= Int(whole.has(minute)) + Int(given_up.has(minute))
  }

  claim a.count() + b.count() + c.count() + gained.count() <= whole.count() + given_up.count()
}
