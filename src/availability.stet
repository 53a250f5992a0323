// Decides which of a rider's minutes qualify.
import ./minutes { Minutes, Span, covers }

// The longest signal loss that's forgiven, in minutes.
pub type GapLimit = Int where it >= 0

// The most minutes of brief signal loss that are forgiven on one working day.
pub type Allowance = Int where it >= 0

// What's known about one rider's time.
pub data Activity {
  booked: Minutes,
  connected: Minutes,
  delivering: Minutes,
  on_break: Minutes,
  suspended: Minutes,
}

// Whether the rider is accounted for in this minute. A delivery or a suspension stands in for a
// signal, so a rider who reconnects just after one has only been gone since it ended.
pub spec fn Activity.is_present(self, minute: Int) -> Bool {
  @connected.has(minute) or @delivering.has(minute) or @suspended.has(minute)
}

// Whether the rider is present on both sides of this minute, with at most `limit` minutes between.
pub spec fn Activity.is_forgiven(self, minute: Int, limit: Int) -> Bool {
  any before: Int {
    any after: Int {
      @is_present(before) and @is_present(after) and brackets(before, after, minute, limit)
    }
  }
}

pub spec fn brackets(before: Int, after: Int, minute: Int, limit: Int) -> Bool {
  before < minute < after and after - before - 1 <= limit
}

// The rule for one minute.
pub spec fn Activity.qualifies(self, minute: Int, limit: Int) -> Bool {
  if @delivering.has(minute) { return true }
  if not @booked.has(minute) { return false }
  if @suspended.has(minute) { return true }
  if @on_break.has(minute) { return false }
  @connected.has(minute) or @is_forgiven(minute, limit)
}

pub fn Activity.qualifying(self, limit: GapLimit) -> Minutes {
  claim every minute: Int { result.has(minute) == @qualifies(minute, limit) }

  present = @connected.union(@delivering).union(@suspended)
  available = @connected.union(short_gaps(present, limit)).without(@on_break)
  @booked.intersection(available.union(@suspended)).union(@delivering)
}

// Returns the gaps between one run and the next that last at most `limit` minutes.
fn short_gaps(present: Minutes, limit: GapLimit) -> Minutes {
  claim every minute: Int {
    result.has(minute) == is_in_short_gap(present, minute, limit)
  }

  runs = present.runs
  var gaps = List<Span>()
  for next in 1..runs.size {
    invariant every minute: Int {
      covers(gaps, minute) == any i in 1..next { is_short_gap_before(runs, i, minute, limit) }
    }

    gap = Span { start: runs[next - 1].end, end: runs[next].start }
    if gap.size() <= limit { gaps.push(gap) }
  }

  Minutes.of(gaps)
}

spec fn is_in_short_gap(present: Minutes, minute: Int, limit: Int) -> Bool {
  not present.has(minute) and any before: Int {
    any after: Int {
      present.has(before) and present.has(after) and brackets(before, after, minute, limit)
    }
  }
}

spec fn is_short_gap_before(runs: [Span], i: Int, minute: Int, limit: Int) -> Bool {
  1 <= i < runs.size and brackets(runs[i - 1].end - 1, runs[i].start, minute, limit)
}
