// Decides which of a rider's minutes qualify.
import ./minutes { Minutes, Span, covers }

// The longest signal loss that's forgiven, in minutes.
pub type GapLimit = Int where it >= 0

// The most minutes of brief signal loss that are forgiven on one working day.
pub type Allowance = Int where it >= 0

// What's known about one rider's time.
pub data Activity {
  booked: Minutes,
  connected: Minutes,
  delivering: Minutes,
  on_break: Minutes,
  suspended: Minutes,
}

// Whether the rider is accounted for in this minute. A delivery or a suspension stands in for a
// signal, so a rider who reconnects just after one has only been gone since it ended.
pub spec fn Activity.is_present(self, minute: Int) -> Bool {
  @connected.has(minute) or @delivering.has(minute) or @suspended.has(minute)
}

// Whether this minute adds to a signal loss. A break doesn't, though it's no signal either.
pub spec fn Activity.is_offline(self, minute: Int) -> Bool {
  not @is_present(minute) and not @on_break.has(minute)
}

pub spec fn Activity.offline_between(self, before: Int, after: Int) -> Int {
  range_list(before + 1, after).count(minute => @is_offline(minute))
}

// Whether the rider is present on both sides of this minute, with at most `limit` minutes offline
// between.
pub spec fn Activity.is_in_brief_loss(self, minute: Int, limit: Int) -> Bool {
  any before: Int {
    any after: Int {
      @is_present(before)
        and @is_present(after)
        and before < minute < after
        and @offline_between(before, after) <= limit
    }
  }
}

// The rule for a minute that needs no forgiving.
pub spec fn Activity.qualifies_outright(self, minute: Int) -> Bool {
  if @delivering.has(minute) { return true }
  if not @booked.has(minute) { return false }
  @suspended.has(minute) or (@connected.has(minute) and not @on_break.has(minute))
}

// The rule for a minute that qualifies only if the day's allowance goes to it.
pub spec fn Activity.is_forgivable(self, minute: Int, limit: Int) -> Bool {
  @booked.has(minute) and @is_offline(minute) and @is_in_brief_loss(minute, limit)
}

// Whether the allowance goes to one minute before another. Peak minutes come first, and then the
// earlier ones.
pub spec fn has_priority(minute: Int, other: Int, peaks: Minutes) -> Bool {
  if peaks.has(minute) == peaks.has(other) { minute < other } else { peaks.has(minute) }
}

// A rider's minutes by how they can qualify. They're found once for all of the days, since a signal
// loss may run from one into the next.
pub type Availability {
  pub readonly activity: Activity,
  pub readonly gap_limit: GapLimit,
  pub readonly outright: Minutes,
  pub readonly forgivable: Minutes,
}
  claim every minute: Int {
    @outright.has(minute) == @activity.qualifies_outright(minute)
      and @forgivable.has(minute) == @activity.is_forgivable(minute, @gap_limit)
  }

pub fn Availability.of(take activity: Activity, gap_limit: GapLimit) -> Availability {
  outright = activity.outright()
  forgivable = activity.forgivable(gap_limit)
  Availability { activity, gap_limit, outright, forgivable }
}

pub fn Activity.outright(self) -> Minutes {
  claim every minute: Int { result.has(minute) == @qualifies_outright(minute) }

  @booked.intersection(@connected.without(@on_break).union(@suspended)).union(@delivering)
}

pub fn Activity.forgivable(self, limit: GapLimit) -> Minutes {
  claim every minute: Int { result.has(minute) == @is_forgivable(minute, limit) }

  @brief_gaps(limit).without(@on_break).intersection(@booked)
}

fn Activity.brief_gaps(self, limit: GapLimit) -> Minutes {
  claim every minute: Int {
    result.has(minute) == (not @is_present(minute) and @is_in_brief_loss(minute, limit))
  }

  runs = @connected.union(@delivering).union(@suspended).runs
  prove every minute: Int { @is_present(minute) == covers(runs, minute) }
  var gaps = List<Span>()
  for next in 1..runs.size {
    invariant every minute: Int {
      covers(gaps, minute)
        == (runs.size > 0
          and minute < runs[next - 1].end
          and not @is_present(minute)
          and @is_in_brief_loss(minute, limit))
    }

    gap = Span { start: runs[next - 1].end, end: runs[next].start }
    if @is_brief(gap, limit) { gaps.push(gap) }
  }

  Minutes.of(gaps)
}

// Whether a gap from one presence to the next has at most `limit` minutes outside a break.
fn Activity.is_brief(self, gap: Span, limit: GapLimit) -> Bool {
  proved require @is_present(gap.start - 1), @is_present(gap.end)
  proved require every minute in gap.start..gap.end { not @is_present(minute) }
  claim every minute in gap.start..gap.end { @is_in_brief_loss(minute, limit) == result }

  // Most gaps are short, and a poor signal has many, so don't look up their breaks.
  if gap.size() <= limit { return true }

  on_break = @on_break.inside(gap)
  proof minutes.count_is_within(on_break, gap)
  prove @offline_between(gap.start - 1, gap.end) == gap.size() - on_break.count()
  prove every before: Int {
    every after: Int {
      if before < gap.start and gap.end <= after {
        @offline_between(before, after) >= @offline_between(gap.start - 1, gap.end)
      }
    }
  }

  gap.size() - on_break.count() <= limit
}

// Returns those of one day's forgivable minutes that its allowance goes to. A suspension can make a
// long loss brief, so if the peak didn't come first, rain could take the allowance away from it.
pub fn forgive(forgivable: Minutes, peaks: Minutes, allowance: Allowance) -> Minutes {
  claim result.count() <= allowance
  claim every minute: Int {
    if result.has(minute) { forgivable.has(minute) }
  }

  claim every minute: Int {
    if forgivable.has(minute) and not result.has(minute) {
      is_spent_before(minute, result, peaks, allowance)
    }
  }

  at_peak = forgivable.intersection(peaks).earliest(allowance)
  off_peak = forgivable.without(peaks).earliest(allowance - at_peak.count())
  forgiven = at_peak.union(off_peak)

  // The two share no minute, so their counts add up.
  prove forgiven.count() == at_peak.count() + off_peak.count()
  forgiven
}

// Whether the whole allowance went to minutes that have priority over this one.
pub spec fn is_spent_before(
  minute: Int,
  forgiven: Minutes,
  peaks: Minutes,
  allowance: Int,
) -> Bool {
  forgiven.count() == allowance and every other: Int {
    if forgiven.has(other) { has_priority(other, minute, peaks) }
  }
}

// Whether this has the same booking as `other`, and is nowhere worse for the rider.
pub spec fn Activity.is_no_worse_than(self, other: Activity) -> Bool {
  every minute: Int {
    @booked.has(minute) == other.booked.has(minute)
      and (@qualifies_outright(minute) or not other.qualifies_outright(minute))
      and (@is_present(minute) or not other.is_present(minute))
      and (other.is_offline(minute) or not @is_offline(minute))
      and (@suspended.has(minute) or other.on_break.has(minute) or not @on_break.has(minute))
  }
}

// A loss can only get shorter, so a minute that could be forgiven still can, or doesn't need to be.
pub proof fn forgivable_stays_so(worse: Activity, better: Activity, minute: Int, limit: Int) {
  require better.is_no_worse_than(worse), worse.is_forgivable(minute, limit)
  claim better.qualifies_outright(minute) or better.is_forgivable(minute, limit)
}
