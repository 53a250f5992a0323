// Explains why a day didn't earn a tier.
import ./minutes { Minutes, Span }
import ./tiers { Tally, Threshold, Tier, has_deliveries_for, has_minutes_for }

pub type Reason = on_break | offline

// Booked minutes in a row that didn't qualify, for one reason.
pub data Absence { span: Span, reason: Reason, is_peak: Bool }

// The booked minutes of a day that didn't qualify.
pub data Missed { peak: Minutes, off_peak: Minutes }

// How many more qualifying minutes a tier needed. A peak minute goes toward both counts.
pub data Needed { minutes: Threshold, peak_minutes: Threshold }

pub data Shortfall {
  tier: Tier,
  // This is none on a day with nothing booked, since no number of minutes earns a tier then.
  needed: Needed?,
  // How many more deliveries the tier needed.
  deliveries_short: Threshold = 0,
  // Whether the slots would have given the tier its minutes, if every booked minute had qualified.
  was_in_reach: Bool,
  // The absences that cost the tier, earliest first. There are none if it was out of reach or
  // lacked deliveries, since making them up wouldn't have earned it.
  absences: List<Absence>,
}

pub spec fn is_absent(absences: [Absence], minute: Int) -> Bool {
  any absence in absences { absence.span.has(minute) }
}

// Whether the day would have the tier's minutes, if this many of its missed ones had qualified.
pub spec fn would_reach(tier: Tier, tally: Tally, peak: Int, off_peak: Int) -> Bool {
  has_minutes_for(tier, tally.booked, tally.qualifying + peak + off_peak, tally.peak + peak)
}

// Whether those minutes would earn the tier, with the deliveries that the day had.
pub spec fn would_earn(tier: Tier, tally: Tally, peak: Int, off_peak: Int) -> Bool {
  would_reach(tier, tally, peak, off_peak)
    and has_deliveries_for(tier, tally.deliveries, tally.was_suspended)
}

// Whether the shortfall names just the missed minutes that mattered. If it leaves out the off-peak
// ones, then the peak ones are enough, and no off-peak minute could take the place of one.
pub spec fn blames_fairly(shortfall: Shortfall, tally: Tally, missed: Missed) -> Bool {
  tier = shortfall.tier
  if not would_earn(tier, tally, missed.peak.count(), missed.off_peak.count()) {
    return shortfall.absences.size == 0
  }

  is_peak_enough = would_earn(tier, tally, max(tier.min_peak_minutes - tally.peak, 0), 0)
  every minute: Int {
    is_absent(shortfall.absences, minute)
      == (missed.peak.has(minute) or (missed.off_peak.has(minute) and not is_peak_enough))
  }
}

pub spec fn judges_reach_truly(shortfall: Shortfall, tally: Tally, missed: Missed) -> Bool {
  shortfall.was_in_reach
    == would_reach(shortfall.tier, tally, missed.peak.count(), missed.off_peak.count())
}

// Whether the two counts are just what the day lacked. With that many more minutes, and that many
// more at peak, it would have the tier's minutes, and with fewer of either it wouldn't. If there
// are no counts, no number of minutes would do.
pub spec fn counts_exactly(shortfall: Shortfall, tally: Tally) -> Bool {
  tier = shortfall.tier
  every more: Size {
    every more_at_peak: Size {
      has_minutes_for(tier, tally.booked, tally.qualifying + more, tally.peak + more_at_peak)
        == (shortfall.needed is some(needed)
          and more >= needed.minutes
          and more_at_peak >= needed.peak_minutes)
    }
  }
}

// Whether that many more deliveries would meet the tier's condition, and one fewer wouldn't.
pub spec fn counts_deliveries_exactly(shortfall: Shortfall, tally: Tally) -> Bool {
  enough = tally.deliveries + shortfall.deliveries_short
  has_deliveries_for(shortfall.tier, enough, tally.was_suspended)
    and (shortfall.deliveries_short == 0
      or not has_deliveries_for(shortfall.tier, enough - 1, tally.was_suspended))
}

// Whether each of the absence's minutes has the reason that's given, and is at peak if it says so.
pub spec fn is_labeled_truly(absence: Absence, missed: Missed, on_break: Minutes) -> Bool {
  every minute in absence.span.start..absence.span.end {
    (absence.reason == :on_break) == on_break.has(minute)
      and if absence.is_peak { missed.peak.has(minute) } else { missed.off_peak.has(minute) }
  }
}

pub fn explain(tier: Tier, tally: Tally, missed: Missed, on_break: Minutes) -> Shortfall {
  claim result.tier == tier and blames_fairly(result, tally, missed)
  claim counts_exactly(result, tally), counts_deliveries_exactly(result, tally)
  claim judges_reach_truly(result, tally, missed)
  claim every absence in result.absences { is_labeled_truly(absence, missed, on_break) }

  deliveries_short = tier.deliveries_short(tally)
  if tally.booked == 0 {
    return Shortfall { tier, needed: none, deliveries_short, was_in_reach: false, absences: [] }
  }

  needed = Needed {
    minutes: tier.minutes_short(tally),
    peak_minutes: tier.peak_minutes_short(tally),
  }

  was_in_reach = needed.peak_minutes <= missed.peak.count()
    and needed.minutes <= missed.peak.count() + missed.off_peak.count()

  var absences = List<Absence>()
  if was_in_reach and deliveries_short == 0 {
    absences = absences_in(missed.peak, on_break, is_peak: true)

    // Peak minutes count toward the total too, so making them up may leave nothing else to make up.
    if needed.minutes > needed.peak_minutes {
      absences += absences_in(missed.off_peak, on_break, is_peak: false)
    }
  }

  absences.sort_by(absence => absence.span.start)
  Shortfall { tier, needed, deliveries_short, was_in_reach, absences }
}

fn absences_in(missed: Minutes, on_break: Minutes, is_peak: Bool) -> List<Absence> {
  claim every minute: Int { is_absent(result, minute) == missed.has(minute) }
  claim every absence in result {
    absence.is_peak == is_peak and every minute in absence.span.start..absence.span.end {
      missed.has(minute) and (absence.reason == :on_break) == on_break.has(minute)
    }
  }

  missed.intersection(on_break).runs.map(span => Absence { span, reason: :on_break, is_peak })
    + missed.without(on_break).runs.map(span => Absence { span, reason: :offline, is_peak })
}
