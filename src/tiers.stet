// Chooses the guarantee that a day earned, and works out its top-up.
import json { Json }

pub type Rupees = Decimal(2)
pub type Amount = Rupees where it >= 0
pub type Threshold = Int where it >= 0
pub type Percent = Int where 0 <= it <= 100

// A guarantee, and what a day needs in order to earn it. All four conditions have to be met.
pub data Tier is Json {
  name: Text,
  guarantee: Amount,
  min_minutes: Threshold,
  min_peak_minutes: Threshold = 0,
  // Qualifying minutes, as a share of the minutes that were booked.
  min_booked_percent: Percent = 0,
  // This is waived on a day with a booked minute under suspension.
  min_deliveries: Threshold = 0,
}

// A day's minutes and deliveries. `peak` counts the qualifying minutes that are in a peak period.
pub data Tally {
  booked: Size,
  qualifying: Size,
  peak: Size,
  deliveries: Size = 0,
  // Whether work was suspended in any of the booked minutes.
  was_suspended: Bool = false,
}

// The rule for earning a tier.
pub spec fn earns(tier: Tier, tally: Tally) -> Bool {
  has_minutes_for(tier, tally.booked, tally.qualifying, tally.peak)
    and has_deliveries_for(tier, tally.deliveries, tally.was_suspended)
}

// A day with nothing booked was promised nothing.
pub spec fn has_minutes_for(tier: Tier, booked: Int, qualifying: Int, peak: Int) -> Bool {
  booked > 0
    and qualifying >= tier.min_minutes
    and peak >= tier.min_peak_minutes
    and qualifying * 100 >= tier.min_booked_percent * booked
}

// A suspension mustn't cost a guarantee, and even a short one may have stopped any number of
// deliveries, since orders can be batched. So it waives them all.
pub spec fn has_deliveries_for(tier: Tier, deliveries: Int, was_suspended: Bool) -> Bool {
  was_suspended or deliveries >= tier.min_deliveries
}

// How many more qualifying minutes the tier needs.
pub fn Tier.minutes_short(self, tally: Tally) -> Int {
  share = (@min_booked_percent * tally.booked).ceil_div(100)
  max(max(@min_minutes, share) - tally.qualifying, 0)
}

pub fn Tier.peak_minutes_short(self, tally: Tally) -> Int { max(@min_peak_minutes - tally.peak, 0) }

pub fn Tier.deliveries_short(self, tally: Tally) -> Int {
  if tally.was_suspended { 0 } else { max(@min_deliveries - tally.deliveries, 0) }
}

pub fn Tier.is_earned(self, tally: Tally) -> Bool {
  claim result == earns(self, tally)

  tally.booked > 0
    and @minutes_short(tally) == 0
    and @peak_minutes_short(tally) == 0
    and @deliveries_short(tally) == 0
}

// Whether `choice` is an earned tier that no earned tier beats, or is none because none was earned.
pub spec fn is_best(choice: Tier?, tiers: [Tier], tally: Tally) -> Bool {
  chosen = choice else return every tier in tiers { not earns(tier, tally) }

  tiers.has(chosen) and earns(chosen, tally) and every tier in tiers {
    if earns(tier, tally) { tier.guarantee <= chosen.guarantee }
  }
}

// The tiers may be in any order. Of two that pay the same, the one that's listed first wins.
pub fn best_earned(tiers: [Tier], tally: Tally) -> Tier? {
  claim is_best(result, tiers, tally)

  tiers.filter(tier => tier.is_earned(tally)).max_by(tier => tier.guarantee)
}

// With the same booking, a day that's no worse on any condition gets no smaller a guarantee.
pub proof fn better_day_earns_no_less(
  tiers: [Tier],
  worse: Tally,
  better: Tally,
  was: Tier?,
  now: Tier?,
) {
  require is_best(was, tiers, worse), is_best(now, tiers, better), better.booked == worse.booked
  require better.qualifying >= worse.qualifying, better.peak >= worse.peak
  require better.was_suspended or not worse.was_suspended
  require every tier in tiers {
    tier.min_deliveries == 0 or better.was_suspended or better.deliveries >= worse.deliveries
  }

  claim (now?.guarantee else 0) >= (was?.guarantee else 0)
}

// Returns the tiers with a larger guarantee than this, smallest first.
pub fn tiers_above(guarantee: Amount, tiers: [Tier]) -> List<Tier> {
  claim every tier: Tier {
    result.has(tier) == (tiers.has(tier) and tier.guarantee > guarantee)
  }

  tiers.filter(tier => tier.guarantee > guarantee).sorted_by(tier => tier.guarantee)
}

pub fn top_up(guarantee: Amount, earnings: Amount) -> Amount {
  claim if earnings < guarantee { earnings + result == guarantee } else { result == 0 }

  if earnings < guarantee { guarantee - earnings } else { 0 }
}
