// Compares `settle` with a slow model that walks through the minutes one at a time. Some worlds are
// the hour around one midnight, and others last for days.
import random
import ./guarantees { Delivery, Rider, Scheme, Statement, settle }
import ./minutes { Minutes, Span }
import ./samples { span }
import ./tiers { Amount, Tier }

pub type Few = Int where 0 <= it <= 20
pub type Percent = Int where 0 <= it <= 100
pub type Kind = slot | connection | delivery(pay: Few) | rest | peak | suspension
pub data Record { kind: Kind, start: Int, length: Int }
pub data Terms { guarantee: Few, minutes: Int, peak: Int, percent: Percent, deliveries: Int = 0 }

pub data World {
  records: List<Record>,
  terms: List<Terms>,
  gap: Int,
  allowance: Int,
  day_start: Int,
}

// What the model and the library are compared on.
pub data Outcome {
  day: Int,
  booked: Int,
  qualifying: List<Int>,
  peak: Int,
  tier: Text?,
  guarantee: Amount,
  earnings: Amount,
  top_up: Amount,
  deliveries_waived: Int,
  costs: List<Cost>,
}

// Why a higher tier wasn't earned.
pub data Cost {
  tier: Text,
  guarantee: Amount,
  minutes_short: Int?,
  peak_minutes_short: Int?,
  deliveries_short: Int,
  // The minutes that cost it, with whether they were in a break and a peak.
  minutes: List<(Int, Bool, Bool)>,
}

fn Record.has(self, minute: Int) -> Bool { @start <= minute < @start + @length }

fn World.has(self, kind: Kind, minute: Int) -> Bool {
  @records.any(record => record.kind == kind and record.has(minute))
}

fn World.is_delivering(self, minute: Int) -> Bool {
  @records.any(record => record.kind is :delivery(_) and record.has(minute))
}

fn World.is_work(self, minute: Int) -> Bool { @has(:slot, minute) or @is_delivering(minute) }

fn World.is_seen(self, minute: Int) -> Bool {
  @has(:connection, minute) or @has(:suspension, minute) or @is_delivering(minute)
}

// Walks each way to the nearest signal, and counts the minutes on the way that aren't in a break.
fn World.is_in_brief_loss(self, minute: Int) -> Bool {
  var before = minute - 1, after = minute, lost = 0
  while lost <= @gap and not @is_seen(after) {
    lost += Int(not @has(:rest, after))
    after += 1
  }

  while lost <= @gap and not @is_seen(before) {
    lost += Int(not @has(:rest, before))
    before -= 1
  }

  lost <= @gap
}

fn World.qualifies_unforgiven(self, minute: Int) -> Bool {
  @is_delivering(minute)
    or (@has(:slot, minute)
      and (@has(:suspension, minute) or (@has(:connection, minute) and not @has(:rest, minute))))
}

// A day's allowance goes to its peak minutes, earliest first, and then to the others.
fn World.qualifying(self, work: [Int]) -> List<Int> {
  lost =
    work.filter(m => not @qualifies_unforgiven(m) and not @has(:rest, m) and @is_in_brief_loss(m))
  in_turn = lost.filter(m => @has(:peak, m)) + lost.filter(m => not @has(:peak, m))
  work.filter(m => @qualifies_unforgiven(m) or in_turn.first_items(@allowance).has(m))
}

fn World.day_by_clock(self, minute: Int) -> Int { (minute - @day_start).floor_div(24 * 60) }

fn World.is_still_open(self, day: Int, minute: Int) -> Bool {
  @day_by_clock(minute) == day
    or @records.any(it => it.kind == :slot and it.has(minute) and @day_by_clock(it.start) <= day)
    or (@is_work(minute - 1) and @is_delivering(minute) and not @has(:slot, minute))
}

// The minutes of slots and deliveries, by the number of the day that they belong to.
fn World.work_by_day(self) -> Map<Int, List<Int>> {
  first = @records.map(record => record.start).min() else 0
  end = @records.map(record => record.start + record.length).max() else 0
  var work = Map<Int, List<Int>>(), day = @day_by_clock(first)
  for minute in first..end {
    if not @is_still_open(day, minute) { day = @day_by_clock(minute) }
    if @is_work(minute) { work.get_or_insert(day, []).push(minute) }
  }

  work
}

fn Terms.has_enough_minutes(self, booked: Int, total: Int) -> Bool {
  total >= @minutes and total * 100 >= booked * @percent
}

fn Terms.are_met(self, booked: Int, total: Int, peak: Int) -> Bool {
  booked > 0 and @has_enough_minutes(booked, total) and peak >= @peak
}

fn World.deliveries_paid(self, work: [Int]) -> Int {
  @records.count(record => record.kind is :delivery(_) and work.has(record.start))
}

// Whether the day meets the condition on deliveries, if it's given `more` of them.
fn World.has_enough_deliveries(self, terms: Terms, work: [Int], more: Int = 0) -> Bool {
  @deliveries_paid(work) + more >= terms.deliveries
    or work.any(m => @has(:slot, m) and @has(:suspension, m))
}

fn fewest(is_enough: fn(Int) -> Bool) -> Int {
  var count = 0
  while not is_enough(count) { count += 1 }
  count
}

// A missed minute cost the tier if, with some of the other missed minutes made up, it alone would
// have decided whether the tier was earned. Minutes of one kind, peak or not, are alike. So one of
// them decides if the tier is earned with all of them, and isn't with none.
fn World.decisive_minutes(self, terms: Terms, work: [Int]) -> List<(Int, Bool, Bool)> {
  if not @has_enough_deliveries(terms, work) { return [] }

  qualifying = Set.of(@qualifying(work))
  missed = work.filter(m => not qualifying.has(m)).map(m => (m, @has(:rest, m), @has(:peak, m)))
  at_peak = missed.count(it => it.2)
  off_peak = missed.size - at_peak
  booked = work.count(m => @has(:slot, m))
  total = work.size - missed.size
  peak = work.count(m => @has(:peak, m)) - at_peak

  var peak_decides = false, off_peak_decides = false
  for more in 0..=off_peak {
    if terms.are_met(booked, total + more + at_peak, peak + at_peak)
        and not terms.are_met(booked, total + more, peak) {
      peak_decides = true
    }
  }

  for more in 0..=at_peak {
    if terms.are_met(booked, total + more + off_peak, peak + more)
        and not terms.are_met(booked, total + more, peak + more) {
      off_peak_decides = true
    }
  }

  missed.filter(((_, _, is_peak)) => if is_peak { peak_decides } else { off_peak_decides })
}

fn World.expected(self, day: Int, work: [Int]) -> Outcome {
  booked = work.count(m => @has(:slot, m))
  qualifying = @qualifying(work)
  peak = qualifying.count(m => @has(:peak, m))
  var tier: Text? = none, guarantee = 0, earnings = 0, deliveries_waived = 0
  for index, terms in @terms {
    if terms.are_met(booked, qualifying.size, peak)
        and @has_enough_deliveries(terms, work)
        and (tier is none or terms.guarantee > guarantee) {
      tier = "{index}"
      guarantee = terms.guarantee
      deliveries_waived = fewest(more => @deliveries_paid(work) + more >= terms.deliveries)
    }
  }

  for record in @records {
    if record.kind is :delivery(pay) and work.has(record.start) { earnings += pay }
  }

  var costs = List<Cost>()
  for amount in guarantee + 1..=20 {
    for index, terms in @terms {
      if terms.guarantee != amount { continue }
      minutes_short = fewest(more => terms.has_enough_minutes(booked, qualifying.size + more))
      peak_minutes_short = fewest(more => peak + more >= terms.peak)
      would_do = terms.are_met(booked, qualifying.size + minutes_short, peak + peak_minutes_short)
      costs.push(Cost {
        tier: "{index}",
        guarantee: Amount(amount),
        minutes_short: if would_do { minutes_short } else { none },
        peak_minutes_short: if would_do { peak_minutes_short } else { none },
        deliveries_short: fewest(more => @has_enough_deliveries(terms, work, more)),
        minutes: @decisive_minutes(terms, work),
      })
    }
  }

  top_up = Amount(max(guarantee - earnings, 0))
  Outcome {
    day,
    booked,
    qualifying,
    peak,
    tier,
    guarantee: Amount(guarantee),
    earnings: Amount(earnings),
    top_up,
    deliveries_waived,
    costs,
  }
}

pub fn World.outcomes(self) -> List<Outcome> {
  @work_by_day().map((day, work) => @expected(day, work))
}

fn World.spans(self, kind: Kind) -> List<Span> {
  @records.filter(it => it.kind == kind).map(it => span(it.start, it.start + it.length))
}

fn World.scheme(self) -> Scheme {
  var tiers = List<Tier>()
  for index, terms in @terms {
    tiers.push(Tier {
      name: "{index}",
      guarantee: Amount(terms.guarantee),
      min_minutes: terms.minutes,
      min_peak_minutes: terms.peak,
      min_booked_percent: terms.percent,
      min_deliveries: terms.deliveries,
    })
  }

  Scheme {
    tiers,
    peaks: Minutes.of(@spans(:peak)),
    suspensions: Minutes.of(@spans(:suspension)),
    forgiven_gap: @gap,
    forgiven_per_day: @allowance,
    day_start: @day_start,
  }
}

fn World.rider(self) -> Rider {
  var deliveries = List<Delivery>()
  for record in @records {
    :delivery(pay) = record.kind else continue
    deliveries.push(Delivery {
      span: span(record.start, record.start + record.length),
      pay: Amount(pay),
    })
  }

  Rider {
    slots: @spans(:slot),
    connections: @spans(:connection),
    deliveries,
    breaks: @spans(:rest),
  }
}

fn World.settled(self) -> List<Statement> { settle(@scheme(), @rider()) }

fn minutes_in(run: Span) -> List<Int> { List.filled_by(run.size(), i => run.start + i) }

fn outcome_of(statement: Statement) -> Outcome {
  Outcome {
    day: statement.day.date.day_number(),
    booked: statement.booked.count(),
    qualifying: statement.qualifying.runs.flat_map(minutes_in),
    peak: statement.qualifying_peak.count(),
    tier: statement.tier?.name,
    guarantee: statement.guarantee(),
    earnings: statement.earnings,
    top_up: statement.top_up,
    deliveries_waived: statement.deliveries_waived(),
    costs: statement.higher_tiers.map(shortfall => Cost {
      tier: shortfall.tier.name,
      guarantee: shortfall.tier.guarantee,
      minutes_short: shortfall.needed?.minutes,
      peak_minutes_short: shortfall.needed?.peak_minutes,
      deliveries_short: shortfall.deliveries_short,
      minutes: shortfall.absences.flat_map(
        it => minutes_in(it.span).map(m => (m, it.reason == :on_break, it.is_peak))
      ),
    }),
  }
}

fn expect_agreement(world: World) { expect world.settled().map(outcome_of) == world.outcomes() }

// These are short and close together, so that records often overlap each other and the change of
// day.
type Start = Int where -20 <= it <= 20
type Length = Int where 1 <= it <= 15

test "settling agrees with the model" (
  records: List<(Kind, Start, Length)>,
  terms: List<(Few, Few, Few, Percent)>,
  gap: Few,
  allowance: Few,
  day_start: Few,
) {
  expect_agreement(World {
    records: records.map(((kind, start, length)) => Record { kind, start, length }),
    terms: terms.map(((guarantee, minutes, peak, percent)) => Terms {
      guarantee,
      minutes,
      peak,
      percent,
    }),
    gap,
    allowance,
    day_start,
  })
}

fn draw_kind(edit rng: random.Rng) -> Kind {
  kinds: List<Kind> = [
    :slot,
    :slot,
    :connection,
    :connection,
    :delivery(rng.below(6)),
    :rest,
    :peak,
    :suspension,
  ]
  kinds[rng.below(kinds.size)]
}

// Generated worlds are often nearly empty, so this always has a dozen records and three tiers.
pub fn draw_busy_hour(edit rng: random.Rng) -> World {
  records = List.filled_by(12, _ => Record {
    kind: draw_kind(edit rng),
    start: rng.below(41) - 20,
    length: 1 + rng.below(15),
  })

  terms = List.filled_by(3, _ => Terms {
    guarantee: rng.below(21),
    minutes: rng.below(21),
    peak: rng.below(6),
    percent: rng.below(101),
  })

  World { records, terms, gap: rng.below(6), allowance: rng.below(8), day_start: rng.below(6) }
}

// Records start in four days, and one in four may last for two. They start and end within a minute
// of marks that are four hours apart, so they still often meet each other and the change of day.
pub fn draw_long_weekend(edit rng: random.Rng) -> World {
  day_start = [0, 1439, rng.below(1440), rng.below(1440)][rng.below(4)]
  first_mark = (rng.below(40_000) - 20_000) * 1440 + day_start
  records = List.filled_by(16, _ => {
    mark = first_mark + 240 * rng.below(24)
    marks = 1 + rng.below(if rng.below(4) == 0 { 12 } else { 2 })
    start = mark + rng.below(3) - 1
    end = mark + 240 * marks + rng.below(3) - 1
    Record { kind: draw_kind(edit rng), start, length: end - start }
  })

  terms = List.filled_by(3, _ => Terms {
    guarantee: rng.below(21),
    minutes: 240 * rng.below(4),
    peak: 240 * rng.below(3) / 2,
    percent: rng.below(101),
  })

  World { records, terms, gap: rng.below(4), allowance: rng.below(4), day_start }
}

// A long slot on each side of the change of day, in which the signal comes and goes. The other
// records are short, so that they fall in and beside the losses.
pub fn draw_poor_signal(edit rng: random.Rng) -> World {
  var records: List<Record> = [
    Record { kind: :slot, start: -40, length: 35 + rng.below(10) },
    Record { kind: :slot, start: rng.below(5), length: 40 },
  ]
  var start = -45
  while start < 45 {
    length = 1 + rng.below(4)
    records.push(Record { kind: :connection, start, length })
    start += length + 1 + rng.below(9)
  }

  kinds: List<Kind> = [:peak, :peak, :peak, :rest, :rest, :rest, :suspension, :delivery(3)]
  for kind in kinds {
    records.push(Record { kind, start: rng.below(90) - 45, length: 1 + rng.below(12) })
  }

  terms = List.filled_by(3, _ => Terms {
    guarantee: rng.below(21),
    minutes: rng.below(41),
    peak: rng.below(12),
    percent: rng.below(101),
  })

  World { records, terms, gap: rng.below(7), allowance: rng.below(16), day_start: 0 }
}

test "settling agrees with the model when the signal is poor" {
  var rng = random.new(5)
  worlds = List.filled_by(500, _ => draw_poor_signal(edit rng))
  for world in worlds { expect_agreement(world) }

  // The allowance has to run out in many of them, and last in many others.
  capped = worlds.count(world => world.outcomes() != World { ..world, allowance: 99 }.outcomes())
  expect 100 <= capped <= 400
}

test "settling agrees with the model in busy worlds" {
  var rng = random.new(1)
  for _ in 0..1000 { expect_agreement(draw_busy_hour(edit rng)) }
}

test "settling agrees with the model over several days" {
  var rng = random.new(2)
  worlds = List.filled_by(200, _ => draw_long_weekend(edit rng))
  for world in worlds { expect_agreement(world) }

  // The draws have to keep reaching the cases that this test is for.
  expect worlds.count(world => world.settled().size >= 3) >= 50
  expect worlds.count(world => world.day_start >= 12 * 60) >= 50
  records = worlds.flat_map(world => world.records.filter(it => it.length > 24 * 60))
  expect records.count(it => it.kind == :slot) >= 20
  expect records.count(it => it.kind is :delivery(_)) >= 20
}

// The same records, with tiers that each ask for up to three deliveries.
pub fn draw_min_deliveries(world: World, edit rng: random.Rng) -> World {
  World { ..world, terms: world.terms.map(terms => Terms { ..terms, deliveries: rng.below(4) }) }
}

test "settling agrees with the model when tiers ask for deliveries" {
  var rng = random.new(8)
  drawn = List.filled_by(1000, _ => draw_busy_hour(edit rng))
    + List.filled_by(200, _ => draw_poor_signal(edit rng))
    + List.filled_by(50, _ => draw_long_weekend(edit rng))
  worlds = drawn.map(world => draw_min_deliveries(world, edit rng))
  for world in worlds { expect_agreement(world) }

  // Many days have to make a tier's deliveries, have them waived, or lack them.
  days = worlds.flat_map(world => world.settled())
  expect days.count(day => 0 < (day.tier?.min_deliveries else 0) <= day.deliveries) >= 100
  expect days.count(day => (day.tier?.min_deliveries else 0) > day.deliveries) >= 100
  expect days.count(day => day.higher_tiers.any(it => it.was_in_reach and it.deliveries_short > 0))
    >= 100
}

// Settles each day again for each higher tier, with the rider online and off their break through
// the minutes that were listed. Returns how many tiers had minutes listed.
fn expect_making_up_to_earn(scheme: Scheme, rider: Rider) -> Int {
  var tried = 0
  for index, statement in settle(scheme, rider) {
    for shortfall in statement.higher_tiers {
      listed = shortfall.absences.map(absence => absence.span)
      made_up = if listed.is_empty() { rider.slots } else { listed }
      retry = Rider {
        ..rider,
        connections: rider.connections + made_up,
        breaks: Minutes.of(rider.breaks).without(Minutes.of(made_up)).runs,
      }

      // With only this tier on offer, a better one can't hide whether it was earned.
      again = settle(Scheme { ..scheme, tiers: [shortfall.tier] }, retry)[index]
      expect (again.tier is not none) == not listed.is_empty()
      tried += Int(not listed.is_empty())
    }
  }

  tried
}

test "the listed minutes earn the tier, and if none are listed the whole booking doesn't" {
  var rng = random.new(3), tried = 0
  for _ in 0..500 {
    for world in [
      draw_busy_hour(edit rng),
      draw_long_weekend(edit rng),
      draw_poor_signal(edit rng),
    ] {
      tried += expect_making_up_to_earn(world.scheme(), world.rider())
      _ = expect_making_up_to_earn(draw_min_deliveries(world, edit rng).scheme(), world.rider())
    }
  }

  expect tried >= 500
}
