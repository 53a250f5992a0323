// Compares `settle` with a slow model that walks through the minutes one at a time. The world is
// the hour around one midnight, so that records often overlap each other and the change of day.
import random
import ./guarantees { Delivery, Rider, Scheme, Statement, settle }
import ./minutes { Minutes, Span }
import ./samples { span }
import ./tiers { Amount, Tier }

type Start = Int where -20 <= it <= 20
type Length = Int where 1 <= it <= 15
type Few = Int where 0 <= it <= 20
type Percent = Int where 0 <= it <= 100
type Kind = slot | connection | delivery(pay: Few) | rest | peak | suspension
data Record { kind: Kind, start: Start, length: Length }
data Terms { guarantee: Few, minutes: Few, peak: Few, percent: Percent }
data World { records: List<Record>, terms: List<Terms>, gap: Few, day_start: Few }

// What the model and the library are compared on.
data Outcome {
  day: Int,
  qualifying: List<Int>,
  tier: Text?,
  earnings: Amount,
  top_up: Amount,
  // Each higher tier's name, and the minutes that cost it, with whether they were in a break and a
  // peak.
  costs: List<(Text, List<(Int, Bool, Bool)>)>,
}

fn Record.has(self, minute: Int) -> Bool { @start <= minute < @start + @length }

fn World.has(self, kind: Kind, minute: Int) -> Bool {
  @records.any(record => record.kind == kind and record.has(minute))
}

fn World.is_delivering(self, minute: Int) -> Bool {
  @records.any(record => record.kind is :delivery(_) and record.has(minute))
}

fn World.is_seen(self, minute: Int) -> Bool {
  @has(:connection, minute) or @has(:suspension, minute) or @is_delivering(minute)
}

fn World.is_in_brief_loss(self, minute: Int) -> Bool {
  var before = minute, after = minute
  while before > -99 and not @is_seen(before) { before -= 1 }
  while after < 99 and not @is_seen(after) { after += 1 }
  after - before - 1 <= @gap
}

fn World.qualifies(self, minute: Int) -> Bool {
  is_available =
    (@has(:connection, minute) or @is_in_brief_loss(minute)) and not @has(:rest, minute)
  @is_delivering(minute) or (@has(:slot, minute) and (is_available or @has(:suspension, minute)))
}

// The minutes of slots and deliveries for day -1, which ends at `day_start`, and for day 0.
fn World.work_by_day(self) -> Map<Int, List<Int>> {
  var work = Map<Int, List<Int>>(), day = -1
  for minute in -20..40 {
    in_old_slot = @records.any(it => it.kind == :slot and it.start < @day_start and it.has(minute))
    in_overtime = @is_delivering(minute - 1) and @is_delivering(minute) and not @has(:slot, minute)
    if minute >= @day_start and not in_old_slot and not in_overtime { day = 0 }
    if @has(:slot, minute) or @is_delivering(minute) { work.get_or_insert(day, []).push(minute) }
  }

  work
}

fn Terms.are_met(self, booked: Int, total: Int, peak: Int) -> Bool {
  booked > 0 and total >= @minutes and peak >= @peak and total * 100 >= booked * @percent
}

// A missed minute cost the tier if, with some of the other missed minutes made up, it alone would
// have decided whether the tier was earned.
fn World.decisive_minutes(self, terms: Terms, work: [Int]) -> List<(Int, Bool, Bool)> {
  booked = work.count(m => @has(:slot, m))
  total = work.count(m => @qualifies(m))
  peak = work.count(m => @qualifies(m) and @has(:peak, m))
  missed = work.filter(m => not @qualifies(m)).map(m => (m, @has(:rest, m), @has(:peak, m)))
  missed_at_peak = missed.count(it => it.2)
  missed.filter(((_, _, is_peak)) => {
    for more_peak in 0..=missed_at_peak - Int(is_peak) {
      for more in 0..=missed.size - missed_at_peak - Int(not is_peak) {
        without = terms.are_met(booked, total + more + more_peak, peak + more_peak)
        with_it =
          terms.are_met(booked, total + more + more_peak + 1, peak + more_peak + Int(is_peak))
        if with_it and not without { return true }
      }
    }

    false
  })
}

fn World.expected(self, day: Int, work: [Int]) -> Outcome {
  booked = work.count(m => @has(:slot, m))
  qualifying = work.filter(m => @qualifies(m))
  peak = qualifying.count(m => @has(:peak, m))
  var tier: Text? = none, guarantee = 0, earnings = 0
  for index, terms in @terms {
    if terms.are_met(booked, qualifying.size, peak)
        and (tier is none or terms.guarantee > guarantee) {
      tier = "{index}"
      guarantee = terms.guarantee
    }
  }

  for record in @records {
    if record.kind is :delivery(pay) and work.has(record.start) { earnings += pay }
  }

  var costs = List<(Text, List<(Int, Bool, Bool)>)>()
  for amount in guarantee + 1..=20 {
    for index, terms in @terms {
      if terms.guarantee == amount { costs.push(("{index}", @decisive_minutes(terms, work))) }
    }
  }

  top_up = Amount(max(guarantee - earnings, 0))
  Outcome { day, qualifying, tier, earnings: Amount(earnings), top_up, costs }
}

fn World.spans(self, kind: Kind) -> List<Span> {
  @records.filter(it => it.kind == kind).map(it => span(it.start, it.start + it.length))
}

fn World.settled(self) -> List<Statement> {
  var tiers = List<Tier>(), deliveries = List<Delivery>()
  for index, terms in @terms {
    tiers.push(Tier {
      name: "{index}",
      guarantee: Amount(terms.guarantee),
      min_minutes: terms.minutes,
      min_peak_minutes: terms.peak,
      min_booked_percent: terms.percent,
    })
  }

  for record in @records {
    :delivery(pay) = record.kind else continue
    deliveries.push(Delivery {
      span: span(record.start, record.start + record.length),
      pay: Amount(pay),
    })
  }

  scheme = Scheme {
    tiers,
    peaks: Minutes.of(@spans(:peak)),
    suspensions: Minutes.of(@spans(:suspension)),
    forgiven_gap: @gap,
    day_start: @day_start,
  }

  settle(scheme, Rider {
    slots: @spans(:slot),
    connections: @spans(:connection),
    deliveries,
    breaks: @spans(:rest),
  })
}

fn minutes_in(run: Span) -> List<Int> { List.filled_by(run.size(), i => run.start + i) }

fn outcome_of(statement: Statement) -> Outcome {
  Outcome {
    day: statement.day.date.day_number(),
    qualifying: statement.qualifying.runs.flat_map(minutes_in),
    tier: statement.tier?.name,
    earnings: statement.earnings,
    top_up: statement.top_up,
    costs: statement.higher_tiers.map(
      shortfall => (
        shortfall.tier.name,
        shortfall.absences.flat_map(
          it => minutes_in(it.span).map(m => (m, it.reason == :on_break, it.is_peak))
        ),
      )
    ),
  }
}

fn expect_agreement(world: World) {
  expect world.settled().map(outcome_of)
    == world.work_by_day().map((day, work) => world.expected(day, work))
}

test "settling agrees with the model" (world: World) { expect_agreement(world) }

// Generated worlds are often nearly empty, so these always have a dozen records and three tiers.
test "settling agrees with the model in busy worlds" {
  var rng = random.new(1)
  for _ in 0..1000 {
    records = List.filled_by(12, _ => {
      kinds: List<Kind> = [
        :slot,
        :slot,
        :connection,
        :connection,
        :delivery(rng.below(6)),
        :rest,
        :peak,
        :suspension,
      ]
      Record {
        kind: kinds[rng.below(kinds.size)],
        start: rng.below(41) - 20,
        length: 1 + rng.below(15),
      }
    })

    terms = List.filled_by(3, _ => Terms {
      guarantee: rng.below(21),
      minutes: rng.below(21),
      peak: rng.below(6),
      percent: rng.below(101),
    })

    expect_agreement(World { records, terms, gap: rng.below(6), day_start: rng.below(6) })
  }
}
