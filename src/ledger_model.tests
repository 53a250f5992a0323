// A slow model of the ledger, from the rules' own words. It keeps every minute, adds up differences
// and carries an overpayment, in whole rupees, and writes the text that the command should print.
import random
import time
import ./model { Terms, World, draw_busy_hour }

data Entry { rider: Text, day: Int, top_up: Int, minutes: List<Int> }
data Balance { paid: Int = 0, overpaid: Int = 0 }

pub type Book {
  entries: List<Entry> = [],
  balances: Map<Text, Balance> = Map(),
  pub readonly batches: List<Text> = [],
  // What --batches should print, and the same with --json.
  pub readonly headings: Text = "",
  pub readonly json_headings: Text = "",
}

pub fn Book.new() -> Book { Book {} }

pub fn date_of(day: Int) -> time.Date { time.Date.from_day_number(day) }

fn entries_for(riders: [(Text, World)], from: Int, to: Int) -> List<Entry> {
  riders.flat_map(((rider, world)) => {
    world.outcomes().filter(it => from <= it.day <= to and it.top_up > 0).map(it => Entry {
      rider,
      day: it.day,
      top_up: it.top_up.units / 100,
      minutes: it.qualifying,
    })
  })
}

fn top_up_in(entries: [Entry], rider: Str, day: Int) -> Int {
  entries.filter(it => it.rider == rider and it.day == day).sum(it => it.top_up)
}

// Each rider, chosen day and recorded day that would refuse the run.
pub fn Book.clashes(self, riders: [(Text, World)], from: Int, to: Int) -> List<(Text, Int, Int)> {
  entries_for(riders, from, to).flat_map(now => {
    @entries
      .filter(it => it.rider == now.rider and not (from <= it.day <= to))
      .filter(it => it.minutes.any(minute => now.minutes.has(minute)))
      .map(it => (copy now.rider, now.day, it.day))
  })
}

// Each rider and chosen day with a recorded top-up, that now has no statement or a guarantee of ₹0.
pub fn Book.losses(self, riders: [(Text, World)], from: Int, to: Int) -> List<(Text, Int)> {
  var losses = List<(Text, Int)>()
  for (rider, world) in riders {
    outcomes = world.outcomes()
    for day in from..=to {
      guarantee = outcomes.first_where(it => it.day == day)?.guarantee else 0
      if top_up_in(@entries, rider, day) > 0 and guarantee == 0 { losses.push((rider, day)) }
    }
  }

  losses
}

// Returns the batch's text.
pub fn Book.pay(edit self, riders: [(Text, World)], from: Int, to: Int) -> Text {
  settled = entries_for(riders, from, to)
  var lines = "", total = 0
  for (rider, _) in riders {
    var days = "", difference = 0
    for day in from..=to {
      now = top_up_in(settled, rider, day)
      was = top_up_in(@entries, rider, day)
      difference += now - was
      if now != was {
        days.add("  {date_of(day)}: top-up ₹{now}.00, was ₹{was}.00\n")
      }
    }

    @entries.retain(it => it.rider != rider or not (from <= it.day <= to))
    if days.is_empty() { continue }

    before = @balances.get(rider) else Balance {}
    owed = difference - before.overpaid
    (pay, overpaid) = if owed > 0 { (owed, 0) } else { (0, -owed) }
    lines.add("{rider}: pay ₹{pay}.00")
    lines.add(if overpaid == 0 { "\n" } else { ", overpaid ₹{overpaid}.00\n" })
    if before.overpaid != 0 { lines.add("  overpaid before: ₹{before.overpaid}.00\n") }
    lines.add(days)
    @balances[rider] = Balance { paid: before.paid + pay, overpaid }
    total += pay
  }

  @entries.extend(settled)
  number = @batches.size + 1
  heading = "Batch {number}, {date_of(from)} to {date_of(to)}: ₹{total}.00 to pay\n"
  @headings.add(heading)
  @json_headings.add(
    "\{\"batch\":{number},\"from\":\"{date_of(from)}\",\"to\":\"{date_of(to)}\",\"total\":{total}.00}\n"
  )
  text = heading + lines
  @batches.push(text)
  text
}

pub fn Book.totals(self) -> Text {
  @balances
    .map((rider, it) => {
      top_ups = @entries.filter(entry => entry.rider == rider).sum(entry => entry.top_up)
      "{rider}: top-ups ₹{top_ups}.00, paid ₹{it.paid}.00, overpaid ₹{it.overpaid}.00\n"
    })
    .join("")
}

// One tier is easy to earn, so that most days have a top-up.
pub fn draw_history(edit rng: random.Rng) -> World {
  world = draw_busy_hour(edit rng)
  World { ..world, terms: world.terms + [Terms { guarantee: 10, minutes: 1, peak: 0, percent: 0 }] }
}

// Some of three riders, in any order, each with most of the world's records. So from one run to
// the next, records come and go, and minutes move across the change of day.
pub fn draw_riders(world: World, edit rng: random.Rng) -> List<(Text, World)> {
  var ids: List<Text> = ["asha", "imran", "meena"]
  rng.shuffle(edit ids)
  day_start = if rng.below(3) == 0 { rng.below(20) } else { world.day_start }
  ids[..1 + rng.below(3)].map(id => {
    records = world.records.filter(it => it.kind is :peak | :suspension or rng.below(6) > 0)
    (copy id, World { ..world, records, day_start })
  })
}
