// Compares what the command prints with the minute-by-minute model.
import random
import time
import server/scenarios { run_command }
import ./machine { with_machine }
import ./model {
  Outcome, World, draw_busy_hour, draw_long_weekend, draw_min_deliveries, draw_poor_signal,
}
import ./payroll { expect_json_line, input_for, summary_of }

// The second rider is the first with no signal at all, so that mixing them up would show.
fn expect_payroll_to_agree(world: World, edit rng: random.Rng) {
  offline = World { ..world, records: world.records.filter(record => record.kind != :connection) }
  riders: List<(Text, World)> = [("zoya", world), ("asha", offline)]
  days = riders.flat_map(((id, own)) => own.outcomes().map(outcome => (copy id, outcome)))
  source = input_for(riders, edit rng)

  as_json = run_command("--json", input: source)
  expect (as_json.exit_code, as_json.stderr, as_json.stdout.lines().size) == (0, "", days.size)
  for index, line in as_json.stdout.lines() { expect_json_line(line, days[index].0, days[index].1) }

  as_text = run_command("", input: source)
  expect (as_text.exit_code, as_text.stderr) == (0, "")
  summaries = as_text.stdout.lines().filter(
    line => not line.starts_with(" ") or line.contains("min booked") or line.contains("waived")
  )
  expect summaries.map(line => copy line)
    == days.flat_map(((id, outcome)) => summary_of(id, outcome))
  for (id, outcome) in days {
    expect as_text.stdout.contains(summary_of(id, outcome).join("\n"))
  }
}

fn date_option(name: Str, day: Int?) -> Text {
  if day is some(number) { " {name} {time.Date.from_day_number(number)}" } else { "" }
}

// Runs the command for these dates, and expects the model's statements for all of `history`.
fn expect_dates_to_agree(source: Str, history: [Outcome], from: Int?, to: Int?) {
  chosen = history.filter(it => (from else it.day) <= it.day <= (to else it.day))
  dates = date_option("--from", from) + date_option("--to", to)
  printed = run_command("--json{dates}", input: source)
  expect (printed.exit_code, printed.stderr, printed.stdout.lines().size) == (0, "", chosen.size)
  for index, line in printed.stdout.lines() { expect_json_line(line, "asha", chosen[index]) }
}

test "what's printed for a file with odd seconds agrees with the model" with scenarios {
  with_machine(() => {
    var rng = random.new(4)
    for _ in 0..100 { expect_payroll_to_agree(draw_busy_hour(edit rng), edit rng) }
    for _ in 0..20 {
      expect_payroll_to_agree(draw_long_weekend(edit rng), edit rng)
      expect_payroll_to_agree(draw_poor_signal(edit rng), edit rng)
    }
  })
}

test "what's printed when tiers ask for deliveries agrees with the model" with scenarios {
  with_machine(() => {
    var rng = random.new(9)
    for _ in 0..100 {
      world = draw_busy_hour(edit rng)
      expect_payroll_to_agree(draw_min_deliveries(world, edit rng), edit rng)
    }
  })
}

test "any choice of dates prints just their statements, unchanged" with scenarios {
  with_machine(() => {
    var rng = random.new(6)
    for _ in 0..20 {
      world = draw_long_weekend(edit rng)
      source = input_for([("asha", world)], edit rng)
      history = world.outcomes()
      from = history[0].day - 1 + rng.below(6)
      to = from + rng.below(3)
      expect_dates_to_agree(source, history, from, to)
      expect_dates_to_agree(source, history, from, none)
      expect_dates_to_agree(source, history, none, to)
    }
  })
}

// This is the daily run in README.md, which is for records that don't last over a day.
test "daily runs, each with the day on either side, add up to the whole history" with scenarios {
  with_machine(() => {
    var rng = random.new(7)
    for _ in 0..30 {
      drawn = draw_long_weekend(edit rng)
      world = World { ..drawn, records: drawn.records.filter(it => it.length <= 24 * 60) }
      history = world.outcomes()
      for day in history[0].day - 1..history[0].day + 6 {
        start = (day - 1) * 24 * 60 + world.day_start
        nearby =
          world.records.filter(it => it.start < start + 72 * 60 and it.start + it.length > start)
        source = input_for([("asha", World { ..world, records: nearby })], edit rng)
        expect_dates_to_agree(source, history, day, day)
      }
    }
  })
}
