// These tests run the real main on a simulated machine, with a ledger.
import random
import server/scenarios {
  CommandResult, check_all_or_nothing, check_concurrent, main_host, read_file_bytes, run_command,
  start_command, write_file,
}
import ./ledger_model { Book, date_of, draw_history, draw_riders }
import ./machine { with_machine }
import ./payroll { input_for }
import ./sample_json {
  both_meals, busy_tiers, delivery_json, file_json, first_deliveries, lunch, meal_peaks, on_tuesday,
  rider_json, span_json,
}
import ./samples { bronze, silver }
import ./tiers { Amount, Tier }

fn rain() -> Text { on_tuesday("13:00", "14:00") }

fn imran(slots: [Text], has_late_delivery: Bool) -> Text {
  var deliveries: List<Text> = [delivery_json("05T12:00:00", "05T12:30:00", 100)]
  if has_late_delivery {
    deliveries.push(delivery_json("05T14:00:00", "05T14:20:00", 45))
  }

  rider_json("imran", slots, deliveries: deliveries)
}

fn asha(has_late_slot: Bool, id: Str = "asha") -> Text {
  var slots: List<Text> = [span_json("05T20:30:00", "06T00:00:00")]
  if has_late_slot { slots.push(span_json("06T00:00:00", "06T04:00:00")) }
  rider_json(id, slots, deliveries: [delivery_json("05T23:50:00", "06T00:30:00", 40)])
}

fn meena() -> Text {
  online = [on_tuesday("11:00", "13:00"), on_tuesday("14:00", "15:00")]
  rider_json("meena", [lunch()], online, [delivery_json("05T12:00:00", "05T12:30:00", 120)])
}

fn ravi() -> Text {
  rider_json("ravi", [lunch()], deliveries: [delivery_json("05T12:00:00", "05T13:00:00", 320)])
}

fn first_records() -> Text {
  file_json([imran([lunch()], false), asha(false), meena(), ravi()])
}

fn late_records() -> Text {
  file_json([meena(), imran([lunch()], true)], suspensions: [rain()])
}

fn next_day_records() -> Text {
  riders = [asha(true), imran([lunch(), lunch("06")], true), rider_json("meena"), ravi()]
  file_json(riders, suspensions: [rain()])
}

const on_the_5th = "--from 2027-01-05 --to 2027-01-05"
const on_the_6th = "--from 2027-01-06 --to 2027-01-06"
const on_both = "--from 2027-01-05 --to 2027-01-06"

fn with_ledger(arguments: Str, source: Str = "") -> CommandResult {
  run_command("--ledger paid.ledger {arguments}", input: source)
}

fn expect_output(arguments: Str, source: Str, lines: [Text]) {
  expect with_ledger(arguments, source) == CommandResult { stdout: lines.join("\n") + "\n" }
}

test "a payment, a repeat, corrections, a refusal, a preview, a reprint and totals" with scenarios {
  third: List<Text> = [
    "Batch 3, 2027-01-05 to 2027-01-05: ₹180.00 to pay",
    "meena: pay ₹180.00",
    "  2027-01-05: top-up ₹180.00, was ₹0.00",
    "imran: pay ₹0.00, overpaid ₹45.00",
    "  2027-01-05: top-up ₹155.00, was ₹200.00",
  ]
  with_machine(() => {
    expect_output("--new --pay {on_the_5th}", first_records(), [
      "Batch 1, 2027-01-05 to 2027-01-05: ₹460.00 to pay",
      "imran: pay ₹200.00",
      "  2027-01-05: top-up ₹200.00, was ₹0.00",
      "asha: pay ₹260.00",
      "  2027-01-05: top-up ₹260.00, was ₹0.00",
    ])
    expect_output("--pay {on_the_5th}", first_records(), [
      "Batch 2, 2027-01-05 to 2027-01-05: ₹0.00 to pay",
    ])
    expect_output("--pay {on_the_5th}", late_records(), third)
    expect with_ledger("--pay {on_the_6th}", next_day_records()) == CommandResult {
      exit_code: 1,
      stderr: `guarantees: "asha" has minutes on 2027-01-06 that support the top-up for 2027-01-05. `
        + "Widen the dates to cover both, and widen the records too\n",
    }

    expect_output("--preview --json {on_both} --withdraw", next_day_records(), [
      `{"batch":4,"rider":"asha","pay":40.00,"overpaid_before":0.00,"overpaid":0.00,"days":[`
        + `{"date":"2027-01-05","top_up":0.00,"was":260.00},`
        + `{"date":"2027-01-06","top_up":300.00,"was":0.00}]}`,
      `{"batch":4,"rider":"imran","pay":255.00,"overpaid_before":45.00,"overpaid":0.00,"days":[`
        + `{"date":"2027-01-06","top_up":300.00,"was":0.00}]}`,
      `{"batch":4,"rider":"meena","pay":0.00,"overpaid_before":0.00,"overpaid":180.00,"days":[`
        + `{"date":"2027-01-05","top_up":0.00,"was":180.00}]}`,
    ])
    expect_output("--pay {on_both} --withdraw", next_day_records(), [
      "Batch 4, 2027-01-05 to 2027-01-06: ₹295.00 to pay",
      "asha: pay ₹40.00",
      "  2027-01-05: top-up ₹0.00, was ₹260.00",
      "  2027-01-06: top-up ₹300.00, was ₹0.00",
      "imran: pay ₹255.00",
      "  overpaid before: ₹45.00",
      "  2027-01-06: top-up ₹300.00, was ₹0.00",
      "meena: pay ₹0.00, overpaid ₹180.00",
      "  2027-01-05: top-up ₹0.00, was ₹180.00",
    ])
    expect_output("--batch 3", "", third)
    expect_output("--totals", "", [
      "imran: top-ups ₹455.00, paid ₹455.00, overpaid ₹0.00",
      "asha: top-ups ₹300.00, paid ₹300.00, overpaid ₹0.00",
      "meena: top-ups ₹0.00, paid ₹180.00, overpaid ₹180.00",
    ])
  })
}

test "a delivery that's entered late lifts a paid day to a higher tier" with scenarios {
  early = rider_json("meena", both_meals(), deliveries: first_deliveries(1))
  late = rider_json("meena", both_meals(), deliveries: first_deliveries(2))
  with_machine(() => {
    expect_output("--new --pay {on_the_5th}", file_json([early], busy_tiers(), meal_peaks()), [
      "Batch 1, 2027-01-05 to 2027-01-05: ₹250.00 to pay",
      "meena: pay ₹250.00",
      "  2027-01-05: top-up ₹250.00, was ₹0.00",
    ])
    expect_output("--pay {on_the_5th}", file_json([late], busy_tiers(), meal_peaks()), [
      "Batch 2, 2027-01-05 to 2027-01-05: ₹190.00 to pay",
      "meena: pay ₹190.00",
      "  2027-01-05: top-up ₹440.00, was ₹250.00",
    ])
  })
}

// Starts a ledger with one batch, which pays Imran and Asha for the 5th.
fn with_first_batch(scene: fn()) {
  with_machine(() => {
    expect with_ledger("--new --pay {on_the_5th}", first_records()).exit_code == 0
    scene()
  })
}

fn expect_refusal(arguments: Str, source: Str, exit_code: Int, message: Str) {
  before = read_file_bytes("paid.ledger")
  refused = with_ledger(arguments, source)
  expect (Int(refused.exit_code), refused.stdout) == (exit_code, "")
  expect refused.stderr.contains(message)
  expect read_file_bytes("paid.ledger") == before
}

test "a wrong mix of options is refused" with scenarios {
  with_first_batch(() => {
    for arguments in [
      "",
      on_the_5th,
      "--new {on_the_5th}",
      "--pay",
      "--pay --from 2027-01-05",
      "--preview --to 2027-01-05",
      "--pay --from 2027-01-06 --to 2027-01-05",
      "--pay --preview {on_the_5th}",
      "--pay --batch 1 {on_the_5th}",
      "--preview --totals {on_the_5th}",
      "--batch 1 --totals",
      "--batch one",
      "--batch 1 --new",
      "--batch 1 --from 2027-01-05",
      "--batch 1 in",
      "--totals --new",
      "--totals --to 2027-01-05",
      "--totals in",
      "--batches --totals",
      "--batches --batch 1",
      "--batches --pay {on_the_5th}",
      "--batches --new",
      "--batches --from 2027-01-05",
      "--batches in",
      "--batches --withdraw",
      "--withdraw",
      "--withdraw {on_the_5th}",
      "--batch 1 --withdraw",
      "--totals --withdraw",
    ] {
      expect_refusal(arguments, late_records(), 2, "see --help")
    }

    for option in ["--pay", "--preview", "--batch 1", "--batches", "--totals", "--new"] {
      refused = run_command("{option} {on_the_5th}", input: late_records())
      expect (refused.exit_code, refused.stdout) == (2, "") and refused.stderr.contains("--ledger")
    }

    expect run_command("--withdraw", input: late_records()) == CommandResult {
      exit_code: 2,
      stderr: "guarantees: --withdraw goes only with --pay or --preview (see --help)\n",
    }
  })
}

fn reading_commands() -> List<Text> {
  ["--pay {on_the_5th}", "--preview {on_the_5th}", "--batch 1", "--batches", "--totals"]
}

test "a missing ledger is only started by --new --pay, and a run that isn't refused"
    with scenarios {
  with_machine(() => {
    for command in reading_commands() { expect_refusal(command, first_records(), 2, "no ledger") }
    expect_refusal("--new --pay {on_the_5th}", "\{}", 1, "tiers")
    expect_refusal("--new --pay {on_the_5th} missing.json", "", 2, "no such file")

    preview = with_ledger("--new --preview {on_the_5th}", first_records())
    expect read_file_bytes("paid.ledger") is none
    expect with_ledger("--new --pay {on_the_5th}", first_records()) == preview
  })
}

test "--new never replaces a file, and a damaged ledger is left as it is" with scenarios {
  with_first_batch(() => {
    saved = read_file_bytes("paid.ledger") else panic("it was just saved")
    contents = each(copy saved[..saved.size - 1], saved.replace("imran", "imram"), [], saved)
    write_file("paid.ledger", contents)
    for command in ["--pay", "--preview"] {
      expect_refusal("--new {command} {on_the_5th}", first_records(), 2, "already exists")
    }

    if contents != saved {
      for command in reading_commands() { expect_refusal(command, first_records(), 2, "damaged") }
    }
  })
}

test "a ledger that's a folder is called one" with scenarios {
  with_machine(() => {
    for command in reading_commands() {
      expect run_command("--ledger . {command}", input: first_records()) == CommandResult {
        exit_code: 2,
        stderr: `guarantees: the ledger can't be read: ".": it's a folder` + "\n",
      }
    }
  })
}

test "an unknown batch is refused" with scenarios {
  with_first_batch(() => {
    for number in [2, 0, -1] {
      expect_refusal("--batch {number}", "", 2, "no batch {number}")
    }
  })
}

test "a refused run records nothing, even for the other riders" with scenarios {
  huge = first_records().replace(`"guarantee": 300`, `"guarantee": 90000000000000000`)
  with_first_batch(() => {
    command = each("--pay", "--preview")
    expect_refusal("{command} {on_the_6th}", next_day_records(), 1, "asha")
    expect_refusal(
      "{command} {on_the_5th}",
      file_json([meena(), meena()], suspensions: [rain()]),
      1,
      "twice",
    )
    expect_refusal("{command} {on_the_5th}", huge, 1, "too large to add up")
  })
}

// Asha works these evenings until midnight, and perhaps on into Tuesday the 5th.
fn evenings(days: [Int], has_late_slot: Bool) -> Text {
  var slots = days.map(day => span_json("0{day}T20:00:00", "0{day + 1}T00:00:00"))
  if has_late_slot { slots.push(span_json("05T00:00:00", "05T04:00:00")) }
  deliveries = [
    delivery_json("04T00:00:00", "04T00:30:00", 100),
    delivery_json("04T23:50:00", "05T00:30:00", 50),
  ]
  file_json([rider_json("asha", slots, deliveries: deliveries)])
}

const sunday_and_monday = "--from 2027-01-03 --to 2027-01-04"

fn with_sunday_paid(scene: fn()) {
  with_machine(() => {
    expect_output("--new --pay {sunday_and_monday}", evenings([3, 4], false), [
      "Batch 1, 2027-01-03 to 2027-01-04: ₹450.00 to pay",
      "asha: pay ₹450.00",
      "  2027-01-03: top-up ₹200.00, was ₹0.00",
      "  2027-01-04: top-up ₹250.00, was ₹0.00",
    ])
    scene()
  })
}

test "widening the dates without the records takes back no guarantee" with scenarios {
  with_sunday_paid(() => {
    command = each("--pay", "--preview")
    expect_refusal(
      "{command} --from 2027-01-03 --to 2027-01-05",
      evenings([4], true),
      1,
      `"asha" would lose the whole guarantee for 2027-01-03. `,
    )
  })
}

test "widening the records too, as the message says, pays just the late slot" with scenarios {
  with_sunday_paid(() => {
    expect_refusal("--pay {on_the_5th}", evenings([4], true), 1, "widen the records too")
    expect_output("--pay --from 2027-01-03 --to 2027-01-05", evenings([3, 4], true), [
      "Batch 2, 2027-01-03 to 2027-01-05: ₹300.00 to pay",
      "asha: pay ₹300.00",
      "  2027-01-05: top-up ₹300.00, was ₹0.00",
    ])
  })
}

test "shared minutes are refused ahead of a lost guarantee, with or without --withdraw"
    with scenarios {
  withdraw = each("", "--withdraw")
  with_first_batch(() => {
    expect with_ledger("--pay {on_the_6th}", file_json([imran([lunch("06")], false)])).exit_code
      == 0
    source = file_json([rider_json("imran"), asha(true)])
    expect_refusal("--pay {on_the_6th} {withdraw}", source, 1, `guarantees: "asha" has minutes on`)
  })
}

const how_to_withdraw =
  "Check the dates, the records and the tiers. If they're right, add --withdraw\n"

test "a mistyped year in --from, or a tightened tier, takes back no guarantee" with scenarios {
  (from, source) = each(
    ("2026-01-06", file_json([imran([lunch("06")], false), rider_json("asha")])),
    ("2027-01-05", first_records().replace(`"min_minutes": 240`, `"min_minutes": 241`)),
  )
  stderr = `guarantees: "imran" would lose the whole guarantee for 2027-01-05; `
    + `"asha" would lose the whole guarantee for 2027-01-05. `
    + how_to_withdraw
  with_first_batch(() => {
    expect with_ledger("--pay --from {from} --to 2027-01-06", source)
      == CommandResult { exit_code: 1, stderr }
  })
}

// Asha earns Silver only if she stays until 17:00. Imran earns Bronze.
fn long_lunch(asha_leaves: Str, imran_earns: Amount) -> Text {
  riders = [
    rider_json(
      "asha",
      [on_tuesday("11:00", "17:00")],
      connections: [on_tuesday("11:00", asha_leaves)],
      deliveries: [delivery_json("05T12:00:00", "05T12:20:00", 100)],
    ),
    rider_json("imran", [lunch()], deliveries: [
      delivery_json("05T12:00:00", "05T12:20:00", imran_earns),
    ]),
  ]
  file_json(riders, [bronze(), Tier { ..silver(), min_peak_minutes: 0 }])
}

test "a lower tier, or earnings that now reach the guarantee, need no --withdraw" with scenarios {
  first = long_lunch(asha_leaves: "17:00", imran_earns: 120.5)
  corrected = long_lunch(asha_leaves: "16:00", imran_earns: 300)
  with_machine(() => {
    expect_output("--new --pay --json {on_the_5th}", first, [
      `{"batch":1,"rider":"asha","pay":450.00,"overpaid_before":0.00,"overpaid":0.00,"days":[`
        + `{"date":"2027-01-05","top_up":450.00,"was":0.00}]}`,
      `{"batch":1,"rider":"imran","pay":179.50,"overpaid_before":0.00,"overpaid":0.00,"days":[`
        + `{"date":"2027-01-05","top_up":179.50,"was":0.00}]}`,
    ])
    expect_output("--pay {on_the_5th}", corrected, [
      "Batch 2, 2027-01-05 to 2027-01-05: ₹0.00 to pay",
      "asha: pay ₹0.00, overpaid ₹250.00",
      "  2027-01-05: top-up ₹200.00, was ₹450.00",
      "imran: pay ₹0.00, overpaid ₹179.50",
      "  2027-01-05: top-up ₹0.00, was ₹179.50",
    ])
    expect_refusal("--new --pay {on_the_5th}", corrected, 2, "already exists")
    expect_output("--totals --json", "", [
      `{"rider":"asha","top_ups":200.00,"paid":450.00,"overpaid":250.00}`,
      `{"rider":"imran","top_ups":0.00,"paid":179.50,"overpaid":179.50}`,
    ])
  })
}

test "a ledger that can't be written prints no batch" with scenarios {
  with_first_batch(() => {
    for path in ["missing/ledger", "paid.ledger/ledger"] {
      expect run_command(
        "--ledger {path} --new --pay {on_the_5th}",
        input: late_records(),
      ).exit_code == 3
      expect run_command("--ledger {path} --pay {on_the_5th}", input: late_records()).exit_code == 2
    }

    main_host().edit_disk((edit disk) => disk.free_bytes = 0)
    expect_refusal("--pay {on_the_5th}", late_records(), 3, "can't be written")
    expect_refusal("--pay {on_the_5th}", late_records(), 3, "Use --batches to see")
  })
}

test "a batch that went to a closed pipe is found in the list, after an empty one" with scenarios {
  with_first_batch(() => {
    expect with_ledger("--pay --json {on_the_5th}", first_records()) == CommandResult {}
    write_file("in", file_json([rider_json("ravi", [lunch("06")])]))
    lost = start_command("--ledger paid.ledger --pay --json {on_the_6th} in")
    lost.close_output()
    expect lost.wait_for_exit(1m) == 141

    expect_output("--batches", "", [
      "Batch 1, 2027-01-05 to 2027-01-05: ₹460.00 to pay",
      "Batch 2, 2027-01-05 to 2027-01-05: ₹0.00 to pay",
      "Batch 3, 2027-01-06 to 2027-01-06: ₹300.00 to pay",
    ])
    expect_output("--batches --json", "", [
      `{"batch":1,"from":"2027-01-05","to":"2027-01-05","total":460.00}`,
      `{"batch":2,"from":"2027-01-05","to":"2027-01-05","total":0.00}`,
      `{"batch":3,"from":"2027-01-06","to":"2027-01-06","total":300.00}`,
    ])
  })
}

fn state_reads() -> List<Text> {
  ["--totals", "--batches", "--batch 1", "--batch 2", "--batch 3"].map(
    it => "--ledger paid.ledger {it}"
  )
}

test "two runs at once act as if one ran after the other" with scenarios {
  other = each("--pay {on_the_5th}", "--pay {on_both}", "--preview {on_the_5th}", "--totals")
  with_first_batch(
    () => check_concurrent(
      "--ledger paid.ledger --pay {on_the_5th}",
      "--ledger paid.ledger {other}",
      reads: state_reads(),
      first_input: late_records(),
      second_input: late_records(),
    )
  )
}

test "two runs at once can't both start a ledger" with scenarios {
  start = "--ledger paid.ledger --new --pay {on_the_5th}"
  with_machine(
    () => check_concurrent(
      start,
      start,
      reads: state_reads(),
      first_input: first_records(),
      second_input: late_records(),
    )
  )
}

test "whatever fails, a batch is recorded whole or not at all" with scenarios {
  with_first_batch(
    () => check_all_or_nothing(
      "--ledger paid.ledger --pay {on_the_5th}",
      input: late_records(),
      reads: state_reads(),
    )
  )
}

test "whatever fails, a ledger is started whole or not at all" with scenarios {
  with_machine(
    () => check_all_or_nothing(
      "--ledger paid.ledger --new --pay {on_the_5th}",
      input: first_records(),
      reads: state_reads(),
    )
  )
}

// Previews a run and then makes it, and expects the same answer from both.
fn preview_and_pay(arguments: Str, source: Str) -> CommandResult {
  preview = run_command("{arguments} --preview", input: source)
  expect run_command("{arguments} --pay", input: source) == preview
  preview
}

// How many runs were refused for each reason.
data Refusals { shared: Int = 0, lost: Int = 0 }

// Makes a dozen runs on a new ledger, each for one or both sides of a change of day. One that would
// lose a guarantee is tried first without --withdraw.
fn expect_model_to_agree(name: Str, edit refusals: Refusals, edit rng: random.Rng) {
  world = draw_history(edit rng)
  var book = Book()
  for turn in 0..12 {
    riders = draw_riders(world, edit rng)
    source = input_for(riders, edit rng)
    (from, to) = [(-1, -1), (0, 0), (-1, 0)][rng.below(3)]
    start = if book.batches.is_empty() { "--new" } else { "" }
    arguments = "--ledger {name} {start} --from {date_of(from)} --to {date_of(to)}"
    clashes = book.clashes(riders, from, to)
    losses = book.losses(riders, from, to)
    must_withdraw = clashes.is_empty() and not losses.is_empty()
    if must_withdraw {
      refusals.lost += 1
      named = losses.map(((rider, day)) => {
        "\"{rider}\" would lose the whole guarantee for {date_of(day)}"
      })

      stderr = "guarantees: {named.join("; ")}. {how_to_withdraw}"
      expect preview_and_pay(arguments, source) == CommandResult { exit_code: 1, stderr }
    }

    // Where it isn't needed, it mustn't change the answer.
    withdraw = if must_withdraw or turn % 3 == 0 { "--withdraw" } else { "" }
    paid = preview_and_pay("{arguments} {withdraw}", source)
    if clashes.is_empty() {
      expect paid == CommandResult { stdout: book.pay(riders, from, to) }
    } else {
      refusals.shared += 1
      expect (paid.exit_code, paid.stdout, paid.stderr.count("has minutes"))
        == (1, "", clashes.size)
      for (rider, chosen, recorded) in clashes {
        expect paid.stderr.contains(
          "\"{rider}\" has minutes on {date_of(chosen)} that support the top-up for {date_of(recorded)}"
        )
      }
    }

    expect run_command("--ledger {name} --totals") == CommandResult { stdout: book.totals() }
    expect run_command("--ledger {name} --batches") == CommandResult { stdout: book.headings }
  }

  expect run_command("--ledger {name} --batches --json")
    == CommandResult { stdout: book.json_headings }
  for index, stdout in book.batches {
    expect run_command("--ledger {name} --batch {index + 1}") == CommandResult { stdout }
  }
}

test "runs whose records come and go agree with the model" with scenarios {
  with_machine(() => {
    var rng = random.new(14), refusals = Refusals {}
    for round in 0..60 {
      expect_model_to_agree("ledger{round}", edit refusals, edit rng)
    }

    expect refusals.shared >= 20 and refusals.lost >= 20
  })
}
