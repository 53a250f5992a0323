// These tests run the real main on a simulated machine, for its options, its input and its exits.
// The main_*.tests files have the rest, and ledger_commands.tests has the runs with a ledger.
import server/scenarios { CommandResult, run_command, start_command }
import ./machine { with_machine }
import ./sample_json { night_shift, tuesday }

test "the example is settled, from a file or from standard input" with scenarios {
  expected = """
    asha, 2027-01-05: Gold (₹800.00), earned ₹425.50, top-up ₹374.50
      480 min booked, 500 min qualified, 300 of them at peak
    imran, 2027-01-05: Silver (₹550.00), earned ₹410.00, top-up ₹140.00
      480 min booked, 435 min qualified, 265 of them at peak
      Gold (₹800.00) needed 15 min more at peak. It was lost in:
        12:30 to 12:50, 20 min offline at peak
        20:00 to 20:15, 15 min on a break at peak
    meena, 2027-01-05: Bronze (₹300.00), earned ₹320.00, top-up ₹0.00
      240 min booked, 250 min qualified, 60 of them at peak
      Silver (₹550.00) was out of reach of the slots booked
      Gold (₹800.00) was out of reach of the slots booked

    """
  with_machine(() => {
    expect run_command("in") == CommandResult { stdout: expected }
    expect run_command("", input: tuesday) == CommandResult { stdout: expected }
  })
}

test "--json prints a line for each rider's day" with scenarios {
  imran = `{"rider":"imran","date":"2027-01-05","booked_minutes":480,"qualifying_minutes":435,`
    + `"peak_minutes":265,"tier":"Silver","guarantee":550.00,"earnings":410.00,"top_up":140.00,`
    + `"higher_tiers":[{"tier":"Gold","guarantee":800.00,"minutes_short":15,`
    + `"peak_minutes_short":15,"absences":[`
    + `{"start":"2027-01-05T12:30:00+05:30","end":"2027-01-05T12:50:00+05:30",`
    + `"reason":"offline","is_peak":true},`
    + `{"start":"2027-01-05T20:00:00+05:30","end":"2027-01-05T20:15:00+05:30",`
    + `"reason":"on_break","is_peak":true}]}]}`
  with_machine(() => {
    output = run_command("--json in").stdout
    expect output.lines().size == 3 and output.lines()[1] == imran
  })
}

test "dates with no statement print nothing" with scenarios {
  dates = each("--from 2027-01-07", "--to 2027-01-03", "--json --from 2027-01-07")
  with_machine(() => {
    expect run_command(dates, input: night_shift()) == CommandResult {}
  })
}

test "a bad date, or dates in the wrong order, are a wrong option" with scenarios {
  with_machine(() => {
    expect run_command("--from 2027-01-06 --to 2027-01-05", input: night_shift()) == CommandResult {
      exit_code: 2,
      stderr: "guarantees: --from is later than --to (see --help)\n",
    }

    option = each("--from", "--to")
    date = each("2027-02-29", "2027-1-5", "05-01-2027", "2027-01-05T00:00:00Z", "")
    refused = run_command("in {option} {date}")
    expect (refused.exit_code, refused.stdout) == (2, "") and refused.stderr.contains(option)
  })
}

test "a missing file, and help" with scenarios {
  with_machine(() => {
    expect run_command("x")
      == CommandResult { exit_code: 2, stderr: "guarantees: \"x\": no such file or folder\n" }
    expect run_command("--help").stdout.contains("usage")
  })
}

test "a reader that goes away ends the tool with 141" with scenarios {
  with_machine(() => {
    process = start_command("in")
    process.close_output()
    expect process.wait_for_exit(1m) == 141
  })
}

// Changes one byte of the example, or cuts it short there.
test "damaged input is settled or refused, and never panics" (position: u16, new_byte: u8?) {
  var source = copy tuesday.bytes
  index = Int(position) % source.size
  if new_byte is some(byte) { source[index] = byte } else { source.truncate(index) }
  _ = report(source, none, none, PlainText {}) catch e { expect e is :invalid_input(_) }
}
