// guarantees [--json] [--from DATE] [--to DATE] [FILE]
// guarantees [--json] --ledger FILE [--new] (--pay | --preview) [--withdraw]
//            --from DATE --to DATE [FILE]
// guarantees [--json] --ledger FILE (--batch N | --batches | --totals)
//
// Reads a scheme and its riders' records, and prints a statement for each rider's working day. With
// a ledger, it prints a batch that pays only what hasn't been paid.

must only panic explicitly

part ledger_commands, options

import cli
import io
import json
import system
import time
import ./accounts { Dates }
import ./formats { Format, JsonLines, PlainText }
import ./guarantees
import ./input { Input }
import ./ledger { Batch, GuaranteesLost, Ledger, MinutesShared, TooLarge }
import ./ledger_file { Problem }

// This is false if either date is left out.
fn is_later(date: time.Date?, other: time.Date?) -> Bool {
  date is some(a) and other is some(b) and a.is_after(b)
}

spec fn is_within(date: time.Date, from: time.Date?, to: time.Date?) -> Bool {
  (from else date).day_number() <= date.day_number() <= (to else date).day_number()
}

// The ways that a run can fail. Each one holds the message for the user.
type Failure =
  | invalid_input(Text)
  | wrong_option(Text)  // no such ledger or batch, or --new for a ledger that exists
  | read_failed(Text)
  | write_failed(Text)

// The whole report is made before any is printed, so bad input never leaves part of a payout.
// Every day is settled, whatever the dates, since one day's work can decide where another begins.
fn report(source: [u8], from: time.Date?, to: time.Date?, format: any Format) -> Text {
  // It has each rider's statements for these dates once, in order, and nothing else. The dates have
  // no say in what a statement says, or in whether the input or a rider is refused.
  claim if input.parse(source) returns given {
    riders = given.riders.entry_list()
    succeeds == every rider in riders { guarantees.settle(given.scheme, rider.value) succeeds }
      and if succeeds {
        result.bytes == riders.flat_map(rider => {
          statements = guarantees.settle(given.scheme, rider.value) catch _ { [] }
          statements.flat_map(statement => {
            if is_within(statement.day.date, from, to) {
              format.statement(rider.key, statement).bytes
            } else {
              []
            }
          })
        })
      }
  }

  claim if input.parse(source) fails { fails }

  given = input.parse(source) catch e { fail Failure.invalid_input("{e}") }
  var text = ""
  for id, rider in given.riders {
    statements = guarantees.settle(given.scheme, rider) catch e {
      fail Failure.invalid_input("{id}: {e}")
    }

    text.add(describe_days(id, statements, from, to, format))
  }

  text
}

fn describe_days(
  id: Str,
  statements: [guarantees.Statement],
  from: time.Date?,
  to: time.Date?,
  format: any Format,
) -> Text {
  claim result.bytes == statements.flat_map(statement => {
    if is_within(statement.day.date, from, to) { format.statement(id, statement).bytes } else { [] }
  })

  var text = ""
  for statement in statements {
    date = statement.day.date
    if not is_later(from, date) and not is_later(date, to) {
      text.add(format.statement(id, statement))
    }
  }

  text
}

fn print_statements(run: ReportRun, format: any Format) {
  // What's printed is the whole report for the input that was read, once.
  claim if succeeds {
    any io.Reader.read_all(_, _) returned source {
      if report(source, run.from, run.to, format) returns text { io.printed() == text.bytes }
    }
  }

  // Bad input always fails the run, and nothing is printed for it.
  claim if succeeds { report never failed }
  claim if fails :invalid_input(_) { io.with_stdout never called }
  claim before io.with_stdout(_) { report returned _ }
  claim never uses Stdout except [io.with_stdout]

  source = read_source(run.file)
  print_all(report(source, run.from, run.to, format))
}

// Reads standard input if there's no file.
fn read_source(file: Path?) -> List<u8> {
  io.reader_or_stdin(file).read_all() catch e { fail Failure.read_failed("{e}") }
}

fn print_all(output: Str) {
  io.with_stdout(print => print(output)) catch e {
    fail Failure.write_failed("the output is incomplete: {e.text()}")
  }
}

// Prints the message on standard error, with any control characters escaped, and returns the code.
fn report_error(exit_code: u8, message: Str) -> u8 {
  io.report(exit_code, "guarantees: {system.unquoted_line(message)}")
}

fn run_job(job: Job, format: any Format) fails Failure {
  match job {
    :report(run) => print_statements(run, format)
    :with_ledger(path, ledger_job) => run_with_ledger(path, ledger_job, format)
  }
}

fn main() -> u8 {
  command = cli.read<Options>("guarantees").command() catch e { return cli.report(e) }
  {
    if command.as_json {
      run_job(command.job, JsonLines {})
    } else {
      run_job(command.job, PlainText {})
    }
  } catch failure {
    return match failure {
      :invalid_input(message) => report_error(1, message)
      :wrong_option(message) | :read_failed(message) => report_error(2, message)
      :write_failed(message) => report_error(3, message)
    }
  }

  0
}
