// Reads the command line. Nothing else looks at the options, since a Command has all they ask for.
part of main

data Command { job: Job, as_json: Bool }

type Job = report(ReportRun) | with_ledger(Path, LedgerJob)
type LedgerJob = pay(PayRun) | preview(PayRun) | reprint(Int) | batches | totals

// In these two, `file` is the input, or none for standard input.
data ReportRun { file: Path?, from: time.Date?, to: time.Date? }
data PayRun { file: Path?, dates: Dates, is_new: Bool, withdraw: Bool }

// Works out riders' guarantees and top-ups from a JSON file, or from standard input.
data Options {
  file: cli.File?,
  as_json: Bool,      // print lines of JSON in place of text
  from: time.Date?,   // print or pay no day before this, as in 2027-01-05
  to: time.Date?,     // print or pay no day after this
  ledger: cli.File?,  // the record of what's been paid, for one of the next five options
  pay: Bool,          // record and print the next batch, for the dates --from and --to
  preview: Bool,      // print what --pay would, and record nothing
  batch: Int?,        // print this batch again
  batches: Bool,      // print every batch's number, dates and total
  totals: Bool,       // print each rider's top-ups, and what they've been paid
  is_new: Bool,       // start the ledger, with --pay or --preview
  withdraw: Bool,     // let --pay or --preview take a paid day's whole guarantee back
} where not is_later(from, to), "--from is later than --to"

Options is cli.Cli {
  file as "FILE",
  as_json as "--json",
  from as "--from DATE",
  to as "--to DATE",
  ledger as "--ledger FILE",
  batch as "--batch N",
  is_new as "--new"
}

// Fails for a wrong mix of options.
fn Options.command(self) -> Command fails cli.Error {
  // The format, a report's dates and any withdrawing are just what was asked for.
  claim if succeeds {
    result.as_json == @as_json and match result.job {
      :report(run) => @ledger is none and run.from == @from and run.to == @to
      :with_ledger(_, :pay(run)) => @pay and run.withdraw == @withdraw
      :with_ledger(_, :preview(run)) => @preview and run.withdraw == @withdraw
      :with_ledger(_, :reprint(_) | :batches | :totals) => not (@pay or @preview or @withdraw)
    }
  }

  if @withdraw and not (@pay or @preview) {
    fail wrong_mix("--withdraw goes only with --pay or --preview")
  }

  job: Job = if @ledger is some(file) {
    :with_ledger(file.path(), @ledger_job())
  } else {
    :report(@report_run())
  }

  Command { job, as_json: @as_json }
}

fn Options.report_run(self) -> ReportRun fails cli.Error {
  if @ledger_job_count() > 0 or @is_new {
    fail wrong_mix("--pay, --preview, --batch, --batches, --totals and --new need --ledger")
  }

  ReportRun { file: @file?.path(), from: @from, to: @to }
}

fn Options.ledger_job(self) -> LedgerJob fails cli.Error {
  if @ledger_job_count() != 1 {
    fail wrong_mix(
      "--ledger needs exactly one of --pay, --preview, --batch, --batches and --totals"
    )
  }

  if @pay { return :pay(@pay_run()) }
  if @preview { return :preview(@pay_run()) }
  if @file is not none or @from is not none or @to is not none or @is_new {
    fail wrong_mix("--batch, --batches and --totals take no input, dates or --new")
  }

  if @batch is some(number) { :reprint(number) } else if @batches { :batches } else { :totals }
}

fn Options.pay_run(self) -> PayRun fails cli.Error {
  (some(from), some(to)) =
    (@from, @to) else fail wrong_mix("--pay and --preview need both --from and --to")
  PayRun { file: @file?.path(), dates: Dates { from, to }, is_new: @is_new, withdraw: @withdraw }
}

fn Options.ledger_job_count(self) -> Int {
  [@pay, @preview, @batch is not none, @batches, @totals].count(is_given => is_given)
}

fn wrong_mix(message: LogLine) -> cli.Error { cli.invalid("guarantees", message) }
