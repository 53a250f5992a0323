// Carries out --pay, --preview, --batch, --batches and --totals.
part of main

// What to do with the ledger.
type Command = pay(Dates) | preview(Dates) | reprint(Int) | batches | totals

// Returns none if there's no ledger. Fails for a wrong mix of options.
fn Options.command(self) -> Command? fails cli.Error {
  chosen = [@pay, @preview, @batch is not none, @batches, @totals].count(is_given => is_given)
  if @withdraw and not (@pay or @preview) {
    fail wrong_mix("--withdraw goes only with --pay or --preview")
  }

  if @ledger is none {
    if chosen == 0 and not @is_new { return none }
    fail wrong_mix("--pay, --preview, --batch, --batches, --totals and --new need --ledger")
  }

  if chosen != 1 {
    fail wrong_mix(
      "--ledger needs exactly one of --pay, --preview, --batch, --batches and --totals"
    )
  }

  if @pay or @preview {
    (some(from), some(to)) =
      (@from, @to) else fail wrong_mix("--pay and --preview need both --from and --to")
    return if @pay { :pay(Dates { from, to }) } else { :preview(Dates { from, to }) }
  }

  if @file is not none or @from is not none or @to is not none or @is_new {
    fail wrong_mix("--batch, --batches and --totals take no input, dates or --new")
  }

  if @batch is some(number) { :reprint(number) } else if @batches { :batches } else { :totals }
}

fn wrong_mix(message: LogLine) -> cli.Error { cli.invalid("guarantees", message) }

fn run_with_ledger(path: Path, command: Command, options: Options, format: any Format)
    fails Failure {
  carry_out(path, command, options, format) catch e {
    fail match e {
      Failure(failure) => failure
      MinutesShared(shared) => Failure.invalid_input("{shared}")
      GuaranteesLost(lost) => Failure.invalid_input("{lost}. If they're right, add --withdraw")
      TooLarge(amount) => Failure.invalid_input("{amount}")
      Problem(problem) => failure_for(problem, json.quote(path.display()))
    }
  }
}

fn carry_out(path: Path, command: Command, options: Options, format: any Format) {
  // Only --pay writes, and it prints no batch but the one that it has recorded.
  claim never uses files except [files.read, ledger_file.record]
  claim if command is not :pay(_) { ledger_file.record never called }
  claim before print_batch(printed, _) {
    command is not :pay(_)
      or any ledger_file.record(_, _, _, _, _) returned batch { batch == printed }
  }

  // A guarantee may be withdrawn just when payroll asks.
  claim before Ledger.pay(_, _, _, withdraw) { withdraw == options.withdraw }

  match command {
    :pay(dates) => {
      batch = ledger_file.record(path, options.is_new, read_input(options), dates, options.withdraw)
      print_batch(batch, format) catch Failure.write_failed(message) {
        // Running it again would pay nothing, so this is the only way to get the batch.
        fail Failure.write_failed(
          "{message}. It's recorded, so print it with --batch {batch.number}"
        )
      }
    }
    :preview(dates) => {
      given = read_input(options)
      (_, batch) = ledger_file.load(path, options.is_new).pay(given, dates, options.withdraw)
      print_batch(batch, format)
    }
    :reprint(number) => {
      recorded = ledger_file.load(path)
      batch = recorded.batch(number) else fail Failure.read_failed(
        "there's no batch {number}. The last is {recorded.batches.size}"
      )
      print_batch(batch, format)
    }
    :batches => print_headings(ledger_file.load(path).batches, format)
    :totals => print_totals(ledger_file.load(path), format)
  }
}

fn read_input(options: Options) -> Input {
  source = read_source(options)
  input.parse(source) catch e { fail Failure.invalid_input("{e}") }
}

fn print_batch(batch: Batch, format: any Format) { print_all(format.batch(batch)) }

fn print_headings(batches: [Batch], format: any Format) {
  // Every batch is listed once and in order, even an empty one, and nothing else is printed.
  claim if succeeds {
    io.printed() == batches.flat_map(batch => format.heading(batch).bytes)
  }

  var text = ""
  for batch in batches { text.add(format.heading(batch)) }
  print_all(text)
}

fn print_totals(recorded: Ledger, format: any Format) {
  print_all(recorded.accounts.map((id, account) => format.totals(id, account)).join(""))
}

fn failure_for(problem: Problem, name: Str) -> Failure {
  match problem {
    :missing => :read_failed("there's no ledger at {name}. Check the name, or start one with --new")
    :exists => :read_failed("{name} already exists, so --new can't start a ledger there")
    :damaged => :read_failed("{name} is damaged, or isn't a ledger")
    :unreadable(e) => :read_failed("the ledger can't be read: {e}")
    // A disk can fail after the new file has taken the old one's place.
    :unwritable(e) => :write_failed(
      "the ledger can't be written: {e}. Use --batches to see if the batch was recorded"
    )
  }
}
