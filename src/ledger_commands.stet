// Carries out --pay, --preview, --batch, --batches and --totals.
part of main

fn run_with_ledger(path: Path, job: LedgerJob, format: any Format) fails Failure {
  carry_out(path, job, format) catch e {
    fail match e {
      Failure(failure) => failure
      MinutesShared(shared) => Failure.invalid_input("{shared}")
      GuaranteesLost(lost) => Failure.invalid_input("{lost}. If they're right, add --withdraw")
      TooLarge(amount) => Failure.invalid_input("{amount}")
      Problem(problem) => failure_for(problem, json.quote(path.display()))
    }
  }
}

fn carry_out(path: Path, job: LedgerJob, format: any Format) {
  // Only --pay writes, and it prints no batch but the one that it has recorded.
  claim never uses files except [files.read, ledger_file.record]
  claim if job is not :pay(_) { ledger_file.record never called }
  claim before print_batch(printed, _) {
    job is not :pay(_) or any ledger_file.record(_, _, _, _, _) returned batch { batch == printed }
  }

  // A guarantee may be withdrawn just when payroll asks.
  claim before Ledger.pay(_, _, _, withdraw) {
    job is :pay(run) | :preview(run) and withdraw == run.withdraw
  }

  match job {
    :pay(run) => {
      batch = ledger_file.record(path, run.is_new, read_input(run.file), run.dates, run.withdraw)
      print_batch(batch, format) catch Failure.write_failed(message) {
        // Running it again would pay nothing, so this is the only way to get the batch.
        fail Failure.write_failed(
          "{message}. It's recorded, so print it with --batch {batch.number}"
        )
      }
    }
    :preview(run) => {
      given = read_input(run.file)
      (_, batch) = ledger_file.load(path, run.is_new).pay(given, run.dates, run.withdraw)
      print_batch(batch, format)
    }
    :reprint(number) => {
      recorded = ledger_file.load(path)
      batch = recorded.batch(number) else fail Failure.wrong_option(
        "there's no batch {number}. The last is {recorded.batches.size}"
      )
      print_batch(batch, format)
    }
    :batches => print_headings(ledger_file.load(path).batches, format)
    :totals => print_totals(ledger_file.load(path), format)
  }
}

fn read_input(file: Path?) -> Input {
  source = read_source(file)
  input.parse(source) catch e { fail Failure.invalid_input("{e}") }
}

fn print_batch(batch: Batch, format: any Format) { print_all(format.batch(batch)) }

fn print_headings(batches: [Batch], format: any Format) {
  // Every batch is listed once and in order, even an empty one, and nothing else is printed.
  claim if succeeds {
    io.printed() == batches.flat_map(batch => format.heading(batch).bytes)
  }

  var text = ""
  for batch in batches { text.add(format.heading(batch)) }
  print_all(text)
}

fn print_totals(recorded: Ledger, format: any Format) {
  print_all(recorded.accounts.map((id, account) => format.totals(id, account)).join(""))
}

fn failure_for(problem: Problem, name: Str) -> Failure {
  match problem {
    :missing =>
      :wrong_option("there's no ledger at {name}. Check the name, or start one with --new")
    :exists => :wrong_option("{name} already exists, so --new can't start a ledger there")
    :damaged => :read_failed("{name} is damaged, or isn't a ledger")
    :unreadable(e) => :read_failed("the ledger can't be read: {e}")
    // A disk can fail after the new file has taken the old one's place.
    :unwritable(e) => :write_failed(
      "the ledger can't be written: {e}. Use --batches to see if the batch was recorded"
    )
  }
}
