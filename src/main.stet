// The command line. It exits with 1 if a command fails, and with 2 if the command line is wrong.
import cli
import io
import system
import time
import zone
import ./intake { BadFile }
import ./ledger { Delivery, Ledger }
import ./policy { Minimum, Months, Policy, Ratio }
import ./problems { Problem }
import ./recall
import ./report
import ./storage
import ./study { Subject }
import ./views

// Every write goes through the one function that prints first.
claim never uses files except [files.read, storage.change]

// Warns when young machines fail more often than earlier batches did at the same age.
data Options {
  data: cli.File?,  // the folder that keeps the ledger (default: warranty-data)
  command: Command,
}

type Command =
  | run(Run)  // take in new files, and report new and worsening cases
  | cases(Cases)  // list the open cases
  | dismiss(batch: Text, part: Text, Dismiss)  // set a case aside until more claims come in
  | show(batch: Text, part: Text)  // compare one part with earlier batches, month by month
  | confirm(name: Line, part: Text, Confirm)  // follow one fault across many batches, as a problem
  | retract(name: Text)  // remove a problem
  | problems  // say how each problem stands
  | recall(name: Text)  // list a problem's serial ranges, as CSV
  | merge(name: Text, part: Text)  // count NAME as another name for PART, which can't be undone
  | batches  // list each batch's months of service and verdict
  | unlinked  // list the sales and claims that aren't counted
  | settings(Settings)  // print the settings, or change them for later runs

data Run {
  batches: List<cli.File>,  // CSV with batch, built, first_serial and last_serial
  sales: List<cli.File>,    // CSV with serial and sold
  claims: List<cli.File>,   // CSV with serial, part, failed and received
  as_of: time.Date?,        // the last day that the files cover (default: today)
  dry_run: Bool,            // print the report, but save nothing
}

data Cases {
  all: Bool,  // list those that are dismissed or in a problem too
}

data Dismiss {
  reason: Line,  // why, for whoever sees the case next
}

data Confirm {
  from: time.Date,    // the first build date that has the fault
  fixed: time.Date?,  // the first build date that has the fix
}

data Settings {
  young_months: Months? = none,   // compare failures up to this age
  min_machines: Minimum? = none,  // give no verdict on fewer machines sold than this
  min_failures: Minimum? = none,  // raise no case on fewer first failures than this
  min_ratio: Ratio? = none,       // a case needs this many times the predicted failures
  odds: Minimum? = none,          // luck must explain a case at most once in this many times
}

type Line = Text where not it.is_blank() and intake.is_printable(it), "must be one line of text"

Options is cli.Cli { data as "--data DIR", command as "COMMAND" }
Run is cli.Cli { as_of as "--as-of DATE" }
Cases is cli.Cli
Dismiss is cli.Cli
Confirm is cli.Cli { from as "--from DATE", fixed as "--fixed DATE" }
Settings is cli.Cli

// A command that can't be carried out as it was given.
data Refused { reasons: List<Text> }

Refused is Shown {
  fn text(self) -> Text { @reasons.join("\n") }
}

fn today() -> time.Date { zone.local(system.time_zone()).to_local(Clock.now()).date }

fn read_files<T: Owned>(files: [cli.File], parse: fn(Str) -> List<T> fails BadFile) -> List<T> {
  var items = List<T>()
  for file in files {
    contents = io.read_text(file.path())
    items.append(parse(contents) catch bad {
      fail Refused { reasons: bad.mistakes.map(mistake => "{file.text()}: {mistake}") }
    })
  }

  items
}

fn run(folder: Path, options: Run) {
  // Runs can't go back in time, so a mistyped year would block all that follow.
  as_of = options.as_of else today()
  if as_of > today() { fail Refused { reasons: ["--as-of is in the future"] } }

  delivery = Delivery {
    lots: read_files(options.batches, text => intake.lots(text)),
    sales: read_files(options.sales, text => intake.sales(text, as_of)),
    claims: read_files(options.claims, text => intake.claims(text, as_of)),
  }

  if options.dry_run {
    var book = storage.load(folder)
    io.write_stdout(run_and_report(edit book, delivery, as_of) + "Dry run: nothing was saved\n")
  } else {
    storage.change(folder, (edit book) => run_and_report(edit book, delivery, as_of))
  }
}

fn run_and_report(edit book: Ledger, delivery: Delivery, as_of: time.Date) -> Text {
  outcome = book.run(delivery, as_of)
  report.of_run(outcome, book.casebook)
}

fn part_named(book: Ledger, typed: Str) -> Text { book.aliases.part_of(intake.part_name(typed)) }

fn dismiss(folder: Path, batch: Str, part: Str, reason: Line) {
  date = today()
  storage.change(folder, (edit book) => {
    subject = Subject { batch, part: part_named(book, part) }
    book.dismiss(subject, reason, date)
    "Dismissing batch {subject.batch}, {subject.part}\n"
  })
}

fn show(folder: Path, batch: Str, part: Str) {
  book = storage.load(folder)
  io.write_stdout(views.detail(book, Subject { batch, part: part_named(book, part) }))
}

fn confirm(folder: Path, name: Line, part: Str, dates: Confirm) {
  storage.change(folder, (edit book) => {
    book.confirm(Problem {
      name,
      part: part_named(book, part),
      from: dates.from,
      fixed: dates.fixed,
    })

    "Confirming problem {name}\n"
  })
}

fn retract(folder: Path, name: Str) {
  storage.change(folder, (edit book) => {
    book.retract(name)
    "Retracting problem {name}\n"
  })
}

fn merge(folder: Path, typed_name: Str, typed_part: Str) {
  storage.change(folder, (edit book) => {
    name = part_named(book, typed_name)
    part = part_named(book, typed_part)
    report.of_merge(name, part, book.merge(name, part))
  })
}

fn change_settings(folder: Path, wanted: Settings) {
  if wanted == Settings {} {
    return io.write_stdout(views.settings(storage.load(folder).policy))
  }

  storage.change(folder, (edit book) => {
    book.set_policy(Policy {
      young_months: wanted.young_months else book.policy.young_months,
      min_machines: wanted.min_machines else book.policy.min_machines,
      min_failures: wanted.min_failures else book.policy.min_failures,
      min_ratio: wanted.min_ratio else book.policy.min_ratio,
      odds: wanted.odds else book.policy.odds,
    })

    views.settings(book.policy)
  })
}

fn carry_out(options: Options) {
  folder: Path = options.data?.path() else "warranty-data"
  match options.command {
    :run(run_options) => run(folder, run_options)
    :cases(wanted) => io.write_stdout(views.case_list(storage.load(folder), wanted.all))
    :dismiss(batch, part, why) => dismiss(folder, batch, part, why.reason)
    :show(batch, part) => show(folder, batch, part)
    :confirm(name, part, dates) => confirm(folder, name, part, dates)
    :retract(name) => retract(folder, name)
    :problems => io.write_stdout(views.problem_list(storage.load(folder)))
    :recall(name) => io.write_stdout(recall.list(storage.load(folder), name))
    :merge(name, part) => merge(folder, name, part)
    :batches => io.write_stdout(views.batch_list(storage.load(folder)))
    :unlinked => io.write_stdout(views.unlinked_list(storage.load(folder)))
    :settings(wanted) => change_settings(folder, wanted)
  }
}

fn main() -> u8 {
  options = cli.read<Options>("warranty") catch e { return cli.report(e) }
  carry_out(options) catch failure {
    for line in "{failure}".lines() { io.print_error("warranty: {line}") }
    return 1
  }

  0
}
