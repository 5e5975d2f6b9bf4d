// The steps that scenes are made of. A scene runs the real main on a simulated machine.
import server/scenarios { CommandResult, run_command, write_file }

// Runs a command that has to succeed, and returns what it printed.
pub fn output(arguments: Str) -> Text {
  result = run_command(arguments)
  expect (result.exit_code, result.stderr) == (0, "")
  result.stdout
}

pub fn refusal(message: Str) -> CommandResult {
  CommandResult { exit_code: 1, stderr: "warranty: {message}\n" }
}

// Rows of sales for `count` machines, from the serial number `first` on.
pub fn sales_of(first: Int, count: Int, sold: Str = "2026-03-09") -> List<Text> {
  List.filled_by(count, at => "DW{first + at},{sold}")
}

// Rows of claims for one part of `count` machines, from the serial number `first` on.
pub fn claims_of(
  part: Str,
  first: Int,
  count: Int,
  failed: Str = "2026-03-20",
  received: Str = "2026-03-27",
) -> List<Text> {
  List.filled_by(count, at => "DW{first + at},{part},{failed},{received}")
}

// The lines that `show` prints for `count` machines that were sold and failed together.
pub fn shown_failures(first: Int, count: Int, cells: Str) -> Text {
  List.filled_by(count, at => "DW{first + at}  {cells}\n").join("")
}

fn write_csv(file: Str, header: Str, rows: [Text]) {
  write_file(file, "{header}\n{rows.join("\n")}\n")
}

pub fn write_batches(file: Str, rows: [Text]) {
  write_csv(file, "batch,built,first_serial,last_serial", rows)
}

pub fn write_sales(file: Str, rows: [Text]) { write_csv(file, "serial,sold", rows) }

pub fn write_claims(file: Str, rows: [Text]) {
  write_csv(file, "serial,part,failed,received", rows)
}

// Makes a run that takes in these rows, and returns its report.
pub fn run_on(as_of: Str, batches: [Text] = [], sales: [Text] = [], claims: [Text] = []) -> Text {
  var command = "run --as-of {as_of}"
  if not batches.is_empty() {
    write_batches("new-batches", batches)
    command.add(" --batches new-batches")
  }

  if not sales.is_empty() {
    write_sales("new-sales", sales)
    command.add(" --sales new-sales")
  }

  if not claims.is_empty() {
    write_claims("new-claims", claims)
    command.add(" --claims new-claims")
  }

  output(command)
}
