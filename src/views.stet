// What the commands that only look at the ledger print.
import ./cases { Case }
import ./fleet { History }
import ./ledger { Ledger }
import ./report
import ./study { Finding }

fn status(case: Case) -> Text {
  if case.dismissal is some(dismissal) {
    "Dismissed on {dismissal.on}: {dismissal.reason}"
  } else {
    "Open since {case.opened}, and last reported on {case.reported.on}"
  }
}

// A batch with no verdict gets no figures either, since they would be read as one.
fn finding_lines(history: History, finding: Finding) -> Text {
  heading = "  Now: {finding.verdict.label}\n"
  match finding.verdict {
    :too_few_machines | :no_baseline => heading
    :normal | :excess => heading + report.evidence_lines(history, finding)
  }
}

// Lists cases in the order that they were opened.
pub fn case_list(book: Ledger, with_dismissed: Bool) -> Text {
  current = book.study()
  findings = current.findings()
  var entries = List<Text>()
  for subject, case in book.casebook.cases {
    if case.dismissal is not none and not with_dismissed { continue }
    history = current.fleet.history(subject.batch) else panic("batches are never removed")

    // A corrected serial range or a new setting can leave a case with no failures.
    details = if findings.get(subject) is some(finding) {
      finding_lines(history, finding)
    } else {
      "  Now: no young failures\n"
    }

    entries.push("Batch {subject.batch}, {subject.part}\n  {status(case)}\n{details}")
  }

  if entries.is_empty() {
    return if with_dismissed { "No cases\n" } else { "No open cases\n" }
  }

  entries.join("\n")
}
