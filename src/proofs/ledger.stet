// What only the prover uses.
part of ledger

// An excess has a failure, which comes from a claim for its part. So a run opens no case under a
// name that's been merged.
proof fn no_excess_is_for_merged_name(
  book: Ledger,
  current: Study,
  findings: Map<Subject, Finding>,
  left_out: Set<Subject>,
) {
  require facts.are_histories(current.fleet.histories, book.production.lots, book.records)
  require current.are_findings(findings, left_out)
  claim every subject, finding in findings {
    if finding.judged.verdict is :excess { not book.aliases.parts.has(subject.part) }
  } by {
    failure = finding.failures[0]
    prove failure.part == subject.part
      and any history in current.fleet.histories { history.failures.has(failure) }
  }
}

// Every answer comes from the ledger, and it's just as it was. A claim can't make calls that edit,
// so this rule about two commands is a function.
pub fn retracting_undoes_confirming(book: Ledger, problem: Problem) -> ProofOnly<Bool> {
  require book.problems.all.all(known => known.name != problem.name)
  claim succeeds and result

  var changed = copy book
  changed.confirm(problem) catch _ { return proof_only(identical(changed, book)) }
  changed.retract(problem.name)
  proof filter_all(book.problems.all, known => known.name != problem.name)
  proof_only(identical(changed, book))
}
