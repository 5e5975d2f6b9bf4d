// A claim can't make calls that edit, so this rule about two commands is a function that only the
// prover uses.
part of ledger

// Every answer comes from the ledger, and it's just as it was.
pub fn retracting_undoes_confirming(book: Ledger, problem: Problem) -> ProofOnly<Bool> {
  require book.problems.all.all(known => known.name != problem.name)
  claim succeeds and result

  var changed = copy book
  changed.confirm(problem) catch _ { return proof_only(identical(changed, book)) }
  changed.retract(problem.name)
  proof filter_all(book.problems.all, known => known.name != problem.name)
  proof_only(identical(changed, book))
}
