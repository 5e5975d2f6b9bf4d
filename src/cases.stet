// The cases that engineers have been told about. There's at most one for each part of each batch.
import bytes { Bytes }
import time
import ./study { Finding, Subject }
import ./verdict { Expected }

// Claims are numbered as they come in, so those from `claims_known` on are additional.
pub data Dismissal { on: time.Date, reason: Text, claims_known: Size }

// The figures in the last report that named a case.
pub data Reported { on: time.Date, failures: Int, expected: Expected }

// A "change" is a merge or a new setting, after which the reported figures may no longer be a fair
// measure. `claims_at_change` is how many claims were known at the first change since that report.
pub data Case {
  opened: time.Date,
  reported: Reported,
  dismissal: Dismissal? = none,
  claims_at_change: Size? = none,
}

// What a notice says of its case.
pub type News = opened | reopened(Dismissal) | worsened(Reported)
pub data Notice { subject: Subject, news: News }

pub type Casebook { pub readonly cases: Map<Subject, Case> = Map() }

pub Casebook is Bytes

pub table Refusal   | message: Str {
  no_such_case      | "there's no case for that batch and part"
  already_dismissed | "that case has already been dismissed"
}

pub Refusal is Shown {
  fn text(self) -> Text { @message }
}

pub fn Casebook.new() -> Casebook { Casebook {} }

pub spec fn Casebook.is_open(self, subject: Subject) -> Bool {
  @cases.get(subject) is some(case) and case.dismissal is none
}

pub spec fn Casebook.are_open_cases(self, subjects: Set<Subject>) -> Bool {
  every subject: Subject { subjects.has(subject) == @is_open(subject) }
}

pub fn Casebook.open_cases(self) -> Set<Subject> {
  claim @are_open_cases(result)

  Set.of(@cases.keys().filter(subject => @cases[subject].dismissal is none))
}

// The open cases that no problem covers, which are those that engineers have to follow one by one.
pub fn Casebook.open_and_uncovered(self, covered: Set<Subject>) -> Set<Subject> {
  claim every subject: Subject {
    result.has(subject) == (@is_open(subject) and not covered.has(subject))
  }

  @open_cases().difference(covered)
}

fn has_additional_claim(finding: Finding, claims_known: Size) -> Bool {
  finding.failures.any(failure => failure.claim_number >= claims_known)
}

// Every batch gains failures as it ages. It's only worse if it has gained a whole one more than the
// earlier batches would have.
fn is_worse(finding: Finding, reported: Reported) -> Bool {
  more_failures = finding.judged.evidence.failures - reported.failures
  more_expected = finding.judged.evidence.expected - reported.expected
  more_failures > 0 and (more_failures - 1) * 100 >= more_expected.units
}

fn news_for(known: Case?, finding: Finding) -> News? {
  claim every news: News { (result == news) == is_due(news, known, finding) }

  if finding.judged.verdict is not :excess { return none }
  case = known else return :opened
  if case.dismissal is some(dismissal) {
    return if has_additional_claim(finding, dismissal.claims_known) {
      :reopened(dismissal)
    } else {
      none
    }
  }

  has_claim_since_change =
    case.claims_at_change is some(count) and has_additional_claim(finding, count)
  if has_claim_since_change or is_worse(finding, case.reported) {
    :worsened(case.reported)
  } else {
    none
  }
}

// Whether `review` would give a notice for this finding, if no problem covered it. A notice always
// leaves its case open.
pub fn Casebook.is_news(self, subject: Subject, finding: Finding) -> Bool {
  news_for(@cases.get(subject), finding) is not none
}

// How far the failures are above the prediction, in hundredths.
spec fn surplus(failures: Int, expected: Expected) -> Int { failures * 100 - expected.units }

// The usual rule for a worsening, which is all that applies unless there's been a change.
pub spec fn has_gained_on(was: Reported, finding: Finding) -> Bool {
  now = finding.judged.evidence
  now.failures > was.failures
    and surplus(now.failures, now.expected) >= surplus(was.failures, was.expected) + 100
}

// This is the news that the engineers are owed about a finding, if its case stood like this.
spec fn is_due(news: News, known: Case?, finding: Finding) -> Bool {
  finding.judged.verdict is :excess and match news {
    :opened => known is none
    :reopened(dismissal) => known?.dismissal == dismissal
      and any failure in finding.failures { failure.claim_number >= dismissal.claims_known }
    :worsened(was) => known is some(case)
      and case.dismissal is none
      and case.reported == was
      and (has_gained_on(was, finding)
        or (case.claims_at_change is some(count)
          and any failure in finding.failures { failure.claim_number >= count }))
  }
}

// The notices are all that's due and nothing else, with at most one for each case. None is due for
// a part that's covered.
pub spec fn Casebook.is_owed(
  self,
  notices: [Notice],
  findings: Map<Subject, Finding>,
  covered: Set<Subject>,
) -> Bool {
  notices.all_distinct(notice => notice.subject) and every notice: Notice {
    notices.has(notice)
      == (findings.get(notice.subject) is some(finding)
        and not covered.has(notice.subject)
        and is_due(notice.news, @cases.get(notice.subject), finding))
  }
}

// Opens and updates cases, and returns what the engineers have to be told. It leaves the cases
// of `covered` as they are.
pub fn Casebook.review(
  edit self,
  findings: Map<Subject, Finding>,
  covered: Set<Subject>,
  as_of: time.Date,
) -> List<Notice> {
  // A dismissed case stays as it is, unless its finding counts a claim that came in later.
  claim every subject, was in old @cases {
    if was.dismissal is some(dismissal) and @cases.get(subject) != was {
      findings.get(subject) is some(finding)
        and any failure in finding.failures { failure.claim_number >= dismissal.claims_known }
    }
  }

  // Only an excess opens or changes a case, and the engineers hear of it.
  claim every subject: Subject {
    if @cases.get(subject) != (old @cases).get(subject) {
      findings.get(subject)?.judged.verdict == :excess
        and result.any(notice => notice.subject == subject)
    }
  }

  claim every subject in covered { @cases.get(subject) == (old @cases).get(subject) }

  // Every excess has a case or a problem.
  claim every subject, finding in findings {
    if finding.judged.verdict is :excess { @cases.has(subject) or covered.has(subject) }
  }

  claim (old self).is_owed(result, findings, covered)

  // A case that's reported is open, and has the figures that the next worsening is measured from.
  claim every notice in result {
    findings.get(notice.subject) is some(finding)
      and @cases.get(notice.subject) == Case {
        opened: (old @cases).get(notice.subject)?.opened else as_of,
        reported: Reported {
          on: as_of,
          failures: finding.judged.evidence.failures,
          expected: finding.judged.evidence.expected,
        },
      }
  }

  // The cases that are open now are those that were, and those that had news.
  claim every subject: Subject {
    @is_open(subject)
      == ((old self).is_open(subject)
        or (findings.get(subject) is some(finding)
          and not covered.has(subject)
          and (old self).is_news(subject, finding)))
  }

  // Nobody is told the same news twice.
  claim @is_owed([], findings, covered)

  var notices = List<Notice>()
  for subject, finding in findings {
    invariant notices.all_distinct(notice => notice.subject)
    invariant every each, _ in findings {
      if _rest.has(each) { @cases.get(each) == (old @cases).get(each) }
    }

    invariant every notice: Notice {
      notices.has(notice)
        == (findings.get(notice.subject) is some(found)
          and not _rest.has(notice.subject)
          and not covered.has(notice.subject)
          and is_due(notice.news, (old @cases).get(notice.subject), found))
    }

    invariant every each: Subject {
      @is_open(each)
        == ((old self).is_open(each)
          or (findings.get(each) is some(found)
            and not _rest.has(each)
            and not covered.has(each)
            and (old self).is_news(each, found)))
    }

    if covered.has(subject) { continue }
    news = news_for(@cases.get(subject), finding) else continue
    opened = @cases.get(subject)?.opened else as_of
    reported = Reported {
      on: as_of,
      failures: finding.judged.evidence.failures,
      expected: finding.judged.evidence.expected,
    }

    @cases[subject] = Case { opened, reported }
    notices.push(Notice { subject, news })
  }

  notices
}

pub fn Casebook.dismiss(edit self, subject: Subject, dismissal: Dismissal) {
  claim if succeeds { @cases.get(subject)?.dismissal == dismissal }
  claim if fails { identical(self, old self) }
  claim every other: Subject {
    other == subject or @cases.get(other) == (old @cases).get(other)
  }

  claim succeeds == ((old @cases).get(subject) is some(was) and was.dismissal is none)

  edit case = @cases.get(subject) else fail Refusal.no_such_case
  if case.dismissal is not none { fail Refusal.already_dismissed }
  case.dismissal = dismissal
}

// An open case remembers its first change, and nothing else about any case is touched.
pub spec fn with_change(known: Case?, claims_known: Size) -> Case? {
  case = try known
  if case.dismissal is not none { return case }
  Case { ..case, claims_at_change: case.claims_at_change else claims_known }
}

fn Case.note_change(edit self, claims_known: Size) {
  if @dismissal is none and @claims_at_change is none { @claims_at_change = claims_known }
}

// Records a change for every open case.
pub fn Casebook.note_change(edit self, claims_known: Size) {
  claim every subject: Subject {
    @cases.get(subject) == with_change((old @cases).get(subject), claims_known)
  }

  for _, edit case in @cases { case.note_change(claims_known) }
}

// Which of a batch's cases a merge keeps, if it has any for these names. A dismissal has to hold
// until a claim comes in after it, so it outranks an open case, and an earlier dismissal. Otherwise
// it's the one for `part`.
fn Casebook.survivor(self, batch: Str, name: Str, part: Str) -> Subject {
  of_name = Subject { batch, part: name }
  of_part = Subject { batch, part }
  moved = @cases.get(of_name) else return of_part
  own = @cases.get(of_part) else return of_name
  moved_dismissal = moved.dismissal else return of_part
  own_dismissal = own.dismissal else return of_name
  if moved_dismissal.claims_known > own_dismissal.claims_known { of_name } else { of_part }
}

// Moves the cases for `name` to `part`, which is a change for each that it's left with. Returns the
// batches in which an open case gave way to a dismissed one.
pub fn Casebook.merge(edit self, name: Str, part: Str, claims_known: Size) -> ignorable List<Text> {
  require name != part
  claim @is_merged_from(old self, name, part, claims_known)
  claim every batch: Text { result.has(batch) == (old self).is_split(batch, name, part) }

  var cases = Map<Subject, Case>(), closed = List<Text>()
  for subject, case in @cases {
    invariant every each: Subject {
      source = if each.part == part { @survivor(each.batch, name, part) } else { each }
      cases.get(each)
        == if each.part == name or _rest.has(source) { none } else { @cases.get(source) }
    }

    invariant every batch: Text {
      open = Subject { batch, part: if @is_open(Subject { batch, part }) { part } else { name } }
      closed.has(batch) == (@is_split(batch, name, part) and not _rest.has(open))
    }

    if subject.part != name and subject.part != part {
      cases[subject] = case
      continue
    }

    survivor = @survivor(subject.batch, name, part)
    if subject == survivor {
      cases[Subject { batch: subject.batch, part }] = case
    } else if case.dismissal is none and @cases[survivor].dismissal is not none {
      closed.push(subject.batch)
    }
  }

  for subject, edit case in cases {
    if subject.part == part { case.note_change(claims_known) }
  }

  @cases = cases
  closed
}

// The batch has a case for each name, and just one of them is open.
pub spec fn Casebook.is_split(self, batch: Str, name: Str, part: Str) -> Bool {
  of_name = Subject { batch, part: name }
  of_part = Subject { batch, part }
  @cases.has(of_name) and @cases.has(of_part) and @is_open(of_name) != @is_open(of_part)
}

// The case that a batch is left with, if it had these for a merge's two names.
spec fn kept_of(of_name: Case?, of_part: Case?) -> Case? {
  (some(moved), some(own)) = (of_name, of_part) else return of_part else of_name
  match (moved.dismissal, own.dismissal) {
    (none, _) => own
    (some(_), none) => moved
    (some(a), some(b)) => if a.claims_known > b.claims_known { moved } else { own }
  }
}

pub spec fn Casebook.is_merged_from(
  self,
  before: Casebook,
  name: Str,
  part: Str,
  claims_known: Size,
) -> Bool {
  every subject: Subject {
    @cases.get(subject)
      == if subject.part == name {
        none
      } else if subject.part == part {
        of_name = before.cases.get(Subject { batch: subject.batch, part: name })
        with_change(kept_of(of_name, before.cases.get(subject)), claims_known)
      } else {
        before.cases.get(subject)
      }
  }
}
