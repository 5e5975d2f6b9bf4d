// The faults that engineers have confirmed. Each covers one part in the batches of a span of days.
import bytes { Bytes }
import time
import ./facts
import ./production { Production }
import ./study { Subject }

pub data Problem { name: Text, part: Text, from: time.Date, fixed: time.Date? = none }

// `all` is in the order that they were first confirmed.
pub type Problems { pub readonly all: List<Problem> = [] }
  // allow(slow-guard): engineers confirm each one by hand.
  claim every j in 0..@all.size {
    every i in 0..j { are_apart(@all[i], @all[j]) }
  }

pub Problems is Bytes

pub type Refusal = unknown | fixed_too_soon | overlaps(Text) | would_overlap(Text, Text)

pub Refusal is Shown {
  fn text(self) -> Text {
    match self {
      :unknown => "there's no problem with that name"
      :fixed_too_soon => "--fixed must be after --from"
      :overlaps(name) => "those dates overlap problem {name}, for the same part"
      :would_overlap(a, b) =>
        "problem {a} would overlap problem {b}, so retract one or change its dates"
    }
  }
}

// They have different names, and either different parts or dates that don't overlap.
spec fn are_apart(a: Problem, b: Problem) -> Bool {
  a.name != b.name and (a.part != b.part or is_fixed_by(a, b.from) or is_fixed_by(b, a.from))
}

spec fn is_fixed_by(problem: Problem, day: time.Date) -> Bool {
  problem.fixed is some(fixed) and fixed <= day
}

pub fn Problems.new() -> Problems { Problems {} }

// Whether a batch that was built on this day has the fix.
pub fn Problem.is_fixed_on(self, built: time.Date) -> Bool {
  @fixed is some(fixed) and fixed <= built
}

// Whether it covers its part in a batch that was built on this day.
pub fn Problem.covers(self, built: time.Date) -> Bool { @from <= built and not @is_fixed_on(built) }

fn Problem.overlaps(self, other: Problem) -> Bool {
  @part == other.part and not @is_fixed_on(other.from) and not other.is_fixed_on(@from)
}

pub fn Problems.named(self, name: Str) -> read Problem {
  @all.first_where(known => known.name == name) else fail Refusal.unknown
}

// It takes the place of any problem with the same name.
pub fn Problems.confirm(edit self, problem: Problem) {
  claim fails
    == (is_fixed_by(problem, problem.from)
      or any other in old @all { other.name != problem.name and not are_apart(other, problem) })
  claim if fails { identical(self, old self) }
  claim if succeeds {
    if (old @all).any(known => known.name == problem.name) {
      @all == (old @all).map(known => if known.name == problem.name { problem } else { known })
    } else {
      @all == old @all + [problem]
    }
  }

  if problem.is_fixed_on(problem.from) { fail Refusal.fixed_too_soon }
  if @all.first_where(other => other.name != problem.name and other.overlaps(problem))
      is some(other) {
    fail Refusal.overlaps(other.name)
  }

  if @all.find_where(known => known.name == problem.name) is some(at) {
    @all[at] = problem
  } else {
    @all.push(problem)
  }
}

pub fn Problems.retract(edit self, name: Str) {
  claim succeeds == (old @all).any(known => known.name == name)
  claim if fails { identical(self, old self) }
  claim @all == (old @all).filter(known => known.name != name)

  if @all.all(known => known.name != name) { fail Refusal.unknown }
  @all.retain(known => known.name != name)
}

pub spec fn Problems.would_overlap(self, name: Str, part: Str) -> Bool {
  any moved in @all {
    moved.part == name and any own in @all {
      own.part == part and not is_fixed_by(moved, own.from) and not is_fixed_by(own, moved.from)
    }
  }
}

// Each problem has its place, its name and its dates.
pub spec fn Problems.is_merged_from(self, before: Problems, name: Str, part: Str) -> Bool {
  @all.size == before.all.size and every at, was in before.all {
    @all[at] == Problem { ..was, part: if was.part == name { part } else { was.part } }
  }
}

// Moves the problems for `name` to `part`, unless that would give it two that overlap.
pub fn Problems.merge(edit self, name: Str, part: Str) {
  require name != part
  claim fails == (old self).would_overlap(name, part)
  claim if fails { identical(self, old self) }
  claim if succeeds { @is_merged_from(old self, name, part) }

  for problem in @all {
    if problem.part != name { continue }
    moved = Problem { ..problem, part }
    if @all.first_where(own => own.overlaps(moved)) is some(own) {
      fail Refusal.would_overlap(moved.name, own.name)
    }
  }

  @all = @all.map(known => if known.part == name { Problem { ..known, part } } else { known })
}

fn Problem.subjects(self, production: Production) -> Set<Subject> {
  claim every subject: Subject {
    result.has(subject)
      == (subject.part == @part and facts.is_in_problem(subject.batch, self, production.lots))
  }

  batches = production.batches()
  var subjects = Set<Subject>()
  for done, batch in batches {
    invariant every subject: Subject {
      subjects.has(subject)
        == (subject.part == @part
          and any each in batches[..done] { each.name == subject.batch and @covers(each.built) })
    }

    if @covers(batch.built) { subjects.add(Subject { batch: batch.name, part: @part }) }
  }

  subjects
}

// The parts of batches that are in a problem. They go by the batches as they are now, so one that's
// sent or corrected later joins or leaves a problem at once.
pub fn Problems.covered(self, production: Production) -> Set<Subject> {
  claim every subject: Subject {
    result.has(subject) == facts.is_covered(subject, @all, production.lots)
  }

  var covered = Set<Subject>()
  for done, problem in @all {
    invariant every subject: Subject {
      covered.has(subject) == facts.is_covered(subject, @all[..done], production.lots)
    }

    covered.add_all(problem.subjects(production))
  }

  covered
}

// The problem that covers this part in a batch that was built on this day.
pub fn Problems.covering(self, part: Str, built: time.Date) -> read Problem? {
  @all.first_where(problem => problem.part == part and problem.covers(built))
}

pub spec fn Problems.has_next_begun(self, problem: Problem, day: time.Date) -> Bool {
  any other in @all {
    other.part == problem.part and problem.from < other.from <= day
  }
}

// The first day of the next problem for the same part.
pub fn Problems.next_after(self, problem: Problem) -> time.Date? {
  claim every day: time.Date {
    (result is some(next) and next <= day) == @has_next_begun(problem, day)
  }

  @all
    .filter(other => other.part == problem.part and other.from > problem.from)
    .map(other => other.from)
    .min()
}
