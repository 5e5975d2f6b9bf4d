import ./samples { day, problem }

fn Problems.names(self) -> List<Text> { @all.map(each => each.name) }

test "a problem covers its first day, and not the day of its fix" {
  expect [9, 10, 19, 20].map(built => problem("a", "pump", 10, 20).covers(day(built)))
    == [false, true, true, false]
  expect problem("a", "pump", 10, none).covers(day(99_999))
}

test "problems keep the order in which they were first confirmed" {
  var problems = Problems.new()
  for name in ["d", "c", "b", "a"] { problems.confirm(problem(name, name, 0, none)) }
  problems.confirm(problem("c", "pump", 5, 6))
  expect problems.names() == ["d", "c", "b", "a"] and problems.all[1] == problem("c", "pump", 5, 6)

  problems.retract("d")
  problems.confirm(problem("d", "d", 0, none))
  expect problems.names() == ["c", "b", "a", "d"]
  expect problems.retract("D") fails :unknown
}

test "a problem is refused just if it covers no day, or a day that another does for its part" {
  var problems = Problems.new()
  known = problem("known", "pump", 2, each(none, some(4)))
  problems.confirm(known)
  before = copy problems

  new = problem(
    each("new", "known"),
    each("pump", "door"),
    each(0..6),
    each(none, some(each(0..6))),
  )
  days = List.filled_by(7, number => day(number)).filter(built => new.covers(built))
  if days.is_empty() {
    expect problems.confirm(new) fails :fixed_too_soon
    expect problems == before
  } else if new.name == "new" and new.part == "pump" and days.any(built => known.covers(built)) {
    expect problems.confirm(new) fails :overlaps("known")
    expect problems == before
  } else {
    problems.confirm(new)
    expect problems.all.last() == new
  }
}

test "a merge moves a name's problems to the part, unless two would cover the same day" {
  from = each(0..6)
  moved = problem("moved", "drain", from, each(none, some(from + each(1, 5))))
  own = problem("own", "pump", 2, each(none, some(4)))
  door = problem("door", "door", 0, none)
  var problems = Problems.new()
  for known in [moved, door, own] { problems.confirm(known) }
  before = copy problems

  if List.filled_by(9, number => day(number)).any(on => moved.covers(on) and own.covers(on)) {
    expect problems.merge("drain", "pump") fails :would_overlap("moved", "own")
    expect problems == before
  } else {
    problems.merge("drain", "pump")
    expect problems.all == [Problem { ..moved, part: "pump" }, door, own]
  }
}
