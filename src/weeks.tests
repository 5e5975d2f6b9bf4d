// Runs a ledger week after week beside the model, with dismissals, corrections and new settings.
import bytes
import random
import ./cases { Change }
import ./intake { Claim }
import ./ledger { Delivery, Ledger }
import ./model { Made, Repair, Sold, World }
import ./policy { Policy }
import ./report
import ./samples { day, lot, sale, visit }
import ./study { Finding, Subject }
import ./views

const batches = 4
const lot_size = 3
const parts: List<Text> = ["pump", "door"]

type News = opened | reopened | worsened

// `rows_known` is how many rows of claims had been sent when the case was dismissed.
data ModelCase { failures: Int, hundredths: Int, rows_known: Int? = none }

fn news_of(change: Change) -> News {
  match change {
    :opened => :opened
    :reopened(_) => :reopened
    :worsened(_) => :worsened
  }
}

// A batch has two lots, which lie apart. A correction may leave a lot's last machine out.
fn draw_lots(edit rng: random.Rng, batch: Int) -> List<Made> {
  List.filled_by(2, half => {
    first = (half * batches + batch) * lot_size
    last = first + lot_size - 1 - Int(rng.below(5) == 0)
    Made { batch: "{batch}", built: batch + rng.below(3), first, last }
  })
}

fn draw_policy(edit rng: random.Rng) -> Policy {
  Policy {
    young_months: 1 + rng.below(2),
    min_machines: 1 + rng.below(5),
    min_failures: 1 + rng.below(2),
    min_ratio: if rng.below(2) == 0 { 1.01 } else { 2 },
    odds: 1 + rng.below(3),
  }
}

// Makes up a week's files, and gives them to the model too. With so few machines, many rows are
// resales, repeat visits, repairs before the sale, or claims that can't be linked yet.
fn deliver(edit world: World, edit rng: random.Rng) -> Delivery {
  var delivery = Delivery {}
  for batch in 0..batches {
    if world.lots.any(each => each.batch == "{batch}") and rng.below(8) > 0 { continue }
    made = draw_lots(edit rng, batch)
    world.lots = world.lots.filter(each => each.batch != "{batch}") + made
    delivery.lots.extend(made.map(each => lot(each.batch, each.built, each.first, each.last)))
  }

  for _ in 0..8 {
    sold = Sold { machine: rng.below(batches * 2 * lot_size), day: rng.below(8) }
    world.sales.push(sold)
    delivery.sales.push(sale(sold.machine, sold.day))
  }

  for _ in 0..rng.below(12) {
    machine = rng.below(batches * 2 * lot_size)
    part = parts[rng.below(2)]
    failed = rng.below(world.today + 1)
    received = failed + rng.below(world.today - failed + 1)
    world.repairs.push(Repair { machine, part, failed, received })
    delivery.claims.push(Claim { visit: visit(machine, part, failed), received: day(received) })
  }

  delivery
}

// What engineers have to hear of a part that's failing more often. `failed` has its machines.
fn news_for(world: World, part: Str, failed: [Int], hundredths: Int, known: ModelCase?) -> News? {
  case = known else return :opened
  if case.rows_known is some(rows) {
    before = World { ..world, repairs: world.repairs[..rows] }
    is_news = failed.any(machine => before.visits_in_service(machine, part).is_empty())
    return if is_news { :reopened } else { none }
  }

  is_further = failed.size * 100 - hundredths >= case.failures * 100 - case.hundredths + 100
  if failed.size > case.failures and is_further { :worsened } else { none }
}

// Wherever a batch's serial ranges are printed, each has all of its machines whose part has failed.
fn expect_every_failure(world: World, subject: Subject, printed: Str) {
  for made in world.lots.filter(each => each.batch == subject.batch) {
    failed = world.failed_machines(made, subject.part)
    figure = if failed.is_empty() { "none" } else { "{failed.size}" }
    expect printed.contains(
      "DW{made.first.zero_pad(4)} to DW{made.last.zero_pad(4)}: {figure} failed"
    )
  }
}

fn oldest_first(world: World) -> List<Text> {
  List.filled_by(batches, batch => "{batch}").sorted_by(batch => world.built(batch))
}

// The opening block's last line names the earlier batches with an open case, if there are any.
fn expect_left_out(world: World, subject: Subject, detail: Str) {
  left_out = oldest_first(world).filter(batch => {
    world.built(batch) < world.built(subject.batch)
      and world.open_cases.has(Subject { batch, part: subject.part })
  })

  last_line = detail.cut_text("\n\n").0.lines().last() else panic("it has a heading")
  expect last_line.strip_prefix("  Left out, with open cases: ")
    == if left_out.is_empty() { none } else { some(left_out.join(", ")[..]) }
}

fn expect_whole_detail(world: World, subject: Subject, detail: Str) {
  expect_every_failure(world, subject, detail)
  failed = world.lots
    .filter(made => made.batch == subject.batch)
    .flat_map(made => world.failed_machines(made, subject.part))
  listed = detail.lines().filter(line => line.starts_with("DW")).map(line => line[2..6].to_int())
  expect listed == failed.sorted().map(machine => some(machine))
}

// The report and `batches` call nothing normal that has no verdict.
fn expect_verdicts(world: World, findings: Map<Subject, Finding>, report_text: Str, listed: Str) {
  var wanted_lines = List<Text>()
  for at, batch in oldest_first(world) {
    var failing = List<Text>(), unjudged = List<Text>()
    for part in parts.sorted() {
      finding = findings.get(Subject { batch, part }) else continue
      if finding.verdict is :excess { failing.push(part) }
      if finding.verdict is not :excess | :normal { unjudged.push(part) }
      if finding.verdict is :not_compared {
        count = finding.evidence.not_compared
        wanted_lines.push("No verdict: batch {batch}, {part} ({count} not compared)")
      }
    }

    row = listed.lines()[at + 1]
    if not world.has_sample(batch) {
      expect row.contains("  no verdict: too few")
    } else if not failing.is_empty() {
      expect row.ends_with("  failing more often: {failing.join(", ")}")
    } else if not unjudged.is_empty() {
      expect row.ends_with("  no verdict on {unjudged.join(", ")}")
    } else {
      expect row.ends_with("  normal")
    }
  }

  expect report_text.lines().filter(line => line.starts_with("No verdict: batch ")).join("\n")
    == wanted_lines.join("\n")
}

// Returns all the news that there was.
fn follow_weeks(seed: u64) -> List<News> {
  var rng = random.new(seed), book = Ledger.new(), heard = List<News>()
  var world = World { lots: [], today: 0, policy: draw_policy(edit rng) }
  var model_cases = Map<Subject, ModelCase>()
  for _ in 0..10 {
    world.today += 7
    if rng.below(4) == 0 { world.policy = draw_policy(edit rng) }
    book.policy = world.policy
    outcome = book.run(deliver(edit world, edit rng), day(world.today))
    printed = report.of_run(outcome, book.casebook) + "\n" + views.case_list(book, true)

    var again = copy book
    expect again.run(Delivery {}, day(world.today)).notices == []

    for batch in oldest_first(world) {
      for part in parts {
        subject = Subject { batch, part }
        var wanted = List<News>()
        if world.figures(subject.batch, part) is some(figures) {
          finding = outcome.findings[subject]
          figures.expect_same(finding, world.policy)
          detail = views.detail(book, subject)
          expect_left_out(world, subject, detail)
          if finding.verdict is :not_compared | :normal | :excess {
            expect_whole_detail(world, subject, detail)
            for paragraph in printed.split_text("\n\n") {
              if paragraph.lower_ascii().contains("batch {batch}, {part}\n") {
                expect_every_failure(world, subject, paragraph)
              }
            }
          }

          hundredths = finding.evidence.expected.units
          news = news_for(world, part, figures.failed, hundredths, model_cases.get(subject))
          if finding.verdict is :excess and news is some(kind) {
            wanted.push(kind)
            model_cases[subject] = ModelCase { failures: figures.failed.size, hundredths }
            world.open_cases.add(subject)
          }
        } else {
          expect not outcome.findings.has(subject)
        }

        notices = outcome.notices.filter(notice => notice.subject == subject)
        expect notices.map(notice => news_of(notice.change)) == wanted
        heard.extend(wanted)
      }
    }

    expect_verdicts(world, outcome.findings, printed, views.batch_list(book))
    expect book.casebook.cases.size == model_cases.size
    for subject in model_cases.keys() {
      edit case = model_cases[subject]
      expect (book.casebook.cases[subject].dismissal is none) == (case.rows_known is none)
      if case.rows_known is none and rng.below(3) == 0 {
        book.dismiss(subject, "a reason", day(world.today))
        case.rows_known = world.repairs.size
        _ = world.open_cases.swap_remove(subject)
      }
    }

    book = bytes.try_decode<Ledger>(bytes.encode(book)) else panic("a saved ledger reads back")
  }

  heard
}

test "each week's findings and notices match the model's" (seed: u64) { _ = follow_weeks(seed) }

test "these weeks are busy enough to open, worsen and reopen cases" {
  var heard = List<News>()
  for seed in 0..40 { heard.extend(follow_weeks(u64(seed))) }
  for kind in News.all { expect heard.count(each => each == kind) >= 10 }
}
