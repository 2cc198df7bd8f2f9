import ./office { catalog_header }

const schedule_csv = "class,keep\nmail,1 year\ndeed,forever"

fn plan_of(catalog_rows: Str, hold_rows: Str) -> Plan {
  records = Records {
    catalog: Catalog.parse(catalog_header + catalog_rows),
    schedule: Schedule.parse(schedule_csv),
    holds: Holds.parse("hold,scope,value\n{hold_rows}"),
  }

  Plan.new(records, Date { year: 2027, month: 1, day: 6 })
}

test "a family is kept for its weightiest reason" {
  rows = "A,a,mail,2026-06-01,,\nB,b,mail,2026-09-01,,A\nC,c,mail,2001-01-01,Ann,B"
  expect plan_of(rows, "").objection(0)
    == Objection { member: 1, reason: :retained(Date { year: 2027, month: 9, day: 1 }) }
  expect plan_of(rows, "H1,custodian,ann").objection(0)
    == Objection { member: 2, reason: :held("H1") }
}

test "only the file that the catalog names for a document is cleared" {
  plan = plan_of("A,a,mail,2001-01-01,,", "")
  expect plan.clears("A", "a")
  expect not plan.clears("A", "b") and not plan.clears("B", "a")
}

table Kind    | cells: Str        | is_expired: Bool {
  old_mail    | "mail,2026-01-05" | true
  older_mail  | "mail,1999-12-31" | true
  last_day    | "mail,2026-01-06" | false
  future      | "mail,9999-12-31" | false
  undated     | "mail,"           | false
  deed        | "deed,1900-01-01" | false
  unscheduled | "memo,1900-01-01" | false
}

type Parents = List<u8> where it.size <= 2
data Sample { kind: Kind?, is_held: Bool, parents: Parents }
type Samples = List<Sample> where it.size <= 8

// The model spreads "keep" along the attachments, in both directions, until nothing changes.
// Parents may form cycles.
test "matches a simple model" (samples: Samples) {
  var catalog_rows = "", hold_rows = "", is_kept = List<Bool>()
  for at, sample in samples {
    kind = sample.kind else Kind.old_mail
    parents = sample.parents.map(parent => "D{Int(parent) % samples.size}").join(";")
    catalog_rows.add("D{at},f{at},{kind.cells},,{parents}\n")
    if sample.is_held { hold_rows.add("H,document,D{at}\n") }
    is_kept.push(sample.is_held or not kind.is_expired)
  }

  for _ in samples {
    for at, sample in samples {
      for parent in sample.parents.map(parent => Int(parent) % samples.size) {
        either = is_kept[at] or is_kept[parent]
        is_kept[at] = either
        is_kept[parent] = either
      }
    }
  }

  plan = plan_of(catalog_rows, hold_rows)
  for at in 0..samples.size { expect plan.clears("D{at}", "f{at}") == not is_kept[at] }
  expect plan.families().flat_map(members => members).sorted()
    == List.filled_by(samples.size, at => at)
}

test "spacing still tells two ids apart, and two classes, though a hold covers both" {
  rows = "A 1,a,mail,2001-01-01,,\nA  1,b,mail,2001-01-01,,"
  expect plan_of(rows, "").families() == [[0], [1]]
  held = plan_of(rows, "H1,document,A 1")
  expect not held.clears("A 1", "a") and not held.clears("A  1", "b")
  expect Schedule.parse("class,keep\nold mail,1 day").period_of("old  mail") is none
}
