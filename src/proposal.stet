// The list of due files that reviewers sign.
import io
import time { Date }
import ./agenda { Family, Member }
import ./catalog { Document }
import ./plan { Plan }

const header = "family,id,path,class,date,custodian,through,sha256,approver"

// Returns the proposal's lines, and blocks each due family that has a file which can't be read.
pub fn draft(root: io.Folder, plan: Plan, edit families: [Family]) -> List<Text> {
  var lines: List<Text> = [header]
  agenda.block_unfit(edit families, (name, members) => {
    lines.append(members.map(member => row_for(root, plan, name, member)))
  })

  lines
}

fn row_for(root: io.Folder, plan: Plan, family: Str, member: Member) -> Text {
  document = member.document
  (date, through) = retention_of(plan, document) else panic("a due document's period has ended")
  cells: List<Text> = [
    family,
    document.id,
    document.path,
    document.class,
    "{date}",
    document.custodians.join(";"),
    "{through}",
    member.sha256(root),
    "",
  ]

  cells.map(cell => quoted_if_needed(cell)).join(",")
}

// Returns the first and the last day of the document's own period.
fn retention_of(plan: Plan, document: Document) -> (Date, Date)? {
  start = try document.date
  period = try plan.records.schedule.period_of(document.class)
  (start, try period.last_day(start))
}

// The csv library would also quote a cell that starts with a byte-order mark.
fn quoted_if_needed(cell: Str) -> Text {
  if cell.bytes.any(byte => byte is ',' | '"' | '\r' | '\n') {
    "\"{cell.replace("\"", "\"\"")}\""
  } else {
    cell
  }
}
