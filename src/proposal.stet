// The list of due files that reviewers sign, and whether the files are still as they signed for
// them.
import io
import time { Date }
import ./agenda { Family, Member }
import ./catalog { Document }
import ./orders { Order, no_file }
import ./plan { Plan }
import ./store

const header = "family,id,path,class,date,custodian,through,sha256,approver"

// Returns the proposal's lines, and blocks each due family that has a file which can't be read.
pub fn draft(root: io.Folder, plan: Plan, edit families: [Family]) -> List<Text> {
  var lines: List<Text> = [header]
  for edit family in families {
    :destroy(members) = family.course else continue
    rows = members.map(member => row_for(root, plan, family.name, member)) catch e {
      family.course = :blocked(e.describe())
      continue
    }

    lines.append(rows)
  }

  lines
}

// Blocks each due family whose rows in the order aren't what we'd propose now. A run hashes each
// file once it's aside, so with `defers_hashing` this leaves a family that only a hash could block.
pub fn block_changed(root: io.Folder, order: Order, edit families: [Family], defers_hashing: Bool) {
  // It only ever blocks, so it adds nothing to what's to be destroyed.
  claim families.size == old families.size
  claim every at, family in families {
    family == (old families)[at] or family.course is :blocked(_)
  }

  for edit family in families {
    :destroy(members) = family.course else continue
    if defers_hashing and members.all(member => looks_unchanged(order, member)) { continue }
    check_unchanged(root, order, members) catch e { family.course = :blocked(e.describe()) }
  }
}

fn looks_unchanged(order: Order, member: Member) -> Bool {
  order.approval_of(member.document.id) is some(approval)
    and approval.path == member.document.path
    and (approval.sha256 == no_file) == (member.file is none)
}

fn check_unchanged(root: io.Folder, order: Order, members: [Member]) {
  for member in members {
    Document { id, path, .. } = member.document
    if not order.approves(id, path, sha256_of(root, member)) { fail orders.changed(id) }
  }
}

fn row_for(root: io.Folder, plan: Plan, family: Str, member: Member) -> Text {
  document = member.document
  (date, through) = retention_of(plan, document) else panic("a due document's period has ended")
  cells: List<Text> = [
    family,
    document.id,
    document.path,
    document.class,
    "{date}",
    document.custodians.join(";"),
    "{through}",
    sha256_of(root, member),
    "",
  ]

  cells.map(cell => quoted_if_needed(cell)).join(",")
}

// Returns the first and the last day of the document's own period.
fn retention_of(plan: Plan, document: Document) -> (Date, Date)? {
  start = try document.date
  period = try plan.records.schedule.period_of(document.class)
  (start, try period.last_day(start))
}

fn sha256_of(root: io.Folder, member: Member) -> Text {
  if member.file is none { return no_file }
  path = member.document.path
  content = store.content_of(root.open(path)) catch e { fail store.unreadable(path, e) }
  content.sha256
}

// The csv library would also quote a cell that starts with a byte-order mark.
fn quoted_if_needed(cell: Str) -> Text {
  if cell.bytes.any(byte => byte is ',' | '"' | '\r' | '\n') {
    "\"{cell.replace("\"", "\"\"")}\""
  } else {
    cell
  }
}
