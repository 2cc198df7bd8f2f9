// An order is a proposal that reviewers have signed. It can only narrow what the records allow.
import csv
import unicode
import ./account { Signature }
import ./sheet
import ./spelling { id_key }
import ./wording { Unfit, shown }

// What stands for the SHA-256 of a file that isn't there.
pub const no_file = "missing"

// A row that someone has signed.
pub data Approval { id: Text, path: Text, sha256: Text, approver: Text }

// The approvals are in the file's order, by their ids' keys.
pub type Order { pub readonly name: Text, pub readonly approvals: Map<Text, Approval> }

data Row { id: Text, path: Text, sha256: Text, approver: Text }
Row is csv.Csv

// An order is known by its file's name, without folders.
pub fn name_of(file: Path) -> Text {
  path = file.display()
  path.cut_last('/').1 else path
}

pub fn Order.parse(name: Str, text: Str) -> Order {
  // Just the rows that have an approver are approvals, each of its own id, path and hash.
  claim if succeeds {
    any sheet.rows<Row>(_) returned rows {
      (every key, approval in result.approvals {
        any (_, row) in rows { is_read_from(key, approval, row) }
      })
        and every (_, row) in rows {
          if is_signed(row) { result.approvals.has(unicode.name_key(row.id)) }
        }
    }
  }

  var approvals = Map<Text, Approval>(), seen = Set<Text>()
  rows = sheet.rows<Row>(text)
  for at, (line, row) in rows {
    invariant every key, approval in approvals {
      any (_, done) in rows { is_read_from(key, approval, done) }
    }

    invariant every (_, done) in rows[..at] {
      if is_signed(done) { approvals.has(unicode.name_key(done.id)) }
    }

    key = id_key(row.id)
    approver = unicode.trim(row.approver)
    if key.is_empty() and approver.is_empty() { continue }
    if not seen.add(key) {
      fail sheet.mistake(line, "id {shown(row.id)} is listed twice")
    }

    if approver.is_empty() { continue }
    approvals[key] = Approval {
      id: unicode.trim(row.id),
      path: row.path,
      sha256: row.sha256,
      approver,
    }
  }

  Order { name, approvals }
}

spec fn is_signed(row: Row) -> Bool { not unicode.trim(row.approver).is_empty() }

spec fn is_read_from(key: Str, approval: Approval, row: Row) -> Bool {
  is_signed(row)
    and key == unicode.name_key(row.id)
    and approval.path == row.path
    and approval.sha256 == row.sha256
    and approval.approver == unicode.trim(row.approver)
}

pub fn changed(id: Str) -> Unfit {
  Unfit { subject: id, why: "has changed since it was approved" }
}

pub fn Order.approval_of(self, id: Str) -> read Approval? { @approvals.get(id_key(id)) }

pub fn Order.signature_for(self, id: Str) -> Signature? {
  Signature { order: @name, approver: (try @approval_of(id)).approver }
}

// Returns true if someone has signed for this document, with this very file.
pub fn Order.approves(self, id: Str, path: Str, sha256: Str) -> Bool {
  claim result == any key, approval in @approvals {
    key == unicode.name_key(id) and approval.path == path and approval.sha256 == sha256
  }

  @approval_of(id) is some(approval) and approval.path == path and approval.sha256 == sha256
}
