// Sets the plan beside the disk, the ledger, any order and any choice of custodians, to say what a
// run does with each family.
import io
import ./account { Ledger }
import ./catalog { Document }
import ./choice { Choice }
import ./orders { Order, no_file }
import ./plan { Objection, Plan }
import ./records { Reading, Source }
import ./store { Found }
import ./survey
import ./wording { Unfit, shown }

// A document to dispose of, and its file, or none if that's already missing.
pub data Member { document: Document, file: io.Stat? }

pub type Course =
  | destroy(List<Member>)
  | keep(Objection)
  | unapproved          // It's due, but the order has none of it.
  | blocked(why: Text)  // It's due, but someone has to look at it first.

pub data Family {
  name: Text,
  course: Course,
  rows: List<Size>,  // the positions in the catalog of all its members, even those that have gone
  destroyed_before: Size,
  has_approved_member: Bool,
}

pub data Agenda { reading: Reading, families: List<Family> }

// Reads the records and surveys the store, whose lock the caller holds. A due family's files aren't
// hashed yet, since a run does that once they're aside.
pub fn Agenda.make(root: io.Folder, path: Path, source: Source, ledger: Ledger) -> Agenda {
  // What's due is the catalog's, isn't kept by the plan, and is chosen.
  claim if succeeds {
    every family in result.families {
      every member in due_in(family.course) {
        (any at, document in result.reading.plan.records.catalog.documents {
          member.document == document and result.reading.plan.objection(at) is none
        }) and if source.choice is some(chosen) { chosen.includes(member.document) }
      }
    }
  }

  claim if succeeds { result.reading.plan.today == source.today }

  reading = source.read()
  found = survey.of(path, reading.plan)
  survey.check_is_mounted(path, reading.plan.records.catalog.documents, found, ledger)
  var families = draw_up(reading.plan, found, ledger, reading.order, source.choice)
  if reading.order is some(order) {
    // A family that has plainly changed is hashed here, so that its line names its first change.
    block_unfit(edit families, (_, members) => {
      if not members.all(member => looks_unchanged(order, member)) {
        check_unchanged(root, order, members)
      }
    })
  }

  Agenda { reading, families }
}

// Finds out, without moving anything, what a run's hashing would find under an order.
pub fn Agenda.foresee_hashes(edit self, root: io.Folder) {
  order = @reading.order else return
  block_unfit(edit @families, (_, members) => check_unchanged(root, order, members))
}

// Gives `check` each due family's name and members, and blocks those that it fails.
pub fn block_unfit(edit families: [Family], check: fn(Str, [Member]) fails Unfit) {
  // It only ever blocks, so it adds nothing to what's to be destroyed.
  claim families.size == old families.size
  claim every at, family in families {
    family == (old families)[at] or family.course is :blocked(_)
  }

  for edit family in families {
    :destroy(members) = family.course else continue
    check(family.name, members) catch e { family.course = :blocked(e.describe()) }
  }
}

fn looks_unchanged(order: Order, member: Member) -> Bool {
  order.approval_of(member.document.id) is some(approval)
    and approval.path == member.document.path
    and (approval.sha256 == no_file) == (member.file is none)
}

// Fails at the first member whose row in the order isn't what we'd propose now.
fn check_unchanged(root: io.Folder, order: Order, members: [Member]) {
  for member in members {
    Document { id, path, .. } = member.document
    if not order.approves(id, path, member.sha256(root)) { fail orders.changed(id) }
  }
}

// Returns what a proposal has in this member's `sha256` column.
pub fn Member.sha256(self, root: io.Folder) -> Text {
  if @file is none { return no_file }
  path = @document.path
  content = store.content_of(root.open(path)) catch e { fail store.unreadable(path, e) }
  content.sha256
}

// Leaves out the families that earlier runs have finished with, and those that aren't chosen.
fn draw_up(
  plan: Plan,
  found: [Found],
  ledger: Ledger,
  order: Order?,
  choice: Choice?,
) -> List<Family> {
  // Only the catalog's own documents are on the agenda, and none that the plan keeps.
  claim every family in result {
    every member in due_in(family.course) {
      any at, document in plan.records.catalog.documents {
        member.document == document and plan.objection(at) is none
      }
    }
  }

  // What's to be destroyed is one of the plan's families, and all that's left of it.
  claim every family in result {
    if family.course is :destroy(due) {
      any members in plan.families() {
        family.name == plan.records.catalog.documents[members[0]].id and every at in members {
          at < found.size and is_covered(due, ledger, plan.records.catalog.documents[at], found[at])
        }
      }
    }
  }

  // Under an order, someone has signed for every member that's to go.
  claim if order is some(signed) {
    every family in result {
      every member in due_in(family.course) { signed.approval_of(member.document.id) is not none }
    }
  }

  // Nobody else's document goes with the chosen ones.
  claim if choice is some(chosen) {
    every family in result {
      every member in due_in(family.course) { chosen.includes(member.document) }
    }
  }

  documents = plan.records.catalog.documents
  var families = plan.families().filter_map(members => {
    if choice is some(chosen) and not has_chosen_member(documents, found, ledger, chosen, members) {
      return none
    }

    Family {
      name: documents[members[0]].id,
      course: try course_of(plan, found, ledger, order, choice, members),
      rows: members,
      destroyed_before: members.count(at => ledger.was_destroyed(documents[at].id)),
      has_approved_member: order is some(signed)
        and members.any(at => signed.approval_of(documents[at].id) is not none),
    }
  })

  if order is some(signed) { families.append(unknown_approvals(plan, ledger, signed)) }
  families
}

// Goes by the members that are left, if any are, so that a family whose chosen members have all
// gone is someone else's.
fn has_chosen_member(
  documents: [Document],
  found: [Found],
  ledger: Ledger,
  choice: Choice,
  members: [Size],
) -> Bool {
  left = members_left(documents, found, ledger, members)
  (if left.is_empty() { members } else { left[..] }).any(at => choice.includes(documents[at]))
}

// Leaves out the members that have no file and are already on the certificate.
fn members_left(
  documents: [Document],
  found: [Found],
  ledger: Ledger,
  members: [Size],
) -> List<Size> {
  claim every at in members {
    at < found.size
      and (result.has(at)
        or (at < documents.size and is_covered([], ledger, documents[at], found[at])))
  }

  claim every at in result {
    members.has(at)
      and at < found.size
      and (found[at] is not :nothing
        or (at < documents.size and not ledger.was_destroyed(documents[at].id)))
  }

  members.filter(at => not (found[at] is :nothing and is_accounted_for(ledger, documents[at])))
}

fn is_accounted_for(ledger: Ledger, document: Document) -> Bool {
  ledger.was_destroyed(document.id)
    or ledger.was_destroyed_at(document.path, document.date)
    or ledger.entry(document.id)?.path == document.path
}

// An approved id that we don't know counts as a family of its own.
fn unknown_approvals(plan: Plan, ledger: Ledger, order: Order) -> List<Family> {
  order.approvals.values()
    .filter(
      approval => plan.records.catalog.position_of(approval.id) is none
        and ledger.entry(approval.id) is none
    )
    .map(approval => Family {
      name: approval.id,
      course: :blocked("it's approved, but isn't in the catalog"),
      rows: [],
      destroyed_before: 0,
      has_approved_member: true,
    })
}

fn course_of(
  plan: Plan,
  found: [Found],
  ledger: Ledger,
  order: Order?,
  choice: Choice?,
  members: [Size],
) -> Course? {
  // A family is only destroyed or finished with if it's due, and then no member is left out.
  claim if result is none | some(:destroy(_)) { plan.objection(members[0]) is none }
  claim if result is none | some(:destroy(_)) {
    every at in members {
      at < found.size
        and is_covered(due_in(result), ledger, plan.records.catalog.documents[at], found[at])
    }
  }

  claim every member in due_in(result) {
    any at in members { member.document == plan.records.catalog.documents[at] }
  }

  claim if order is some(signed) {
    every member in due_in(result) { signed.approval_of(member.document.id) is not none }
  }

  claim if choice is some(chosen) {
    every member in due_in(result) { chosen.includes(member.document) }
  }

  // Nothing is disposed of twice.
  claim every member in due_in(result) { not ledger.was_destroyed(member.document.id) }

  if plan.objection(members[0]) is some(objection) { return :keep(objection) }
  var due = List<Member>()
  documents = plan.records.catalog.documents
  left = members_left(documents, found, ledger, members)
  for done, at in left {
    invariant due.size == done and every place, member in due {
      member.document == documents[left[place]] and match found[left[place]] {
        :file(stat) => member.file == stat
        :nothing => member.file is none
        :obstacle(_) => false
      }
    }

    document = documents[at]
    match found[at] {
      :file(_) if ledger.was_destroyed(document.id) => {
        return :blocked("{shown(document.id)} was destroyed, but there's a file at its path again")
      }
      :file(stat) => due.push(Member { document, file: stat })
      :nothing => due.push(Member { document, file: none })
      :obstacle(why) => return :blocked("{shown(document.path)} {why}")
    }
  }

  if due.is_empty() { return none }
  if order is some(signed) and course_unless_approved(signed, due) is some(course) { return course }

  // A family goes whole or not at all, so one member that isn't chosen keeps the others too.
  if choice is some(chosen)
      and due.first_where(member => not chosen.includes(member.document)) is some(member) {
    return :blocked("{shown(member.document.id)} isn't chosen by --custodian")
  }

  :destroy(due)
}

// Returns none if every member is approved.
fn course_unless_approved(order: Order, due: [Member]) -> Course? {
  if due.all(member => order.approval_of(member.document.id) is none) { return :unapproved }
  if due.first_where(member => order.approval_of(member.document.id) is none) is some(member) {
    return :blocked("{shown(member.document.id)} isn't approved")
  }

  none
}

pub spec fn due_in(course: Course?) -> [Member] {
  if course is some(:destroy(due)) { due } else { [] }
}

// The document is about to be disposed of, or else it has no file and the certificate already says
// why. That it was missing from some other path says nothing of this one.
spec fn is_covered(due: [Member], ledger: Ledger, document: Document, found: Found) -> Bool {
  match found {
    :file(stat) => any member in due { member.document == document and member.file == stat }
    :nothing => (any member in due { member.document == document and member.file is none })
      or (ledger.entry(document.id) is some(entry)
        and (entry.state is :destroyed(_) or entry.path == document.path))
      or ledger.was_destroyed_at(document.path, document.date)
    :obstacle(_) => false
  }
}
