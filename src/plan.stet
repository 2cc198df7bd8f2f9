// Groups the catalog into families, and decides which of them the records allow us to destroy.
import graph
import time { Date }
import ./catalog { Catalog, Document, Link }
import ./holds { Holds }
import ./retention { Schedule }

pub data Records { catalog: Catalog, schedule: Schedule, holds: Holds }

// Why a document has to be kept.
pub type Reason =
  | held(hold: Text)
  | unscheduled  // The schedule doesn't have its class.
  | undated
  | permanent
  | retained(through: Date)

// Why a family has to be kept. `member` is the position in the catalog of the document at issue.
pub data Objection { member: Size, reason: Reason }

// A family is named by the position in the catalog of its first member.
pub type Plan {
  pub readonly records: Records,
  pub readonly today: Date,
  family_of: List<Size>,
  objections: Map<Size, Objection>,
}
  claim @family_of.size == @records.catalog.documents.size
  claim every link in @records.catalog.links {
    @family_of.get(link.attachment) == @family_of.get(link.parent)
  }
  claim every at, document in @records.catalog.documents {
    @objections.has(@family_of[at]) or is_disposable(@records, document, @today)
  }
  // A family is only kept for the sake of one of its own members.
  claim every family, objection in @objections {
    objection.member < @family_of.size
      and @family_of[objection.member] == family
      and not is_disposable(@records, @records.catalog.documents[objection.member], @today)
  }

fn reason_to_keep(records: Records, document: Document, today: Date) -> Reason? {
  claim (result is none) == is_disposable(records, document, today)

  if records.holds.on(document) is some(hold) { return :held(hold) }
  period = records.schedule.period_of(document.class) else return :unscheduled
  start = document.date else return :undated
  if period.has_ended(start, today) { return none }
  :retained(period.last_day(start) else return :permanent)
}

spec fn is_disposable(records: Records, document: Document, today: Date) -> Bool {
  records.holds.on(document) is none
    and records.schedule.period_of(document.class) is some(period)
    and document.date is some(start)
    and period.has_ended(start, today)
}

// A family is reported by its weightiest reason.
fn Reason.weight(self) -> (Int, Int) {
  match self {
    :held(_) => (4, 0)
    :unscheduled => (3, 0)
    :permanent => (2, 0)
    :undated => (1, 0)
    :retained(through) => (0, through.day_number())
  }
}

fn group(count: Size, links: [Link]) -> List<Size> {
  proved require every link in links { link.attachment < count and link.parent < count }
  claim result.size == count
  claim every link in links { result.get(link.attachment) == result.get(link.parent) }

  var sets = graph.UnionFind.new()
  for at, link in links {
    invariant every joined in links[..at] {
      sets.smallest_in_set(joined.attachment) == sets.smallest_in_set(joined.parent)
    }

    _ = sets.union(link.attachment, link.parent)
  }

  sets.labels(count)
}

pub fn Plan.new(take records: Records, today: Date) -> Plan {
  family_of = group(records.catalog.documents.size, records.catalog.links)
  var objections = Map<Size, Objection>()
  for member, document in records.catalog.documents {
    reason = reason_to_keep(records, document, today) else continue
    family = family_of[member]
    if objections.get(family) is some(known) and known.reason.weight() >= reason.weight() {
      continue
    }

    objections[family] = Objection { member, reason }
  }

  Plan { records, today, family_of, objections }
}

// Returns each family's members, all in the catalog's order.
pub fn Plan.families(self) -> List<List<Size>> {
  // No document is left out, and no list mixes two families or has only a part of one.
  claim every member in 0..@family_of.size {
    any family in result { family.has(member) }
  }

  claim every family in result {
    family.size > 0 and every member in family {
      member < @family_of.size and @family_of[member] == @family_of[family[0]]
    }
  }

  claim every family in result {
    every member, name in @family_of {
      if name == @family_of[family[0]] { family.has(member) }
    }
  }

  var members = Map<Size, List<Size>>()
  for member, family in @family_of {
    invariant every name, list in members {
      list.size > 0 and every at in list { at < member and @family_of[at] == name }
    }

    invariant every at in 0..member { members.get(@family_of[at]) is some(list) and list.has(at) }

    members.get_or_insert(family, []).push(member)
  }

  members.values()
}

pub fn Plan.are_one_family(self, one: Size, other: Size) -> Bool {
  @family_of[one] == @family_of[other]
}

// Returns why this member's family has to be kept, or none if it's due to be destroyed.
pub fn Plan.objection(self, member: Size) -> Objection? { @objections.get(@family_of[member]) }

// Returns true if the catalog has this document, with this file, and its family is due.
pub fn Plan.clears(self, id: Str, path: Str) -> Bool {
  claim if result {
    any member, document in @records.catalog.documents {
      document.path == path and @objection(member) is none
    }
  }

  @records.catalog.position_of(id) is some(member)
    and @records.catalog.documents[member].path == path
    and @objection(member) is none
}

// Attachments and their parents share one fate, so this holds for the whole of a family.
pub proof fn nothing_protected_is_due(plan: Plan) {
  claim every link in plan.records.catalog.links {
    plan.objection(link.attachment) == plan.objection(link.parent)
  }

  claim every member, document in plan.records.catalog.documents {
    if plan.objection(member) is none { is_disposable(plan.records, document, plan.today) }
  }
}
