// The lines that tell the operator what happens to each family.
import system { FsError }
import ./account { Item }
import ./agenda { Family }
import ./plan { Objection, Plan }
import ./wording { shown }

// Prints what a run does as it goes, and counts it.
pub type Tally {
  destroyed: Int = 0,
  missing: Int = 0,
  restored: Int = 0,
  held: Int = 0,
  pub readonly needing_attention: Int = 0,
}

pub fn Tally.new() -> Tally { Tally {} }

pub fn Tally.note_outcome(edit self, item: Item) {
  if item.state is :destroyed(_) {
    @destroyed += 1
    Console.print("destroyed {shown(item.path)}")
  } else if item.state is :missing(_) {
    @missing += 1
    Console.print("already missing {shown(item.path)}")
  }
}

pub fn Tally.note_restored(edit self, item: Item) {
  @restored += 1
  Console.print("restored {shown(item.path)}")
}

pub fn Tally.note_blocked(edit self, family: Str, why: Str) {
  @needing_attention += 1
  Console.print("blocked {shown(family)}: {why}")
}

pub fn Tally.note_new_plan(edit self) {
  @needing_attention = 0  // The new plan tries those families again.
  Console.print("the records have changed, so they're being read again")
}

pub fn Tally.disposed(self) -> Int { @destroyed + @missing }

// Says nothing of a family that isn't approved, or that isn't due yet and that nobody has signed
// for.
pub fn Tally.note_left(edit self, plan: Plan, family: Family) {
  if family.course is :keep(Objection { reason: :held(_), .. }) {
    @held += 1
  } else if needs_attention(family) {
    @needing_attention += 1
  } else if not (family.course is :keep(_) and family.has_approved_member) {
    return
  }

  Console.print(describe(plan, family))
}

pub fn Tally.files_summary(self) -> Text {
  "Files: {@destroyed} destroyed, {@missing} already missing, {@restored} restored."
}

pub fn Tally.summary(self) -> Text {
  "{@files_summary()} Families: {@held} on hold, {@needing_attention} needing attention."
}

pub fn print_stranded(item: Item, place: Str, reason: FsError) {
  Console.print("can't restore {shown(item.path)} from {place}: {reason}")
}

pub fn describe(plan: Plan, family: Family) -> Text {
  name = shown(family.name)
  loss = if family.destroyed_before == 0 {
    ""
  } else {
    " ({family.destroyed_before} of {family.rows.size.with_noun("file", "files")} already destroyed)"
  }

  match family.course {
    :keep(objection) => "keep {name}: {explain(plan, objection)}{loss}"
    :unapproved => "keep {name}: not approved{loss}"
    :blocked(why) => "blocked {name}: {why}{loss}"
    :destroy(members) => {
      files = members.map(member => {
        "{shown(member.document.path)}{if member.file is none { " (already missing)" } else { "" }}"
      })

      "destroy {name}: {files.join(", ")}"
    }
  }
}

// A hold, a retention period or no approval at all is routine. Anything else that keeps a family
// needs a person.
pub fn needs_attention(family: Family) -> Bool {
  match family.course {
    :keep(objection) => objection.reason is :unscheduled
    :blocked(_) => true
    :unapproved | :destroy(_) => false
  }
}

fn explain(plan: Plan, objection: Objection) -> Text {
  document = plan.records.catalog.documents[objection.member]
  id = shown(document.id)
  match objection.reason {
    :held(hold) => "hold {shown(hold)} covers {id}"
    :unscheduled => "{id} is of class {shown(document.class)}, which has no retention period"
    :undated => "{id} has no date"
    :permanent => "{id} is retained forever"
    :retained(through) => "{id} is retained through {through}"
  }
}
