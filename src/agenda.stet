// Sets the plan beside what's on the disk, to say what a run does with each family.
import io
import ./catalog { Document }
import ./plan { Objection, Plan }
import ./store { Found }
import ./wording { shown }

// A document to dispose of, and its file, or none if that's already missing.
pub data Member { document: Document, file: io.Stat? }

pub type Course =
  | destroy(List<Member>)
  | keep(Objection)
  | blocked(why: Text)  // It's due, but someone has to look at it first.

pub data Family { name: Text, course: Course }

pub fn draw_up(plan: Plan, found: [Found]) -> List<Family> {
  plan.families().map(members => Family {
    name: plan.records.catalog.documents[members[0]].id,
    course: course_of(plan, found, members),
  })
}

fn course_of(plan: Plan, found: [Found], members: [Size]) -> Course {
  if plan.objection(members[0]) is some(objection) { return :keep(objection) }
  var due = List<Member>()
  for at in members {
    document = plan.records.catalog.documents[at]
    match found[at] {
      :file(stat) => due.push(Member { document, file: stat })
      :nothing => due.push(Member { document, file: none })
      :obstacle(why) => return :blocked("{shown(document.path)} {why}")
    }
  }

  :destroy(due)
}
