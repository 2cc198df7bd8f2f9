// The lines that tell the operator what happens to each family.
import ./agenda { Family }
import ./plan { Objection, Plan }
import ./wording { shown }

pub fn describe(plan: Plan, family: Family) -> Text {
  name = shown(family.name)
  match family.course {
    :keep(objection) => "keep {name}: {explain(plan, objection)}"
    :blocked(why) => "blocked {name}: {why}"
    :destroy(members) => {
      files = members.map(member => {
        "{shown(member.document.path)}{if member.file is none { " (already missing)" } else { "" }}"
      })

      "destroy {name}: {files.join(", ")}"
    }
  }
}

// A hold or a retention period is routine. Anything else that keeps a family needs a person.
pub fn needs_attention(family: Family) -> Bool {
  match family.course {
    :keep(objection) => objection.reason is :unscheduled
    :blocked(_) => true
    :destroy(_) => false
  }
}

fn explain(plan: Plan, objection: Objection) -> Text {
  document = plan.records.catalog.documents[objection.member]
  id = shown(document.id)
  match objection.reason {
    :held(hold) => "hold {shown(hold)} covers {id}"
    :unscheduled => "{id} is of class {shown(document.class)}, which has no retention period"
    :undated => "{id} has no date"
    :permanent => "{id} is retained forever"
    :retained(through) => "{id} is retained through {through}"
  }
}
