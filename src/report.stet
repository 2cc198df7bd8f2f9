// The lines that tell the operator what happens to each family.
import ./plan { Objection, Plan }
import ./wording { shown }

pub fn explain(plan: Plan, objection: Objection) -> Text {
  document = plan.records.catalog.documents[objection.member]
  id = shown(document.id)
  match objection.reason {
    :held(hold) => "hold {shown(hold)} covers {id}"
    :unscheduled => "{id} is of class {shown(document.class)}, which has no retention period"
    :undated => "{id} has no date"
    :permanent => "{id} is retained forever"
    :retained(through) => "{id} is retained through {through}"
  }
}
