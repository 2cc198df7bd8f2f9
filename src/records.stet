// Reads the department's three files from the records folder.
import io
import time { Date }
import ./catalog { Catalog }
import ./holds { Holds }
import ./plan { Plan, Records }
import ./retention { Schedule }
import ./sheet
import ./wording { Refusal, shown }

pub data Source { folder: Path, today: Date, allow_unmatched_holds: Bool }

pub fn Source.read_plan(self) -> Plan {
  records = Records {
    catalog: @parse("catalog.csv", text => Catalog.parse(text)),
    schedule: @parse("retention.csv", text => Schedule.parse(text)),
    holds: @parse("holds.csv", text => Holds.parse(text)),
  }

  if not @allow_unmatched_holds { check_holds_match(records) }
  Plan.new(records, @today)
}

fn Source.parse<T: Owned>(self, name: Str, parse: fn(Str) -> T fails sheet.Mistake) -> T {
  text = io.read_text("{@folder}/{name}")
  parse(text) catch e { fail Refusal { message: "{name}: {e.message}" } }
}

fn check_holds_match(records: Records) {
  for target, hold in records.holds.unmatched(records.catalog) {
    fail Refusal {
      message: "holds.csv: hold {shown(hold)} names {target.scope.name} {shown(target.name)}, "
        + "which isn't in the catalog. Correct it, or pass --allow-unmatched-holds",
    }
  }
}
