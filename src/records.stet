// Reads the department's three files from the records folder.
import io
import time { Date }
import ./catalog { Catalog }
import ./holds { Holds }
import ./plan { Plan, Records }
import ./retention { Schedule }
import ./sheet
import ./watched { Watched }
import ./wording { Refusal, shown }

pub data Source { folder: Path, today: Date, allow_unmatched_holds: Bool }

// A plan, and the files that it was made from.
pub type Reading { pub readonly plan: Plan, files: List<Watched> }

// Keeps out an editor that takes the folder's flock, and waits for one that has it.
pub fn Source.lock(self) -> io.Lock { io.Folder.open_to_read(@folder).lock(shared: true) }

pub fn Source.read(self) -> Reading {
  lock = @lock()
  catalog = Watched.read("{@folder}/catalog.csv")
  schedule = Watched.read("{@folder}/retention.csv")
  holds = Watched.read("{@folder}/holds.csv")
  _ = take lock

  records = Records {
    catalog: Catalog.parse(catalog.text) catch e { fail mistake_in("catalog.csv", e) },
    schedule: Schedule.parse(schedule.text) catch e { fail mistake_in("retention.csv", e) },
    holds: Holds.parse(holds.text) catch e { fail mistake_in("holds.csv", e) },
  }

  if not @allow_unmatched_holds { check_holds_match(records) }
  Reading { plan: Plan.new(records, @today), files: [catalog, schedule, holds] }
}

// Any edit counts, since a new catalog row or a longer period protects a family as a hold does.
pub fn Reading.is_current(edit self) -> Bool {
  // There's a check for each of the files, and none has found a change.
  claim if succeeds and result {
    Watched.is_current.calls.size == @files.size and Watched.is_current never returned false
  }

  for edit file in @files {
    if not file.is_current() { return false }
  }

  true
}

fn mistake_in(file: Str, mistake: sheet.Mistake) -> Refusal {
  Refusal { message: "{file}: {mistake.message}" }
}

fn check_holds_match(records: Records) {
  for target, hold in records.holds.unmatched(records.catalog) {
    fail Refusal {
      message: "holds.csv: hold {shown(hold)} names {target.scope.name} {shown(target.name)}, "
        + "which isn't in the catalog. Correct it, or pass --allow-unmatched-holds",
    }
  }
}
