// Reads the department's three files from the records folder, and the order if there is one.
import io
import time { Date }
import ./catalog { Catalog }
import ./choice { Choice }
import ./holds { Holds, Listing }
import ./orders { Order }
import ./plan { Plan, Records }
import ./retention { Schedule }
import ./sheet
import ./spelling
import ./watched { Watched }
import ./wording { Refusal, shown }

pub data Source {
  folder: Path,
  order: Path?,
  choice: Choice?,
  today: Date,
  allow_unmatched_holds: Bool,
}

// A plan and its order, the files that they were made from, and the names in the holds that match
// nothing.
pub type Reading {
  pub readonly plan: Plan,
  pub readonly order: Order?,
  files: List<Watched>,
  unmatched: List<Listing>,
}

// A run fails with this when its Reading is no longer current, and then reads the records again.
pub data RecordsChanged {}

// Keeps out an editor that takes the folder's flock, and waits for one that has it.
pub fn Source.lock(self) -> io.Lock { io.Folder.open_to_read(@folder).lock(shared: true) }

pub fn Source.read(self) -> Reading {
  claim if succeeds { result.plan.today == @today }

  // An order that was given is never passed over, and it's watched with the other three files.
  claim if succeeds {
    (result.order is none) == (@order is none)
      and result.files.size == if @order is none { 3 } else { 4 }
  }

  lock = @lock()
  catalog = Watched.read("{@folder}/catalog.csv")
  schedule = Watched.read("{@folder}/retention.csv")
  holds = Watched.read("{@folder}/holds.csv")
  signed = @order.map(file => (orders.name_of(file), Watched.read(file)))
  _ = take lock

  records = Records {
    catalog: Catalog.parse(catalog.text) catch e { fail mistake_in("catalog.csv", e) },
    schedule: Schedule.parse(schedule.text) catch e { fail mistake_in("retention.csv", e) },
    holds: Holds.parse(holds.text) catch e { fail mistake_in("holds.csv", e) },
  }

  if @choice?.first_unknown(records.catalog) is some(name) {
    fail Refusal { message: "no document has the custodian {shown(name)}" }
  }

  unmatched = records.holds.unmatched(records.catalog)
  if not @allow_unmatched_holds and unmatched.first() is some(listing) {
    // The refusal has the name folded, and the warning has it as typed. The refusal came first, and
    // keeps its wording for whoever relies on it.
    problem = describe_unmatched(Listing { ..listing, name: spelling.folded(listing.name) })
    fail Refusal { message: "{problem}. Correct it, or pass --allow-unmatched-holds" }
  }

  var files: List<Watched> = [catalog, schedule, holds], order: Order? = none
  if take signed is some((name, file)) {
    order = Order.parse(name, file.text) catch e { fail mistake_in(shown(name), e) }
    files.push(file)
  }

  Reading { plan: Plan.new(records, @today), order, files, unmatched }
}

pub fn Reading.warn_of_unmatched(self) {
  for listing in @unmatched { io.print_error("dispose: {describe_unmatched(listing)}") }
}

// Any edit counts, since a new catalog row or a longer period protects a family as a hold does.
pub fn Reading.is_current(edit self) -> Bool {
  // There's a check for each of the files, and none has found a change.
  claim if succeeds and result {
    Watched.is_current.calls.size == @files.size and Watched.is_current never returned false
  }

  for edit file in @files {
    if not file.is_current() { return false }
  }

  true
}

fn mistake_in(file: Str, mistake: sheet.Mistake) -> Refusal {
  Refusal { message: "{file}: {mistake.message}" }
}

fn describe_unmatched(listing: Listing) -> Text {
  "holds.csv: hold {shown(listing.hold)} names {listing.scope.name} {shown(listing.name)}, "
    + "which isn't in the catalog"
}
