// dispose: destroys expired documents, and keeps those that are under a legal hold.
import cli
import io
import system
import time { Date }
import ./agenda { Agenda }
import ./aside
import ./certificate { Certificate }
import ./choice { Choice }
import ./deletion
import ./disposal { Session }
import ./journal { History }
import ./orders
import ./proposal
import ./records { Source }
import ./recovery
import ./report
import ./spelling { names_in }
import ./store
import ./survey
import ./wording { Refusal, shown }

// A document is only moved or removed by way of the functions that have the claims on that.
claim never uses aside.Aside.delete except [deletion.destroy]
claim never uses deletion.destroy except [deletion.set_aside_and_destroy]
claim never uses aside.Aside.move_in except [deletion.set_aside_and_destroy]
claim never uses deletion.set_aside_and_destroy except [disposal.Session.dispose_of]
claim never uses aside.Aside.put_back except [recovery.close]

// Nothing else writes, so a document can't be lost to a save or a rename that those claims miss.
claim never uses files except [
  files.read,
  io.Folder.lock,
  io.Folder.open_to_edit,
  journal.prepare,
  journal.save,
  journal.mark_begun,
  aside.prepare,
  aside.Aside.open,
  aside.Aside.move_in,
  aside.Aside.delete,
  aside.Aside.put_back,
  aside.Aside.sync,
  aside.Aside.sync_folders_of,
]

// A folder only gets a journal or an aside folder once it has been accepted as the store.
claim before journal.prepare(_) {
  journal.exists returned true or survey.check_is_mounted returned _
}

claim before aside.prepare(_) { survey.check_is_mounted returned _ }

// A family is only destroyed by a plan for a day that the clock has already shown, in UTC.
claim before deletion.destroy(_, _, _, reading) {
  any Clock.now() returned now { reading.plan.today == time.date(now) }
}

// Destroys expired documents, keeps those under a legal hold, and accounts for every deletion.
data Options { command: Command }

type Command =
  | plan(store: cli.File, records: cli.File, PlanOptions)  // show what a run would do
  | propose(store: cli.File, records: cli.File, ProposeOptions)  // list the due files, for signing
  | run(store: cli.File, records: cli.File, RunOptions)  // destroy the families that are due
  | recover(store: cli.File)  // settle an interrupted run, and destroy nothing more
  // list what was destroyed, and what was already missing
  | certificate(store: cli.File, CertificateOptions)

type Names = Text where not names_in(it).is_empty(), "needs at least one name"

data PlanOptions {
  order: cli.File?,             // plan for only what this signed proposal approves
  custodian: Names?,            // plan for only these people's documents, with ; between names
  on: Date?,                    // plan for this day instead of today
  allow_unmatched_holds: Bool,  // go on even if a hold matches nothing in the catalog
}

data ProposeOptions {
  custodian: Names?,            // propose only these people's documents, with ; between names
  on: Date?,                    // propose for this day instead of today
  allow_unmatched_holds: Bool,  // go on even if a hold matches nothing in the catalog
}

data RunOptions {
  order: cli.File?,             // destroy only what this signed proposal approves
  custodian: Names?,            // destroy only these people's documents, with ; between names
  without_order: Bool,          // destroy whatever is due, even in a store that has had an order
  allow_unmatched_holds: Bool,  // go on even if a hold matches nothing in the catalog
} where order is none or not without_order, "--order and --without-order can't both be given"

data CertificateOptions {
  order: cli.File?,  // list only the files under the order of this name
}

Options is cli.Cli { command as "COMMAND" }

PlanOptions is cli.Cli {
  order as "--order FILE", custodian as "--custodian NAMES", on as "--on DATE"
}

ProposeOptions is cli.Cli { custodian as "--custodian NAMES", on as "--on DATE" }
RunOptions is cli.Cli { order as "--order FILE", custodian as "--custodian NAMES" }
CertificateOptions is cli.Cli { order as "--order NAME" }

// Reads the history, for a command that changes nothing and holds the store's lock.
fn finished_history(root: io.Folder) -> History {
  history = journal.load(root)
  if history.unfinished is not none {
    fail Refusal { message: "a run was interrupted, so use `dispose recover` first" }
  }

  aside.check_empty(root)
  history
}

// Each of the two folders has a lock of its own, so with one folder we'd wait for ourselves.
fn check_apart(path: Path, source: Source) {
  if io.is_same_file(path, source.folder) {
    fail Refusal { message: "the records need a folder of their own, apart from the store's top" }
  }
}

// Makes the agenda for a command that changes nothing. `read_files` has the store's lock too, but
// the caller's printing doesn't, so that output that's left open in a pager can't hold up a run.
fn look_ahead(path: Path, source: Source, read_files: fn(io.Folder, edit Agenda)) -> Agenda {
  check_apart(path, source)
  root = io.Folder.open_to_read(path)
  lock = store.lock(root, is_shared: true)
  var ahead = Agenda.make(root, path, source, finished_history(root).ledger)
  read_files(root, edit ahead)
  _ = take lock

  ahead.reading.warn_of_unmatched()
  ahead
}

fn show_plan(path: Path, source: Source) -> u8 {
  claim never uses files except [files.read, io.Folder.lock]

  Agenda { reading, families } =
    look_ahead(path, source, (root, edit ahead) => ahead.foresee_hashes(root))
  for family in families { Console.print(report.describe(reading.plan, family)) }
  if families.any(report.needs_attention) { 1 } else { 0 }
}

fn propose(path: Path, source: Source) -> u8 {
  claim never uses files except [files.read, io.Folder.lock]

  var lines = List<Text>()
  Agenda { reading, families } = look_ahead(path, source, (root, edit ahead) => {
    lines = proposal.draft(root, ahead.reading.plan, edit ahead.families)
  })

  for line in lines { Console.print(line) }
  troubled = families.filter(report.needs_attention)
  for family in troubled { io.print_error(report.describe(reading.plan, family)) }
  if troubled.is_empty() { 0 } else { 1 }
}

fn run(path: Path, source: Source, without_order: Bool) -> u8 {
  // An order can't be forgotten. The session has recovered by then, so its last batch counts too.
  claim before Session.run(session, _, _, _) {
    source.order is not none or without_order or not session.needs_order()
  }

  check_apart(path, source)
  root = io.Folder.open_to_edit(path)
  var session = Session.open(root)
  if session.needs_order() and source.order is none and not without_order {
    fail Refusal { message: "this store needs an order. Pass --order FILE, or --without-order" }
  }

  session.run(root, path, source)
  Console.print(session.tally.summary())
  if session.tally.needing_attention > 0 { 1 } else { 0 }
}

fn recover(path: Path) -> u8 {
  root = io.Folder.open_to_edit(path)
  session = Session.open(root)
  journal.check_exists(root)
  Console.print(session.tally.files_summary())
  0
}

fn show_certificate(path: Path, order: Path?) -> u8 {
  claim never uses files except [files.read, io.Folder.lock]

  root = io.Folder.open_to_read(path)
  lock = store.lock(root, is_shared: true)
  history = finished_history(root)
  journal.check_exists(root)
  _ = take lock
  var certificate = Certificate.of(history.ledger)
  if order is some(file) { certificate.narrow_to(orders.name_of(file)) }
  certificate.print(io.real_path(path), Clock.now())
  0
}

fn source_of(
  records: cli.File,
  order: cli.File?,
  custodian: Names?,
  on: Date?,
  allow_unmatched_holds: Bool,
) -> Source {
  Source {
    folder: records.path(),
    order: order?.path(),
    choice: custodian.map(names => Choice.of(names)),
    today: on else time.date(Clock.now()),
    allow_unmatched_holds,
  }
}

fn perform(command: Command) -> u8 {
  match command {
    :plan(root, records, PlanOptions { order, custodian, on, allow_unmatched_holds }) => {
      show_plan(root.path(), source_of(records, order, custodian, on, allow_unmatched_holds))
    }
    :propose(root, records, ProposeOptions { custodian, on, allow_unmatched_holds }) => {
      propose(root.path(), source_of(records, order: none, custodian, on, allow_unmatched_holds))
    }
    :run(root, records, RunOptions { order, custodian, without_order, allow_unmatched_holds }) => {
      source = source_of(records, order, custodian, on: none, allow_unmatched_holds)
      run(root.path(), source, without_order)
    }
    :recover(root) => recover(root.path())
    :certificate(root, CertificateOptions { order }) => show_certificate(root.path(), order?.path())
  }
}

fn main() -> u8 {
  options = cli.read<Options>("dispose") catch e { return cli.report(e) }
  perform(options.command) catch e {
    message = match e {
      Refusal(refusal) => refusal.message
      io.Error(error) => "{error}"
    }

    io.report(2, "dispose: {system.unquoted_line(message)}")
  }
}
