// A small department for the tests that run the real main on a simulated machine, whose date is
// 2027-03-01.
import codec
import file_details
import io
import sha256
import sim
import server/scenarios { CommandResult, main_host, read_file, run_command, write_file }
import ./main

pub const catalog_header = "id,path,class,date,custodian,parent\n"

// M1's family is due, and so is M2's, whose attachment is already missing. M3 is retained.
pub const catalog_rows = """
  M1,mail/1.eml,mail,2019-03-01,Ann,
  A1,files/a.pdf,mail,2019-03-01,Bo,M1
  M2,mail/2.eml,mail,2020-05-01,Ann,
  A2,files/b.pdf,mail,2020-05-01,Ann,M2
  M3,mail/3.eml,mail,2026-01-01,Cy,

  """

pub const order_file = "orders/q1.csv"

// The commands, for the office's store and records.
pub const plan = "plan store records"
pub const propose = "propose store records"
pub const run = "run store records"
pub const recover = "recover store"
pub const certify = "certificate store"
pub const plan_by_order = "{plan} --order {order_file}"
pub const run_by_order = "{run} --order {order_file}"

const documents: List<(Text, Text)> = [
  ("files/a.pdf", "attached"),
  ("mail/1.eml", "one"),
  ("mail/2.eml", "two"),
  ("mail/3.eml", "three"),
]

pub fn with_office(scene: fn()) {
  scenarios.run(main.main, autostart: false, () => {
    write_file("records/catalog.csv", catalog_header + catalog_rows)
    write_file("records/retention.csv", "class,keep\nmail,3 years\ndeed,forever\n")
    write_file("records/holds.csv", "hold,scope,value\n")
    fill_store()
    scene()
  })
}

fn fill_store() {
  for (path, text) in documents { write_file("store/{path}", text) }
}

// Puts these rows in place of the office's records, and adds these files to the store.
pub fn set_records(catalog: [Str], holds: [Str], files: [Str]) {
  write_file("records/catalog.csv", catalog_header + lines(catalog))
  write_file("records/retention.csv", "class,keep\nmail,7 years\ndeed,3 years\ntax,1 year\n")
  write_file("records/holds.csv", "hold,scope,value\n" + lines(holds))
  for path in files { write_file("store/{path}", path) }
}

pub fn write_order(rows: [Str]) {
  write_file(order_file, "id,path,sha256,approver\n" + lines(rows))
}

// Signs every row of the proposal that these options give.
pub fn sign_proposal(options: Str = "") {
  proposed = run_command("{propose} {options}")
  expect proposed.exit_code == 0
  write_file(order_file, proposed.stdout.replace(",\n", ",Ann Lee\n"))
}

pub fn edit_order(was: Str, now: Str) {
  order = read_file(order_file) else panic("there's an order")
  expect order.count(was) == 1
  write_file(order_file, order.replace(was, now))
}

pub fn add_row(file: Str, row: Str) {
  path = "records/{file}"
  write_file(path, ((read_file(path) else panic("the office has that file")).bytes) + row + "\n")
}

pub fn correct_catalog(wrong: Str, right: Str) {
  catalog = read_file("records/catalog.csv") else panic("the office has that file")
  expect catalog.count(wrong) == 1
  write_file("records/catalog.csv", catalog.replace(wrong, right))
}

// Does something to the simulated machine's files, which has to succeed.
pub fn on_machine<T>(action: fn() -> T fails io.Error) -> T {
  main_host().run_function(() => action() catch e { panic("{e}") })
}

pub fn move(from: Path, to: Path) { on_machine(() => io.rename(from, to)) }

// Takes the lock that README.md tells an editor of the records to take.
pub fn lock_records() -> io.Lock { on_machine(() => io.lock("records/")) }

// The link is synced, so that it outlasts a power cut as the office's files do.
pub fn make_link(target: Path, at: Path) {
  on_machine(() => {
    file_details.make_symlink(target, at)
    io.sync_parent(at)
  })
}

pub fn make_unreadable(path: Path) { on_machine(() => file_details.chmod(path, 0o000)) }

pub fn hash(contents: [u8]) -> Text { codec.hex(sha256.sha256(contents)) }

pub fn lines(items: [Str]) -> Text { items.map(item => "{item}\n").join("") }

pub const all_files: List<Text> = ["files/a.pdf", "mail/1.eml", "mail/2.eml", "mail/3.eml"]

// Returns the files below this folder of the store, apart from the journal.
pub fn files_in(folder: Str) -> List<Text> {
  prefix = "store/{folder}"
  paths = main_host().edit_disk(disk => disk.files.keys())
  paths
    .filter_map(path => if path.starts_with("store/.dispose/journal/") {
      none
    } else {
      copy try path.strip_prefix(prefix)
    })
    .sorted()
}

// Says whether these contents are anywhere in the store, even aside.
pub fn survives(text: Str) -> Bool { files_in("").any(path => read_file("store/{path}") == text) }

// Returns how many of the two files of M1's family survive.
pub fn count_of_m1() -> Int { ["one", "attached"].count(text => survives(text)) }

pub fn not_mounted() -> CommandResult {
  CommandResult {
    exit_code: 2,
    stderr: "dispose: none of the catalog's files is in that store. Is it mounted?\n",
  }
}

pub fn no_journal() -> CommandResult {
  CommandResult { exit_code: 2, stderr: "dispose: no run has been recorded in that store\n" }
}

pub fn needs_order() -> CommandResult {
  CommandResult {
    exit_code: 2,
    stderr: "dispose: this store needs an order. Pass --order FILE, or --without-order\n",
  }
}

pub fn has_journal() -> Bool { on_machine(() => io.exists("store/.dispose/journal")) }

// Returns false if no run has got as far as starting a journal, so that recovery is refused.
pub fn recover_if_begun() -> Bool {
  was_begun = has_journal()
  outcome = run_command(recover)
  if was_begun { expect outcome.exit_code == 0 } else { expect outcome == no_journal() }
  was_begun
}

// The plan has this line, and some family needs attention.
pub fn expect_planned(line: Str) {
  planned = run_command(plan)
  expect planned.stdout.lines().has(line)
  expect planned.exit_code == 1
}

// The paths in each part of the certificate, sorted.
pub data Listed { destroyed: List<Text>, missing: List<Text> }

pub fn certified() -> Listed {
  outcome = run_command(certify)
  expect outcome.exit_code == 0
  (destroyed, missing) = outcome.stdout.cut_text("\nAlready missing")
  Listed {
    destroyed: paths_in(destroyed),
    missing: paths_in(missing else panic("it has both parts")),
  }
}

fn paths_in(section: Str) -> List<Text> {
  section.lines().filter_map(line => copy (try line.strip_prefix("  ")).cut(' ').0).sorted()
}

// Each of the office's files is either where it was, as it was, or gone and listed once.
pub fn expect_exact_account() {
  present = files_in("")
  listed = certified()
  expect (present + listed.destroyed).sorted() == all_files
  expect listed.missing.all(path => path == "files/b.pdf") and listed.missing.size <= 1
  for (path, text) in documents {
    if present.has(path) { expect read_file("store/{path}") == text }
  }
}

// Each of the office's files is where it was, as it was, and there's no certificate.
pub fn expect_untouched() {
  expect files_in("") == all_files and run_command(certify) == no_journal()
  for (path, text) in documents { expect read_file("store/{path}") == text }
}

// Starts a run, and pauses it just before one of its file operations to call `meanwhile` with its
// process. Returns that call's result, or none if the run ended before that operation. The pause
// is short, because `meanwhile` may wait for the run's lock, and a read that's paused for long
// fails.
pub fn interrupt_run<T>(operation: Int, meanwhile: concurrent fn(Int) -> T) -> T? {
  interrupt(run, operation, meanwhile)
}

pub fn interrupt<T>(command: Str, operation: Int, meanwhile: concurrent fn(Int) -> T) -> T? {
  (_, paused) = sim.pause_at_file_operation(operation, 1s, () => run_command(command), meanwhile)
  if operation == max_operations { expect paused is none }  // So no operation is left out.
  paused
}

// Leaves the store as a run leaves it that's killed at the first point where this is true. It's a
// binary search, so the condition has to stay true from then on.
pub fn kill_run_when(is_time: fn() -> Bool) {
  var low = 1, high = max_operations
  while low < high {
    middle = (low + high) / 2
    _ = kill_fresh_run(middle)
    if is_time() { high = middle } else { low = middle + 1 }
  }

  expect kill_fresh_run(low) and is_time()
}

fn kill_fresh_run(operation: Int) -> Bool {
  on_machine(() => io.remove_tree("store"))
  fill_store()
  interrupt_run(operation, process => sim.kill(process)) is not none
}

// No run in these tests makes this many file operations.
pub const max_operations = 250
