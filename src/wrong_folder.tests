// Commands that are given the wrong folder, or a store that isn't mounted.
import io
import server/scenarios { CommandResult, main_host, remove_file, run_command, write_file }
import ./office {
  add_row, certify, lines, make_link, no_journal, not_mounted, on_machine, plan, recover, run,
  set_records, with_office,
}

with scenarios

const rows: List<Str> = [
  "M1,m.eml,mail,2015-03-01,Ann,",
  "D1,d.pdf,deed,2015-03-01,Bo,",
  "T1,t.pdf,tax,2015-03-01,Cy,",
]

test "a folder with none of the catalog's files gets no run, and then no certificate" {
  with_office(() => {
    set_records(rows, holds: [], files: ["unrelated.txt"])
    expect run_command(run) == not_mounted()
    expect run_command(recover) == no_journal()
    expect run_command(certify) == no_journal()
  })
}

test "recovery doesn't start a journal" {
  with_office(() => {
    expect run_command(recover) == no_journal()
    expect run_command(certify) == no_journal()
  })
}

test "one file is enough for a run to go on, even if it's held" {
  with_office(() => {
    set_records(rows, holds: ["Smith,document,T1"], files: ["t.pdf"])
    expect run_command(run) == CommandResult {
      stdout: lines([
        "already missing m.eml",
        "already missing d.pdf",
        "keep T1: hold Smith covers T1",
        "Files: 0 destroyed, 2 already missing, 0 restored. Families: 1 on hold, 0 needing attention.",
      ]),
    }
  })
}

// Every name in the store, with its size and its time.
fn snapshot() -> List<(Text, io.Stat)> {
  entries = on_machine(() => io.walk("store", _ => true))
  entries.map(entry => (entry.name, entry.stat))
}

// What may be at the path box/x.
table Thing          | is_something: Bool {
  nothing            | false
  empty_box          | false
  file_for_box       | false
  dead_link_for_box  | false
  link_to_empty_box  | false
  link_to_full_box   | true
  file               | true
  folder             | true
  dead_link          | true
  file_we_cannot_see | true
}

fn place(thing: Thing) {
  match thing {
    :nothing => {}
    :empty_box => write_file("store/box/y", "y")
    :file_for_box => write_file("store/box", "box")
    :dead_link_for_box => make_link("nowhere", "store/box")
    :link_to_empty_box => make_link("mail", "store/box")
    :link_to_full_box => {
      write_file("elsewhere/x", "x")
      make_link("../elsewhere", "store/box")
    }
    :file => write_file("store/box/x", "x")
    :folder => write_file("store/box/x/y", "y")
    :dead_link => {
      write_file("store/box/y", "y")
      make_link("nowhere", "store/box/x")
    }
    :file_we_cannot_see => {
      write_file("store/box/x", "x")
      main_host().edit_disk(disk => { disk.denied = ["store/box/x"] })
    }
  }
}

type Past = no_journal | empty_journal | one_destroyed | one_missing

fn live_through(past: Past) {
  kept = "K1,mail/3.eml,mail,,,"
  match past {
    :no_journal => return
    :empty_journal => set_records([kept], holds: [], files: [])
    :one_destroyed => set_records(["P1,past,mail,2001-01-01,,"], holds: [], files: ["past"])
    :one_missing => set_records([kept, "P1,past,mail,2001-01-01,,"], holds: [], files: [])
  }

  expect run_command(run).exit_code == 0
}

test "a folder is refused, and left as it was, just when nothing shows that it's the store" {
  with_office(() => {
    (past, thing) = (each(Past.all), each(Thing.all))
    live_through(past)
    place(thing)
    set_records(rows + ["X1,box/x,mail,{each("2001-01-01", "")},,"], holds: [], files: [])
    is_wrong = past is :no_journal | :empty_journal and not thing.is_something
    before = if is_wrong { snapshot() } else { [] }
    for command in [plan, run] {
      outcome = run_command(command)
      if is_wrong {
        expect outcome == not_mounted() and snapshot() == before
      } else {
        expect outcome.stderr == "" and outcome.stdout.contains("m.eml")
      }
    }
  })
}

// Stet notes that this simulation has no write to interrupt, which is just what it checks.
test "whatever fails, no command changes the wrong folder" {
  with_office(() => {
    set_records(rows, holds: [], files: [])
    before = snapshot()
    command = each(run, recover)
    _ = simulate(() => run_command(command))
    expect snapshot() == before
  })
}

test "a run that refuses its records creates nothing" {
  with_office(() => {
    file = each("catalog.csv", "retention.csv", "holds.csv")
    match each(0..3) {
      0 => add_row(file, "short")
      1 => remove_file("records/{file}")
      else => add_row("holds.csv", "H1,document,M11")
    }

    before = snapshot()
    expect run_command(run).exit_code == 2 and snapshot() == before
  })
}

test "a catalog with no rows isn't refused, and its run is recorded" {
  with_office(() => {
    set_records([], holds: [], files: [])
    expect run_command(plan) == CommandResult {}
    expect run_command(run).exit_code == 0 and run_command(recover).exit_code == 0
    expect run_command(certify).stdout.contains("Destroyed: 0 files")
  })
}
