import file_details
import io
import system
import server/scenarios {
  CommandResult, check_concurrent, main_host, read_file, remove_file, run_command, start_command,
  wait, write_file,
}
import ./office {
  Listed, add_row, all_files, catalog_header, catalog_rows, certified, files_in, interrupt_run,
  lines, lock_records, max_operations, move, on_machine, plan, recover, run, run_by_order,
  sign_proposal, survives, with_office,
}

with scenarios

test "a run destroys what's due, and the next has nothing to do" {
  with_office(() => {
    expect run_command(run) == CommandResult {
      stdout: lines([
        "destroyed mail/1.eml",
        "destroyed files/a.pdf",
        "destroyed mail/2.eml",
        "already missing files/b.pdf",
        "Files: 3 destroyed, 1 already missing, 0 restored. Families: 0 on hold, 0 needing attention.",
      ]),
    }

    expect files_in("") == ["mail/3.eml"]
    expect run_command(run).stdout.starts_with("Files: 0 destroyed, 0 already missing")
  })
}

test "a hold on an attachment keeps its family until it's released" {
  with_office(() => {
    add_row("holds.csv", "H1,document,A1")
    expect run_command(run).stdout.contains("keep M1: hold H1 covers A1\n")
    expect files_in("") == ["files/a.pdf", "mail/1.eml", "mail/3.eml"]
    write_file("records/holds.csv", "hold,scope,value\n")
    expect run_command(run).exit_code == 0 and files_in("") == ["mail/3.eml"]
  })
}

test "a family that can't be set aside whole is put back, and the others go on" {
  with_office(() => {
    write_file("store/disk2/c.pdf", "far")
    main_host().edit_disk(disk => {
      disk.folders["store/disk2"] = true
      disk.mount("store/disk2")
    })

    add_row("catalog.csv", "A3,disk2/c.pdf,mail,2019-03-01,,M1")
    outcome = run_command(run)
    expect outcome.exit_code == 1
    expect outcome.stdout.starts_with("blocked M1: disk2/c.pdf can't be set aside")
    expect files_in("") == ["disk2/c.pdf", "files/a.pdf", "mail/1.eml", "mail/3.eml"]
  })
}

test "a missing file that turns up is destroyed, but one in a destroyed file's place isn't" {
  with_office(() => {
    _ = run_command(run)
    write_file("store/files/b.pdf", "found")
    write_file("store/mail/1.eml", "another")
    expect run_command(run) == CommandResult {
      exit_code: 1,
      stdout: lines([
        "destroyed files/b.pdf",
        "blocked M1: M1 was destroyed, but there's a file at its path again (2 of 2 files already destroyed)",
        "Files: 1 destroyed, 0 already missing, 0 restored. Families: 0 on hold, 1 needing attention.",
      ]),
    }
  })
}

test "a plan changes nothing" {
  with_office(() => expect run_command(plan).exit_code == 0 and files_in("") == all_files)
}

test "two commands at once act as if one ran after the other" {
  with_office(() => check_concurrent(run, each(run, plan), reads: [plan], busy: [
    "another command is using the store",
  ]))
}

test "whenever a folder is swapped for a link, nothing outside the store is touched" {
  with_office(() => {
    write_file("elsewhere/a.pdf", "outside")
    _ = interrupt_run(each(1..=max_operations), _ => on_machine(() => {
      io.rename("store/files", "store/old-files")
      file_details.make_symlink("../elsewhere", "store/files")
    }))

    expect read_file("elsewhere/a.pdf") == "outside"

    // A file isn't put back through the link either, so the operator has to clear the way.
    on_machine(() => io.remove_tree("store/files"))
    expect run_command(recover).exit_code == 0
    expect certified().destroyed.has("files/a.pdf") == not survives("attached")
  })
}

test "whenever a missing file turns up, it's either left or certified as destroyed" {
  with_office(() => {
    _ = interrupt_run(each(1..=max_operations), _ => write_file("store/files/b.pdf", "late"))
      else return
    expect certified().destroyed.has("files/b.pdf") == not survives("late")
    expect certified().destroyed.has("mail/2.eml") == not survives("two")
  })
}

fn has_saved_intent() -> Bool { read_file("store/.dispose/journal/000001.json") is not none }

test "a file that's there before the intent is saved isn't certified as missing" {
  with_office(() => {
    is_late = interrupt_run(each(1..=max_operations), _ => {
      write_file("store/files/b.pdf", "late")
      has_saved_intent()
    })

    if is_late == false { expect certified().missing.is_empty() }
  })
}

test "a file in a destroyed attachment's place blocks the members that came before it too" {
  with_office(() => {
    _ = run_command(run)
    write_file("store/files/a.pdf", "another")
    write_file("store/cover.txt", "cover")
    write_file(
      "records/catalog.csv",
      catalog_header + "C1,cover.txt,mail,2001-01-01,,M1\n" + catalog_rows,
    )
    expect run_command(run).exit_code == 1
    expect files_in("") == ["cover.txt", "files/a.pdf", "mail/3.eml"]
  })
}

// Makes the change once everything is aside and hashed, while the run waits for the records' lock.
// Returns what the run prints.
fn run_with_late_change(
  change: fn() fails io.Error,
  command: Str = run,
  exit_code: Int = 1,
) -> Text {
  process = start_command(command)
  while files_in(".dispose/aside/").is_empty() { wait(1ms) }
  lock = lock_records()
  wait(1m)
  expect files_in(".dispose/aside/").size == 3
  on_machine(change)
  _ = take lock
  expect process.wait_for_exit(1m) == exit_code
  process.stdout()
}

test "a missing file that turns up while its family waits aside isn't certified as missing" {
  with_office(() => {
    printed = run_with_late_change(() => io.save("store/files/b.pdf", "late"))
    expect printed.starts_with("blocked M2: files/b.pdf turned up during the run\n")
    expect files_in("") == ["files/b.pdf", "mail/2.eml", "mail/3.eml"]
    expect certified() == Listed { destroyed: ["files/a.pdf", "mail/1.eml"], missing: [] }
  })
}

type LateChange = edited | linked | moved_back | taken_away

test "a family is left whole, whatever happens to either of its files while it waits aside" {
  with_office(() => {
    (name, home) = each(("1-0", "mail/1.eml"), ("1-1", "files/a.pdf"))
    slot: Path = "store/.dispose/aside/{name}"
    change = each(LateChange.all)
    printed = run_with_late_change(() => match change {
      :edited => io.open_to_write(slot).add(" and more")
      :linked => file_details.make_hard_link(slot, "backup")
      :moved_back => io.rename(slot, system.any_path("store/{home}"))
      :taken_away => io.rename(slot, "quarantine")
    })

    // The fake disk lists a file under only one of its names.
    on_machine(() => io.remove("backup"))
    expect printed.starts_with("blocked M1: {home} ")
    expect files_in("") == all_files.filter(
      path => path != "mail/2.eml" and (path != home or change is not :taken_away)
    )
    expect certified() == Listed { destroyed: ["mail/2.eml"], missing: ["files/b.pdf"] }
  })
}

// M2's file is only touched, so it's still what was approved.
test "under an order, an edit while a file waits aside is noticed even if it keeps its size and time" {
  with_office(() => {
    sign_proposal()
    slot: Path = "store/.dispose/aside/1-1"
    printed = run_with_late_change(() => {
      stat = io.stat(slot) else panic("it's aside")
      io.open_to_write(slot).write_at(0, "ATTACHED")
      file_details.set_times(slot, stat.modified, stat.modified)
      file_details.chmod("store/.dispose/aside/1-2", 0o400)
    }, run_by_order)

    expect printed.starts_with("blocked M1: A1 has changed since it was approved\n")
    expect read_file("store/files/a.pdf") == "ATTACHED"
    expect certified() == Listed { destroyed: ["mail/2.eml"], missing: ["files/b.pdf"] }
  })
}

test "a document that's saved while its family waits aside keeps its attachment, and isn't certified" {
  with_office(() => {
    sign_proposal()
    command = each(run, run_by_order)
    printed =
      run_with_late_change(() => io.save("store/mail/1.eml", "edited"), command, exit_code: 2)
    expect printed == lines([
      "blocked M1: mail/1.eml turned up during the run",
      "can't restore mail/1.eml from .dispose/aside/1-0: it already exists",
      "restored files/a.pdf",
    ])

    expect files_in("") == [".dispose/aside/1-0", "files/a.pdf", "mail/1.eml", "mail/3.eml"]
    expect read_file("store/mail/1.eml") == "edited"
    remove_file("store/mail/1.eml")
    expect run_command(recover).exit_code == 0 and read_file("store/mail/1.eml") == "one"
    expect certified() == Listed { destroyed: ["mail/2.eml"], missing: ["files/b.pdf"] }
  })
}

type Newcomer = edited | exact_copy | empty | folder | dead_link

fn arrive(newcomer: Newcomer, at: Path, original: Str) {
  match newcomer {
    :edited => io.save(at, "edited")
    :exact_copy => io.save(at, original)
    :empty => io.save(at, "")
    :folder => io.make_folders(at)
    :dead_link => file_details.make_symlink("nowhere", at)
  }
}

// Gives M1's family a member that's missing, and two that are already on the certificate.
fn add_absent_members() {
  earlier = "D1,files/destroyed,mail,2001-01-01,,\nD2,files/lost,mail,2001-01-01,,\n"
  write_file("store/files/destroyed", "destroyed")
  write_file("records/catalog.csv", catalog_header + earlier)
  expect run_command(run).exit_code == 0
  write_file("records/catalog.csv", catalog_header + catalog_rows + earlier.replace(",\n", ",M1\n"))
  add_row("catalog.csv", "D3,files/missing,mail,2001-01-01,,M1")
}

test "a family is left whole, whatever arrives at any of its paths while it waits aside" {
  set_time_limit(120s)
  with_office(() => {
    add_absent_members()
    sign_proposal()
    (path, original) = each(
      ("mail/1.eml", "one"),
      ("files/a.pdf", "attached"),
      ("files/missing", ""),
      ("files/lost", ""),
      ("files/destroyed", ""),
    )

    (newcomer, place) = (each(Newcomer.all), system.any_path("store/{path}"))
    printed = run_with_late_change(
      () => arrive(newcomer, place, original),
      each(run, run_by_order),
      exit_code: if original.is_empty() { 1 } else { 2 },
    )

    expect printed.starts_with("blocked M1: {path} ")

    // This fails if the run has removed the newcomer, or a later check does if it has replaced it.
    move(place, "newcomer")
    expect run_command(recover).exit_code == 0
    expect read_file("store/mail/1.eml") == "one" and read_file("store/files/a.pdf") == "attached"
    expect certified() == Listed {
      destroyed: ["files/destroyed", "mail/2.eml"],
      missing: ["files/b.pdf", "files/lost"],
    }
  })
}
