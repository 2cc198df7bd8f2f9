import sim
import server/scenarios {
  CommandResult, main_host, power_loss, read_file, remove_file, run_command, write_file,
}
import ./office {
  Listed, add_row, all_files, certified, certify, expect_exact_account, expect_untouched, files_in,
  interrupt_run, kill_run_when, lines, max_operations, move, plan, recover, recover_if_begun, run,
  survives, with_office,
}

with scenarios

fn expect_finished() {
  expect run_command(run).exit_code == 0
  expect files_in("") == ["mail/3.eml"]
  expect certified()
    == Listed { destroyed: ["files/a.pdf", "mail/1.eml", "mail/2.eml"], missing: ["files/b.pdf"] }
}

test "whatever fails, the next run finishes with an exact certificate" {
  with_office(() => {
    _ = simulate(() => run_command(run))
    expect_finished()
  })
}

test "whatever fails, recovery leaves an exact account that outlasts a power cut" {
  with_office(() => {
    _ = simulate(() => run_command(run))
    was_begun = recover_if_begun()
    power_loss()
    main_host().start()
    if was_begun { expect_exact_account() } else { expect_untouched() }
  })
}

test "wherever a run is killed, a hold that arrives saves all that's left of its family" {
  with_office(() => {
    _ = interrupt_run(each(1..=max_operations), process => sim.kill(process))
    (has_mail, has_attachment) = (survives("one"), survives("attached"))
    add_row("holds.csv", "H1,document,A1")
    expect run_command(run).exit_code == 0
    expect files_in("").has("mail/1.eml") == has_mail
    expect files_in("").has("files/a.pdf") == has_attachment
    expect not files_in("").has("mail/2.eml")
    expect_exact_account()
  })
}

fn is_all_aside() -> Bool {
  (read_file("store/.dispose/journal/000001.json") else "").contains("sha256")
}

fn has_deleted_one() -> Bool { not survives("one") }

test "a family that's aside and intact is restored for a new hold" {
  with_office(() => {
    kill_run_when(is_all_aside)
    expect files_in(".dispose/aside/").size == 3
    add_row("holds.csv", "H1,custodian,Ann")
    expect run_command(run).stdout == lines([
      "restored mail/1.eml",
      "restored files/a.pdf",
      "restored mail/2.eml",
      "keep M1: hold H1 covers M1",
      "keep M2: hold H1 covers M2",
      "Files: 0 destroyed, 0 already missing, 3 restored. Families: 2 on hold, 0 needing attention.",
    ])

    expect files_in("") == all_files
  })
}

test "a deletion that wasn't recorded is certified, and its family is reported as broken" {
  with_office(() => {
    kill_run_when(has_deleted_one)
    for command in [certify, plan] {
      expect run_command(command) == CommandResult {
        exit_code: 2,
        stderr: "dispose: a run was interrupted, so use `dispose recover` first\n",
      }
    }

    add_row("holds.csv", "H1,document,A1")
    expect run_command(run).stdout
      .contains("keep M1: hold H1 covers A1 (1 of 2 files already destroyed)")
    expect run_command(certify).stdout.count("destroyed-by=") == 1
    expect certified().destroyed == ["mail/1.eml", "mail/2.eml"]
  })
}

test "whatever fails during recovery, a restored file isn't taken for a destroyed one" {
  with_office(() => {
    kill_run_when(has_deleted_one)
    _ = simulate(() => run_command(recover))
    expect run_command(recover).exit_code == 0

    // The killed run's one deletion wasn't synced, so a power cut may have undone it.
    expect certified().destroyed.size == if survives("one") { 0 } else { 1 }
    expect_exact_account()
  })
}

test "files are restored even if the records can't be read" {
  with_office(() => {
    kill_run_when(is_all_aside)
    add_row("holds.csv", "H1,persn,Ann")
    expect run_command(run).exit_code == 2 and files_in("") == all_files
  })
}

test "a file whose path has been taken waits aside, and nothing more is destroyed" {
  with_office(() => {
    kill_run_when(is_all_aside)
    write_file("store/mail/1.eml", "newcomer")
    outcome = run_command(run)
    expect outcome.exit_code == 2
    expect outcome.stdout.starts_with("can't restore mail/1.eml from .dispose/aside/1-0")
    expect files_in("") == [".dispose/aside/1-0"] + all_files and survives("newcomer")
    remove_file("store/mail/1.eml")
    expect run_command(recover).exit_code == 0 and files_in("") == all_files
    expect_exact_account()
  })
}

test "a newcomer in a deleted file's place doesn't hide the deletion, even if it's the same size" {
  with_office(() => {
    kill_run_when(has_deleted_one)
    write_file("store/mail/1.eml", "uno")
    expect run_command(recover).exit_code == 0
    expect certified().destroyed == ["mail/1.eml"] and survives("uno")
  })
}

test "a file that someone moved back by hand isn't certified as destroyed" {
  with_office(() => {
    kill_run_when(is_all_aside)
    move("store/.dispose/aside/1-0", "store/mail/1.eml")
    expect run_command(recover).exit_code == 0 and certified().destroyed.is_empty()
  })
}

test "whenever a file is moved back by hand during a run, it isn't certified as destroyed" {
  with_office(() => {
    was_moved = interrupt_run(each(1..=max_operations), _ => {
      is_aside = files_in(".dispose/aside/").has("1-1")
      if is_aside { move("store/.dispose/aside/1-1", "store/files/a.pdf") }
      is_aside
    })

    expect survives("attached") == (was_moved == true)
    expect_exact_account()
  })
}

test "nothing is certified or destroyed once the journal or the aside folder has been taken away" {
  with_office(() => {
    kill_run_when(is_all_aside)
    move("store/.dispose/{each("aside", "journal")}", "taken")
    expect run_command(run).exit_code == 2
    outcome = run_command(certify)
    expect outcome.exit_code == 2 and outcome.stdout.is_empty()
  })
}

// A certificate would leave out the deletion, and a plan would call the other files missing.
test "no command goes on while there are files aside that the journal has lost track of" {
  with_office(() => {
    kill_run_when(has_deleted_one)
    lost: Path = each("store/.dispose/journal", "store/.dispose/journal/000001.json")
    move(lost, "taken")
    if each(false, true) { move("store/.dispose/aside/1-2", "store/mail/2.eml") }
    var why = ".dispose/journal/000001.json has been lost, so restore it from a backup"
    if each(false, true) {
      move("store/.dispose/begun", "marks")
      why = ".dispose/aside has files that the journal doesn't account for"
    }

    left = files_in("")
    for command in [run, recover, certify, plan] {
      expect run_command(command) == CommandResult { exit_code: 2, stderr: "dispose: {why}\n" }
    }

    expect files_in("") == left
  })
}

test "no command goes on once the journal has lost a batch that's finished" {
  with_office(() => {
    _ = run_command(run)
    lost: Path = each("store/.dispose/journal", "store/.dispose/journal/000001.json")
    move(lost, "taken")
    for command in [run, recover, certify, plan] {
      expect run_command(command) == CommandResult {
        exit_code: 2,
        stderr: "dispose: .dispose/journal/000001.json has been lost, so restore it from a backup\n",
      }
    }

    move("taken", lost)
    expect_finished()
  })
}

test "wherever a run is killed and whichever batches are lost, no certificate is wrong" {
  set_time_limit(120s)
  with_office(() => {
    add_row("holds.csv", "H1,document,M1")
    _ = run_command(run)
    write_file("records/holds.csv", "hold,scope,value\n")
    _ = interrupt_run(each(1..=max_operations), process => sim.kill(process)) else return
    lost: List<Int> = each([1], [2], [1, 2])
    for number in lost {
      path = "store/.dispose/journal/00000{number}.json"
      if read_file(path) is not none { remove_file(path) }
    }

    if run_command(recover).exit_code == 0 {
      expect_exact_account()
    } else {
      expect run_command(certify).exit_code == 2
    }
  })
}

// There a move is a link and then a removal, so a fault can leave a file with both names.
test "whatever fails on a disk like NFS, recovery leaves an exact account" {
  with_office(() => {
    main_host().edit_disk(disk => { disk.supports_new_renames = false })
    _ = simulate(() => run_command(run))
    was_begun = recover_if_begun()
    power_loss()
    main_host().start()
    if was_begun { expect_exact_account() } else { expect_untouched() }
    expect_finished()
  })
}

test "whatever fails while a family goes back for a hold, none of it is lost" {
  set_time_limit(120s)
  with_office(() => {
    kill_run_when(is_all_aside)
    add_row("holds.csv", "H1,document,A1")
    _ = simulate(() => run_command(run))
    expect run_command(run).exit_code == 0
    expect files_in("") == ["files/a.pdf", "mail/1.eml", "mail/3.eml"]
    expect_exact_account()
  })
}
