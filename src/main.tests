import io
import server/scenarios {
  CommandResult, move_clock, remove_file, run_command, start_command, write_file,
}
import ./office {
  add_row, all_files, certify, expect_planned, files_in, lines, on_machine, plan, set_records,
  with_office,
}

with scenarios

test "a plan says what goes, and why the rest stays" {
  with_office(() => {
    add_row("holds.csv", "H1,custodian,bo")
    expect run_command(plan) == CommandResult {
      stdout: lines([
        "keep M1: hold H1 covers A1",
        "destroy M2: mail/2.eml, files/b.pdf (already missing)",
        "keep M3: M3 is retained through 2029-01-01",
      ]),
    }

    expect run_command("{plan} --on 2029-01-02").stdout.contains("destroy M3")
  })
}

test "a hold that matches nothing is refused unless it's allowed" {
  with_office(() => {
    add_row("holds.csv", "H1,document,M11")
    refused = run_command(plan)
    expect refused.exit_code == 2 and refused.stderr.contains("hold H1 names document m11")
    expect run_command("{plan} --allow-unmatched-holds").exit_code == 0
  })
}

test "a holds file that's empty or missing doesn't mean that there are no holds" {
  with_office(() => {
    write_file("records/holds.csv", "")
    expect run_command(plan) == CommandResult {
      exit_code: 2,
      stderr: "dispose: holds.csv: line 1: there's no column named hold\n",
    }

    remove_file("records/holds.csv")
    expect run_command(plan) == CommandResult {
      exit_code: 2,
      stderr: "dispose: \"records/holds.csv\": no such file or folder\n",
    }
  })
}

test "a class with no retention period is kept and reported" {
  with_office(() => {
    add_row("catalog.csv", "A3,files/c.pdf,memo,1990-01-01,,M1")
    expect_planned("keep M1: A3 is of class memo, which has no retention period")
  })
}

test "an undated or permanent member keeps its family" {
  with_office(() => {
    add_row("catalog.csv", "U1,u,mail,,,M1\nP1,p,deed,1900-01-01,,M2")
    expect run_command(plan).stdout
      .starts_with(lines(["keep M1: U1 has no date", "keep M2: P1 is retained forever"]))
  })
}

test "a mistake in any of the records stops a run, and names the file" {
  with_office(() => {
    file = each("catalog.csv", "retention.csv", "holds.csv")
    add_row(file, "short")
    outcome = run_command(office.run)
    expect outcome.exit_code == 2 and outcome.stderr.starts_with("dispose: {file}: ")
    expect files_in("") == all_files
  })
}

test "a run can't be told that it's a later day" {
  with_office(() => {
    expect run_command("{office.run} --on 2099-01-01").exit_code == 2
    expect files_in("") == all_files
  })
}

// The clock starts just after 09:00 UTC on 2027-03-01, which is the last day of A3's three years.
test "a family is kept from the first minute of its last day to the last, and goes at midnight" {
  with_office(() => {
    write_file("store/files/c.pdf", "recent")
    add_row("catalog.csv", "A3,files/c.pdf,mail,2024-03-01,,M1")
    shift = each(-9h, 0s, 14h + 59m)
    move_clock(shift)
    expect run_command(plan).stdout.starts_with("keep M1: A3 is retained through 2027-03-01\n")
    expect run_command(office.run).exit_code == 0
    expect files_in("") == ["files/a.pdf", "files/c.pdf", "mail/1.eml", "mail/3.eml"]

    move_clock(15h - shift)
    expect run_command(plan).stdout.starts_with("destroy M1: ")
    expect run_command(office.run).exit_code == 0
    expect files_in("") == ["mail/3.eml"]
  })
}

test "a hold that matches nothing stops a run, and allowing it releases no other hold" {
  with_office(() => {
    add_row("holds.csv", "H1,document,M11\nH2,document,A1")
    expect run_command(office.run).exit_code == 2 and files_in("") == all_files
    expect run_command("{office.run} --allow-unmatched-holds").exit_code == 0
    expect files_in("") == ["files/a.pdf", "mail/1.eml", "mail/3.eml"]
  })
}

test "a command that finds the store in use stops at once, unless both only read" {
  with_office(() => {
    _ = run_command(office.run)
    is_shared = each(false, true)
    _lock = on_machine(() => io.lock("store/", shared: is_shared))
    (command, only_reads) =
      each((office.run, false), (office.recover, false), (plan, true), (certify, true))

    process = start_command(command)
    if is_shared and only_reads {
      expect process.wait_for_exit(1s) == 0
    } else {
      expect process.wait_for_exit(1s) == 2
      expect process.stderr() == "dispose: another command is using the store\n"
    }
  })
}

test "a period may end with a short month, and an attachment joins the families of its parents" {
  with_office(() => {
    set_records(
      [
        "T1,t1,tax,2024-02-29,Ann,",
        "T2,t2,tax,2024-02-27,Ann,",
        "N1,n1,memo,2024-08-31,Ann,",
        "M1,m1,mail,2025-01-28,Ann,",
        "M2,m2,mail,2025-02-20,Ann,",
        "M3,m3,mail,,Ann,",
        "A1,a1,mail,2001-01-01,Ann,M2;M3",
      ],
      holds: [],
      files: ["t1", "t2", "n1", "m1", "m2", "m3", "a1"],
    )

    write_file("records/retention.csv", "class,keep\ntax,1 year\nmemo,6 months\nmail,30 days\n")
    expect run_command("{plan} --on 2025-02-28") == CommandResult {
      stdout: lines([
        "keep T1: T1 is retained through 2025-02-28",
        "destroy T2: t2",
        "keep N1: N1 is retained through 2025-02-28",
        "destroy M1: m1",
        "keep M2: M3 has no date",
      ]),
    }
  })
}
