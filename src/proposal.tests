import csv
import server/scenarios { CommandResult, remove_file, run_command, write_file }
import ./office {
  add_row, all_files, expect_untouched, files_in, hash, kill_run_when, lines, make_link,
  make_unreadable, propose, run, set_records, survives, with_office,
}

with scenarios

test "a proposal has a row for each due file, and reports the families that need attention" {
  with_office(() => {
    set_records(
      [
        `M1,offer.eml,mail,2016-02-29,"Lee, Ann; Bo",`,
        "T1,tax 2019.pdf,tax,2019-08-31,Bo,",
        "A1,lost.pdf,mail,2015-03-01,,M1",
        "M2,claim.eml,mail,2015-03-01,Cy,",
        "M3,new.eml,mail,2016-03-01,Bo,",
        "X1,odd.txt,odd,2001-01-01,Bo,",
      ],
      holds: ["Smith,custodian,Cy"],
      files: ["offer.eml", "tax 2019.pdf", "claim.eml", "new.eml", "odd.txt"],
    )

    write_file("records/retention.csv", "class,keep\nmail,7 years\ntax,18 months\n")
    expect run_command("{propose} --on 2023-03-01") == CommandResult {
      exit_code: 1,
      stdout: lines([
        "family,id,path,class,date,custodian,through,sha256,approver",
        "M1,M1,offer.eml,mail,2016-02-29,\"Lee, Ann;Bo\",2023-02-28,{hash("offer.eml")},",
        "M1,A1,lost.pdf,mail,2015-03-01,,2022-03-01,missing,",
        "T1,T1,tax 2019.pdf,tax,2019-08-31,Bo,2021-02-28,{hash("tax 2019.pdf")},",
      ]),
      stderr: "keep X1: X1 is of class odd, which has no retention period\n",
    }
  })
}

test "a proposal changes nothing, and leaves out what's already on the certificate" {
  with_office(() => {
    expect run_command(propose).stdout.lines().size == 5
    expect_untouched()
    _ = run_command(run)
    expect run_command(propose) == CommandResult { stdout: "{header}\n" }
  })
}

test "a file that can't be read or destroyed keeps its whole family out of a proposal" {
  with_office(() => {
    why = if each(false, true) {
      make_unreadable("store/files/a.pdf")
      "can't be read: access is denied"
    } else {
      remove_file("store/files/a.pdf")
      make_link("../mail/3.txt", "store/files/a.pdf")
      "isn't a regular file"
    }

    expect run_command(propose) == CommandResult {
      exit_code: 1,
      stdout: lines([
        header,
        "M2,M2,mail/2.eml,mail,2020-05-01,Ann,2023-05-01,{hash("two")},",
        "M2,A2,files/b.pdf,mail,2020-05-01,Ann,2023-05-01,missing,",
      ]),
      stderr: "blocked M1: files/a.pdf {why}\n",
    }
  })
}

type Trouble = unmatched_hold | mistake | unmounted | interrupted

test "a proposal is refused just as a plan is" {
  with_office(() => {
    match each(Trouble.all) {
      :unmatched_hold => add_row("holds.csv", "H1,document,M11")
      :mistake => add_row("catalog.csv", "short")
      :unmounted => for path in all_files { remove_file("store/{path}") }
      :interrupted => kill_run_when(() => not survives("one"))
    }

    left = files_in("")
    refused = run_command(propose)
    expect refused.exit_code == 2 and refused == run_command(office.plan)
    expect files_in("") == left
  })
}

test "a proposal warns of a hold that's allowed to match nothing" {
  with_office(() => {
    proposed = run_command(propose)
    add_row("holds.csv", "H1,document,M11")
    expect run_command("{propose} --allow-unmatched-holds") == CommandResult {
      ..proposed,
      stderr: "dispose: holds.csv: hold H1 names document M11, which isn't in the catalog\n",
    }
  })
}

test quoted_if_needed {
  " a;b "     => " a;b "
  "\u{feff}a" => "\u{feff}a"
  "a,b"       => `"a,b"`
  `a"b`       => `"a""b"`
  "a\nb"      => "\"a\nb\""
  "a\rb"      => "\"a\rb\""
}

test "any cell is read back as it was" (cell: Text) {
  expect csv.rows("x,{quoted_if_needed(cell)},\n", ',') == [["x", cell, ""]]
}

test "a proposal is refused if just one of a hold's names matches nothing" {
  with_office(() => {
    set_records(
      ["M1,1.eml,mail,2015-03-01,Ann,", "M2,2.eml,mail,2015-03-01,Bo,"],
      holds: ["H,custodian,Ann;Dee"],
      files: ["1.eml", "2.eml"],
    )

    expect run_command(propose) == CommandResult {
      exit_code: 2,
      stderr: "dispose: holds.csv: hold H names custodian dee, which isn't in the catalog. "
        + "Correct it, or pass --allow-unmatched-holds\n",
    }
  })
}
