// Plans, proposals and runs for some custodians' documents.
import server/scenarios { CommandResult, run_command, write_file }
import ./office {
  Listed, add_row, all_files, certified, correct_catalog, count_of_m1, expect_exact_account,
  expect_untouched, files_in, has_journal, hash, interrupt, kill_run_when, lines, lock_records,
  make_link, max_operations, needs_order, plan, plan_by_order, propose, recover, run, run_by_order,
  set_records, survives, with_office, write_order,
}

with scenarios

const proposal_header = "family,id,path,class,date,custodian,through,sha256,approver"

// Each family here has the same custodians throughout.
fn with_staff(scene: fn()) {
  with_office(() => {
    set_records(
      [
        "M1,ann/offer.eml,mail,2015-03-01,Ann Lee,",
        "A1,ann/terms.pdf,mail,2015-03-01,Ann Lee,M1",
        "A2,ann/lost.pdf,mail,2015-03-01,Ann Lee,M1",
        "M2,bo/claim.eml,mail,2016-07-09,Bo,",
        "M3,ann/suit.eml,mail,2014-01-31,Ann Lee,",
        "M4,bo/odd.txt,memo,2010-01-01,Bo,",
        "M5,ann/deed.pdf,deed,2001-05-05,Ann Lee,",
        "M6,shared/minutes.txt,mail,2012-02-29,Cy;Ann Lee,",
        "M7,shared/nobody.txt,mail,2011-01-01,,",
        "M8,cy/gone.eml,mail,2013-06-30,Cy,",
        "M9,bo/held.eml,mail,2013-06-30,Bo,",
      ],
      holds: ["Smith,document,M3;M9"],
      files: [],
    )

    write_file("records/retention.csv", "class,keep\nmail,7 years\ndeed,forever\n")
    for path in [
      "ann/offer.eml", "ann/terms.pdf", "ann/suit.eml", "ann/deed.pdf", "bo/claim.eml",
      "bo/odd.txt", "bo/held.eml", "shared/minutes.txt", "shared/nobody.txt",
    ] {
      write_file("store/{path}", "{path}\n")
    }

    scene()
  })
}

fn hash_of(path: Str) -> Text { hash("{path}\n") }

test "a plan has just the custodian's families, though another's needs attention" {
  with_staff(() => {
    expect run_command("{plan} --custodian 'Ann Lee'") == CommandResult {
      stdout: lines([
        "destroy M1: ann/offer.eml, ann/terms.pdf, ann/lost.pdf (already missing)",
        "keep M3: hold Smith covers M3",
        "keep M5: M5 is retained forever",
        "destroy M6: shared/minutes.txt",
      ]),
    }
  })
}

test "a proposal for several custodians is in the catalog's order" {
  with_staff(() => {
    minutes = hash_of("shared/minutes.txt")
    expect run_command("{propose} --custodian 'CY; bo'") == CommandResult {
      exit_code: 1,
      stdout: lines([
        proposal_header,
        "M2,M2,bo/claim.eml,mail,2016-07-09,Bo,2023-07-09,{hash_of("bo/claim.eml")},",
        "M6,M6,shared/minutes.txt,mail,2012-02-29,Cy;Ann Lee,2019-02-28,{minutes},",
        "M8,M8,cy/gone.eml,mail,2013-06-30,Cy,2020-06-30,missing,",
      ]),
      stderr: "keep M4: M4 is of class memo, which has no retention period\n",
    }
  })
}

test "the first name that no document has stops the command" {
  with_office(() => {
    command = "{each(plan, propose, run)} {each("", "--allow-unmatched-holds")}"
    expect run_command("{command} --custodian 'Ann;Zed;Al'")
      == CommandResult { exit_code: 2, stderr: "dispose: no document has the custodian Zed\n" }
    expect_untouched()
  })
}

test "a value with no name in it is refused" {
  with_office(() => {
    outcome =
      run_command("{each(plan, propose, run)} --custodian '{each("", " ", ";", " ;\u{a0}; ")}'")
    expect outcome.exit_code == 2 and outcome.stdout == ""
    expect outcome.stderr.contains("--custodian") and outcome.stderr.contains("at least one name")
    expect_untouched()
  })
}

// In the office, Ann's M1 has Bo's A1 attached.
test "a due family that's only partly chosen is blocked, and isn't proposed" {
  with_office(() => {
    if each(false, true) { correct_catalog("Bo,M1", ",M1") }
    blocked = "blocked M1: A1 isn't chosen by --custodian"
    expect run_command("{plan} --custodian Ann") == CommandResult {
      exit_code: 1,
      stdout: lines([blocked, "destroy M2: mail/2.eml, files/b.pdf (already missing)"]),
    }

    proposed = run_command("{propose} --custodian Ann")
    expect proposed.exit_code == 1 and proposed.stderr == lines([blocked])
    expect not proposed.stdout.contains("M1")
  })
}

test "a member that isn't chosen still keeps its family by a hold or a period" {
  with_office(() => {
    add_row("holds.csv", "H1,custodian,Bo")
    add_row("catalog.csv", "A3,files/c.pdf,mail,2026-01-01,Cy,M2")
    expect run_command("{plan} --custodian Ann") == CommandResult {
      stdout: lines(["keep M1: hold H1 covers A1", "keep M2: A3 is retained through 2029-01-01"]),
    }
  })
}

test "someone else's row still protects a file that it links to, or has in its folder" {
  with_office(() => {
    make_link("files", "store/exhibits")
    add_row("catalog.csv", "X1,exhibits/a.pdf,mail,1990-01-01,Cy,\nF1,mail,mail,1990-01-01,Cy,")
    correct_catalog("M1,mail/1.eml", "M1,lost.eml")
    expect run_command("{plan} --custodian 'Ann;Bo'").stdout == lines([
      "blocked M1: files/a.pdf is also the file of X1",
      "blocked M2: mail/2.eml is inside the folder of F1",
    ])
  })
}

test "the holds and the mount are checked against the whole catalog" {
  with_office(() => {
    add_row("catalog.csv", "L1,lost,mail,2001-01-01,Di,")
    add_row("holds.csv", "H1,custodian,Cy")
    expect run_command("{plan} --custodian Di")
      == CommandResult { stdout: "destroy L1: lost (already missing)\n" }
    add_row("holds.csv", "H2,custodian,Dee")
    refused = run_command("{plan} --custodian Di")
    expect refused.exit_code == 2 and refused.stderr.contains("hold H2 names custodian dee")
  })
}

test "a family goes by the members that it has left" {
  with_office(() => {
    expect run_command(run).exit_code == 0
    write_file("store/late.pdf", "late")
    class = each("mail", "memo")
    add_row("catalog.csv", "A3,late.pdf,{class},2001-01-01,Di,M1")
    expect run_command("{plan} --custodian Ann") == CommandResult {}
    expect run_command("{plan} --custodian Di").stdout
      .starts_with(if class == "mail" { "destroy M1: late.pdf\n" } else { "keep M1: A3 " })
  })
}

test "a hold on a custodian's family that has all gone is reported as usual" {
  with_office(() => {
    expect run_command(run).exit_code == 0
    add_row("holds.csv", "H1,document,M2")
    expect run_command("{plan} --custodian Ann").stdout
      == "keep M2: hold H1 covers M2 (1 of 2 files already destroyed)\n"
  })
}

test "under an order, a partly chosen family's approvals come first, and its hashes last" {
  with_office(() => {
    (m1, a1, line) = each(
      ("", "", "keep M1: not approved"),
      ("Dee", "", "blocked M1: A1 isn't approved"),
      ("Dee", "Dee", "blocked M1: M1 isn't chosen by --custodian"),
    )

    write_order(["M1,mail/1.eml,{hash("one")},{m1}", "A1,files/a.pdf,{hash("other")},{a1}"])
    expect run_command("{plan_by_order} --custodian Bo").stdout == lines([line])
  })
}

test "a run destroys the custodian's documents, and leaves the rest for later" {
  with_staff(() => {
    expect run_command("{run} --custodian 'Ann Lee;Zed' --allow-unmatched-holds")
      == CommandResult { exit_code: 2, stderr: "dispose: no document has the custodian Zed\n" }
    expect run_command("{run} --custodian 'ann  lee'") == CommandResult {
      stdout: lines([
        "destroyed ann/offer.eml",
        "destroyed ann/terms.pdf",
        "already missing ann/lost.pdf",
        "destroyed shared/minutes.txt",
        "keep M3: hold Smith covers M3",
        "Files: 3 destroyed, 1 already missing, 0 restored. Families: 1 on hold, 0 needing attention.",
      ]),
    }

    expect run_command(plan) == CommandResult {
      exit_code: 1,
      stdout: lines([
        "destroy M2: bo/claim.eml",
        "keep M3: hold Smith covers M3",
        "keep M4: M4 is of class memo, which has no retention period",
        "keep M5: M5 is retained forever",
        "destroy M7: shared/nobody.txt",
        "destroy M8: cy/gone.eml (already missing)",
        "keep M9: hold Smith covers M9",
      ]),
    }
  })
}

test "an order can be run for one custodian, and the rest of it later, but not left out" {
  with_staff(() => {
    write_order([
      "M1,ann/offer.eml,{hash_of("ann/offer.eml")},Dee",
      "A1,ann/terms.pdf,{hash_of("ann/terms.pdf")},Dee",
      "A2,ann/lost.pdf,missing,Dee",
      "M2,bo/claim.eml,{hash_of("bo/claim.eml")},Dee",
      "M8,cy/gone.eml,missing,Dee",
    ])

    expect run_command("{run_by_order} --custodian 'Ann Lee'") == CommandResult {
      stdout: lines([
        "destroyed ann/offer.eml",
        "destroyed ann/terms.pdf",
        "already missing ann/lost.pdf",
        "keep M3: hold Smith covers M3",
        "Files: 2 destroyed, 1 already missing, 0 restored. Families: 1 on hold, 0 needing attention.",
      ]),
    }

    expect run_command("{run} --custodian Bo") == needs_order()
    expect run_command(run_by_order) == CommandResult {
      exit_code: 1,
      stdout: lines([
        "destroyed bo/claim.eml",
        "already missing cy/gone.eml",
        "keep M3: hold Smith covers M3",
        "keep M4: M4 is of class memo, which has no retention period",
        "keep M9: hold Smith covers M9",
        "Files: 1 destroyed, 1 already missing, 0 restored. Families: 2 on hold, 1 needing attention.",
      ]),
    }
  })
}

test "an approved id that isn't in the catalog is reported, but not other people's approvals" {
  with_staff(() => {
    write_order(["M2,bo/claim.eml,missing,Dee", "M5,ann/deed.pdf,missing,Dee", "X9,x,missing,Dee"])
    expect run_command("{run_by_order} --custodian Cy") == CommandResult {
      exit_code: 1,
      stdout: lines([
        "blocked X9: it's approved, but isn't in the catalog",
        "Files: 0 destroyed, 0 already missing, 0 restored. Families: 0 on hold, 1 needing attention.",
      ]),
    }
  })
}

test "a family stays whole until all of it is chosen, even a member that's missing" {
  with_office(() => {
    correct_catalog("Ann,M2", "Bo,M2")
    expect run_command("{run} --custodian Ann") == CommandResult {
      exit_code: 1,
      stdout: lines([
        "blocked M1: A1 isn't chosen by --custodian",
        "blocked M2: A2 isn't chosen by --custodian",
        "Files: 0 destroyed, 0 already missing, 0 restored. Families: 0 on hold, 2 needing attention.",
      ]),
    }

    expect run_command("{run} --custodian Bo").exit_code == 1
    expect files_in("") == all_files and certified() == Listed { destroyed: [], missing: [] }
    expect run_command("{run} --custodian 'Ann;Bo'").exit_code == 0
    expect files_in("") == ["mail/3.eml"]
    expect_exact_account()
  })
}

test "recovery restores and certifies other people's files, even if a name is then refused" {
  with_office(() => {
    kill_run_when(() => not survives("one"))
    (name, exit_code) = each(("Cy", 0), ("Zed", 2))
    outcome = run_command("{run} --custodian {name}")
    expect outcome.exit_code == exit_code and outcome.stdout.starts_with(lines([
      "restored files/a.pdf",
      "restored mail/2.eml",
      "destroyed mail/1.eml",
    ]))

    expect certified() == Listed { destroyed: ["mail/1.eml"], missing: [] }
    expect_exact_account()
  })
}

test "whatever fails, other people's files stay, and running again does the rest" {
  with_office(() => {
    _ = simulate(() => run_command("{run} --custodian Ann"))
    expect run_command("{run} --custodian Ann").exit_code == 1
    expect certified() == Listed { destroyed: ["mail/2.eml"], missing: ["files/b.pdf"] }
    expect_exact_account()
  })
}

// Bo's name leaves the catalog, so a run that names him stops, and one for Ann and Di goes on.
test "whenever a document passes to someone else under the records' lock, its family is whole or gone" {
  with_office(() => {
    name = each("Bo", "Di")
    correct_catalog("Bo,M1", "Bo;Di,M1")
    add_row("catalog.csv", "M4,mail/4.eml,mail,2026-01-01,Di,")
    paused = interrupt("{run} --custodian 'Ann;{name}'", each(1..=max_operations), _ => {
      _lock = lock_records()
      correct_catalog("Bo;Di,M1", "Cy,M1")
      count_of_m1()
    })

    left = paused else return
    expect left is 0 | 2 and count_of_m1() == left
    if name == "Di" { expect not survives("two") } else if left == 2 { expect survives("two") }
    if has_journal() { expect_exact_account() } else { expect_untouched() }
  })
}

test "--without-order lets a run go on in a store that has had an order, but only for the custodian" {
  with_office(() => {
    set_records(
      [
        "M1,1.eml,mail,2015-03-01,Ann,",
        "A1,1.pdf,mail,2015-03-01,Ann,M1",
        "M2,2.eml,mail,2015-03-01,Ann,",
        "A2,lost.pdf,mail,2015-03-01,Ann,M2",
        "M3,3.eml,mail,2015-03-01,Bo,",
        "M4,4.eml,mail,2015-03-01,Cy,",
      ],
      holds: [],
      files: ["1.eml", "1.pdf", "2.eml", "3.eml", "4.eml"],
    )

    write_order([
      "M1,1.eml,{hash("1.eml")},Dee",
      "A1,1.pdf,{hash("an earlier draft")},Dee",
      "M2,2.eml,{hash("2.eml")},Dee",
      "A2,lost.pdf,missing,Dee",
    ])

    expect run_command(run_by_order) == CommandResult {
      exit_code: 1,
      stdout: lines([
        "blocked M1: A1 has changed since it was approved",
        "restored 1.eml",
        "restored 1.pdf",
        "destroyed 2.eml",
        "already missing lost.pdf",
        "Files: 1 destroyed, 1 already missing, 2 restored. Families: 0 on hold, 1 needing attention.",
      ]),
    }

    expect run_command("{run} --without-order --custodian Bo") == CommandResult {
      stdout: lines([
        "destroyed 3.eml",
        "Files: 1 destroyed, 0 already missing, 0 restored. Families: 0 on hold, 0 needing attention.",
      ]),
    }

    expect run_command(recover)
      == CommandResult { stdout: "Files: 0 destroyed, 0 already missing, 0 restored.\n" }
    expect run_command(plan)
      == CommandResult { stdout: lines(["destroy M1: 1.eml, 1.pdf", "destroy M4: 4.eml"]) }
    expect files_in("") == ["1.eml", "1.pdf", "4.eml"] + all_files
  })
}

test "a run takes a document that the custodian shares, but not a family that's partly another's" {
  with_office(() => {
    set_records(
      [
        "M1,1.eml,mail,2015-03-01,Ann,",
        "A1,1.pdf,mail,2015-03-01,Bo,M1",
        "M2,2.eml,mail,2015-03-01,Ann,",
        "A2,2.pdf,mail,2015-03-01,,M2",
        "M3,3.eml,mail,2015-03-01,Bo;Ann,",
        "M4,4.eml,mail,2015-03-01,Ann,",
        "A4,4.pdf,mail,2015-03-01,Cy,M4",
      ],
      holds: ["H,custodian,Cy"],
      files: ["1.eml", "1.pdf", "2.eml", "2.pdf", "3.eml", "4.eml", "4.pdf"],
    )

    expect run_command("{run} --custodian Ann") == CommandResult {
      exit_code: 1,
      stdout: lines([
        "destroyed 3.eml",
        "blocked M1: A1 isn't chosen by --custodian",
        "blocked M2: A2 isn't chosen by --custodian",
        "keep M4: hold H covers A4",
        "Files: 1 destroyed, 0 already missing, 0 restored. Families: 1 on hold, 2 needing attention.",
      ]),
    }
  })
}
