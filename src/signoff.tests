// Plans and runs under an order.
import io
import sim
import server/scenarios {
  CommandResult, read_file, remove_file, run_command, start_command, wait, write_file,
}
import ./office {
  Listed, add_row, all_files, certified, certify, correct_catalog, count_of_m1, edit_order,
  expect_exact_account, expect_untouched, files_in, has_journal, hash, interrupt, lines,
  lock_records, make_link, make_unreadable, max_operations, needs_order, on_machine, order_file,
  plan, plan_by_order, propose, run, run_by_order, set_records, sign_proposal, survives,
  with_office, write_order,
}

with scenarios

test "a plan under an order gives the first rule that applies to each family" {
  with_office(() => {
    set_records(
      [
        "M1,1.eml,mail,2015-03-01,Ann,",
        "M2,2.eml,mail,2015-03-01,Ann,",
        "M3,3.eml,mail,2015-03-01,Ann,",
        "M4,4.eml,mail,2015-03-01,Ann,",
        "M5,5.eml,mail,2015-03-01,Ann,",
        "M6,6.eml,mail,2015-03-01,Ann,",
        "M7,7.eml,mail,2015-03-01,Ann,",
        "A2,2.pdf,mail,2015-03-01,Ann,M2",
        "A7,7.pdf,mail,2015-03-01,Ann,M7",
      ],
      holds: [],
      files: ["1.eml", "2.eml", "3.eml", "4.eml", "6.eml", "7.eml", "2.pdf", "7.pdf"],
    )

    write_order([
      "X9,9.eml,missing,Bo",
      "X8,8.eml,missing,",
      "M1,1.eml,{hash("1.eml")},Bo",
      "M2,2.eml,{hash("2.eml")},Bo",
      "A2,2.pdf,{hash("other")},Bo",
      "M3,old/3.eml,{hash("3.eml")},Bo",
      "M4,4.eml,missing,Bo",
      "M5,5.eml,{hash("5.eml")},Bo",
      "M7,7.eml,{hash("other")},Bo",
      "A7,7.pdf,{hash("7.pdf")},",
    ])

    expect run_command(plan_by_order) == CommandResult {
      exit_code: 1,
      stdout: lines([
        "destroy M1: 1.eml",
        "blocked M2: A2 has changed since it was approved",
        "blocked M3: M3 has changed since it was approved",
        "blocked M4: M4 has changed since it was approved",
        "blocked M5: M5 has changed since it was approved",
        "keep M6: not approved",
        "blocked M7: A7 isn't approved",
        "blocked X9: it's approved, but isn't in the catalog",
      ]),
    }
  })
}

test "holds, periods and blocks come before an order, in the same words" {
  with_office(() => {
    if each(false, true) { sign_proposal("--on 2099-01-01") } else { write_order([]) }
    add_row("holds.csv", "H1,document,A1")
    make_link("nowhere", "store/files/b.pdf")
    expect run_command(plan_by_order) == run_command(plan)
  })
}

test "a line names the first such member in the catalog, however the order is sorted" {
  with_office(() => {
    add_row("catalog.csv", "A3,c.pdf,mail,2001-01-01,,M1\nA4,d.pdf,mail,2001-01-01,,M2")
    write_order([
      "X2,x,missing,Bo",
      "A4,d.pdf,missing,Bo",
      "A3,old.pdf,missing,Bo",
      "A1,files/a.pdf,{hash("other")},Bo",
      "M1,mail/1.eml,{hash("one")},Bo",
      " x 1 ,x,missing,Bo",
    ])

    expect run_command(plan_by_order).stdout == lines([
      "blocked M1: A1 has changed since it was approved",
      "blocked M2: M2 isn't approved",
      "keep M3: M3 is retained through 2029-01-01",
      "blocked X2: it's approved, but isn't in the catalog",
      `blocked "x 1": it's approved, but isn't in the catalog`,
    ])
  })
}

test "an approved id may have left the catalog, if it's on the certificate" {
  with_office(() => {
    sign_proposal()
    _ = run_command(run)
    set_records(["M3,mail/3.eml,mail,,,"], holds: [], files: [])
    expect run_command(plan_by_order) == CommandResult { stdout: "keep M3: M3 has no date\n" }
  })
}

test "a plan doesn't take a file that it can't read for the one that was approved" {
  with_office(() => {
    sign_proposal()
    make_unreadable("store/files/a.pdf")
    planned = run_command(plan_by_order)
    expect planned.exit_code == 1
    expect planned.stdout.starts_with("blocked M1: files/a.pdf can't be read: access is denied\n")
  })
}

test "an order that's missing or has a mistake is refused by name" {
  with_office(() => {
    (text, why) = each(
      (none, `"orders/q1.csv": no such file or folder`),
      (some("id,path,approver\n"), "q1.csv: line 1: there's no column named sha256"),
      (
        some("id,path,sha256,approver\nM1,a,b,Bo\nm1,a,b,\n"),
        "q1.csv: line 3: id m1 is listed twice",
      ),
    )

    if text is some(written) { write_file(order_file, written) }
    expect run_command(each(plan_by_order, run_by_order))
      == CommandResult { exit_code: 2, stderr: "dispose: {why}\n" }
    expect_untouched()
  })
}

test "a run under an order destroys just what's approved, and the rest can't go by mistake" {
  with_office(() => {
    set_records(
      [
        "M1,1.eml,mail,2015-03-01,Ann,",
        "A1,lost.pdf,mail,2015-03-01,Ann,M1",
        "M2,2.eml,mail,2015-03-01,Ann,",
        "M3,3.eml,mail,2015-03-01,Ann,",
        "M4,4.eml,mail,2090-03-01,Ann,",
        "M5,5.eml,mail,2015-03-01,Cy,",
        "M6,6.eml,mail,2015-03-01,Bo,",
        "A6,6.pdf,mail,2015-03-01,Bo,M6",
        "M7,7.eml,mail,2090-03-01,Bo,",
      ],
      holds: ["Smith,custodian,Cy"],
      files: ["1.eml", "2.eml", "3.eml", "4.eml", "5.eml", "6.eml", "7.eml", "6.pdf"],
    )

    write_file(order_file, lines([
      "approver,sha256,path,id,note",
      "Ann Lee,{hash("6.eml")},6.eml,M6,",
      "Bo,missing,lost.pdf,a1,seen",
      "Ann Lee,{hash("1.eml")},1.eml,M1,",
      " ,{hash("2.eml")},2.eml,M2,ask Bo",
      "Ann Lee,{hash("4.eml")},4.eml,M4,",
      "Ann Lee,{hash("5.eml")},5.eml,M5,",
    ]))

    left = lines([
      "keep M4: M4 is retained through 2097-03-01",
      "keep M5: hold Smith covers M5",
      "blocked M6: A6 isn't approved",
    ])

    ending = "0 restored. Families: 1 on hold, 1 needing attention.\n"
    expect run_command(run_by_order) == CommandResult {
      exit_code: 1,
      stdout: "destroyed 1.eml\nalready missing lost.pdf\n{left}Files: 1 destroyed, 1 already missing, {ending}",
    }

    expect run_command(run_by_order) == CommandResult {
      exit_code: 1,
      stdout: "{left}Files: 0 destroyed, 0 already missing, {ending}",
    }

    expect run_command(run) == needs_order()
    expect run_command("{run} --without-order") == CommandResult {
      stdout: lines([
        "destroyed 2.eml",
        "destroyed 3.eml",
        "destroyed 6.eml",
        "destroyed 6.pdf",
        "keep M5: hold Smith covers M5",
        "Files: 4 destroyed, 0 already missing, 0 restored. Families: 1 on hold, 0 needing attention.",
      ]),
    }

    expect run_command(run) == needs_order()
  })
}

test "a run reports each approved family that isn't due, and then the ids that it doesn't know" {
  with_office(() => {
    add_row("catalog.csv", "U1,u,mail,,,M1\nP1,p,deed,1900-01-01,,M2")
    write_order(["X9,x,missing,Bo", "A2,files/b.pdf,missing,Bo", "A1,old.pdf,missing,Bo"])
    expect run_command(run_by_order) == CommandResult {
      exit_code: 1,
      stdout: lines([
        "keep M1: U1 has no date",
        "keep M2: P1 is retained forever",
        "blocked X9: it's approved, but isn't in the catalog",
        "Files: 0 destroyed, 0 already missing, 0 restored. Families: 0 on hold, 1 needing attention.",
      ]),
    }
  })
}

test "a family whose contents have changed is restored, and the others go on" {
  with_office(() => {
    sign_proposal()
    write_file("store/files/a.pdf", "ATTACHED")
    expect run_command(run_by_order) == CommandResult {
      exit_code: 1,
      stdout: lines([
        "blocked M1: A1 has changed since it was approved",
        "restored mail/1.eml",
        "restored files/a.pdf",
        "destroyed mail/2.eml",
        "already missing files/b.pdf",
        "Files: 1 destroyed, 1 already missing, 2 restored. Families: 0 on hold, 1 needing attention.",
      ]),
    }

    expect files_in("") == ["files/a.pdf", "mail/1.eml", "mail/3.eml"]
  })
}

test "a family whose file has moved or gone isn't set aside, and its first change is named" {
  with_office(() => {
    sign_proposal()
    remove_file("store/files/a.pdf")
    if each(false, true) {
      write_file("store/scans/a.pdf", "attached")
      correct_catalog("files/a.pdf", "scans/a.pdf")
    }

    write_file("store/mail/2.eml", "TWO")
    write_file("store/files/b.pdf", "found")
    expect run_command(run_by_order).stdout == lines([
      "blocked M1: A1 has changed since it was approved",
      "blocked M2: M2 has changed since it was approved",
      "Files: 0 destroyed, 0 already missing, 0 restored. Families: 0 on hold, 2 needing attention.",
    ])
  })
}

test "whenever a file is rewritten or turns up, what nobody approved survives" {
  with_office(() => {
    sign_proposal()
    path = each("files/a.pdf", "files/b.pdf")
    _ = interrupt(
      run_by_order,
      each(1..=max_operations),
      _ => write_file("store/{path}", "ATTACHED"),
    ) else return
    expect read_file("store/{path}") == "ATTACHED"
  })
}

test "whatever fails, a changed family is left whole, and running the order again does the rest" {
  with_office(() => {
    sign_proposal()
    write_file("store/files/a.pdf", "ATTACHED")
    _ = simulate(() => run_command(run_by_order))
    expect run_command(run_by_order).exit_code == 1
    expect files_in("") == ["files/a.pdf", "mail/1.eml", "mail/3.eml"] and survives("ATTACHED")
    expect certified() == Listed { destroyed: ["mail/2.eml"], missing: ["files/b.pdf"] }
  })
}

fn withdraw_a1() {
  edit_order("{hash("attached")},Ann Lee", "{hash("attached")},       ")
}

// As with a hold, only a deletion whose check has just passed can still go ahead.
test "whenever an approval is withdrawn or the order is deleted, at most one more file goes" {
  with_office(() => {
    sign_proposal()
    is_deleted = each(false, true)
    left = interrupt(run_by_order, each(1..=max_operations), _ => {
      if is_deleted { remove_file(order_file) } else { withdraw_a1() }
      count_of_m1()
    })

    expect count_of_m1() >= (left else return) - 1
    if has_journal() { expect_exact_account() } else { expect_untouched() }
  })
}

test "whenever an approval is withdrawn under the records' lock, its family is whole or gone" {
  with_office(() => {
    sign_proposal()
    paused = interrupt(run_by_order, each(1..=max_operations), _ => {
      _lock = lock_records()
      withdraw_a1()
      count_of_m1()
    })

    left = paused else return
    expect left is 0 | 2 and count_of_m1() == left and not survives("two")
    expect_exact_account()
  })
}

test "an order that's being written is waited for, for ten seconds" {
  with_office(() => {
    write_order(["M1,mail/1.eml,{hash("one")},Bo"])
    writer = on_machine(() => io.open_to_write("orders/q1.csv"))
    process = start_command(run_by_order)
    wait(5s)
    expect process.exit_code() is none and files_in("") == all_files
    if each(false, true) {
      expect process.wait_for_exit(6s) == 2 and process.stderr().contains("q1.csv")
      return expect_untouched()
    }

    on_machine(() => writer.add("A1,files/a.pdf,{hash("attached")},Bo\n"))
    _ = take writer
    expect process.wait_for_exit(1m) == 0 and files_in("") == ["mail/2.eml", "mail/3.eml"]
  })
}

test "wherever an order's run is killed, a run without one recovers, and stops if any file has gone" {
  with_office(() => {
    sign_proposal()
    _ = interrupt(run_by_order, each(1..=max_operations), process => sim.kill(process)) else return
    (has_lost_one, left) = (not survives("one"), files_in("").size)
    outcome = run_command(run)
    if has_lost_one {
      expect outcome.exit_code == 2 and outcome.stderr == needs_order().stderr
      expect files_in("").size == left
    } else {
      expect outcome.exit_code == 0 and files_in("") == ["mail/3.eml"]
    }

    expect_exact_account()
  })
}

test "a missing file is enough for a store to need an order, even once its line is replaced" {
  with_office(() => {
    add_row("catalog.csv", "L1,lost,mail,2001-01-01,,")
    write_order(["L1,lost,missing,Bo"])
    expect run_command(run_by_order).exit_code == 0 and run_command(run) == needs_order()
    expect run_command(plan).exit_code == 0 and files_in("") == all_files
    write_file("store/lost", "found")
    expect run_command("{run} --without-order").exit_code == 0 and not survives("found")
    expect run_command("{certify} --order q1.csv").exit_code == 2
    expect run_command(run) == needs_order()
  })
}

test "a run can't be both under an order and without one, and a proposal takes no order" {
  with_office(() => {
    sign_proposal()
    command = each("{run_by_order} --without-order", "{propose} --order {order_file}")
    outcome = run_command(command)
    expect outcome.exit_code == 2 and outcome.stdout == "" and outcome.stderr.contains("--order")
    expect_untouched()
  })
}
