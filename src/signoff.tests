// Plans and runs under an order.
import server/scenarios { CommandResult, run_command, write_file }
import ./office {
  add_row, hash, lines, make_link, make_unreadable, order_file, run, set_records, sign_proposal,
  with_office, write_order,
}

with scenarios

const plan_by_order = "plan store records --order {order_file}"

test "a plan under an order gives the first rule that applies to each family" {
  with_office(() => {
    set_records(
      [
        "M1,1.eml,mail,2015-03-01,Ann,",
        "M2,2.eml,mail,2015-03-01,Ann,",
        "M3,3.eml,mail,2015-03-01,Ann,",
        "M4,4.eml,mail,2015-03-01,Ann,",
        "M5,5.eml,mail,2015-03-01,Ann,",
        "M6,6.eml,mail,2015-03-01,Ann,",
        "M7,7.eml,mail,2015-03-01,Ann,",
        "A2,2.pdf,mail,2015-03-01,Ann,M2",
        "A7,7.pdf,mail,2015-03-01,Ann,M7",
      ],
      holds: [],
      files: ["1.eml", "2.eml", "3.eml", "4.eml", "6.eml", "7.eml", "2.pdf", "7.pdf"],
    )

    write_order([
      "X9,9.eml,missing,Bo",
      "X8,8.eml,missing,",
      "M1,1.eml,{hash("1.eml")},Bo",
      "M2,2.eml,{hash("2.eml")},Bo",
      "A2,2.pdf,{hash("other")},Bo",
      "M3,old/3.eml,{hash("3.eml")},Bo",
      "M4,4.eml,missing,Bo",
      "M5,5.eml,{hash("5.eml")},Bo",
      "M7,7.eml,{hash("other")},Bo",
      "A7,7.pdf,{hash("7.pdf")},",
    ])

    expect run_command(plan_by_order) == CommandResult {
      exit_code: 1,
      stdout: lines([
        "destroy M1: 1.eml",
        "blocked M2: A2 has changed since it was approved",
        "blocked M3: M3 has changed since it was approved",
        "blocked M4: M4 has changed since it was approved",
        "blocked M5: M5 has changed since it was approved",
        "keep M6: not approved",
        "blocked M7: A7 isn't approved",
        "blocked X9: it's approved, but isn't in the catalog",
      ]),
    }
  })
}

test "holds, periods and blocks come before an order, in the same words" {
  with_office(() => {
    if each(false, true) { sign_proposal("--on 2099-01-01") } else { write_order([]) }
    add_row("holds.csv", "H1,document,A1")
    make_link("nowhere", "store/files/b.pdf")
    expect run_command(plan_by_order) == run_command("plan store records")
  })
}

test "a line names the first such member in the catalog, however the order is sorted" {
  with_office(() => {
    add_row("catalog.csv", "A3,c.pdf,mail,2001-01-01,,M1\nA4,d.pdf,mail,2001-01-01,,M2")
    write_order([
      "X2,x,missing,Bo",
      "A4,d.pdf,missing,Bo",
      "A3,old.pdf,missing,Bo",
      "A1,files/a.pdf,{hash("other")},Bo",
      "M1,mail/1.eml,{hash("one")},Bo",
      " x 1 ,x,missing,Bo",
    ])

    expect run_command(plan_by_order).stdout == lines([
      "blocked M1: A1 has changed since it was approved",
      "blocked M2: M2 isn't approved",
      "keep M3: M3 is retained through 2029-01-01",
      "blocked X2: it's approved, but isn't in the catalog",
      `blocked "x 1": it's approved, but isn't in the catalog`,
    ])
  })
}

test "an approved id may have left the catalog, if it's on the certificate" {
  with_office(() => {
    sign_proposal()
    _ = run_command(run)
    set_records(["M3,mail/3.eml,mail,,,"], holds: [], files: [])
    expect run_command(plan_by_order) == CommandResult { stdout: "keep M3: M3 has no date\n" }
  })
}

test "a plan doesn't take a file that it can't read for the one that was approved" {
  with_office(() => {
    sign_proposal()
    make_unreadable("store/files/a.pdf")
    planned = run_command(plan_by_order)
    expect planned.exit_code == 1
    expect planned.stdout.starts_with("blocked M1: files/a.pdf can't be read: access is denied\n")
  })
}

test "an order that's missing or has a mistake is refused by name" {
  with_office(() => {
    (text, why) = each(
      (none, `"orders/q1.csv": no such file or folder`),
      (some("id,path,approver\n"), "q1.csv: line 1: there's no column named sha256"),
      (
        some("id,path,sha256,approver\nM1,a,b,Bo\nm1,a,b,\n"),
        "q1.csv: line 3: id m1 is listed twice",
      ),
    )

    if text is some(written) { write_file(order_file, written) }
    expect run_command(plan_by_order) == CommandResult { exit_code: 2, stderr: "dispose: {why}\n" }
  })
}
