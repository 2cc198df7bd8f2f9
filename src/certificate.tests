import sim
import server/scenarios { CommandResult, move_clock, remove_file, run_command, write_file }
import ./account { Content }
import ./office {
  Listed, add_row, catalog_header, certified, certify, correct_catalog, edit_order,
  expect_exact_account, hash, interrupt, interrupt_run, lines, max_operations, order_file, plan,
  recover_if_begun, run, run_by_order, sign_proposal, survives, with_office, write_order,
}

with scenarios

// The simulated clock starts just after 09:00, so this leaves out the seconds.
fn certificate_text() -> Text {
  outcome = run_command(certify)
  expect outcome.exit_code == 0
  outcome.stdout.lines().map(line => "{line.cut_text("T09:00:").0}\n").join("")
}

test "a certificate tells destroyed files from those that were missing, however many runs it took" {
  with_office(() => {
    add_row("holds.csv", each("", "H1,document,M2"))
    _ = run_command(run)
    write_file("records/holds.csv", "hold,scope,value\n")
    _ = run_command(run)
    expect certificate_text() == lines([
      "CERTIFICATE OF DESTRUCTION",
      "Store: /here/store",
      "Issued: 2027-03-01",
      "",
      "Destroyed: 3 files",
      "  mail/1.eml id=M1 family=M1 class=mail dated=2019-03-01 bytes=3 sha256={hash("one")} destroyed-at=2027-03-01",
      "  files/a.pdf id=A1 family=M1 class=mail dated=2019-03-01 bytes=8 sha256={hash("attached")} destroyed-at=2027-03-01",
      "  mail/2.eml id=M2 family=M2 class=mail dated=2020-05-01 bytes=3 sha256={hash("two")} destroyed-at=2027-03-01",
      "",
      "Already missing, and not destroyed by this program: 1 file",
      "  files/b.pdf id=A2 family=M2 class=mail dated=2020-05-01 found-missing-at=2027-03-01",
    ])
  })
}

test "a missing file that turns up and is destroyed is listed only as destroyed" {
  with_office(() => {
    _ = run_command(run)
    write_file("store/files/b.pdf", "found")
    _ = run_command(run)
    text = certificate_text()
    expect text.contains("Destroyed: 4 files") and text.count("files/b.pdf") == 1
  })
}

test "a missing document whose path is corrected is listed once, under the new path" {
  with_office(() => {
    _ = run_command(run)
    correct_catalog("files/b.pdf", "scans/b.pdf")
    is_there = each(false, true)
    if is_there { write_file("store/scans/b.pdf", "found") }
    expect run_command(run).stdout
      .starts_with("{if is_there { "destroyed" } else { "already missing" }} scans/b.pdf\n")
    earlier: List<Text> = ["files/a.pdf", "mail/1.eml", "mail/2.eml"]
    expect certified()
      == if is_there {
        Listed { destroyed: earlier + ["scans/b.pdf"], missing: [] }
      } else {
        Listed { destroyed: earlier, missing: ["scans/b.pdf"] }
      }

    expect run_command(run).stdout.starts_with("Files: 0 destroyed, 0 already")
  })
}

test "a destroyed document stays listed where it was destroyed, whatever its path becomes" {
  with_office(() => {
    _ = run_command(run)
    listed = certified()
    correct_catalog("files/a.pdf", "scans/a.pdf")
    is_there = each(false, true)
    if is_there { write_file("store/scans/a.pdf", "another") }
    expect run_command(run).exit_code == if is_there { 1 } else { 0 }
    expect certified() == listed and survives("another") == is_there
  })
}

// Files are read in chunks, which grow from 4 KiB to 64 KiB.
test "the size and the hash are of the whole file, however many reads that takes" {
  with_office(() => {
    size = each(0, 4096, 4097, 65_536, 65_537, 200_001)
    contents = List.filled_by(size, at => u8(at % 251))
    write_file("store/mail/1.eml", contents)
    _ = run_command(run)
    expect certificate_text().contains(
      "mail/1.eml id=M1 family=M1 class=mail dated=2019-03-01 bytes={size} sha256={hash(contents)} "
    )
  })
}

test "a file's name can't forge a line" {
  with_office(() => {
    write_file("store/x\n  forged", "x")
    add_row("catalog.csv", "X1,\"x\n  forged\",mail,2001-01-01,,")
    _ = run_command(run)
    expect certificate_text().contains(`  "x\u{a}  forged" id=X1 `)
  })
}

test "a folder with no journal gets no certificate" {
  with_office(() => {
    outcome = run_command(certify)
    expect outcome.exit_code == 2 and outcome.stdout.is_empty()
  })
}

test "whenever the date changes during a run, a file is certified for the day on which it went" {
  with_office(() => {
    paused = interrupt_run(each(1..=max_operations), _ => {
      move_clock(24h)
      survives("one")
    })

    day = if paused == true { "2027-03-02" } else { "2027-03-01" }
    expect certificate_text().contains("sha256={hash("one")} destroyed-at={day}\n")
  })
}

test "a line gives the time to the second, and no name in it can pass for another field" {
  at = Moment.from_ms(1_803_945_599_999)
  content = Content { size: 3, sha256: "abc" }
  item = Item {
    id: "i bytes=0",
    family: "f\n",
    path: "a b",
    class: "",
    date: none,
    state: :destroyed(Destruction { content, at, is_inferred: true }),
  }

  expect line_for(item)
    == `"a b" id="i bytes=0" family="f\u{a}" class="" bytes=3 sha256=abc `
      + "destroyed-by=2027-03-01T23:59:59.000Z"
}

test "a destroyed document that gets a new id isn't listed as missing too" {
  with_office(() => {
    _ = run_command(run)
    listed = certified()
    correct_catalog("A1,", "B1,")
    expect not run_command(plan).stdout.contains("missing")
    expect run_command(run).stdout.starts_with("Files: 0 destroyed, 0 already")
    expect certified() == listed
  })
}

test "a document of another date that's missing from a destroyed file's path is listed" {
  with_office(() => {
    _ = run_command(run)
    correct_catalog("A1,files/a.pdf,mail,2019", "B1,files/a.pdf,mail,2021")
    _ = run_command(run)
    expect certified().destroyed.has("files/a.pdf") and certified().missing.has("files/a.pdf")
  })
}

// Whatever its id is, a run finds the due document's file either there or not. M3 shows that this
// is the right store.
test "under any ids, a path is listed once for each deletion, and as missing only if there's none" {
  with_office(() => {
    var deletions = 0
    for _ in 0..3 {
      write_file(
        "records/catalog.csv",
        catalog_header + "{each("X", "Y", "Z")},x,mail,2001-01-01,,\nM3,mail/3.eml,mail,,,\n",
      )
      if each(false, true) { write_file("store/x", "contents") }
      was_there = survives("contents")
      _ = run_command(run)
      if was_there and not survives("contents") { deletions += 1 }
      listed = certified()
      expect listed.destroyed.size == deletions
      expect listed.missing.size == if deletions == 0 { 1 } else { 0 }
    }
  })
}

// Leaves out each line's time, but not what follows it.
fn certificate_under(order: Str) -> List<Text> {
  outcome = run_command("{certify} --order {order}")
  expect outcome.exit_code == 0
  outcome.stdout.lines().map(line => {
    (start, rest) = line.cut_text("T09:00:")
    "{start}{rest?.cut('Z').1 else ""}"
  })
}

test "an order's certificate has just its own files, over all runs, each with its own approver" {
  with_office(() => {
    write_file("store/other", "other")
    write_file("store/unsigned", "unsigned")
    add_row("catalog.csv", "U1,unsigned,mail,2001-01-01,,")
    add_row("holds.csv", "H1,custodian,Ann")
    _ = run_command(run)
    write_file("records/holds.csv", "hold,scope,value\n")
    add_row("catalog.csv", "O1,other,mail,2001-01-01,,")
    write_order(["M1,mail/1.eml,{hash("one")}, Ann Lee ", "a1,files/a.pdf,{hash("attached")},Bo"])
    _ = run_command(run_by_order)
    write_file("q 2.csv", "id,path,sha256,approver\nO1,other,{hash("other")},Cy\n")
    _ = run_command("{run} --order 'q 2.csv'")
    write_file("later/q1.csv", lines([
      "id,path,sha256,approver",
      "M2,mail/2.eml,{hash("two")},Bo",
      "A2,files/b.pdf,missing,Di",
    ]))
    _ = run_command("{run} --order later/q1.csv")
    expect certificate_under(each("q1.csv", "nowhere/q1.csv")) == [
      "CERTIFICATE OF DESTRUCTION",
      "Store: /here/store",
      "Order: q1.csv",
      "Issued: 2027-03-01",
      "",
      "Destroyed: 3 files",
      "  mail/1.eml id=M1 family=M1 class=mail dated=2019-03-01 bytes=3 sha256={hash("one")} destroyed-at=2027-03-01 order=q1.csv approver=\"Ann Lee\"",
      "  files/a.pdf id=A1 family=M1 class=mail dated=2019-03-01 bytes=8 sha256={hash("attached")} destroyed-at=2027-03-01 order=q1.csv approver=Bo",
      "  mail/2.eml id=M2 family=M2 class=mail dated=2020-05-01 bytes=3 sha256={hash("two")} destroyed-at=2027-03-01 order=q1.csv approver=Bo",
      "",
      "Already missing, and not destroyed by this program: 1 file",
      "  files/b.pdf id=A2 family=M2 class=mail dated=2020-05-01 found-missing-at=2027-03-01 order=q1.csv approver=Di",
    ]

    expect certificate_under("'q 2.csv'")[2] == `Order: "q 2.csv"`
    whole = run_command(certify).stdout
    expect whole.contains("Destroyed: 5 files") and not whole.contains("Order:")
    expect whole.count(" order=") == 5 and whole.count(" order=\"q 2.csv\" approver=Cy\n") == 1
  })
}

test "an order that has no file under it gets no certificate" {
  with_office(() => {
    sign_proposal()
    (command, name) = each((run_by_order, "q2.csv"), (run_by_order, "Q1.csv"), (run, "q1.csv"))
    _ = run_command(command)
    expect run_command("{certify} --order {name}")
      == CommandResult { exit_code: 2, stderr: "dispose: nothing is recorded under that order\n" }
  })
}

test "wherever a run is killed, its files keep their approver, whatever becomes of the order" {
  with_office(() => {
    sign_proposal()
    _ = interrupt(run_by_order, each(1..=max_operations), process => sim.kill(process)) else return
    if each(false, true) {
      remove_file(order_file)
    } else {
      edit_order("{hash("one")},Ann Lee", "{hash("one")},Eve")
    }

    if not recover_if_begun() { return }
    expect_exact_account()
    listed = certified()
    expect run_command(certify).stdout.count(" order=q1.csv approver=\"Ann Lee\"\n")
      == listed.destroyed.size + listed.missing.size
  })
}

test "a journal from before there were orders gives the same lines" {
  with_office(() => {
    write_file(
      "store/.dispose/journal/000001.json",
      `{"number":1,"began":"2027-01-07T06:27:23.153548Z","is_open":false,"items":[`
        + `{"id":"X1","family":"X1","path":"a","class":"mail","date":"2001-01-01","state":`
        + `{"destroyed":{"content":{"size":2,"sha256":"abc"},`
        + `"at":"2027-01-07T06:27:23.156307Z","is_inferred":false}}},`
        + `{"id":"X2","family":"X1","path":"b","class":"mail","date":"2001-01-01","state":`
        + `{"missing":"2027-01-07T06:27:23.156336Z"}}]}`,
    )

    sign_proposal()
    expect run_command(each(run, run_by_order)).exit_code == 0
    expect certificate_text().lines().filter(line => line.contains("family=X1")) == [
      "  a id=X1 family=X1 class=mail dated=2001-01-01 bytes=2 sha256=abc destroyed-at=2027-01-07T06:27:23.000Z",
      "  b id=X2 family=X1 class=mail dated=2001-01-01 found-missing-at=2027-01-07T06:27:23.000Z",
    ]
  })
}
