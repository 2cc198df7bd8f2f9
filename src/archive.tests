// Rows whose paths are below another row's regular file.
import server/scenarios { CommandResult, run_command }
import ./office { Listed, certified, lines, run, set_records, with_office }

with scenarios

const left = [
  "blocked Z1: box.zip contains C1",
  "keep C1: hold H covers C1",
  "blocked C2: box.zip/c.pdf is inside the file of Z1",
  "keep Z3: hold H covers Z3",
  "blocked C3: old.pst/inbox/m.eml is inside the file of Z3",
]

test "an archive and the rows inside it block each other, unless they're one family or it's missing" {
  with_office(() => {
    set_records(
      [
        "Z1,box.zip,mail,2015-01-01,Ann,",
        "C1,box.zip/z.pdf,mail,2015-01-01,Bo,",
        "C2,box.zip/c.pdf,mail,2015-01-01,Ann,",
        "Z3,old.pst,mail,2015-01-01,Bo,",
        "C3,old.pst/inbox/m.eml,mail,2015-01-01,Ann,",
        "Z4,set.zip,mail,2015-01-01,Ann,",
        "C4,set.zip/d.pdf,mail,2015-01-01,Ann,Z4",
        "N5,box.zip2,mail,2015-01-01,Ann,",
        "Z6,gone.zip,mail,2015-01-01,Ann,",
        "C6,gone.zip/e.pdf,mail,2015-01-01,Ann,",
      ],
      holds: ["H,custodian,Bo"],
      files: ["box.zip", "old.pst", "set.zip", "box.zip2"],
    )

    expect run_command("plan store records") == CommandResult {
      exit_code: 1,
      stdout: lines(left) + lines([
        "destroy Z4: set.zip, set.zip/d.pdf (already missing)",
        "destroy N5: box.zip2",
        "destroy Z6: gone.zip (already missing)",
        "destroy C6: gone.zip/e.pdf (already missing)",
      ]),
    }

    proposed = run_command("propose store records")
    expect proposed.exit_code == 1
    expect proposed.stderr == lines(left.filter(line => line.starts_with("blocked")))
    expect proposed.stdout.lines().map(row => copy row.cut(',').0)
      == ["family", "Z4", "Z4", "N5", "Z6", "C6"]

    expect run_command(run) == CommandResult {
      exit_code: 1,
      stdout: lines([
        "destroyed set.zip",
        "already missing set.zip/d.pdf",
        "destroyed box.zip2",
        "already missing gone.zip",
        "already missing gone.zip/e.pdf",
      ])
        + lines(left)
        + "Files: 2 destroyed, 3 already missing, 0 restored. Families: 2 on hold, 3 needing attention.\n",
    }

    expect certified() == Listed {
      destroyed: ["box.zip2", "set.zip"],
      missing: ["gone.zip", "gone.zip/e.pdf", "set.zip/d.pdf"],
    }
  })
}
