// Commands that are given the wrong folder, or a store that isn't mounted.
import server/scenarios { CommandResult, run_command }
import ./office { lines, run, set_records, with_office }

with scenarios

const rows: List<Str> = [
  "M1,m.eml,mail,2015-03-01,Ann,",
  "D1,d.pdf,deed,2015-03-01,Bo,",
  "T1,t.pdf,tax,2015-03-01,Cy,",
]

fn not_mounted() -> CommandResult {
  CommandResult {
    exit_code: 2,
    stderr: "dispose: none of the catalog's files is in that store. Is it mounted?\n",
  }
}

fn no_journal() -> CommandResult {
  CommandResult { exit_code: 2, stderr: "dispose: no run has been recorded in that store\n" }
}

test "a folder with none of the catalog's files gets no run, and then no certificate" {
  with_office(() => {
    set_records(rows, holds: [], files: ["unrelated.txt"])
    expect run_command(run) == not_mounted()
    expect run_command("recover store") == no_journal()
    expect run_command("certificate store") == no_journal()
  })
}

test "recovery doesn't start a journal" {
  with_office(() => {
    expect run_command("recover store") == no_journal()
    expect run_command("certificate store") == no_journal()
  })
}

test "one file is enough for a run to go on, even if it's held" {
  with_office(() => {
    set_records(rows, holds: ["Smith,document,T1"], files: ["t.pdf"])
    expect run_command(run) == CommandResult {
      stdout: lines([
        "already missing m.eml",
        "already missing d.pdf",
        "keep T1: hold Smith covers T1",
        "Files: 0 destroyed, 2 already missing, 0 restored. Families: 1 on hold, 0 needing attention.",
      ]),
    }
  })
}
