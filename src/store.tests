import server/scenarios { CommandResult, run_command }
import ./office { lines, run, set_records, with_office }

with scenarios

test "a file inside a held folder blocks its family" {
  with_office(() => {
    set_records(
      [
        "F1,case,mail,2015-03-01,Cy,",
        "F2,case/old/a.txt,mail,2015-03-01,Ann,",
        "A2,note.txt,mail,2015-03-01,Ann,F2",
        "F3,case2/b.txt,mail,2015-03-01,Ann,",
      ],
      holds: ["Smith,custodian,Cy"],
      files: ["case/old/a.txt", "note.txt", "case2/b.txt"],
    )

    expect run_command(run) == CommandResult {
      exit_code: 1,
      stdout: lines([
        "destroyed case2/b.txt",
        "keep F1: hold Smith covers F1",
        "blocked F2: case/old/a.txt is inside the folder of F1",
        "Files: 1 destroyed, 0 already missing, 0 restored. Families: 1 on hold, 1 needing attention.",
      ]),
    }
  })
}
