import server/scenarios { CommandResult, remove_file, run_command, write_file }
import ./office { add_row, lines, with_office }

with scenarios

test "a plan says what goes, and why the rest stays" {
  with_office(() => {
    add_row("holds.csv", "H1,custodian,bo")
    expect run_command("plan records") == CommandResult {
      stdout: lines([
        "keep M1: hold H1 covers A1",
        "destroy M2",
        "keep M3: M3 is retained through 2029-01-01",
      ]),
    }

    expect run_command("plan records --on 2029-01-02").stdout.contains("destroy M3")
  })
}

test "a hold that matches nothing is refused unless it's allowed" {
  with_office(() => {
    add_row("holds.csv", "H1,document,M11")
    refused = run_command("plan records")
    expect refused.exit_code == 2 and refused.stderr.contains("hold H1 names document m11")
    expect run_command("plan records --allow-unmatched-holds").exit_code == 0
  })
}

test "a holds file that's empty or missing doesn't mean that there are no holds" {
  with_office(() => {
    write_file("records/holds.csv", "")
    expect run_command("plan records") == CommandResult {
      exit_code: 2,
      stderr: "dispose: holds.csv: line 1: there's no column named hold\n",
    }

    remove_file("records/holds.csv")
    expect run_command("plan records") == CommandResult {
      exit_code: 2,
      stderr: "dispose: \"records/holds.csv\": no such file or folder\n",
    }
  })
}
