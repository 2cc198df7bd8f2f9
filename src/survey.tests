import file_details
import system
import server/scenarios { CommandResult, main_host, run_command, write_file }
import ./office {
  add_row, all_files, catalog_header, catalog_rows, expect_planned, files_in, interrupt_run, lines,
  make_link, max_operations, move, on_machine, plan, run, set_records, survives, with_office,
}

with scenarios

test "a family is blocked by a link or a folder in place of a file" {
  with_office(() => {
    write_file("elsewhere/secret", "secret")
    write_file("store/files/b.pdf/inner", "inner")
    make_link("../elsewhere", "store/out")
    make_link("../elsewhere/secret", "store/secret")
    add_row("catalog.csv", "L1,out/secret,mail,1990-01-01,,\nL2,secret,mail,1990-01-01,,")
    expect_planned("blocked M2: files/b.pdf isn't a regular file")
    expect_planned("blocked L1: out/secret is behind a symbolic link")
    expect_planned("blocked L2: secret isn't a regular file")
  })
}

test "a file that a held document reaches by a link isn't destroyed" {
  with_office(() => {
    make_link(each("files", "../store/files"), "store/exhibits")
    link_row = "X1,exhibits/a.pdf,mail,1990-01-01,,\n"
    rows = each(catalog_rows + link_row, link_row + catalog_rows)
    write_file("records/catalog.csv", catalog_header + rows)
    add_row("holds.csv", "H1,document,X1")
    expect_planned("blocked M1: files/a.pdf is also the file of X1")
  })
}

test "whatever fails, a file that a held document reaches by a link isn't destroyed" {
  with_office(() => {
    make_link("files", "store/exhibits")
    add_row("catalog.csv", "X1,exhibits/a.pdf,mail,1990-01-01,,")
    add_row("holds.csv", "H1,document,X1;M2")
    _ = simulate(() => run_command(run))
    expect files_in("") == all_files
  })
}

test "a link that leads nowhere, or to itself, blocks only its own family" {
  with_office(() => {
    make_link(each("nowhere", "b.pdf"), "store/files/b.pdf")
    expect_planned("blocked M2: files/b.pdf isn't a regular file")
    expect_planned("destroy M1: mail/1.eml, files/a.pdf")
  })
}

test "a file that a held document names in another case isn't destroyed, if the disk ignores case" {
  with_office(() => {
    main_host().edit_disk(disk => { disk.ignores_case = true })
    add_row("catalog.csv", "X1,files/A.PDF,mail,1990-01-01,,")
    add_row("holds.csv", "H1,document,X1")
    expect run_command(run).exit_code == 1
    expect files_in("") == ["files/a.pdf", "mail/1.eml", "mail/3.eml"]
  })
}

test "a file that can't be looked at isn't taken for a missing one" {
  with_office(() => {
    main_host().edit_disk(disk => { disk.denied = ["store/files/a.pdf"] })
    expect_planned("blocked M1: files/a.pdf can't be examined: access is denied")
  })
}

test "a file that would live on under another name isn't destroyed" {
  with_office(() => {
    on_machine(() => file_details.make_hard_link("store/mail/1.eml", "store/copy"))
    expect_planned("blocked M1: mail/1.eml has another hard link, which would keep its contents")
  })
}

test "a file inside a held folder blocks its family" {
  with_office(() => {
    set_records(
      [
        "F1,case,mail,2015-03-01,Cy,",
        "F2,case/old/a.txt,mail,2015-03-01,Ann,",
        "A2,note.txt,mail,2015-03-01,Ann,F2",
        "F3,case2/b.txt,mail,2015-03-01,Ann,",
      ],
      holds: ["Smith,custodian,Cy"],
      files: ["case/old/a.txt", "note.txt", "case2/b.txt"],
    )

    expect run_command(run) == CommandResult {
      exit_code: 1,
      stdout: lines([
        "destroyed case2/b.txt",
        "keep F1: hold Smith covers F1",
        "blocked F2: case/old/a.txt is inside the folder of F1",
        "Files: 1 destroyed, 0 already missing, 0 restored. Families: 1 on hold, 1 needing attention.",
      ]),
    }
  })
}

// The folders that a row may name, outermost first. Only a link can lead to the first two.
table Place | path: Str {
  above     | ".."
  top       | "."
  outer     | "a"
  middle    | "a/b"
  inner     | "a/b/c"
  beside    | "a/bc"
}

// Each file, with the folders that it's inside, nearest first.
const files: List<(Text, List<Place>)> = [
  ("ab", [:top, :above]),
  ("a/x", [:outer, :top, :above]),
  ("a/b/c/d/x", [:inner, :middle, :outer, :top, :above]),
  ("a/bc/x", [:beside, :outer, :top, :above]),
]

type Spelling = plain | capitals | link | through_link
data Naming { place: Place, spelling: Spelling, is_held: Bool, comes_first: Bool }
type Namings = List<Naming> where it.size <= 3

// Returns a path for the catalog that leads to the folder.
fn spell(place: Place, spelling: Spelling) -> Text {
  if spelling is :link or place is :above | :top {
    make_link(system.any_path(place.path), "store/{place.name}")
    return place.name
  }

  if spelling is :through_link {
    make_link(".", "store/{place.name}")
    return "{place.name}/{place.path}"
  }

  if spelling is :capitals { place.path.upper_ascii() } else { place.path }
}

test "just the files inside another row's folder are blocked, however it's named" (drawn: Namings) {
  with_office(() => {
    main_host().edit_disk(disk => { disk.ignores_case = true })
    var rows = files.map(((path, _)) => "{path},{path},mail,2001-01-01,,")
    var named = List<Place>(), holds = List<Text>()
    for Naming { place, spelling, is_held, comes_first } in drawn {
      if named.has(place) { continue }
      named.push(place)
      row = "{place.name},{spell(place, spelling)},mail,2001-01-01,,"
      rows.insert(if comes_first { 0 } else { rows.size }, row)
      if is_held { holds.push("H1,document,{place.name}") }
    }

    set_records(rows.map(row => row[..]), holds.map(row => row[..]), files.map(file => file.0[..]))
    outcomes = [run_command(plan), run_command(run)]
    for (path, around) in files {
      nearest = around.first_where(place => named.has(place))
      expect survives(path) == (nearest is not none)
      row = (nearest else continue).name
      for outcome in outcomes {
        expect outcome.exit_code == 1
        expect outcome.stdout.lines().has("blocked {path}: {path} is inside the folder of {row}")
      }
    }
  })
}

test "whatever fails, nothing inside a held folder is destroyed" {
  with_office(() => {
    make_link("files", "store/exhibits")
    add_row("catalog.csv", "X1,{each("files", "exhibits")},mail,1990-01-01,,")
    add_row("holds.csv", "H1,document,X1;M2")
    _ = simulate(() => run_command(run))
    expect survives("attached") and survives("one")
  })
}

test "whenever a held folder arrives in the store, nothing inside it is destroyed" {
  with_office(() => {
    add_row("catalog.csv", "F1,case,mail,1990-01-01,,\nF2,case/a.txt,mail,1990-01-01,,")
    add_row("holds.csv", "H1,document,F1")
    write_file("inbox/a.txt", "evidence")
    _ = interrupt_run(each(1..=max_operations), _ => move("inbox", "store/case")) else return
    expect survives("evidence")
  })
}

test "whenever a folder gets a row and a hold, at most one more of its files goes" {
  with_office(() => {
    left = interrupt_run(each(1..=max_operations), _ => {
      add_row("catalog.csv", "F1,mail,mail,1990-01-01,,")
      add_row("holds.csv", "H1,document,F1")
      ["one", "two"].count(text => survives(text))
    })

    expect ["one", "two"].count(text => survives(text)) >= (left else return) - 1
  })
}

test "a file that's missing from another row's folder blocks nothing" {
  with_office(() => {
    set_records(
      ["F1,case,mail,2015-03-01,,", "F2,case/a.txt,mail,2015-03-01,,"],
      holds: ["Smith,document,F1"],
      files: ["case/other.txt"],
    )

    expect run_command(plan) == CommandResult {
      stdout: lines(["keep F1: hold Smith covers F1", "destroy F2: case/a.txt (already missing)"]),
    }
  })
}

test "an archive that's inside another row's folder is reported for the folder" {
  with_office(() => {
    set_records(
      [
        "F1,case,mail,2015-03-01,Ann,",
        "F2,case/old,mail,2015-03-01,Bo,",
        "Z1,case/old/box.zip,mail,2015-03-01,Ann,",
        "C1,case/old/box.zip/c.pdf,mail,2015-03-01,Ann,",
        "N1,case/gone.txt,mail,2015-03-01,Ann,",
      ],
      holds: ["H,custodian,Bo"],
      files: ["case/old/box.zip"],
    )

    expect run_command(plan) == CommandResult {
      exit_code: 1,
      stdout: lines([
        "blocked F1: case isn't a regular file",
        "keep F2: hold H covers F2",
        "blocked Z1: case/old/box.zip is inside the folder of F2",
        "blocked C1: case/old/box.zip/c.pdf is inside the file of Z1",
        "destroy N1: case/gone.txt (already missing)",
      ]),
    }
  })
}
