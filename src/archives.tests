// Rows whose paths are below another row's regular file.
import file_details
import system
import server/scenarios { CommandResult, main_host, remove_file, run_command }
import ./office {
  Listed, add_row, certified, lines, make_link, on_machine, plan, propose, run, set_records,
  survives, with_office,
}

with scenarios

const left = [
  "blocked Z1: box.zip contains C1",
  "keep C1: hold H covers C1",
  "blocked C2: box.zip/c.pdf is inside the file of Z1",
  "keep Z3: hold H covers Z3",
  "blocked C3: old.pst/inbox/m.eml is inside the file of Z3",
]

test "an archive and the rows inside it block each other, unless they're one family or it's missing" {
  with_office(() => {
    set_records(
      [
        "Z1,box.zip,mail,2015-01-01,Ann,",
        "C1,box.zip/z.pdf,mail,2015-01-01,Bo,",
        "C2,box.zip/c.pdf,mail,2015-01-01,Ann,",
        "Z3,old.pst,mail,2015-01-01,Bo,",
        "C3,old.pst/inbox/m.eml,mail,2015-01-01,Ann,",
        "Z4,set.zip,mail,2015-01-01,Ann,",
        "C4,set.zip/d.pdf,mail,2015-01-01,Ann,Z4",
        "N5,box.zip2,mail,2015-01-01,Ann,",
        "Z6,gone.zip,mail,2015-01-01,Ann,",
        "C6,gone.zip/e.pdf,mail,2015-01-01,Ann,",
      ],
      holds: ["H,custodian,Bo"],
      files: ["box.zip", "old.pst", "set.zip", "box.zip2"],
    )

    expect run_command(plan) == CommandResult {
      exit_code: 1,
      stdout: lines(left) + lines([
        "destroy Z4: set.zip, set.zip/d.pdf (already missing)",
        "destroy N5: box.zip2",
        "destroy Z6: gone.zip (already missing)",
        "destroy C6: gone.zip/e.pdf (already missing)",
      ]),
    }

    proposed = run_command(propose)
    expect proposed.exit_code == 1
    expect proposed.stderr == lines(left.filter(line => line.starts_with("blocked")))
    expect proposed.stdout.lines().map(row => copy row.cut(',').0)
      == ["family", "Z4", "Z4", "N5", "Z6", "C6"]

    expect run_command(run) == CommandResult {
      exit_code: 1,
      stdout: lines([
        "destroyed set.zip",
        "already missing set.zip/d.pdf",
        "destroyed box.zip2",
        "already missing gone.zip",
        "already missing gone.zip/e.pdf",
      ])
        + lines(left)
        + "Files: 2 destroyed, 3 already missing, 0 restored. Families: 2 on hold, 3 needing attention.\n",
    }

    expect certified() == Listed {
      destroyed: ["box.zip2", "set.zip"],
      missing: ["gone.zip", "gone.zip/e.pdf", "set.zip/d.pdf"],
    }
  })
}

// The ways for a row's path to lead into d/box.zip. A link on the path blocks its family anyway.
table Route      | start: Str            | has_link: Bool {
  plain          | "d/box.zip/"          | false
  deep           | "d/box.zip/in.zip/x/" | false
  capitals       | "D/BOX.ZIP/"          | false
  linked_folder  | "e/box.zip/"          | true
  linked_archive | "alias/"              | true
  own_link       | "to-"                 | true
}

type Archive = present | hard_linked | missing
data Inner { route: Route, is_held: Bool, is_attached: Bool }
type Inners = List<Inner> where 1 <= it.size <= 3

fn Inner.path(self, at: Int) -> Text { "{@route.start}{at}" }

// The rows inside the archive are C0, C1 and so on, and its own is Z.
fn stock(archive: Archive, is_held: Bool, inners: [Inner], place: Size) {
  main_host().edit_disk(disk => { disk.ignores_case = true })
  var rows = List<Text>(), holds = List<Text>()
  for at, inner in inners {
    rows.push("C{at},{inner.path(at)},mail,2001-01-01,,{if inner.is_attached { "Z" } else { "" }}")
    if inner.is_held { holds.push("H,document,C{at}") }
    make_link(system.any_path("d/box.zip/{at}"), "store/to-{at}")
  }

  rows.insert(place, "Z,d/box.zip,mail,2001-01-01,,")
  rows.push("K,mail/3.eml,mail,,,")
  if is_held { holds.push("H,document,Z") }
  set_records(rows.map(row => row[..]), holds.map(row => row[..]), files: ["d/box.zip"])
  make_link("d", "store/e")
  make_link("d/box.zip", "store/alias")
  match archive {
    :present => {}
    :missing => remove_file("store/d/box.zip")
    :hard_linked => on_machine(() => file_details.make_hard_link("store/d/box.zip", "backup"))
  }
}

test "an archive only goes with all that's inside it, however their paths lead there" (
  archive: Archive,
  is_held: Bool,
  inners: Inners,
  place: u8,
) {
  with_office(() => {
    stock(archive, is_held, inners, Int(place) % (inners.size + 1))
    printed = run_command(run).stdout
    listed = certified()
    stranger = inners.find_where(inner => not inner.is_attached)
    is_free = not is_held
      and not inners.any(inner => inner.is_attached and (inner.is_held or inner.route.has_link))
    goes = is_free and (archive is :missing or (archive is :present and stranger is none))
    expect listed.destroyed.has("d/box.zip") == (goes and archive is :present)
    expect listed.missing.has("d/box.zip") == (goes and archive is :missing)
    if archive is :present { expect survives("d/box.zip") == not goes }
    if is_free and archive is :present and stranger is some(first) {
      expect printed.contains(": d/box.zip contains C{first}\n")
    }

    for at, inner in inners {
      is_due_alone = not (inner.is_attached or inner.is_held or inner.route.has_link)
      expect listed.missing.has(inner.path(at))
        == ((inner.is_attached and goes) or (is_due_alone and archive is :missing))
      if is_due_alone and archive is not :missing {
        expect printed.contains("blocked C{at}: {inner.path(at)} is inside the file of Z\n")
      }
    }
  })
}

test "whatever fails, a hold on an archive or on a row inside it keeps both off the certificate" {
  with_office(() => {
    (route, is_held) = each((Route.deep, true), (Route.deep, false), (Route.own_link, true))
    stock(:present, not is_held, [Inner { route, is_held, is_attached: false }], place: 0)
    _ = simulate(() => run_command(run))
    _ = run_command(run)
    expect survives("d/box.zip") and certified() == Listed { destroyed: [], missing: [] }
  })
}

test "an archive stays blocked for a row inside it that's already on the certificate" {
  with_office(() => {
    rows = ["K,mail/3.eml,mail,,,", "C,box.zip/c.pdf,mail,2001-01-01,,"]
    set_records(rows, holds: [], files: ["box.zip"])
    expect run_command(run).exit_code == 0 and certified().missing == ["box.zip/c.pdf"]
    add_row("catalog.csv", "Z,box.zip,mail,2001-01-01,,")
    expect run_command(run).stdout.starts_with(lines([
      "blocked C: box.zip/c.pdf is inside the file of Z",
      "blocked Z: box.zip contains C",
    ]))
  })
}
