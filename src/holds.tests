import server/scenarios { CommandResult, run_command, start_command, wait, write_file }
import ./office {
  add_row, catalog_header, expect_untouched, files_in, lines, plan, propose, run, set_records,
  with_office,
}

with scenarios

const header = "hold,scope,value\n"

fn sample() -> Catalog {
  Catalog.parse(catalog_header + "M1,a,mail,,Ann;Zoë,\n") catch _ { panic("the sample is valid") }
}

fn hold_on_sample(rows: Str) -> Text? { Holds.parse(header + rows).on(sample().documents[0]) }

test hold_on_sample {
  ""                               => none
  "H1,document,m1"                 => "H1"
  "H1,document,M0; M1"             => "H1"
  "H1,Custodian, ZOE\u{308} "      => "H1"
  "H1,class,Mail"                  => "H1"
  "H1,class,mail;deed"             => "H1"
  "H1,document,M0\nH1,document,M1" => "H1"
  ",class,mail"                    => ""
  "H1,document,Ann\nH2,custodian,mail\nH3,class,M1" => none
}

test "a hold on Ann Lee covers her name with two spaces, or a no-break space" {
  row = "M1,a,mail,,{each("Ann  Lee", "Ann\u{a0}Lee")},"
  catalog = Catalog.parse(catalog_header + row)
  expect Holds.parse(header + "H1,custodian,Ann Lee").on(catalog.documents[0]) == "H1"
}

test "a hold that matches nothing is found" {
  holds = Holds.parse(header + "H1,custodian,ann\nH2,document,M1;M11\nH3,class,mail")
  expect holds.unmatched(sample()) == [Listing { hold: "H2", scope: :document, name: "M11" }]
}

fn mistake_in(text: Str) -> Text {
  _ = Holds.parse(text) catch e { return e.message }
  "none"
}

test mistake_in {
  ""                                  => "line 1: there's no column named hold"
  "H1,document,M1"                    => "line 1: there's no column named hold"
  "hold,scope,value\nH1,person,Ann"   => "line 2: the scope should be document, custodian or class"
  "hold,scope,value\nH1,document, ; " => "line 2: the value is blank"
  "hold,scope,value\nH1,class, ; "    => "line 2: the value is blank"
  "hold,scope,value\nH1,class,"       => "line 2: the value is blank"
}

test "a hold covers a custodian whose name is spaced differently" {
  with_office(() => {
    set_records(
      [
        "M1,1.eml,mail,2015-03-01,Ann Lee,",
        "M2,2.eml,mail,2015-03-01,Ann  Lee,",
        "M3,3.eml,mail,2015-03-01,Bo;ann\u{a0}lee,",
        "M4,4.eml,mail,2015-03-01,AnnLee,",
        "M5,5.eml,mail,2015-03-01,Cy Young,",
      ],
      holds: ["Smith,custodian,Ann Lee", "Jones,custodian,Cy \tYoung"],
      files: ["1.eml", "2.eml", "3.eml", "4.eml", "5.eml"],
    )

    expect run_command(run) == CommandResult {
      stdout: lines([
        "destroyed 4.eml",
        "keep M1: hold Smith covers M1",
        "keep M2: hold Smith covers M2",
        "keep M3: hold Smith covers M3",
        "keep M5: hold Jones covers M5",
        "Files: 1 destroyed, 0 already missing, 0 restored. Families: 4 on hold, 0 needing attention.",
      ]),
    }
  })
}

// Unicode's white space.
const spaces = " \t\n\u{b}\u{c}\r\u{85}\u{a0}\u{1680}\u{2000}\u{2001}\u{2002}\u{2003}\u{2004}"
  + "\u{2005}\u{2006}\u{2007}\u{2008}\u{2009}\u{200a}\u{2028}\u{2029}\u{202f}\u{205f}\u{3000}"

type Gap = List<u8> where 1 <= it.size <= 3

fn spaced(words: [Text], gap: Gap) -> Text {
  choices = spaces.char_list()
  words.join(gap.map(choice => "{choices[Int(choice) % choices.size]}").join(""))
}

fn any_words() -> List<Text> {
  each(["ann", "lee"], ["annlee"], ["lee,", "ann"], ["lee"], ["ann", "b", "lee"], ["ann", "blee"])
}

// Returns a catalog of one document, which has this name in that scope's column.
fn catalog_with(scope: Scope, name: Str) -> Catalog {
  cell = "\"{name}\""
  row = match scope {
    :document => "{cell},a,mail,,,"
    :class => "M1,a,{cell},,,"
    :custodian => "M1,a,mail,,{cell},"
  }

  Catalog.parse(catalog_header + row)
}

test "a hold of any scope covers just the names with the same words" (ours: Gap, theirs: Gap) {
  (scope, held, listed) = (each(Scope.all), any_words(), any_words())
  holds = Holds.parse(header + "H1,{scope.name},\"{spaced(held, ours)}\"")
  catalog = catalog_with(scope, spaced(listed, theirs))
  expect (holds.on(catalog.documents[0]) == "H1") == (held == listed)
  expect holds.unmatched(catalog).is_empty() == (held == listed)
}

fn covers(scope: Scope, held: Str, listed: Str) -> Bool {
  holds = Holds.parse(header + "H1,{scope.name},{held}")
  catalog = catalog_with(scope, listed)
  is_covered = holds.on(catalog.documents[0]) == "H1"
  expect holds.unmatched(catalog).is_empty() == is_covered
  is_covered
}

// Each row has the ways to write one letter. A stroke isn't an accent, and other scripts keep their
// marks.
const letters: List<Text> = [
  "e E é È ệ e\u{301} E\u{323}\u{302} ẹ\u{301}",
  "i I İ ı í Ï ı\u{301} I\u{307}",
  "s S ş Ș ſ",
  "o O ö Ő ơ",
  "ø Ø ǿ",
  "l L ľ",
  "ł Ł",
  "ο Ο ό Ὄ",
  "σ Σ ς",
  "ι Ι ί ΐ Ϊ",
  "и И",
  "й Й и\u{306}",
  "か",
  "が か\u{3099}",
  "क",
  "कु",
  "1",
  "1\u{301}",
]

// One letter of a hold's name, and of the catalog's, which is the same one unless there's `other`.
data Place { letter: u8, ours: u8, theirs: u8, other: u8? }
type Places = List<Place> where 1 <= it.size <= 4

fn written(letter: u8, way: u8) -> Text {
  ways = letters[Int(letter) % letters.size].words().list()
  ways[Int(way) % ways.size]
}

test "a hold of any scope covers just the names with the same letters" (places: Places) {
  held = places.map(place => written(place.letter, place.ours)).join("")
  alike = places.map(place => written(place.letter, place.theirs)).join("")
  other = places.map(place => written(place.other else place.letter, place.theirs)).join("")
  is_same =
    places.all(place => written(place.other else place.letter, 0) == written(place.letter, 0))
  for scope in Scope.all {
    expect covers(scope, held, alike) and covers(scope, held, other) == is_same
  }
}

test "each of Unicode's letters is covered in either case, and a Latin or Greek one without accents" {
  for code in 0..0x20000 {
    letter = Char.of(u32(code)) else continue
    if not unicode.is_letter(letter) { continue }
    name = "{letter}"
    bare = "{unicode.nfd(name).char_list()[0]}"
    var held = [unicode.upper(name), unicode.lower(name)].filter(other => other != name)
    if bare != name and unicode.script(letter) is :latin | :greek {
      held.extend([bare, unicode.upper(bare)])
    }

    for other in held {
      expect covers(:custodian, other, name) and covers(:custodian, name, other)
    }
  }
}

test "a hold covers a name in capitals or without its accents, but --custodian doesn't" {
  with_office(() => {
    set_records(
      [
        "M1,m1.eml,mail,2015-01-01,Ayşe Yılmaz,",
        "M2,m2.eml,mail,2015-01-01,AYŞE YILMAZ,",
        "M3,m3.eml,mail,2015-01-01,İpek,",
        "M4,m4.eml,mail,2015-01-01,Νίκος,",
        "M5,m5.eml,mail,2015-01-01,José,",
        "M6,m6.eml,mail,2015-01-01,Jose,",
        "M7,m7.eml,mail,2015-01-01,Josef,",
        "M8,m8.eml,mail,2015-01-01,Joël,",
        "M9,m9.eml,mail,2015-01-01,Joel,",
      ],
      holds: ["H,custodian,AYŞE YILMAZ;ipek;ΝΙΚΟΣ;JOSE"],
      files: [],
    )

    for number in 1..=9 { write_file("store/m{number}.eml", "mail") }
    expect run_command(plan) == CommandResult {
      stdout: lines([
        "keep M1: hold H covers M1",
        "keep M2: hold H covers M2",
        "keep M3: hold H covers M3",
        "keep M4: hold H covers M4",
        "keep M5: hold H covers M5",
        "keep M6: hold H covers M6",
        "destroy M7: m7.eml",
        "destroy M8: m8.eml",
        "destroy M9: m9.eml",
      ]),
    }

    expect run_command("{run} --custodian JOEL") == CommandResult {
      stdout: lines([
        "destroyed m9.eml",
        "Files: 1 destroyed, 0 already missing, 0 restored. Families: 0 on hold, 0 needing attention.",
      ]),
    }
  })
}

test "a hold on an id or a class ignores accents, though the catalog and the schedule don't" {
  with_office(() => {
    set_records(
      [
        "É1,a.eml,mail,2015-01-01,Ann,",
        "E1,b.eml,mail,2015-01-01,Ann,",
        "P1,c.pdf,Procès,2015-01-01,Ann,",
        "E2,d.eml,mail,2015-01-01,Ann,",
      ],
      holds: ["H,document,é1", "J,class,PROCES"],
      files: ["a.eml", "b.eml", "c.pdf", "d.eml"],
    )

    add_row("retention.csv", "Procès,7 years\nProces,forever")
    expect run_command(run) == CommandResult {
      stdout: lines([
        "destroyed d.eml",
        "keep É1: hold H covers É1",
        "keep E1: hold H covers E1",
        "keep P1: hold J covers P1",
        "Files: 1 destroyed, 0 already missing, 0 restored. Families: 3 on hold, 0 needing attention.",
      ]),
    }
  })
}

fn set_three_classes(holds: [Str]) {
  set_records(
    [
      "M1,m.eml,mail,2015-03-01,Ann,",
      "D1,d.pdf,deed,2015-03-01,Bo,",
      "T1,t.pdf,tax,2015-03-01,Cy,",
    ],
    holds,
    files: ["m.eml", "d.pdf", "t.pdf"],
  )
}

test "a class hold covers each class that it lists" {
  with_office(() => {
    set_three_classes(["Smith,class,mail; Deed"])
    expect run_command(run + each(" --allow-unmatched-holds", "")) == CommandResult {
      stdout: lines([
        "destroyed t.pdf",
        "keep M1: hold Smith covers M1",
        "keep D1: hold Smith covers D1",
        "Files: 1 destroyed, 0 already missing, 0 restored. Families: 2 on hold, 0 needing attention.",
      ]),
    }
  })
}

test "a class with a semicolon, which no hold could name, is a mistake in retention.csv" {
  with_office(() => {
    set_three_classes([])
    add_row("retention.csv", "mail;deed,1 year")
    expect run_command(run) == CommandResult {
      exit_code: 2,
      stderr: "dispose: retention.csv: line 5: a class can't have a semicolon\n",
    }
  })
}

test "a name that matches nothing is reported when it's allowed" {
  with_office(() => {
    set_three_classes(["Smith,class,mail;dede"])
    expect run_command(plan).exit_code == 2
    expect run_command("{plan} --allow-unmatched-holds") == CommandResult {
      stdout: lines(["keep M1: hold Smith covers M1", "destroy D1: d.pdf", "destroy T1: t.pdf"]),
      stderr: "dispose: holds.csv: hold Smith names class dede, which isn't in the catalog\n",
    }
  })
}

// `matches` is the scope in which `set_three_classes` has that name.
table Name | typed: Str | matches: Scope? {
  id       | "M1"       | :document
  person   | "ann"      | :custodian
  class    | "Deed"     | :class
  unknown  | "Zed"      | none
}

type Names = List<Name> where 1 <= it.size <= 3
data HoldRow { is_second: Bool, scope: Scope, names: Names }
type HoldRows = List<HoldRow> where it.size <= 4

test "each hold is reported once for each of its names that matches nothing" (drawn: HoldRows) {
  var rows = List<Text>(), wanted = List<Text>()
  for HoldRow { is_second, scope, names } in drawn {
    hold = if is_second { "H2" } else { "H1" }
    rows.push("{hold},{scope.name},{names.map(name => name.typed).join(";")}")
    for name in names.filter(name => name.matches != scope) {
      wanted.push_unique(
        "dispose: holds.csv: hold {hold} names {scope.name} {name.typed}, which isn't in the catalog"
      )
    }
  }

  with_office(() => {
    set_three_classes(rows.map(row => row[..]))
    for command in [plan, run] {
      if not wanted.is_empty() { expect run_command(command).exit_code == 2 }
      outcome = run_command("{command} --allow-unmatched-holds")
      expect outcome.exit_code == 0 and outcome.stderr == lines(wanted.map(line => line[..]))
    }
  })
}

test "a hold that matches nothing is reported if it arrives during a run" {
  with_office(() => {
    process = start_command("{run} --allow-unmatched-holds")
    while files_in(".dispose/aside/").is_empty() { wait(1ms) }
    add_row("holds.csv", "H1,document,M11")
    expect process.wait_for_exit(1m) == 0
    expect process.stderr()
      == "dispose: holds.csv: hold H1 names document M11, which isn't in the catalog\n"
  })
}

test "a slip that would lose a hold stops every command, whatever its options" {
  with_office(() => {
    (text, problem) = each(
      (
        "hold,scope,value,,\nG,document,M2,,\nH,custodian,Cy,Bo,\n",
        "line 3: Bo is in a column with no heading",
      ),
      (
        "hold,scope,value,noteH,Custodian,Bo,call\n",
        "line 1: Custodian can't be a heading. Is a newline missing?",
      ),
    )

    write_file("records/holds.csv", text)
    command = each(plan, propose, run)
    expect run_command(command + each("", " --allow-unmatched-holds", " --custodian Ann"))
      == CommandResult { exit_code: 2, stderr: "dispose: holds.csv: {problem}\n" }
    expect_untouched()
  })
}

test "a note and empty spare columns are ignored" {
  with_office(() => {
    set_records(["A,a.eml,mail,2015-01-01,Ann,", "B,b.eml,mail,2015-01-01,Bo,"], holds: [], files: [
      "a.eml", "b.eml",
    ])

    write_file(
      "records/holds.csv",
      "hold,scope,value,note,,\nH,custodian,Ann,{each("ask Bo", "Bo")}, ,\n",
    )
    expect run_command(plan)
      == CommandResult { stdout: lines(["keep A: hold H covers A", "destroy B: b.eml"]) }
  })
}

table Blank | text: Str {
  empty     | ""
  space     | " "
  tab       | "\t"
  no_break  | "\u{a0}"
}

// A column after `value`, and what's under it in the rows that leave it blank.
data Spare { heading: Blank, is_named: Bool, cell: Blank }
type Spares = List<Spare> where it.size <= 3

// Each row holds two names. The second can slip into a spare column, and the row onto the line
// above.
data Typed { scope: Scope, is_in_capitals: Bool, spills_into: u8?, lacks_newline: Bool }
type Typing = List<Typed> where 1 <= it.size <= 3

fn Spare.heading_at(self, at: Size) -> Text {
  if @is_named { "note{at}" } else { @heading.text.repeat(at + 1) }
}

test "holds.csv holds every name that was typed, unless it has a slip and is refused" (
  spares: Spares,
  rows: Typing,
  blank_lines_first: Bool,
) {
  headings: List<Text> = ["hold", "scope", "value"]
  var text = if blank_lines_first { "\n\n" } else { "" }, slips = List<Int>()
  text.add((headings + List.filled_by(spares.size, at => spares[at].heading_at(at))).join(","))
  for at, row in rows {
    if not row.lacks_newline { text.add("\n") }
    var cells = spares.map(spare => if spare.is_named { "call" } else { copy spare.cell.text })
    unnamed =
      List.filled_by(spares.size, column => column).filter(column => not spares[column].is_named)
    spills = row.spills_into is not none and not unnamed.is_empty()
    if spills and row.spills_into is some(choice) {
      cells[unnamed[Int(choice) % unnamed.size]] = "b{at}"
    }

    if spills or row.lacks_newline { slips.push(text.count("\n") + 1) }
    scope = if row.is_in_capitals { row.scope.name.upper_ascii() } else { copy row.scope.name }
    first: List<Text> = ["H1", scope, if spills { "a{at}" } else { "a{at};b{at}" }]
    text.add((first + cells).join(","))
  }

  holds = Holds.parse(text) catch e {
    expect not slips.is_empty()
    if rows.all(row => not row.lacks_newline) { expect e.message.starts_with("line {slips[0]}: ") }
    return
  }

  for at, row in rows {
    for name in ["a{at}", "b{at}"] {
      expect holds.on(catalog_with(row.scope, name).documents[0]) == "H1"
    }
  }
}
