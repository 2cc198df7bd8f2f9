// Years in the life of one store, against a model that's written from SPEC.md and NOTES.md.
import sim
import server/scenarios { move_clock, read_file, remove_file, run_command, write_file }
import ./office {
  all_files, catalog_header, certify, files_in, has_journal, hash, interrupt, no_journal,
  not_mounted, recover_if_begun, run, run_by_order, with_office, write_order,
}

with scenarios

// A mail is kept for three years, so `due_after` is the number of years that have to pass first.
table Doc | family: Int | parent: Str | date: Str    | due_after: Int | custodians: Str {
  letter  | 1           | ""          | "2001-01-01" | 0              | "Ann"
  scan    | 1           | "letter"    | "2001-01-01" | 0              | "Ann;Bo"
  photo   | 1           | "scan"      | "2001-01-01" | 0              | "Bo"
  reply   | 2           | "memo"      | "2001-01-01" | 0              | ""
  memo    | 2           | ""          | "2024-09-01" | 1              | "Cy"
}

type Operation = Int where 1 <= it <= 200

type Step =
  | toggle_hold(Doc)
  | toggle_file(Doc)  // The file is lost, or one turns up.
  | correct_path(Doc, moves_file: Bool)
  | pass_a_year
  | whole_run
  | killed_run(Operation)

type Steps = List<Step> where it.size <= 10

type Review = sign(Doc) | withdraw(Doc) | other(Step)
type Reviews = List<Review> where it.size <= 10

type Person = ann | bo | cy
type People = List<Person> where it.size <= 3

// With nobody named, the runs don't get the option.
data Turn { named: People, review: Review }
type Turns = List<Turn> where it.size <= 10

// What a reviewer saw of a paper.
data Signed { path: Text, contents: Text?, approver: Text }

type Entry = unlisted | missing(path: Text) | destroyed(path: Text, contents: Text)

data Paper {
  doc: Doc,
  path: Text,
  contents: Text?,
  is_held: Bool = false,
  entry: Entry = :unlisted,
  signed: Signed? = none,
  certified_approver: Text? = none,
}

data Model { papers: List<Paper>, years: Int = 0, has_order: Bool, named: List<Person> = [] }

fn Model.family_of(self, paper: Paper) -> List<Paper> {
  @papers.filter(member => member.doc.family == paper.doc.family)
}

fn Model.is_due(self, paper: Paper) -> Bool {
  @family_of(paper).all(member => not member.is_held and @years >= member.doc.due_after)
}

fn Model.is_blocked(self, paper: Paper) -> Bool {
  @is_due(paper)
    and @family_of(paper)
      .any(member => member.entry is :destroyed(_, _) and member.contents is not none)
}

// Says whether the paper would be on its family's `destroy` line.
fn Paper.is_outstanding(self) -> Bool {
  @contents is not none or @entry is :unlisted or (@entry is :missing(path) and path != @path)
}

fn Model.is_approved(self, paper: Paper) -> Bool {
  not @has_order or @family_of(paper).all(member => {
    not member.is_outstanding()
      or (member.signed is some(seen)
        and seen.path == member.path
        and seen.contents == member.contents)
  })
}

fn Model.is_chosen(self, paper: Paper) -> Bool {
  custodians = paper.doc.custodians.lower_ascii()
  @named.is_empty() or @named.any(person => custodians.split(';').has(person.name))
}

fn Model.left_of_family(self, paper: Paper) -> List<Paper> {
  @family_of(paper).filter(member => member.is_outstanding())
}

fn Model.needs_attention(self, paper: Paper) -> Bool {
  if not @left_of_family(paper).any(member => @is_chosen(member)) { return false }
  is_wanted =
    @is_due(paper) and paper.is_outstanding() and (not @has_order or paper.signed is not none)
  @is_blocked(paper) or (is_wanted and not (@is_approved(paper) and @is_chosen(paper)))
}

fn Model.command(self) -> Text {
  command = if @has_order { run_by_order } else { run }
  if @named.is_empty() { return command }
  "{command} --custodian '{@named.map(person => person.name).join(";")}'"
}

fn Model.looks_unmounted(self) -> Bool {
  @papers.all(paper => paper.entry is :unlisted and paper.contents is none)
}

fn Paper.dispose(edit self) {
  if @is_outstanding() { @certified_approver = @signed?.approver }
  if @contents.take() is some(contents) {
    @entry = :destroyed(@path, contents)
  } else if @entry is not :destroyed(_, _) {
    @entry = :missing(@path)
  }
}

fn Model.write_records(self) {
  var catalog = copy catalog_header, holds = "hold,scope,value\n"
  for Paper { doc, path, is_held, .. } in @papers {
    catalog.add("{doc.name},{path},mail,{doc.date},{doc.custodians},{doc.parent}\n")
    if is_held { holds.add("H1,document,{doc.name}\n") }
  }

  write_file("records/catalog.csv", catalog)
  write_file("records/holds.csv", holds)
  if @has_order {
    write_order(@papers.filter_map(paper => paper.order_row()).map(row => row[..]))
  }
}

fn Paper.order_row(self) -> Text? {
  Signed { path, contents, approver } = try @signed
  "{@doc.name},{path},{contents.map(text => hash(text)) else "missing"},{approver}"
}

fn Paper.line_ending(self) -> Text {
  if @certified_approver is some(name) { "Z order=q1.csv approver={name}" } else { "Z" }
}

// Returns how the certificate's line for this paper begins, if it should have one.
fn Paper.line(self) -> Text? {
  first = if @doc.family == 1 { "letter" } else { "reply" }
  about = "id={@doc.name} family={first} class=mail dated={@doc.date}"
  match @entry {
    :unlisted => none
    :missing(path) => "  {path} {about} found-missing-at="
    :destroyed(path, contents) => {
      "  {path} {about} bytes={contents.size} sha256={hash(contents)} destroyed-"
    }
  }
}

fn certificate_lines() -> List<Text> {
  outcome = run_command(certify)
  if has_journal() { expect outcome.exit_code == 0 } else { expect outcome == no_journal() }
  outcome.stdout.lines().filter_map(line => if line.starts_with("  ") { copy line } else { none })
}

// A run that's killed may have got to any of the due papers, so the disk says which files went. A
// missing one may or may not have been listed yet.
fn Model.follow_run(edit self, is_whole: Bool) {
  before = copy self
  listed = certificate_lines()
  for edit paper in @papers {
    if before.looks_unmounted() or not before.is_due(paper) or before.is_blocked(paper) { continue }
    if not before.is_approved(paper) { continue }
    if not before.left_of_family(paper).all(member => before.is_chosen(member)) { continue }
    is_done = if paper.contents is none {
      listed.any(line => line.starts_with("  {paper.path} "))
    } else {
      read_file("store/{paper.path}") is none
    }

    if is_whole or is_done { paper.dispose() }
  }

  wanted = @papers.filter_map(paper => paper.line())
  expect listed.size == wanted.size
  for paper in @papers {
    start = paper.line() else continue
    expect listed.any(line => line.starts_with(start) and line.ends_with(paper.line_ending()))
  }

  // The office's own files aren't in this catalog, so they're never touched.
  present = @papers.filter(paper => paper.contents is not none).map(paper => paper.path)
  expect files_in("") == (present + all_files).sorted()
  for paper in @papers { expect read_file("store/{paper.path}") == paper.contents }
}

fn Paper.set_file(edit self, take contents: Text?) {
  if contents is some(text) {
    write_file("store/{@path}", text)
  } else if @contents is not none {
    remove_file("store/{@path}")
  }

  @contents = contents
}

fn Model.take_step(edit self, step: Step, number: Int) {
  @write_records()
  match step {
    :toggle_hold(doc) => @papers[Int(doc)].is_held = not @papers[Int(doc)].is_held
    :toggle_file(doc) => {
      edit paper = @papers[Int(doc)]
      paper.set_file(if paper.contents is none { "found in step {number}" } else { none })
    }
    :correct_path(doc, moves_file) => {
      edit paper = @papers[Int(doc)]
      contents = if moves_file { copy paper.contents } else { none }
      paper.set_file(none)
      paper.path = "box/{number}/{doc.name}"
      paper.set_file(contents)
    }
    :pass_a_year => {
      move_clock(24h * 366)
      @years += 1
    }
    :whole_run => {
      outcome = run_command(@command())
      if @looks_unmounted() {
        expect outcome == not_mounted()
      } else {
        expect outcome.exit_code
          == if @papers.any(paper => @needs_attention(paper)) { 1 } else { 0 }
        expect has_journal()
      }

      @follow_run(is_whole: true)
    }
    :killed_run(operation) => {
      killed = interrupt(@command(), operation, process => sim.kill(process))
      _ = recover_if_begun()
      @follow_run(is_whole: killed is none)
    }
  }
}

fn Model.new(has_order: Bool) -> Model {
  var papers = Doc.all.map(doc => Paper { doc, path: doc.name, contents: none })
  for edit paper in papers { paper.set_file("the {paper.doc.name}") }
  Model { papers, has_order }
}

fn follow_history(steps: List<Step>) {
  with_office(() => {
    var model = Model.new(has_order: false)
    for number, step in steps + [Step.whole_run] { model.take_step(step, number) }
  })
}

test "the store and the certificate agree with a simple model" (steps: Steps) {
  follow_history(steps)
}

test "they agree when every file is lost, before the first run or after it" {
  first: List<Step> = each([], [:killed_run(1)], [:whole_run])
  follow_history(first + Doc.all.map(doc => Step.correct_path(doc, moves_file: false)))
}

fn Paper.sign(edit self, approver: Str) {
  @signed = Signed { path: @path, contents: @contents, approver }
}

fn Model.take_review(edit self, review: Review, number: Int) {
  match review {
    :sign(doc) => @papers[Int(doc)].sign("reviewer-{number}")
    :withdraw(doc) => @papers[Int(doc)].signed = none
    :other(step) => @take_step(step, number)
  }
}

test "they agree under an order, as its rows are signed and withdrawn" (reviews: Reviews) {
  with_office(() => {
    var model = Model.new(has_order: true)
    for edit paper in model.papers { paper.sign("first-{paper.doc.name}") }
    for number, review in reviews + [Review.other(:whole_run)] { model.take_review(review, number) }
  })
}

test "they agree as runs name different custodians" (has_order: Bool, turns: Turns, last: People) {
  with_office(() => {
    var model = Model.new(has_order)
    if has_order {
      for edit paper in model.papers { paper.sign("first-{paper.doc.name}") }
    }

    for number, Turn { named, review } in turns
        + [Turn { named: last, review: :other(:whole_run) }] {
      model.named = named
      if has_order or review is :other(_) { model.take_review(review, number) }
    }
  })
}
