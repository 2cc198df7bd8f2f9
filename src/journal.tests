import file_details
import system { FakeDisk }
import ./account { Content, Destruction, Item, State }

with Fs, Disk, FileInfo, FileControl = FakeDisk.new()

fn destroyed() -> State {
  content = Content { size: 3, sha256: "abc" }
  :destroyed(Destruction { content, at: Moment.epoch(), is_inferred: false })
}

// Saves a batch for each state, all of one document.
fn store_with(states: [State]) -> io.Folder {
  root = io.Folder.open_or_create("store")
  prepare(root)
  for at, state in states {
    item = Item { id: "M1", family: "M1", path: "a", class: "mail", date: none, state }
    is_open = state is :intended
    save(root, Batch { number: at + 1, began: Moment.epoch(), is_open, items: [item] })
  }

  root
}

test "a store that has never had a run has an empty history" {
  history = load(io.Folder.open_or_create("store"))
  expect history.closed_count == 0 and history.unfinished is none
}

test "a document has one entry, however many batches it was in" {
  history = load(store_with([:kept, :missing(Moment.epoch()), destroyed(), :intended]))
  expect history.ledger.entries.values().map(item => item.state) == [destroyed()]
  expect history.ledger.was_destroyed("m1")
  expect history.closed_count == 3 and history.unfinished?.number == 4
}

test "a journal that calls a destroyed file missing, under another id, gives just the destruction" {
  root = store_with([destroyed()])
  state = State.missing(Moment.epoch())
  item = Item { id: "N1", family: "N1", path: "a", class: "mail", date: none, state }
  save(root, Batch { number: 2, began: Moment.epoch(), is_open: false, items: [item] })
  expect load(root).ledger.entries.values().map(entry => entry.state) == [destroyed()]
}

test "a history that can't have happened is refused" {
  states: List<State> = each([destroyed(), destroyed()], [:intended, :kept])
  expect load(store_with(states)) fails Refusal { .. }
}

test "a batch that's lost, cut short or misplaced is noticed" {
  root = store_with([destroyed(), :kept])
  root.save(file_of(1), root.read(file_of(1))[..40])
  expect load(root) fails Refusal { .. }
  root.remove(file_of(1))
  expect load(root) fails io.Error { reason: :missing, .. }
  root.rename(file_of(2), file_of(1))
  expect load(root) fails Refusal { .. }
}

test "the journal's folder is private" {
  root = store_with([])
  expect file_details.metadata_in(root, journal_folder)?.mode == 0o700
}
