// The account of what has happened to each file: a batch while it's worked on, and then the ledger.
import json { Json }
import time { Date }
import unicode

pub data Content { size: Size, sha256: Text }

// `is_inferred` means that the run was stopped before it could record the deletion, so `at` is when
// the file was found to be gone.
pub data Destruction { content: Content, at: Moment, is_inferred: Bool }

pub type State =
  | intended        // It may be at its path or aside. It's never deleted in this state.
  | aside(Content)  // It was seen aside, so if it's gone from there, we deleted it.
  | destroyed(Destruction)
  | missing(at: Moment)
  | kept  // It survived. If it's still aside, it has to go back.

pub data Item { id: Text, family: Text, path: Text, class: Text, date: Date?, state: State }

// Whole families that go through the steps together, to share the syncs. While a batch is open,
// its files may be aside.
pub data Batch { number: Size, began: Moment, is_open: Bool, items: List<Item> }

pub Batch is Json { is_saved = true }

// Returns a file's final state, given the last that we knew of and whether the file still exists.
pub fn State.settled(self, survives: Bool, now: Moment) -> State {
  claim result is :destroyed(_) | :missing(_) | :kept
  claim (result is :destroyed(_)) == (not survives and self is :aside(_) | :destroyed(_))
  claim (result is :missing(_)) == (not survives and self is :missing(_))
  claim if self is :aside(seen) and result is :destroyed(gone) { gone.content == seen }

  // A deletion that wasn't recorded gets no time but the one at which it was found.
  claim if self is :aside(_) and result is :destroyed(gone) { gone.is_inferred and gone.at == now }
  claim if self is :destroyed(_) | :missing(_) and not survives { result == self }

  if survives { return :kept }
  match self {
    :intended | :kept => :kept
    :aside(content) => :destroyed(Destruction { content, at: now, is_inferred: true })
    :destroyed(_) | :missing(_) => self
  }
}

// The documents that were destroyed or found missing, by `key_of` their ids.
pub type Ledger { pub readonly entries: Map<Text, Item> }
  claim every key, item in @entries { key == key_of(item.id) }

pub data DestroyedTwice { id: Text }

fn key_of(id: Str) -> Text { unicode.name_key(id) }

pub fn Ledger.new() -> Ledger { Ledger { entries: Map() } }

pub fn Ledger.entry(self, id: Str) -> read Item? { @entries.get(key_of(id)) }

pub fn Ledger.was_destroyed(self, id: Str) -> Bool { @entry(id)?.state is some(:destroyed(_)) }

// A file that was missing may turn up and be destroyed later, which replaces its entry.
pub fn Ledger.enter(edit self, take item: Item) {
  claim fails
    == (old item.state is :destroyed(_) | :missing(_) and (old self).was_destroyed(old item.id))
  claim if succeeds and old item.state is :destroyed(_) | :missing(_) {
    @entry(old item.id) == old item
  }

  // A destruction is never forgotten or rewritten, and none is made up.
  claim every key, was in old @entries {
    if was.state is :destroyed(_) { @entries.get(key) == was }
  }

  claim every key, now in @entries { (old @entries).get(key) == now or now == old item }

  if item.state is not :destroyed(_) | :missing(_) { return }
  if @was_destroyed(item.id) { fail DestroyedTwice { id: item.id } }
  key = key_of(item.id)
  @entries[key] = item
}
