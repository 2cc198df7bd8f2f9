// The account of what has happened to each file: a batch while it's worked on, and then the ledger.
import json { Json }
import time { Date }
import unicode
import ./spelling { id_key }

pub data Content { size: Size, sha256: Text }

// `is_inferred` means that the run was stopped before it could record the deletion, so `at` is when
// the file was found to be gone.
pub data Destruction { content: Content, at: Moment, is_inferred: Bool }

pub type State =
  | intended        // It may be at its path or aside. It's never deleted in this state.
  | aside(Content)  // It was seen aside, so if it's gone from there, we deleted it.
  | destroyed(Destruction)
  | missing(at: Moment)
  | kept  // It survived. If it's still aside, it has to go back.

// Who allowed a file's disposal. It's saved with the intent, since the order may not last.
pub data Signature { order: Text, approver: Text }

pub data Item {
  id: Text,
  family: Text,
  path: Text,
  class: Text,
  date: Date?,
  state: State,
  signature: Signature? = none,
}

// Whole families that go through the steps together, to share the syncs. While a batch is open,
// its files may be aside.
pub data Batch { number: Size, began: Moment, is_open: Bool, items: List<Item> }

pub Batch is Json { is_saved = true }

// Returns a file's final state, given the last that we knew of and whether the file still exists.
pub fn State.settled(self, survives: Bool, now: Moment) -> State {
  claim result is :destroyed(_) | :missing(_) | :kept
  claim (result is :destroyed(_)) == (not survives and self is :aside(_) | :destroyed(_))
  claim (result is :missing(_)) == (not survives and self is :missing(_))
  claim if self is :aside(seen) and result is :destroyed(gone) { gone.content == seen }

  // A deletion that wasn't recorded gets no time but the one at which it was found.
  claim if self is :aside(_) and result is :destroyed(gone) { gone.is_inferred and gone.at == now }
  claim if self is :destroyed(_) | :missing(_) and not survives { result == self }

  if survives { return :kept }
  match self {
    :intended | :kept => :kept
    :aside(content) => :destroyed(Destruction { content, at: now, is_inferred: true })
    :destroyed(_) | :missing(_) => self
  }
}

// The documents that were destroyed or found missing, by their ids' keys. One that gets a new id
// is still known by its path and date, which `keys` leads from. `has_had_order` stays true even if
// the entry that made it so is replaced.
pub type Ledger {
  pub readonly entries: Map<Text, Item>,
  keys: Map<(Text, Date?), Text>,
  pub readonly has_had_order: Bool = false,
}
  claim every key, item in @entries { key == unicode.name_key(item.id) }
  claim every _, item in @entries { item.signature is none or @has_had_order }

pub data DestroyedTwice { id: Text }

pub fn Ledger.new() -> Ledger { Ledger { entries: Map(), keys: Map() } }

pub fn Ledger.entry(self, id: Str) -> read Item? { @entries.get(id_key(id)) }

pub fn Ledger.was_destroyed(self, id: Str) -> Bool { @entry(id)?.state is some(:destroyed(_)) }

fn Ledger.entry_at(self, path: Str, date: Date?) -> read Item? {
  item = try @entries.get(try @keys.get((copy path, date)))
  if item.path == path and item.date == date { item } else { none }
}

pub fn Ledger.was_destroyed_at(self, path: Str, date: Date?) -> Bool {
  claim if result {
    any _, item in @entries {
      item.path == path and item.date == date and item.state is :destroyed(_)
    }
  }

  @entry_at(path, date)?.state is some(:destroyed(_))
}

// A file that was missing may turn up and be destroyed later, or get a new id, which replaces its
// entry. One that we destroyed is never entered as missing.
pub fn Ledger.enter(edit self, take item: Item) {
  claim fails
    == (old item.state is :destroyed(_) | :missing(_) and (old self).was_destroyed(old item.id))
  claim if succeeds and old item.state is :destroyed(_) | :missing(_) {
    @entry(old item.id) == old item
      or (old item.state is :missing(_)
        and (old self).was_destroyed_at(old item.path, old item.date))
  }

  // A destruction is never forgotten or rewritten, and none is made up.
  claim every key, was in old @entries {
    if was.state is :destroyed(_) { @entries.get(key) == was }
  }

  claim every key, now in @entries { (old @entries).get(key) == now or now == old item }

  // An id only loses its entry to the same file under another.
  claim every key, was in old @entries {
    @entries.has(key) or (was.path == old item.path and was.date == old item.date)
  }

  if item.state is not :destroyed(_) | :missing(_) { return }
  if @was_destroyed(item.id) { fail DestroyedTwice { id: item.id } }
  if item.state is :missing(_) and @was_destroyed_at(item.path, item.date) { return }
  key = id_key(item.id)
  replaced = if @entry_at(item.path, item.date) is some(earlier) and earlier.state is :missing(_) {
    id_key(earlier.id)
  } else {
    copy key
  }

  if item.signature is not none { @has_had_order = true }
  @keys[(item.path, item.date)] = key
  @entries[key] = item
  if replaced != key { @entries.swap_remove(replaced) }
}
