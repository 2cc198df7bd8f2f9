// Keeps each batch in a numbered file, which is replaced whole at each step. So a crash leaves one
// step or the next, and never a torn record.
import io
import json
import ./account { Batch, Ledger }
import ./catalog { own_folder }
import ./wording { Refusal, shown }

const journal_folder = "{own_folder}/journal"

// This has an empty folder for each batch that was begun. It's outside the journal, so that it
// shows if the journal has lost its end.
const begun_folder = "{own_folder}/begun"

// `ledger` and `closed_count` cover the closed batches. Only the last batch can be open.
pub data History { ledger: Ledger, closed_count: Size, unfinished: Batch? }

fn file_of(number: Int) -> Text { "{journal_folder}/{number.zero_pad(6)}.json" }

pub fn prepare(root: io.Folder) {
  root.make_folders(journal_folder, mode: 0o700)
  root.sync(journal_folder)  // The last run may have been stopped before its last save was durable.
}

pub fn exists(root: io.Folder) -> Bool { root.exists(journal_folder) }

// It may be the wrong folder, and an empty account of that would say that nothing was destroyed.
pub fn check_exists(root: io.Folder) {
  if not exists(root) {
    fail Refusal { message: "no run has been recorded in that store" }
  }
}

pub fn save(root: io.Folder, batch: Batch) {
  // The claims on the order of the steps take a save that has returned to be on the disk.
  claim if succeeds {
    any io.Folder.save(_, path, contents, _, durable) returned _ {
      durable and path == file_of(batch.number) and contents == (json.encode(batch) + "\n").bytes
    }
  }

  root.save(file_of(batch.number), json.encode(batch) + "\n")
}

pub fn mark_begun(root: io.Folder, number: Size) {
  root.make_folders("{begun_folder}/{number.zero_pad(6)}", mode: 0o700)
}

pub fn load(root: io.Folder) -> History {
  names = root.list_names(journal_folder) catch io.Error { reason: :missing, .. } { [] }
  count = names.count(name => name.ends_with(".json") and not name.starts_with("."))
  var history = History { ledger: Ledger.new(), closed_count: 0, unfinished: none }
  for number in 1..=count {
    batch = json.decode_saved<Batch>(root.read(file_of(number))) catch json.Error(e) {
      fail damaged(number, "{e}")
    }

    if batch.number != number { fail damaged(number, "it holds batch {batch.number}") }
    if not batch.is_open {
      history.add_closed(batch)
    } else if number == count {
      history.unfinished = batch
    } else {
      fail damaged(number, "it's open, though a later batch has begun")
    }
  }

  marks = root.list_names(begun_folder) catch io.Error { reason: :missing, .. } { [] }
  if marks.any(mark => mark.to_int() is some(number) and number > count) {
    fail Refusal { message: "{file_of(count + 1)} has been lost, so restore it from a backup" }
  }

  history
}

pub fn History.add_closed(edit self, take batch: Batch) {
  for item in take batch.items {
    @ledger.enter(item) catch e {
      fail damaged(batch.number, "{shown(e.id)} was destroyed before")
    }
  }

  @closed_count = batch.number
}

fn damaged(number: Int, why: Str) -> Refusal {
  Refusal { message: "{file_of(number)} is damaged: {why}" }
}
