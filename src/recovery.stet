// Closes a batch. It's done the same way whether the batch ran to its end, was cut short, or was
// left open by a run that was killed.
import ./account { Batch }
import ./aside { Aside, aside_folder }
import ./journal { History }
import ./report { Tally }
import ./wording { Refusal }
import ./work { slot_of }

// Records what's gone, and puts back what isn't. It can be stopped and repeated at any point.
pub fn close(aside: Aside, take batch: Batch, edit history: History, edit tally: Tally) {
  // A deletion isn't recorded while a power cut could still undo it.
  claim before journal.save(_, _) { Aside.sync returned _ }

  // A file that has gone back would look as if it had been deleted, if it were still recorded as
  // aside.
  claim before Aside.put_back(_, _, _) {
    last journal.save(_, saved) returned _
      and every item in saved.items { item.state is not :aside(_) }
  }

  aside.sync()
  survivors = settle(aside, edit batch)
  if not survivors.is_empty() {
    journal.save(aside.root, batch)
    put_back(aside, batch, survivors, edit tally)
  }

  aside.sync_folders_of(batch.items.filter(item => item.state is :kept).map(item => item.path))
  aside.sync()
  batch.is_open = false
  journal.save(aside.root, batch)
  for item in batch.items { tally.note_outcome(item) }
  history.add_closed(batch)
}

// Gives each item its final state, and returns the positions of those that are still aside.
fn settle(aside: Aside, edit batch: Batch) -> List<Size> {
  claim if succeeds {
    every item in batch.items { item.state is not :aside(_) }
  }

  slots = aside.slots()
  var survivors = List<Size>()
  for at in 0..batch.items.size {
    is_aside = slots.has(slot_of(batch, at))
    if is_aside { survivors.push(at) }
    edit item = batch.items[at]
    survives = is_aside or (item.state is :aside(content) and aside.is_back(item.path, content))
    item.state = item.state.settled(survives, Clock.now())
  }

  survivors
}

// One file that can't go back doesn't hold up the others, but it keeps the batch open.
fn put_back(aside: Aside, batch: Batch, survivors: [Size], edit tally: Tally) {
  var stranded = 0
  for at in survivors {
    slot = slot_of(batch, at)
    aside.put_back(slot, batch.items[at].path) catch e {
      report.print_stranded(batch.items[at], "{aside_folder}/{slot}", e.reason)
      stranded += 1
      continue
    }

    tally.note_restored(batch.items[at])
  }

  if stranded > 0 {
    fail Refusal {
      message: "{stranded.with_noun("file", "files")} couldn't be put back. "
        + "Clear the way, and use `dispose recover`",
    }
  }
}
