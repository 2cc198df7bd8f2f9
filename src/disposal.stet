// A run from start to end. It recovers, makes the agenda, and then takes each batch through its
// steps: record the intent, set the files aside and delete them, and record the outcome.
import io
import ./agenda { Agenda }
import ./aside { Aside }
import ./deletion
import ./journal { History }
import ./records { Reading, RecordsChanged, Source }
import ./recovery
import ./report { Tally }
import ./store
import ./wording { Refusal }
import ./work { Work, gather, slot_of }

// A run gives up once this many plans in a row have gone out of date before anything was done.
const max_stale_plans = 5

// The right to change one store, which other runs don't get until this is dropped.
pub type Session { history: History, lock: io.Lock, pub readonly tally: Tally }

// Recovers first. Recovery destroys nothing: it puts back whatever survived, so that the run that
// follows decides afresh, with the holds as they are now. It starts no journal, since this may be
// the wrong folder.
pub fn Session.open(root: io.Folder) -> Session {
  claim Aside.delete never called

  lock = store.lock(root, is_shared: false)
  var history = journal.load(root), tally = Tally.new()
  if history.unfinished.take() is some(batch) {
    // If its aside folder has been moved away, a new one would say that all is deleted.
    recovery.close(Aside.open(root), batch, edit history, edit tally)
  } else if journal.exists(root) {
    journal.prepare(root)  // This only syncs it.
  }

  aside.check_empty(root)
  Session { history, lock, tally }
}

// Once a store's files have gone under an order, a run without one is probably a mistake.
pub fn Session.needs_order(self) -> Bool {
  claim if (any _, item in @history.ledger.entries { item.signature is not none }) { result }

  @history.ledger.has_had_order
}

// When the records change, whatever is aside goes back and the run begins again.
pub fn Session.run(edit self, root: io.Folder, path: Path, source: Source) {
  var stale_plans = 0
  while stale_plans < max_stale_plans {
    disposed_before = @tally.disposed()
    @plan_and_dispose(root, path, source) catch RecordsChanged(_) {
      stale_plans = if @tally.disposed() > disposed_before { 0 } else { stale_plans + 1 }
      @tally.note_new_plan()
      continue
    }

    return
  }

  fail Refusal { message: "the records keep changing, so try again when they're quiet" }
}

fn Session.plan_and_dispose(edit self, root: io.Folder, path: Path, source: Source) {
  // A batch only has files that the catalog names, and that its plan doesn't keep.
  claim before Session.dispose_of(_, _, work, _, reading) {
    every item in work.batch.items {
      any at, document in reading.plan.records.catalog.documents {
        item.path == document.path and reading.plan.objection(at) is none
      }
    }
  }

  // Only a batch's items are destroyed or certified as missing, and each is a chosen document.
  claim before Session.dispose_of(_, _, work, _, reading) {
    if source.choice is some(chosen) {
      every item in work.batch.items {
        any document in reading.plan.records.catalog.documents {
          item.id == document.id and item.path == document.path and chosen.includes(document)
        }
      }
    }
  }

  // The plan is for the day that the run was given.
  claim before deletion.destroy(_, _, _, reading) { reading.plan.today == source.today }

  var Agenda { reading, families } = Agenda.make(root, path, source, @history.ledger)
  reading.warn_of_unmatched()
  aside = prepare(root)
  var next: Size = 0
  loop {
    documents = reading.plan.records.catalog.documents
    work =
      gather(families, documents, reading.order, edit next, @history.closed_count + 1) else break
    if not reading.is_current() { fail RecordsChanged {} }
    @dispose_of(aside, work, source, edit reading)
  }

  for family in families { @tally.note_left(reading.plan, family) }
}

fn prepare(root: io.Folder) -> Aside {
  journal.prepare(root)
  aside.prepare(root)
  Aside.open(root)
}

fn Session.dispose_of(
  edit self,
  aside: Aside,
  take work: Work,
  source: Source,
  edit reading: Reading,
) {
  // Nothing is moved until the intent is on the disk. That names the file and its slot, so recovery
  // knows where it goes back to.
  claim before Aside.move_in(_, path, slot) {
    last journal.save(_, saved) returned _
      and saved == old work.batch
      and any at, item in saved.items { item.path == path and slot == slot_of(saved, at) }
  }

  // A batch is marked once it's saved, and before anything moves, so that its loss would show.
  claim before journal.mark_begun(_, _) { journal.save returned _ }
  claim before Aside.move_in(_, _, _) {
    journal.mark_begun(number: old work.batch.number) returned _
  }

  // Every family goes by the plan that the batch was made from.
  claim before deletion.destroy(_, _, _, current) { identical(current.plan, old reading.plan) }
  claim identical(reading.plan, old reading.plan)

  journal.save(aside.root, work.batch)
  journal.mark_begun(aside.root, work.batch.number)
  deletion.set_aside_and_destroy(aside, edit work, source, edit reading, edit @tally) catch e {
    recovery.close(aside, take work.batch, edit @history, edit @tally)
    fail e
  }

  recovery.close(aside, take work.batch, edit @history, edit @tally)
}
