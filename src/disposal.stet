// Takes each batch through its steps: record the intent, set the files aside, record that, delete
// them, and record the outcome.
import io
import ./account { Batch, Destruction }
import ./agenda
import ./aside { Aside }
import ./checks {
  check_again, check_approved, check_paths_are_clear, has_same_survey, is_all_approved,
  is_all_aside, set_aside,
}
import ./journal { History }
import ./proposal
import ./records { Reading, Source }
import ./recovery
import ./report { Tally }
import ./store
import ./survey
import ./wording { Refusal }
import ./work { Lot, Work, gather, slot_of }

// A run gives up once this many plans in a row have gone out of date before anything was done.
const max_stale_plans = 5

data RecordsChanged {}

// The right to change one store, which other runs don't get until this is dropped.
pub type Session { history: History, lock: io.Lock, pub readonly tally: Tally }

// Recovers first. Recovery destroys nothing: it puts back whatever survived, so that the run that
// follows decides afresh, with the holds as they are now. It starts no journal, since this may be
// the wrong folder.
pub fn Session.open(root: io.Folder) -> Session {
  claim Aside.delete never called

  lock = store.lock(root, is_shared: false)
  var history = journal.load(root), tally = Tally.new()
  if history.unfinished.take() is some(batch) {
    // If its aside folder has been moved away, a new one would say that all is deleted.
    recovery.close(Aside.open(root), batch, edit history, edit tally)
  } else if journal.exists(root) {
    journal.prepare(root)  // This only syncs it.
  }

  aside.check_empty(root)
  Session { history, lock, tally }
}

// Once a store's files have gone under an order, a run without one is probably a mistake.
pub fn Session.needs_order(self) -> Bool {
  claim if (any _, item in @history.ledger.entries { item.signature is not none }) { result }

  @history.ledger.has_had_order
}

// When the records change, whatever is aside goes back and the run begins again.
pub fn Session.run(edit self, root: io.Folder, path: Path, source: Source) {
  var stale_plans = 0
  while stale_plans < max_stale_plans {
    disposed_before = @tally.disposed()
    @plan_and_dispose(root, path, source) catch RecordsChanged(_) {
      stale_plans = if @tally.disposed() > disposed_before { 0 } else { stale_plans + 1 }
      @tally.note_new_plan()
      continue
    }

    return
  }

  fail Refusal { message: "the records keep changing, so try again when they're quiet" }
}

fn Session.plan_and_dispose(edit self, root: io.Folder, path: Path, source: Source) {
  // A batch only has files that the catalog names, and that its plan doesn't keep.
  claim before Session.dispose_of(_, _, work, _, reading) {
    every item in work.batch.items {
      any at, document in reading.plan.records.catalog.documents {
        item.path == document.path and reading.plan.objection(at) is none
      }
    }
  }

  // Only a batch's items are destroyed or certified as missing, and each is a chosen document.
  claim before Session.dispose_of(_, _, work, _, reading) {
    if source.choice is some(chosen) {
      every item in work.batch.items {
        any document in reading.plan.records.catalog.documents {
          item.id == document.id and item.path == document.path and chosen.includes(document)
        }
      }
    }
  }

  var reading = source.read()
  found = survey.of(path, reading.plan)
  survey.check_is_mounted(path, reading.plan.records.catalog.documents, found, @history.ledger)
  reading.warn_of_unmatched()
  aside = prepare(root)
  var families = agenda.draw_up(reading.plan, found, @history.ledger, reading.order, source.choice)
  if reading.order is some(order) {
    proposal.block_changed(root, order, edit families, defers_hashing: true)
  }

  var next: Size = 0
  loop {
    documents = reading.plan.records.catalog.documents
    work =
      gather(families, documents, reading.order, edit next, @history.closed_count + 1) else break
    if not reading.is_current() { fail RecordsChanged {} }
    @dispose_of(aside, work, source, edit reading)
  }

  for family in families { @tally.note_left(reading.plan, family) }
}

fn prepare(root: io.Folder) -> Aside {
  journal.prepare(root)
  aside.prepare(root)
  Aside.open(root)
}

fn Session.dispose_of(
  edit self,
  aside: Aside,
  take work: Work,
  source: Source,
  edit reading: Reading,
) {
  // Nothing is moved until the intent is on the disk.
  claim before Aside.move_in(_, _, _) { journal.save returned _ }

  // That intent names the file and its slot, so recovery knows where it goes back to.
  claim before Aside.move_in(_, path, slot) {
    last journal.save(_, saved) returned _
      and saved == old work.batch
      and any at, item in saved.items { item.path == path and slot == slot_of(saved, at) }
  }

  // A batch is marked once it's saved, and before anything moves, so that its loss would show.
  claim before journal.mark_begun(_, _) { journal.save returned _ }
  claim before Aside.move_in(_, _, _) {
    journal.mark_begun(number: old work.batch.number) returned _
  }

  journal.save(aside.root, work.batch)
  journal.mark_begun(aside.root, work.batch.number)
  @set_aside_and_destroy(aside, edit work, source, edit reading) catch e {
    recovery.close(aside, take work.batch, edit @history, edit @tally)
    fail e
  }

  recovery.close(aside, take work.batch, edit @history, edit @tally)
}

fn Session.set_aside_and_destroy(
  edit self,
  aside: Aside,
  edit work: Work,
  source: Source,
  edit reading: Reading,
) {
  // The moves are made durable, then they're recorded, and only then is anything deleted.
  claim before Aside.move_in(_, _, _) { Aside.sync never called }
  claim before journal.save(_, _) { Aside.sync returned _ and Aside.sync_folders_of returned _ }
  claim before Aside.delete(_, _) { journal.save returned _ }

  // Wherever the run stops, the journal has the file that was deleted as aside.
  claim before Aside.delete(_, slot) {
    last journal.save(_, saved) returned _
      and any at, item in saved.items { slot == slot_of(saved, at) and item.state is :aside(_) }
  }

  // No family is begun on unless the journal has all of it as aside.
  claim before destroy(_, _, family, _) {
    (old work.families).has(family)
      and last journal.save(_, saved) returned _
      and is_all_aside(saved, old work.sightings, family)
  }

  // It's looked at again after the last wait for the records' lock.
  claim before destroy(_, _, family, _) {
    Source.lock returned _
      and after Source.lock returned _ { check_again(family: family) returned _ }
  }

  // Its paths are found to be clear after that, and after any hashing, which may be slow too.
  claim before destroy(_, _, family, _) {
    last check_paths_are_clear(_, checked) returned _
      and checked == family
      and after Source.lock returned _ { check_paths_are_clear returned _ }
      and after check_approved returned _ { check_paths_are_clear returned _ }
  }

  // Under an order, no family is begun on unless all of it is approved, as it was hashed aside.
  claim before destroy(_, batch, family, _) {
    if (old reading).order is some(order) { is_all_approved(order, batch, family) }
  }

  // Every family goes by the plan that the batch was made from.
  claim before destroy(_, _, _, current) { identical(current.plan, old reading.plan) }
  claim identical(reading.plan, old reading.plan)

  var ready = List<Lot>()
  for family in copy work.families {
    invariant has_same_survey(work.sightings, old work.sightings)
    invariant every whole in ready {
      (old work.families).has(whole) and is_all_aside(work.batch, work.sightings, whole)
    }

    set_aside(aside, edit work, family) catch e {
      @tally.note_blocked(work.batch.items[family.start].family, e.describe())
      continue
    }

    ready.push(family)
  }

  aside.sync()
  aside.sync_folders_of(work.batch.items.map(item => item.path))
  journal.save(aside.root, work.batch)
  spec recorded = work.batch
  for family in ready {
    invariant has_nothing_new_aside(work.batch, recorded)

    _lock = source.lock()
    {
      check_again(aside, work, family)
      if reading.order is some(order) { check_approved(aside, order, work, family) }
      check_paths_are_clear(aside, family)
    } catch e {
      @tally.note_blocked(work.batch.items[family.start].family, e.describe())
      spare(edit work.batch, family)
      continue
    }

    destroy(aside, edit work.batch, family, edit reading)
  }
}

spec fn has_nothing_new_aside(batch: Batch, earlier: Batch) -> Bool {
  batch.number == earlier.number
    and batch.items.size == earlier.items.size
    and every at, item in batch.items {
      if item.state is :aside(_) { item == earlier.items[at] }
    }
}

// We've deleted none of this family, so a file that's gone from its slot mustn't count as
// destroyed.
fn spare(edit batch: Batch, family: Lot) {
  claim has_nothing_new_aside(batch, old batch)

  for at in family.start..family.end { batch.items[at].state = :kept }
}

fn destroy(aside: Aside, edit batch: Batch, family: Lot, edit reading: Reading) {
  // Each deletion has a check of its own that the records are still those of the plan.
  claim before Aside.delete(_, _) {
    last Reading.is_current returned true
      and Aside.delete.calls.size < Reading.is_current.calls.size
      and after Aside.delete returned _ { Reading.is_current returned true }
  }

  // What's deleted is the slot of a member that's aside, and that the plan has cleared.
  claim before Aside.delete(_, slot) {
    any at, item in old batch.items {
      slot == slot_of(old batch, at)
        and family.start <= at < family.end
        and item.state is :aside(_)
        and (old reading).plan.clears(item.id, item.path)
    }
  }

  claim has_nothing_new_aside(batch, old batch)
  claim has_only_real_deletions(batch, old batch)

  for at in family.start..family.end {
    if not reading.plan.clears(batch.items[at].id, batch.items[at].path) {
      panic("a batch only has what its plan has cleared")
    }

    if not reading.is_current() { fail RecordsChanged {} }
    batch.items[at].state = if batch.items[at].state is :aside(content) {
      aside.delete(slot_of(batch, at))
      :destroyed(Destruction { content, at: Clock.now(), is_inferred: false })
    } else {
      :missing(Clock.now())
    }
  }
}

// A file is only marked as destroyed once its own deletion has succeeded.
spec fn has_only_real_deletions(batch: Batch, earlier: Batch) -> Bool {
  batch.items.size == earlier.items.size and every at, item in batch.items {
    if item.state is :destroyed(_) and item != earlier.items[at] {
      any Aside.delete(_, slot) returned _ { slot == slot_of(earlier, at) }
    }
  }
}
