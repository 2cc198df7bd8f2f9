// Takes a batch whose intent is saved through its irreversible part: its families are set aside,
// that's recorded, and each one that passes its last checks is deleted.
import ./account { Batch, Destruction }
import ./aside { Aside }
import ./checks {
  check_again, check_approved, check_paths_are_clear, has_same_survey, is_all_approved,
  is_all_aside, set_aside,
}
import ./journal
import ./records { Reading, RecordsChanged, Source }
import ./report { Tally }
import ./work { Lot, Work, slot_of }

pub fn set_aside_and_destroy(
  aside: Aside,
  edit work: Work,
  source: Source,
  edit reading: Reading,
  edit tally: Tally,
) {
  // The moves are made durable before they're recorded.
  claim before Aside.move_in(_, _, _) { Aside.sync never called }
  claim before journal.save(_, _) { Aside.sync returned _ and Aside.sync_folders_of returned _ }

  // Only then is a file deleted, so wherever the run stops, the journal has it as aside.
  claim before Aside.delete(_, slot) {
    last journal.save(_, saved) returned _
      and any at, item in saved.items { slot == slot_of(saved, at) and item.state is :aside(_) }
  }

  // No family is begun on unless the journal has all of it as aside.
  claim before destroy(_, _, family, _) {
    (old work.families).has(family)
      and last journal.save(_, saved) returned _
      and is_all_aside(saved, old work.sightings, family)
  }

  // It's looked at again after the last wait for the records' lock.
  claim before destroy(_, _, family, _) {
    Source.lock returned _
      and after Source.lock returned _ { check_again(family: family) returned _ }
  }

  // Its paths are found to be clear after that, and after any hashing, which may be slow too.
  claim before destroy(_, _, family, _) {
    last check_paths_are_clear(_, checked) returned _
      and checked == family
      and after Source.lock returned _ { check_paths_are_clear returned _ }
      and after check_approved returned _ { check_paths_are_clear returned _ }
  }

  // Under an order, no family is begun on unless all of it is approved, as it was hashed aside.
  claim before destroy(_, batch, family, _) {
    if (old reading).order is some(order) { is_all_approved(order, batch, family) }
  }

  // Every family goes by the plan that the batch was made from.
  claim before destroy(_, _, _, current) { identical(current.plan, old reading.plan) }
  claim identical(reading.plan, old reading.plan)

  var ready = List<Lot>()
  for family in copy work.families {
    invariant has_same_survey(work.sightings, old work.sightings)
    invariant every whole in ready {
      (old work.families).has(whole) and is_all_aside(work.batch, work.sightings, whole)
    }

    set_aside(aside, edit work, family) catch e {
      tally.note_blocked(work.batch.items[family.start].family, e.describe())
      continue
    }

    ready.push(family)
  }

  aside.sync()
  aside.sync_folders_of(work.batch.items.map(item => item.path))
  journal.save(aside.root, work.batch)
  spec recorded = work.batch
  for family in ready {
    invariant has_nothing_new_aside(work.batch, recorded)

    _lock = source.lock()
    {
      check_again(aside, work, family)
      if reading.order is some(order) { check_approved(aside, order, work, family) }
      check_paths_are_clear(aside, family)
    } catch e {
      tally.note_blocked(work.batch.items[family.start].family, e.describe())
      spare(edit work.batch, family)
      continue
    }

    destroy(aside, edit work.batch, family, edit reading)
  }
}

spec fn has_nothing_new_aside(batch: Batch, earlier: Batch) -> Bool {
  batch.number == earlier.number
    and batch.items.size == earlier.items.size
    and every at, item in batch.items {
      if item.state is :aside(_) { item == earlier.items[at] }
    }
}

// We've deleted none of this family, so a file that's gone from its slot mustn't count as
// destroyed.
fn spare(edit batch: Batch, family: Lot) {
  claim has_nothing_new_aside(batch, old batch)

  for at in family.start..family.end { batch.items[at].state = :kept }
}

fn destroy(aside: Aside, edit batch: Batch, family: Lot, edit reading: Reading) {
  // Each deletion has a check of its own that the records are still those of the plan.
  claim before Aside.delete(_, _) {
    last Reading.is_current returned true
      and Aside.delete.calls.size < Reading.is_current.calls.size
      and after Aside.delete returned _ { Reading.is_current returned true }
  }

  // What's deleted is the slot of a member that's aside, and that the plan has cleared.
  claim before Aside.delete(_, slot) {
    any at, item in old batch.items {
      slot == slot_of(old batch, at)
        and family.start <= at < family.end
        and item.state is :aside(_)
        and (old reading).plan.clears(item.id, item.path)
    }
  }

  claim has_nothing_new_aside(batch, old batch)
  claim has_only_real_deletions(batch, old batch)

  for at in family.start..family.end {
    if not reading.plan.clears(batch.items[at].id, batch.items[at].path) {
      panic("a batch only has what its plan has cleared")
    }

    if not reading.is_current() { fail RecordsChanged {} }
    batch.items[at].state = if batch.items[at].state is :aside(content) {
      aside.delete(slot_of(batch, at))
      :destroyed(Destruction { content, at: Clock.now(), is_inferred: false })
    } else {
      :missing(Clock.now())
    }
  }
}

// A file is only marked as destroyed once its own deletion has succeeded.
spec fn has_only_real_deletions(batch: Batch, earlier: Batch) -> Bool {
  batch.items.size == earlier.items.size and every at, item in batch.items {
    if item.state is :destroyed(_) and item != earlier.items[at] {
      any Aside.delete(_, slot) returned _ { slot == slot_of(earlier, at) }
    }
  }
}
