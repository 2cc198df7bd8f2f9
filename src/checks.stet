// Sets a family aside, and checks that it's still fit to be deleted. Each step fails with an Unfit
// if it isn't.
import io
import system { FileTime }
import ./account { Batch, Content }
import ./aside { Aside }
import ./orders { Order, no_file }
import ./store
import ./wording { Unfit }
import ./work { Lot, Sighting, Work, slot_of }

data Examined { content: Content, changed_at: FileTime? }

// Marks the family's files as aside only if all of them are. Otherwise those that were moved go
// back when the batch is closed.
pub fn set_aside(aside: Aside, edit work: Work, family: Lot) {
  claim if succeeds { is_all_aside(work.batch, work.sightings, family) }
  claim work.batch.items.size == old work.batch.items.size
  claim every at, was in old work.batch.items {
    if was.state is :aside(_) { work.batch.items[at].state is :aside(_) }
  }

  examined = List.filled_by(family.end - family.start, offset => {
    at = family.start + offset
    move_and_examine(
      aside,
      work.batch.items[at].path,
      slot_of(work.batch, at),
      work.sightings[at].surveyed,
    )
  })

  prove every at in family.start..family.end {
    at < work.batch.items.size
      and at < work.sightings.size
      and (examined[at - family.start] is none) == (work.sightings[at].surveyed is none)
  }

  for offset, file in examined {
    invariant work.batch.items.size == old work.batch.items.size
      and has_same_survey(work.sightings, old work.sightings)
    invariant every done in 0..offset {
      examined[done] is none or work.batch.items[family.start + done].state is :aside(_)
    }

    seen = file else continue
    work.batch.items[family.start + offset].state = :aside(seen.content)
    work.sightings[family.start + offset].changed_at = seen.changed_at
  }
}

// Returns none if the file is missing, as the survey found.
fn move_and_examine(aside: Aside, path: Str, slot: Str, surveyed: io.Stat?) -> Examined? {
  claim if succeeds { (result is none) == (surveyed is none) }

  {
    stat = surveyed else {
      aside.check_missing(path)
      return none
    }

    aside.move_in(path, slot)
    changed_at = aside.changed_at(slot)
    Examined { content: aside.examine(slot, path, stat), changed_at }
  } catch io.Error(error) {
    fail Unfit { subject: path, why: "can't be set aside: {error.reason}" }
  }
}

// A family may have waited aside for long, behind the rest of its batch or the records' lock.
pub fn check_again(aside: Aside, work: Work, family: Lot) {
  for at in family.start..family.end {
    stat = work.sightings[at].surveyed else continue
    aside.check_unchanged(slot_of(work.batch, at), work.batch.items[at].path, stat)
  }
}

// Whatever has arrived at one of a family's paths may be its document, which needs the rest.
pub fn check_paths_are_clear(aside: Aside, family: Lot) {
  claim if succeeds {
    every path in family.paths {
      any store.look(_, looked_at) returned :nothing { looked_at == path }
    }
  }

  for path in family.paths { aside.check_missing(path) }
}

// The hashes were taken aside, so they're of the very files that would be deleted.
pub fn check_approved(aside: Aside, order: Order, work: Work, family: Lot) {
  claim if succeeds { is_all_approved(order, work.batch, family) }

  for at in family.start..family.end {
    item = work.batch.items[at]
    is_approved = match item.state {
      :aside(content) => order.approves(item.id, item.path, content.sha256)
        and aside.still_has(slot_of(work.batch, at), content, work.sightings[at].changed_at)
      else => order.approves(item.id, item.path, no_file)
    } catch e {
      fail store.unreadable(item.path, e)
    }

    if not is_approved { fail orders.changed(item.id) }
  }
}

// Each of the family's files is aside, apart from those that the survey found missing.
pub spec fn is_all_aside(batch: Batch, sightings: [Sighting], family: Lot) -> Bool {
  every at in family.start..family.end {
    at < batch.items.size
      and at < sightings.size
      and (sightings[at].surveyed is none or batch.items[at].state is :aside(_))
  }
}

pub spec fn has_same_survey(sightings: [Sighting], earlier: [Sighting]) -> Bool {
  sightings.size == earlier.size
    and every at, sighting in sightings { sighting.surveyed == earlier[at].surveyed }
}

pub spec fn is_all_approved(order: Order, batch: Batch, family: Lot) -> Bool {
  every at in family.start..family.end {
    at < batch.items.size
      and order.approval_of(batch.items[at].id) is some(approval)
      and approval.path == batch.items[at].path
      and match batch.items[at].state {
        :aside(content) => approval.sha256 == content.sha256
        else => approval.sha256 == "missing"
      }
  }
}
