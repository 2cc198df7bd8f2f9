// Gathers due families into batches, with what a run needs to know of them and the journal doesn't.
import io
import system { FileTime }
import ./account { Batch, Item }
import ./agenda { Family, Member }
import ./catalog { Document }
import ./orders { Order }

// A batch is full at this many files, though a family is never split.
const batch_size = 1000

// One family in a batch. Its items are those from `start` to `end`. `paths` has those of all its
// members, even the ones that are already on the certificate and so have no item.
pub data Lot { start: Size, end: Size, paths: List<Text> }

// An item's file as the survey saw it, or none if it was missing, and when it had last changed as
// it was hashed.
pub data Sighting { surveyed: io.Stat?, changed_at: FileTime? = none }

// There's a sighting for each of the batch's items, at the same position.
pub data Work { batch: Batch, families: List<Lot>, sightings: List<Sighting> }

// Makes a batch of the due families from `next` on, or returns none if there are no more.
pub fn gather(
  families: [Family],
  documents: [Document],
  order: Order?,
  edit next: Size,
  number: Size,
) -> Work? {
  // Each due family that's passed goes in whole, and nothing else goes in.
  claim every at in old next..next {
    if families[at].course is :destroy(members) {
      result is some(work) and has_whole(work, members)
    }
  }

  claim if result is some(work) { is_drawn_from(work, families) }
  claim if result is none { next >= families.size }

  // Each file is recorded with the order's name and its own row's approver.
  claim if result is some(work) { is_signed_by(order, work.batch) }

  batch = Batch { number, began: Clock.now(), is_open: true, items: [] }
  var work = Work { batch, families: [], sightings: [] }
  while next < families.size and work.batch.items.size < batch_size {
    invariant work.sightings.size == work.batch.items.size and old next <= next
    invariant every at in old next..next {
      if families[at].course is :destroy(members) { has_whole(work, members) }
    }

    family = families[next]
    next += 1
    if family.course is :destroy(members) { work.add(family, members, documents, order) }
  }

  if work.families.is_empty() { none } else { work }
}

spec fn is_signed_by(order: Order?, batch: Batch) -> Bool {
  every item in batch.items {
    item.signature?.approver == order?.approval_of(item.id)?.approver
      and (item.signature is none or item.signature?.order == order?.name)
  }
}

spec fn has_whole(work: Work, members: [Member]) -> Bool {
  any lot in work.families { is_laid_out(work, lot, members) }
}

spec fn is_drawn_from(work: Work, families: [Family]) -> Bool {
  (every lot in work.families {
    any family in families {
      family.course is :destroy(members) and is_laid_out(work, lot, members)
    }
  })
    and every item in work.batch.items {
      any family in families {
        any member in agenda.due_in(family.course) {
          item.id == member.document.id and item.path == member.document.path
        }
      }
    }
}

spec fn is_laid_out(work: Work, lot: Lot, members: [Member]) -> Bool {
  lot.end == lot.start + members.size
    and lot.end <= work.batch.items.size
    and lot.end <= work.sightings.size
    and every offset, member in members {
      work.batch.items[lot.start + offset].path == member.document.path
        and work.sightings[lot.start + offset].surveyed == member.file
    }
}

fn Work.add(edit self, family: Family, members: [Member], documents: [Document], order: Order?) {
  // The family's lot has the catalog's path for each of its rows.
  claim @families.last() is some(lot)
    and every row in family.rows { row < documents.size and lot.paths.has(documents[row].path) }

  @families.push(Lot {
    start: @batch.items.size,
    end: @batch.items.size + members.size,
    paths: family.rows.map(row => documents[row].path),
  })

  for Member { document, file } in members {
    @sightings.push(Sighting { surveyed: file })
    @batch.items.push(Item {
      id: document.id,
      family: family.name,
      path: document.path,
      class: document.class,
      date: document.date,
      state: :intended,
      signature: order?.signature_for(document.id),
    })
  }
}

// Returns the name that an item has in the aside folder.
pub fn slot_of(batch: Batch, at: Size) -> Text { "{batch.number}-{at}" }
