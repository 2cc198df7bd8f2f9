// Says what's at each of the catalog's paths, and whether another row has a share in it.
import file_details
import io
import ./account { Ledger }
import ./archives { Archives }
import ./catalog { Document }
import ./destinations { Destinations }
import ./folders { Folders }
import ./links
import ./plan { Plan }
import ./store { Found }
import ./wording { Refusal, shown }

// How a row's file is bound up with another row. The other may be on hold, so this one can't go.
table Overlap   | words: Str {
  same_file     | "is also the file of"
  inside_folder | "is inside the folder of"
  contains      | "contains"
  inside_file   | "is inside the file of"
}

// Looks at every document's file, whether or not it's due.
pub fn of(root: Path, plan: Plan) -> List<Found> {
  // A disk error that's reported in following a link is never taken to say that it leads nowhere.
  claim if succeeds {
    every io.stat(_) failed error { error.reason is :denied | :invalid }
  }

  claim if succeeds {
    every file_details.link_target(_) failed _ { false }
  }

  claim if succeeds {
    every file_details.metadata(_, _) failed error { error.reason is :denied | :invalid }
  }

  documents = plan.records.catalog.documents
  folder = io.Folder.open_to_read(root)
  var found = documents.map(document => store.look(folder, document.path))
  destinations = Destinations.trace(root, folder, documents, found)
  var folders = Folders.new(root, folder, destinations)
  archives = Archives.find(folder, plan, found, destinations)
  for row, document in documents {
    (overlap, other) =
      overlap_of(row, document.path, found[row], destinations, edit folders, archives) else continue
    found[row] = :obstacle("{overlap.words} {shown(documents[other].id)}")
  }

  found
}

// Returns the overlap that a row is reported for, and the other row. If it has several, the first
// one here wins. A row that's already an obstacle keeps its own reason.
fn overlap_of(
  row: Size,
  path: Str,
  found: Found,
  destinations: Destinations,
  edit folders: Folders,
  archives: Archives,
) -> (Overlap, Size)? {
  match found {
    :file(_) => {
      if destinations.twin_of(row) is some(other) { return (:same_file, other) }
      if folders.row_around(path) is some(other) { return (:inside_folder, other) }
      (:contains, try archives.first_row_inside(row))
    }
    :nothing => (:inside_file, try archives.row_around(row))
    :obstacle(_) => none
  }
}

// Until the certificate has a file, only the catalog's paths can show that this is its store.
pub fn check_is_mounted(root: Path, documents: [Document], found: [Found], ledger: Ledger) {
  // A first certificate never comes from a folder where the survey found nothing at all.
  claim if succeeds and ledger.entries.is_empty() and not documents.is_empty() {
    any place in found { place is not :nothing }
  }

  // A store that has a certificate or one of the files is never refused.
  claim if not ledger.entries.is_empty() or (any place in found { place is :file(_) }) { succeeds }

  if not ledger.entries.is_empty() or documents.is_empty() { return }
  if found.any(place => place is :file(_)) { return }
  for at, document in documents {
    // An obstacle may be on the way to a path that has nothing, as a link to an unmounted disk is.
    if found[at] is :obstacle(_) and links.may_have_something(root, document.path) { return }
  }

  fail Refusal { message: "none of the catalog's files is in that store. Is it mounted?" }
}
