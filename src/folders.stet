// Finds the catalog's row that names a folder around a document's file.
import io
import ./catalog { parent_of }
import ./destinations { Destinations, Identity, identity_of }
import ./links

// `nearest_to` has the answer for each folder so far, so that the disk is asked about it once.
pub type Folders {
  store: read io.Folder,
  destinations: read Destinations,
  above_store: Size?,
  nearest_to: Map<Text, Size?>,
}

pub fn Folders.new(root: Path, store: io.Folder, destinations: Destinations) -> Folders {
  above_store = if destinations.has_folders() { row_above(root, destinations) } else { none }
  Folders { store, destinations, above_store, nearest_to: Map() }
}

// Returns the row of the nearest folder that this file is inside.
pub fn Folders.row_around(edit self, file: Str) -> Size? {
  parent = parent_of(file)
  if @nearest_to.get(parent) is some(known) { return known }
  row = @search(file)
  @nearest_to[parent] = row
  row
}

fn Folders.search(self, file: Str) -> Size? {
  var path = file
  while not path.is_empty() {
    path = parent_of(path)
    if @destinations.row_with_path(path) is some(row) { return row }
    if not @destinations.has_folders() { continue }
    stat = @store.stat(path) else continue
    if @destinations.row_of_folder(stat) is some(row) { return row }
  }

  @above_store
}

// A row's link may lead to a folder that has the whole store in it.
fn row_above(root: Path, destinations: Destinations) -> Size? {
  var path = "..", seen = Set<Identity>()
  loop {
    :at(stat) = links.follow(root, path) else return none
    if destinations.row_of_folder(stat) is some(row) { return row }
    if not seen.add(identity_of(stat)) { return none }  // The top folder is its own parent.
    path = "{path}/.."
  }
}
