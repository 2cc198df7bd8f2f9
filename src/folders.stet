// Finds the catalog's rows that name a folder around a document's file, or an archive around its
// path.
import io
import ./catalog { Document, parent_of }
import ./links

// A device and an inode, which are the same however a path is spelled.
pub type Identity = (Int, Int)

pub fn identity_of(stat: io.Stat) -> Identity { (stat.device, stat.inode) }

// Rows are known by their positions in the catalog. A folder that arrived during the survey is only
// in `by_path`, and one that a row reaches by a link or in another case is only in `by_identity`.
pub type Folders {
  by_path: Map<Text, Size>,
  by_identity: Map<Identity, Size>,
  above_store: Size?,
  nearest_to: Map<Text, Size?>,
  archive_of: Map<Text, Size?>,
}

// `by_identity` has the folders that the rows' paths lead to.
pub fn Folders.new(
  root: Path,
  documents: [Document],
  take by_identity: Map<Identity, Size>,
) -> Folders {
  var by_path = Map<Text, Size>()
  for at, document in documents { by_path[document.path] = at }
  above_store = if by_identity.is_empty() { none } else { row_above(root, by_identity) }
  Folders { by_path, by_identity, above_store, nearest_to: Map(), archive_of: Map() }
}

// Returns the row of the nearest folder that this file is inside.
pub fn Folders.row_around(edit self, store: io.Folder, file: Str) -> Size? {
  parent = parent_of(file)
  if @nearest_to.get(parent) is some(known) { return known }
  row = @search(store, file)
  @nearest_to[parent] = row
  row
}

fn Folders.search(self, store: io.Folder, file: Str) -> Size? {
  var path = file
  while not path.is_empty() {
    path = parent_of(path)
    if @by_path.get(path) is some(row) { return row }
    if @by_identity.is_empty() { continue }
    stat = store.stat(path) else continue
    if @by_identity.get(identity_of(stat)) is some(row) { return row }
  }

  @above_store
}

// Returns the row of the regular file that a path goes on below. The path has no link on it, and
// nothing at its end. `rows` has all that the rows' paths lead to.
pub fn Folders.archive_around(
  edit self,
  store: io.Folder,
  path: Str,
  rows: Map<Identity, Size>,
) -> Size? {
  parent = parent_of(path)
  if @archive_of.get(parent) is some(known) { return known }
  row = @search_for_archive(store, parent, rows)
  @archive_of[parent] = row
  row
}

fn Folders.search_for_archive(
  self,
  store: io.Folder,
  from: Str,
  rows: Map<Identity, Size>,
) -> Size? {
  var path = from
  while not path.is_empty() {
    if store.stat(path) is some(stat) {
      if stat.kind is not :file { return none }
      return @by_path.get(path) else rows.get(identity_of(stat))
    }

    path = parent_of(path)
  }

  none
}

// A row's link may lead to a folder that has the whole store in it.
fn row_above(root: Path, by_identity: Map<Identity, Size>) -> Size? {
  var path = "..", seen = Set<Identity>()
  loop {
    :at(stat) = links.follow(root, path) else return none
    if by_identity.get(identity_of(stat)) is some(row) { return row }
    if not seen.add(identity_of(stat)) { return none }  // The top folder is its own parent.
    path = "{path}/.."
  }
}
