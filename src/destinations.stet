// Where the catalog's paths lead, so that a file or a folder can be traced back to its row. One
// file can have two paths, through a symbolic link or on a disk that ignores case.
import io
import ./catalog { Document }
import ./links { End }
import ./store { Found }

// A device and an inode, which are the same however a path is spelled.
pub type Identity = (Int, Int)

pub fn identity_of(stat: io.Stat) -> Identity { (stat.device, stat.inode) }

// Rows are known by their positions in the catalog. What arrives during the survey can only be
// traced by its path, and what a row reaches by a link or in another case only by its identity.
pub type Destinations {
  by_path: Map<Str, Size>,
  by_identity: Map<Identity, Size>,  // the first row that leads to each file or folder
  folders: Map<Identity, Size>,      // the same, for just the folders
  twins: Map<Size, Size>,            // the first other row that leads where a row does
  entered: Map<Size, Identity>,      // the regular file that a row's link goes on below
}

pub fn Destinations.trace(
  root: Path,
  folder: io.Folder,
  documents: [Document],
  found: [Found],
) -> Destinations {
  from documents

  var traced = Destinations {
    by_path: Map(),
    by_identity: Map(),
    folders: Map(),
    twins: Map(),
    entered: Map(),
  }

  for row, document in documents {
    traced.by_path[document.path] = row
    match found[row] {
      :file(stat) => traced.add(row, stat)
      :nothing => {}
      :obstacle(_) => match follow(root, folder, document.path) {
        :at(stat) => traced.add(row, stat)
        :inside(file) => traced.entered[row] = identity_of(file)
        :nowhere | :forbidden => {}
      }
    }
  }

  traced
}

fn Destinations.add(edit self, row: Size, stat: io.Stat) {
  first = @by_identity.get_or_insert(identity_of(stat), row)
  if stat.kind is :folder { @folders[identity_of(stat)] = first }
  if first == row { return }
  @twins[row] = first
  _ = @twins.get_or_insert(first, row)
}

// Most obstacles have no link on their path, and one call settles those.
fn follow(root: Path, folder: io.Folder, path: Str) -> End {
  direct = folder.stat(path) catch io.Error { reason: :link | :denied | :invalid, .. } { none }
  if direct is some(stat) and stat.kind is not :link { return :at(stat) }
  links.follow(root, path)
}

pub fn Destinations.row_with_path(self, path: Str) -> Size? { @by_path.get(path) }

pub fn Destinations.row_of(self, stat: io.Stat) -> Size? { @by_identity.get(identity_of(stat)) }

pub fn Destinations.has_folders(self) -> Bool { not @folders.is_empty() }

pub fn Destinations.row_of_folder(self, stat: io.Stat) -> Size? { @folders.get(identity_of(stat)) }

// Returns the first other row that leads where this one does.
pub fn Destinations.twin_of(self, row: Size) -> Size? { @twins.get(row) }

// Returns the row of the regular file that this row's path goes on below, by way of a link.
pub fn Destinations.row_entered_by(self, row: Size) -> Size? {
  @by_identity.get(try @entered.get(row))
}
