// A row's path may go on below another's regular file, which is then an archive. The row isn't
// missing, and would go with that file, so only a whole family can have both.
import io
import ./catalog { parent_of }
import ./destinations { Destinations }
import ./plan { Plan }
import ./store { Found }

// Each row that's inside another family's archive, and each such archive, with the other's row.
pub type Archives { around: Map<Size, Size>, first_inside: Map<Size, Size> }

pub fn Archives.find(
  folder: io.Folder,
  plan: Plan,
  found: [Found],
  destinations: Destinations,
) -> Archives {
  var archives = Archives { around: Map(), first_inside: Map() }
  var searched = Map<Text, Size?>()  // The disk is asked once about each parent.
  for row, document in plan.records.catalog.documents {
    around = match found[row] {
      :file(_) => none
      :nothing => {
        parent = parent_of(document.path)
        searched.get_or_insert_by(parent, () => search(folder, parent, destinations))
      }
      :obstacle(_) => destinations.row_entered_by(row)
    }

    archive = around else continue
    if plan.are_one_family(row, archive) { continue }
    archives.around[row] = archive
    _ = archives.first_inside.get_or_insert(archive, row)
  }

  archives
}

// Returns the row of the regular file that a path ends at or goes on below. It has no link on it.
fn search(folder: io.Folder, from: Str, destinations: Destinations) -> Size? {
  var path = from
  while not path.is_empty() {
    if folder.stat(path) is some(stat) {
      if stat.kind is not :file { return none }
      return destinations.row_with_path(path) else destinations.row_of(stat)
    }

    path = parent_of(path)
  }

  none
}

pub fn Archives.row_around(self, row: Size) -> Size? { @around.get(row) }

pub fn Archives.first_row_inside(self, archive: Size) -> Size? { @first_inside.get(archive) }
