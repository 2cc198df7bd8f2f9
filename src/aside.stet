// The private folder where files wait to be deleted. It's inside the store, so moving a file there
// is one rename. A file's name there is its slot. Nothing is durable until it's synced.
import file_details
import io
import system { FileTime }
import unix { FileControl }
import ./account { Content }
import ./catalog { own_folder, parent_of }
import ./store
import ./wording { Refusal, Unfit }

pub const aside_folder = "{own_folder}/aside"

pub type Aside { pub readonly root: read io.Folder, folder: io.Folder }

pub fn prepare(root: io.Folder) { root.make_folders(aside_folder, mode: 0o700) }

// Files are only aside while a batch is open. So if one is there otherwise, some of the journal has
// been lost, and with it the record of what was deleted.
pub fn check_empty(root: io.Folder) {
  names = root.list_names(aside_folder) catch io.Error { reason: :missing, .. } { [] }
  if not names.is_empty() {
    fail Refusal { message: "{aside_folder} has files that the journal doesn't account for" }
  }
}

pub fn Aside.open(root: io.Folder) -> Aside { Aside { root, folder: root.subfolder(aside_folder) } }

pub fn Aside.move_in(self, path: Str, slot: Str) {
  // The claims on which files are moved take this to move just the one that it's given.
  claim never uses files except [io.Folder.rename_new]
  claim before io.Folder.rename_new(folder, from, to) {
    identical(folder, @root) and from == path and to == slot
  }

  @root.rename_new(path, slot, durable: false, into: @folder)
}

// This comes after the move, when nobody can reach the file by its path any more, so that what's
// checked and hashed is what will be deleted.
pub fn Aside.examine(self, slot: Str, path: Str, surveyed: io.Stat) -> Content {
  if @folder.is_open_for_writing(slot) == true {
    fail Unfit { subject: path, why: "is open for writing" }
  }

  content = store.content_of(@folder.open(slot))
  @check_unchanged(slot, path, surveyed)
  content
}

pub fn Aside.check_unchanged(self, slot: Str, path: Str, surveyed: io.Stat) {
  match store.look(@folder, slot) {
    :file(stat) if stat == surveyed => {}
    :obstacle(why) => fail Unfit { subject: path, why }
    :file(_) | :nothing => fail Unfit { subject: path, why: "changed during the run" }
  }
}

// Unlike a file's time of modification, this can't be put back after an edit.
pub fn Aside.changed_at(self, slot: Str) -> FileTime? {
  file_details.metadata_in(@folder, slot)?.changed
}

// Only reads the file again if something has touched it since it was found to have this content.
pub fn Aside.still_has(self, slot: Str, content: Content, changed_at: FileTime?) -> Bool {
  @changed_at(slot) == changed_at or store.content_of(@folder.open(slot)) == content
}

pub fn Aside.check_missing(self, path: Str) {
  match store.look(@root, path) {
    :nothing => {}
    :obstacle(why) => fail Unfit { subject: path, why }
    :file(_) => fail Unfit { subject: path, why: "turned up during the run" }
  }
}

pub fn Aside.delete(self, slot: Str) {
  // It only succeeds if the system says that this very call removed the file.
  claim if succeeds {
    any FileControl.remove_in(folder, name) returned :done {
      identical(folder, @folder.handle) and name == slot.bytes
    }
  }

  // It removes nothing else.
  claim never uses files except [FileControl.remove_in]
  claim FileControl.remove_in.calls.size <= 1

  // `Folder.remove` would also succeed if someone had taken the file away.
  if FileControl.remove_in(@folder.handle, slot) is :failed(reason) {
    fail @folder.error(slot, reason)
  }
}

pub fn Aside.slots(self) -> Set<Text> { Set.of(@folder.list_names()) }

// Returns true if these contents are at the path, as when someone has moved a file back by hand.
pub fn Aside.is_back(self, path: Str, content: Content) -> Bool {
  stat = @stat_at(path) else return false
  stat.kind is :file and stat.size == content.size and store.content_of(@root.open(path)) == content
}

// Never replaces a file that has taken the path meanwhile.
pub fn Aside.put_back(self, slot: Str, path: Str) {
  // This only removes a name if the file has another, and the other's folder has been synced.
  claim before io.Folder.remove(_, _, _) {
    Aside.sync_folders_of returned _
      and any Aside.stat_at(_, home) returned some(there) {
        any io.Folder.stat(_, name) returned some(here) {
          home == path and name == slot and there.is_same_file(here)
        }
      }
  }

  // On NFS a move is a link and then a removal, so a kill can leave the file with both names.
  if @stat_at(path) is some(there)
      and @folder.stat(slot) is some(here)
      and there.is_same_file(here) {
    @sync_folders_of([copy path])
    return @folder.remove(slot, durable: false)
  }

  // A folder that has to be made again is private, since we don't know who could read it.
  parent = parent_of(path)
  if @root.stat(parent) is none { @root.make_folders(parent, mode: 0o700) }
  @folder.rename_new(slot, path, durable: false, into: @root)
}

pub fn Aside.sync(self) {
  claim if succeeds {
    any io.Folder.sync(folder, path) returned _ { identical(folder, @folder) and path == "" }
  }

  @folder.sync()
}

pub fn Aside.sync_folders_of(self, paths: [Text]) {
  parents = Set.of(paths.map(path => copy parent_of(path))).keys()
  var folders = List<Text>()
  for parent in parents {
    if @stat_at(parent)?.kind is some(:folder) { folders.push(parent) }
  }

  @root.sync_all(folders)
}

fn Aside.stat_at(self, path: Str) -> io.Stat? {
  @root.stat(path) catch io.Error { reason: :link, .. } { none }
}
