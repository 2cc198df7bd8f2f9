import file_details
import system { FakeDisk }
import unix { Metadata }

with Fs, Disk, FileInfo, FileControl = FakeDisk.new()

const abc_sha256 = "ba7816bf8f01cfea414140de5dae2223b00361a396177a9cb410ff61f20015ad"

fn new_store() -> io.Folder { io.Folder.open_or_create("store") }

// Returns the folder with a file in slot "1", and how that file looked at its path.
fn set_aside(root: io.Folder, path: Str) -> (Aside, io.Stat) {
  Fs.files["store/{path}"] = copy "abc".bytes
  prepare(root)
  stat = root.stat(path) else panic("it was just written")
  aside = Aside.open(root)
  aside.move_in(path, "1")
  (aside, stat)
}

test "a file is moved, hashed and deleted" {
  root = new_store()
  (aside, stat) = set_aside(root, "mail/a")
  expect not io.exists("store/mail/a") and aside.slots().keys() == ["1"]
  expect aside.examine("1", "mail/a", stat) == Content { size: 3, sha256: abc_sha256 }
  aside.delete("1")
  expect aside.slots().is_empty()
}

test "a file that's being written, or has changed since the survey, is unfit" {
  root = new_store()
  (aside, stat) = set_aside(root, "mail/a")
  writer = io.open_to_write("store/.dispose/aside/1")
  expect aside.examine("1", "mail/a", stat) fails Unfit {
    subject: "mail/a",
    why: "is open for writing",
  }

  writer.add("d")
  writer.close()
  expect aside.examine("1", "mail/a", stat) fails Unfit {
    subject: "mail/a",
    why: "changed during the run",
  }
}

test "a file goes back, even if its folder was tidied away" {
  path = each("a", "mail/a")
  root = new_store()
  (aside, _) = set_aside(root, path)
  io.remove("store/mail")
  aside.put_back("1", path)
  aside.sync_folders_of([copy path])
  expect aside.is_back(path, Content { size: 3, sha256: abc_sha256 })
  expect not aside.is_back(path, Content { size: 3, sha256: "another" })
  expect aside.slots().is_empty()
}

test "going back replaces nothing" {
  root = new_store()
  (aside, _) = set_aside(root, "mail/a")
  io.save("store/mail/a", "new")
  expect aside.put_back("1", "mail/a") fails io.Error { reason: :exists, .. }
  expect io.read_text("store/mail/a") == "new" and aside.slots().has("1")
}

test "a move that was killed with both names is undone" {
  root = new_store()
  (aside, _) = set_aside(root, "mail/a")
  file_details.make_hard_link("store/.dispose/aside/1", "store/mail/a")
  aside.put_back("1", "mail/a")
  expect io.read_text("store/mail/a") == "abc" and aside.slots().is_empty()
}

table Change | why: Text {
  edited     | "changed during the run"
  swapped    | "changed during the run"
  linked     | "has another hard link, which would keep its contents"
}

test "a file is unfit after a change that keeps its size" {
  root = new_store()
  (aside, stat) = set_aside(root, "mail/a")
  slot: Path = "store/.dispose/aside/1"
  change = each(Change.all)
  match change {
    :edited => {
      Fs.time += 60_000_000_000
      io.open_to_write(slot).write_at(0, "x")
    }
    :swapped => {
      io.save(slot, "xbc")
      file_details.set_times(slot, stat.modified, stat.modified)
    }
    :linked => file_details.make_hard_link(slot, "store/copy")
  }

  expect aside.examine("1", "mail/a", stat) fails Unfit { subject: "mail/a", why: change.why }
}

fn metadata_of(path: Path) -> Metadata {
  file_details.metadata(path, follow: false) else panic("it's there")
}

test "a file goes back as itself, with its permissions and its time" {
  root = new_store()
  (aside, stat) = set_aside(root, "mail/a")
  file_details.chmod("store/.dispose/aside/1", 0o440)
  Fs.time += 60_000_000_000
  aside.put_back("1", "mail/a")
  expect io.stat("store/mail/a") == stat and metadata_of("store/mail/a").mode == 0o440
}

test "the aside folder is private, and so is a folder that has to be made again" {
  root = new_store()
  (aside, _) = set_aside(root, "mail/2019/a")
  expect metadata_of("store/.dispose/aside").mode == 0o700
  io.remove("store/mail/2019")
  aside.put_back("1", "mail/2019/a")
  expect metadata_of("store/mail/2019").mode == 0o700
}
