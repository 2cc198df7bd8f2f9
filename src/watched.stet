// A file that people edit during a run, with a quick way to ask whether it's still as we read it.
import file_details
import io
import system { FileTime }
import tasks
import ./wording { Refusal }

// Two edits within one tick of the disk's clock can leave the same stamp. No disk's is longer.
const clock_tick = 2s

const writer_wait = 10s

// If Linux can't say whether a file is being written, it has to be unchanged for this long.
const quiet_time = 5s

data Stamp { device: Int, inode: Int, size: Int, changed: FileTime }

pub type Watched {
  path: Path,
  pub readonly text: Text,
  stamp: Stamp?,
  stamped_at: MonotonicTime,
  is_stamp_enough: Bool,
}

pub fn Watched.read(path: Path) -> Watched {
  // A file that's half written may lack the rows that matter. A writer that comes after the wait
  // changes the file, which `is_current` notices.
  deadline = Clock.monotonic() + writer_wait
  var last_stamp = stamp_of(path)
  var changed_at = Clock.monotonic() - age_of(last_stamp)
  loop {
    stamp = stamp_of(path)
    stamped_at = Clock.monotonic()

    // A change that we've seen is timed by our own clock, since a file server's may be behind.
    if stamp != last_stamp { changed_at = stamped_at }
    last_stamp = stamp

    text = match is_being_written(path) {
      some(false) => some(io.read_text(path))
      none if stamped_at - changed_at >= quiet_time => read_if_unchanged(path, stamp)
      else => none
    }

    if text is some(whole) {
      return Watched { path, text: whole, stamp, stamped_at, is_stamp_enough: false }
    }

    if stamped_at >= deadline or tasks.sleep(20ms) is not :woke {
      fail Refusal { message: "another program is writing {path.display()}" }
    }
  }
}

pub fn Watched.is_current(edit self) -> Bool {
  if stamp_of(@path) != @stamp { return false }
  if @is_stamp_enough { return true }
  has_tick_passed = Clock.monotonic() - @stamped_at > clock_tick
  if io.read(@path) != @text.bytes { return false }
  @is_stamp_enough = has_tick_passed
  true
}

// The system can't tell for a symbolic link, so this asks about the file that it leads to.
fn is_being_written(path: Path) -> Bool? {
  io.is_open_for_writing(system.any_path(io.real_path(path)))
}

// On NFS a stamp can be out of date until the file has been opened.
fn read_if_unchanged(path: Path, stamp: Stamp?) -> Text? {
  text = io.read_text(path)
  if stamp_of(path) == stamp { text } else { none }
}

// A file that's dated in the future counts as just changed.
fn age_of(stamp: Stamp?) -> Duration {
  if stamp is some(found) { max(Clock.now() - found.changed.moment(), 0s) } else { 0s }
}

fn stamp_of(path: Path) -> Stamp? {
  found = try file_details.metadata(path, follow: true)
  Stamp { device: found.device, inode: found.inode, size: found.size, changed: found.changed }
}
