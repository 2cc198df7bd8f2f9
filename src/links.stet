// Says where a path leads through symbolic links, which may leave the store and come back in.
//
// `io.stat` can't be relied on for that. If the disk fails as it reads a link, it says that access
// is denied, or even answers for another path. So we read each link ourselves.
import file_details
import io
import system
import unix { Metadata }
import ./wording { Refusal, shown }

// Linux takes more links than this on one path for a loop.
const max_links = 40

// In a folder with these permissions, such as /tmp, Linux may refuse to follow someone else's link.
const sticky_and_public = 0o1002

pub type End =
  | at(io.Stat)
  | inside(file: io.Stat)  // The path goes on below a regular file, as into an archive.
  | nowhere                // Something on the way is missing, or the links form a loop.
  | forbidden              // We aren't allowed to look.

data Trail { end: End, may_be_refused: Bool }

pub fn stat_of(metadata: Metadata) -> io.Stat {
  Metadata { kind, size, modified, device, inode, .. } = metadata
  io.Stat { kind, size, modified, device, inode }
}

// Stops unless the system agrees with us, since one of us has then met an error or a change.
pub fn follow(root: Path, path: Str) -> End {
  whole = "{root.display()}/{path}"
  answer = ask_system(whole)
  trail = walk(whole, follows_last: true) else return answer
  if not trail.may_be_refused and not is_same(trail.end, answer) {
    fail Refusal { message: "can't tell where {shown(whole)} leads. Is the disk failing?" }
  }

  trail.end
}

// A dead link counts as something, though not one that's on the way.
pub fn may_have_something(root: Path, path: Str) -> Bool {
  trail = walk("{root.display()}/{path}", follows_last: false) else return true
  trail.end is :at(_) | :forbidden
}

fn ask_system(path: Str) -> End {
  stat = io.stat(system.any_path(path)) catch e {
    match e.reason {
      :denied => return :forbidden
      :invalid => return :nowhere
      else => fail e
    }
  }

  :at(stat else return :nowhere)
}

fn is_same(ours: End, theirs: End) -> Bool {
  match ours {
    :at(stat) => theirs is :at(other) and stat.is_same_file(other)
    :inside(_) => theirs is :nowhere
    :nowhere | :forbidden => theirs is not :at(_)
  }
}

// Goes a name at a time, so that no call is given a path with a link on the way. Returns none at a
// link in /proc, which only the system may read.
fn walk(path: Str, follows_last: Bool) -> Trail? {
  // The system is never asked to follow the link that a path ends in.
  claim never uses files except [file_details.metadata, file_details.link_target]
  claim before file_details.metadata(_, follow) { not follow }

  // It only goes on after an error that isn't the disk's.
  claim if succeeds {
    file_details.link_target never failed _
      and every file_details.metadata(_, _) failed error { error.reason is :denied | :invalid }
  }

  var here: Text = if path.starts_with("/") { "/" } else { "." }
  var ahead = names_of(path), link_count = 0, folder_mode = 0, may_be_refused = false
  loop {
    name = ahead.pop() else panic("the last name ends the walk")
    next = if name is "" | "." { copy here } else { "{here.trim_suffix("/")}/{name}" }
    found = file_details.metadata(system.any_path(next), follow: false) catch e {
      match e.reason {
        :denied => return Trail { end: :forbidden, may_be_refused }
        :invalid => none
        else => fail e
      }
    }

    metadata = found else break
    if ahead.is_empty() and not (follows_last and metadata.kind is :link) {
      return Trail { end: :at(stat_of(metadata)), may_be_refused }
    }

    if metadata.kind is :folder {
      here = next
      folder_mode = metadata.mode
      continue
    }

    if metadata.kind is :file {
      return Trail { end: :inside(stat_of(metadata)), may_be_refused }
    }

    if metadata.kind is not :link or link_count == max_links { break }
    if next.starts_with("/proc/") { return none }
    link_count += 1
    if (folder_mode & sticky_and_public) == sticky_and_public { may_be_refused = true }
    target = system.decode_file_name(file_details.link_target(system.any_path(next)))
    if target.starts_with("/") { here = "/" }
    ahead.append(names_of(target))
  }

  Trail { end: :nowhere, may_be_refused }
}

// The first name comes last, to be popped. A slash at either end gives an empty name.
fn names_of(path: Str) -> List<Text> { path.split('/').map(name => copy name).reversed() }
