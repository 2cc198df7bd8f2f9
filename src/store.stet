// The folder of documents. Paths are opened below it, and no symbolic link is followed.
import codec
import file_details
import io
import sha256
import system
import unix { Metadata }
import ./account { Content }
import ./links
import ./wording { Refusal, Unfit }

// What's at a document's path. An obstacle is a reason why we can't destroy it and say so truly.
pub type Found = file(io.Stat) | nothing | obstacle(Text)

// Commands that only read share the lock. It's on the folder itself, so they create nothing.
pub fn lock(root: io.Folder, is_shared: Bool) -> io.Lock {
  root.lock(wait: 0s, shared: is_shared) catch io.Error { reason: :busy, .. } {
    fail Refusal { message: "another command is using the store" }
  }
}

pub fn look(folder: io.Folder, path: Str) -> Found {
  metadata = file_details.metadata_in(folder, path) catch e {
    if e.reason is :link { return :obstacle("is behind a symbolic link") }
    return :obstacle("can't be examined: {e.reason}")
  }

  classify(metadata else return :nothing)
}

fn classify(metadata: Metadata) -> Found {
  if metadata.kind is not :file { return :obstacle("isn't a regular file") }
  if metadata.links > 1 {
    return :obstacle("has another hard link, which would keep its contents")
  }

  :file(links.stat_of(metadata))
}

pub fn content_of(file: io.File) -> Content {
  // The size and the hash are those of the whole file, if nothing changes it meanwhile.
  claim never uses files except [files.read]
  claim every bytes: List<u8> {
    if succeeds and io.holds(file.name, bytes) { describes(result, bytes) }
  }

  var input = file.reader(), hash = sha256.Sha256.new(), size: Size = 0
  while input.fill(1) > 0 {
    invariant input.name == file.name and input.end == system.no_limit and size == input.position()
    invariant every bytes: List<u8> {
      if io.holds(file.name, bytes) { size <= bytes.size and hash.has_input(bytes[..size]) }
    }

    spec was = hash
    chunk = input.buffered()
    hash.add(chunk)
    prove every bytes: List<u8> {
      if io.holds(file.name, bytes) { hash.has_input(bytes[..size + chunk.size]) }
    } by {
      if io.holds(file.name, bytes) {
        hash.add_appends_input(was, bytes[..size], chunk)
        prove bytes[..size] + chunk == bytes[..size + chunk.size]
      }
    }

    size += chunk.size
    input.skip(chunk.size)
  }

  prove every bytes: List<u8> {
    if io.holds(file.name, bytes) { hash.digest_spec() == sha256.sha256_of(bytes) }
  } by {
    if io.holds(file.name, bytes) { hash.digest_matches_spec(bytes) }
  }

  Content { size, sha256: codec.hex(hash.digest()) }
}

pub fn unreadable(path: Str, error: io.Error) -> Unfit {
  Unfit { subject: path, why: "can't be read: {error.reason}" }
}

spec fn describes(content: Content, bytes: [u8]) -> Bool {
  content.size == bytes.size and content.sha256 == codec.hex_of(sha256.sha256_of(bytes))
}
