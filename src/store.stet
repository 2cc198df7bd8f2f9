// The folder of documents. Paths are opened below it, and no symbolic link is followed.
import codec
import file_details
import io
import sha256
import system
import unix { Metadata }
import ./account { Content, Ledger }
import ./catalog { Document }
import ./folders { Folders, Identity, identity_of }
import ./links { End }
import ./plan { Plan }
import ./wording { Refusal, shown }

// What's at a document's path. An obstacle is a reason why we can't destroy it and say so truly.
pub type Found = file(io.Stat) | nothing | obstacle(Text)

// Commands that only read share the lock. It's on the folder itself, so they create nothing.
pub fn lock(root: io.Folder, is_shared: Bool) -> io.Lock {
  root.lock(wait: 0s, shared: is_shared) catch io.Error { reason: :busy, .. } {
    fail Refusal { message: "another command is using the store" }
  }
}

// Looks at every document's file, whether or not it's due.
pub fn survey(root: Path, plan: Plan) -> List<Found> {
  // A disk error that's reported in following a link is never taken to say that it leads nowhere.
  claim if succeeds {
    every io.stat(_) failed error { error.reason is :denied | :invalid }
  }

  claim if succeeds {
    every file_details.link_target(_) failed _ { false }
  }

  claim if succeeds {
    every file_details.metadata(_, _) failed error { error.reason is :denied | :invalid }
  }

  documents = plan.records.catalog.documents
  folder = io.Folder.open_to_read(root)
  var found = documents.map(document => look(folder, document.path))

  // One file can have two paths through a symbolic link, or on a disk that ignores case. The other
  // document may be on hold, so neither is destroyed.
  var first_with = Map<Identity, Size>(), named_folders = Map<Identity, Size>()
  var leads_into = Map<Size, Identity>()
  for at, document in documents {
    stat = match found[at] {
      :file(stat) => stat
      :nothing => continue
      :obstacle(_) => match follow(root, folder, document.path) {
        :at(stat) => stat
        :inside(file) => {
          leads_into[at] = identity_of(file)
          continue
        }
        :nowhere | :forbidden => continue
      }
    }

    other = first_with.get_or_insert(identity_of(stat), at)
    if stat.kind is :folder { named_folders[identity_of(stat)] = other }
    if other == at { continue }
    if found[at] is :file(_) { found[at] = same_file_as(documents[other]) }
    if found[other] is :file(_) { found[other] = same_file_as(document) }
  }

  // The same goes for a file inside a folder that another row names.
  var folders = Folders.new(root, documents, named_folders)
  for at, document in documents {
    if found[at] is :file(_) and folders.row_around(folder, document.path) is some(row) {
      found[at] = :obstacle("is inside the folder of {shown(documents[row].id)}")
    }
  }

  // A row's path may go on below another's file, which is then an archive. The row isn't missing,
  // and would go with that file, so only a whole family can have both.
  for at, document in documents {
    around = if found[at] is :nothing {
      folders.archive_around(folder, document.path, first_with)
    } else {
      first_with.get(leads_into.get(at) else continue)
    }

    archive = around else continue
    if plan.are_one_family(at, archive) { continue }
    if found[archive] is :file(_) { found[archive] = :obstacle("contains {shown(document.id)}") }
    if found[at] is :nothing {
      found[at] = :obstacle("is inside the file of {shown(documents[archive].id)}")
    }
  }

  found
}

fn same_file_as(other: Document) -> Found { :obstacle("is also the file of {shown(other.id)}") }

// Most obstacles have no link on their path, and one call settles those.
fn follow(root: Path, folder: io.Folder, path: Str) -> End {
  direct = folder.stat(path) catch io.Error { reason: :link | :denied | :invalid, .. } { none }
  if direct is some(stat) and stat.kind is not :link { return :at(stat) }
  links.follow(root, path)
}

// Until the certificate has a file, only the catalog's paths can show that this is its store.
pub fn check_is_mounted(root: Path, documents: [Document], found: [Found], ledger: Ledger) {
  // A first certificate never comes from a folder where the survey found nothing at all.
  claim if succeeds and ledger.entries.is_empty() and not documents.is_empty() {
    any place in found { place is not :nothing }
  }

  // A store that has a certificate or one of the files is never refused.
  claim if not ledger.entries.is_empty() or (any place in found { place is :file(_) }) { succeeds }

  if not ledger.entries.is_empty() or documents.is_empty() { return }
  if found.any(place => place is :file(_)) { return }
  for at, document in documents {
    // An obstacle may be on the way to a path that has nothing, as a link to an unmounted disk is.
    if found[at] is :obstacle(_) and links.may_have_something(root, document.path) { return }
  }

  fail Refusal { message: "none of the catalog's files is in that store. Is it mounted?" }
}

pub fn look(folder: io.Folder, path: Str) -> Found {
  metadata = file_details.metadata_in(folder, path) catch e {
    if e.reason is :link { return :obstacle("is behind a symbolic link") }
    return :obstacle("can't be examined: {e.reason}")
  }

  classify(metadata else return :nothing)
}

fn classify(metadata: Metadata) -> Found {
  if metadata.kind is not :file { return :obstacle("isn't a regular file") }
  if metadata.links > 1 {
    return :obstacle("has another hard link, which would keep its contents")
  }

  :file(links.stat_of(metadata))
}

pub fn content_of(file: io.File) -> Content {
  // The size and the hash are those of the whole file, if nothing changes it meanwhile.
  claim never uses files except [files.read]
  claim every bytes: List<u8> {
    if succeeds and io.holds(file.name, bytes) { describes(result, bytes) }
  }

  var input = file.reader(), hash = sha256.Sha256.new(), size: Size = 0
  while input.fill(1) > 0 {
    invariant input.name == file.name and input.end == system.no_limit and size == input.position()
    invariant every bytes: List<u8> {
      if io.holds(file.name, bytes) { size <= bytes.size and hash.has_input(bytes[..size]) }
    }

    spec was = hash
    chunk = input.buffered()
    hash.add(chunk)
    prove every bytes: List<u8> {
      if io.holds(file.name, bytes) { hash.has_input(bytes[..size + chunk.size]) }
    } by {
      if io.holds(file.name, bytes) {
        hash.add_appends_input(was, bytes[..size], chunk)
        prove bytes[..size] + chunk == bytes[..size + chunk.size]
      }
    }

    size += chunk.size
    input.skip(chunk.size)
  }

  prove every bytes: List<u8> {
    if io.holds(file.name, bytes) { hash.digest_spec() == sha256.sha256_of(bytes) }
  } by {
    if io.holds(file.name, bytes) { hash.digest_matches_spec(bytes) }
  }

  Content { size, sha256: codec.hex(hash.digest()) }
}

spec fn describes(content: Content, bytes: [u8]) -> Bool {
  content.size == bytes.size and content.sha256 == codec.hex_of(sha256.sha256_of(bytes))
}
