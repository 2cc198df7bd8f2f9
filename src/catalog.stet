// The catalog, which lists each document, its file and what it's attached to.
import csv
import time { Date }
import unicode
import ./sheet
import ./spelling { id_key, names_in }
import ./wording { shown }

// The program's own folder at the top of the store. No document can be in it.
pub const own_folder = ".dispose"

pub data Document {
  id: Text,
  path: Text,  // relative to the store
  class: Text,
  date: Date?,  // when its retention period began, or none if it hasn't yet
  custodians: List<Text>,
}

// Two positions in the catalog, of an attachment and of a document that it's attached to.
pub data Link { attachment: Size, parent: Size }

pub type Catalog {
  pub readonly documents: List<Document>,
  pub readonly links: List<Link>,
  positions: Map<Text, Size>,
}
  claim every link in @links {
    link.attachment < @documents.size and link.parent < @documents.size
  }
  claim every _, at in @positions { at < @documents.size }
  claim every document in @documents { is_document_path(document.path) }

data Row { id: Text, path: Text, class: Text, date: Date?, custodian: Text, parent: Text }
Row is csv.Csv

pub fn Catalog.parse(text: Str) -> Catalog {
  // No row is dropped, and nothing in one that could protect a document is lost.
  claim if succeeds {
    any sheet.rows<Row>(_) returned rows {
      result.documents.size == rows.size and every at, (_, row) in rows {
        is_read_from(result.documents[at], row) and every name in names_in(row.parent) {
          is_linked(result.links, result.positions, at, name)
        }
      }
    }
  }

  claim if succeeds {
    any sheet.rows<Row>(_) returned rows {
      every key, at in result.positions {
        at < rows.size and key == unicode.name_key(rows[at].1.id)
      }
    }
  }

  rows = sheet.rows<Row>(text)
  var documents = List<Document>(), positions = Map<Text, Size>(), paths = Set<Text>()
  for position, (line, row) in rows {
    invariant every _, at in positions { at < position }
    invariant documents.size == position
    invariant every at in 0..position { is_read_from(documents[at], rows[at].1) }

    key = id_key(row.id)
    if key.is_empty() or key.contains(";") {
      fail sheet.mistake(line, "an id can't be blank or have a semicolon")
    }

    if positions.has(key) {
      fail sheet.mistake(line, "id {shown(row.id)} is listed twice")
    }

    if not is_document_path(row.path) {
      fail sheet.mistake(line, "{shown(row.path)} isn't a plain path below the store")
    }

    if not paths.add(row.path) {
      fail sheet.mistake(line, "{shown(row.path)} is listed twice")
    }

    positions[key] = position
    documents.push(Document {
      id: unicode.trim(row.id),
      path: row.path,
      class: unicode.trim(row.class),
      date: row.date,
      custodians: names_in(row.custodian),
    })
  }

  var links = List<Link>()
  for attachment, (line, row) in rows {
    invariant every at in 0..attachment {
      every name in names_in(rows[at].1.parent) { is_linked(links, positions, at, name) }
    }

    spec earlier = links
    parents = names_in(row.parent)
    for done, name in parents {
      invariant every link in earlier { links.has(link) }
      invariant every other in parents[..done] { is_linked(links, positions, attachment, other) }

      // The parent that we can't find may be the one that's on hold.
      parent = positions.get(id_key(name))
        else fail sheet.mistake(line, "parent {shown(name)} isn't in the catalog")
      links.push(Link { attachment, parent })
    }
  }

  Catalog { documents, links, positions }
}

spec fn is_read_from(document: Document, row: Row) -> Bool {
  document.id == unicode.trim(row.id)
    and document.path == row.path
    and document.class == unicode.trim(row.class)
    and document.date == row.date
    and document.custodians == names_in(row.custodian)
}

spec fn is_linked(links: [Link], positions: Map<Text, Size>, attachment: Int, parent: Str) -> Bool {
  any link in links {
    link.attachment == attachment and positions.get(unicode.name_key(parent)) == link.parent
  }
}

pub fn Catalog.position_of(self, id: Str) -> Size? { @positions.get(id_key(id)) }

// Returns the folder that a path is in, which is "" for the store itself.
pub fn parent_of(path: Str) -> Str {
  (parent, name) = path.cut_last('/')
  if name is none { "" } else { parent }
}

// A path has one spelling, stays in the store, and keeps out of the program's own folder.
fn is_document_path(path: Str) -> Bool {
  not path.has(0)
    and path.split('/').all(name => name is not "" | "." | "..")
    and unicode.name_key(path.cut('/').0) != own_folder
}
