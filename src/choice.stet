// The custodians whose documents a command is limited to.
import ./catalog { Catalog, Document, names_in }
import ./spelling

// Each name is kept as it was first typed, under its key. Accents count here, though not in a hold,
// since a looser match would destroy more.
pub type Choice { names: Map<Text, Text> }

// Reads names with semicolons between them.
pub fn Choice.of(value: Str) -> Choice {
  // It has every name that was given, and no other.
  claim every name in names_in(value) { result.names.has(spelling.key(name)) }
  claim every key, _ in result.names {
    any name in names_in(value) { key == spelling.key(name) }
  }

  var names = Map<Text, Text>()
  for name in names_in(value) { _ = names.get_or_insert(spelling.key(name), name) }

  Choice { names }
}

pub fn Choice.includes(self, document: Document) -> Bool {
  claim result == any name in document.custodians { @names.has(spelling.key(name)) }

  // No list of names reaches a document that's nobody's.
  claim if document.custodians.is_empty() { not result }

  document.custodians.any(name => @names.has(spelling.key(name)))
}

// Returns the first of the names that no document has.
pub fn Choice.first_unknown(self, catalog: Catalog) -> Text? {
  var known = Set<Text>()
  for document in catalog.documents {
    for name in document.custodians { known.add(spelling.key(name)) }
  }

  for key, name in @names {
    if not known.has(key) { return name }
  }

  none
}
