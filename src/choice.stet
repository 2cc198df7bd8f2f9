// The custodians whose documents a command is limited to.
import ./catalog { Catalog, Document }
import ./spelling { custodian_key, names_in }

// Each name is kept as it was first typed, under its key.
pub type Choice { names: Map<Text, Text> }

// Reads names with semicolons between them.
pub fn Choice.of(value: Str) -> Choice {
  // It has every name that was given, and no other.
  claim every name in names_in(value) { result.names.has(custodian_key(name)) }
  claim every key, _ in result.names {
    any name in names_in(value) { key == custodian_key(name) }
  }

  var names = Map<Text, Text>()
  for name in names_in(value) { _ = names.get_or_insert(custodian_key(name), name) }

  Choice { names }
}

pub fn Choice.includes(self, document: Document) -> Bool {
  claim result == any name in document.custodians { @names.has(custodian_key(name)) }

  // No list of names reaches a document that's nobody's.
  claim if document.custodians.is_empty() { not result }

  document.custodians.any(name => @names.has(custodian_key(name)))
}

// Returns the first of the names that no document has.
pub fn Choice.first_unknown(self, catalog: Catalog) -> Text? {
  var known = Set<Text>()
  for document in catalog.documents {
    for name in document.custodians { known.add(custodian_key(name)) }
  }

  for key, name in @names {
    if not known.has(key) { return name }
  }

  none
}
