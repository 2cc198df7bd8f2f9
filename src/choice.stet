// The custodians whose documents a command is limited to.
import ./catalog { Catalog, Document, names_in }
import ./holds { Target, target }

// Each name is kept as it was first typed, under the form in which a hold would match it.
pub type Choice { names: Map<Target, Text> }

// Reads names with semicolons between them.
pub fn Choice.of(value: Str) -> Choice {
  // It has every name that was given, and no other.
  claim every name in names_in(value) { result.names.has(target(:custodian, name)) }
  claim every key, _ in result.names {
    any name in names_in(value) { key == target(:custodian, name) }
  }

  var names = Map<Target, Text>()
  for name in names_in(value) { _ = names.get_or_insert(target(:custodian, name), name) }

  Choice { names }
}

pub fn Choice.includes(self, document: Document) -> Bool {
  claim result == any name in document.custodians { @names.has(target(:custodian, name)) }

  // No list of names reaches a document that's nobody's.
  claim if document.custodians.is_empty() { not result }

  document.custodians.any(name => @names.has(target(:custodian, name)))
}

// Returns the first of the names that no document has.
pub fn Choice.first_unknown(self, catalog: Catalog) -> Text? {
  var known = Set<Target>()
  for document in catalog.documents {
    for name in document.custodians { known.add(target(:custodian, name)) }
  }

  for key, name in @names {
    if not known.has(key) { return name }
  }

  none
}
