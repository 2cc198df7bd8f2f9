// The legal holds that are in force. A hold is released by removing its row.
import csv
import unicode
import ./catalog { Catalog, Document, names_in }
import ./sheet

// The part of a catalog row that a hold is matched against.
pub type Scope = document | custodian | class

// What a hold covers. The name is in the one form that `target` gives it.
pub data Target { scope: Scope, name: Text }

// One name in one hold, as it was typed.
pub data Listing { hold: Text, scope: Scope, name: Text }

// Several holds may list one target. `by_target` has the first of them.
pub type Holds { pub readonly by_target: Map<Target, Text>, listings: Set<Listing> }

data Row { hold: Text, scope: Text, value: Text }
Row is csv.Csv

pub fn Holds.parse(text: Str) -> Holds {
  // Every name in every row is held.
  claim if succeeds {
    any sheet.rows<Row>(_) returned rows {
      every (_, row) in rows { is_in_force(result.by_target, row) }
    }
  }

  var by_target = Map<Target, Text>(), listings = Set<Listing>()
  rows = sheet.rows<Row>(text)
  for at, (line, row) in rows {
    invariant every (_, done) in rows[..at] { is_in_force(by_target, done) }

    scope = Scope.from_name(unicode.name_key(row.scope))
      else fail sheet.mistake(line, "the scope should be document, custodian or class")
    names = names_in(row.value)
    if names.is_empty() { fail sheet.mistake(line, "the value is blank") }
    spec earlier = by_target
    for count, name in names {
      invariant every held, _ in earlier { by_target.has(held) }
      invariant every done in names[..count] { by_target.has(target(scope, done)) }

      _ = by_target.get_or_insert(target(scope, name), unicode.trim(row.hold))
      listings.add(Listing { hold: unicode.trim(row.hold), scope, name })
    }
  }

  Holds { by_target, listings }
}

spec fn is_in_force(by_target: Map<Target, Text>, row: Row) -> Bool {
  match Scope.from_name(unicode.name_key(row.scope)) {
    none => false
    some(scope) => every name in names_in(row.value) { by_target.has(target(scope, name)) }
  }
}

// Case doesn't matter, and each run of white space counts as one space.
pub fn target(scope: Scope, name: Str) -> Target {
  key = unicode.name_key(name)
  Target { scope, name: unicode.words(key).join(" ") }
}

pub fn Listing.target(self) -> Target { target(@scope, @name) }

// Returns the name of a hold that covers this document itself, if there is one.
pub fn Holds.on(self, document: Document) -> Text? {
  claim (result is not none)
    == (@by_target.has(target(:document, document.id))
      or @by_target.has(target(:class, document.class))
      or any name in document.custodians { @by_target.has(target(:custodian, name)) })

  if @by_target.get(target(:document, document.id)) is some(hold) { return hold }
  for name in document.custodians {
    if @by_target.get(target(:custodian, name)) is some(hold) { return hold }
  }

  @by_target.get(target(:class, document.class))
}

// Returns the listings that no document matches, in the file's order.
pub fn Holds.unmatched(self, catalog: Catalog) -> List<Listing> {
  var matched = Set<Target>()
  for document in catalog.documents {
    targets = [target(:document, document.id), target(:class, document.class)]
      + document.custodians.map(name => target(:custodian, name))
    for found in targets {
      if @by_target.has(found) { matched.add(found) }
    }
  }

  @listings.keys().filter(listing => not matched.has(listing.target()))
}
