// The legal holds that are in force. A hold is released by removing its row.
import csv
import unicode
import ./catalog { Catalog, Document }
import ./sheet
import ./spelling { hold_keys, names_in }

// The part of a catalog row that a hold is matched against.
pub type Scope = document | custodian | class

// What a hold covers. The name is in one of the forms that `targets` gives it.
pub data Target { scope: Scope, name: Text }

// One name in one hold, as it was typed.
pub data Listing { hold: Text, scope: Scope, name: Text }

// Several holds may list one target. `by_target` has the first of them.
pub type Holds { pub readonly by_target: Map<Target, Text>, listings: Set<Listing> }

data Row { hold: Text, scope: Text, value: Text }
Row is csv.Csv

pub fn Holds.parse(text: Str) -> Holds {
  // Every name in every row is held.
  claim if succeeds {
    any sheet.rows<Row>(_) returned rows {
      every (_, row) in rows { is_in_force(result.by_target, row) }
    }
  }

  sheet.check_no_slips<Row>(text, heading => scope_named(heading) is not none)
  var by_target = Map<Target, Text>(), listings = Set<Listing>()
  rows = sheet.rows<Row>(text)
  for at, (line, row) in rows {
    invariant every (_, done) in rows[..at] { is_in_force(by_target, done) }

    scope = scope_named(row.scope)
      else fail sheet.mistake(line, "the scope should be document, custodian or class")
    names = names_in(row.value)
    if names.is_empty() { fail sheet.mistake(line, "the value is blank") }
    spec earlier = by_target
    for count, name in names {
      invariant every held, _ in earlier { by_target.has(held) }
      invariant every done in names[..count] { has_all(by_target, targets(scope, done)) }

      add_new(edit by_target, targets(scope, name), unicode.trim(row.hold))
      listings.add(Listing { hold: unicode.trim(row.hold), scope, name })
    }
  }

  Holds { by_target, listings }
}

fn scope_named(cell: Str) -> Scope? { Scope.from_name(unicode.name_key(cell)) }

fn add_new(edit by_target: Map<Target, Text>, added: [Target], hold: Str) {
  claim has_all(by_target, added)
  claim every held, _ in old by_target { by_target.has(held) }

  for target in added { _ = by_target.get_or_insert(target, hold) }
}

spec fn is_in_force(by_target: Map<Target, Text>, row: Row) -> Bool {
  match Scope.from_name(unicode.name_key(row.scope)) {
    none => false
    some(scope) => every name in names_in(row.value) { has_all(by_target, targets(scope, name)) }
  }
}

spec fn has_all(by_target: Map<Target, Text>, wanted: [Target]) -> Bool {
  every target in wanted { by_target.has(target) }
}

// A hold's name covers a document's if they have a target in common.
fn targets(scope: Scope, name: Str) -> List<Target> {
  claim not result.is_empty()

  hold_keys(name).map(key => Target { scope, name: key })
}

// Returns the name of a hold that covers this document itself, if there is one.
pub fn Holds.on(self, document: Document) -> Text? {
  claim (result is not none)
    == (@on_name(:document, document.id) is not none
      or @on_name(:class, document.class) is not none
      or any name in document.custodians { @on_name(:custodian, name) is not none })

  if @on_name(:document, document.id) is some(hold) { return hold }
  for name in document.custodians {
    if @on_name(:custodian, name) is some(hold) { return hold }
  }

  @on_name(:class, document.class)
}

fn Holds.on_name(self, scope: Scope, name: Str) -> Text? {
  claim (result is not none) == any target in targets(scope, name) { @by_target.has(target) }

  for target in targets(scope, name) {
    if @by_target.get(target) is some(hold) { return hold }
  }

  none
}

// Returns the listings that no document matches, in the file's order.
pub fn Holds.unmatched(self, catalog: Catalog) -> List<Listing> {
  var matched = Set<Target>()
  for document in catalog.documents {
    own = targets(:document, document.id)
      + targets(:class, document.class)
      + document.custodians.flat_map(name => targets(:custodian, name))
    for found in own {
      if @by_target.has(found) { matched.add(found) }
    }
  }

  @listings.keys()
    .filter(listing => not targets(listing.scope, listing.name).any(target => matched.has(target)))
}
