// The rules for names: how a cell lists them, and when two are the same, which is when their keys
// are. Case never matters, and nor does white space at either end.
//
//   An id or a class, in the records, an order or the ledger: spacing and accents count.
//   A name in --custodian: accents count, since a looser match would destroy more.
//   A name in a hold, of any scope: neither counts, since a looser match only keeps more.
//
// The claims on ids and classes use `unicode.name_key` itself, so that they'd catch a slip here.
import unicode

// Reads a cell that lists names with semicolons between them.
pub fn names_in(cell: Str) -> List<Text> {
  var names = List<Text>()
  for part in cell.split(';') {
    name = unicode.trim(part)
    if not name.is_empty() { names.push(name) }
  }

  names
}

pub fn id_key(id: Str) -> Text { unicode.name_key(id) }

pub fn class_key(class: Str) -> Text { unicode.name_key(class) }

pub fn custodian_key(name: Str) -> Text { folded(name) }

// Names that share one of these differ at most in their accents too, or in the dot on an i.
pub fn hold_keys(name: Str) -> List<Text> {
  claim not result.is_empty()

  exact = folded(name)
  if exact.is_ascii() { return [exact] }
  var keys: List<Text> = [without_accents(exact)]

  // The iota under ᾳ is an accent, but in capitals it's a letter, which is how `folded` takes it.
  if exact.contains("ι") { keys.push(without_accents(folded(without_accents(name)))) }
  keys
}

// Returns the name in lower case, with one space for each run of white space.
pub fn folded(name: Str) -> Text {
  lower = unicode.name_key(name)
  unicode.words(lower).join(" ")
}

// In other scripts a mark is often a vowel, or makes a letter of its own.
fn without_accents(name: Str) -> Text {
  var bare = "", drops_marks = false
  for c in unicode.nfd(name).chars {
    if unicode.category(c) is not :nonspacing_mark | :spacing_mark | :enclosing_mark {
      drops_marks = unicode.is_letter(c) and unicode.script(c) is :latin | :greek
    } else if drops_marks {
      continue
    }

    bare.push_char(if c == 'ı' { 'i' } else { c })
  }

  bare
}
