// Says when two names count as the same.
import unicode

// Case doesn't matter, and each run of white space counts as one space.
pub fn key(name: Str) -> Text {
  folded = unicode.name_key(name)
  unicode.words(folded).join(" ")
}

// Names that share one of these differ at most in their accents too, or in the dot on an i. They
// may still be different people's, so this is only for deciding what to keep.
pub fn loose_keys(name: Str) -> List<Text> {
  claim not result.is_empty()

  exact = key(name)
  if exact.is_ascii() { return [exact] }
  var keys: List<Text> = [without_accents(exact)]

  // The iota under ᾳ is an accent, but in capitals it's a letter, which is how `key` takes it.
  if exact.contains("ι") { keys.push(without_accents(key(without_accents(name)))) }
  keys
}

// In other scripts a mark is often a vowel, or makes a letter of its own.
fn without_accents(name: Str) -> Text {
  var bare = "", drops_marks = false
  for c in unicode.nfd(name).chars {
    if unicode.category(c) is not :nonspacing_mark | :spacing_mark | :enclosing_mark {
      drops_marks = unicode.is_letter(c) and unicode.script(c) is :latin | :greek
    } else if drops_marks {
      continue
    }

    bare.push_char(if c == 'ı' { 'i' } else { c })
  }

  bare
}
