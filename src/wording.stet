// How reasons, and names from the records, appear in reports and on the certificate.

// Why a command can't go on, in words for the operator.
pub data Refusal { message: Text }

// Why a due family has to be left whole. The subject is the path or the id that's at fault, and
// `why` is the rest of the sentence.
pub data Unfit { subject: Text, why: Text }

pub fn Unfit.describe(self) -> Text { "{shown(@subject)} {@why}" }

// Quotes a name unless it's one plain word, so that it can't pass for another field or line.
pub fn shown(name: Str) -> Text {
  if not name.is_empty() and name.chars.all(is_plain) { return name }
  var quoted = "\""
  for c in name.chars {
    if c is '"' | '\\' { quoted.push('\\') }
    if c.is_unsafe_to_print() or (c.is_space() and c != ' ') {
      quoted.add("\\u\{{Int(c).hex(1)}}")
    } else {
      quoted.push_char(c)
    }
  }

  quoted + "\""
}

fn is_plain(c: Char) -> Bool {
  not (c.is_space() or c.is_unsafe_to_print() or c is '"' | '\\')
}

test shown {
  "mail/a.eml" => "mail/a.eml"
  "résumé"     => "résumé"
  ""           => `""`
  "a b"        => `"a b"`
  `a"\`        => `"a\"\\"`
  "a\nb"       => `"a\u{a}b"`
}
