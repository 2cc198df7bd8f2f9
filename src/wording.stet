// How names from the records appear in reports and on the certificate.

// Why a command can't go on, in words for the operator.
pub data Refusal { message: Text }

// Quotes a name unless it's one plain word, so that it can't pass for another field or line.
pub fn shown(name: Str) -> Text {
  if not name.is_empty() and name.chars.all(is_plain) { return name }
  var quoted = "\""
  for c in name.chars {
    if c is '"' | '\\' { quoted.push('\\') }
    if c.is_unsafe_to_print() or (c.is_space() and c != ' ') {
      quoted.add("\\u\{{Int(c).hex(1)}}")
    } else {
      quoted.push_char(c)
    }
  }

  quoted + "\""
}

fn is_plain(c: Char) -> Bool {
  not (c.is_space() or c.is_unsafe_to_print() or c is '"' | '\\')
}

test shown {
  "mail/a.eml" => "mail/a.eml"
  "résumé"     => "résumé"
  ""           => `""`
  "a b"        => `"a b"`
  `a"\`        => `"a\"\\"`
  "a\nb"       => `"a\u{a}b"`
}
