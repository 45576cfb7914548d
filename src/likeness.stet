// When two people's names would be taken for one.
import unicode

// Names are alike if they differ only in case, in spaces, in characters that don't show, or in the
// form of a letter, such as its width.
pub fn are_alike(name: Str, other: Str) -> Bool { outline(name) == outline(other) }

fn outline(name: Str) -> Text {
  var visible = ""
  for c in unicode.nfkc(name).chars {
    if c != ' ' and unicode.is_printable(c) and not unicode.is_default_ignorable(c) {
      visible.push_char(c)
    }
  }

  unicode.name_key(visible)
}

test are_alike {
  "Ed 1", "ED 1"                 => true
  "Ed 1", " Ed \t1\n"            => true
  "Ed 1", "Ed\u{a0}1"            => true
  "Ed 1", "E\u{200b}d 1\u{3164}" => true
  "Ed 1", "\u{ff25}d 1"          => true
  "Si\u{e2}n", "Sia\u{302}n"     => true
  "Si\u{e2}n", "Sian"            => false
  "Ed 1", "Ed 0"                 => false
}
