// When the names of two people, or two slots, would be taken for one.
import unicode

// Names are alike if they differ only in case, in spaces, in characters that don't show, or in the
// form of a letter, such as its width. They're also alike if they only swap characters for twins.
pub fn are_alike(name: Str, other: Str) -> Bool {
  (shown, other_shown) = (visible(name), visible(other))
  unicode.name_key(shown) == unicode.name_key(other_shown) or shape(shown) == shape(other_shown)
}

pub fn shows_nothing(text: Str) -> Bool { visible(text).is_empty() }

// These marks change the order in which letters are shown, so a name that has one can't be judged
// by its spelling.
pub fn has_direction_mark(name: Str) -> Bool {
  name.chars.any(
    c => c is '\u{61c}' | '\u{200e}' | '\u{200f}' | '\u{202a}'..='\u{202e}'
      | '\u{2066}'..='\u{2069}'
  )
}

// Unicode counts an empty Braille cell and a note with no head as symbols, but they draw nothing.
fn visible(text: Str) -> Text {
  var shown = ""
  for c in unicode.nfkd(text).chars {
    if c is ' ' | '\u{2800}' | '\u{1d159}' { continue }
    if unicode.is_printable(c) and not unicode.is_default_ignorable(c) { shown.push_char(c) }
  }

  shown
}

fn shape(shown: Str) -> Text {
  var plain = ""
  for c in shown.chars { plain.push_char(plain_twin(c)) }

  unicode.name_key(plain)
}

// The characters that common fonts draw alike, which are mostly Cyrillic and Greek. Unicode's full
// list is far longer, and Stet doesn't have it.
table plain_twin(c: Char) -> Char {
  '\u{410}' or '\u{391}'                => 'A'
  '\u{412}' or '\u{392}'                => 'B'
  '\u{421}'                             => 'C'
  '\u{415}' or '\u{395}'                => 'E'
  '\u{41d}' or '\u{397}'                => 'H'
  '\u{408}'                             => 'J'
  '\u{41a}' or '\u{39a}'                => 'K'
  '\u{41c}' or '\u{39c}'                => 'M'
  '\u{39d}'                             => 'N'
  '0' or '\u{41e}' or '\u{39f}'         => 'O'
  '\u{420}' or '\u{3a1}'                => 'P'
  '\u{405}'                             => 'S'
  '\u{422}' or '\u{3a4}'                => 'T'
  '\u{425}' or '\u{3a7}'                => 'X'
  '\u{4ae}' or '\u{3a5}'                => 'Y'
  '\u{396}'                             => 'Z'
  '\u{430}' or '\u{251}'                => 'a'
  '\u{441}'                             => 'c'
  '\u{501}'                             => 'd'
  '\u{435}'                             => 'e'
  '\u{261}'                             => 'g'
  '\u{4bb}'                             => 'h'
  '\u{456}'                             => 'i'
  '\u{458}'                             => 'j'
  '\u{43e}' or '\u{3bf}'                => 'o'
  '\u{440}' or '\u{3c1}'                => 'p'
  '\u{455}'                             => 's'
  '\u{3bd}'                             => 'v'
  '\u{445}'                             => 'x'
  '\u{443}'                             => 'y'
  'I' or 'l' or '|' or '\u{406}' or '\u{399}' or '\u{4c0}' => '1'
  '\u{2018}' or '\u{2019}' or '\u{2bc}' => '\''
  '\u{2010}' or '\u{2013}'              => '-'
  else                                  => c
}

test are_alike {
  "Ed 1", "ED 1"                 => true
  "Ed 1", " Ed \t1\n"            => true
  "Ed 1", "Ed\u{a0}1"            => true
  "Ed 1", "E\u{200b}d 1\u{3164}" => true
  "Ed 1", "\u{ff25}d 1"          => true
  "Si\u{e2}n", "Sia\u{302}n"     => true
  "Si\u{e2}n", "Sian"            => false
  "Ed 1", "Ed 0"                 => false
}
