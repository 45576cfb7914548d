// Keeps a name from reordering the text around it, as one in Arabic or Hebrew otherwise would.

// For a name that goes into a string. In markup, use the view Name.
pub fn isolated(name: Str) -> Text {
  if name.chars.any(can_reorder) { "\u{2068}{contained(name)}\u{2069}" } else { name }
}

// Unicode's blocks for scripts that run from right to left, and its marks that set a direction.
fn can_reorder(c: Char) -> Bool {
  c is '\u{590}'..='\u{8ff}' | '\u{fb1d}'..='\u{fdff}' | '\u{fe70}'..='\u{feff}'
    | '\u{10800}'..='\u{10fff}' | '\u{1e800}'..='\u{1efff}' | '\u{200f}' | '\u{202a}'..='\u{202e}'
    | '\u{2066}'..='\u{2069}'
}

// A name could get out of its isolation by ending a paragraph, by closing an isolate that it didn't
// open, or by leaving one of its own open. This is the name with none of those.
pub fn contained(name: Str) -> Text {
  var kept = "", open = 0
  for c in name.chars {
    if c is '\u{2066}'..='\u{2068}' { open += 1 }
    if c is '\u{2069}' {
      if open == 0 { continue }
      open -= 1
    }

    kept.push_char(
      if c is '\n' | '\r' | '\u{1c}'..='\u{1e}' | '\u{85}' | '\u{2029}' { ' ' } else { c }
    )
  }

  kept + "\u{2069}".repeat(open)
}

test isolated {
  "Siân O'Neill 2"     => "Siân O'Neill 2"
  "\u{5d0}"            => "\u{2068}\u{5d0}\u{2069}"
  "a\u{2069}\u{202e}b" => "\u{2068}a\u{202e}b\u{2069}"
  "\u{2067}a\u{2029}b" => "\u{2068}\u{2067}a b\u{2069}\u{2069}"
}
