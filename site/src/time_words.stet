// The board trusts the expiry that it's given, so this spots wording that surely needs one.
import unicode

const phrases: [Str] = [
  "tonight", "today", "tomorrow", "yesterday", "last night", "this morning", "this afternoon",
  "this evening", "this week", "this weekend", "next week", "live now", "on now", "coming up",
  "coming soon", "last chance",
]

// Returns a phrase in the wording that ties it to a time, if there is one.
pub fn find(wording: Str) -> Text? {
  var spaced = " "
  for letter in unicode.words(wording).join(" ").lower_ascii().chars {
    spaced.push_char(if letter is 'a'..='z' { letter } else { ' ' })
  }

  spaced.add(" ")
  phrases.first_where(phrase => spaced.contains(" {phrase} ")).map(phrase => Text(phrase))
}

expect find("TONIGHT’s big match") == "tonight"
expect find("Snow is due this weekend") == "this weekend"
expect find("Live this \nevening") == "this evening"
expect find("Every season now streaming") is none
