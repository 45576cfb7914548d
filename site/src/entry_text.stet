// How an entry reads, wherever it's shown.
import ../../share/uk_time { Minute }
import ../../share/versions { Promotion }
import ../../src/board { ShownEntry }
import ../../src/entries { Action }
import ./layout { Name }
import ./time_words

pub view Quoted(entry: ShownEntry) {
  if entry.promotion is some(promotion) {
    <p class="wording" dir="auto">{promotion.wording}</p>
  } else {
    <p class="wording muted">"Nothing in this slot"</p>
  }
}

// Asks about wording that's marked as not dating, but sounds as if it does.
pub view Query(promotion: Promotion?) {
  if promotion is some(said)
      and said.expires is none
      and time_words.find(said.wording) is some(phrase) {
    <span class="badge warning">"But it says “{phrase}”"</span>
  }
}

pub fn lifespan(promotion: Promotion?, now: Minute) -> Text {
  said = promotion else return ""
  expiry = said.expires else return "Doesn’t date."
  "True until {uk_time.when(expiry, now)}."
}

pub view Byline(entry: ShownEntry, now: Minute) {
  began = uk_time.when(entry.at, now)

  if entry.lined_up_at is some(lined_up_at) {
    moved = if entry.promotion is none { "came down" } else { "went up" }
    "Lined up by " <Name text={entry.editor}/>
    " at {uk_time.when(lined_up_at, now)}, {moved} at {began}"
  } else {
    "{verb(entry.action, entry.is_undo)} by " <Name text={entry.editor}/> " at {began}"
  }
}

table verb(done: Action, is_undo: Bool) -> Str {
  :opened     | _     => "Added"
  :replaced   | false => "Put up"
  :replaced   | true  => "Put back"
  :confirmed  | _     => "Confirmed"
  :taken_down | _     => "Taken down"
}
