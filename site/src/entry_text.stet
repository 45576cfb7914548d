// How an entry reads, wherever it's shown.
import ../../share/uk_time { Minute }
import ../../src/board { ShownEntry }
import ../../src/entries { Action }

pub view Quoted(entry: ShownEntry) {
  if entry.promotion is some(promotion) {
    <p class="wording">{promotion.wording}</p>
  } else {
    <p class="wording muted">"Nothing in this slot"</p>
  }
}

pub fn byline(entry: ShownEntry, now: Minute) -> Text {
  "{verb(entry.action)} by {entry.editor} at {uk_time.when(entry.at, now)}"
}

table verb(done: Action) -> Str {
  :opened     => "Added"
  :replaced   => "Put up"
  :confirmed  => "Confirmed"
  :taken_down => "Taken down"
}
