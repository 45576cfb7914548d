// What has happened to a slot since its dialog was opened.
import ../../share/uk_time { Minute }
import ../../share/versions { Version }
import ../../src/board { ShownChange, WatchedSlot }
import ./entry_text { Byline, Quoted }
import ./waiting_list { WaitingList }

pub view SlotNews(seen: WatchedSlot, slot: WatchedSlot, now: Minute, on.read) {
  has_new_entry = entry_key(slot) != entry_key(seen)
  (added, gone) = (missing_from(seen, slot.waiting), missing_from(slot, seen.waiting))
  cancelled = gone.filter(change => change.starts > now)
  passed = gone.filter(change => change.starts <= now and not is_up(change, slot))

  <div class="quoted overtaken" role="alert">
    <strong class="warning">"This slot has changed since you opened it"</strong>
    if has_new_entry {
      <Quoted entry={slot.latest}/>
      <small class="muted"><Byline entry={slot.latest} now={now}/></small>
    } else if added.is_empty() and gone.is_empty() {
      <span>"What’s lined up was changed, and is now as it was."</span>
    }
    <WaitingList title="Newly lined up" changes={added} now={now}/>
    <WaitingList title="Cancelled" changes={cancelled} now={now}/>
    <WaitingList title="No longer waiting" changes={passed} now={now}/>
    <button type="button" class="small" on.click={on.read()}>"Carry on from this"</button>
  </div>
}

// Tells a slot's entries apart. After a restore, two can have the same number.
pub fn entry_key(slot: WatchedSlot) -> (Int, Version) {
  (slot.latest.number, copy slot.revision.latest)
}

// A change is still the same one if its editor has a new name.
fn missing_from(slot: WatchedSlot, changes: [ShownChange]) -> List<ShownChange> {
  changes.filter(
    change => not slot.waiting.any(
      other => change == ShownChange { ..other, editor: change.editor }
    )
  )
}

fn is_up(change: ShownChange, slot: WatchedSlot) -> Bool {
  slot.latest.at == change.starts
    and slot.latest.lined_up_at == change.lined_up_at
    and slot.latest.promotion == change.promotion
}
