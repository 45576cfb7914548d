// What's left after the server's clock ran fast and was put right. Entries keep their times, so a
// slot's latest can be dated later than now. Nothing can be recorded before it, and the stale
// spells that come first are still ahead, though their entries are already history. The server and
// the dialogs' forecasts have to agree on both, so they go by these.
import ./forecast { Spell }
import ./uk_time { Minute }

// The time that a new entry gets, which keeps a slot's entries in order.
pub fn entry_time(latest_at: Minute, now: Minute) -> Minute { max(now, latest_at) }

// Those of a slot's coming spells that are before its latest entry, and so can't be cleared.
// `State.coming_spells` claims that they're just the ones that it found in the history.
pub fn early_spells(coming: [Spell], latest_at: Minute) -> List<Spell> {
  coming.filter(spell => spell.start < latest_at)
}
