// What each of a slot's forms and forecasts is drawn from.
import ../../share/night { Night }
import ../../share/uk_time { Minute }
import ../../src/board { WatchedSlot }

// `slot` follows colleagues' changes, so the forecasts go by that. `seen` only does once the editor
// says that they've read them. A form sends its revision, so until then the server refuses it.
pub data OpenSlot { slot: WatchedSlot, seen: WatchedSlot, now: Minute, night: Night }

pub fn OpenSlot.has_changed(self) -> Bool { @slot.revision != @seen.revision }
