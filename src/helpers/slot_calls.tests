// The calls that change a slot, as in `desk.ann.send(confirms(desk.slot(), "06:00"))`. Each is made
// from the slot as a board showed it. Times are read by `at`, and wording that's true `until` none
// doesn't date. A test that needs another day calls `Server` itself.
import calls { ExportCall }
import ../../share/uk_time { Minute }
import ../board { WatchedSlot }
import ../line_ups
import ../wording
import ./times { at }

pub fn replaces(
  slot: WatchedSlot,
  words: Str,
  until: Str?,
  cancels_waiting: Bool = false,
) -> ExportCall<()> {
  Server.wording.replace(slot.id, slot.revision, expiry(until), words, cancels_waiting)
}

pub fn confirms(slot: WatchedSlot, until: Str?) -> ExportCall<()> {
  Server.wording.confirm(slot.id, slot.revision, expiry(until))
}

pub fn takes_down(slot: WatchedSlot, cancels_waiting: Bool = false) -> ExportCall<()> {
  Server.wording.take_down(slot.id, slot.revision, cancels_waiting)
}

pub fn undoes(slot: WatchedSlot) -> ExportCall<()> { Server.wording.undo(slot.id, slot.revision) }

pub fn lines_up(slot: WatchedSlot, words: Str, starts: Str, until: Str?) -> ExportCall<()> {
  Server.line_ups.add_wording(slot.id, slot.revision, at(starts), expiry(until), words)
}

pub fn lines_up_take_down(slot: WatchedSlot, starts: Str) -> ExportCall<()> {
  Server.line_ups.add_take_down(slot.id, slot.revision, at(starts))
}

pub fn cancels(slot: WatchedSlot, starts: Str) -> ExportCall<()> {
  Server.line_ups.cancel(slot.id, slot.revision, at(starts))
}

fn expiry(until: Str?) -> Minute? { until.map(time => at(time)) }
