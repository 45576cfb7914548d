// What a slot says from a given minute. A Version has all of that, and the forecast's Turn has only
// its times. `Slot.revision` strings a slot's latest entry and its line-up together, and both the
// server and the page read them from there.
import ./forecast { Turn }
import ./uk_time { Minute }

pub type Wording = Text
  where not it.is_blank() and it.char_count() <= 200, "Enter the wording, in up to 200 characters."

// `expires` is the first minute in which the wording is untrue, or none if it doesn't date.
pub data Promotion { wording: Wording, expires: Minute? }

// What a slot says from `at` until its next version. It's empty if there's no promotion.
pub data Version { at: Minute, promotion: Promotion? }

pub fn Version.turn(self) -> Turn { Turn { at: @at, expires: @promotion?.expires } }

// A slot as an editor saw it, which they send back with whatever they do to it. The count of its
// changes notices wording that was replaced and then put back. But a restore gives the same counts
// out again, so this also has what the slot said and had waiting.
pub data Revision { changes: Int, latest: Version, waiting: List<Version> }

// In order, beginning with the one that's up.
pub fn Revision.versions(self) -> List<Version> { [copy @latest] + @waiting }

// The turn of each version, in the same order.
pub fn Revision.turns(self) -> List<Turn> {
  [@latest.turn()] + @waiting.map(version => version.turn())
}
