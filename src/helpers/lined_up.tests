// Desks on which Ann has lined up changes for Sport.
import ./desk { Desk, at_2240, staffed_desk }
import ./slot_calls { lines_up, lines_up_take_down }

pub const highlights = "Highlights: England v India"

// It's 22:40, and the highlights will take over from Sport as it expires, until 12:00.
pub fn with_highlights() -> Desk {
  desk = at_2240(staffed_desk())
  desk.ann.send(lines_up(desk.slot(), highlights, "02:30", "12:00"))
  desk
}

// It's 22:40, and Sport will be stale from 02:30 to 03:00, and again from 04:30 to 05:15.
pub fn with_two_spells() -> Desk {
  desk = at_2240(staffed_desk())
  desk.ann.send(lines_up_take_down(desk.slot(), "05:15"))
  desk.ann.send(lines_up(desk.slot(), "Highlights at 4.30", "03:00", "04:30"))
  desk
}

// What an editor is told if they missed a change to the line-up, or one of Ann's going up.
pub const line_up_changed = "What's lined up has changed since you looked, so nothing was saved."
pub const went_up = "A change that ann lined up has gone up since you looked, so nothing was saved."
