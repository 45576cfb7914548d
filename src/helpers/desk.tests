// The desk that most scenes start from, and what a test can ask about it.
import server/scenarios { TestClient, move_clock, wait }
import ../../share/uk_time { Minute }
import ../../share/versions { Revision }
import ../account { joined }
import ../board { WatchedSlot }
import ../history
import ../people { invited }
import ../review { Tally }
import ../slots
import ../wording
import ./rota_calls { came_in_at_six, works }
import ./times { at, march_at }

// Ann and Bo are editors, and Cy is their chief.
pub data Desk { ann: TestClient, bo: TestClient, cy: TestClient }

// ## Setting the scene

pub fn unstaffed_desk() -> Desk {
  Desk { ann: joined("ann"), bo: joined("bo"), cy: invited("cy", :chief).0 }
}

// It's 09:00 on Monday. Bo hands over to Ann, who leaves at 23:00, and he's back at 06:00.
pub fn staffed_desk() -> Desk {
  desk = unstaffed_desk()
  came_in_at_six(desk.bo)
  _ = desk.bo.send(works(2, "06:00", "14:00"))
  _ = desk.ann.send(works(1, "14:00", "23:00"))
  desk
}

// Adds a slot with Ann's wording in it, which is entry 1, and returns its id.
pub fn Desk.promote(self, name: Str, wording: Str, expires: Minute?) -> Text {
  id = @cy.send(Server.slots.add(name))
  @ann.send(Server.wording.replace(id, @seen(id), expires, wording))
  id
}

// Hero says "Tonight at 9pm" and expires then, and the clock has run on to `time` on that day.
pub fn desk_with_hero_at(day: Int, time: Str) -> Desk {
  desk = staffed_desk()
  _ = desk.promote("Hero", "Tonight at 9pm", march_at(1, "21:00"))
  wait(1m * (march_at(day, time) - march_at(1, "09:00")))
  desk
}

pub const live_words = "Live: England v India"

// It's 22:40 on Monday, and Sport is true until 02:30. Any other slot is added before that.
pub fn at_2240(desk: Desk) -> Desk {
  _ = desk.promote("Sport", live_words, at("02:30"))
  desk.wait_until("22:40")
  desk
}

// ## Letting time pass

pub fn Desk.wait_until(self, time: Str) { wait(@time_until(time)) }

// This skips the hours in which an open board would ask the time, and then lets it catch up.
pub fn Desk.watch_until(self, time: Str) {
  move_clock(@time_until(time))
  wait(3s)
}

fn Desk.time_until(self, time: Str) -> Duration {
  1m * (at(time) - @bo.send(Server.board.tonight()).now)
}

// ## Asking the server

// What an editor sends with a change to this slot, if they've just looked at the board.
pub fn seen_by(editor: TestClient, id: Str) -> Revision {
  editor.send(Server.board.tonight()).slots.first_where(slot => slot.id == id)?.revision
    else panic("it's on the board")
}

pub fn Desk.seen(self, id: Str) -> Revision { seen_by(@bo, id) }

pub fn Desk.slot(self, name: Str = "Sport") -> WatchedSlot {
  @bo.send(Server.board.tonight()).slots.first_where(slot => slot.name == name)
    else panic("it's on the board")
}

// The times of Sport's waiting changes.
pub fn Desk.waiting(self) -> List<Text> {
  @slot().waiting.map(change => uk_time.clock(change.starts))
}

// The slot's figures in this week's review.
pub fn Desk.tally(self, name: Str = "Sport") -> Tally {
  @cy.send(Server.review.stale_hours(1, none)).slots.first_where(slot => slot.name == name)?.tally
    else panic("it's in the review")
}

// Each entry's time and wording, and how long it was stale, newest first.
pub fn Desk.told(self, name: Str = "Sport") -> List<(Text, Text, Int)> {
  @bo.send(Server.history.of_slot(@slot(name).id, none)).lines.map(
    line => (
      uk_time.clock(line.entry.at),
      line.entry.promotion?.wording else "",
      line.stale?.minutes() else 0,
    )
  )
}
