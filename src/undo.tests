// The numbered cases are those of the ticket that added Undo.
import calls { ExportCall }
import tasks
import server/scenarios { TestClient, anonymous, kill, move_clock, start }
import ./account { signed_in }
import ./board { Desk, WatchedSlot, at, at_2240, desk_with_hero_at, live_words, staffed_desk }
import ./entries { Promotion }
import ./line_ups
import ./main { play }
import ./slots
import ./wording

with scenarios

fn WatchedSlot.becomes(self, wording: Str, until: Str?) -> ExportCall<()> {
  Server.wording.replace(@id, @revision, until.map(time => at(time)), wording)
}

fn WatchedSlot.lasts(self, until: Str) -> ExportCall<()> {
  Server.wording.confirm(@id, @revision, at(until))
}

fn WatchedSlot.empties(self) -> ExportCall<()> { Server.wording.take_down(@id, @revision) }
fn WatchedSlot.undoes(self) -> ExportCall<()> { Server.wording.undo(@id, @revision) }

fn WatchedSlot.says(self, wording: Str, from: Str, to: Str) -> ExportCall<()> {
  Server.line_ups.add_wording(@id, @revision, at(from), at(to), wording)
}

fn WatchedSlot.comes_down(self, time: Str) -> ExportCall<()> {
  Server.line_ups.add_take_down(@id, @revision, at(time))
}

fn WatchedSlot.cancels(self, time: Str) -> ExportCall<()> {
  Server.line_ups.cancel(@id, @revision, at(time))
}

fn as_it_was() -> Promotion { Promotion { wording: live_words, expires: at("02:30") } }

// Ann has just replaced Sport.
fn after_a_slip() -> Desk {
  desk = at_2240(staffed_desk())
  desk.ann.send(desk.slot().becomes("Rain stops play", "01:00"))
  desk
}

// Sends an undo of the slot as it now is, and expects that to save nothing.
fn Desk.refusal(self, editor: TestClient, name: Str = "Sport") -> Text {
  slot = @slot(name)
  _ = editor.send(slot.undoes()) catch e {
    expect @slot(name) == slot
    return e.message
  }

  "It wasn't refused."
}

const not_yours = "Only the editor who made a change can undo it."
const too_late = "A change can only be undone in the ten minutes after it's made."
const already_undone = "An undo can't be undone."
const line_up_changed = "Undo ended when what's lined up changed."

test "a replacement, a confirmation or a take-down is undone once, and only by its editor" {
  play(() => {
    desk = at_2240(staffed_desk())
    sport = desk.slot()
    desk.ann.send(each(sport.becomes("Oops", none), sport.lasts("06:00"), sport.empties()))
    for other in [copy desk.bo, copy desk.cy, signed_in("admin")] {
      expect desk.refusal(other) == not_yours
    }

    undoing = desk.slot().undoes()
    expect anonymous().send(undoing) fails e and e.kind is :signed_out
    kill()
    start([])
    desk.ann.send(undoing)
    expect desk.slot().latest.promotion == as_it_was()
    expect desk.refusal(desk.ann) == already_undone
    expect desk.ann.send(undoing) fails e
      and e.message == "ann has undone a change since you looked, so nothing was saved."
  })
}

test "Undo lasts ten minutes, and no longer if the server's clock is set back" {
  play(() => {
    desk = after_a_slip()
    minutes = each(-2, 0, 9, 10)  // The store's time stands still through one minute back.
    move_clock(1m * minutes)
    if minutes is 0 | 9 {
      desk.ann.send(desk.slot().undoes())
      expect desk.slot().latest.promotion == as_it_was()
    } else {
      expect desk.refusal(desk.ann) == too_late
    }
  })
}

test "only the last of two changes is undone, and not from a screen that missed it" {
  play(() => {
    desk = after_a_slip()
    seen = desk.slot()
    desk.ann.send(seen.becomes("Play resumes", none))
    expect desk.ann.send(seen.undoes()) fails e and e.message.contains("since you looked")
    desk.ann.send(desk.slot().undoes())
    expect desk.slot().latest.promotion == seen.latest.promotion
    expect desk.refusal(desk.ann) == already_undone
  })
}

test "any change to what's lined up ends Undo, even a take-down that finds the slot empty" {
  play(() => {
    desk = at_2240(staffed_desk())
    desk.bo.send(desk.slot().comes_down("22:42"))
    desk.ann.send(desk.slot().empties())
    change = each("lined up", "lined up and cancelled", "cancelled", "came due")
    if change.starts_with("lined up") { desk.ann.send(desk.slot().comes_down("05:00")) }
    if change == "lined up and cancelled" { desk.ann.send(desk.slot().cancels("05:00")) }
    if change == "cancelled" { desk.ann.send(desk.slot().cancels("22:42")) }
    if change == "came due" { desk.wait_until("22:42") }
    expect desk.refusal(desk.ann) == line_up_changed
  })
}

test "a change that has gone up can't be undone, but is put back after a slip" {
  play(() => {
    desk = at_2240(staffed_desk())
    desk.ann.send(desk.slot().says("Tea interval", "22:42", "23:00"))
    desk.ann.send(desk.slot().lasts("06:00"))
    desk.wait_until("22:43")
    expect desk.refusal(desk.ann) == "A lined-up change can't be undone."
    desk.ann.send(desk.slot().empties())
    desk.ann.send(desk.slot().undoes())
    expect desk.slot().latest.promotion
      == Promotion { wording: "Tea interval", expires: at("23:00") }
  })
}

test "adding a slot can't be undone, and a retired slot gets no wording back" {
  play(() => {
    desk = at_2240(staffed_desk())
    _ = desk.cy.send(Server.slots.add("Children"))
    expect desk.refusal(desk.cy, "Children") == "There's nothing to undo."

    desk.ann.send(desk.slot().empties())
    sport = desk.slot()
    desk.cy.send(Server.slots.set_retired(sport.id, true))
    expect desk.ann.send(sport.undoes()) fails e and e.message.contains("has been retired")
    desk.cy.send(Server.slots.set_retired(sport.id, false))
    desk.cy.send(Server.slots.move(sport.id, none))
    desk.ann.send(sport.undoes())
    expect desk.slot().latest.promotion == as_it_was()
  })
}

test "Undo never records an expiry that has passed, even one that passes after the slip" {
  play(() => {
    desk = desk_with_hero_at(1, "20:55")
    desk.ann.send(desk.slot("Hero").becomes("Oops", none))
    if each(false, true) {
      desk.wait_until("20:59")
      desk.ann.send(desk.slot("Hero").undoes())
      expect desk.slot("Hero").latest.promotion?.expires == at("21:00")
    } else {
      desk.wait_until("21:00")
      expect desk.refusal(desk.ann, "Hero")
        == "That can't be undone, since what Hero had before expired at 21:00 today."
    }
  })
}

test "a slip stays in the history, with the time that it was stale" {
  play(() => {
    desk = at_2240(staffed_desk())
    desk.ann.send(desk.slot().becomes("Oops", "22:42"))
    desk.wait_until("22:45")
    desk.ann.send(desk.slot().undoes())
    desk.wait_until("03:00")
    expect desk.told() == [
      ("22:45", live_words, 30),
      ("22:40", "Oops", 3),
      ("09:00", live_words, 0),
      ("09:00", "", 0),
    ]
    expect desk.tally().stale == 33
  })
}

test "of two undos and two colleagues' changes that race, exactly one is saved" {
  play(() => {
    desk = staffed_desk()
    _ = desk.promote("Sport", live_words, at("02:30"))
    desk.ann.send(desk.slot().becomes("Oops", "01:00"))
    sport = desk.slot()
    simulate(only: [], () => {
      racing = [
        desk.ann.new_call(sport.undoes()),
        desk.ann.new_call(sport.undoes()),
        desk.bo.new_call(sport.lasts("04:00")),
        desk.cy.new_call(sport.comes_down("05:00")),
      ]
      were_saved = tasks.map_index(4, i => racing[i].send().status() == 200)
      expect were_saved.count(it => it) == 1 and desk.slot().revision == sport.revision + 1
      expiries = ["02:30", "02:30", "04:00", "01:00"]
      expect desk.slot().latest.promotion?.expires == at(expiries[were_saved.find(true) else 0])
    })
  })
}

test "an undo is saved once, even if the server crashes or its disk fails" {
  play(() => {
    desk = after_a_slip()
    (undoing, same_call) = (desk.slot().undoes(), desk.ann.with_header("idempotency-key", "undo"))
    _ = simulate(() => same_call.post_call(undoing))
    same_call.send(undoing)
    expect desk.slot().latest.number == 3 and desk.slot().latest.promotion == as_it_was()
  })
}
