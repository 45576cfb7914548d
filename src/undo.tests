// Who can undo a change and for how long, and what that puts back.
import calls { Edit }
import tasks
import test_tabs { BrowserTab, css }
import server/scenarios { TestClient, anonymous, becomes_true, kill, move_clock, start, wait }
import ../share/versions { Promotion }
import ./account { signed_in }
import ./helpers/desk { Desk, at_2240, desk_with_hero_at, live_words, staffed_desk }
import ./helpers/page { outlook, type_expiry }
import ./helpers/slot_calls {
  cancels, confirms, lines_up, lines_up_take_down, replaces, takes_down, undoes,
}
import ./helpers/times { at }
import ./main { play }
import ./slots

with scenarios

fn as_it_was() -> Promotion { Promotion { wording: live_words, expires: at("02:30") } }

// Ann has just replaced Sport.
fn after_a_slip() -> Desk {
  desk = at_2240(staffed_desk())
  desk.ann.send(replaces(desk.slot(), "Rain stops play", "01:00"))
  desk
}

// Sends an undo of the slot as it now is, and expects that to save nothing.
fn Desk.refusal(self, editor: TestClient, name: Str = "Sport") -> Text {
  slot = @slot(name)
  _ = editor.send(undoes(slot)) catch e {
    expect @slot(name) == slot
    return e.message
  }

  "It wasn't refused."
}

const not_yours = "Only the editor who made a change can undo it."
const too_late = "A change can only be undone in the ten minutes after it's made."
const already_undone = "An undo can't be undone."
const ended_by_line_up = "Undo ended when what's lined up changed."

test "a replacement, a confirmation or a take-down is undone once, and only by its editor" {
  play(() => {
    desk = at_2240(staffed_desk())
    sport = desk.slot()
    desk.ann.send(each(replaces(sport, "Oops", none), confirms(sport, "06:00"), takes_down(sport)))
    for other in [copy desk.bo, copy desk.cy, signed_in("admin")] {
      expect desk.refusal(other) == not_yours
    }

    undoing = undoes(desk.slot())
    expect anonymous().send(undoing) fails e and e.kind is :signed_out
    kill()
    start([])
    desk.ann.send(undoing)
    expect desk.slot().latest.promotion == as_it_was()
    expect desk.refusal(desk.ann) == already_undone
    expect desk.ann.send(undoing) fails e
      and e.message == "ann has undone a change since you looked, so nothing was saved."
  })
}

test "Undo lasts ten minutes, and no longer if the server's clock is set back" {
  play(() => {
    desk = after_a_slip()
    minutes = each(-2, 0, 9, 10)  // The store's time stands still through one minute back.
    move_clock(1m * minutes)
    if minutes is 0 | 9 {
      desk.ann.send(undoes(desk.slot()))
      expect desk.slot().latest.promotion == as_it_was()
    } else {
      expect desk.refusal(desk.ann) == too_late
    }
  })
}

test "only the last of two changes is undone, and not from a screen that missed it" {
  play(() => {
    desk = after_a_slip()
    seen = desk.slot()
    desk.ann.send(replaces(seen, "Play resumes", none))
    expect desk.ann.send(undoes(seen)) fails e and e.message.contains("since you looked")
    desk.ann.send(undoes(desk.slot()))
    expect desk.slot().latest.promotion == seen.latest.promotion
    expect desk.refusal(desk.ann) == already_undone
  })
}

test "any change to what's lined up ends Undo, even a take-down that finds the slot empty" {
  play(() => {
    desk = at_2240(staffed_desk())
    desk.bo.send(lines_up_take_down(desk.slot(), "22:42"))
    desk.ann.send(takes_down(desk.slot()))
    change = each("lined up", "lined up and cancelled", "cancelled", "came due")
    if change.starts_with("lined up") { desk.ann.send(lines_up_take_down(desk.slot(), "05:00")) }
    if change == "lined up and cancelled" { desk.ann.send(cancels(desk.slot(), "05:00")) }
    if change == "cancelled" { desk.ann.send(cancels(desk.slot(), "22:42")) }
    if change == "came due" { desk.wait_until("22:42") }
    expect desk.refusal(desk.ann) == ended_by_line_up
  })
}

test "a change that has gone up can't be undone, but is put back after a slip" {
  play(() => {
    desk = at_2240(staffed_desk())
    desk.ann.send(lines_up(desk.slot(), "Tea interval", "22:42", "23:00"))
    desk.ann.send(confirms(desk.slot(), "06:00"))
    desk.wait_until("22:43")
    expect desk.refusal(desk.ann) == "A lined-up change can't be undone."
    desk.ann.send(takes_down(desk.slot()))
    desk.ann.send(undoes(desk.slot()))
    expect desk.slot().latest.promotion
      == Promotion { wording: "Tea interval", expires: at("23:00") }
  })
}

test "adding a slot can't be undone, and a retired slot gets no wording back" {
  play(() => {
    desk = at_2240(staffed_desk())
    _ = desk.cy.send(Server.slots.add("Children"))
    expect desk.refusal(desk.cy, "Children") == "There's nothing to undo."

    desk.ann.send(takes_down(desk.slot()))
    sport = desk.slot()
    desk.cy.send(Server.slots.set_retired(sport.id, true))
    expect desk.ann.send(undoes(sport)) fails e and e.message.contains("has been retired")
    desk.cy.send(Server.slots.set_retired(sport.id, false))
    desk.cy.send(Server.slots.move(sport.id, none))
    desk.ann.send(undoes(sport))
    expect desk.slot().latest.promotion == as_it_was()
  })
}

test "Undo never records an expiry that has passed, even one that passes after the slip" {
  play(() => {
    desk = desk_with_hero_at(1, "20:55")
    desk.ann.send(replaces(desk.slot("Hero"), "Oops", none))
    if each(false, true) {
      desk.wait_until("20:59")
      desk.ann.send(undoes(desk.slot("Hero")))
      expect desk.slot("Hero").latest.promotion?.expires == at("21:00")
    } else {
      desk.wait_until("21:00")
      expect desk.refusal(desk.ann, "Hero")
        == "That can't be undone, since what Hero had before expired at 21:00 today."
    }
  })
}

test "a slip stays in the history, with the time that it was stale" {
  play(() => {
    desk = at_2240(staffed_desk())
    desk.ann.send(replaces(desk.slot(), "Oops", "22:42"))
    desk.wait_until("22:45")
    desk.ann.send(undoes(desk.slot()))
    desk.wait_until("03:00")
    expect desk.told() == [
      ("22:45", live_words, 30),
      ("22:40", "Oops", 3),
      ("09:00", live_words, 0),
      ("09:00", "", 0),
    ]
    expect desk.tally().stale == 33
  })
}

test "of two undos and two colleagues' changes that race, exactly one is saved" {
  play(() => {
    desk = staffed_desk()
    _ = desk.promote("Sport", live_words, at("02:30"))
    desk.ann.send(replaces(desk.slot(), "Oops", "01:00"))
    sport = desk.slot()
    simulate(only: [], () => {
      racing = [
        desk.ann.new_call(undoes(sport)),
        desk.ann.new_call(undoes(sport)),
        desk.bo.new_call(confirms(sport, "04:00")),
        desk.cy.new_call(lines_up_take_down(sport, "05:00")),
      ]
      were_saved = tasks.map_index(4, i => racing[i].send().status() == 200)
      expect were_saved.count(it => it) == 1
        and desk.slot().revision.changes == sport.revision.changes + 1
      expiries = ["02:30", "02:30", "04:00", "01:00"]
      expect desk.slot().latest.promotion?.expires == at(expiries[were_saved.find(true) else 0])
    })
  })
}

test "an undo is saved once, even if the server crashes or its disk fails" {
  play(() => {
    desk = after_a_slip()
    (undoing, same_call) = (undoes(desk.slot()), desk.ann.with_header("idempotency-key", "undo"))
    _ = simulate(() => same_call.post_call(undoing))
    same_call.send(undoing)
    expect desk.slot().latest.number == 3 and desk.slot().latest.promotion == as_it_was()
  })
}

// ## Through the page

fn has_undo(tab: BrowserTab) -> Bool { tab.is_visible("Undo Sport") }

// Opens a slot's dialog, and fills in its wording and expiry.
fn type_wording(tab: BrowserTab, button: Str, wording: Str, until: Str) {
  tab.click(button)
  tab.type("New wording", wording)
  type_expiry(tab, until)
}

test "only the editor who slipped has Undo, and one press puts the wording back" with test_tabs {
  play(() => {
    desk = at_2240(staffed_desk())
    tab = desk.ann.open_tab("/")
    expect not has_undo(tab)
    tab.click("Replace Sport")
    tab.type("New wording", "Watch the final")
    tab.click("It doesn’t date")
    tab.click("Record wording")
    expect tab.texts(css("h2")) == ["Safe to leave 1"] and has_undo(tab)
    tab.reload()
    expect has_undo(tab)
    for other in [copy desk.bo, copy desk.cy] {
      theirs = other.open_tab("/")
      expect theirs.is_visible("Watch the final") and not has_undo(theirs)
      expect desk.refusal(other) == not_yours
      theirs.close()
    }

    desk.wait_until("22:43")
    tab.click("Undo Sport")
    expect tab.texts(css(".flagged .wording")) == [live_words]
    expect outlook(tab) == ["Stale for 3h 30m", "From 02:30 tomorrow"]
    expect tab.is_visible("Put back by ann at 22:43 today")
    expect tab.is_visible("Your change to Sport is undone.")
    expect not has_undo(tab) and desk.refusal(desk.ann) == already_undone
    tab.click("Sport")
    expect tab.texts(css("ol .wording"))
      == [live_words, "Watch the final", live_words, "Nothing in this slot"]
    expect tab.is_visible("Put back by ann at 22:43 today. True until 02:30 tomorrow.")
  })
}

test "a confirmation at 22:40 can be undone at 22:49, but not at 22:50" with test_tabs {
  play(() => {
    desk = at_2240(staffed_desk())
    tab = desk.ann.open_tab("/")
    tab.click("Confirm Sport")
    tab.click("Confirm it will last")
    desk.wait_until("22:49")
    expect has_undo(tab)
    if each(false, true) {
      tab.click("Undo Sport")
      expect tab.count(css(".flagged")) == 1 and desk.slot().latest.promotion == as_it_was()
    } else {
      desk.wait_until("22:50")
      expect becomes_true(3s, () => not has_undo(tab)) and desk.refusal(desk.ann) == too_late
      expect outlook(tab) == ["True when someone is back", "Until 06:00 tomorrow"]
    }
  })
}

test "Undo outlasts a change to the slot's name, and goes by the new one" with test_tabs {
  play(() => {
    desk = at_2240(staffed_desk())
    desk.ann.send(confirms(desk.slot(), "06:00"))
    tab = desk.ann.open_tab("/")
    desk.wait_until("22:42")
    _ = desk.cy.send(Server.slots.rename(desk.slot().id, Edit.of("Sport", "Cricket")))
    desk.wait_until("22:45")
    tab.click("Undo Cricket")
    expect tab.is_visible("Your change to Cricket is undone.")
    expect tab.is_visible("Put back by ann at 22:45 today")
    expect outlook(tab) == ["Stale for 3h 30m", "From 02:30 tomorrow"]
  })
}

test "a take-down is undone, and a slot that was empty is emptied again" with test_tabs {
  play(() => {
    desk = at_2240(staffed_desk())
    _ = desk.cy.send(Server.slots.add("Children"))
    tab = desk.ann.open_tab("/")
    tab.click("Replace Sport")
    tab.click("Take it down instead")
    tab.click("Undo Sport")
    expect desk.slot().latest.promotion == as_it_was()
    expect tab.is_visible("Put back by ann at 22:40 today")

    type_wording(tab, "Add wording to Children", "Lullabies until 5am", "05:00")
    tab.click("Record wording")
    expect outlook(tab)[2..] == ["Stale for 1h", "From 05:00 tomorrow"]
    desk.wait_until("22:41")
    tab.click("Undo Children")
    expect tab.texts(css(".wording")) == [live_words, "Nothing in this slot"]
    expect tab.texts(css(".flagged .slot-name")) == ["Sport"]
    expect tab.is_visible("Taken down by ann at 22:41 today")
    expect not tab.is_visible("Undo Children")
    expect desk.refusal(desk.ann, "Children") == already_undone
  })
}

test "Bo's confirmation ends Ann's Undo, even once he has undone it" with test_tabs {
  play(() => {
    desk = after_a_slip()
    (anns, bos) = (desk.ann.open_tab("/"), desk.bo.open_tab("/"))
    desk.wait_until("22:42")
    expect has_undo(anns)
    desk.bo.send(confirms(desk.slot(), "04:00"))
    wait(2s)
    expect not has_undo(anns) and desk.refusal(desk.ann) == not_yours
    bos.click("Undo Sport")
    wait(2s)
    for tab in [anns, bos] {
      expect tab.texts(css(".wording")) == ["Rain stops play"] and not has_undo(tab)
      expect outlook(tab) == ["Stale for 5h", "From 01:00 tomorrow"]
    }
  })
}

test "Ann loses her Undo if Bo lines up a take-down" with test_tabs {
  play(() => {
    desk = after_a_slip()
    tab = desk.ann.open_tab("/")
    expect has_undo(tab)
    desk.bo.send(lines_up_take_down(desk.slot(), "05:00"))
    expect becomes_true(3s, () => not has_undo(tab)) and desk.refusal(desk.ann) == ended_by_line_up
  })
}

test "after Undo, what's waiting stays, and what was cancelled stays cancelled" with test_tabs {
  play(() => {
    (desk, is_ticked) = (at_2240(staffed_desk()), each(false, true))
    desk.bo.send(lines_up(desk.slot(), "Highlights", "02:30", "12:00"))
    tab = desk.ann.open_tab("/")
    type_wording(tab, "Replace Sport", "Rain stops play", "01:00")
    if is_ticked { tab.click("Cancel what’s lined up too") }
    tab.click("Record wording")
    expect outlook(tab)[0] == (if is_ticked { "Stale for 5h" } else { "Stale for 1h 30m" })
    tab.click("Undo Sport")
    if is_ticked {
      expect desk.waiting().is_empty()
      expect outlook(tab) == ["Stale for 3h 30m", "From 02:30 tomorrow"]
    } else {
      expect tab.texts(css(".words")) == ["Highlights"]
      expect outlook(tab) == ["True when someone is back", "Until 12:00 tomorrow"]
    }
  })
}

test "a lined-up change that has gone up has no Undo" with test_tabs {
  play(() => {
    desk = at_2240(staffed_desk())
    desk.ann.send(lines_up(desk.slot(), "Tea interval", "22:42", "23:00"))
    desk.wait_until("22:43")
    tab = desk.ann.open_tab("/")
    expect tab.texts(css(".wording")) == ["Tea interval"] and not has_undo(tab)
    expect desk.refusal(desk.ann) == "A lined-up change can't be undone."
  })
}

test "the page says why a slot's expired wording isn't put back" with test_tabs {
  play(() => {
    desk = desk_with_hero_at(1, "22:40")
    desk.ann.send(replaces(desk.slot("Hero"), "Watch the final", none))
    tab = desk.ann.open_tab("/")
    tab.click("Undo Hero")
    expect tab.is_visible(
      "That can't be undone, since what Hero had before expired at 21:00 today."
    )
    expect tab.texts(css(".wording")) == ["Watch the final"] and desk.tally("Hero").stale == 100
  })
}

test "the page says why Undo is refused, even if the row has moved by then" with test_tabs {
  play(() => {
    desk = after_a_slip()
    tab = desk.ann.open_tab("/")
    tab.set_network(:late_request(5s))
    tab.click("Undo Sport")
    tab.set_network(:ok)
    desk.bo.send(confirms(desk.slot(), "06:00"))
    wait(6s)
    expect tab.texts(css("h2")) == ["Safe to leave 1"] and not has_undo(tab)
    expect tab.is_visible("bo has confirmed the wording since you looked, so nothing was saved.")
  })
}

test "an undo is saved once and isn't refused, whatever the network does" with test_tabs {
  play(() => {
    desk = after_a_slip()
    tab = desk.ann.open_tab("/")
    tab.set_network(each(:lost_request(1), :lost_reply(1), :repeat(5s)))
    tab.click("Undo Sport")
    expect becomes_true(45s, () => tab.is_visible("Your change to Sport is undone."))
    wait(10s)
    expect desk.slot().latest.number == 3 and tab.count(css("#notices *")) == 0
  })
}

test "a colleague's open dialog is refused until they've read the undo" with test_tabs {
  play(() => {
    desk = after_a_slip()
    tab = desk.bo.open_tab("/")
    tab.click("Confirm Sport")
    desk.ann.send(undoes(desk.slot()))
    wait(2s)
    tab.click("Confirm it will last")
    expect tab.is_visible("ann has undone a change since you looked, so nothing was saved.")
    expect tab.texts(css(".overtaken :is(.wording, small)"))
      == [live_words, "Put back by ann at 22:40 today"]
  })
}
