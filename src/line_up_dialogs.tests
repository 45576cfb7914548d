// Lining up and cancelling on the page, and what Replace and Confirm make of a line-up.
import calls { Edit }
import test_tabs { BrowserTab, css }
import time
import server/scenarios { becomes_true, move_clock, wait }
import ../share/uk_time
import ../share/versions { Promotion }
import ./account { signed_in }
import ./board
import ./helpers/desk { at_2240, desk_with_hero_at, live_words, staffed_desk }
import ./helpers/lined_up { highlights, line_up_changed, went_up, with_highlights, with_two_spells }
import ./helpers/page { alerts, dialog_overtaken, news, outlook, type_expiry }
import ./helpers/rota_calls { duties, gives_up }
import ./helpers/slot_calls { cancels, lines_up, lines_up_take_down }
import ./helpers/times { at }
import ./line_ups
import ./main { play }
import ./people
import ./slots

with scenarios, test_tabs

// ## Replace and Confirm

const cancel_too = "Cancel what’s lined up too"

test "Replace lists what's waiting, and only cancels it if that's ticked" {
  play(() => {
    (desk, is_ticked) = (with_highlights(), each(false, true))
    tab = desk.bo.open_tab("/")
    tab.click("Replace Sport")
    expect tab.texts(css("dialog .words")) == [highlights] and not tab.is_checked(cancel_too)
    tab.type("New wording", "Rain stops play")
    if is_ticked { tab.click(cancel_too) }
    type_expiry(tab, "22:00")
    tab.click("Record wording")
    expect tab.is_visible("That time has already passed. Check the date.")
    expect desk.waiting() == ["02:30"]

    type_expiry(tab, "01:00")
    stale = if is_ticked { "5h" } else { "1h 30m" }
    expect alerts(tab) == ["It will be stale for {stale} before anyone is back."]
    tab.click("Record wording")
    expect outlook(tab) == ["Stale for {stale}", "From 01:00 tomorrow"]
    expect desk.waiting().is_empty() == is_ticked
  })
}

test "the box applies to taking down too, and is unticked whenever Replace opens" {
  play(() => {
    (desk, is_ticked) = (with_highlights(), each(false, true))
    tab = desk.bo.open_tab("/")
    tab.click("Replace Sport")
    tab.click(cancel_too)
    tab.click("Cancel")
    tab.click("Replace Sport")
    if is_ticked { tab.click(cancel_too) }
    tab.click("Take it down instead")
    expect desk.slot().latest.promotion is none and desk.waiting().is_empty() == is_ticked
  })
}

test "wording that doesn't date is still forecast with what's lined up" {
  play(() => {
    desk = with_two_spells()
    tab = desk.bo.open_tab("/")
    tab.click(each("Replace Sport", "Confirm Sport"))
    tab.click("It doesn’t date")
    expect alerts(tab) == ["It will be stale for 45m before anyone is back."]
    desk.bo.send(gives_up(duties(desk.bo)[2]))
    wait(1s)
    expect alerts(tab) == ["It will be stale for 45m, and nobody is due back."]
  })
}

test "Confirm is refused if a change has been lined up, or has gone up" {
  play(() => {
    desk = at_2240(staffed_desk())
    bos = desk.bo.open_tab("/")
    bos.click("Confirm Sport")
    desk.ann.send(lines_up(desk.slot(), highlights, "02:30", "12:00"))
    wait(2s)
    bos.click("Confirm it will last")
    expect bos.is_visible(line_up_changed) and news(bos) == ["Newly lined up", highlights]
    bos.click("Carry on from this")
    expect alerts(bos) == ["It lasts until 12:00 tomorrow, and someone is back at 06:00 tomorrow."]
    bos.click("Confirm it will last")
    expect desk.slot().latest.promotion == Promotion { wording: live_words, expires: at("06:00") }
    expect desk.waiting() == ["02:30"]

    desk.watch_until("02:29")
    (anns, seen) = (desk.ann.open_tab("/"), desk.slot())
    anns.click("Confirm Sport")
    desk.watch_until("02:30")
    anns.click("Confirm it will last")
    expect anns.is_visible(went_up) and news(anns) == [highlights]
    expect desk.ann.send(cancels(each(seen, desk.slot()), "02:30")) fails _
    expect desk.slot().latest.promotion == Promotion { wording: highlights, expires: at("12:00") }
  })
}

test "a dialog says what was cancelled, put back, or found the slot empty" {
  play(() => {
    desk = with_highlights()
    desk.ann.send(lines_up_take_down(desk.slot(), "22:41"))
    desk.ann.send(lines_up_take_down(desk.slot(), "22:42"))
    tab = desk.bo.open_tab("/")
    tab.click("Replace Sport")
    desk.ann.send(cancels(desk.slot(), "02:30"))
    wait(2s)
    expect news(tab) == ["Cancelled", highlights]
    desk.ann.send(lines_up(desk.slot(), highlights, "02:30", "12:00"))
    wait(2s)
    expect tab.is_visible("What’s lined up was changed, and is now as it was.")

    desk.watch_until("22:41")
    tab.click("Take it down instead")
    expect news(tab) == ["Nothing in this slot"]
      and tab.screen().contains("A take-down that ann lined up has happened since you looked")
    tab.click("Carry on from this")
    desk.watch_until("22:42")
    expect news(tab) == ["No longer waiting", "Take-down"]
  })
}

test "an editor's new name isn't a change to the slot that they lined up" {
  play(() => {
    desk = at_2240(staffed_desk())
    desk.ann.send(lines_up(desk.slot(), "Highlights", "02:30", "12:00"))
    tab = desk.bo.open_tab("/")
    tab.click("Confirm Sport")
    _ = desk.ann.send(Server.account.rename(Edit.of("ann", "Annie")))
    expect becomes_true(3s, () => tab.has_text(css(".lined-up"), "Annie"))
    expect not tab.is_visible(dialog_overtaken)

    desk.cy.send(lines_up_take_down(desk.slot(), "12:00"))
    expect becomes_true(3s, () => tab.is_visible(dialog_overtaken))
    expect news(tab) == ["Newly lined up", "Take-down"]
    tab.click("Carry on from this")
    expect tab.texts(css("dialog .what > *")) == [
      "Highlights",
      "Lined up by Annie at 22:40 today. True until 12:00 tomorrow.",
      "Take-down",
      "Lined up by cy at 22:40 today.",
    ]
  })
}

// ## Line up

fn typed_start(tab: BrowserTab) -> (Text, Text) {
  (tab.value("Start day"), tab.value("UK start time"))
}

fn type_start(tab: BrowserTab, time: Str) {
  tab.type("Start day", "{uk_time.date_of(at(time))}")
  tab.type("UK start time", time)
}

test "a change goes up in its minute, even if its editor has been disabled" {
  play(() => {
    desk = at_2240(staffed_desk())
    tab = desk.ann.open_tab("/")
    expect outlook(tab) == ["Stale for 3h 30m", "From 02:30 tomorrow"]
    tab.click("Line up Sport")
    expect typed_start(tab) == ("2027-03-02", "02:30")
    tab.type("New wording", highlights)
    tab.type("UK time", "12:00")
    expect alerts(tab) == ["It lasts until 12:00 tomorrow, and someone is back at 06:00 tomorrow."]
    tab.click("Line it up")
    expect tab.texts(css("h2")) == ["Safe to leave 1"] and tab.texts(css(".words")) == [highlights]
    expect outlook(tab) == ["True when someone is back", "Until 12:00 tomorrow"]
    tab.click("Line up Sport")
    expect typed_start(tab) == ("2027-03-02", "12:00")
    expect tab.texts(css("dialog .words")) == [highlights]
    tab.close()

    desk.wait_until("22:50")
    ann = desk.cy.send(Server.people.list()).first_where(it => it.name == "ann")
      else panic("she is")
    if each(false, true) { desk.cy.send(Server.people.set_disabled(ann.id, true)) }
    desk.wait_until("02:29")
    bos = desk.bo.open_tab("/")
    expect bos.texts(css(".wording")) == [live_words]
    desk.watch_until("02:30")
    byline = "Lined up by ann at 22:40 yesterday, went up at 02:30 today"
    expect bos.texts(css(".wording")) == [highlights] and bos.is_visible(byline)
    expect bos.count(css(".waiting")) == 0
    bos.click("Sport")
    expect bos.is_visible("{byline}. True until 12:00 today.")
    desk.watch_until("06:00")
    expect desk.tally().stale == 0
  })
}

test "a slot that's already stale stays flagged until its change goes up" {
  play(() => {
    desk = desk_with_hero_at(1, "22:40")
    tab = desk.ann.open_tab("/")
    tab.click("Line up Hero")
    expect typed_start(tab) == ("", "")
    tab.type("New wording", "Watch the final")
    tab.click("It doesn’t date")
    tab.click("Line it up")
    expect tab.is_visible("Say when the change starts.")
    type_start(tab, "23:30")
    expect alerts(tab) == ["It will be stale for 2h 30m before anyone is back."]
    tab.click("Line it up")
    expect outlook(tab) == ["Stale for 2h 30m", "From 21:00 today", "Stale now, 1h 40m so far"]

    desk.watch_until("23:30")
    expect tab.texts(css("h2")) == ["Safe to leave 1"] and outlook(tab) == ["Doesn’t date"]
    desk.watch_until("06:00")
    expect desk.tally("Hero").stale == 150 and desk.tally("Hero").unwatched == 30
  })
}

test "Line up says what's wrong as it's typed, and a take-down needs only a start" {
  play(() => {
    desk = with_highlights()
    tab = desk.bo.open_tab("/")
    tab.click("Line up Sport")
    type_expiry(tab, "04:00")
    for (starts, reason) in [
      ("22:40", "22:40 today has already passed."),
      ("02:30", "There’s already a change for 02:30 tomorrow."),
      ("04:00", "04:00 tomorrow isn’t after the start."),
      ("03:00", "It will be stale for 2h before anyone is back."),
      ("01:00", "It lasts until 12:00 tomorrow, and someone is back at 06:00 tomorrow."),
    ] {
      type_start(tab, starts)
      expect alerts(tab) == [reason]
    }

    tab.click("Take it down")
    type_start(tab, "04:00")
    expect alerts(tab) == ["It won’t go stale."] and not tab.is_visible("New wording")
    tab.click("Line it up")
    expect tab.texts(css(".words")) == [highlights, "Take-down"]

    // A take-down isn't wording, but wording that doesn't date leaves nothing to offer.
    tab.click("Line up Sport")
    expect typed_start(tab) == ("2027-03-02", "12:00")
    tab.click("Cancel")
    desk.ann.send(lines_up(desk.slot(), "Every match", "03:00", none))
    wait(2s)
    tab.click("Line up Sport")
    expect typed_start(tab) == ("", "")
  })
}

fn ready_made(tab: BrowserTab) -> List<Text> { tab.texts(css("dialog .expiry button")) }

test "Line up offers only expiries after its start, and no start that's taken" {
  play(() => {
    tab = at_2240(staffed_desk()).ann.open_tab("/")
    all_three: List<Text> = ["At midnight", "When someone is back", "Midnight tomorrow"]
    tab.click("Line up Sport")
    expect typed_start(tab) == ("2027-03-02", "02:30") and ready_made(tab) == all_three[1..]
    for (starts, left_out) in [("23:30", 0), ("23:59", 0), ("00:00", 1), ("06:00", 2)] {
      type_start(tab, starts)
      expect ready_made(tab) == all_three[left_out..]
    }

    tab.type("Start day", "2027-03-03")
    expect ready_made(tab).is_empty()

    type_start(tab, "02:30")
    tab.click("Take it down")
    tab.click("Line it up")
    tab.click("Line up Sport")
    expect typed_start(tab) == ("", "") and ready_made(tab) == all_three
  })
}

test "Line up is refused until a colleague's change is read, and keeps what's typed" {
  play(() => {
    desk = at_2240(staffed_desk())
    tab = desk.bo.open_tab("/")
    tab.click("Line up Sport")
    tab.type("New wording", highlights)
    type_expiry(tab, "12:00")
    desk.ann.send(lines_up_take_down(desk.slot(), "05:00"))
    wait(2s)
    tab.click("Line it up")
    expect tab.is_visible(line_up_changed) and news(tab) == ["Newly lined up", "Take-down"]
    tab.click("Carry on from this")
    tab.click("Line it up")
    expect tab.texts(css(".words")) == [highlights, "Take-down"]
  })
}

test "as the clocks change, a typed start is read as an expiry is" {
  play(() => {
    (days_on, sunday, utc) = each((26, "2027-03-28", "01:30"), (243, "2027-10-31", "00:30"))
    move_clock(days_on * 24h)
    admin = signed_in("admin")
    _ = admin.send(Server.slots.add("Sport"))
    tab = admin.open_tab("/")
    tab.click("Line up Sport")
    tab.click("Take it down")
    tab.type("Start day", sunday)
    tab.type("UK start time", "01:30")
    tab.click("Line it up")
    expect admin.send(Server.board.tonight()).slots[0].waiting[0].starts
      == time.parse("{sunday}T{utc}:00Z").map(uk_time.minute_of)
  })
}

test "changes at the very end of time are listed, and don't disturb the board" {
  play(() => {
    (desk, last) = (at_2240(staffed_desk()), 9_607_679_205)
    id = desk.slot().id
    desk.ann.send(Server.line_ups.add_wording(id, desk.seen(id), last - 1, last, "One day"))
    desk.ann.send(Server.line_ups.add_take_down(id, desk.seen(id), last))
    tab = desk.bo.open_tab("/")
    expect outlook(tab) == ["Stale for 3h 30m", "From 02:30 tomorrow"]
    tab.click("Line up Sport")
    expect tab.texts(css("dialog .words")) == ["One day", "Take-down"]
  })
}

// ## Cancelling

test "an empty slot is flagged for what's lined up, until that's cancelled" {
  play(() => {
    desk = staffed_desk()
    _ = desk.cy.send(Server.slots.add("Children"))
    told = at_2240(desk).told("Children")
    anns = desk.ann.open_tab("/")
    anns.click("Line up Children")
    expect typed_start(anns) == ("", "")
    type_start(anns, "01:00")
    anns.type("New wording", "Lullabies until 5am")
    type_expiry(anns, "05:00")
    anns.click("Line it up")
    expect anns.texts(css(".flagged .slot-name")) == ["Sport", "Children"]
    expect outlook(anns)[2..] == ["Stale for 1h", "From 05:00 tomorrow"]
    cys = desk.cy.open_tab("/slots")
    cys.click("Retire Children")
    expect cys.is_visible("Children has changes lined up. Cancel those first.")

    bos = desk.bo.open_tab("/")
    bos.click("Cancel Children at 01:00 tomorrow")
    bos.click("Keep it")
    expect bos.count(css(".words")) == 1
    bos.click("Cancel Children at 01:00 tomorrow")
    expect alerts(bos) == ["It won’t go stale."]
    bos.click("Cancel the change")
    expect bos.texts(css(".flagged .slot-name")) == ["Sport"] and desk.told("Children") == told
    cys.click("Retire Children")
    expect cys.is_visible("Bring back Children")
  })
}

test "a change that goes up under its dialog can't be cancelled" {
  play(() => {
    desk = with_highlights()
    desk.wait_until("02:29")
    tab = desk.ann.open_tab("/")
    tab.click("Cancel Sport at 02:30 today")
    expect alerts(tab) == ["It will be stale for 3h 30m before anyone is back."]
    desk.watch_until("02:30")
    tab.click("Cancel the change")
    expect tab.is_visible(went_up) and news(tab) == [highlights]
    tab.click("Carry on from this")
    expect tab.is_visible("The change for 02:30 today is no longer waiting.")
    tab.click("Close")
    expect outlook(tab) == ["True when someone is back", "Until 12:00 today"]
  })
}
