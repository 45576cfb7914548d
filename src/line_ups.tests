// What the server and the page do with lined-up changes.
import tasks
import test_tabs { BrowserTab, css }
import time
import server/scenarios { anonymous, kill, move_clock, set_disk_fault, start, wait }
import ./account { signed_in }
import ./board
import ./helpers/desk { Desk, at_2240, desk_with_hero_at, live_words, staffed_desk }
import ./helpers/page { alerts, are_in_view, is_within, news, outlook, type_expiry }
import ./helpers/rota_calls { duties, gives_up }
import ./helpers/slot_calls {
  cancels, confirms, lines_up, lines_up_take_down, replaces, takes_down,
}
import ./helpers/times { at }
import ./history
import ./main { play }
import ./people
import ./review { Tally }
import ./slots

with scenarios

const highlights = "Highlights: England v India"

fn with_highlights() -> Desk {
  desk = at_2240(staffed_desk())
  desk.ann.send(lines_up(desk.slot(), highlights, "02:30", "12:00"))
  desk
}

// It's 22:40, and Sport will be stale from 02:30 to 03:00, and again from 04:30 to 05:15.
fn with_two_spells() -> Desk {
  desk = at_2240(staffed_desk())
  desk.ann.send(lines_up_take_down(desk.slot(), "05:15"))
  desk.ann.send(lines_up(desk.slot(), "Highlights at 4.30", "03:00", "04:30"))
  desk
}

const line_up_changed = "What's lined up has changed since you looked, so nothing was saved."
const went_up = "A change that ann lined up has gone up since you looked, so nothing was saved."

test "a change that's refused says why, and saves nothing" {
  play(() => {
    desk = with_highlights()
    sport = desk.slot()
    too_early = "The start has to be after the present minute. Check the date."
    clash = "Sport already has a change for 02:30 tomorrow."
    for (call, reason) in [
      (lines_up(sport, "Soon", "22:40", "04:00"), too_early),
      (lines_up_take_down(sport, "22:40"), too_early),
      (lines_up(sport, "Soon", "02:30", "04:00"), clash),
      (lines_up_take_down(sport, "02:30"), clash),
      (
        lines_up(sport, "Soon", "04:00", "04:00"),
        "The expiry has to be after the start. Check the date.",
      ),
      (lines_up(sport, "\u{ad}", "04:00", "05:00"), "Enter the wording."),
      (cancels(sport, "02:31"), "That change is no longer waiting, so it can't be cancelled."),
    ] {
      expect desk.bo.send(call) fails e and e.message == reason
      expect anonymous().send(call) fails e and e.kind is :signed_out
    }

    expect desk.slot() == sport
  })
}

test "ten changes can wait, and one that has gone up makes room" {
  play(() => {
    desk = with_highlights()
    for minute in 41..=49 {
      desk.ann.send(lines_up_take_down(desk.slot(), "22:{minute}"))
    }

    expect desk.ann.send(lines_up_take_down(desk.slot(), "22:50")) fails e
      and e.message == "Sport already has ten changes waiting, which is all it can have."

    desk.wait_until("22:41")
    expect desk.slot().latest.promotion is none
    desk.ann.send(lines_up_take_down(desk.slot(), "22:50"))
    desk.wait_until("22:50")
    expect desk.waiting() == ["02:30"] and desk.slot().latest.number == 2
    desk.wait_until("02:30")
    expect desk.slot().latest.promotion?.wording == highlights and desk.slot().latest.number == 3
  })
}

test "nothing is saved by an editor who missed a change being lined up, cancelled or going up" {
  play(() => {
    desk = with_highlights()
    desk.ann.send(lines_up(desk.slot(), "Rain", "01:00", none))
    (seen, missed) = (desk.slot(), each("lined up", "cancelled", "put back", "went up"))
    if missed == "lined up" { desk.ann.send(lines_up_take_down(seen, "05:00")) }
    if missed is "cancelled" | "put back" { desk.ann.send(cancels(seen, "01:00")) }
    if missed == "put back" { desk.ann.send(lines_up(desk.slot(), "Rain", "01:00", none)) }
    if missed == "went up" { desk.wait_until("01:00") }

    sport = desk.slot()
    for late in [
      confirms(seen, none),
      replaces(seen, "Watch now", none),
      takes_down(seen),
      lines_up(seen, "Later", "04:00", none),
      lines_up_take_down(seen, "04:00"),
      cancels(seen, "02:30"),
    ] {
      expect desk.bo.send(late) fails e
        and e.message == (if missed == "went up" { went_up } else { line_up_changed })
    }

    expect desk.slot() == sport
  })
}

test "of four changes to a slot that race, exactly one is saved" {
  play(() => {
    desk = staffed_desk()
    _ = desk.promote("Sport", live_words, at("02:30"))
    desk.ann.send(lines_up(desk.slot(), highlights, "02:30", "12:00"))
    sport = desk.slot()
    simulate(only: [], () => {
      racing = [
        desk.ann.new_call(lines_up(sport, "Rain", "01:00", none)),
        desk.bo.new_call(lines_up_take_down(sport, "03:00")),
        desk.cy.new_call(cancels(sport, "02:30")),
        desk.bo.new_call(confirms(sport, none)),
      ]
      were_saved = tasks.map_index(4, i => racing[i].send().status() == 200)
      expect were_saved.count(it => it) == 1
        and desk.slot().revision.changes == sport.revision.changes + 1
      outcomes = ["01:00 02:30", "02:30 03:00", "", "02:30"]
      expect desk.waiting().join(" ") == outcomes[were_saved.find(true) else 0]
    })
  })
}

test "a slot can't be retired while a change is waiting, and a retired one takes none" {
  play(() => {
    desk = at_2240(staffed_desk())
    desk.ann.send(lines_up_take_down(desk.slot(), "23:00"))
    desk.ann.send(lines_up_take_down(desk.slot(), "23:10"))
    desk.wait_until("23:09")
    sport = desk.slot()
    expect not desk.cy.send(Server.slots.list())[0].has_wording
    expect desk.cy.send(Server.slots.set_retired(sport.id, true)) fails e
      and e.message == "Sport has changes lined up. Cancel those first."

    desk.wait_until("23:10")
    lining_up = lines_up(desk.slot(), "Back", "04:00", none)
    desk.cy.send(Server.slots.set_retired(sport.id, true))
    expect desk.ann.send(lining_up) fails e and e.message.contains("has been retired")
  })
}

test "waiting changes stay unless they're cancelled too, and a refusal saves neither" {
  play(() => {
    desk = with_highlights()
    (sport, cancels_waiting) = (desk.slot(), each(false, true))
    expect desk.bo.send(replaces(sport, "Rain", "22:40", cancels_waiting)) fails e
      and e.message.contains("already passed")
    expect desk.slot() == sport

    desk.bo.send(
      each(replaces(sport, "Rain", "01:00", cancels_waiting), takes_down(sport, cancels_waiting))
    )
    expect desk.slot().latest.editor == "bo"
      and desk.waiting().size == (if cancels_waiting { 0 } else { 1 })
  })
}

// ## The history and the review

test "the review and the history are the same if the server is off all night" {
  play(() => {
    desk = with_two_spells()
    desk.wait_until("23:00")
    is_off = each(false, true)
    if is_off { kill() }
    wait(7h)
    if is_off { start([]) }

    expect desk.tally()
      == Tally { stale: 75, unwatched: 75, spells: 2, longest: 45, by_day: [0, 0, 0, 0, 0, 0, 75] }
    expect desk.told() == [
      ("05:15", "", 0),
      ("03:00", "Highlights at 4.30", 45),
      ("09:00", live_words, 30),
      ("09:00", "", 0),
    ]
  })
}

test "a long history's pages have each entry once, as changes go up" {
  play(() => {
    desk = at_2240(staffed_desk())
    id = desk.slot().id
    for _ in 0..30 { desk.bo.send(confirms(desk.slot(), none)) }
    for minute in 41..=43 {
      desk.ann.send(lines_up(desk.slot(), "Soon", "22:{minute}", none))
    }

    move_clock(3m)

    numbers_below = [none, some(34), some(4)].map(
      before => desk.bo.send(Server.history.of_slot(id, before)).lines.map(it => it.entry.number)
    )
    expect numbers_below
      == [List.filled_by(31, i => 34 - i), List.filled_by(30, i => 33 - i), [3, 2, 1, 0]]
  })
}

// ## The server's troubles

test "a change that has gone up stays up if the server's clock is set back" {
  play(() => {
    desk = with_highlights()
    seen = desk.slot()
    desk.wait_until("02:31")
    move_clock(-1h)
    expect desk.slot().latest.promotion?.wording == highlights and desk.waiting().is_empty()
    expect desk.bo.send(confirms(seen, none)) fails e and e.message == went_up
    expect desk.bo.send(lines_up_take_down(desk.slot(), "02:30")) fails e
      and e.message.contains("The start")
  })
}

test "a change holds from its minute, even if nothing can be saved" {
  play(() => {
    desk = with_two_spells()
    set_disk_fault(:full)
    desk.wait_until("05:00")
    expect desk.slot().latest.promotion?.wording == "Highlights at 4.30"
    expect desk.waiting() == ["05:15"] and desk.tally().stale == 60
    expect desk.told()[..2] == [("03:00", "Highlights at 4.30", 30), ("09:00", live_words, 30)]
    set_disk_fault(:ok)
  })
}

test "a change is lined up once, even if the server crashes or its disk fails" {
  play(() => {
    desk = at_2240(staffed_desk())
    lining_up = lines_up(desk.slot(), highlights, "22:42", none)
    same_call = desk.ann.with_header("idempotency-key", "highlights")
    _ = simulate(() => same_call.post_call(lining_up))
    same_call.send(lining_up)
    wait(3m)
    expect desk.told() == [("22:42", highlights, 0), ("09:00", live_words, 0), ("09:00", "", 0)]
  })
}

test "a change goes up once, even if the server crashes or its disk fails just then" {
  play(() => {
    desk = at_2240(staffed_desk())
    desk.ann.send(lines_up(desk.slot(), highlights, "22:41", none))
    wait(55s)
    _ = simulate(() => wait(10s))
    wait(2m)
    expect desk.told() == [("22:41", highlights, 0), ("09:00", live_words, 0), ("09:00", "", 0)]
  })
}

// ## The board

test "the row adds up every spell, as the night goes by" with test_tabs {
  play(() => {
    desk = with_two_spells()
    tab = desk.bo.open_tab("/")
    expect tab.texts(css(".waiting .starts")) == ["03:00 tomorrow", "05:15 tomorrow"]
    expect tab.texts(css(".waiting .what > *")) == [
      "Highlights at 4.30",
      "Lined up by ann at 22:40 today. True until 04:30 tomorrow.",
      "Take-down",
      "Lined up by ann at 22:40 today.",
    ]
    expect outlook(tab) == ["Stale for 1h 15m", "From 02:30 tomorrow"]

    desk.watch_until("02:45")
    expect outlook(tab) == ["Stale for 1h 15m", "From 02:30 today", "Stale now, 15m so far"]
    desk.watch_until("03:00")
    expect outlook(tab) == ["Stale for 45m", "From 04:30 today"]
    desk.watch_until("05:15")
    expect tab.texts(css("h2")) == ["Safe to leave 1"] and outlook(tab).is_empty()
    expect tab.is_visible("Nothing in this slot") and tab.count(css(".waiting")) == 0
    expect tab.is_visible("Lined up by ann at 22:40 yesterday, came down at 05:15 today")
  })
}

test "the track draws each true and stale stretch, and marks each change" with test_tabs {
  play(() => {
    desk = with_two_spells()
    desk.ann.send(lines_up(desk.slot(), "Breakfast", "05:30", none))
    desk.ann.send(lines_up_take_down(desk.slot(), "12:00"))
    tab = desk.bo.open_tab("/")

    // The track has the 564 minutes from 21:38, so the last change is off its end.
    for (kind, styles) in [
      (".bar.fresh", ["0%; width: 51.77%", "57.09%; width: 15.96%", "83.69%; width: 16.31%"][..]),
      (".bar.stale", ["51.77%; width: 5.32%", "73.05%; width: 7.98%"][..]),
      (".mark", ["57.09%", "81.03%", "83.69%"][..]),
    ] {
      expect tab.count(css(kind)) == styles.size
      for style in styles { expect tab.count(css("{kind}[style='left: {style};']")) == 1 }
    }
  })
}

test "if nobody is due, a slot is only stale indefinitely if nothing ends that" with test_tabs {
  play(() => {
    desk = with_highlights()
    desk.bo.send(gives_up(duties(desk.bo)[2]))
    tab = desk.ann.open_tab("/")
    expect outlook(tab) == ["Stale indefinitely", "From 12:00 tomorrow"]
    desk.ann.send(lines_up_take_down(desk.slot(), "13:00"))
    wait(1s)
    expect outlook(tab) == ["Stale for 1h", "From 12:00 tomorrow"]
    desk.ann.send(cancels(desk.slot(), "13:00"))
    desk.ann.send(lines_up_take_down(desk.slot(), "12:00"))
    wait(1s)
    expect tab.texts(css("h2")) == ["Safe to leave 1"] and outlook(tab) == ["Won’t go stale"]
  })
}

test "flagged slots are in the order that they go stale, and not that they expire" with test_tabs {
  play(() => {
    desk = staffed_desk()
    _ = desk.promote("Radio", "Late show", at("01:00"))
    _ = at_2240(desk)
    desk.ann.send(lines_up(desk.slot("Radio"), "Night shift", "00:30", "04:00"))
    expect desk.ann.open_tab("/").texts(css(".flagged .slot-name")) == ["Sport", "Radio"]
  })
}

test "wording that doesn't date is queried, whether it's up or waiting" with test_tabs {
  play(() => {
    desk = staffed_desk()
    _ = desk.promote("Hero", "Tonight at 9pm", none)
    desk.ann.send(lines_up(desk.slot("Hero"), "Coming up", "01:00", none))
    desk.ann.send(lines_up(desk.slot("Hero"), "Today at 5am", "02:00", "05:00"))
    tab = desk.ann.open_tab("/")
    expect outlook(tab) == ["Stale for 1h", "From 05:00 tomorrow", "But it says “tonight”"]
    expect tab.texts(css(".waiting .badge")) == ["But it says “coming up”"]
  })
}

test "an empty homepage with a change waiting has something to watch" with test_tabs {
  play(() => {
    desk = staffed_desk()
    _ = desk.cy.send(Server.slots.add("Sport"))
    desk.ann.send(lines_up(desk.slot(), highlights, "02:30", "12:00"))
    expect desk.ann.open_tab("/").is_visible("Everything will still be true when someone is back")
  })
}

// ## Replace and Confirm

const cancel_too = "Cancel what’s lined up too"

test "Replace lists what's waiting, and only cancels it if that's ticked" with test_tabs {
  play(() => {
    (desk, is_ticked) = (with_highlights(), each(false, true))
    tab = desk.bo.open_tab("/")
    tab.click("Replace Sport")
    expect tab.texts(css("dialog .words")) == [highlights] and not tab.is_checked(cancel_too)
    tab.type("New wording", "Rain stops play")
    if is_ticked { tab.click(cancel_too) }
    type_expiry(tab, "22:00")
    tab.click("Record wording")
    expect tab.is_visible("That time has already passed. Check the date.")
    expect desk.waiting() == ["02:30"]

    type_expiry(tab, "01:00")
    stale = if is_ticked { "5h" } else { "1h 30m" }
    expect alerts(tab) == ["It will be stale for {stale} before anyone is back."]
    tab.click("Record wording")
    expect outlook(tab) == ["Stale for {stale}", "From 01:00 tomorrow"]
    expect desk.waiting().is_empty() == is_ticked
  })
}

test "the box applies to taking down too, and is unticked whenever Replace opens" with test_tabs {
  play(() => {
    (desk, is_ticked) = (with_highlights(), each(false, true))
    tab = desk.bo.open_tab("/")
    tab.click("Replace Sport")
    tab.click(cancel_too)
    tab.click("Cancel")
    tab.click("Replace Sport")
    if is_ticked { tab.click(cancel_too) }
    tab.click("Take it down instead")
    expect desk.slot().latest.promotion is none and desk.waiting().is_empty() == is_ticked
  })
}

test "wording that doesn't date is still forecast with what's lined up" with test_tabs {
  play(() => {
    desk = with_two_spells()
    tab = desk.bo.open_tab("/")
    tab.click(each("Replace Sport", "Confirm Sport"))
    tab.click("It doesn’t date")
    expect alerts(tab) == ["It will be stale for 45m before anyone is back."]
    desk.bo.send(gives_up(duties(desk.bo)[2]))
    wait(1s)
    expect alerts(tab) == ["It will be stale for 45m, and nobody is due back."]
  })
}

test "Confirm is refused if a change has been lined up, or has gone up" with test_tabs {
  play(() => {
    desk = at_2240(staffed_desk())
    bos = desk.bo.open_tab("/")
    bos.click("Confirm Sport")
    desk.ann.send(lines_up(desk.slot(), highlights, "02:30", "12:00"))
    wait(2s)
    bos.click("Confirm it will last")
    expect bos.is_visible(line_up_changed) and news(bos) == ["Newly lined up", highlights]
    bos.click("Carry on from this")
    expect alerts(bos) == ["It lasts until 12:00 tomorrow, and someone is back at 06:00 tomorrow."]
    bos.click("Confirm it will last")
    expect desk.slot().latest.promotion == Promotion { wording: live_words, expires: at("06:00") }
    expect desk.waiting() == ["02:30"]

    desk.watch_until("02:29")
    (anns, seen) = (desk.ann.open_tab("/"), desk.slot())
    anns.click("Confirm Sport")
    desk.watch_until("02:30")
    anns.click("Confirm it will last")
    expect anns.is_visible(went_up) and news(anns) == [highlights]
    expect desk.ann.send(cancels(each(seen, desk.slot()), "02:30")) fails _
    expect desk.slot().latest.promotion == Promotion { wording: highlights, expires: at("12:00") }
  })
}

test "a dialog says what was cancelled, put back, or found the slot empty" with test_tabs {
  play(() => {
    desk = with_highlights()
    desk.ann.send(lines_up_take_down(desk.slot(), "22:41"))
    desk.ann.send(lines_up_take_down(desk.slot(), "22:42"))
    tab = desk.bo.open_tab("/")
    tab.click("Replace Sport")
    desk.ann.send(cancels(desk.slot(), "02:30"))
    wait(2s)
    expect news(tab) == ["Cancelled", highlights]
    desk.ann.send(lines_up(desk.slot(), highlights, "02:30", "12:00"))
    wait(2s)
    expect tab.is_visible("What’s lined up was changed, and is now as it was.")

    desk.watch_until("22:41")
    tab.click("Take it down instead")
    expect news(tab) == ["Nothing in this slot"]
      and tab.screen().contains("A take-down that ann lined up has happened since you looked")
    tab.click("Carry on from this")
    desk.watch_until("22:42")
    expect news(tab) == ["No longer waiting", "Take-down"]
  })
}

// ## Line up

fn typed_start(tab: BrowserTab) -> (Text, Text) {
  (tab.value("Start day"), tab.value("UK start time"))
}

fn type_start(tab: BrowserTab, time: Str) {
  tab.type("Start day", "{uk_time.date_of(at(time))}")
  tab.type("UK start time", time)
}

test "a change goes up in its minute, even if its editor has been disabled" with test_tabs {
  play(() => {
    desk = at_2240(staffed_desk())
    tab = desk.ann.open_tab("/")
    expect outlook(tab) == ["Stale for 3h 30m", "From 02:30 tomorrow"]
    tab.click("Line up Sport")
    expect typed_start(tab) == ("2027-03-02", "02:30")
    tab.type("New wording", highlights)
    tab.type("UK time", "12:00")
    expect alerts(tab) == ["It lasts until 12:00 tomorrow, and someone is back at 06:00 tomorrow."]
    tab.click("Line it up")
    expect tab.texts(css("h2")) == ["Safe to leave 1"] and tab.texts(css(".words")) == [highlights]
    expect outlook(tab) == ["True when someone is back", "Until 12:00 tomorrow"]
    tab.click("Line up Sport")
    expect typed_start(tab) == ("2027-03-02", "12:00")
    expect tab.texts(css("dialog .words")) == [highlights]
    tab.close()

    desk.wait_until("22:50")
    ann = desk.cy.send(Server.people.list()).first_where(it => it.name == "ann")
      else panic("she is")
    if each(false, true) { desk.cy.send(Server.people.set_disabled(ann.id, true)) }
    desk.wait_until("02:29")
    bos = desk.bo.open_tab("/")
    expect bos.texts(css(".wording")) == [live_words]
    desk.watch_until("02:30")
    byline = "Lined up by ann at 22:40 yesterday, went up at 02:30 today"
    expect bos.texts(css(".wording")) == [highlights] and bos.is_visible(byline)
    expect bos.count(css(".waiting")) == 0
    bos.click("Sport")
    expect bos.is_visible("{byline}. True until 12:00 today.")
    desk.watch_until("06:00")
    expect desk.tally().stale == 0
  })
}

test "a slot that's already stale stays flagged until its change goes up" with test_tabs {
  play(() => {
    desk = desk_with_hero_at(1, "22:40")
    tab = desk.ann.open_tab("/")
    tab.click("Line up Hero")
    expect typed_start(tab) == ("", "")
    tab.type("New wording", "Watch the final")
    tab.click("It doesn’t date")
    tab.click("Line it up")
    expect tab.is_visible("Say when the change starts.")
    type_start(tab, "23:30")
    expect alerts(tab) == ["It will be stale for 2h 30m before anyone is back."]
    tab.click("Line it up")
    expect outlook(tab) == ["Stale for 2h 30m", "From 21:00 today", "Stale now, 1h 40m so far"]

    desk.watch_until("23:30")
    expect tab.texts(css("h2")) == ["Safe to leave 1"] and outlook(tab) == ["Doesn’t date"]
    desk.watch_until("06:00")
    expect desk.tally("Hero").stale == 150 and desk.tally("Hero").unwatched == 30
  })
}

test "Line up says what's wrong as it's typed, and a take-down needs only a start" with test_tabs {
  play(() => {
    desk = with_highlights()
    tab = desk.bo.open_tab("/")
    tab.click("Line up Sport")
    type_expiry(tab, "04:00")
    for (starts, reason) in [
      ("22:40", "22:40 today has already passed."),
      ("02:30", "There’s already a change for 02:30 tomorrow."),
      ("04:00", "04:00 tomorrow isn’t after the start."),
      ("03:00", "It will be stale for 2h before anyone is back."),
      ("01:00", "It lasts until 12:00 tomorrow, and someone is back at 06:00 tomorrow."),
    ] {
      type_start(tab, starts)
      expect alerts(tab) == [reason]
    }

    tab.click("Take it down")
    type_start(tab, "04:00")
    expect alerts(tab) == ["It won’t go stale."] and not tab.is_visible("New wording")
    tab.click("Line it up")
    expect tab.texts(css(".words")) == [highlights, "Take-down"]

    // A take-down isn't wording, but wording that doesn't date leaves nothing to offer.
    tab.click("Line up Sport")
    expect typed_start(tab) == ("2027-03-02", "12:00")
    tab.click("Cancel")
    desk.ann.send(lines_up(desk.slot(), "Every match", "03:00", none))
    wait(2s)
    tab.click("Line up Sport")
    expect typed_start(tab) == ("", "")
  })
}

fn ready_made(tab: BrowserTab) -> List<Text> { tab.texts(css("dialog .expiry button")) }

test "Line up offers only expiries after its start, and no start that's taken" with test_tabs {
  play(() => {
    tab = at_2240(staffed_desk()).ann.open_tab("/")
    all_three: List<Text> = ["At midnight", "When someone is back", "Midnight tomorrow"]
    tab.click("Line up Sport")
    expect typed_start(tab) == ("2027-03-02", "02:30") and ready_made(tab) == all_three[1..]
    for (starts, left_out) in [("23:30", 0), ("23:59", 0), ("00:00", 1), ("06:00", 2)] {
      type_start(tab, starts)
      expect ready_made(tab) == all_three[left_out..]
    }

    tab.type("Start day", "2027-03-03")
    expect ready_made(tab).is_empty()

    type_start(tab, "02:30")
    tab.click("Take it down")
    tab.click("Line it up")
    tab.click("Line up Sport")
    expect typed_start(tab) == ("", "") and ready_made(tab) == all_three
  })
}

test "Line up is refused until a colleague's change is read, and keeps what's typed"
    with test_tabs {
  play(() => {
    desk = at_2240(staffed_desk())
    tab = desk.bo.open_tab("/")
    tab.click("Line up Sport")
    tab.type("New wording", highlights)
    type_expiry(tab, "12:00")
    desk.ann.send(lines_up_take_down(desk.slot(), "05:00"))
    wait(2s)
    tab.click("Line it up")
    expect tab.is_visible(line_up_changed) and news(tab) == ["Newly lined up", "Take-down"]
    tab.click("Carry on from this")
    tab.click("Line it up")
    expect tab.texts(css(".words")) == [highlights, "Take-down"]
  })
}

test "as the clocks change, a typed start is read as an expiry is" with test_tabs {
  play(() => {
    (days_on, sunday, utc) = each((26, "2027-03-28", "01:30"), (243, "2027-10-31", "00:30"))
    move_clock(days_on * 24h)
    admin = signed_in("admin")
    _ = admin.send(Server.slots.add("Sport"))
    tab = admin.open_tab("/")
    tab.click("Line up Sport")
    tab.click("Take it down")
    tab.type("Start day", sunday)
    tab.type("UK start time", "01:30")
    tab.click("Line it up")
    expect admin.send(Server.board.tonight()).slots[0].waiting[0].starts
      == time.parse("{sunday}T{utc}:00Z").map(uk_time.minute_of)
  })
}

test "changes at the very end of time are listed, and don't disturb the board" with test_tabs {
  play(() => {
    (desk, last) = (at_2240(staffed_desk()), 9_607_679_205)
    id = desk.slot().id
    desk.ann.send(Server.line_ups.add_wording(id, desk.seen(id), last - 1, last, "One day"))
    desk.ann.send(Server.line_ups.add_take_down(id, desk.seen(id), last))
    tab = desk.bo.open_tab("/")
    expect outlook(tab) == ["Stale for 3h 30m", "From 02:30 tomorrow"]
    tab.click("Line up Sport")
    expect tab.texts(css("dialog .words")) == ["One day", "Take-down"]
  })
}

// ## Cancelling

test "an empty slot is flagged for what's lined up, until that's cancelled" with test_tabs {
  play(() => {
    desk = staffed_desk()
    _ = desk.cy.send(Server.slots.add("Children"))
    told = at_2240(desk).told("Children")
    anns = desk.ann.open_tab("/")
    anns.click("Line up Children")
    expect typed_start(anns) == ("", "")
    type_start(anns, "01:00")
    anns.type("New wording", "Lullabies until 5am")
    type_expiry(anns, "05:00")
    anns.click("Line it up")
    expect anns.texts(css(".flagged .slot-name")) == ["Sport", "Children"]
    expect outlook(anns)[2..] == ["Stale for 1h", "From 05:00 tomorrow"]
    cys = desk.cy.open_tab("/slots")
    cys.click("Retire Children")
    expect cys.is_visible("Children has changes lined up. Cancel those first.")

    bos = desk.bo.open_tab("/")
    bos.click("Cancel Children at 01:00 tomorrow")
    bos.click("Keep it")
    expect bos.count(css(".words")) == 1
    bos.click("Cancel Children at 01:00 tomorrow")
    expect alerts(bos) == ["It won’t go stale."]
    bos.click("Cancel the change")
    expect bos.texts(css(".flagged .slot-name")) == ["Sport"] and desk.told("Children") == told
    cys.click("Retire Children")
    expect cys.is_visible("Bring back Children")
  })
}

test "a change that goes up under its dialog can't be cancelled" with test_tabs {
  play(() => {
    desk = with_highlights()
    desk.wait_until("02:29")
    tab = desk.ann.open_tab("/")
    tab.click("Cancel Sport at 02:30 today")
    expect alerts(tab) == ["It will be stale for 3h 30m before anyone is back."]
    desk.watch_until("02:30")
    tab.click("Cancel the change")
    expect tab.is_visible(went_up) and news(tab) == [highlights]
    tab.click("Carry on from this")
    expect tab.is_visible("The change for 02:30 today is no longer waiting.")
    tab.click("Close")
    expect outlook(tab) == ["True when someone is back", "Until 12:00 today"]
  })
}

// ## Small windows

fn with_waiting(count: Int) -> Desk {
  desk = at_2240(staffed_desk())
  for i in 0..count {
    desk.ann.send(lines_up(desk.slot(), highlights, "03:0{i}", "12:00"))
  }

  desk
}

test "a dialog's buttons are in view, and each field and the forecast scroll clear of them"
    with test_tabs {
  set_time_limit(2m)
  play(() => {
    tab = with_waiting(each(0, 9)).ann.open_tab("/")
    (width, height) = each((1366, 700), (390, 800))
    tab.resize(width, height)
    for (choice, buttons, first) in [
      ("Line up", 2, "Start day"),
      ("Replace", 3, "New wording"),
      ("Confirm", 2, "At midnight"),
    ] {
      tab.click("{choice} Sport")
      expect tab.is_focused(first) and are_in_view(tab, ":focus", 1, height)
      expect are_in_view(tab, "dialog footer button", buttons, height)
      expect not tab.overflows_horizontally(css(".dialog-body"))

      type_expiry(tab, "13:00")
      parts = css("dialog :is(input, textarea, .expiry button, .alert)")
      expect tab.count(css("dialog .alert")) == 1
      for i in 0..tab.bounding_boxes(parts).size {
        top = tab.bounding_box(css("dialog")).y
        tab.scroll_by(css(".dialog-body"), 0.0, tab.bounding_boxes(parts)[i].y - top - 20.0)
        expect is_within(
          tab.bounding_boxes(parts)[i],
          top,
          tab.bounding_box(css("dialog footer")).y,
        )
        expect are_in_view(tab, "dialog footer button", buttons, height)
      }

      tab.click("Cancel")
    }
  })
}

test "Cancel keeps its question, its forecast and any refusal in view with its buttons"
    with test_tabs {
  set_time_limit(2m)
  play(() => {
    desk = with_waiting(9)
    tab = desk.ann.open_tab("/")
    (width, height) = each((1366, 700), (390, 800))
    tab.resize(width, height)
    tab.click("Cancel Sport at 03:00 tomorrow")
    expect are_in_view(
      tab,
      "dialog :is(footer button, .dialog-question > strong, .alert)",
      4,
      height,
    )
    desk.bo.send(cancels(desk.slot(), "03:00"))
    wait(2s)
    tab.click("Cancel the change")
    expect are_in_view(tab, "dialog :is(footer button, .form-error)", 3, height)
    tab.click("Carry on from this")
    expect are_in_view(tab, "dialog footer button", 1, height)
    tab.click("Close")
  })
}
