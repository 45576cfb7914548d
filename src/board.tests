import test_tabs { BrowserTab, css }
import server/scenarios { TestClient, becomes_true, wait }
import ./account { joined }
import ./history
import ./main { play }
import ./people { invited }
import ./review { Tally }
import ./rota { came_in_at_six, duties, gives_up, march_at, works }
import ./slots
import ./wording

with scenarios

// Ann and Bo are editors, and Cy is their chief.
pub data Desk { ann: TestClient, bo: TestClient, cy: TestClient }

fn unstaffed_desk() -> Desk {
  Desk { ann: joined("ann"), bo: joined("bo"), cy: invited("cy", :chief).0 }
}

// It's 09:00 on Monday. Bo hands over to Ann, who leaves at 23:00, and he's back at 06:00.
pub fn staffed_desk() -> Desk {
  desk = unstaffed_desk()
  came_in_at_six(desk.bo)
  _ = desk.bo.send(works(2, "06:00", "14:00"))
  _ = desk.ann.send(works(1, "14:00", "23:00"))
  desk
}

// What an editor sends with a change to this slot, if they've just looked at the board.
pub fn seen_by(editor: TestClient, id: Str) -> Revision {
  editor.send(Server.board.tonight()).slots.first_where(slot => slot.id == id)?.revision
    else panic("it's on the board")
}

pub fn Desk.seen(self, id: Str) -> Revision { seen_by(@bo, id) }

// Adds a slot with Ann's wording in it, which is entry 1, and returns its id.
pub fn Desk.promote(self, name: Str, wording: Str, expires: Minute?) -> Text {
  id = @cy.send(Server.slots.add(name))
  @ann.send(Server.wording.replace(id, @seen(id), expires, wording))
  id
}

// Hero says "Tonight at 9pm" and expires then, and the clock has run on to `time` on that day.
pub fn desk_with_hero_at(day: Int, time: Str) -> Desk {
  desk = staffed_desk()
  _ = desk.promote("Hero", "Tonight at 9pm", march_at(1, "21:00"))
  wait(1m * (march_at(day, time) - march_at(1, "09:00")))
  desk
}

pub const live_words = "Live: England v India"

// Times up to 13:00 are on Tuesday, and later ones on Monday.
pub fn at(time: Str) -> Minute {
  march_at(if time <= "13:00" { 2 } else { 1 }, time)
}

// It's 22:40 on Monday, and Sport is true until 02:30. Any other slot is added before that.
pub fn at_2240(desk: Desk) -> Desk {
  _ = desk.promote("Sport", live_words, at("02:30"))
  desk.wait_until("22:40")
  desk
}

pub fn Desk.wait_until(self, time: Str) {
  wait(1m * (at(time) - @bo.send(Server.board.tonight()).now))
}

pub fn Desk.slot(self, name: Str = "Sport") -> WatchedSlot {
  @bo.send(Server.board.tonight()).slots.first_where(slot => slot.name == name)
    else panic("it's on the board")
}

pub fn Desk.waiting(self) -> List<Text> {
  @slot().waiting.map(change => uk_time.clock(change.starts))
}

pub fn Desk.tally(self, name: Str = "Sport") -> Tally {
  @cy.send(Server.review.stale_hours(1, none)).slots.first_where(slot => slot.name == name)?.tally
    else panic("it's in the review")
}

// Each entry's time and wording, and how long it was stale, newest first.
pub fn Desk.told(self, name: Str = "Sport") -> List<(Text, Text, Int)> {
  @bo.send(Server.history.of_slot(@slot(name).id, none)).lines.map(
    line => (
      uk_time.clock(line.entry.at),
      line.entry.promotion?.wording else "",
      line.stale?.minutes() else 0,
    )
  )
}

fn banner(tab: BrowserTab) -> Text { tab.texts(css(".banner dd")).join(" | ") }

test "the board flags what expires before anyone is back, longest stale first" with test_tabs {
  play(() => {
    desk = staffed_desk()
    _ = desk.promote("Radio", "Through the night", march_at(2, "06:00"))
    _ = desk.promote("Weather", "Frost before dawn", march_at(2, "05:59"))
    _ = desk.promote("Hero", "Tonight at 9pm", march_at(1, "21:00"))
    _ = desk.promote("Box sets", "Every episode", none)
    _ = desk.promote("News", "Live now", march_at(1, "09:45"))
    _ = desk.cy.send(Server.slots.add("Sport"))
    wait(1h)

    tab = desk.bo.open_tab("/")
    expect tab.is_visible("3 slots will be stale before anyone is back")
    expect banner(tab) == "23:00 today | ann | 06:00 tomorrow | bo | 7h"
    expect tab.texts(css("h2")) == ["Flagged for the night 3", "Safe to leave 3"]
    expect tab.texts(css(".slot-name")) == ["News", "Hero", "Weather", "Radio", "Box sets", "Sport"]
    expect tab.texts(css(".outlook strong")) == [
      "Stale for 20h 15m",
      "Stale for 9h",
      "Stale for 1m",
      "True when someone is back",
      "Doesn’t date",
    ]
    expect tab.texts(css(".outlook small"))
      == ["From 09:45 today", "From 21:00 today", "From 05:59 tomorrow", "Until 06:00 tomorrow"]
    expect tab.texts(css(".outlook .badge")) == ["Stale now, 15m so far"]
  })
}

test "a slot's track shows where its wording runs out" with test_tabs {
  play(() => {
    desk = staffed_desk()
    _ = desk.promote("Hero", "Tonight at 9pm", march_at(1, "21:00"))
    tab = desk.ann.open_tab("/")

    // The track has the 27 hours from 06:00 on Monday.
    expect tab.texts(css(".axis span")) == ["12:00", "18:00", "Tue 2 Mar", "06:00"]
    expect tab.attribute(css(".now-line"), "style") == "left: 11.11%;"
    expect tab.attribute(css(".bar.fresh"), "style") == "left: 11.11%; width: 44.44%;"
    expect tab.attribute(css(".bar.stale"), "style") == "left: 55.56%; width: 33.33%;"
    expect tab.attribute(css(".bar.unstaffed"), "style") == "left: 62.96%; width: 25.93%;"
  })
}

test "an open board follows a colleague's hours, even to nobody being due" with test_tabs {
  play(() => {
    desk = staffed_desk()
    _ = desk.promote("Hero", "Tomorrow at 8am", march_at(2, "08:00"))
    tab = desk.ann.open_tab("/")
    expect tab.is_visible("Everything will still be true when someone is back")
    desk.bo.send(gives_up(duties(desk.bo)[2]))
    expect becomes_true(10s, () => tab.is_visible("Stale indefinitely"))
      and tab.is_visible("Nobody is due")
    _ = desk.cy.send(works(3, "09:30", "17:00"))
    expect becomes_true(10s, () => tab.is_visible("Stale for 25h 30m"))
  })
}

test "an open board moves on to the next night as the morning shift begins" with test_tabs {
  play(() => {
    desk = staffed_desk()
    _ = desk.ann.send(works(3, "07:00", "15:00"))
    _ = desk.promote("Hero", "Tuesday at 9pm", march_at(2, "21:00"))
    wait(20h + 59m)
    tab = desk.bo.open_tab("/")
    expect banner(tab) == "Already gone | The desk is empty | 06:00 today | bo | 1m more"
    expect tab.is_visible("True when someone is back")
    wait(65s)
    expect banner(tab) == "14:00 today | bo | 07:00 tomorrow | ann | 17h"
    expect tab.is_visible("Stale for 10h")
  })
}

test "before a lunch break, wording is only said to last until someone is back" with test_tabs {
  set_time_limit(2m)
  play(() => {
    desk = unstaffed_desk()
    for (day, from, to) in [(1, "09:00", "13:00"), (1, "13:30", "18:00"), (2, "09:00", "13:00")] {
      _ = desk.ann.send(works(day, from, to))
    }

    _ = desk.promote("Hero", "Tonight at 9pm", march_at(1, "21:00"))
    wait(1h)
    tab = desk.ann.open_tab("/")
    expect tab.texts(css("h2")) == ["Safe to leave 1"]
    expect tab.texts(css(".outlook > *")) == ["True when someone is back", "Until 21:00 today"]
    tab.click("Replace Hero")
    tab.type("UK time", "21:00")
    expect tab.is_visible("It lasts until 21:00 today, and someone is back at 13:30 today.")
    tab.click("Cancel")

    wait(3h + 30m)
    expect becomes_true(3s, () => tab.texts(css("h2")) == ["Flagged for the night 1"])
    expect tab.is_visible("Stale for 12h")
  })
}

type Minutes = Int where 1 <= it <= 14 * 60

test "whatever the gap, unflagged wording is only said to be true when someone is back" (
  stays: Minutes,
  gap: Minutes,
  spare: Minutes,
) with test_tabs {
  set_time_limit(2m)
  play(() => {
    (desk, now) = (unstaffed_desk(), march_at(1, "09:00"))
    back = now + stays + gap
    expiry = back + spare - 1
    for (start, end) in [(now, now + stays), (back, back + 60)] {
      _ = desk.ann.send(works(uk_time.date_of(start).day, uk_time.clock(start), uk_time.clock(end)))
    }

    _ = desk.promote("Hero", "Coming up", expiry)
    tab = desk.ann.open_tab("/")
    (until, back_at) = (uk_time.when(expiry, now), uk_time.when(back, now))
    expect tab.texts(css(".outlook > *")) == ["True when someone is back", "Until {until}"]
    for choice in ["Replace", "Confirm"] {
      tab.click("{choice} Hero")
      tab.type("Day", "{uk_time.date_of(expiry)}")
      tab.type("UK time", uk_time.clock(expiry))
      expect tab.texts(css("dialog .alert"))
        == ["It lasts until {until}, and someone is back at {back_at}."]
      tab.click("Cancel")
    }
  })
}

test "the count in the title keeps up while the tab is behind another" with test_tabs {
  play(() => {
    desk = staffed_desk()
    tab = desk.bo.open_tab("/")
    tab.hide()
    wait(5m)
    hero = desk.promote("Hero", "Tonight at 9pm", march_at(1, "21:00"))
    expect becomes_true(1m, () => tab.title() == "(1) Still True at Breakfast")
    desk.ann.send(Server.wording.take_down(hero, desk.seen(hero)))
    expect becomes_true(1m, () => tab.title() == "Still True at Breakfast")
  })
}

test "a new desk is told how to begin" with test_tabs {
  play(() => {
    tab = invited("cy", :chief).0.open_tab("/")
    expect tab.is_visible("Nothing to watch yet")
    tab.click("Add the homepage’s slots")
    expect tab.address() == "/slots"
  })
}

test "wording that says tonight but has no expiry is queried, and not flagged" with test_tabs {
  play(() => {
    desk = staffed_desk()
    _ = desk.promote("Hero", "Tonight at 9pm", none)
    tab = desk.ann.open_tab("/")
    expect tab.is_visible("But it says “tonight”") and tab.count(css(".flagged")) == 0
  })
}
