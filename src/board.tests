import test_tabs { css }
import server/scenarios { becomes_true, wait }
import ./account { joined }
import ./helpers/desk { at_2240, staffed_desk, unstaffed_desk }
import ./helpers/page { alerts, banner, outlook }
import ./helpers/rota_calls { duties, gives_up, works }
import ./helpers/times { march_at }
import ./main { play }
import ./people { invited }
import ./slots
import ./wording

with scenarios

test "the board flags what expires before anyone is back, longest stale first" with test_tabs {
  play(() => {
    desk = staffed_desk()
    _ = desk.promote("Radio", "Through the night", march_at(2, "06:00"))
    _ = desk.promote("Weather", "Frost before dawn", march_at(2, "05:59"))
    _ = desk.promote("Hero", "Tonight at 9pm", march_at(1, "21:00"))
    _ = desk.promote("Box sets", "Every episode", none)
    _ = desk.promote("News", "Live now", march_at(1, "09:45"))
    _ = desk.cy.send(Server.slots.add("Sport"))
    wait(1h)

    tab = desk.bo.open_tab("/")
    expect tab.is_visible("3 slots will be stale before anyone is back")
    expect banner(tab) == "23:00 today | ann | 06:00 tomorrow | bo | 7h"
    expect tab.texts(css("h2")) == ["Flagged for the night 3", "Safe to leave 3"]
    expect tab.texts(css(".slot-name")) == ["News", "Hero", "Weather", "Radio", "Box sets", "Sport"]
    expect tab.texts(css(".outlook strong")) == [
      "Stale for 20h 15m",
      "Stale for 9h",
      "Stale for 1m",
      "True when someone is back",
      "Doesn’t date",
    ]
    expect tab.texts(css(".outlook small"))
      == ["From 09:45 today", "From 21:00 today", "From 05:59 tomorrow", "Until 06:00 tomorrow"]
    expect tab.texts(css(".outlook .badge")) == ["Stale now, 15m so far"]
  })
}

test "the board names everyone who is last out, and everyone who is next in" with test_tabs {
  play(() => {
    desk = staffed_desk()
    _ = joined("di").send(works(1, "18:00", "23:00"))
    _ = desk.cy.send(works(2, "06:00", "10:00"))
    tab = at_2240(desk).ann.open_tab("/")
    expect banner(tab) == "23:00 today | ann and di | 06:00 tomorrow | cy and bo | 7h"
    expect outlook(tab) == ["Stale for 3h 30m", "From 02:30 tomorrow"]
  })
}

test "a slot's track shows where its wording runs out" with test_tabs {
  play(() => {
    desk = staffed_desk()
    _ = desk.promote("Hero", "Tonight at 9pm", march_at(1, "21:00"))
    tab = desk.ann.open_tab("/")

    // The track has the 27 hours from 06:00 on Monday.
    expect tab.texts(css(".axis span")) == ["12:00", "18:00", "Tue 2 Mar", "06:00"]
    expect tab.attribute(css(".now-line"), "style") == "left: 11.11%;"
    expect tab.attribute(css(".bar.fresh"), "style") == "left: 11.11%; width: 44.44%;"
    expect tab.attribute(css(".bar.stale"), "style") == "left: 55.56%; width: 33.33%;"
    expect tab.attribute(css(".bar.unstaffed"), "style") == "left: 62.96%; width: 25.93%;"
  })
}

test "an open board follows a colleague's hours, even to nobody being due" with test_tabs {
  play(() => {
    desk = staffed_desk()
    _ = desk.promote("Hero", "Tomorrow at 8am", march_at(2, "08:00"))
    tab = desk.ann.open_tab("/")
    expect tab.is_visible("Everything will still be true when someone is back")
    desk.bo.send(gives_up(duties(desk.bo)[2]))
    expect becomes_true(10s, () => tab.is_visible("Stale indefinitely"))
      and tab.is_visible("Nobody is due")
    _ = desk.cy.send(works(3, "09:30", "17:00"))
    expect becomes_true(10s, () => tab.is_visible("Stale for 25h 30m"))
  })
}

test "an open board moves on to the next night as the morning shift begins" with test_tabs {
  play(() => {
    desk = staffed_desk()
    _ = desk.ann.send(works(3, "07:00", "15:00"))
    _ = desk.promote("Hero", "Tuesday at 9pm", march_at(2, "21:00"))
    wait(20h + 59m)
    tab = desk.bo.open_tab("/")
    expect banner(tab) == "Already gone | The desk is empty | 06:00 today | bo | 1m more"
    expect tab.is_visible("True when someone is back")
    wait(65s)
    expect banner(tab) == "14:00 today | bo | 07:00 tomorrow | ann | 17h"
    expect tab.is_visible("Stale for 10h")
  })
}

test "before a lunch break, wording is only said to last until someone is back" with test_tabs {
  set_time_limit(2m)
  play(() => {
    desk = unstaffed_desk()
    for (day, from, to) in [(1, "09:00", "13:00"), (1, "13:30", "18:00"), (2, "09:00", "13:00")] {
      _ = desk.ann.send(works(day, from, to))
    }

    _ = desk.promote("Hero", "Tonight at 9pm", march_at(1, "21:00"))
    wait(1h)
    tab = desk.ann.open_tab("/")
    expect tab.texts(css("h2")) == ["Safe to leave 1"]
    expect outlook(tab) == ["True when someone is back", "Until 21:00 today"]
    tab.click("Replace Hero")
    tab.type("UK time", "21:00")
    expect tab.is_visible("It lasts until 21:00 today, and someone is back at 13:30 today.")
    tab.click("Cancel")

    wait(3h + 30m)
    expect becomes_true(3s, () => tab.texts(css("h2")) == ["Flagged for the night 1"])
    expect tab.is_visible("Stale for 12h")
  })
}

type Minutes = Int where 1 <= it <= 14 * 60

test "whatever the gap, unflagged wording is only said to be true when someone is back" (
  stays: Minutes,
  gap: Minutes,
  spare: Minutes,
) with test_tabs {
  set_time_limit(2m)
  play(() => {
    (desk, now) = (unstaffed_desk(), march_at(1, "09:00"))
    back = now + stays + gap
    expiry = back + spare - 1
    for (start, end) in [(now, now + stays), (back, back + 60)] {
      _ = desk.ann.send(works(uk_time.date_of(start).day, uk_time.clock(start), uk_time.clock(end)))
    }

    _ = desk.promote("Hero", "Coming up", expiry)
    tab = desk.ann.open_tab("/")
    (until, back_at) = (uk_time.when(expiry, now), uk_time.when(back, now))
    expect outlook(tab) == ["True when someone is back", "Until {until}"]
    for choice in ["Replace", "Confirm"] {
      tab.click("{choice} Hero")
      tab.type("Day", "{uk_time.date_of(expiry)}")
      tab.type("UK time", uk_time.clock(expiry))
      expect alerts(tab) == ["It lasts until {until}, and someone is back at {back_at}."]
      tab.click("Cancel")
    }
  })
}

test "the count in the title keeps up while the tab is behind another" with test_tabs {
  play(() => {
    desk = staffed_desk()
    tab = desk.bo.open_tab("/")
    tab.hide()
    wait(5m)
    hero = desk.promote("Hero", "Tonight at 9pm", march_at(1, "21:00"))
    expect becomes_true(1m, () => tab.title() == "(1) Still True at Breakfast")
    desk.ann.send(Server.wording.take_down(hero, desk.seen(hero)))
    expect becomes_true(1m, () => tab.title() == "Still True at Breakfast")
  })
}

test "a new desk is told how to begin" with test_tabs {
  play(() => {
    tab = invited("cy", :chief).0.open_tab("/")
    expect tab.is_visible("Nothing to watch yet")
    tab.click("Add the homepage’s slots")
    expect tab.address() == "/slots"
  })
}

test "wording that says tonight but has no expiry is queried, and not flagged" with test_tabs {
  play(() => {
    desk = staffed_desk()
    _ = desk.promote("Hero", "Tonight at 9pm", none)
    tab = desk.ann.open_tab("/")
    expect tab.is_visible("But it says “tonight”") and tab.count(css(".flagged")) == 0
  })
}
