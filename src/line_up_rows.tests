// How a slot's row on the board shows what's lined up.
import test_tabs { css }
import server/scenarios { wait }
import ./helpers/desk { at_2240, staffed_desk }
import ./helpers/lined_up { highlights, with_highlights, with_two_spells }
import ./helpers/page { outlook }
import ./helpers/rota_calls { duties, gives_up }
import ./helpers/slot_calls { cancels, lines_up, lines_up_take_down }
import ./helpers/times { at }
import ./main { play }
import ./slots

with scenarios, test_tabs

test "the row adds up every spell, as the night goes by" {
  play(() => {
    desk = with_two_spells()
    tab = desk.bo.open_tab("/")
    expect tab.texts(css(".waiting .starts")) == ["03:00 tomorrow", "05:15 tomorrow"]
    expect tab.texts(css(".waiting .what > *")) == [
      "Highlights at 4.30",
      "Lined up by ann at 22:40 today. True until 04:30 tomorrow.",
      "Take-down",
      "Lined up by ann at 22:40 today.",
    ]
    expect outlook(tab) == ["Stale for 1h 15m", "From 02:30 tomorrow"]

    desk.watch_until("02:45")
    expect outlook(tab) == ["Stale for 1h 15m", "From 02:30 today", "Stale now, 15m so far"]
    desk.watch_until("03:00")
    expect outlook(tab) == ["Stale for 45m", "From 04:30 today"]
    desk.watch_until("05:15")
    expect tab.texts(css("h2")) == ["Safe to leave 1"] and outlook(tab).is_empty()
    expect tab.is_visible("Nothing in this slot") and tab.count(css(".waiting")) == 0
    expect tab.is_visible("Lined up by ann at 22:40 yesterday, came down at 05:15 today")
  })
}

test "the track draws each true and stale stretch, and marks each change" {
  play(() => {
    desk = with_two_spells()
    desk.ann.send(lines_up(desk.slot(), "Breakfast", "05:30", none))
    desk.ann.send(lines_up_take_down(desk.slot(), "12:00"))
    tab = desk.bo.open_tab("/")

    // The track has the 564 minutes from 21:38, so the last change is off its end.
    for (kind, styles) in [
      (".bar.fresh", ["0%; width: 51.77%", "57.09%; width: 15.96%", "83.69%; width: 16.31%"][..]),
      (".bar.stale", ["51.77%; width: 5.32%", "73.05%; width: 7.98%"][..]),
      (".mark", ["57.09%", "81.03%", "83.69%"][..]),
    ] {
      expect tab.count(css(kind)) == styles.size
      for style in styles { expect tab.count(css("{kind}[style='left: {style};']")) == 1 }
    }
  })
}

test "if nobody is due, a slot is only stale indefinitely if nothing ends that" {
  play(() => {
    desk = with_highlights()
    desk.bo.send(gives_up(duties(desk.bo)[2]))
    tab = desk.ann.open_tab("/")
    expect outlook(tab) == ["Stale indefinitely", "From 12:00 tomorrow"]
    desk.ann.send(lines_up_take_down(desk.slot(), "13:00"))
    wait(1s)
    expect outlook(tab) == ["Stale for 1h", "From 12:00 tomorrow"]
    desk.ann.send(cancels(desk.slot(), "13:00"))
    desk.ann.send(lines_up_take_down(desk.slot(), "12:00"))
    wait(1s)
    expect tab.texts(css("h2")) == ["Safe to leave 1"] and outlook(tab) == ["Won’t go stale"]
  })
}

test "flagged slots are in the order that they go stale, and not that they expire" {
  play(() => {
    desk = staffed_desk()
    _ = desk.promote("Radio", "Late show", at("01:00"))
    _ = at_2240(desk)
    desk.ann.send(lines_up(desk.slot("Radio"), "Night shift", "00:30", "04:00"))
    expect desk.ann.open_tab("/").texts(css(".flagged .slot-name")) == ["Sport", "Radio"]
  })
}

test "wording that doesn't date is queried, whether it's up or waiting" {
  play(() => {
    desk = staffed_desk()
    _ = desk.promote("Hero", "Tonight at 9pm", none)
    desk.ann.send(lines_up(desk.slot("Hero"), "Coming up", "01:00", none))
    desk.ann.send(lines_up(desk.slot("Hero"), "Today at 5am", "02:00", "05:00"))
    tab = desk.ann.open_tab("/")
    expect outlook(tab) == ["Stale for 1h", "From 05:00 tomorrow", "But it says “tonight”"]
    expect tab.texts(css(".waiting .badge")) == ["But it says “coming up”"]
  })
}

test "an empty homepage with a change waiting has something to watch" {
  play(() => {
    desk = staffed_desk()
    _ = desk.cy.send(Server.slots.add("Sport"))
    desk.ann.send(lines_up(desk.slot(), highlights, "02:30", "12:00"))
    expect desk.ann.open_tab("/").is_visible("Everything will still be true when someone is back")
  })
}
