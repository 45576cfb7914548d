// What the board says once a server's clock that ran fast has been put right.
import test_tabs { css }
import server/scenarios { move_clock, wait }
import ./board
import ./helpers/desk { Desk, at_2240, live_words, staffed_desk }
import ./helpers/page { alerts, outlook }
import ./helpers/slot_calls { lines_up, lines_up_take_down }
import ./helpers/times { at }
import ./main { play }
import ./slots

with scenarios

fn run_fast(by: Duration) {
  move_clock(by)
  wait(2m)
  move_clock(-by)
}

// It's 22:44. Sport is stale from 02:30 until a change for 05:00, which has gone up early. That's a
// take-down if it has no `wording`.
fn after_going_up_early(wording: Str?) -> Desk {
  desk = at_2240(staffed_desk())
  desk.ann.send(match wording {
    some(words) => lines_up(desk.slot(), words, "05:00", "12:00")
    none => lines_up_take_down(desk.slot(), "05:00")
  })

  run_fast(8h)
  desk.wait_until("22:44")
  desk
}

fn Desk.outlook_at(self, time: Str) -> List<Text> {
  @wait_until(time)
  tab = @ann.open_tab("/")
  shown = outlook(tab)
  tab.close()
  shown
}

test "Sport stays flagged for the time before a change that went up early" with test_tabs {
  play(() => {
    desk = after_going_up_early("Highlights")
    tab = desk.ann.open_tab("/")
    expect tab.texts(css("h1")) == ["1 slot will be stale before anyone is back"]
    expect tab.texts(css(".flagged .wording")) == ["Highlights"]
    expect outlook(tab) == ["Stale for 2h 30m", "From 02:30 tomorrow"]
    expect tab.count(css(".bar.stale")) == 1
    tab.close()

    expect desk.outlook_at("03:00")
      == ["Stale for 2h 30m", "From 02:30 today", "Stale now, 30m so far"]
    expect desk.outlook_at("05:00") == ["True when someone is back", "Until 12:00 today"]
    desk.wait_until("06:00")
    expect desk.tally().stale == 150
    expect desk.told() == [("05:00", "Highlights", 0), ("09:00", live_words, 150), ("09:00", "", 0)]
  })
}

test "an hour fast leaves a flag just if there's a gap before the change" with test_tabs {
  play(() => {
    desk = staffed_desk()
    _ = desk.promote("Sport", live_words, at("23:00"))
    desk.wait_until("22:40")
    has_gap = each(true, false)
    starts = if has_gap { "23:30" } else { "23:00" }
    desk.ann.send(lines_up(desk.slot(), "Highlights", starts, "12:00"))
    run_fast(1h)
    expect desk.outlook_at("22:44")
      == (if has_gap {
        ["Stale for 30m", "From 23:00 today"]
      } else {
        ["True when someone is back", "Until 12:00 tomorrow"]
      })

    desk.wait_until("06:00")
    expect desk.tally().stale == (if has_gap { 30 } else { 0 })
  })
}

test "if two changes go up early, the spell before each is forecast and counted" with test_tabs {
  play(() => {
    desk = at_2240(staffed_desk())
    desk.ann.send(lines_up(desk.slot(), "Highlights at 4.30", "03:00", "04:30"))
    desk.ann.send(lines_up(desk.slot(), "Highlights", "05:15", "12:00"))
    run_fast(8h)
    desk.wait_until("22:44")
    tab = desk.ann.open_tab("/")
    expect outlook(tab) == ["Stale for 1h 15m", "From 02:30 tomorrow"]
    expect tab.count(css(".bar.stale")) == 2 and desk.waiting().is_empty()
    tab.close()

    expect desk.outlook_at("04:00") == ["Stale for 45m", "From 04:30 today"]
    desk.wait_until("06:00")
    tally = desk.tally()
    expect (tally.stale, tally.spells, tally.longest) == (75, 2, 45)
  })
}

test "no dialog promises to clear the time before a change that went up early" with test_tabs {
  play(() => {
    desk = after_going_up_early("Highlights")
    desk.ann.send(lines_up_take_down(desk.slot(), "13:00"))
    (tab, still_stale) =
      (desk.ann.open_tab("/"), "It will be stale for 2h 30m before anyone is back.")
    tab.click("Cancel Sport at 13:00 tomorrow")
    expect alerts(tab) == [still_stale]
    tab.click("Cancel the change")

    tab.click("Line up Sport")
    tab.click("Take it down")
    expect alerts(tab) == [still_stale]
    tab.type("UK start time", "05:00")
    expect alerts(tab) == ["05:00 tomorrow has already passed."]
    tab.click("Cancel")

    for choice in ["Replace Sport", "Confirm Sport"] {
      tab.click(choice)
      tab.click("At midnight")
      expect alerts(tab) == ["00:00 tomorrow has already passed."]
      tab.click("When someone is back")
      expect alerts(tab) == [still_stale]
      tab.click("It doesn’t date")
      expect alerts(tab) == [still_stale]
      tab.click("Cancel")
    }

    tab.click("Confirm Sport")
    tab.click("Confirm it will last")
    expect outlook(tab) == ["Stale for 2h 30m", "From 02:30 tomorrow"]
  })
}

test "a retired slot stays on the board while the review has stale time to come" with test_tabs {
  play(() => {
    desk = after_going_up_early(none)
    tab = desk.ann.open_tab("/")
    tab.click("Add wording to Sport")
    desk.cy.send(Server.slots.set_retired(desk.slot().id, true))
    wait(2s)
    expect outlook(tab) == ["Stale for 2h 30m", "From 02:30 tomorrow"]
    expect tab.texts(css(".choices > *")) == ["Retired"] and tab.count(css("dialog")) == 0
    tab.close()

    desk.wait_until("05:00")
    expect desk.bo.send(Server.board.tonight()).slots.is_empty() and desk.tally().stale == 150
  })
}
