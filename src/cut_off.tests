// What a board says when it can't reach the server.
import test_tabs { css }
import server/scenarios { becomes_true, kill, move_clock, program_is_running, start, wait }
import ../share/uk_time
import ./helpers/desk { Desk, at_2240, live_words, staffed_desk }
import ./helpers/page { headings, outlook }
import ./helpers/slot_calls { confirms }
import ./helpers/times { at }
import ./main { play }

with scenarios, test_tabs

const all_clear = "Everything will still be true when someone is back"
const out_of_date = "This board is out of date"

// It's 22:40, and Sport is true until 08:00.
fn quiet_night() -> Desk {
  desk = staffed_desk()
  _ = desk.promote("Sport", live_words, at("08:00"))
  desk.wait_until("22:40")
  desk
}

test "a board that's cut off takes back its all-clear, until it's in touch again" {
  play(() => {
    desk = quiet_night()
    tab = desk.ann.open_tab("/")
    tab.set_network(:offline)
    desk.wait_until("22:42")
    tab.click("Dismiss")
    desk.bo.send(confirms(desk.slot(), "02:30"))
    wait(55s)
    expect headings(tab) == [all_clear, "Safe to leave 1"]

    wait(10s)
    expect headings(tab) == [out_of_date, "Not flagged when last updated 1"]
    desk.wait_until("22:45")
    expect headings(tab) == [out_of_date, "Not flagged when last updated 1"]
    expect tab.is_visible("Mon 1 Mar, 22:40 UK time") and tab.is_visible(live_words)
    expect not tab.is_visible("Dismiss")

    tab.set_network(:ok)
    expect becomes_true(1m, () => tab.is_visible("Stale for 3h 30m"))
    expect headings(tab)
      == ["1 slot will be stale before anyone is back", "Flagged for the night 1"]
  })
}

test "a board that's cut off keeps its flags and their count, until it's in touch again" {
  play(() => {
    desk = at_2240(staffed_desk())
    tab = desk.ann.open_tab("/")
    tab.set_network(:offline)
    desk.wait_until("22:42")
    desk.bo.send(confirms(desk.slot(), "08:00"))
    desk.wait_until("22:45")
    expect headings(tab) == [out_of_date, "Flagged for the night 1"]
    expect outlook(tab) == ["Stale for 3h 30m", "From 02:30 tomorrow"]
    expect tab.title() == "(1) Still True at Breakfast"

    tab.set_network(:ok)
    expect becomes_true(1m, () => headings(tab) == [all_clear, "Safe to leave 1"])
    expect tab.title() == "Still True at Breakfast"
  })
}

test "a board that's in touch is never out of date, however long nothing changes" {
  set_time_limit(3m)
  play(() => {
    tab = quiet_night().ann.open_tab("/")
    for _ in 0..720 {
      wait(5s)
      expect headings(tab) == [all_clear, "Safe to leave 1"]
    }

    expect becomes_true(3s, () => tab.is_visible("Mon 1 Mar, 23:40 UK time"))
  })
}

test "going Back to an old board doesn't make it new" {
  play(() => {
    tab = quiet_night().ann.open_tab("/")
    tab.click("Desk hours")
    tab.set_network(:offline)
    wait(4m)
    tab.back()
    expect headings(tab) == [out_of_date, "Not flagged when last updated 1"]
  })
}

test "a device that wakes up out of touch doesn't wait three more minutes to say so" {
  play(() => {
    tab = quiet_night().ann.open_tab("/")
    tab.set_network(:offline)
    move_clock(1h)
    expect becomes_true(4s, () => tab.is_visible(out_of_date))
  })
}

test "a board that's in touch isn't out of date just because the date jumps" {
  play(() => {
    tab = quiet_night().ann.open_tab("/")
    wait(10s)
    move_clock(1h)
    always(() => not tab.is_visible(out_of_date), () => wait(10s))
  })
}

type Mishap = offline | server_down | all_well | hide | show | dismiss | away_and_back
type Seconds = Int where 0 <= it <= 300
type Mishaps = List<(Mishap, Seconds)> where it.size <= 4

// The board's own clock shows the minute in which it was last brought up to date.
test "whatever cuts a board off, it says so just when its clock is three minutes behind" (
  mishaps: Mishaps,
) {
  set_time_limit(3m)
  play(() => {
    tab = quiet_night().ann.open_tab("/")
    for (mishap, seconds) in mishaps + [(each(Mishap.offline, :server_down), 250)] {
      if mishap is :show | :dismiss | :away_and_back { tab.show() }
      match mishap {
        :offline => tab.set_network(:offline)
        :server_down => if program_is_running() { kill() }
        :all_well => {
          start([])
          tab.set_network(:ok)
        }
        :hide => tab.hide()
        :show => {}
        :dismiss => if tab.count("Dismiss") == 1 { tab.click("Dismiss") }
        :away_and_back => {
          tab.click("Desk hours")
          wait(1m)
          if tab.address() != "/" { tab.back() }
        }
      }

      wait(1s * seconds)
      shown = tab.texts(css(".banner hgroup p")).first() else continue
      behind = Clock.now() - uk_time.moment_of(at(shown[11..16]))
      if behind < 3m { expect headings(tab) == [all_clear, "Safe to leave 1"] }
      if behind > 4m + 5s {
        expect headings(tab) == [out_of_date, "Not flagged when last updated 1"]
      }
    }
  })
}
