// What happens to an open page when the server is restarted on an earlier copy of its data.
import test_tabs { BrowserTab }
import server/scenarios { kill, main_host, start, wait }
import ../share/versions { Promotion, Wording }
import ./helpers/desk { Desk, at_2240, staffed_desk }
import ./helpers/page { dialog_overtaken, news, outlook, typed_expiry }
import ./helpers/slot_calls {
  cancels, confirms, lines_up, lines_up_take_down, replaces, takes_down, undoes,
}
import ./helpers/times { at }
import ./main { play }

with scenarios

fn copy_data() -> Map<Text, List<u8>> {
  kill()
  files = main_host().edit_disk(disk => copy disk.files)
  start([])
  files
}

fn restore(files: Map<Text, List<u8>>) {
  kill()
  main_host().edit_disk(disk => { disk.files = files })
  start([])
}

const final_over = "Live now: final over"
const slot_changed = "This slot has changed since you looked, so nothing was saved."

// Ann opens a dialog on wording that a restore then loses, and Bo puts other wording in its place.
fn Desk.open_before_restore(self, button: Str, expiry: Str = "02:30") -> BrowserTab {
  copied = copy_data()
  @bo.send(replaces(@slot(), "Highlights all night", "06:00"))
  tab = @ann.open_tab("/")
  tab.click(button)
  restore(copied)
  @bo.send(replaces(@slot(), final_over, expiry))
  wait(30s)
  tab
}

test "after a restore, Ann only confirms Bo's new words once she has read them" with test_tabs {
  play(() => {
    desk = at_2240(staffed_desk())
    tab = desk.open_before_restore("Confirm Sport")
    tab.click("Confirm it will last")
    expect desk.slot().latest.promotion == Promotion { wording: final_over, expires: at("02:30") }
    expect tab.is_visible(slot_changed) and tab.is_visible("Stale for 3h 30m")
    expect tab.is_visible(dialog_overtaken) and news(tab) == [final_over]

    tab.click("Carry on from this")
    tab.click("Confirm it will last")
    expect desk.slot().latest.promotion == Promotion { wording: final_over, expires: at("06:00") }
  })
}

test "after a restore, an open Replace or Line up dialog is refused too" with test_tabs {
  play(() => {
    (opens, sends) = each(
      ("Replace Sport", "Record wording"),
      ("Replace Sport", "Take it down instead"),
      ("Line up Sport", "Line it up"),
    )
    desk = at_2240(staffed_desk())
    (tab, sport) = (desk.open_before_restore(opens), desk.slot())
    tab.type("New wording", "Rain stops play")
    tab.click("It doesn’t date")
    tab.click(sends)
    expect desk.slot() == sport and tab.is_visible(slot_changed) and news(tab).has(final_over)
  })
}

test "carrying on after a restore offers an expiry that suits the new wording" with test_tabs {
  play(() => {
    tab = at_2240(staffed_desk()).open_before_restore("Confirm Sport", expiry: "22:41")
    wait(1m)
    tab.click("Carry on from this")
    expect typed_expiry(tab) == ("", "")
  })
}

test "a waiting change that a restore loses is listed as cancelled" with test_tabs {
  play(() => {
    desk = at_2240(staffed_desk())
    copied = copy_data()
    desk.ann.send(lines_up(desk.slot(), "Highlights", "02:30", "12:00"))
    tab = desk.bo.open_tab("/")
    tab.click("Confirm Sport")
    restore(copied)
    wait(30s)
    expect news(tab) == ["Cancelled", "Highlights"]
    tab.click("Confirm it will last")
    expect tab.is_visible(slot_changed)
    expect outlook(tab) == ["Stale for 3h 30m", "From 02:30 tomorrow"]
  })
}

// Ann lines up a change and replaces the wording, so that she can do anything to the slot.
fn Desk.ann_records(self, wording: Str, until: Str, next: Str, starts: Str, next_until: Str) {
  @ann.send(lines_up_take_down(@slot(), "13:00"))
  @ann.send(lines_up(@slot(), next, starts, next_until))
  @ann.send(replaces(@slot(), wording, until))
}

test "every call is refused after a restore, whichever one thing isn't as it was seen" {
  play(() => {
    desk = at_2240(staffed_desk())
    copied = copy_data()
    desk.ann_records("Rain", "04:00", "Highlights", "05:00", "12:00")
    seen = desk.slot()
    restore(copied)
    (wording, until, next, starts, next_until) = each(
      ("Snow", "04:00", "Highlights", "05:00", "12:00"),
      ("Rain", "04:01", "Highlights", "05:00", "12:00"),
      ("Rain", "04:00", "Replay", "05:00", "12:00"),
      ("Rain", "04:00", "Highlights", "05:01", "12:00"),
      ("Rain", "04:00", "Highlights", "05:00", "12:01"),
    )
    desk.ann_records(wording, until, next, starts, next_until)
    for late in [
      confirms(seen, none),
      replaces(seen, "Watch now", none),
      takes_down(seen),
      undoes(seen),
      lines_up(seen, "Later", "03:00", none),
      lines_up_take_down(seen, "03:00"),
      cancels(seen, "13:00"),
    ] {
      expect desk.ann.send(late) fails e and e.message == slot_changed
    }
  })
}

test "an ordinary restart refuses nothing" with test_tabs {
  play(() => {
    desk = at_2240(staffed_desk())
    tab = desk.ann.open_tab("/")
    tab.click("Confirm Sport")
    kill()
    start([])
    wait(30s)
    tab.click("Confirm it will last")
    expect desk.slot().latest.promotion?.expires == at("06:00")
  })
}

test "the page sends back just what it saw, however long or odd the wording" with test_tabs {
  play(() => {
    (desk, repeated) = (at_2240(staffed_desk()), each("\u{1f3cf}", "\u{1}", "\r\n\u{0}\"\\"))
    odd = Wording.of("a" + repeated.repeat(199 / repeated.char_count())) else panic("it fits")
    desk.bo.send(replaces(desk.slot(), odd, "02:30"))
    for i in 0..10 { desk.bo.send(lines_up(desk.slot(), odd, "03:0{i}", none)) }

    tab = desk.ann.open_tab("/")
    tab.click("Confirm Sport")
    tab.click("Confirm it will last")
    expect desk.slot().latest.promotion == Promotion { wording: odd, expires: at("06:00") }
  })
}
