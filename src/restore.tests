// What happens to an open page when the server is restarted on an earlier copy of its data. The
// numbered cases are those of the ticket that mended this.
import test_tabs { BrowserTab, css }
import server/scenarios { kill, main_host, start, wait }
import ./entries { Promotion, Wording }
import ./helpers/desk { Desk, at_2240, staffed_desk }
import ./helpers/times { at }
import ./line_ups
import ./main { play }
import ./wording

with scenarios

fn copy_data() -> Map<Text, List<u8>> {
  kill()
  files = main_host().edit_disk(disk => copy disk.files)
  start([])
  files
}

fn restore(files: Map<Text, List<u8>>) {
  kill()
  main_host().edit_disk(disk => { disk.files = files })
  start([])
}

fn Desk.bo_replaces(self, wording: Str, until: Str) {
  sport = @slot()
  @bo.send(Server.wording.replace(sport.id, sport.revision, at(until), wording))
}

const final_over = "Live now: final over"
const changed = "This slot has changed since you looked, so nothing was saved."

// Ann opens a dialog on wording that a restore then loses, and Bo puts other wording in its place.
fn Desk.open_before_restore(self, button: Str, expiry: Str = "02:30") -> BrowserTab {
  copied = copy_data()
  @bo_replaces("Highlights all night", "06:00")
  tab = @ann.open_tab("/")
  tab.click(button)
  restore(copied)
  @bo_replaces(final_over, expiry)
  wait(30s)
  tab
}

fn news(tab: BrowserTab) -> List<Text> { tab.texts(css(".overtaken :is(strong, .wording)")) }

test "case 3: after a restore, Ann only confirms Bo's new words once she has read them"
    with test_tabs {
  play(() => {
    desk = at_2240(staffed_desk())
    tab = desk.open_before_restore("Confirm Sport")
    tab.click("Confirm it will last")
    expect desk.slot().latest.promotion == Promotion { wording: final_over, expires: at("02:30") }
    expect tab.is_visible(changed) and tab.is_visible("Stale for 3h 30m")
    expect news(tab) == ["This slot has changed since you opened it", final_over]

    tab.click("Carry on from this")
    tab.click("Confirm it will last")
    expect desk.slot().latest.promotion == Promotion { wording: final_over, expires: at("06:00") }
  })
}

test "case 3: her replacement, take-down or lined-up change is refused too" with test_tabs {
  play(() => {
    (opens, sends) = each(
      ("Replace Sport", "Record wording"),
      ("Replace Sport", "Take it down instead"),
      ("Line up Sport", "Line it up"),
    )
    desk = at_2240(staffed_desk())
    (tab, sport) = (desk.open_before_restore(opens), desk.slot())
    tab.type("New wording", "Rain stops play")
    tab.click("It doesn’t date")
    tab.click(sends)
    expect desk.slot() == sport and tab.is_visible(changed) and news(tab).has(final_over)
  })
}

test "carrying on after a restore offers an expiry that suits the new wording" with test_tabs {
  play(() => {
    tab = at_2240(staffed_desk()).open_before_restore("Confirm Sport", expiry: "22:41")
    wait(1m)
    tab.click("Carry on from this")
    expect (tab.value("Day"), tab.value("UK time")) == ("", "")
  })
}

// Ann lines up a change and replaces the wording, so that she can do anything to the slot.
fn Desk.ann_records(self, wording: Str, until: Str, next: Str, starts: Str, next_until: Str) {
  @ann.send(Server.line_ups.add_take_down(@slot().id, @slot().revision, at("13:00")))
  @ann.send(
    Server.line_ups.add_wording(@slot().id, @slot().revision, at(starts), at(next_until), next)
  )
  @ann.send(Server.wording.replace(@slot().id, @slot().revision, at(until), wording))
}

test "every call is refused after a restore, whichever one thing isn't as it was seen" {
  play(() => {
    desk = at_2240(staffed_desk())
    copied = copy_data()
    desk.ann_records("Rain", "04:00", "Highlights", "05:00", "12:00")
    seen = desk.slot()
    restore(copied)
    (wording, until, next, starts, next_until) = each(
      ("Snow", "04:00", "Highlights", "05:00", "12:00"),
      ("Rain", "04:01", "Highlights", "05:00", "12:00"),
      ("Rain", "04:00", "Replay", "05:00", "12:00"),
      ("Rain", "04:00", "Highlights", "05:01", "12:00"),
      ("Rain", "04:00", "Highlights", "05:00", "12:01"),
    )
    desk.ann_records(wording, until, next, starts, next_until)
    for late in [
      Server.wording.confirm(seen.id, seen.revision, none),
      Server.wording.replace(seen.id, seen.revision, none, "Watch now"),
      Server.wording.take_down(seen.id, seen.revision),
      Server.wording.undo(seen.id, seen.revision),
      Server.line_ups.add_wording(seen.id, seen.revision, at("03:00"), none, "Later"),
      Server.line_ups.add_take_down(seen.id, seen.revision, at("03:00")),
      Server.line_ups.cancel(seen.id, seen.revision, at("13:00")),
    ] {
      expect desk.ann.send(late) fails e and e.message == changed
    }
  })
}

test "case 4: an ordinary restart refuses nothing" with test_tabs {
  play(() => {
    desk = at_2240(staffed_desk())
    tab = desk.ann.open_tab("/")
    tab.click("Confirm Sport")
    kill()
    start([])
    wait(30s)
    tab.click("Confirm it will last")
    expect desk.slot().latest.promotion?.expires == at("06:00")
  })
}

test "the page sends back just what it saw, however long or odd the wording" with test_tabs {
  play(() => {
    (desk, repeated) = (at_2240(staffed_desk()), each("\u{1f3cf}", "\u{1}", "\r\n\u{0}\"\\"))
    odd = Wording.of("a" + repeated.repeat(199 / repeated.char_count())) else panic("it fits")
    id = desk.slot().id
    desk.bo.send(Server.wording.replace(id, desk.seen(id), at("02:30"), odd))
    for i in 0..10 {
      desk.bo.send(Server.line_ups.add_wording(id, desk.seen(id), at("03:0{i}"), none, odd))
    }

    tab = desk.ann.open_tab("/")
    tab.click("Confirm Sport")
    tab.click("Confirm it will last")
    expect desk.slot().latest.promotion == Promotion { wording: odd, expires: at("06:00") }
  })
}
