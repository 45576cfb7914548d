import test_tabs { css }
import server/scenarios { kill, move_clock, start, wait }
import ./helpers/desk { staffed_desk }
import ./helpers/times { march_at }
import ./main { play }
import ./wording

with scenarios

test "stale time outlasts a replacement, a confirmation and a restart" with test_tabs {
  play(() => {
    desk = staffed_desk()
    hero = desk.promote("Hero", "Starts at ten", march_at(1, "10:00"))
    _ = desk.promote("Sport", "Another slot", march_at(1, "09:30"))
    wait(90m)
    desk.bo.send(Server.wording.replace(hero, desk.seen(hero), march_at(1, "11:00"), "On air"))
    wait(2h)
    desk.ann.send(Server.wording.confirm(hero, desk.seen(hero), march_at(1, "13:00")))
    kill()
    start([])
    wait(40m)

    tab = desk.ann.open_tab("/")
    tab.click("Hero")
    expect tab.texts(css("ol .wording"))
      == ["On air", "On air", "Starts at ten", "Nothing in this slot"]
    expect tab.texts(css("ol .badge"))
      == ["Stale for 10m so far", "Was stale for 1h 30m", "Was stale for 30m"]
    expect tab.is_visible("Put up by bo at 10:30 today. True until 11:00 today.")
  })
}

test "a long history's pages have each entry once" with test_tabs {
  play(() => {
    desk = staffed_desk()
    _ = desk.promote("Sport", "Another slot", none)
    hero = desk.promote("Hero", "1", none)
    for number in 2..=33 {
      desk.bo.send(Server.wording.replace(hero, desk.seen(hero), none, "{number}"))
    }

    tab = desk.ann.open_tab("/history/{hero}")
    expect tab.count(css(".wording")) == 31 and tab.texts(css(".wording")).last() == "3"
    tab.click("Older entries")
    expect tab.texts(css(".wording")) == ["2", "1", "Nothing in this slot"]
    expect not tab.is_visible("Older entries")
  })
}

test "entries stay in order if the server's clock is set back" {
  play(() => {
    desk = staffed_desk()
    wait(2h)
    hero = desk.promote("Hero", "First", none)
    move_clock(-1h)
    desk.bo.send(Server.wording.replace(hero, desk.seen(hero), none, "Second"))
    expect desk.bo.send(Server.history.of_slot(hero, none)).lines[0].entry.at
      == march_at(1, "11:00")
  })
}
