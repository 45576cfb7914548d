import tasks
import test_tabs { css, open_blank_tab }
import time { Date }
import server/scenarios { TestClient, anonymous, becomes_true, move_clock, wait }
import ./account { sign_in_by_form, signed_in }
import ./board { ShownEntry }
import ./helpers/desk { desk_with_hero_at, seen_by, staffed_desk }
import ./helpers/page { typed_expiry }
import ./helpers/rota_calls { plan_for }
import ./helpers/times { march_at }
import ./main { play }
import ./review
import ./rota { Plan }
import ./slots

with scenarios

fn latest(editor: TestClient) -> ShownEntry {
  copy editor.send(Server.board.tonight()).slots[0].latest
}

const bo_replaced = "bo has replaced the wording since you looked, so nothing was saved."

test "nothing is saved over a colleague's replacement, even one with the same words" {
  play(() => {
    desk = staffed_desk()
    hero = desk.promote("Hero", "Tonight at 9pm", march_at(1, "21:00"))
    seen = desk.seen(hero)
    desk.bo.send(Server.wording.replace(hero, seen, march_at(1, "21:00"), "Tonight at 9pm"))
    for late in [
      Server.wording.confirm(hero, seen, none),
      Server.wording.replace(hero, seen, none, "Watch now"),
      Server.wording.take_down(hero, seen),
    ] {
      expect desk.ann.send(late) fails e and e.message == bo_replaced
    }

    expect latest(desk.ann).editor == "bo"
  })
}

test "of a confirmation and a replacement that race, exactly one is saved" {
  play(() => {
    simulate(only: [], () => {
      desk = staffed_desk()
      hero = desk.promote("Hero", "Tonight at 9pm", march_at(1, "21:00"))
      seen = desk.seen(hero)
      racing = [
        desk.ann.new_call(Server.wording.confirm(hero, seen, none)),
        desk.bo.new_call(Server.wording.replace(hero, seen, march_at(1, "22:00"), "On air")),
      ]
      were_saved = tasks.map_index(2, i => racing[i].send().status() == 200)
      expect were_saved[0] != were_saved[1]
      expect latest(desk.cy).promotion
        == (if were_saved[0] {
          Promotion { wording: "Tonight at 9pm", expires: none }
        } else {
          Promotion { wording: "On air", expires: march_at(1, "22:00") }
        })
    })
  })
}

test "a replacement is saved once, even if the server crashes or its disk fails" {
  play(() => {
    desk = staffed_desk()
    hero = desk.promote("Hero", "Soon", none)
    replacing = Server.wording.replace(hero, desk.seen(hero), none, "Watch now")
    same_call = desk.bo.with_header("idempotency-key", "replacement")
    _ = simulate(() => same_call.post_call(replacing))
    same_call.send(replacing)
    expect latest(desk.ann).number == 2 and latest(desk.ann).promotion?.wording == "Watch now"
  })
}

test "a time that has passed, invisible wording, an empty slot and a stranger are all refused" {
  play(() => {
    desk = staffed_desk()
    (hero, now) = (desk.promote("Hero", "Soon", none), march_at(1, "09:00"))
    seen = desk.seen(hero)
    for call in [
      Server.wording.confirm(hero, seen, now),
      Server.wording.replace(hero, seen, now, "Late"),
    ] {
      expect desk.bo.send(call) fails e
        and e.message == "That time has already passed. Check the date."
      expect anonymous().send(call) fails e and e.kind is :signed_out
    }

    expect desk.bo.send(Server.wording.replace(hero, seen, none, "\u{ad}")) fails e
      and e.message == "Enter the wording."
    expect latest(anonymous()) fails e and e.kind is :signed_out
    expect desk.bo.send(Server.wording.confirm("no-such-slot", seen, none)) fails e
      and e.kind is :not_found
    desk.bo.send(Server.wording.take_down(hero, seen))
    expect desk.bo.send(Server.wording.confirm(hero, desk.seen(hero), none)) fails e
      and e.message == "There's no wording to confirm."
  })
}

// ## Through the page

test "a departing editor clears the board by replacing, confirming and taking down" with test_tabs {
  play(() => {
    desk = staffed_desk()
    for name in ["Hero", "Sport", "Radio"] {
      _ = desk.promote(name, "{name} tonight", march_at(1, "21:00"))
    }

    tab = desk.ann.open_tab("/")
    tab.click("Replace Hero")
    tab.type("New wording", "Catch up on the final")
    tab.click("Record wording")
    expect tab.is_visible("Say when the wording stops being true.")
    tab.type("UK time", "01:00")
    expect tab.is_visible("01:00 today has already passed.")
    tab.click("Midnight tomorrow")
    expect tab.is_visible(
      "It lasts until 00:00 on Wed 3 Mar, and someone is back at 06:00 tomorrow."
    )
    tab.click("When someone is back")
    expect tab.is_visible("It lasts until 06:00 tomorrow, and someone is back at 06:00 tomorrow.")
    tab.click("At midnight")
    expect tab.is_visible("It will be stale for 6h before anyone is back.")
    tab.click("It doesn’t date")
    tab.click("Record wording")

    tab.click("Confirm Sport")
    expect tab.value("Day") == "2027-03-02" and tab.value("UK time") == "06:00"
    expect tab.is_visible("It lasts until 06:00 tomorrow, and someone is back at 06:00 tomorrow.")
    tab.click("Confirm it will last")
    expect tab.is_visible("1 slot will be stale before anyone is back")

    tab.click("Replace Radio")
    tab.click("Take it down instead")
    expect tab.is_visible("Everything will still be true when someone is back")
    expect tab.texts(css(".wording"))
      == ["Catch up on the final", "Sport tonight", "Nothing in this slot"]
    expect tab.is_visible("Confirmed by ann at 09:00 today") and not tab.is_visible("Confirm Radio")
  })
}

test "wording that's confirmed for part of the UK's night stays flagged, in any zone"
    with test_tabs {
  play(() => {
    desk = staffed_desk()
    _ = desk.promote("Sport", "Live: the replay", march_at(1, "22:00"))
    tab = open_blank_tab()
    tab.set_time_zone(each("Europe/London", "Asia/Tokyo"))
    tab.visit("/")
    sign_in_by_form(tab, "ann", "a-password")
    tab.click("Confirm Sport")
    tab.type("UK time", "00:30")
    tab.click("Confirm it will last")
    expect tab.is_visible("Stale for 5h 30m")
  })
}

test "confirming clears the flag when someone is back in the hour that comes twice" with test_tabs {
  play(() => {
    move_clock(243 * 24h)  // to Saturday 30 October
    admin = signed_in("admin")
    sunday = Date { year: 2027, month: 10, day: 31 }
    _ = admin.send(Server.rota.add(Plan { ..plan_for(1, "01:30", "09:00"), day: sunday }))
    hero = admin.send(Server.slots.add("Hero"))
    admin.send(
      Server.wording.replace(hero, seen_by(admin, hero), uk_time.start_of(sunday), "The late film")
    )

    tab = admin.open_tab("/")
    tab.click("Confirm Hero")
    if each(false, true) { tab.click("When someone is back") }
    tab.click("Confirm it will last")
    expect tab.is_visible("Everything will still be true when someone is back")
  })
}

test "an open dialog never confirms a colleague's wording until the editor has read it"
    with test_tabs {
  play(() => {
    desk = staffed_desk()
    hero = desk.promote("Hero", "The final", march_at(1, "21:00"))
    tab = desk.ann.open_tab("/")
    tab.click("Confirm Hero")
    desk.bo.send(Server.wording.replace(hero, desk.seen(hero), march_at(1, "22:00"), "On air"))
    expect becomes_true(10s, () => tab.has_text(css("dialog"), "On air"))
    for _ in 0..2 {
      tab.click("Confirm it will last")
      expect tab.is_visible(bo_replaced) and latest(desk.bo).number == 2
    }

    tab.click("Carry on from this")
    tab.click("Confirm it will last")
    expect latest(desk.bo).promotion
      == Promotion { wording: "On air", expires: march_at(2, "06:00") }
  })
}

test "a confirmation is saved once and isn't refused, whatever the network does" with test_tabs {
  play(() => {
    desk = staffed_desk()
    _ = desk.promote("Hero", "The final", march_at(1, "21:00"))
    tab = desk.ann.open_tab("/")
    tab.click("Confirm Hero")
    tab.set_network(each(:lost_request(1), :lost_reply(1), :repeat(5s)))
    tab.click("Confirm it will last")
    wait(45s)
    expect latest(desk.bo).number == 2 and tab.count(css("dialog")) == 0
  })
}

test "a stray click beside the dialog doesn't lose the new wording" with test_tabs {
  play(() => {
    desk = staffed_desk()
    _ = desk.promote("Hero", "The final", march_at(1, "21:00"))
    tab = desk.ann.open_tab("/")
    tab.click("Replace Hero")
    tab.type("New wording", "Catch up on the final")
    tab.point_at(css("dialog"), -20.0, 20.0)
    tab.pointer_down()
    tab.pointer_up()
    expect tab.screen().contains("Catch up on the final")
    tab.press("escape")
    expect tab.count(css("dialog")) == 0
  })
}

// ## Confirming wording that's already stale

const stale_since_nine = "This has been stale since 21:00 today."

test "stale wording is only confirmed once the editor has chosen its new expiry" with test_tabs {
  play(() => {
    desk = desk_with_hero_at(1, "22:40")
    tab = desk.ann.open_tab("/")
    tab.click("Confirm Hero")
    expect typed_expiry(tab) == ("", "") and tab.is_visible(stale_since_nine)
    tab.click("Confirm it will last")
    expect tab.is_visible("Say when the wording stops being true.") and latest(desk.bo).number == 1

    tab.click("When someone is back")
    tab.click("Confirm it will last")
    expect tab.texts(css("h2")) == ["Safe to leave 1"]
    expect latest(desk.bo).promotion?.expires == march_at(2, "06:00")
    expect desk.cy.send(Server.review.stale_hours(1, none)).total.stale == 100
  })
}

test "if wording expires under its dialog, the warning appears and the fields stay" with test_tabs {
  play(() => {
    tab = desk_with_hero_at(1, "20:59").ann.open_tab("/")
    tab.click("Confirm Hero")
    expect typed_expiry(tab) == ("2027-03-02", "06:00") and not tab.screen().contains("stale since")
    wait(1m)
    expect becomes_true(3s, () => tab.is_visible(stale_since_nine))
    expect typed_expiry(tab) == ("2027-03-02", "06:00")

    tab.click("Cancel")
    tab.click("Confirm Hero")
    expect typed_expiry(tab) == ("", "") and tab.is_visible(stale_since_nine)
  })
}

test "wording that a colleague confirms in time is never called stale" with test_tabs {
  play(() => {
    desk = desk_with_hero_at(1, "20:59")
    tab = desk.ann.open_tab("/")
    tab.click("Confirm Hero")
    hero = copy desk.cy.send(Server.slots.list())[0].id
    desk.bo.send(Server.wording.confirm(hero, desk.seen(hero), march_at(1, "21:30")))
    wait(2m)
    expect tab.is_visible("Carry on from this") and not tab.screen().contains("stale since")

    wait(30m)
    tab.click("Carry on from this")
    expect typed_expiry(tab) == ("", "")
      and tab.is_visible("This has been stale since 21:30 today.")
  })
}
