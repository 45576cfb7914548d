import test_tabs { css }
import server/scenarios { anonymous, wait }
import ./helpers/desk { Desk, at_2240, staffed_desk }
import ./helpers/page { headings }
import ./helpers/rota_calls { works }
import ./helpers/slot_calls { takes_down }
import ./helpers/times { march, march_at }
import ./main { play }
import ./slots
import ./wording

with scenarios

// The desk is empty from 23:00 to 06:00. Hero is stale from 21:00 to 06:30 and from 07:00 to 07:30,
// and Sport from 05:00 until it's now, at 08:00 on Tuesday. Radio is never stale.
fn after_a_bad_night() -> Desk {
  desk = staffed_desk()
  _ = desk.promote("Radio", "Tuesday at nine", march_at(2, "09:00"))
  _ = desk.promote("Sport", "Live from Sydney", march_at(2, "05:00"))
  hero = desk.promote("Hero", "Tonight at 9pm", march_at(1, "21:00"))
  wait(21h + 30m)
  desk.bo.send(Server.wording.replace(hero, desk.seen(hero), march_at(2, "07:00"), "Coming up"))
  wait(1h)
  desk.bo.send(Server.wording.take_down(hero, desk.seen(hero)))
  wait(30m)
  desk
}

test "retiring a slot keeps its stale hours in the review" {
  play(() => {
    desk = after_a_bad_night()
    hero = copy desk.cy.send(Server.slots.list())[2].id
    desk.cy.send(Server.slots.set_retired(hero, true))
    expect desk.cy.send(Server.review.stale_hours(1, none)).slots[2].tally == Tally {
      stale: 600,
      unwatched: 420,
      spells: 2,
      longest: 570,
      by_day: [0, 0, 0, 0, 0, 180, 420],
    }
  })
}

test "a spell that crosses midnight is shared between the reviews on either side" {
  play(() => {
    desk = after_a_bad_night()
    wait(6 * 24h)
    expect desk.cy.send(Server.review.stale_hours(1, march(1))).slots.map(it => it.tally.stale)
      == [0, 0, 180]
    expect desk.cy.send(Server.review.stale_hours(1, march(each(8, 20)))).slots
        .map(it => it.tally.stale)
      == [143 * 60, 147 * 60, 420]
  })
}

test "several nights add up, including the short one when the clocks go forward" {
  play(() => {
    desk = staffed_desk()
    for day in 26..=29 { _ = desk.bo.send(works(day, "06:00", "22:00")) }
    hero = desk.promote("Hero", "Friday at 9pm", march_at(26, "21:07"))

    // It's stale until 06:30 on Saturday, from 23:45 until 06:30 on Sunday, and from 23:59 until
    // it's now, at 06:30 on Monday.
    wait(25 * 24h + 21h + 30m)
    desk.bo.send(Server.wording.replace(hero, desk.seen(hero), march_at(27, "23:45"), "Late film"))
    wait(23h)
    desk.bo.send(Server.wording.confirm(hero, desk.seen(hero), march_at(28, "23:59")))
    wait(24h)
    expect desk.cy.send(Server.review.stale_hours(1, none)).slots[0].tally == Tally {
      stale: 563 + 345 + 391,
      unwatched: 480 + 315 + 361,
      spells: 3,
      longest: 563,
      by_day: [0, 0, 0, 173, 390 + 15, 330 + 1, 390],
    }

    quarter = desk.cy.send(Server.review.stale_hours(13, march(28))).total
    expect quarter.stale == 563 + 345 + 1 and quarter.by_day == List.filled(88, 0) + [173, 405, 331]
  })
}

test "only a chief reviews the stale hours" {
  play(() => {
    reviewing = Server.review.stale_hours(1, none)
    expect staffed_desk().ann.send(reviewing) fails e and e.message == "That's only for a chief."
    expect anonymous().send(reviewing) fails e and e.kind is :signed_out
  })
}

// ## Through the page

test "the review shows the totals, each day, and each slot with the worst first" with test_tabs {
  play(() => {
    tab = after_a_bad_night().cy.open_tab("/")
    tab.click("Stale hours")
    expect tab.is_visible("Wed 24 Feb to Tue 2 Mar 2027")
    expect tab.texts(css(".stats dd")) == ["13h", "8h", "5h", "9h 30m"]
    expect tab.texts(css(".amount")) == ["3h", "10h"]
    expect tab.attribute(css(`[aria-label="Mon 1 Mar: 3h"] .column`), "style") == "height: 30%;"
    expect tab.texts(css("tbody td")).chunks(5).map(cells => cells.join(" | "))
      == ["Hero | 10h | 7h | 2 | 9h 30m", "Sport | 3h | 1h | 1 | 3h", "Radio | 0m | 0m | 0 | 0m"]
    for width in [100, 30, 0] {
      expect tab.count(css(".meter > [style='width: {width}%;']")) == 1
    }

    tab.click("4 weeks")
    tab.click("Earlier")
    expect tab.is_visible("Wed 6 Jan to Tue 2 Feb 2027")
    expect tab.is_visible("Nothing on the homepage was stale in this period.")
    tab.click("Later")
    expect tab.is_visible("Wed 3 Feb to Tue 2 Mar 2027") and tab.is_disabled("Later")
  })
}

test "a retired slot leaves the board, but its stale hours still lead to its history"
    with test_tabs {
  play(() => {
    desk = at_2240(staffed_desk())
    desk.wait_until("06:10")
    sport = desk.slot()
    desk.bo.send(takes_down(sport))
    desk.cy.send(Server.slots.set_retired(sport.id, true))
    tab = desk.cy.open_tab("/")
    expect headings(tab) == ["Nothing to watch yet"] and not tab.is_visible("Sport")

    tab.click("Stale hours")
    expect tab.texts(css("tbody td")) == ["Sport Retired", "3h 40m", "3h 30m", "1", "3h 40m"]
    expect tab.texts(css(".stats dd")) == ["3h 40m", "3h 30m", "10m", "3h 40m"]
    tab.click("Sport")
    expect tab.address() == "/history/{sport.id}"
    expect tab.texts(css("main .badge")) == ["Retired", "Was stale for 3h 40m"]
  })
}
