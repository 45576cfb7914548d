// What the server does with lined-up changes. The page's side is in line_up_rows.tests and
// line_up_dialogs.tests.
import tasks
import server/scenarios { anonymous, kill, move_clock, set_disk_fault, start, wait }
import ./helpers/desk { at_2240, live_words, staffed_desk }
import ./helpers/lined_up { highlights, line_up_changed, went_up, with_highlights, with_two_spells }
import ./helpers/slot_calls {
  cancels, confirms, lines_up, lines_up_take_down, replaces, takes_down,
}
import ./helpers/times { at }
import ./history
import ./main { play }
import ./review { Tally }
import ./slots

with scenarios

test "a change that's refused says why, and saves nothing" {
  play(() => {
    desk = with_highlights()
    sport = desk.slot()
    too_early = "The start has to be after the present minute. Check the date."
    clash = "Sport already has a change for 02:30 tomorrow."
    for (call, reason) in [
      (lines_up(sport, "Soon", "22:40", "04:00"), too_early),
      (lines_up_take_down(sport, "22:40"), too_early),
      (lines_up(sport, "Soon", "02:30", "04:00"), clash),
      (lines_up_take_down(sport, "02:30"), clash),
      (
        lines_up(sport, "Soon", "04:00", "04:00"),
        "The expiry has to be after the start. Check the date.",
      ),
      (lines_up(sport, "\u{ad}", "04:00", "05:00"), "Enter the wording."),
      (cancels(sport, "02:31"), "That change is no longer waiting, so it can't be cancelled."),
    ] {
      expect desk.bo.send(call) fails e and e.message == reason
      expect anonymous().send(call) fails e and e.kind is :signed_out
    }

    expect desk.slot() == sport
  })
}

test "ten changes can wait, and one that has gone up makes room" {
  play(() => {
    desk = with_highlights()
    for minute in 41..=49 {
      desk.ann.send(lines_up_take_down(desk.slot(), "22:{minute}"))
    }

    expect desk.ann.send(lines_up_take_down(desk.slot(), "22:50")) fails e
      and e.message == "Sport already has ten changes waiting, which is all it can have."

    desk.wait_until("22:41")
    expect desk.slot().latest.promotion is none
    desk.ann.send(lines_up_take_down(desk.slot(), "22:50"))
    desk.wait_until("22:50")
    expect desk.waiting() == ["02:30"] and desk.slot().latest.number == 2
    desk.wait_until("02:30")
    expect desk.slot().latest.promotion?.wording == highlights and desk.slot().latest.number == 3
  })
}

test "nothing is saved by an editor who missed a change being lined up, cancelled or going up" {
  play(() => {
    desk = with_highlights()
    desk.ann.send(lines_up(desk.slot(), "Rain", "01:00", none))
    (seen, missed) = (desk.slot(), each("lined up", "cancelled", "put back", "went up"))
    if missed == "lined up" { desk.ann.send(lines_up_take_down(seen, "05:00")) }
    if missed is "cancelled" | "put back" { desk.ann.send(cancels(seen, "01:00")) }
    if missed == "put back" { desk.ann.send(lines_up(desk.slot(), "Rain", "01:00", none)) }
    if missed == "went up" { desk.wait_until("01:00") }

    sport = desk.slot()
    for late in [
      confirms(seen, none),
      replaces(seen, "Watch now", none),
      takes_down(seen),
      lines_up(seen, "Later", "04:00", none),
      lines_up_take_down(seen, "04:00"),
      cancels(seen, "02:30"),
    ] {
      expect desk.bo.send(late) fails e
        and e.message == (if missed == "went up" { went_up } else { line_up_changed })
    }

    expect desk.slot() == sport
  })
}

test "of four changes to a slot that race, exactly one is saved" {
  play(() => {
    desk = staffed_desk()
    _ = desk.promote("Sport", live_words, at("02:30"))
    desk.ann.send(lines_up(desk.slot(), highlights, "02:30", "12:00"))
    sport = desk.slot()
    simulate(only: [], () => {
      racing = [
        desk.ann.new_call(lines_up(sport, "Rain", "01:00", none)),
        desk.bo.new_call(lines_up_take_down(sport, "03:00")),
        desk.cy.new_call(cancels(sport, "02:30")),
        desk.bo.new_call(confirms(sport, none)),
      ]
      were_saved = tasks.map_index(4, i => racing[i].send().status() == 200)
      expect were_saved.count(it => it) == 1
        and desk.slot().revision.changes == sport.revision.changes + 1
      outcomes = ["01:00 02:30", "02:30 03:00", "", "02:30"]
      expect desk.waiting().join(" ") == outcomes[were_saved.find(true) else 0]
    })
  })
}

test "a slot can't be retired while a change is waiting, and a retired one takes none" {
  play(() => {
    desk = at_2240(staffed_desk())
    desk.ann.send(lines_up_take_down(desk.slot(), "23:00"))
    desk.ann.send(lines_up_take_down(desk.slot(), "23:10"))
    desk.wait_until("23:09")
    sport = desk.slot()
    expect not desk.cy.send(Server.slots.list())[0].has_wording
    expect desk.cy.send(Server.slots.set_retired(sport.id, true)) fails e
      and e.message == "Sport has changes lined up. Cancel those first."

    desk.wait_until("23:10")
    lining_up = lines_up(desk.slot(), "Back", "04:00", none)
    desk.cy.send(Server.slots.set_retired(sport.id, true))
    expect desk.ann.send(lining_up) fails e and e.message.contains("has been retired")
  })
}

test "waiting changes stay unless they're cancelled too, and a refusal saves neither" {
  play(() => {
    desk = with_highlights()
    (sport, cancels_waiting) = (desk.slot(), each(false, true))
    expect desk.bo.send(replaces(sport, "Rain", "22:40", cancels_waiting)) fails e
      and e.message.contains("already passed")
    expect desk.slot() == sport

    desk.bo.send(
      each(replaces(sport, "Rain", "01:00", cancels_waiting), takes_down(sport, cancels_waiting))
    )
    expect desk.slot().latest.editor == "bo"
      and desk.waiting().size == (if cancels_waiting { 0 } else { 1 })
  })
}

// ## The history and the review

test "the review and the history are the same if the server is off all night" {
  play(() => {
    desk = with_two_spells()
    desk.wait_until("23:00")
    is_off = each(false, true)
    if is_off { kill() }
    wait(7h)
    if is_off { start([]) }

    expect desk.tally()
      == Tally { stale: 75, unwatched: 75, spells: 2, longest: 45, by_day: [0, 0, 0, 0, 0, 0, 75] }
    expect desk.told() == [
      ("05:15", "", 0),
      ("03:00", "Highlights at 4.30", 45),
      ("09:00", live_words, 30),
      ("09:00", "", 0),
    ]
  })
}

test "a long history's pages have each entry once, as changes go up" {
  play(() => {
    desk = at_2240(staffed_desk())
    id = desk.slot().id
    for _ in 0..30 { desk.bo.send(confirms(desk.slot(), none)) }
    for minute in 41..=43 {
      desk.ann.send(lines_up(desk.slot(), "Soon", "22:{minute}", none))
    }

    move_clock(3m)

    numbers_below = [none, some(34), some(4)].map(
      before => desk.bo.send(Server.history.of_slot(id, before)).lines.map(it => it.entry.number)
    )
    expect numbers_below
      == [List.filled_by(31, i => 34 - i), List.filled_by(30, i => 33 - i), [3, 2, 1, 0]]
  })
}

// ## The server's troubles

test "a change that has gone up stays up if the server's clock is set back" {
  play(() => {
    desk = with_highlights()
    seen = desk.slot()
    desk.wait_until("02:31")
    move_clock(-1h)
    expect desk.slot().latest.promotion?.wording == highlights and desk.waiting().is_empty()
    expect desk.bo.send(confirms(seen, none)) fails e and e.message == went_up
    expect desk.bo.send(lines_up_take_down(desk.slot(), "02:30")) fails e
      and e.message.contains("The start")
  })
}

test "a change holds from its minute, even if nothing can be saved" {
  play(() => {
    desk = with_two_spells()
    set_disk_fault(:full)
    desk.wait_until("05:00")
    expect desk.slot().latest.promotion?.wording == "Highlights at 4.30"
    expect desk.waiting() == ["05:15"] and desk.tally().stale == 60
    expect desk.told()[..2] == [("03:00", "Highlights at 4.30", 30), ("09:00", live_words, 30)]
    set_disk_fault(:ok)
  })
}

test "a change is lined up once, even if the server crashes or its disk fails" {
  play(() => {
    desk = at_2240(staffed_desk())
    lining_up = lines_up(desk.slot(), highlights, "22:42", none)
    same_call = desk.ann.with_header("idempotency-key", "highlights")
    _ = simulate(() => same_call.post_call(lining_up))
    same_call.send(lining_up)
    wait(3m)
    expect desk.told() == [("22:42", highlights, 0), ("09:00", live_words, 0), ("09:00", "", 0)]
  })
}

test "a change goes up once, even if the server crashes or its disk fails just then" {
  play(() => {
    desk = at_2240(staffed_desk())
    desk.ann.send(lines_up(desk.slot(), highlights, "22:41", none))
    wait(55s)
    _ = simulate(() => wait(10s))
    wait(2m)
    expect desk.told() == [("22:41", highlights, 0), ("09:00", live_words, 0), ("09:00", "", 0)]
  })
}
