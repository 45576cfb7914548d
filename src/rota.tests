import tasks
import test_tabs { BrowserTab, css }
import server/scenarios { TestClient, anonymous, move_clock, wait }
import ./account { joined, signed_in }
import ./helpers/desk { Desk, at_2240, desk_with_hero_at, staffed_desk }
import ./helpers/page { banner, outlook }
import ./helpers/rota_calls { came_in_at_six, duties, gives_up, moves, plan_for, works }
import ./helpers/times { clock, march, march_at }
import ./main { play }
import ./people { invited }
import ./review

with scenarios

fn listed(editor: TestClient) -> List<Text> {
  duties(editor)
    .map(duty => "{duty.editor} {uk_time.date_of(duty.hours.start).day} {duty.hours.clocks()}")
}

test "if one day of a plan overlaps the editor's other hours, none of it is saved" {
  play(() => {
    ann = joined("ann")
    _ = ann.send(works(3, "22:00", "06:01"))
    earlies = Plan { ..plan_for(2, "06:00", "14:00"), repeat: :daily, until: march(5) }
    expect ann.send(Server.rota.add(earlies)) fails e
      and e.message == "That overlaps 22:00–06:01 on Wed 3 Mar, which is already on the rota."
    _ = ann.send(works(3, "14:00", "22:00"))
    _ = joined("bo").send(works(3, "15:00", "23:00"))
    expect listed(ann) == ["ann 3 14:00–22:00", "bo 3 15:00–23:00", "ann 3 22:00–06:01"]
  })
}

test "of the same hours sent from three devices at once, one is saved" {
  play(() => {
    ann = joined("ann")
    replies = tasks.map_index(3, _ => ann.post_call(works(2, "06:00", "14:00")))
    expect replies.count(reply => reply.status() == 200) == 1 and duties(ann).size == 1
  })
}

test "mistaken hours are refused with a reason" {
  play(() => {
    (ann, plan) = (joined("ann"), plan_for(6, "06:00", "14:00"))
    for (mistake, reason) in [
      (plan_for(1, "06:00", "09:00"), "06:00–09:00 on Mon 1 Mar is already over."),
      (plan_for(2, "06:00", "06:00"), "Those hours end as soon as they start."),
      (Plan { ..plan, day: Date { year: 27, month: 3, day: 6 } }, "That day is already over."),
      (Plan { ..plan, repeat: :daily }, "Choose the last day to repeat them on."),
      (
        Plan { ..plan, repeat: :daily, until: Date.of(9999, 12, 31) },
        "The rota only goes a year ahead.",
      ),
      (
        Plan { ..plan, repeat: :weekdays, until: march(7) },
        "There are no such days between those dates.",
      ),
    ] {
      expect ann.send(Server.rota.add(mistake)) fails e and e.message == reason
    }
  })
}

test "a short shift in the small hours repeats through both changes of the clocks" {
  play(() => {
    ann = joined("ann")
    autumn = Date { year: 2027, month: 10, day: 31 }
    _ = ann.send(Server.rota.add(Plan {
      ..plan_for(27, "01:00", "02:00"),
      repeat: :daily,
      until: march(29),
    }))

    expect ann.send(Server.rota.week(march(27))).duties.map(duty => duty.hours.start)
      == [march_at(27, "01:00"), march_at(29, "01:00")]

    _ = ann.send(Server.rota.add(Plan {
      ..plan_for(30, "01:00", "01:45"),
      repeat: :daily,
      until: autumn,
    }))

    expect ann.send(Server.rota.week(autumn)).duties.map(duty => duty.hours.minutes()) == [45]
  })
}

test "a night shift with a break can be entered for the night that the clocks go forward" {
  play(() => {
    ann = joined("ann")
    _ = ann.send(works(27, "22:00", "01:30"))
    _ = ann.send(works(28, "02:00", "06:00"))
    expect ann.send(Server.rota.week(march(27))).duties.map(duty => duty.hours.clocks())
      == ["22:00–02:00", "02:00–06:00"]
  })
}

test "the longest shift that can be asked for is saved, and its first minute is then taken" {
  play(() => {
    (ann, day) = (joined("ann"), Date { year: 2027, month: 10, day: 30 })
    _ = ann.send(Server.rota.add(Plan { ..plan_for(1, "09:00:01", "09:00"), day }))
    expect ann.send(Server.rota.week(day)).duties[0].hours.minutes() == 25 * 60
    expect ann.send(Server.rota.add(Plan { ..plan_for(1, "08:00", "09:01"), day })) fails e
      and e.message.starts_with("That overlaps")
  })
}

test "only a chief changes a colleague's hours" {
  play(() => {
    ((ann, ann_id), bo, (cy, _)) = (invited("ann"), joined("bo"), invited("cy", :chief))
    for_ann = Server.rota.add(Plan { ..plan_for(2, "06:00", "14:00"), editor_id: ann_id })
    expect bo.send(for_ann) fails e and e.kind is :forbidden
    _ = cy.send(for_ann)
    duty = copy duties(ann)[0]
    expect duty.may_change and duties(cy)[0].may_change and not duties(bo)[0].may_change
    expect bo.send(moves(duty, "07:00", "14:00")) fails e and e.kind is :forbidden
    expect bo.send(gives_up(duty)) fails e and e.kind is :forbidden
    days_off = DaysOff { editor_id: ann_id, first: march(1), last: march(7) }
    expect bo.send(Server.rota.clear(days_off)) fails e and e.kind is :forbidden
    expect duties(anonymous()) fails e and e.kind is :signed_out

    _ = cy.send(moves(duty, "07:00", "14:00"))
    expect ann.send(gives_up(duty)) fails e and e.code == "changed_elsewhere"
    expect listed(bo) == ["ann 2 07:00–14:00"]
  })
}

test "hours that have been worked stay on the rota" {
  play(() => {
    ann = joined("ann")
    came_in_at_six(ann)
    expect ann.send(moves(duties(ann)[0], "08:00", "14:00")) fails e
      and e.message.contains("have begun")
    expect ann.send(moves(duties(ann)[0], "06:00", "08:00")) fails e
      and e.message.contains("already over")
    wait(1h)
    ann.send(gives_up(duties(ann)[0]))
    expect ann.send(gives_up(duties(ann)[0])) fails e and e.message.contains("are over")
    expect listed(ann) == ["ann 1 06:00–10:00"] and not duties(ann)[0].may_change
  })
}

test "disabling an editor takes their coming hours off the rota, and they can't be given more" {
  play(() => {
    ((ann, ann_id), (cy, _)) = (invited("ann"), invited("cy", :chief))
    came_in_at_six(ann)
    for day in 2..=3 { _ = ann.send(works(day, "06:00", "14:00")) }
    _ = cy.send(works(4, "09:00", "17:00"))
    wait(24h)
    cy.send(Server.people.set_disabled(ann_id, true))
    expect listed(cy) == ["ann 1 06:00–14:00", "ann 2 06:00–09:00", "cy 4 09:00–17:00"]
    expect cy.send(Server.rota.add(Plan {
      ..plan_for(5, "06:00", "14:00"),
      editor_id: ann_id,
    })) fails e and e.message == "Only someone who can sign in can be on the rota."
  })
}

test "someone who hasn't accepted their invitation can't be put on the rota" {
  play(() => {
    (cy, _) = invited("cy", :chief)
    cy.send(Server.people.invite("Di", "di@example.com", :editor))
    di_id = copy cy.send(Server.people.list()).filter(person => person.is_invited)[0].id
    for_di = Plan { ..plan_for(2, "06:00", "14:00"), editor_id: di_id }
    expect cy.send(Server.rota.add(for_di)) fails e
      and e.message == "Only someone who can sign in can be on the rota."
  })
}

test "an editor who is disabled while their hours are being entered is never waited for" {
  play(() => {
    simulate(only: [], () => {
      ((ann, ann_id), admin) = (invited("ann"), signed_in("admin"))
      racing = [
        ann.new_call(works(2, "06:00", "14:00")),
        admin.new_call(Server.people.set_disabled(ann_id, true)),
        admin.new_call(Server.rota.add(Plan {
          ..plan_for(3, "06:00", "14:00"),
          editor_id: ann_id,
        })),
      ]
      statuses = tasks.map_index(3, i => racing[i].send().status())
      expect statuses[1] == 200 and duties(admin).is_empty()
    })
  })
}

// ## Through the page

test "the rota shows each day's shifts, and how long the desk is empty" with test_tabs {
  play(() => {
    _ = joined("bo").send(works(1, "12:00", "18:00"))
    tab = joined("ann").open_tab("/rota")
    tab.click("Add hours")
    tab.type("From", "15:00")
    tab.type("To", "00:30")
    expect tab.is_visible("That’s 9h 30m, ending the next day.")
    tab.type("Repeat", "Monday to Friday")
    tab.type("Last day", "2027-03-08")
    tab.click("Save hours")

    expect tab.texts(css(".day hgroup p"))
      == ["12h", "14h 30m", "14h 30m", "14h 30m", "14h 30m", "23h 30m", "24h"].map(
        it => "Empty for {it}"
      )
    expect tab.texts(css(".duty p"))[..2] == ["bo 12:00–18:00", "ann 15:00–00:30"]
    expect tab.attribute(css(".bar.colleague"), "style") == "left: 50%; width: 25%;"
    expect not tab.is_visible("Change bo, 12:00–18:00 on Mon 1 Mar")
    tab.click("Later")
    expect tab.texts(css(".day h2"))[0] == "Mon 8 Mar"
    expect tab.count(css(".duty p", text: "Nobody is in")) == 5
  })
}

test "a night shift is listed under both of its days, and the board looks beyond it"
    with test_tabs {
  play(() => {
    desk = at_2240(staffed_desk())
    _ = desk.cy.send(works(1, "23:00", "06:00"))
    tab = desk.cy.open_tab("/rota")
    expect tab.texts(css(".day:nth-child(2) :is(h2, p)"))
      == ["Mon 1 Mar", "Empty for 6h", "bo 06:00–14:00", "ann 14:00–23:00", "cy 23:00–06:00"]
    expect tab.texts(css(".day:nth-child(3) :is(h2, p)"))
      == ["Tue 2 Mar", "Empty for 10h", "cy 23:00–06:00", "bo 06:00–14:00"]

    tab.click("Board")
    expect banner(tab)
      == "14:00 tomorrow | bo | Nobody is due | Anything that expires is flagged. Enter desk hours"
    expect outlook(tab) == ["Stale indefinitely", "From 02:30 tomorrow"]
  })
}

test "a chief enters an editor's hours, changes them and removes them" with test_tabs {
  play(() => {
    ann = joined("ann")
    tab = invited("cy", :chief).0.open_tab("/rota")
    tab.click("Add hours")
    tab.type("Who", "ann")
    tab.type("From", "14:00")
    tab.type("To", "22:00")
    tab.click("Save hours")
    tab.click("Change ann, 14:00–22:00 on Mon 1 Mar")
    tab.type("To", "23:15")
    tab.click("Save hours")
    expect listed(ann) == ["ann 1 14:00–23:15"]
    tab.click("Remove ann, 14:00–23:15 on Mon 1 Mar")
    tab.click("Remove")
    expect listed(ann).is_empty()
  })
}

test "an editor clears their own shifts for a holiday" with test_tabs {
  play(() => {
    ann = joined("ann")
    for day in 2..=5 { _ = ann.send(works(day, "22:00", "06:00")) }
    _ = joined("bo").send(works(3, "06:00", "14:00"))
    tab = ann.open_tab("/rota")
    tab.click("Clear days")
    tab.type("First day", "2027-03-03")
    tab.type("Last day", "2027-03-04")
    tab.click("Clear them")
    expect tab.is_visible("2 shifts are off the rota.")
    expect listed(ann) == ["ann 2 22:00–06:00", "bo 3 06:00–14:00", "ann 5 22:00–06:00"]
  })
}

// ## Hours that are entered late

// The review's stale minutes, and how many of them had the desk empty.
fn stale_and_unwatched(desk: Desk) -> (Int, Int) {
  total = desk.cy.send(Server.review.stale_hours(1, none)).total
  (total.stale, total.unwatched)
}

fn save_times(tab: BrowserTab, from: Str, to: Str) {
  tab.type("From", from)
  tab.type("To", to)
  tab.click("Save hours")
}

test "a night that's entered at 05:00 counts from then, whoever enters it" with test_tabs {
  play(() => {
    (desk, who) = (desk_with_hero_at(2, "05:00"), each("ann", "cy", "admin"))
    expect stale_and_unwatched(desk) == (8 * 60, 6 * 60)
    tab = signed_in(who).open_tab("/rota")
    tab.click("Add hours")
    if who != "ann" { tab.type("Who", "ann") }
    tab.type("Day", "2027-03-01")
    save_times(tab, "23:00", "05:30")
    expect stale_and_unwatched(desk) == (8 * 60, 6 * 60)
    expect tab.is_visible("Those hours count from 05:00.")
    expect listed(desk.ann)[2..] == ["ann 2 05:00–05:30", "bo 2 06:00–14:00"]
    wait(1h)
    expect stale_and_unwatched(desk) == (9 * 60, 6 * 60 + 30)
  })
}

test "a coming shift whose start is moved into the past counts from now" with test_tabs {
  play(() => {
    desk = desk_with_hero_at(2, "05:00")
    tab = desk.bo.open_tab("/rota")
    tab.click("Change bo, 06:00–14:00 on Tue 2 Mar")
    save_times(tab, "00:00", "14:00")
    expect listed(desk.bo)[2..] == ["bo 2 05:00–14:00"]
    expect tab.is_visible("Those hours count from 05:00.")
    wait(1h)
    expect stale_and_unwatched(desk) == (9 * 60, 6 * 60)
  })
}

test "only the first day of a repeat starts late, and its end can still change" with test_tabs {
  play(() => {
    desk = desk_with_hero_at(1, "15:10")
    tab = desk.bo.open_tab("/rota")
    tab.click("Add hours")
    tab.type("Repeat", "Every day")
    tab.type("Last day", "2027-03-03")
    save_times(tab, "15:00", "17:00")
    expect listed(desk.bo)[2..]
      == ["bo 1 15:10–17:00", "bo 2 06:00–14:00", "bo 2 15:00–17:00", "bo 3 15:00–17:00"]
    expect tab.is_visible("Those hours count from 15:10.")

    wait(50m)
    tab.click("Change bo, 15:10–17:00 on Mon 1 Mar")
    tab.type("To", "18:00")
    tab.click("Save hours")
    expect listed(desk.bo)[2] == "bo 1 15:10–18:00" and not tab.screen().contains("count from")
  })
}

test "overlaps are judged on the hours as they would be saved" with test_tabs {
  play(() => {
    desk = desk_with_hero_at(1, "14:10")
    tab = desk.bo.open_tab("/rota")
    tab.click("Add hours")
    save_times(tab, "14:00", "14:10")
    expect tab.is_visible("14:00–14:10 on Mon 1 Mar is already over.")
    save_times(tab, "06:00", "16:00")
    expect tab.is_visible("Those hours count from 14:10.")
    tab.click("Add hours")
    save_times(tab, "14:00", "15:00")
    expect tab.is_visible("That overlaps 14:10–16:00 on Mon 1 Mar, which is already on the rota.")
    expect listed(desk.bo)
      == ["bo 1 06:00–14:00", "ann 1 14:00–23:00", "bo 1 14:10–16:00", "bo 2 06:00–14:00"]
  })
}

test "a start that's moved is told once it's saved, even if the reply is lost or the row goes"
    with test_tabs {
  play(() => {
    ann = joined("ann")
    _ = ann.send(works(1, "22:00", "06:00"))
    tab = ann.open_tab("/rota")
    tab.click(css(".day:nth-child({each(2, 3)}) button", text: "Change"))
    tab.set_network(each(:ok, :lost_reply(1), :late_reply(1s)))
    save_times(tab, "08:00", "17:00")
    wait(3s)
    expect listed(ann) == ["ann 1 09:00–17:00"] and tab.is_visible("Those hours count from 09:00.")
  })
}

test "a start that hasn't passed is saved with no word of when it counts from" with test_tabs {
  play(() => {
    ann = joined("ann")
    _ = ann.send(works(28, "03:00", "09:00"))
    tab = ann.open_tab("/rota")
    tab.click("Add hours")
    save_times(tab, "09:00", "17:00")
    expect tab.is_visible("Those hours are on the rota.")
      and not tab.screen().contains("count from")

    // The clocks skip 01:30 on this night.
    tab.visit("/rota?from=2027-03-28")
    tab.click("Change ann, 03:00–09:00 on Sun 28 Mar")
    save_times(tab, "01:30", "09:00")
    expect tab.is_visible("02:00–09:00") and not tab.screen().contains("count from")
  })
}

test "hours that count from the first of two 01:30s keep that start as their end changes" {
  play(() => {
    move_clock(243 * 24h + 15h + 30m)  // to 01:30 on Sunday 31 October, before the clocks go back
    (admin, sunday) = (signed_in("admin"), Date { year: 2027, month: 10, day: 31 })
    start = uk_time.earliest(sunday, clock("01:30"))
    late = Plan { ..plan_for(1, "00:00", "06:00"), day: sunday }
    expect admin.send(Server.rota.add(late)) == start
    wait(each(0m, 10m, 90m))
    _ = admin.send(moves(admin.send(Server.rota.week(sunday)).duties[0], "01:30", "07:00"))
    expect admin.send(Server.rota.week(sunday)).duties[0].hours == Span { start, end: start + 390 }
  })
}
