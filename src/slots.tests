import test_tabs { css }
import server/scenarios { wait }
import ./account { signed_in }
import ./board
import ./helpers/desk { staffed_desk }
import ./helpers/times { march_at }
import ./main { play }
import ./wording

with scenarios

test "slots are listed as they were added, and no two have the same name" with test_tabs {
  play(() => {
    tab = signed_in("admin").open_tab("/slots")
    for name in ["Hero", "Banner", " hero "] {
      tab.type("New slot", name)
      tab.click("Add slot")
    }

    expect tab.texts(css(".slot-name")) == ["Hero", "Banner"]
    expect tab.is_visible("There's already a slot called Hero.")
  })
}

test "a slot can't take another's name, even a retired one's, but can respell its own" {
  play(() => {
    admin = signed_in("admin")
    (hero, sport) = (admin.send(Server.slots.add("Hero")), admin.send(Server.slots.add("Sport")))
    admin.send(Server.slots.set_retired(hero, each(false, true)))
    refusal = "There's already a slot called Hero."
    expect admin.send(Server.slots.add("hero")) fails e and e.message == refusal
    expect admin.send(Server.slots.rename(sport, Edit.of("Sport", "hero"))) fails e
      and e.message == refusal
    expect admin.send(Server.slots.rename(sport, Edit.of("Sport", "SPORT"))) == "SPORT"
  })
}

test "no two slots' names look the same on the board" {
  play(() => {
    admin = signed_in("admin")
    (_, sport) = (admin.send(Server.slots.add("Top story")), admin.send(Server.slots.add("Sport")))
    refusal = "There's already a slot called Top story."
    for name in ["Top  story", "Top\u{a0}story", "Top sto\u{ad}ry"] {
      expect admin.send(Server.slots.add(name)) fails e and e.message == refusal
      expect admin.send(Server.slots.rename(sport, Edit.of("Sport", name))) fails e
        and e.message == refusal
    }
  })
}

test "a chief renames, reorders, retires and brings back the board's slots" with test_tabs {
  play(() => {
    desk = staffed_desk()
    for name in ["Hero", "Sport", "Radio"] { _ = desk.cy.send(Server.slots.add(name)) }
    tab = desk.cy.open_tab("/slots")
    tab.click("Rename Sport")
    tab.type("Name", "Football")
    tab.click("Save")
    tab.click("Move Hero")
    tab.press("down")
    tab.press("enter")
    tab.click("Retire Radio")
    expect desk.ann.send(Server.board.tonight()).slots.map(it => it.name) == ["Football", "Hero"]
    tab.click("Bring back Radio")
    tab.click("Board")
    expect tab.texts(css(".slot-name")) == ["Football", "Hero", "Radio"]
  })
}

test "a dialog that goes with its retired slot doesn't come back with it" with test_tabs {
  play(() => {
    desk = staffed_desk()
    sport = desk.cy.send(Server.slots.add("Sport"))
    tab = desk.ann.open_tab("/")
    tab.click("Add wording to Sport")
    desk.cy.send(Server.slots.set_retired(sport, true))
    wait(3s)
    expect tab.count(css("dialog")) == 0

    desk.cy.send(Server.slots.set_retired(sport, false))
    wait(3s)
    expect tab.texts(css(".slot-name")) == ["Sport"] and tab.count(css("dialog")) == 0
    tab.click("Add wording to Sport")
    expect tab.texts(css("dialog h2")) == ["Sport"] and tab.is_visible("Record wording")
  })
}

type Spot = hero | sport

// Ann opens or cancels a dialog, Cy retires a slot or brings it back, or Bo fills or empties one.
type Happening = open(Spot) | cancel | retire_or_restore(Spot) | fill_or_empty(Spot)
type Happenings = List<Happening> where it.size <= 12

test "a dialog shows from when it's opened until it's cancelled or its slot goes" (
  happenings: Happenings,
) with test_tabs {
  set_time_limit(2m)
  play(() => {
    desk = staffed_desk()
    ids = Spot.all.map(spot => desk.cy.send(Server.slots.add(spot.name)))
    tab = desk.ann.open_tab("/")
    var opened: Spot? = none, retired = [false, false], entries = [0, 0]
    for happening in [Happening.open(:sport)] + happenings {
      match happening {
        :open(spot) => if opened is none and not retired[Int(spot)] {
          verb = if entries[Int(spot)] % 2 == 0 { "Add wording to" } else { "Confirm" }
          tab.click("{verb} {spot.name}")
          opened = spot
        }
        :cancel => if opened.take() is not none { tab.click("Cancel") }
        :retire_or_restore(spot) => if entries[Int(spot)] % 2 == 0 {
          retired[Int(spot)] = not retired[Int(spot)]
          desk.cy.send(Server.slots.set_retired(ids[Int(spot)], retired[Int(spot)]))
          if opened == spot { opened = none }
        }
        :fill_or_empty(spot) => if not retired[Int(spot)] {
          (id, seen) = (ids[Int(spot)], desk.seen(ids[Int(spot)]))
          desk.bo.send(
            if entries[Int(spot)] % 2 == 0 {
              Server.wording.replace(id, seen, march_at(1, "21:00"), "Tonight")
            } else {
              Server.wording.take_down(id, seen)
            }
          )
          entries[Int(spot)] += 1
        }
      }

      wait(3s)
      expect tab.texts(css("dialog h2")).join(", ") == (opened?.name else "")
    }
  })
}

test "a retired slot never has wording" {
  play(() => {
    desk = staffed_desk()
    hero = desk.promote("Hero", "Watch now", none)
    expect desk.cy.send(Server.slots.set_retired(hero, true)) fails e
      and e.message.contains("Take that down first")
    desk.bo.send(Server.wording.take_down(hero, desk.seen(hero)))
    seen = desk.seen(hero)
    desk.cy.send(Server.slots.set_retired(hero, true))
    expect desk.bo.send(Server.wording.replace(hero, seen, none, "Back")) fails e
      and e.message.contains("has been retired")
  })
}

test "an editor can't arrange the slots" with test_tabs {
  play(() => {
    desk = staffed_desk()
    hero = desk.cy.send(Server.slots.add("Hero"))
    expect not desk.ann.open_tab("/").is_visible("Slots")
    expect desk.ann.open_tab("/slots").is_visible("That's only for a chief.")
    expect desk.ann.post_call(Server.slots.add("Mine")).status() == 403
    expect desk.ann.post_call(Server.slots.rename(hero, Edit.of("Hero", "Mine"))).status() == 403
    expect desk.ann.post_call(Server.slots.move(hero, none)).status() == 403
    expect desk.ann.post_call(Server.slots.set_retired(hero, true)).status() == 403
  })
}
