// Compares the server with a plain model of a desk, over many nights. The model has no entries or
// spans. It looks at the homepage as each hour goes by, and notes which slots are stale and
// whether anyone is in.
import server/scenarios { kill, start, wait }
import ../share/uk_time { Minute }
import ./board { Desk, staffed_desk }
import ./main { play }
import ./review { Tally }
import ./rota { DaysOff, Plan, march, march_at, moves, plan_for }
import ./slots
import ./wording

// Hours count from the start of Monday 1 March. A run is over before the clocks go forward.
type Hour = Int
type Hours = Int where 0 <= it <= 23
type Place = hero | sport
type Editor = ann | bo

type Deed =
  | replace(Place, lasts: Hours?)
  | confirm(Place, lasts: Hours?)
  | take_down(Place)
  | set_retired(Place, Bool)
  | work(Editor, starts_in: Hours, length: Hours)
  | work_late(Editor, began_ago: Hours, length: Hours)
  | move_next_shift(Editor, from: Hours?, to: Hours)
  | go_home(Editor)
  | restart

data Step { deed: Deed, pause: Hours }
type Steps = List<Step> where it.size <= 20

// `number` is that of the entry which was up, and tells one spell from the next.
data StaleHour { place: Place, hour: Hour, number: Int, was_staffed: Bool }
data ModelShift { editor: Editor, hours: List<Hour> }

data ModelSlot {
  id: Text,
  expires: Hour?,
  number: Int = 1,
  has_wording: Bool = true,
  is_retired: Bool = false,
}

data Model {
  now: Hour,
  slots: List<ModelSlot>,
  shifts: List<ModelShift>,
  stale: List<StaleHour> = [],
}

test "the board and the review agree with a model that watches every hour" (steps: Steps)
    with scenarios {
  set_time_limit(5m)
  play(() => {
    desk = staffed_desk()
    var model = Model {
      now: 9,
      slots: [
        ModelSlot { id: desk.promote("Hero", "Tonight", minute_at(21)), expires: 21 },
        ModelSlot { id: desk.promote("Sport", "Overnight", minute_at(30)), expires: 30 },
      ],
      shifts: [shift(:bo, 6, 8), shift(:ann, 14, 9), shift(:bo, 30, 8)],
    }

    for step in steps {
      model.act(desk, step.deed)
      wait(1h * step.pause, jumps: 1)
      for _ in 0..step.pause { model.watch_an_hour() }
      model.check_board(desk)
      model.check_review(desk, model.now / 24)
    }

    for day in 0..model.now / 24 { model.check_review(desk, day) }
  })
}

fn minute_at(hour: Hour) -> Minute { march_at(1, "00:00") + 60 * hour }
fn clock_at(hour: Hour) -> Text { "{hour.floor_mod(24).zero_pad(2)}:00" }

fn shift(editor: Editor, from: Hour, length: Hours) -> ModelShift {
  ModelShift { editor, hours: List.filled_by(length, i => from + i) }
}

// Does the deed on the server, and in the model too unless it should be refused.
fn Model.act(edit self, desk: Desk, deed: Deed) {
  (now, editors) = (@now, [copy desk.ann, copy desk.bo])
  match deed {
    :replace(place, lasts) | :confirm(place, lasts) => {
      edit slot = @slots[Int(place)]
      expires = lasts.map(hours => now + hours)
      call = if deed is :replace(_, _) {
        Server.wording.replace(slot.id, slot.number, expires.map(minute_at), "Coming up")
      } else {
        Server.wording.confirm(slot.id, slot.number, expires.map(minute_at))
      }

      is_allowed =
        not slot.is_retired and lasts != 0 and (slot.has_wording or deed is :replace(_, _))
      expect desk.bo.post_call(call).status() == status_if(is_allowed)
      if is_allowed {
        slot = ModelSlot { id: copy slot.id, expires, number: slot.number + 1 }
      }
    }
    :take_down(place) => {
      edit slot = @slots[Int(place)]
      expect desk.ann.post_call(Server.wording.take_down(slot.id, slot.number)).status()
        == status_if(slot.has_wording)
      if slot.has_wording {
        slot = ModelSlot {
          id: copy slot.id,
          expires: none,
          number: slot.number + 1,
          has_wording: false,
        }
      }
    }
    :set_retired(place, is_retired) => {
      edit slot = @slots[Int(place)]
      is_allowed = not (is_retired and slot.has_wording)
      expect desk.cy.post_call(Server.slots.set_retired(slot.id, is_retired)).status()
        == status_if(is_allowed)
      if is_allowed { slot.is_retired = is_retired }
    }
    :work(editor, offset, length) | :work_late(editor, offset, length) => {
      from = if deed is :work(_, _, _) { now + offset } else { now - offset }
      var added = shift(editor, from, length)
      added.hours.retain(hour => hour >= now)
      is_allowed = not added.hours.is_empty() and not @clashes(added)
      call = Server.rota.add(Plan {
        ..plan_for(1, clock_at(from), clock_at(from + length)),
        day: uk_time.date_of(minute_at(from)),
      })

      expect editors[Int(editor)].post_call(call).status() == status_if(is_allowed)
      if is_allowed { @shifts.push(added) }
    }
    :move_next_shift(editor, typed_from, to) => {
      client = editors[Int(editor)]
      duty = client.send(Server.rota.week(none)).duties
          .first_where(it => it.is_mine and it.may_change)
        else return
      place = @shifts.find_where(
        it => it.editor == editor and it.hours.first().map(minute_at) == duty.hours.start
      ) else panic("the model has that shift")
      was = @shifts.remove(place)
      began = was.hours[0]
      from = began / 24 * 24 + (typed_from else began % 24)
      var moved = shift(editor, from, (to - from).floor_mod(24))
      if began >= now { moved.hours.retain(hour => hour >= now) }
      is_allowed = (began >= now or from == began)
        and moved.hours.any(hour => hour >= now)
        and not @clashes(moved)
      expect client.post_call(moves(duty, clock_at(from), clock_at(to))).status()
        == status_if(is_allowed)
      @shifts.push(if is_allowed { moved } else { was })
    }
    :go_home(editor) => {
      var had_hours = false
      for edit own in @shifts {
        if own.editor != editor or own.hours.first().map(hour => hour / 24) != now / 24 { continue }
        if own.hours.any(hour => hour >= now) { had_hours = true }
        own.hours.retain(hour => hour < now)
      }

      today = DaysOff { editor_id: none, first: march(1 + now / 24), last: march(1 + now / 24) }
      expect editors[Int(editor)].post_call(Server.rota.clear(today)).status()
        == status_if(had_hours)
    }
    :restart => {
      kill()
      start([])
    }
  }
}

fn Model.clashes(self, added: ModelShift) -> Bool {
  @shifts.any(it => it.editor == added.editor and it.hours.any(hour => added.hours.has(hour)))
}

fn status_if(is_allowed: Bool) -> Int {
  if is_allowed { 200 } else { 400 }
}

fn Model.watch_an_hour(edit self) {
  for place in Place.all {
    slot = @slots[Int(place)]
    if slot.expires is some(expiry) and expiry <= @now {
      @stale.push(StaleHour {
        place,
        hour: @now,
        number: slot.number,
        was_staffed: @is_staffed(@now),
      })
    }
  }

  @now += 1
}

fn Model.is_staffed(self, hour: Hour) -> Bool { @shifts.any(it => it.hours.has(hour)) }

fn Model.check_board(self, desk: Desk) {
  var empties = @now
  while @is_staffed(empties) { empties += 1 }
  back = @shifts.flat_map(it => copy it.hours).filter(hour => hour > empties).min()

  shown = desk.ann.send(Server.board.tonight())
  expect shown.night.starts == minute_at(empties) and shown.night.ends == back.map(minute_at)
  in_use = @slots.filter(slot => not slot.is_retired)
  expect shown.slots.map(slot => copy slot.id) == in_use.map(slot => copy slot.id)
  for i, slot in in_use {
    expected: (Bool, Int?) = match (slot.expires, back) {
      (none, _) => (false, some(0))
      (some(_), none) => (true, none)
      (some(expiry), some(hour)) => (expiry < hour, some(60 * max(0, hour - expiry)))
    }

    expect (shown.slots[i].is_flagged, shown.slots[i].stale_minutes) == expected
  }
}

fn Model.check_review(self, desk: Desk, last_day: Int) {
  days = List.filled_by(7, i => last_day - 6 + i)
  in_week = @stale.filter(it => days.has(it.hour / 24))
  var expected = List<(Text, Tally)>()
  for place in Place.all {
    (slot, own) = (@slots[Int(place)], in_week.filter(it => it.place == place))
    if not (slot.is_retired and own.is_empty()) { expected.push((slot.id, @tally(own, days))) }
  }

  shown = desk.cy.send(Server.review.stale_hours(1, march(1 + last_day)))
  expect shown.slots.map(slot => (copy slot.id, copy slot.tally)) == expected
  expect shown.total == @tally(in_week, days)
}

fn Model.tally(self, hours: [StaleHour], days: [Int]) -> Tally {
  spells = hours.map(it => (Int(it.place), it.number))
  Tally {
    stale: 60 * hours.size,
    unwatched: 60 * hours.count(it => not it.was_staffed),
    spells: Set.of(spells).size,
    longest: 60 * (spells.map(spell => spells.count(other => other == spell)).max() else 0),
    by_day: days.map(day => 60 * hours.count(it => it.hour / 24 == day)),
  }
}
