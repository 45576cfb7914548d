// Compares the server with a plain model of a desk, over many nights. The model has no entries or
// spans. It looks at the homepage as each hour goes by, and notes which slots are stale and
// whether anyone is in.
import server/scenarios { kill, move_clock, start, wait }
import ../share/forecast
import ../share/uk_time { Minute }
import ../share/versions { Promotion, Revision, Version, Wording }
import ./board
import ./helpers/desk { Desk, staffed_desk }
import ./helpers/rota_calls { moves, plan_for }
import ./helpers/times { march, march_at }
import ./line_ups
import ./main { play }
import ./review { Tally }
import ./rota { DaysOff, Plan }
import ./slots
import ./wording

// Hours count from the start of Monday 1 March. A run is over before the clocks go forward.
type Hour = Int
type Hours = Int where 0 <= it <= 23
type Place = hero | sport
type Editor = ann | bo

type Deed =
  | replace(Place, lasts: Hours?, cancels: Bool)
  | confirm(Place, lasts: Hours?)
  | take_down(Place, cancels: Bool)
  | line_up(Place, Plans)
  | cancel(Place, which: Hours)
  | set_retired(Place, Bool)
  | work(Editor, starts_in: Hours, length: Hours)
  | work_late(Editor, began_ago: Hours, length: Hours)
  | move_next_shift(Editor, from: Hours?, to: Hours)
  | go_home(Editor)
  | restart
  | run_fast(by: Hours)

data Planned { starts_in: Hours, has_wording: Bool, lasts: Hours? }
type Plans = List<Planned> where it.size <= 12

// An `undoer` tries Undo on every slot, straight after the deed.
data Step { deed: Deed, undoer: Editor?, pause: Hours }
type Steps = List<Step> where it.size <= 20

// `number` is that of the entry which was up, and tells one spell from the next.
data StaleHour { place: Place, hour: Hour, number: Int, was_staffed: Bool }
data ModelShift { editor: Editor, hours: List<Hour> }
data ModelChange { starts: Hour, has_wording: Bool, expires: Hour?, words: Wording = "Next" }

// A change by hand, and the change that would take it back.
data Slip { editor: Editor, back: ModelChange }

// `since` is the hour on the slot's latest entry. If that's still to come, `settled` has the hours
// before it in which the slot will be stale, with the number of the entry that's up in each.
data ModelSlot {
  id: Text,
  words: Wording,
  expires: Hour?,
  since: Hour = 9,
  settled: Map<Hour, Int> = Map(),
  number: Int = 1,
  revision: Int = 1,
  waiting: List<ModelChange> = [],
  has_wording: Bool = true,
  is_retired: Bool = false,
  slip: Slip? = Slip {
    editor: :ann,
    back: ModelChange { starts: 9, has_wording: false, expires: none },
  },
}

data Model {
  now: Hour,
  slots: List<ModelSlot>,
  shifts: List<ModelShift>,
  stale: List<StaleHour> = [],
}

test "the board and the review agree with a model that watches every hour" (steps: Steps)
    with scenarios {
  set_time_limit(5m)
  compare_with_model(steps)
}

type FewSteps = List<Step> where it.size <= 5

// The runs above seldom have a fast clock reach a change, so each of these begins with one that
// does.
test "they still agree after a fast clock has put changes up early" (
  planned: Plans,
  later: FewSteps,
) with scenarios {
  set_time_limit(5m)
  overnight = Planned { starts_in: 20, has_wording: each(true, false), lasts: none }
  start_of_run = [Deed.line_up(:hero, [overnight]), :line_up(:sport, planned), :run_fast(23)]
  compare_with_model(start_of_run.map(deed => Step { deed, undoer: none, pause: 0 }) + later)
}

fn compare_with_model(steps: [Step]) {
  play(() => {
    desk = staffed_desk()
    var model = Model {
      now: 9,
      slots: [
        ModelSlot {
          id: desk.promote("Hero", "Tonight", minute_at(21)),
          words: "Tonight",
          expires: 21,
        },
        ModelSlot {
          id: desk.promote("Sport", "Overnight", minute_at(30)),
          words: "Overnight",
          expires: 30,
        },
      ],
      shifts: [shift(:bo, 6, 8), shift(:ann, 14, 9), shift(:bo, 30, 8)],
    }

    for step in steps {
      model.act(desk, step.deed)
      if step.undoer is some(editor) {
        now = model.now
        for edit slot in model.slots { slot.undo(desk, editor, now) }
      }

      wait(1h * step.pause, jumps: 1)
      for _ in 0..step.pause { model.watch_an_hour() }
      model.check_board(desk)
      model.check_review(desk, model.now / 24)
    }

    for day in 0..model.now / 24 { model.check_review(desk, day) }
  })
}

fn minute_at(hour: Hour) -> Minute { march_at(1, "00:00") + 60 * hour }
fn clock_at(hour: Hour) -> Text { "{hour.floor_mod(24).zero_pad(2)}:00" }

fn shift(editor: Editor, from: Hour, length: Hours) -> ModelShift {
  ModelShift { editor, hours: List.filled_by(length, i => from + i) }
}

// Does the deed on the server, and in the model too unless it should be refused.
fn Model.act(edit self, desk: Desk, deed: Deed) {
  (now, editors) = (@now, [copy desk.ann, copy desk.bo])
  match deed {
    :replace(place, lasts, _) | :confirm(place, lasts) => {
      edit slot = @slots[Int(place)]
      (expires, cancels) = (lasts.map(hours => now + hours), deed is :replace(_, _, true))
      call = if deed is :replace(_, _, _) {
        Server.wording.replace(slot.id, slot.seen(), expires.map(minute_at), "Coming up", cancels)
      } else {
        Server.wording.confirm(slot.id, slot.seen(), expires.map(minute_at))
      }

      is_allowed = not slot.is_retired
        and not (expires is some(expiry) and expiry <= max(now, slot.since))
        and (slot.has_wording or deed is :replace(_, _, _))
      expect desk.bo.post_call(call).status() == status_if(is_allowed)
      if is_allowed {
        words: Wording = if deed is :replace(_, _, _) { "Coming up" } else { slot.words }
        slot.change_by_hand(:bo, ModelChange { starts: now, has_wording: true, expires, words })
        if cancels { slot.waiting.clear() }
      }
    }
    :take_down(place, cancels) => {
      edit slot = @slots[Int(place)]
      expect desk.ann.post_call(Server.wording.take_down(slot.id, slot.seen(), cancels)).status()
        == status_if(slot.has_wording)
      if slot.has_wording {
        slot.change_by_hand(:ann, ModelChange { starts: now, has_wording: false, expires: none })
        if cancels { slot.waiting.clear() }
      }
    }
    :line_up(place, planned) => for plan in planned { @slots[Int(place)].line_up(desk, now, plan) }
    :cancel(place, which) => {
      edit slot = @slots[Int(place)]
      if slot.waiting.is_empty() { return }
      seen = slot.seen()
      cancelled = slot.waiting.remove(which % slot.waiting.size)
      desk.bo.send(Server.line_ups.cancel(slot.id, seen, minute_at(cancelled.starts)))
      slot.revision += 1
      slot.slip = none
    }
    :set_retired(place, is_retired) => {
      edit slot = @slots[Int(place)]
      is_allowed = not is_retired or (not slot.has_wording and slot.waiting.is_empty())
      expect desk.cy.post_call(Server.slots.set_retired(slot.id, is_retired)).status()
        == status_if(is_allowed)
      if is_allowed { slot.is_retired = is_retired }
    }
    :work(editor, offset, length) | :work_late(editor, offset, length) => {
      from = if deed is :work(_, _, _) { now + offset } else { now - offset }
      var added = shift(editor, from, length)
      added.hours.retain(hour => hour >= now)
      is_allowed = not added.hours.is_empty() and not @clashes(added)
      call = Server.rota.add(Plan {
        ..plan_for(1, clock_at(from), clock_at(from + length)),
        day: uk_time.date_of(minute_at(from)),
      })

      expect editors[Int(editor)].post_call(call).status() == status_if(is_allowed)
      if is_allowed { @shifts.push(added) }
    }
    :move_next_shift(editor, typed_from, to) => {
      client = editors[Int(editor)]
      duty = client.send(Server.rota.week(none)).duties
          .first_where(it => it.is_mine and it.may_change)
        else return
      place = @shifts.find_where(
        it => it.editor == editor and it.hours.first().map(minute_at) == duty.hours.start
      ) else panic("the model has that shift")
      was = @shifts.remove(place)
      began = was.hours[0]
      from = began / 24 * 24 + (typed_from else began % 24)
      var moved = shift(editor, from, (to - from).floor_mod(24))
      if began >= now { moved.hours.retain(hour => hour >= now) }
      is_allowed = (began >= now or from == began)
        and moved.hours.any(hour => hour >= now)
        and not @clashes(moved)
      expect client.post_call(moves(duty, clock_at(from), clock_at(to))).status()
        == status_if(is_allowed)
      @shifts.push(if is_allowed { moved } else { was })
    }
    :go_home(editor) => {
      var had_hours = false
      for edit own in @shifts {
        if own.editor != editor or own.hours.first().map(hour => hour / 24) != now / 24 { continue }
        if own.hours.any(hour => hour >= now) { had_hours = true }
        own.hours.retain(hour => hour < now)
      }

      today = DaysOff { editor_id: none, first: march(1 + now / 24), last: march(1 + now / 24) }
      expect editors[Int(editor)].post_call(Server.rota.clear(today)).status()
        == status_if(had_hours)
    }
    :restart => {
      kill()
      start([])
    }
    :run_fast(by) => {
      move_clock(1h * by)
      wait(3s)
      move_clock(-1h * by - 3s)
      for edit slot in @slots { slot.go_up_early(now, now + by) }
    }
  }
}

fn ModelSlot.latest(self) -> ModelChange {
  ModelChange { starts: @since, has_wording: @has_wording, expires: @expires, words: @words }
}

fn ModelChange.version(self) -> Version {
  promotion = Promotion { wording: @words, expires: @expires.map(minute_at) }
  Version { at: minute_at(@starts), promotion: if @has_wording { promotion } else { none } }
}

fn ModelSlot.seen(self) -> Revision {
  waiting = @waiting.sorted_by(it => it.starts).map(it => it.version())
  Revision { changes: @revision, latest: @latest().version(), waiting }
}

fn ModelSlot.line_up(edit self, desk: Desk, now: Hour, plan: Planned) {
  starts = now + plan.starts_in
  expires = if plan.has_wording { plan.lasts.map(hours => starts + hours) } else { none }
  call = if plan.has_wording {
    Server.line_ups.add_wording(@id, @seen(), minute_at(starts), expires.map(minute_at), "Next")
  } else {
    Server.line_ups.add_take_down(@id, @seen(), minute_at(starts))
  }

  is_allowed = not @is_retired
    and starts > max(now, @since)
    and expires != starts
    and @waiting.size < 10
    and @waiting.all(it => it.starts != starts)
  expect desk.ann.post_call(call).status() == status_if(is_allowed)
  if is_allowed {
    @waiting.push(ModelChange { starts, has_wording: plan.has_wording, expires })
    @revision += 1
    @slip = none
  }
}

fn ModelSlot.change(edit self, to: ModelChange) {
  if @has_wording or to.has_wording {
    @number += 1
    @since = max(@since, to.starts)
  }

  @has_wording = to.has_wording
  @words = to.words
  @expires = to.expires
  @revision += 1
  @slip = none
}

fn ModelSlot.change_by_hand(edit self, editor: Editor, to: ModelChange) {
  back = ModelChange { ..@latest(), starts: max(@since, to.starts) }
  @change(to)
  @slip = Slip { editor, back }
}

// The model's time moves by the hour, so a slip's ten minutes are over once it has moved at all.
fn ModelSlot.way_back(self, editor: Editor, now: Hour) -> ModelChange? {
  slip = try @slip
  if slip.editor == editor and slip.back.starts == now { slip.back } else { none }
}

fn ModelSlot.undo(edit self, desk: Desk, editor: Editor, now: Hour) {
  back = @way_back(editor, now)
  is_allowed =
    back is not none and not @is_retired and not (back?.expires is some(expiry) and expiry <= now)
  client = if editor is :ann { desk.ann } else { desk.bo }
  expect client.post_call(Server.wording.undo(@id, @seen())).status() == status_if(is_allowed)
  if is_allowed and back is some(earlier) { @change(earlier) }
}

fn ModelSlot.reach(edit self, hour: Hour) {
  place = @waiting.find_where(it => it.starts == hour) else return
  due = @waiting.remove(place)
  @change(due)
}

// The changes stay up and keep their times, so the hours before them are as stale as they'd have
// been.
fn ModelSlot.go_up_early(edit self, now: Hour, until: Hour) {
  for hour in now..until {
    if @stale_entry(hour) is some(number) { @settled[hour] = number }
    @reach(hour + 1)
  }

  since = @since
  @settled.retain((hour, _) => hour < since)
}

// The number of the entry that's up in this hour, if that's untrue.
fn ModelSlot.stale_entry(self, hour: Hour) -> Int? {
  if hour < @since { return @settled.get(hour) }
  if @expires is some(expiry) and expiry <= hour { @number } else { none }
}

fn ModelSlot.is_stale(self, hour: Hour) -> Bool { @stale_entry(hour) is not none }

fn Model.clashes(self, added: ModelShift) -> Bool {
  @shifts.any(it => it.editor == added.editor and it.hours.any(hour => added.hours.has(hour)))
}

fn status_if(is_allowed: Bool) -> Int {
  if is_allowed { 200 } else { 400 }
}

fn Model.watch_an_hour(edit self) {
  for place in Place.all {
    if @stale_hour(place, @now) is some(stale) { @stale.push(stale) }
  }

  @now += 1
  for edit slot in @slots { slot.reach(@now) }
}

fn Model.stale_hour(self, place: Place, hour: Hour) -> StaleHour? {
  number = try @slots[Int(place)].stale_entry(hour)
  StaleHour { place, hour, number, was_staffed: @is_staffed(hour) }
}

fn Model.is_staffed(self, hour: Hour) -> Bool { @shifts.any(it => it.hours.has(hour)) }

fn Model.check_board(self, desk: Desk) {
  var empties = @now
  while @is_staffed(empties) { empties += 1 }
  back = @shifts.flat_map(it => copy it.hours).filter(hour => hour > empties).min()

  shown = desk.ann.send(Server.board.tonight())
  expect shown.night.starts == minute_at(empties) and shown.night.ends == back.map(minute_at)
  listed = @slots.filter(slot => not slot.is_retired or slot.settled.any((hour, _) => hour >= @now))
  expect shown.slots.map(slot => copy slot.id) == listed.map(slot => copy slot.id)
  for i, slot in listed {
    (watched, stale) = (shown.slots[i], @stale_hours(slot, back else (@now + horizon)))
    is_endless = back is none and stale.has(@now + horizon - 1)
    expect watched.is_flagged == not stale.is_empty()
    expect watched.stale_minutes == (if is_endless { none } else { some(60 * stale.size) })
    expect forecast.expiry(watched.spells)
      == @stale_hours(slot, @now + horizon).first().map(minute_at)
    expect watched.waiting.map(it => it.starts)
      == slot.waiting.map(it => minute_at(it.starts)).sorted()
    expect (watched.latest.number, watched.latest.promotion is not none)
      == (slot.number, slot.has_wording)
    expect watched.offers_undo == (slot.way_back(:ann, @now) is not none)
  }
}

// Every change and expiry that a deed can give comes within this many hours.
const horizon = 50

// The hours that the slot has been stale for without a break, and then those before `until` in
// which it will be, if it's left alone.
fn Model.stale_hours(self, slot: ModelSlot, until: Hour) -> List<Hour> {
  var hours = @stale
    .filter(it => @slots[Int(it.place)].id == slot.id and it.number == slot.stale_entry(@now))
    .map(it => it.hour)
  var left_alone = copy slot
  for hour in @now..until {
    if left_alone.is_stale(hour) { hours.push(hour) }
    left_alone.reach(hour + 1)
  }

  hours
}

fn Model.check_review(self, desk: Desk, last_day: Int) {
  days = List.filled_by(7, i => last_day - 6 + i)

  // The review already counts the hours before an entry that went up early.
  var counted = copy @stale
  for place in Place.all {
    for hour in @now..@slots[Int(place)].since {
      if @stale_hour(place, hour) is some(stale) { counted.push(stale) }
    }
  }

  in_week = counted.filter(it => days.has(it.hour / 24))
  var expected = List<(Text, Tally)>()
  for place in Place.all {
    (slot, own) = (@slots[Int(place)], in_week.filter(it => it.place == place))
    if not (slot.is_retired and own.is_empty()) { expected.push((slot.id, @tally(own, days))) }
  }

  shown = desk.cy.send(Server.review.stale_hours(1, march(1 + last_day)))
  expect shown.slots.map(slot => (copy slot.id, copy slot.tally)) == expected
  expect shown.total == @tally(in_week, days)
}

fn Model.tally(self, hours: [StaleHour], days: [Int]) -> Tally {
  spells = hours.map(it => (Int(it.place), it.number))
  Tally {
    stale: 60 * hours.size,
    unwatched: 60 * hours.count(it => not it.was_staffed),
    spells: Set.of(spells).size,
    longest: 60 * (spells.map(spell => spells.count(other => other == spell)).max() else 0),
    by_day: days.map(day => 60 * hours.count(it => it.hour / 24 == day)),
  }
}
