// These tests break each rule in `State.rules` on purpose. The mutations never do, so nothing else
// would notice if a rule were weakened or removed.
import unicode

const first_entry = Entry { number: 0, action: :opened, promotion: none, at: 0, editor_id: "cy" }

fn entry_by_ann(number: Int, at: Minute, wording: Str, expires: Minute) -> Entry {
  Entry {
    number,
    action: :replaced,
    promotion: Promotion { wording, expires },
    at,
    editor_id: "ann",
  }
}

// The hero has been stale since minute 60, and Ann has two shifts.
fn sample_state() -> State {
  var sample = State {}
  sample.names.insert("cy", "Cy")
  sample.history.insert(("hero", 0), PastEntry { entry: first_entry, ended: 10 })
  sample.slots.insert("hero", Slot {
    name: "Hero",
    position: 0,
    latest: entry_by_ann(1, 10, "Tonight", 60),
  })

  sample.shifts.insert("begun", anns_shift(50, 150))
  sample.shifts.insert("coming", anns_shift(200, 300))
  sample
}

fn anns_shift(start: Minute, end: Minute) -> Shift {
  Shift { editor_id: "ann", hours: Span { start, end } }
}

fn seen_at(saved: State, minute: Minute) -> Revision {
  saved.slots.get("hero")?.as_of(minute).revision() else panic("it's in the sample")
}

// Records an entry without any of the mutations' checks.
fn force_entry(edit current: State, latest: Entry) {
  hero = current.existing_slot("hero") catch _ { panic("it's in the sample") }
  current.history.put(("hero", 1), PastEntry { entry: hero.latest, ended: latest.at })
  current.slots.put("hero", Slot { ..hero, latest })
}

fn may_record(user_id: Str, latest: Entry) -> Bool {
  is_allowed(user_id, current => force_entry(edit current, latest))
}

// Returns whether the rules let `user_id` make this edit to the sample, in minute 100.
fn is_allowed(user_id: Str, role: Int = 0, make_edit: fn(edit State)) -> Bool {
  is_allowed_in(sample_state(), user_id, role, make_edit)
}

fn is_allowed_in(before: State, user_id: Str, role: Int = 0, make_edit: fn(edit State)) -> Bool {
  var after = copy before, tx = saved_state.fake_tx(user_id, Moment.epoch() + 100m, role)
  make_edit(edit after)
  saved_state.run_rules(before, after, edit tx)
  tx.broken_rule is none  // It's an Error, whose text() is the rule's message, or else its name.
}

test "only a chief can set someone else's name" {
  expect is_allowed("ann", current => current.names.put("ann", "Ann"))
  expect not is_allowed("bo", current => current.names.put("ann", "Ann"))
  expect is_allowed("bo", Role.chief.rank(), current => current.names.put("ann", "Ann"))
}

test "nobody is given a colleague's name, even by an admin" {
  expect is_allowed("cy", current => current.names.put("cy", "CY"))
  expect not is_allowed("ann", current => current.names.put("ann", "CY"))
  expect not is_allowed("bo", Role.admin.rank(), current => current.names.put("ann", "Cy"))
}

// Each of these changes a name's spelling, and not how it looks.
type Disguise = hide(kind: Unseen, range: u8, which: u16, at: u8) | swap(which: u8, at: u8)

table Unseen | property: Str {
  ignorable  | "Default_Ignorable_Code_Point"
  space      | "White_Space"
  control    | "Control"
}

// The Latin, Cyrillic and Greek ways to write some letters.
const spellings: [Str] = [
  "A\u{410}\u{391}",
  "B\u{412}\u{392}",
  "E\u{415}\u{395}",
  "H\u{41d}\u{397}",
  "M\u{41c}\u{39c}",
  "N\u{39d}",
  "O0\u{41e}\u{39f}",
  "Il1|\u{406}\u{399}\u{4c0}",
  "a\u{430}\u{251}",
  "c\u{441}",
  "d\u{501}",
  "e\u{435}",
  "i\u{456}",
  "o\u{43e}\u{3bf}",
  "p\u{440}\u{3c1}",
  "s\u{455}",
  "y\u{443}",
  "\u{eb}\u{451}",
  "'\u{2019}\u{2bc}",
  "-\u{2010}\u{2013}",
]

fn disguised(name: Str, disguises: [Disguise]) -> Text {
  var letters = name.chars.list()
  for disguise in disguises {
    match disguise {
      :hide(kind, range, which, at) => {
        ranges = unicode.property_ranges(kind.property) else panic("Unicode has that property")
        index = Int(range) % (ranges.size / 2) * 2
        code = ranges[index] + Int(which) % (ranges[index + 1] - ranges[index] + 1)
        letters.insert(Int(at) % (letters.size + 1), Char(code))
      }
      :swap(which, at) => {
        place = Int(at) % letters.size
        twins = spellings.map(it => it.chars.list()).first_where(it => it.has(letters[place]))
          else continue
        letters[place] = twins[Int(which) % twins.size]
      }
    }
  }

  letters.map(letter => "{letter}").join("")
}

test "no disguise gets anyone a colleague's name" (disguises: List<Disguise>, is_reversed: Bool) {
  name = each("Ed 10", "Zo\u{eb} O'Brien-Hayes", "Ian McAlpine", "Nia")
  var sample = sample_state()
  sample.set_name("cy", name)

  backwards = name.chars.list().reversed().map(letter => "{letter}").join("")
  spelled: Text = if is_reversed { "\u{202e}{backwards}\u{202c}" } else { name }
  expect sample.set_name("ann", UserName.of(disguised(spelled, disguises)) else return) fails _
}

test "people whose names look different can all work on the desk" {
  var sample = sample_state()
  for name in [
    "Ian", "Lan", "Al", "Ai", "Zoe", "Zoë", "Ed 1", "Ed 2", "Вера", "Vera", "Νίκος", "مریم", "李明",
  ] {
    expect sample.set_name(name, name) succeeds
  }
}

test "two people who already shared a name can go on working, and either can give it up" {
  var before = sample_state()
  before.names.put("ann", "Cy")
  var after = copy before, tx = saved_state.fake_tx("ann", Moment.epoch() + 100m)
  after.take_down(tx, "hero", seen_at(before, 100))
  if each(false, true) { after.set_name("ann", "Ann") }
  saved_state.run_rules(before, after, edit tx)
  expect tx.broken_rule is none
}

test "only a chief arranges the slots" {
  sport = Slot { name: "Sport", position: 1, latest: Entry { ..first_entry, at: 100 } }
  expect not is_allowed("cy", current => current.slots.put("sport", sport))
  expect is_allowed("cy", Role.chief.rank(), current => current.slots.put("sport", sport))
  expect not is_allowed("ann", current => {
    _ = current.slots.update("hero", hero => { hero.name = "Mine" })
  })
}

test "no slot is given a name like another's, but two that were can still be used" {
  twin = Slot { name: "He ro", position: 1, latest: Entry { ..first_entry, at: 100 } }
  expect not is_allowed("cy", Role.chief.rank(), current => current.slots.put("twin", twin))

  var before = sample_state()
  before.slots.put("twin", twin)
  var after = copy before, tx = saved_state.fake_tx("ann", Moment.epoch() + 100m)
  after.take_down(tx, "hero", seen_at(before, 100))
  saved_state.run_rules(before, after, edit tx)
  expect tx.broken_rule is none
}

test "no new name or wording is invisible" {
  expect not is_allowed("ann", current => current.names.put("ann", "\u{ad}"))
  expect not may_record("ann", entry_by_ann(2, 100, "\u{ad}", 900))
  expect not is_allowed("cy", Role.chief.rank(), current => {
    _ = current.slots.update("hero", hero => { hero.name = "\u{ad}" })
  })
}

test "no entry is ever changed or lost, even by an admin" {
  admin = Role.admin.rank()
  expect not is_allowed("ann", admin, current => current.history.remove(("hero", 0)))
  expect not is_allowed("ann", admin, current => current.slots.remove("hero"))
  expect not is_allowed("ann", admin, current => {
    force_entry(edit current, entry_by_ann(2, 100, "Catch up", 900))
    current.history.remove(("hero", 1))
  })

  expect not is_allowed("ann", admin, current => {
    force_entry(edit current, entry_by_ann(2, 100, "Catch up", 900))
    _ = current.history.update(("hero", 1), past => { past.ended = 60 })
  })
}

test "an entry's number is never used again" {
  expect not may_record("ann", entry_by_ann(each(0, 1), 100, "Catch up", 900))
}

test "no entry is backdated, or under a colleague's id" {
  expect may_record("ann", entry_by_ann(2, 100, "Catch up", 900))
  expect not may_record("bo", entry_by_ann(2, 100, "Catch up", 900))
  expect not may_record("ann", entry_by_ann(2, each(99, 101), "Catch up", 900))

  made_up = PastEntry { entry: entry_by_ann(7, 2, "Never said", 3), ended: 9 }
  expect not is_allowed("ann", current => current.history.put(("hero", 7), made_up))
}

test "a past entry has to end just as the next one begins" {
  expect not may_record("ann", entry_by_ann(3, 100, "Catch up", 900))

  var sample = sample_state()
  if each(false, true) {
    force_entry(edit sample, entry_by_ann(2, 100, "Catch up", 900))
  }

  opening = PastEntry { entry: first_entry, ended: 10 }
  expect sample.is_followed("hero", 0, opening)
  expect not sample.is_followed("hero", 0, PastEntry { ..opening, ended: each(9, 11) })
  expect not sample.is_followed("hero", 2, opening) and not sample.is_followed("gone", 0, opening)
}

test "nobody records wording that has already expired" {
  expect may_record("ann", entry_by_ann(2, 100, "Catch up", 101))
  expect not may_record("ann", entry_by_ann(2, 100, "Catch up", 100))
}

test "confirming never changes the words" {
  expect may_record("ann", Entry { ..entry_by_ann(2, 100, "Tonight", 900), action: :confirmed })
  expect not may_record("ann", Entry { ..entry_by_ann(2, 100, "Today", 900), action: :confirmed })
}

test "only a chief changes a colleague's hours" {
  expect is_allowed("ann", current => current.shifts.remove("coming"))
  expect is_allowed("cy", Role.chief.rank(), current => current.shifts.remove("coming"))
  expect not is_allowed("bo", current => current.shifts.remove("coming"))
  expect not is_allowed("bo", current => current.shifts.put("new", anns_shift(400, 500)))
}

test "hours that have been worked stay on the rota" {
  expect is_allowed("ann", current => current.shifts.put("begun", anns_shift(50, 100)))
  expect not is_allowed("ann", current => current.shifts.put("begun", anns_shift(50, 99)))
  expect not is_allowed("ann", current => current.shifts.put("begun", anns_shift(51, 150)))
  expect not is_allowed("ann", current => current.shifts.remove("begun"))
}

test "hours that have gone by can't be added to the rota, even by an admin" {
  (admin, id) = (Role.admin.rank(), each("new", "coming"))
  bos_shift = Shift { editor_id: "bo", hours: Span { start: 100, end: 300 } }
  expect is_allowed("cy", admin, current => current.shifts.put(id, bos_shift))
  backdated = Shift { ..bos_shift, hours: Span { start: 99, end: 300 } }
  expect not is_allowed("cy", admin, current => current.shifts.put(id, backdated))
}

test "no shift is longer than a day" {
  expect is_allowed("ann", current => current.shifts.put("new", anns_shift(400, 1900)))
  expect not is_allowed("ann", current => current.shifts.put("new", anns_shift(400, 1901)))
}

test "nobody has two shifts at once" {
  expect is_allowed("ann", current => current.shifts.put("new", anns_shift(150, 200)))
  expect not is_allowed("ann", current => current.shifts.put("new", anns_shift(149, 200)))
  expect not is_allowed("ann", current => current.shifts.put("new", anns_shift(150, 201)))
}

// ## Lined-up changes

// Bo lined this up in minute 20.
fn change_by_bo(starts: Minute, wording: Str?) -> Change {
  promotion = wording.map(words => Promotion { wording: words, expires: starts + 5 })
  Change { starts, promotion, editor_id: "bo", lined_up_at: 20 }
}

// The second take-down will find the slot empty, and the last change is after minute 100.
fn busy_hero() -> Slot {
  Slot {
    name: "Hero",
    position: 0,
    latest: entry_by_ann(1, 10, "Tonight", 60),
    lined_up: [
      change_by_bo(70, none),
      change_by_bo(80, none),
      change_by_bo(90, "Catch up"),
      change_by_bo(200, "Breakfast"),
    ],
  }
}

test "a change is the slot's entry from its own minute, in its editor's name" {
  expect busy_hero().as_of(69) == busy_hero()
  hero = busy_hero().as_of(each(90, 199))
  expect hero.lined_up == [change_by_bo(200, "Breakfast")]
  expect hero.latest
    == Entry { ..entry_by_ann(3, 90, "Catch up", 95), editor_id: "bo", lined_up_at: 20 }
}

test "a take-down that finds the slot empty makes no entry, but counts as a change" {
  recent = busy_hero().recent_entries(100)
  expect recent.map(past => (past.entry.number, past.entry.action, past.entry.at, past.ended))
    == [(1, :replaced, 10, 70), (2, :taken_down, 70, 90), (3, :replaced, 90, 100)]
  expect [69, 70, 80, 90].map(now => busy_hero().as_of(now).changes()) == [1, 2, 3, 4]
}

test "a slot ends up the same however often it's looked at on the way" (first: u8, later: u8) {
  expect busy_hero().as_of(first).as_of(Int(first) + later) == busy_hero().as_of(Int(first) + later)
}

fn busy_state() -> State {
  var sample = sample_state()
  sample.slots.put("hero", busy_hero())
  sample
}

fn put_up_changes(edit current: State, until: Minute) -> Slot {
  current.catch_up("hero", until) catch _ { panic("it's in the sample") }
}

test "anyone can save changes going up, but only all those that are due, with their entries" {
  expect is_allowed_in(busy_state(), "", current => { _ = put_up_changes(edit current, 100) })
  until = each(70, 200)
  expect not is_allowed_in(busy_state(), "bo", current => {
    _ = put_up_changes(edit current, until)
  })

  expect not is_allowed_in(busy_state(), "bo", current => {
    current.slots.put("hero", busy_hero().as_of(100))
  })
}

test "a change that has gone up can't be cancelled, even before that's saved" {
  hero = busy_hero()
  expect not is_allowed_in(busy_state(), "bo", current => {
    current.slots.put("hero", hero.with_line_up(hero.lined_up[3..]))
  })

  var after = busy_state()
  tx = saved_state.fake_tx("bo", Moment.epoch() + 90m)
  expect after.cancel(tx, "hero", seen_at(after, each(69, 80, 90)), 90) fails _
}

test "an entry by hand follows the changes that are due, even before they're saved" {
  tx = saved_state.fake_tx("ann", Moment.epoch() + 100m)
  expect is_allowed_in(busy_state(), "ann", current => {
    expect current.confirm(tx, "hero", seen_at(current, 100), 300) succeeds
    expect current.slots.get("hero")?.latest.promotion?.wording == "Catch up"
    expect current.history.all().values().map(past => past.ended) == [10, 70, 90, 100]
  })

  var after = busy_state()
  expect after.confirm(tx, "hero", seen_at(after, each(69, 80)), 300) fails _
}

fn may_line_up(user_id: Str, change: Change) -> Bool {
  is_allowed(user_id, current => {
    _ = current.slots.update("hero", hero => { hero = hero.with_line_up([change]) })
  })
}

test "a change is lined up for later, visibly, by its own editor" {
  fair = Change { ..change_by_bo(101, "Catch up"), lined_up_at: 100 }
  expect may_line_up("bo", fair) and not may_line_up("ann", fair)
  expect not may_line_up("bo", Change { ..fair, starts: 100 })
  expect not may_line_up("bo", Change { ..fair, lined_up_at: 99 })
  expect not may_line_up("bo", Change { ..change_by_bo(101, "\u{ad}"), lined_up_at: 100 })
  expect not may_record("ann", Entry { ..entry_by_ann(2, 100, "Catch up", 900), lined_up_at: 20 })
}

test "each change to a slot gives it a new revision" {
  fair = Change { ..change_by_bo(101, "Catch up"), lined_up_at: 100 }
  expect not is_allowed("bo", current => {
    _ = current.slots.update("hero", hero => { hero.lined_up.push(fair) })
  })

  expect not is_allowed("bo", current => {
    _ = current.slots.update("hero", hero => { hero.line_up_changes -= 1 })
  })
}

// ## Undo

// In minute `at`, Ann replaced `wording`, which is true until minute 900. Bo has a change waiting.
fn state_after_slip(at: Minute, wording: Str = "Tonight") -> State {
  var sample = sample_state()
  sample.slots.put("hero", Slot {
    name: "Hero",
    position: 0,
    latest: entry_by_ann(1, 10, wording, 900),
    lined_up: [change_by_bo(200, "Breakfast")],
  })

  force_entry(edit sample, entry_by_ann(2, at, "Oops", 500))
  sample
}

// Records an undo without any of the mutation's checks.
fn may_undo(before: State, user_id: Str, back: Promotion, cancels_waiting: Bool = false) -> Bool {
  tx = saved_state.fake_tx(user_id, Moment.epoch() + 100m)
  is_allowed_in(before, user_id, Role.admin.rank(), current => {
    expect current.record(tx, "hero", :replaced, back, cancels_waiting, is_undo: true) succeeds
  })
}

test "an undo only takes back its editor's last change" {
  back = Promotion { wording: "Tonight", expires: 900 }
  expect may_undo(state_after_slip(91), "ann", back)
  expect not may_undo(state_after_slip(90), "ann", back)
  expect not may_undo(state_after_slip(91), "bo", back)
  expect not may_undo(state_after_slip(91), "ann", Promotion { ..back, expires: 901 })
  expect not may_undo(state_after_slip(91), "ann", Promotion { ..back, wording: "Today" })
  expect not may_undo(state_after_slip(91), "ann", back, cancels_waiting: true)
}

test "a slot knows what kind of change was its last" {
  expect not is_allowed_in(state_after_slip(91), "bo", current => {
    _ = current.slots.update("hero", hero => {
      hero = Slot { ..hero.with_line_up([]), last_change: :entry }
    })
  })

  expect not is_allowed("bo", current => {
    _ = current.slots.update("hero", hero => { hero.last_change = :line_up })
  })
}

test "invisible wording from an early release isn't put back, but its confirmation is undone" {
  tx = saved_state.fake_tx("ann", Moment.epoch() + 100m)
  var replaced = state_after_slip(95, "\u{ad}")
  expect replaced.undo(tx, "hero", seen_at(replaced, 100)) fails _

  var confirmed = copy replaced
  _ = confirmed.slots.update("hero", hero => {
    hero.latest = Entry { ..entry_by_ann(2, 95, "\u{ad}", 500), action: :confirmed }
  })

  expect is_allowed_in(confirmed, "ann", current => {
    expect current.undo(tx, "hero", seen_at(current, 100)) succeeds
  })
}

test "a change whose minute has come ends Undo, even before that's saved" {
  var sample = state_after_slip(195)
  expect sample.undo(
    saved_state.fake_tx("ann", Moment.epoch() + 200m),
    "hero",
    seen_at(sample, each(199, 200)),
  ) fails _
}
