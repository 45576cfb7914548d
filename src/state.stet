// What the server saves, and the rules that it follows. Rows are held in memory, and each change is
// synced to a log on disk before the reply is sent.
part access
part coming_spells
part entry_order
part going_up
part line_up_changes
part meanings
part name_changes
part past_spells
part rules
part shift_changes
part slot_changes
part wording_changes

import calls
import server/backend { User }
import server/jobs
import server/members
import server/saved_state { Tx }
import server/store
import ../share/direction { isolated }
import ../share/fast_clock { entry_time }
import ../share/forecast { Spell }
import ../share/night { Night }
import ../share/spans { Span }
import ../share/uk_time { Minute }
import ../share/versions { Promotion, Revision, Version }
import ./entries { Action, Change, Entry, PastEntry }
import ./likeness
import ./roles { Role }

// A form shows the message that follows each `where`.
pub type UserName = Text
  where not it.is_blank() and it.char_count() <= 100, "Enter a name of up to 100 characters."

pub type SlotName = Text
  where not it.is_blank() and it.char_count() <= 40, "Name the slot, in up to 40 characters."

const max_waiting = 10

// Lining up, cancelling, and a take-down that finds the slot empty change only its line-up.
pub type ChangeKind = entry | line_up

// A place on the homepage. Slots are listed in the order of their positions. A saved one may have
// changes lined up whose minute has come, so ask for it `as_of` now.
pub data Slot {
  name: SlotName,
  position: Int,
  latest: Entry,
  is_retired: Bool = false,
  lined_up: List<Change> = [],
  line_up_changes: Int = 0,
  last_change: ChangeKind = :entry,
}
  where (not is_retired or (latest.promotion is none and lined_up.is_empty()))
    and lined_up.size <= max_waiting
    and entries.are_in_order_after(lined_up, latest.at)

pub data SlotIndexes { next_change: store.Due }

pub SlotIndexes is store.Indexes<Text, Slot> {
  fn add_keys(edit self, _id: Text, slot: Slot) {
    if slot.lined_up.first() is some(change) { @next_change.add(uk_time.moment_of(change.starts)) }
  }
}

// Most entries are never stale, and the review needn't look at those.
pub data HistoryIndexes { stale_until: store.Index<Int> }

pub HistoryIndexes is store.Indexes<(Text, Int), PastEntry> {
  fn add_keys(edit self, _key: (Text, Int), past: PastEntry) {
    if past.entry.stale_spell(past.ended) is some(spell) { @stale_until.add(spell.end) }
  }
}

// Hours are entered as two times of day, and a day has 25 hours when the clocks go back.
const longest_shift = 25 * 60

// One stretch of an editor's desk hours.
pub data Shift { editor_id: Text, hours: Span }

pub data ShiftIndexes { end: store.Index<Int>, editor_and_end: store.Index<(Text, Int)> }

pub ShiftIndexes is store.Indexes<Text, Shift> {
  fn add_keys(edit self, _id: Text, shift: Shift) {
    @end.add(shift.hours.end)
    @editor_and_end.add((shift.editor_id, shift.hours.end))
  }
}

// Other modules get the desk's rows through access.stet, which asks who wants them.
pub type State {
  // By user id. Show these to others, and not email addresses.
  pub names: store.Table<Text, UserName> = store.Table(),
  slots: store.Table<Text, Slot, store.InMemory, SlotIndexes> = store.Table(),  // by id
  // By slot and number.
  history: store.Table<(Text, Int), PastEntry, store.InMemory, HistoryIndexes> = store.Table(),
  shifts: store.Table<Text, Shift, store.InMemory, ShiftIndexes> = store.Table(),  // by id
}

pub State is store.Tables

pub const database = saved_state.Database<State>.new()

// Users sign in with an email address that they've shown is theirs. Their session is in a cookie.
pub const store_options: saved_state.Options = saved_state.Options {
  members: members.Options {
    token_transport: :cookie,
    names: :confirmed_emails,
    // So that an admin who leaves can be removed by another. Any admin can then demote or disable
    // the rest, so say that in your README.
    top_role: Role.admin.rank(),
  },
}

pub State is saved_state.Stored {
  keeps_members = true
  keeps_jobs = true
  staff_role = Role.chief.rank()  // The lowest rank for an export that takes `Staff`.

  // This runs after every change, whichever mutation, job or sign-up made it. If a rule is broken,
  // nothing is saved. To add a rule, copy one of these, and test it in state.tests.
  fn rules(before: State, after: State, edit tx: Tx) {
    // A new table won't compile until it's listed here. Give it a rule, or write `name: _`.
    State { names, slots, history, shifts } = after

    only_own_name = names.all_changes(before.names, (member_id, _, _) => member_id == tx.user_id)
    tx.guard_rule(
      "only a chief can set someone else's name",
      only_own_name or roles.is_chief(tx.role),
    )

    are_distinct = names.all_changes(
      before.names,
      (id, _, now) => not (now is some(name) and after.namesake(id, name) is not none),
    )
    kept_distinct = tx.keeps_rule("nobody is given a colleague's name", are_distinct)
    proved require kept_distinct

    (minute, user_id) = (uk_time.minute_of(tx.now), copy tx.user_id)

    same_slots = slots.all_changes(before.slots, (_, was, now) => is_arranged_alike(was, now))
    kept_slots =
      tx.keeps_rule("only a chief arranges the slots", same_slots or roles.is_chief(tx.role))
    proved require kept_slots

    are_told_apart =
      slots.all_changes(before.slots, (id, was, now) => after.has_own_name(id, was, now))
    kept_apart = tx.keeps_rule("no slot is given a name like another's", are_told_apart)
    proved require kept_apart

    all_show = names.all_new_values(
      before.names,
      name => name,
      name => not likeness.shows_nothing(name),
    )
      and slots.all_new_values(
        before.slots,
        slot => slot.name,
        name => not likeness.shows_nothing(name),
      )
      and slots.all_changes(
        before.slots,
        (_, was, now) => new_words_show(as_found(was, now, minute), now),
      )
    kept_showing = tx.keeps_rule("no new name or wording is invisible", all_show)
    proved require kept_showing

    nothing_erased = history.all_old_rows(before.history, _ => false)
      and slots.all_changes(
        before.slots,
        (id, was, now) => after.keeps_old_entries(id, was, now, minute),
      )
    kept_entries = tx.keeps_rule("no entry is ever changed or lost", nothing_erased)
    proved require kept_entries

    are_signed = slots.all_changes(
      before.slots,
      (_, was, now) => is_signed_and_dated(as_found(was, now, minute), now, user_id, minute),
    )
    none_made_up = history.all_changes(
      before.history,
      (key, _, past) => was_up(past, before.slots.get(key.0), minute),
    )
    kept_signed =
      tx.keeps_rule("no entry is backdated, or under a colleague's id", are_signed and none_made_up)
    proved require kept_signed

    are_true = slots.all_changes(
      before.slots,
      (_, was, now) => starts_out_true(as_found(was, now, minute), now),
    )
    kept_true = tx.keeps_rule("nobody records wording that has already expired", are_true)
    proved require kept_true

    same_words = slots.all_changes(
      before.slots,
      (_, was, now) => confirms_same_words(as_found(was, now, minute), now),
    )
    kept_words = tx.keeps_rule("confirming never changes the words", same_words)
    proved require kept_words

    are_fair = slots.all_changes(
      before.slots,
      (_, was, now) => is_lined_up_fairly(as_found(was, now, minute), now, user_id, minute),
    )
    kept_fair =
      tx.keeps_rule("a change is lined up for later, visibly, by its own editor", are_fair)
    proved require kept_fair

    are_counted =
      slots.all_changes(before.slots, (_, was, now) => is_counted(as_found(was, now, minute), now))
    kept_counted = tx.keeps_rule("each change to a slot gives it a new revision", are_counted)
    proved require kept_counted

    are_marked = slots.all_changes(
      before.slots,
      (_, was, now) => marks_last_change(as_found(was, now, minute), now),
    )
    kept_marked = tx.keeps_rule("a slot knows what kind of change was its last", are_marked)
    proved require kept_marked

    go_back = slots.all_changes(
      before.slots,
      (id, was, now) => after.undoes_fairly(id, as_found(was, now, minute), now, user_id, minute),
    )
    kept_undo = tx.keeps_rule("an undo only takes back its editor's last change", go_back)
    proved require kept_undo

    are_own = shifts.all_old_rows(
      before.shifts,
      shift => may_change_hours(user_id, tx.role, shift.editor_id),
    )
      and shifts.all_new_values(
        before.shifts,
        shift => shift.editor_id,
        id => may_change_hours(user_id, tx.role, id),
      )
    kept_own = tx.keeps_rule("only a chief changes a colleague's hours", are_own)
    proved require kept_own

    same_past = shifts.all_changes(
      before.shifts,
      (_, was, now) => worked_part(was, minute) == worked_part(now, minute),
    )
    kept_past = tx.keeps_rule("hours that have gone by are never added or removed", same_past)
    proved require kept_past

    // The chief judges night cover by which minutes were staffed, so that's settled as each passes.
    proved require if same_past {
      every past: Minute {
        if past < minute { after.is_staffed(past) == before.is_staffed(past) }
      }
    }

    are_apart = shifts.all_changes(
      before.shifts,
      (id, _, now) => not (now is some(shift) and after.clash_with(id, shift) is not none),
    )
    tx.guard_rule("nobody has two shifts at once", are_apart)
  }

  // A start tests these of the rows that earlier releases saved too, since the claims about the
  // review and about overlapping shifts rest on them.
  fn invariants(before: State, after: State, edit checks: saved_state.Checks) {
    are_followed = after.history.all_changes(
      before.history,
      (key, _, now) => not (now is some(past) and not after.is_followed(key.0, key.1, past)),
    )
    checks.guard_rule("each past entry ends as the next one begins", are_followed)
    proved require if before.is_unbroken() and are_followed and checks.have_passed() {
      after.is_unbroken()
    }

    are_short = after.shifts.all_changes(
      before.shifts,
      (_, _, now) => not (now is some(shift) and shift.hours.minutes() > longest_shift),
    )
    checks.guard_rule("no shift is longer than a day", are_short)
    proved require if before.has_short_shifts() and are_short and checks.have_passed() {
      after.has_short_shifts()
    }
  }
}
