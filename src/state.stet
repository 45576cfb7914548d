// What the server saves, and the rules that it follows. Rows are held in memory, and each change is
// synced to a log on disk before the reply is sent.
part access
part coming_spells
part entry_order
part going_up
part line_up_changes
part meanings
part name_changes
part past_spells
part row_checks
part rules
part shift_changes
part slot_changes
part wording_changes

import calls
import server/backend { User }
import server/jobs
import server/members
import server/saved_state { Tx }
import server/store
import ../share/direction { isolated }
import ../share/fast_clock { entry_time }
import ../share/forecast { Spell }
import ../share/night { Night }
import ../share/spans { Span }
import ../share/uk_time { Minute }
import ../share/versions { Promotion, Revision, Version }
import ./entries { Action, Change, Entry, PastEntry }
import ./likeness
import ./roles { Role }

// A form shows the message that follows each `where`.
pub type UserName = Text
  where not it.is_blank() and it.char_count() <= 100, "Enter a name of up to 100 characters."

pub type SlotName = Text
  where not it.is_blank() and it.char_count() <= 40, "Name the slot, in up to 40 characters."

const max_waiting = 10

// Lining up, cancelling, and a take-down that finds the slot empty change only its line-up.
pub type ChangeKind = entry | line_up

// A place on the homepage. Slots are listed in the order of their positions. A saved one may have
// changes lined up whose minute has come, so ask for it `as_of` now.
pub data Slot {
  name: SlotName,
  position: Int,
  latest: Entry,
  is_retired: Bool = false,
  lined_up: List<Change> = [],
  line_up_changes: Int = 0,
  last_change: ChangeKind = :entry,
}
  where (not is_retired or (latest.promotion is none and lined_up.is_empty()))
    and lined_up.size <= max_waiting
    and entries.are_in_order_after(lined_up, latest.at)

pub data SlotIndexes { next_change: store.Due }

pub SlotIndexes is store.Indexes<Text, Slot> {
  fn add_keys(edit self, _id: Text, slot: Slot) {
    if slot.lined_up.first() is some(change) { @next_change.add(uk_time.moment_of(change.starts)) }
  }
}

// Most entries are never stale, and the review needn't look at those.
pub data HistoryIndexes { stale_until: store.Index<Int> }

pub HistoryIndexes is store.Indexes<(Text, Int), PastEntry> {
  fn add_keys(edit self, _key: (Text, Int), past: PastEntry) {
    if past.entry.stale_spell(past.ended) is some(spell) { @stale_until.add(spell.end) }
  }
}

// Hours are entered as two times of day, and a day has 25 hours when the clocks go back.
const longest_shift = 25 * 60

// One stretch of an editor's desk hours.
pub data Shift { editor_id: Text, hours: Span }

pub data ShiftIndexes { end: store.Index<Int>, editor_and_end: store.Index<(Text, Int)> }

pub ShiftIndexes is store.Indexes<Text, Shift> {
  fn add_keys(edit self, _id: Text, shift: Shift) {
    @end.add(shift.hours.end)
    @editor_and_end.add((shift.editor_id, shift.hours.end))
  }
}

// Other modules get the desk's rows through access.stet, which asks who wants them.
pub type State {
  // By user id. Show these to others, and not email addresses.
  pub names: store.Table<Text, UserName> = store.Table(),
  slots: store.Table<Text, Slot, store.InMemory, SlotIndexes> = store.Table(),  // by id
  // By slot and number.
  history: store.Table<(Text, Int), PastEntry, store.InMemory, HistoryIndexes> = store.Table(),
  shifts: store.Table<Text, Shift, store.InMemory, ShiftIndexes> = store.Table(),  // by id
}

pub State is store.Tables

pub const database = saved_state.Database<State>.new()

// Users sign in with an email address that they've shown is theirs. Their session is in a cookie.
pub const store_options: saved_state.Options = saved_state.Options {
  members: members.Options {
    token_transport: :cookie,
    names: :confirmed_emails,
    // Admins can demote or disable each other, so that one who leaves can be removed.
    top_role: Role.admin.rank(),
  },
}

pub State is saved_state.Stored {
  keeps_members = true
  keeps_jobs = true
  staff_role = Role.chief.rank()  // The lowest rank for an export that takes `Staff`.

  // This runs after every change, whichever mutation, job or sign-up made it. If a rule is broken,
  // nothing is saved. The rules are in rules.stet, and state.tests breaks each of them.
  fn rules(before: State, after: State, edit tx: Tx) {
    // A new table won't compile until it's listed here, as a reminder to give it rules.
    State { names: _, slots: _, history: _, shifts: _ } = after

    keep_name_rules(before, after, edit tx)
    keep_slot_rules(before, after, edit tx)
    keep_entry_rules(before, after, edit tx)
    keep_hours_rules(before, after, edit tx)

    // This one spans the groups. It has to stay here, since their `proved require` lines are only
    // passed on to each mutation while this function has one of its own.
    all_show = all_text_shows(before, after, uk_time.minute_of(tx.now))
    kept_showing = tx.keeps_rule("no new name or wording is invisible", all_show)
    proved require kept_showing
  }

  // A start tests these of the rows that earlier releases saved too, since the claims about the
  // review and about overlapping shifts rest on them.
  fn invariants(before: State, after: State, edit checks: saved_state.Checks) {
    are_followed = after.history.all_changes(
      before.history,
      (key, _, row) => not (row is some(past) and not after.is_followed(key.0, key.1, past)),
    )
    checks.guard_rule("each past entry ends as the next one begins", are_followed)
    proved require if before.is_unbroken() and are_followed and checks.have_passed() {
      after.is_unbroken()
    }

    are_short = after.shifts.all_changes(
      before.shifts,
      (_, _, row) => not (row is some(shift) and shift.hours.minutes() > longest_shift),
    )
    checks.guard_rule("no shift is longer than a day", are_short)
    proved require if before.has_short_shifts() and are_short and checks.have_passed() {
      after.has_short_shifts()
    }
  }
}
