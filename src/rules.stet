// The rules that every save has to keep. One with a `proved require` is proved of every mutation
// and job too. What they ask of each row is in row_checks.stet.
part of state

// ## People's names

fn keep_name_rules(before: State, after: State, edit tx: Tx) {
  only_own = after.names.all_changes(before.names, (id, _, _) => id == tx.user_id)
  tx.guard_rule("only a chief can set someone else's name", only_own or roles.is_chief(tx.role))

  are_distinct = after.names.all_changes(
    before.names,
    (id, _, row) => not (row is some(name) and after.namesake(id, name) is not none),
  )
  kept_distinct = tx.keeps_rule("nobody is given a colleague's name", are_distinct)
  proved require kept_distinct
}

// ## Slots and their line-ups

fn keep_slot_rules(before: State, after: State, edit tx: Tx) {
  (now, user_id) = (uk_time.minute_of(tx.now), copy tx.user_id)

  same_slots = after.slots.all_changes(
    before.slots,
    (_, old_slot, new_slot) => is_arranged_alike(old_slot, new_slot),
  )
  kept_slots =
    tx.keeps_rule("only a chief arranges the slots", same_slots or roles.is_chief(tx.role))
  proved require kept_slots

  are_told_apart = after.slots.all_changes(
    before.slots,
    (id, old_slot, new_slot) => after.has_own_name(id, old_slot, new_slot),
  )
  kept_apart = tx.keeps_rule("no slot is given a name like another's", are_told_apart)
  proved require kept_apart

  are_fair = all_slot_edits(
    before,
    after,
    now,
    (_, found, left) => is_lined_up_fairly(found, left, user_id, now),
  )
  kept_fair = tx.keeps_rule("a change is lined up for later, visibly, by its own editor", are_fair)
  proved require kept_fair

  are_counted = all_slot_edits(before, after, now, (_, found, left) => is_counted(found, left))
  kept_counted = tx.keeps_rule("each change to a slot gives it a new revision", are_counted)
  proved require kept_counted

  are_marked =
    all_slot_edits(before, after, now, (_, found, left) => marks_last_change(found, left))
  kept_marked = tx.keeps_rule("a slot knows what kind of change was its last", are_marked)
  proved require kept_marked
}

// ## Entries

fn keep_entry_rules(before: State, after: State, edit tx: Tx) {
  (now, user_id) = (uk_time.minute_of(tx.now), copy tx.user_id)

  nothing_erased = after.history.all_old_rows(before.history, _ => false)
    and after.slots.all_changes(
      before.slots,
      (id, old_slot, new_slot) => after.loses_no_entry(id, old_slot, new_slot, now),
    )
  kept_entries = tx.keeps_rule("no entry is ever changed or lost", nothing_erased)
  proved require kept_entries

  are_signed = all_slot_edits(
    before,
    after,
    now,
    (_, found, left) => is_signed_and_dated(found, left, user_id, now),
  )
  none_made_up = after.history.all_changes(
    before.history,
    (key, _, past) => was_up(past, before.slots.get(key.0), now),
  )
  kept_signed =
    tx.keeps_rule("no entry is backdated, or under a colleague's id", are_signed and none_made_up)
  proved require kept_signed

  are_true = all_slot_edits(before, after, now, (_, found, left) => starts_out_true(found, left))
  kept_true = tx.keeps_rule("nobody records wording that has already expired", are_true)
  proved require kept_true

  same_words =
    all_slot_edits(before, after, now, (_, found, left) => confirms_same_words(found, left))
  kept_words = tx.keeps_rule("confirming never changes the words", same_words)
  proved require kept_words

  go_back = all_slot_edits(
    before,
    after,
    now,
    (id, found, left) => after.undoes_fairly(id, found, left, user_id, now),
  )
  kept_undo = tx.keeps_rule("an undo only takes back its editor's last change", go_back)
  proved require kept_undo
}

// ## Desk hours

fn keep_hours_rules(before: State, after: State, edit tx: Tx) {
  (now, user_id) = (uk_time.minute_of(tx.now), copy tx.user_id)

  are_own = after.shifts.all_old_rows(
    before.shifts,
    shift => may_change_hours(user_id, tx.role, shift.editor_id),
  )
    and after.shifts.all_new_values(
      before.shifts,
      shift => shift.editor_id,
      id => may_change_hours(user_id, tx.role, id),
    )
  kept_own = tx.keeps_rule("only a chief changes a colleague's hours", are_own)
  proved require kept_own

  same_past = after.shifts.all_changes(
    before.shifts,
    (_, old_shift, new_shift) => worked_part(old_shift, now) == worked_part(new_shift, now),
  )
  kept_past = tx.keeps_rule("hours that have gone by are never added or removed", same_past)
  proved require kept_past

  // The chief judges night cover by which minutes were staffed, so that's settled as each passes.
  proved require if same_past {
    every past: Minute {
      if past < now { after.is_staffed(past) == before.is_staffed(past) }
    }
  }

  are_apart = after.shifts.all_changes(
    before.shifts,
    (id, _, row) => not (row is some(shift) and after.clash_with(id, shift) is not none),
  )
  tx.guard_rule("nobody has two shifts at once", are_apart)
}
