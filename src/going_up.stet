// How lined-up changes go up. Whatever reads or changes a slot first works out what it has become
// by now, so a change holds from its minute whether or not that has been saved yet.
part of state

// A slot at some minute, and the entries that have ended on the way there, oldest first.
data Progress { slot: Slot, ended: List<PastEntry> }

pub fn Slot.as_of(self, now: Minute) -> Slot { @progress_by(now).slot }

fn Slot.progress_by(self, now: Minute) -> Progress {
  var slot = copy self, ended = List<PastEntry>()
  for change in @lined_up {
    if change.starts > now { break }
    next = slot.after_first_change()
    if next.latest.number != slot.latest.number {
      ended.push(PastEntry { entry: slot.latest, ended: change.starts })
    }

    slot = next
  }

  Progress { slot, ended }
}

fn Slot.after_first_change(self) -> Slot {
  require not @lined_up.is_empty()

  (change, rest) = (@lined_up[0], @lined_up[1..])
  if change.promotion is none and @latest.promotion is none { return @with_line_up(rest) }
  Slot { ..self, latest: change.as_entry(@latest.number + 1), lined_up: rest, last_change: :entry }
}

fn Slot.with_line_up(self, lined_up: [Change]) -> Slot {
  Slot { ..self, lined_up, line_up_changes: @line_up_changes + 1, last_change: :line_up }
}

// This counts every change to what the slot says or has waiting. An editor sends the one that they
// saw.
pub fn Slot.revision(self) -> Int { @latest.number + @line_up_changes }

pub fn Slot.turns(self) -> List<Turn> {
  [Turn { at: @latest.at, expires: @latest.promotion?.expires }]
    + @lined_up.map(change => Turn { at: change.starts, expires: change.promotion?.expires })
}

// The entries that aren't in the saved history, oldest first. The last is as if it ended now.
pub fn Slot.recent_entries(self, now: Minute) -> List<PastEntry> {
  Progress { slot, ended } = @progress_by(now)
  ended + [PastEntry { entry: slot.latest, ended: now }]
}

// Saves the changes whose minute has come, and returns the slot as it now is.
fn State.catch_up(edit self, id: Str, now: Minute) -> Slot {
  Progress { slot, ended } = @existing_slot(id).progress_by(now)
  for past in ended { @history.insert((id, past.entry.number), past) }
  @slots.put(id, slot)
  slot
}

// Nothing waits for this. It keeps a change up if the server's clock is then set back.
pub fn save_changes_as_they_go_up() {
  jobs.when_due(database, saved => saved.slots.times(it => it.next_change), save_due_changes)
}

fn save_due_changes(edit saved: State, edit tx: Tx, id: Str) {
  _ = saved.catch_up(id, uk_time.minute_of(tx.now)) catch _ { panic("a slot that's due is there") }
}
