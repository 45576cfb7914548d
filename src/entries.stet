// What editors record about a slot, and when that was stale. Stale time is never saved as a number.
// It follows from the entries, which are never changed.
import ../share/spans { Span }
import ../share/uk_time { Minute }
import ../share/versions { Promotion }

// A slot is `opened` once, when it's added.
pub type Action = opened | replaced | confirmed | taken_down

// Each slot's entries are numbered from 0. One that was made by hand has no `lined_up_at`. An
// undo is an entry of its own, which replaces the wording or takes it down.
pub data Entry {
  number: Int,
  action: Action,
  promotion: Promotion?,
  at: Minute,
  editor_id: Text,
  lined_up_at: Minute? = none,
  is_undo: Bool = false,
} where (promotion is not none) == (action is :replaced | :confirmed)

// An entry, and the minute in which the next one took over.
pub data PastEntry { entry: Entry, ended: Minute }

// A change that's lined up for later. It's a take-down if it has no promotion.
pub data Change { starts: Minute, promotion: Promotion?, editor_id: Text, lined_up_at: Minute }
  where not (promotion?.expires is some(expiry) and expiry <= starts)

pub fn Change.as_entry(self, number: Int) -> Entry {
  Entry {
    number,
    action: if @promotion is none { :taken_down } else { :replaced },
    promotion: @promotion,
    at: @starts,
    editor_id: @editor_id,
    lined_up_at: @lined_up_at,
  }
}

// A take-down that finds the slot empty leaves the entry that was there.
pub spec fn Entry.follows(self, change: Change) -> Bool {
  @is_made_by(change) or (change.promotion is none and @promotion is none and @at < change.starts)
}

pub spec fn Entry.is_made_by(self, change: Change) -> Bool {
  @at == change.starts
    and @promotion == change.promotion
    and @editor_id == change.editor_id
    and @lined_up_at == change.lined_up_at
    and @action is :replaced | :taken_down
}

// Whether each change starts later than `minute`, and than those before it.
pub fn are_in_order_after(changes: [Change], minute: Minute) -> Bool {
  claim result == every i, change in changes {
    minute < change.starts and every j in 0..i { changes[j].starts < change.starts }
  }

  var previous = minute
  for change in changes {
    if change.starts <= previous { return false }
    previous = change.starts
  }

  true
}

pub spec fn Entry.is_stale(self, minute: Int) -> Bool {
  minute >= @at and @promotion?.expires is some(expiry) and minute >= expiry
}

// The minutes before `until` in which this entry's wording was up and untrue.
pub fn Entry.stale_spell(self, until: Minute) -> Span? {
  claim every minute: Minute {
    (result is some(spell) and spell.has(minute)) == (minute < until and @is_stale(minute))
  }

  start = max(@at, try @promotion?.expires)
  if start < until { Span { start, end: until } } else { none }
}
