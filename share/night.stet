// When the desk is next empty, and which wording won't last until someone is back.
import ./spans { Span }
import ./uk_time { Minute }

// The next stretch with nobody on the desk. It `ends` at the next staffed minute, or never if
// nobody has entered any later hours.
pub data Night { starts: Minute, ends: Minute? }

spec fn is_staffed(shifts: [Span], minute: Int) -> Bool {
  any shift in shifts { shift.start <= minute < shift.end }
}

// The shifts may overlap, and be in any order. If the desk is already empty, the night starts now.
pub fn next(shifts: [Span], now: Minute) -> Night {
  claim now <= result.starts and not is_staffed(shifts, result.starts)
  claim every minute in now..result.starts { is_staffed(shifts, minute) }
  claim if result.ends is some(back) { back > result.starts and is_staffed(shifts, back) }
  claim every minute: Minute {
    if minute >= result.starts and is_staffed(shifts, minute) {
      result.ends is some(back) and back <= minute
    }
  }

  var starts = now
  sorted = in_order(shifts)
  for done, shift in sorted {
    // The desk is staffed until `starts`, and no shift so far goes on after that.
    invariant every minute in now..starts { is_staffed(shifts, minute) }
    invariant every earlier in sorted[..done] { earlier.end <= starts }

    if shift.start > starts { return Night { starts, ends: shift.start } }
    starts = max(starts, shift.end)
  }

  Night { starts, ends: none }
}

// The shifts that have any minutes, in the order that they start. Any editor can crowd the rota, so
// it's swept once, and not searched again at each handover.
fn in_order(shifts: [Span]) -> List<Span> {
  claim every minute: Int { is_staffed(result, minute) == is_staffed(shifts, minute) }

  shifts.filter(shift => shift.start < shift.end).sorted_by(shift => shift.start)
}

// A slot expires in its first stale minute, and has no expiry if it has none of those.
pub fn Night.flags(self, expires: Minute?) -> Bool {
  claim result == (expires is some(at) and not (@ends is some(back) and back <= at))

  expiry = expires else return false
  next_staffed = @ends else return true
  expiry < next_staffed
}

// An editor can go home on a clear board. Whenever unflagged wording is untrue, the desk has
// emptied and someone has come back since.
pub proof fn unflagged_wording_lasts(shifts: [Span], now: Minute, expires: Minute) {
  require not next(shifts, now).flags(expires)
  claim any back in now..=expires {
    is_staffed(shifts, back) and (any left in now..back { not is_staffed(shifts, left) })
  }
}

// Nobody is sent to rewrite wording that will still be true when a colleague comes back.
pub proof fn no_false_alarm(
  shifts: [Span],
  now: Minute,
  left: Minute,
  back: Minute,
  expires: Minute,
) {
  require now <= left < back <= expires
    and not is_staffed(shifts, left)
    and is_staffed(shifts, back)
  claim not next(shifts, now).flags(expires)
}

// The parts of `period` with nobody on the desk, in order.
pub fn all_within(shifts: [Span], period: Span) -> List<Span> {
  claim every gap in result { period.start <= gap.start and gap.end <= period.end }
  claim every minute: Minute {
    spans.depth(result, minute) == Int(period.has(minute) and not is_staffed(shifts, minute))
  }

  var gaps = List<Span>(), from = period.start
  sorted = in_order(shifts)
  for done, shift in sorted {
    invariant period.start <= from
    invariant every earlier in sorted[..done] { earlier.end <= from }
    invariant every minute: Minute {
      spans.depth(gaps, minute)
        == Int(period.has(minute) and minute < from and not is_staffed(shifts, minute))
    }

    back = min(shift.start, period.end)
    if from < back { gaps.push(Span { start: from, end: back }) }
    from = max(from, shift.end)
  }

  if from < period.end { gaps.push(Span { start: from, end: period.end }) }
  gaps
}
