// What the board would make of a slot, if a dialog were sent as it stands.
import ../../share/fast_clock { early_spells, entry_time }
import ../../share/forecast { Turn }
import ../../share/uk_time { Minute }
import ../../share/versions { Revision, Version }
import ../../src/board { Board, WatchedSlot }
import ./expiry_fields { TypedExpiry }

// For wording that's up from when it's recorded until the first of the `waiting` changes.
pub view WordingForecast(typed: TypedExpiry, waiting: [Version], slot: WatchedSlot, watch: Board) {
  (at, later) = (entry_time(slot.latest.at, watch.now), waiting.map(version => version.turn()))

  <div role="status">
    if typed.is_timeless {
      if not waiting.is_empty() or not early_spells(slot.spells, slot.latest.at).is_empty() {
        <Forecast turns={[Turn { at, expires: none }] + later} slot={slot} watch={watch}/>
      }
    } else if typed.minute() is some(expiry) {
      if expiry <= at {
        <p class="alert danger">"{uk_time.when(expiry, watch.now)} has already passed."</p>
      } else {
        <Forecast turns={[Turn { at, expires: expiry }] + later} slot={slot} watch={watch}/>
      }
    }
  </div>
}

// For one more change in the slot's line-up. A take-down is like wording that doesn't date.
pub view ChangeForecast(start: TypedExpiry, expiry: TypedExpiry, slot: WatchedSlot, watch: Board) {
  expires = if expiry.is_timeless { none } else { expiry.minute() }

  <div role="status">
    if start.minute() is some(starts) {
      begins = uk_time.when(starts, watch.now)
      if starts <= entry_time(slot.latest.at, watch.now) {
        <p class="alert danger">"{begins} has already passed."</p>
      } else if slot.waiting.any(change => change.starts == starts) {
        <p class="alert danger">"There’s already a change for {begins}."</p>
      } else if expires is some(end) and end <= starts {
        <p class="alert danger">"{uk_time.when(end, watch.now)} isn’t after the start."</p>
      } else if expiry.is_timeless or expires is not none {
        turns = (slot.revision.turns() + [Turn { at: starts, expires }]).sorted_by(turn => turn.at)
        <Forecast turns={turns} slot={slot} watch={watch}/>
      }
    }
  </div>
}

// For the slot without its change that `starts` then.
pub view CancelForecast(starts: Minute, slot: WatchedSlot, watch: Board) {
  others = slot.revision.waiting.filter(version => version.at != starts)
  turns = Revision { ..slot.revision, waiting: others }.turns()

  <div role="status">
    <small class="muted">"If it’s cancelled:"</small>
    <Forecast turns={turns} slot={slot} watch={watch}/>
  </div>
}

view Forecast(turns: [Turn], slot: WatchedSlot, watch: Board) {
  spells = early_spells(slot.spells, slot.latest.at) + forecast.spells(turns)
  (expires, minutes) = (forecast.expiry(spells), forecast.stale_minutes(spells, watch.night.ends))

  match (expires, watch.night.ends, minutes) {
    (none, _, _) => <p class="alert success">"It won’t go stale."</p>
    (some(expiry), some(back), _) if not watch.night.flags(expiry) => {
      (until, back_at) = (uk_time.when(expiry, watch.now), uk_time.when(back, watch.now))
      <p class="alert success">"It lasts until {until}, and someone is back at {back_at}."</p>
    }
    (_, some(_), some(stale)) => <p class="alert warning">
      "It will be stale for {uk_time.length(stale)} before anyone is back."
    </p>
    (_, none, some(stale)) => <p class="alert warning">
      "It will be stale for {uk_time.length(stale)}, and nobody is due back."
    </p>
    (_, _, none) => <p class="alert warning">"It will be flagged, since nobody is due back."</p>
  }
  if turns.size > 1 { <small class="muted">"That counts what’s lined up."</small> }
}
