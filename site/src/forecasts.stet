// What the board would make of a slot, if a dialog were sent as it stands.
import ../../share/fast_clock { early_spells, entry_time }
import ../../share/forecast { Turn }
import ../../share/uk_time { Minute }
import ../../share/versions { Revision }
import ./expiry_fields { TypedExpiry }
import ./open_slot { OpenSlot }

// For wording that's up from when it's recorded until the slot's next change.
pub view WordingForecast(expiry: TypedExpiry, open: OpenSlot, cancels_waiting: Bool = false) {
  slot = open.slot
  waiting: List<Turn> = if cancels_waiting { [] } else { slot.revision.turns()[1..] }
  could_still_go_stale =
    not waiting.is_empty() or not early_spells(slot.spells, slot.latest.at).is_empty()

  <div role="status">
    if expiry.turn_from(entry_time(slot.latest.at, open.now)) is some(turn) {
      if turn.expires is some(end) and end <= turn.at {
        <p class="alert danger">"{uk_time.when(end, open.now)} has already passed."</p>
      } else if turn.expires is not none or could_still_go_stale {
        <Forecast turns={[turn] + waiting} open={open}/>
      }
    }
  </div>
}

pub type TypedChange = wording(expiry: TypedExpiry) | take_down

fn TypedChange.turn_from(self, at: Minute) -> Turn? {
  match self {
    :wording(expiry) => expiry.turn_from(at)
    :take_down => Turn { at, expires: none }
  }
}

// For one more change in the slot's line-up.
pub view ChangeForecast(starts: Minute?, change: TypedChange, open: OpenSlot) {
  <div role="status">
    if starts is some(at) {
      begins = uk_time.when(at, open.now)
      if at <= entry_time(open.slot.latest.at, open.now) {
        <p class="alert danger">"{begins} has already passed."</p>
      } else if open.slot.waiting.any(other => other.starts == at) {
        <p class="alert danger">"There’s already a change for {begins}."</p>
      } else if change.turn_from(at) is some(turn) {
        if turn.expires is some(end) and end <= at {
          <p class="alert danger">"{uk_time.when(end, open.now)} isn’t after the start."</p>
        } else {
          turns = (open.slot.revision.turns() + [turn]).sorted_by(it => it.at)
          <Forecast turns={turns} open={open}/>
        }
      }
    }
  </div>
}

// For the slot without its change that `starts` then.
pub view CancelForecast(starts: Minute, open: OpenSlot) {
  others = open.slot.revision.waiting.filter(version => version.at != starts)

  <div role="status">
    <small class="muted">"If it’s cancelled:"</small>
    <Forecast turns={Revision { ..open.slot.revision, waiting: others }.turns()} open={open}/>
  </div>
}

// The first of the `turns` would be the slot's latest entry, and the rest would be lined up.
view Forecast(turns: [Turn], open: OpenSlot) {
  spells = early_spells(open.slot.spells, open.slot.latest.at) + forecast.spells(turns)
  (expires, minutes) = (forecast.expiry(spells), forecast.stale_minutes(spells, open.night.ends))

  match (expires, open.night.ends, minutes) {
    (none, _, _) => <p class="alert success">"It won’t go stale."</p>
    (some(expiry), some(back), _) if not open.night.flags(expiry) => {
      (until, back_at) = (uk_time.when(expiry, open.now), uk_time.when(back, open.now))
      <p class="alert success">"It lasts until {until}, and someone is back at {back_at}."</p>
    }
    (_, some(_), some(stale)) => <p class="alert warning">
      "It will be stale for {uk_time.length(stale)} before anyone is back."
    </p>
    (_, none, some(stale)) => <p class="alert warning">
      "It will be stale for {uk_time.length(stale)}, and nobody is due back."
    </p>
    (_, _, none) => <p class="alert warning">"It will be flagged, since nobody is due back."</p>
  }
  if turns.size > 1 { <small class="muted">"That counts what’s lined up."</small> }
}
