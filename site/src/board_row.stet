// One slot on the board: its wording, how that fares through the night, and what to do about it.
import ../../share/spans { Span }
import ../../share/uk_time { Minute }
import ../../src/board { Board, WatchedSlot }
import ./entry_text { byline, Quoted }
import ./time_words
import ./timeline { Bar, Track }
import ./wording_dialog { Choice }

pub view BoardRow(slot: WatchedSlot, watch: Board, window: Span, on.choose: Choice) {
  <li class.flagged={slot.is_flagged}>
    <div class="promotion">
      <a class="slot-name" href="/history/{slot.id}">{slot.name}</a>
      <Quoted entry={slot.latest}/>
      <small class="muted">{byline(slot.latest, watch.now)}</small>
    </div>
    <Lifeline slot={slot} watch={watch} window={window}/>
    <div class="outlook"><Outlook slot={slot} watch={watch}/></div>
    <div class="choices">
      if slot.latest.promotion is none {
        <button
          class="ghost"
          aria-label="Add wording to {slot.name}"
          on.click={on.choose(:replace)}
        >
          "Add wording"
        </button>
      } else {
        <button
          class.ghost={not slot.is_flagged}
          aria-label="Replace {slot.name}"
          on.click={on.choose(:replace)}
        >
          "Replace"
        </button>
        <button
          class.ghost={not slot.is_flagged}
          aria-label="Confirm {slot.name}"
          on.click={on.choose(:confirm)}
        >
          "Confirm"
        </button>
      }
    </div>
  </li>
}

view Lifeline(slot: WatchedSlot, watch: Board, window: Span) {
  starts = watch.night.starts
  unstaffed = Span { start: starts, end: watch.night.ends else max(starts, window.end) }

  <Track window={window} unstaffed={[unstaffed]} now={watch.now}>
    if slot.latest.promotion is some(promotion) {
      expiry = max(slot.latest.at, promotion.expires else window.end)
      <Bar window={window} span={Span { start: slot.latest.at, end: expiry }} kind="fresh"/>
      if expiry < unstaffed.end {
        <Bar window={window} span={Span { start: expiry, end: unstaffed.end }} kind="stale"/>
      }
    }
  </Track>
}

view Outlook(slot: WatchedSlot, watch: Board) {
  promotion = slot.latest.promotion else return

  match promotion.expires {
    none => {
      <strong>"Doesn’t date"</strong>
      if time_words.find(promotion.wording) is some(phrase) {
        <span class="badge warning">"But it says “{phrase}”"</span>
      }
    }
    some(expiry) if slot.is_flagged => <Warning
      expiry={expiry}
      stale_minutes={slot.stale_minutes}
      watch={watch}
    />
    some(expiry) => {
      <strong>"True when someone is back"</strong>
      <small class="muted">"Until {uk_time.when(expiry, watch.now)}"</small>
    }
  }
}

view Warning(expiry: Minute, stale_minutes: Int?, watch: Board) {
  <strong class="danger">
    match stale_minutes {
      some(minutes) => "Stale for {uk_time.length(minutes)}"
      none => "Stale indefinitely"
    }
  </strong>
  <small class="muted">"From {uk_time.when(expiry, watch.now)}"</small>
  if expiry <= watch.now {
    <span class="badge danger">"Stale now, {uk_time.length(watch.now - expiry)} so far"</span>
  }
}
