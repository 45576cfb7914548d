// The top of the board, which gives the verdict and says when the desk is empty.
import icons { Icon }
import locale
import ../../share/direction { isolated }
import ../../share/uk_time
import ../../src/board { Board }

pub view NightBanner(watch: Board, is_out_of_date: Bool) {
  (now, starts, ends) = (watch.now, watch.night.starts, watch.night.ends)

  <div class="banner sky">
    <hgroup>
      <p>"{uk_time.day(uk_time.date_of(now))}, {uk_time.clock(now)} UK time"</p>
      <h1>
        if is_out_of_date { "This board is out of date" } else { {verdict(watch)} }
      </h1>
    </hgroup>
    <dl>
      <div>
        <dt><Icon name={icons.moon}/>"Last out"</dt>
        if starts == now {
          <dd>"Already gone"</dd>
          <dd>"The desk is empty"</dd>
        } else {
          <dd>{uk_time.when(starts, now)}</dd>
          <dd>{locale.list(watch.last_out.map(name => isolated(name)))}</dd>
        }
      </div>
      <div>
        <dt><Icon name={icons.sunrise}/>"Next in"</dt>
        if ends is some(back) {
          <dd>{uk_time.when(back, now)}</dd>
          <dd>{locale.list(watch.next_in.map(name => isolated(name)))}</dd>
        } else {
          <dd>"Nobody is due"</dd>
          <dd>"Anything that expires is flagged. "<a href="/rota">"Enter desk hours"</a></dd>
        }
      </div>
      if ends is some(back) {
        <div>
          <dt><Icon name={icons.hourglass}/>"Unwatched for"</dt>
          <dd>
            {uk_time.length(back - starts)} if starts == now { " more" }
          </dd>
        </div>
      }
    </dl>
  </div>
}

fn verdict(watch: Board) -> Text {
  flagged = watch.slots.count(slot => slot.is_flagged)
  if flagged > 0 {
    return "{flagged.with_noun("slot", "slots")} will be stale before anyone is back"
  }

  if watch.slots.all(slot => slot.latest.promotion is none and slot.waiting.is_empty()) {
    return "Nothing to watch yet"
  }

  "Everything will still be true when someone is back"
}
