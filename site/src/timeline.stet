// Draws spans of time along a track, whose whole width stands for `window`.
import ../../share/spans { Span }
import ../../share/uk_time { Minute }

fn percent(window: Span, minutes: Int) -> F64 {
  (10_000.0 * F64(minutes) / F64(window.minutes())).round() / 100.0
}

// Whatever a track shows is also said in words beside it, so screen readers skip it.
pub view Track(window: Span, unstaffed: [Span], now: Minute, children: view()) {
  <div class="track" aria-hidden="true">
    for gap in unstaffed key gap.start { <Bar window={window} span={gap} kind="unstaffed"/> }
    children()
    if window.has(now) {
      <div class="now-line" style.left="{percent(window, now - window.start)}%"></div>
    }
  </div>
}

pub view Bar(window: Span, span: Span, kind: Literal) {
  part = span.within(window) else return

  <div
    class="bar {kind}"
    style.left="{percent(window, part.start - window.start)}%"
    style.width="{percent(window, part.minutes())}%"
  ></div>
}

pub view Mark(window: Span, minute: Minute) {
  if window.has(minute) {
    <div class="mark" style.left="{percent(window, minute - window.start)}%"></div>
  }
}

// Labels up to six round hours. A midnight is labelled with its day.
pub view Axis(window: Span) {
  <div class="axis" aria-hidden="true">
    for tick in ticks(window) {
      <span style.left="{percent(window, tick - window.start)}%">
        if uk_time.time_of(tick).hour == 0 {
          {uk_time.day(uk_time.date_of(tick))}
        } else {
          {uk_time.clock(tick)}
        }
      </span>
    }
  </div>
}

// A label at either end would be cut off, so those are left out.
fn ticks(window: Span) -> List<Minute> {
  step = [1, 2, 3, 4, 6, 12].first_where(hours => window.minutes() <= hours * 60 * 6) else 24
  margin = window.minutes() / 20
  var found = List<Minute>()
  for hour in (window.start + margin).ceil_div(60)..=(window.end - margin).floor_div(60) {
    if uk_time.time_of(hour * 60).hour % step == 0 { found.push(hour * 60) }
  }

  found
}

pub view Key(kind: Literal, children: view()) {
  <span class="key"><span class="swatch {kind}"></span>children()</span>
}
