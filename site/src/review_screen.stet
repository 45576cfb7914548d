// Where the chief reviews the stale hours by slot.
import icons { Icon }
import router
import time { Date }
import widgets/tabs
import ../../share/uk_time
import ../../src/review { Tally, Weeks }
import ./layout { Shell }
import ./review_figures { DailyChart, SlotTable }

const choices: List<Weeks> = [1, 4, 13]

view ReviewScreen(edit weeks: Weeks = 1, to: Date? = none) at "/review" in Shell {
  live found = await Server.review.stale_hours(@weeks, to)

  <title>"Stale hours"</title>
  <header>
    <hgroup>
      <h1>"Stale hours"</h1>
      <p>"{uk_time.day(@found.first)} to {uk_time.day(@found.last)} {@found.last.year}"</p>
    </hgroup>
    <div class="row">
      <button
        class="icon"
        aria-label="Earlier"
        on.click={router.push("/review?weeks={@weeks}&to={uk_time.days_after(@found.first, -1)}")}
      >
        <Icon name={icons.chevron_left}/>
      </button>
      <button
        class="icon"
        aria-label="Later"
        disabled={@found.last == @found.today}
        on.click={router.push(
          "/review?weeks={@weeks}&to={uk_time.days_after(@found.last, 7 * @weeks)}"
        )}
      >
        <Icon name={icons.chevron_right}/>
      </button>
    </div>
  </header>
  <tabs.Tabs
    id="period"
    aria-label="Period"
    items={choices}
    selected={@weeks}
    on.select={@weeks = value}
  >
    view label(count) { {count.with_noun("week", "weeks")} }
  </tabs.Tabs>
  <tabs.Panel id="period" class="stack review">
    <Totals total={@found.total}/>
    if @found.total.stale == 0 {
      <p class="alert success">"Nothing on the homepage was stale in this period."</p>
    } else {
      <DailyChart days={@found.first.through(@found.last)} minutes={@found.total.by_day}/>
    }
    <SlotTable slots={@found.slots}/>
  </tabs.Panel>
}

view Totals(total: Tally) {
  <dl class="stats">
    <div><dt>"Stale, over all slots"</dt><dd>{uk_time.length(total.stale)}</dd></div>
    <div><dt>"With the desk empty"</dt><dd>{uk_time.length(total.unwatched)}</dd></div>
    <div><dt>"With someone in"</dt><dd>{uk_time.length(total.stale - total.unwatched)}</dd></div>
    <div><dt>"Longest spell"</dt><dd>{uk_time.length(total.longest)}</dd></div>
  </dl>
}
