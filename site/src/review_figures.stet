// The review's chart of days, and its table of slots.
import fields
import time { Date }
import extra/data_table
import widgets/tooltips
import ../../share/uk_time
import ../../src/review { SlotTally }
import ./layout { Name }

fn percent(part: Int, whole: Int) -> Int {
  if whole == 0 { 0 } else { (100 * part).ceil_div(whole) }
}

// Beyond a week there's only room to label some days, and the rest have tooltips.
pub view DailyChart(days: [Date], minutes: [Int]) {
  worst = minutes.max() else 0
  label_every = if days.size <= 7 { 1 } else { days.size.ceil_div(4) }

  <h2>"By day"</h2>
  <ol class="chart" class.crowded={label_every > 1}>
    for i, day in days key i {
      summary = "{uk_time.day(day)}: {uk_time.length(minutes[i])}"
      <li data-tip={summary} aria-label={summary}>
        <div class="column" style.height="{percent(minutes[i], worst)}%">
          if minutes[i] > 0 and (label_every == 1 or minutes.find(worst) == i) {
            <span class="amount">{uk_time.length(minutes[i])}</span>
          }
        </div>
        if i % label_every == 0 { <span class="date">{uk_time.day(day)}</span> }
      </li>
    }
  </ol>
  <tooltips.Tooltips/>
}

data Line {
  id: Text,
  name: Text,
  is_retired: Bool,
  stale: Int,
  unwatched: Int,
  spells: Int,
  longest: Int,
}

Line is fields.Fields

fn Line.new(slot: SlotTally) -> Line {
  SlotTally { id, name, is_retired, tally } = slot
  review.Tally { stale, unwatched, spells, longest, .. } = tally
  Line { id, name, is_retired, stale, unwatched, spells, longest }
}

pub view SlotTable(slots: [SlotTally]) {
  live lines = slots.map(slot => Line(slot))
  live worst = @lines.map(line => line.stale).max() else 0
  live columns = [
    data_table.column("name", "Slot", cell_class: "wrap"),
    data_table.column("stale", "Stale"),
    data_table.column("unwatched", "Desk empty"),
    data_table.column("spells", "Spells"),
    data_table.column("longest", "Longest"),
  ]
  live table =
    data_table.table(@lines, line => line.id, @columns, default_sort: "-stale", is_paged: false)

  <h2>"By slot"</h2>
  <data_table.Table table={@table} label="Stale hours by slot" empty="There are no slots yet.">
    view cell(line, field) {
      match field {
        "name" => {
          <a href="/history/{line.id}"><Name text={line.name}/></a>
          if line.is_retired { " " <span class="badge">"Retired"</span> }
        }
        "stale" => <span class="measure">
          <span class="meter">
            <span style.width="{percent(line.stale, @worst)}%"></span>
          </span>
          <strong>{uk_time.length(line.stale)}</strong>
        </span>
        "unwatched" => "{uk_time.length(line.unwatched)}"
        "longest" => "{uk_time.length(line.longest)}"
        else => "{line.spells}"
      }
    }
  </data_table.Table>
}
