// What one slot has said, who recorded it, and when it was stale.
import ../../share/uk_time { Minute }
import ../../src/history { Line }
import ./entry_text { Byline, lifespan, Quoted }
import ./layout { Name, Shell }

view HistoryScreen(id: Text, before: Int? = none) at "/history/{id}" in Shell {
  live slot = await Server.history.of_slot(id, before)

  <title>{@slot.name}</title>
  <header>
    <hgroup>
      <h1><Name text={@slot.name}/></h1><p>"All that this slot has said, newest first."</p>
    </hgroup>
    if @slot.is_retired { <span class="badge">"Retired"</span> }
  </header>
  <ol>
    for line in @slot.lines key line.entry.number { <HistoryLine line={line} now={@slot.now}/> }
  </ol>
  <nav class="row" aria-label="Pages">
    if before is not none { <a href="/history/{id}">"Newest entries"</a> }
    if @slot.older is some(older) { <a href="/history/{id}?before={older}">"Older entries"</a> }
  </nav>
}

view HistoryLine(line: Line, now: Minute) {
  <li class.went-stale={line.stale is not none}>
    <Quoted entry={line.entry}/>
    <small class="muted">
      <Byline entry={line.entry} now={now}/>". {lifespan(line.entry.promotion, now)}"
    </small>
    if line.stale is some(spell) {
      length = uk_time.length(spell.minutes())
      <span class="badge danger">
        if line.is_latest { "Stale for {length} so far" } else { "Was stale for {length}" }
      </span>
    }
  </li>
}
