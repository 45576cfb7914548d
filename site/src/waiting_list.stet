// The changes that are lined up for a slot, as its row and its dialogs list them.
import ../../share/uk_time { Minute }
import ../../src/board { ShownChange }
import ./entry_text { lifespan, Query }
import ./layout { Name }

pub view WaitingList(
  title: Str = "Lined up",
  changes: [ShownChange],
  now: Minute,
  buttons: view(ShownChange) = view(_change) {},
) {
  if changes.is_empty() { return }

  <small class="waiting-title">{title}</small>
  <ol class="waiting" aria-label={title}>
    for change in changes {
      <li>
        <WaitingChange change={change} now={now}/>
        buttons(change)
      </li>
    }
  </ol>
}

view WaitingChange(change: ShownChange, now: Minute) {
  <strong class="starts">{uk_time.when(change.starts, now)}</strong>
  <div class="what">
    if change.promotion is some(promotion) {
      <span class="words" dir="auto">{promotion.wording}</span>
    } else {
      <span class="words muted">"Take-down"</span>
    }
    <small class="muted">
      "Lined up by " <Name text={change.editor}/> " at {uk_time.when(change.lined_up_at, now)}. "
      {lifespan(change.promotion, now)}
    </small>
    <Query promotion={change.promotion}/>
  </div>
}
