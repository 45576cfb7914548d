// Where the chief arranges the homepage's slots.
import editing { Draft }
import extra/sortable { Sortable }
import ../../src/slots { ListedSlot }
import ./layout { Name, Shell }

view SlotsScreen() at "/slots" in Shell {
  live all = await Server.slots.list()
  live in_use = with_pending_moves(@all.filter(slot => not slot.is_retired))
  live retired = @all.filter(slot => slot.is_retired)

  <title>"Slots"</title>
  <header>
    <hgroup>
      <h1>"Slots"</h1>
      <p>
        "Drag these into the homepage’s order. An empty slot can be retired, and keeps its history."
      </p>
    </hgroup>
    <NewSlotForm/>
  </header>
  if @in_use.is_empty() {
    <p class="empty">"Add a slot for each place on the homepage that carries a promotion."</p>
  }
  <Sortable
    items={@in_use}
    id={slot => slot.id}
    name={slot => slot.name}
    label="Slots"
    by_handle_only={true}
    on.move={Server.slots.move(value.id, value.before)}
  >
    view row(slot) { <SlotRow slot={slot}/> }
  </Sortable>
  if not @retired.is_empty() {
    <h2>"Retired"</h2>
    <ul class="list">
      for slot in @retired { <li><SlotRow slot={slot}/></li> }
    </ul>
  }
}

// A dropped row stays where it was put while its move is being saved.
fn with_pending_moves(saved: [ListedSlot]) -> List<ListedSlot> {
  var order: List<ListedSlot> = saved
  for pending in Server.slots.move.pending {
    from = order.find_where(slot => slot.id == pending.args.id) else continue
    moved = order.remove(from)
    order.insert(order.find_where(slot => pending.args.before == slot.id) else order.size, moved)
  }

  order
}

view SlotRow(slot: ListedSlot) {
  var is_renaming = false

  <div class="row slot-row">
    if @is_renaming {
      <RenameForm slot={slot} on.close={@is_renaming = false}/>
    } else {
      <strong class="slot-name"><Name text={slot.name}/></strong>
      if not slot.has_wording {
        verb = if slot.is_retired { "Bring back" } else { "Retire" }
        <button
          class="ghost small"
          aria-label="{verb} {slot.name}"
          on.click={await Server.slots.set_retired(slot.id, not slot.is_retired)}
        >
          {verb}
        </button>
      }
      <button class="ghost small" aria-label="Rename {slot.name}" on.click={@is_renaming = true}>
        "Rename"
      </button>
    }
  </div>
}

view RenameForm(slot: ListedSlot, on.close) {
  var draft = Draft.of(slot.name)

  <form
    class="row"
    edits={edit @draft}
    key={slot.id}
    on.submit={
      await Server.slots.rename(slot.id, form)
      on.close()
    }
  >
    <div><input aria-label="Name" dir="auto" value={edit @draft} required autofocus/></div>
    <button>"Save"</button>
    <button type="button" class="ghost" on.click={on.close()}>"Cancel"</button>
  </form>
}

view NewSlotForm() {
  <form
    class="row"
    on.submit={
      _ = await Server.slots.add(form)
      form.reset()
    }
  >
    <div>
      <input
        name="name"
        aria-label="New slot"
        dir="auto"
        placeholder="Such as Hero or Sport"
        required
      />
    </div>
    <button class="primary">"Add slot"</button>
  </form>
}
