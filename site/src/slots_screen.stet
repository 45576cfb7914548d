// Where the chief arranges the homepage's slots.
import ../../src/slots
import ./layout { Shell }

view SlotsScreen() at "/slots" in Shell {
  live all = await Server.slots.list()

  <title>"Slots"</title>
  <h1>"Slots"</h1>
  <NewSlotForm/>
  <ul class="list">
    for slot in @all { <li class="slot-name">{slot.name}</li> }
  </ul>
}

view NewSlotForm() {
  <form
    class="row"
    on.submit={
      _ = await Server.slots.add(form)
      form.reset()
    }
  >
    <div>
      <input name="name" aria-label="New slot" placeholder="Such as Hero or Sport" required/>
    </div>
    <button class="primary">"Add slot"</button>
  </form>
}
