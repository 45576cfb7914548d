// The dialogs for entering desk hours, changing them and clearing them.
import editing { Draft }
import time { Date, TimeOfDay }
import widgets/dialog
import widgets/toasts
import ../../share/direction { isolated }
import ../../share/shift_plans { Repeat, Times }
import ../../share/spans { Span }
import ../../share/uk_time
import ../../src/people
import ../../src/rota { DaysOff, Duty, Plan }
import ./layout { Field, Name }

pub view AddHoursDialog(day: Date, is_chief: Bool, on.close) {
  var draft = Draft<Plan>.blank().preset((edit new) => {
    new.day.set(day)
    new.repeat.set(:once)
  })

  <dialog.AlertDialog aria-label="Add desk hours" on.close={on.close()}>
    <form
      edits={edit @draft}
      key={1}
      on.submit={
        counts_from = await Server.rota.add(form)
        toasts.show("Those hours are on the rota.", kind: :success)
        if counts_from is some(start) { say_they_count_from(uk_time.time_of(start)) }
        on.close()
      }
    >
      <h2>"Add desk hours"</h2>
      if is_chief { <EditorField editor_id={edit @draft.editor_id}/> }
      <Field label="Day" type="date" value={edit @draft.day} required/>
      <TimesFields
        times={edit @draft.times}
        hours={@draft.times.value()?.starting_on(@draft.day.value() else day)}
      />
      <div class="pair">
        <label>
          "Repeat"
          <select value={edit @draft.repeat}>
            for repeat in Repeat.all { <option value={repeat.name}>{repeat.label}</option> }
          </select>
        </label>
        if @draft.repeat.value() is not some(:once) {
          <Field label="Last day" type="date" value={edit @draft.until} required/>
        }
      </div>
      <footer>
        <button type="button" on.click={on.close()}>"Cancel"</button>
        <button class="primary">"Save hours"</button>
      </footer>
    </form>
  </dialog.AlertDialog>
}

pub view ClearDaysDialog(is_chief: Bool, on.close) {
  var draft = Draft<DaysOff>.blank()

  <dialog.AlertDialog aria-label="Clear some days" on.close={on.close()}>
    <form
      edits={edit @draft}
      key={1}
      on.submit={
        count = await Server.rota.clear(form)
        toasts.show("{count.with_noun("shift is", "shifts are")} off the rota.")
        on.close()
      }
    >
      <h2>"Clear some days"</h2>
      <p class="muted">
        "For a holiday or a new pattern, this removes the shifts that start on these days."
      </p>
      if is_chief { <EditorField editor_id={edit @draft.editor_id}/> }
      <div class="pair">
        <Field label="First day" type="date" value={edit @draft.first} required/>
        <Field label="Last day" type="date" value={edit @draft.last} required/>
      </div>
      <footer>
        <button type="button" on.click={on.close()}>"Cancel"</button>
        <button class="danger">"Clear them"</button>
      </footer>
    </form>
  </dialog.AlertDialog>
}

view EditorField(edit editor_id: Draft<Text?>) {
  live everyone = Server.people.list()

  <label>
    "Who"
    <select value={edit @editor_id}>
      <option value="">"Me"</option>
      for person in (@everyone else []) if not person.is_disabled and not person.is_invited {
        <option value={person.id}>{isolated(person.name)}</option>
      }
    </select>
  </label>
}

pub view ChangeHoursDialog(duty: Duty, on.close) {
  live day = uk_time.date_of(duty.hours.start)
  var draft = Draft.of(Times(duty.hours))
  live hours = @draft.value()?.in_place_of(duty.hours)

  <dialog.AlertDialog aria-label="Change desk hours" on.close={on.close()}>
    <form
      edits={edit @draft}
      key={duty.id}
      on.submit={
        asked = @hours.map(hours => Times(hours).from)
        await Server.rota.change(duty.id, form)

        // The draft now has the times as they were saved.
        if @draft.from.value() is some(saved) and asked != saved { say_they_count_from(saved) }
        on.close()
      }
    >
      <h2><Name text={duty.editor}/>" on {uk_time.day(@day)}"</h2>
      <TimesFields times={edit @draft} hours={@hours}/>
      <footer>
        <button type="button" on.click={on.close()}>"Cancel"</button>
        <button class="primary">"Save hours"</button>
      </footer>
    </form>
  </dialog.AlertDialog>
}

fn say_they_count_from(start: TimeOfDay) {
  toasts.show("Those hours count from {start.hour.zero_pad(2)}:{start.minute.zero_pad(2)}.")
}

// Typing 05:00 for 17:00 would staff the whole night, so this says what the times come to.
view TimesFields(edit times: Draft<Times>, hours: Span?) {
  <div class="pair">
    <Field label="From" type="time" value={edit @times.from} required/>
    <Field label="To" type="time" value={edit @times.to} required/>
  </div>
  if @times.value() is some(typed) and hours is some(span) {
    <p class="muted" role="status">
      "That’s {uk_time.length(span.minutes())}"
      if typed.is_overnight() { ", ending the next day." } else { "." }
    </p>
  }
}
