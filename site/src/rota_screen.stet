// A week of everyone's desk hours, and the gaps between them.
import calls
import icons { Icon }
import time { Date }
import widgets/dialog
import ../../share/direction { isolated }
import ../../share/night
import ../../share/spans { Span }
import ../../share/uk_time { Minute }
import ../../src/rota { Duty, Week }
import ./hours_forms { AddHoursDialog, ChangeHoursDialog, ClearDaysDialog }
import ./layout { Name, Shell }
import ./timeline { Axis, Bar, Key, Track }
import ../../src/account

// The days share one axis, which mustn't be that of a day on which the clocks change.
const new_year = Date { year: 2000, month: 1, day: 1 }
const ordinary_day: Span = spans.of_days(new_year, new_year)

view RotaScreen(from: Date? = none) at "/rota" in Shell {
  live week = await Server.rota.week(from)
  live is_chief = await Server.account.is_chief()
  live today = uk_time.date_of(@week.now)
  live first = from else @today
  var is_adding = false
  var is_clearing = false

  <title>"Desk hours"</title>
  <header>
    <hgroup>
      <h1>"Desk hours"</h1>
      <p>"The board goes by these to tell when someone is next in. All times are UK time."</p>
    </hgroup>
    <div class="row">
      <button class="ghost" on.click={@is_clearing = true}>"Clear days"</button>
      <button class="primary" on.click={@is_adding = true}>
        <Icon name={icons.plus}/>"Add hours"
      </button>
    </div>
  </header>
  <div class="row">
    <a class="button icon" href="/rota?from={uk_time.days_after(@first, -7)}" aria-label="Earlier">
      <Icon name={icons.chevron_left}/>
    </a>
    <a class="button" href="/rota">"From today"</a>
    <a class="button icon" href="/rota?from={uk_time.days_after(@first, 7)}" aria-label="Later">
      <Icon name={icons.chevron_right}/>
    </a>
    <div class="row end legend">
      <Key kind="mine">"You"</Key>
      <Key kind="colleague">"A colleague"</Key>
      <Key kind="unstaffed">"Desk empty"</Key>
    </div>
  </div>
  <div class="panel">
    <div class="scale"><Axis window={ordinary_day}/></div>
    for day in @week.days key day.day_number() { <DayOfRota week={@week} day={day}/> }
  </div>
  if @is_clearing {
    <ClearDaysDialog is_chief={@is_chief} on.close={@is_clearing = false}/>
  }
  if @is_adding {
    <AddHoursDialog
      day={if @first < @today { @today } else { @first }}
      is_chief={@is_chief}
      on.close={@is_adding = false}
    />
  }
}

view DayOfRota(week: Week, day: Date) {
  live window = spans.of_days(day, day)
  live duties = week.duties.filter(duty => duty.hours.within(@window) is not none)
  live gaps = night.all_within(@duties.map(duty => duty.hours), @window)

  <div class="day">
    <hgroup>
      <h2>{uk_time.day(day)}</h2>
      <p>
        if @gaps.is_empty() {
          "Staffed all day"
        } else {
          "Empty for {uk_time.length(@gaps.sum(gap => gap.minutes()))}"
        }
      </p>
    </hgroup>
    <ul>
      for duty in @duties {
        <DutyRow duty={duty} window={@window} gaps={@gaps} now={week.now}/>
      }
      if @duties.is_empty() {
        <li>
          <div class="duty"><p class="muted">"Nobody is in"</p></div>
          <Track window={@window} unstaffed={@gaps} now={week.now}/>
        </li>
      }
    </ul>
  </div>
}

view DutyRow(duty: Duty, window: Span, gaps: [Span], now: Minute) {
  live hours = "{duty.hours.clocks()} on {uk_time.day(uk_time.date_of(duty.hours.start))}"
  live label = "{duty.editor}, {@hours}"
  live has_begun = duty.hours.start < now
  live decision = calls.deciding_on(duty.hours)
  var is_changing = false

  <li>
    <div class="duty">
      <p>
        <strong><Name text={duty.editor}/></strong>" "
        <span class="muted number">{duty.hours.clocks()}</span>
      </p>
      if duty.may_change {
        verb = if @has_begun { "End now" } else { "Remove" }
        <button class="ghost small" aria-label="Change {@label}" on.click={@is_changing = true}>
          "Change"
        </button>
        <button
          class="ghost small"
          aria-label="{verb} {@label}"
          on.click={
            question = if @has_begun { "End these hours now?" } else { "Remove these hours?" }
            detail = "{isolated(duty.editor)}, {@hours}"
            if await dialog.confirm(question, detail: detail, accept: verb, is_destructive: true) {
              await Server.rota.give_up(duty.id, @decision.seen)
            }
          }
        >
          {verb}
        </button>
      }
    </div>
    <Track window={window} unstaffed={gaps} now={now}>
      <Bar
        window={window}
        span={duty.hours}
        kind={if duty.is_mine { "mine" } else { "colleague" }}
      />
    </Track>
    if @is_changing {
      <ChangeHoursDialog duty={duty} on.close={@is_changing = false}/>
    }
  </li>
}
