// Who is on the desk, and when.
import calls { Edit, Seen }
import time { Date }
import server/backend { Now, Tx, User }
import ../share/shift_plans { Repeat, Times }
import ../share/spans { Span }
import ../share/uk_time { Minute }
import ./account
import ./state { Shift, State }

// This keeps a mistyped year from filling the rota.
const max_days_ahead = 366

const no_length = "Those hours end as soon as they start."

pub data Duty { key id: Text, editor: Text, hours: Span, is_mine: Bool, may_change: Bool }

pub fn Duty.new(db: State, user: User, now: Minute, id: Str, shift: Shift) -> Duty {
  Duty {
    id,
    editor: account.name_of(db, shift.editor_id),
    hours: shift.hours,
    is_mine: shift.editor_id == user.id,
    may_change: shift.hours.end > now
      and state.may_change_hours(user.id, user.role, shift.editor_id),
  }
}

pub data Week { now: Minute, days: List<Date>, duties: List<Duty> }

// The seven days from `first`, or else from today.
export query week(user: User, db: State, now: Now, first: Date?) -> Week {
  minute = uk_time.minute_of(now)
  first_day = first else uk_time.date_of(minute)
  last_day = uk_time.days_after(first_day, 6)
  shifts = db.shifts_within(user, spans.of_days(first_day, last_day))
  Week {
    now: minute,
    days: first_day.through(last_day),
    duties: shifts.map(((id, shift)) => Duty(db, user, minute, id, shift)),
  }
}

// The hours are the caller's own unless there's an `editor_id`.
pub data Plan { editor_id: Text?, day: Date, times: Times, repeat: Repeat, until: Date? }

// Saves all of the plan's shifts, or none of them. It has none on a night when the clocks skip
// its hours. If its start had passed, this returns the minute that it counts from instead.
export mutation add(_: User, edit db: State, edit tx: Tx, plan: Plan) -> Minute? {
  editor_id: Text = plan.editor_id else tx.user_id
  if not (tx.members.get(editor_id) is some(member)
      and not member.disabled
      and not member.invited) {
    fail calls.invalid("Only someone who can sign in can be on the rota.")
  }

  days = plan.days(uk_time.date_of(uk_time.minute_of(tx.now)))
  shifts = days.filter_map(day => plan.times.starting_on(day))
  if shifts.is_empty() { fail calls.invalid(no_length) }
  var counts_from: Minute? = none
  for hours in shifts {
    saved = db.add_shift(edit tx, editor_id, hours)
    if saved.start != hours.start { counts_from = saved.start }
  }

  counts_from
}

fn Plan.days(self, today: Date) -> List<Date> {
  until = if @repeat is :once { some(@day) } else { @until }
  last = until else fail calls.invalid("Choose the last day to repeat them on.")
  if time.days_between(today, @day) < -1 { fail calls.invalid("That day is already over.") }
  if time.days_between(today, last) > max_days_ahead {
    fail calls.invalid("The rota only goes a year ahead.")
  }

  days = @repeat.days(@day, last)
  if days.is_empty() {
    fail calls.invalid("There are no such days between those dates.")
  }

  days
}

export mutation change(
  _: User,
  edit db: State,
  edit tx: Tx,
  id: Text,
  times: Edit<Times>,
) -> Times {
  saved = db.shift_to_change(tx, id).hours
  hours = times.over(Times(saved)).in_place_of(saved) else fail calls.invalid(no_length)
  Times(db.move_shift(tx, id, hours))
}

// A shift that has begun ends now, and any other is removed.
export mutation give_up(_: User, edit db: State, edit tx: Tx, id: Text, seen: Seen<Span>) {
  seen.check_unchanged(db.shift_to_change(tx, id).hours)
  db.give_up_shift(tx, id)
}

// Gives up the shifts that start on these days, as for a holiday, and returns how many there were.
export mutation clear(_: User, edit db: State, edit tx: Tx, days_off: DaysOff) -> Int {
  DaysOff { editor_id, first, last } = days_off
  count = db.give_up_shifts(tx, editor_id else tx.user_id, spans.of_days(first, last))
  if count == 0 {
    fail calls.invalid("There are no hours to clear between those dates.")
  }

  count
}

pub data DaysOff { editor_id: Text?, first: Date, last: Date }
