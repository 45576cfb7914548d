// The calls that enter, change and list desk hours, as in `ann.send(works(2, "06:00", "14:00"))`.
import calls { Edit, ExportCall, Seen }
import server/scenarios { TestClient, move_clock }
import ../../share/shift_plans { Times }
import ../../share/uk_time { Minute }
import ../rota { Duty, Plan }
import ./times { clock, march }

fn between(from: Str, to: Str) -> Times { Times { from: clock(from), to: clock(to) } }

pub fn plan_for(day: Int, from: Str, to: Str) -> Plan {
  Plan { editor_id: none, day: march(day), times: between(from, to), repeat: :once, until: none }
}

pub fn works(day: Int, from: Str, to: Str) -> ExportCall<Minute?> {
  Server.rota.add(plan_for(day, from, to))
}

pub fn moves(duty: Duty, from: Str, to: Str) -> ExportCall<Times> {
  Server.rota.change(duty.id, Edit.of(Times(duty.hours), between(from, to)))
}

pub fn gives_up(duty: Duty) -> ExportCall<()> { Server.rota.give_up(duty.id, Seen.of(duty.hours)) }

// Everyone's shifts in the scene's first week.
pub fn duties(editor: TestClient) -> List<Duty> { editor.send(Server.rota.week(march(1))).duties }

// Enters 06:00–14:00 for Monday at 06:00, so that all of it counts.
pub fn came_in_at_six(editor: TestClient) {
  move_clock(-3h)
  _ = editor.send(works(1, "06:00", "14:00"))
  move_clock(3h)
}
