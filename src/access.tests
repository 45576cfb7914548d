import server/access_test { Customer }
import server/scenarios { TestClient, anonymous }
import server/two_worlds
import ../share/shift_plans { Repeat }
import ./account { joined, signed_in }
import ./helpers/desk { seen_by }
import ./helpers/rota_calls { duties, gives_up, moves, plan_for, works }
import ./helpers/times { march, march_at }
import ./line_ups
import ./main { play }
import ./people { invited }
import ./rota { DaysOff, Plan }
import ./slots
import ./wording

// This fails if a user can see or change what's another's, or use what's only for staff. It finds
// each export by itself, and those that are listed here are meant for the whole desk.
test "each route keeps users apart" with scenarios {
  set_time_limit(5m)
  access_test.run(play, set_up_users, [
    :shared("/_calls/account/join"),
    :shared("/_calls/reset/*"),
    :shared("/_calls/board/tonight"),
    :shared("/_calls/history/of_slot"),
    :shared("/_calls/line_ups/*"),
    :shared("/_calls/rota/week"),
    :shared("/_calls/wording/*"),
  ])
}

// The test above lets a `:shared` route send anything. This one plays a scene twice, changing only
// a secret, and fails if any route then sends an outsider something different.
test "only a chief can tell what a member's email address is" with scenarios {
  set_time_limit(5m)
  two_worlds.run(play, worlds => {
    (admin, (bo, bo_id)) = (signed_in("admin"), invited("bo"))
    _ = worlds.secretly_either(
      owner: admin,
      outsiders: [bo, anonymous()],
      () => admin.post_call(Server.people.invite("Ann", "ann@example.com", :editor)),
      () => admin.post_call(Server.people.invite("Ann", "amy@example.com", :editor)),
    )
    use_the_rota(bo, bo_id)
    change_a_slot(bo, admin.send(Server.slots.add("Sport")))
  })
}

// What a chief may use comes after `except`, so that a route that's added later is refused too.
const only_for_admins = """
  /_calls/people/* except /_calls/people/list /_calls/people/invite /_calls/people/withdraw
  /_calls/people/set_disabled
  """

// This is called for each of two users, on one server. If the test can't make an export work, it
// prints a line to add here, and a release waits for that.
fn set_up_users(name: Str) -> Customer {
  ((user, user_id), signed_out, admin) = (invited(name), joined("old-{name}"), signed_in("admin"))
  expect signed_out.post("/_calls/sign_out", "").status() == 204
  ((clerk, _), (leaver, leaver_id)) =
    (invited("clerk-{name}", :chief), invited("left-{name}", :chief))
  use_the_rota(user, user_id)
  Customer {
    people: [user],
    staff: [copy admin, copy clerk],  // They may see every user's data.
    staff_only: ["/_calls/people/*", "/_calls/review/*", "/_calls/slots/*"],
    refused: [(signed_out, "/_calls/account/my_name"), (clerk, only_for_admins)],
    leavers: [(leaver, admin.new_call(Server.people.set_disabled(leaver_id, true)))],
  }
}

// The tests above can't make up a time of day, so they learn these calls from here.
fn use_the_rota(editor: TestClient, editor_id: Str) {
  for day in [2, 3, 4] { _ = editor.send(works(day, "06:00", "14:00")) }
  own = duties(editor).filter(duty => duty.is_mine)
  _ = editor.send(moves(own[0], "07:00", "14:00"))
  editor.send(gives_up(own[1]))
  _ = editor.send(Server.rota.clear(DaysOff { editor_id: none, first: march(4), last: march(4) }))
  for i, repeat in Repeat.all {
    plan = Plan { ..plan_for(8 + i, "06:00", "14:00"), editor_id, repeat, until: march(8 + i) }
    _ = editor.send(Server.rota.add(plan))
  }

  _ = editor.send(Server.rota.clear(DaysOff { editor_id, first: march(8), last: march(8) }))
}

// Nor can they make up a start that's still to come, or follow a slot's revisions.
fn change_a_slot(editor: TestClient, slot_id: Str) {
  editor.send(
    Server.line_ups.add_wording(
      slot_id,
      seen_by(editor, slot_id),
      march_at(9, "02:30"),
      none,
      "Highlights",
    )
  )
  editor.send(
    Server.line_ups.add_take_down(slot_id, seen_by(editor, slot_id), march_at(9, "12:00"))
  )
  editor.send(Server.line_ups.cancel(slot_id, seen_by(editor, slot_id), march_at(9, "12:00")))
  editor.send(Server.wording.replace(slot_id, seen_by(editor, slot_id), none, "Live"))
  editor.send(Server.wording.confirm(slot_id, seen_by(editor, slot_id), none))
  editor.send(Server.wording.take_down(slot_id, seen_by(editor, slot_id)))
  editor.send(Server.wording.undo(slot_id, seen_by(editor, slot_id)))
}
