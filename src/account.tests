// Scenes get their users from `joined`, `signed_in` and `join_by_form`, and from `invited` in
// people.tests. Those stay where Stet's guide says they are, and other helpers are in helpers/.
import tasks
import test_tabs { BrowserTab, open_tab }
import server/scenarios {
  Checkpoint, Reply, TestClient, anonymous, as_user, becomes_true, checkpoint, last_as_reply,
}
import ./board
import ./helpers/desk { seen_by }
import ./history
import ./main { play }
import ./people { invited }
import ./slots
import ./wording

// `Server.FILE.NAME(…)` makes the call that the page would. A client's `send` sends it and returns
// the result, or fails as it would on the page. `post_call` returns the whole reply.
pub fn joined(name: Str) -> TestClient {
  if not anyone_may_join { return invited(name).0 }
  since = checkpoint()
  _ = post_join(name, none)
  as_user(name).with_login(post_join(name, mailed_code(name, since)))
}

fn post_join(name: Str, code: Text?) -> Reply {
  anonymous().post_call(Server.account.join(name, "{name}@example.com", "a-password", code))
}

// Returns the code in the newest mail to them, which starts with that or with a link that ends in
// it.
pub fn mailed_code(name: Str, since: Checkpoint) -> Text {
  to_them: Text = "MAIL {name.lower_ascii()}@example.com"
  expect becomes_true(20s, () => not since.outgoing_calls(to_them).is_empty())
  line = copy last_as_reply(since.outgoing_calls(to_them)).body.lines()[0]
  Text(line.cut('#').1 else line)
}

// The settings in `play` add an admin, who is `signed_in("admin")`.
pub fn signed_in(name: Str) -> TestClient {
  signing_in = Server.account.sign_in("{name}@example.com", "a-password")
  as_user(name).with_login(anonymous().post_call(signing_in))
}

pub fn join_by_form(tab: BrowserTab, name: Str) {
  if not anyone_may_join {
    _ = invited(name)
    return sign_in_by_form(tab, name, "a-password")
  }

  tab.click("Create an account")
  tab.type("Email", "{name}@example.com")
  tab.type("Name", name)
  tab.type("Password", "a-password")
  since = checkpoint()
  tab.click("Join")
  tab.type("Code", mailed_code(name, since))
  tab.click("Join")
}

pub fn sign_in_by_form(tab: BrowserTab, name: Str, password: Str) {
  tab.type("Email", "{name}@example.com")
  tab.type("Password", password)
  tab.click("Sign in")
}

test "signing in takes the right password, which its owner can change" with scenarios, test_tabs {
  play(() => {
    (_, tab) = (joined("ann"), open_tab("/"))
    sign_in_by_form(tab, "ann", "a-wrong-one")
    expect tab.is_visible("Those details don't match an account.")
    sign_in_by_form(tab, "ann", "a-password")
    tab.visit("/account")
    tab.type("Current password", "a-password")
    tab.type("New password", "another-password")
    tab.click("Change password")
    expect tab.is_visible("Your password has been changed.")
  })
}

test "nobody joins without the code that was mailed to their address" with scenarios {
  play(() => {
    since = checkpoint()
    _ = post_join("ann", none)
    code = if anyone_may_join { mailed_code("ann", since) } else { "" }
    refusal = if anyone_may_join { "That code is wrong" } else { "You need an invitation" }
    expect post_join("bo", code).contains(refusal)
    expect anonymous().send(Server.account.sign_in("bo@example.com", "a-password")) fails _
  })
}

test "an editor changes the name that colleagues see" with scenarios, test_tabs {
  play(() => {
    ann = joined("ann")
    tab = ann.open_tab("/account")
    tab.type("Your name", "Ann Okafor")
    tab.click("Change name")
    expect ann.send(Server.account.my_name()) == "Ann Okafor"
  })
}

// ## Names

fn renames(from: Str, to: Str) -> calls.ExportCall<UserName> {
  Server.account.rename(Edit.of(from, to))
}

test "an editor can't take a colleague's name, and so can't sign an entry with it" with scenarios {
  play(() => {
    (ann, bo) = (joined("ann"), joined("bo"))
    _ = ann.send(renames("ann", "Ed 0"))
    _ = bo.send(renames("bo", "Ed 1"))
    for name in ["Ed 1", " ed  1 ", "Ed\u{200b} 1"] {
      expect ann.send(renames("Ed 0", name)) fails e
        and e.message == "Someone is already called Ed 1."
    }

    hero = signed_in("admin").send(Server.slots.add("Hero"))
    ann.send(Server.wording.replace(hero, seen_by(bo, hero), none, "Watch now"))
    expect bo.send(Server.board.tonight()).slots[0].latest.editor == "Ed 0"
  })
}

test "an editor can't take a name that only looks like a colleague's" with scenarios {
  play(() => {
    (ann, bo) = (joined("ann"), joined("bo"))
    _ = bo.send(renames("bo", "Ed 1"))

    // These have a small L, a Cyrillic E, an empty Braille cell, and a mark that reverses the rest.
    disguises = ["Ed l", "\u{415}d 1", "Ed 1\u{2800}", "\u{202e}1 dE\u{202c}"]
    for name in disguises {
      expect ann.send(renames("ann", name)) fails e and e.kind is :invalid
    }
  })
}

test "an editor can't hide who made their entries with a name that doesn't show" with scenarios {
  play(() => {
    ann = joined("ann")
    for name in ["\u{ad}", "\u{3164}", "\u{2800}"] {
      expect ann.send(renames("ann", name)) fails e and e.kind is :invalid
    }
  })
}

test "an entry stays with its editor when a colleague takes their old name" with scenarios {
  play(() => {
    (ann, bo) = (joined("ann"), joined("bo"))
    hero = signed_in("admin").send(Server.slots.add("Hero"))
    ann.send(Server.wording.replace(hero, seen_by(bo, hero), none, "Watch now"))
    _ = ann.send(renames("ann", "Ann"))
    _ = ann.send(renames("Ann", "Ann Okafor"))
    _ = bo.send(renames("bo", "ann"))
    bo.send(Server.wording.confirm(hero, seen_by(bo, hero), none))
    expect bo.send(Server.history.of_slot(hero, none)).lines.map(line => line.entry.editor)
      == ["ann", "Ann Okafor", "Admin"]
  })
}

test "of three people who claim a name at once, one gets it" with scenarios {
  play(() => {
    simulate(only: [], () => {
      admin = signed_in("admin")
      racing = [
        joined("ann").new_call(renames("ann", "Sam")),
        admin.new_call(renames("Admin", "Sam")),
        admin.new_call(Server.people.invite("Sam", "sam@example.com", :editor)),
      ]
      statuses = tasks.map_index(3, i => racing[i].send().status())
      expect statuses.sorted() == [200, 400, 400]
      expect admin.send(Server.people.list()).count(person => person.name == "Sam") == 1
    })
  })
}
