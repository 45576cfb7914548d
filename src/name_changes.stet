// How people get their names. An entry is shown under its editor's name, so no two may be alike.
part of state

pub fn State.set_name(edit self, id: Str, name: UserName) {
  claim fails
    == (likeness.shows_nothing(name)
      or likeness.has_direction_mark(name)
      or (old self).is_colleagues_name(id, name))
  claim if succeeds {
    @names.row(id) == name and @names.differs_only_at(old @names, id)
  }

  if likeness.shows_nothing(name) { fail calls.invalid("Enter a name.", field: "name") }
  if likeness.has_direction_mark(name) {
    fail calls.invalid("That name has hidden characters. Type it afresh.", field: "name")
  }

  if @namesake(id, name) is some(taken) {
    fail calls.invalid("Someone is already called {isolated(taken)}.", field: "name")
  }

  @names.put(id, name)
}

// This finds a free name, since an admin is added when nobody is there to choose another.
pub fn State.name_new_admin(edit self, id: Str) {
  var name: UserName = "Admin", number = 1
  while @namesake(id, name) is not none {
    number += 1

    // allow(slow-guard): the name is only a few letters long.
    name = "Admin {number}"
  }

  @set_name(id, name) catch _ { panic("the name is plain, and free") }
}

// Returns the name of someone else who could be taken for `name`.
fn State.namesake(self, id: Str, name: Str) -> Text? {
  claim (result is not none) == @is_colleagues_name(id, name)

  for (other_id, other) in @names.all().to_list() {
    if other_id != id and likeness.are_alike(other, name) { return other }
  }

  none
}

spec fn State.is_colleagues_name(self, id: Str, name: Str) -> Bool {
  any (other_id, other) in @names.entries() { other_id != id and likeness.are_alike(other, name) }
}
