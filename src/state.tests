// These tests break each rule in `State.rules` on purpose. The mutations never do, so nothing else
// would notice if a rule were weakened or removed.

import ./room { guest, room_open, span }

// Every change is made during night 10.
const change_time = Moment.epoch() + 24h * 10 + 18h

// Ana's room is available from night 1 to night 29, and Bea's never is.
fn sample_state() -> State {
  var sample = State {}
  sample.families.insert("ana", Family { number: 1, room: room_open(1, 30) })
  sample.families.insert("bea", Family { number: 2 })
  sample
}

fn edit_room(edit db: State, family_id: Str, change: fn(edit Room)) {
  _ = db.families.update(family_id, family => change(edit family.room))
}

// Returns the name of the first rule that this edit breaks, or "" if it's allowed.
fn broken_by(user_id: Str, make_edit: fn(edit State)) -> Text {
  role = if user_id == "office" { Role.coordinator } else { Role.family }
  before = sample_state()
  var after = copy before, tx = saved_state.fake_tx(user_id, change_time, role.rank())
  make_edit(edit after)
  saved_state.run_rules(before, after, edit tx)
  if tx.broken_rule is some(rule) { "{rule.text()}" } else { "" }
}

test "only the office sets someone else's name" {
  expect broken_by("office", db => db.names.put("ana", "Ana")) == ""
  expect broken_by("bea", db => db.names.put("ana", "Ana"))
    == "only the office sets someone else's name"
}

test "only the office adds or retires a family" {
  rule = "only the office adds or retires a family"
  expect broken_by("office", db => db.families.put("cruz", Family { number: 3 })) == ""
  expect broken_by("cruz", db => db.families.put("cruz", Family { number: 3 })) == rule
  expect broken_by("bea", db => db.families.put("bea", Family { number: 0 })) == rule
  expect broken_by("office", db => db.families.remove("bea")) == rule
}

test "only a family sets its diets" {
  vegan = Family { number: 2, diets: [:vegan] }
  expect broken_by("bea", db => db.families.put("bea", vegan)) == ""
  expect broken_by(each("ana", "office"), db => db.families.put("bea", vegan))
    == "only a family sets its diets"
}

test "only a family sets its contact details" {
  contact = Private("ana", Contact { phone: "5555 0101" })
  expect broken_by("ana", db => db.contacts.put("ana", contact)) == ""
  expect broken_by(each("bea", "office"), db => db.contacts.put("ana", contact))
    == "only a family sets its contact details"
}

test "only a family makes its room available" {
  expect broken_by("bea", db => edit_room(edit db, "bea", it => it.open(span(10, 12)))) == ""
  expect broken_by(
    each("ana", "office"),
    db => edit_room(edit db, "bea", it => it.open(span(10, 12))),
  ) == "only a family makes its room available"
}

test "a night that has passed isn't opened or closed" {
  rule = "a night that has passed isn't opened or closed"
  expect broken_by("bea", db => edit_room(edit db, "bea", it => it.open(span(9, 12)))) == rule
  expect broken_by("ana", db => edit_room(edit db, "ana", it => it.close(span(9, 12)))) == rule
}

test "no change takes away a waiting night" {
  expect broken_by("office", db => edit_room(edit db, "ana", it => _ = it.hold("x", guest(8, 9))))
    == "no change takes away a waiting night"
}

fn student_for(arrival: Int, departure: Int) -> Student {
  Student { name: "Maya", notes: "", needs: Needs { stay: span(arrival, departure), diets: [] } }
}

test "only the office enters students" {
  expect broken_by("office", db => db.put_student("tom", student_for(12, 15))) == ""
  expect broken_by("ana", db => db.put_student("tom", student_for(12, 15)))
    == "only the office enters students"
}
