// These tests break each rule in `State.rules` on purpose. The mutations never do, so nothing else
// would notice if a rule were weakened or removed.

// Ana and Bea are families.
fn sample_state() -> State {
  var sample = State {}
  sample.families.insert("ana", Family { number: 1 })
  sample.families.insert("bea", Family { number: 2 })
  sample
}

// Returns the name of the first rule that this edit breaks, or "" if it's allowed.
fn broken_by(user_id: Str, make_edit: fn(edit State)) -> Text {
  role = if user_id == "office" { Role.coordinator } else { Role.family }
  before = sample_state()
  var after = copy before, tx = saved_state.fake_tx(user_id, Moment.epoch(), role.rank())
  make_edit(edit after)
  saved_state.run_rules(before, after, edit tx)
  if tx.broken_rule is some(rule) { "{rule.text()}" } else { "" }
}

test "only the office sets someone else's name" {
  expect broken_by("office", db => db.names.put("ana", "Ana")) == ""
  expect broken_by("bea", db => db.names.put("ana", "Ana"))
    == "only the office sets someone else's name"
}

test "only the office adds or retires a family" {
  rule = "only the office adds or retires a family"
  expect broken_by("office", db => db.families.put("cruz", Family { number: 3 })) == ""
  expect broken_by("cruz", db => db.families.put("cruz", Family { number: 3 })) == rule
  expect broken_by("bea", db => db.families.put("bea", Family { number: 0 })) == rule
  expect broken_by("office", db => db.families.remove("bea")) == rule
}

test "only a family sets its diets" {
  vegan = Family { number: 2, diets: [:vegan] }
  expect broken_by("bea", db => db.families.put("bea", vegan)) == ""
  expect broken_by(each("ana", "office"), db => db.families.put("bea", vegan))
    == "only a family sets its diets"
}

test "only a family sets its contact details" {
  contact = Private("ana", Contact { phone: "5555 0101" })
  expect broken_by("ana", db => db.contacts.put("ana", contact)) == ""
  expect broken_by(each("bea", "office"), db => db.contacts.put("ana", contact))
    == "only a family sets its contact details"
}
