// These tests break each rule in `State.rules` on purpose. The mutations never do, so nothing else
// would notice if a rule were weakened or removed.

import ../share/nights { Night }
import ./helpers/rooms { guest, room_open, span }
import ./offers { Status }

// Every change is made during night 10.
const change_time = Moment.epoch() + 24h * 10 + 18h

// Ana's room is available from night 1 to night 29, and Bea's never is. Ana has an open
// offer of Maya, which lasts for another hour, and has declined Ida.
fn sample_state() -> State {
  var sample = State {}
  sample.families.insert("ana", Family { number: 1, room: room_open(1, 30) })
  sample.families.insert("bea", Family { number: 2 })
  force_offer(edit sample, "maya", offer_of("maya", 20, 25))
  force_offer(edit sample, "ida", Offer { ..offer_of("ida", 12, 15), status: :declined })
  sample
}

// The sample, once Ana has accepted Maya for nights 20 to 24.
fn booked_state() -> State {
  var booked = sample_state()
  change_offer(edit booked, "maya", it => it.status = :accepted)
  booked
}

// The sample, when Bea is the only one to suit Tom, and Maya's offer has that status.
fn bea_open_state(maya: Status = :accepted) -> State {
  var sample = sample_state()
  change_offer(edit sample, "maya", it => it.status = maya)
  edit_room(edit sample, "bea", it => it.open(span(10, 40)))
  sample
}

fn listing_for(arrival: Int, departure: Int) -> Listing {
  Listing { name: "Maya", notes: "", needs: Needs { stay: span(arrival, departure), diets: [] } }
}

fn offer_of(listing_id: Str, arrival: Night, departure: Night) -> Offer {
  needs = listing_for(arrival, departure).needs
  Offer {
    listing_id,
    family_id: "ana",
    needs,
    made_by: "office",
    made_at: change_time,
    expires_at: change_time + 1h,
  }
}

// Saves an offer with its student and its line, without any of `make_offer`'s checks.
fn force_offer(edit db: State, id: Str, offer: Offer) {
  db.put_listing(offer.listing_id, Listing { name: "Maya", notes: "", needs: offer.needs })
  places = offers.line_for(db, offer.listing_id, offer.needs, 10)
  db.rounds.put(id, Round { stay: offer.needs.stay, places, taken_out: db.taken_out() })
  offers.add(edit db, id, offer)
}

fn change_offer(edit db: State, id: Str, change: fn(edit Offer)) {
  var offer = db.offers.get(id) else panic("it's in the sample")
  change(edit offer)
  offers.save(edit db, id, offer)
}

fn edit_room(edit db: State, family_id: Str, change: fn(edit Room)) {
  _ = db.families.update(family_id, family => change(edit family.room))
}

// Returns the name of the first rule that this edit breaks, or "" if it's allowed.
fn broken_by(
  user_id: Str,
  from: State = sample_state(),
  later: Duration = 0s,
  make_edit: fn(edit State),
) -> Text {
  var after = copy from
  make_edit(edit after)
  first_broken(user_id, change_time + later, from, after)
}

fn first_broken(user_id: Str, at: Moment, before: State, after: State) -> Text {
  role = if user_id == "office" { Role.coordinator } else { Role.family }
  var tx = saved_state.fake_tx(user_id, at, role.rank())
  saved_state.run_rules(before, after, edit tx)
  if tx.broken_rule is some(rule) { "{rule.text()}" } else { "" }
}

test "only the office sets someone else's name" {
  expect broken_by("office", db => db.names.put("ana", "Ana")) == ""
  expect broken_by("bea", db => db.names.put("ana", "Ana"))
    == "only the office sets someone else's name"
}

test "only the office adds or retires a family" {
  rule = "only the office adds or retires a family"
  expect broken_by("office", db => db.families.put("cruz", Family { number: 3 })) == ""
  expect broken_by("cruz", db => db.families.put("cruz", Family { number: 3 })) == rule
  expect broken_by("bea", db => db.families.put("bea", Family { number: 0 })) == rule
  expect broken_by("office", db => db.families.remove("bea")) == rule
}

test "the families stay numbered in the order that they joined" {
  rule = "the families stay numbered in the order that they joined"
  expect broken_by("office", db => db.families.put("cruz", Family { number: each(2, 4) })) == rule
  expect broken_by("office", db => db.families.put("bea", Family { number: 0 })) == rule
}

test "only a family sets its diets" {
  vegan = Family { number: 2, diets: [:vegan] }
  expect broken_by("bea", db => db.families.put("bea", vegan)) == ""
  expect broken_by(each("ana", "office"), db => db.families.put("bea", vegan))
    == "only a family sets its diets"
}

test "only a family sets its contact details" {
  contact = Private("ana", Contact { phone: "5555 0101" })
  expect broken_by("ana", db => db.contacts.put("ana", contact)) == ""
  expect broken_by(each("bea", "office"), db => db.contacts.put("ana", contact))
    == "only a family sets its contact details"
}

test "only a family makes its room available" {
  expect broken_by("bea", db => edit_room(edit db, "bea", it => it.open(span(10, 12)))) == ""
  expect broken_by(
    each("ana", "office"),
    db => edit_room(edit db, "bea", it => it.open(span(10, 12))),
  ) == "only a family makes its room available"
}

test "only a family closes its nights while it's in line" {
  expect broken_by("ana", db => edit_room(edit db, "ana", it => it.close(span(10, 12)))) == ""
  expect broken_by(
    each("bea", "office"),
    db => edit_room(edit db, "ana", it => it.close(span(10, 12))),
  ) == "only a family closes its nights while it's in line"
}

test "a family that has left the line opens no nights" {
  var before = sample_state()
  before.families.put("bea", Family { number: 2, is_active: false })
  expect broken_by(
    "bea",
    from: before,
    db => edit_room(edit db, "bea", it => it.open(span(10, 12))),
  ) == "a family that has left the line opens no nights"
}

test "a night that has passed isn't opened or closed" {
  rule = "a night that has passed isn't opened or closed"
  expect broken_by("bea", db => edit_room(edit db, "bea", it => it.open(span(9, 12)))) == rule
  expect broken_by("ana", db => edit_room(edit db, "ana", it => it.close(span(9, 12)))) == rule
}

test "no change takes away a waiting night" {
  expect broken_by("office", db => edit_room(edit db, "ana", it => _ = it.hold("x", guest(8, 9))))
    == "no change takes away a waiting night"
}

test "a family that has left the line has no free nights to come" {
  expect broken_by("office", db => _ = db.families.update("bea", it => it.is_active = false)) == ""
  expect broken_by("office", db => _ = db.families.update("ana", it => it.is_active = false))
    == "a family that has left the line has no free nights to come"
}

test "only the office enters or moves students" {
  rule = "only the office enters or moves students"
  expect broken_by("office", db => db.put_listing("tom", listing_for(12, 15))) == ""
  expect broken_by("ana", db => db.put_listing("tom", listing_for(12, 15))) == rule
  expect broken_by("office", db => db.moves.put("ida", ["bea"])) == ""
  expect broken_by("ana", db => db.moves.put("ida", ["bea"])) == rule
  expect broken_by("ana", db => db.own_moves.put("ida", ["bea"])) == rule
  expect broken_by("ana", db => db.links.put("tom", "maya")) == rule
}

// Lists Maya again as Tom, and offers him to Bea.
fn relist_maya(edit db: State, arrival: Night, departure: Night, link: Text? = "maya") {
  db.links.put("tom", "maya")
  force_offer(edit db, "tom", Offer {
    ..offer_of("tom", arrival, departure),
    family_id: "bea",
    link,
  })
}

test "a listing and its offers stay linked to the first one" {
  rule = "a listing and its offers stay linked to the first one"
  expect broken_by("office", from: bea_open_state(), db => relist_maya(edit db, 25, 35)) == ""
  expect broken_by("office", from: bea_open_state(), db => relist_maya(edit db, 25, 35, link: none))
    == rule
  expect broken_by("office", db => db.links.put("ida", "maya")) == rule
  var linked = sample_state()
  linked.links.put("ida", "maya")
  expect first_broken("office", change_time, linked, sample_state()) == rule
}

test "a correction to a name or notes reaches all linked listings" {
  rule = "a correction to a name or notes reaches all linked listings"
  var before = sample_state()
  for id in ["ida", "tom"] { before.links.put(id, "maya") }
  before.put_listing("tom", Listing { ..listing_for(25, 35), name: "Mia", notes: "Loud." })
  (is_name, left_out) = (each(true, false), each("maya", "ida", "tom", "nobody"))
  expect broken_by("office", from: before, db => {
    for (id, arrival, departure) in [("maya", 20, 25), ("ida", 12, 15), ("tom", 25, 35)] {
      var listing = listing_for(arrival, departure)
      if id == "tom" { (listing.name, listing.notes) = ("Mia", "Loud.") }
      if is_name { listing.name = "Maya Roth" } else { listing.notes = "No nuts." }
      if id != left_out { db.put_listing(id, listing) }
    }
  }) == if left_out == "nobody" { "" } else { rule }
}

test "a student never has two homes for one night" {
  expect broken_by("office", from: bea_open_state(), db => relist_maya(edit db, 24, 35))
    == "a student never has two homes for one night"
}

test "a student gets no offer while any of their listings has an open one" {
  rule = "a student gets no offer while any of their listings has an open one"
  expect broken_by(
    "office",
    from: bea_open_state(maya: :open),
    db => relist_maya(edit db, each(24, 25), 35),
  ) == rule
  expect broken_by(
    "office",
    from: bea_open_state(maya: :open),
    db => force_offer(edit db, "again", Offer { ..offer_of("maya", 20, 25), family_id: "bea" }),
  ) == rule
}

test "offers that were open together before that rule run their course" {
  var both = sample_state()
  edit_room(edit both, "bea", it => it.open(span(10, 40)))
  relist_maya(edit both, 25, 35)
  expect broken_by("office", from: both, db => move_deadline(edit db, "tom", 6h)) == ""
  answer = each(Status.accepted, :declined)
  expect broken_by("bea", from: both, db => change_offer(edit db, "tom", it => it.status = answer))
    == ""
  expect broken_by(
    "",
    from: both,
    later: 1h,
    db => change_offer(edit db, "maya", it => it.status = :expired),
  ) == ""
}

test "only the office makes an offer, and it starts out open" {
  rule = "only the office makes an offer, and it starts out open"
  tom = offer_of("tom", 12, 15)
  expect broken_by("office", db => force_offer(edit db, "tom", tom)) == ""
  expect broken_by("ana", db => offers.add(edit db, "tom", tom)) == rule
  expect broken_by("office", db => force_offer(edit db, "tom", Offer { ..tom, status: :accepted }))
    == rule
}

test "an offer goes to the first suitable family in line" {
  expect broken_by("office", db => force_offer(edit db, "again", offer_of("ida", 12, 15)))
    == "an offer goes to the first suitable family in line"
}

// Returns the families that the rule about turns would let Tom be offered to. He's vegan, and stays
// from night 12 to 15. Until `set_up` changes that, both suit him, Ana has waited longer, and her
// offer of Maya is for a night too late to book her turn.
fn in_turn_for_tom(set_up: fn(edit State)) -> List<Text> {
  var before = sample_state(), tom = offer_of("tom", 12, 15)
  tom.needs.diets = [:vegan]
  edit_room(edit before, "ana", it => it.open(span(30, 50)))
  change_offer(edit before, "maya", it => it.needs.stay = span(41, 45))
  edit_room(edit before, "bea", it => it.open(span(2, 30)))
  ids: List<Text> = ["ana", "bea"]
  for id in ids { _ = before.families.update(id, it => it.diets = [:vegan]) }
  set_up(edit before)
  ids.filter(family_id => {
    var after = copy before
    after.offers.insert("tom", Offer { ..tom, family_id })
    rules.offers_go_in_turn(before, after, 10)
  })
}

test "the rule about turns allows only the longest wait, and settles a tie" {
  expect in_turn_for_tom(_ => {}) == ["ana"]
  expect in_turn_for_tom(db => edit_room(edit db, "bea", it => it.open(span(1, 2)))) == ["bea"]
  expect in_turn_for_tom(db => {
    edit_room(edit db, "bea", it => it.open(span(1, 2)))
    change_offer(edit db, "maya", it => it.status = :withdrawn)
  }) == ["ana"]
}

// This gives Bea more nights to come than Ana, so that she loses if both turns are booked.
fn book_bea(edit db: State) {
  force_offer(edit db, "jon", Offer { ..offer_of("jon", 15, 30), family_id: "bea" })
}

test "the rule about turns counts a booked turn as no wait" {
  stay = each(span(10, 11), span(40, 45))
  expect in_turn_for_tom(db => change_offer(edit db, "maya", it => it.needs.stay = stay)) == ["bea"]
  expect in_turn_for_tom(db => {
    change_offer(edit db, "maya", it => it.needs.stay = stay)
    book_bea(edit db)
  }) == ["ana"]
}

test "the rule about turns passes over a family that doesn't suit" {
  expect in_turn_for_tom(db => _ = db.families.update("ana", it => it.is_active = false)) == ["bea"]
  expect in_turn_for_tom(db => _ = db.families.update("ana", it => it.diets = [:halal])) == ["bea"]
  expect in_turn_for_tom(db => db.moves.put("tom", ["ana"])) == ["bea"]
  night = each(span(12, 13), span(14, 15))
  expect in_turn_for_tom(db => edit_room(edit db, "ana", it => it.close(night))) == ["bea"]
  expect in_turn_for_tom(db => {
    force_offer(edit db, "kim", offer_of("kim", night.arrival, night.departure))
    book_bea(edit db)
  }) == ["bea"]
}

test "an offer is saved with the line as it stood" {
  rule = "an offer is saved with the line as it stood"
  tom = offer_of("tom", 12, 15)
  expect broken_by("office", db => offers.add(edit db, "tom", tom)) == rule
  expect broken_by("office", db => {
    force_offer(edit db, "tom", tom)
    _ = db.rounds.update("tom", it => it.places.truncate(1))
  }) == rule
}

test "an offer is saved with just the families that were out of the line" {
  var before = sample_state()
  before.families.put("bea", Family { number: 2, is_active: false })
  var after = copy before
  force_offer(edit after, "tom", offer_of("tom", 12, 15))
  expect first_broken("office", change_time, before, after) == ""
  _ = after.rounds.update("tom", it => it.taken_out = each<List<Text>>([], ["ana", "bea"]))
  expect first_broken("office", change_time, before, after)
    == "an offer is saved with the line as it stood"
}

test "the reasons for an offer are never rewritten" {
  expect broken_by("office", db => _ = db.rounds.update("maya", it => it.places.reverse()))
    == "the reasons for an offer are never rewritten"
}

fn move_deadline(edit db: State, id: Str, to: Duration) {
  change_offer(edit db, id, it => it.expires_at = change_time + to)
}

test "a deadline is never more than 72 hours away" {
  rule = "a deadline is never more than 72 hours away"
  tom = Offer { ..offer_of("tom", 15, 18), expires_at: change_time + 72h }
  expect broken_by("office", db => force_offer(edit db, "tom", tom)) == ""
  longer = Offer { ..tom, expires_at: tom.expires_at + 1ms }
  expect broken_by("office", db => force_offer(edit db, "tom", longer)) == rule
  expect broken_by("office", later: 30m, db => move_deadline(edit db, "maya", 72h + 30m)) == ""
  expect broken_by("office", db => move_deadline(edit db, "maya", 72h + 1ms)) == rule
}

test "a family has an hour to answer, or until the first night passes" {
  rule = "a family has an hour to answer, or until the first night passes"
  tom = Offer { ..offer_of("tom", 15, 18), expires_at: change_time + 1h - 1ms }
  expect broken_by("office", db => force_offer(edit db, "tom", tom)) == rule
  expect broken_by("office", later: 30m, db => move_deadline(edit db, "maya", 89m)) == rule
}

test "only the office gives more time, while an offer is open" {
  rule = "only the office gives more time, while an offer is open"
  expect broken_by("office", later: 1h - 1ms, db => move_deadline(edit db, "maya", 6h)) == ""
  expect broken_by("office", later: 1h, db => move_deadline(edit db, "maya", 6h)) == rule
  expect broken_by(each("ana", "bea", ""), db => move_deadline(edit db, "maya", 6h)) == rule
  expect broken_by("office", db => move_deadline(edit db, "ida", 6h)) == rule
  expect broken_by("office", from: booked_state(), db => move_deadline(edit db, "maya", 6h)) == rule
}

test "more time changes only the deadline, and never makes it earlier" {
  rule = "more time changes only the deadline, and never makes it earlier"
  var before = sample_state()
  move_deadline(edit before, "maya", 6h)
  expect broken_by("office", from: before, db => move_deadline(edit db, "maya", 6h - 1ms)) == rule
  expect broken_by("office", from: before, db => {
    move_deadline(edit db, "maya", 7h)
    change_offer(edit db, "maya", it => it.may_repeat = true)
  }) == rule
}

test "an offer's terms don't change" {
  rule = "an offer's terms don't change"
  expect broken_by(
    "office",
    db => change_offer(edit db, "maya", it => it.needs.stay = span(20, 26)),
  ) == rule
  expect broken_by("office", db => db.offers.remove("ida")) == rule
  expect broken_by("office", db => change_offer(edit db, "maya", it => it.made_at -= 1h)) == rule
  expect broken_by("office", db => change_offer(edit db, "maya", it => it.made_by = "bea")) == rule
  id = each("maya", "ida")
  expect broken_by(
    "office",
    db => change_offer(
      edit db,
      id,
      it => it.needs.stay = span(it.needs.stay.arrival, it.needs.stay.departure - 1),
    ),
  ) == rule
}

test "only its family answers an offer, and one that's over stays over" {
  rule = "only its family answers an offer, and one that's over stays over"
  answer = each(Status.accepted, Status.declined)
  expect broken_by("ana", db => change_offer(edit db, "maya", it => it.status = answer)) == ""
  expect broken_by(
    each("bea", "office"),
    db => change_offer(edit db, "maya", it => it.status = answer),
  ) == rule
  expect broken_by("ana", db => change_offer(edit db, "ida", it => it.status = :accepted)) == rule
  expect broken_by("office", db => change_offer(edit db, "ida", it => it.status = :open)) == rule
}

test "an expired offer isn't accepted" {
  expect broken_by(
    "ana",
    later: 1h - 1ms,
    db => change_offer(edit db, "maya", it => it.status = :accepted),
  ) == ""
  expect broken_by(
    "ana",
    later: 1h,
    db => change_offer(edit db, "maya", it => it.status = :accepted),
  ) == "an expired offer isn't accepted"
}

test "a family only accepts a student whose diets it cooks" {
  var before = sample_state(), tom = offer_of("tom", 12, 15)
  tom.needs.diets = [:vegan, :halal]
  force_offer(edit before, "tom", tom)
  cooked = each<List<Diet>>([], [:vegan], [:halal], [:vegan, :halal])
  _ = before.families.update("ana", it => it.diets = cooked)
  expect broken_by(
    "ana",
    from: before,
    db => change_offer(edit db, "tom", it => it.status = :accepted),
  ) == if cooked.size == 2 { "" } else { "a family only accepts a student whose diets it cooks" }
}

test "an offer doesn't expire before its deadline" {
  expect broken_by("", later: 1h, db => change_offer(edit db, "maya", it => it.status = :expired))
    == ""
  expect broken_by(
    each("", "bea", "office"),
    later: 1h - 1ms,
    db => change_offer(edit db, "maya", it => it.status = :expired),
  ) == "an offer doesn't expire before its deadline"
}

test "only the office puts a family back in line" {
  expect broken_by("office", db => change_offer(edit db, "ida", it => it.may_repeat = true)) == ""
  expect broken_by("ana", db => change_offer(edit db, "ida", it => it.may_repeat = true))
    == "only the office puts a family back in line"
}

test "only the office undoes a stay, up to the day of leaving" {
  rule = "only the office undoes a stay, up to the day of leaving"
  booked = booked_state()
  var canceled = copy booked, shortened = copy booked
  change_offer(edit canceled, "maya", it => it.status = :canceled)
  change_offer(edit shortened, "maya", it => it.needs.stay = span(20, 24))
  expect first_broken("ana", change_time, booked, shortened) == rule

  shortened.put_listing("maya", listing_for(20, 24))
  day_of_leaving = change_time + 24h * 15
  for undone in [canceled, shortened] {
    expect first_broken("office", day_of_leaving, booked, undone) == ""
    expect first_broken("office", day_of_leaving + 24h, booked, undone) == rule
  }
}

test "an offer that stands has its student's dates and diets" {
  rule = "an offer that stands has its student's dates and diets"
  expect broken_by("office", db => db.put_listing("maya", listing_for(20, 26))) == rule
  expect broken_by("office", db => db.listings.remove("maya")) == rule
  expect broken_by(
    "office",
    from: booked_state(),
    db => change_offer(edit db, "maya", it => it.needs.stay = span(20, 24)),
  ) == rule
}

test "a student has only one open or accepted offer" {
  var db = booked_state()
  edit_room(edit db, "bea", it => it.open(span(10, 30)))
  before = copy db
  force_offer(edit db, "again", Offer { ..offer_of("maya", 20, 25), family_id: "bea" })
  expect first_broken("office", change_time, before, db)
    == "a student has only one open or accepted offer"
}

test "the offers and the rooms' holds agree" {
  expect broken_by("ana", db => _ = db.offers.update("maya", it => it.status = :declined))
    == "an offer holds its nights for just as long as it stands"
  rule = "a room's holds only change with its offers"
  expect broken_by("ana", db => edit_room(edit db, "ana", it => it.release("maya"))) == rule
  id = each("maya", "ida", "nobody")
  expect broken_by("ana", db => edit_room(edit db, "ana", it => _ = it.hold(id, guest(12, 15))))
    == rule
}

// ## Requests

fn request_for(arrival: Night, departure: Night) -> Offer {
  Offer { ..offer_of("maya", arrival, departure), lengthens: "maya" }
}

fn requested_state() -> State {
  var requested = booked_state()
  offers.add(edit requested, "more", request_for(25, 28))
  requested
}

// Makes Maya's stay end on that day, and gives the request that status.
fn lengthen(edit db: State, departure: Night, status: Status = :accepted) {
  change_offer(edit db, "more", it => it.status = status)
  change_offer(edit db, "maya", it => it.needs.stay = span(20, departure))
  db.put_listing("maya", listing_for(20, departure))
}

test "a request goes to a family that's in line and cooks the diets" {
  var before = booked_state(), request = request_for(25, 28)
  expect broken_by("office", from: before, db => offers.add(edit db, "more", request)) == ""
  if each(true, false) {
    request.needs.diets = [:vegan]
  } else {
    _ = before.families.update("ana", it => it.is_active = false)
  }

  expect broken_by("office", from: before, db => {
    offers.add(edit db, "more", request)
    _ = db.families.update("ana", it => it.is_active = true)
  }) == "a request goes to a family that's in line and cooks the diets"
}

test "a stay gets longer just when its family accepts a request" {
  (rule, before) = ("a stay gets longer just when its family accepts a request", requested_state())
  expect broken_by("ana", from: before, db => lengthen(edit db, 28)) == ""
  expect broken_by("office", from: before, db => lengthen(edit db, 28, status: :withdrawn)) == rule
  expect broken_by(
    "ana",
    from: before,
    db => change_offer(edit db, "more", it => it.status = :accepted),
  ) == rule
  expect broken_by("ana", from: before, db => lengthen(edit db, each(27, 29))) == rule
  expect broken_by("ana", from: before, later: 1h, db => lengthen(edit db, 28))
    == "an expired offer isn't accepted"
}

test "a family that accepts a request changes nothing else about the student" {
  longer = listing_for(20, 28)
  changed = each(
    Listing { ..longer, name: "Mia" },
    Listing { ..longer, notes: "Loud." },
    listing_for(20, 29),
  )
  expect broken_by("ana", from: requested_state(), db => {
    lengthen(edit db, 28)
    db.put_listing("maya", changed)
  }) == "only the office enters or moves students"
}

test "an accepted request never changes" {
  var before = requested_state()
  lengthen(edit before, 28)
  expect broken_by(
    "office",
    from: before,
    db => change_offer(edit db, "more", it => it.status = :canceled),
  ) == "only its family answers an offer, and one that's over stays over"
  expect broken_by(
    "office",
    from: before,
    db => change_offer(edit db, "more", it => it.needs.stay = span(25, 27)),
  ) == "an offer's terms don't change"
}

test "a stay has at most one open request, for the nights after it" {
  rule = "a stay has at most one open request, for the nights after it"
  expect broken_by(
    "office",
    from: requested_state(),
    db => offers.add(edit db, "again", request_for(28, 29)),
  ) == rule
  expect broken_by(
    "office",
    from: requested_state(),
    db => change_offer(edit db, "maya", it => it.status = :canceled),
  ) == rule
  expect broken_by(
    "office",
    from: sample_state(),
    db => offers.add(edit db, "more", request_for(25, 28)),
  ) == rule
  var before = booked_state()
  edit_room(edit before, "bea", it => it.open(span(10, 30)))
  stray = each(request_for(26, 28), Offer { ..request_for(25, 28), family_id: "bea" })
  expect broken_by("office", from: before, db => offers.add(edit db, "more", stray)) == rule
}
