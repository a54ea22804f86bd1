import ./helpers/rooms { guest, room_open, span }
import ./room { Hold }

const tonight = 100

// A family whose room has been available for `waited` nights, and is until night 200.
fn waiting(id: Str, number: Int, waited: Int, cooked: List<Diet> = []) -> Candidate {
  Candidate { id, family: Family { number, diets: cooked, room: room_open(tonight - waited, 200) } }
}

fn line_for(candidates: [Candidate], needed: List<Diet> = []) -> List<Place> {
  line_up(candidates, Needs { stay: span(110, 117), diets: needed }, tonight)
}

test "the longest wait is at the front, whatever order the families come in" {
  line = line_for([waiting("ana", 1, 3), waiting("bea", 2, 12), waiting("cruz", 3, 9)])
  expect line.map(place => place.family_id) == ["bea", "cruz", "ana"]
  expect chosen(line)?.family_id == "bea"
}

test "a tie goes to the family with fewer nights to come, and then to the one that joined first" {
  var booked = waiting("ana", 1, 5)
  expect booked.family.room.hold("a", guest(150, 152))
  line = line_for([booked, waiting("cruz", 3, 5), waiting("bea", 2, 5)])
  expect line.map(place => place.family_id) == ["bea", "cruz", "ana"]
}

test "of tied families with as many nights to come, the one that has hosted less goes first" {
  var ana = waiting("ana", 1, 20), bea = waiting("bea", 2, 20), cruz = waiting("cruz", 3, 5)
  expect ana.family.room.hold("a", guest(90, 95)) and bea.family.room.hold("b", guest(91, 95))
  expect cruz.family.room.hold("c", guest(150, 151))
  expect line_for([ana, bea, cruz]).map(place => place.family_id) == ["bea", "ana", "cruz"]
}

test "a family is skipped for every reason that applies, and stays at the front unless it's booked" {
  var ana = waiting("ana", 1, 30, cooked: [:vegan])
  bea = waiting("bea", 2, 0, cooked: [:vegan, :halal])
  ana.family.room.close(span(116, 117))
  expect line_for([ana, bea], needed: [:vegan, :halal])[0].obstacles
    == [:cannot_cook([:halal]), :unavailable]

  expect ana.family.room.hold("a", guest(105, 111))
  line = line_for([ana, bea], needed: [:vegan, :halal])
  expect line[1].obstacles == [:cannot_cook([:halal]), :unavailable, :taken]
  expect line[1].standing.waiting_nights == 30
  expect chosen(line)?.family_id == "bea"
}

test "a turn is booked by a guest who arrives from tonight up to 28 days after the student" {
  (arrival, is_turn_booked) = each((99, false), (100, true), (138, true), (139, false))
  var ana = waiting("ana", 1, 30)
  expect ana.family.room.hold("a", Hold {
    ..guest(arrival, arrival + 3),
    is_accepted: each(true, false),
  })

  expect line_for([ana])[0].standing.is_turn_booked == is_turn_booked
}

test "two offers whose first nights haven't passed book a turn, but a request isn't one" {
  (second, is_turn_booked) = each(
    (guest(180, 183), true),
    (Hold { ..guest(180, 183), is_accepted: false }, true),
    (Hold { ..guest(153, 156), is_accepted: false, is_request: true }, false),
    (guest(99, 103), false),
  )

  var ana = waiting("ana", 1, 30)
  expect ana.family.room.hold("a", guest(150, 153)) and ana.family.room.hold("b", second)
  expect line_for([ana])[0].standing.is_turn_booked == is_turn_booked
}

test "nobody is chosen if nobody is suitable" {
  expect chosen(line_for([])) is none
  expect chosen(line_for([Candidate { ..waiting("ana", 1, 3), pass: :declined }])) is none
}
