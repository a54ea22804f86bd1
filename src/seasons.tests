// Plays generated seasons on the real server, and compares them with a tally that's kept as it
// would be on paper: each morning, a family adds a mark for an empty night, or rubs them out for a
// guest.
import calls { Seen }
import server/scenarios { TestClient, move_clock, wait }
import ../share/diets { Diet }
import ./account { signed_in }
import ./calendar { Availability, mark }
import ./home { set_diets }
import ./hosting
import ./main { play }
import ./people { invited }
import ./school { offer, proposal }
import ./students { enroll }

type Answer = accept | decline | ignore
type Who = Int where 0 <= it <= 2
type DaysAhead = Int where 0 <= it <= 3
type Length = Int where 1 <= it <= 4

type Event =
  | night_passes
  | marks(Who, DaysAhead, Length, Availability)
  | student(DaysAhead, Length, Bool, Answer)  // The Bool says whether they're vegan.

// The nights are days of March.
data Tally {
  id: Text,
  client: TestClient,
  cooks_vegan: Bool,
  marks: Int = 0,
  closed: Set<Int> = Set(),
  offered: Set<Int> = Set(),
  booked: Set<Int> = Set(),
}

data Season { office: TestClient, tallies: List<Tally>, today: Int = 1 }

test "the server agrees with a tally kept by hand" (events: [Event; 24]) with scenarios {
  set_time_limit(5m)
  play(() => {
    tallies = [new_tally("ana", false), new_tally("bea", true), new_tally("cruz", true)]
    var season = Season { office: signed_in("admin"), tallies }
    for event in events {
      match event {
        :night_passes => season.pass_night()
        :marks(who, ahead, length, to) => season.mark_nights(who, season.run(ahead, length), to)
        :student(ahead, length, is_vegan, answer) =>
          season.place(season.run(ahead, length), is_vegan, answer)
      }

      for tally in season.tallies {
        expect tally.client.send(Server.hosting.my_wait()).nights == tally.marks
      }
    }
  })
}

fn new_tally(name: Str, cooks_vegan: Bool) -> Tally {
  (client, id) = invited(name)
  mark(client, 1, 40, :available)
  if cooks_vegan { set_diets(client, [:vegan]) }
  Tally { id, client, cooks_vegan }
}

fn Tally.is_taken(self, night: Int) -> Bool { @offered.has(night) or @booked.has(night) }

fn Season.run(self, ahead: Int, length: Int) -> List<Int> {
  List.filled_by(length, i => @today + ahead + i)
}

// Every offer lasts a day, so this also ends the ones that were ignored.
fn Season.pass_night(edit self) {
  night = @today
  for edit tally in @tallies {
    if tally.booked.swap_remove(night) {
      tally.marks = 0
    } else if not tally.closed.has(night) {
      tally.marks += 1
    }

    tally.offered.clear()
  }

  @today += 1
  move_clock(24h)
  wait(3s)
}

fn Season.mark_nights(edit self, who: Who, nights: [Int], to: Availability) {
  edit tally = @tallies[who]
  is_refused = mark(tally.client, nights[0], nights[nights.size - 1], to) fails _
  expect is_refused == (to is :unavailable and nights.any(night => tally.is_taken(night)))
  if to is :available {
    tally.closed.remove_all(Set.of(nights))
  } else if not is_refused {
    tally.closed.extend(nights)
  }
}

fn Season.place(edit self, nights: [Int], is_vegan: Bool, answer: Answer) {
  needs: List<Diet> = if is_vegan { [:vegan] } else { [] }
  student = enroll(@office, "Maya", nights[0], nights[0] + nights.size, needs: needs)
  suitable = @tallies.filter(tally => {
    (tally.cooks_vegan or not is_vegan)
      and not nights.any(night => tally.closed.has(night) or tally.is_taken(night))
  })

  in_turn = suitable.sorted_by(tally => (-tally.marks, tally.offered.size + tally.booked.size))
  expect proposal(@office, student)?.family_id == in_turn.first()?.id

  who = @tallies.find_where(tally => in_turn.first()?.id == tally.id) else return
  offer_id = offer(@office, student)
  edit chosen = @tallies[who]
  match answer {
    :ignore => chosen.offered.extend(nights)
    :decline => {
      chosen.client.send(Server.hosting.decline(offer_id))
      expect proposal(@office, student)?.family_id == in_turn.get(1)?.id
    }
    :accept => {
      offered = chosen.client.send(Server.hosting.my_guests()).offered
      guest = offered.first_where(it => it.offer_id == offer_id) else panic("it's on their screen")
      chosen.client.send(Server.hosting.accept(Seen.of(guest)))
      chosen.booked.extend(nights)
    }
  }
}
