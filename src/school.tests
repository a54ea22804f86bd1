// The small school that most scenes begin with.
import calls { Seen }
import sim { FaultKind }
import server/scenarios { TestClient, move_clock, wait }
import ../share/nights { Stay }
import ./account { signed_in }
import ./calendar { days_that_are, march, mark }
import ./home { set_diets }
import ./hosting { accept_offer }
import ./people { invited }
import ./placing { Proposal }
import ./stays { Booking }
import ./students { Details, details_for }

pub data School { office: TestClient, ana: TestClient, bea: TestClient, ana_id: Text, bea_id: Text }

// It's March 6, and both rooms are available up to March 31. Bea joined first. She cooks for
// vegans, and has waited 3 nights. Ana doesn't, and has waited 5.
pub fn open_school() -> School {
  ((bea, bea_id), (ana, ana_id)) = (invited("bea"), invited("ana"))
  mark(ana, 1, 31, :available)
  mark(bea, 3, 31, :available)
  set_diets(bea, [:vegan])
  move_clock(24h * 5)
  School { office: signed_in("admin"), ana, bea, ana_id, bea_id }
}

pub data Trio {
  office: TestClient,
  ana: TestClient,
  bea: TestClient,
  cruz: TestClient,
  ids: List<Text>,
}

// It's March 31. Ana, Bea and Cruz have waited 30, 20 and 10 nights, and `ids` is in that order.
// They've hosted nobody, cook for vegetarians, and are available all year.
pub fn open_trio() -> Trio {
  ids = [("ana", 1), ("bea", 11), ("cruz", 21)].map(((name, first)) => {
    (family, id) = invited(name)
    mark(family, first, 366, :available)
    set_diets(family, [:vegetarian])
    id
  })

  move_clock(24h * 30)
  Trio {
    office: signed_in("admin"),
    ana: signed_in("ana"),
    bea: signed_in("bea"),
    cruz: signed_in("cruz"),
    ids,
  }
}

// These give a later date as a day of March, which is what the other helpers take.
pub fn april(day: Int) -> Int { 31 + day }
pub fn may(day: Int) -> Int { 61 + day }

pub data Visit {
  office: TestClient,
  ana: TestClient,
  bea: TestClient,
  cruz: TestClient,
  ids: List<Text>,
  maya: Text,
}

// It's April 5 at 10:00. Maya, a vegetarian, is staying with Ana from April 1 to April 8. Ana, Bea
// and Cruz have waited 0, 25 and 15 nights.
pub fn open_visit() -> Visit {
  Trio { office, ana, bea, cruz, ids } = open_trio()
  details = details_for("Maya", april(1), april(8), needs: [:vegetarian])
  maya = office.send(Server.students.add(Details { ..details, notes: "Allergic to cats." }))
  _ = offer(office, maya)
  accept_offer(ana)
  move_clock(24h * 5 + 7h)
  wait(3s)
  Visit { office, ana, bea, cruz, ids, maya }
}

// Adds Tom to the visit, for April 12 to April 19, and offers him to Bea for 24 hours. Returns his
// id and the offer's.
pub fn offer_tom(office: TestClient) -> (Text, Text) {
  tom = office.send(Server.students.add(details_for("Tom", april(12), april(19))))
  id = offer(office, tom)
  (tom, id)
}

pub fn april_stay(from: Int, to: Int) -> Stay {
  Stay { arrival: march(april(from)).day_number(), departure: march(april(to)).day_number() }
}

// The student's stay, as the office's screen would have it.
pub fn booking_of(office: TestClient, student_id: Str) -> Seen<Booking> {
  :made(made) = office.send(Server.placing.of_student(student_id)).step else panic("it's booked")
  Seen.of(Booking { offer_id: made.id, stay: made.stay })
}

pub fn proposal(office: TestClient, student_id: Str) -> Proposal? {
  :propose(proposed) = office.send(Server.placing.of_student(student_id)).step else return none
  proposed
}

// Offers a student to whoever is next, and returns the offer's id.
pub fn offer(office: TestClient, student_id: Str, hours: Int = 24) -> Text {
  proposed = proposal(office, student_id) else panic("there's nobody to offer them to")
  office.send(Server.placing.make_offer(Seen.of(proposed), hours))
}

pub fn waited(family: TestClient) -> List<Int> { days_that_are(family, :waited) }

// One simulation can't try every fault in a scene this long. Leaving out each half in turn does.
pub fn half_of_the_faults() -> List<FaultKind> {
  wants_stops = each(true, false)
  FaultKind.all.filter(
    kind => wants_stops == (kind is :crash | :process_crash | :power_loss | :torn_power_loss)
  )
}
