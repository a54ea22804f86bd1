// The small school that most scenes begin with.
import calls { Seen }
import sim { FaultKind }
import server/scenarios { TestClient, move_clock }
import ./account { signed_in }
import ./calendar { days_that_are, mark }
import ./home { set_diets }
import ./people { invited }
import ./placing { Proposal }

pub data School { office: TestClient, ana: TestClient, bea: TestClient, ana_id: Text, bea_id: Text }

// It's March 6, and both rooms are available up to March 31. Bea joined first. She cooks for
// vegans, and has waited 3 nights. Ana doesn't, and has waited 5.
pub fn open_school() -> School {
  ((bea, bea_id), (ana, ana_id)) = (invited("bea"), invited("ana"))
  mark(ana, 1, 31, :available)
  mark(bea, 3, 31, :available)
  set_diets(bea, [:vegan])
  move_clock(24h * 5)
  School { office: signed_in("admin"), ana, bea, ana_id, bea_id }
}

pub data Trio {
  office: TestClient,
  ana: TestClient,
  bea: TestClient,
  cruz: TestClient,
  ids: List<Text>,
}

// It's March 31. Ana, Bea and Cruz have waited 30, 20 and 10 nights, and `ids` is in that order.
// They've hosted nobody, cook for vegetarians, and are available all year.
pub fn open_trio() -> Trio {
  ids = [("ana", 1), ("bea", 11), ("cruz", 21)].map(((name, first)) => {
    (family, id) = invited(name)
    mark(family, first, 366, :available)
    set_diets(family, [:vegetarian])
    id
  })

  move_clock(24h * 30)
  Trio {
    office: signed_in("admin"),
    ana: signed_in("ana"),
    bea: signed_in("bea"),
    cruz: signed_in("cruz"),
    ids,
  }
}

// These give a later date as a day of March, which is what the other helpers take.
pub fn april(day: Int) -> Int { 31 + day }
pub fn may(day: Int) -> Int { 61 + day }

pub fn proposal(office: TestClient, student_id: Str) -> Proposal? {
  :propose(proposed) = office.send(Server.placing.of_student(student_id)).step else return none
  proposed
}

// Offers a student to whoever is next, for a day, and returns the offer's id.
pub fn offer(office: TestClient, student_id: Str) -> Text {
  proposed = proposal(office, student_id) else panic("there's nobody to offer them to")
  office.send(Server.placing.make_offer(Seen.of(proposed), 24))
}

pub fn waited(family: TestClient) -> List<Int> { days_that_are(family, :waited) }

// One simulation can't try every fault in a scene this long. Leaving out each half in turn does.
pub fn half_of_the_faults() -> List<FaultKind> {
  wants_stops = each(true, false)
  FaultKind.all.filter(
    kind => wants_stops == (kind is :crash | :process_crash | :power_loss | :torn_power_loss)
  )
}
