// The small school that most scenes begin with.
import calls { Seen }
import sim { FaultKind }
import server/scenarios { TestClient, move_clock }
import ./account { signed_in }
import ./calendar { days_that_are, mark }
import ./home { set_diets }
import ./people { invited }
import ./placing { Proposal }

pub data School { office: TestClient, ana: TestClient, bea: TestClient, ana_id: Text, bea_id: Text }

// It's March 6, and both rooms are available up to March 31. Bea joined first. She cooks for
// vegans, and has waited 3 nights. Ana doesn't, and has waited 5.
pub fn open_school() -> School {
  ((bea, bea_id), (ana, ana_id)) = (invited("bea"), invited("ana"))
  mark(ana, 1, 31, :available)
  mark(bea, 3, 31, :available)
  set_diets(bea, [:vegan])
  move_clock(24h * 5)
  School { office: signed_in("admin"), ana, bea, ana_id, bea_id }
}

pub fn proposal(office: TestClient, student_id: Str) -> Proposal? {
  :propose(proposed) = office.send(Server.placing.of_student(student_id)).step else return none
  proposed
}

// Offers a student to whoever is next, for a day, and returns the offer's id.
pub fn offer(office: TestClient, student_id: Str) -> Text {
  proposed = proposal(office, student_id) else panic("there's nobody to offer them to")
  office.send(Server.placing.make_offer(Seen.of(proposed), 24))
}

pub fn waited(family: TestClient) -> List<Int> { days_that_are(family, :waited) }

// One simulation can't try every fault in a scene this long. Leaving out each half in turn does.
pub fn half_of_the_faults() -> List<FaultKind> {
  wants_stops = each(true, false)
  FaultKind.all.filter(
    kind => wants_stops == (kind is :crash | :process_crash | :power_loss | :torn_power_loss)
  )
}
