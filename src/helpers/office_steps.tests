// What the office does and sees, by the calls that its page would make.
import calls { Edit, Seen }
import server/scenarios { TestClient }
import ../../share/diets { Diet }
import ../placing { Proposal }
import ../stays { Booking }
import ../students { Details }
import ./days { april, march, may }
import ./family_steps { accept_offer }

// ## Students

// The dates are days of March.
pub fn details_for(name: Str, from: Int, to: Int, needs: List<Diet> = []) -> Details {
  Details { name, arrival: march(from), departure: march(to), diets: needs, notes: "" }
}

// Returns the student's id.
pub fn enroll(office: TestClient, name: Str, from: Int, to: Int, needs: List<Diet> = []) -> Text {
  office.send(Server.students.add(details_for(name, from, to, needs)))
}

pub fn change_student(office: TestClient, id: Str, change: fn(edit Details)) {
  was = office.send(Server.students.one(id)).details
  var changed = copy was
  change(edit changed)
  _ = office.send(Server.students.update(id, Edit.of(was, changed)))
}

pub fn linked_to(office: TestClient, student_id: Str) -> List<Text> {
  office.send(Server.students.linked(student_id)).map(it => it.id)
}

// ## Offers

pub fn proposal(office: TestClient, student_id: Str) -> Proposal? {
  :propose(proposed) = office.send(Server.placing.of_student(student_id)).step else return none
  proposed
}

// Offers a student to whoever is next, and returns the offer's id.
pub fn offer(office: TestClient, student_id: Str, hours: Int = 24) -> Text {
  proposed = proposal(office, student_id) else panic("there's nobody to offer them to")
  office.send(Server.placing.make_offer(Seen.of(proposed), hours))
}

pub fn give(office: TestClient, id: Str, hours: Int) {
  office.send(Server.placing.give_more_time(id, hours))
}

// Offers a student who arrives on this day of May, and expects `family` to be able to accept them.
pub fn book(office: TestClient, family: TestClient, day: Int, nights: Int = 7) {
  _ = offer(office, enroll(office, "Maya", may(day), may(day + nights)))
  accept_offer(family)
}

// ## Stays

// The student's stay, as the office's screen would have it.
pub fn booking_of(office: TestClient, student_id: Str) -> Seen<Booking> {
  :made(made) = office.send(Server.placing.of_student(student_id)).step else panic("it's booked")
  Seen.of(Booking { offer_id: made.id, stay: made.stay })
}

pub fn cancel_stay(office: TestClient, student_id: Str) {
  :made(made) = office.send(Server.placing.of_student(student_id)).step else panic("it's booked")
  office.send(Server.stays.cancel(Seen.of(Booking { offer_id: made.id, stay: made.stay })))
}

// Shortens the stay to that day of April as a move, and returns the new listing's id.
pub fn move_on(office: TestClient, student_id: Str, day: Int) -> Text {
  office.send(Server.stays.shorten(booking_of(office, student_id), march(april(day)), true))
  linked_to(office, student_id).max() else panic("they're listed again")
}

pub fn list_again(office: TestClient, student_id: Str, day: Int) -> Text {
  office.send(Server.stays.list_again(booking_of(office, student_id), march(april(day))))
}

// Asks for that day of April as the new day of leaving, and returns the request's id.
pub fn ask(office: TestClient, student_id: Str, day: Int, hours: Int = 24) -> Text {
  office.send(Server.stays.ask_longer(booking_of(office, student_id), march(april(day)), hours))
}
