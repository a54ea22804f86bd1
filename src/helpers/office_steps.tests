// What the office does and sees, by the calls that its page would make.
import calls { Edit, Seen }
import time { Date }
import server/scenarios { TestClient }
import ../../share/diets { Diet }
import ../placing { Proposal }
import ../stays { Booking }
import ../students { Details }
import ./days { days_after }
import ./family_steps { accept_offer }

// ## Listings

pub fn details_for(name: Str, from: Date, to: Date, needs: List<Diet> = []) -> Details {
  Details { name, arrival: from, departure: to, diets: needs, notes: "" }
}

// Returns the listing's id.
pub fn enroll(office: TestClient, name: Str, from: Date, to: Date, needs: List<Diet> = []) -> Text {
  office.send(Server.students.add(details_for(name, from, to, needs)))
}

pub fn change_listing(office: TestClient, id: Str, change: fn(edit Details)) {
  was = office.send(Server.students.one(id)).details
  var changed = copy was
  change(edit changed)
  _ = office.send(Server.students.update(id, Edit.of(was, changed)))
}

pub fn remove_listing(office: TestClient, id: Str) {
  office.send(Server.students.remove(Seen.of(office.send(Server.students.one(id)))))
}

pub fn linked_to(office: TestClient, listing_id: Str) -> List<Text> {
  office.send(Server.students.linked(listing_id)).map(it => it.id)
}

// ## Offers

pub fn proposal(office: TestClient, listing_id: Str) -> Proposal? {
  :propose(proposed) = office.send(Server.placing.of_student(listing_id)).step else return none
  proposed
}

// Offers a student to whoever is next, and returns the offer's id.
pub fn offer(office: TestClient, listing_id: Str, hours: Int = 24) -> Text {
  proposed = proposal(office, listing_id) else panic("there's nobody to offer them to")
  office.send(Server.placing.make_offer(Seen.of(proposed), hours))
}

pub fn give(office: TestClient, id: Str, hours: Int) {
  office.send(Server.placing.give_more_time(id, hours))
}

// Offers a student to whoever is next, and expects `family` to be able to accept them.
pub fn book(office: TestClient, family: TestClient, arrival: Date, nights: Int = 7) {
  _ = offer(office, enroll(office, "Maya", arrival, days_after(arrival, nights)))
  accept_offer(family)
}

// ## Stays

// The student's stay, as the office's screen would have it.
pub fn booking_of(office: TestClient, listing_id: Str) -> Seen<Booking> {
  :made(made) = office.send(Server.placing.of_student(listing_id)).step else panic("it's booked")
  Seen.of(Booking { offer_id: made.id, stay: made.stay })
}

pub fn cancel_stay(office: TestClient, listing_id: Str) {
  office.send(Server.stays.cancel(booking_of(office, listing_id)))
}

pub fn shorten_stay(office: TestClient, listing_id: Str, leaves: Date) {
  office.send(Server.stays.shorten(booking_of(office, listing_id), leaves, false))
}

// Shortens the stay as a move, and returns the new listing's id.
pub fn move_on(office: TestClient, listing_id: Str, leaves: Date) -> Text {
  office.send(Server.stays.shorten(booking_of(office, listing_id), leaves, true))
  linked_to(office, listing_id).max() else panic("they're listed again")
}

// Lists the student again for the nights after their stay, and returns the new listing's id.
pub fn list_again(office: TestClient, listing_id: Str, leaves: Date) -> Text {
  office.send(Server.stays.list_again(booking_of(office, listing_id), leaves))
}

// Asks the student's own family for a longer stay, and returns the request's id.
pub fn ask(office: TestClient, listing_id: Str, leaves: Date, hours: Int = 24) -> Text {
  office.send(Server.stays.ask_longer(booking_of(office, listing_id), leaves, hours))
}
