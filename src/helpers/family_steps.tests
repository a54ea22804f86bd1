// What a family does and sees, by the calls that its page would make.
import calls { Edit, Seen }
import time { Date }
import server/scenarios { TestClient }
import ../../share/diets { Diet }
import ../../share/nights { Stay, date_of }
import ../calendar { Availability, NightKind }
import ../history { Reason, Turn }
import ../home { Home }
import ../hosting { Guest }

// ## Its home

pub fn mark(family: TestClient, first: Date, last: Date, to: Availability) {
  family.send(Server.calendar.set_nights(first, last, to))
}

// The days that are of this kind, by their number in the month that the scene has reached.
pub fn days_that_are(family: TestClient, kind: NightKind) -> List<Int> {
  shown = family.send(Server.calendar.mine(0))
  shown.months[0].days.filter(day => day.kind == kind).map(day => Int(date_of(day.night).day))
}

pub fn waited(family: TestClient) -> List<Int> { days_that_are(family, :waited) }

pub fn set_diets(family: TestClient, cooked: List<Diet>) {
  saved = family.send(Server.home.mine())
  _ = family.send(Server.home.update(Edit.of(saved, Home { ..saved, diets: cooked })))
}

// ## Its offers and requests

// The family's first open offer, as its screen would have it.
pub fn on_screen(family: TestClient) -> Seen<Guest> {
  Seen.of(family.send(Server.hosting.my_guests()).offered[0])
}

pub fn accept_offer(family: TestClient) { family.send(Server.hosting.accept(on_screen(family))) }

// The family's first open request, as its screen would have it.
pub fn request_on_screen(family: TestClient) -> Seen<Guest> {
  Seen.of(family.send(Server.hosting.my_guests()).requested[0])
}

pub fn accept_request(family: TestClient) {
  family.send(Server.hosting.accept(request_on_screen(family)))
}

pub fn stays_with(family: TestClient) -> List<Stay> {
  family.send(Server.hosting.my_guests()).booked.map(guest => guest.needs.stay)
}

// ## Its history

// This is none unless the family was in line for that offer.
pub fn reason_in(turn: Turn) -> Reason? {
  if turn.kind.value is :in_line(in_line) { in_line.reason } else { none }
}
