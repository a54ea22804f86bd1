// The small schools that most scenes begin with, and the stories that several go on to.
import calls { Seen }
import time { Date }
import server/scenarios { TestClient, move_clock, wait }
import ../people
import ../placing
import ../stays { Booking }
import ../students { Details }
import ./accounts { invited, signed_in }
import ./days { april, end_of_year, march, stay_between }
import ./family_steps { accept_offer, mark, set_diets }
import ./office_steps { cancel_stay, details_for, enroll, list_again, offer, shorten_stay }

pub data School { office: TestClient, ana: TestClient, bea: TestClient, ana_id: Text, bea_id: Text }

// It's March 6, and both rooms are available up to March 31. Bea joined first. She cooks for
// vegans, and has waited 3 nights. Ana doesn't, and has waited 5.
pub fn open_school() -> School {
  ((bea, bea_id), (ana, ana_id)) = (invited("bea"), invited("ana"))
  mark(ana, march(1), march(31), :available)
  mark(bea, march(3), march(31), :available)
  set_diets(bea, [:vegan])
  move_clock(24h * 5)
  School { office: signed_in("admin"), ana, bea, ana_id, bea_id }
}

// Ana accepts Maya for March 7 to 14. Returns her listing's id too.
pub fn book_maya(everyone: School) -> (Booking, Text) {
  maya = enroll(everyone.office, "Maya", march(7), march(14))
  offer_id = offer(everyone.office, maya)
  accept_offer(everyone.ana)
  (Booking { offer_id, stay: stay_between(march(7), march(14)) }, maya)
}

pub data Trio {
  office: TestClient,
  ana: TestClient,
  bea: TestClient,
  cruz: TestClient,
  ana_id: Text,
  bea_id: Text,
  cruz_id: Text,
}

// It's March 31. Ana, Bea and Cruz have waited 30, 20 and 10 nights. They've hosted nobody,
// cook for vegetarians, and are available all year.
pub fn open_trio() -> Trio {
  ana_id = join_trio("ana", march(1))
  bea_id = join_trio("bea", march(11))
  cruz_id = join_trio("cruz", march(21))
  move_clock(24h * 30)
  Trio {
    office: signed_in("admin"),
    ana: signed_in("ana"),
    bea: signed_in("bea"),
    cruz: signed_in("cruz"),
    ana_id,
    bea_id,
    cruz_id,
  }
}

fn join_trio(name: Str, first_night: Date) -> Text {
  (family, id) = invited(name)
  mark(family, first_night, end_of_year(), :available)
  set_diets(family, [:vegetarian])
  id
}

// It's April 5 at 10:00. Maya, a vegetarian, is staying with Ana from April 1 to April 8. Ana, Bea
// and Cruz have waited 0, 25 and 15 nights. Returns her listing's id too.
pub fn open_visit() -> (Trio, Text) {
  trio = open_trio()
  Trio { office, ana, .. } = trio
  details = details_for("Maya", april(1), april(8), needs: [:vegetarian])
  maya = office.send(Server.students.add(Details { ..details, notes: "Allergic to cats." }))
  _ = offer(office, maya)
  accept_offer(ana)
  move_clock(24h * 5 + 7h)
  wait(3s)
  (trio, maya)
}

// Adds Tom to the visit, for April 12 to April 19, and offers him to Bea for 24 hours. Returns his
// listing's id and the offer's.
pub fn offer_tom(office: TestClient) -> (Text, Text) {
  tom = enroll(office, "Tom", april(12), april(19))
  id = offer(office, tom)
  (tom, id)
}

// Bea accepts Tom, he's listed again up to April 26, and his stay with her is canceled. Returns his
// two listings, neither of which has an offer.
pub fn list_tom_twice(trio: Trio) -> (Text, Text) {
  (tom, _) = offer_tom(trio.office)
  accept_offer(trio.bea)
  second = list_again(trio.office, tom, april(26))
  cancel_stay(trio.office, tom)
  (tom, second)
}

pub type Undoing = withdrawing | shortening | canceling | disabling

// Takes back the open request for Maya's stay, in one of the ways that the office can.
pub fn undo(trio: Trio, maya: Str, request_id: Str, how: Undoing) {
  match how {
    :withdrawing => trio.office.send(Server.placing.withdraw(request_id))
    :shortening => shorten_stay(trio.office, maya, april(7))
    :canceling => cancel_stay(trio.office, maya)
    :disabling => trio.office.send(Server.people.set_disabled(trio.ana_id, true))
  }
}
