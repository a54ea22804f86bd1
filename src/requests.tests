// Requests to stay longer. Each scene begins with Maya at Ana's, from April 1 to April 8.
import calls { Seen }
import test_tabs { css }
import server/scenarios { TestClient, kill, move_clock, start, wait }
import ../share/nights { Stay }
import ./helpers/accounts { signed_in }
import ./helpers/days { april, april_stay, days_after, october }
import ./helpers/family_steps {
  accept_offer, accept_request, days_that_are, mark, reason_in, request_on_screen, set_diets,
  stays_with,
}
import ./helpers/faults { half_of_the_faults }
import ./helpers/office_steps {
  ask, booking_of, cancel_stay, enroll, move_on, offer, proposal, shorten_stay,
}
import ./helpers/schools { Trio, Undoing, open_visit, undo }
import ./history
import ./hosting { Guest }
import ./main { play }
import ./people
import ./placing
import ./stays { Booking }
import ./students

with scenarios

fn wait_of(family: TestClient) -> Int { family.send(Server.hosting.my_wait()).nights }

const unavailable = "The room isn't available on all of those nights."
const taken = "The room is taken on some of those nights."

test "an accepted request makes the same stay end later" {
  play(() => {
    (Trio { office, ana, bea, cruz, .. }, maya) = open_visit()
    expect [ana, bea, cruz].map(it => wait_of(it)) == [0, 25, 15]
    _ = ask(office, maya, april(15))
    expect request_on_screen(ana).value.needs.stay == april_stay(8, 15)
    accept_request(ana)
    expect stays_with(ana) == [april_stay(1, 15)]
    expect office.send(Server.students.list(false)).map(it => (it.arrival, it.nights))
      == [(april(1), 14)]
    move_clock(24h * 12)
    expect wait_of(ana) == 2 and wait_of(bea) == 37
  })
}

test "an open request holds its nights, and one that's declined or missed costs nothing" {
  play(() => {
    (Trio { office, ana, bea_id, .. }, maya) = open_visit()
    id = ask(office, maya, april(15))
    expect mark(ana, april(10), april(10), :unavailable) fails e and e.kind is :invalid
    expect ask(office, maya, april(10)) fails e
      and e.message == "This stay already has an open request."
    tom = enroll(office, "Tom", april(10), april(12))
    expect proposal(office, tom)?.family_id == bea_id
    _ = offer(office, tom)
    reason = reason_in(ana.send(Server.history.mine(none)).turns[0]) else never
    expect reason.obstacles == [:taken] and not reason.is_turn_booked

    ana.send(Server.hosting.decline(id))
    expect stays_with(ana) == [april_stay(1, 8)]
    mark(ana, april(10), april(10), :unavailable)
    _ = ask(office, maya, april(10))
    move_clock(24h * 5)
    wait(3s)
    expect wait_of(ana) == 2 and days_that_are(ana, :waited) == [8, 9]
  })
}

test "a request is refused if any extra night is unavailable or taken" {
  is_closed = each(true, false)
  play(() => {
    (Trio { office, ana, bea, cruz, .. }, maya) = open_visit()
    if is_closed {
      mark(ana, april(12), april(12), :unavailable)
    } else {
      for other in [bea, cruz] { mark(other, april(12), april(12), :unavailable) }
      _ = offer(office, enroll(office, "Tom", april(12), april(14)))
      accept_offer(ana)
    }

    expect ask(office, maya, april(13)) fails e
      and e.message == if is_closed { unavailable } else { taken }
    expect ask(office, maya, april(8)) fails e
      and e.message == "Choose a day after they're due to leave."
    expect ask(office, maya, days_after(april(5), 367)) fails e
      and e.message == "Choose a date within a year from today."
    _ = ask(office, maya, april(12))
    accept_request(ana)
    expect stays_with(ana)[0] == april_stay(1, 12)
  })
}

test "a request on the day of leaving expires at midnight" {
  play(() => {
    (Trio { office, ana, .. }, maya) = open_visit()
    move_clock(24h * 3 + 10h)
    _ = ask(office, maya, april(15), hours: 72)
    seen = request_on_screen(ana)
    expect "{seen.value.answer_by}" == "2027-04-09T06:00:00.000Z"
    move_clock(Duration.from_ms(seen.value.answer_by.ms() - scenarios.checkpoint().at))
    expect ana.send(Server.hosting.accept(seen)) fails e
      and e.message == "This request has expired."
    expect booking_of(office, maya).value.stay == april_stay(1, 8) and wait_of(ana) == 1
    expect ask(office, maya, april(15)) fails e
      and e.message == "This stay is over, so it can't be changed."
  })
}

test "a student who has moved stays longer with the new family, and not the old one" {
  play(() => {
    (Trio { office, ana, bea, .. }, maya) = open_visit()
    second = move_on(office, maya, april(6))
    _ = offer(office, second)
    accept_offer(bea)
    expect ask(office, maya, april(7)) fails e
      and e.message.ends_with("bea: 2027-04-06 – 2027-04-08.")
    _ = ask(office, second, april(15))
    expect ask(office, maya, april(10)) fails e
      and e.message
        == "Another listing of this student is offered, requested or booked with bea: 2027-04-06 – 2027-04-15."
    accept_request(bea)
    expect stays_with(bea) == [april_stay(6, 15)] and stays_with(ana) == [april_stay(1, 6)]
  })
}

test "a request is withdrawn by the office, a change of plan or the family's leaving the line" {
  (how, kept, first_free) = each<(Undoing, List<Stay>, Int?)>(
    (:withdrawing, [april_stay(1, 8)], 8),
    (:shortening, [april_stay(1, 7)], 7),
    (:canceling, [], 5),
    (:disabling, [april_stay(1, 8)], none),
  )

  play(() => {
    (trio, maya) = open_visit()
    id = ask(trio.office, maya, april(15))
    accepting = Server.hosting.accept(request_on_screen(trio.ana))
    undo(trio, maya, id, how)
    if how is :disabling {
      expect trio.ana.send(accepting) fails e and e.kind is :signed_out
      trio.office.send(Server.people.set_disabled(trio.ana_id, false))
    }

    ana = signed_in("ana")
    expect ana.send(accepting) fails e and e.message == "The office has taken this request back."
    expect stays_with(ana) == kept and days_that_are(ana, :offered).is_empty()
    expect days_that_are(ana, :available).first() == first_free
  })
}

test "only its own family answers a request, while it cooks the diets" {
  play(() => {
    (Trio { office, ana, bea, .. }, maya) = open_visit()
    asking = Server.stays.ask_longer(booking_of(office, maya), april(15), 24)
    for family in [ana, bea] { expect family.send(asking) fails e and e.kind is :forbidden }
    id = office.send(asking)
    seen = request_on_screen(ana)
    for call in [Server.hosting.accept(seen), Server.hosting.decline(id)] {
      for other in [bea, office] { expect other.send(call) fails e and e.kind is :not_found }
    }

    expect bea.send(Server.hosting.my_guests()).requested.is_empty()
    set_diets(ana, [])
    expect ana.send(Server.hosting.accept(seen)) fails e and e.message.ends_with(": vegetarian.")
    set_diets(ana, [:vegetarian])
    ana.send(Server.hosting.accept(seen))
    shorten_stay(office, maya, april(10))
    move_clock(24h * 7)
    expect wait_of(ana) == 2
  })
}

test "a longer stay can be lengthened again, and is only canceled as a whole" {
  play(() => {
    (Trio { office, ana, .. }, maya) = open_visit()
    first = ask(office, maya, april(10))
    accept_request(ana)
    _ = ask(office, maya, april(15))
    accept_request(ana)
    expect stays_with(ana) == [april_stay(1, 15)]
    part = Seen.of(Booking { offer_id: first, stay: april_stay(8, 10) })
    expect office.send(Server.stays.cancel(part)) fails e and e.message == "This stay isn't booked."
    cancel_stay(office, maya)
    expect days_that_are(ana, :guest).is_empty() and wait_of(ana) == 35
  })
}

test "a request's nights count as offered in a tie, and it doesn't book a turn" {
  play(() => {
    (Trio { office, ana, bea, cruz, ana_id, bea_id, .. }, maya) = open_visit()
    mark(cruz, april(20), april(20), :unavailable)
    _ = offer(office, enroll(office, "Ida", april(10), april(15)))
    accept_offer(bea)

    // Bea's turn is booked, so she ties with Ana. She has 5 nights to come, and Ana has 3.
    tom = enroll(office, "Tom", april(20), april(22))
    expect proposal(office, tom)?.family_id == ana_id
    _ = ask(office, maya, april(11))
    expect proposal(office, tom)?.family_id == bea_id
    if each(true, false) { accept_request(ana) }
    line = office.send(Server.placing.of_student(tom)).line
    expect line.filter(place => place.is_turn_booked).map(place => place.name) == ["bea"]
  })
}

test "a request isn't a second guest to come, in the line or on the family's page" with test_tabs {
  is_accepted = each(false, true)
  play(() => {
    (Trio { office, bea, bea_id, .. }, _) = open_visit()
    ida = enroll(office, "Ida", october(4), october(11))
    _ = offer(office, ida)
    accept_offer(bea)
    _ = ask(office, ida, october(18))
    tom = enroll(office, "Tom", april(12), april(19))
    if is_accepted { accept_request(bea) }
    expect proposal(office, tom)?.family_id == bea_id
    expect bea.open_tab("/turn").texts(css(".alert")) == [
      "You have an offer or a guest coming, so your turn is booked. You count as having waited 0 nights for any other student, unless they arrive more than 28 days before your next guest. You can still be chosen, and you keep your waiting nights and the place shown here.",
    ]
  })
}

test "extra nights are saved whole and once, even if the server crashes or its disk fails" {
  set_time_limit(2m)
  play(() => {
    (Trio { office, ana, .. }, maya) = open_visit()
    _ = ask(office, maya, april(15))
    wait(5s)
    (same_call, accepting) =
      (ana.with_header("idempotency-key", "k1"), Server.hosting.accept(request_on_screen(ana)))
    _ = simulate(except: half_of_the_faults(), () => same_call.post_call(accepting))
    same_call.send(accepting)
    kill()
    start([])
    expect stays_with(ana) == [april_stay(1, 15)]
    expect office.send(Server.students.one(maya)).details.departure == april(15)
  })
}

// ## Through the page

test "the office asks on the student's page, and the family accepts on its own" with test_tabs {
  play(() => {
    (Trio { office, ana, .. }, maya) = open_visit()
    (page, list) = (office.open_tab("/students/{maya}"), office.open_tab("/students"))
    page.click("Staying longer")
    page.type("New day of leaving", "2027-04-15")
    page.type("Time to answer", "48")
    page.click("Ask the family")
    terms: List<Text> = [
      "Leaving on Apr 15, 2027 instead of Apr 8, 2027 · 7 extra nights",
      "The answer is due by Apr 7, 2027, 10:00 AM, Guatemala time.",
    ]
    expect page.texts(css(".request p")) == terms and not page.is_visible("Staying longer")
    wait(3s)
    expect list.texts(css(".badges .badge")) == ["Staying", "Request to stay longer"]

    tab = ana.open_tab("/turn")
    expect tab.texts(css("article h2")) == ["Can Maya stay longer?"]
    expect tab.texts(css("article p")) == [terms[0], "Allergic to cats.", terms[1]]
    expect tab.count(css(".alert")) == 0  // Its turn isn't booked.
    tab.click("Accept Maya")
    expect tab.is_visible("Maya is staying longer with you.") and tab.count(css("article")) == 0
    expect tab.texts(css(".guest small"))
      == ["Apr 1 – Apr 15, 2027 · 14 nights", "Allergic to cats."]
    wait(3s)
    expect list.texts(css(".badges .badge")) == ["Staying"]
    expect page.is_visible("Apr 1 – Apr 15, 2027 · 14 nights") and page.is_visible("Staying longer")
    expect page.texts(css(".requests strong")) == ["Apr 8 – Apr 15, 2027 · 7 nights"]
  })
}

test "the student's page lists requests that were declined and withdrawn" with test_tabs {
  play(() => {
    (Trio { office, ana, .. }, maya) = open_visit()
    _ = ask(office, maya, april(9))
    tab = ana.open_tab("/turn?lang=es")
    expect tab.is_visible("Saldría el 9 abr 2027 en lugar del 8 abr 2027 · 1 noche más")
    tab.click("Rechazar Maya")
    tab.click("Sí, rechazar")
    _ = ask(office, maya, april(15))
    page = office.open_tab("/students/{maya}")
    page.click("Withdraw the request")
    page.click("Yes, withdraw")
    expect page.texts(css(".requests .badge")) == ["Withdrawn by the office", "Declined"]

    move_clock(24h * 3 + 13h + 55m)  // It's five to midnight on the day of leaving.
    expect office.open_tab("/students/{maya}").is_visible("Staying longer")
    move_clock(5m)
    expect not office.open_tab("/students/{maya}").is_visible("Staying longer")
  })
}

test "a refused request gives every reason, in the coordinator's language" with test_tabs {
  (language, labels, refusal) = each<(Str, List<Text>, Str)>(
    (
      "en",
      ["Staying longer", "New day of leaving", "Ask the family"],
      "This family is out of the line. Not on the menu: Vegetarian. {unavailable} {taken}",
    ),
    (
      "es",
      ["Se queda más tiempo", "Nuevo día de salida", "Preguntar a la familia"],
      "Esta familia está fuera de la fila. No está en el menú: Vegetariana. El cuarto no está disponible todas esas noches. El cuarto está ocupado algunas de esas noches.",
    ),
  )

  play(() => {
    (Trio { office, ana, bea, cruz, ana_id, .. }, maya) = open_visit()
    for other in [bea, cruz] { mark(other, april(12), april(12), :unavailable) }
    _ = offer(office, enroll(office, "Tom", april(12), april(14)))
    accept_offer(ana)
    set_diets(ana, [])
    office.send(Server.people.set_disabled(ana_id, true))
    tab = office.open_tab("/students/{maya}?lang={language}")
    tab.click(labels[0])
    tab.type(labels[1], "2027-04-15")
    tab.click(labels[2])
    expect tab.texts(css(".form-error")) == [refusal]
  })
}
