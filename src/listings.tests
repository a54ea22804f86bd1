import calls { Seen }
import test_tabs { css }
import server/scenarios { TestClient, move_clock, wait }
import ./helpers/days { april, april_stay, days_after }
import ./helpers/family_steps { accept_offer, accept_request, on_screen, stays_with }
import ./helpers/office_steps {
  ask, cancel_stay, change_listing, enroll, linked_to, list_again, move_on, offer, proposal,
  remove_listing,
}
import ./helpers/schools { Trio, list_tom_twice, offer_tom, open_visit }
import ./hosting
import ./main { play }
import ./offers { Status }
import ./placing
import ./students { Details }

with scenarios

test "the listings of a student who moves twice all link to each other" with test_tabs {
  play(() => {
    (Trio { office, bea, .. }, maya) = open_visit()
    expect not office.open_tab("/students/{maya}").is_visible("This student's other listings")
    second = move_on(office, maya, april(6))
    _ = offer(office, second)
    accept_offer(bea)
    third = move_on(office, second, april(7))
    expect linked_to(office, maya) == [second, third] and linked_to(office, second) == [maya, third]

    tab = office.open_tab("/students/{third}")
    expect tab.texts(css(".listings small")) == ["ana", "bea"]
    expect tab.texts(css(".listings .badge")) == ["Staying", "Booked"]
    tab.click("Apr 6 – Apr 7, 2027 · 1 night")
    expect tab.address() == "/students/{second}"
    expect tab.texts(css(".listings a"))
      == ["Apr 1 – Apr 6, 2027 · 5 nights", "Apr 7 – Apr 8, 2027 · 1 night"]
  })
}

test "a listing isn't offered for a night that another has, and the refusal names that one"
    with test_tabs {
  (language, button, refusal) = each(
    (
      "en",
      "Make the offer",
      "Another listing of this student is offered, requested or booked with ana: Apr 1 – Apr 6, 2027 · 5 nights.",
    ),
    (
      "es",
      "Hacer la oferta",
      "Otra ficha de este estudiante tiene una oferta, una solicitud o una reserva con ana: 1 abr – 6 abr 2027 · 5 noches.",
    ),
  )

  play(() => {
    (Trio { office, .. }, maya) = open_visit()
    second = move_on(office, maya, april(6))
    change_listing(office, second, it => it.arrival = april(5))
    tab = office.open_tab("/students/{second}?lang={language}")
    tab.click(button)
    expect tab.texts(css(".form-error")) == [refusal]
    change_listing(office, second, it => it.arrival = april(6))
    _ = offer(office, second)
  })
}

test "later listings stay linked and apart once the first has been removed" {
  play(() => {
    (Trio { office, bea, .. }, maya) = open_visit()
    second = move_on(office, maya, april(6))
    _ = offer(office, second)
    accept_offer(bea)
    third = move_on(office, second, april(7))
    cancel_stay(office, maya)
    remove_listing(office, maya)
    expect linked_to(office, third) == [second]

    change_listing(office, third, it => it.arrival = april(6))
    expect office.send(
      Server.placing.make_offer(Seen.of(proposal(office, third) else never), 24)
    ) fails e and e.message.ends_with("booked with bea: 2027-04-06 – 2027-04-07.")
    remove_listing(office, third)
    expect linked_to(office, second).is_empty()
  })
}

// ## Another family for the extra nights

test "a student is listed again for the extra nights, and never has two homes for one"
    with test_tabs {
  play(() => {
    (Trio { office, ana, bea, bea_id, .. }, maya) = open_visit()
    ana.send(Server.hosting.decline(ask(office, maya, april(15))))
    tab = office.open_tab("/students/{maya}")
    tab.click("Staying longer")
    tab.type("New day of leaving", "2027-04-15")
    tab.click("List them again, to find another family for the extra nights")
    tab.click("List them again")
    [second] = linked_to(office, maya) else panic("she's listed once more")
    expect tab.address() == "/students/{second}" and tab.texts(css("h1")) == ["Maya"]
    for text in [
      "Apr 8 – Apr 15, 2027 · 7 nights",
      "Vegetarian",
      "Allergic to cats.",
      "Next in turn: bea",
    ] {
      expect tab.is_visible(text)
    }

    expect tab.texts(css(".listings a")) == ["Apr 1 – Apr 8, 2027 · 7 nights"]
    expect tab.has_text(css(".line .unsuitable"), "This student is moving out of this home.")
    offer_id = offer(office, second)
    expect ask(office, maya, april(10)) fails e
      and e.message.ends_with("bea: 2027-04-08 – 2027-04-15.")
    bea.send(Server.hosting.decline(offer_id))

    _ = ask(office, maya, april(10))
    expect offer(office, second) fails e and e.message.ends_with("ana: 2027-04-01 – 2027-04-10.")
    accept_request(ana)
    expect offer(office, second) fails e and e.message.ends_with("ana: 2027-04-01 – 2027-04-10.")
    change_listing(office, second, it => it.arrival = april(10))
    expect proposal(office, second)?.family_id == bea_id
    _ = offer(office, second)
    accept_offer(bea)
    expect stays_with(ana) == [april_stay(1, 10)] and stays_with(bea) == [april_stay(10, 15)]
  })
}

test "a student is only listed again for later nights, with no request open, until the day of leaving" {
  play(() => {
    (Trio { office, .. }, maya) = open_visit()
    expect list_again(office, maya, each(april(8), days_after(april(5), 367))) fails e
      and e.field == "leaves"
    id = ask(office, maya, april(10))
    expect list_again(office, maya, april(15)) fails e
      and e.message == "This stay already has an open request."
    office.send(Server.placing.withdraw(id))
    move_clock(24h * 3 + 13h + 55m)  // It's five to midnight on April 8.
    _ = list_again(office, maya, april(15))
    move_clock(5m)
    expect list_again(office, maya, april(15)) fails e
      and e.message == "This stay is over, so it can't be changed."
  })
}

// ## One open offer at a time

test "a listing isn't offered while another has an open offer, and the refusal names that one"
    with test_tabs {
  (language, button, refusal) = each(
    (
      "en",
      "Make the offer",
      "A student can only have one open offer at a time. Another listing of this student has one with cruz: Apr 19 – Apr 26, 2027 · 7 nights.",
    ),
    (
      "es",
      "Hacer la oferta",
      "Un estudiante solo puede tener una oferta abierta a la vez. Otra ficha de este estudiante tiene una con cruz: 19 abr – 26 abr 2027 · 7 noches.",
    ),
  )

  play(() => {
    (Trio { office, bea, cruz, .. }, _) = open_visit()
    (tom, _) = offer_tom(office)
    accept_offer(bea)
    _ = offer(office, list_again(office, tom, april(26)))
    cancel_stay(office, tom)
    tab = office.open_tab("/students/{tom}?lang={language}")
    tab.click(button)
    expect tab.texts(css(".form-error")) == [refusal]

    accept_offer(cruz)
    _ = offer(office, tom)
    expect on_screen(bea).value.needs.stay == april_stay(12, 19)
  })
}

test "a later listing waits for the first one's offer, however that ends" {
  ending = each(Status.accepted, :declined, :withdrawn, :expired)
  play(() => {
    (trio, _) = open_visit()
    Trio { office, bea, cruz, .. } = trio
    (tom, second) = list_tom_twice(trio)
    id = offer(office, tom)
    expect offer(office, second) fails e
      and e.message.ends_with("has one with bea: 2027-04-12 – 2027-04-19.")
    match ending {
      :accepted => accept_offer(bea)
      :declined => bea.send(Server.hosting.decline(id))
      :withdrawn => office.send(Server.placing.withdraw(id))
      else => move_clock(24h)
    }

    wait(3s)
    _ = offer(office, second)
    expect on_screen(cruz).value.needs.stay == april_stay(19, 26)
  })
}

test "a request on one listing and an offer on another can be open together, in either order" {
  is_request_first = each(true, false)
  play(() => {
    (Trio { office, ana, bea, .. }, maya) = open_visit()
    second = list_again(office, maya, april(15))
    change_listing(office, second, it => it.arrival = april(10))
    if is_request_first { _ = ask(office, maya, april(10)) }
    _ = offer(office, second)
    if not is_request_first { _ = ask(office, maya, april(10)) }
    accept_request(ana)
    accept_offer(bea)
  })
}

// ## Moves

// The families whose homes the listing is shown as moving out of, by name.
fn homes_left(office: TestClient, listing_id: Str) -> List<Text> {
  line = office.send(Server.placing.of_student(listing_id)).line
  line.filter(place => place.obstacles.has(:moved_out)).map(place => place.name).sorted()
}

test "a move counts on a listing that was made before it, until the office asks again"
    with test_tabs {
  play(() => {
    (Trio { office, bea, cruz, .. }, maya) = open_visit()
    extra = list_again(office, maya, april(22))
    with_bea = move_on(office, maya, april(5))
    _ = offer(office, with_bea)
    accept_offer(bea)
    move_clock(24h)
    _ = offer(office, move_on(office, with_bea, april(6)))
    accept_offer(cruz)

    expect homes_left(office, extra) == ["ana", "bea"]
    tab = office.open_tab("/students/{extra}")
    expect tab.texts(css(".line small"))
        .count(it => it == "This student is moving out of this home.")
      == 2
    expect tab.is_visible("Next in turn: cruz")
    tab.click("Put bea back in line")
    expect tab.is_visible("Next in turn: bea")
  })
}

test "a move doesn't count on the listing that it was made from" {
  play(() => {
    (trio, _) = open_visit()
    (tom, second) = list_tom_twice(trio)
    expect proposal(trio.office, tom)?.family_id == trio.bea_id
    expect proposal(trio.office, second)?.family_id == trio.cruz_id
  })
}

test "a move counts on a listing that's made after it, even once its own has been removed" {
  play(() => {
    (trio, _) = open_visit()
    Trio { office, bea, cruz, .. } = trio
    (tom, second) = list_tom_twice(trio)
    if each(false, true) { remove_listing(office, second) }

    bea.send(Server.hosting.decline(offer(office, tom)))
    _ = offer(office, tom)
    accept_offer(cruz)
    expect homes_left(office, list_again(office, tom, april(30))) == ["bea", "cruz"]
  })
}

test "a move leaves an offer that the family already has, and ends an earlier asking again" {
  is_accepted = each(true, false)
  play(() => {
    (Trio { office, ana, bea, cruz, ana_id, .. }, maya) = open_visit()
    extra = list_again(office, maya, april(15))
    office.send(Server.placing.ask_again(extra, ana_id))
    for family in [bea, cruz] { family.send(Server.hosting.decline(offer(office, extra))) }
    id = offer(office, extra)
    _ = move_on(office, maya, april(6))
    expect on_screen(ana).value.offer_id == id
    if is_accepted {
      accept_offer(ana)
      expect stays_with(ana) == [april_stay(1, 6), april_stay(8, 15)]
    } else {
      office.send(Server.placing.withdraw(id))
      expect homes_left(office, extra) == ["ana"]
    }
  })
}

test "asking a family again counts for the listings that are later made from that one" {
  is_asked_again = each(true, false)
  play(() => {
    (Trio { office, bea, ana_id, .. }, maya) = open_visit()
    second = move_on(office, maya, april(6))
    if is_asked_again { office.send(Server.placing.ask_again(second, ana_id)) }
    _ = offer(office, second)
    accept_offer(bea)
    third = list_again(office, second, april(15))
    line = office.send(Server.placing.of_student(third)).line
    expect line.map(place => place.name) == ["cruz", "ana", "bea"]
    left: List<Text> = if is_asked_again { ["bea"] } else { ["ana", "bea"] }
    expect homes_left(office, third) == left
  })
}

// ## Corrections

// A listing's name and notes.
fn wording_of(office: TestClient, listing_id: Str) -> (Text, Text) {
  details = office.send(Server.students.one(listing_id)).details
  (details.name, details.notes)
}

test "a correction to a name or notes reaches the student's other listings, and nobody else"
    with test_tabs {
  play(() => {
    (Trio { office, ana, bea, cruz, .. }, maya) = open_visit()
    second = list_again(office, maya, april(15))
    _ = offer(office, second)
    namesake = enroll(office, "Maya", april(20), april(27))
    change_listing(office, maya, it => it.notes = "Severe peanut allergy.")
    for family in [copy ana, copy bea] {
      expect family.open_tab("/").texts(css(".notes")) == ["Severe peanut allergy."]
    }

    for address in ["/turn", "/history", "/calendar"] {
      received = cruz.open_tab(address).received_text()
      expect not received.contains("Maya") and not received.contains("peanut")
    }

    change_listing(office, second, it => it.name = "Maya Roth")
    for id in [copy maya, copy second] {
      expect wording_of(office, id) == ("Maya Roth", "Severe peanut allergy.")
    }

    expect stays_with(ana) == [april_stay(1, 8)]
    expect on_screen(bea).value.needs.stay == april_stay(8, 15)
    expect office.send(Server.students.list(false)).map(it => (it.arrival, it.nights))
      == [(april(1), 7), (april(8), 7), (april(20), 7)]
    expect wording_of(office, namesake) == ("Maya", "")
  })
}

test "one edit passes on its notes but not its diets, even once the first listing is removed" {
  play(() => {
    (Trio { office, .. }, maya) = open_visit()
    second = list_again(office, maya, april(15))
    third = list_again(office, maya, april(22))
    cancel_stay(office, maya)
    remove_listing(office, maya)
    change_listing(office, third, it => {
      it.notes = "No peanuts."
      it.diets = [:vegan]
    })

    saved = [second, third].map(id => office.send(Server.students.one(id)).details)
    expect saved.map(it => it.notes) == ["No peanuts.", "No peanuts."]
    expect saved.map(it => it.diets) == [[:vegetarian], [:vegan]]
  })
}

test "the edit form says what reaches the other listings, and dates and diets don't"
    with test_tabs {
  (language, editing, saving, hint) = each(
    (
      "en",
      "Edit",
      "Save",
      "A change to the name or notes reaches all of this student's listings. The dates and diets belong to this listing alone.",
    ),
    (
      "es",
      "Editar",
      "Guardar",
      "Un cambio en el nombre o las notas llega a todas las fichas de este estudiante. Las fechas y las dietas son solo de esta ficha.",
    ),
  )

  play(() => {
    (Trio { office, .. }, maya) = open_visit()
    (first, second) =
      (office.send(Server.students.one(maya)).details, list_again(office, maya, april(15)))
    change_listing(office, second, it => {
      it.departure = april(20)
      it.diets = [:vegan]
    })

    tab = office.open_tab("/students/{second}?lang={language}")
    tab.click(editing)
    expect tab.is_visible(hint)
    tab.type(css("textarea"), "")
    tab.click(saving)
    expect office.send(Server.students.one(maya)).details == Details { ..first, notes: "" }
  })
}

test "a family can't accept from a screen that shows the notes from before a correction" {
  play(() => {
    (Trio { office, bea, .. }, maya) = open_visit()
    _ = offer(office, list_again(office, maya, april(15)))
    seen = on_screen(bea)
    change_listing(office, maya, it => it.notes = "Severe peanut allergy.")
    expect bea.send(Server.hosting.accept(seen)) fails e and e.code == "changed_elsewhere"
    accept_offer(bea)
  })
}
