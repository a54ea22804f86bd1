// Giving a family more time to answer. Each scene begins on April 5 at 10:00, with Maya at Ana's.
import test_tabs { css }
import time { Date }
import zone
import server/scenarios { TestClient, anonymous, checkpoint, move_clock, wait }
import ../share/nights { midnight_of, on_school_clock }
import ./helpers/accounts { invited }
import ./helpers/days { april, april_stay }
import ./helpers/family_steps {
  accept_offer, accept_request, days_that_are, mark, on_screen, reason_in, request_on_screen,
  stays_with,
}
import ./helpers/inboxes { mail_to, subjects_to }
import ./helpers/office_steps { ask, change_listing, give }
import ./helpers/schools { Trio, offer_tom, open_visit }
import ./history
import ./hosting
import ./main { play }
import ./offers { Status }
import ./placing

with scenarios

// Moves the clock on to this hour of that day, and lets the server's jobs run.
fn skip_to(day: Date, hour: Int) {
  moment = midnight_of(day.day_number() - 1) + 1h * hour
  move_clock(Duration.from_ms(moment.ms() - checkpoint().at))
  wait(5s)
}

// The deadline of the family's first open offer or request.
fn deadline_of(family: TestClient) -> Text {
  guests = family.send(Server.hosting.my_guests())
  zone.format("%m-%d %H:%M", on_school_clock((guests.offered + guests.requested)[0].answer_by))
}

const no_later = "That would be no later than the present deadline."

test "any coordinator gives more time, again and again, up to the midnight of the first night" {
  play(() => {
    (Trio { office, bea, .. }, _) = open_visit()
    (dora, _) = invited("dora", :coordinator)
    (_, id) = offer_tom(office)
    skip_to(april(5), 18)
    since = checkpoint()
    expect give(office, id, 6) fails e and e.message == no_later
    wait(5s)
    expect deadline_of(bea) == "04-06 10:00" and since.outgoing_calls("MAIL").is_empty()
    give(office, id, 72)
    expect deadline_of(bea) == "04-08 18:00"
    skip_to(april(8), 12)
    give(dora, id, 72)
    expect deadline_of(bea) == "04-11 12:00"
    skip_to(april(11), 9)
    give(office, id, 72)
    expect on_screen(bea).value.answer_by == midnight_of(april(12).day_number())
    skip_to(april(11), 10)
    expect give(office, id, 72) fails e
      and e.message == "The deadline can't be later than the midnight that ends the first night."
  })
}

test "an offer holds its nights until its new deadline, and its maker hears once that it expired" {
  play(() => {
    (Trio { office, bea, .. }, _) = open_visit()
    (dora, _) = invited("dora", :coordinator)
    (_, id) = offer_tom(dora)
    since = checkpoint()
    give(office, id, 48)
    skip_to(april(6), 12)
    expect mark(bea, april(14), april(14), :unavailable) fails e
      and e.message.contains("an offer or a guest")
    skip_to(april(7), 9)
    wait(59m)
    expect subjects_to("dora", since).is_empty()
    wait(2m)
    expect subjects_to("dora", since) == ["Oferta vencida / Offer expired"]
    expect subjects_to("admin", since).is_empty()
    expect bea.send(Server.hosting.my_wait()).nights == 27
  })
}

test "a request gets more time, and its mail says that it's about staying longer" {
  play(() => {
    (Trio { office, ana, .. }, maya) = open_visit()
    id = ask(office, maya, april(15), hours: 6)
    skip_to(april(5), 15)
    since = checkpoint()
    give(office, id, 24)
    skip_to(april(6), 14)
    [sent] = mail_to("ana", since) else panic("Ana gets one mail")
    expect sent.lines() == [
      "Solicitud para quedarse más tiempo: tienen más tiempo para responder / Request to stay longer: you have more time to answer",
      "",
      "ana",
      "Salida original / Original day of leaving: 2027-04-08",
      "Salida solicitada / Day of leaving asked for: 2027-04-15",
      "Noches extra / Extra nights: 7",
      "Responder antes de / Answer by: 2027-04-06 15:00 (Guatemala)",
      "",
      "https://app.example/turn",
    ]
    expect deadline_of(ana) == "04-06 15:00"
    accept_request(ana)
    expect stays_with(ana) == [april_stay(1, 15)]
  })
}

test "a request's deadline stops at the midnight of its first extra night" {
  play(() => {
    (Trio { office, ana, .. }, maya) = open_visit()
    id = ask(office, maya, april(15), hours: 72)
    skip_to(april(7), 10)
    give(office, id, 48)
    expect deadline_of(ana) == "04-09 00:00"
    expect give(office, id, 72) fails e
      and e.message
        == "The deadline can't be later than the midnight that ends the first extra night."
  })
}

test "only the office gives more time, and no more than 72 hours" {
  play(() => {
    (Trio { office, bea, cruz, .. }, _) = open_visit()
    (_, id) = offer_tom(office)
    for family in [bea, cruz] { expect give(family, id, 48) fails e and e.kind is :forbidden }
    expect give(anonymous(), id, 48) fails e and e.kind is :signed_out
    expect give(office, "nothing", 48) fails e and e.kind is :not_found
    reply = office.post("/_calls/placing/give_more_time", "\{\"id\": \"{id}\", \"hours\": 73}")
    expect reply.contains("from 1 to 72 hours") and deadline_of(bea) == "04-06 10:00"
  })
}

test "an offer that's over gets no more time, even if it only expired" with test_tabs {
  (ending, refusal) = each(
    (Status.accepted, "This offer has already been accepted."),
    (:declined, "This offer has already been declined."),
    (:withdrawn, "The office has taken this offer back."),
    (:expired, "This offer has expired."),
  )

  play(() => {
    (Trio { office, bea, .. }, _) = open_visit()
    (tom, id) = offer_tom(office)
    page = office.open_tab("/students/{tom}")
    expect page.is_visible("Give more time")
    match ending {
      :accepted => accept_offer(bea)
      :declined => bea.send(Server.hosting.decline(id))
      :withdrawn => office.send(Server.placing.withdraw(id))
      else => move_clock(24h)
    }

    wait(each(0s, 3s))  // The job that marks it as expired may not have run.
    expect give(office, id, 48) fails e and e.message == refusal
    expect bea.send(Server.hosting.my_guests()).offered.is_empty()
    wait(5s)
    expect not page.is_visible("Give more time")
  })
}

// ## Answering from an earlier screen

test "a family answers an offer or a request as it was shown with the earlier deadline" {
  (is_request, is_accepted) = (each(true, false), each(true, false))
  play(() => {
    (Trio { office, ana, bea, .. }, maya) = open_visit()
    id = if is_request { ask(office, maya, april(15)) } else { offer_tom(office).1 }
    (family, seen) = if is_request { (ana, request_on_screen(ana)) } else { (bea, on_screen(bea)) }
    give(office, id, 48)
    skip_to(april(7), 9)
    family.send(if is_accepted { Server.hosting.accept(seen) } else { Server.hosting.decline(id) })
    expect stays_with(family).any(stay => stay.has(april(14).day_number())) == is_accepted
    expect days_that_are(family, :offered).is_empty()
  })
}

test "more time doesn't let an earlier screen accept late, or without seeing a new note" {
  play(() => {
    (Trio { office, bea, .. }, _) = open_visit()
    (tom, id) = offer_tom(office)
    accepting = Server.hosting.accept(on_screen(bea))
    give(office, id, 48)
    change_listing(office, tom, it => it.notes = "He's bringing his dog.")
    expect bea.send(accepting) fails e and e.code == "changed_elsewhere"
    change_listing(office, tom, it => it.notes = "")
    move_clock(48h)
    expect bea.send(accepting) fails e and e.message == "This offer has expired."
  })
}

test "a family's page accepts at the first press, whether or not it has had the new deadline"
    with test_tabs {
  is_online = each(true, false)
  play(() => {
    (Trio { office, bea, .. }, _) = open_visit()
    (_, id) = offer_tom(office)
    tab = bea.open_tab("/turn")
    wait(3s)
    if not is_online { tab.set_network(:offline) }
    give(office, id, 48)
    wait(3s)
    day = if is_online { 7 } else { 6 }
    expect tab.is_visible("The answer is due by Apr {day}, 2027, 10:00 AM, Guatemala time.")
    tab.click("Accept Tom")
    tab.set_network(:ok)
    wait(10s)
    expect stays_with(bea) == [april_stay(12, 19)]
  })
}

test "a family's page still stops a press after a new note, though more time came too"
    with test_tabs {
  play(() => {
    (Trio { office, bea, .. }, _) = open_visit()
    (tom, id) = offer_tom(office)
    tab = bea.open_tab("/turn")
    give(office, id, 48)
    change_listing(office, tom, it => it.notes = "He's bringing his dog.")
    wait(3s)
    tab.click("Accept Tom")
    expect stays_with(bea).is_empty()
    tab.click("Accept Tom")
    expect stays_with(bea) == [april_stay(12, 19)]
  })
}

// ## The office's page

test "the office gives more time on the student's page, and it's still the same offer"
    with test_tabs {
  play(() => {
    (Trio { office, ana, bea, cruz, .. }, _) = open_visit()
    (tom, id) = offer_tom(office)
    (page, tab) = (office.open_tab("/students/{tom}"), bea.open_tab("/turn"))
    skip_to(april(5), 18)
    since = checkpoint()
    page.click("Give more time")
    page.type("Time to answer", "48 hours")
    page.click("Save")
    wait(5s)
    due = "The answer is due by Apr 7, 2027, 6:00 PM, Guatemala time."
    expect page.is_visible(due) and tab.is_visible(due)
    for (day, hour) in [(6, 11), (7, 17)] { skip_to(april(day), hour) }
    expect since.outgoing_calls("MAIL").size == 1
    expect mail_to("bea", since)[0].contains("Answer by: 2027-04-07 18:00")

    tab.click("Accept Tom")
    expect tab.is_visible("Tom is booked with you.")
    for (family, waited) in [(ana, 0), (bea, 25), (cruz, 15)] {
      [for_tom, _for_maya] = family.send(Server.history.mine(none)).turns else panic("no others")
      expect for_tom.offer_id == id and reason_in(for_tom)?.waiting_nights == waited
    }
  })
}

test "the office gives a request more time, and is told in its language why it can't"
    with test_tabs {
  (language, button, field, save, said) = each<(Str, Str, Str, Str, List<Text>)>(
    (
      "en",
      "Give more time",
      "Time to answer",
      "Save",
      [
        no_later,
        "The answer is due by Apr 9, 2027, 12:00 AM, Guatemala time.",
        "The deadline can't be later than the midnight that ends the first extra night.",
      ],
    ),
    (
      "es",
      "Dar más tiempo",
      "Plazo para responder",
      "Guardar",
      [
        "Ese plazo no vencería después del actual.",
        "Hay que responder antes del 9 abr 2027, 0:00, hora de Guatemala.",
        "El plazo no puede pasar de la medianoche en que termina la primera noche extra.",
      ],
    ),
  )

  play(() => {
    (Trio { office, ana, .. }, maya) = open_visit()
    skip_to(april(6), 10)
    _ = ask(office, maya, april(15), hours: 48)
    page = office.open_tab("/students/{maya}?lang={language}")
    page.click(button)
    page.click(save)
    expect page.texts(css(".form-error")) == [said[0]]
    page.type(field, "72")
    page.click(save)
    expect page.is_visible(said[1]) and not page.is_visible(save)
    expect ana.open_tab("/turn?lang={language}").is_visible(said[1])
    page.click(button)
    page.click(save)
    expect page.texts(css(".form-error")) == [said[2]]
    accept_request(ana)
    wait(3s)
    expect not page.is_visible(button)
  })
}

test "more time is given once, whatever the network does" with test_tabs {
  play(() => {
    (Trio { office, bea, .. }, _) = open_visit()
    page = office.open_tab("/students/{offer_tom(office).0}")
    wait(5s)
    since = checkpoint()
    page.click("Give more time")
    page.type("Time to answer", "48")
    page.set_network(each(:lost_request(1), :lost_reply(1), :repeat(5s)))
    page.click("Save")
    wait(45s)
    expect mail_to("bea", since).size == 1 and deadline_of(bea) == "04-07 10:00"
  })
}
