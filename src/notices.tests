import calls { Seen }
import server/scenarios {
  Checkpoint, PeerResponse, TestClient, becomes_true, checkpoint, kill, move_clock, set_peer, start,
  wait,
}
import ../share/nights { date_of }
import ./helpers/accounts { invited }
import ./helpers/days { april, april_stay, days_after, march, may }
import ./helpers/family_steps {
  accept_offer, accept_request, mark, on_screen, set_diets, stays_with,
}
import ./helpers/faults { half_of_the_faults }
import ./helpers/inboxes { hold_up_mail, mail_to, subjects_to }
import ./helpers/office_steps {
  ask, cancel_stay, change_listing, enroll, give, list_again, move_on, offer, remove_listing,
  shorten_stay,
}
import ./helpers/schools {
  School, Trio, Undoing, book_maya, offer_tom, open_school, open_trio, open_visit, undo,
}
import ./hosting
import ./main { play }
import ./notices/wording { offer_subject, request_subject }
import ./people
import ./placing
import ./roles { Role }
import ./stays { Booking }

with scenarios

test "only the chosen family is mailed its offer, and the coordinator hears how each one ends" {
  play(() => {
    School { office, bea, .. } = open_school()
    (maya, since) = (enroll(office, "Maya", march(10), march(13)), checkpoint())
    _ = offer(office, maya)
    wait(5s)
    [sent] = mail_to("ana", since) else panic("Ana gets one mail")
    expect sent.contains("Arrives: 2027-03-10") and sent.contains("Leaves: 2027-03-13")
    expect sent.contains("Answer by: 2027-03-07 03:00")
      and sent.contains("https://app.example/turn")
    expect not sent.contains("Maya") and mail_to("bea", since).is_empty()

    move_clock(24h)
    wait(5s)
    _ = offer(office, maya)
    accept_offer(bea)
    wait(5s)
    expect subjects_to("admin", since)
      == ["Oferta vencida / Offer expired", "Oferta aceptada / Offer accepted"]
  })
}

test "a withdrawal is mailed to the family, and an answer to the coordinator who made the offer" {
  play(() => {
    (School { office, ana, .. }, (cruz, _)) = (open_school(), invited("cruz", :coordinator))
    maya = enroll(office, "Maya", march(10), march(13))
    id = offer(cruz, maya)
    wait(5s)
    (since, is_declined) = (checkpoint(), each(true, false))
    if is_declined {
      ana.send(Server.hosting.decline(id))
    } else {
      office.send(Server.placing.withdraw(id))
    }

    wait(5s)
    [sent] =
      mail_to(if is_declined { "cruz" } else { "ana" }, since) else panic("they get one mail")
    expect sent.contains(if is_declined { "Offer declined" } else { "Offer withdrawn" })
    expect since.outgoing_calls("MAIL").size == 1 and not sent.contains("Maya")
  })
}

test "a coordinator who has become a family isn't told which family answered their offer" {
  play(() => {
    (School { office, ana, .. }, (cruz, cruz_id)) = (open_school(), invited("cruz", :coordinator))
    _ = offer(cruz, enroll(office, "Maya", march(10), march(13)))
    office.send(Server.people.set_role(cruz_id, :family))
    since = checkpoint()
    accept_offer(ana)
    wait(5s)
    expect mail_to("cruz", since).is_empty()
  })
}

// ## Who is mailed

// What has become of someone's account by the time that their mail can be sent.
data Account { role: Role, is_disabled: Bool }

fn each_account() -> Account {
  Account { role: each(Role.family, :coordinator, :admin), is_disabled: each(false, true) }
}

fn change_account(admin: TestClient, id: Str, to: Account) {
  admin.send(Server.people.set_role(id, to.role))
  admin.send(Server.people.set_disabled(id, to.is_disabled))
}

test "an answer is mailed to the offer's maker while they work in the office, or else to the rest" {
  (account, ending) = (each_account(), each(Status.accepted, :declined, :expired))
  play(() => {
    (School { office, ana, .. }, (cruz, cruz_id)) = (open_school(), invited("cruz", :coordinator))
    id = offer(cruz, enroll(office, "Maya", march(10), march(13)))
    since = hold_up_mail(() => {
      match ending {
        :accepted => accept_offer(ana)
        :declined => ana.send(Server.hosting.decline(id))
        else => move_clock(24h)
      }

      change_account(office, cruz_id, account)
    })

    reader = if account.role is :family or account.is_disabled { "admin" } else { "cruz" }
    expect subjects_to(reader, since) == [offer_subject(news_of(ending))]
    expect since.outgoing_calls("MAIL").size == 1
  })
}

test "once an offer's maker is disabled, each enabled coordinator and admin hears it accepted" {
  play(() => {
    Trio { office, ana, .. } = open_trio()
    (maker, maker_id) = invited("dora", :coordinator)
    _ = [invited("eva", :coordinator), invited("fito", :admin)]
    office.send(Server.people.set_disabled(invited("gil", :admin).1, true))
    _ = offer(maker, enroll(office, "Maya", may(2), may(9), needs: [:vegetarian]))
    office.send(Server.people.set_disabled(maker_id, true))
    wait(5s)

    since = checkpoint()
    set_diets(ana, [])
    expect accept_offer(ana) fails e and e.message.ends_with(": vegetarian.")
    set_diets(ana, [:vegetarian])
    accept_offer(ana)
    wait(5s)
    expect ana.send(Server.hosting.my_guests()).booked.size == 1
    for name in ["admin", "eva", "fito"] {
      expect subjects_to(name, since) == [offer_subject(:accepted)]
    }

    expect since.outgoing_calls("MAIL").size == 3
  })
}

test "someone who leaves the office while their copy of an answer is held up doesn't get it" {
  account = each_account()
  play(() => {
    School { office, ana, .. } = open_school()
    ((maker, maker_id), (_, eva_id)) = (invited("dora", :coordinator), invited("eva", :coordinator))
    _ = offer(maker, enroll(office, "Maya", march(10), march(13)))
    office.send(Server.people.set_disabled(maker_id, true))
    since = hold_up_mail(() => {
      accept_offer(ana)
      wait(1m)
      change_account(office, eva_id, account)
    })

    expected = if account.role is :family or account.is_disabled { 0 } else { 1 }
    expect mail_to("eva", since).size == expected and mail_to("admin", since).size == 1
  })
}

test "the whole office hears an answer, even if the server crashes or its disk fails" {
  set_time_limit(5m)
  play(() => {
    School { office, ana, .. } = open_school()
    ((maker, maker_id), _) = (invited("dora", :coordinator), invited("eva", :coordinator))
    _ = offer(maker, enroll(office, "Maya", march(10), march(13)))
    office.send(Server.people.set_disabled(maker_id, true))
    wait(5s)
    since = checkpoint()
    (same_call, accepting) =
      (ana.with_header("idempotency-key", "k1"), Server.hosting.accept(on_screen(ana)))
    simulate(except: half_of_the_faults(), () => {
      _ = same_call.post_call(accepting)
      wait(1s)
    })

    same_call.send(accepting)
    expect becomes_true(30m, () => ["admin", "eva"].all(it => not mail_to(it, since).is_empty()))
  })
}

test "a family is mailed whatever the office takes back, even if it has left the line" {
  (account, news) = (each_account(), each(News.withdrawn, :shortened, :canceled))
  play(() => {
    everyone = open_school()
    (office, booking) = (everyone.office, Seen.of(book_maya(everyone).0))
    mark(everyone.bea, march(20), march(20), :unavailable)  // so that Ana gets both
    open_offer = offer(office, enroll(office, "Tom", march(20), march(22)))
    since = hold_up_mail(() => {
      office.send(Server.placing.withdraw(open_offer))
      change_account(office, everyone.ana_id, account)
      if news is :shortened { office.send(Server.stays.shorten(booking, march(9), false)) }
      if news is :canceled { office.send(Server.stays.cancel(booking)) }
    })

    expect mail_to("ana", since).count(text => text.starts_with(offer_subject(news))) == 1
  })
}

// ## Mail that's late

test "an offer that expired while the server was down isn't mailed" {
  play(() => {
    office = open_school().office
    _ = offer(office, enroll(office, "Maya", march(10), march(13)))
    kill()
    since = checkpoint()
    wait(25h)
    start([])
    wait(1m)
    expect subjects_to("ana", since).is_empty()
  })
}

test "a family isn't told that an offer was withdrawn once it has been made again" {
  play(() => {
    office = open_school().office
    maya = enroll(office, "Maya", march(10), march(13))
    id = offer(office, maya)
    since = hold_up_mail(() => {
      office.send(Server.placing.withdraw(id))
      wait(30m)
      _ = offer(office, maya)
    })

    expect subjects_to("ana", since) == [offer_subject(:offered)]
  })
}

test "a family hears that its stay was canceled, unless it has accepted that student again" {
  (answer, expected) = each<(Status, List<Text>)>(
    (Status.open, [offer_subject(:canceled), offer_subject(:offered)]),
    (:declined, [offer_subject(:canceled)]),
    (:accepted, []),
  )

  play(() => {
    Trio { office, ana, bea, .. } = open_trio()
    maya = enroll(office, "Maya", may(2), may(9))
    _ = offer(office, maya)
    accept_offer(ana)
    since = hold_up_mail(() => {
      cancel_stay(office, maya)
      again = offer(office, maya)
      if answer is :accepted { accept_offer(ana) }
      if answer is :declined {
        ana.send(Server.hosting.decline(again))
        _ = offer(office, maya)
        accept_offer(bea)
      }
    })

    expect subjects_to("ana", since).sorted() == expected
  })
}

test "a family hears that its offer was withdrawn, though the student has gone to another" {
  play(() => {
    Trio { office, ana, bea, .. } = open_trio()
    maya = enroll(office, "Maya", may(2), may(9))
    id = offer(office, maya)
    since = hold_up_mail(() => {
      office.send(Server.placing.withdraw(id))
      mark(ana, may(2), may(2), :unavailable)
      _ = offer(office, maya)
      if each(true, false) { accept_offer(bea) }
    })

    expect subjects_to("ana", since) == [offer_subject(:withdrawn)]
  })
}

// Where things stand between a family and a student.
type Stage = apart | asked | booked

table is_true_at(stage: Stage, news: News) -> Bool {
  :asked           | :offered   => true
  :booked          | :shortened => true
  :apart           | :withdrawn => true
  :apart or :asked | :canceled  => true
  _                | _          => false
}

// Moves the student's offer on by each step that it can take, and returns what the step was.
fn take_step(everyone: School, listing_id: Str) -> News {
  School { office, ana, ana_id, .. } = everyone
  :made(made) = office.send(Server.placing.of_student(listing_id)).step else {
    office.send(Server.placing.ask_again(listing_id, ana_id))
    _ = offer(office, listing_id)
    return :offered
  }

  step = if made.status is :open {
    each(News.accepted, :declined, :expired, :withdrawn)
  } else {
    each(News.shortened, :canceled)
  }

  match step {
    :accepted => accept_offer(ana)
    :declined => ana.send(Server.hosting.decline(made.id))
    :withdrawn => office.send(Server.placing.withdraw(made.id))
    :shortened => shorten_stay(office, listing_id, date_of(made.stay.departure - 1))
    :canceled => cancel_stay(office, listing_id)
    else => move_clock(24h)
  }

  wait(3s)
  step
}

test "however long a family's mail is held up, it's true when it arrives, and has the latest news" {
  set_time_limit(2m)
  play(() => {
    everyone = open_school()
    maya = enroll(everyone.office, "Maya", march(15), march(25))
    var latest = News.offered
    since = hold_up_mail(() => {
      for _ in 0..each(1..=5) { latest = take_step(everyone, maya) }
    })

    stage: Stage = match latest {
      :offered => :asked
      :accepted | :shortened => :booked
      else => :apart
    }

    told = News.all.filter(news => subjects_to("ana", since).has(offer_subject(news)))
    expect told.filter(news => not is_true_at(stage, news)).is_empty()
    expect told.has(latest) or not latest.is_for_family
  })
}

// ## Requests to stay longer

test "a request is mailed to its family, and how it ends to the coordinator who asked" {
  (ending, subject) = each(
    (
      Status.accepted,
      "Solicitud para quedarse más tiempo aceptada / Request to stay longer accepted",
    ),
    (:declined, "Solicitud para quedarse más tiempo rechazada / Request to stay longer declined"),
    (:expired, "Solicitud para quedarse más tiempo vencida / Request to stay longer expired"),
  )

  play(() => {
    (Trio { ana, .. }, maya) = open_visit()
    (dora, _) = invited("dora", :coordinator)
    move_clock(24h * 3 + 10h)  // It's 20:00 on the day of leaving.
    since = checkpoint()
    id = ask(dora, maya, april(15), hours: 72)
    wait(5s)
    match ending {
      :accepted => accept_request(ana)
      :declined => ana.send(Server.hosting.decline(id))
      else => move_clock(4h)
    }

    wait(5s)
    [sent] = mail_to("ana", since) else panic("Ana gets one mail")
    expect sent.lines() == [
      "Solicitud para quedarse más tiempo / Request to stay longer",
      "",
      "ana",
      "Salida original / Original day of leaving: 2027-04-08",
      "Salida solicitada / Day of leaving asked for: 2027-04-15",
      "Noches extra / Extra nights: 7",
      "Responder antes de / Answer by: 2027-04-09 00:00 (Guatemala)",
      "",
      "https://app.example/turn",
    ]
    expect subjects_to("dora", since) == [subject] and since.outgoing_calls("MAIL").size == 2
  })
}

test "a family is mailed that its request was withdrawn, however that came about" {
  (how, also) = each<(Undoing, List<Text>)>(
    (:withdrawing, []),
    (:shortening, [offer_subject(:shortened)]),
    (:canceling, [offer_subject(:canceled)]),
    (:disabling, []),
  )

  play(() => {
    (trio, maya) = open_visit()
    id = ask(trio.office, maya, april(15))
    since = hold_up_mail(() => undo(trio, maya, id, how))
    expect subjects_to("ana", since).sorted()
      == also + ["Solicitud para quedarse más tiempo retirada / Request to stay longer withdrawn"]
  })
}

test "a request's withdrawal isn't mailed late if a newer one is open or accepted" {
  (answer, expected) =
    each<(Status, List<News>)>((:open, [:offered]), (:accepted, []), (:declined, [:withdrawn]))
  play(() => {
    (Trio { office, ana, .. }, maya) = open_visit()
    _ = ask(office, maya, april(9))
    accept_request(ana)
    id = ask(office, maya, april(15))
    since = hold_up_mail(() => {
      office.send(Server.placing.withdraw(id))
      again = ask(office, maya, april(12))
      if answer is :accepted { accept_request(ana) }
      if answer is :declined { ana.send(Server.hosting.decline(again)) }
    })

    expect subjects_to("ana", since) == expected.map(news => Text(request_subject(news)))
  })
}

test "a family isn't told that a stay was shortened once it has been lengthened again" {
  play(() => {
    (Trio { office, ana, .. }, maya) = open_visit()
    since = hold_up_mail(() => {
      shorten_stay(office, maya, april(7))
      _ = ask(office, maya, april(15))
      accept_request(ana)
    })

    expect subjects_to("ana", since).is_empty()
  })
}

// ## More time

test "only the family is mailed that it has more time, with each new deadline" {
  play(() => {
    (Trio { office, .. }, _) = open_visit()
    (_, id) = offer_tom(office)
    wait(5s)
    for (hours, deadline) in [(48, "2027-04-07 10:00"), (72, "2027-04-08 10:00")] {
      since = checkpoint()
      give(office, id, hours)
      wait(5s)
      expect since.outgoing_calls("MAIL").size == 1
      expect mail_to("bea", since)[0].lines() == [
        "Tienen más tiempo para responder / You have more time to answer",
        "",
        "bea",
        "Llegada / Arrives: 2027-04-12",
        "Salida / Leaves: 2027-04-19",
        "Responder antes de / Answer by: {deadline} (Guatemala)",
        "",
        "https://app.example/turn",
      ]
    }
  })
}

test "held-up mail about more time goes once, with the latest deadline, if the offer is still open" {
  (ending, expected) = each<(Status, List<News>)>(
    (:open, [:more_time]),
    (:accepted, []),
    (:declined, []),
    (:expired, []),
    (:withdrawn, [:withdrawn]),
  )

  play(() => {
    (Trio { office, bea, .. }, _) = open_visit()
    (_, id) = offer_tom(office)
    since = hold_up_mail(() => {
      give(office, id, 48)
      give(office, id, 72)
      match ending {
        :accepted => accept_offer(bea)
        :declined => bea.send(Server.hosting.decline(id))
        :expired => move_clock(72h)
        :withdrawn => office.send(Server.placing.withdraw(id))
        else => {}
      }
    })

    expect subjects_to("bea", since) == expected.map(news => Text(offer_subject(news)))
    expect ending is not :open or mail_to("bea", since)[0].contains("Answer by: 2027-04-08 10:00")
  })
}

test "more time is saved once, and mailed, even if the server crashes or its disk fails" {
  set_time_limit(2m)
  play(() => {
    School { office, ana, .. } = open_school()
    id = offer(office, enroll(office, "Maya", march(6), march(13)), hours: 2)
    wait(5s)
    (same_call, giving) =
      (office.with_header("idempotency-key", "k1"), Server.placing.give_more_time(id, 72))
    since = checkpoint()
    _ = simulate(except: half_of_the_faults(), () => same_call.post_call(giving))
    same_call.send(giving)  // If this were taken for a second call, it would be refused.
    expect "{on_screen(ana).value.answer_by}" == "2027-03-07T06:00:00.000Z"
    expect becomes_true(15m, () => subjects_to("ana", since).has(offer_subject(:more_time)))
  })
}

// ## Linked listings

// Offers a student to whoever is next, who accepts if the offer is to be canceled later.
fn place_for(news: News, office: TestClient, family: TestClient, listing_id: Str) -> Text {
  id = offer(office, listing_id)
  if news is :canceled { accept_offer(family) }
  id
}

fn take_back(news: News, office: TestClient, listing_id: Str, offer_id: Str) {
  if news is :canceled {
    cancel_stay(office, listing_id)
  } else {
    office.send(Server.placing.withdraw(offer_id))
  }
}

test "a family isn't told that a student was taken back once it has them on a new listing" {
  (news, expected) =
    each<(News, List<Text>)>((:canceled, []), (:withdrawn, [offer_subject(:offered)]))
  play(() => {
    (Trio { office, bea, .. }, maya) = open_visit()
    second = list_again(office, maya, april(15))
    id = place_for(news, office, bea, second)
    since = hold_up_mail(() => {
      take_back(news, office, second, id)
      remove_listing(office, second)
      _ = place_for(news, office, bea, list_again(office, maya, april(15)))
    })

    expect subjects_to("bea", since) == expected
  })
}

test "a family hears that its stay was canceled, though it has another student for those nights" {
  play(() => {
    (Trio { office, bea, .. }, maya) = open_visit()
    second = list_again(office, maya, april(15))
    _ = offer(office, second)
    accept_offer(bea)
    since = hold_up_mail(() => {
      cancel_stay(office, second)
      _ = offer(office, enroll(office, "Tom", april(8), april(15)))
      accept_offer(bea)
    })

    expect subjects_to("bea", since) == [offer_subject(:canceled)]
  })
}

type Listing = same | linked | someone_else

test "held-up news of what was taken back is sent unless the family has them for one of its nights" {
  set_time_limit(3m)
  (news, listing) = (each(News.canceled, :withdrawn), each(Listing.same, :linked, :someone_else))
  (arrival, departure, shares_a_night) =
    each((april(8), april(11), true), (april(14), april(20), true), (april(15), april(20), false))
  (is_same_family, answer) = (each(true, false), each(Status.open, :accepted, :declined))
  play(() => {
    (Trio { office, bea, cruz, .. }, maya) = open_visit()
    first = list_again(office, maya, april(15))
    next = match listing {
      :same => copy first
      :linked => list_again(office, maya, april(15))
      :someone_else => enroll(office, "Maya", april(8), april(15))
    }

    id = place_for(news, office, bea, first)
    since = hold_up_mail(() => {
      take_back(news, office, first, id)
      change_listing(office, next, it => {
        it.arrival = arrival
        it.departure = departure
      })

      if not is_same_family { mark(bea, arrival, arrival, :unavailable) }
      (again, family) = (offer(office, next), if is_same_family { copy bea } else { copy cruz })
      if answer is :accepted { accept_offer(family) }
      if answer is :declined { family.send(Server.hosting.decline(again)) }
    })

    is_untrue = listing is not :someone_else
      and is_same_family
      and shares_a_night
      and (answer is :accepted or (answer is :open and news is :withdrawn))
    expect subjects_to("bea", since).count(it => it == offer_subject(news))
      == if is_untrue { 0 } else { 1 }
  })
}

test "a request's withdrawal isn't mailed late once the family has those nights on another listing" {
  play(() => {
    (Trio { office, ana, bea, cruz, ana_id, .. }, maya) = open_visit()
    for family in [bea, cruz] { mark(family, april(8), april(8), :unavailable) }
    id = ask(office, maya, april(15))
    since = hold_up_mail(() => {
      office.send(Server.placing.withdraw(id))
      second = list_again(office, maya, april(15))
      office.send(Server.placing.ask_again(second, ana_id))
      _ = offer(office, second)
      accept_offer(ana)
    })

    expect subjects_to("ana", since).is_empty()
  })
}

test "a family hears that a stay was shortened, though it has the freed nights on another listing" {
  play(() => {
    (Trio { office, ana, bea, cruz, ana_id, .. }, maya) = open_visit()
    for family in [bea, cruz] { mark(family, april(6), april(6), :unavailable) }
    since = hold_up_mail(() => {
      second = move_on(office, maya, april(6))
      office.send(Server.placing.ask_again(second, ana_id))
      _ = offer(office, second)
      accept_offer(ana)
    })

    expect stays_with(ana) == [april_stay(1, 6), april_stay(6, 8)]
    expect subjects_to("ana", since) == ["Estadía acortada / Stay shortened"]
  })
}

test "a family hears that its offer was withdrawn, though it has a request for the same nights" {
  play(() => {
    (Trio { office, bea, cruz, ana_id, .. }, maya) = open_visit()
    for family in [bea, cruz] { mark(family, april(8), april(8), :unavailable) }
    (second, at_first) = (list_again(office, maya, april(15)), checkpoint())
    office.send(Server.placing.ask_again(second, ana_id))
    id = offer(office, second)
    wait(5s)
    expect subjects_to("ana", at_first) == ["Tienen una oferta / You have an offer"]
    since = hold_up_mail(() => {
      office.send(Server.placing.withdraw(id))
      _ = ask(office, maya, april(15))
    })

    expect subjects_to("ana", since).sorted() == [
      "Oferta retirada / Offer withdrawn",
      "Solicitud para quedarse más tiempo / Request to stay longer",
    ]
  })
}

test "a cancellation isn't finished if the family accepts again while the relay is slow to answer" {
  is_accepted_again = each(false, true)
  play(() => {
    (Trio { office, bea, .. }, _) = open_visit()
    (tom, _) = offer_tom(office)
    accept_offer(bea)
    wait(5s)
    scenarios.listen_at("relay", 2525)
    start(["SMTP=127.0.0.1:2525"])
    cancel_stay(office, tom)
    for reply in ["220 relay", "250 relay", "250 ok", "250 ok"] {
      _ = scenarios.write("relay", "{reply}\r\n", 2s)
    }

    if is_accepted_again {
      _ = offer(office, tom)
      accept_offer(bea)
    }

    sent = scenarios.write("relay", "354 go on\r\n", 2s)
    expect sent.any(it => it.contains("\r\n.\r\n")) == not is_accepted_again
  })
}

// ## Long outages

test "a disabled family is mailed a cancellation once, though mail was down for days" {
  is_restarted = each(false, true)
  play(() => {
    (Trio { office, bea, bea_id, .. }, _) = open_visit()
    tom = enroll(office, "Tom", april(20), april(27))
    _ = offer(office, tom)
    accept_offer(bea)
    office.send(Server.people.set_disabled(bea_id, true))
    since = hold_up_mail(() => {
      cancel_stay(office, tom)
      wait(if is_restarted { 24h * 5 } else { 74h })
      if is_restarted {
        start([])
        wait(24h * 5)
      }
    })

    wait(23h)
    expect subjects_to("bea", since) == [offer_subject(:canceled)]
  })
}

test "an offer's maker alone hears it accepted, though mail was down until the student had left" {
  play(() => {
    (Trio { bea, .. }, _) = open_visit()
    ((dora, _), at_first) = (invited("dora", :coordinator), checkpoint())
    _ = offer_tom(dora)
    wait(5s)
    expect subjects_to("bea", at_first) == ["Tienen una oferta / You have an offer"]
    since = hold_up_mail(() => {
      accept_offer(bea)
      wait(24h * 20)
    })

    wait(30m)  // It's now an hour since mail came back.
    expect subjects_to("dora", since) == ["Oferta aceptada / Offer accepted"]
    expect since.outgoing_calls("MAIL").size == 1
  })
}

// A relay with a full mailbox or a sending limit may answer 550, as it does for a bad address.
test "however the relay fails, true news still goes on the day that the student was to leave" {
  set_time_limit(2m)
  (news, days) = (each(News.withdrawn, :shortened, :canceled), each(12, 40, 330))
  failure = each(PeerResponse.down, :status(451), :status(550))
  play(() => {
    (Trio { office, bea, .. }, _) = open_visit()
    (arrival, departure) = (days_after(april(5), days - 7), days_after(april(5), days))
    tom = enroll(office, "Tom", arrival, departure)
    id = offer(office, tom)
    if news is not :withdrawn { accept_offer(bea) }
    wait(5s)
    set_peer("smtp", failure)
    match news {
      :withdrawn => office.send(Server.placing.withdraw(id))
      :shortened => shorten_stay(office, tom, days_after(arrival, 1))
      else => cancel_stay(office, tom)
    }

    wait(24h * days + 12h)  // It's 22:00 on the day of leaving.
    since = checkpoint()
    set_peer("smtp", :ok, optional: true)
    wait(1h)
    expect subjects_to("bea", since) == [offer_subject(news)]
  })
}

test "mail that's still refused after the day of leaving is given up, until the next start" {
  play(() => {
    (Trio { office, .. }, maya) = open_visit()
    set_peer("smtp", :status(550))
    cancel_stay(office, maya)
    wait(24h * 3 + 15h)  // It's 1:00 on April 9.
    since = checkpoint()
    set_peer("smtp", :ok, optional: true)
    wait(1h)
    expect subjects_to("ana", since).is_empty()
    start([])
    wait(1m)
    expect subjects_to("ana", since) == [offer_subject(:canceled)]
  })
}

test "an address that's refused doesn't hold up anyone else's mail" {
  play(() => {
    (Trio { office, ana, .. }, maya) = open_visit()
    mark(ana, april(12), april(12), :unavailable)  // so that Bea gets Tom
    set_peer("smtp", :status(550))
    cancel_stay(office, maya)
    wait(each(5s, 9m))
    since = checkpoint()
    set_peer("smtp", :ok)
    _ = offer_tom(office)
    wait(5s)
    expect subjects_to("bea", since) == [offer_subject(:offered)]
      and mail_to("ana", since).is_empty()
  })
}
