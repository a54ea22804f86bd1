import server/scenarios { TestClient, checkpoint, kill, move_clock, start, wait }
import ../../share/nights { date_of }
import ../helpers/days { april, april_stay, march, may }
import ../helpers/family_steps { accept_offer, accept_request, mark, stays_with }
import ../helpers/inboxes { hold_up_mail, mail_to, subjects_to }
import ../helpers/office_steps {
  ask, cancel_stay, change_listing, enroll, give, list_again, move_on, offer, remove_listing,
  shorten_stay,
}
import ../helpers/schools { School, Trio, offer_tom, open_school, open_trio, open_visit }
import ../hosting
import ../main { play }
import ../notices { News }
import ../offers { Status }
import ../placing
import ./wording { offer_subject, request_subject }

with scenarios

// ## Offers and more time

test "an offer that expired while the server was down isn't mailed" {
  play(() => {
    office = open_school().office
    _ = offer(office, enroll(office, "Maya", march(10), march(13)))
    kill()
    since = checkpoint()
    wait(25h)
    start([])
    wait(1m)
    expect subjects_to("ana", since).is_empty()
  })
}

test "held-up mail about more time goes once, with the latest deadline, if the offer is still open" {
  (ending, expected) = each<(Status, List<News>)>(
    (:open, [:more_time]),
    (:accepted, []),
    (:declined, []),
    (:expired, []),
    (:withdrawn, [:withdrawn]),
  )

  play(() => {
    (Trio { office, bea, .. }, _) = open_visit()
    (_, id) = offer_tom(office)
    since = hold_up_mail(() => {
      give(office, id, 48)
      give(office, id, 72)
      match ending {
        :accepted => accept_offer(bea)
        :declined => bea.send(Server.hosting.decline(id))
        :expired => move_clock(72h)
        :withdrawn => office.send(Server.placing.withdraw(id))
        else => {}
      }
    })

    expect subjects_to("bea", since) == expected.map(news => Text(offer_subject(news)))
    expect ending is not :open or mail_to("bea", since)[0].contains("Answer by: 2027-04-08 10:00")
  })
}

// ## Withdrawals

test "a family isn't told that an offer was withdrawn once it has been made again" {
  play(() => {
    office = open_school().office
    maya = enroll(office, "Maya", march(10), march(13))
    id = offer(office, maya)
    since = hold_up_mail(() => {
      office.send(Server.placing.withdraw(id))
      wait(30m)
      _ = offer(office, maya)
    })

    expect subjects_to("ana", since) == [offer_subject(:offered)]
  })
}

test "a family hears that its offer was withdrawn, though the student has gone to another" {
  play(() => {
    Trio { office, ana, bea, .. } = open_trio()
    maya = enroll(office, "Maya", may(2), may(9))
    id = offer(office, maya)
    since = hold_up_mail(() => {
      office.send(Server.placing.withdraw(id))
      mark(ana, may(2), may(2), :unavailable)
      _ = offer(office, maya)
      if each(true, false) { accept_offer(bea) }
    })

    expect subjects_to("ana", since) == [offer_subject(:withdrawn)]
  })
}

test "a family hears that its offer was withdrawn, though it has a request for the same nights" {
  play(() => {
    (Trio { office, bea, cruz, ana_id, .. }, maya) = open_visit()
    for family in [bea, cruz] { mark(family, april(8), april(8), :unavailable) }
    (second, at_first) = (list_again(office, maya, april(15)), checkpoint())
    office.send(Server.placing.ask_again(second, ana_id))
    id = offer(office, second)
    wait(5s)
    expect subjects_to("ana", at_first) == ["Tienen una oferta / You have an offer"]
    since = hold_up_mail(() => {
      office.send(Server.placing.withdraw(id))
      _ = ask(office, maya, april(15))
    })

    expect subjects_to("ana", since).sorted() == [
      "Oferta retirada / Offer withdrawn",
      "Solicitud para quedarse más tiempo / Request to stay longer",
    ]
  })
}

test "a request's withdrawal isn't mailed late if a newer one is open or accepted" {
  (answer, expected) =
    each<(Status, List<News>)>((:open, [:offered]), (:accepted, []), (:declined, [:withdrawn]))
  play(() => {
    (Trio { office, ana, .. }, maya) = open_visit()
    _ = ask(office, maya, april(9))
    accept_request(ana)
    id = ask(office, maya, april(15))
    since = hold_up_mail(() => {
      office.send(Server.placing.withdraw(id))
      again = ask(office, maya, april(12))
      if answer is :accepted { accept_request(ana) }
      if answer is :declined { ana.send(Server.hosting.decline(again)) }
    })

    expect subjects_to("ana", since) == expected.map(news => Text(request_subject(news)))
  })
}

test "a request's withdrawal isn't mailed late once the family has those nights on another listing" {
  play(() => {
    (Trio { office, ana, bea, cruz, ana_id, .. }, maya) = open_visit()
    for family in [bea, cruz] { mark(family, april(8), april(8), :unavailable) }
    id = ask(office, maya, april(15))
    since = hold_up_mail(() => {
      office.send(Server.placing.withdraw(id))
      second = list_again(office, maya, april(15))
      office.send(Server.placing.ask_again(second, ana_id))
      _ = offer(office, second)
      accept_offer(ana)
    })

    expect subjects_to("ana", since).is_empty()
  })
}

// ## Cancellations

test "a family hears that its stay was canceled, unless it has accepted that student again" {
  (answer, expected) = each<(Status, List<Text>)>(
    (Status.open, [offer_subject(:canceled), offer_subject(:offered)]),
    (:declined, [offer_subject(:canceled)]),
    (:accepted, []),
  )

  play(() => {
    Trio { office, ana, bea, .. } = open_trio()
    maya = enroll(office, "Maya", may(2), may(9))
    _ = offer(office, maya)
    accept_offer(ana)
    since = hold_up_mail(() => {
      cancel_stay(office, maya)
      again = offer(office, maya)
      if answer is :accepted { accept_offer(ana) }
      if answer is :declined {
        ana.send(Server.hosting.decline(again))
        _ = offer(office, maya)
        accept_offer(bea)
      }
    })

    expect subjects_to("ana", since).sorted() == expected
  })
}

test "a family hears that its stay was canceled, though it has another student for those nights" {
  play(() => {
    (Trio { office, bea, .. }, maya) = open_visit()
    second = list_again(office, maya, april(15))
    _ = offer(office, second)
    accept_offer(bea)
    since = hold_up_mail(() => {
      cancel_stay(office, second)
      _ = offer(office, enroll(office, "Tom", april(8), april(15)))
      accept_offer(bea)
    })

    expect subjects_to("bea", since) == [offer_subject(:canceled)]
  })
}

test "a cancellation isn't finished if the family accepts again while the relay is slow to answer" {
  is_accepted_again = each(false, true)
  play(() => {
    (Trio { office, bea, .. }, _) = open_visit()
    (tom, _) = offer_tom(office)
    accept_offer(bea)
    wait(5s)
    scenarios.listen_at("relay", 2525)
    start(["SMTP=127.0.0.1:2525"])
    cancel_stay(office, tom)
    for reply in ["220 relay", "250 relay", "250 ok", "250 ok"] {
      _ = scenarios.write("relay", "{reply}\r\n", 2s)
    }

    if is_accepted_again {
      _ = offer(office, tom)
      accept_offer(bea)
    }

    sent = scenarios.write("relay", "354 go on\r\n", 2s)
    expect sent.any(it => it.contains("\r\n.\r\n")) == not is_accepted_again
  })
}

// ## Withdrawals and cancellations, across listings

// Offers a student to whoever is next, who accepts if the offer is to be canceled later.
fn place_for(news: News, office: TestClient, family: TestClient, listing_id: Str) -> Text {
  id = offer(office, listing_id)
  if news is :canceled { accept_offer(family) }
  id
}

fn take_back(news: News, office: TestClient, listing_id: Str, offer_id: Str) {
  if news is :canceled {
    cancel_stay(office, listing_id)
  } else {
    office.send(Server.placing.withdraw(offer_id))
  }
}

test "a family isn't told that a student was taken back once it has them on a new listing" {
  (news, expected) =
    each<(News, List<Text>)>((:canceled, []), (:withdrawn, [offer_subject(:offered)]))
  play(() => {
    (Trio { office, bea, .. }, maya) = open_visit()
    second = list_again(office, maya, april(15))
    id = place_for(news, office, bea, second)
    since = hold_up_mail(() => {
      take_back(news, office, second, id)
      remove_listing(office, second)
      _ = place_for(news, office, bea, list_again(office, maya, april(15)))
    })

    expect subjects_to("bea", since) == expected
  })
}

type NextListing = same | linked | someone_else

test "held-up news of what was taken back is sent unless the family has them for one of its nights" {
  set_time_limit(3m)
  (news, listing) =
    (each(News.canceled, :withdrawn), each(NextListing.same, :linked, :someone_else))
  (arrival, departure, shares_a_night) =
    each((april(8), april(11), true), (april(14), april(20), true), (april(15), april(20), false))
  (is_same_family, answer) = (each(true, false), each(Status.open, :accepted, :declined))
  play(() => {
    (Trio { office, bea, cruz, .. }, maya) = open_visit()
    first = list_again(office, maya, april(15))
    next = match listing {
      :same => copy first
      :linked => list_again(office, maya, april(15))
      :someone_else => enroll(office, "Maya", april(8), april(15))
    }

    id = place_for(news, office, bea, first)
    since = hold_up_mail(() => {
      take_back(news, office, first, id)
      change_listing(office, next, it => {
        it.arrival = arrival
        it.departure = departure
      })

      if not is_same_family { mark(bea, arrival, arrival, :unavailable) }
      (again, family) = (offer(office, next), if is_same_family { copy bea } else { copy cruz })
      if answer is :accepted { accept_offer(family) }
      if answer is :declined { family.send(Server.hosting.decline(again)) }
    })

    is_untrue = listing is not :someone_else
      and is_same_family
      and shares_a_night
      and (answer is :accepted or (answer is :open and news is :withdrawn))
    expect subjects_to("bea", since).count(it => it == offer_subject(news))
      == if is_untrue { 0 } else { 1 }
  })
}

// ## Shortenings

test "a family isn't told that a stay was shortened once it has been lengthened again" {
  play(() => {
    (Trio { office, ana, .. }, maya) = open_visit()
    since = hold_up_mail(() => {
      shorten_stay(office, maya, april(7))
      _ = ask(office, maya, april(15))
      accept_request(ana)
    })

    expect subjects_to("ana", since).is_empty()
  })
}

test "a family hears that a stay was shortened, though it has the freed nights on another listing" {
  play(() => {
    (Trio { office, ana, bea, cruz, ana_id, .. }, maya) = open_visit()
    for family in [bea, cruz] { mark(family, april(6), april(6), :unavailable) }
    since = hold_up_mail(() => {
      second = move_on(office, maya, april(6))
      office.send(Server.placing.ask_again(second, ana_id))
      _ = offer(office, second)
      accept_offer(ana)
    })

    expect stays_with(ana) == [april_stay(1, 6), april_stay(6, 8)]
    expect subjects_to("ana", since) == ["Estadía acortada / Stay shortened"]
  })
}

// ## Any news, after any steps

// Where things stand between a family and a student.
type Stage = apart | asked | booked

table is_true_at(stage: Stage, news: News) -> Bool {
  :asked           | :offered   => true
  :booked          | :shortened => true
  :apart           | :withdrawn => true
  :apart or :asked | :canceled  => true
  _                | _          => false
}

// Moves the student's offer on by each step that it can take, and returns what the step was.
fn take_step(everyone: School, listing_id: Str) -> News {
  School { office, ana, ana_id, .. } = everyone
  :made(made) = office.send(Server.placing.of_student(listing_id)).step else {
    office.send(Server.placing.ask_again(listing_id, ana_id))
    _ = offer(office, listing_id)
    return :offered
  }

  step = if made.status is :open {
    each(News.accepted, :declined, :expired, :withdrawn)
  } else {
    each(News.shortened, :canceled)
  }

  match step {
    :accepted => accept_offer(ana)
    :declined => ana.send(Server.hosting.decline(made.id))
    :withdrawn => office.send(Server.placing.withdraw(made.id))
    :shortened => shorten_stay(office, listing_id, date_of(made.stay.departure - 1))
    :canceled => cancel_stay(office, listing_id)
    else => move_clock(24h)
  }

  wait(3s)
  step
}

test "however long a family's mail is held up, it's true when it arrives, and has the latest news" {
  set_time_limit(2m)
  play(() => {
    everyone = open_school()
    maya = enroll(everyone.office, "Maya", march(15), march(25))
    var latest = News.offered
    since = hold_up_mail(() => {
      for _ in 0..each(1..=5) { latest = take_step(everyone, maya) }
    })

    stage: Stage = match latest {
      :offered => :asked
      :accepted | :shortened => :booked
      else => :apart
    }

    told = News.all.filter(news => subjects_to("ana", since).has(offer_subject(news)))
    expect told.filter(news => not is_true_at(stage, news)).is_empty()
    expect told.has(latest) or not latest.is_for_family
  })
}
