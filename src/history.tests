import calls { Seen }
import test_tabs { css }
import server/scenarios { TestClient, move_clock, wait }
import ./families
import ./helpers/accounts { invited, signed_in }
import ./helpers/days { april, march, may }
import ./helpers/family_steps { accept_offer, accept_request, mark, set_diets }
import ./helpers/office_steps { ask, book, enroll, offer, remove_listing }
import ./helpers/schools { School, Trio, open_school, open_trio, open_visit }
import ./hosting
import ./main { play }
import ./people
import ./placing

with scenarios, test_tabs

fn reasons_shown_to(family: TestClient) -> List<Text> {
  family.open_tab("/history").texts(css(".turns p"))
}

fn booked_with(nights: Int) -> Text {
  "Your turn was booked by another offer, so you counted as having waited 0 nights. You kept your {nights} waiting nights."
}

test "each family is told why, as things stood when the offer was made" {
  play(() => {
    School { office, ana, bea, .. } = open_school()
    _ = offer(office, enroll(office, "Maya", march(10), march(13), needs: [:vegan]))
    _ = offer(office, enroll(office, "Tom", march(12), march(15)))
    set_diets(ana, [:vegan])
    move_clock(48h)
    expect reasons_shown_to(ana) == [
      "You were chosen. You had 5 waiting nights, and no suitable family had more.",
      "Not on the menu: Vegan. You kept your 5 waiting nights.",
    ]
    expect reasons_shown_to(bea) == [
      booked_with(3),
      "It went to a family with 5 waiting nights.",
      "You wouldn't have been suitable either. Another student has the room on some of those nights.",
      "You were chosen. You had 3 waiting nights, and no suitable family had more.",
    ]
    tab = ana.open_tab("/history")
    expect tab.texts(css(".turns .badge")) == ["Expired", "Skipped"]
    expect tab.texts(css(".turns small"))[0]
      == "Offered on Mar 6, 2027, 3:00 AM. You were number 1 of 2."
    expect invited("cruz").0.open_tab("/history").is_visible("There are no offers to show.")
  })
}

test "a family reads each reason for a skip, even once the student has been removed" {
  (obstacle, words) = each(
    (Obstacle.unavailable, "The room isn't available on all of those nights."),
    (:declined, "This offer was already declined."),
    (:missed, "This offer already expired unanswered."),
  )

  play(() => {
    School { office, ana, .. } = open_school()
    maya = enroll(office, "Maya", march(10), march(13))
    match obstacle {
      :unavailable => mark(ana, march(12), march(12), :unavailable)
      :declined => ana.send(Server.hosting.decline(offer(office, maya)))
      else => _ = offer(office, maya)
    }

    move_clock(24h)
    wait(3s)
    office.send(Server.placing.withdraw(offer(office, maya)))
    remove_listing(office, maya)
    expect reasons_shown_to(ana)[0] == "{words} You kept your 6 waiting nights."
  })
}

test "a family that loses a tie is told how it was settled" {
  play(() => {
    office = open_school().office
    (cruz, dora) = (invited("cruz").0, invited("dora").0)
    for family in [copy cruz, copy dora] { mark(family, april(9), may(29), :available) }
    _ = offer(office, enroll(office, "Maya", may(19), may(22)))  // too late to book a turn for Tom
    _ = offer(office, enroll(office, "Tom", april(19), april(22)))
    expect reasons_shown_to(dora)[1]
      == "Another family also had 0 waiting nights, and it joined the school first."
    expect reasons_shown_to(cruz)[0]
      == "Another family also had 0 waiting nights, and it had fewer nights offered or booked."
  })
}

test "a family that loses a tie for having hosted more is told so" {
  play(() => {
    School { office, ana, bea, .. } = open_school()
    for (family, arrival) in [(ana, march(7)), (copy bea, march(6))] {
      _ = offer(office, enroll(office, "Maya", arrival, march(9)))
      accept_offer(family)
    }

    move_clock(24h * 4)
    _ = offer(office, enroll(office, "Tom", march(20), march(22)))
    expect reasons_shown_to(bea)[0]
      == "Another family also had 1 waiting night, and it had hosted fewer nights in the past year."
  })
}

// ## Booked turns

test "a family is told when its turn was booked, and never wrongly that nobody had waited more" {
  play(() => {
    Trio { office, ana, bea, cruz, .. } = open_trio()
    book(office, ana, may(2))
    book(office, bea, may(9), nights: 3)
    book(office, cruz, may(16))
    book(office, bea, may(23))
    lost_tie = "Another family also counted as having waited 0 nights, and it had fewer nights offered or booked."
    expect reasons_shown_to(ana) == [
      booked_with(30),
      lost_tie,
      booked_with(30),
      "It went to a family with 10 waiting nights.",
      booked_with(30),
      "It went to a family with 20 waiting nights.",
      "You were chosen. You had 30 waiting nights, and no suitable family had more.",
    ]
    expect reasons_shown_to(bea) == [
      booked_with(20),
      "You were still chosen, since no suitable family stood ahead of you.",
      booked_with(20),
      "It went to a family with 10 waiting nights.",
      "You were chosen. You had 20 waiting nights, and each suitable family with more had its turn booked.",
      "It went to a family with 30 waiting nights. You had 20.",
    ]
    expect bea.open_tab("/history").texts(css(".turns .badge"))
      == ["Accepted", "Turn booked", "Accepted", "Not your turn yet"]
    expect ana.open_tab("/history?lang=es").texts(css(".turns p"))[0]
      == "Su turno estaba reservado por otra oferta, así que se les contaron 0 noches de espera. Conservaron sus 30 noches de espera."
  })
}

test "a family whose turn is booked is chosen if no other suits, and those keep their nights" {
  play(() => {
    Trio { office, ana, bea, cruz, .. } = open_trio()
    book(office, ana, may(2))
    for family in [copy bea, copy cruz] { set_diets(family, []) }
    _ = offer(office, enroll(office, "Tom", may(9), may(16), needs: [:vegetarian]))
    expect reasons_shown_to(ana)[..2]
      == [booked_with(30), "You were still chosen, since no suitable family stood ahead of you."]
    expect reasons_shown_to(bea)[0]
      == "Not on the menu: Vegetarian. You kept your 20 waiting nights."
    expect reasons_shown_to(cruz)[0]
      == "Not on the menu: Vegetarian. You kept your 10 waiting nights."
  })
}

test "among booked turns, a family is told that it was skipped, or how it lost the tie" {
  play(() => {
    Trio { office, ana, bea, cruz, .. } = open_trio()
    for (family, day) in [(copy ana, 2), (bea, 9), (copy cruz, 16)] {
      book(office, family, may(day))
    }

    set_diets(ana, [])
    _ = offer(office, enroll(office, "Tom", may(23), may(30), needs: [:vegetarian]))
    expect reasons_shown_to(ana)[..2] == [booked_with(30), "Not on the menu: Vegetarian."]
    expect reasons_shown_to(cruz)[..2] == [
      booked_with(10),
      "Another family also counted as having waited 0 nights, and it joined the school first.",
    ]
  })
}

test "a family with a guest isn't told that one whose turn was booked had no waiting nights either" {
  (departure, reason) = each(
    (march(12), "it had fewer nights offered or booked"),
    (march(9), "it had hosted fewer nights in the past year"),
  )
  play(() => {
    School { office, ana, bea, .. } = open_school()
    for (family, from, to) in [(copy ana, march(6), departure), (bea, march(15), march(17))] {
      _ = offer(office, enroll(office, "Maya", from, to))
      accept_offer(family)
    }

    move_clock(24h)
    _ = offer(office, enroll(office, "Tom", march(20), march(22)))
    expect reasons_shown_to(ana)[0]
      == "Another family also counted as having waited 0 nights, and {reason}."
  })
}

// ## Out of the line

test "a family learns of an offer that was made while the office had taken it out of the line" {
  is_disabled = each(true, false)
  play(() => {
    Trio { office, bea, ana_id, bea_id, .. } = open_trio()
    office.send(
      if is_disabled {
        Server.people.set_disabled(ana_id, true)
      } else {
        Server.people.set_role(ana_id, :coordinator)
      }
    )
    book(office, bea, may(2))
    office.send(Server.people.set_disabled(ana_id, false))
    office.send(Server.people.set_role(ana_id, :family))

    ana = signed_in("ana")
    for tab in [ana.open_tab("/history"), office.open_tab("/families/{ana_id}")] {
      expect tab.texts(css(".turns :is(strong, .badge, p, small)")) == [
        "May 2 – May 9, 2027 · 7 nights",
        "Out of the line",
        "The office had taken you out of the line when it made this offer.",
        "Offered on Mar 31, 2027, 3:00 AM.",
      ]
    }

    expect ana.open_tab("/history?lang=es")
      .is_visible("La oficina los había sacado de la fila cuando hizo esta oferta.")
    reply = ana.post_call(Server.history.mine(none))
    expect not (reply.contains("Maya") or reply.contains(`"bea"`) or reply.contains(bea_id))
  })
}

test "a family isn't told of offers from before it joined, even once it has been taken out" {
  play(() => {
    Trio { office, ana, .. } = open_trio()
    (dora, dora_id) = invited("dora", :coordinator)
    book(office, ana, may(2))
    office.send(Server.people.set_role(dora_id, :family))
    (eva, eva_id) = invited("eva")
    for family in [dora, eva] {
      expect family.send(Server.history.mine(none)).turns.is_empty()
    }

    office.send(Server.people.set_disabled(eva_id, true))
    later = offer(office, enroll(office, "Tom", may(9), may(16)))
    expect office.send(Server.families.turns(eva_id, none)).turns.map(it => it.offer_id) == [later]
  })
}

// ## Pages and languages

test "older offers are on the next page" {
  play(() => {
    School { office, ana, .. } = open_school()
    for day in 7..=27 {
      office.send(
        Server.placing.withdraw(offer(office, enroll(office, "Maya", march(day), march(28))))
      )
    }

    tab = ana.open_tab("/history")
    expect tab.count(css(".turns li")) == 20
    tab.click("Older offers")
    expect tab.texts(css(".turns strong")) == ["Mar 7 – Mar 28, 2027 · 21 nights"]
  })
}

test "a family can read its reasons, and the server's refusals, in Spanish" {
  play(() => {
    School { office, ana, .. } = open_school()
    _ = offer(office, enroll(office, "Maya", march(10), march(13), needs: [:vegan]))
    tab = ana.open_tab("/account")
    tab.click("Español")
    tab.click("Historial")
    expect tab.is_visible("No está en el menú: Vegana. Conservaron sus 5 noches de espera.")
    tab.click("Calendario")
    tab.type("Primera noche", "2027-03-01")
    tab.type("Última noche", "2027-03-09")
    tab.click("Guardar estas noches")
    expect tab.is_visible("Esa fecha ya pasó.")
  })
}

test "a family's history lists each of its requests, and nobody else's gains anything" {
  play(() => {
    (Trio { office, ana, bea, cruz, .. }, maya) = open_visit()
    others = [bea, cruz].map(it => it.send(Server.history.mine(none)))
    ana.send(Server.hosting.decline(ask(office, maya, april(20))))
    office.send(Server.placing.withdraw(ask(office, maya, april(9))))
    _ = ask(office, maya, april(10), hours: 1)
    move_clock(1h)
    wait(3s)
    _ = ask(office, maya, april(15))
    accept_request(ana)
    _ = ask(office, maya, april(17))

    tab = ana.open_tab("/history")
    expect tab.texts(css(".turns strong")) == [
      "Apr 15 – Apr 17, 2027 · 2 nights",
      "Apr 8 – Apr 15, 2027 · 7 nights",
      "Apr 8 – Apr 10, 2027 · 2 nights",
      "Apr 8 – Apr 9, 2027 · 1 night",
      "Apr 8 – Apr 20, 2027 · 12 nights",
      "Apr 1 – Apr 8, 2027 · 7 nights",
    ]
    expect tab.texts(css(".turns .badge")) == [
      "Waiting for an answer",
      "Accepted",
      "Expired",
      "Withdrawn by the office",
      "Declined",
      "Accepted",
    ]
    expect tab.texts(css(".turns p"))[1]
      == "The office asked if your guest could stay 7 extra nights."
    expect tab.texts(css(".turns small"))[1] == "Requested on Apr 5, 2027, 11:00 AM."
    expect [bea, cruz].map(it => it.send(Server.history.mine(none))) == others
  })
}

test "requests fill the pages of their own family's history, and don't move another's" {
  play(() => {
    (Trio { office, ana, bea, .. }, maya) = open_visit()
    was = bea.send(Server.history.mine(none))
    for _ in 0..25 {
      ana.send(Server.hosting.decline(ask(office, maya, april(15))))
    }

    first = ana.send(Server.history.mine(none))
    second = ana.send(Server.history.mine(first.next))
    expect (first.turns.size, second.turns.size, second.next) == (20, 6, none)
    expect bea.send(Server.history.mine(none)) == was
  })
}

test "a family's history links to its home wherever it names a diet" {
  play(() => {
    School { office, ana, bea, ana_id, .. } = open_school()

    // Ana is skipped.
    _ = offer(office, enroll(office, "Maya", march(10), march(13), needs: [:vegan]))
    _ = offer(office, enroll(office, "Tom", march(12), march(15)))

    // She's behind Bea as well.
    _ = offer(office, enroll(office, "Ida", march(20), march(21), needs: [:vegan]))
    expect bea.open_tab("/history").count(css(".turns a")) == 0
    expect office.open_tab("/families/{ana_id}").count(css(".turns a")) == 0
    tab = ana.open_tab("/history")
    expect tab.count(css(".turns a")) == 2 and tab.count(css(".turns li:nth-child(2) a")) == 0
    tab.click(css(".turns li:first-child a"))
    expect tab.texts(css("h1")) == ["Our home"]
  })
}
