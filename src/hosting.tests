import test_tabs { css }
import server/scenarios { TestClient, anonymous, becomes_true, kill, move_clock, start, wait }
import ./helpers/accounts { invited }
import ./helpers/days { april, march, may }
import ./helpers/family_steps { accept_offer, days_that_are, mark, on_screen, set_diets, waited }
import ./helpers/faults { half_of_the_faults }
import ./helpers/office_steps { change_listing, enroll, offer, proposal }
import ./helpers/schools { School, Trio, open_school, open_trio }
import ./main { play }
import ./placing

with scenarios

test "a family that has had a guest goes to the back, and starts to wait again" {
  play(() => {
    School { office, ana, bea_id, .. } = open_school()
    _ = offer(office, enroll(office, "Maya", march(7), march(9)))
    accept_offer(ana)
    expect waited(ana).size == 5
    move_clock(24h * 5)
    expect waited(ana) == [9, 10] and days_that_are(ana, :guest) == [7, 8]
    expect days_that_are(ana, :spent) == [1, 2, 3, 4, 5, 6]
    expect proposal(office, enroll(office, "Tom", march(20), march(22)))?.family_id == bea_id
    expect ana.send(Server.hosting.my_guests()).booked.is_empty()
  })
}

test "a family that declines keeps its nights, and isn't asked again unless the dates change" {
  play(() => {
    School { office, ana, ana_id, bea_id, .. } = open_school()
    maya = enroll(office, "Maya", march(10), march(13))
    ana.send(Server.hosting.decline(offer(office, maya)))
    expect waited(ana).size == 5 and proposal(office, maya)?.family_id == bea_id
    change_listing(office, maya, it => it.departure = march(12))
    expect proposal(office, maya)?.family_id == ana_id
  })
}

test "an old screen can't accept an offer that has expired, even once it's been made afresh" {
  play(() => {
    School { office, ana, ana_id, .. } = open_school()
    maya = enroll(office, "Maya", march(10), march(13))
    _ = offer(office, maya)
    accepting = Server.hosting.accept(on_screen(ana))
    move_clock(24h)
    expect ana.send(accepting) fails e and e.message == "This offer has expired."
    expect ana.send(Server.hosting.my_guests()).offered.is_empty()
    wait(2m)
    office.send(Server.placing.ask_again(maya, ana_id))
    _ = offer(office, maya)
    expect ana.send(accepting) fails e and e.message == "This offer has expired."
    accept_offer(ana)
  })
}

test "an offer for tonight expires at midnight, though it was made for a day" {
  play(() => {
    School { office, ana, .. } = open_school()
    _ = offer(office, enroll(office, "Maya", march(6), march(9)))
    expect "{on_screen(ana).value.answer_by}" == "2027-03-07T06:00:00.000Z"
  })
}

test "nobody else can answer a family's offer" {
  play(() => {
    School { office, ana, bea, .. } = open_school()
    id = offer(office, enroll(office, "Maya", march(10), march(13)))
    for call in [Server.hosting.accept(on_screen(ana)), Server.hosting.decline(id)] {
      expect bea.send(call) fails e and e.kind is :not_found
      expect office.send(call) fails e and e.kind is :not_found
      expect anonymous().send(call) fails e and e.kind is :signed_out
    }
  })
}

test "an acceptance is saved once, even if the server crashes or its disk fails" {
  play(() => {
    School { office, ana, .. } = open_school()
    _ = offer(office, enroll(office, "Maya", march(10), march(13)))
    (same_call, accepting) =
      (ana.with_header("idempotency-key", "k1"), Server.hosting.accept(on_screen(ana)))
    _ = simulate(except: half_of_the_faults(), () => same_call.post_call(accepting))
    same_call.send(accepting)
    kill()
    start([])
    expect days_that_are(ana, :guest) == [10, 11, 12]
  })
}

test "a family can't accept without having seen a note that was added since" {
  play(() => {
    School { office, ana, .. } = open_school()
    maya = enroll(office, "Maya", march(10), march(13))
    _ = offer(office, maya)
    accepting = Server.hosting.accept(on_screen(ana))
    change_listing(office, maya, it => it.notes = "She's bringing her dog.")
    expect ana.send(accepting) fails e and e.code == "changed_elsewhere"
    accept_offer(ana)
  })
}

test "a family that has unticked a student's diet can't accept, but can tick it again or decline" {
  play(() => {
    Trio { office, ana, .. } = open_trio()
    set_diets(ana, [:vegetarian, :nut_free, :halal])
    id = offer(office, enroll(office, "Maya", may(2), may(9), needs: [
      :vegetarian, :nut_free, :halal,
    ]))
    seen = on_screen(ana)
    set_diets(ana, [:vegan, :halal])
    expect ana.send(Server.hosting.accept(seen)) fails e
      and e.message
        == "To accept this student, first tick these diets under “Our home”: vegetarian, nut-free."
    expect on_screen(ana).value == seen.value

    is_declined = each(true, false)
    if is_declined {
      ana.send(Server.hosting.decline(id))
    } else {
      set_diets(ana, [:vegetarian, :nut_free, :halal])
      ana.send(Server.hosting.accept(seen))
      set_diets(ana, [])  // This doesn't affect a stay that has been accepted.
    }

    guests = ana.send(Server.hosting.my_guests())
    expect guests.offered.is_empty() and guests.booked.size == if is_declined { 0 } else { 1 }
  })
}

// ## Through the page

test "a family sees its wait and its place, and nobody's name" with test_tabs {
  play(() => {
    tab = open_school().bea.open_tab("/")
    expect tab.is_visible("3 waiting nights") and tab.count(css(".moons svg")) == 3
    expect tab.is_visible("You're number 2 of 2.")
    expect tab.texts(css(".line .who")) == ["Another family", "You"]
    expect tab.texts(css(".line .count")) == ["5 nights", "3 nights"]
    expect not tab.is_visible("Add dates")
    newcomer = invited("cruz").0.open_tab("/")
    expect newcomer.is_visible("Add dates") and newcomer.is_visible("You're number 3 of 3.")
  })
}

test "offers appear on a family's screen, where it accepts one and declines another"
    with test_tabs {
  play(() => {
    School { office, ana, bea, .. } = open_school()
    mark(bea, march(10), march(10), :unavailable)  // so that Ana gets both
    tab = ana.open_tab("/")
    _ = [
      offer(office, enroll(office, "Tom", march(20), march(22))),
      offer(office, enroll(office, "Maya", march(10), march(13))),
    ]
    wait(3s)
    expect tab.texts(css("article h2")) == ["Will you host Maya?", "Will you host Tom?"]
    tab.set_network(:lost_reply(1))
    tab.click("Accept Maya")
    wait(45s)
    tab.click("Decline Tom")
    tab.click("Yes, decline")
    expect tab.count(css("article")) == 0 and tab.texts(css(".guest strong")) == ["Maya"]
    expect tab.is_visible("Mar 10 – Mar 13, 2027 · 3 nights") and tab.is_visible("Booked")
  })
}

test "a family's page keeps its real place, and explains booked turns until the first night passes"
    with test_tabs {
  play(() => {
    Trio { office, ana, bea, .. } = open_trio()
    _ = offer(office, enroll(office, "Maya", april(1), april(8)))
    tab = ana.open_tab("/")
    expect tab.has_text(
      css(".alert"),
      "unless they arrive more than 28 days before your next guest",
    )
    expect tab.is_visible("30 waiting nights") and tab.is_visible("You're number 1 of 3.")
    expect bea.open_tab("/").count(css(".alert")) == 0

    accept_offer(ana)
    move_clock(24h + 20h + 55m)  // It's five to midnight on April 1.
    expect ana.open_tab("/turn?lang=es").has_text(css(".alert"), "su turno está reservado")
    move_clock(5m)
    expect ana.open_tab("/").count(css(".alert")) == 0
  })
}

test "a family with two guests to come is told that its turn is booked for every student"
    with test_tabs {
  play(() => {
    Trio { office, ana, .. } = open_trio()
    _ = offer(office, enroll(office, "Maya", may(20), may(27)))
    accept_offer(ana)
    second = offer(office, enroll(office, "Tom", april(1), april(8)))
    tab = ana.open_tab("/")
    expect tab.texts(css(".alert")) == [
      "You have two or more offers or guests coming, so your turn is booked. You count as having waited 0 nights for any other student, whenever they arrive. You can still be chosen, and you keep your waiting nights and the place shown here.",
    ]
    expect ana.open_tab("/turn?lang=es", browser: "phone")
      .has_text(css(".alert"), "llegue cuando llegue")

    ana.send(Server.hosting.decline(second))
    tab.reload()
    expect tab.has_text(
      css(".alert"),
      "unless they arrive more than 28 days before your next guest",
    )
  })
}

test "a family whose answer arrives too late is told so" with test_tabs {
  play(() => {
    School { office, ana, .. } = open_school()
    _ = offer(office, enroll(office, "Maya", march(10), march(13)))
    move_clock(24h - 4s)
    tab = ana.open_tab("/")
    tab.set_network(:offline)
    tab.click("Accept Maya")
    wait(5s)
    tab.set_network(:ok)
    expect becomes_true(10s, () => tab.is_visible("This offer has expired."))
    expect days_that_are(ana, :guest).is_empty()
  })
}

test "a family whose guest arrives today, and fills its calendar, is asked for more dates"
    with test_tabs {
  play(() => {
    School { office, ana, .. } = open_school()
    _ = offer(office, enroll(office, "Maya", march(6), april(1)))
    accept_offer(ana)
    tab = ana.open_tab("/")
    expect tab.is_visible("Staying") and tab.is_visible("Add dates")
  })
}

test "a family sees its guest through the day of leaving, and no longer" with test_tabs {
  play(() => {
    Trio { office, ana, .. } = open_trio()
    _ = offer(office, enroll(office, "Maya", april(1), april(3)))
    accept_offer(ana)
    move_clock(24h * 3 + 20h + 55m)  // It's five to midnight on April 3.
    expect ana.open_tab("/").texts(css(".guest strong")) == ["Maya"]
    move_clock(5m)
    expect ana.open_tab("/").count(css(".guest")) == 0
  })
}

test "a family is told in its own language which diets to tick, and where" with test_tabs {
  (language, button, refusal) = each(
    (
      "en",
      "Accept Maya",
      "To accept this student, first tick these diets under “Our home”: Vegetarian and Nut-free.",
    ),
    (
      "es",
      "Aceptar Maya",
      "Para aceptar a este estudiante, primero marquen estas comidas en “Nuestra casa”: Vegetariana y Sin frutos secos.",
    ),
  )

  play(() => {
    Trio { office, ana, .. } = open_trio()
    set_diets(ana, [:vegetarian, :nut_free, :halal])
    _ = offer(office, enroll(office, "Maya", may(2), may(9), needs: [
      :vegetarian, :nut_free, :halal,
    ]))
    set_diets(ana, [:halal])
    tab = ana.open_tab("/turn?lang={language}")
    tab.click(button)
    expect tab.is_visible(refusal) and tab.is_visible(button)
  })
}

test "a refusal doesn't cover the menu, which is at the bottom on a phone" with test_tabs {
  (width, language, button) =
    each((320, "es", "Aceptar Maya"), (390, "en", "Accept Maya"), (768, "en", "Accept Maya"))
  play(() => {
    School { office, bea, .. } = open_school()
    _ = offer(office, enroll(office, "Maya", march(10), march(13), needs: [:vegan]))
    set_diets(bea, [])
    tab = bea.open_tab("/turn?lang={language}")
    tab.resize(width, 700)
    tab.click(button)
    (refusal, menu) = (tab.bounding_box(css("#notices")), tab.bounding_box(css("nav")))
    expect refusal.y > 0.0 and refusal.y + refusal.height <= menu.y
  })
}
