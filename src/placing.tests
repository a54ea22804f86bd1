import test_tabs { css }
import time { Date }
import server/scenarios { TestClient, becomes_true, checkpoint, kill, move_clock, start, wait }
import ./helpers/days { april, august, calendar_date, days_after, march, may, october }
import ./helpers/family_steps { accept_offer, days_that_are, mark, reason_in, set_diets, waited }
import ./helpers/faults { half_of_the_faults }
import ./helpers/inboxes { mail_to }
import ./helpers/office_steps { book, change_listing, enroll, offer, proposal, remove_listing }
import ./helpers/schools { School, Trio, open_school, open_trio, open_visit }
import ./history
import ./hosting
import ./main { play }

with scenarios

test "the longest wait gets the offer, and a family that's skipped keeps its nights" {
  play(() => {
    School { office, ana, bea, ana_id, .. } = open_school()
    _ = offer(office, enroll(office, "Maya", march(10), march(13), needs: [:vegan]))
    expect days_that_are(bea, :offered) == [10, 11, 12] and days_that_are(ana, :offered).is_empty()
    expect waited(ana) == [1, 2, 3, 4, 5]
    expect proposal(office, enroll(office, "Tom", march(20), march(22)))?.family_id == ana_id
  })
}

test "one night that's unavailable or taken is enough to skip a family" {
  play(() => {
    School { office, ana, ana_id, bea_id, .. } = open_school()
    mark(ana, march(12), march(12), :unavailable)
    expect proposal(office, enroll(office, "Ida", march(10), march(12)))?.family_id == ana_id
    maya = enroll(office, "Maya", march(10), march(13))
    expect proposal(office, maya)?.family_id == bea_id
    _ = offer(office, maya)
    expect office.send(Server.placing.of_student(enroll(office, "Tom", march(12), march(15)))).step
      is :nobody_suits
  })
}

test "the coordinator can't choose the family, even from a screen that's out of date" {
  play(() => {
    School { office, ana, bea_id, .. } = open_school()
    seen = proposal(office, enroll(office, "Maya", march(10), march(13))) else never
    favorite = Seen.of(Proposal { ..seen, family_id: bea_id })
    expect office.send(Server.placing.make_offer(favorite, 24)) fails e
      and e.code == "changed_elsewhere"
    mark(ana, march(11), march(11), :unavailable)
    expect office.send(Server.placing.make_offer(Seen.of(seen), 24)) fails e
      and e.code == "changed_elsewhere"
  })
}

test "an offer is saved whole, once, and mailed, even if the server crashes or its disk fails" {
  play(() => {
    School { office, ana, .. } = open_school()
    seen = Seen.of(proposal(office, enroll(office, "Maya", march(10), march(13))) else never)
    (same_call, offering) =
      (office.with_header("idempotency-key", "k1"), Server.placing.make_offer(seen, 24))
    since = checkpoint()
    _ = simulate(except: half_of_the_faults(), () => same_call.post_call(offering))
    id = same_call.send(offering)
    expect ana.send(Server.history.mine(none)).turns.map(turn => turn.offer_id) == [id]
    expect days_that_are(ana, :offered) == [10, 11, 12]
    expect becomes_true(15m, () => not mail_to("ana", since).is_empty())
  })
}

test "an offer holds its nights and its student's details until it's withdrawn" {
  play(() => {
    School { office, ana, ana_id, .. } = open_school()
    maya = enroll(office, "Maya", march(10), march(13))
    id = offer(office, maya)
    expect mark(ana, march(12), march(20), :unavailable) fails e
      and e.message.contains("an offer or a guest")
    expect change_listing(office, maya, it => it.departure = march(14)) fails e
      and e.kind is :invalid
    expect change_listing(office, maya, it => it.diets = [:vegan]) fails e and e.kind is :invalid
    expect remove_listing(office, maya) fails e and e.message.contains("Withdraw the offer")

    office.send(Server.placing.withdraw(id))
    expect proposal(office, maya)?.family_id == ana_id
    mark(ana, march(12), march(20), :unavailable)
    remove_listing(office, maya)
  })
}

test "an offer expires while the server is down, and the family can be asked again" {
  play(() => {
    School { office, ana, ana_id, bea_id, .. } = open_school()
    maya = enroll(office, "Maya", march(10), march(13))
    _ = offer(office, maya)
    kill()
    wait(25h)
    start([])
    wait(1s)
    expect proposal(office, maya)?.family_id == bea_id
    expect days_that_are(ana, :offered).is_empty() and waited(ana) == [1, 2, 3, 4, 5, 6]
    office.send(Server.placing.ask_again(maya, ana_id))
    expect proposal(office, maya)?.family_id == ana_id
  })
}

// The family that's next declines the student, or lets their offer expire.
fn let_go(office: TestClient, family: TestClient, listing_id: Str, how: Obstacle) {
  id = offer(office, listing_id)
  if how is :declined {
    family.send(Server.hosting.decline(id))
  } else {
    move_clock(24h)
    wait(3s)
  }
}

// Why each family would be skipped, from the front of the line.
fn obstacles_for(office: TestClient, listing_id: Str) -> List<List<Obstacle>> {
  office.send(Server.placing.of_student(listing_id)).line.map(place => place.obstacles)
}

test "a family that's asked again, and lets the student go again, is skipped for its last answer" {
  (first, second) = (each(Obstacle.declined, :missed), each(Obstacle.declined, :missed))
  play(() => {
    School { office, ana, ana_id, bea_id, .. } = open_school()
    maya = enroll(office, "Maya", march(10), march(13))
    let_go(office, ana, maya, first)
    office.send(Server.placing.ask_again(maya, ana_id))
    let_go(office, ana, maya, second)
    expect obstacles_for(office, maya) == [[second], []]
    expect proposal(office, maya)?.family_id == bea_id
  })
}

test "a family that let a student go is back in line if their diets change, but not their name" {
  how = each(Obstacle.declined, :missed)
  play(() => {
    School { office, ana, ana_id, bea_id, .. } = open_school()
    set_diets(ana, [:vegan])
    maya = enroll(office, "Maya", march(10), march(13))
    let_go(office, ana, maya, how)
    change_listing(office, maya, it => it.name = "Maia")
    expect proposal(office, maya)?.family_id == bea_id
    change_listing(office, maya, it => it.diets = [:vegan])
    expect proposal(office, maya)?.family_id == ana_id

    // Changed back, it's the very offer that Ana let go.
    change_listing(office, maya, it => it.diets = [])
    expect proposal(office, maya)?.family_id == bea_id
  })
}

test "asking again puts back only the family that was named, and only for that student" {
  play(() => {
    School { office, ana, bea, bea_id, .. } = open_school()
    (maya, tom) =
      (enroll(office, "Maya", march(10), march(13)), enroll(office, "Tom", march(10), march(13)))
    for student in [copy maya, copy tom] {
      let_go(office, ana, student, :declined)
      let_go(office, bea, student, :declined)
    }

    office.send(Server.placing.ask_again(maya, bea_id))
    expect obstacles_for(office, maya) == [[:declined], []]
    expect obstacles_for(office, tom) == [[:declined], [:declined]]
  })
}

test "a student whose first night has passed can't be offered" {
  play(() => {
    office = open_school().office
    maya = enroll(office, "Maya", march(6), march(13))
    seen = Seen.of(proposal(office, maya) else never)
    move_clock(21h)
    expect office.send(Server.placing.of_student(maya)).step is :arrival_passed
    expect office.send(Server.placing.make_offer(seen, 24)) fails e
      and e.message.contains("arrival has passed")
  })
}

// ## Booked turns

// Enters a student for a week from this day, and returns the id of the family that's next.
fn next_for(office: TestClient, arrival: Date) -> Text? {
  proposal(office, enroll(office, "Tom", arrival, days_after(arrival, 7)))?.family_id
}

test "students who are placed on one day go round the families, which keep their waits" {
  play(() => {
    Trio { office, ana, bea, cruz, .. } = open_trio()
    book(office, ana, may(2))
    book(office, bea, may(9), nights: 3)
    book(office, cruz, may(16))
    book(office, bea, may(23))  // Every turn is booked, and Bea has the fewest nights to come.
    waits = [ana, bea, cruz].map(family => family.send(Server.hosting.my_wait()))
    expect waits.map(it => (it.nights, it.families_ahead)) == [(30, 0), (20, 1), (10, 2)]
  })
}

test "a guest only uses up a turn if they arrive no later than 28 days after the student" {
  play(() => {
    Trio { office, ana, ana_id, bea_id, .. } = open_trio()
    book(office, ana, may(30))
    arrivals = [may(1), may(2), calendar_date(2027, 11, 16)]
    expect arrivals.map(arrival => next_for(office, arrival))
      == [some(ana_id), some(bea_id), some(bea_id)]
  })
}

test "an open offer uses up a turn until it's declined" {
  play(() => {
    Trio { office, ana, bea, .. } = open_trio()
    first = offer(office, enroll(office, "Maya", may(2), may(9)))
    _ = offer(office, enroll(office, "Ida", may(9), may(16)))
    expect bea.send(Server.hosting.my_guests()).offered.map(it => it.name) == ["Ida"]
    ana.send(Server.hosting.decline(first))
    book(office, ana, may(16))
    reason = reason_in(ana.send(Server.history.mine(none)).turns[0])
    expect reason?.waiting_nights == 30 and reason?.is_turn_booked == false
  })
}

test "a second offer books a turn for every student, however far off both are" {
  play(() => {
    (Trio { office, bea, bea_id, cruz_id, .. }, _) = open_visit()
    _ = offer(office, enroll(office, "Ida", october(4), october(11)))
    accept_offer(bea)
    tom = enroll(office, "Tom", april(12), april(19))
    expect proposal(office, tom)?.family_id == bea_id
    second = offer(office, enroll(office, "Jon", august(30), days_after(august(30), 7)))
    expect proposal(office, tom)?.family_id == cruz_id
    bea.send(Server.hosting.decline(second))
    expect proposal(office, tom)?.family_id == bea_id
  })
}

// ## Through the page

test "the coordinator sees each family's wait and why it's skipped, then offers and withdraws"
    with test_tabs {
  play(() => {
    office = open_school().office
    tab = office.open_tab(
      "/students/{enroll(office, "Maya", march(10), march(13), needs: [:vegan])}"
    )
    expect tab.texts(css(".line strong")) == ["ana", "bea"]
    expect tab.texts(css(".line .count")) == ["5 nights", "3 nights"]
    expect tab.texts(css(".line small"))
      == ["Not on the menu: Vegan.", "The first suitable family."]
    expect tab.attribute(css(".chosen .bar"), "style")?.contains("60%") == true
    expect tab.is_visible("Next in turn: bea") and tab.count(css(".alert")) == 0

    tab.type("Time to answer", "48 hours")
    tab.click("Make the offer")
    expect tab.is_visible("The answer is due by Mar 8, 2027, 3:00 AM, Guatemala time.")
    tab.click("Withdraw the offer")
    tab.click("Yes, withdraw")
    expect tab.is_visible("Withdrawn by the office") and tab.is_visible("Next in turn: bea")
  })
}

test "the coordinator puts back one of two families that declined" with test_tabs {
  play(() => {
    School { office, ana, bea, .. } = open_school()
    maya = enroll(office, "Maya", march(10), march(13))
    for family in [ana, bea] { let_go(office, family, maya, :declined) }
    tab = office.open_tab("/students/{maya}")
    tab.click("Put bea back in line")
    expect tab.texts(css(".line small"))
      == ["This offer was already declined.", "The first suitable family."]
    expect tab.is_visible("Next in turn: bea")
  })
}

test "the coordinator sees whose turn is booked, each real wait, and truly why a family is next"
    with test_tabs {
  play(() => {
    Trio { office, ana, bea, cruz, .. } = open_trio()
    booked = "Turn booked, so its wait counts as 0 nights for this student."
    book(office, ana, may(2))
    tab = office.open_tab("/students/{enroll(office, "Tom", may(23), may(30))}")
    expect tab.texts(css(".line strong")) == ["bea", "cruz", "ana"]
    expect tab.texts(css(".line .count")) == ["20 nights", "10 nights", "30 nights"]
    expect tab.texts(css(".line small"))
      == ["The first suitable family.", "Suitable.", "Suitable.", booked]
    expect tab.attribute(css(".chosen .bar"), "style")?.contains("66%") == true
    expect tab.is_visible(
      "This family has waited 20 empty nights. Each suitable family that has waited more has its turn booked."
    )

    mark(ana, may(23), may(23), :unavailable)
    tab.reload()
    expect tab.is_visible(
      "This family has waited 20 empty nights, and no suitable family has waited more."
    )

    book(office, bea, may(9), nights: 3)
    book(office, cruz, may(16))
    tab.reload()
    expect tab.is_visible("Next in turn: bea") and tab.count(css(".alert")) == 0
    expect tab.is_visible(
      "This family has waited 20 empty nights. Its turn is booked, but no suitable family stands ahead of it."
    )

    tab.click("Make the offer")
    expect tab.is_visible("The line when the offer was made")
    expect tab.texts(css(".line small")).count(text => text == booked) == 3
  })
}

test "an offer is made once, whatever the network does" with test_tabs {
  play(() => {
    office = open_school().office
    tab = office.open_tab("/students/{enroll(office, "Maya", march(10), march(13))}")
    tab.set_network(each(:lost_request(1), :lost_reply(1), :repeat(5s)))
    tab.click("Make the offer")
    wait(45s)
    expect tab.is_visible("Waiting for an answer") and scenarios.stored_rows("offers").size == 1
  })
}
