// Requests that arrive together.
import calls { Edit, Seen }
import tasks
import server/scenarios { Call, Reply, TestClient, move_clock, wait }
import ./calendar
import ./helpers/accounts { invited, signed_in }
import ./helpers/days { april, april_stay, march }
import ./helpers/family_steps { days_that_are, on_screen, request_on_screen, stays_with }
import ./helpers/office_steps { ask, booking_of, details_for, enroll, list_again, offer, proposal }
import ./helpers/schools { School, Trio, list_tom_twice, open_school, open_visit }
import ./home { Home }
import ./hosting
import ./main { play }
import ./people
import ./placing
import ./stays
import ./students { Details }

with scenarios

// A simulation tries only a few orders, however short its scene is. So each race is played with
// every head start up to 9 ms, which is how long a request takes.
fn race(first: Call, second: Call) -> List<Reply> {
  head_start = 1ms * each(-9..=9)
  (both, delays) = ([first, second], [-head_start, head_start])
  simulate(only: [], () => tasks.map_index(2, i => {
    if delays[i] > 0s { wait(delays[i]) }
    both[i].send()
  }))
}

// Expects one request to work, and the other to be refused in these words. Returns whether it was
// the first that worked.
fn first_wins(replies: [Reply], refusals: [Str]) -> Bool {
  expect replies.count(reply => reply.status() == 200) == 1
  loser = if replies[0].status() == 200 { 1 } else { 0 }
  expect replies[loser].contains(refusals[loser])
  loser == 1
}

fn offering(office: TestClient, listing_id: Str) -> Call {
  office.new_call(Server.placing.make_offer(Seen.of(proposal(office, listing_id) else never), 24))
}

test "of two coordinators who offer the same student or the same nights at once, one succeeds" {
  is_same_student = each(true, false)
  play(() => {
    (office, (colleague, _)) = (open_school().office, invited("cruz", :coordinator))
    maya = enroll(office, "Maya", march(10), march(13))
    other = if is_same_student { copy maya } else { enroll(office, "Tom", march(12), march(15)) }
    refusal = if is_same_student { "already has an open offer" } else { "the line has changed" }
    _ = first_wins(race(offering(office, maya), offering(colleague, other)), [refusal, refusal])
    expect scenarios.stored_rows("offers").size == 1
  })
}

test "of two coordinators who offer two listings of one student at once, one succeeds" {
  play(() => {
    (trio, _) = open_visit()
    (colleague, _) = invited("dora", :coordinator)
    (tom, second) = list_tom_twice(trio)
    replies = race(offering(trio.office, tom), offering(colleague, second))
    is_first = first_wins(replies, ["has one with cruz", "has one with bea"])
    expect [trio.bea, trio.cruz].map(it => days_that_are(it, :offered).size)
      == if is_first { [7, 0] } else { [0, 7] }
  })
}

test "if a family accepts just as the office withdraws, one of them succeeds" {
  play(() => {
    School { office, ana, .. } = open_school()
    id = offer(office, enroll(office, "Maya", march(10), march(13)))
    replies = race(
      ana.new_call(Server.hosting.accept(on_screen(ana))),
      office.new_call(Server.placing.withdraw(id)),
    )
    is_accepted = first_wins(replies, ["taken this offer back", "already been accepted"])
    expect days_that_are(ana, :guest).size == if is_accepted { 3 } else { 0 }
  })
}

test "if a family closes a night just as it's offered, one of them succeeds" {
  play(() => {
    School { office, ana, .. } = open_school()
    closing = ana.new_call(Server.calendar.set_nights(march(12), march(12), :unavailable))
    replies = race(offering(office, enroll(office, "Maya", march(10), march(13))), closing)
    is_offered = first_wins(replies, ["the line has changed", "an offer or a guest"])
    expect days_that_are(ana, if is_offered { :offered } else { :unavailable }).has(12)
  })
}

test "if a student's diets change just as they're offered, one of those succeeds" {
  play(() => {
    School { office, ana, .. } = open_school()
    maya = enroll(office, "Maya", march(10), march(13))
    change = Edit.of(
      details_for("Maya", march(10), march(13)),
      details_for("Maya", march(10), march(13), needs: [:vegan]),
    )
    replies = race(offering(office, maya), office.new_call(Server.students.update(maya, change)))
    is_offered = first_wins(replies, ["the line has changed", "counting on this student"])
    expect days_that_are(ana, :offered).size == if is_offered { 3 } else { 0 }
  })
}

test "a family that accepts just as it unticks the diet is booked, or is told to tick it" {
  play(() => {
    School { office, bea, .. } = open_school()
    _ = offer(office, enroll(office, "Maya", march(10), march(13), needs: [:vegan]))
    saved = bea.send(Server.home.mine())
    unticking = bea.new_call(Server.home.update(Edit.of(saved, Home { ..saved, diets: [] })))
    replies = race(bea.new_call(Server.hosting.accept(on_screen(bea))), unticking)
    is_accepted = replies[0].status() == 200
    expect (is_accepted or replies[0].contains("first tick")) and replies[1].status() == 200
    expect days_that_are(bea, if is_accepted { :guest } else { :offered }) == [10, 11, 12]
  })
}

test "a family that opens nights just as it's disabled is left with none open" {
  play(() => {
    School { office, ana, ana_id, .. } = open_school()
    opening = ana.new_call(Server.calendar.set_nights(march(10), march(13), :available))
    replies = race(opening, office.new_call(Server.people.set_disabled(ana_id, true)))
    expect replies[0].status() is 200 | 401 and replies[1].status() == 200
    office.send(Server.people.set_disabled(ana_id, false))
    expect days_that_are(signed_in("ana"), :available).is_empty()
  })
}

test "a family that opens nights just as it's given an office role is refused, or has them closed" {
  play(() => {
    School { office, ana, ana_id, .. } = open_school()
    opening = ana.new_call(Server.calendar.set_nights(march(10), march(13), :available))
    replies = race(opening, office.new_call(Server.people.set_role(ana_id, :coordinator)))
    expect replies[0].status() is 200 | 403 and replies[1].status() == 200
    office.send(Server.people.set_role(ana_id, :family))
    expect days_that_are(ana, :available).is_empty()
  })
}

test "an acceptance at the deadline either counts, or leaves the student for the next family" {
  to_spare = 1ms * each(0..=18)
  play(() => {
    School { office, ana, bea_id, .. } = open_school()
    maya = enroll(office, "Maya", march(10), march(13))
    _ = offer(office, maya)
    seen = on_screen(ana)
    move_clock(24h - 5s)
    wait(Duration.from_ms(seen.value.answer_by.ms() - scenarios.checkpoint().at) - to_spare)
    reply = simulate(only: [], () => ana.post_call(Server.hosting.accept(seen)))
    wait(3s)

    is_accepted = reply.status() == 200
    expect if is_accepted { to_spare > 0s } else { reply.contains("This offer has expired.") }
    expect days_that_are(ana, :guest).size == if is_accepted { 3 } else { 0 }
    expect proposal(office, maya)?.family_id == if is_accepted { none } else { some(bea_id) }
  })
}

// ## Staying longer

fn asking(office: TestClient, listing_id: Str) -> Call {
  office.new_call(Server.stays.ask_longer(booking_of(office, listing_id), april(15), 24))
}

test "of two coordinators who ask for a longer stay at once, one succeeds" {
  play(() => {
    (Trio { office, ana, .. }, maya) = open_visit()
    (colleague, _) = invited("dora", :coordinator)
    refusal = "already has an open request"
    _ = first_wins(race(asking(office, maya), asking(colleague, maya)), [refusal, refusal])
    expect ana.send(Server.hosting.my_guests()).requested.size == 1
  })
}

test "if the extra nights are requested just as they're offered elsewhere, one of those succeeds" {
  play(() => {
    (Trio { office, ana, bea, .. }, maya) = open_visit()
    second = list_again(office, maya, april(15))
    replies = race(asking(office, maya), offering(office, second))
    is_requested = first_wins(replies, ["booked with bea", "booked with ana"])
    expect days_that_are(if is_requested { ana } else { bea }, :offered).size == 7
    expect days_that_are(if is_requested { bea } else { ana }, :offered).is_empty()
  })
}

test "if a family accepts extra nights just as the stay is shortened, one of those succeeds" {
  play(() => {
    (Trio { office, ana, .. }, maya) = open_visit()
    _ = ask(office, maya, april(15))
    replies = race(
      ana.new_call(Server.hosting.accept(request_on_screen(ana))),
      office.new_call(Server.stays.shorten(booking_of(office, maya), april(7), false)),
    )
    is_accepted = first_wins(replies, ["taken this request back", "changed_elsewhere"])
    expect stays_with(ana) == [april_stay(1, if is_accepted { 15 } else { 7 })]
  })
}

test "corrections that are made at once on two listings never leave them different" {
  play(() => {
    (Trio { office, .. }, maya) = open_visit()
    (colleague, _) = invited("dora", :coordinator)
    second = list_again(office, maya, april(15))
    replies = race(noting(office, maya, "No peanuts."), noting(colleague, second, "No eggs."))
    is_first = first_wins(replies, ["changed_elsewhere", "changed_elsewhere"])
    for id in [maya, second] {
      expect office.send(Server.students.one(id)).details.notes
        == if is_first { "No peanuts." } else { "No eggs." }
    }
  })
}

fn noting(office: TestClient, listing_id: Str, notes: Str) -> Call {
  was = office.send(Server.students.one(listing_id)).details
  office.new_call(Server.students.update(listing_id, Edit.of(was, Details { ..was, notes })))
}

// ## More time

test "of two coordinators who give more time at once, the one who gives more sets the deadline" {
  play(() => {
    (School { office, ana, .. }, (colleague, _)) = (open_school(), invited("cruz", :coordinator))
    id = offer(office, enroll(office, "Maya", march(10), march(13)))
    first_deadline = on_screen(ana).value.answer_by
    replies = race(
      office.new_call(Server.placing.give_more_time(id, 72)),
      colleague.new_call(Server.placing.give_more_time(id, 48)),
    )
    expect replies[0].status() == 200
    expect replies[1].status() == 200 or replies[1].contains("no later than the present deadline")
    expect 48h < on_screen(ana).value.answer_by - first_deadline < 48h + 1m
  })
}

test "a family that accepts just as it's given more time is booked" {
  play(() => {
    School { office, ana, .. } = open_school()
    id = offer(office, enroll(office, "Maya", march(10), march(13)))
    replies = race(
      ana.new_call(Server.hosting.accept(on_screen(ana))),
      office.new_call(Server.placing.give_more_time(id, 48)),
    )
    expect replies[0].status() == 200 and days_that_are(ana, :guest) == [10, 11, 12]
    expect replies[1].status() == 200 or replies[1].contains("already been accepted")
  })
}

test "more time at the deadline either keeps the offer open, or leaves it expired" {
  to_spare = 1ms * each(0..=18)
  play(() => {
    School { office, ana, bea_id, .. } = open_school()
    maya = enroll(office, "Maya", march(10), march(13))
    id = offer(office, maya)
    deadline = on_screen(ana).value.answer_by
    move_clock(24h - 5s)
    wait(Duration.from_ms(deadline.ms() - scenarios.checkpoint().at) - to_spare)
    reply = simulate(only: [], () => office.post_call(Server.placing.give_more_time(id, 24)))
    wait(3s)

    is_given = reply.status() == 200
    expect if is_given { to_spare > 0s } else { reply.contains("This offer has expired.") }
    expect days_that_are(ana, :offered).size == if is_given { 3 } else { 0 }
    expect proposal(office, maya)?.family_id == if is_given { none } else { some(bea_id) }
  })
}
