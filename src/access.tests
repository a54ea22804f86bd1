import calls { Edit, Seen }
import server/access_test { Customer, Exception }
import server/scenarios { TestClient, anonymous, checkpoint }
import server/two_worlds
import ./families
import ./helpers/accounts { invited, joined, mailed_code, signed_in }
import ./helpers/days { april, march }
import ./helpers/family_steps { accept_offer, mark }
import ./helpers/office_steps { booking_of, details_for, enroll }
import ./helpers/schools { School, Trio, open_school, open_visit }
import ./home { Home }
import ./hosting
import ./main { play }
import ./people
import ./reset
import ./stays
import ./students { Entry }

// What the app is meant to share.
fn shared_routes() -> List<Exception> {
  [
    :shared("/_calls/reset/*"),
    :shared_reply("/_calls/hosting/my_wait"),  // It has every family's wait, but not their names.
    :shared_reply("/_calls/history/mine"),     // It has every offer's dates, but nobody's name.
  ]
}

// This fails if a user can see or change what's another's, or use what's only for staff. It finds
// each export by itself. It leaves make_offer to the next test.
test "each route keeps users apart" with scenarios {
  set_time_limit(5m)
  access_test.run(
    play,
    set_up_with_answers,
    shared_routes() + [:untested("/_calls/placing/make_offer")],
  )
}

// An offer can only be made once, so a family can only try to make it if the set-up ends with it.
test "each route keeps users apart, before any offer is answered" with scenarios {
  set_time_limit(5m)
  access_test.run(play, set_up_with_one_offer, shared_routes())
}

// The tests above let a `:shared` route send anything. These play a scene twice, changing only
// a secret, and fail if any route then sends an outsider something different.
test "only staff can tell what a member's email address is" with scenarios {
  set_time_limit(5m)
  two_worlds.run(play, worlds => {
    (admin, (bo, _)) = (signed_in("admin"), invited("bo"))
    _ = worlds.secretly_either(
      owner: admin,
      outsiders: [bo, anonymous()],
      () => admin.post_call(Server.people.invite("Ann", "ann@example.com", :family)),
      () => admin.post_call(Server.people.invite("Ann", "amy@example.com", :family)),
    )
    try_office_routes(admin, [bo, anonymous()])
  })
}

test "a family can't tell who a student is once it has declined them, or if it was never asked"
    with scenarios {
  set_time_limit(5m)
  two_worlds.run(play, worlds => {
    School { office, ana, bea, .. } = open_school()
    _ = worlds.secretly_either(
      owner: office,
      outsiders: [copy ana, bea],
      () => office.post_call(Server.students.add(details_for("Maya", march(10), march(13)))),
      () => office.post_call(Server.students.add(details_for("Mira", march(10), march(13)))),
    )
    listing_id = office.send(Server.students.list(false))[0].id
    ana.send(Server.hosting.decline(office_steps.offer(office, listing_id)))
    try_office_routes(office, [ana, bea])
  })
}

test "a family can't tell how much longer another's guest has asked to stay" with scenarios {
  set_time_limit(5m)
  two_worlds.run(play, worlds => {
    (Trio { office, bea, .. }, maya) = open_visit()
    booking = booking_of(office, maya)
    _ = worlds.secretly_either(
      owner: office,
      outsiders: [copy bea],
      () => office.post_call(Server.stays.ask_longer(booking, april(10), 24)),
      () => office.post_call(Server.stays.ask_longer(booking, april(15), 24)),
    )
    expect bea.send(Server.stays.list_again(booking, april(15))) fails e and e.kind is :forbidden
    try_office_routes(office, [bea])
  })
}

test "a family can't tell the name of the one that was chosen" with scenarios {
  set_time_limit(5m)
  two_worlds.run(play, worlds => {
    (office, bea, since) = (signed_in("admin"), joined("bea"), checkpoint())
    _ = worlds.secretly_either(
      owner: office,
      outsiders: [bea],
      () => office.post_call(Server.people.invite("Ana", "ana@example.com", :family)),
      () => office.post_call(Server.people.invite("Ada", "ana@example.com", :family)),
    )
    anonymous().send(Server.reset.set_password(mailed_code("ana", since), "a-password"))
    mark(signed_in("ana"), march(1), march(31), :available)
    _ = office_steps.offer(office, enroll(office, "Maya", march(10), march(13)))
    try_office_routes(office, [bea])
  })
}

test "a family can't tell where another lives, or its phone number" with scenarios {
  set_time_limit(5m)
  two_worlds.run(play, worlds => {
    (office, ana, bea) = (signed_in("admin"), joined("ana"), joined("bea"))
    saved = ana.send(Server.home.mine())
    here = Home { ..saved, phone: "5555 0101", address: "Calle del Arco 1" }
    there = Home { ..saved, phone: "4444 0202", address: "Avenida Norte 22" }
    _ = worlds.secretly_either(
      owner: ana,
      outsiders: [bea, anonymous()],
      () => ana.post_call(Server.home.update(Edit.of(saved, here))),
      () => ana.post_call(Server.home.update(Edit.of(saved, there))),
    )
    try_office_routes(office, [bea, anonymous()])
  })
}

// two_worlds can't make up these routes' arguments, so the outsiders send the ones that would work
// for the office. They guess that each student is Maya, which is only true in one of the worlds.
fn try_office_routes(office: TestClient, outsiders: [TestClient]) {
  for outsider in outsiders {
    for family in office.send(Server.families.list()) {
      expect outsider.send(Server.families.months(family.id, 0)) fails e
        and e.kind is :forbidden | :signed_out
    }

    for student in office.send(Server.students.list(false)) {
      guess = Entry { id: student.id, details: details_for("Maya", march(10), march(13)) }
      expect outsider.send(Server.students.remove(Seen.of(guess))) fails e and e.kind is :forbidden
    }
  }
}

// List what a lower role may use after `except`, so that a route that's added later is refused too.
const only_for_admins = """
  /_calls/people/* except /_calls/people/list /_calls/people/invite /_calls/people/withdraw
  /_calls/people/set_disabled
  """

// This is called for each of two users, on one server. If the test can't make an export work, it
// prints a line to add here, and a release waits for that.
fn set_up_users(
  name: Str,
  take_turns: fn(TestClient, TestClient, Int) fails calls.CallError,
) -> Customer {
  (user, signed_out, admin) = (joined(name), joined("old-{name}"), signed_in("admin"))
  expect signed_out.post("/_calls/sign_out", "").status() == 204
  ((clerk, _), (leaver, leaver_id)) =
    (invited("clerk-{name}", :coordinator), invited("left-{name}", :coordinator))

  // The two families have different dates, so that neither is offered the other's students.
  day = if name == access_test.names[0] { 10 } else { 20 }
  mark(user, march(day), march(day + 8), :available)
  mark(user, march(day + 8), march(day + 8), :unavailable)
  take_turns(admin, user, day)
  _ = office_steps.offer(admin, enroll(admin, "{name}'s student", march(day + 5), march(day + 7)))
  Customer {
    people: [user],
    staff: [copy admin, copy clerk],  // They may see every user's data.
    staff_only: [
      "/_calls/families/*", "/_calls/people/*", "/_calls/placing/*", "/_calls/stays/*",
      "/_calls/students/*",
    ],
    refused: [(signed_out, "/_calls/account/my_name"), (clerk, only_for_admins)],
    leavers: [(leaver, admin.new_call(Server.people.set_disabled(leaver_id, true)))],
  }
}

fn set_up_with_one_offer(name: Str) -> Customer {
  set_up_users(name, (_, _, _) => {})
}

// Leaves the family with offers that are accepted and declined, besides the open one.
fn set_up_with_answers(name: Str) -> Customer {
  set_up_users(name, (office, family, day) => {
    _ = office_steps.offer(office, enroll(office, "{name}'s guest", march(day), march(day + 3)))
    accept_offer(family)
    passed =
      office_steps.offer(office, enroll(office, "{name}'s pass", march(day + 3), march(day + 5)))
    family.send(Server.hosting.decline(passed))
  })
}
