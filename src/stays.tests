import calls { Edit }
import test_tabs { css }
import server/scenarios { checkpoint, move_clock, wait }
import ./helpers/accounts { signed_in }
import ./helpers/days { march, stay_between }
import ./helpers/family_steps { accept_offer, days_that_are, mark, waited }
import ./helpers/inboxes { subjects_to }
import ./helpers/office_steps { enroll, offer, proposal }
import ./helpers/schools { School, book_maya, open_school }
import ./history
import ./home { Home }
import ./main { play }
import ./people
import ./students

with scenarios

test "a family whose student never came gets its waiting nights back" with test_tabs {
  play(() => {
    everyone = open_school()
    (booking, maya) = book_maya(everyone)
    move_clock(48h)
    expect waited(everyone.ana).is_empty()
    expect everyone.ana.send(Server.stays.cancel(Seen.of(booking))) fails e and e.kind is :forbidden

    tab = everyone.office.open_tab("/students/{maya}")
    tab.click("Cancel the stay")
    tab.click("Yes, cancel it")
    expect tab.is_visible("Canceled by the office")
      and waited(everyone.ana) == [1, 2, 3, 4, 5, 6, 7]
    expect everyone.office.send(Server.stays.shorten(Seen.of(booking), march(9), false)) fails e
      and e.message == "This stay isn't booked."
  })
}

test "a student who moves out frees the room, and is listed again for the nights to come"
    with test_tabs {
  play(() => {
    everyone = open_school()
    (booking, maya) = book_maya(everyone)
    move_clock(24h * 4)
    tab = everyone.office.open_tab("/students/{maya}")
    tab.click("Leaving early")
    tab.type("Leaves on", each("2027-03-07", "2027-03-14"))
    tab.click("Save")
    expect tab.is_visible("Choose a day after they arrive, and before they were due to leave.")
    tab.type("Leaves on", "2027-03-09")
    tab.click(css("[name=is_moving]"))
    tab.click("Save")

    expect days_that_are(everyone.ana, :guest) == [7, 8] and waited(everyone.ana) == [9]
    listed = everyone.office.send(Server.students.list(false))
    expect listed.map(it => (it.arrival, it.nights)) == [(march(10), 4)]
    expect everyone.office.send(Server.stays.cancel(Seen.of(booking))) fails e
      and e.message == "This stay is over, so it can't be changed."
    expect not tab.is_visible("Leaving early")
  })
}

test "a student who is moving to another family isn't offered back to the same one" {
  play(() => {
    everyone = open_school()
    (office, seen) = (everyone.office, Seen.of(book_maya(everyone).0))
    office.send(Server.stays.shorten(seen, march(9), true))
    moving = office.send(Server.students.list(false))[1].id
    expect proposal(office, moving)?.family_id == everyone.bea_id

    // Ana's turn is booked, so she'd be behind Bea in any case.
    mark(everyone.bea, march(9), march(9), :unavailable)
    expect proposal(office, moving) is none
  })
}

test "a student who moves twice is kept from both families, until the office asks one again"
    with test_tabs {
  play(() => {
    everyone = open_school()
    School { office, ana, bea, .. } = everyone
    office.send(Server.stays.shorten(Seen.of(book_maya(everyone).0), march(9), true))
    offer_id = offer(office, office.send(Server.students.list(false))[1].id)
    expect ana.open_tab("/history").texts(css(".turns p"))[..3] == [
      "Your turn was booked by another offer, so you counted as having waited 0 nights. You kept your 5 waiting nights.",
      "It went to a family with 3 waiting nights.",
      "You wouldn't have been suitable either. This student is moving out of this home.",
    ]
    accept_offer(bea)
    stay = stay_between(march(9), march(14))
    office.send(Server.stays.shorten(Seen.of(Booking { offer_id, stay }), march(11), true))

    tab = office.open_tab("/students/{office.send(Server.students.list(false))[2].id}")
    each_family: List<Text> = [
      "This student is moving out of this home.",
      "Turn booked, so its wait counts as 0 nights for this student.",
    ]
    expect tab.texts(css(".line small")) == each_family + each_family
    tab.click("Put bea back in line")
    expect tab.is_visible("Next in turn: bea")
  })
}

test "a stay can be canceled or shortened until midnight on the day that the student leaves" {
  (is_canceling, is_in_time) = (each(true, false), each(true, false))
  play(() => {
    everyone = open_school()
    seen = Seen.of(book_maya(everyone).0)
    move_clock(24h * 8 + if is_in_time { 20h + 55m } else { 21h })  // from 3 in the morning
    changing = if is_canceling {
      Server.stays.cancel(seen)
    } else {
      Server.stays.shorten(seen, march(12), false)
    }

    if is_in_time {
      everyone.office.send(changing)
      expect days_that_are(everyone.ana, :guest).size == if is_canceling { 0 } else { 5 }
    } else {
      expect everyone.office.send(changing) fails e
        and e.message == "This stay is over, so it can't be changed."
      expect days_that_are(everyone.ana, :guest).size == 7
    }
  })
}

test "a student can't move to another family on the day that they were due to leave" {
  play(() => {
    everyone = open_school()
    seen = Seen.of(book_maya(everyone).0)
    move_clock(24h * 8)
    expect everyone.office.send(Server.stays.shorten(seen, march(12), true)) fails e
      and e.message == "They have no nights left for another family."
    expect days_that_are(everyone.ana, :guest).size == 7
  })
}

test "a disabled family doesn't wait through the nights that a change of plan frees" {
  is_canceling = each(true, false)
  play(() => {
    everyone = open_school()
    (office, seen) = (everyone.office, Seen.of(book_maya(everyone).0))
    office.send(Server.people.set_disabled(everyone.ana_id, true))
    office.send(
      if is_canceling {
        Server.stays.cancel(seen)
      } else {
        Server.stays.shorten(seen, march(9), true)
      }
    )

    move_clock(24h * 10)
    office.send(Server.people.set_disabled(everyone.ana_id, false))
    kept: List<Int> = if is_canceling { [1, 2, 3, 4, 5] } else { [] }
    expect waited(signed_in("ana")) == kept
  })
}

test "a family is mailed each change of plan, and its history keeps the dates that were offered" {
  play(() => {
    everyone = open_school()
    (booking, _) = book_maya(everyone)
    wait(5s)
    since = checkpoint()
    everyone.office.send(Server.stays.shorten(Seen.of(booking), march(9), false))
    wait(5s)
    expect everyone.office.send(Server.stays.cancel(Seen.of(booking))) fails e
      and e.code == "changed_elsewhere"
    var shorter = copy booking
    shorter.stay.departure = march(9).day_number()
    everyone.office.send(Server.stays.cancel(Seen.of(shorter)))
    wait(5s)
    expect subjects_to("ana", since)
      == ["Estadía acortada / Stay shortened", "Estadía cancelada / Stay canceled"]
    expect everyone.ana.send(Server.history.mine(none)).turns[0].stay == booking.stay
  })
}

test "a disabled family is told that the guest it's expecting isn't coming" {
  play(() => {
    everyone = open_school()
    seen = Seen.of(book_maya(everyone).0)
    everyone.office.send(Server.people.set_disabled(everyone.ana_id, true))
    wait(5s)
    since = checkpoint()
    everyone.office.send(Server.stays.cancel(seen))
    wait(5s)
    expect subjects_to("ana", since) == ["Estadía cancelada / Stay canceled"]
  })
}

test "a booked student's page has the family's phone and address" with test_tabs {
  play(() => {
    School { office, ana, .. } = open_school()
    maya = enroll(office, "Maya", march(7), march(14))
    _ = offer(office, maya)
    tab = office.open_tab("/students/{maya}")
    expect not tab.is_visible("This family hasn't entered its phone or address.")
    accept_offer(ana)
    wait(3s)
    expect tab.is_visible("This family hasn't entered its phone or address.")
    saved = ana.send(Server.home.mine())
    entered = Home { ..saved, phone: "5555 0101", address: "Calle del Arco 1" }
    _ = ana.send(Server.home.update(Edit.of(saved, entered)))
    wait(3s)
    expect tab.texts(css(".facts span")) == ["5555 0101", "Calle del Arco 1"]
  })
}
