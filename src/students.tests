import test_tabs { css }
import server/scenarios { TestClient, move_clock }
import ./helpers/accounts { joined, signed_in }
import ./helpers/days { march }
import ./helpers/family_steps { accept_offer, mark }
import ./helpers/office_steps { change_listing, enroll, offer }
import ./helpers/schools { School, open_school }
import ./hosting
import ./main { play }

with scenarios

test "the coordinator adds a student, corrects a mistake, edits them and removes them"
    with test_tabs {
  play(() => {
    tab = signed_in("admin").open_tab("/")
    tab.click("Add a student")
    tab.type("Name", "Maya")
    tab.type("Arrives on", "2027-03-07")
    tab.type("Leaves on", "2027-03-07")
    tab.click("Vegan")
    tab.click("Save")
    expect tab.is_visible("They have to leave after the day that they arrive.")
    tab.type("Leaves on", "2027-03-14")
    tab.click("Save")
    expect tab.is_visible("Mar 7 – Mar 14, 2027 · 7 nights") and tab.is_visible("Vegan")

    tab.click("Edit")
    tab.type("Leaves on", "2027-03-08")
    tab.click("Save")
    expect tab.is_visible("Mar 7 – Mar 8, 2027 · 1 night")

    tab.click("Remove")
    tab.click("Yes, remove")
    expect tab.is_visible("There are no students here yet.")
  })
}

test "students are listed by arrival, and move to the past the day after they leave"
    with test_tabs {
  play(() => {
    office = signed_in("admin")
    _ = [
      enroll(office, "Maya", march(9), march(12)),
      enroll(office, "Tom", march(2), march(3)),
      enroll(office, "Ida", march(1), march(2)),
    ]
    move_clock(48h)
    tab = office.open_tab("/students")
    expect tab.texts(css(".row-link")) == ["Tom", "Maya"]
    tab.click("Past")
    expect tab.texts(css(".row-link")) == ["Ida"]
  })
}

test "nobody can be given a date that has passed, but their name can still be corrected" {
  play(() => {
    office = signed_in("admin")
    maya = enroll(office, "Mya", march(1), march(9))
    move_clock(48h)
    expect enroll(office, "Tom", march(2), march(9)) fails e
      and e.message == "That date has already passed."
    expect change_listing(office, maya, it => it.arrival = march(2)) fails e
      and e.field == "arrival"
    change_listing(office, maya, it => it.name = "Maya")
    expect office.send(Server.students.one(maya)).details.name == "Maya"
  })
}

test "a family can't read or add students" {
  play(() => {
    (maya, ana) = (enroll(signed_in("admin"), "Maya", march(1), march(9)), joined("ana"))
    expect ana.send(Server.students.one(maya)) fails e and e.kind is :forbidden
    expect enroll(ana, "Tom", march(1), march(9)) fails e and e.kind is :forbidden
  })
}

test "the list shows how far each student has got, and with which family" with test_tabs {
  play(() => {
    School { office, ana, bea, .. } = open_school()

    // so that Ana gets those
    for day in [8, 10, 20] { mark(bea, march(day), march(day), :unavailable) }
    for (name, from) in [("Ida", 6), ("Jon", 8), ("Kim", 10)] {
      _ = offer(office, enroll(office, name, march(from), march(from + 2)))
      accept_offer(ana)
    }

    _ = offer(office, enroll(office, "Maya", march(12), march(15), needs: [:vegan]))
    ana.send(Server.hosting.decline(offer(office, enroll(office, "Tom", march(20), march(22)))))
    tab = office.open_tab("/students")
    expect tab.texts(css(".stats dd")) == ["1", "1", "2", "1"]
    expect tab.texts(css("tbody td:nth-child(2)"))
      == ["Staying", "Booked", "Booked", "Waiting for an answer", "No family yet"]
    expect tab.texts(css("tbody td:nth-child(4)")) == ["2", "2", "2", "3", "2"]
    expect tab.texts(css("tbody td:nth-child(6)")) == ["ana", "ana", "ana", "bea", ""]
  })
}
