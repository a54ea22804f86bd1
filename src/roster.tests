import test_tabs
import server/scenarios { move_clock }
import ./families
import ./helpers/accounts { signed_in }
import ./helpers/days { march }
import ./helpers/family_steps { accept_offer, days_that_are, mark, waited }
import ./helpers/office_steps { enroll, offer }
import ./helpers/schools { School, open_school }
import ./main { play }
import ./people
import ./placing

with scenarios

test "a disabled family leaves the line and stops waiting, but keeps its guests and its nights"
    with test_tabs {
  play(() => {
    School { office, ana, bea, ana_id, .. } = open_school()
    mark(bea, march(10), march(10), :unavailable)  // so that Ana gets both
    _ = offer(office, enroll(office, "Maya", march(20), march(22)))
    accept_offer(ana)
    tom = enroll(office, "Tom", march(10), march(13))
    _ = offer(office, tom)

    tab = office.open_tab("/people")
    tab.click("Edit ana@example.com")
    tab.click("Disable")
    tab.click("Yes, go on")
    placement = office.send(Server.placing.of_student(tom))
    expect placement.line.map(it => it.name) == ["bea"]
      and placement.earlier[0].status is :withdrawn

    move_clock(72h)
    office.send(Server.people.set_disabled(ana_id, false))
    returned = signed_in("ana")
    expect waited(returned) == [1, 2, 3, 4, 5] and days_that_are(returned, :guest) == [20, 21]
    expect office.send(Server.placing.of_student(tom)).line.size == 2
  })
}

test "a family that becomes a coordinator can't be offered students" {
  play(() => {
    School { office, ana_id, .. } = open_school()
    office.send(Server.people.set_role(ana_id, :coordinator))
    placement = office.send(Server.placing.of_student(enroll(office, "Tom", march(10), march(13))))
    expect placement.line.map(it => it.name) == ["bea"]
  })
}

test "a family whose invitation is deleted leaves the line" with test_tabs {
  play(() => {
    office = signed_in("admin")
    office.send(Server.people.invite("Cruz", "cruz@example.com", :family))
    expect office.send(Server.families.list()).size == 1
    tab = office.open_tab("/people")
    tab.click("Edit cruz@example.com")
    tab.click("Delete")
    expect office.send(Server.families.list()).is_empty()
  })
}
