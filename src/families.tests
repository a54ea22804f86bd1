import calls { Edit }
import test_tabs { css, role }
import server/scenarios { move_clock }
import ./helpers/days { march }
import ./helpers/family_steps { accept_offer, mark }
import ./helpers/office_steps { enroll, offer }
import ./helpers/schools { School, open_school }
import ./home
import ./main { play }

with scenarios, test_tabs

test "the office sees the families in line, with their waits, guests and free nights" {
  play(() => {
    School { office, ana, bea, .. } = open_school()
    mark(bea, march(20), march(20), :unavailable)  // so that Ana gets both
    for (from, to) in [(march(7), march(9)), (march(20), march(24))] {
      _ = offer(office, enroll(office, "Maya", from, to))
      accept_offer(ana)
    }

    mark(bea, march(20), march(20), :available)
    move_clock(24h * 4)
    tab = office.open_tab("/families")
    expect tab.texts(css(".row-link")) == ["bea", "ana"]
    expect tab.texts(css("tbody .count")) == ["7 nights", "1 night"]
    expect tab.texts(css("tbody td:nth-child(6)")) == ["0 nights", "2 nights"]
    expect tab.is_visible(role(:img, "22 of the next 28 nights are free"))
      and tab.is_visible(role(:img, "18 of the next 28 nights are free"))
    expect tab.count(css(".strip .night-guest")) == 4
    expect tab.attribute(css("tbody tr:nth-child(2) .strip > :nth-child(11)"), "title")
      == "Mar 20: Guest"
    expect ana.open_tab("/").has_text(css(".sky"), "since a guest last slept there on Mar 8.")
  })
}

test "the office sees a family's phone, calendar and history, and another family can't" {
  play(() => {
    School { office, ana, bea, ana_id, .. } = open_school()
    saved = ana.send(Server.home.mine())
    _ = ana.send(Server.home.update(Edit.of(saved, Home { ..saved, phone: "5555 0101" })))
    _ = offer(office, enroll(office, "Maya", march(10), march(13), needs: [:vegan]))
    tab = office.open_tab("/families")
    tab.click("ana")
    expect tab.is_visible("5555 0101") and tab.is_visible("5 waiting nights")
    expect tab.texts(css("button.night-waited")) == ["1", "2", "3", "4", "5"]
    expect tab.is_disabled("Mar 10: Available") and tab.is_visible("Skipped")
    expect bea.send(Server.families.profile(ana_id)) fails e and e.kind is :forbidden
  })
}
