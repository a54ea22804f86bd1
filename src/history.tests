import calls { Seen }
import test_tabs { css }
import server/scenarios { TestClient, move_clock, wait }
import ./calendar { mark }
import ./home { set_diets }
import ./hosting { accept_offer }
import ./main { play }
import ./people { invited }
import ./placing
import ./school { School, offer, open_school }
import ./students { enroll }

with scenarios, test_tabs

fn reasons_shown_to(family: TestClient) -> List<Text> {
  family.open_tab("/history").texts(css(".turns p"))
}

test "each family is told why, as things stood when the offer was made" {
  play(() => {
    School { office, ana, bea, .. } = open_school()
    _ = offer(office, enroll(office, "Maya", 10, 13, needs: [:vegan]))
    _ = offer(office, enroll(office, "Tom", 12, 15))
    set_diets(ana, [:vegan])
    move_clock(48h)
    expect reasons_shown_to(ana) == [
      "You were chosen. You had 5 waiting nights, and no suitable family had more.",
      "Not on the menu: Vegan. You kept your 5 waiting nights.",
    ]
    expect reasons_shown_to(bea) == [
      "It went to a family with 5 waiting nights. You had 3.",
      "You wouldn't have been suitable either. Another student has the room on some of those nights.",
      "You were chosen. You had 3 waiting nights, and no suitable family had more.",
    ]
    tab = ana.open_tab("/history")
    expect tab.texts(css(".turns .badge")) == ["Expired", "Skipped"]
    expect tab.texts(css(".turns small"))[0]
      == "Offered on Mar 6, 2027, 3:00 AM. You were number 1 of 2."
    expect invited("cruz").0.open_tab("/history").is_visible("There are no offers to show.")
  })
}

test "a family reads each reason for a skip, even once the student has been removed" {
  (obstacle, words) = each(
    (Obstacle.unavailable, "The room isn't available on all of those nights."),
    (:declined, "This offer was already declined."),
    (:missed, "This offer already expired unanswered."),
  )

  play(() => {
    School { office, ana, .. } = open_school()
    maya = enroll(office, "Maya", 10, 13)
    match obstacle {
      :unavailable => mark(ana, 12, 12, :unavailable)
      :declined => ana.send(Server.hosting.decline(offer(office, maya)))
      else => _ = offer(office, maya)
    }

    move_clock(24h)
    wait(3s)
    office.send(Server.placing.withdraw(offer(office, maya)))
    office.send(Server.students.remove(Seen.of(office.send(Server.students.one(maya)))))
    expect reasons_shown_to(ana)[0] == "{words} You kept your 6 waiting nights."
  })
}

test "a family that loses a tie is told how it was settled" {
  play(() => {
    office = open_school().office
    (cruz, dora) = (invited("cruz").0, invited("dora").0)
    for family in [copy cruz, copy dora] { mark(family, 40, 60, :available) }
    _ = offer(office, enroll(office, "Maya", 40, 43))
    _ = offer(office, enroll(office, "Tom", 50, 53))
    expect reasons_shown_to(dora)[1]
      == "Another family also had 0 waiting nights, and it joined the school first."
    expect reasons_shown_to(cruz)[0]
      == "Another family also had 0 waiting nights, and it had fewer nights offered or booked."
  })
}

test "a family that loses a tie for having hosted more is told so" {
  play(() => {
    School { office, ana, bea, .. } = open_school()
    for (family, arrival) in [(ana, 7), (copy bea, 6)] {
      _ = offer(office, enroll(office, "Maya", arrival, 9))
      accept_offer(family)
    }

    move_clock(24h * 4)
    _ = offer(office, enroll(office, "Tom", 20, 22))
    expect reasons_shown_to(bea)[0]
      == "Another family also had 1 waiting night, and it had hosted fewer nights in the past year."
  })
}

test "older offers are on the next page" {
  play(() => {
    School { office, ana, .. } = open_school()
    for day in 7..=27 {
      office.send(Server.placing.withdraw(offer(office, enroll(office, "Maya", day, 28))))
    }

    tab = ana.open_tab("/history")
    expect tab.count(css(".turns li")) == 20
    tab.click("Older offers")
    expect tab.texts(css(".turns strong")) == ["Mar 7 – Mar 28, 2027 · 21 nights"]
  })
}

test "a family can read its reasons, and the server's refusals, in Spanish" {
  play(() => {
    School { office, ana, .. } = open_school()
    _ = offer(office, enroll(office, "Maya", 10, 13, needs: [:vegan]))
    tab = ana.open_tab("/account")
    tab.click("Español")
    tab.click("Historial")
    expect tab.is_visible("No está en el menú: Vegana. Conservaron sus 5 noches de espera.")
    tab.click("Calendario")
    tab.type("Primera noche", "2027-03-01")
    tab.type("Última noche", "2027-03-09")
    tab.click("Guardar estas noches")
    expect tab.is_visible("Esa fecha ya pasó.")
  })
}
