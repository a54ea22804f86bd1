import test_tabs
import server/scenarios { TestClient }
import ./helpers/accounts { joined, signed_in }
import ./main { play }

with scenarios

test "a family saves its diets and its phone, and nobody else's change" with test_tabs {
  play(() => {
    (ana, bea) = (joined("ana"), joined("bea"))
    tab = ana.open_tab("/home")
    tab.click("Halal")
    tab.click("Vegan")
    tab.type("Phone", "5555 0101")
    tab.click("Save")
    tab.reload()
    expect tab.is_checked("Vegan") and not tab.is_checked("Kosher")
    expect ana.send(Server.home.mine())
      == Home { diets: [:vegan, :halal], phone: "5555 0101", address: "" }
    expect bea.send(Server.home.mine()) == Home { diets: [], phone: "", address: "" }
  })
}

test "the office has no home of its own" {
  play(() => {
    expect signed_in("admin").send(Server.home.mine()) fails e
      and e.message == "That's only for host families."
  })
}
