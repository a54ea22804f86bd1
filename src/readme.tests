// Plays README.md's example, so change the two together.
import test_tabs { css, open_tab }
import server/scenarios { checkpoint, wait }
import ./helpers/accounts { mailed_code, sign_in_by_form }
import ./main { play }

test "a new school gets from its first sign-in to a family's first guest"
    with scenarios, test_tabs {
  play(() => {
    (office, since) = (open_tab("/"), checkpoint())
    sign_in_by_form(office, "admin", "a-password")
    office.click("People")
    office.type("Their name", "Ana")
    office.type("Their email", "ana@example.com")
    office.click("Invite")

    ana = open_tab("/reset#{mailed_code("ana", since)}", browser: "private")
    ana.type("Password", "ana-hosts-too")
    ana.click("Set password")
    ana.click("Sign in with it")
    sign_in_by_form(ana, "ana", "ana-hosts-too")
    ana.click("Our dates")
    ana.type("First night", "2027-03-02")
    ana.type("Last night", "2027-04-02")
    ana.click("Save these nights")

    office.click("Students")
    office.click("Add a student")
    office.type("Name", "Maya")
    office.type("Arrives on", "2027-03-02")
    office.type("Leaves on", "2027-03-03")
    office.click("Save")
    expect office.is_visible("Next in turn: Ana")
    office.click("Make the offer")

    ana.click("Our turn")
    expect ana.is_visible("Will you host Maya?")
    ana.click("Accept Maya")
    expect ana.texts(css(".guest strong")) == ["Maya"]
    wait(3s)
    office.click("Students")
    expect office.texts(css("tbody .badge")) == ["Booked"]
  })
}
