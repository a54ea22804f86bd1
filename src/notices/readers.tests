import calls { Seen }
import server/scenarios { TestClient, checkpoint, move_clock, wait }
import ../helpers/accounts { invited }
import ../helpers/days { march, may }
import ../helpers/family_steps { accept_offer, mark, set_diets }
import ../helpers/inboxes { hold_up_mail, mail_to, subjects_to }
import ../helpers/office_steps { enroll, offer }
import ../helpers/schools { School, Trio, book_maya, open_school, open_trio }
import ../hosting
import ../main { play }
import ../notices { News }
import ../people
import ../placing
import ../roles { Role }
import ../stays
import ./wording { offer_subject }

with scenarios

// What has become of someone's account by the time that their mail can be sent.
data Account { role: Role, is_disabled: Bool }

fn each_account() -> Account {
  Account { role: each(Role.family, :coordinator, :admin), is_disabled: each(false, true) }
}

fn change_account(admin: TestClient, id: Str, to: Account) {
  admin.send(Server.people.set_role(id, to.role))
  admin.send(Server.people.set_disabled(id, to.is_disabled))
}

// ## Families

test "a withdrawal is mailed to the family, and an answer to the coordinator who made the offer" {
  play(() => {
    (School { office, ana, .. }, (cruz, _)) = (open_school(), invited("cruz", :coordinator))
    maya = enroll(office, "Maya", march(10), march(13))
    id = offer(cruz, maya)
    wait(5s)
    (since, is_declined) = (checkpoint(), each(true, false))
    if is_declined {
      ana.send(Server.hosting.decline(id))
    } else {
      office.send(Server.placing.withdraw(id))
    }

    wait(5s)
    [sent] =
      mail_to(if is_declined { "cruz" } else { "ana" }, since) else panic("they get one mail")
    expect sent.contains(if is_declined { "Offer declined" } else { "Offer withdrawn" })
    expect since.outgoing_calls("MAIL").size == 1 and not sent.contains("Maya")
  })
}

test "a family is mailed whatever the office takes back, even if it has left the line" {
  (account, news) = (each_account(), each(News.withdrawn, :shortened, :canceled))
  play(() => {
    everyone = open_school()
    (office, booking) = (everyone.office, Seen.of(book_maya(everyone).0))
    mark(everyone.bea, march(20), march(20), :unavailable)  // so that Ana gets both
    open_offer = offer(office, enroll(office, "Tom", march(20), march(22)))
    since = hold_up_mail(() => {
      office.send(Server.placing.withdraw(open_offer))
      change_account(office, everyone.ana_id, account)
      if news is :shortened { office.send(Server.stays.shorten(booking, march(9), false)) }
      if news is :canceled { office.send(Server.stays.cancel(booking)) }
    })

    expect mail_to("ana", since).count(text => text.starts_with(offer_subject(news))) == 1
  })
}

// ## The office

test "a coordinator who has become a family isn't told which family answered their offer" {
  play(() => {
    (School { office, ana, .. }, (cruz, cruz_id)) = (open_school(), invited("cruz", :coordinator))
    _ = offer(cruz, enroll(office, "Maya", march(10), march(13)))
    office.send(Server.people.set_role(cruz_id, :family))
    since = checkpoint()
    accept_offer(ana)
    wait(5s)
    expect mail_to("cruz", since).is_empty()
  })
}

test "an answer is mailed to the offer's maker while they work in the office, or else to the rest" {
  (account, ending) = (each_account(), each(News.accepted, :declined, :expired))
  play(() => {
    (School { office, ana, .. }, (cruz, cruz_id)) = (open_school(), invited("cruz", :coordinator))
    id = offer(cruz, enroll(office, "Maya", march(10), march(13)))
    since = hold_up_mail(() => {
      match ending {
        :accepted => accept_offer(ana)
        :declined => ana.send(Server.hosting.decline(id))
        else => move_clock(24h)
      }

      change_account(office, cruz_id, account)
    })

    reader = if account.role is :family or account.is_disabled { "admin" } else { "cruz" }
    expect subjects_to(reader, since) == [offer_subject(ending)]
    expect since.outgoing_calls("MAIL").size == 1
  })
}

test "once an offer's maker is disabled, each enabled coordinator and admin hears it accepted" {
  play(() => {
    Trio { office, ana, .. } = open_trio()
    (maker, maker_id) = invited("dora", :coordinator)
    _ = [invited("eva", :coordinator), invited("fito", :admin)]
    office.send(Server.people.set_disabled(invited("gil", :admin).1, true))
    _ = offer(maker, enroll(office, "Maya", may(2), may(9), needs: [:vegetarian]))
    office.send(Server.people.set_disabled(maker_id, true))
    wait(5s)

    since = checkpoint()
    set_diets(ana, [])
    expect accept_offer(ana) fails e and e.message.ends_with(": vegetarian.")
    set_diets(ana, [:vegetarian])
    accept_offer(ana)
    wait(5s)
    expect ana.send(Server.hosting.my_guests()).booked.size == 1
    for name in ["admin", "eva", "fito"] {
      expect subjects_to(name, since) == [offer_subject(:accepted)]
    }

    expect since.outgoing_calls("MAIL").size == 3
  })
}

test "someone who leaves the office while their copy of an answer is held up doesn't get it" {
  account = each_account()
  play(() => {
    School { office, ana, .. } = open_school()
    ((maker, maker_id), (_, eva_id)) = (invited("dora", :coordinator), invited("eva", :coordinator))
    _ = offer(maker, enroll(office, "Maya", march(10), march(13)))
    office.send(Server.people.set_disabled(maker_id, true))
    since = hold_up_mail(() => {
      accept_offer(ana)
      wait(1m)
      change_account(office, eva_id, account)
    })

    expected = if account.role is :family or account.is_disabled { 0 } else { 1 }
    expect mail_to("eva", since).size == expected and mail_to("admin", since).size == 1
  })
}
