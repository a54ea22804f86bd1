import server/scenarios { checkpoint, move_clock, wait }
import ../helpers/accounts { invited }
import ../helpers/days { april, march }
import ../helpers/family_steps { accept_offer, accept_request }
import ../helpers/inboxes { mail_to, subjects_to }
import ../helpers/office_steps { ask, enroll, give, offer }
import ../helpers/schools { School, Trio, offer_tom, open_school, open_visit }
import ../hosting
import ../main { play }
import ../offers { Status }

with scenarios

test "only the chosen family is mailed its offer, and the coordinator hears how each one ends" {
  play(() => {
    School { office, bea, .. } = open_school()
    (maya, since) = (enroll(office, "Maya", march(10), march(13)), checkpoint())
    _ = offer(office, maya)
    wait(5s)
    [sent] = mail_to("ana", since) else panic("Ana gets one mail")
    expect sent.contains("Arrives: 2027-03-10") and sent.contains("Leaves: 2027-03-13")
    expect sent.contains("Answer by: 2027-03-07 03:00")
      and sent.contains("https://app.example/turn")
    expect not sent.contains("Maya") and mail_to("bea", since).is_empty()

    move_clock(24h)
    wait(5s)
    _ = offer(office, maya)
    accept_offer(bea)
    wait(5s)
    expect subjects_to("admin", since)
      == ["Oferta vencida / Offer expired", "Oferta aceptada / Offer accepted"]
  })
}

test "a request is mailed to its family, and how it ends to the coordinator who asked" {
  (ending, subject) = each(
    (
      Status.accepted,
      "Solicitud para quedarse más tiempo aceptada / Request to stay longer accepted",
    ),
    (:declined, "Solicitud para quedarse más tiempo rechazada / Request to stay longer declined"),
    (:expired, "Solicitud para quedarse más tiempo vencida / Request to stay longer expired"),
  )

  play(() => {
    (Trio { ana, .. }, maya) = open_visit()
    (dora, _) = invited("dora", :coordinator)
    move_clock(24h * 3 + 10h)  // It's 20:00 on the day of leaving.
    since = checkpoint()
    id = ask(dora, maya, april(15), hours: 72)
    wait(5s)
    match ending {
      :accepted => accept_request(ana)
      :declined => ana.send(Server.hosting.decline(id))
      else => move_clock(4h)
    }

    wait(5s)
    [sent] = mail_to("ana", since) else panic("Ana gets one mail")
    expect sent.lines() == [
      "Solicitud para quedarse más tiempo / Request to stay longer",
      "",
      "ana",
      "Salida original / Original day of leaving: 2027-04-08",
      "Salida solicitada / Day of leaving asked for: 2027-04-15",
      "Noches extra / Extra nights: 7",
      "Responder antes de / Answer by: 2027-04-09 00:00 (Guatemala)",
      "",
      "https://app.example/turn",
    ]
    expect subjects_to("dora", since) == [subject] and since.outgoing_calls("MAIL").size == 2
  })
}

test "only the family is mailed that it has more time, with each new deadline" {
  play(() => {
    (Trio { office, .. }, _) = open_visit()
    (_, id) = offer_tom(office)
    wait(5s)
    for (hours, deadline) in [(48, "2027-04-07 10:00"), (72, "2027-04-08 10:00")] {
      since = checkpoint()
      give(office, id, hours)
      wait(5s)
      expect since.outgoing_calls("MAIL").size == 1
      expect mail_to("bea", since)[0].lines() == [
        "Tienen más tiempo para responder / You have more time to answer",
        "",
        "bea",
        "Llegada / Arrives: 2027-04-12",
        "Salida / Leaves: 2027-04-19",
        "Responder antes de / Answer by: {deadline} (Guatemala)",
        "",
        "https://app.example/turn",
      ]
    }
  })
}
