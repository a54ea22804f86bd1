// That mail gets through crashes, outages and refusals. The tests in notices/ are of what it says,
// who gets it, and when it's dropped as untrue.
import server/scenarios { PeerResponse, becomes_true, checkpoint, set_peer, start, wait }
import ../share/nights { midnight_of }
import ./helpers/accounts { invited }
import ./helpers/days { april, april_stay, days_after, march }
import ./helpers/family_steps { accept_offer, mark, on_screen }
import ./helpers/faults { half_of_the_faults }
import ./helpers/inboxes { hold_up_mail, mail_to, subjects_to }
import ./helpers/office_steps { ask, cancel_stay, enroll, offer, shorten_stay }
import ./helpers/schools { School, Trio, Undoing, offer_tom, open_school, open_visit, undo }
import ./hosting
import ./main { play }
import ./notices/wording { offer_subject }
import ./people
import ./placing
import ./state { Needs }

with scenarios

// ## Queuing

test "a family is mailed that its request was withdrawn, however that came about" {
  (how, also) = each<(Undoing, List<Text>)>(
    (:withdrawing, []),
    (:shortening, [offer_subject(:shortened)]),
    (:canceling, [offer_subject(:canceled)]),
    (:disabling, []),
  )

  play(() => {
    (trio, maya) = open_visit()
    id = ask(trio.office, maya, april(15))
    since = hold_up_mail(() => undo(trio, maya, id, how))
    expect subjects_to("ana", since).sorted()
      == also + ["Solicitud para quedarse más tiempo retirada / Request to stay longer withdrawn"]
  })
}

test "more time is saved once, and mailed, even if the server crashes or its disk fails" {
  set_time_limit(2m)
  play(() => {
    School { office, ana, .. } = open_school()
    id = offer(office, enroll(office, "Maya", march(6), march(13)), hours: 2)
    wait(5s)
    (same_call, giving) =
      (office.with_header("idempotency-key", "k1"), Server.placing.give_more_time(id, 72))
    since = checkpoint()
    _ = simulate(except: half_of_the_faults(), () => same_call.post_call(giving))
    same_call.send(giving)  // If this were taken for a second call, it would be refused.
    expect "{on_screen(ana).value.answer_by}" == "2027-03-07T06:00:00.000Z"
    expect becomes_true(15m, () => subjects_to("ana", since).has(offer_subject(:more_time)))
  })
}

test "the whole office hears an answer, even if the server crashes or its disk fails" {
  set_time_limit(5m)
  play(() => {
    School { office, ana, .. } = open_school()
    ((maker, maker_id), _) = (invited("dora", :coordinator), invited("eva", :coordinator))
    _ = offer(maker, enroll(office, "Maya", march(10), march(13)))
    office.send(Server.people.set_disabled(maker_id, true))
    wait(5s)
    since = checkpoint()
    (same_call, accepting) =
      (ana.with_header("idempotency-key", "k1"), Server.hosting.accept(on_screen(ana)))
    simulate(except: half_of_the_faults(), () => {
      _ = same_call.post_call(accepting)
      wait(1s)
    })

    same_call.send(accepting)
    expect becomes_true(30m, () => ["admin", "eva"].all(it => not mail_to(it, since).is_empty()))
  })
}

// ## Long outages

test "a disabled family is mailed a cancellation once, though mail was down for days" {
  is_restarted = each(false, true)
  play(() => {
    (Trio { office, bea, bea_id, .. }, _) = open_visit()
    tom = enroll(office, "Tom", april(20), april(27))
    _ = offer(office, tom)
    accept_offer(bea)
    office.send(Server.people.set_disabled(bea_id, true))
    since = hold_up_mail(() => {
      cancel_stay(office, tom)
      wait(if is_restarted { 24h * 5 } else { 74h })
      if is_restarted {
        start([])
        wait(24h * 5)
      }
    })

    wait(23h)
    expect subjects_to("bea", since) == [offer_subject(:canceled)]
  })
}

test "an offer's maker alone hears it accepted, though mail was down until the student had left" {
  play(() => {
    (Trio { bea, .. }, _) = open_visit()
    ((dora, _), at_first) = (invited("dora", :coordinator), checkpoint())
    _ = offer_tom(dora)
    wait(5s)
    expect subjects_to("bea", at_first) == ["Tienen una oferta / You have an offer"]
    since = hold_up_mail(() => {
      accept_offer(bea)
      wait(24h * 20)
    })

    wait(30m)  // It's now an hour since mail came back.
    expect subjects_to("dora", since) == ["Oferta aceptada / Offer accepted"]
    expect since.outgoing_calls("MAIL").size == 1
  })
}

// ## Refusals, and giving up

// A relay with a full mailbox or a sending limit may answer 550, as it does for a bad address.
test "however the relay fails, true news still goes on the day that the student was to leave" {
  set_time_limit(2m)
  (news, days) = (each(News.withdrawn, :shortened, :canceled), each(12, 40, 330))
  failure = each(PeerResponse.down, :status(451), :status(550))
  play(() => {
    (Trio { office, bea, .. }, _) = open_visit()
    (arrival, departure) = (days_after(april(5), days - 7), days_after(april(5), days))
    tom = enroll(office, "Tom", arrival, departure)
    id = offer(office, tom)
    if news is not :withdrawn { accept_offer(bea) }
    wait(5s)
    set_peer("smtp", failure)
    match news {
      :withdrawn => office.send(Server.placing.withdraw(id))
      :shortened => shorten_stay(office, tom, days_after(arrival, 1))
      else => cancel_stay(office, tom)
    }

    wait(24h * days + 12h)  // It's 22:00 on the day of leaving.
    since = checkpoint()
    set_peer("smtp", :ok, optional: true)
    wait(1h)
    expect subjects_to("bea", since) == [offer_subject(news)]
  })
}

test "mail that's still refused after the day of leaving is given up, until the next start" {
  play(() => {
    (Trio { office, .. }, maya) = open_visit()
    set_peer("smtp", :status(550))
    cancel_stay(office, maya)
    wait(24h * 3 + 15h)  // It's 1:00 on April 9.
    since = checkpoint()
    set_peer("smtp", :ok, optional: true)
    wait(1h)
    expect subjects_to("ana", since).is_empty()
    start([])
    wait(1m)
    expect subjects_to("ana", since) == [offer_subject(:canceled)]
  })
}

test "an address that's refused doesn't hold up anyone else's mail" {
  play(() => {
    (Trio { office, ana, .. }, maya) = open_visit()
    mark(ana, april(12), april(12), :unavailable)  // so that Bea gets Tom
    set_peer("smtp", :status(550))
    cancel_stay(office, maya)
    wait(each(5s, 9m))
    since = checkpoint()
    set_peer("smtp", :ok)
    _ = offer_tom(office)
    wait(5s)
    expect subjects_to("bea", since) == [offer_subject(:offered)]
      and mail_to("ana", since).is_empty()
  })
}

// ## Mail that an earlier release queued

test "a notice that was saved without its dates is still sent, and given up by its offer's" {
  notice = json.decode<Notice>(`{"offer_id":"maya","news":"shortened"}`)
  stay = april_stay(1, 8)
  shortened = Offer {
    listing_id: "maya",
    family_id: "ana",
    needs: Needs { stay, diets: [] },
    made_by: "office",
    made_at: Moment.epoch(),
    expires_at: Moment.epoch(),
    status: :accepted,
  }

  end_of_leaving_day = midnight_of(stay.departure)
  expect not is_overtaken(State {}, shortened, notice, end_of_leaving_day)
  expect not is_refusal_final(shortened, notice, end_of_leaving_day - 1ms)
  expect is_refusal_final(shortened, notice, end_of_leaving_day)
}
