// Mails people when an offer or a request changes, since a family that doesn't look in time would
// miss its turn. Each mail is in Spanish and English, and leaves out who the student is.
import json { Json }
import smtp
import zone
import server/backend { Tx }
import server/jobs
import server/mail
import server/members { Member }
import server/rules
import ../share/nights { Night, date_of, on_school_clock, tonight_at }
import ./account { name_of }
import ./account_mail
import ./mail_settings { Mailer }
import ./offers { Offer, Status }
import ./roles
import ./state { State, database }

table News  | is_for_family: Bool | subject: Str {
  offered   | true                | "Tienen una oferta / You have an offer"
  more_time | true                | "Tienen más tiempo para responder / You have more time to answer"
  withdrawn | true                | "Oferta retirada / Offer withdrawn"
  shortened | true                | "Estadía acortada / Stay shortened"
  canceled  | true                | "Estadía cancelada / Stay canceled"
  accepted  | false               | "Oferta aceptada / Offer accepted"
  declined  | false               | "Oferta rechazada / Offer declined"
  expired   | false               | "Oferta vencida / Offer expired"
}

// A request is never shortened or canceled, since it's over once it has been accepted.
table request_subject(news: News) -> Str {
  :offered                              => "Solicitud para quedarse más tiempo / Request to stay longer"
  :more_time                            => "Solicitud para quedarse más tiempo: tienen más tiempo para responder / Request to stay longer: you have more time to answer"
  :withdrawn or :shortened or :canceled => "Solicitud para quedarse más tiempo retirada / Request to stay longer withdrawn"
  :accepted                             => "Solicitud para quedarse más tiempo aceptada / Request to stay longer accepted"
  :declined                             => "Solicitud para quedarse más tiempo rechazada / Request to stay longer declined"
  :expired                              => "Solicitud para quedarse más tiempo vencida / Request to stay longer expired"
}

fn subject_of(offer: Offer, news: News) -> Text {
  if offer.is_request() { request_subject(news) } else { news.subject }
}

table news_of(status: Status) -> News {
  :open      => :offered
  :accepted  => :accepted
  :declined  => :declined
  :expired   => :expired
  :withdrawn => :withdrawn
  :canceled  => :canceled
}

// A notice has a `stand_in` if it's that account's copy of one for a maker who has left the office.
// `departure` and `deadline` are the offer's when it was queued, and `earlier_departure` is from
// just before that.
data Notice {
  offer_id: Text,
  news: News,
  stand_in: Text? = none,
  departure: Night? = none,
  earlier_departure: Night? = none,
  deadline: Moment? = none,
}

Notice is Json { is_saved = true }

data Outbox {}

Outbox is jobs.Queue {
  name = "notices"
  Value = Notice
}

// Queues a mail for each offer that a change has moved on.
pub fn queue(before: State, after: State, edit tx: Tx) {
  _ = after.offers.all_changes(before.offers, (offer_id, was, now) => {
    if now is some(offer) and news_between(was, offer) is some(news) {
      Outbox {}.add(edit tx, offer.family_id, Notice {
        offer_id,
        news,
        departure: offer.needs.stay.departure,
        earlier_departure: was?.needs.stay.departure,
        deadline: offer.expires_at,
      })
    }

    true
  })
}

fn news_between(was: Offer?, now: Offer) -> News? {
  if was?.status != now.status { return news_of(now.status) }
  if was?.expires_at != now.expires_at { return :more_time }
  if was is some(earlier) and now.needs.stay.departure < earlier.needs.stay.departure {
    :shortened
  } else {
    none
  }
}

// Sends them until the server stops. account_mail logs what's wrong with the settings.
pub fn send_all() {
  (mailer, site_url) = account_mail.read_settings() catch _ { return }

  // An earlier release may have given up on mail that's still true.
  if database.jobs().count_given_up(Outbox {}) > 0 {
    database.change(rules.no_caller(), (_, tx) => Outbox {}.retry_all_now(edit tx))
  }

  options = jobs.Options { give_up: :not_ever }
  Outbox {}.run(
    database,
    :one_peer,
    job => send(mailer, site_url, job.value),
    pass_on,
    options: options,
  )
}

// Returns the accounts that should get the notice in its reader's place. If this fails, it's called
// again later.
fn send(mailer: Mailer, site_url: Href, notice: Notice) -> List<Text> {
  if not is_still_true(notice) { return [] }

  offer = offer_of(notice)
  reader = reader_of(offer, notice) else return stand_ins_for(notice)
  address = smtp.Address.parse_international(reader.name) else return []
  message = smtp.Mail {
    sender: smtp.Mailbox { name: "", address: mailer.sender },
    to: [smtp.Mailbox { name: "", address }],
    subject: subject_of(offer, notice.news),
    text: text_of(offer, notice.news, site_url),
  }

  // A relay that's slow to answer can hold the mail up too, so it's checked again at the last
  // moment.
  verdict = mail.try_send_smtp_if(mailer.relay, "", message, () => is_still_true(notice))

  // A full mailbox or a sending limit can look like a bad address, so a refusal isn't final while
  // the family may still be keeping its room.
  was_to_leave = notice.earlier_departure else offer.needs.stay.departure
  if verdict is :give_up(refusal, _) and was_to_leave < tonight_at(Clock.now()) {
    fail jobs.give_up(refusal)
  }

  jobs.require_sent(verdict)
  []
}

fn offer_of(notice: Notice) -> Offer {
  database.state().offers.get(notice.offer_id) else panic("an offer is never removed")
}

fn is_still_true(notice: Notice) -> Bool {
  not is_overtaken(database.state(), offer_of(notice), notice, Clock.now())
}

// Each copy is a job of its own, so that one which fails doesn't lose or repeat the others.
fn pass_on(edit _: State, edit tx: Tx, notice: Notice, stand_ins: List<Text>) {
  for id in stand_ins {
    Outbox {}.add(edit tx, id, Notice { ..notice, stand_in: id })
  }
}

// Mail that has been held up goes out in any order, so old news could pass for the latest.
fn is_overtaken(db: State, offer: Offer, notice: Notice, now: Moment) -> Bool {
  claim if notice.news is :canceled { result == is_booked_again(db, offer) }
  claim if notice.news is :withdrawn {
    is_untrue = is_booked_again(db, offer) or is_offered_again(db, offer, now)
    result == (is_untrue or (offer.is_request() and is_asked_again(db, notice.offer_id, offer)))
  }

  match notice.news {
    :offered => offer.status_at(now) is not :open
    :more_time => offer.status_at(now) is not :open or notice.deadline != offer.expires_at
    :shortened => offer.status is not :accepted
      or (notice.departure is some(night) and night < offer.needs.stay.departure)
    :withdrawn => replacements(db, offer).any(it => it.status_at(now) is :open | :accepted)
      or (offer.is_request() and is_asked_again(db, notice.offer_id, offer))
    :canceled => replacements(db, offer).any(it => it.status is :accepted)
    :accepted | :declined | :expired => false
  }
}

// The family's standing offers for any of the same nights, on any of the student's listings.
fn replacements(db: State, gone: Offer) -> List<Offer> {
  claim every offer in result {
    any id: Text { db.offers.row(id) == offer and is_in_place_of(offer, gone) }
  }

  claim every id: Text {
    if db.offers.row(id) is some(offer) and offer.stands() and is_in_place_of(offer, gone) {
      result.has(offer)
    }
  }

  db.offers
    .all_with_key(it => it.standing_by_student, gone.first_listing())
    .values()
    .filter(
      it => it.family_id == gone.family_id
        and not it.is_request()
        and not it.needs.stay.is_apart_from(gone.needs.stay)
    )
}

fn is_asked_again(db: State, id: Text, request: Offer) -> Bool {
  later = db.offers.all_with_key(it => it.requests, request.listing_id).after(id).values()
  later.any(it => it.lengthens == request.lengthens and it.status is :open | :accepted)
}

// A disabled family is still mailed, since it keeps its guests and can't sign in to look. An answer
// names its family, so it only goes to someone who still works in the office.
fn reader_of(offer: Offer, notice: Notice) -> Member? {
  if notice.news.is_for_family { return database.members().get(offer.family_id) }
  member = try database.members().get(notice.stand_in else offer.made_by)
  if works_in_office(member) { member } else { none }
}

// The whole office hears an answer in place of a maker who has left. A copy isn't passed on again.
fn stand_ins_for(notice: Notice) -> List<Text> {
  if notice.news.is_for_family or notice.stand_in is not none { return [] }
  database.members().list().items.filter(works_in_office).map(member => member.id)
}

fn works_in_office(member: Member) -> Bool {
  not member.disabled and roles.with_rank(member.role) is not :family
}

fn text_of(offer: Offer, news: News, site_url: Href) -> Text {
  stay = offer.needs.stay
  var text = "{subject_of(offer, news)}\n\n{name_of(database.state(), offer.family_id)}\n"
  if offer.is_request() {
    text += "Salida original / Original day of leaving: {date_of(stay.arrival)}\n"
    text += "Salida solicitada / Day of leaving asked for: {date_of(stay.departure)}\n"
    text += "Noches extra / Extra nights: {stay.length()}\n"
  } else {
    text += "Llegada / Arrives: {date_of(stay.arrival)}\nSalida / Leaves: {date_of(stay.departure)}\n"
  }

  if news is :offered | :more_time {
    deadline = zone.format("%Y-%m-%d %H:%M", on_school_clock(offer.expires_at))
    text += "Responder antes de / Answer by: {deadline} (Guatemala)\n"
  }

  link: Href = if news.is_for_family {
    "{site_url}/turn"
  } else {
    "{site_url}/students/{offer.listing_id}"
  }

  "{text}\n{link}\n"
}

// ## What's proved

spec fn is_booked_again(db: State, gone: Offer) -> Bool {
  any id: Text {
    db.offers.row(id) is some(offer) and offer.status is :accepted and is_in_place_of(offer, gone)
  }
}

spec fn is_offered_again(db: State, gone: Offer, now: Moment) -> Bool {
  any id: Text {
    db.offers.row(id) is some(offer)
      and offer.status is :open
      and now < offer.expires_at
      and is_in_place_of(offer, gone)
  }
}

// Whether it's an offer of the same student to the same family, for any of the same nights.
spec fn is_in_place_of(offer: Offer, gone: Offer) -> Bool {
  offer.lengthens is none
    and offer.family_id == gone.family_id
    and (offer.link else offer.listing_id) == (gone.link else gone.listing_id)
    and offer.needs.stay.arrival < gone.needs.stay.departure
    and gone.needs.stay.arrival < offer.needs.stay.departure
}
