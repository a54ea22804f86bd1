// Mails people when an offer or a request changes, since a family that doesn't look in time would
// miss its turn. This file queues each notice, and tries it until it's sent. Those in notices/
// decide what it says, who gets it, and whether it's still true.
import json { Json }
import smtp
import server/backend { Tx }
import server/jobs
import server/mail
import server/rules
import ../share/nights { Night, tonight_at }
import ./account { name_of }
import ./account_mail
import ./mail_settings { Mailer }
import ./notices/overtaken { is_overtaken }
import ./notices/readers
import ./notices/wording
import ./offers { Offer, Status }
import ./state { State, database }

pub table News | is_for_family: Bool {
  offered      | true
  more_time    | true
  withdrawn    | true
  shortened    | true
  canceled     | true
  accepted     | false
  declined     | false
  expired      | false
}

// A mail that's waiting to go. It's worded from its offer as that is when it's sent, so its dates
// are only for deciding whether to send it. `queue` saves them for any news, but mail may still be
// waiting from an earlier release, which didn't.
pub data Notice {
  offer_id: Text,
  news: News,

  // The account whose copy this is, if it's passed on for a maker who has left the office.
  stand_in: Text? = none,

  // The day of leaving after the change. Only :shortened needs it, to tell if the stay has got
  // longer since. Older mail that lacks it is judged as if the stay hadn't.
  departure: Night? = none,

  // The day of leaving before the change, until which any news is tried though it's refused.
  // :offered has none, since its offer was new. That and older mail go by the offer's present one.
  earlier_departure: Night? = none,

  // The deadline after the change. Only :more_time needs it, to tell if still more has been given.
  // That always has it, since the two came in the same release.
  deadline: Moment? = none,
}

Notice is Json { is_saved = true }

data Outbox {}

Outbox is jobs.Queue {
  name = "notices"
  Value = Notice
}

// ## Queuing

// Queues a mail for each offer that a change has moved on.
pub fn queue(before: State, after: State, edit tx: Tx) {
  _ = after.offers.all_changes(before.offers, (offer_id, was, now) => {
    if now is some(offer) and news_between(was, offer) is some(news) {
      Outbox {}.add(edit tx, offer.family_id, Notice {
        offer_id,
        news,
        departure: offer.needs.stay.departure,
        earlier_departure: was?.needs.stay.departure,
        deadline: offer.expires_at,
      })
    }

    true
  })
}

fn news_between(was: Offer?, now: Offer) -> News? {
  if was?.status != now.status { return news_of(now.status) }
  if was?.expires_at != now.expires_at { return :more_time }
  if was is some(earlier) and now.needs.stay.departure < earlier.needs.stay.departure {
    :shortened
  } else {
    none
  }
}

table news_of(status: Status) -> News {
  :open      => :offered
  :accepted  => :accepted
  :declined  => :declined
  :expired   => :expired
  :withdrawn => :withdrawn
  :canceled  => :canceled
}

// ## Sending

// Sends the notices until the server stops. account_mail logs what's wrong with the settings.
pub fn send_all() {
  (mailer, site_url) = account_mail.read_settings() catch _ { return }

  // An earlier release may have given up on mail that's still true.
  if database.jobs().count_given_up(Outbox {}) > 0 {
    database.change(rules.no_caller(), (_, tx) => Outbox {}.retry_all_now(edit tx))
  }

  options = jobs.Options { give_up: :not_ever }
  Outbox {}.run(
    database,
    :one_peer,
    job => send(mailer, site_url, job.value),
    pass_on,
    options: options,
  )
}

// Returns the accounts that should get the notice in its reader's place. If this fails, it's called
// again later.
fn send(mailer: Mailer, site_url: Href, notice: Notice) -> List<Text> {
  if not is_still_true(notice) { return [] }

  offer = offer_of(notice)
  reader = readers.reader_of(offer, notice) else return readers.stand_ins_for(notice)
  address = smtp.Address.parse_international(reader.name) else return []
  message = smtp.Mail {
    sender: smtp.Mailbox { name: "", address: mailer.sender },
    to: [smtp.Mailbox { name: "", address }],
    subject: wording.subject_of(offer, notice.news),
    text: wording.text_of(offer, notice.news, name_of(database.state(), offer.family_id), site_url),
  }

  // A relay that's slow to answer can hold the mail up too, so it's checked again at the last
  // moment.
  verdict = mail.try_send_smtp_if(mailer.relay, "", message, () => is_still_true(notice))

  if verdict is :give_up(refusal, _) and is_refusal_final(offer, notice, Clock.now()) {
    fail jobs.give_up(refusal)
  }

  jobs.require_sent(verdict)
  []
}

// A full mailbox or a sending limit can look like a bad address, so the relay's refusal isn't final
// while the family may still be keeping its room.
fn is_refusal_final(offer: Offer, notice: Notice, now: Moment) -> Bool {
  was_to_leave = notice.earlier_departure else offer.needs.stay.departure
  was_to_leave < tonight_at(now)
}

fn offer_of(notice: Notice) -> Offer {
  database.state().offers.get(notice.offer_id) else panic("an offer is never removed")
}

fn is_still_true(notice: Notice) -> Bool {
  not is_overtaken(database.state(), offer_of(notice), notice, Clock.now())
}

// Each copy is a job of its own, so that one which fails doesn't lose or repeat the others.
fn pass_on(edit _: State, edit tx: Tx, notice: Notice, stand_ins: List<Text>) {
  for id in stand_ins {
    Outbox {}.add(edit tx, id, Notice { ..notice, stand_in: id })
  }
}
