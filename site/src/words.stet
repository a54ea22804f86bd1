// The sentences that have values in them. Plain ones are written where they're shown.
import locale
import messages
import ../../share/nights { Night, Stay, date_of }

pub table Say                           | text: Literal? {
  nights(count: Int)                    | `{count, plural, one {# night} other {# nights}}`
  ask_remove(name: Text)                | `Remove {name} from the list?`
  hours(count: Int)                     | `{count, plural, one {# hour} other {# hours}}`
  cannot_cook(diets: Text)              | `Not on the menu: {diets}.`
  answer_by(deadline: Text)             | `The answer is due by {deadline}, Guatemala time.`
  next_is(name: Text)                   | `Next in turn: {name}`
  has_waited(count: Int)                | `This family has waited {count, plural, one {# empty night} other {# empty nights}}, and no suitable family has waited more.`
  already_promised(count: Int)          | `It already has {count, plural, one {# night} other {# nights}} offered or booked. Its wait only starts again when that guest comes, so if this offer can wait until then, it may go to another family.`
  ask_withdraw(name: Text)              | `Withdraw the offer to {name}?`
  put_back(name: Text)                  | `Put {name} back in line`
  waiting_nights(count: Int)            | `{count, plural, one {# waiting night} other {# waiting nights}}`
  place_in_line(place: Int, total: Int) | `You're number {place} of {total}.`
  since_guest(date: Text)               | `These are the nights when your room was available but empty, since a guest last slept there on {date}.`
  will_you_host(name: Text)             | `Will you host {name}?`
  is_booked(name: Text)                 | `{name} is booked with you.`
  ask_decline(name: Text)               | `Decline to host {name}?`
}

pub Say is translated

pub fn short_date(night: Night) -> Text { locale.date(date_of(night), :month_and_day) }

pub fn stay_text(stay: Stay) -> Text {
  "{short_date(stay.arrival)} – {locale.date(date_of(stay.departure))} · {say(:nights(stay.length()))}"
}
