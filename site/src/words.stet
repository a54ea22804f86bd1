// The sentences that have values in them. Plain ones are written where they're shown.
import locale
import messages
import ../../share/nights { Night, Stay, date_of }

pub table Say                                     | text: Literal? {
  nights(count: Int)                              | `{count, plural, one {# night} other {# nights}}`
  ask_remove(name: Text)                          | `Remove {name} from the list?`
  hours(count: Int)                               | `{count, plural, one {# hour} other {# hours}}`
  cannot_cook(diets: Text)                        | `Not on the menu: {diets}.`
  answer_by(deadline: Text)                       | `The answer is due by {deadline}, Guatemala time.`
  next_is(name: Text)                             | `Next in turn: {name}`
  has_waited(count: Int)                          | `This family has waited {count, plural, one {# empty night} other {# empty nights}}, and no suitable family has waited more.`
  has_waited_less_than_booked(count: Int)         | `This family has waited {count, plural, one {# empty night} other {# empty nights}}. Each suitable family that has waited more has its turn booked.`
  has_waited_but_booked(count: Int)               | `This family has waited {count, plural, one {# empty night} other {# empty nights}}. Its turn is booked, but no suitable family stands ahead of it.`
  ask_withdraw(name: Text)                        | `Withdraw the offer to {name}?`
  put_back(name: Text)                            | `Put {name} back in line`
  waiting_nights(count: Int)                      | `{count, plural, one {# waiting night} other {# waiting nights}}`
  place_in_line(place: Int, total: Int)           | `You're number {place} of {total}.`
  booked_turn_rule(days: Int)                     | `You have an offer or a guest coming, so your turn is booked. You count as having waited 0 nights for any other student, unless they arrive more than {days} days before your next guest. You can still be chosen, and you keep your waiting nights and the place shown here.`
  since_guest(date: Text)                         | `These are the nights when your room was available but empty, since a guest last slept there on {date}.`
  will_you_host(name: Text)                       | `Will you host {name}?`
  is_booked(name: Text)                           | `{name} is booked with you.`
  tick_diets(diets: Text)                         | `To accept this student, first tick these diets under “Our home”: {diets}.`
  ask_decline(name: Text)                         | `Decline to host {name}?`
  was_chosen(count: Int)                          | `You were chosen. You had {count, plural, one {# waiting night} other {# waiting nights}}, and no suitable family had more.`
  was_chosen_over_booked(count: Int)              | `You were chosen. You had {count, plural, one {# waiting night} other {# waiting nights}}, and each suitable family with more had its turn booked.`
  turn_was_booked(count: Int)                     | `Your turn was booked by another offer, so you counted as having waited 0 nights. {count, plural, =0 {You had no waiting nights yet.} one {You kept your waiting night.} other {You kept your # waiting nights.}}`
  went_to(count: Int)                             | `It went to a family with {count, plural, one {# waiting night} other {# waiting nights}}.`
  was_skipped(reasons: Text, count: Int)          | `{reasons} {count, plural, =0 {You kept your place in line.} one {You kept your waiting night.} other {You kept your # waiting nights.}}`
  waited_less(theirs: Int, yours: Int)            | `It went to a family with {theirs, plural, one {# waiting night} other {# waiting nights}}. You had {yours}.`
  tied_with_more_promised(count: Int)             | `Another family also had {count, plural, one {# waiting night} other {# waiting nights}}, and it had fewer nights offered or booked.`
  tied_with_more_hosted(count: Int)               | `Another family also had {count, plural, one {# waiting night} other {# waiting nights}}, and it had hosted fewer nights in the past year.`
  tied_but_joined_later(count: Int)               | `Another family also had {count, plural, one {# waiting night} other {# waiting nights}}, and it joined the school first.`
  also_unsuitable(reasons: Text)                  | `You wouldn't have been suitable either. {reasons}`
  offered_at(time: Text, place: Int, total: Int)  | `Offered on {time}. You were number {place} of {total}.`
  offered_on(time: Text)                          | `Offered on {time}.`
  make_role(role: Text)                           | `Change to {role}`
  ask_retire(name: Text)                          | `Take {name} out of the line?`
  free_nights(count: Int, total: Int)             | `{count} of the next {total} nights {count, plural, one {is} other {are}} free`
  has_other_home(family: Text, dates: Text)       | `Another listing of this student is offered, requested or booked with {family}: {dates}.`
  has_open_offer(family: Text, dates: Text)       | `A student can only have one open offer at a time. Another listing of this student has one with {family}: {dates}.`
  was_asked_longer(count: Int)                    | `The office asked if your guest could stay {count, plural, one {# extra night} other {# extra nights}}.`
  requested_on(time: Text)                        | `Requested on {time}.`
  would_leave(asked: Text, due: Text, count: Int) | `Leaving on {asked} instead of {due} · {count, plural, one {# extra night} other {# extra nights}}`
  ask_withdraw_request(name: Text)                | `Withdraw the request to {name}?`
  can_stay_longer(name: Text)                     | `Can {name} stay longer?`
  is_staying_longer(name: Text)                   | `{name} is staying longer with you.`
  ask_decline_longer(name: Text)                  | `Decline the extra nights for {name}?`
}

pub Say is translated

pub fn short_date(night: Night) -> Text { locale.date(date_of(night), :month_and_day) }

pub fn stay_text(stay: Stay) -> Text {
  "{short_date(stay.arrival)} – {locale.date(date_of(stay.departure))} · {say(:nights(stay.length()))}"
}

// Both days of leaving in a request for these nights, and how many they are.
pub fn extra_nights_text(extra: Stay) -> Text {
  (due, asked) = (locale.date(date_of(extra.arrival)), locale.date(date_of(extra.departure)))
  say(:would_leave(asked, due, extra.length()))
}
