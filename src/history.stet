// Why a family was chosen or skipped, for each offer that the office has made, and what came of its
// own requests to stay longer.
import format { Flat }
import json { Json }
import server/backend { Now, User }
import ../share/nights { Stay }
import ./access
import ./line { Obstacle, Place, Round }
import ./offers { Offer, Status }
import ./state { State }

// In a comparison with the family that was chosen, a booked turn counts as 0 nights.
pub type Outcome =
  | chosen(Status)              // No suitable family had really waited more.
  | chosen_over_booked(Status)  // Some had, but their turns were booked.
  | skipped                     // It was ahead of the family that was chosen, but wasn't suitable.
  | waited_less(than: Int)
  | tied_with_more_promised
  | tied_with_more_hosted
  | tied_but_joined_later

// One entry in a family's history. Its kind is flattened, so that `reason` and `request` are sent
// as the entry's own fields, where open pages and scripts look for them.
pub data Turn { key offer_id: Text, made_at: Moment, stay: Stay, kind: Flat<TurnKind> }

pub type TurnKind =
  | in_line(InLine)
  | taken_out     // The office had taken the family out of the line when it made the offer.
  | asked(Asked)  // It's one of the family's own requests, and `stay` is the extra nights.

pub TurnKind is Json { tag = :member("kind") }

pub data InLine { reason: Reason }
pub data Asked { request: Status }

// Where a family stood in line, and what came of it.
pub data Reason {
  waiting_nights: Int,
  is_turn_booked: Bool,
  is_winner_booked: Bool,  // whether the chosen family's turn was
  families_ahead: Int,
  family_count: Int,
  outcome: Outcome,
  obstacles: List<Obstacle>,
}

// `next` is what to pass as `before` for the following page, if there is one.
pub data History { turns: List<Turn>, next: Text? }

const page_size = 20

export query mine(user: User, db: State, now: Now, before: Text?) -> History {
  _ = access.own_family(db, user)
  of_family(db, user.id, now, before)
}

// Gives the newest first.
pub fn of_family(db: State, family_id: Str, now: Moment, before: Text?) -> History {
  page = db.offers.all().reversed().page(before else "", page_size, (id, offer) => {
    if offer.is_request() { return request_turn(id, offer, family_id, now) }
    round = db.rounds.get(id) else panic("each offer is saved with its round")
    turn_in(id, offer, round, family_id, now)
  })

  History { turns: page.items, next: page.next }
}

fn request_turn(id: Str, request: Offer, family_id: Str, now: Moment) -> Turn? {
  claim (result is not none) == (request.family_id == family_id)
  claim if result is some(turn) {
    turn.stay == request.needs.stay
      and turn.kind.value == :asked(Asked { request: request.status_at(now) })
  }

  if request.family_id != family_id { return none }
  Turn {
    offer_id: id,
    made_at: request.made_at,
    stay: request.needs.stay,
    kind: Flat(TurnKind.asked(Asked { request: request.status_at(now) })),
  }
}

// This is none if the family hadn't joined yet, or was out before rounds began to record that.
fn turn_in(offer_id: Str, offer: Offer, round: Round, family_id: Str, now: Moment) -> Turn? {
  spec was_in_line = any place in round.places { place.family_id == family_id }
  claim (result is not none) == (was_in_line or round.taken_out.has(family_id))
  claim if result is some(turn) {
    turn.offer_id == offer_id and turn.stay == round.stay and match turn.kind.value {
      :in_line(InLine { reason }) => is_true_reason(reason, round, family_id)
      :taken_out => not was_in_line
      :asked(_) => false
    }
  }

  // No family is told that it was skipped without being told why.
  claim if line.is_in_order(round.places)
      and result?.kind.value is some(:in_line(InLine { reason }))
      and reason.outcome is :skipped {
    not reason.obstacles.is_empty()
  }

  // A family that's told that all those with more nights had booked turns is told the truth. By
  // `line_for`'s claims, a line is saved in order, and each wait is the size of a set.
  claim if line.is_in_order(round.places)
      and result?.kind.value is some(:in_line(InLine { reason }))
      and reason.waiting_nights >= 0
      and reason.outcome is :chosen_over_booked(_) {
    every place in round.places {
      if place.obstacles.is_empty() and place.standing.waiting_nights > reason.waiting_nights {
        place.standing.is_turn_booked
      }
    }
  }

  kind: TurnKind = match round.places.find_where(place => place.family_id == family_id) {
    some(position) => :in_line(InLine { reason: reason_at(round, position, offer.status_at(now)) })
    none if round.taken_out.has(family_id) => :taken_out
    none => return none
  }

  Turn { offer_id, made_at: offer.made_at, stay: round.stay, kind: Flat(kind) }
}

fn reason_at(round: Round, position: Int, status: Status) -> Reason {
  own = round.places[position]
  winner = line.chosen(round.places) else panic("a round is only saved if someone was chosen")
  Reason {
    waiting_nights: own.standing.waiting_nights,
    is_turn_booked: own.standing.is_turn_booked,
    is_winner_booked: winner.standing.is_turn_booked,
    families_ahead: position,
    family_count: round.places.size,
    outcome: outcome_for(own, winner, round.places, status),
    obstacles: own.obstacles,
  }
}

fn outcome_for(own: Place, winner: Place, places: [Place], status: Status) -> Outcome {
  (ours, theirs) = (own.standing, winner.standing)
  if own.family_id == winner.family_id {
    is_outwaited =
      places.any(it => it.obstacles.is_empty() and it.standing.waiting_nights > ours.waiting_nights)
    return if is_outwaited { :chosen_over_booked(status) } else { :chosen(status) }
  }

  if ours.order() < theirs.order() { return :skipped }
  if ours.counted_nights() < theirs.counted_nights() { return :waited_less(theirs.waiting_nights) }
  if ours.promised_nights > theirs.promised_nights { return :tied_with_more_promised }
  if ours.hosted_nights > theirs.hosted_nights { return :tied_with_more_hosted }
  :tied_but_joined_later
}

// ## What's proved

// Whether this has the family's own place, and a true account of how it compares with the chosen
// one.
spec fn is_true_reason(reason: Reason, round: Round, family_id: Str) -> Bool {
  own = round.places.get(reason.families_ahead) else return false
  winner = line.chosen(round.places) else return false
  own.family_id == family_id
    and reason.family_count == round.places.size
    and reason.waiting_nights == own.standing.waiting_nights
    and reason.is_turn_booked == own.standing.is_turn_booked
    and reason.is_winner_booked == winner.standing.is_turn_booked
    and reason.obstacles == own.obstacles
    and is_true_outcome(reason.outcome, own, winner, round.places)
}

spec fn is_true_outcome(outcome: Outcome, own: Place, winner: Place, places: [Place]) -> Bool {
  (ours, theirs) = (own.standing, winner.standing)
  is_tied = line.stands_as(ours) == line.stands_as(theirs)
  is_still_tied = is_tied and ours.promised_nights == theirs.promised_nights
  if own.family_id == winner.family_id {
    none_had_more = every place in places {
      if place.obstacles.is_empty() { place.standing.waiting_nights <= ours.waiting_nights }
    }

    return if none_had_more { outcome is :chosen(_) } else { outcome is :chosen_over_booked(_) }
  }

  match outcome {
    :chosen(_) | :chosen_over_booked(_) => false
    :skipped => line.is_ahead(ours, theirs)
    :waited_less(than) =>
      than == theirs.waiting_nights and line.stands_as(ours) < line.stands_as(theirs)
    :tied_with_more_promised => is_tied and ours.promised_nights > theirs.promised_nights
    :tied_with_more_hosted => is_still_tied and ours.hosted_nights > theirs.hosted_nights
    :tied_but_joined_later =>
      is_still_tied and ours.hosted_nights == theirs.hosted_nights and ours.number >= theirs.number
  }
}
