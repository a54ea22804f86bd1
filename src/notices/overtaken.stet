// Whether a notice is no longer true. Mail that has been held up goes out in any order, so old news
// could pass for the latest.
import ../notices { Notice }
import ../offers { Offer }
import ../state { State }

pub fn is_overtaken(db: State, offer: Offer, notice: Notice, now: Moment) -> Bool {
  claim if notice.news is :canceled { result == is_booked_again(db, offer) }
  claim if notice.news is :withdrawn {
    is_untrue = is_booked_again(db, offer) or is_offered_again(db, offer, now)
    result == (is_untrue or (offer.is_request() and has_newer_request(db, notice.offer_id, offer)))
  }

  match notice.news {
    :offered => offer.status_at(now) is not :open
    :more_time => offer.status_at(now) is not :open or notice.deadline != offer.expires_at
    :shortened => offer.status is not :accepted
      or (notice.departure is some(night) and night < offer.needs.stay.departure)
    :withdrawn => replacements(db, offer).any(it => it.status_at(now) is :open | :accepted)
      or (offer.is_request() and has_newer_request(db, notice.offer_id, offer))
    :canceled => replacements(db, offer).any(it => it.status is :accepted)
    :accepted | :declined | :expired => false
  }
}

// The family's standing offers for any of the same nights, on any of the student's listings.
fn replacements(db: State, gone: Offer) -> List<Offer> {
  claim every offer in result {
    any id: Text { db.offers.row(id) == offer and is_in_place_of(offer, gone) }
  }

  claim every id: Text {
    if db.offers.row(id) is some(offer) and offer.stands() and is_in_place_of(offer, gone) {
      result.has(offer)
    }
  }

  db.offers
    .all_with_key(it => it.standing_by_student, gone.first_listing())
    .values()
    .filter(
      it => it.family_id == gone.family_id
        and not it.is_request()
        and not it.needs.stay.is_apart_from(gone.needs.stay)
    )
}

// Whether a later request for the same stay is open or accepted.
fn has_newer_request(db: State, id: Text, request: Offer) -> Bool {
  later = db.offers.all_with_key(it => it.requests, request.listing_id).after(id).values()
  later.any(it => it.lengthens == request.lengthens and it.status is :open | :accepted)
}

// ## What's proved

spec fn is_booked_again(db: State, gone: Offer) -> Bool {
  any id: Text {
    db.offers.row(id) is some(offer) and offer.status is :accepted and is_in_place_of(offer, gone)
  }
}

spec fn is_offered_again(db: State, gone: Offer, now: Moment) -> Bool {
  any id: Text {
    db.offers.row(id) is some(offer)
      and offer.status is :open
      and now < offer.expires_at
      and is_in_place_of(offer, gone)
  }
}

// Whether it's an offer of the same student to the same family, for any of the same nights.
spec fn is_in_place_of(offer: Offer, gone: Offer) -> Bool {
  offer.lengthens is none
    and offer.family_id == gone.family_id
    and (offer.link else offer.listing_id) == (gone.link else gone.listing_id)
    and offer.needs.stay.arrival < gone.needs.stay.departure
    and gone.needs.stay.arrival < offer.needs.stay.departure
}
