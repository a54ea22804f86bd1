// An offer of one listing to one family, and how it's saved. A request to stay longer is an offer
// of just the extra nights, to the student's own family.
import calls
import server/backend { Tx }
import server/store
import ../share/nights { Night, Stay, midnight_of }
import ./fairness
import ./line { Candidate, Obstacle, Place }
import ./moves
import ./room { Hold }
import ./state { Needs, State }

// The office withdraws an offer that's open, and cancels one that was accepted.
pub type Status = open | accepted | declined | expired | withdrawn | canceled

pub data Offer {
  listing_id: Text,
  family_id: Text,
  needs: Needs,
  made_by: Text,
  made_at: Moment,
  expires_at: Moment,
  status: Status = :open,
  may_repeat: Bool = false,  // The office has put this family back in line for the listing.
  link: Text? = none,        // The student's first listing, if this is for a later one.
  lengthens: Text? = none,   // In a request, the id of the offer whose stay would end later.
} where expires_at <= midnight_of(needs.stay.arrival)

pub Offer is store.Row { listing_id as "student_id" }

pub data OfferIndexes {
  // These four are by listing, and keep the requests apart from the other offers.
  listing: store.Index<Text>,
  standing: store.Index<Text>,
  requests: store.Index<Text>,
  open_requests: store.Index<Text>,

  // The open offers, open requests and accepted stays of all a student's listings, by the first's
  // id.
  standing_by_student: store.Index<Text>,
  expiry: store.Due,
}

pub OfferIndexes is store.Indexes<Text, Offer> {
  fn add_keys(edit self, _id: Text, offer: Offer) {
    if offer.is_request() {
      @requests.add(offer.listing_id)
      if offer.stands() { @open_requests.add(offer.listing_id) }
    } else {
      @listing.add(offer.listing_id)
      if offer.stands() { @standing.add(offer.listing_id) }
    }

    if offer.stands() { @standing_by_student.add(offer.first_listing()) }
    if offer.status is :open { @expiry.add(offer.expires_at) }
  }
}

pub fn Offer.first_listing(self) -> Text { @link else @listing_id }

pub fn Offer.is_request(self) -> Bool { @lengthens is not none }

// An offer stands while it's open or accepted. An accepted request doesn't, since its nights have
// become part of the stay.
pub fn Offer.stands(self) -> Bool {
  // The rules and the code share this and `hold`, so only their claims would notice a mistake.
  claim result
    == (@status is not :declined | :expired | :withdrawn | :canceled
      and (@lengthens is none or @status is :open))

  @status is :open or (@status is :accepted and not @is_request())
}

// The job that marks an offer as expired may be late, so people are shown this and held to it.
pub fn Offer.status_at(self, now: Moment) -> Status {
  if @status is :open and now >= @expires_at { :expired } else { @status }
}

pub fn Offer.hold(self) -> Hold? {
  claim (result?.stay == @needs.stay) == @stands()
  claim (result?.is_accepted == true) == (@status is :accepted and @lengthens is none)
  claim (result?.is_request == true) == (@status is :open and @lengthens is not none)

  if @stands() {
    Hold { stay: @needs.stay, is_accepted: @status is :accepted, is_request: @is_request() }
  } else {
    none
  }
}

// Only an accepted stay's day of leaving may change. The deadline has rules of its own.
pub fn Offer.keeps_terms_of(self, earlier: Offer) -> Bool {
  @listing_id == earlier.listing_id
    and @link == earlier.link
    and @lengthens == earlier.lengthens
    and @family_id == earlier.family_id
    and @made_by == earlier.made_by
    and @made_at == earlier.made_at
    and @needs.diets == earlier.needs.diets
    and @needs.stay.arrival == earlier.needs.stay.arrival
    and ((earlier.status is :accepted and not earlier.is_request())
      or @needs.stay == earlier.needs.stay)
}

// Whether this request is for the nights straight after that accepted stay, with its family.
pub fn Offer.follows(self, booked: Offer) -> Bool {
  booked.status is :accepted
    and not booked.is_request()
    and booked.listing_id == @listing_id
    and booked.link == @link
    and booked.family_id == @family_id
    and booked.needs.diets == @needs.diets
    and booked.needs.stay.departure == @needs.stay.arrival
}

pub fn check_open(offer: Offer, now: Moment) {
  claim succeeds == (offer.status is :open and now < offer.expires_at)

  match (offer.status_at(now), offer.is_request()) {
    (:open, _) => {}
    (:accepted, false) => fail calls.invalid("This offer has already been accepted.")
    (:declined, false) => fail calls.invalid("This offer has already been declined.")
    (:expired, false) => fail calls.invalid("This offer has expired.")
    (:withdrawn | :canceled, false) => fail calls.invalid("The office has taken this offer back.")
    (:accepted, true) => fail calls.invalid("This request has already been accepted.")
    (:declined, true) => fail calls.invalid("This request has already been declined.")
    (:expired, true) => fail calls.invalid("This request has expired.")
    (:withdrawn | :canceled, true) => fail calls.invalid("The office has taken this request back.")
  }
}

// No offer stays open past its first night, so nobody accepts a night that has gone.
pub fn deadline(now: Moment, hours: Int, stay: Stay) -> Moment {
  min(now + 1h * hours, midnight_of(stay.arrival))
}

pub fn has_standing_offer(db: State, listing_id: Str) -> Bool {
  db.offers.count_by(it => it.standing, listing_id) > 0
}

pub fn standing_offer(db: State, listing_id: Str) -> Offer? {
  db.offers.all_with_key(it => it.standing, listing_id).values().first()
}

pub fn open_request(db: State, listing_id: Str) -> (Text, Offer)? {
  claim if result is some((id, request)) {
    db.offers.row(id) == request
      and request.listing_id == listing_id
      and request.is_request()
      and request.status is :open
  }

  db.offers.all_with_key(it => it.open_requests, listing_id).to_list().first()
}

// Every active family's place in line for this listing.
pub fn line_for(db: State, listing_id: Str, needs: Needs, tonight: Night) -> List<Place> {
  claim if line.chosen(result) is some(place) {
    fairness.is_in_turn(db, place.family_id, listing_id, needs, tonight)
  } else {
    fairness.nobody_suits(db, listing_id, needs)
  }

  claim line.is_in_order(result)
  claim every place in result {
    fairness.is_true_place(db, place, listing_id, needs, tonight)
  }

  claim every (id, family) in db.families.entries() {
    if family.is_active {
      any place in result { place.family_id == id }
    }
  }

  claim result.size == db.families.entries().count(((_, family)) => family.is_active)

  earlier = db.offers.all_with_key(it => it.listing, listing_id).values()
  left = moves.moved_out_of(db, listing_id)
  candidates = db.active_families().map(((id, family)) => Candidate {
    id,
    family,
    pass: pass_by(id, needs, earlier),
    has_moved_out: left.has(id),
  })

  // The choice among any candidates is fair, and these are exactly the active families.
  proof line.the_choice_is_fair(candidates, needs, tonight)
  prove every it in candidates {
    line.is_suitable(it, needs) == fairness.suits(it.id, it.family, needs, earlier, left)
  }

  prove every it in candidates {
    db.families.row(it.id) is some(family) and identical(family, it.family)
  }

  prove every (id, family) in db.families.entries() {
    if family.is_active {
      any it in candidates { it.id == id and identical(it.family, family) }
    }
  }

  line.line_up(candidates, needs, tonight)
}

// A family that let a listing go is asked again if its dates or diets have changed.
fn pass_by(family_id: Str, needs: Needs, earlier: [Offer]) -> Obstacle? {
  claim (result == :declined) == fairness.has_let_go(family_id, needs, earlier, :declined)
  claim (result == :missed) == fairness.has_let_go(family_id, needs, earlier, :expired)
  claim result is none | some(:declined | :missed)

  last = try earlier.last_where(offer => offer.family_id == family_id and offer.needs == needs)
  match last.status {
    :declined if not last.may_repeat => :declined
    :expired if not last.may_repeat => :missed
    else => none
  }
}

pub fn add(edit db: State, id: Str, take offer: Offer) {
  move_hold(edit db, id, offer, from: none)
  db.offers.insert(id, offer)
}

pub fn save(edit db: State, id: Str, take offer: Offer) {
  earlier = db.offers.get(id) else panic("an offer is never removed")
  move_hold(edit db, id, offer, from: earlier.hold())
  db.offers.put(id, offer)
}

// Holds or releases the family's room to match an offer that's about to be saved.
fn move_hold(edit db: State, id: Str, offer: Offer, from: Hold?) {
  var family = db.families.get(offer.family_id) else panic("a family is never removed")
  if family.room.holds.get(id) != from {
    panic("the invariants keep a room in step with its offers")
  }

  if offer.hold() is some(hold) {
    if not family.room.hold(id, hold) { panic("an offer is only made for free nights") }
  } else {
    family.room.release(id)
  }

  db.families.put(offer.family_id, family)
}

pub fn expire(edit db: State, edit tx: Tx, id: Str) {
  if db.offers.get(id) is some(offer) and offer.status is :open and tx.now >= offer.expires_at {
    save(edit db, id, Offer { ..offer, status: :expired })
  }
}

// The loops that edit offers keep this true, which is what the rules' proofs need to know of them.
pub spec fn none_is_new_or_revived(before: State, after: State) -> Bool {
  every id: Text {
    if after.offers.row(id) is some(now) {
      before.offers.row(id) is some(was)
        and was.listing_id == now.listing_id
        and (was.stands() or not now.stands())
    }
  }
}
