// Who may see and do what. Queries and mutations get their rows from these functions, and don't
// test the user themselves. An export that takes `Staff` is only for the office.
import calls
import server/backend { Staff, User }
import server/private_rows { Private }
import ./offers { Offer }
import ./roles
import ./state { Contact, Family, Listing, State }

// `user.role` is from when the request began, and the family may have left the line since.
pub fn own_family(db: State, user: User) -> Family {
  is_family = roles.with_rank(user.role) is :family
  if is_family and db.families.get(user.id) is some(family) and family.is_active { return family }

  fail calls.forbidden("That's only for host families.")
}

pub fn own_contact(db: State, user: User) -> Contact {
  stored = db.contacts.get(user.id) else return Contact {}
  stored.read(private_rows.read_as(user.id)) else panic("a contact is saved under its owner's id")
}

pub fn family(db: State, _: Staff, id: Str) -> Family {
  db.families.get(id) else fail calls.not_found()
}

pub fn contact(db: State, _: Staff, family_id: Str) -> Contact {
  stored = db.contacts.get(family_id) else return Contact {}
  stored.read(private_rows.read_as(family_id)) else panic("a contact is saved under its owner's id")
}

pub fn listing(db: State, _: Staff, id: Str) -> Listing {
  claim if succeeds { db.listings.row(id) == Private(state.office, result) }

  stored = db.listings.get(id) else fail calls.not_found("That student has been removed.")
  stored.read(private_rows.read_as(state.office)) else panic("the office owns every listing")
}

pub fn offer(db: State, _: Staff, id: Str) -> Offer {
  db.offers.get(id) else fail calls.not_found()
}

// Another family's offer looks the same as one that doesn't exist.
pub fn offer_to(db: State, family_id: Str, id: Str) -> Offer {
  if db.offers.get(id) is some(found) and found.family_id == family_id { return found }
  fail calls.not_found()
}

pub fn offered_listing(db: State, user: User, made: Offer, now: Moment) -> Listing? {
  claim if result is not none {
    made.family_id == user.id
      and ((made.status is :accepted and made.lengthens is none)
        or (made.status is :open and now < made.expires_at))
  }

  claim if result is some(shown) {
    db.listings.row(made.listing_id) == Private(state.office, shown)
  }

  if made.family_id != user.id or not made.stands() or made.status_at(now) is :expired {
    return none
  }

  stored = try db.listings.get(made.listing_id)
  stored.read(private_rows.read_as(state.office))
}
