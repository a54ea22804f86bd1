// Which families a student has moved out of, so that they aren't offered back to one. Only this
// file edits the two tables for that.
//
// A move out of a family is made on the listing of that stay, and adds a new listing.
// - It counts on each of the student's other listings, including the new one. `db.moves` has the
//   families that count on each listing, and those are the ones that its line skips.
// - It doesn't count on the listing that it was made on, but has to on any that's later made from
//   that one. So `db.own_moves` keeps it for them.
// - A new listing starts with all that both tables have for the one that it's made from.
// - Asking a family again clears it from both, for one listing, and so for those that are later
//   made from it. The student's next move out of that family, on another listing, counts again.
import ./listings
import ./offers { Offer }
import ./state { State }

// The ids of the families that a move keeps this listing from.
pub fn moved_out_of(db: State, listing_id: Str) -> List<Text> {
  // The rule about turns shares this with the code that picks.
  claim result == (db.moves.row(listing_id) else [])

  db.moves.get(listing_id) else []
}

fn own_moves_of(db: State, listing_id: Str) -> List<Text> { db.own_moves.get(listing_id) else [] }

// Records a move out of the stay `from`. `new_id` is the listing that the move is about to add.
pub fn record(edit db: State, from: Offer, new_id: Str) {
  claim identical(db, State { ..old db, moves: db.moves, own_moves: db.own_moves })

  // The move counts on each of the student's other listings, and changes nothing for anyone else's.
  claim every listing: Text {
    every family: Text {
      if listing != new_id {
        is_named = listings.is_other(old db, listing, from.listing_id) and family == from.family_id
        moved_out_of(db, listing).has(family)
          == (moved_out_of(old db, listing).has(family) or is_named)
      }
    }
  }

  // The new listing starts with this move, and with all that the stay's listing knew of.
  claim every family: Text {
    is_own = family == from.family_id or own_moves_of(old db, from.listing_id).has(family)
    own_moves_of(db, from.listing_id).has(family) == is_own
      and moved_out_of(db, new_id).has(family)
        == (is_own or moved_out_of(old db, from.listing_id).has(family))
  }

  linked = listings.others(db, from.listing_id)
  for done, other in linked {
    invariant identical(db, State { ..old db, moves: db.moves })
    invariant every listing: Text {
      every family: Text {
        is_named = linked[..done].has(listing) and family == from.family_id
        moved_out_of(db, listing).has(family)
          == (moved_out_of(old db, listing).has(family) or is_named)
      }
    }

    var left = moved_out_of(db, other)
    left.push_unique(from.family_id)
    db.moves.put(other, left)
  }

  var own = own_moves_of(db, from.listing_id)
  own.push_unique(from.family_id)
  db.own_moves.put(from.listing_id, own)
  db.moves.put(new_id, moved_out_of(db, from.listing_id) + own)
}

pub fn ask_again(edit db: State, listing_id: Str, family_id: Str) {
  _ = db.moves.update(listing_id, left => left.retain(id => id != family_id))
  _ = db.own_moves.update(listing_id, left => left.retain(id => id != family_id))
}

// For a listing that's being removed. The moves that were made on it still count on the others.
pub fn forget_listing(edit db: State, listing_id: Str) {
  db.moves.remove(listing_id)
  db.own_moves.remove(listing_id)
}

// ## What's proved

// Whether this family has been cleared for this listing, and every other move is as it was.
pub spec fn only_cleared(before: State, after: State, listing_id: Str, family_id: Str) -> Bool {
  every listing: Text {
    every family: Text {
      is_named = listing == listing_id and family == family_id
      moved_out_of(after, listing).has(family)
          == (moved_out_of(before, listing).has(family) and not is_named)
        and own_moves_of(after, listing).has(family)
          == (own_moves_of(before, listing).has(family) and not is_named)
    }
  }
}
