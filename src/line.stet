// Whose turn it is. The families stand in a line, longest wait first, and a student goes to the
// first of them that's suitable. One whose turn is booked stands as if it hadn't waited.
import ../share/diets { Diet }
import ../share/nights { Night, Stay }
import ./fairness
import ./state { Family, Needs }

// Why a family doesn't suit a student. The last three are about an earlier offer or stay.
pub type Obstacle = cannot_cook(List<Diet>) | unavailable | taken | declined | missed | moved_out

// All that decides where a family stands. `waiting_nights` is its real wait, even if its turn is
// booked.
pub data Standing {
  waiting_nights: Int,
  is_turn_booked: Bool = false,
  promised_nights: Int,
  hosted_nights: Int = 0,
  number: Int,
}

pub data Place { family_id: Text, standing: Standing, obstacles: List<Obstacle> }

// The line as it stood when an offer was made, the nights that were offered, and the ids of the
// families that the office had taken out of the line.
pub data Round { stay: Stay, places: List<Place>, taken_out: List<Text> = [] }

// `pass` is there if the family has already let this listing go. `has_moved_out` says whether the
// student is leaving its home.
pub data Candidate { id: Text, family: Family, pass: Obstacle? = none, has_moved_out: Bool = false }

// A turn is only booked for a given student, so with no `arrival` this is the family's real place.
pub fn Standing.new(family: Family, tonight: Night, arrival: Night? = none) -> Standing {
  Standing {
    waiting_nights: family.room.waiting_nights(tonight).size,
    is_turn_booked: arrival is some(night) and family.room.is_turn_booked(night, tonight),
    promised_nights: family.room.promised_nights(tonight),
    hosted_nights: family.room.hosted_nights(tonight),
    number: family.number,
  }
}

pub fn Standing.counted_nights(self) -> Int {
  if @is_turn_booked { 0 } else { @waiting_nights }
}

// The lowest is at the front of the line.
pub fn Standing.order(self) -> (Int, Int, Int, Int) {
  (-@counted_nights(), @promised_nights, @hosted_nights, @number)
}

pub fn line_up(candidates: [Candidate], needs: Needs, tonight: Night) -> List<Place> {
  places = candidates.map(candidate => Place {
    family_id: candidate.id,
    standing: Standing(candidate.family, tonight, arrival: needs.stay.arrival),
    obstacles: obstacles(candidate, needs),
  })

  places.sorted_by(place => place.standing.order())
}

pub fn chosen(line: [Place]) -> Place? { line.first_where(place => place.obstacles.is_empty()) }

fn obstacles(candidate: Candidate, needs: Needs) -> List<Obstacle> {
  claim result.is_empty() == is_suitable(candidate, needs)
  claim every obstacle: Obstacle {
    result.has(obstacle)
      == (candidate.pass == obstacle
        or (obstacle is :moved_out and candidate.has_moved_out)
        or fairness.is_obstacle_at_home(obstacle, candidate.family, needs))
  }

  var found = obstacles_at_home(candidate.family, needs)
  if candidate.pass is some(pass) { found.push(pass) }
  if candidate.has_moved_out { found.push(:moved_out) }
  found
}

// The obstacles in a family's kitchen or room, which stop a request too.
pub fn obstacles_at_home(family: Family, needs: Needs) -> List<Obstacle> {
  Family { diets: cooked, room, .. } = family
  var found = List<Obstacle>()
  uncooked = needs.diets.filter(diet => not cooked.has(diet))
  if not uncooked.is_empty() { found.push(:cannot_cook(uncooked)) }
  if not room.is_available_for(needs.stay) { found.push(:unavailable) }
  if room.is_taken_during(needs.stay) { found.push(:taken) }
  found
}

// ## What's proved

pub spec fn is_suitable(candidate: Candidate, needs: Needs) -> Bool {
  room = candidate.family.room
  candidate.pass is none
    and not candidate.has_moved_out
    and every diet in needs.diets { candidate.family.diets.has(diet) }
    and every night: Night {
      if needs.stay.has(night) { room.available.has(night) and not room.is_taken(night) }
    }
}

// How many nights a family stands as if it had waited.
pub spec fn stands_as(standing: Standing) -> Int {
  if standing.is_turn_booked { 0 } else { standing.waiting_nights }
}

pub spec fn is_ahead(ours: Standing, theirs: Standing) -> Bool {
  if stands_as(ours) != stands_as(theirs) { return stands_as(ours) > stands_as(theirs) }
  if ours.promised_nights != theirs.promised_nights {
    return ours.promised_nights < theirs.promised_nights
  }

  if ours.hosted_nights != theirs.hosted_nights { return ours.hosted_nights < theirs.hosted_nights }

  ours.number < theirs.number
}

pub spec fn is_in_order(line: [Place]) -> Bool {
  every i in 0..line.size {
    every later in i + 1..line.size { not is_ahead(line[later].standing, line[i].standing) }
  }
}

spec fn wait_of(candidate: Candidate, tonight: Night) -> Int {
  candidate.family.room.waiting_nights(tonight).size
}

pub proof fn the_choice_is_fair(candidates: [Candidate], needs: Needs, tonight: Night) {
  spec choice = chosen(line_up(candidates, needs, tonight))

  // The family that's chosen is suitable, its wait is its own, and no suitable one goes before it.
  claim if choice is some(place) {
    any candidate in candidates {
      candidate.id == place.family_id
        and is_suitable(candidate, needs)
        and wait_of(candidate, tonight) == place.standing.waiting_nights
        and every other in candidates {
          not (is_suitable(other, needs)
            and fairness.goes_before(other.family, candidate.family, needs, tonight))
        }
    }
  }

  // No suitable family is passed over for nobody. Unless its turn is booked, it isn't passed over
  // for one that has waited less either.
  claim every candidate in candidates {
    if is_suitable(candidate, needs) {
      choice is some(place)
        and (fairness.is_turn_booked(candidate.family, needs, tonight)
          or wait_of(candidate, tonight) <= stands_as(place.standing))
    }
  }

  // A family whose turn is booked gets no more students while one that suits has nobody to come.
  claim if choice is some(place) and place.standing.is_turn_booked {
    every candidate in candidates {
      if is_suitable(candidate, needs) { candidate.family.room.promised_nights(tonight) > 0 }
    }
  }

  prove every it in candidates {
    it.family.room.is_turn_booked(needs.stay.arrival, tonight)
      == fairness.is_turn_booked(it.family, needs, tonight)
  } by {
    booked_turns_agree(it.family, needs, tonight)
  }

  prove every place in line_up(candidates, needs, tonight) {
    any it in candidates {
      it.id == place.family_id
        and place.standing == Standing(it.family, tonight, arrival: needs.stay.arrival)
        and place.obstacles.is_empty() == is_suitable(it, needs)
    }
  }
}

proof fn booked_turns_agree(family: Family, needs: Needs, tonight: Night) {
  claim family.room.is_turn_booked(needs.stay.arrival, tonight)
    == fairness.is_turn_booked(family, needs, tonight)
}
