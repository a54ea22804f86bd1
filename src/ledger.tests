// The school's turns as they'd be kept on paper, for seasons.tests to compare the server with. It's
// written from SPEC.md and NOTES.md, and calls none of the server's code. A night is a day of
// March, and a family, a student or an offer is a position in its list.
import ../share/diets { Diet }
import ./history { Outcome }
import ./line { Obstacle }
import ./offers { Status }

pub data Wish { arrival: Int, departure: Int, diets: List<Diet> }
pub data Host { open: Set<Int>, cooks: List<Diet>, is_active: Bool = true }

// What a family is told about an offer.
pub data Reason {
  marks: Int,
  is_turn_booked: Bool,
  is_winner_booked: Bool,
  families_ahead: Int,
  outcome: Outcome,
  obstacles: List<Obstacle>,
}

// An offer. It expires on the morning of the day that it's `due`.
pub data Slip {
  student: Int,
  who: Int,
  wish: Wish,
  due: Int,
  status: Status = :open,
  reasons: Map<Int, Reason>,  // for each family that was in line
}

data Refusal { student: Int, who: Int, wish: Wish, how: Obstacle }

// A family that the student has moved out of.
data Move { student: Int, who: Int }

pub type Ledger {
  pub hosts: List<Host> = [],
  pub wishes: List<Wish> = [],  // each student's
  pub readonly slips: List<Slip> = [],
  pub readonly today: Int = 1,
  refusals: List<Refusal> = [],
  moves: List<Move> = [],
}

pub fn Ledger.new() -> Ledger { Ledger {} }

pub fn nights_from(first: Int, count: Int) -> List<Int> { List.filled_by(count, i => first + i) }

fn Wish.nights(self) -> List<Int> { nights_from(@arrival, @departure - @arrival) }

// ## Questions

pub fn Ledger.nights_that_are(self, who: Int, status: Status) -> List<Int> {
  @slips
    .filter(slip => slip.who == who and slip.status == status)
    .flat_map(slip => slip.wish.nights())
}

pub fn Ledger.taken(self, who: Int) -> List<Int> {
  @nights_that_are(who, :open) + @nights_that_are(who, :accepted)
}

// Each morning, a family adds a mark for an empty night, or rubs them out for a guest.
pub fn Ledger.marks(self, who: Int) -> Int {
  booked = @nights_that_are(who, :accepted)
  var count = 0
  for night in 1..@today {
    if booked.has(night) { count = 0 } else if @hosts[who].open.has(night) { count += 1 }
  }

  count
}

fn Ledger.promised(self, who: Int) -> Int { @taken(who).count(night => night >= @today) }

// A season is shorter than a year, so every night with a guest counts.
fn Ledger.hosted(self, who: Int) -> Int {
  @nights_that_are(who, :accepted).count(night => night < @today)
}

pub fn Ledger.is_turn_booked(self, who: Int, student: Int) -> Bool {
  @slips
    .filter(slip => slip.who == who and slip.status is :open | :accepted)
    .map(slip => slip.wish.arrival)
    .any(first_night => first_night >= @today and first_night <= @wishes[student].arrival + 28)
}

// The marks that count in a student's line, or with no student, all of them.
fn Ledger.marks_for(self, who: Int, student: Int?) -> Int {
  if student is some(them) and @is_turn_booked(who, them) { 0 } else { @marks(who) }
}

pub fn Ledger.queue(self, student: Int? = none) -> List<Int> {
  List
    .filled_by(@hosts.size, who => who)
    .filter(who => @hosts[who].is_active)
    .sorted_by(who => (-@marks_for(who, student), @promised(who), @hosted(who), who))
}

pub fn Ledger.obstacles(self, who: Int, student: Int) -> List<Obstacle> {
  (host, wish) = (@hosts[who], @wishes[student])
  var found = List<Obstacle>()
  lacking = wish.diets.filter(diet => not host.cooks.has(diet))
  if not lacking.is_empty() { found.push(:cannot_cook(lacking)) }
  if not wish.nights().all(night => host.open.has(night)) { found.push(:unavailable) }
  if wish.nights().any(night => @taken(who).has(night)) { found.push(:taken) }
  for refusal in @refusals {
    if refusal.student == student and refusal.who == who and refusal.wish == wish {
      found.push(refusal.how)
    }
  }

  if @moves.has(Move { student, who }) { found.push(:moved_out) }
  found
}

pub fn Ledger.is_placed(self, student: Int) -> Bool {
  @slips.any(slip => slip.student == student and slip.status is :open | :accepted)
}

pub fn Ledger.may_be_offered(self, student: Int) -> Bool {
  not @is_placed(student) and @wishes[student].arrival >= @today
}

pub fn Ledger.next_for(self, student: Int) -> Int? {
  if not @may_be_offered(student) { return none }
  @queue(student).first_where(who => @obstacles(who, student).is_empty())
}

pub fn Ledger.can_be_fed(self, offer: Int) -> Bool {
  Slip { who, wish, .. } = @slips[offer]
  wish.diets.all(diet => @hosts[who].cooks.has(diet))
}

pub fn Ledger.may_be_undone(self, offer: Int) -> Bool {
  @slips[offer].status is :accepted and @today <= @slips[offer].wish.departure
}

// From the newest. Every family joins before the first offer, so one that has no reason was out.
pub fn Ledger.reasons_for(self, who: Int) -> List<Reason?> {
  @slips.reversed().map(slip => {
    reason = try slip.reasons.get(who)
    match reason.outcome {
      :chosen(_) => Reason { ..reason, outcome: :chosen(slip.status) }
      :chosen_over_booked(_) => Reason { ..reason, outcome: :chosen_over_booked(slip.status) }
      else => reason
    }
  })
}

// ## Entries

pub fn Ledger.pass_night(edit self) {
  @today += 1
  for offer in 0..@slips.size {
    if @slips[offer].status is :open and @slips[offer].due <= @today { @settle(offer, :expired) }
  }
}

pub fn Ledger.offer(edit self, student: Int, chosen: Int, days: Int) {
  var reasons = Map<Int, Reason>()
  suitable = @queue().filter(who => @obstacles(who, student).is_empty())
  for families_ahead, who in @queue(student) {
    outcome: Outcome = if who == chosen {
      if @marks(suitable[0]) == @marks(chosen) {
        :chosen(:open)
      } else {
        :chosen_over_booked(:open)
      }
    } else if not reasons.has(chosen) {
      :skipped
    } else if @marks_for(who, student) != @marks_for(chosen, student) {
      :waited_less(@marks(chosen))
    } else if @promised(who) != @promised(chosen) {
      :tied_with_more_promised
    } else if @hosted(who) != @hosted(chosen) {
      :tied_with_more_hosted
    } else {
      :tied_but_joined_later
    }

    reasons[who] = Reason {
      marks: @marks(who),
      is_turn_booked: @is_turn_booked(who, student),
      is_winner_booked: @is_turn_booked(chosen, student),
      families_ahead,
      outcome,
      obstacles: @obstacles(who, student),
    }
  }

  wish = @wishes[student]
  @slips.push(Slip {
    student,
    who: chosen,
    wish,
    due: min(@today + days, wish.arrival + 1),
    reasons,
  })
}

pub fn Ledger.settle(edit self, offer: Int, status: Status) {
  @slips[offer].status = status
  Slip { student, who, wish, .. } = @slips[offer]
  if status is :declined {
    @refusals.push(Refusal { student, who, wish, how: :declined })
  }

  if status is :expired { @refusals.push(Refusal { student, who, wish, how: :missed }) }
  @close_if_gone(who)
}

pub fn Ledger.shorten(edit self, offer: Int, departure: Int) {
  @slips[offer].wish.departure = departure
  Slip { student, who, wish, .. } = @slips[offer]
  @wishes[student] = wish

  // If the family once let go of this shorter stay, its last answer to it is now a yes.
  @refusals.retain(it => not (it.student == student and it.who == who and it.wish == wish))
  @close_if_gone(who)
}

// Lists the student of this offer again, for the nights that they have left.
pub fn Ledger.move_out(edit self, offer: Int, wish: Wish) {
  (slip, student) = (@slips[offer], @wishes.size)
  earlier = @moves.filter(it => it.student == slip.student).map(it => Move { ..it, student })
  @moves += earlier + [Move { student, who: slip.who }]
  @wishes.push(wish)
}

pub fn Ledger.ask_again(edit self, student: Int, who: Int) {
  @moves.retain(it => it != Move { student, who })
  @refusals.retain(it => it.student != student or it.who != who)
}

pub fn Ledger.set_active(edit self, who: Int, is_active: Bool) {
  @hosts[who].is_active = is_active
  if is_active { return }
  for edit slip in @slips {
    if slip.who == who and slip.status is :open { slip.status = :withdrawn }
  }

  @close_if_gone(who)
}

fn Ledger.close_if_gone(edit self, who: Int) {
  if @hosts[who].is_active { return }
  booked = @nights_that_are(who, :accepted)
  @hosts[who].open = @hosts[who].open.filter(night => night < @today or booked.has(night))
}
