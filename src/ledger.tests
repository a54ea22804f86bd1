// The school's turns as they'd be kept on paper, for seasons.tests to compare the server with. It's
// written from SPEC.md and NOTES.md, and calls none of the server's code. Nights are numbered
// from the season's first, and a family, a student or an offer is a position in its list.
import ../share/diets { Diet }
import ./history { Outcome }
import ./line { Obstacle }
import ./offers { Status }

pub data Wish { arrival: Int, departure: Int, diets: List<Diet> }
pub data Host { open: Set<Int>, cooks: List<Diet>, is_active: Bool = true }

// What a family is told about an offer.
pub data Reason {
  marks: Int,
  is_turn_booked: Bool,
  is_winner_booked: Bool,
  families_ahead: Int,
  outcome: Outcome,
  obstacles: List<Obstacle>,
}

// An offer. It expires on the morning of the day that it's `due`.
pub data Slip {
  student: Int,
  who: Int,
  wish: Wish,
  due: Int,
  status: Status = :open,
  reasons: Map<Int, Reason>,  // for each family that was in line
}

// A request to make an offer's stay end on `leaves` and not on `was_due`. It expires as a slip
// does.
pub data Ask { offer: Int, was_due: Int, leaves: Int, due: Int, status: Status = :open }

data Refusal { student: Int, who: Int, wish: Wish, how: Obstacle }

type Note =
  | moved_out(student: Int, who: Int)
  | asked_again(student: Int, who: Int)
  | listed(student: Int)

pub type Ledger {
  pub hosts: List<Host> = [],
  pub wishes: List<Wish> = [],  // each student's
  pub readonly slips: List<Slip> = [],
  pub readonly asks: List<Ask> = [],
  pub readonly today: Int = 1,
  refusals: List<Refusal> = [],
  diary: List<Note> = [],
  came_from: Map<Int, Int> = Map(),  // for each student who was listed again, the listing before
}

pub fn Ledger.new() -> Ledger { Ledger {} }

pub fn nights_from(first: Int, count: Int) -> List<Int> { List.filled_by(count, i => first + i) }

fn Wish.nights(self) -> List<Int> { nights_from(@arrival, @departure - @arrival) }

// ## Questions

pub fn Ledger.nights_that_are(self, who: Int, status: Status) -> List<Int> {
  @slips
    .filter(slip => slip.who == who and slip.status == status)
    .flat_map(slip => slip.wish.nights())
}

pub fn Ledger.taken(self, who: Int) -> List<Int> { @nights_held_by(slip => slip.who == who) }

// The nights that are offered, requested or booked on these slips.
fn Ledger.nights_held_by(self, is_wanted: fn(Slip) -> Bool) -> List<Int> {
  asked = @asks.filter(ask => ask.status is :open and is_wanted(@slips[ask.offer]))
  standing = @slips.filter(slip => slip.status is :open | :accepted and is_wanted(slip))
  standing.flat_map(slip => slip.wish.nights())
    + asked.flat_map(ask => nights_from(ask.was_due, ask.leaves - ask.was_due))
}

fn Ledger.person(self, student: Int) -> Int {
  if @came_from.get(student) is some(earlier) { @person(earlier) } else { student }
}

pub fn Ledger.has_home_during(self, student: Int, wish: Wish) -> Bool {
  held = @nights_held_by(slip => @person(slip.student) == @person(student))
  wish.nights().any(night => held.has(night))
}

pub fn Ledger.has_open_offer(self, student: Int) -> Bool {
  @slips.any(slip => slip.status is :open and @person(slip.student) == @person(student))
}

// Each morning, a family adds a mark for an empty night, or rubs them out for a guest.
pub fn Ledger.marks(self, who: Int) -> Int {
  booked = @nights_that_are(who, :accepted)
  var count = 0
  for night in 1..@today {
    if booked.has(night) { count = 0 } else if @hosts[who].open.has(night) { count += 1 }
  }

  count
}

fn Ledger.promised(self, who: Int) -> Int { @taken(who).count(night => night >= @today) }

// A season is shorter than a year, so every night with a guest counts.
fn Ledger.hosted(self, who: Int) -> Int {
  @nights_that_are(who, :accepted).count(night => night < @today)
}

pub fn Ledger.is_turn_booked(self, who: Int, student: Int) -> Bool {
  to_come = @slips
    .filter(slip => slip.who == who and slip.status is :open | :accepted)
    .map(slip => slip.wish.arrival)
    .filter(first_night => first_night >= @today)
  to_come.size >= 2 or to_come.any(first_night => first_night <= @wishes[student].arrival + 28)
}

// The marks that count in a student's line, or with no student, all of them.
fn Ledger.marks_for(self, who: Int, student: Int?) -> Int {
  if student is some(them) and @is_turn_booked(who, them) { 0 } else { @marks(who) }
}

pub fn Ledger.queue(self, student: Int? = none) -> List<Int> {
  List
    .filled_by(@hosts.size, who => who)
    .filter(who => @hosts[who].is_active)
    .sorted_by(who => (-@marks_for(who, student), @promised(who), @hosted(who), who))
}

pub fn Ledger.obstacles(self, who: Int, student: Int) -> List<Obstacle> {
  (host, wish) = (@hosts[who], @wishes[student])
  var found = List<Obstacle>()
  lacking = wish.diets.filter(diet => not host.cooks.has(diet))
  if not lacking.is_empty() { found.push(:cannot_cook(lacking)) }
  if not wish.nights().all(night => host.open.has(night)) { found.push(:unavailable) }
  if wish.nights().any(night => @taken(who).has(night)) { found.push(:taken) }
  for refusal in @refusals {
    if refusal.student == student and refusal.who == who and refusal.wish == wish {
      found.push(refusal.how)
    }
  }

  if @has_moved_out(student, who) { found.push(:moved_out) }
  found
}

// Whether they moved out of that family on another listing, and it hasn't been asked again since.
// Asking counts for one listing, and for those that are later made from it.
fn Ledger.has_moved_out(self, student: Int, who: Int) -> Bool {
  var listing = student
  for note in @diary.reversed() {
    if note == :asked_again(listing, who) { return false }
    if note == :listed(listing) { listing = @came_from[listing] }
    if note is :moved_out(other, family) and family == who and other != student {
      if @person(other) == @person(student) { return true }
    }
  }

  false
}

pub fn Ledger.is_placed(self, student: Int) -> Bool {
  @slips.any(slip => slip.student == student and slip.status is :open | :accepted)
}

pub fn Ledger.may_be_offered(self, student: Int) -> Bool {
  not @is_placed(student) and @wishes[student].arrival >= @today
}

pub fn Ledger.next_for(self, student: Int) -> Int? {
  if not @may_be_offered(student) { return none }
  @queue(student).first_where(who => @obstacles(who, student).is_empty())
}

pub fn Ledger.can_be_fed(self, offer: Int) -> Bool {
  Slip { who, wish, .. } = @slips[offer]
  wish.diets.all(diet => @hosts[who].cooks.has(diet))
}

pub fn Ledger.may_be_undone(self, offer: Int) -> Bool {
  @slips[offer].status is :accepted and @today <= @slips[offer].wish.departure
}

pub fn Ledger.extra_wish(self, offer: Int, leaves: Int) -> Wish {
  Wish { ..@slips[offer].wish, arrival: @slips[offer].wish.departure, departure: leaves }
}

pub fn Ledger.may_stay_longer(self, offer: Int) -> Bool {
  @may_be_undone(offer) and not @asks.any(ask => ask.offer == offer and ask.status is :open)
}

pub fn Ledger.may_ask(self, offer: Int, leaves: Int) -> Bool {
  (Slip { student, who, .. }, wish) = (@slips[offer], @extra_wish(offer, leaves))
  @may_stay_longer(offer)
    and @hosts[who].is_active
    and @can_be_fed(offer)
    and wish.nights().all(night => @hosts[who].open.has(night) and not @taken(who).has(night))
    and not @has_home_during(student, wish)
}

// The days on which a family's open offers and requests expire, in order.
pub fn Ledger.days_due(self, who: Int) -> List<Int> {
  offered = @slips.filter(slip => slip.who == who and slip.status is :open)
  asked = @asks.filter(ask => @slips[ask.offer].who == who and ask.status is :open)
  (offered.map(slip => slip.due) + asked.map(ask => ask.due)).sorted()
}

// The day that it would be due with this many days from now, if that's later. The same morning is a
// little later than it was, but the midnight that ends the first night isn't.
fn Ledger.later_due(self, due: Int, first_night: Int, days: Int) -> Int? {
  if due > first_night or @today + days < due { none } else { min(@today + days, first_night + 1) }
}

// From the newest, how many extra nights each request had, and what came of it.
pub fn Ledger.asks_to(self, who: Int) -> List<(Int, Status)> {
  @asks.reversed()
    .filter(ask => @slips[ask.offer].who == who)
    .map(ask => (ask.leaves - ask.was_due, ask.status))
}

// From the newest. Every family joins before the first offer, so one that has no reason was out.
pub fn Ledger.reasons_for(self, who: Int) -> List<Reason?> {
  @slips.reversed().map(slip => {
    reason = try slip.reasons.get(who)
    match reason.outcome {
      :chosen(_) => Reason { ..reason, outcome: :chosen(slip.status) }
      :chosen_over_booked(_) => Reason { ..reason, outcome: :chosen_over_booked(slip.status) }
      else => reason
    }
  })
}

// ## Entries

pub fn Ledger.pass_night(edit self) {
  @today += 1
  for offer in 0..@slips.size {
    if @slips[offer].status is :open and @slips[offer].due <= @today { @settle(offer, :expired) }
  }

  for edit ask in @asks {
    if ask.status is :open and ask.due <= @today { ask.status = :expired }
  }
}

pub fn Ledger.offer(edit self, student: Int, chosen: Int, days: Int) {
  var reasons = Map<Int, Reason>()
  suitable = @queue().filter(who => @obstacles(who, student).is_empty())
  for families_ahead, who in @queue(student) {
    outcome: Outcome = if who == chosen {
      if @marks(suitable[0]) == @marks(chosen) {
        :chosen(:open)
      } else {
        :chosen_over_booked(:open)
      }
    } else if not reasons.has(chosen) {
      :skipped
    } else if @marks_for(who, student) != @marks_for(chosen, student) {
      :waited_less(@marks(chosen))
    } else if @promised(who) != @promised(chosen) {
      :tied_with_more_promised
    } else if @hosted(who) != @hosted(chosen) {
      :tied_with_more_hosted
    } else {
      :tied_but_joined_later
    }

    reasons[who] = Reason {
      marks: @marks(who),
      is_turn_booked: @is_turn_booked(who, student),
      is_winner_booked: @is_turn_booked(chosen, student),
      families_ahead,
      outcome,
      obstacles: @obstacles(who, student),
    }
  }

  wish = @wishes[student]
  @slips.push(Slip {
    student,
    who: chosen,
    wish,
    due: min(@today + days, wish.arrival + 1),
    reasons,
  })
}

pub fn Ledger.settle(edit self, offer: Int, status: Status) {
  @slips[offer].status = status
  Slip { student, who, wish, .. } = @slips[offer]
  if status is :declined {
    @refusals.push(Refusal { student, who, wish, how: :declined })
  }

  if status is :expired { @refusals.push(Refusal { student, who, wish, how: :missed }) }
  @withdraw_asks(offer)
  @close_if_gone(who)
}

pub fn Ledger.ask(edit self, offer: Int, leaves: Int, days: Int) {
  was_due = @slips[offer].wish.departure
  @asks.push(Ask { offer, was_due, leaves, due: min(@today + days, was_due + 1) })
}

pub fn Ledger.settle_ask(edit self, ask: Int, status: Status) {
  @asks[ask].status = status
  if status is :accepted { @end_on(@asks[ask].offer, @asks[ask].leaves) }
}

// These two return whether more time could be given.
pub fn Ledger.postpone(edit self, offer: Int, days: Int) -> Bool {
  if @slips[offer].status is not :open { return false }
  due = @later_due(@slips[offer].due, @slips[offer].wish.arrival, days) else return false
  @slips[offer].due = due
  true
}

pub fn Ledger.postpone_ask(edit self, ask: Int, days: Int) -> Bool {
  if @asks[ask].status is not :open { return false }
  due = @later_due(@asks[ask].due, @asks[ask].was_due, days) else return false
  @asks[ask].due = due
  true
}

fn Ledger.withdraw_asks(edit self, offer: Int) {
  for edit ask in @asks {
    if ask.offer == offer and ask.status is :open { ask.status = :withdrawn }
  }
}

// Shortens or lengthens a stay.
pub fn Ledger.end_on(edit self, offer: Int, departure: Int) {
  @withdraw_asks(offer)
  @slips[offer].wish.departure = departure
  Slip { student, who, wish, .. } = @slips[offer]
  @wishes[student] = wish

  // If the family once let go of a stay of these dates, its last answer to it is now a yes.
  @refusals.retain(it => not (it.student == student and it.who == who and it.wish == wish))
  @close_if_gone(who)
}

// Lists the student of this offer again, for the nights that they have left or for extra ones.
pub fn Ledger.move_out(edit self, offer: Int, wish: Wish) {
  (slip, student) = (@slips[offer], @wishes.size)
  @diary += [:moved_out(slip.student, slip.who), :listed(student)]
  @came_from[student] = slip.student
  @wishes.push(wish)
}

pub fn Ledger.ask_again(edit self, student: Int, who: Int) {
  @diary.push(:asked_again(student, who))
  @refusals.retain(it => it.student != student or it.who != who)
}

pub fn Ledger.set_active(edit self, who: Int, is_active: Bool) {
  @hosts[who].is_active = is_active
  if is_active { return }
  for edit slip in @slips {
    if slip.who == who and slip.status is :open { slip.status = :withdrawn }
  }

  for offer in 0..@slips.size {
    if @slips[offer].who == who { @withdraw_asks(offer) }
  }

  @close_if_gone(who)
}

fn Ledger.close_if_gone(edit self, who: Int) {
  if @hosts[who].is_active { return }
  booked = @nights_that_are(who, :accepted)
  @hosts[who].open = @hosts[who].open.filter(night => night < @today or booked.has(night))
}
