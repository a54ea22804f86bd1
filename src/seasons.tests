// Plays generated seasons on the real server, and compares them with the ledger in ledger.tests.
// Each request has to work if the ledger allows it, and to be refused if it doesn't.
import calls { Seen }
import time { Date }
import server/scenarios { TestClient, move_clock, wait }
import ../share/diets { Diet }
import ../share/nights { Stay, date_of, tonight_at }
import ./calendar { Availability }
import ./families
import ./helpers/accounts { invited, signed_in }
import ./helpers/days { days_after, march, stay_between }
import ./helpers/family_steps { mark, set_diets }
import ./helpers/office_steps { change_listing, enroll, give, list_again, proposal, remove_listing }
import ./history
import ./hosting { Guest }
import ./ledger { Host, Ledger, Reason, Wish, nights_from }
import ./main { play }
import ./offers { Status }
import ./people
import ./placing
import ./stays { Booking }
import ./students

// There are few of each, so that events often meet.
type Who = Int where 0 <= it <= 2
type Recent = Int where 0 <= it <= 1  // The latest student or offer, or the one before.
type DaysAhead = Int where 0 <= it <= 3
type Length = Int where 1 <= it <= 4
type DaysToAnswer = Int where 1 <= it <= 3
type Menu = ordinary | vegan | vegan_and_halal
type Answer = accept | decline | ignore_for_a_day | ignore_for_two_days
type Ending = accept | decline | withdraw

type Event =
  | night_passes
  | marks(Who, DaysAhead, Length, Availability)
  | cooks(Who, Menu)
  | student(DaysAhead, Length, Menu, Answer)
  | later_student(DaysAhead, Length, Menu, Answer)  // on either side of a booked turn's 28 days
  | offered_again(Recent, Answer)
  | asked_again(Recent, Who, Answer)
  | new_dates(Recent, DaysAhead, Length)
  | new_diets(Recent, Menu)
  | offer_ends(Recent, Ending)  // from the screen that first showed it
  | stay_canceled(Recent)
  | stay_shortened(Recent, Length, Bool)  // The Bool says whether they're moving.
  | asked_longer(Recent, Length, Answer)
  | request_ends(Recent, Ending)
  | listed_again(Recent, Length, Answer)
  | more_time(Recent, DaysToAnswer)  // for an offer, and then for a request
  | leaves_or_returns(Who)

// Each list is in the same order as the ledger's.
data Season {
  office: TestClient,
  paper: Ledger = Ledger(),
  clients: List<TestClient> = [],
  family_ids: List<Text> = [],
  listing_ids: List<Text> = [],
  screens: List<Guest> = [],  // each offer, as its family first saw it
  request_screens: List<Guest> = [],
}

const family_names: [Str] = ["ana", "bea", "cruz"]

// The ledger numbers the days of a season from 1.
fn date_on(day: Int) -> Date { days_after(march(1), day - 1) }

test "the server agrees with a tally kept by hand" (events: [Event; 60]) with scenarios {
  set_time_limit(5m)
  play(() => {
    var season = Season { office: signed_in("admin") }
    for menu in Menu.all { season.add_family(menu) }
    for event in events {
      season.play_event(event)
      season.check_waits()
      season.check_lines()
      season.check_guests()
    }

    season.check_histories()
  })
}

// A season seldom gives one student many listings, so here all of them are Maya's.
type Pick = Int where 0 <= it <= 11  // among her listings or her stays

type Step =
  | moves(Pick)
  | listed_again(Pick)
  | canceled(Pick)
  | offered(Pick, Ending)
  | asked_again(Pick, Who)
  | removed(Pick)

test "each of a student's listings agrees with the tally, however they move" (steps: [Step; 30])
    with scenarios {
  set_time_limit(5m)
  play(() => {
    var season = Season { office: signed_in("admin") }
    for _ in family_names { season.add_family(:ordinary) }
    season.add_student(2, 4, :ordinary, :accept)
    for step in steps {
      season.play_step(step)
      for student in season.listings() { season.check_line(student) }
    }
  })
}

fn Season.listings(self) -> List<Int> {
  @office.send(Server.students.list(false)).filter_map(it => @listing_ids.find(it.id))
}

fn Season.play_step(edit self, step: Step) {
  listings = @listings()
  stays = List.filled_by(@screens.size, offer => offer).filter(it => @paper.may_be_undone(it))
  match step {
    :moves(pick) => if picked(stays, pick) is some(offer) { @shorten(offer, 1, true) }
    :listed_again(pick) => if picked(stays, pick) is some(offer) { @list_again(offer, 4, :accept) }
    :canceled(pick) => if picked(stays, pick) is some(offer) { @cancel(offer) }
    :offered(pick, ending) => if picked(listings, pick) is some(student) {
      @place(student, :ignore_for_a_day)
      @end_offer(@screens.size - 1, ending)
    }
    :asked_again(pick, who) => if picked(listings, pick) is some(student) {
      @ask_again(student, who, :accept)
    }
    :removed(pick) => if picked(listings, pick) is some(student) and listings.size > 1 {
      _ = works_if(
        not @paper.is_placed(student),
        () => remove_listing(@office, @listing_ids[student]),
      )
    }
  }
}

fn picked(choices: [Int], pick: Pick) -> Int? { choices.get(pick % max(choices.size, 1)) }

fn Menu.diets(self) -> List<Diet> {
  match self {
    :ordinary => []
    :vegan => [:vegan]
    :vegan_and_halal => [:vegan, :halal]
  }
}

fn Season.add_family(edit self, menu: Menu) {
  (client, id) = invited(family_names[@clients.size])
  mark(client, date_on(1), date_on(70), :available)
  set_diets(client, menu.diets())
  @clients.push(client)
  @family_ids.push(id)
  @paper.hosts.push(Host { open: Set.of(nights_from(1, 70)), cooks: menu.diets() })
}

// ## Events

fn Season.play_event(edit self, event: Event) {
  today = @paper.today
  match event {
    :night_passes => @pass_night()
    :marks(who, ahead, length, to) => @mark_nights(who, nights_from(today + ahead, length), to)
    :cooks(who, menu) => if @paper.hosts[who].is_active {
      set_diets(@clients[who], menu.diets())
      @paper.hosts[who].cooks = menu.diets()
    }
    :student(ahead, length, menu, answer) => @add_student(today + ahead, length, menu, answer)
    :later_student(ahead, length, menu, answer) =>
      @add_student(today + 28 + ahead, length, menu, answer)
    :offered_again(recent, answer) => if @student(recent) is some(student) {
      @place(student, answer)
    }
    :asked_again(recent, who, answer) => if @student(recent) is some(student) {
      @ask_again(student, who, answer)
    }
    :new_dates(recent, ahead, length) => if @student(recent) is some(student) {
      arrival = today + ahead
      @change_wish(student, Wish { ..@paper.wishes[student], arrival, departure: arrival + length })
    }
    :new_diets(recent, menu) => if @student(recent) is some(student) {
      @change_wish(student, Wish { ..@paper.wishes[student], diets: menu.diets() })
    }
    :offer_ends(recent, ending) => if recent < @screens.size {
      @end_offer(@screens.size - 1 - recent, ending)
    }
    :stay_canceled(recent) => if @stay(recent) is some(offer) { @cancel(offer) }
    :stay_shortened(recent, length, is_moving) => if @stay(recent) is some(offer) {
      @shorten(offer, length, is_moving)
    }
    :asked_longer(recent, length, answer) => if @stay(recent) is some(offer) {
      @ask_longer(offer, length, answer)
    }
    :request_ends(recent, ending) => if recent < @request_screens.size {
      @end_request(@request_screens.size - 1 - recent, ending)
    }
    :listed_again(recent, length, answer) => if @stay(recent) is some(offer) {
      @list_again(offer, length, answer)
    }
    :more_time(recent, days) => @give_more_time(recent, days)
    :leaves_or_returns(who) => @swap_absence(who)
  }
}

fn Season.student(self, recent: Recent) -> Int? {
  if recent < @listing_ids.size { @listing_ids.size - 1 - recent } else { none }
}

// An offer that was accepted, though it may have been canceled since.
fn Season.stay(self, recent: Recent) -> Int? {
  List
    .filled_by(@screens.size, offer => offer)
    .filter(offer => @paper.slips[offer].status is :accepted | :canceled)
    .reversed()
    .get(recent)
}

// Returns `is_allowed`, once the server has agreed with it.
fn works_if(is_allowed: Bool, request: fn() fails calls.CallError) -> Bool {
  if is_allowed { request() } else { expect request() fails e and e.kind is :invalid }
  is_allowed
}

fn Season.pass_night(edit self) {
  @paper.pass_night()
  move_clock(24h)
  wait(3s)
  if @paper.today % 28 != 0 { return }

  // A sign-in only lasts for 30 days.
  @office = signed_in("admin")
  for who in @paper.queue() { @clients[who] = signed_in(family_names[who]) }
}

fn Season.mark_nights(edit self, who: Who, nights: [Int], to: Availability) {
  if not @paper.hosts[who].is_active { return }
  is_allowed = to is :available or not nights.any(night => @paper.taken(who).has(night))
  (first, last) = (date_on(nights[0]), date_on(nights[nights.size - 1]))
  if works_if(is_allowed, () => mark(@clients[who], first, last, to)) {
    edit open = @paper.hosts[who].open
    if to is :available { open.extend(nights) } else { open.remove_all(Set.of(nights)) }
  }
}

fn Season.add_student(edit self, arrival: Int, length: Length, menu: Menu, answer: Answer) {
  wish = Wish { arrival, departure: arrival + length, diets: menu.diets() }
  @listing_ids.push(
    enroll(@office, "Maya", date_on(wish.arrival), date_on(wish.departure), needs: wish.diets)
  )
  @paper.wishes.push(wish)
  @place(@listing_ids.size - 1, answer)
}

fn Season.place(edit self, student: Int, answer: Answer) {
  @check_line(student)
  who = @paper.next_for(student) else return
  proposed = proposal(@office, @listing_ids[student]) else panic("check_line saw it")
  days = if answer is :ignore_for_two_days { 2 } else { 1 }
  var id = ""
  is_allowed = not @paper.has_open_offer(student)
    and not @paper.has_home_during(student, @paper.wishes[student])
  offering = Server.placing.make_offer(Seen.of(proposed), 24 * days)
  if not works_if(is_allowed, () => id = @office.send(offering)) { return }
  @paper.offer(student, who, days)

  offered = @clients[who].send(Server.hosting.my_guests()).offered
  @screens.push(offered.first_where(it => it.offer_id == id) else panic("it's on their screen"))
  if answer is :accept { @end_offer(@screens.size - 1, :accept) }
  if answer is :decline { @end_offer(@screens.size - 1, :decline) }
}

fn Season.ask_again(edit self, student: Int, who: Who, answer: Answer) {
  @office.send(Server.placing.ask_again(@listing_ids[student], @family_ids[who]))
  @paper.ask_again(student, who)
  @place(student, answer)
}

fn Season.end_offer(edit self, offer: Int, ending: Ending) {
  is_open = @paper.slips[offer].status is :open
  if @try_ending(offer, @screens[offer], is_open, ending) is some(status) {
    @paper.settle(offer, status)
  }
}

fn Season.end_request(edit self, ask: Int, ending: Ending) {
  (offer, is_open) = (@paper.asks[ask].offer, @paper.asks[ask].status is :open)
  if @try_ending(offer, @request_screens[ask], is_open, ending) is some(status) {
    @paper.settle_ask(ask, status)
  }
}

// `guest` is that offer, or a request to lengthen it. Returns its new status, if it has one.
fn Season.try_ending(self, offer: Int, guest: Guest, is_open: Bool, ending: Ending) -> Status? {
  who = @paper.slips[offer].who
  if not @paper.hosts[who].is_active { return none }
  (sender, call, status) = match ending {
    :accept => (@clients[who], Server.hosting.accept(Seen.of(guest)), Status.accepted)
    :decline => (@clients[who], Server.hosting.decline(guest.offer_id), Status.declined)
    :withdraw => (@office, Server.placing.withdraw(guest.offer_id), Status.withdrawn)
  }

  is_allowed = is_open and (ending is not :accept or @paper.can_be_fed(offer))
  if works_if(is_allowed, () => sender.send(call)) { status } else { none }
}

fn Season.give_more_time(edit self, recent: Recent, days: DaysToAnswer) {
  (offer, ask) = (@screens.size - 1 - recent, @request_screens.size - 1 - recent)
  if offer >= 0 {
    is_allowed = @paper.postpone(offer, days)
    _ = works_if(is_allowed, () => give(@office, @screens[offer].offer_id, 24 * days))
  }

  if ask >= 0 {
    is_allowed = @paper.postpone_ask(ask, days)
    _ = works_if(is_allowed, () => give(@office, @request_screens[ask].offer_id, 24 * days))
  }
}

fn Season.change_wish(edit self, student: Int, wish: Wish) {
  is_allowed = wish == @paper.wishes[student] or not @paper.is_placed(student)
  is_changed = works_if(is_allowed, () => change_listing(@office, @listing_ids[student], it => {
    it.arrival = date_on(wish.arrival)
    it.departure = date_on(wish.departure)
    it.diets = wish.diets
  }))

  if is_changed { @paper.wishes[student] = wish }
}

fn Season.booking(self, offer: Int) -> Seen<Booking> {
  wish = @paper.slips[offer].wish
  stay = stay_between(date_on(wish.arrival), date_on(wish.departure))
  Seen.of(Booking { offer_id: @screens[offer].offer_id, stay })
}

fn Season.cancel(edit self, offer: Int) {
  if works_if(
    @paper.may_be_undone(offer),
    () => @office.send(Server.stays.cancel(@booking(offer))),
  ) {
    @paper.settle(offer, :canceled)
  }
}

fn Season.shorten(edit self, offer: Int, length: Length, is_moving: Bool) {
  planned = copy @paper.slips[offer].wish
  leaves = planned.arrival + length
  is_allowed = @paper.may_be_undone(offer)
    and leaves < planned.departure
    and (not is_moving or @paper.today < planned.departure)
  shortening = Server.stays.shorten(@booking(offer), date_on(leaves), is_moving)
  if not works_if(is_allowed, () => @office.send(shortening)) { return }
  @paper.end_on(offer, leaves)

  listed = @office.send(Server.students.list(false)).map(it => it.id)
  @listing_ids += listed.filter(id => not @listing_ids.has(id))
  if is_moving {
    @paper.move_out(offer, Wish { ..planned, arrival: max(leaves, @paper.today) })
  }

  expect @listing_ids.size == @paper.wishes.size
}

fn Season.ask_longer(edit self, offer: Int, length: Length, answer: Answer) {
  (who, leaves) = (@paper.slips[offer].who, @paper.slips[offer].wish.departure + length)
  days = if answer is :ignore_for_two_days { 2 } else { 1 }
  var id = ""
  asking = Server.stays.ask_longer(@booking(offer), date_on(leaves), 24 * days)
  if not works_if(@paper.may_ask(offer, leaves), () => id = @office.send(asking)) { return }
  @paper.ask(offer, leaves, days)

  shown = @clients[who].send(Server.hosting.my_guests()).requested
  @request_screens.push(
    shown.first_where(it => it.offer_id == id) else panic("it's on their screen")
  )
  if answer is :accept { @end_request(@request_screens.size - 1, :accept) }
  if answer is :decline { @end_request(@request_screens.size - 1, :decline) }
}

fn Season.list_again(edit self, offer: Int, length: Length, answer: Answer) {
  leaves = @paper.slips[offer].wish.departure + length
  var id = ""
  listing = Server.stays.list_again(@booking(offer), date_on(leaves))
  if not works_if(@paper.may_stay_longer(offer), () => id = @office.send(listing)) { return }
  @listing_ids.push(id)
  @paper.move_out(offer, @paper.extra_wish(offer, leaves))
  @place(@listing_ids.size - 1, answer)
}

// A family that's away comes back before another leaves, so that there's usually a line to compare.
fn Season.swap_absence(edit self, leaver: Who) {
  away = @paper.hosts.find_where(host => not host.is_active)
  who = away else leaver
  @office.send(Server.people.set_disabled(@family_ids[who], away is none))
  @paper.set_active(who, away is not none)
  if away is not none { @clients[who] = signed_in(family_names[who]) }
}

// ## Comparisons

fn Season.check_waits(self) {
  queue = @paper.queue()
  for position, who in queue {
    shown = @clients[who].send(Server.hosting.my_wait())
    expect (shown.nights, shown.families_ahead) == (@paper.marks(who), position)
    expect shown.line == queue.map(other => @paper.marks(other))
  }
}

fn Season.check_guests(self) {
  for who in @paper.queue() {
    shown = @clients[who].send(Server.hosting.my_guests())
    booked = @paper.slips.filter(
      it => it.who == who and it.status is :accepted and it.wish.departure >= @paper.today
    )
    expect shown.booked.map(
      it => (date_of(it.needs.stay.arrival), date_of(it.needs.stay.departure))
    ) == booked.map(it => (date_on(it.wish.arrival), date_on(it.wish.departure))).sorted()
    expect shown.requested.size == @paper.asks_to(who).count(((_, status)) => status is :open)
    expect (shown.offered + shown.requested).map(it => date_of(tonight_at(it.answer_by))).sorted()
      == @paper.days_due(who).map(day => date_on(day))
  }
}

fn Season.check_lines(self) {
  for student in max(0, @listing_ids.size - 2)..@listing_ids.size { @check_line(student) }
}

fn Season.check_line(self, student: Int) {
  shown = @office.send(Server.placing.of_student(@listing_ids[student]))
  proposed: Text? = if shown.step is :propose(next) { next.family_id } else { none }
  expect proposed == @paper.next_for(student).map(who => @family_ids[who])
  expect (shown.step is :made(_)) == @paper.is_placed(student)
  if @paper.may_be_offered(student) {
    expect shown.line.map(place => (place.family_id, place.obstacles))
      == @paper.queue(student).map(who => (@family_ids[who], @paper.obstacles(who, student)))
  }
}

fn Season.check_histories(self) {
  for who, host in @paper.hosts {
    var told = List<history.Turn>(), before: Text? = none
    loop {
      page = if host.is_active {
        @clients[who].send(Server.history.mine(before))
      } else {
        @office.send(Server.families.turns(@family_ids[who], before))
      }

      told += page.turns
      before = page.next else break
    }

    var reasons = List<Reason?>(), asks = List<(Int, Status)>()
    for turn in told {
      match turn.kind.value {
        :in_line(in_line) => reasons.push(on_paper(in_line.reason))
        :taken_out => reasons.push(none)
        :asked(asked) => asks.push((turn.stay.length(), asked.request))
      }
    }

    expect reasons == @paper.reasons_for(who)
    expect asks == @paper.asks_to(who)
  }
}

fn on_paper(reason: history.Reason) -> Reason {
  Reason {
    marks: reason.waiting_nights,
    is_turn_booked: reason.is_turn_booked,
    is_winner_booked: reason.is_winner_booked,
    families_ahead: reason.families_ahead,
    outcome: reason.outcome,
    obstacles: reason.obstacles,
  }
}
