// What the server saves, and the rules that it follows. Rows are held in memory, and each change is
// synced to a log on disk before the reply is sent.
import server/members
import server/private_rows { Private }
import server/saved_state
import server/store
import ../share/diets { Diet }
import ../share/nights { Stay, tonight_at }
import ./line { Round }
import ./notices
import ./offers { Offer, OfferIndexes }
import ./roles { Role }
import ./room { Room }
import ./rules

// A form shows the message that follows each `where`.
pub type UserName = Text
  where not it.is_blank() and it.char_count() <= 100, "Enter a name of up to 100 characters."

pub type Phone = Text where it.char_count() <= 30, "Keep the phone number to 30 characters."
pub type Address = Text where it.char_count() <= 200, "Keep the address to 200 characters."
pub type Notes = Text where it.char_count() <= 500, "Keep the notes to 500 characters."

// `number` counts the families in the order that they joined. One that has left isn't active, and
// keeps its row for the sake of its history.
pub data Family { number: Int, is_active: Bool = true, diets: List<Diet> = [], room: Room = Room() }

pub data Contact { phone: Phone = "", address: Address = "" }

// All that decides which families suit a student.
pub data Needs { stay: Stay, diets: List<Diet> }

// One entry in the office's list of students, for one run of nights. A student is the person, who
// has a listing for each stay (listings.stet). The screens and the routes' names say "student" for
// both, so a student's id there is always a listing's.
pub data Listing { name: UserName, notes: Notes, needs: Needs }

// The owner of the listings' rows.
pub const office = "office"

pub type State {
  // These three are by account id.
  pub names: store.Table<Text, UserName> = store.Table(),
  pub families: store.Table<Text, Family> = store.Table(),
  pub contacts: store.Table<Text, Private<Contact>> = store.Table(),

  pub listings: store.Table<Text, Private<Listing>> = store.Table(),
  pub offers: store.Table<Text, Offer, store.InMemory, OfferIndexes> = store.Table(),
  pub rounds: store.Table<Text, Round> = store.Table(),  // by offer id

  // By listing id, the families that its student has moved out of. moves.stet keeps these two.
  pub moves: store.Table<Text, List<Text>> = store.Table(),
  pub own_moves: store.Table<Text, List<Text>> = store.Table(),

  // By the id of each listing that was made from another, the id of that student's first one.
  pub links: store.Table<Text, Text, store.InMemory, LinkIndexes> = store.Table(),
}

pub State is store.Tables { listings as "students" }

pub data LinkIndexes { first: store.Index<Text> }

pub LinkIndexes is store.Indexes<Text, Text> {
  fn add_keys(edit self, _id: Text, first: Text) { @first.add(first) }
}

pub fn State.room_of(self, family_id: Str) -> Room { @families.get(family_id)?.room else Room() }

pub fn State.active_families(self) -> List<(Text, Family)> {
  @families.all().to_list().filter(((_, family)) => family.is_active)
}

// The ids of the families that aren't in line.
pub fn State.taken_out(self) -> List<Text> {
  // The rule about saved lines shares this with the code that saves them.
  claim every id: Text { result.has(id) == (@families.row(id)?.is_active == false) }

  @families.all().to_list().filter(((_, family)) => not family.is_active).map(((id, _)) => id)
}

// All of one student's listings have this in common, even once that one has been removed.
pub fn State.first_listing_of(self, listing_id: Str) -> Text {
  @links.get(listing_id) else listing_id
}

pub fn State.put_listing(edit self, id: Str, take listing: Listing) {
  @listings.put(id, Private(office, listing))
}

pub const database = saved_state.Database<State>.new()

// Users sign in with an email address that they've shown is theirs. Their session is in a cookie.
pub const store_options: saved_state.Options = saved_state.Options {
  members: members.Options {
    token_transport: :cookie,
    names: :confirmed_emails,
    // So that an admin who leaves can be removed by another. Any admin can then demote or disable
    // the rest, so say that in your README.
    top_role: Role.admin.rank(),
  },
}

pub State is saved_state.Stored {
  keeps_members = true
  keeps_jobs = true
  staff_role = Role.coordinator.rank()  // The lowest rank for an export that takes `Staff`.

  fn add_to_change(before: State, edit after: State, edit tx: saved_state.Tx) {
    notices.queue(before, after, edit tx)
  }

  // This runs after every change, whichever mutation, job or sign-up made it. If a rule is broken,
  // nothing is saved. rules.stet has what each one tests, under the same headings.
  fn rules(before: State, after: State, edit tx: saved_state.Tx) {
    // A new table won't compile until it's listed here, so think what its rules should be.
    State {
      names: _,
      families: _,
      contacts: _,
      listings: _,
      offers: _,
      rounds: _,
      moves: _,
      own_moves: _,
      links: _,
    } = after

    is_office = tx.role >= Role.coordinator.rank()
    tonight = tonight_at(tx.now)

    // ## Families

    own_name = rules.names_are_own(before, after, tx.user_id, is_office)
    kept_own_name = tx.keeps_rule("only the office sets someone else's name", own_name)
    proved require kept_own_name

    roster = rules.roster_is_kept_by_office(before, after, is_office)
    kept_roster = tx.keeps_rule("only the office adds or retires a family", roster)
    proved require kept_roster

    numbers = rules.numbers_follow_joining(before, after)
    kept_numbers =
      tx.keeps_rule("the families stay numbered in the order that they joined", numbers)
    proved require kept_numbers

    own_diets = rules.diets_are_own(before, after, tx.user_id)
    kept_own_diets = tx.keeps_rule("only a family sets its diets", own_diets)
    proved require kept_own_diets

    own_contact = rules.contact_is_own(before, after, tx.user_id)
    kept_own_contact = tx.keeps_rule("only a family sets its contact details", own_contact)
    proved require kept_own_contact

    // ## Rooms and waits

    own_nights = rules.new_nights_are_own(before, after, tx.user_id)
    kept_own_nights = tx.keeps_rule("only a family makes its room available", own_nights)
    proved require kept_own_nights

    own_closing = rules.closed_nights_are_own(before, after, tx.user_id)
    kept_own_closing =
      tx.keeps_rule("only a family closes its nights while it's in line", own_closing)
    proved require kept_own_closing

    in_line = rules.rooms_open_in_line(before, after)
    kept_in_line = tx.keeps_rule("a family that has left the line opens no nights", in_line)
    proved require kept_in_line

    past = rules.past_is_fixed(before, after, tonight)
    kept_past = tx.keeps_rule("a night that has passed isn't opened or closed", past)
    proved require kept_past

    waits = rules.waits_are_kept(before, after, tonight)
    kept_waits = tx.keeps_rule("no change takes away a waiting night", waits)
    proved require kept_waits

    closed = rules.retired_rooms_are_closed(before, after, tonight)
    tx.guard_rule("a family that has left the line has no free nights to come", closed)

    // ## Listings

    by_office =
      rules.listings_are_kept_by_office(before, after, is_office, private_rows.read_as(office))
    kept_by_office = tx.keeps_rule("only the office enters or moves students", by_office)
    proved require kept_by_office

    linked = rules.links_are_kept(before, after)
    kept_linked = tx.keeps_rule("a listing and its offers stay linked to the first one", linked)
    proved require kept_linked

    corrected = rules.corrections_reach_all_listings(before, after, private_rows.read_as(office))
    kept_corrected =
      tx.keeps_rule("a correction to a name or notes reaches all linked listings", corrected)
    proved require kept_corrected

    // ## Making an offer

    starts = rules.offers_start_open(before, after, is_office)
    kept_starts = tx.keeps_rule("only the office makes an offer, and it starts out open", starts)
    proved require kept_starts

    alone = rules.offers_come_one_at_a_time(before, after)
    kept_alone =
      tx.keeps_rule("a student gets no offer while any of their listings has an open one", alone)
    proved require kept_alone

    in_turn = rules.offers_go_in_turn(before, after, tonight)
    kept_in_turn = tx.keeps_rule("an offer goes to the first suitable family in line", in_turn)
    proved require kept_in_turn

    lines = rules.lines_are_saved(before, after, tonight)
    kept_lines = tx.keeps_rule("an offer is saved with the line as it stood", lines)
    proved require kept_lines

    reasons = rules.rounds_are_fixed(before, after)
    kept_reasons = tx.keeps_rule("the reasons for an offer are never rewritten", reasons)
    proved require kept_reasons

    // ## Deadlines

    deadlines = rules.deadlines_are_near(before, after, tx.now)
    kept_deadlines = tx.keeps_rule("a deadline is never more than 72 hours away", deadlines)
    proved require kept_deadlines

    time_left = rules.deadlines_leave_time(before, after, tx.now)
    kept_time_left =
      tx.keeps_rule("a family has an hour to answer, or until the first night passes", time_left)
    proved require kept_time_left

    more_time = rules.office_gives_more_time(before, after, is_office, tx.now)
    kept_more_time =
      tx.keeps_rule("only the office gives more time, while an offer is open", more_time)
    proved require kept_more_time

    postponed = rules.more_time_only_postpones(before, after)
    kept_postponed =
      tx.keeps_rule("more time changes only the deadline, and never makes it earlier", postponed)
    proved require kept_postponed

    // ## What becomes of an offer

    terms = rules.terms_are_kept(before, after)
    kept_terms = tx.keeps_rule("an offer's terms don't change", terms)
    proved require kept_terms

    steps = rules.steps_are_allowed(before, after, tx.user_id, is_office)
    kept_steps =
      tx.keeps_rule("only its family answers an offer, and one that's over stays over", steps)
    proved require kept_steps

    in_time = rules.accepted_in_time(before, after, tx.now)
    kept_in_time = tx.keeps_rule("an expired offer isn't accepted", in_time)
    proved require kept_in_time

    cooked = rules.accepted_diets_are_cooked(before, after)
    kept_cooked = tx.keeps_rule("a family only accepts a student whose diets it cooks", cooked)
    proved require kept_cooked

    when_due = rules.expired_when_due(before, after, tx.now)
    kept_when_due = tx.keeps_rule("an offer doesn't expire before its deadline", when_due)
    proved require kept_when_due

    asked_again = rules.office_asks_again(before, after, is_office)
    kept_asked_again = tx.keeps_rule("only the office puts a family back in line", asked_again)
    proved require kept_asked_again

    undone = rules.stays_are_undone_in_time(before, after, is_office, tonight)
    kept_undone = tx.keeps_rule("only the office undoes a stay, up to the day of leaving", undone)
    proved require kept_undone

    // ## Requests

    asked = rules.requests_go_to_able_families(before, after)
    kept_asked =
      tx.keeps_rule("a request goes to a family that's in line and cooks the diets", asked)
    proved require kept_asked

    longer = rules.stays_grow_by_requests(before, after, tx.user_id, tx.now)
    kept_longer = tx.keeps_rule("a stay gets longer just when its family accepts a request", longer)
    proved require kept_longer

    // ## Offers and their listings

    // An invariant guards this. It's here so that no mutation or job can be refused by that.
    if not tx.skips_proof {
      proved require if rules.homes_are_apart(before) { rules.homes_are_apart(after) }
    }

    same_needs = rules.offers_match_listings(before, after, private_rows.read_as(office))
    tx.guard_rule("an offer that stands has its student's dates and diets", same_needs)
  }

  // These are true of all the rows, so a new release also tests the ones that it starts with.
  fn invariants(before: State, after: State, edit checks: saved_state.Checks) {
    one_each = rules.one_offer_each(before, after)
    kept_one_each = checks.keeps_rule("a student has only one open or accepted offer", one_each)
    proved require kept_one_each

    one_home = rules.one_home_a_night(before, after)
    checks.guard_rule("a student never has two homes for one night", one_home)

    follow = rules.requests_follow_stays(before, after)
    checks.guard_rule("a stay has at most one open request, for the nights after it", follow)

    held = rules.offers_are_held(before, after)
    kept_held = checks.keeps_rule("an offer holds its nights for just as long as it stands", held)
    proved require kept_held

    offered = rules.holds_are_offered(before, after)
    kept_offered = checks.keeps_rule("a room's holds only change with its offers", offered)
    proved require kept_offered

    // The guard for one home is enough, even for the rows that a release starts with.
    proved require if rules.homes_are_apart(before) and checks.have_passed() and one_home {
      rules.homes_are_apart(after)
    }
  }
}
