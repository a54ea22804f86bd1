// What the server saves, and the rules that it follows. Rows are held in memory, and each change is
// synced to a log on disk before the reply is sent.
import server/members
import server/private_rows { Private }
import server/saved_state
import server/store
import ../share/diets { Diet }
import ../share/nights { Night, Stay, tonight_at }
import ./line { Round }
import ./notices
import ./offers { Offer, OfferIndexes, Status }
import ./roles { Role }
import ./room { Room }

// A form shows the message that follows each `where`.
pub type UserName = Text
  where not it.is_blank() and it.char_count() <= 100, "Enter a name of up to 100 characters."

pub type Phone = Text where it.char_count() <= 30, "Keep the phone number to 30 characters."
pub type Address = Text where it.char_count() <= 200, "Keep the address to 200 characters."
pub type Notes = Text where it.char_count() <= 500, "Keep the notes to 500 characters."

// `number` counts the families in the order that they joined. One that has left isn't active, and
// keeps its row for the sake of its history.
pub data Family { number: Int, is_active: Bool = true, diets: List<Diet> = [], room: Room = Room() }

pub data Contact { phone: Phone = "", address: Address = "" }

// All that decides which families suit a student.
pub data Needs { stay: Stay, diets: List<Diet> }

pub data Student { name: UserName, notes: Notes, needs: Needs }

// The owner of the students' rows.
pub const office = "office"

pub type State {
  // These three are by account id.
  pub names: store.Table<Text, UserName> = store.Table(),
  pub families: store.Table<Text, Family> = store.Table(),
  pub contacts: store.Table<Text, Private<Contact>> = store.Table(),

  pub students: store.Table<Text, Private<Student>> = store.Table(),
  pub offers: store.Table<Text, Offer, store.InMemory, OfferIndexes> = store.Table(),
  pub rounds: store.Table<Text, Round> = store.Table(),  // by offer id
}

pub State is store.Tables

pub fn State.room_of(self, family_id: Str) -> Room { @families.get(family_id)?.room else Room() }

pub fn State.active_families(self) -> List<(Text, Family)> {
  @families.all().to_list().filter(((_, family)) => family.is_active)
}

pub fn State.put_student(edit self, id: Str, take student: Student) {
  @students.put(id, Private(office, student))
}

pub const database = saved_state.Database<State>.new()

// Users sign in with an email address that they've shown is theirs. Their session is in a cookie.
pub const store_options: saved_state.Options = saved_state.Options {
  members: members.Options {
    token_transport: :cookie,
    names: :confirmed_emails,
    // So that an admin who leaves can be removed by another. Any admin can then demote or disable
    // the rest, so say that in your README.
    top_role: Role.admin.rank(),
  },
}

pub State is saved_state.Stored {
  keeps_members = true
  keeps_jobs = true
  staff_role = Role.coordinator.rank()  // The lowest rank for an export that takes `Staff`.

  fn add_to_change(before: State, edit after: State, edit tx: saved_state.Tx) {
    notices.queue(before, after, edit tx)
  }

  // This runs after every change, whichever mutation, job or sign-up made it. If a rule is broken,
  // nothing is saved.
  fn rules(before: State, after: State, edit tx: saved_state.Tx) {
    State { names, families, contacts, students, offers: made, rounds } = after
    is_office = tx.role >= Role.coordinator.rank()

    own_name = names.all_changes(before.names, (id, _, _) => id == tx.user_id)
    tx.guard_rule("only the office sets someone else's name", own_name or is_office)

    roster_by_office = families.all_changes(before.families, (_, was, now) => {
      now is not none
        and (is_office or (was?.is_active == now?.is_active and was?.number == now?.number))
    })

    tx.guard_rule("only the office adds or retires a family", roster_by_office)

    own_diets = families.all_changes(before.families, (id, was, now) => {
      id == tx.user_id or was is none or was?.diets == now?.diets
    })

    tx.guard_rule("only a family sets its diets", own_diets)

    own_nights = families.all_changes(before.families, (id, _, _) => {
      id == tx.user_id or before.room_of(id).available.has_all(after.room_of(id).available)
    })

    tx.guard_rule("only a family makes its room available", own_nights)

    tonight = tonight_at(tx.now)
    past_is_fixed = families.all_changes(before.families, (id, _, _) => {
      (was, now) = (before.room_of(id).available, after.room_of(id).available)
      was.all(night => night >= tonight or now.has(night))
        and now.all(night => night >= tonight or was.has(night))
    })

    tx.guard_rule("a night that has passed isn't opened or closed", past_is_fixed)

    waits_are_kept = families.all_changes(before.families, (id, _, _) => {
      after.room_of(id).waiting_nights(tonight).has_all(before.room_of(id).waiting_nights(tonight))
    })

    tx.guard_rule("no change takes away a waiting night", waits_are_kept)

    own_contact = contacts.all_changes(before.contacts, (id, _, now) => {
      id == tx.user_id and now?.owner == id
    })

    tx.guard_rule("only a family sets its contact details", own_contact)

    students_by_office = students.all_changes(before.students, (_, _, _) => is_office)
    tx.guard_rule("only the office enters students", students_by_office)

    offers_by_office = made.all_changes(before.offers, (_, was, now) => {
      was is not none or (is_office and now?.status == :open)
    })

    tx.guard_rule("only the office makes an offer, and it starts out open", offers_by_office)

    goes_in_turn = made.all_changes(before.offers, (id, was, now) => {
      was is not none or (now is some(offer) and is_in_turn(before, offer, rounds.get(id), tonight))
    })

    tx.guard_rule("an offer goes to the first suitable family in line", goes_in_turn)

    rounds_are_fixed = rounds.all_old_rows(before.rounds, _ => false)
    tx.guard_rule("the reasons for an offer are never rewritten", rounds_are_fixed)

    terms_are_kept = made.all_changes(before.offers, (_, was, now) => {
      earlier = was else return true
      now is some(later) and later.keeps_terms_of(earlier)
    })

    tx.guard_rule("an offer's terms don't change", terms_are_kept)

    steps_are_allowed = made.all_changes(before.offers, (_, was, now) => {
      (some(earlier), some(later)) = (was, now) else return true
      earlier.status == later.status
        or may_step(
          earlier.status,
          later.status,
          is_office,
          is_its_family: earlier.family_id == tx.user_id,
        )
    })

    tx.guard_rule(
      "only its family answers an offer, and one that's over stays over",
      steps_are_allowed,
    )

    accepted_in_time = made.all_changes(before.offers, (_, was, now) => {
      earlier = was else return true
      earlier.status is :accepted or now?.status != :accepted or tx.now < earlier.expires_at
    })

    tx.guard_rule("an expired offer isn't accepted", accepted_in_time)

    reader = private_rows.read_as(office)
    matches_student = made.all_changes(before.offers, (_, _, now) => {
      offer = now else return true
      not offer.stands()
        or (students.get(offer.student_id) is some(student)
          and student.read(reader)?.needs == offer.needs)
    })

    matches_offer = students.all_changes(before.students, (id, _, now) => {
      standing = made.all_with_key(it => it.standing, id).values()
      standing.all(offer => now is some(student) and student.read(reader)?.needs == offer.needs)
    })

    tx.guard_rule(
      "an offer that stands has its student's dates and diets",
      matches_student and matches_offer,
    )
  }

  // These are true of all the rows, so a new release also tests the ones that it starts with.
  fn invariants(before: State, after: State, edit checks: saved_state.Checks) {
    one_offer_each = after.offers.all_new_values(
      before.offers,
      offer => (offer.student_id, offer.stands()),
      ((student_id, stands)) => not stands
        or after.offers.count_by(it => it.standing, student_id) <= 1,
    )
    checks.guard_rule("a student has only one open or accepted offer", one_offer_each)

    // A Room only holds nights that are available, and never holds one twice. These two make that
    // true of the offers.
    offers_are_held = after.offers.all_changes(before.offers, (id, _, now) => {
      offer = now else return true
      after.room_of(offer.family_id).holds.get(id) == offer.hold()
    })

    checks.guard_rule("an offer holds its nights for just as long as it stands", offers_are_held)

    holds_are_offered = after.families.all_changes(before.families, (family_id, _, _) => {
      (was, now) = (before.room_of(family_id).holds, after.room_of(family_id).holds)
      (was.keys() + now.keys()).all(id => {
        was.get(id) == now.get(id)
          or (after.offers.get(id) is some(offer)
            and offer.family_id == family_id
            and offer.hold() == now.get(id))
      })
    })

    checks.guard_rule("a room's holds only change with its offers", holds_are_offered)
  }
}

fn is_in_turn(before: State, offer: Offer, saved: Round?, tonight: Night) -> Bool {
  places = offers.line_for(before, offer.student_id, offer.needs, tonight)
  saved == Round { stay: offer.needs.stay, places }
    and line.chosen(places)?.family_id == offer.family_id
}

table may_step(from: Status, to: Status, is_office: Bool, is_its_family: Bool) -> Bool {
  :open     | :accepted or :declined | _    | true => true
  :open     | :withdrawn             | true | _    => true
  :open     | :expired               | _    | _    => true
  :accepted | :canceled              | true | _    => true
  _         | _                      | _    | _    => false
}
