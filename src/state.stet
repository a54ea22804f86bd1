// What the server saves, and the rules that it follows. Rows are held in memory, and each change is
// synced to a log on disk before the reply is sent.
import server/members
import server/private_rows { Private }
import server/saved_state
import server/store
import ../share/diets { Diet }
import ../share/nights { Stay, tonight_at }
import ./line { Place }
import ./offers { Offer, OfferIndexes }
import ./roles { Role }
import ./room { Room }

// A form shows the message that follows each `where`.
pub type UserName = Text
  where not it.is_blank() and it.char_count() <= 100, "Enter a name of up to 100 characters."

pub type Phone = Text where it.char_count() <= 30, "Keep the phone number to 30 characters."
pub type Address = Text where it.char_count() <= 200, "Keep the address to 200 characters."
pub type Notes = Text where it.char_count() <= 500, "Keep the notes to 500 characters."

// `number` counts the families in the order that they joined. One that has left isn't active, and
// keeps its row for the sake of its history.
pub data Family { number: Int, is_active: Bool = true, diets: List<Diet> = [], room: Room = Room() }

pub data Contact { phone: Phone = "", address: Address = "" }

// All that decides which families suit a student.
pub data Needs { stay: Stay, diets: List<Diet> }

pub data Student { name: UserName, notes: Notes, needs: Needs }

// The owner of the students' rows.
pub const office = "office"

pub type State {
  // These three are by account id.
  pub names: store.Table<Text, UserName> = store.Table(),
  pub families: store.Table<Text, Family> = store.Table(),
  pub contacts: store.Table<Text, Private<Contact>> = store.Table(),

  pub students: store.Table<Text, Private<Student>> = store.Table(),
  pub offers: store.Table<Text, Offer, store.InMemory, OfferIndexes> = store.Table(),

  // By offer id: the line as it stood when that offer was made.
  pub lines: store.Table<Text, List<Place>> = store.Table(),
}

pub State is store.Tables

pub fn State.room_of(self, family_id: Str) -> Room { @families.get(family_id)?.room else Room() }

pub fn State.put_student(edit self, id: Str, take student: Student) {
  @students.put(id, Private(office, student))
}

pub const database = saved_state.Database<State>.new()

// Users sign in with an email address that they've shown is theirs. Their session is in a cookie.
pub const store_options: saved_state.Options = saved_state.Options {
  members: members.Options {
    token_transport: :cookie,
    names: :confirmed_emails,
    // So that an admin who leaves can be removed by another. Any admin can then demote or disable
    // the rest, so say that in your README.
    top_role: Role.admin.rank(),
  },
}

pub State is saved_state.Stored {
  keeps_members = true
  keeps_jobs = true
  staff_role = Role.coordinator.rank()  // The lowest rank for an export that takes `Staff`.

  // This runs after every change, whichever mutation, job or sign-up made it. If a rule is broken,
  // nothing is saved.
  fn rules(before: State, after: State, edit tx: saved_state.Tx) {
    State { names, families, contacts, students, offers: _, lines: _ } = after
    is_office = tx.role >= Role.coordinator.rank()

    own_name = names.all_changes(before.names, (id, _, _) => id == tx.user_id)
    tx.guard_rule("only the office sets someone else's name", own_name or is_office)

    roster_by_office = families.all_changes(before.families, (_, was, now) => {
      now is not none
        and (is_office or (was?.is_active == now?.is_active and was?.number == now?.number))
    })

    tx.guard_rule("only the office adds or retires a family", roster_by_office)

    own_diets = families.all_changes(before.families, (id, was, now) => {
      id == tx.user_id or was is none or was?.diets == now?.diets
    })

    tx.guard_rule("only a family sets its diets", own_diets)

    own_nights = families.all_changes(before.families, (id, _, _) => {
      id == tx.user_id or before.room_of(id).available.has_all(after.room_of(id).available)
    })

    tx.guard_rule("only a family makes its room available", own_nights)

    tonight = tonight_at(tx.now)
    past_is_fixed = families.all_changes(before.families, (id, _, _) => {
      (was, now) = (before.room_of(id).available, after.room_of(id).available)
      was.all(night => night >= tonight or now.has(night))
        and now.all(night => night >= tonight or was.has(night))
    })

    tx.guard_rule("a night that has passed isn't opened or closed", past_is_fixed)

    waits_are_kept = families.all_changes(before.families, (id, _, _) => {
      after.room_of(id).waiting_nights(tonight).has_all(before.room_of(id).waiting_nights(tonight))
    })

    tx.guard_rule("no change takes away a waiting night", waits_are_kept)

    own_contact = contacts.all_changes(before.contacts, (id, _, now) => {
      id == tx.user_id and now?.owner == id
    })

    tx.guard_rule("only a family sets its contact details", own_contact)

    students_by_office = students.all_changes(before.students, (_, _, _) => is_office)
    tx.guard_rule("only the office enters students", students_by_office)
  }
}
