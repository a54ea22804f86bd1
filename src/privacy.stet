// Proves that what a family reads doesn't depend on what's hidden from it, even if it's refused.
// Nothing calls this code.
import calls { CallError }
import error
import server/backend { Now, User }
import server/private_rows { Private }
import ./account
import ./calendar { Calendar, MonthOffset }
import ./history { History }
import ./home { Home }
import ./hosting { Wait }
import ./state { Contact, Listing, State, UserName }

// Another value for the row that has this id.
pub type Secret = listing(Text, Listing) | name(Text, UserName) | contact(Text, Contact)

// Each query of the saved data that a family can call. Add a case for each new one. This leaves out
// hosting.my_guests, which does name students, and has its own claim about which.
pub type Query = name | wait | home | calendar(MonthOffset) | history(Text?)

type Reply =
  | name(Text)
  | wait(Wait)
  | home(Home)
  | calendar(Calendar)
  | history(History)
  | refused(CallError)
  | failed(error.Error)

pub fn no_reply_depends_on_a_secret(
  edit db: State,
  user: User,
  now: Now,
  query: Query,
  secret: Secret,
) -> ProofOnly<Bool> fails nothing {
  claim result

  if secret is :name(id, _) | :contact(id, _) and id == user.id { return proof_only(true) }
  first = reply_to(db, user, now, query)
  match secret {
    :listing(id, listing) => db.put_listing(id, listing)
    :name(id, name) => db.names.put(id, name)
    :contact(id, contact) => db.contacts.put(id, Private(id, contact))
  }

  second = reply_to(db, user, now, query)
  proof_only(identical(first, second))
}

fn reply_to(db: State, user: User, now: Now, query: Query) -> Reply {
  match query {
    :name => Reply.name(account.my_name(user, db))
    :wait => :wait(hosting.my_wait(user, db, now))
    :home => :home(home.mine(user, db))
    :calendar(offset) => :calendar(calendar.mine(user, db, now, offset))
    :history(before) => :history(history.mine(user, db, now, before))
  } catch failure {
    match failure {
      CallError(refusal) => :refused(refusal)
      error.Error(other) => :failed(other)
    }
  }
}
