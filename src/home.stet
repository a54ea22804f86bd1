// What a family tells the school about its home.
import calls { Edit }
import server/backend { Tx, User }
import server/private_rows { Private }
import ../share/diets { Diet }
import ./access
import ./state { Address, Contact, Phone, State }

pub data Home { diets: List<Diet>, phone: Phone, address: Address }

fn own_home(db: State, user: User) -> Home {
  family = access.own_family(db, user)
  Contact { phone, address } = access.own_contact(db, user)
  Home { diets: family.diets, phone, address }
}

export query mine(user: User, db: State) -> Home { own_home(db, user) }

export mutation update(user: User, edit db: State, change: Edit<Home>) -> Home {
  home = change.over(own_home(db, user))
  var family = access.own_family(db, user)
  family.diets = diets.in_order(home.diets)
  db.families.put(user.id, family)
  db.contacts.put(user.id, Private(user.id, Contact { phone: home.phone, address: home.address }))
  own_home(db, user)
}
