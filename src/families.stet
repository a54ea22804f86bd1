// The families, as the office sees them.
import fields
import server/backend { Now, Staff }
import ../share/diets { Diet }
import ../share/nights { Stay, tonight_at }
import ./access
import ./account { name_of }
import ./calendar { Calendar, Day, MonthOffset }
import ./history { History }
import ./home { Home }
import ./line { Standing }
import ./state { State }

pub data Listed {
  key id: Text,
  name: Text,
  position: Int,  // from 1
  waiting_nights: Int,
  hosted_nights: Int,  // in the past year
  diets: List<Diet>,
  next_weeks: List<Day>,
}

pub Listed is fields.Fields

pub data Profile { name: Text, home: Home, waiting_nights: Int }

// Gives the active families, from the front of the line.
export query list(_: Staff, db: State, now: Now) -> List<Listed> {
  tonight = tonight_at(now)
  in_line = db.active_families().sorted_by(((_, family)) => Standing(family, tonight).order())
  var listed = List<Listed>()
  for (id, family) in in_line {
    listed.push(Listed {
      id,
      name: name_of(db, id),
      position: listed.size + 1,
      waiting_nights: family.room.waiting_nights(tonight).size,
      hosted_nights: family.room.hosted_nights(tonight),
      diets: family.diets,
      next_weeks: calendar.days_of(family.room, tonight, Stay {
        arrival: tonight,
        departure: tonight + 28,
      }),
    })
  }

  listed
}

export query profile(staff: Staff, db: State, now: Now, id: Text) -> Profile {
  (family, contact) = (access.family(db, staff, id), access.contact(db, staff, id))
  Profile {
    name: name_of(db, id),
    home: Home { diets: family.diets, phone: contact.phone, address: contact.address },
    waiting_nights: family.room.waiting_nights(tonight_at(now)).size,
  }
}

export query months(staff: Staff, db: State, now: Now, id: Text, offset: MonthOffset) -> Calendar {
  calendar.two_months(access.family(db, staff, id).room, tonight_at(now), offset)
}

export query turns(_: Staff, db: State, now: Now, id: Text, before: Text?) -> History {
  history.of_family(db, id, now, before)
}
