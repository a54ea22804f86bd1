// Rooms for the tests that need no server, where a night is just a number.
import ../../share/nights { Night, Stay }
import ../room { Hold, Room }

pub fn span(arrival: Night, departure: Night) -> Stay { Stay { arrival, departure } }

pub fn room_open(arrival: Night, departure: Night) -> Room {
  var room = Room()
  room.open(span(arrival, departure))
  room
}

pub fn guest(arrival: Night, departure: Night) -> Hold {
  Hold { stay: span(arrival, departure), is_accepted: true }
}
