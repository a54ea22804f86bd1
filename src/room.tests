import ./helpers/rooms { guest, room_open, span }

fn waited(room: Room, tonight: Night) -> List<Night> {
  room.waiting_nights(tonight).keys().sorted()
}

test "only available nights that have passed are waiting nights" {
  var room = room_open(1, 10)
  room.close(span(3, 5))
  expect waited(room, 1).is_empty()
  expect waited(room, 7) == [1, 2, 5, 6]
  expect waited(room, 5000) == [1, 2, 5, 6, 7, 8, 9]
}

test "the wait starts again once a guest has slept there, from the day that they leave" {
  var room = room_open(1, 20)
  expect room.hold("a", guest(4, 7))
  expect waited(room, 4) == [1, 2, 3]
  expect waited(room, each(5, 6, 7)).is_empty()
  expect waited(room, 9) == [7, 8]
}

test "the last guest is the latest to stay, and not the latest to be booked" {
  var room = room_open(1, 20)
  expect room.hold("a", guest(10, 12)) and room.hold("b", guest(2, 4))
  expect waited(room, 14) == [12, 13]
}

test "an offer that nobody accepted doesn't end a wait" {
  var room = room_open(1, 20)
  expect room.hold("a", Hold { stay: span(2, 4), is_accepted: false })
  expect waited(room, 5) == [1, 2, 3, 4]
}

test "the nights hosted are those of the last 365 that had a guest" {
  var room = room_open(1, 500)
  expect room.hold("a", guest(10, 20)) and room.hold("b", guest(375, 385))
  expect room.hold("c", Hold { stay: span(30, 40), is_accepted: false })
  expect [10, 11, 375, 378, 385, 750].map(tonight => room.hosted_nights(tonight))
    == [0, 1, 10, 10, 10, 0]
  expect room.hosted_nights(749) == 1
}

test "one student can arrive on the day that another leaves, and no sooner" {
  var room = room_open(1, 10)
  expect room.hold("a", guest(3, 6))
  expect not room.hold("b", guest(5, 8)) and not room.hold("b", guest(1, 4))
  expect not room.hold("b", guest(6, 11))
  expect room.hold("b", guest(6, 10)) and room.hold("c", guest(1, 3))
}

test "a night that's taken isn't closed until it has been released" {
  var room = room_open(1, 10)
  expect room.hold("a", guest(3, 5))
  room.close(span(1, 10))
  expect room.available.keys().sorted() == [3, 4]
  room.release("a")
  room.close(span(1, 10))
  expect room.available.is_empty()
}
