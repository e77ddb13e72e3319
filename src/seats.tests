// Takes as many seats as the producer can get.
fn take_all(producer: Str) -> List<Seat> {
  var seats = List<Seat>()
  loop { seats.push(Seats.take_seat(producer) else return seats) }
}

test "each producer can take half of what the others leave" with Seats = Seating(32) {
  var held = ["a", "b", "c", "d", "e", "f"].map(producer => take_all(producer))
  expect held.map(seats => seats.size) == [12, 6, 3, 2, 1, 0]

  held[0].clear()
  expect take_all("f").size == 6
}
