// Shares out the connections that producers may hold. Each takes a seat as it signs in.
import tasks

pub shared port Seats = Seating { take_seat, leave }

// The seat is given back however its connection ends.
pub unique type Seat { number: Size } cleanup Seats.leave(number)

pub type Seating { size: Size, taken: Map<Size, Text> = Map(), last_number: Size = 0 }
  claim @taken.size <= @size
  claim every number: Size { number <= @last_number or not @taken.has(number) }

// A quarter of the connections are kept for the records system, and for clients that haven't yet
// said who they are.
pub fn Seating.new(connections: Size) -> Seating {
  claim result.size < connections or connections == 0

  Seating { size: connections - connections.ceil_div(4) }
}

// A producer may take half of the seats that the others leave.
pub fn Seating.take_seat(edit self, producer: Str) -> Seat? {
  // A producer's first connection gets any seat that's free, and no later one gets the last.
  spec is_first = (old @taken).count((_, name) => name == producer) == 0
  claim if is_first and old @taken.size < @size { result is not none }
  claim if not is_first and result is not none { @taken.size < @size }

  // Each seat that's given out is counted, as its producer's.
  claim if result is some(seat) {
    @taken.size == old @taken.size + 1
      and @taken.get(seat.number) is some(name)
      and name == producer
  }

  free = @size - @taken.size
  if @taken.count((_, name) => name == producer) >= free { return none }
  @last_number += 1
  @taken.put(@last_number, producer)
  Seat { number: @last_number }
}

pub fn Seating.leave(edit self, number: Size) { @taken.swap_remove(number) }
