// Lays out a meeting room, whose benches face each other across an open square. Distances are in
// seats, from the middle of the room.

pub data Point { x: F64, y: F64 }

// A bench runs from its first seat to its last.
pub data Bench { from: Point, to: Point, seats: Int }

pub data Room { benches: List<Bench>, half_width: F64, half_depth: F64 }

const row_depth = 1.3

// Adds rows of benches until everyone has a seat.
pub fn room_for(people: Size) -> Room {
  var benches = row(0) + row(1), rows = 2
  while benches.sum(bench => bench.seats) < people {
    benches += row(rows)
    rows += 1
  }

  corner = corner_of(rows - 1)
  Room { benches, half_width: corner.x + 0.7, half_depth: corner.y + 0.7 }
}

fn corner_of(number: Int) -> Point {
  Point { x: 3.5 + row_depth * F64(number), y: 1.5 + row_depth * F64(number) }
}

// Returns a row's four benches, clockwise from the top. The corners are left as aisles.
fn row(number: Int) -> List<Bench> {
  Point { x, y } = corner_of(number)
  (long, short) = (6 + 2 * number, 2 + 2 * number)
  (across, down) = (F64(long - 1) / 2.0, F64(short - 1) / 2.0)
  [
    Bench { from: Point { x: -across, y: -y }, to: Point { x: across, y: -y }, seats: long },
    Bench { from: Point { x, y: -down }, to: Point { x, y: down }, seats: short },
    Bench { from: Point { x: across, y }, to: Point { x: -across, y }, seats: long },
    Bench { from: Point { x: -x, y: down }, to: Point { x: -x, y: -down }, seats: short },
  ]
}

fn Bench.seat(self, number: Int) -> Point {
  along = F64(number) / F64(@seats - 1)
  Point { x: @from.x + along * (@to.x - @from.x), y: @from.y + along * (@to.y - @from.y) }
}

// Returns a seat for each person, in order, with the spare seats scattered among them.
pub fn Room.places(self, people: Size) -> List<Point> {
  seats = @benches.flat_map(bench => List.filled_by(bench.seats, number => bench.seat(number)))
  List.filled_by(people, person => seats[person * seats.size / people])
}

test "everyone has a seat of their own, inside the room" {
  for people in [0, 1, 40, 41, 72, 73, 200] {
    room = room_for(people)
    places = room.places(people)
    expect places.size == people
    for at, place in places {
      expect place.x.abs() + 0.5 < room.half_width and place.y.abs() + 0.5 < room.half_depth
      expect places[..at].all(
        other => max((other.x - place.x).abs(), (other.y - place.y).abs()) > 0.99
      )
    }
  }
}
