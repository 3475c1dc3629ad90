// The latest meeting as a picture of the room, with a place for everyone in the book.
import router
import ./calendar { Week }
import ./friend { Friend }
import ./names
import ./seating { Point }
import ./state
import ./strokes
import ./words

table Seat | label: Str {
  present  | "Present"
  empty    | "Not there"
  missed   | "Missed"
}

fn seat_of(friend: Friend, week: Week) -> Seat {
  if friend.standing == :missed { return :missed }
  if strokes.stroke(friend, week) == :present { :present } else { :empty }
}

pub view Benches(week: Week) {
  friends = state.review.friends.sorted_by(friend => Int(friend.person.household))
  room = seating.room_for(friends.size)
  places = room.places(friends.size)
  (width, depth) = (room.half_width, room.half_depth)
  present = friends.count(friend => seat_of(friend, week) == :present)
  day = words.day(calendar.sunday(week), state.today)

  <figure class="room">
    <svg
      viewBox="{-width} {-depth} {2.0 * width} {2.0 * depth}"
      role="img"
      aria-label="{present} of {friends.size} friends were present on {day}"
    >
      for at, bench in room.benches key at {
        <line class="bench" x1={bench.from.x} y1={bench.from.y} x2={bench.to.x} y2={bench.to.y}/>
      }
      for at, friend in friends key friend.person.id {
        <Place friend={friend} seat={seat_of(friend, week)} at={places[at]}/>
      }
      <text class="count" y="-0.05">"{present} gathered"</text>
      <text class="day" y="0.5">"on {day}"</text>
    </svg>
    <figcaption>
      for seat in Seat.all { <span class="key key-{seat.name}">{seat.label}</span> }
    </figcaption>
  </figure>
}

// A click is only a shortcut, since the Friends screen has a link to each person.
view Place(friend: Friend, seat: Seat, at: Point) {
  <g
    role="presentation"
    class="seat seat-{seat.name}"
    data-tip="{friend.name()}: {seat.label}"
    on.click={router.push("/friends/{friend.person.id}")}
  >
    <circle cx={at.x} cy={at.y} r="0.38"/>
    <text x={at.x} y={at.y + 0.1}>{names.initials(friend.name())}</text>
  </g>
}
