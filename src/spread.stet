// Spreads rows of equal circles over a room.
import ./geometry { Vector }
import ./room { Room, Stretch }

// A stretch's length may be out by this many pixels, since curves are drawn as straight pieces and
// corners are rounded.
const length_error = 0.125

// The centers are in reading order.
pub data Circles { centers: List<Vector>, radius: F64 }

// Returns none if there's no room for one of the rows.
pub fn Circles.in_rows(rows: [Size], room: Room) -> Circles? {
  levels = try spread(rows.size, room.heights(), ties_go_to: :last)
  var centers = List<Vector>()
  for at, y in levels {
    for x in try spread(rows[at], room.along(y), ties_go_to: :first) { centers.push(Vector(x, y)) }
  }

  Circles { centers, radius: room.clearance(centers, least_distance(centers) / 2.0) }
}

type End = first | last

// Returns where each of `count` items goes, in order, or none if there are no stretches.
fn spread(count: Size, stretches: [Stretch], ties_go_to: End) -> List<F64>? {
  if stretches.is_empty() { return none }
  var hands = stretches.map(stretch => Hand { stretch })
  for _ in 0..count { hands[next_to_deal(hands, ties_go_to)].items += 1 }
  hands.flat_map(hand => List.filled_by(hand.items, item => hand.middle_of_share(item)))
}

// A stretch, and how many items it has been dealt.
type Hand { stretch: Stretch, items: Size = 0 }

fn Hand.middle_of_share(self, item: Int) -> F64 {
  @stretch.from + (@stretch.to - @stretch.from) * (F64(item) + 0.5) / F64(@items)
}

// How long the shares would be with one more item, if the stretch were `extra` pixels longer.
fn Hand.next_share(self, extra: F64) -> F64 {
  (@stretch.to - @stretch.from + extra) / F64(@items + 1)
}

// All of the hands whose shares might be the longest, for all that their lengths tell, are tied.
fn next_to_deal(hands: [Hand], ties_go_to: End) -> Int {
  var to_match = 0.0
  for hand in hands { to_match = max(to_match, hand.next_share(-length_error)) }
  winner = match ties_go_to {
    :first => hands.find_where(hand => hand.next_share(length_error) >= to_match)
    :last => hands.find_last_where(hand => hand.next_share(length_error) >= to_match)
  }

  winner else panic("some stretch has the longest shares")
}

// The points are in order from the top.
fn least_distance(points: [Vector]) -> F64 {
  var least = F64.infinity()
  for at, point in points {
    for later in points[at + 1..] {
      if later.y - point.y >= least { break }
      least = min(least, point.distance_to(later))
    }
  }

  least
}
