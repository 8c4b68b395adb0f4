import ./drawings { rectangle }

fn stretches_of(ends: [(F64, F64)]) -> List<Stretch> {
  ends.map(((from, to)) => Stretch { from, to })
}

test "one stretch is cut into equal shares, with an item in the middle of each" {
  expect spread(3, stretches_of([(10.0, 70.0)]), :first) == [20.0, 40.0, 60.0]
  expect spread(1, [], :first) is none
}

test "a short stretch gets an item only when its share would be the longest" {
  stretches = stretches_of([(0.0, 60.0), (100.0, 125.0)])
  expect spread(2, stretches, :last) == [15.0, 45.0]
  expect spread(3, stretches, :last) == [15.0, 45.0, 112.5]
}

type Length = Int where 1 <= it <= 12
type ItemCount = Int where 1 <= it <= 40

// Short whole lengths often tie, as 6 in two shares does with 9 in three. Here they're compared
// exactly, and the program gets them with errors.
test "items are dealt as in exact arithmetic, and rounding breaks no tie" (
  first: (Length, i8),
  others: List<(Length, i8)>,
  count: ItemCount,
  ties_go_to: End,
) {
  lengths = [first] + others
  var dealt = List.filled(lengths.size, 0)
  for _ in 0..count {
    var best = 0
    for at, (length, _) in lengths {
      lead = Int(length) * (dealt[best] + 1) - Int(lengths[best].0) * (dealt[at] + 1)
      if lead > 0 or (lead == 0 and ties_go_to is :last) { best = at }
    }

    dealt[best] += 1
  }

  stretches = List.filled_by(lengths.size, at => {
    (from, (length, error)) = (2000.0 * F64(at), lengths[at])
    Stretch { from, to: from + 100.0 * F64(length) + F64(error) / 1280.0 }
  })

  places = spread(count, stretches, ties_go_to) else panic("there's a stretch")
  expect places.size == count and places.is_sorted()
  expect stretches.map(each => Int(places.count(place => each.from < place < each.to))) == dealt
}

fn circles(rows: [Size], room: Room) -> Text {
  found = Circles.in_rows(rows, room) else return "none"
  centers = found.centers.map(center => "{center.x},{center.y}")
  "{centers.join(" ")} radius {found.radius}"
}

test "circles stop at the room's edge, or at each other in a row or between rows" {
  room = Room.of(rectangle(0.0, 0.0, 120.0, 60.0))
  expect circles([1], room) == "60,30 radius 30"
  expect circles([3], room) == "20,30 60,30 100,30 radius 20"

  var stepped = Room.of(rectangle(0.0, 0.0, 120.0, 60.0))
  stepped.take_out([rectangle(0.0, 30.0, 40.0, 60.0)])
  expect circles([2, 1], stepped) == "30,15 90,15 80,45 radius 15"
  expect least_distance([Vector(0.0, 0.0), Vector(9.0, 0.0), Vector(3.0, 4.0)]) == 5.0
}

test "a tie goes to the lower stretch, or the one on the left" {
  var room = Room.of(rectangle(0.0, 0.0, 100.0, 100.0))
  room.take_out([:union(rectangle(40.0, 0.0, 60.0, 100.0), rectangle(0.0, 40.0, 100.0, 60.0))])
  expect circles([1], room) == "20,80 radius 20"
  expect circles([2, 1, 3], room) == "20,20 80,20 20,70 10,90 30,90 80,90 radius 10"
  room.take_out([rectangle(0.0, 0.0, 100.0, 100.0)])
  expect circles([1], room) == "none"
}
