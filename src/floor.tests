fn at(x: F64, y: F64) -> Point { Point { x, y } }

test "along a corridor, a voice is shared by the two spots on either side of it" {
  corridor = [at(0.0, 0.0), at(4.0, 0.0), at(8.0, 0.0)]
  expect shares(corridor, at(1.0, 0.0)) == [0.75, 0.25, 0.0]
  expect shares(corridor, at(6.0, 3.0)) == [0.0, 0.5, 0.5]
  expect shares(corridor, at(-50.0, 0.0)) == [1.0, 0.0, 0.0]
}

test "the middle of a square is a tie between its corners" {
  square = [at(0.0, 0.0), at(2.0, 0.0), at(0.0, 2.0), at(2.0, 2.0)]
  expect shares(square, at(1.0, 1.0)) == [0.25, 0.25, 0.25, 0.25]
}

test "one spot has all of a voice, anywhere" {
  expect shares([at(1.0, 1.0)], at(max_coordinate, -max_coordinate)) == [1.0]
}

// Spots on a grid of 0.3 meters, with no two alike.
fn plan_of(first: (i8, i8), rest: [(i8, i8)]) -> List<Point> {
  var spots = List<Point>()
  for (x, y) in [first] + rest { spots.push_unique(at(0.3 * F64(x), 0.3 * F64(y))) }
  spots
}

test "a voice on a spot has exactly that spot" (first: (i8, i8), rest: List<(i8, i8)>) {
  spots = plan_of(first, rest)
  for n, spot in spots {
    expect shares(spots, spot) == List.filled_by(spots.size, m => if m == n { 1.0 } else { 0.0 })
  }
}

test "shares add up to 1, and a tiny step barely changes them" (
  first: (i8, i8),
  rest: List<(i8, i8)>,
  x: i8,
  y: i8,
) {
  spots = plan_of(first, rest)
  here = shares(spots, at(0.15 * F64(x), 0.15 * F64(y)))
  there = shares(spots, at(0.15 * F64(x) + 1e-7, 0.15 * F64(y) - 1e-7))
  expect here.sum().is_near(1.0, 1e-12)
  for n, share in here { expect 0.0 <= share <= 1.0 and share.is_near(there[n], 1e-4) }
}

// Rounding is at its worst here, and `shares` panics if it leaves the spots too little influence.
test "some spot has a voice, even if the spots are as close as they can be and it's far away" (
  first: (i8, i8),
  rest: List<(i8, i8)>,
  x: i8,
  y: i8,
) {
  corner = max_coordinate - 1.0
  spots = plan_of(first, rest)
    .map(spot => at(corner + spot.x / 0.3 * min_spacing, corner + spot.y / 0.3 * min_spacing))
  far = at(F64(x) / 128.0 * max_coordinate, F64(y) / 128.0 * max_coordinate)
  among = at(corner + 0.5 * F64(x) * min_spacing, corner + 0.5 * F64(y) * min_spacing)
  for point in [far, among] {
    expect any n in 0..spots.size { influence(spots, n, point) >= 0.499 }
    expect shares(spots, point).sum().is_near(1.0, 1e-12)
  }
}
