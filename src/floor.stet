// A space's floor plan, and how much each of its spots contributes at a point.
part proofs/floor

// A position in meters.
pub data Point { x: F64, y: F64 }

// Coordinates stay within this many meters of 0, and spots at least this far apart, so that the
// arithmetic on them can't overflow or divide by zero.
pub const max_coordinate = 100_000.0
const min_spacing = 0.001

pub fn Point.distance_to(self, other: Point) -> F64 { (@x - other.x).hypot(@y - other.y) }

// Decimal coordinates are rounded when they're read, which can bring two spots closer than they
// were written, though by less than a nanometer.
pub fn Point.is_too_near(self, other: Point) -> Bool { @distance_to(other) < min_spacing - 1e-9 }

// Returns the point that's a fraction of the way to another.
pub fn Point.toward(self, other: Point, fraction: F64) -> Point {
  Point { x: @x + (other.x - @x) * fraction, y: @y + (other.y - @y) * fraction }
}

// Returns each spot's share of a voice at this point. The shares add up to 1.
//
// This is gradient band interpolation. A spot's influence falls in a straight line from 1, on the
// spot, to 0 where the point draws level with any other spot. So a point on a spot has only that
// spot, a spot that's behind a nearer one has no share, and no share ever jumps. The nearest spot's
// influence is at least a half, so the total is never 0.
pub fn shares(spots: [Point], point: Point) -> List<F64> {
  claim never panics except [has_no_spot]

  // Each share is from 0 to 1, and they add up to 1, to within rounding.
  claim result.size == spots.size and every share in result { 0.0 <= share <= 1.0 }
  claim if spots.size > 0 { (added(result) - 1.0).abs() <= F64(spots.size) * 1e-14 }

  influences = List.filled_by(spots.size, n => influence(spots, n, point))
  var total = 0.0
  for n, part in influences {
    invariant identical(total, added(influences[..n]))

    total += part
  }

  if spots.size > 0 and total < 0.25 { has_no_spot() }
  proof sum_is_bounded(influences)
  proof if spots.size > 0 {
    prove total <= 1e15
    prove every part in influences { 0.0 <= part / total <= 1.0 } by { is_a_fraction(part, total) }
    parts_add_up(influences, total)
    whole_is_one(added(influences.map(it => it / total)), total, spots.size)
  }

  influences.map(it => it / total)
}

fn has_no_spot() -> never { panic("the nearest spot's influence is at least a half") }

// A sum of floats, from first to last.
pub spec fn added(numbers: [F64]) -> F64 {
  last = numbers.last() else return 0.0
  added(numbers[..numbers.size - 1]) + last
}

fn influence(spots: [Point], n: Size, point: Point) -> F64 {
  claim 0.0 <= result <= 1.0

  spot = spots[n]
  var least = 1.0
  for m, other in spots {
    if m == n { continue }
    (dx, dy) = (other.x - spot.x, other.y - spot.y)
    progress = ((point.x - spot.x) * dx + (point.y - spot.y) * dy) / (dx * dx + dy * dy)
    if progress >= 1.0 { return 0.0 }
    if progress > 0.0 { least = min(least, 1.0 - progress) }
  }

  least
}
