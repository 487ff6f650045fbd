// A space's floor plan, and how much each of its spots contributes at a point.

// A position in meters.
pub data Point { x: F64, y: F64 }

// Coordinates stay within this many meters of 0, and spots at least this far apart, so that the
// arithmetic on them can't overflow or divide by zero.
pub const max_coordinate = 100_000.0
pub const min_spacing = 0.001

pub fn Point.distance_to(self, other: Point) -> F64 { (@x - other.x).hypot(@y - other.y) }

// Returns the point that's a fraction of the way to another.
pub fn Point.toward(self, other: Point, fraction: F64) -> Point {
  Point { x: @x + (other.x - @x) * fraction, y: @y + (other.y - @y) * fraction }
}

// Returns each spot's share of a voice at this point. The shares add up to 1.
//
// This is gradient band interpolation. A spot's influence falls in a straight line from 1, on the
// spot, to 0 where the point draws level with any other spot. So a point on a spot has only that
// spot, a spot that's behind a nearer one has no share, and no share ever jumps. The nearest spot's
// influence is at least a half, so the total is never 0.
pub fn shares(spots: [Point], point: Point) -> List<F64> {
  influences = List.filled_by(spots.size, n => influence(spots, n, point))
  total = influences.sum()
  influences.map(it => it / total)
}

fn influence(spots: [Point], n: Size, point: Point) -> F64 {
  spot = spots[n]
  var least = 1.0
  for m, other in spots {
    if m == n { continue }
    (dx, dy) = (other.x - spot.x, other.y - spot.y)
    progress = ((point.x - spot.x) * dx + (point.y - spot.y) * dy) / (dx * dx + dy * dy)
    if progress >= 1.0 { return 0.0 }
    least = min(least, 1.0 - progress)
  }

  least
}
