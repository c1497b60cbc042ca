// Finding the nearest free point on a grid of whole centimeters.
//
// The largest grid has nine million points. So the search goes a row at a time, and within a row it
// jumps over each stretch that's blocked. It first tries to rule out a whole band of rows at once.
import ./floor { Patch, Point, Span, units_per_cm }

// The search starts from a point in these finer steps, which can hold half of any length exactly.
pub const steps_per_cm = 2 * units_per_cm

// A taller band saves more when it's ruled out, but is ruled out less often.
const band_rows = 16

pub spec fn blocks(zone: Patch, x: Int, y: Int) -> Bool {
  zone.x.low < x < zone.x.high
    and zone.y.low < y < zone.y.high
    and zone.sum.low < x + y < zone.sum.high
    and zone.difference.low < x - y < zone.difference.high
}

pub spec fn is_unblocked(zones: [Patch], x: Int, y: Int) -> Bool {
  every zone in zones { not blocks(zone, x, y) }
}

pub spec fn is_free(zones: [Patch], last: Point, x: Int, y: Int) -> Bool {
  0 <= x <= last.x and 0 <= y <= last.y and is_unblocked(zones, x, y)
}

pub spec fn squared_distance(start: Point, x: Int, y: Int) -> Int {
  (across, deep) = (x * steps_per_cm - start.x, y * steps_per_cm - start.y)
  across * across + deep * deep
}

// It's nearer to the start than (x, y) is. A tie goes to the smaller y, and then the smaller x.
pub spec fn is_as_good(found: Point?, start: Point, x: Int, y: Int) -> Bool {
  point = found else return false
  lead = squared_distance(start, x, y) - squared_distance(start, point.x, point.y)
  lead > 0 or (lead == 0 and (point.y < y or (point.y == y and point.x <= x)))
}

// The grid runs from the origin to `last`.
pub fn nearest_free(zones: [Patch], last: Point, start: Point) -> Point? {
  claim if result is some(point) { is_free(zones, last, point.x, point.y) }
  claim every y in 0..=last.y {
    every x in 0..=last.x {
      if is_free(zones, last, x, y) { is_as_good(result, start, x, y) }
    }
  }

  var best: Point? = none, blocked_until = 0
  for y in 0..=last.y {
    invariant are_blocked(zones, last.x, y, blocked_until)

    if y % band_rows == 0 and rules_out_band(zones, last.x, y) { blocked_until = y + band_rows }
    if y < blocked_until { continue }
    if nearest_in_row(zones, last, start, y) is some(point) { best = better_of(best, point, start) }
  }

  best
}

spec fn are_blocked(zones: [Patch], last_x: Int, from_y: Int, until_y: Int) -> Bool {
  every y in from_y..until_y {
    every x in 0..=last_x { not is_unblocked(zones, x, y) }
  }
}

// A zone that blocks a column in the band's first and last rows blocks it in all those between.
fn rules_out_band(zones: [Patch], last_x: Int, y: Int) -> Bool {
  claim if result { are_blocked(zones, last_x, y, y + band_rows) }

  next_free(blocked_in_rows(zones, y, y + band_rows - 1), 0, is_rising: true) > last_x
}

fn nearest_in_row(zones: [Patch], last: Point, start: Point, y: Int) -> Point? {
  require 0 <= y <= last.y
  claim if result is some(point) { is_free(zones, last, point.x, point.y) }
  claim every x in 0..=last.x {
    if is_free(zones, last, x, y) { is_as_good(result, start, x, y) }
  }

  stretches = blocked_in_rows(zones, y, y)
  middle = min(start.x.floor_div(steps_per_cm), last.x)
  below = next_free(stretches, middle, is_rising: false)
  above = next_free(stretches, max(middle + 1, 0), is_rising: true)
  prove every x in 0..=last.x {
    if is_free(zones, last, x, y) {
      if x <= middle {
        x <= below and is_as_good(Point { x: below, y }, start, x, y)
      } else {
        above <= x and is_as_good(Point { x: above, y }, start, x, y)
      }
    }
  } by {
    farther_along_is_worse(Point { x: below, y }, start, x)
    farther_along_is_worse(Point { x: above, y }, start, x)
  }

  var best: Point? = none
  if 0 <= below { best = Point { x: below, y } }
  if above <= last.x { best = better_of(best, Point { x: above, y }, start) }
  best
}

proof fn farther_along_is_worse(point: Point, start: Point, x: Int) {
  claim if x <= point.x and point.x * steps_per_cm <= start.x {
    is_as_good(point, start, x, point.y)
  }

  claim if point.x <= x and start.x <= point.x * steps_per_cm {
    is_as_good(point, start, x, point.y)
  }
}

spec fn is_blocked(stretches: [Span], x: Int) -> Bool {
  any stretch in stretches { stretch.low < x < stretch.high }
}

fn blocked_in_rows(zones: [Patch], first: Int, last: Int) -> List<Span> {
  require first <= last
  claim every x: Int {
    is_blocked(result, x) == any zone in zones { blocks(zone, x, first) and blocks(zone, x, last) }
  }

  var stretches = List<Span>()
  for zone in zones {
    if zone.y.low < first and last < zone.y.high {
      stretches.push(Span {
        low: max(zone.x.low, max(zone.sum.low - first, zone.difference.low + last)),
        high: min(zone.x.high, min(zone.sum.high - last, zone.difference.high + first)),
      })
    }
  }

  stretches
}

fn next_free(stretches: [Span], from: Int, is_rising: Bool) -> Int {
  claim not is_blocked(stretches, result)
  claim if is_rising { from <= result } else { result <= from }
  claim every x: Int {
    if from <= x < result or result < x <= from { is_blocked(stretches, x) }
  }

  var next = from
  while stretches.first_where(it => it.low < next < it.high) is some(stretch) {
    // No stretch is jumped twice.
    decreases stretches.count(it => if is_rising { next < it.high } else { it.low < next })

    next = if is_rising { stretch.high } else { stretch.low }
  }

  next
}

fn better_of(best: Point?, point: Point, start: Point) -> Point {
  claim result == point or result == best
  claim is_as_good(result, start, point.x, point.y)
  claim if best is some(other) { is_as_good(result, start, other.x, other.y) }

  if best is some(other) and rank(other, start) <= rank(point, start) { other } else { point }
}

fn rank(point: Point, start: Point) -> (Int, Int, Int) {
  (across, deep) = (point.x * steps_per_cm - start.x, point.y * steps_per_cm - start.y)
  (across * across + deep * deep, point.y, point.x)
}
