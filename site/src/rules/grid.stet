// Finding the nearest free point on a grid of whole centimeters.
//
// The largest grid has nine million points. So the search goes a row at a time, and within a row it
// jumps over each stretch that's blocked. It first tries to rule out a whole band of rows at once.
import ./floor { Offset, halves_per_cm }

pub data GridPoint { x: Int, y: Int }

// The whole numbers that are strictly between the two.
pub data Stretch { low: Int, high: Int }

// The points that are blocked, because their x, y, x + y and x - y are all in these stretches.
pub data Zone { x: Stretch, y: Stretch, sum: Stretch, difference: Stretch }

// A taller band saves more when it's ruled out, but is ruled out less often.
const band_rows = 16

pub spec fn blocks(zone: Zone, x: Int, y: Int) -> Bool {
  zone.x.low < x < zone.x.high
    and zone.y.low < y < zone.y.high
    and zone.sum.low < x + y < zone.sum.high
    and zone.difference.low < x - y < zone.difference.high
}

pub spec fn is_unblocked(zones: [Zone], x: Int, y: Int) -> Bool {
  every zone in zones { not blocks(zone, x, y) }
}

pub spec fn is_free(zones: [Zone], last: GridPoint, x: Int, y: Int) -> Bool {
  0 <= x <= last.x and 0 <= y <= last.y and is_unblocked(zones, x, y)
}

pub spec fn squared_distance(start: Offset, x: Int, y: Int) -> Int {
  (across, deep) = (x * halves_per_cm - start.x, y * halves_per_cm - start.y)
  across * across + deep * deep
}

// It's nearer to the start than (x, y) is. A tie goes to the smaller y, and then the smaller x.
pub spec fn is_as_good(found: GridPoint?, start: Offset, x: Int, y: Int) -> Bool {
  point = found else return false
  lead = squared_distance(start, x, y) - squared_distance(start, point.x, point.y)
  lead > 0 or (lead == 0 and (point.y < y or (point.y == y and point.x <= x)))
}

// The grid runs from the origin to `last`. `start` needn't be one of its points.
pub fn nearest_free(zones: [Zone], last: GridPoint, start: Offset) -> GridPoint? {
  claim if result is some(point) { is_free(zones, last, point.x, point.y) }
  claim every y in 0..=last.y {
    every x in 0..=last.x {
      if is_free(zones, last, x, y) { is_as_good(result, start, x, y) }
    }
  }

  var best: GridPoint? = none, blocked_until = 0
  for y in 0..=last.y {
    invariant are_blocked(zones, last.x, y, blocked_until)

    if y % band_rows == 0 and rules_out_band(zones, last.x, y) { blocked_until = y + band_rows }
    if y < blocked_until { continue }
    if nearest_in_row(zones, last, start, y) is some(point) { best = better_of(best, point, start) }
  }

  best
}

spec fn are_blocked(zones: [Zone], last_x: Int, from_y: Int, until_y: Int) -> Bool {
  every y in from_y..until_y {
    every x in 0..=last_x { not is_unblocked(zones, x, y) }
  }
}

// A zone that blocks a column in the band's first and last rows blocks it in all those between.
fn rules_out_band(zones: [Zone], last_x: Int, y: Int) -> Bool {
  claim if result { are_blocked(zones, last_x, y, y + band_rows) }

  next_free(blocked_in_rows(zones, y, y + band_rows - 1), 0, is_rising: true) > last_x
}

fn nearest_in_row(zones: [Zone], last: GridPoint, start: Offset, y: Int) -> GridPoint? {
  require 0 <= y <= last.y
  claim if result is some(point) { is_free(zones, last, point.x, point.y) }
  claim every x in 0..=last.x {
    if is_free(zones, last, x, y) { is_as_good(result, start, x, y) }
  }

  stretches = blocked_in_rows(zones, y, y)
  middle = min(start.x.floor_div(halves_per_cm), last.x)
  below = next_free(stretches, middle, is_rising: false)
  above = next_free(stretches, max(middle + 1, 0), is_rising: true)
  prove every x in 0..=last.x {
    if is_free(zones, last, x, y) {
      if x <= middle {
        x <= below and is_as_good(GridPoint { x: below, y }, start, x, y)
      } else {
        above <= x and is_as_good(GridPoint { x: above, y }, start, x, y)
      }
    }
  } by {
    farther_along_is_worse(GridPoint { x: below, y }, start, x)
    farther_along_is_worse(GridPoint { x: above, y }, start, x)
  }

  var best: GridPoint? = none
  if 0 <= below { best = GridPoint { x: below, y } }
  if above <= last.x { best = better_of(best, GridPoint { x: above, y }, start) }
  best
}

proof fn farther_along_is_worse(point: GridPoint, start: Offset, x: Int) {
  claim if x <= point.x and point.x * halves_per_cm <= start.x {
    is_as_good(point, start, x, point.y)
  }

  claim if point.x <= x and start.x <= point.x * halves_per_cm {
    is_as_good(point, start, x, point.y)
  }
}

spec fn is_blocked(stretches: [Stretch], x: Int) -> Bool {
  any stretch in stretches { stretch.low < x < stretch.high }
}

fn blocked_in_rows(zones: [Zone], first: Int, last: Int) -> List<Stretch> {
  require first <= last
  claim every x: Int {
    is_blocked(result, x) == any zone in zones { blocks(zone, x, first) and blocks(zone, x, last) }
  }

  var stretches = List<Stretch>()
  for zone in zones {
    if zone.y.low < first and last < zone.y.high {
      stretches.push(Stretch {
        low: max(zone.x.low, max(zone.sum.low - first, zone.difference.low + last)),
        high: min(zone.x.high, min(zone.sum.high - last, zone.difference.high + first)),
      })
    }
  }

  stretches
}

fn next_free(stretches: [Stretch], from: Int, is_rising: Bool) -> Int {
  claim not is_blocked(stretches, result)
  claim if is_rising { from <= result } else { result <= from }
  claim every x: Int {
    if from <= x < result or result < x <= from { is_blocked(stretches, x) }
  }

  var next = from
  while stretches.first_where(it => it.low < next < it.high) is some(stretch) {
    // No stretch is jumped twice.
    decreases stretches.count(it => if is_rising { next < it.high } else { it.low < next })

    next = if is_rising { stretch.high } else { stretch.low }
  }

  next
}

fn better_of(best: GridPoint?, point: GridPoint, start: Offset) -> GridPoint {
  claim result == point or result == best
  claim is_as_good(result, start, point.x, point.y)
  claim if best is some(other) { is_as_good(result, start, other.x, other.y) }

  if best is some(other) and rank(other, start) <= rank(point, start) { other } else { point }
}

fn rank(point: GridPoint, start: Offset) -> (Int, Int, Int) {
  (across, deep) = (point.x * halves_per_cm - start.x, point.y * halves_per_cm - start.y)
  (across * across + deep * deep, point.y, point.x)
}
