// Places on the floor, as seen from above, with x to the right and y toward the viewer.
//
// They're whole numbers of a unit of about half a micrometer, so two pieces that touch share
// exactly the same line, and no test for overlap needs a tolerance.

pub const units_per_cm = 19_601

// For drawing. No rule is judged in floats.
pub fn to_cm(units: Int) -> F64 { F64(units) / F64(units_per_cm) }

// How far a centimeter along a diagonal goes in x and in y. No smaller pair of numbers has a ratio
// that's as close to √2 as these two have.
const diagonal = 13_860

// A direction, in eighths of a turn clockwise from the x axis.
pub type Heading = Int where 0 <= it < 8

pub fn turned(heading: Heading, eighths: i8) -> Heading { (heading + eighths).floor_mod(8) }

pub data Point { x: Int, y: Int }

pub const halves_per_cm = 2 * units_per_cm

// How far one spot is from another, in halves of a unit. Those can give just where a centered sofa
// stands, so that a tie between two moves from there is really a tie.
pub data Offset { x: Int, y: Int }

table one_cm(heading: Heading) -> Point {
  0 => Point { x: units_per_cm, y: 0 }
  1 => Point { x: diagonal, y: diagonal }
  2 => Point { x: 0, y: units_per_cm }
  3 => Point { x: -diagonal, y: diagonal }
  4 => Point { x: -units_per_cm, y: 0 }
  5 => Point { x: -diagonal, y: -diagonal }
  6 => Point { x: 0, y: -units_per_cm }
  7 => Point { x: diagonal, y: -diagonal }
}

// The space between two pieces is some centimeters of one heading, less some of a heading that's
// 45° from it, and no sofa has 100 m of either. Its sign is the same whichever of the two lies
// along an axis. A diagonal is rounded up one way and down the other, so that's also its true sign.
pub proof fn rounding_never_decides_an_overlap(ahead: Int, aslant: Int) {
  require 0 <= ahead <= 10_000 and 0 <= aslant <= 10_000

  spec along_x = ahead * one_cm(0).x - aslant * one_cm(1).x
  spec along_diagonal = ahead * (one_cm(1).x + one_cm(1).y) - aslant * one_cm(0).x
  claim (along_x < 0) == (along_diagonal < 0) and (along_x > 0) == (along_diagonal > 0)
}

// Where one side of a piece stands. `back` is its back corner, and `heading` is the way that the
// chain runs as it crosses that side from left to right.
pub data Edge { back: Point, heading: Heading }

pub fn Edge.at_origin(heading: Heading) -> Edge { Edge { back: Point { x: 0, y: 0 }, heading } }

// The point that's this many centimeters along the chain, and this many toward the front.
pub fn Edge.point(self, along: i16, forward: i16) -> Point {
  claim result.x == @x_at(along, forward) and result.y == @y_at(along, forward)

  step = one_cm(@heading)
  Point {
    x: @back.x + along * step.x - forward * step.y,
    y: @back.y + along * step.y + forward * step.x,
  }
}

pub spec fn Edge.x_at(self, along: Int, forward: Int) -> Int {
  @back.x + along * one_cm(@heading).x - forward * one_cm(@heading).y
}

pub spec fn Edge.y_at(self, along: Int, forward: Int) -> Int {
  @back.y + along * one_cm(@heading).y + forward * one_cm(@heading).x
}

// Reflects the edge in the line where 2 * x == `axis`.
pub fn Edge.reflected(self, axis: Int) -> Edge {
  claim result.is_reflection_of(self, axis)

  Edge { back: Point { x: axis - @back.x, y: @back.y }, heading: (8 - @heading) % 8 }
}

pub spec fn Edge.is_reflection_of(self, other: Edge, axis: Int) -> Bool {
  @back.x == axis - other.back.x and @back.y == other.back.y and @heading == (8 - other.heading) % 8
}

pub proof fn points_reflect(edge: Edge, image: Edge, axis: Int, along: Int, forward: Int) {
  require image.is_reflection_of(edge, axis)
  claim image.x_at(-along, forward) == axis - edge.x_at(along, forward)
  claim image.y_at(-along, forward) == edge.y_at(along, forward)
}

pub data Span { low: Int, high: Int }

fn Span.joined(self, other: Span) -> Span {
  Span { low: min(@low, other.low), high: max(@high, other.high) }
}

fn Span.shifted(self, step: Int) -> Span { Span { low: @low + step, high: @high + step } }

fn Span.is_clear_of(self, other: Span) -> Bool { @high <= other.low or other.high <= @low }

fn Span.distance_to(self, other: Span) -> Int { max(0, max(other.low - @high, @low - other.high)) }

pub spec fn Span.holds(self, other: Span) -> Bool { @low <= other.low and other.high <= @high }

spec fn Span.is_reflection_of(self, other: Span, axis: Int) -> Bool {
  @low == axis - other.high and @high == axis - other.low
}

// It's rounded up, so that a sofa never needs more room than the page says.
pub fn Span.whole_cm(self) -> Int { (@high - @low).ceil_div(units_per_cm) }

// A patch of floor with up to eight sides, each of which runs along a heading. It's all the points
// whose x, y, x + y and x - y are within these spans.
pub data Patch { x: Span, y: Span, sum: Span, difference: Span }

pub fn Patch.at(point: Point) -> Patch {
  (sum, difference) = (point.x + point.y, point.x - point.y)
  Patch {
    x: Span { low: point.x, high: point.x },
    y: Span { low: point.y, high: point.y },
    sum: Span { low: sum, high: sum },
    difference: Span { low: difference, high: difference },
  }
}

// The smallest patch that holds both.
pub fn Patch.joined(self, other: Patch) -> Patch {
  claim every point: Point {
    if @surrounds(point) or other.surrounds(point) { result.surrounds(point) }
  }

  Patch {
    x: @x.joined(other.x),
    y: @y.joined(other.y),
    sum: @sum.joined(other.sum),
    difference: @difference.joined(other.difference),
  }
}

pub fn Patch.shifted(self, step: Point) -> Patch {
  Patch {
    x: @x.shifted(step.x),
    y: @y.shifted(step.y),
    sum: @sum.shifted(step.x + step.y),
    difference: @difference.shifted(step.x - step.y),
  }
}

pub spec fn Patch.is_reflection_of(self, other: Patch, axis: Int) -> Bool {
  @y == other.y
    and @x.is_reflection_of(other.x, axis)
    and @sum.is_reflection_of(other.difference, axis)
    and @difference.is_reflection_of(other.sum, axis)
}

// Whether the point is inside the patch, and not just on its border.
pub spec fn Patch.surrounds(self, point: Point) -> Bool {
  @x.low < point.x < @x.high
    and @y.low < point.y < @y.high
    and @sum.low < point.x + point.y < @sum.high
    and @difference.low < point.x - point.y < @difference.high
}

pub spec fn Patch.holds(self, other: Patch) -> Bool {
  @x.holds(other.x)
    and @y.holds(other.y)
    and @sum.holds(other.sum)
    and @difference.holds(other.difference)
}

// Patches that only touch are clear of each other.
pub fn Patch.is_clear_of(self, other: Patch) -> Bool {
  claim if result {
    every point: Point { not (@surrounds(point) and other.surrounds(point)) }
  }

  @x.is_clear_of(other.x)
    or @y.is_clear_of(other.y)
    or @sum.is_clear_of(other.sum)
    or @difference.is_clear_of(other.difference)
}

// Whether the patches overlap, once this one has been shifted.
pub spec fn Patch.overlaps_after(self, right: Int, forward: Int, other: Patch) -> Bool {
  @x.overlaps_after(right, other.x)
    and @y.overlaps_after(forward, other.y)
    and @sum.overlaps_after(right + forward, other.sum)
    and @difference.overlaps_after(right - forward, other.difference)
}

spec fn Span.overlaps_after(self, step: Int, other: Span) -> Bool {
  @low + step < other.high and other.low < @high + step
}

// Whether the patches are less than `cm` apart: across the sides of each, and corner to corner.
// Proofs use this in place of `whole_cm_to`, since its sums can't overflow.
pub spec fn Patch.is_within(self, cm: Int, other: Patch) -> Bool {
  straight = max(space_between(@x, other.x), space_between(@y, other.y))
  aslant = max(space_between(@sum, other.sum), space_between(@difference, other.difference))
  is_shorter(straight, aslant, cm)
}

spec fn space_between(one: Span, other: Span) -> Int {
  max(0, max(other.low - one.high, one.low - other.high))
}

spec fn is_shorter(straight: Int, aslant: Int, cm: Int) -> Bool {
  (limit, sideways) = (2 * diagonal * diagonal * (cm * cm), aslant - straight)
  if sideways <= 0 { return straight * straight < limit }
  if sideways >= straight { return aslant * aslant < 2 * limit }
  straight * straight + sideways * sideways < limit
}

// The least distance between two patches, rounded down.
pub fn Patch.whole_cm_to(self, other: Patch) -> Int {
  claim every cm in 0..=10_000 { (result < cm) == @is_within(cm, other) }

  whole_cm_across(
    straight: max(@x.distance_to(other.x), @y.distance_to(other.y)),
    aslant: max(@sum.distance_to(other.sum), @difference.distance_to(other.difference)),
  )
}

// The length of the shortest step whose x is at least `straight`, and whose x + y is at least
// `aslant`. It runs along the axis, along the diagonal, or else from one corner to another.
fn whole_cm_across(straight: Int, aslant: Int) -> Int {
  require straight >= 0 and aslant >= 0
  claim every cm in 0..=10_000 { (result < cm) == is_shorter(straight, aslant, cm) }

  sideways = max(0, aslant - straight)
  squared = if sideways < straight {
    straight * straight + sideways * sideways
  } else {
    aslant * aslant / 2
  }

  // A diagonal's centimeter is a hair the shorter, so by that one, 60 cm is 60 at every heading.
  (squared / (2 * diagonal * diagonal)).isqrt()
}
