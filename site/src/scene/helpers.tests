import ../rules/floor { Patch, Span, to_cm }
import ./upholstery { Vector }

// The drawings are in floats, so this allows a tenth of a millimeter.
fn is_within(length: F64, span: Span) -> Bool {
  to_cm(span.low) - 0.01 <= length <= to_cm(span.high) + 0.01
}

pub fn is_over(point: Vector, patch: Patch) -> Bool {
  is_within(point.x, patch.x)
    and is_within(point.y, patch.y)
    and is_within(point.x + point.y, patch.sum)
    and is_within(point.x - point.y, patch.difference)
}
