// How prices, sizes and lists of pieces are written.
import ../rules/floor { Patch }
import ../rules/piece { Piece, extent }

pub fn dollars(amount: Int) -> Text { "${amount.with_commas()}" }

pub fn names_text(pieces: [Piece]) -> Text {
  pieces.map(piece => "{piece.module.kind.label}").join(", ")
}

pub fn size_text(pieces: [Piece]) -> Text {
  upright = width_by_depth(extent(pieces, :upright))
  reclined = width_by_depth(extent(pieces, :reclined))
  if reclined == upright { upright } else { "{upright}, or {reclined} reclined" }
}

fn width_by_depth(floor: Patch) -> Text { "{floor.x.whole_cm()} × {floor.y.whole_cm()} cm" }
