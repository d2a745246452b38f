// What goes into an export. Each format is written from a Drawing and nothing else.
import ./crossings { SimplePath }
import ./inset { Inset }
import ./outline { Outline }
import ./piece { Piece, bounds_of }
import ./point { Bounds }

pub data Drawing { outer: List<Piece>, inner: SimplePath?, bounds: Bounds }

pub fn Drawing.new(outline: Outline, inset: Inset) -> Drawing {
  // A flagged inset is left out, and a sound one never is.
  claim (result.inner is not none) == (inset is :sound(_))
  claim if inset is :sound(path) { identical(result.inner, some(path)) }

  // The outline is the fitted one, whatever became of the inset.
  claim identical(result.outer, outline.pieces().filter(piece => piece.is_visible()))

  // The exports round from these bounds, and so did the search that found the inset sound.
  claim identical(result.bounds, bounds_of(outline.pieces()))

  Drawing {
    outer: outline.pieces().filter(piece => piece.is_visible()),
    inner: if inset is :sound(path) { path } else { none },
    bounds: bounds_of(outline.pieces()),
  }
}

// Such as "4 lines and 1 arc".
pub fn count_pieces(pieces: [Piece]) -> Text {
  arcs = pieces.count(piece => piece is :arc(_))
  "{(pieces.size - arcs).with_noun("line", "lines")} and {arcs.with_noun("arc", "arcs")}"
}
