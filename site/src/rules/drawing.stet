// What goes into an export. Each format is written from a Drawing and nothing else.
import ./crossings { SimplePath }
import ./inset { Cause, Inset }
import ./outline { Outline }
import ./piece { Piece, bounds_of }
import ./point { Bounds }

// `flag` is why there's no inner path, unless the border's width is 0.
pub data Drawing { outer: List<Piece>, inner: SimplePath?, flag: Cause?, bounds: Bounds }

pub fn Drawing.new(outline: Outline, inset: Inset) -> Drawing {
  // A flagged inset is left out, and a sound one never is.
  claim (result.inner is not none) == (inset is :sound(_))
  claim if inset is :sound(path) { identical(result.inner, some(path)) }
  claim if inset is :flagged(flaw) { result.flag == flaw.cause } else { result.flag is none }

  // The outline is the fitted one, whatever became of the inset.
  claim identical(result.outer, outline.pieces().filter(piece => piece.is_visible()))

  // The exports round from these bounds, and so did the search that found the inset sound.
  claim identical(result.bounds, bounds_of(outline.pieces()))

  Drawing {
    outer: outline.pieces().filter(piece => piece.is_visible()),
    inner: if inset is :sound(path) { path } else { none },
    flag: if inset is :flagged(flaw) { flaw.cause } else { none },
    bounds: bounds_of(outline.pieces()),
  }
}
