// What one file has in it, and what the dialog says of that. An export takes one of two routes.
//
//            Fine, with three decimals             Coarse, with fewer
//   Numbers  Are rounded as any float is.          Go up from a half, or from a hair under one.
//   Paths    Have every piece of the drawing.      Drop what rounds away, and halve what strays.
//   Inset    Was checked when it was found sound.  Is checked again, and may be left out.
//   Size     Has two decimals, as in the panel.    Is the file's own.
//   Counts   Are of the drawing's pieces.          Are of the file's, so each half counts.
import ./decimals { Decimals, FewDecimals, Precision }
import ./drawing { Drawing }
import ./formats { Figure, Format }
import ./grid { Grid, Segment }
import ./inset { Cause }
import ./overhang { sticks_out }
import ./piece { Piece }
import ./redrawing { is_simple, redrawn }
import ./segments { coarse_segments, fine_segments }
import ./words { size_text }

// How far a file's path may be from the exact one, with 0, 1 or 2 decimals.
const widest_stray = [1.5, 0.15, 0.015]

// `count` is such as "4 lines and 1 arc".
pub data FilePath { segments: List<Segment>, count: Text }

pub type FileInset = off | written(FilePath) | flagged(Cause) | damaged(Damage, FewDecimals)

// What fewer decimals would do to a sound inset.
pub table Damage | message: Str {
  closed_up      | "the border would cross itself or close up."
  sticking_out   | "the inset would stick out of the outline."
}

pub type Export {
  format: Format,
  grid: Grid,
  drawing: Drawing,
  pub readonly size: Text,
  pub readonly outer: FilePath,
  pub readonly inner: FileInset,
}

pub fn Export.new(drawing: Drawing, format: Format, decimals: Decimals) -> Export {
  claim result.grid.precision == Precision.of(decimals)
  claim identical(result.outer.segments, segments_for(drawing.outer, result.grid))

  // A flagged inset is never let in, and the file says why it has none.
  claim if drawing.inner is none {
    if drawing.flag is some(cause) {
      result.inner is :flagged(it) and it == cause
    } else {
      result.inner is :off
    }
  }

  // A sound one is only left out if fewer decimals would spoil it, and never without a reason.
  claim if drawing.inner is some(path) {
    segments = segments_for(path.pieces, result.grid)
    drawn = redrawn(segments, result.grid)
    is_inside = not sticks_out(drawn, redrawn(result.outer.segments, result.grid))
    if decimals == 3 or (is_simple(drawn) and is_inside) {
      result.inner is :written(inner) and identical(inner.segments, segments)
    } else {
      result.inner is :damaged(_, _)
    }
  }

  match Precision.of(decimals) {
    :fine => fine_export(drawing, format)
    :coarse(few) => coarse_export(drawing, format, few)
  }
}

spec fn segments_for(path: [Piece], grid: Grid) -> List<Segment> {
  match grid.precision {
    :fine => fine_segments(path, grid.notation)
    :coarse(decimals) => coarse_segments(path, grid, widest_stray[decimals])
  }
}

fn fine_export(drawing: Drawing, format: Format) -> Export {
  grid = Grid(format.notation(), drawing.bounds, :fine)
  inner = match drawing.inner {
    some(path) => FileInset.written(fine_path(path.pieces, grid))
    none => why_no_inset(drawing)
  }

  size = size_text(drawing.bounds.extent())
  Export { format, grid, drawing, size, outer: fine_path(drawing.outer, grid), inner }
}

fn fine_path(pieces: [Piece], grid: Grid) -> FilePath {
  FilePath { segments: fine_segments(pieces, grid.notation), count: count_pieces(pieces) }
}

fn coarse_export(drawing: Drawing, format: Format, decimals: FewDecimals) -> Export {
  grid = Grid(format.notation(), drawing.bounds, :coarse(decimals))
  outer = coarse_path(drawing.outer, grid, decimals)
  inner = match drawing.inner {
    some(path) => checked(coarse_path(path.pieces, grid, decimals), outer, grid, decimals)
    none => why_no_inset(drawing)
  }

  (width, height) = grid.width_and_height(drawing.bounds.extent())
  Export { format, grid, drawing, size: "{width} × {height} px", outer, inner }
}

fn coarse_path(pieces: [Piece], grid: Grid, decimals: FewDecimals) -> FilePath {
  segments = coarse_segments(pieces, grid, widest_stray[decimals])
  count = count_pieces(segments.map(segment => segment.piece))
  FilePath { segments, count }
}

// The inset, unless another program would draw it damaged.
fn checked(take inner: FilePath, outer: FilePath, grid: Grid, decimals: FewDecimals) -> FileInset {
  drawn = redrawn(inner.segments, grid)
  if not is_simple(drawn) { return :damaged(:closed_up, decimals) }
  if sticks_out(drawn, redrawn(outer.segments, grid)) { return :damaged(:sticking_out, decimals) }
  :written(inner)
}

fn why_no_inset(drawing: Drawing) -> FileInset {
  if drawing.flag is some(cause) { :flagged(cause) } else { :off }
}

fn count_pieces(pieces: [Piece]) -> Text {
  arcs = pieces.count(piece => piece is :arc(_))
  "{(pieces.size - arcs).with_noun("line", "lines")} and {arcs.with_noun("arc", "arcs")}"
}

pub fn Export.text(self) -> Text {
  @format.text(Figure {
    grid: @grid,
    extent: @drawing.bounds.extent(),
    outer: @outer.segments,
    inner: if @inner is :written(path) { path.segments[..] } else { none },
  })
}

// The exact shape, with its inset only if the file has it.
pub fn Export.picture(self) -> Drawing {
  if @inner is :written(_) { @drawing } else { Drawing { ..@drawing, inner: none } }
}
