// Describes how a drawing would change, in far less space than a list of its shifts.
import ../machine/drawing { Drawing }
import ../machine/program { Span }
import ../machine/shapes { Shape, Shift }
import ../machine/slide { Offset }

pub type Change =
  | slid(Offset)       // The offset isn't zero.
  | slid_by_site(u32)  // The sites' offsets begin at this position in the patch's.
  | redrawn(u32)       // The shapes begin at this position in the patch's.

pub data Piece { shapes: Span, change: Change }

// The pieces are in drawing order, and a shape that's in none of them stays as it is.
pub data Patch { drawing: read Drawing, pieces: [Piece], offsets: [Offset], redrawn: [Shape] }

// Returns what one shape becomes.
pub fn Patch.shape(self, shape: u32) -> Shape {
  before = @drawing.shapes[shape]
  piece = @pieces.get(@pieces.partition_point(each => each.shapes.end <= shape)) else return before
  if shape < piece.shapes.start { return before }

  match piece.change {
    :slid(offset) => slid(before, offset)
    :slid_by_site(at) => slid(before, @offsets[at + @drawing.sites[shape]])
    :redrawn(at) => @redrawn[at + (shape - piece.shapes.start)]
  }
}

// Lists the shapes that would be different, but for one.
pub fn Patch.shifts(self, except: u32) -> List<Shift> {
  var shifts = List<Shift>()
  shifts.reserve_exact(@pieces.sum(piece => Int(piece.shapes.end - piece.shapes.start)))
  for piece in @pieces {
    Span { start, end } = piece.shapes
    if start <= except < end {
      @add_shifts(edit shifts, piece, start, except)
      @add_shifts(edit shifts, piece, except + 1, end)
    } else {
      @add_shifts(edit shifts, piece, start, end)
    }
  }

  shifts
}

fn Patch.add_shifts(self, edit shifts: List<Shift>, piece: Piece, start: u32, end: u32) {
  shapes = @drawing.shapes[start..end]
  match piece.change {
    :slid(offset) => for i, shape in shapes {
      shifts.push(Shift { shape: u32(start + i), to: slid(shape, offset) })
    }
    :slid_by_site(at) => for i, shape in shapes {
      offset = @offsets[at + @drawing.sites[start + i]]
      if offset != [0; 4] {
        shifts.push(Shift { shape: u32(start + i), to: slid(shape, offset) })
      }
    }
    :redrawn(at) => for i, to in @redrawn[at + (start - piece.shapes.start)..][..shapes.size] {
      if to != shapes[i] { shifts.push(Shift { shape: u32(start + i), to }) }
    }
  }
}

inline fn slid(shape: Shape, offset: Offset) -> Shape {
  Shape {
    label: shape.label,
    left: shape.left + offset[0],
    top: shape.top + offset[1],
    right: shape.right + offset[2],
    bottom: shape.bottom + offset[3],
  }
}
