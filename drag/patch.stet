// Describes how a drawing would change, in far less space than a list of its shifts.
import ../machine/drawing { Drawing }
import ../machine/program { Span }
import ../machine/repeats { Repeat }
import ../machine/shapes { Shape, Shift }
import ../machine/slide { Offset, scaled, slid }

pub type Change =
  | slid(Offset)       // The offset isn't zero.
  | slid_by_site(u32)  // The sites' offsets begin at this position in the patch's.
  | redrawn(u32)       // The shapes begin at this position in the patch's.
  | repeated(Repeat)

pub data Piece { shapes: Span, change: Change }

// The pieces are in drawing order, and a shape that's in none of them stays as it is.
pub data Patch { drawing: read Drawing, pieces: [Piece], offsets: [Offset], redrawn: [Shape] }

// Returns what one shape becomes.
pub fn Patch.shape(self, shape: u32) -> Shape {
  before = @drawing.shapes[shape]
  piece = @pieces.get(@pieces.partition_point(each => each.shapes.end <= shape)) else return before
  if shape < piece.shapes.start { return before }

  match piece.change {
    :slid(offset) => slid(before, offset)
    :slid_by_site(at) => slid(before, @offsets[at + @drawing.sites[shape]])
    :repeated(repeat) => {
      (at, size) = (Int(shape - piece.shapes.start), Int(repeat.period.size()))
      offset = scaled(repeat.offset, at / size + 1) else panic("a repeat stays narrow")
      slid(@redrawn[repeat.period.start + at % size], offset)
    }
    :redrawn(at) => @redrawn[at + (shape - piece.shapes.start)]
  }
}

// Adds the shifts of some of a piece's shapes, but for one.
pub inline fn Patch.add_span(
  self,
  edit shifts: List<Shift>,
  piece: Piece,
  shapes: Span,
  except: u32,
) {
  var rest = shapes
  if shapes.has(except) {
    @add_shifts(edit shifts, piece, Span { ..shapes, end: except })
    rest.start = except + 1
  }

  if rest.start < rest.end { @add_shifts(edit shifts, piece, rest) }
}

fn Patch.add_shifts(self, edit shifts: List<Shift>, piece: Piece, span: Span) {
  before = @drawing.shapes[span.start..span.end]
  match piece.change {
    :slid(offset) => add_slid(edit shifts, span.start, before, offset)
    :slid_by_site(at) => {
      add_slid_by_site(
        edit shifts,
        span.start,
        before,
        @drawing.sites[span.start..span.end],
        @offsets[at..],
      )
    }
    :repeated(repeat) => {
      period = @redrawn[repeat.period.start..repeat.period.end]
      add_repeated(
        edit shifts,
        span.start,
        before,
        period,
        repeat.offset,
        span.start - piece.shapes.start,
      )
    }
    :redrawn(at) => {
      add_changed(
        edit shifts,
        span.start,
        before,
        @redrawn[at + (span.start - piece.shapes.start)..][..before.size],
      )
    }
  }
}

fn add_slid(edit shifts: List<Shift>, first: u32, before: [Shape], offset: Offset) {
  require first + before.size <= u32.max_value()

  if offset[0] == 0 and offset[2] == 0 {
    for i, shape in before {
      shifts.push(Shift { shape: u32(first + i), to: slid(shape, [0, offset[1], 0, offset[3]]) })
    }
  } else {
    for i, shape in before {
      shifts.push(Shift { shape: u32(first + i), to: slid(shape, offset) })
    }
  }
}

fn add_slid_by_site(
  edit shifts: List<Shift>,
  first: u32,
  before: [Shape],
  sites: [u32],
  offsets: [Offset],
) {
  require first + before.size <= u32.max_value(), sites.size == before.size

  for i, shape in before {
    offset = offsets[sites[i]]
    if (offset[0] | offset[1] | offset[2] | offset[3]) != 0 {
      shifts.push(Shift { shape: u32(first + i), to: slid(shape, offset) })
    }
  }
}

fn add_changed(edit shifts: List<Shift>, first: u32, before: [Shape], after: [Shape]) {
  require first + before.size <= u32.max_value(), after.size == before.size

  for i, to in after {
    if to != before[i] { shifts.push(Shift { shape: u32(first + i), to }) }
  }
}

fn add_repeated(
  edit shifts: List<Shift>,
  first: u32,
  before: [Shape],
  period: [Shape],
  step: Offset,
  skipped: Int,
) {
  require first + before.size <= u32.max_value()

  var offset = scaled(step, skipped / period.size + 1) else panic("a repeat stays narrow")
  if period is [only] {
    var to = slid(only, offset)
    for i, shape in before {
      if i > 0 { to = slid(to, step) }
      if to != shape { shifts.push(Shift { shape: u32(first + i), to }) }
    }

    return
  }

  var from = skipped % period.size
  for i, shape in before {
    if from == period.size {
      from = 0
      for k in 0..4 { offset[k] += step[k] }
    }

    to = slid(period[from], offset)
    from += 1
    if to != shape { shifts.push(Shift { shape: u32(first + i), to }) }
  }
}
