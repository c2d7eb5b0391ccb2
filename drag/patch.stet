// Describes how a drawing would change, in far less space than a list of its shifts.
import ../machine/drawing { Drawing }
import ../machine/program { Span }
import ../machine/repeats { Repeat }
import ../machine/shapes { Shape, Shift }
import ../machine/slide { Offset, is_slid, scaled, slid }
import ./masks { Mask, MaskId, Masks }
import ./shifts { is_slid_run, no_shifts, shifts_between, shifts_join, slid_run_is_shifts }

part proofs/patch

// What becomes of the shapes of a piece.
pub type Effect =
  | slid(Offset)                // The offset isn't zero.
  | slid_where(Offset, MaskId)  // Only the shapes in one of the patch's masks slide.
  | slid_by_site(u32)           // The sites' offsets begin at this position in the patch's.
  | redrawn(u32)                // The shapes begin at this position in the patch's.
  | repeated(Repeat)

pub data Piece { shapes: Span, effect: Effect }

// The pieces are in drawing order, and a shape that's in none of them stays as it is.
pub data Patch {
  drawing: read Drawing,
  pieces: [Piece],
  offsets: [Offset],
  masks: read Masks,
  redrawn: [Shape],
}

// Whether the patch turns its drawing's shapes into these.
pub spec fn Patch.gives(self, after: [Shape]) -> Bool {
  after.size == @drawing.shapes.size
    and (every j in 0..@pieces.size {
      @is_right_about(@pieces[j], after)
        and every i in 0..j { @pieces[i].shapes.end <= @pieces[j].shapes.start }
    })
    and every shape in 0..after.size {
      after[shape] == @drawing.shapes[shape]
        or @pieces.any(piece => piece.shapes.start <= shape < piece.shapes.end)
    }
}

pub spec fn Patch.is_right_about(self, piece: Piece, after: [Shape]) -> Bool {
  piece.shapes.start <= piece.shapes.end <= after.size
    and after.size == @drawing.shapes.size
    and piece.effect != :slid([0; 4])
    and every shape in piece.shapes.start..piece.shapes.end { @says(piece, shape, after[shape]) }
}

// Whether a piece says that one of its shapes becomes `to`.
pub spec fn Patch.says(self, piece: Piece, shape: Int, to: Shape) -> Bool {
  before = @drawing.shapes.get(shape) else return false
  along = shape - piece.shapes.start
  match piece.effect {
    :slid(offset) => is_slid(to, before, offset, 1)
    :slid_where(offset, id) => {
      is_slid(to, before, offset, Int(@masks.get(id, piece.shapes).has(shape)))
    }
    :slid_by_site(at) => {
      @drawing.sites.get(shape) is some(site)
        and @offsets.get(at + site) is some(offset)
        and is_slid(to, before, offset, 1)
    }
    :redrawn(at) => @redrawn.get(at + along) == to
    :repeated(repeat) => {
      size = Int(repeat.period.end) - repeat.period.start
      size > 0
        and @redrawn.get(repeat.period.start + along % size) is some(first)
        and is_slid(to, first, repeat.offset, along / size + 1)
    }
  }
}

// Returns what one shape becomes.
pub fn Patch.shape(self, shape: u32) -> Shape {
  claim every after: List<Shape> {
    if @gives(after) { after.get(shape) == result }
  }

  before = @drawing.shapes[shape]
  piece = @pieces.get(@pieces.partition_point(each => each.shapes.end <= shape)) else return before
  if shape < piece.shapes.start { return before }

  match piece.effect {
    :slid(offset) => slid(before, offset)
    :slid_where(offset, id) => {
      if @masks.get(id, piece.shapes).has(shape) { slid(before, offset) } else { before }
    }
    :slid_by_site(at) => slid(before, @offsets[at + @drawing.sites[shape]])
    :repeated(repeat) => {
      (at, size) = (Int(shape - piece.shapes.start), Int(repeat.period.size()))
      offset = scaled(repeat.offset, at / size + 1) else panic("a repeat stays narrow")
      slid(@redrawn[repeat.period.start + at % size], offset)
    }
    :redrawn(at) => @redrawn[at + (shape - piece.shapes.start)]
  }
}

// Whether each shape has the label that it had.
pub fn Patch.keeps_labels(self) -> Bool {
  @pieces.all(piece => {
    labels = @drawing.labels[piece.shapes.start..piece.shapes.end]
    match piece.effect {
      :slid(_) | :slid_where(_, _) | :slid_by_site(_) => true
      :redrawn(at) => have_labels(@redrawn[at..][..labels.size], labels)

      // The first repeat has to match, and the old labels have to go on repeating as it does.
      :repeated(Repeat { period, .. }) => {
        have_labels(@redrawn[period.start..period.end], labels[..period.size()])
          and labels[period.size()..] == labels[..labels.size - period.size()]
      }
    }
  })
}

// They nearly always match, so it's quicker not to stop at the first that doesn't.
fn have_labels(shapes: [Shape], labels: [u32]) -> Bool {
  require shapes.size == labels.size

  var differences: u32 = 0
  for i, shape in shapes { differences |= shape.label ^ labels[i] }
  differences == 0
}

// Adds the shifts of some of a piece's shapes, but for one.
pub inline fn Patch.add_span(
  self,
  edit shifts: List<Shift>,
  piece: Piece,
  shapes: Span,
  except: u32,
) {
  claim (old shifts).is_prefix_of(shifts)
  claim every after: List<Shape> {
    if @is_right_about(piece, after) and piece.shapes.holds(shapes) {
      shifts
        == old shifts + shifts_between(@drawing.shapes, after, shapes.start, shapes.end, except)
    }
  }

  claim if piece.effect is :slid(offset) and shapes.start <= shapes.end <= @drawing.shapes.size {
    is_slid_run(shifts[old shifts.size..], @drawing.shapes, shapes, except, offset)
  }

  var rest = shapes
  if shapes.has(except) {
    @add_shifts(edit shifts, piece, Span { ..shapes, end: except })
    rest.start = except + 1
  }

  if rest.start < rest.end { @add_shifts(edit shifts, piece, rest) }
  prove every after: List<Shape> {
    if shapes.has(except) {
      shifts_between(@drawing.shapes, after, shapes.start, shapes.end, except)
        == shifts_between(@drawing.shapes, after, shapes.start, except, except)
          + shifts_between(@drawing.shapes, after, except + 1, shapes.end, except)
    }
  } by {
    shifts_join(@drawing.shapes, after, shapes.start, except + 1, shapes.end, except)
  }
}

fn Patch.add_shifts(self, edit shifts: List<Shift>, piece: Piece, span: Span) {
  claim (old shifts).is_prefix_of(shifts) and span.start <= span.end <= @drawing.shapes.size
  claim every after: List<Shape> {
    every except: u32 {
      if @is_right_about(piece, after) and piece.shapes.holds(span) and not span.has(except) {
        shifts == old shifts + shifts_between(@drawing.shapes, after, span.start, span.end, except)
      }
    }
  }

  claim if piece.effect is :slid(offset) {
    adds_slid(old shifts, shifts, @drawing.shapes, span, offset)
  }

  before = @drawing.shapes[..]
  match piece.effect {
    :slid(offset) => add_slid(edit shifts, before, span, offset)
    :slid_where(offset, id) => {
      add_slid_where(edit shifts, before, span, offset, @masks.get(id, piece.shapes))
    }
    :slid_by_site(at) => add_slid_by_site(edit shifts, before, span, @drawing.sites, @offsets[at..])
    :repeated(repeat) => {
      period = @redrawn[repeat.period.start..repeat.period.end]
      add_repeated(
        edit shifts,
        before,
        span,
        period,
        repeat.offset,
        span.start - piece.shapes.start,
      )
    }
    :redrawn(at) => {
      add_changed(edit shifts, before, span, @redrawn[at + (span.start - piece.shapes.start)..])
    }
  }
}

fn add_slid(edit shifts: List<Shift>, before: [Shape], span: Span, offset: Offset) {
  require span.start <= span.end <= before.size
  claim (old shifts).is_prefix_of(shifts) and adds_slid(old shifts, shifts, before, span, offset)

  if offset[0] == 0 and offset[2] == 0 {
    for i, shape in before[span.start..span.end] {
      shifts.push(Shift {
        shape: u32(span.start + i),
        to: slid(shape, [0, offset[1], 0, offset[3]]),
      })
    }
  } else {
    for i, shape in before[span.start..span.end] {
      shifts.push(Shift { shape: u32(span.start + i), to: slid(shape, offset) })
    }
  }
}

fn add_slid_where(
  edit shifts: List<Shift>,
  before: [Shape],
  span: Span,
  offset: Offset,
  mask: Mask,
) {
  require span.start <= span.end <= before.size, offset != [0; 4]
  claim (old shifts).is_prefix_of(shifts)
  claim every after: List<Shape> {
    if are_slid_where(after, before, span, offset, mask) {
      adds(old shifts, shifts, before, after, span.start, span.end)
    }
  }

  for i, shape in before[span.start..span.end] {
    if mask.has(span.start + i) {
      shifts.push(Shift { shape: u32(span.start + i), to: slid(shape, offset) })
    }
  }
}

fn add_slid_by_site(
  edit shifts: List<Shift>,
  before: [Shape],
  span: Span,
  sites: [u32],
  offsets: [Offset],
) {
  require span.start <= span.end <= before.size, sites.size == before.size
  claim (old shifts).is_prefix_of(shifts)
  claim every after: List<Shape> {
    if are_slid_by_site(after, before, span, sites, offsets) {
      adds(old shifts, shifts, before, after, span.start, span.end)
    }
  }

  for i, shape in before[span.start..span.end] {
    offset = offsets[sites[span.start + i]]
    if (offset[0] | offset[1] | offset[2] | offset[3]) != 0 {
      shifts.push(Shift { shape: u32(span.start + i), to: slid(shape, offset) })
    }
  }
}

fn add_changed(edit shifts: List<Shift>, before: [Shape], span: Span, redrawn: [Shape]) {
  require span.start <= span.end <= before.size, span.end - span.start <= redrawn.size
  claim (old shifts).is_prefix_of(shifts)
  claim every after: List<Shape> {
    if are_redrawn(after, span, redrawn) {
      adds(old shifts, shifts, before, after, span.start, span.end)
    }
  }

  for i, shape in before[span.start..span.end] {
    if redrawn[i] != shape {
      shifts.push(Shift { shape: u32(span.start + i), to: redrawn[i] })
    }
  }
}

fn add_repeated(
  edit shifts: List<Shift>,
  before: [Shape],
  span: Span,
  period: [Shape],
  step: Offset,
  skipped: Size,
) {
  require span.start <= span.end <= before.size
  claim (old shifts).is_prefix_of(shifts)
  claim every after: List<Shape> {
    if are_repeated(after, span, period, step, skipped) {
      adds(old shifts, shifts, before, after, span.start, span.end)
    }
  }

  var offset = scaled(step, skipped / period.size + 1) else panic("a repeat stays narrow")
  if period is [only] {
    var to = slid(only, offset)
    for i, shape in before[span.start..span.end] {
      invariant (old shifts).is_prefix_of(shifts) and is_slid(to, only, step, skipped + max(i, 1))
      invariant every after: List<Shape> {
        if are_repeated(after, span, period, step, skipped) {
          adds(old shifts, shifts, before, after, span.start, span.start + i)
        }
      }

      if i > 0 { to = slid(to, step) }
      prove is_slid(to, only, step, skipped + i + 1)
      if to != shape { shifts.push(Shift { shape: u32(span.start + i), to }) }
    }

    return
  }

  var from = skipped % period.size
  spec var times = skipped / period.size + 1
  for i, shape in before[span.start..span.end] {
    invariant (old shifts).is_prefix_of(shifts)
    invariant 0 <= from <= period.size and skipped + i == (times - 1) * period.size + from
    invariant every k in 0..4 { offset[k] == times * step[k] }
    invariant every after: List<Shape> {
      if are_repeated(after, span, period, step, skipped) {
        adds(old shifts, shifts, before, after, span.start, span.start + i)
      }
    }

    if from == period.size {
      from = 0
      for k in 0..4 { offset[k] += step[k] }
      spec times += 1
    }

    to = slid(period[from], offset)
    prove from == (skipped + i) % period.size and times == (skipped + i) / period.size + 1
    from += 1
    if to != shape { shifts.push(Shift { shape: u32(span.start + i), to }) }
  }
}
