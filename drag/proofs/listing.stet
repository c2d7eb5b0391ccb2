// Why a list is right, whether its shifts were made, copied or put off.
part of listing

spec fn Source.is_in(self, list: [Shift], before: [Shape], except: u32, offset: Offset) -> Bool {
  end = @at + @shapes.end - @shapes.start - Int(@shapes.has(except))
  @at <= end <= list.size and is_slid_run(list[@at..end], before, @shapes, except, offset)
}

spec fn Unfinished.can_finish(self, lists: [List<Shift>], whole: [List<Shift>]) -> Bool {
  @place < whole.size
    and @list < lists.size
    and @span.start < @span.end <= lists[@list].size
    and @shifts + lists[@list][@span.start..@span.end] == whole[@place]
}

// Whether these are the shifts of a patch's first few pieces.
spec fn has_listed(shifts: [Shift], patch: Patch, count: Int, except: u32) -> Bool {
  0 <= count <= patch.pieces.size and every after: List<Shape> {
    end = if count == 0 { 0 } else { Int(patch.pieces[count - 1].shapes.end) }
    if patch.gives(after) {
      shifts == shifts_between(patch.drawing.shapes, after, 0, end, except)
    }
  }
}

proof fn lists_next_piece(was: [Shift], now: [Shift], patch: Patch, number: Int, except: u32) {
  spec before = patch.drawing.shapes
  spec piece = patch.pieces[number]

  require 0 <= number < patch.pieces.size,
    has_listed(was, patch, number, except),
    was.is_prefix_of(now)
  require (piece.effect is :slid(offset)
      and is_slid_run(now[was.size..], before, piece.shapes, except, offset))
    or every after: List<Shape> {
      if patch.gives(after) {
        now == was + shifts_between(before, after, piece.shapes.start, piece.shapes.end, except)
      }
    }

  claim has_listed(now, patch, number + 1, except)

  end = if number == 0 { 0 } else { Int(patch.pieces[number - 1].shapes.end) }
  prove every after: List<Shape> {
    if patch.gives(after) {
      now == shifts_between(before, after, 0, piece.shapes.end, except)
    }
  } by {
    no_shifts(before, after, end, piece.shapes.start, except)
    shifts_join(before, after, 0, end, piece.shapes.start, except)
    shifts_join(before, after, 0, piece.shapes.start, piece.shapes.end, except)
    if piece.effect is :slid(offset)
        and is_slid_run(now[was.size..], before, piece.shapes, except, offset) {
      slid_run_is_shifts(now[was.size..], before, after, piece.shapes, except, offset)
    }
  }
}

proof fn lists_all(shifts: [Shift], patch: Patch, except: u32) {
  spec before = patch.drawing.shapes

  require has_listed(shifts, patch, patch.pieces.size, except)

  claim every after: List<Shape> {
    if patch.gives(after) {
      shifts == shifts_between(before, after, 0, after.size, except)
    }
  } by {
    end = Int(patch.pieces.last()?.shapes.end else 0)
    no_shifts(before, after, end, after.size, except)
    shifts_join(before, after, 0, end, after.size, except)
  }
}
