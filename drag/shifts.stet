// Says which shifts an edit has to list. Only claims use it.
import ../machine/program { Span }
import ../machine/shapes { Shape, Shift }
import ../machine/slide { Offset, is_slid }

// A shift for each shape that differs, from `start` up to `end`, but for one.
pub spec fn shifts_between(
  before: [Shape],
  after: [Shape],
  start: Int,
  end: Int,
  except: Int,
) -> [Shift] {
  decreases end - start

  if end <= start { return [] }
  last = end - 1
  earlier = shifts_between(before, after, start, last, except)
  if last != except
      and after.get(last) is some(to)
      and before.get(last) != to
      and last <= u32.max_value() {
    earlier + [Shift { shape: u32(last), to }]
  } else {
    earlier
  }
}

// Whether some shifts are those of every shape in a span but one, each slid by the same offset.
pub spec fn is_slid_run(
  shifts: [Shift],
  before: [Shape],
  span: Span,
  except: u32,
  offset: Offset,
) -> Bool {
  span.start <= span.end <= before.size
    and shifts.size == span.end - span.start - Int(span.has(except))
    and every i, shift in shifts {
      shift.shape == span.start + i + Int(span.start <= except <= span.start + i)
        and is_slid(shift.to, before[shift.shape], offset, 1)
    }
}

pub proof fn shifts_are_exact(before: [Shape], after: [Shape], end: Int, except: Int) {
  spec shifts = shifts_between(before, after, 0, end, except)

  require 0 <= end <= after.size, after.size == before.size, end <= u32.max_value() + 1
  decreases end

  claim every j, shift in shifts {
    shift.shape < end
      and shift.shape != except
      and shift.to == after[shift.shape]
      and shift.to != before[shift.shape]
      and every i in 0..j { shifts[i].shape < shift.shape }
  }

  claim every shape in 0..end {
    shape == except or after[shape] == before[shape] or shifts.any(shift => shift.shape == shape)
  }

  if end > 0 { shifts_are_exact(before, after, end - 1, except) }
}

pub proof fn shifts_join(
  before: [Shape],
  after: [Shape],
  start: Int,
  middle: Int,
  end: Int,
  except: Int,
) {
  require start <= middle <= end
  decreases end - middle
  claim shifts_between(before, after, start, end, except)
    == shifts_between(before, after, start, middle, except)
      + shifts_between(before, after, middle, end, except)

  if middle < end { shifts_join(before, after, start, middle, end - 1, except) }
}

pub proof fn no_shifts(before: [Shape], after: [Shape], start: Int, end: Int, except: Int) {
  require every shape in start..end { shape == except or after.get(shape) == before.get(shape) }
  decreases end - start
  claim shifts_between(before, after, start, end, except).is_empty()

  if start < end { no_shifts(before, after, start, end - 1, except) }
}

pub proof fn slid_run_is_shifts(
  shifts: [Shift],
  before: [Shape],
  after: [Shape],
  span: Span,
  except: u32,
  offset: Offset,
) {
  require is_slid_run(shifts, before, span, except, offset),
    offset != [0; 4],
    after.size == before.size
  require every shape in span.start..span.end {
    shape == except or is_slid(after[shape], before[shape], offset, 1)
  }

  decreases span.end
  claim shifts == shifts_between(before, after, span.start, span.end, except)

  if span.start < span.end {
    earlier = shifts[..shifts.size - Int(span.end - 1 != except)]
    slid_run_is_shifts(earlier, before, after, Span { ..span, end: span.end - 1 }, except, offset)
  }
}
