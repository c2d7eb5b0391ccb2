// What each kind of piece adds to a list of shifts.
part of patch

// Whether `now` is `was`, and then the shifts of a span of shapes.
spec fn adds(
  was: [Shift],
  now: [Shift],
  before: [Shape],
  after: [Shape],
  start: Int,
  end: Int,
) -> Bool {
  every except: u32 {
    if not start <= except < end {
      now == was + shifts_between(before, after, start, end, except)
    }
  }
}

spec fn adds_slid(was: [Shift], now: [Shift], before: [Shape], span: Span, offset: Offset) -> Bool {
  span.end <= before.size
    and now.size == was.size + span.end - span.start
    and every i in was.size..now.size {
      now[i].shape == span.start + i - was.size
        and is_slid(now[i].to, before[now[i].shape], offset, 1)
    }
}

spec fn are_slid_where(
  after: [Shape],
  before: [Shape],
  span: Span,
  offset: Offset,
  mask: Mask,
) -> Bool {
  every shape in span.start..span.end {
    after.get(shape) is some(to)
      and before.get(shape) is some(from)
      and is_slid(to, from, offset, Int(mask.has(shape)))
  }
}

spec fn are_slid_by_site(
  after: [Shape],
  before: [Shape],
  span: Span,
  sites: [u32],
  offsets: [Offset],
) -> Bool {
  every shape in span.start..span.end {
    after.get(shape) is some(to)
      and before.get(shape) is some(from)
      and sites.get(shape) is some(site)
      and offsets.get(site) is some(offset)
      and is_slid(to, from, offset, 1)
  }
}

spec fn are_redrawn(after: [Shape], span: Span, redrawn: [Shape]) -> Bool {
  every shape in span.start..span.end { after.get(shape) == redrawn.get(shape - span.start) }
}

// `skipped` counts the repeated shapes that come before the span.
spec fn are_repeated(
  after: [Shape],
  span: Span,
  period: [Shape],
  step: Offset,
  skipped: Size,
) -> Bool {
  period.size > 0 and every shape in span.start..span.end {
    along = skipped + shape - span.start
    after.get(shape) is some(to)
      and is_slid(to, period[along % period.size], step, along / period.size + 1)
  }
}
