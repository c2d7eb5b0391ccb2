import random

test "a mask has the shapes that it was given, and so does a copy from any cut" (seed: Int) {
  var rng = random.new(seed), masks = Masks.new(), copies = Masks.new()
  for _ in 0..2 {
    first = u32(rng.below(100))
    var shapes = Span { start: first, end: first + u32(rng.below(64)) }
    var sliding = List.filled_by(shapes.size(), i => first + i)
    id = masks.add_full(shapes)
    for _ in 0..rng.between(1, 12) {
      start = shapes.end + u32(rng.below(12))
      shapes.end = start + u32(rng.between(1, 30))
      masks.extend_last(id, first, Span { ..shapes, start })
      for shape in start..shapes.end { sliding.push(shape) }
    }

    mask = masks.get(id, shapes)
    expect mask.count() == sliding.size
    for shape in 0..shapes.end { expect mask.has(shape) == sliding.has(shape) }

    from = u32(rng.between(first, shapes.end))
    rest = Span { ..shapes, start: mask.next_cut(from) }
    expect from <= rest.start <= min(from + 63, shapes.end)
    if rest.size() == 0 { continue }
    copy_id = copies.add_copy(mask.after(rest.start))
    copied = copies.get(copy_id, rest)
    expect copied.count() == sliding.count(shape => shape >= rest.start)
    for shape in rest.start..rest.end { expect copied.has(shape) == sliding.has(shape) }
  }
}
