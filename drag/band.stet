// Bounds what a number can be while one constant sweeps across a window of values.
//
// A range alone forgets that two numbers move together, so it can't tell that
// `(page - logo) / 2 + logo / 2` stays put as `logo` changes, and a search would have to try every
// value. So a band also keeps the number between two parallel lines, whose slopes can cancel.
import ../machine/numbers { Number, Op, largest, smallest }

part proofs/band

must not panic

// The whole numbers from `least` to `most`.
pub data Range { least: Int, most: Int }

pub fn Range.has(self, n: Int) -> Bool { @least <= n <= @most }

pub fn Range.width(self) -> Int {
  require smallest <= @least <= largest, smallest <= @most <= largest

  @most - @least
}

// Returns the numbers that are in both ranges, unless there are none.
pub fn Range.overlap(self, other: Range) -> Range? {
  both = Range { least: max(@least, other.least), most: min(@most, other.most) }
  if both.least <= both.most { both } else { none }
}

// Whether another range is a part of this one, and isn't empty.
pub spec fn Range.holds(self, part: Range) -> Bool { @least <= part.least <= part.most <= @most }

// Whether it has only Numbers, and isn't empty.
pub fn Range.is_window(self) -> Bool { smallest <= @least <= @most <= largest }

// At a fraction s of the way across the window, the number is from `low + rise * s` to
// `high + rise * s`.
type Lines { rise: F64, low: F64, high: F64 }

// A band says nothing of the values at which the script would fault.
pub type Band { pub readonly range: Range, lines: Lines } where range.is_window()

pub fn Band.fixed(n: Number) -> Band { flat(Range { least: n, most: n }) }

// The band of the constant itself.
pub fn Band.sweep(window: Range) -> Band {
  require window.is_window()

  start = F64(window.least)
  Band { range: window, lines: padded(F64(window.width()), start, start) }
}

// A flat band says no more than its range does.
pub fn Band.is_flat(self) -> Bool { @lines.rise == 0.0 }

// Returns none only if the operation faults all across the window. If both operands are fixed, the
// answer is exact.
pub fn Band.apply(self, op: Op, other: Band) -> Band? {
  (a, b) = (@range, other.range)
  if a.width() == 0 and b.width() == 0 {
    return Band.fixed(try op.apply(Number(a.least), Number(b.least)))
  }

  match op {
    :add =>
      meet(Range { least: a.least + b.least, most: a.most + b.most }, @lines.plus(other.lines))
    :subtract =>
      meet(Range { least: a.least - b.most, most: a.most - b.least }, @lines.minus(other.lines))
    :multiply => product(self, other)
    :divide => quotient(self, other)
    :remainder => remainder(self, other)
    :min => if @is_at_most(other) {
      self
    } else if other.is_at_most(self) {
      other
    } else {
      flat(Range { least: min(a.least, b.least), most: min(a.most, b.most) })
    }
    :max => if @is_at_most(other) {
      other
    } else if other.is_at_most(self) {
      self
    } else {
      flat(Range { least: max(a.least, b.least), most: max(a.most, b.most) })
    }
    :less | :equal => flat(Range { least: 0, most: 1 })
  }
}

// Returns the band of `scale * self + offset`, in which only the sum has to be a Number.
pub fn Band.stretched(self, scale: Number, offset: Number) -> Band? {
  range = spanning(@range.least * scale + offset, @range.most * scale + offset)
  meet(range, @lines.times(F64(scale)).plus(Band.fixed(offset).lines))
}

// Stands for `scale` times the term at a position in some list.
pub data Part { term: u32, scale: Number }

// Returns the band of `offset` plus some parts, in which only the whole sum has to be a Number.
pub fn Band.sum(offset: Number, parts: [Part], terms: [Band]) -> Band? {
  require parts.all(part => part.term < terms.size)

  var least = i128(offset), most = i128(offset), lines = Band.fixed(offset).lines
  for done, Part { term, scale } in parts {
    invariant -(done + 1) * (1 << 62) <= least <= most <= (done + 1) * (1 << 62)

    range = spanning(terms[term].range.least * scale, terms[term].range.most * scale)
    (least, most) = (least + range.least, most + range.most)
    lines = lines.plus(terms[term].lines.times(F64(scale)))
  }

  if least > largest or most < smallest { return none }
  meet(Range { least: Int(max(least, smallest)), most: Int(min(most, largest)) }, lines)
}

// Solves the lines for `target`, and returns the part of the window where the number may equal it.
pub fn Band.narrow(self, window: Range, target: Int) -> Range? {
  require window.is_window()
  claim if result is some(rest) { @range.has(target) and window.holds(rest) }

  if not @range.has(target) { return none }
  if @is_flat() { return window }

  width = window.width()
  a = (F64(target) - @lines.high) / @lines.rise * F64(width)
  b = (F64(target) - @lines.low) / @lines.rise * F64(width)
  first = min(a, b).ceil().to_int_clamped(0, width + 1)
  last = max(a, b).floor().to_int_clamped(-1, width)
  if first > last {
    none
  } else {
    Range { least: window.least + first, most: window.least + last }
  }
}

fn product(a: Band, b: Band) -> Band? {
  if b.range.width() == 0 { return a.stretched(Number(b.range.least), 0) }
  if a.range.width() == 0 { return b.stretched(Number(a.range.least), 0) }
  range = products(a.range, b.range)
  meet(range, level(range))
}

fn products(a: Range, b: Range) -> Range {
  require a.is_window(), b.is_window()
  claim every x in a.least..=a.most {
    every y in b.least..=b.most { result.least <= x * y <= result.most }
  }

  corners(a, b, (x, y) => x * y)
}

fn quotient(a: Band, b: Band) -> Band? {
  range = try quotients(a.range, b.range)
  if b.range.width() > 0 { return meet(range, level(range)) }

  divisor = F64(b.range.least)
  rounding = padded(0.0, (1.0 - divisor.abs()) / divisor.abs(), 0.0)
  meet(range, a.lines.times(1.0 / divisor).plus(rounding))
}

fn remainder(a: Band, b: Band) -> Band? {
  whole = try quotients(a.range, b.range)
  range = Range { least: min(0, b.range.least + 1), most: max(0, b.range.most - 1) }
  if whole.least < whole.most { return flat(range) }
  meet(range, a.lines.minus(b.lines.times(F64(whole.least))))
}

// Returns none if the divisor can only be zero.
fn quotients(a: Range, divisor: Range) -> Range? {
  require a.is_window(), divisor.is_window()
  claim has_quotients(result, a, divisor)
  claim if result is some(range) { smallest <= range.least <= range.most <= -smallest }

  negative = quotients_of_one_sign(a, Range { ..divisor, most: min(divisor.most, -1) })
  positive = quotients_of_one_sign(a, Range { ..divisor, least: max(divisor.least, 1) })
  if negative is some(n) and positive is some(p) { hull(n, p) } else { negative else positive }
}

spec fn has_quotients(range: Range?, a: Range, divisor: Range) -> Bool {
  every x in a.least..=a.most {
    every y in divisor.least..=divisor.most {
      y == 0 or (range is some(bounds) and bounds.least <= x.floor_div(y) <= bounds.most)
    }
  }
}

fn quotients_of_one_sign(a: Range, divisor: Range) -> Range? {
  require a.is_window(), smallest <= divisor.least, divisor.most <= largest, not divisor.has(0)
  claim has_quotients(result, a, divisor)
  claim if result is some(range) { smallest <= range.least <= range.most <= -smallest }

  prove every x in a.least..=a.most {
    every y in divisor.least..=divisor.most { is_among_corners(x, y, a, divisor) }
  } by {
    follows_the_divisor(a.least, divisor.least, y, divisor.most)
    follows_the_divisor(a.most, divisor.least, y, divisor.most)
    follows_the_dividend(a.least, x, a.most, y)
  }

  if divisor.least > divisor.most { none } else { corners(a, divisor, (x, y) => x.floor_div(y)) }
}

// The range of a function that only rises or only falls as either argument grows.
inline fn corners(a: Range, b: Range, f: fn(Int, Int) -> Int) -> Range {
  hull(
    spanning(f(a.least, b.least), f(a.least, b.most)),
    spanning(f(a.most, b.least), f(a.most, b.most)),
  )
}

fn spanning(a: Int, b: Int) -> Range { Range { least: min(a, b), most: max(a, b) } }

fn hull(a: Range, b: Range) -> Range {
  Range { least: min(a.least, b.least), most: max(a.most, b.most) }
}

fn Band.is_at_most(self, other: Band) -> Bool {
  @range.most <= other.range.least or @lines.minus(other.lines).top() < 1.0
}

fn flat(range: Range) -> Band {
  require range.is_window()

  Band { range, lines: level(range) }
}

fn level(range: Range) -> Lines {
  Lines { rise: 0.0, low: F64(range.least), high: F64(range.most) }
}

// Combines a range with lines. Returns none if no Number is inside both.
fn meet(range: Range, lines: Lines) -> Band? {
  least = max(range.least, lines.bottom().ceil().to_int_clamped(smallest, largest + 1))
  most = min(range.most, lines.top().floor().to_int_clamped(smallest - 1, largest))
  if least > most { return none }

  // Lines that are further apart than the range are dropped, which also keeps them finite.
  both = Range { least, most }
  if lines.high - lines.low >= F64(both.width()) { flat(both) } else { Band { range: both, lines } }
}

fn Lines.bottom(self) -> F64 { @low + min(@rise, 0.0) }
fn Lines.top(self) -> F64 { @high + max(@rise, 0.0) }

fn Lines.plus(self, other: Lines) -> Lines {
  padded(@rise + other.rise, @low + other.low, @high + other.high)
}

fn Lines.minus(self, other: Lines) -> Lines {
  padded(@rise - other.rise, @low - other.high, @high - other.low)
}

fn Lines.times(self, factor: F64) -> Lines {
  (a, b) = (@low * factor, @high * factor)
  padded(@rise * factor, min(a, b), max(a, b))
}

// Moves the lines apart by about 80 times what rounding a float can lose. That covers the rounding
// of the arguments, and of whatever reads the lines later.
fn padded(rise: F64, low: F64, high: F64) -> Lines {
  slack = (rise.abs() + low.abs() + high.abs()) * 1e-14
  Lines { rise, low: low - slack, high: high + slack }
}
