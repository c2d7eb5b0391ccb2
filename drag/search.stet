// Finds the values of a constant that put an edge at a target, nearest to the present value first.
//
// It starts with every Number that the constant may have. A window of them is dropped if its band
// misses the target, narrowed to where the band's lines cross it, and cut in half if that didn't
// gain much.
import ../machine/numbers { Number, largest, smallest }
import ./band { Range }
import ./bands { Bands, Place, above, below }
import ./formula { Formula, Terms }

pub type Found = value(Number) | no_more | gave_up

data Window { range: Range, place: Place }

// The windows have every value that's neither been ruled out nor returned. `lower` has those below
// `start` and `upper` has the rest, each with its nearest last. So far, the search would have gone
// the same way for any target in `alike`.
pub type Search {
  start: Number = 0,
  pub readonly target: Int = 0,
  windows_left: Size = 0,
  lower: List<Window> = [],
  upper: List<Window> = [],
  pub readonly alike: Range = Range { least: 0, most: 0 },
  pub readonly terms: Terms = Terms.new(),
}
  claim are_in_order(@lower, @upper, @start)

spec fn are_in_order(lower: [Window], upper: [Window], start: Number) -> Bool {
  (every j, window in lower {
    smallest <= window.range.least <= window.range.most < start
      and every i in 0..j { lower[i].range.most < window.range.least }
  })
    and every j, window in upper {
      start <= window.range.least <= window.range.most <= largest
        and every i in 0..j { window.range.most < upper[i].range.least }
    }
}

// Whether a value has been neither ruled out nor returned.
pub spec fn Search.is_waiting(self, value: Int) -> Bool {
  is_in(@lower, value) or is_in(@upper, value)
}

spec fn is_in(windows: [Window], value: Int) -> Bool {
  windows.any(window => window.range.least <= value <= window.range.most)
}

// Of two values that are equally near to `start`, the lower counts as nearer.
pub spec fn is_nearer(value: Int, other: Int, start: Int) -> Bool {
  (distance, other_distance) =
    (max(value - start, start - value), max(other - start, start - other))
  distance < other_distance or (distance == other_distance and value < other)
}

// Whether the search is for this target, and its windows have their places in these bands.
pub spec fn Search.is_for(self, target: Int, bands: Bands) -> Bool {
  @start == bands.start
    and @target == target
    and @alike.has(target)
    and have_places(@lower, bands)
    and have_places(@upper, bands)
}

spec fn have_places(windows: [Window], bands: Bands) -> Bool {
  every window in windows {
    bands.least <= window.range.least and bands.is_place_of(window.place, window.range)
  }
}

pub fn Search.new() -> Search { Search {} }

// Starts again. The search gives up once it has looked at `max_windows` windows.
pub fn Search.begin(edit self, bands: Bands, target: Int, max_windows: Size) {
  claim never panics
  claim @is_for(target, bands) and identical(@terms, old @terms)
  claim every value: Number { @is_waiting(value) == (value >= bands.least) }

  (start, least) = (bands.start, bands.least)
  (@start, @target, @windows_left) = (start, target, max_windows)
  @alike = Range { least: Int.min_value(), most: Int.max_value() }
  @lower.clear()
  @upper.clear()
  if start > least {
    @lower.push(Window { range: Range { least, most: start - 1 }, place: below })
  }

  @upper.push(Window { range: Range { least: start, most: largest }, place: above })
}

// Pass the same formula on every call, with bands that have only been used with it.
pub fn Search.next(edit self, formula: Formula, edit bands: Bands) -> Found {
  proved require @is_for(@target, bands)
  claim never panics
  claim terminates
  claim if result is :value(found) { found >= bands.least }
  claim @is_for(old @target, bands)
    and bands.start == old bands.start
    and bands.least == old bands.least
    and (old @alike).holds(@alike)
  claim if @terms.have_been_sound() { (old @terms).have_been_sound() }

  // The values come nearest first.
  claim if result is :value(found) {
    @alike.width() == 0 and every value: Number {
      if @is_waiting(value) { is_nearer(found, value, @start) }
    }
  }

  // None that would do is passed over, for any target that's searched alike.
  claim if result is :no_more {
    every value: Number { not @is_waiting(value) }
  }

  claim if @terms.have_been_sound() and (old bands).are_right_for(formula) {
    bands.are_right_for(formula) and every value: Number {
      if (old self).is_waiting(value)
          and formula.edge_at(value) is some(edge)
          and @alike.has(edge) {
        @is_waiting(value) or result == :value(value)
      }
    }
  }

  while @windows_left > 0 {
    invariant are_in_order(@lower, @upper, @start)
    invariant @is_for(old @target, bands)
      and bands.start == old bands.start
      and bands.least == old bands.least
      and (old @alike).holds(@alike)

    // A value that would do stays in a window until it's returned.
    invariant if @terms.have_been_sound() and (old bands).are_right_for(formula) {
      bands.are_right_for(formula) and every value: Number {
        if (old self).is_waiting(value)
            and formula.edge_at(value) is some(edge)
            and @alike.has(edge) {
          is_in(@lower, value) or is_in(@upper, value)
        }
      }
    }

    is_lower = @is_lower_next()
    edit side = if is_lower { @lower } else { @upper }
    Window { range, place } = side.pop() else return :no_more
    @windows_left -= 1
    rest = bands.narrow(formula, range, place, @target, edit @alike, edit @terms) else continue
    if range.width() == 0 {
      @alike = Range { least: @target, most: @target }
      return :value(Number(range.least))
    }

    rest_place = if rest == range { place } else { bands.place_of(formula, rest) }
    if rest.width() <= range.width() / 2 {
      side.push(Window { range: rest, place: rest_place })
      continue
    }

    middle = rest.least + rest.width() / 2
    places = bands.halves(rest_place)
    low = Window { range: Range { ..rest, most: middle }, place: places.0 }
    high = Window { range: Range { ..rest, least: middle + 1 }, place: places.1 }
    side.push(if is_lower { low } else { high })
    side.push(if is_lower { high } else { low })
  }

  if @lower.is_empty() and @upper.is_empty() { :no_more } else { :gave_up }
}

// Of two windows that are equally near, the lower comes first.
inline fn Search.is_lower_next(self) -> Bool {
  lower = @lower.last() else return false
  upper = @upper.last() else return true
  @start - lower.range.most <= upper.range.least - @start
}

// A search can't give up on a sloping line within this many windows. Only one window of each size
// can hold the crossing, so it looks at no more than two for each of a Number's bits, and its first
// two.
pub const enough_for_a_line = 68
