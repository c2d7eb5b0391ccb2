// Finds the values of a constant that put an edge at a target, nearest to the present value first.
//
// It starts with every Number. A window of them is dropped if its band misses the target, narrowed
// to where the band's lines cross it, and cut in half if that didn't gain much.
import ../machine/numbers { Number, largest, smallest }
import ./band { Range }
import ./bands { Bands, Place, above, below }
import ./formula { Formula, Terms }

pub type Found = value(Number) | no_more | gave_up

data Window { range: Range, place: Place }

// The windows have every value that's neither been ruled out nor returned. `lower` has those below
// `start` and `upper` has the rest, each with its nearest last. So far, the search would have gone
// the same way for any target in `alike`.
pub type Search {
  start: Number = 0,
  target: Int = 0,
  windows_left: Size = 0,
  lower: List<Window> = [],
  upper: List<Window> = [],
  pub readonly alike: Range = Range { least: 0, most: 0 },
  terms: Terms = Terms {},
}

pub fn Search.new() -> Search { Search {} }

// Starts again. The search gives up once it has looked at `max_windows` windows.
pub fn Search.begin(edit self, start: Number, target: Int, max_windows: Size) {
  (@start, @target, @windows_left) = (start, target, max_windows)
  @alike = Range { least: Int.min_value(), most: Int.max_value() }
  @lower.clear()
  @upper.clear()
  if start > smallest {
    @lower.push(Window { range: Range { least: smallest, most: start - 1 }, place: below })
  }

  @upper.push(Window { range: Range { least: start, most: largest }, place: above })
}

// Pass the same formula on every call, with bands that have only been used with it and this start.
pub fn Search.next(edit self, formula: Formula, edit bands: Bands) -> Found {
  while @windows_left > 0 {
    is_lower = @is_lower_next()
    edit side = if is_lower { @lower } else { @upper }
    Window { range, place } = side.pop() else return :no_more
    @windows_left -= 1
    rest = bands.narrow(formula, range, place, @target, edit @alike, edit @terms) else continue
    if range.width() == 0 { return :value(Number(range.least)) }

    rest_place = if rest == range { place } else { bands.place_of(formula, rest) }
    if rest.width() <= range.width() / 2 {
      side.push(Window { range: rest, place: rest_place })
      continue
    }

    middle = rest.least + rest.width() / 2
    places = bands.halves(rest_place)
    low = Window { range: Range { ..rest, most: middle }, place: places.0 }
    high = Window { range: Range { ..rest, least: middle + 1 }, place: places.1 }
    side.push(if is_lower { low } else { high })
    side.push(if is_lower { high } else { low })
  }

  if @lower.is_empty() and @upper.is_empty() { :no_more } else { :gave_up }
}

// Of two windows that are equally near, the lower comes first.
inline fn Search.is_lower_next(self) -> Bool {
  lower = @lower.last() else return false
  upper = @upper.last() else return true
  @start - lower.range.most <= upper.range.least - @start
}

// A search can't give up on a sloping line within this many windows. Only one window of each size
// can hold the crossing, so it looks at no more than two for each of a Number's bits, and its first
// two.
pub const enough_for_a_line = 68
