// Keeps the bands that a formula has had, since a band doesn't depend on where the pointer is, and
// one move's search looks at much the same windows as the last one's.
//
// The windows form trees, in which a window's children are its halves. There's one on each side of
// the constant's value, and one for each window that has been narrowed.
import ../machine/numbers { Number }
import ./band { Band, Range }
import ./formula { Formula, Terms }

// A window's place in the trees.
pub type Place = u32

pub const below: Place = 0
pub const above: Place = 1
pub const nowhere: Place = 0xffff_ffff

// Most bands are flat, and those need only their range.
type Known = unknown | faults | flat(Number, Number) | sloped(u32)

// `halves` is the place of the lower half, which the upper follows.
data Entry { known: Known = :unknown, halves: Place = nowhere }

pub type Bands {
  entries: List<Entry> = [],
  sloped: List<Band> = [],
  narrowed: Map<(Number, Number), Place> = Map(),
}

// Past this many windows, more aren't kept. That's far more than a drag by hand looks at.
const max_entries = 1 << 16

// A narrowed window may not come up again, so it's only kept for a formula of this many steps.
const worth_keeping = 8

pub fn Bands.new() -> Bands { Bands {} }

// Returns the place of a window that isn't half of another.
pub fn Bands.place_of(edit self, formula: Formula, window: Range) -> Place {
  if formula.size() < worth_keeping or @entries.size >= max_entries { return nowhere }
  place = @narrowed.get_or_insert((Number(window.least), Number(window.most)), Place(@entries.size))
  if place == @entries.size { @entries.push(Entry {}) }
  place
}

// Returns the places of a window's lower and upper halves.
pub inline fn Bands.halves(edit self, place: Place) -> (Place, Place) {
  if place == nowhere { return (nowhere, nowhere) }
  if @entries[place].halves == nowhere {
    if @entries.size >= max_entries { return (nowhere, nowhere) }
    @entries[place].halves = Place(@entries.size)
    @entries.grow_by(2, Entry {})
  }

  (@entries[place].halves, @entries[place].halves + 1)
}

// Returns the part of a window where the formula may equal the target. `alike` is cut down to the
// targets that would get the same answer. `terms` is scratch space.
pub inline fn Bands.narrow(
  edit self,
  formula: Formula,
  window: Range,
  place: Place,
  target: Int,
  edit alike: Range,
  edit terms: Terms,
) -> Range? {
  if place == nowhere {
    return narrow_by(try formula.band(window, edit terms), window, target, edit alike)
  }

  if @entries.get(place)?.known is none | some(:unknown) {
    @learn(formula, window, place, edit terms)
  }

  match @entries[place].known {
    :flat(least, most) => if is_inside(Range { least, most }, target, edit alike) {
      window
    } else {
      none
    }
    :faults => none
    :sloped(at) => narrow_by(@sloped[at], window, target, edit alike)
    :unknown => panic("the band has just been learned")
  }
}

fn Bands.learn(edit self, formula: Formula, window: Range, place: Place, edit terms: Terms) {
  @entries.grow_to(2, Entry {})
  @entries[place].known = match formula.band(window, edit terms) {
    none => :faults
    some(band) if band.is_flat() => :flat(Number(band.range.least), Number(band.range.most))
    some(band) => {
      @sloped.push(band)
      :sloped(u32(@sloped.size - 1))
    }
  }
}

fn narrow_by(band: Band, window: Range, target: Int, edit alike: Range) -> Range? {
  if not is_inside(band.range, target, edit alike) { return none }
  if not band.is_flat() { alike = Range { least: target, most: target } }
  band.narrow(window, target)
}

inline fn is_inside(range: Range, target: Int, edit alike: Range) -> Bool {
  if target < range.least {
    alike.most = min(alike.most, range.least - 1)
    return false
  }

  if target > range.most {
    alike.least = max(alike.least, range.most + 1)
    return false
  }

  alike = Range { least: max(alike.least, range.least), most: min(alike.most, range.most) }
  true
}
