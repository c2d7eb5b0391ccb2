// Keeps the bands that a formula has had, since a band doesn't depend on where the pointer is, and
// one move's search looks at much the same windows as the last one's.
//
// The windows form trees, in which a window's children are its halves. There's one on each side of
// the constant's value, and one for each window that has been narrowed.
import ../machine/numbers { Number, largest }
import ./band { Band, Range }
import ./formula { Formula, Terms }

// A window's place in the trees.
pub type Place = u32

pub const below: Place = 0
pub const above: Place = 1
pub const nowhere: Place = 0xffff_ffff

// Most bands are flat, and those need only their range.
type Known = unknown | faults | flat(Number, Number) | sloped(u32)

// `halves` is the place of the lower half, which the upper follows.
data Entry { known: Known = :unknown, halves: Place = nowhere }

// `start` is the constant's value, and `least` is the least that it may have. `windows` has each
// place's window.
pub type Bands {
  pub readonly start: Number,
  pub readonly least: Number,
  pub readonly windows: ProofOnly<List<Range>>,
  entries: List<Entry>,
  sloped: List<Band> = [],
  narrowed: Map<(Number, Number), Place> = Map(),
}
  claim @least <= @start
  claim @windows.size == @entries.size and 2 <= @entries.size <= max_entries + 1
  claim @windows[below] == Range { least: @least, most: @start - 1 }
  claim @windows[above] == Range { least: @start, most: largest }
  claim every ends, place in @narrowed {
    @windows.get(place) == Range { least: ends.0, most: ends.1 }
  }
  claim every place, entry in @entries {
    entry.halves == nowhere
      or (@windows.get(entry.halves) == lower_half(@windows[place])
        and @windows.get(entry.halves + 1) == upper_half(@windows[place]))
  }

  claim @sloped.size <= @entries.count(entry => entry.known is not :unknown)
  claim every entry in @entries {
    if entry.known is :sloped(at) { at < @sloped.size }
  }
  claim every pub method {
    @start == old @start and @least == old @least and (old @windows).is_prefix_of(@windows)
  }

pub spec fn lower_half(window: Range) -> Range { Range { ..window, most: middle_of(window) } }

pub spec fn upper_half(window: Range) -> Range {
  Range { ..window, least: min(middle_of(window) + 1, Int.max_value()) }
}

spec fn middle_of(window: Range) -> Int { window.least + (window.most - window.least) / 2 }

pub spec fn Bands.is_place_of(self, place: Place, window: Range) -> Bool {
  place == nowhere or @windows.get(place) == window
}

// Whether all that's kept is true of a formula.
pub spec fn Bands.are_right_for(self, formula: Formula) -> Bool {
  every place, entry in @entries { entry.known.is_right_for(formula, @windows[place], @sloped) }
}

spec fn Known.is_right_for(self, formula: Formula, window: Range, sloped: [Band]) -> Bool {
  match self {
    :unknown => true
    :faults => formula.is_within(window, none)
    :flat(least, most) => every value: Number {
      if window.has(value) and formula.edge_at(value) is some(edge) { least <= edge <= most }
    }
    :sloped(at) => at < sloped.size and formula.is_within(window, sloped[at])
  }
}

// Past this many windows, more aren't kept. That's far more than a drag by hand looks at.
const max_entries = 1 << 16

// A narrowed window may not come up again, so it's only kept for a formula of this many steps.
const worth_keeping = 8

pub fn Bands.new(start: Number, least: Number) -> Bands {
  require least <= start
  claim result.start == start and result.least == least
  claim every formula: Formula { result.are_right_for(formula) }

  Bands {
    start,
    least,
    windows: proof_only([Range { least, most: start - 1 }, Range { least: start, most: largest }]),
    entries: [Entry {}, Entry {}],
  }
}

// Returns the place of a window that isn't half of another.
pub fn Bands.place_of(edit self, formula: Formula, window: Range) -> Place {
  proved require window.is_window()
  claim @is_place_of(result, window)
  claim if (old self).are_right_for(formula) { @are_right_for(formula) }

  if formula.size() < worth_keeping or @entries.size >= max_entries { return nowhere }
  place = @narrowed.get_or_insert((Number(window.least), Number(window.most)), Place(@entries.size))
  if place == @entries.size {
    @entries.push(Entry {})
    @windows = proof_only(@windows + [window])
  }

  place
}

// Returns the places of a window's lower and upper halves.
pub inline fn Bands.halves(edit self, place: Place) -> (Place, Place) {
  proved require place == nowhere or place < @windows.size
  claim if (old @windows).get(place) is some(window) {
    @is_place_of(result.0, lower_half(window)) and @is_place_of(result.1, upper_half(window))
  } else {
    result == (nowhere, nowhere)
  }

  claim every formula: Formula {
    if (old self).are_right_for(formula) { @are_right_for(formula) }
  }

  if place == nowhere { return (nowhere, nowhere) }
  if @entries[place].halves == nowhere {
    if @entries.size >= max_entries { return (nowhere, nowhere) }
    @entries[place].halves = Place(@entries.size)
    @entries.grow_by(2, Entry {})
    @windows = proof_only(@windows + [lower_half(@windows[place]), upper_half(@windows[place])])
  }

  (@entries[place].halves, @entries[place].halves + 1)
}

// Returns the part of a window where the formula may equal the target. `alike` is cut down to the
// targets that would get the same answer. `terms` is scratch space.
pub inline fn Bands.narrow(
  edit self,
  formula: Formula,
  window: Range,
  place: Place,
  target: Int,
  edit alike: Range,
  edit terms: Terms,
) -> Range? {
  proved require @is_place_of(place, window) and window.is_window() and alike.has(target)
  claim (old alike).holds(alike) and alike.has(target)
  claim if result is some(rest) { window.holds(rest) }
  claim if terms.have_been_sound() { (old terms).have_been_sound() }
  claim if terms.have_been_sound() and (old self).are_right_for(formula) {
    @are_right_for(formula) and every value: Number {
      if window.has(value) and formula.edge_at(value) is some(edge) and alike.has(edge) {
        result is some(rest) and rest.has(value)
      }
    }
  }

  if place == nowhere {
    return narrow_by(try formula.band(window, edit terms), window, target, edit alike)
  }

  if @entries[place].known is :unknown { @learn(formula, window, place, edit terms) }
  match @entries[place].known {
    :flat(least, most) => if is_inside(Range { least, most }, target, edit alike) {
      window
    } else {
      none
    }
    :faults => none
    :sloped(at) => narrow_by(@sloped[at], window, target, edit alike)
    :unknown => panic("the band has just been learned")
  }
}

fn Bands.learn(edit self, formula: Formula, window: Range, place: Place, edit terms: Terms) {
  proved require @windows.get(place) == window
    and window.is_window()
    and @entries[place].known is :unknown
  claim @entries[place].known is not :unknown
  claim @start == old @start and @least == old @least and @windows == old @windows
  claim if terms.have_been_sound() {
    (old terms).have_been_sound()
      and if (old self).are_right_for(formula) { @are_right_for(formula) }
  }

  @entries[place].known = match formula.band(window, edit terms) {
    none => :faults
    some(band) if band.is_flat() => :flat(Number(band.range.least), Number(band.range.most))
    some(band) => {
      @sloped.push(band)
      :sloped(u32(@sloped.size - 1))
    }
  }
}

fn narrow_by(band: Band, window: Range, target: Int, edit alike: Range) -> Range? {
  if not is_inside(band.range, target, edit alike) { return none }
  if not band.is_flat() { alike = Range { least: target, most: target } }
  band.narrow(window, target)
}

inline fn is_inside(range: Range, target: Int, edit alike: Range) -> Bool {
  if target < range.least {
    alike.most = min(alike.most, range.least - 1)
    return false
  }

  if target > range.most {
    alike.least = max(alike.least, range.most + 1)
    return false
  }

  alike = Range { least: max(alike.least, range.least), most: min(alike.most, range.most) }
  true
}
