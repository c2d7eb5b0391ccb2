// Lists the other shapes that each of a move's edits would shift.
//
// The edits of one move tend to slide the same shapes by the same offset, and it's several times
// faster to copy their shifts than to make them again. A long copy that ends a list is put off, so
// that if there are many, they can share the cores.
import ../machine/program { Span }
import ../machine/shapes { Shift }
import ../machine/slide { Offset }
import ./patch { Patch }

// Where the shifts of some shapes that slid can be found.
data Source { shapes: Span, list: u32, at: u32 }

// A list that's yet to be ended with a span of another.
data Unfinished { place: u32, shifts: List<Shift>, list: u32, span: Span }

// `longest` has the longest run that's been listed for each offset. An unfinished list's place in
// `lists` is empty.
pub type Listing {
  lists: List<List<Shift>> = [],
  longest: Map<Offset, Source> = Map(),
  unfinished: List<Unfinished> = [],
}

// These count shifts. Below each, the saving is less than what it costs to arrange.
const worth_copying = 24
const worth_putting_off = 256
const worth_more_cores = 60_000

pub fn Listing.new() -> Listing { Listing {} }

pub fn Listing.clear(edit self) {
  @lists.clear()
  @longest.clear()
}

// Adds a list of the shapes that would be different, but for one, which has to be the same each
// time.
pub fn Listing.add(edit self, patch: Patch, except: u32) {
  place = u32(@lists.size)
  var shifts = List<Shift>()
  most = patch.pieces.sum(piece => Int(piece.shapes.size()))
  shifts.reserve_exact(most)
  for number, piece in patch.pieces {
    var shapes = piece.shapes
    if shapes.size() >= worth_copying and piece.change is :slid(offset) {
      here = Source { shapes, list: place, at: u32(shifts.size) }
      edit source = @longest.get_or_insert(offset, here)
      shared = shapes.overlap(source.shapes)
      is_ready = source.list < place and not @lists[source.list].is_empty()
      if is_ready and shared.size() > 0 {
        patch.add_span(edit shifts, piece, Span { ..shapes, end: shared.start }, except)
        start = source.at + size_without(Span { ..source.shapes, end: shared.start }, except)
        span = Span { start, end: start + size_without(shared, except) }
        if number == patch.pieces.size - 1
            and shared == shapes
            and span.size() >= worth_putting_off {
          @unfinished.push(Unfinished { place, shifts, list: source.list, span })
          @lists.push([])
          return
        }

        shifts.extend(@lists[source.list][span.start..span.end])
        shapes.start = shared.end
      }

      if here.shapes.size() > source.shapes.size() or (source.list < place and not is_ready) {
        source = here
      }
    }

    patch.add_span(edit shifts, piece, shapes, except)
  }

  // Most of what was drawn again may have come out the same.
  if shifts.size < most / 2 { shifts.shrink_to_fit() }
  @lists.push(shifts)
}

fn size_without(shapes: Span, except: u32) -> u32 { shapes.size() - u32(Int(shapes.has(except))) }

// Call this after the last list is added, and before any is taken.
pub fn Listing.finish(edit self) {
  lists = @lists[..]
  if @unfinished.sum(each => Int(each.span.size())) < worth_more_cores {
    for edit each in @unfinished { each.finish(lists) }
  } else {
    @unfinished.parallel_each((_, edit each) => each.finish(lists))
  }

  while take @unfinished.pop() is some(each) { @lists[each.place] = each.shifts }
}

fn Unfinished.finish(edit self, lists: [List<Shift>]) {
  @shifts.extend(lists[@list][@span.start..@span.end])
}

// The lists are numbered in the order in which they were added.
pub fn Listing.take_list(edit self, place: Size) -> List<Shift> { @lists[place].take() }
