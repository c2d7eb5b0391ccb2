// Lists the other shapes that each of a move's edits would shift.
//
// The edits of one move tend to slide the same shapes by the same offset, and it's several times
// faster to copy their shifts than to make them again. A long copy that ends a list is put off, so
// that if there are many, they can share the cores.
import ../machine/program { Span }
import ../machine/shapes { Shape, Shift }
import ../machine/slide { Offset }
import ./patch { Patch, Piece }
import ./shifts { is_slid_run, no_shifts, shifts_between, shifts_join, slid_run_is_shifts }

part proofs/listing

// Where the shifts of some shapes that slid can be found.
data Source { shapes: Span, list: u32, at: u32 }

// A list that's yet to be ended with a span of another.
data Unfinished { place: u32, shifts: List<Shift>, list: u32, span: Span }

// `longest` has the longest run that's been listed for each offset. An unfinished list's place in
// `lists` is empty, and `whole` has each list as it will be. All are of the shapes in `before`, but
// for one.
pub type Listing {
  pub readonly before: ProofOnly<List<Shape>>,
  pub readonly except: u32,
  pub readonly whole: ProofOnly<List<List<Shift>>> = proof_only([]),
  lists: List<List<Shift>> = [],
  longest: Map<Offset, Source> = Map(),
  unfinished: List<Unfinished> = [],
}
  claim @lists.size == @whole.size and every place, list in @lists {
    list == @whole[place] or (list.is_empty() and @unfinished.any(each => each.place == place))
  }

  claim every each in @unfinished { each.can_finish(@lists, @whole) }
  claim every offset, source in @longest {
    source.list < @whole.size and source.is_in(@whole[source.list], @before, @except, offset)
  }

// These count shifts. Below each, the saving is less than what it costs to arrange.
const worth_copying = 24
const worth_putting_off = 256
const worth_more_cores = 60_000

// Lists the shifts of a drawing's shapes, but for one.
pub fn Listing.new(before: [Shape], except: u32) -> Listing {
  claim result.before == before and result.except == except and result.whole.is_empty()

  Listing { before: proof_only(before), except }
}

// Adds a list of the shapes that would be different.
pub fn Listing.add(edit self, patch: Patch) {
  proved require patch.drawing.shapes == @before
  claim @before == old @before and @except == old @except
  claim @whole.size == old @whole.size + 1 and (old @whole).is_prefix_of(@whole)
  claim every after: List<Shape> {
    if patch.gives(after) {
      @whole[@whole.size - 1] == shifts_between(@before, after, 0, after.size, @except)
    }
  }

  place = u32(@lists.size)
  except = @except
  var shifts = List<Shift>()
  most = patch.pieces.sum(piece => Int(piece.shapes.size()))
  shifts.reserve_exact(most)
  for number, piece in patch.pieces {
    invariant every offset, source in @longest {
      source.list <= place
        and source.is_in(
          if source.list == place { shifts } else { @whole[source.list] },
          @before,
          except,
          offset,
        )
    }

    // The list is right as far as the end of the last piece.
    invariant has_listed(shifts, patch, number, except)

    spec was = shifts
    offset = offset_if_long(piece) else {
      patch.add_span(edit shifts, piece, piece.shapes, except)
      proof lists_next_piece(was, shifts, patch, number, except)
      continue
    }

    if piece.shapes.end > patch.drawing.shapes.size { panic("a piece is a part of its drawing") }
    here = Source { shapes: piece.shapes, list: place, at: u32(shifts.size) }
    source = @longest.get_or_insert(offset, here)
    shared = piece.shapes.overlap(source.shapes)
    is_ready = source.list < place and not @lists[source.list].is_empty()
    if is_ready and shared.size() > 0 {
      span = source.span_of(shared, except)
      spec copied = @lists[source.list][span.start..span.end]
      prove is_slid_run(copied, @before, shared, except, offset)
      if number == patch.pieces.size - 1
          and shared == piece.shapes
          and span.size() >= worth_putting_off {
        proof lists_next_piece(was, shifts + copied, patch, number, except)
        proof lists_all(shifts + copied, patch, except)
        @whole = proof_only(@whole + [shifts + copied])
        @unfinished.push(Unfinished { place, shifts, list: source.list, span })
        @lists.push([])
        return
      }

      add_around(
        edit shifts,
        patch,
        piece,
        shared,
        @lists[source.list][span.start..span.end],
        except,
      )
    } else {
      patch.add_span(edit shifts, piece, piece.shapes, except)
    }

    proof lists_next_piece(was, shifts, patch, number, except)
    if here.shapes.size() > source.shapes.size() or (source.list < place and not is_ready) {
      @longest[offset] = here
    }
  }

  // Most of what was drawn again may have come out the same.
  if shifts.size < most / 2 { shifts.shrink_to_fit() }
  proof lists_all(shifts, patch, except)
  @whole = proof_only(@whole + [shifts])
  @lists.push(shifts)
}

inline fn offset_if_long(piece: Piece) -> Offset? {
  if piece.shapes.size() >= worth_copying and piece.effect is :slid(offset) { offset } else { none }
}

// Returns where the shifts of some of a source's shapes are, in its list.
fn Source.span_of(self, part: Span, except: u32) -> Span {
  start = @at + size_without(Span { ..@shapes, end: part.start }, except)
  Span { start, end: start + size_without(part, except) }
}

fn size_without(shapes: Span, except: u32) -> u32 { shapes.size() - u32(Int(shapes.has(except))) }

// Adds the shifts of a piece that slides, given those of a part of it.
inline fn add_around(
  edit shifts: List<Shift>,
  patch: Patch,
  piece: Piece,
  part: Span,
  copied: [Shift],
  except: u32,
) {
  spec before = patch.drawing.shapes

  proved require piece.shapes.holds(part) and piece.shapes.end <= before.size
  proved require piece.effect is :slid(offset) and is_slid_run(copied, before, part, except, offset)
  claim (old shifts).is_prefix_of(shifts)
  claim piece.effect is :slid(offset)
    and is_slid_run(shifts[old shifts.size..], before, piece.shapes, except, offset)

  patch.add_span(edit shifts, piece, Span { ..piece.shapes, end: part.start }, except)
  shifts.extend(copied)
  patch.add_span(edit shifts, piece, Span { ..piece.shapes, start: part.end }, except)
}

// Returns the lists in the order in which they were added, and starts again.
pub fn Listing.finish(edit self) -> List<List<Shift>> {
  claim result == old @whole and @whole.is_empty()
  claim @before == old @before and @except == old @except

  var lists = @lists.take(), unfinished = @unfinished.take()
  @longest.clear()
  @whole = proof_only([])
  if unfinished.sum(each => Int(each.span.size())) < worth_more_cores {
    for edit each in unfinished { each.finish(lists) }
  } else {
    unfinished.parallel_each((_, edit each) => each.finish(lists))
  }

  spec finished = unfinished
  for done, each in take unfinished {
    invariant lists.size == old @whole.size and every place, list in lists {
      list == (old @whole)[place] or any i in done..finished.size { finished[i].place == place }
    }

    lists[each.place] = take each.shifts
  }

  lists
}

fn Unfinished.finish(edit self, lists: [List<Shift>]) {
  @shifts.extend(lists[@list][@span.start..@span.end])
}
