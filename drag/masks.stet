// Says which shapes of a span slide, when the others between them stay put.
//
// A mask has a bit for each shape of its span, from the lowest bit of its first word. The masks of
// a plan or a patch are kept end to end, so that making one seldom allocates.
import ../machine/program { Span }

const word_size = 64

// Where a mask begins, among the others. Whoever keeps it also keeps the mask's span.
pub type MaskId = u32

pub type Masks { words: List<u64> = [] }

pub type Mask { words: [u64], id: MaskId, shapes: Span }

pub fn Masks.new() -> Masks { Masks {} }

pub fn Masks.clear(edit self) { @words.clear() }

// Counts the words that they take.
pub fn Masks.size(self) -> Size { @words.size }

pub inline fn Masks.get(self, id: MaskId, shapes: Span) -> Mask {
  Mask { words: @words, id, shapes }
}

pub fn Masks.add_copy(edit self, mask: Mask) -> MaskId {
  id = MaskId(@words.size)
  @words.extend(mask.own_words())
  id
}

// Adds a mask that has every shape of a short span.
pub fn Masks.add_full(edit self, shapes: Span) -> MaskId {
  require shapes.size() < word_size

  @words.push((u64(1) << shapes.size()) - 1)
  MaskId(@words.size - 1)
}

// Lengthens the newest mask, whose span begins at `first`, to have some later shapes too.
pub inline fn Masks.extend_last(edit self, id: MaskId, first: u32, later: Span) {
  @words.grow_to(id + words_for(Span { ..later, start: first }), 0)
  for along in later.start - first..later.end - first {
    @words[id + along / word_size] |= u64(1) << (along % word_size)
  }
}

// Whether the newest mask ends with a whole word of shapes that slide.
pub fn Masks.end_in_long_run(self) -> Bool { @words.last() == u64.max_value() }

pub inline fn Mask.has(self, shape: Int) -> Bool {
  along = shape - @shapes.start
  along >= 0
    and @words.get(@id + along / word_size) is some(word)
    and ((word >> (along % word_size)) & 1) == 1
}

// Counts the shapes that slide.
pub inline fn Mask.count(self) -> Int { @own_words().sum(word => Int(word.count_ones())) }

// Returns the first shape, from this one on, at which the mask can be cut. That's its end at the
// latest.
pub fn Mask.next_cut(self, shape: u32) -> u32 {
  u32(min(@shapes.start + Int(shape - @shapes.start).round_up(word_size), @shapes.end))
}

// Returns the part of the mask that's from a cut on.
pub fn Mask.after(self, cut: u32) -> Mask {
  require (cut - @shapes.start) % word_size == 0

  id = @id + (cut - @shapes.start) / word_size
  Mask { ..self, id, shapes: Span { ..@shapes, start: cut } }
}

inline fn Mask.own_words(self) -> [u64] { @words[@id..][..words_for(@shapes)] }

fn words_for(shapes: Span) -> Int { Int(shapes.size()).ceil_div(word_size) }
