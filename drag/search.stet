// Finds the values of a constant that put an edge at a target, nearest to the present value first.
//
// It starts with every Number. A window of them is dropped if its band misses the target, narrowed
// to where the band's lines cross it, and cut in half if that didn't gain much.
import ../machine/numbers { Number, largest, smallest }
import ./band { Band, Range }
import ./formula { Formula }

pub type Found = value(Number) | no_more | gave_up

// `windows` has every value that's neither been ruled out nor returned. None of them straddles
// `start`.
pub type Search {
  start: Number,
  target: Int,
  windows_left: Size,
  windows: Heap<Range> = Heap(),
  terms: List<Band> = [],
}

// The search gives up once it has looked at `max_windows` windows.
pub fn Search.new(start: Number, target: Int, max_windows: Size) -> Search {
  var search = Search { start, target, windows_left: max_windows }
  if start > smallest { search.keep(Range { least: smallest, most: start - 1 }) }
  search.keep(Range { least: start, most: largest })
  search
}

// Pass the same formula on every call.
pub fn Search.next(edit self, formula: Formula) -> Found {
  start = @start
  while @windows_left > 0 {
    window = @windows.pop((a, b) => is_nearer(a, b, start)) else return :no_more
    @windows_left -= 1
    band = formula.band(window, edit @terms) else continue
    rest = band.narrow(window, @target) else continue
    if window.width() == 0 { return :value(Number(window.least)) }

    if rest.width() <= window.width() / 2 {
      @keep(rest)
    } else {
      middle = rest.least + rest.width() / 2
      @keep(Range { ..rest, most: middle })
      @keep(Range { ..rest, least: middle + 1 })
    }
  }

  if @windows.is_empty() { :no_more } else { :gave_up }
}

fn Search.keep(edit self, window: Range) {
  start = @start
  @windows.push(window, (a, b) => is_nearer(a, b, start))
}

// Of two windows that are equally near, the lower comes first.
fn is_nearer(a: Range, b: Range, start: Number) -> Bool {
  (distance(a, start), a.least) < (distance(b, start), b.least)
}

fn distance(window: Range, start: Number) -> Int { max(window.least - start, start - window.most) }
