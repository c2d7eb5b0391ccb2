// Finds the new values of a constant that meet several goals at once, nearest first.
//
// As in an edge's search, a window of values is dropped, narrowed or cut in two. Here each goal's
// band has a say in that.
import ../machine/numbers { Number, largest, smallest }
import ../machine/scene { Assignment }
import ./band { Range }
import ./goals { GoalSet, Goals, Line }

// New values for one constant or two, in the order in which they were declared.
pub data Values { first: Assignment, second: Assignment? = none }

pub type Found = values(Values) | no_more | gave_up

// A window is all on one side of its constant's present value. No candidate in it comes before
// `order`, which is a size of change and then the value.
data Window { range: Range, order: (Int, Int) }

fn comes_before(a: Window, b: Window) -> Bool { a.order < b.order }

// `lead` is a position in the handles, and `own` has the goals that it has to meet.
pub type Candidates {
  lead: Int,
  own: GoalSet,
  pub readonly windows_left: Int,
  waiting: Heap<Window> = Heap(),
}

// Starts a search for the values of one handle that meet some of its goals.
pub fn Candidates.alone(
  goals: Goals,
  handle: Int,
  wanted: GoalSet,
  max_windows: Int,
) -> Candidates {
  var candidates = Candidates { lead: handle, own: wanted, windows_left: max_windows }
  candidates.open(goals, goals.line(handle, wanted))
  candidates
}

// Adds windows for all of a constant's values but its present one, or for where a line crosses.
fn Candidates.open(edit self, goals: Goals, line: Line?) {
  start = goals.handles[@lead].start
  if line is some(Line { crossing }) {
    if crossing is some(value) and value != start {
      @add(goals, Range { least: value, most: value })
    }

    return
  }

  if start > smallest { @add(goals, Range { least: smallest, most: start - 1 }) }
  if start < largest { @add(goals, Range { least: start + 1, most: largest }) }
}

fn Candidates.add(edit self, goals: Goals, range: Range) {
  start = goals.handles[@lead].start
  nearest = Int(start).clamp(range.least, range.most)
  @waiting.push(Window { range, order: ((nearest - start).abs(), nearest) }, comes_before)
}

pub fn Candidates.next(edit self, edit goals: Goals) -> Found {
  while @waiting.pop(comes_before) is some(Window { range, .. }) {
    if @windows_left == 0 { return :gave_up }
    @windows_left -= 1
    rest = goals.narrow(@lead, @own, range) else continue
    if range.width() == 0 {
      return :values(Values {
        first: Assignment { constant: goals.handles[@lead].constant, value: Number(range.least) },
      })
    }

    if rest.width() <= range.width() / 2 {
      @add(goals, rest)
    } else {
      middle = middle_of(rest, goals.handles[@lead].start)
      @add(goals, Range { ..rest, most: middle })
      @add(goals, Range { ..rest, least: middle + 1 })
    }
  }

  :no_more
}

// Returns where a window's lower part ends. Most answers are near the present value, so this is the
// geometric mean of the ends' distances from it, which gets there in a few cuts.
fn middle_of(range: Range, start: Number) -> Int {
  distance = (F64(range.least - start) * F64(range.most - start)).sqrt()
  middle = F64(start) + if range.least > start { distance } else { -distance }
  middle.floor().to_int_clamped(range.least, range.most - 1)
}
