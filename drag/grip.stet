// What a caller asks of a drag.
import ../machine/shapes { Edge, Shape }

// Limits the work that one move spends on each constant. Most need a few windows and one try.
// - `max_windows`: how many ranges of values the search may look at.
// - `max_tries`: how many of the values that it finds may be replayed and turned down.
// A move of a corner or a whole shape also searches pairs of constants. Each has the same limits,
// and all together have 16 times the windows and 4 times the tries.
pub data Effort { max_windows: Size = 2_000, max_tries: Size = 32 }

// The edge that's being dragged. `from` is its shape as it was before the drag.
pub data Grip { shape: u32, edge: Edge, from: Shape }

// What a drag holds of a shape, when it isn't one edge. `across` goes to the pointer's x, and
// `down` goes to its y.
pub table Hold | across: Edge | down: Edge {
  whole        | :left        | :top
  top_left     | :left        | :top
  top_right    | :right       | :top
  bottom_left  | :left        | :bottom
  bottom_right | :right       | :bottom
}

// The corner or the whole shape that's being dragged. `from` is the shape as it was before the
// drag.
pub data ShapeGrip { shape: u32, hold: Hold, from: Shape }

// Whether a shape has every held edge in place, for a move to a point.
pub fn ShapeGrip.is_in_place(self, shape: Shape, x: Int, y: Int) -> Bool {
  claim result == match @hold {
    :whole => {
      shape.left == x
        and shape.top == y
        and shape.right == x + @from.width()
        and shape.bottom == y + @from.height()
    }
    :top_left => shape.left == x and shape.top == y
    :top_right => shape.right == x and shape.top == y
    :bottom_left => shape.left == x and shape.bottom == y
    :bottom_right => shape.right == x and shape.bottom == y
  }

  keeps_size = shape.width() == @from.width() and shape.height() == @from.height()
  shape.at(@hold.across) == x and shape.at(@hold.down) == y and (keeps_size or @hold is not :whole)
}
