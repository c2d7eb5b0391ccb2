// What a caller asks of a drag.
import ../machine/shapes { Edge, Shape }

// Limits the work that one move spends on each constant. Most need a few windows and one try.
// - `max_windows`: how many ranges of values the search may look at.
// - `max_tries`: how many of the values that it finds may be replayed and turned down.
pub data Effort { max_windows: Size = 2_000, max_tries: Size = 32 }

// The edge that's being dragged. `from` is its shape as it was before the drag.
pub data Grip { shape: u32, edge: Edge, from: Shape }
