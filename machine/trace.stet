// Records how each of a run's numbers came from the constants.
//
// A trace is one graph for the whole drawing. A computation that's repeated, whether by another
// pass of a loop or by another expression, gets the node that it had the first time. Arithmetic on
// fixed numbers leaves only its result.
import ./numbers { Number, Op }
import ./shapes { Shape }

// A node comes after its operands, in the order in which the run first computed it. The constants
// come before all the rest, so a constant's position is also its node.
pub type NodeId = u32

pub type Source = constant | literal | computed(Op)

// `left` and `right` are a computed node's operands. A literal has its bits in `left`.
pub data Node { source: Source, left: NodeId = 0, right: NodeId = 0 }

// `edges` has an item for each shape, in the order of `Edge`. A trace has no values but its
// literals', so it stays true for as long as the script keeps to the same path.
pub data Trace { nodes: List<Node> = [], edges: List<[NodeId; 4]> = [] }

// What a node comes to, given a value for each constant, unless it faults.
pub spec fn value_of(nodes: [Node], constants: [Number], id: NodeId) -> Number? {
  decreases id

  node = try nodes.get(id)
  match node.source {
    :constant => constants.get(id)
    :literal => Number.wrap(node.left)
    :computed(op) if node.left < id and node.right < id => {
      op.apply(
        try value_of(nodes, constants, node.left),
        try value_of(nodes, constants, node.right),
      )
    }
    :computed(_) => none
  }
}

// Whether the nodes begin with the constants, and none of them faults.
pub spec fn can_evaluate(nodes: [Node], constants: [Number]) -> Bool {
  constants.size <= nodes.size <= no_node and every id, node in nodes {
    (node.source is :constant) == (id < constants.size)
      and value_of(nodes, constants, NodeId(id)) is not none
  }
}

// Whether each edge of each shape is what its node comes to.
pub spec fn Trace.gives(self, constants: [Number], shapes: [Shape]) -> Bool {
  can_evaluate(@nodes, constants) and @edges.size == shapes.size and every i, shape in shapes {
    value_of(@nodes, constants, @edges[i][0]) == shape.left
      and value_of(@nodes, constants, @edges[i][1]) == shape.top
      and value_of(@nodes, constants, @edges[i][2]) == shape.right
      and value_of(@nodes, constants, @edges[i][3]) == shape.bottom
  }
}

pub proof fn keeps_its_value(nodes: [Node], more: [Node], constants: [Number], id: NodeId) {
  about nodes.is_prefix_of(more), value_of(nodes, constants, id)

  require nodes.is_prefix_of(more), id < nodes.size
  decreases id

  claim value_of(more, constants, id) == value_of(nodes, constants, id)

  if nodes[id].left < id and nodes[id].right < id {
    keeps_its_value(nodes, more, constants, nodes[id].left)
    keeps_its_value(nodes, more, constants, nodes[id].right)
  }
}

// A computed node. It and its operands are given by their positions in an ancestry.
pub data Link { op: Op, left: u32, right: u32, at: u32 }

// A node and all that it came from, in the trace's order, each with its value.
pub data Ancestry { ids: List<NodeId> = [], values: List<Number> = [], links: List<Link> = [] }

// Whether the values are those of the nodes, and each computed node has a link to its operands.
pub spec fn Ancestry.is_of(self, nodes: [Node], constants: [Number]) -> Bool {
  is_rising(@ids)
    and @is_linked()
    and (every at, id in @ids {
      id < nodes.size
        and value_of(nodes, constants, id) == @values[at]
        and (nodes[id].source is not :computed(_) or @links.any(link => link.at == at))
    })
    and every link in @links {
      nodes[@ids[link.at]]
        == Node { source: :computed(link.op), left: @ids[link.left], right: @ids[link.right] }
    }
}

// Whether each node has a value, and the links are in order, each after its operands.
pub spec fn Ancestry.is_linked(self) -> Bool {
  @values.size == @ids.size and every j, link in @links {
    max(link.left, link.right) < link.at < @ids.size and every i in 0..j { @links[i].at < link.at }
  }
}

pub spec fn is_rising(ids: [NodeId]) -> Bool {
  every j in 0..ids.size {
    every i in 0..j { ids[i] < ids[j] }
  }
}

// Works backward from a node. `constants` has to begin with values at which the run has this trace.
pub fn Trace.ancestry(self, root: NodeId, constants: [Number]) -> Ancestry {
  claim result.is_of(@nodes, constants) and result.ids.last() == root

  var words = List.filled(root / 64 + 1, u64(0)), waiting: List<NodeId> = [root]
  while waiting.pop() is some(id) {
    bit = u64(1) << (id % 64)
    if (words[id / 64] & bit) != 0 { continue }
    words[id / 64] |= bit
    if @nodes[id].source is :computed(_) { waiting.extend([@nodes[id].left, @nodes[id].right]) }
  }

  // A node's position is the number of bits that are set before its own.
  var found = Ancestry {}, counts = List<u32>()
  for number, word in words {
    invariant found.is_of(@nodes, constants) and every id in found.ids { id < number * 64 }

    counts.push(u32(found.ids.size))
    var bits = word
    while bits != 0 {
      invariant every id in found.ids { id < number * 64 + bits.trailing_zeros() }

      id = NodeId(number * 64 + bits.trailing_zeros())
      bits &= bits - 1
      node = @nodes[id]
      value = match node.source {
        :constant => constants[id]
        :literal => Number.wrap(node.left)
        :computed(op) => {
          left = position_of(node.left, words, counts)
          right = position_of(node.right, words, counts)
          if found.ids[left] != node.left or found.ids[right] != node.right {
            panic("an ancestry has each node's operands")
          }

          found.links.push(Link { op, left, right, at: u32(found.ids.size) })
          op.apply(found.values[left], found.values[right]) else panic("the run had no fault")
        }
      }

      found.ids.push(id)
      found.values.push(value)
    }
  }

  if found.ids.last() != root { panic("an ancestry ends with its own node") }
  found
}

inline fn position_of(id: NodeId, words: [u64], counts: [u32]) -> u32 {
  counts[id / 64] + u32((words[id / 64] & ((u64(1) << (id % 64)) - 1)).count_ones())
}

// A number in a running script. It's `fixed`, and has no node, until a constant has had a part in
// it.
internal data Traced { fixed: Number = 0, node: NodeId = no_node }

internal spec fn Traced.value(self, nodes: [Node], constants: [Number]) -> Number? {
  if @node == no_node { @fixed } else { value_of(nodes, constants, @node) }
}

// How much room to set aside for a trace, which only affects how long it takes to make.
pub data Room { shapes: Size = 0, nodes: Size = 0 }

internal const no_node: NodeId = 0xffff_ffff

// Builds a trace, and finds each node that it already has.
//
// Most nodes are the first that's made from the newer of their operands, so that's where they're
// kept, in `first_uses`, which is likely to be in the cache. The rest are in `table`, a hash table
// with linear probing that's at most half full. It holds only their ids, since the trace has their
// keys.
internal type Recorder {
  pub readonly trace: Trace,
  first_uses: List<NodeId>,
  table: List<NodeId>,
  table_load: Int = 0,
}

internal fn Recorder.new(constant_count: Size, room: Room) -> Recorder {
  require constant_count <= no_node
  claim result.trace.edges.is_empty()
  claim every constants: List<Number> {
    if constants.size == constant_count { can_evaluate(result.trace.nodes, constants) }
  }

  var trace = Trace { nodes: List.filled(constant_count, Node { source: :constant }) }
  trace.edges.reserve_exact(room.shapes)
  trace.nodes.reserve_exact(room.nodes)
  var first_uses = List.filled(constant_count, no_node)
  first_uses.reserve_exact(room.nodes)
  table = List.filled(64 << min(room.shapes / 16, 1023).bit_width(), no_node)
  Recorder { trace, first_uses, table }
}

internal fn Recorder.finish(take self) -> Trace {
  var trace = take @trace
  trace.nodes.shrink_to_fit()
  trace
}

// Returns the node for the result of applying `op`.
internal inline fn Recorder.record(edit self, op: Op, left: Traced, right: Traced) -> NodeId {
  spec before = old @trace.nodes

  claim before.is_prefix_of(@trace.nodes) and @trace.edges == old @trace.edges and result != no_node
  claim every constants: List<Number> {
    if can_evaluate(before, constants)
        and left.value(before, constants) is some(a)
        and right.value(before, constants) is some(b)
        and op.apply(a, b) is some(value) {
      can_evaluate(@trace.nodes, constants) and value_of(@trace.nodes, constants, result) == value
    }
  }

  node = Node { source: :computed(op), left: @node_of(left), right: @node_of(right) }
  newer = max(node.left, node.right)
  first = @first_uses[newer]
  if first == no_node {
    @first_uses[newer] = NodeId(@trace.nodes.size)
    return @add(node)
  }

  if @trace.nodes[first] == node { first } else { @intern(node) }
}

internal inline fn Recorder.record_shape(edit self, edges: [Traced; 4]) {
  spec before = old @trace.nodes

  claim before.is_prefix_of(@trace.nodes)
  claim @trace.edges.size == old @trace.edges.size + 1
    and (old @trace.edges).is_prefix_of(@trace.edges)
  claim every constants: List<Number> {
    if can_evaluate(before, constants) {
      can_evaluate(@trace.nodes, constants) and every k in 0..4 {
        if edges[k].value(before, constants) is some(value) {
          value_of(@trace.nodes, constants, @trace.edges[@trace.edges.size - 1][k]) == value
        }
      }
    }
  }

  nodes = [@node_of(edges[0]), @node_of(edges[1]), @node_of(edges[2]), @node_of(edges[3])]
  @trace.edges.push(nodes)
}

inline fn Recorder.node_of(edit self, number: Traced) -> NodeId {
  spec before = old @trace.nodes

  claim before.is_prefix_of(@trace.nodes) and @trace.edges == old @trace.edges
  claim every constants: List<Number> {
    if can_evaluate(before, constants) {
      can_evaluate(@trace.nodes, constants)
        and if number.value(before, constants) is some(value) {
          value_of(@trace.nodes, constants, result) == value
        }
    }
  }

  if number.node != no_node { return number.node }
  @intern(Node { source: :literal, left: u32.wrap(number.fixed) })
}

// Whether a trace has a node at `id`, and is otherwise as it was before.
spec fn Trace.has_found(self, node: Node, id: NodeId, before: Trace) -> Bool {
  @edges == before.edges
    and id != no_node
    and @nodes.get(id) == node
    and before.nodes.is_prefix_of(@nodes)
    and (@nodes.size == before.nodes.size or (id == before.nodes.size and @nodes.size == id + 1))
}

inline fn Recorder.add(edit self, node: Node) -> NodeId {
  claim @trace.has_found(node, result, old @trace)

  if @trace.nodes.size >= no_node { panic("a trace has fewer than 2^32 nodes") }
  @trace.nodes.push(node)
  @first_uses.push(no_node)
  NodeId(@trace.nodes.size - 1)
}

fn Recorder.intern(edit self, node: Node) -> NodeId {
  claim @trace.has_found(node, result, old @trace)

  mask = @table.size - 1
  var slot = hash(node) & mask
  while @table[slot] != no_node {
    if @trace.nodes[@table[slot]] == node { return @table[slot] }
    slot = (slot + 1) & mask
  }

  id = @add(node)
  @table[slot] = id
  @table_load += 1
  if @table_load > @table.size / 2 { @grow_table() }
  id
}

fn Recorder.grow_table(edit self) {
  var table = List.filled(@table.size * 2, no_node)
  mask = table.size - 1
  for id in @table {
    if id == no_node { continue }
    var slot = hash(@trace.nodes[id]) & mask
    while table[slot] != no_node { slot = (slot + 1) & mask }
    table[slot] = id
  }

  @table = table
}

inline fn hash(node: Node) -> Int {
  kind: u64 = if node.source is :computed(op) { u64(Int(op)) + 1 } else { 0 }
  mixed = (((u64(node.left) << 32) | u64(node.right)) +% (kind << 58)) *% 0x9e37_79b9_7f4a_7c15
  Int(((mixed ^ (mixed >> 32)) *% 0x9e37_79b9_7f4a_7c15) >> 32)
}
