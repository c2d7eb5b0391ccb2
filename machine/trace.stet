// Records how each of a run's numbers came from the constants.
//
// A trace is one graph for the whole drawing. A computation that's repeated, whether by another
// pass of a loop or by another expression, gets the node that it had the first time. Arithmetic on
// fixed numbers leaves only its result.
import bitset { BitSet }
import ./numbers { Number, Op }

// A node comes after its operands, in the order in which the run first computed it. The constants
// come before all the rest, so a constant's position is also its node.
pub type NodeId = u32

pub type Source = constant | literal | computed(Op)

// `left` and `right` are a computed node's operands. A node `steers` if the run used it as a loop's
// count or a branch's condition. While none of those change, the trace is all that a rerun would
// do.
pub data Node { source: Source, steers: Bool = false, left: NodeId = 0, right: NodeId = 0 }

// `values` has an item for each node, and `edges` has one for each shape, in the order of `Edge`.
pub data Trace { nodes: List<Node> = [], values: List<Number> = [], edges: List<[NodeId; 4]> = [] }

// Works backward from a node, and returns it and all that it came from, in the trace's order.
pub fn Trace.ancestry(self, root: NodeId) -> List<NodeId> {
  var found = BitSet.new(), waiting: List<NodeId> = [root]
  while waiting.pop() is some(id) {
    node = @nodes[id]
    if found.add(id) and node.source is :computed(_) { waiting.extend([node.left, node.right]) }
  }

  found.iter().map(id => NodeId(id))
}

// A number in a running script. It has no node until a constant has had a part in it.
internal data Traced { value: Number, node: NodeId = no_node }

internal const no_node: NodeId = 0xffff_ffff

// Builds a trace. `table` is a hash table of its nodes, with linear probing, that's at most half
// full. It holds only their ids, since the trace has their keys.
internal type Recorder { internal trace: Trace, table: List<NodeId> }

internal fn Recorder.new(constants: [Number]) -> Recorder {
  trace = Trace { nodes: constants.map(_ => Node { source: :constant }), values: copy constants }
  var recorder = Recorder { trace, table: [] }
  recorder.grow_table()
  recorder
}

// Returns the node for `value`, which came from applying `op`.
internal fn Recorder.record(
  edit self,
  op: Op,
  left: Traced,
  right: Traced,
  value: Number,
) -> NodeId {
  @intern(Node { source: :computed(op), left: @node_of(left), right: @node_of(right) }, value)
}

internal fn Recorder.record_shape(edit self, edges: [Traced; 4]) {
  nodes = [@node_of(edges[0]), @node_of(edges[1]), @node_of(edges[2]), @node_of(edges[3])]
  @trace.edges.push(nodes)
}

internal fn Recorder.record_steering(edit self, number: Traced) {
  if number.node != no_node { @trace.nodes[number.node].steers = true }
}

fn Recorder.node_of(edit self, number: Traced) -> NodeId {
  if number.node != no_node { return number.node }

  // A literal's bits go in `left`, which sets it apart from the others in the table.
  @intern(Node { source: :literal, left: u32.wrap(number.value) }, number.value)
}

fn Recorder.intern(edit self, node: Node, value: Number) -> NodeId {
  slot = @slot_for(node)
  if @table[slot] != no_node { return @table[slot] }

  id = NodeId(@trace.nodes.size)
  @trace.nodes.push(node)
  @trace.values.push(value)
  @table[slot] = id
  if @trace.nodes.size > @table.size / 2 { @grow_table() }
  id
}

// Returns the slot that has a node like this one, or else the empty slot where it belongs.
fn Recorder.slot_for(self, node: Node) -> Int {
  mask = @table.size - 1
  var slot = hash(node) & mask
  while @table[slot] != no_node {
    other = @trace.nodes[@table[slot]]
    if other.left == node.left and other.right == node.right and other.source == node.source {
      break
    }

    slot = (slot + 1) & mask
  }

  slot
}

fn Recorder.grow_table(edit self) {
  @table = List.filled(max(2 << @trace.nodes.size.bit_width(), 256), no_node)
  for id, node in @trace.nodes {
    if node.source is not :constant { @table[@slot_for(node)] = NodeId(id) }
  }
}

fn hash(node: Node) -> Int {
  kind: u64 = if node.source is :computed(op) { u64(Int(op)) + 1 } else { 0 }
  mixed = (((u64(node.left) << 32) | u64(node.right)) +% (kind << 58)) *% 0x9e37_79b9_7f4a_7c15
  Int(((mixed ^ (mixed >> 32)) *% 0x9e37_79b9_7f4a_7c15) >> 32)
}
