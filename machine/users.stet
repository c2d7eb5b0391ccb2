// Indexes a trace in the forward direction, from each node to whatever is computed from it.
import ./trace { NodeId, Trace }

// A user is a node or a shape. The shapes are numbered after the nodes, so one pass in numerical
// order meets every user after all that it uses.
//
// Node n's users are `users[starts[n]..starts[n + 1]]`.
pub type Users { starts: List<u32>, users: List<u32> }

pub fn Users.new(trace: Trace) -> Users {
  var starts = List.filled(trace.nodes.size + 1, u32(0))
  each_use(trace, (used, _) => starts[used] += 1)
  for id in 1..starts.size { starts[id] += starts[id - 1] }

  // Each start is now at the end of its node's range, and moves back as the range is filled.
  var users = List.filled(starts[trace.nodes.size], u32(0))
  each_use(trace, (used, user) => {
    starts[used] -= 1
    users[starts[used]] = u32(user)
  })

  Users { starts, users }
}

pub inline fn Users.of_node(self, id: Int) -> [u32] { @users[@starts[id]..@starts[id + 1]] }

// Literals are left out, since they never change.
fn each_use(trace: Trace, visit: fn(NodeId, Int)) {
  for id, node in trace.nodes {
    if node.source is not :computed(_) { continue }
    for used in [node.left, node.right] {
      if trace.nodes[used].source is not :literal { visit(used, id) }
    }
  }

  for shape, edges in trace.edges {
    for used in edges {
      if trace.nodes[used].source is not :literal { visit(used, trace.nodes.size + shape) }
    }
  }
}
