// Writes part of a trace out for a person to read.
import ./numbers { Number, Op }
import ./script { Script }
import ./trace { NodeId, Trace }

// Returns a line for each constant and each step that a node came from. A step that's used twice is
// written once, since a trace that was spelled out as one formula could double with each step.
pub fn explain(script: Script, trace: Trace, constants: [Number], root: NodeId) -> List<Text> {
  var lines = List<Text>(), names = Map<NodeId, Text>(), steps = 0
  ancestry = trace.ancestry(root, constants)
  for at, id in ancestry.ids {
    node = trace.nodes[id]
    value = ancestry.values[at]
    match node.source {
      :literal => {
        names[id] = "{value}"
        if id == root { lines.push("{value}") }
      }
      :constant => {
        names[id] = script.constants[id].name
        lines.push("{names[id]} = {value}")
      }
      :computed(op) => {
        steps += 1
        lines.push("#{steps} = {names[node.left]} {symbol(op)} {names[node.right]} = {value}")
        names[id] = "#{steps}"
      }
    }
  }

  lines
}

table symbol(op: Op) -> Str {
  :add       => "+"
  :subtract  => "-"
  :multiply  => "*"
  :divide    => "/"
  :remainder => "mod"
  :min       => "min"
  :max       => "max"
  :less      => "<"
  :equal     => "=="
}
