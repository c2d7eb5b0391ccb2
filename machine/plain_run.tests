// The plain version of a run, which the fast one is compared with. It shares only the script's
// code and the arithmetic with the package.
import ./numbers { Number, Op }
import ./run { Fault }
import ./script { Script }
import ./shapes { Shape }

// A node's operands come before it, and a constant's position is also its node.
pub type Node = constant | literal(Number) | computed(Op, Int, Int)

pub data Run {
  shapes: List<Shape> = [],
  nodes: List<Node> = [],
  values: List<Number> = [],
  edges: List<[Int; 4]> = [],
}

// Returns a node and all that it came from, in order.
pub fn Run.ancestry(self, root: Int) -> List<Int> {
  var is_used = List.filled(root + 1, false), found = List<Int>()
  is_used[root] = true
  for id in reverse 0..=root {
    if not is_used[id] { continue }
    found.push(id)
    if @nodes[id] is :computed(_, left, right) { (is_used[left], is_used[right]) = (true, true) }
  }

  found.reversed()
}

data Traced { value: Number, node: Int? = none }

type Machine { run: Run = Run {}, stack: List<Traced> = [], known: Map<Node, Int> = Map() }

pub fn trace_run(script: Script, constants: [Number]) -> Run fails Fault {
  var machine = Machine { run: Run { nodes: constants.map(_ => Node.constant), values: constants } }
  machine.execute(
    script,
    List.filled_by(constants.size, i => Traced { value: constants[i], node: i }),
    none,
  )
  machine.run
}

// Stops as soon as it has drawn more than `count` shapes.
pub fn rerun(script: Script, constants: [Number], count: Int) -> List<Shape> fails Fault {
  var machine = Machine {}
  machine.execute(script, constants.map(value => Traced { value }), count)
  machine.run.shapes
}

fn Machine.execute(edit self, script: Script, constants: [Traced], count: Int?) {
  var next = 0, passes = 0, slots = List.filled(script.slots.size, Traced { value: 0 })
  while script.code.get(next) is some(instruction) {
    next += 1
    match instruction {
      :literal(n) => @stack.push(Traced { value: Number.of(n) else fail Fault.out_of_range })
      :constant(position) => @stack.push(constants[position])
      :load(slot) => @stack.push(slots[slot])
      :store(slot) => slots[slot] = @pop()
      :apply(op) => {
        right = @pop()
        left = @pop()
        @stack.push(@apply(op, left, right))
      }
      :draw(label) => {
        edges = @draw(label)
        if count is none {
          @run.edges.push([
            @node_of(edges[0]),
            @node_of(edges[1]),
            @node_of(edges[2]),
            @node_of(edges[3]),
          ])
        }

        if count is some(most) and @run.shapes.size > most { return }
      }
      :jump(target) => next = target
      :jump_unless(target) => if @pop().value == 0 { next = target }
      :enter_loop(jump) => {
        times = @pop().value
        passes += max(times, 0)
        if passes > script.max_passes { fail Fault.too_many_passes(script.max_passes) }
        slots[jump.slot] = Traced { value: 0 }
        slots[jump.slot + 1] = Traced { value: times }
        if times <= 0 { next = jump.target }
      }
      :next_pass(jump) => {
        slots[jump.slot].value += 1
        if slots[jump.slot].value < slots[jump.slot + 1].value { next = jump.target }
      }
    }
  }
}

fn Machine.pop(edit self) -> Traced { @stack.pop() else panic("the stack is empty") }

fn Machine.apply(edit self, op: Op, left: Traced, right: Traced) -> Traced {
  if op.is_division() and right.value == 0 { fail Fault.division_by_zero }
  value = op.apply(left.value, right.value) else fail Fault.out_of_range
  if left.node is none and right.node is none { return Traced { value } }
  operands = (@node_of(left), @node_of(right))
  Traced { value, node: @intern(:computed(op, operands.0, operands.1), value) }
}

fn Machine.draw(edit self, label: u32) -> [Traced; 4] {
  height = @pop()
  width = @pop()
  top = @pop()
  left = @pop()
  right = @apply(:add, left, width)
  bottom = @apply(:add, top, height)
  if width.value < 0 or height.value < 0 { fail Fault.negative_size(@run.shapes.size) }
  @run.shapes.push(Shape {
    label,
    left: left.value,
    top: top.value,
    right: right.value,
    bottom: bottom.value,
  })

  [left, top, right, bottom]
}

fn Machine.node_of(edit self, number: Traced) -> Int {
  number.node else @intern(:literal(number.value), number.value)
}

fn Machine.intern(edit self, node: Node, value: Number) -> Int {
  id = @known.get_or_insert(node, @run.nodes.size)
  if id == @run.nodes.size {
    @run.nodes.push(node)
    @run.values.push(value)
  }

  id
}
