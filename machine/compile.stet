// Turns a script's stack code into a Program.
//
// Each computation goes in the outermost block that has its operands, so what a loop doesn't change
// is computed before it. A variable is only a name for the register of its latest value, until a
// loop or a branch assigns to it. For the length of that block, it has a register as its home.
import ./code { Instruction, Position }
import ./numbers { Number, Op }
import ./program {
  Branch, Compute, Depth, Draw, EnterLoop, Move, NextPass, Operation, Program, Register, Span,
  state_size,
}
import ./script { Script }
import ./units { divide }

// A number, as the compiler knows it. It doesn't change inside any block that's deeper than
// `depth`, and two with the same `id` are equal.
data Value { register: Register, id: u32, depth: Depth = 0, is_home: Bool = false }

// A comparison only ever feeds a branch, perhaps by way of `negated`.
type Entry = number(Value) | test(Branch)

type Opening = script | branch(Branch) | otherwise(Branch, List<Operation>) | repeat(EnterLoop)

// A block that's being compiled, which closes at `end` in the stack code. `assigned` has the slots
// of the outer variables that it changes, and `housed` has those that it gave a home. `head` is
// what comes before `code`.
data Block {
  opening: Opening,
  end: Position,
  count: u32? = none,  // The id of a loop's count, unless that's a literal.
  assigned: List<Position> = [],
  housed: List<Position> = [],
  head: List<Operation> = [],
  code: List<Operation> = [],
}

type Compiler {
  registers: List<Number>,
  literals: Map<Number, Value> = Map(),
  computed: Map<(Op, u32, u32), Value> = Map(),
  variables: List<Value> = [],
  stack: List<Entry> = [],
  blocks: List<Block>,
  outermost: List<Span> = [],
  next_id: u32,
}

// Looking further back than this for a repeated computation costs more than it saves.
const remembered = 64

pub fn compile(script: Script) -> Program {
  var compiler = Compiler {
    registers: List.filled(script.constants.size, Number(0)),
    blocks: [Block { opening: :script, end: Position(script.code.size + 1) }],
    next_id: u32(script.constants.size),
  }

  for at in 0..script.code.size {
    compiler.translate(script.code, at)
    while compiler.blocks[compiler.depth()].end == at + 1 { compiler.close() }
  }

  var program = Program {
    code: take compiler.blocks.swap_remove(0).code,
    registers: take compiler.registers,
    max_passes: script.max_passes,
  }

  program.code.shrink_to_fit()
  divide(edit program, compiler.outermost, script.constants.size)
  program
}

fn Compiler.translate(edit self, code: [Instruction], at: Int) {
  match code[at] {
    :literal(n) => {
      if Number.of(n) is none { @emit(:fault) }
      @stack.push(:number(@literal(Number.of(n) else 0)))
    }
    :constant(position) => @stack.push(:number(Value { register: position, id: position }))
    :load(slot) => @stack.push(:number(@variables[slot]))
    :store(slot) => @store(slot, @pop())
    :apply(op) => {
      right = @pop()
      if @stack.last() is some(:test(test)) {
        @stack[@stack.size - 1] = :test(Branch { ..test, wanted: not test.wanted })
        return
      }

      left = @pop()
      @stack.push(
        if op is :less | :equal {
          is_equality = op is :equal
          :test(Branch { is_equality, wanted: true, left: left.register, right: right.register })
        } else {
          :number(@compute(op, left, right, @home_stored_by(code.get(at + 1))))
        }
      )
    }
    :draw(label) => {
      height = @pop().register
      width = @pop().register
      y = @pop().register
      @emit(:draw(Draw { label, x: @pop().register, y, width, height }))
    }
    :jump_unless(target) => {
      some(:test(test)) = @stack.pop() else panic("a branch follows its comparison")
      end = if code[target - 1] is :jump(exit) { exit } else { target }
      gap = @fresh(@depth()).register
      @open(:branch(Branch { ..test, gap }), code[at..end], end)
    }
    :jump(_) => {
      edit block = @blocks[@depth()]
      :branch(test) = block.opening else panic("a jump ends a branch's first arm")
      block.opening = :otherwise(test, block.code.take())
      @renew_assigned(@depth())
    }
    :enter_loop(entered) => {
      count = @pop()
      state = Register(@registers.size)
      @open(
        :repeat(EnterLoop { state, count: count.register, size: 0 }),
        code[at..entered.target],
        entered.target,
      )
      if @registers[count.register] == 0 { @blocks[@depth()].count = count.id }
    }
    :next_pass(_) => {}
  }
}

fn Compiler.depth(self) -> Depth { Depth(@blocks.size - 1) }

fn Compiler.emit(edit self, operation: Operation) { @blocks[@depth()].code.push(operation) }

fn Compiler.pop(edit self) -> Value {
  some(:number(value)) = @stack.pop() else panic("a script pushes each number that it pops")
  value
}

fn Compiler.fresh_id(edit self) -> u32 {
  @next_id += 1
  @next_id - 1
}

fn Compiler.fresh(edit self, depth: Depth, is_home: Bool = false) -> Value {
  @registers.push(0)
  Value { register: Register(@registers.size - 1), id: @fresh_id(), depth, is_home }
}

fn Compiler.literal(edit self, n: Number) -> Value {
  if @literals.get(n) is some(known) { return known }
  value = @fresh(0)
  @registers[value.register] = n
  @literals[n] = value
  value
}

// If the next instruction assigns to a variable that has a home, a result can go straight there.
fn Compiler.home_stored_by(self, next: Instruction?) -> Value? {
  some(:store(slot)) = next else return none
  variable = try @variables.get(slot)
  if variable.is_home { variable } else { none }
}

fn Compiler.compute(edit self, op: Op, left: Value, right: Value, home: Value?) -> Value {
  // The steadier factor goes on the right, where a slide looks for it.
  if op is :multiply and left.depth < right.depth { return @place(op, right, left, home) }

  // Inside a loop, its count is at least 1. Saying so lets a division by it be done before the
  // loop.
  if op.is_division() and right.depth < @depth() and @blocks.any(block => block.count == right.id) {
    divisor = @place(:max, right, @literal(1), none)
    return @place(op, left, divisor, home)
  }

  @place(op, left, right, home)
}

// Adds a computation to the outermost block that can have it, unless it's there already.
fn Compiler.place(edit self, op: Op, left: Value, right: Value, home: Value?) -> Value {
  if @computed.get((op, left.id, right.id)) is some(known) { return known }

  // A branch is often there to keep a divisor from being zero, so the division stays inside it.
  earliest = max(left.depth, right.depth)
  var depth = earliest
  if op.is_division() and @registers[right.register] == 0 {
    depth = @depth()
    while depth > earliest and @blocks[depth].opening is :repeat(_) { depth -= 1 }
  }

  is_early = depth < @depth()
  to = if home is some(variable) and not is_early { variable } else { @fresh(depth) }
  step = Compute {
    op,
    is_early,
    is_update: to.is_home,
    to: to.register,
    left: left.register,
    right: right.register,
    right_depth: right.depth,
  }

  @blocks[depth].code.push(if op is :add { :add(step) } else { :compute(step) })
  if depth == earliest and not to.is_home {
    if @computed.size == remembered { @computed.clear() }
    @computed[(op, left.id, right.id)] = to
  }

  to
}

fn Compiler.store(edit self, slot: Position, value: Value) {
  if slot == @variables.size { @variables.push(Value { register: 0, id: 0 }) }
  variable = @variables[slot]
  if variable.is_home {
    if value.register != variable.register {
      @emit(:move(Move { to: variable.register, from: value.register, is_update: true }))
    }

    @variables[slot].id = @fresh_id()
  } else if value.is_home {
    // The home will change, so the variable can't just be another name for it.
    snapshot = @fresh(value.depth)
    @blocks[value.depth].code.push(:move(Move { to: snapshot.register, from: value.register }))
    @variables[slot] = snapshot
  } else {
    @variables[slot] = value
  }
}

// Starts a loop or a branch, whose stack code is `body`.
fn Compiler.open(edit self, opening: Opening, body: [Instruction], end: Position) {
  var block = Block { opening, end }, outer = @variables.size
  depth = @depth() + 1
  if opening is :repeat(_) {
    for _ in 0..2 { @variables.push(@fresh(depth, is_home: true)) }
    @registers.grow_by(state_size - 2, 0)
  }

  for instruction in body {
    if instruction is :store(slot) and slot < outer { block.assigned.push(slot) }
  }

  block.assigned.sort()
  block.assigned.dedup()
  for slot in block.assigned {
    if @variables[slot].is_home { continue }
    home = @fresh(depth, is_home: true)
    block.head.push(:move(Move { to: home.register, from: @variables[slot].register }))
    block.housed.push(slot)
    @variables[slot] = home
  }

  @blocks.push(block)
  @renew_assigned(depth)
}

// Forgets what's known of the variables that the innermost block changes.
fn Compiler.renew_assigned(edit self, depth: Depth) {
  for slot in copy @blocks[@depth()].assigned {
    id = @fresh_id()
    @variables[slot] = Value { ..@variables[slot], id, depth }
  }
}

fn Compiler.close(edit self) {
  @renew_assigned(@depth() - 1)
  block = @blocks.pop() else panic("the script's own block stays open")
  for slot in block.housed { @variables[slot].is_home = false }

  edit code = @blocks[@depth()].code
  start = u32(code.size)
  code.extend(block.head)
  size = u32(block.code.size)
  match block.opening {
    :script => {}
    :branch(test) => code.push(:branch(Branch { ..test, skip: size }))
    :otherwise(test, first_arm) => {
      code.push(:branch(Branch { ..test, skip: u32(first_arm.size + 1) }))
      code.extend(first_arm)
      code.push(:skip(size))
    }
    :repeat(each) => code.push(:enter_loop(EnterLoop { ..each, size }))
  }

  code.extend(block.code)
  if block.opening is :repeat(EnterLoop { state, .. }) {
    code.push(:next_pass(NextPass { state, size, left: state, right: state }))
  }

  end = u32(code.size)
  if @depth() == 0 {
    @outermost.push(Span { start, end })
    @computed.clear()  // If an early computation fails, only the next block is then in doubt.
  }
}
