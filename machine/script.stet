// Builds a layout script, a call at a time.
import ./code { Instruction, Loop, Position }
import ./expr { Condition, Digest, Expr, Operand, Part, Step, Variable }
import ./numbers { Number, smallest }

// A named number that a drag may rewrite, unless it's locked. Only a layout gives it a minimum.
pub data Constant { name: Text, value: Int, is_locked: Bool, minimum: Number? = none }

pub spec fn meets_minimum(value: Int, constant: Constant) -> Bool {
  if constant.minimum is some(minimum) { value >= minimum }
}

// Returns the least value that a constant may have.
pub fn least_of(constant: Constant) -> Number {
  claim every value: Number { (value >= result) == meets_minimum(value, constant) }

  constant.minimum else Number(smallest)
}

pub spec fn have_distinct_names(constants: [Constant]) -> Bool {
  every j in 0..constants.size {
    every i in 0..j { constants[i].name != constants[j].name }
  }
}

pub spec fn are_values_of(values: [Number], constants: [Constant]) -> Bool {
  values.size == constants.size and every i, constant in constants { values[i] == constant.value }
}

// A slot is `closed` once the block that declared it has been built.
internal type Slot = variable | counter | part | closed

// Where a part's result was put, and the script's count of `changes` at the time.
data Kept { slot: Position, changes: Int }

// Nothing is computed while a script is built, so its faults only show when it's run.
pub type Script {
  pub readonly constants: List<Constant> = [],
  pub readonly labels: List<Text> = [],
  constant_positions: Map<Text, Position> = Map(),
  label_positions: Map<Text, Position> = Map(),
  kept: Map<Digest, Kept> = Map(),
  // Counts the places so far at which a variable may change. The start of a loop is one, since its
  // body may go on to assign.
  changes: Int = 0,
  internal code: List<Instruction> = [],
  internal slots: List<Slot> = [],
  // No statement has more numbers than this on the stack.
  internal deepest_stack: Size = 0,
  internal max_passes: Size,
}

// `max_passes` limits the passes that a run makes through all of its loops together. Without it, a
// drag that tried a huge count would never come back.
pub fn Script.new(max_passes: Size = 1_000_000) -> Script { Script { max_passes } }

// Declares a constant. No other constant in the script may have its name.
pub fn Script.constant(edit self, name: Str, value: Int, is_locked: Bool = false) -> Expr {
  @constant_positions[name] = Position(@constants.size)
  @constants.push(Constant { name, value, is_locked })
  Expr { steps: [:constant(Frozen.of(name))] }
}

// Draws a shape that fills a box. The label is yours, and says what to paint there.
pub fn Script.draw(
  edit self,
  label: Str,
  take x: any Operand,
  take y: any Operand,
  take width: any Operand,
  take height: any Operand,
) {
  @compute(x.expr())
  @compute(y.expr())
  @compute(width.expr())
  @compute(height.expr())

  // Shapes with the same label get the same position, so that a branch that swaps one for another
  // in the same place doesn't count as a change.
  position = @label_positions.get_or_insert(label, Position(@labels.size))
  if position == @labels.size { @labels.push(label) }
  @code.push(:draw(position))
}

// Declares a variable, which lasts until the end of the enclosing loop body or branch.
pub fn Script.variable(edit self, take start: any Operand) -> Variable {
  @compute(start.expr())
  slot = @add_slot(:variable)
  @code.push(:store(slot))
  Variable { slot }
}

pub fn Script.assign(edit self, variable: Variable, take value: any Operand) {
  @check_scope(variable.slot)
  if @slots[variable.slot] is not :variable { panic("the variable is another script's") }
  @compute(value.expr())
  @code.push(:store(variable.slot))
  @changes += 1
}

// Runs what `body` adds `count` times, or not at all if that's negative. `body` is called once,
// with an expression for the number of the pass, which starts at 0.
pub fn Script.repeat(edit self, take count: any Operand, body: fn(edit Script, Expr)) {
  @compute(count.expr())
  slot = @add_slot(:counter)
  _ = @add_slot(:counter)
  entry = @leave_gap()
  @changes += 1
  body(edit self, Variable { slot }.get())
  @code.push(:next_pass(Loop { slot, target: entry + 1 }))
  @code[entry] = :enter_loop(Loop { slot, target: @here() })
  @slots[slot..].fill(:closed)
}

// Runs what `body` adds only if the condition holds.
pub fn Script.when(edit self, condition: Condition, body: fn(edit Script)) {
  @compute(condition.test)
  branch = @leave_gap()
  @add_block(body)
  @code[branch] = :jump_unless(@here())
}

// Runs what `body` adds if the condition holds, and what `otherwise` adds if it doesn't.
pub fn Script.either(
  edit self,
  condition: Condition,
  body: fn(edit Script),
  otherwise: fn(edit Script),
) {
  @compute(condition.test)
  branch = @leave_gap()
  @add_block(body)
  exit = @leave_gap()
  @code[branch] = :jump_unless(@here())
  @add_block(otherwise)
  @code[exit] = :jump(@here())
}

fn Script.add_block(edit self, body: fn(edit Script)) {
  first_slot = @slots.size
  body(edit self)
  @slots[first_slot..].fill(:closed)
}

fn Script.add_slot(edit self, kind: Slot) -> Position {
  @slots.push(kind)
  Position(@slots.size - 1)
}

fn Script.here(self) -> Position { Position(@code.size) }

// Makes room for a jump whose target isn't known yet.
fn Script.leave_gap(edit self) -> Position {
  gap = @here()
  @code.push(:jump(gap + 1))
  gap
}

// What's left to do for an expression. A part's result is kept once its steps have been added.
type Work = add(Step) | keep(Frozen<Part>)

// Adds the code that leaves an expression's value on the stack. Parts can be nested too deeply for
// a recursion.
fn Script.compute(edit self, expr: Expr) {
  var waiting = List<Work>(), height = 0
  for step in reverse expr.steps { waiting.push(:add(step)) }
  while waiting.pop() is some(work) {
    instruction: Instruction = match work {
      :add(:literal(n)) => :literal(n)
      :add(:constant(name)) => :constant(@position_of(name.value))
      :add(:load(slot)) => {
        @check_scope(slot)
        :load(slot)
      }
      :add(:apply(op)) => :apply(op)
      :add(:part(part)) => {
        slot = @slot_of(part.value) else {
          waiting.push(:keep(part))
          for step in reverse part.steps { waiting.push(:add(step)) }
          continue
        }

        :load(slot)
      }
      :keep(part) => {
        height -= 1
        :load(@keep(part.value))
      }
    }

    @code.push(instruction)
    height += if instruction is :apply(_) { -1 } else { 1 }

    // A shape has three numbers on the stack before its last.
    @deepest_stack = max(@deepest_stack, Size(height + 3))
  }
}

fn Script.position_of(self, constant: Str) -> Position {
  @constant_positions.get(constant)
    else panic("the expression uses a constant that the script doesn't have")
}

// Returns the slot that has a part's result, if it's sure to have it at this point of any run.
fn Script.slot_of(self, part: Part) -> Position? {
  kept = try @kept.get(part.digest)
  is_stale = part.has_variable and kept.changes != @changes
  if is_stale or @slots[kept.slot] is :closed { none } else { kept.slot }
}

// Pops a part's result into a new slot.
fn Script.keep(edit self, part: Part) -> Position {
  slot = @add_slot(:part)
  @code.push(:store(slot))
  @kept[part.digest] = Kept { slot, changes: @changes }
  slot
}

fn Script.check_scope(self, slot: Position) {
  if @slots.get(slot) is none | some(:closed) {
    panic("a variable is used outside the block that declared it")
  }
}
