// Expressions, which say how a script computes a number.
import sha256 { sha256 }
import ./code { Position }
import ./numbers { Op }

// An expression knows a constant by its name, so any script that has those constants can use it.
pub type Expr { internal steps: List<Step> }

// Each step but a part becomes an instruction when a script uses the expression.
internal type Step =
  | literal(Int)
  | constant(Frozen<Text>)
  | load(Position)
  | apply(Op)
  | part(Frozen<Part>)

// A long run of steps, which is shared by the expressions that are made from it. Without parts, a
// number that was used twice in working out the next would double the steps each time.
//
// A script knows a part by its digest, since comparing two would mean spelling them out.
internal data Part { steps: List<Step>, digest: Digest, has_variable: Bool }

internal type Digest = [u8; 32]

// Fewer steps than this cost little to repeat.
const shortest_part = 32

// A comparison, on which a script can branch.
pub type Condition { internal test: Expr }

// A number that a script can change as it runs, such as a cursor.
pub type Variable { internal slot: Position }

// Stands for whatever the variable holds when the expression is used.
pub fn Variable.get(self) -> Expr { Expr { steps: [:load(@slot)] } }

// Whatever can stand for a number in a script. A plain Int is fixed, so no drag changes it.
pub trait Operand { expr(take self) -> Expr }

pub Expr is Operand {
  fn expr(take self) -> Expr { self }
}

pub Variable is Operand {
  fn expr(take self) -> Expr { @get() }
}

pub Int is Operand {
  fn expr(take self) -> Expr { Expr { steps: [:literal(self)] } }
}

// Lets an expression begin with a fixed number, as in `fixed(100).minus(margin)`.
pub fn fixed(number: Int) -> Expr { number.expr() }

pub fn Expr.plus(take self, take other: any Operand) -> Expr { @combine(:add, other.expr()) }
pub fn Expr.minus(take self, take other: any Operand) -> Expr { @combine(:subtract, other.expr()) }
pub fn Expr.times(take self, take other: any Operand) -> Expr { @combine(:multiply, other.expr()) }

// Divides, and rounds down.
pub fn Expr.over(take self, take other: any Operand) -> Expr { @combine(:divide, other.expr()) }

// The remainder that `over` leaves. It has the divisor's sign.
pub fn Expr.mod(take self, take other: any Operand) -> Expr { @combine(:remainder, other.expr()) }

pub fn Expr.min(take self, take other: any Operand) -> Expr { @combine(:min, other.expr()) }
pub fn Expr.max(take self, take other: any Operand) -> Expr { @combine(:max, other.expr()) }

pub fn Expr.less_than(take self, take other: any Operand) -> Condition {
  Condition { test: @combine(:less, other.expr()) }
}

pub fn Expr.greater_than(take self, take other: any Operand) -> Condition {
  other.expr().less_than(self)
}

pub fn Expr.equal_to(take self, take other: any Operand) -> Condition {
  Condition { test: @combine(:equal, other.expr()) }
}

pub fn Condition.negated(take self) -> Condition { @test.equal_to(0) }

fn Expr.combine(take self, op: Op, other: Expr) -> Expr {
  var steps = take @steps
  steps.extend(other.steps)
  steps.push(:apply(op))

  // A part's result is kept in a slot, but a comparison has to go straight to its branch.
  if steps.size < shortest_part or op is :less | :equal { return Expr { steps } }
  Expr { steps: [:part(Frozen.of(Part.new(steps)))] }
}

fn Part.new(take steps: List<Step>) -> Part {
  // Each step is written with its kind first, and a name with its size, so no two lists are alike.
  var bytes = List<u8>(), has_variable = false
  for step in steps {
    match step {
      :literal(n) => put(edit bytes, 'n', n)
      :constant(name) => {
        put(edit bytes, 'c', name.size)
        bytes.extend(name.value)
      }
      :load(slot) => {
        put(edit bytes, 'v', slot)
        has_variable = true
      }
      :apply(op) => put(edit bytes, 'a', Int(op))
      :part(inner) => {
        bytes.push('p')
        bytes.extend(inner.digest)
        has_variable = has_variable or inner.has_variable
      }
    }
  }

  Part { steps, digest: sha256(bytes), has_variable }
}

fn put(edit bytes: List<u8>, kind: u8, number: Int) {
  bytes.push(kind)
  bytes.put_le64(u64.wrap(number))
}
