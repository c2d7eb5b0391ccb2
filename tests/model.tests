// A plain version of the script language: a tree that's walked, with no trace. Running one calls
// nothing of the package's.
import dragscript { Expr, Script, Variable, fixed }

pub type Sign = plus | minus | times | over | mod | min | max
pub type Comparison = less | greater | equal | unequal

// A local is a variable or a pass number, counted from the outermost one in scope.
pub type Term = number(Int) | constant(Int) | local(Int) | binary(Sign, Term, Term)

pub type Statement =
  | draw(Text, List<Term>)
  | declare(Term)
  | assign(Int, Term)
  | repeat(Term, List<Statement>)
  | either(Comparison, Term, Term, List<Statement>, List<Statement>)

pub data Program { constants: List<Int>, body: List<Statement> }

pub fn is_allowed(value: Int, minimum: Int?) -> Bool { value >= (minimum else return true) }

// The edges are the left, top, right and bottom.
pub data Drawn { label: Text, edges: [Int; 4] }

pub fn labels_of(shapes: [Drawn]) -> List<Text> { shapes.map(shape => shape.label) }

// `path` has every loop's count and every branch's choice.
pub data Picture { shapes: List<Drawn> = [], path: List<Int> = [], passes: Int = 0 }

data Broken {}

const max_passes = 200

// Returns none if the program faults.
pub fn draw(body: [Statement], constants: [Int]) -> Picture? {
  var drawn = Picture {}, locals = List<Int>()
  run_block(body, constants, edit locals, edit drawn) catch _ { return none }
  drawn
}

fn run_block(body: [Statement], constants: [Int], edit locals: List<Int>, edit drawn: Picture) {
  outer = locals.size
  for statement in body {
    match statement {
      :draw(label, terms) => {
        box = terms.map(term => value(term, constants, locals))
        if box[2] < 0 or box[3] < 0 { fail Broken {} }
        edges = [box[0], box[1], fitted(box[0] + box[2]), fitted(box[1] + box[3])]
        drawn.shapes.push(Drawn { label, edges })
      }
      :declare(term) => locals.push(value(term, constants, locals))
      :assign(local, term) => locals[local] = value(term, constants, locals)
      :repeat(term, inner) => {
        count = max(value(term, constants, locals), 0)
        drawn.path.push(count)
        drawn.passes += count
        if drawn.passes > max_passes { fail Broken {} }
        for pass in 0..count {
          locals.push(pass)
          run_block(inner, constants, edit locals, edit drawn)
          _ = locals.pop()
        }
      }
      :either(comparison, a, b, yes, no) => {
        is_yes = holds(comparison, value(a, constants, locals), value(b, constants, locals))
        drawn.path.push(Int(is_yes))
        run_block(if is_yes { yes } else { no }, constants, edit locals, edit drawn)
      }
    }
  }

  locals.truncate(outer)
}

fn holds(comparison: Comparison, a: Int, b: Int) -> Bool {
  match comparison {
    :less => a < b
    :greater => a > b
    :equal => a == b
    :unequal => a != b
  }
}

fn value(term: Term, constants: [Int], locals: [Int]) -> Int {
  match term {
    :number(n) => n
    :constant(i) => constants[i]
    :local(i) => locals[i]
    :binary(sign, left, right) => {
      a = value(left, constants, locals)
      b = value(right, constants, locals)
      if b == 0 and sign is :over | :mod { fail Broken {} }
      fitted(match sign {
        :plus => a + b
        :minus => a - b
        :times => a * b
        :over => rounded_down(a, b)
        :mod => a - b * rounded_down(a, b)
        :min => if a < b { a } else { b }
        :max => if a < b { b } else { a }
      })
    }
  }
}

fn rounded_down(a: Int, b: Int) -> Int { a / b - Int(a % b != 0 and (a < 0) != (b < 0)) }

fn fitted(n: Int) -> Int {
  if not -2_147_483_648 <= n <= 2_147_483_647 { fail Broken {} }
  n
}

// Builds the same program with the package. Its constants are named "0", "1" and so on.
pub fn Program.script(self) -> Script {
  var script = Script.new(max_passes), constants = List<Expr>()
  for i, start in @constants { constants.push(script.constant("{i}", start)) }
  build_block(edit script, @body, constants, [])
  script
}

pub fn number_of(constant: Str) -> Int {
  constant.to_int() else panic("the model's constants are numbered")
}

type Local = variable(Variable) | pass(Expr)

fn build_block(
  edit script: Script,
  body: [Statement],
  constants: [Expr],
  take locals: List<Local>,
) {
  for statement in body {
    match statement {
      :draw(label, terms) => {
        box = terms.map(term => build(term, constants, locals))
        script.draw(label, box[0], box[1], box[2], box[3])
      }
      :declare(term) => locals.push(:variable(script.variable(build(term, constants, locals))))
      :assign(local, term) => {
        :variable(variable) = locals[local] else panic("a pass number can't be assigned")
        script.assign(variable, build(term, constants, locals))
      }
      :repeat(term, inner) => script.repeat(build(term, constants, locals), (edit s, pass) => {
        build_block(edit s, inner, constants, locals + [:pass(pass)])
      })
      :either(comparison, left, right, yes, no) => {
        a = build(left, constants, locals)
        b = build(right, constants, locals)
        condition = match comparison {
          :less => a.less_than(b)
          :greater => a.greater_than(b)
          :equal => a.equal_to(b)
          :unequal => a.equal_to(b).negated()
        }

        if no.is_empty() {
          script.when(condition, (edit s) => build_block(edit s, yes, constants, locals))
        } else {
          script.either(
            condition,
            (edit s) => build_block(edit s, yes, constants, locals),
            (edit s) => build_block(edit s, no, constants, locals),
          )
        }
      }
    }
  }
}

fn build(term: Term, constants: [Expr], locals: [Local]) -> Expr {
  match term {
    :number(n) => fixed(n)
    :constant(i) => constants[i]
    :local(i) => match locals[i] {
      :variable(variable) => variable.get()
      :pass(pass) => pass
    }
    :binary(sign, left, right) => {
      a = build(left, constants, locals)
      b = build(right, constants, locals)
      match sign {
        :plus => a.plus(b)
        :minus => a.minus(b)
        :times => a.times(b)
        :over => a.over(b)
        :mod => a.mod(b)
        :min => a.min(b)
        :max => a.max(b)
      }
    }
  }
}
