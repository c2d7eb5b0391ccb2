// Runs a script with one constant unknown, to see whether any value of it could be of help.
import ./numbers { Number }
import ./script { Script }

// Whether a script is sure to fault, or to draw other labels than these, whatever the value of the
// `unknown` constant is. It can't tell once a loop or a branch depends on that, and returns false.
pub fn is_hopeless(script: Script, constants: [Number], unknown: u32, labels: [u32]) -> Bool {
  var slots = List<Number?>.filled(script.slots.size, Number(0)), stack = List<Number?>()
  var next: Size = 0, drawn = 0, passes = 0
  while next < script.code.size {
    instruction = script.code[next]
    next += 1
    match instruction {
      :literal(n) => stack.push(Number.of(n) else return true)
      :constant(position) =>
        stack.push(if position == unknown { none } else { constants[position] })
      :load(slot) => stack.push(slots[slot])
      :store(slot) => slots[slot] = pop(edit stack)
      :apply(op) => {
        (right, left) = (pop(edit stack), pop(edit stack))
        stack.push(
          if left is some(a) and right is some(b) { op.apply(a, b) else return true } else { none }
        )
      }
      :draw(label) => {
        is_inside_out = stack.last_items(2).any(size => size is some(known) and known < 0)
        if is_inside_out or labels.get(drawn) != label { return true }
        stack.truncate(stack.size - 4)
        drawn += 1
      }
      :jump(target) => next = target
      :jump_unless(target) => if (pop(edit stack) else return false) == 0 { next = target }
      :enter_loop(entered) => {
        count = max(pop(edit stack) else return false, 0)
        passes += count
        if passes > script.max_passes { return true }
        (slots[entered.slot], slots[entered.slot + 1]) = (Number(0), count)
        if count == 0 { next = entered.target }
      }
      :next_pass(current) => {
        [some(pass), some(count)] =
          slots[current.slot..][..2] else panic("a loop's counters are known")
        slots[current.slot] = pass + 1
        if pass + 1 < count { next = current.target }
      }
    }
  }

  drawn != labels.size
}

fn pop(edit stack: List<Number?>) -> Number? {
  stack.pop() else panic("a script pushes each number that it pops")
}
