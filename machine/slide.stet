// Works out how far results move when their operands do, without computing them again.
//
// Each rule here is linear. If it holds for some changes, it holds for any whole multiple of them.
import ./engine { narrow }
import ./numbers { Number, Op }
import ./program { Draw }

// How far each edge of a shape moves, in the order of `Edge`.
pub type Offset = [Number; 4]

// An operand that moves by `change`. It has a `value` only if that's the same at every use.
pub data Moving { change: Int, value: Number? = none }

// Returns none unless the result moves by a narrow amount, which is the same at every use.
pub inline fn change_of(op: Op, left: Moving, right: Moving) -> Int? {
  (a, b) = (left.change, right.change)
  if a == 0 and b == 0 { return 0 }

  change = match op {
    :add => a + b
    :subtract => a - b
    :multiply if b == 0 => a * (try right.value)
    :multiply if a == 0 => b * (try left.value)
    :divide | :remainder if b == 0 => {
      divisor = Int(try right.value)
      if divisor == 0 or a % divisor != 0 { return none }
      if op is :divide { a / divisor } else { 0 }
    }
    :min | :max if a == b => a
    else => return none
  }

  if -narrow < change < narrow { change } else { none }
}

// Returns none unless each edge moves by a narrow amount.
pub inline fn offset_of(draw: Draw, changes: [Int]) -> Offset? {
  (x, y) = (changes[draw.x], changes[draw.y])
  edges = [x, y, x + changes[draw.width], y + changes[draw.height]]
  if edges.any(edge => edge.abs() >= narrow) { return none }
  [Number(edges[0]), Number(edges[1]), Number(edges[2]), Number(edges[3])]
}

pub inline fn reach_of(offset: Offset) -> Int {
  var reach = 0
  for edge in offset { reach = max(reach, Int(edge).abs()) }
  reach
}
