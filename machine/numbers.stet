// The machine's numbers, and the arithmetic on them.

// Every constant, intermediate result and coordinate is a whole number of 32 bits.
pub type Number = i32

pub const smallest: Int = -(1 << 31)
pub const largest: Int = (1 << 31) - 1

// A number is narrow if it's less than this far from zero. It's then still a Number if it moves by
// a narrow amount.
pub const narrow: Int = 1 << 30

// Division rounds down, and a remainder has its divisor's sign. A comparison gives 1 or 0.
pub type Op = add | subtract | multiply | divide | remainder | min | max | less | equal

// Returns none for a division by zero, or a result that isn't a Number.
pub inline fn Op.apply(self, left: Number, right: Number) -> Number? {
  Number.of(try @exact(left, right))
}

// Returns none for a division by zero.
pub inline fn Op.exact(self, left: Number, right: Number) -> Int? {
  claim never panics
  claim (result is none) == (@is_division() and right == 0)
  claim if self is :divide and result is some(quotient) {
    is_remainder(left - quotient * right, right)
  }

  claim if self is :remainder and result is some(rest) {
    is_remainder(rest, right) and (left - rest) % right == 0
  }

  a = Int(left)
  b = Int(right)
  match self {
    :add => a + b
    :subtract => a - b
    :multiply => a * b
    :divide => if b == 0 { none } else { a.floor_div(b) }
    :remainder => if b == 0 { none } else { a.floor_mod(b) }
    :min => min(a, b)
    :max => max(a, b)
    :less => Int(a < b)
    :equal => Int(a == b)
  }
}

spec fn is_remainder(rest: Int, divisor: Int) -> Bool { 0 <= rest < divisor or divisor < rest <= 0 }

pub fn Op.is_division(self) -> Bool { self is :divide | :remainder }
