// Why a quotient is at its least and its most in the corners of its ranges.
part of band

spec fn is_among_corners(x: Int, y: Int, a: Range, b: Range) -> Bool {
  y != 0
    and b.least != 0
    and b.most != 0
    and is_between(x.floor_div(y), a.least.floor_div(y), a.most.floor_div(y))
    and is_between(a.least.floor_div(y), a.least.floor_div(b.least), a.least.floor_div(b.most))
    and is_between(a.most.floor_div(y), a.most.floor_div(b.least), a.most.floor_div(b.most))
}

spec fn is_between(n: Int, a: Int, b: Int) -> Bool { a <= n <= b or b <= n <= a }

proof fn follows_the_dividend(least: Int, x: Int, most: Int, y: Int) {
  require smallest <= least <= x <= most <= largest, smallest <= y <= largest, y != 0
  claim is_between(x.floor_div(y), least.floor_div(y), most.floor_div(y))
}

proof fn follows_the_divisor(x: Int, least: Int, y: Int, most: Int) {
  require smallest <= x <= largest, smallest <= least <= y <= most <= largest, least > 0 or most < 0
  claim is_between(x.floor_div(y), x.floor_div(least), x.floor_div(most))
}
