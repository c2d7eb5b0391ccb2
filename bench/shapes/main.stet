// Times drags of corners and whole shapes in each part of the proof sheet, and counts how often
// they give up. It takes the same words as bench/sheet/main.stet.
//
// With the word `compare`, every tenth move is made again with far more effort, to see whether the
// default found the same edits.
import dragscript { Effort, Layout, ShapeEdit }
import random
import ../sheet/sheet { Style, parts, proof_sheet, shape_gesture }
import ../table { Table }

const drags = 240
const moves = 120
const results = Table { name_width: 6, cell_width: 10 }

data Tally {
  grabs: List<Duration> = [],
  first_moves: List<Duration> = [],
  moves: List<Duration> = [],
  offered: Int = 0,
  given_up: Int = 0,
  compared: Int = 0,
  same_best: Int = 0,
  same_list: Int = 0,
}

fn sit(style: Style, compares: Bool) -> List<Tally> {
  layout = Layout.new(proof_sheet(style))
  var rng = random.new(7)
  var tallies = List.filled(parts.size, Tally {})
  for n in 0..drags {
    edit tally = tallies[n % parts.size]
    hand = shape_gesture(layout, n, moves, edit rng)
    started = Clock.monotonic()
    var drag = layout.grab_shape(hand.shape, hand.hold), best: ShapeEdit? = none
    tally.grabs.push(Clock.monotonic() - started)

    var thorough = layout.grab_shape(hand.shape, hand.hold, effort: Effort {
      max_windows: 100_000,
      max_tries: 20_000,
    })

    for i, (x, y) in hand.points {
      before = Clock.monotonic()
      offers = drag.move_to(x, y)
      taken = Clock.monotonic() - before
      if i == 0 { tally.first_moves.push(taken) } else { tally.moves.push(taken) }
      tally.offered += Int(not offers.edits.is_empty())
      tally.given_up += Int(offers.gave_up)
      if compares and i % 10 == 0 {
        edits = thorough.move_to(x, y).edits
        tally.compared += 1
        tally.same_best += Int(edits.first() == offers.edits.first())
        tally.same_list += Int(edits == offers.edits)
      }

      if offers.edits.first() is some(offer) { best = offer }
    }

    // Each drag begins with the same sheet, so that one build's edits can't change its later work.
    var applied = copy layout
    if best is some(offer) { applied.apply_shape_edit(offer) }
  }

  tallies
}

fn percentile(times: [Duration], percent: Int) -> Text {
  "{(F64(times.sorted()[(times.size - 1) * percent / 100].micros()) / 1000.0).to_fixed(2)}"
}

fn share(count: Int, total: Int) -> Text {
  if total == 0 { "-" } else { "{(100.0 * F64(count) / F64(total)).to_fixed(1)}%" }
}

fn main() {
  words = Env.args().map(word => "{word}")
  results.print_row("part", [
    "grab ms", "first ms", "median ms", "99% ms", "worst ms", "offered", "gave up", "same best",
    "same list",
  ])
  for n, tally in sit(Style.of(words), words.has("compare")) {
    count = tally.first_moves.size + tally.moves.size
    results.print_row(parts[n][0], [
      percentile(tally.grabs, 100),
      percentile(tally.first_moves, 100),
      percentile(tally.moves, 50),
      percentile(tally.moves, 99),
      percentile(tally.moves, 100),
      share(tally.offered, count),
      share(tally.given_up, count),
      share(tally.same_best, tally.compared),
      share(tally.same_list, tally.compared),
    ])
  }
}
