// Times a designer's sitting with a proof sheet: 200 drags of 120 moves each. It prints a digest of
// the answers, so that two builds can be compared.
//
// A number among the arguments says how many sittings to have. The words nested, branchless, uneven
// and pinned each choose another way to write the sheet.
import dragscript { Edit, Layout, Offers }
import random
import ./sheet { Style, gesture, proof_sheet }

const drags = 200
const moves = 120

data Tally {
  edits: Int = 0,
  shifts: Int = 0,
  refusals: Int = 0,
  given_up: Int = 0,
  digest: u64 = 0,
}

fn Tally.mix(edit self, n: Int) { @digest = (@digest +% u64.wrap(n)) *% 0x100_0000_01b3 }

fn Tally.add(edit self, offers: Offers) {
  @edits += offers.edits.size
  @refusals += offers.refusals.size
  for offer in offers.edits {
    @shifts += offer.others.size
    @mix(offer.to + (offer.others.last()?.to.bottom else 0))
  }

  for refusal in offers.refusals {
    @given_up += Int(refusal.gave_up)
    @mix(Int(refusal.reason))
  }
}

fn sit(style: Style, edit tally: Tally) {
  var layout = Layout.new(proof_sheet(style)), rng = random.new(7)
  for n in 0..drags {
    hand = gesture(layout, n, moves, edit rng)
    var drag = layout.grab(hand.shape, hand.edge), best: Edit? = none
    for position in hand.positions {
      var offers = drag.move_to(position)
      tally.add(offers)
      if offers.edits.is_empty() { continue }
      shown = layout.preview(offers.edits[0])
      tally.mix(shown[position.floor_mod(shown.size)].top)
      best = offers.edits.swap_remove(0)
    }

    if best is some(offer) { layout.apply(offer) }
  }

  for shape in layout.shapes() { tally.mix(Int(shape.left) + shape.bottom) }
}

fn main() {
  words = Env.args().map(word => "{word}")
  style = Style.of(words)
  var tally = Tally {}
  sittings = words.filter_map(word => word.to_int()).first() else 1
  for _ in 0..sittings { sit(style, edit tally) }
  Console.print("{tally}")
}
