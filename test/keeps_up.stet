// Checks the answers and the times of drags that go a long way back through their scripts.
import dragscript { Edit, Layout, Refusal }
import ../bench/lag/drags { Times, columns, time_edge }

fn check_times(name: Str, times: Times) {
  if not times.keeps_up() {
    Log.line("{name}: {times.median} a move, and {times.slowest} at worst")
    panic("a drag doesn't keep up")
  }
}

fn in_words(offer: Edit) -> Text { "{offer.constant}={offer.to} shifts {offer.others.size}" }

fn check_columns() {
  layout = Layout.new(columns(1_000))
  var drag = layout.grab(999, :left)
  refusals = ["page", "w999"].map(name => Refusal { constant: name, reason: :no_value })
  for (position, best) in [(39_517, "w0=541 shifts 999"), (39_520, "w996=13 shifts 3")] {
    offers = drag.move_to(position)
    if offers.edits.size != 999
        or in_words(offers.edits[0]) != best
        or offers.refusals != refusals {
      panic("wrong offers for a column")
    }
  }

  if time_edge(layout, 999, :left, 120).slowest > 1s { panic("a thousand columns freeze") }
  check_times("columns", time_edge(Layout.new(columns(100)), 99, :left, 120))
}

fn main() { check_columns() }
