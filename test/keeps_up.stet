// Checks the answers and the times of drags that go a long way back through their scripts.
import dragscript { Edit, Hold, Layout, Refusal, ShapeEdit }
import ../bench/long_traces/drags {
  Pitch, Times, columns, rows, schedule, tiles, time_edge, time_last,
}
import ../tests/words { edit_words, shape_edit_words }

fn check_times(name: Str, times: Times) {
  if not times.keeps_up() {
    Log.line("{name}: {times.median} a move, and {times.slowest} at worst")
    panic("a drag doesn't keep up")
  }
}

fn in_words(offer: Edit) -> Text { "{edit_words(offer)} shifts {offer.others.size}" }

fn pair_in_words(offer: ShapeEdit) -> Text {
  "{shape_edit_words(offer)} shifts {offer.others.size}"
}

fn check_columns() {
  layout = Layout.new(columns(1_000))
  var drag = layout.grab(999, :left)
  refusals = ["page", "w999"].map(name => Refusal { constant: name, reason: :no_value })
  for (position, best) in [(39_517, "w0=541 shifts 999"), (39_520, "w996=13 shifts 3")] {
    offers = drag.move_to(position)
    if offers.edits.size != 999
        or in_words(offers.edits[0]) != best
        or offers.refusals != refusals {
      panic("wrong offers for a column")
    }
  }

  if time_edge(layout, 999, :left, 120).slowest > 1s { panic("a thousand columns freeze") }
  check_times("columns", time_edge(Layout.new(columns(100)), 99, :left, 120))
}

fn check_rows() {
  layout = Layout.new(rows(10_000, 1_000))
  var drag = layout.grab_shape(9_999, :whole)
  if drag.move_to(25, 239_997).edits.map(pair_in_words) != ["margin=21000 shifts 9999"] {
    panic("wrong offers for a row")
  }

  check_times("rows", time_last(layout, 20))
  check_times("more rows", time_last(Layout.new(rows(100_000, 1_000)), 20))
}

// However a list rounds its constants to pixels, and however it's held, the unit mustn't matter.
fn check_units() {
  for unit in [7, 1_000, 65_536] {
    for pitch in Pitch.all {
      layout = Layout.new(rows(10_000, unit, pitch, has_margin: false))
      for hold in Hold.all {
        for step in [(1, 1), (-1, 0)] {
          check_times("list {pitch} in {unit}ths by {hold}", time_last(layout, 5, hold, step))
        }
      }
    }
  }
}

fn check_tiles() {
  layout = Layout.new(tiles(10_000))
  var drag = layout.grab(7_500, :bottom)
  if not drag.move_to(40_561).edits.map(in_words).has("top=11 shifts 9999") {
    panic("wrong offers for a tile")
  }

  check_times("tiles", time_edge(Layout.new(tiles(1_000)), 750, :bottom, 11))
  check_times("more tiles", time_edge(layout, 7_500, :bottom, 11))
}

fn check_schedule() {
  for has_names_first in [false, true] {
    layout = Layout.new(schedule(5_000, has_names_first))
    var drag = layout.grab_shape(9_999, :whole)
    found = drag.move_to(40_090, 99_991).edits.map(pair_in_words)
    best = ["top=11 days4998=6 shifts 9999", "top=11 days4997=12 shifts 9999"]
    if found.size != 8 or found[0] != best[0] or found[1] != best[1] {
      panic("wrong offers for a bar")
    }

    check_times("schedule", time_last(layout, 20))
  }
}

fn main() {
  check_schedule()
  check_tiles()
  check_columns()
  check_units()
  check_rows()
}
