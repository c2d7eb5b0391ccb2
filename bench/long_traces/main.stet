// Times drags that go a long way back through their scripts, a pixel at a time.
import dragscript { Layout }
import ../table { Table }
import ./drags { Times, chart, columns, rows, schedule, tiles, time_edge, time_last }

const results = Table { name_width: 24, cell_width: 11 }

fn report(name: Str, count: Int, times: Times) {
  in_ms = [times.grab, times.median, times.slowest].map(
    time => "{(time.float_seconds() * 1000.0).to_fixed(2)}"
  )
  results.print_row("{name} {count}", in_ms + [if times.keeps_up() { "yes" } else { "no" }])
}

fn main() {
  results.print_row("script", ["grab ms", "median ms", "worst ms", "keeps up"])
  for count in [1_000, 10_000, 100_000] {
    report("tiles", count, time_edge(Layout.new(tiles(count)), count * 3 / 4, :bottom, 120))
  }

  for count in [100, 300, 1_000] {
    report("columns", count, time_edge(Layout.new(columns(count)), count - 1, :left, 120))
  }

  for count in [50, 100] {
    layout = Layout.new(columns(count, kinds: count))
    report("unlike columns", count, time_edge(layout, count - 1, :left, 120))
  }

  for count in [300, 1_000] {
    report("chart", count, time_edge(Layout.new(chart(count)), count * 3 / 4 + 1, :top, 120))
  }

  for count in [10_000, 100_000] {
    report("rows", count, time_last(Layout.new(rows(count, 1_000)), 120))
  }

  for count in [1_000, 5_000] {
    layout = Layout.new(schedule(count))
    report("schedule", count, time_last(layout, 120))
    report("schedule, across", count, time_last(layout, 120, step: (1, 0)))
    report("schedule, back", count, time_last(layout, 120, step: (-1, -1)))
    report("names first", count, time_last(Layout.new(schedule(count, true)), 120))
  }
}
