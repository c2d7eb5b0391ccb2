// Compares the package with its plain version, which has no shortcuts, answer for answer.
import dragscript { Edge, Edit, Effort, Layout, Script }
import random { Rng }
import ../bench/sheet/sheet { Counts, Style, gesture, proof_sheet }
import ../drag/plain_drag { PlainDrag }
import ../machine/plain_run { Run, trace_run }
import ./generate { random_program }
import ./helpers { give_minimums, numbers_of }
import ./patterns { random_script }
import ./trades { trading_program }
import ./wild { wild_program }

// Says what went wrong, in place of the shapes.
fn shapes_of_plain_run(script: Script) -> Text {
  run = trace_run(script, numbers_of(script.constants)) catch e { return "{e}" }
  "{run.shapes}"
}

fn shapes_of_layout(script: Script) -> Text {
  layout = Layout.new(script) catch e { return "{e}" }
  "{layout.shapes()}"
}

test "a script draws what the plain run draws, or has the same fault" (seed: Int) {
  var rng = random.new(seed)
  for _ in 0..3 {
    script = random_script(edit rng)
    expect shapes_of_layout(script) == shapes_of_plain_run(script)
  }
}

// The values of an edge's constants and steps, in the order in which they're explained.
fn Run.explained(self, root: Int) -> List<Text> {
  @ancestry(root)
    .filter(id => id == root or @nodes[id] is not :literal(_))
    .map(id => "{@values[id]}")
}

// Drags an edge with both versions, and then applies one of the last edits that were offered.
fn expect_same_drag(
  edit layout: Layout,
  script: Script,
  shape: Int,
  edge: Edge,
  positions: [Int],
  effort: Effort,
) {
  plain = PlainDrag.new(script, layout.constants, shape, edge)
  var drag = layout.grab(shape, edge, effort), last = List<Edit>()
  for position in positions {
    offers = drag.move_to(position)
    expect offers == plain.move_to(position, effort)
    if not offers.edits.is_empty() { last = offers.edits }
  }

  if last.is_empty() { return }
  layout.apply(last[shape % last.size])
  run = trace_run(script, numbers_of(layout.constants))
  expect layout.shapes() == run.shapes and layout.trace_size() == run.nodes.size
  expect layout.explain(shape, edge).map(line => "{line.words().last() else ""}")
    == run.explained(run.edges[shape][Int(edge)])
}

fn expect_same_drags(script: Script, edit rng: Rng) {
  var layout = Layout.new(script) catch _ { return }
  if each(false, true) { _ = give_minimums(edit layout, edit rng) }
  for _ in 0..2 {
    shape = rng.below(layout.shapes().size)
    edge = Edge.all[rng.below(4)]
    var positions: List<Int> = [layout.shapes()[shape].at(edge) + rng.between(-2, 2)]
    for _ in 0..4 {
      reach = [1, 3, 3, 3, 12, 60, 1 << 20, 1 << 31][rng.below(8)]
      positions.push(positions[rng.below(positions.size)] + rng.between(-reach, reach))
    }

    effort = Effort {
      max_windows: Size(if rng.chance(0.3) { rng.below(40) } else { 250 }),
      max_tries: Size(rng.below(5) + Int(rng.chance(0.9))),
    }

    expect_same_drag(edit layout, script, shape, edge, positions, effort)
  }
}

test "a drag in a random program gets the plain version's answers" (seed: Int) {
  var rng = random.new(seed)
  expect_same_drags(random_program(edit rng).script(), edit rng)
}

test "a drag in a script of common patterns gets the plain version's answers" (seed: Int) {
  var rng = random.new(seed)
  expect_same_drags(random_script(edit rng), edit rng)
}

test "a drag in a wild program gets the plain version's answers" (seed: Int) {
  var rng = random.new(seed)
  expect_same_drags(wild_program(edit rng).script(), edit rng)
}

test "a drag in a program that trades shapes gets the plain version's answers" (seed: Int) {
  var rng = random.new(seed)
  expect_same_drags(trading_program(edit rng).script(), edit rng)
}

test "a sitting with a small proof sheet gets the plain version's answers" {
  set_time_limit(120s)
  style = each(
    Style {},
    Style { has_nested_grids: true, is_pinned: true },
    Style { has_branchless_wall: true },
    Style { is_uneven: true, is_pinned: true },
  )

  script = proof_sheet(style, Counts { banners: 2, tiles: 30, cells: 40, items: 6, cards: 50 })
  var layout = Layout.new(script), rng = random.new(1)
  for n in 0..12 {
    hand = gesture(layout, n, 6, edit rng)
    expect_same_drag(edit layout, script, hand.shape, hand.edge, hand.positions, Effort {})
  }
}

test "edits that slide thousands of the same shapes get the plain version's answers" {
  var script = Script.new()
  y = script.variable(0)
  for n in 0..30 {
    script.assign(y, y.get().plus(script.constant("gap{n * 7 % 30}", 5)))
    script.repeat(if n == 29 { 2500 } else { n * 3 }, (edit row, i) => row.draw("dot", i, y, 1, 1))
  }

  var layout = Layout.new(script)
  shape = each(100, 3000)
  expect_same_drag(edit layout, script, shape, :top, [layout.shapes()[shape].top + 2], Effort {})
}

// Compares drags of every edge of the first and last shapes.
fn expect_same_at_the_ends(script: Script) {
  var layout = Layout.new(script)
  shape = each(0, layout.shapes().size - 1)
  edge = each(Edge.all)
  from = Int(layout.shapes()[shape].at(edge))
  positions = [1, -1, 2, 7, -30, 150, 400, 1 << 30, 1].map(change => from + change)
  expect_same_drag(edit layout, script, shape, edge, positions, Effort {})
}

test "a division by zero only faults once it's reached" {
  var script = Script.new()
  n = script.constant("n", 0)
  width = script.constant("width", 500)
  script.draw("frame", n, 0, width, 1)
  script.repeat(n, (edit s, i) => s.assign(s.variable(0), width.over(n).times(i)))
  script.repeat(n.minus(5), (edit s, _) => s.assign(s.variable(0), width.over(n.mod(7))))
  script.when(width.less_than(480), (edit s) => s.assign(s.variable(0), width.times(1 << 23)))
  script.draw("dot", width.over(2), n, 1, 1)
  expect_same_at_the_ends(script)
}

test "a loop with numbers near the end of their range only slides if those stay put" {
  var script = Script.new()
  x = script.constant("x", 5)
  y = script.constant("y", 5)
  seed = script.variable(1)
  script.repeat(20, (edit s, i) => {
    s.assign(seed, seed.get().times(16_807).mod(127_763))
    s.assign(s.variable(0), y.plus(i).plus((1 << 31) - 100))
    s.draw("dot", x.plus(seed.get().mod(100)), y, 1, 1)
  })

  expect_same_at_the_ends(script)
}

test "a loop whose shapes shrink or run out of range faults at the same pass" {
  var script = Script.new()
  size = script.constant("size", 60)
  step = script.constant("step", 3)
  script.draw("frame", step, 0, size, 1)
  script.repeat(40, (edit s, i) => s.draw("ring", i, i, size.minus(i), 9))
  script.repeat(40, (edit s, i) => s.draw("dot", step.times(200_000).times(i), 0, 1, 1))
  expect_same_at_the_ends(script)
}
