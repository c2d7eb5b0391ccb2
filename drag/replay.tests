import random { Rng }
import ../bench/sheet/sheet { Counts, Style, proof_sheet }
import ../machine/expr { Expr, fixed }
import ../machine/numbers { Number, largest, smallest }
import ../machine/plain_run
import ../machine/script { Script }
import ../machine/shapes { Shift }
import ../tests/helpers { numbers_of }
import ../tests/model { Drawn, labels_of }
import ../tests/patterns { random_script }
import ../tests/programs { Kind }
import ../tests/trades { trading_program }
import ../tests/wild { wild_program, wild_value }
import ./listing { Listing }
import ./plan { Planner }

fn Patch.all_shifts(self, except: u32) -> List<Shift> {
  var listing = Listing.new(@drawing.shapes, except)
  listing.add(self)
  listing.finish()[0]
}

fn scene_of(script: Script) -> Scene { Scene.new(script, numbers_of(script.constants)) }

test "a replay agrees with the model's rerun, however many came before it" (seed: Int) {
  var rng = random.new(seed)
  program = each(Kind.ordinary, Kind.trading).program(edit rng)
  before = model.draw(program.body, program.constants) else return
  source = program.script()
  scene = scene_of(source)
  var replay = Replay.new(), planner = Planner.new()
  for _ in 0..30 {
    constant = rng.below(program.constants.size)
    var constants = copy program.constants
    constants[constant] += if rng.chance(0.1) { 2_000_000_000 } else { rng.between(-12, 12) }
    after = model.draw(program.body, constants)
    plan = planner.plan(scene.program.value, scene.drawing.value, u32(constant))
    match replay.outcome(scene, plan, Number(constants[constant])) {
      :faults => expect after is none
      // A rerun stops at the first extra shape, so it may not get as far as a fault.
      :changes_shape_count => expect after?.shapes.size != before.shapes.size
      :changes_labels => {
        expect after is some(drawn)
          and drawn.shapes.size == before.shapes.size
          and labels_of(drawn.shapes) != labels_of(before.shapes)
      }
      :draws => {
        var shapes = copy before.shapes
        for shift in replay.patch(scene.drawing.value).all_shifts(except: u32.max_value()) {
          to = shift.to
          moved = Drawn {
            label: source.labels[to.label],
            edges: [to.left, to.top, to.right, to.bottom],
          }

          expect shapes[shift.shape] != moved
          shapes[shift.shape] = moved
        }

        expect after?.shapes == shapes and labels_of(shapes) == labels_of(before.shapes)
      }
    }
  }
}

// Replays a value or two, and compares that with the plain rerun. The shifts leave out one shape.
fn Replay.expect_plain_outcome(
  edit self,
  scene: Scene,
  plan: Plan,
  value: Number,
  except: u32,
  also: Assignment? = none,
) {
  before = scene.drawing.shapes
  var constants = copy scene.drawing.constants
  constants[plan.constant] = value
  if also is some(second) { constants[second.constant] = second.value }
  outcome = @outcome(scene, plan, value, also)
  after = plain_run.rerun(scene.script.value, constants, before.size) catch _ {
    expect outcome is :faults
    return
  }

  expect outcome
    == if after.size != before.size {
      Outcome.changes_shape_count
    } else if after.map(shape => shape.label) != before.map(shape => shape.label) {
      :changes_labels
    } else {
      :draws
    }

  if outcome is not :draws { return }

  patch = @patch(scene.drawing.value)
  expect patch.shape(except) == after[except]
  expect patch.all_shifts(except).map(shift => (Int(shift.shape), shift.to))
    == List
      .filled_by(after.size, i => (i, after[i]))
      .filter(((i, to)) => i != except and to != before[i])
}

// Replays 20 values, one after another, each alone and then with a second constant's. `choose` is
// given a constant's value, and picks another.
fn expect_plain_outcomes(script: Script, edit rng: Rng, choose: fn(Int, edit Rng) -> Int) {
  scene = scene_of(script) catch _ { return }
  var replay = Replay.new(), planner = Planner.new()
  for _ in 0..20 {
    constant = rng.below(script.constants.size)
    value = Number(choose(script.constants[constant].value, edit rng))
    plan = planner.plan(scene.program.value, scene.drawing.value, u32(constant))
    except = u32(rng.below(scene.drawing.shapes.size))
    replay.expect_plain_outcome(scene, plan, value, except)

    partner = u32((constant + rng.between(1, script.constants.size - 1)) % script.constants.size)
    also = Assignment {
      constant: partner,
      value: Number(choose(script.constants[partner].value, edit rng)),
    }

    both = planner.plan(scene.program.value, scene.drawing.value, u32(constant), partner)
    replay.expect_plain_outcome(scene, both, value, except, also)
  }
}

test "a replay of common patterns has the plain rerun's outcome" (seed: Int) {
  var rng = random.new(seed)
  expect_plain_outcomes(random_script(edit rng), edit rng, (from, edit dice) => {
    reach = [1, 3, 12, 12, 50, 1000, 1 << 22, 1 << 30][dice.below(8)]
    from + dice.between(-reach, reach)
  })
}

test "a replay of a wild program has the plain rerun's outcome" (seed: Int) {
  var rng = random.new(seed)
  for _ in 0..5 {
    expect_plain_outcomes(wild_program(edit rng).script(), edit rng, wild_value)
  }
}

test "a replay of a program that trades shapes has the plain rerun's outcome" (seed: Int) {
  var rng = random.new(seed)
  expect_plain_outcomes(trading_program(edit rng).script(), edit rng, (from, edit dice) => {
    from + dice.between(-12, 12)
  })
}

// Builds a script with one constant, and replays changes of every size to it, both up and down.
fn expect_plain_sweep(start: Int, build: fn(edit Script, Expr)) {
  var script = Script.new(max_passes: 1_000)
  script.draw("first", 0, 0, 1, 1)
  n = script.constant("n", start)
  build(edit script, n)
  scene = scene_of(script)
  var replay = Replay.new(), planner = Planner.new(), change = 1
  plan = planner.plan(scene.program.value, scene.drawing.value, 0)
  while change < 1 << 32 {
    for value in [start + change, start - change] {
      for dragged in [0, scene.drawing.shapes.size - 1] {
        replay.expect_plain_outcome(scene, plan, Number.of(value) else break, u32(dragged))
      }
    }

    change += 1 + change / 8 * Int(change >= 50)
  }
}

test "a loop stops sliding when a number or an edge in it would run out of range" {
  match each(0..6) {
    0 => expect_plain_sweep(0, (edit script, n) => {
      script.repeat(9, (edit s, i) => _ = s.variable(n.plus(i).plus(smallest + 100)))
    })
    1 => expect_plain_sweep(0, (edit script, n) => {
      script.repeat(9, (edit s, i) => _ = s.variable(n.plus(i).times(1_000)))
    })
    2 => expect_plain_sweep(9, (edit script, n) => {
      script.repeat(9, (edit s, i) => s.draw("wide", largest - 100, i, n, 1))
    })
    3 => expect_plain_sweep(9, (edit script, n) => {
      script.repeat(9, (edit s, i) => s.draw("tall", i, largest - 100, 1, n))
    })
    4 => expect_plain_sweep(largest - 100, (edit script, n) => {
      script.repeat(9, (edit s, i) => s.draw("far", n, i, 50, 1))
    })
    else => expect_plain_sweep(largest - 100, (edit script, n) => {
      script.repeat(9, (edit s, i) => s.draw("low", i, n, 1, 50))
    })
  }
}

test "a shape whose edge would slide too far for each step of a constant is drawn again" {
  expect_plain_sweep(0, (edit script, n) => {
    script.draw("huge", n.times(600_000_000), 0, n.times(600_000_000), 1)
  })
}

test "skipped passes stop short of a fault, and of an offset that's too large" {
  match each(0..4) {
    0 => expect_plain_sweep(1, (edit script, n) => {
      script.repeat(40, (edit s, i) => s.draw("ring", 0, 0, fixed(200).minus(i.times(n)), 1))
    })
    1 => expect_plain_sweep(1, (edit script, n) => {
      script.repeat(40, (edit s, i) => s.draw("bar", i.times(n), 0, i.times(n), 1))
    })
    2 => expect_plain_sweep(1, (edit script, n) => script.repeat(25, (edit rows, i) => {
      rows.repeat(25, (edit s, j) => _ = s.variable(i.times(n).plus(850_000_000).plus(j.times(n))))
    }))
    else => expect_plain_sweep(1, (edit script, n) => {
      x = script.variable(n)
      script.repeat(20, (edit s, _) => {
        s.assign(x, fixed(0).minus(x))
        s.draw("dot", x, 0, 0, 0)
      })
    })
  }
}

test "the passes of every loop count toward the limit, whether they're run, skipped or left alone" {
  kind = each(0..4)
  expect_plain_sweep(2, (edit script, n) => {
    script.repeat(if kind == 0 { 0 } else { 960 }, (edit _, _) => {})
    match kind {
      0 => script.repeat(40, (edit s, _) => s.repeat(n, (edit _, _) => {}))
      1 => script.repeat(n, (edit _, _) => {})
      2 => {
        script.repeat(n, (edit _, _) => {})
        script.repeat(20, (edit _, _) => {})
      }
      else => {
        // A rerun would meet the fault before it drew the extra shape.
        script.repeat(n, (edit _, _) => {})
        script.repeat(n.over(2), (edit s, i) => s.draw("dot", i, 0, 1, 1))
      }
    }
  })
}

test "a loop doesn't stride past a branch that flips in the middle of an inner loop" {
  expect_plain_sweep(15, (edit script, n) => script.repeat(40, (edit rows, i) => {
    rows.when(i.less_than(100), (edit s) => s.draw("row", 0, i, 1, 1))
    rows.repeat(
      3,
      (edit cells, j) => cells.either(
        i.less_than(j.times(10).plus(n)),
        (edit s) => s.draw("lit", j, i, 1, 1),
        (edit s) => s.draw(each("dark", "lit"), j, i, 1, 2),
      ),
    )
  }))
}

test "a label that changes is noticed in whichever pass it is, even one that's skipped" {
  start = each(0, 1, 2, 3, 4, 20, 39, 40)
  has_caption = each(false, true)
  expect_plain_sweep(start, (edit script, n) => script.repeat(40, (edit row, i) => {
    if has_caption { row.draw("caption", i, n, 1, 1) }
    row.either(
      if each(false, true) { i.less_than(n) } else { i.equal_to(n) },
      (edit s) => s.draw("lit", i, 0, 1, 1),
      (edit s) => s.draw("dark", i, 0, 1, 1),
    )
  }))
}

test "a product that's too large faults in whichever branch first needs it" {
  expect_plain_sweep(0, (edit script, n) => {
    huge = fixed(100_000).times(100_000)
    script.when(fixed(1).less_than(0), (edit s) => _ = s.variable(huge))
    script.when(n.greater_than(5), (edit s) => _ = s.variable(huge))
  })
}

// Adds 1 to each constant in turn, and counts the shapes that the replays had to work out.
fn shapes_computed(script: Script) -> Int {
  scene = scene_of(script)
  var replay = Replay.new(), planner = Planner.new(), computed = 0
  for constant, value in scene.drawing.constants {
    plan = planner.plan(scene.program.value, scene.drawing.value, u32(constant))
    _ = replay.outcome(scene, plan, value + 1)
    computed += replay.sheet.shapes.size
  }

  computed
}

// A shortcut that's lost leaves the answers right, but the offers no longer keep up with a hand.
test "a replay computes few of a proof sheet's shapes" {
  set_time_limit(120s)
  style = each(Style {}, Style { has_nested_grids: true })
  script = proof_sheet(style, Counts { banners: 8, items: 20, cards: 400 })

  // It's about 1,700, and rerunning the script each time would make it 110,000.
  expect shapes_computed(script) < 2_000
}

test "a division that a branch keeps from being by zero doesn't cost a rerun" {
  var script = Script.new()
  count = script.constant("count", -1)
  script.repeat(100, (edit s, i) => s.draw("dot", i, 0, 1, 1))
  script.when(count.greater_than(0), (edit s) => _ = s.variable(fixed(600).over(count)))
  expect shapes_computed(script) == 0
}

// Rows of a few shapes, of which some follow a cursor and the rest stay put, in any order.
fn mixed_rows(count: Int, edit rng: Rng) -> Script {
  var script = Script.new()
  (x, top) = (script.variable(script.constant("left", 0)), script.constant("top", 0))
  (is_stretched, unit) = (rng.chance(0.3), [1, 1, 10][rng.below(3)])
  for i in 0..count {
    days = script.constant("days{i}", rng.between(1, 9) * unit).over(unit)
    for _ in 0..rng.between(1, 4) {
      if rng.chance(0.5) {
        script.draw("name", 0, top.plus(i), 90, 1)
      } else if is_stretched {
        script.draw("bar", 0, top.plus(i), x, 1)
      } else {
        script.draw("bar", x, top.plus(i), days, 1)
      }
    }

    script.assign(x, x.get().plus(days))
  }

  script
}

// Rows whose constants move a cursor by different multiples, and whose cursor has other uses.
fn scaled_rows(edit rng: Rng) -> Script {
  var script = Script.new()
  (x, kept) = (script.variable(0), script.variable(0))
  for i in 0..60 {
    script.assign(x, x.get().plus(script.constant("w{i}", 5).times([1, 1, 1, 2][rng.below(4)])))
    match rng.below(40) {
      0 => script.draw("half", x.get().over(2), i, 1, 1)
      1 => script.assign(kept, x)
      2 => script.draw("kept", kept, i, 1, 1)
      3 => _ = script.variable(x.get().times(1_000))
      4 => script.repeat(rng.below(30), (edit s, j) => s.draw("dot", x, j, 1, 1))
      5 => script.repeat(
        3,
        (edit s, j) => for left in [x.get(), j] { s.draw("dot", left, j, 1, 1) },
      )
      6..=20 => script.draw("name", 0, i, 1, 1)
      else => {}
    }

    script.draw("bar", x, i, 1, 1)
  }

  script
}

// A move may replay each of thousands of constants, so a replay can't afford a step for each shape.
test "shapes that slide alike take few pieces, whatever is drawn between them" (seed: Int) {
  var rng = random.new(seed), replay = Replay.new(), planner = Planner.new()
  scene = scene_of(mixed_rows(100, edit rng))
  for constant in [0, rng.between(2, 50)] {
    plan = planner.plan(scene.program.value, scene.drawing.value, u32(constant))
    expect replay.outcome(scene, plan, scene.drawing.constants[constant] + 10) is :draws
    expect plan.tasks.size <= 10 and replay.pieces.size <= 10
  }
}

test "a plan that ends as an earlier one did has the plain rerun's outcome" (seed: Int) {
  var rng = random.new(seed), replay = Replay.new(), planner = Planner.new()
  scene = scene_of(if each(true, false) { mixed_rows(60, edit rng) } else { scaled_rows(edit rng) })
  for constant, value in scene.drawing.constants {
    if rng.chance(0.6) { continue }
    plan = planner.plan(scene.program.value, scene.drawing.value, u32(constant))
    change = [1, 10, -10, -200, 3_000_000, 900_000_000][rng.below(6)]
    replay.expect_plain_outcome(
      scene,
      plan,
      Number(value + change),
      u32(rng.below(scene.drawing.shapes.size)),
    )
  }
}

test "a replay of rows that partly slide has the plain rerun's outcome" (seed: Int) {
  var rng = random.new(seed)
  expect_plain_outcomes(mixed_rows(rng.between(2, 70), edit rng), edit rng, (from, edit dice) => {
    reach = [1, 12, 12, 300, 1 << 30][dice.below(5)]
    from + dice.between(-reach, reach)
  })
}
