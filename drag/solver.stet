// Finds the nearest value of one constant that puts the dragged edge at a position.
//
// The search proposes values, and a replay decides. So an edit is right even if the search isn't,
// and a slip in the search can only lose an offer.
import ../machine/numbers { Number }
import ../machine/scene { Scene }
import ../machine/shapes { have_same_labels }
import ./band { Range }
import ./bands { Bands }
import ./formula { Formula }
import ./grip { Effort, Grip }
import ./offers { Reason }
import ./plan { Plan, Planner }
import ./replay { Replay }
import ./search { Search, enough_for_a_line, is_nearer }
import ./verdict { Verdict, objection_to }

// The default effort is enough that a line is never given up on.
claim Effort {}.max_windows >= enough_for_a_line and Effort {}.max_tries > 0

// What stays the same all through a drag.
pub data Setting { scene: Scene, grip: Grip, effort: Effort }

// Whether a rerun with a new value draws the same labels as before, and has the dragged edge at a
// position.
pub spec fn Setting.works(self, constant: Int, value: Int, position: Int) -> Bool {
  @scene.rerun(constant, value) is some(after)
    and have_same_labels(@scene.drawing.shapes, after)
    and after.get(@grip.shape) is some(dragged)
    and dragged.at(@grip.edge) == position
}

// Scratch space, which any number of solvers can use in turn.
pub type Workspace { search: Search, planner: Planner, pub readonly replay: Replay }

pub fn Workspace.new() -> Workspace {
  Workspace { search: Search.new(), planner: Planner.new(), replay: Replay.new() }
}

pub spec fn Workspace.has_sound_bands(self) -> Bool { @search.terms.have_been_sound() }

// Whether both of the things that are only tested have held so far.
pub spec fn Workspace.is_trusted(self, setting: Setting) -> Bool {
  @replay.has_agreed(setting.scene) and @has_sound_bands()
}

// Whether a value puts the edge at a position, both by its formula and in a rerun.
pub spec fn Setting.would_do(self, formula: Formula, value: Number, position: Int) -> Bool {
  formula.edge_at(value) is some(edge)
    and edge == position
    and @works(formula.constant, value, position)
}

// Whether a verdict misses nothing from `least` up. A value is the nearest that would do, and a
// refusal means that none would. It never gives up on a line, given a little effort.
pub spec fn misses_nothing(
  verdict: Verdict<Number>,
  formula: Formula,
  least: Number,
  setting: Setting,
  position: Int,
) -> Bool {
  start = setting.scene.drawing.constants.get(formula.constant) else return false
  match verdict {
    :lands(found) => every value: Number {
      value == found
        or value < least
        or is_nearer(found, value, start)
        or not setting.would_do(formula, value, position)
    }
    :refused(_) => every value: Number {
      value < least or not setting.would_do(formula, value, position)
    }
    :gave_up(_) => {
      not formula.is_line()
        or setting.effort.max_windows < enough_for_a_line
        or setting.effort.max_tries == 0
    }
  }
}

// Whether a value works, and the last replay's patch is of that value.
pub spec fn Workspace.shows(
  self,
  setting: Setting,
  constant: Int,
  value: Int,
  position: Int,
) -> Bool {
  setting.works(constant, value, position)
    and setting.scene.rerun(constant, value) is some(after)
    and @replay.patch(setting.scene.drawing.value).gives(after)
}

data Settled { positions: Range, verdict: Verdict<Number> }

// What a drag has learned about one constant. A hand goes back over its tracks, so the verdicts
// that took some work are kept, in order of position. The plan is made when the first value is
// tried.
pub type Solver {
  pub readonly formula: Formula,
  bands: Bands,
  plan: Plan? = none,
  settled: List<Settled> = [],
}
  claim if @plan is some(plan) { plan.constant == @formula.constant }
  claim every each in @settled {
    if each.verdict is :lands(value) { value >= @bands.least }
  }

// No value below `least` is ever looked at.
pub fn Solver.new(take formula: Formula, least: Number, setting: Setting) -> Solver {
  claim result.formula == formula and result.least() == least and result.is_right_for(setting)

  start = setting.scene.drawing.constants[formula.constant]
  Solver { formula, bands: Bands.new(start, least) }
}

pub spec fn Solver.least(self) -> Number { @bands.least }

// Whether all that the solver has kept is true.
pub spec fn Solver.is_right_for(self, setting: Setting) -> Bool {
  setting.scene.drawing.constants.get(@formula.constant) == @bands.start
    and @bands.are_right_for(@formula)
    and every each in @settled { each.misses_nothing(@formula, @least(), setting) }
}

spec fn Settled.misses_nothing(self, formula: Formula, least: Number, setting: Setting) -> Bool {
  every position: Int {
    if @positions.has(position) { misses_nothing(@verdict, formula, least, setting, position) }
  }
}

// Pass the same setting on every call. If a value lands, it was the last that the workspace
// replayed.
pub fn Solver.solve(
  edit self,
  setting: Setting,
  position: Int,
  edit workspace: Workspace,
) -> Verdict<Number> {
  claim @formula == old @formula and @least() == (old self).least()
  claim if result is :lands(value) { value >= @least() }
  claim if workspace.replay.has_agreed(setting.scene) {
    (old workspace).replay.has_agreed(setting.scene)
      and if result is :lands(value) {
        workspace.shows(setting, @formula.constant, value, position)
      }
  }

  claim if workspace.has_sound_bands() { (old workspace).has_sound_bands() }
  claim if workspace.is_trusted(setting) and (old self).is_right_for(setting) {
    @is_right_for(setting) and misses_nothing(result, @formula, @least(), setting, position)
  }

  at = @settled.partition_point(each => each.positions.most < position)
  if @settled.get(at) is some(known) and known.positions.has(position) {
    :lands(value) = known.verdict else return known.verdict
    if @objection(setting, value, position, edit workspace) is not none {
      panic("a value that has landed once lands again")
    }

    return :lands(value)
  }

  var positions = Range { least: position, most: position }
  verdict: Verdict<Number> = if @formula.is_line()
      and setting.effort.max_windows >= enough_for_a_line {
    value = @formula.crossing(position) else return :refused(:no_value)
    if value < @bands.least { return :refused(:no_value) }
    if setting.effort.max_tries == 0 { return :gave_up(:no_value) }
    reason = @objection(setting, value, position, edit workspace) else return :lands(value)
    :refused(reason)
  } else {
    found = @search(setting, position, edit workspace)
    positions = workspace.search.alike
    found
  }

  // Two ranges of positions that are searched alike are the same, or else are apart.
  @settled.insert(at, Settled { positions, verdict })
  verdict
}

// Tries the values that the trace says would do, nearest first, until one really does.
fn Solver.search(
  edit self,
  setting: Setting,
  position: Int,
  edit workspace: Workspace,
) -> Verdict<Number> {
  proved require not @formula.is_line() or setting.effort.max_windows < enough_for_a_line
  claim @formula == old @formula
  claim if workspace.replay.has_agreed(setting.scene) {
    (old workspace).replay.has_agreed(setting.scene)
      and if result is :lands(value) {
        workspace.shows(setting, @formula.constant, value, position)
      }
  }

  claim @settled == old @settled and @bands.start == old @bands.start
  claim @least() == (old self).least()
  claim if result is :lands(value) { value >= @least() }
  claim if workspace.has_sound_bands() { (old workspace).has_sound_bands() }
  claim if workspace.is_trusted(setting) and (old self).is_right_for(setting) {
    @bands.are_right_for(@formula)
      and Settled { positions: workspace.search.alike, verdict: result }.misses_nothing(
        @formula,
        @least(),
        setting,
      )
  }

  claim workspace.search.alike.has(position)

  workspace.search.begin(@bands, position, setting.effort.max_windows)
  var nearest = Reason.no_value, tries = 0
  loop {
    invariant if workspace.is_trusted(setting) and (old self).is_right_for(setting) {
      @bands.are_right_for(@formula) and every value: Number {
        if value >= @least()
            and @formula.edge_at(value) is some(edge)
            and workspace.search.alike.has(edge) {
          workspace.search.is_waiting(value) or not setting.works(@formula.constant, value, edge)
        }
      }
    }

    value = match workspace.search.next(@formula, edit @bands) {
      :no_more => return :refused(nearest)
      :value(found) if tries < setting.effort.max_tries => found
      :value(_) | :gave_up => return :gave_up(nearest)
    }

    reason = @objection(setting, value, position, edit workspace) else return :lands(value)
    if tries == 0 { nearest = reason }
    tries += 1
  }
}

// Replays a value, and returns what's wrong with it, if anything is.
fn Solver.objection(
  edit self,
  setting: Setting,
  value: Number,
  position: Int,
  edit workspace: Workspace,
) -> Reason? {
  claim identical(self, Solver { ..old self, plan: @plan })
  claim identical(workspace.search, old workspace.search)
  claim if workspace.replay.has_agreed(setting.scene) {
    (old workspace).replay.has_agreed(setting.scene)
      and if result is none {
        workspace.shows(setting, @formula.constant, value, position)
      } else {
        not setting.works(@formula.constant, value, position)
      }
  }

  Setting { scene, grip, .. } = setting
  if @plan is none {
    @plan = workspace.planner.plan(scene.program.value, scene.drawing.value, @formula.constant)
  }

  some(plan) = @plan else panic("the plan has just been made")
  outcome = workspace.replay.outcome(scene, plan, value)
  objection_to(outcome, () => {
    workspace.replay.patch(scene.drawing.value).shape(grip.shape).at(grip.edge) == position
  })
}
