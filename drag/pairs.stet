// Chooses the pairs of constants that a move searches, with the most promising first.
//
// Whether a pair is searched only depends on which goals each constant has a part in, so the
// handles are grouped by that. For two groups, each is sifted by the goals that it would have to
// meet alone, and sorted by what that would disturb. If those were all that a pair disturbed, then
// the pair of the ith and the jth would be the worst of i × j. So that's its place in the queue.
//
// The order is only a guess, since two changes may cancel. It never rules a pair out.
import ./candidates { Candidates, Half, Values }
import ./goals { GoalSet, Goals }
import ./picker { Move }
import ./trials { Disturbance, Trials }

// `doubts` counts the halves that don't draw the same labels alone, and so have no guess.
pub data Pair { a: Half, b: Half, doubts: Int, place: Int }

// If `is_partial`, pairs that aren't in the list might do too.
pub data Pairs { list: List<Pair> = [], is_partial: Bool = false }

// Returns up to `limit` pairs of the `free` handles.
pub fn choose_pairs(
  move: Move,
  free: [Int],
  limit: Int,
  edit goals: Goals,
  edit trials: Trials,
) -> Pairs {
  groups = free.group_by(handle => goals.handles[handle].goals).entry_list()
  var pairs = Pairs {}, sieve = Sieve {}, most = 0
  for j, b in groups {
    for a in groups[..j] {
      if not is_searched(a.key, b.key, goals.moving) or (goals.moving & ~(a.key | b.key)) != 0 {
        continue
      }

      firsts = sieve.sift(move, a.value, a.key & ~b.key, edit goals, edit trials)
      if firsts.most() == 0 { continue }
      seconds = sieve.sift(move, b.value, b.key & ~a.key, edit goals, edit trials)
      most += firsts.most() * seconds.most()
      pairs.add(firsts.members, seconds.members, limit)
    }
  }

  pairs.list.sort_by(pair => (pair.doubts, pair.place))
  pairs.list.truncate(limit)
  pairs.is_partial = pairs.list.size < most
  pairs
}

// Adds each pair whose place is within the limit.
fn Pairs.add(edit self, firsts: [Member], seconds: [Member], limit: Int) {
  for i, a in firsts {
    for j, b in seconds.first_items(limit / (i + 1)) {
      doubts = Int(a.is_in_doubt) + Int(b.is_in_doubt)
      @list.push(Pair { a: a.half(), b: b.half(), doubts, place: (i + 1) * (j + 1) })
    }
  }
}

// Whether some goal that has to move has one of two constants in its trace, and not the other.
//
// For a whole shape, that misses no pair that its edges would give. A far edge only moves if the
// near one does, so the near one needs one of the two. If it has both, then so has the far one.
fn is_searched(a: GoalSet, b: GoalSet, moving: GoalSet) -> Bool { ((a ^ b) & moving) != 0 }

// A handle, and how many shapes and edges it would disturb alone.
data Member { is_in_doubt: Bool, shapes: Int = 0, edges: Int = 0, change: Int, handle: Int }

Member is Ordered

fn Member.half(self) -> Half { Half { handle: @handle, change: @change } }

// The handles that have a new value which meets some goals. The search gave up on `unsure` more.
data Sifted { members: List<Member> = [], unsure: Int = 0 }

fn Sifted.most(self) -> Int { @members.size + @unsure }

// Keeps what a move has sifted, by the group's goals and those that it had to meet alone.
type Sieve { known: Map<(GoalSet, GoalSet), Sifted> = Map() }

fn Sieve.sift(
  edit self,
  move: Move,
  group: [Int],
  own: GoalSet,
  edit goals: Goals,
  edit trials: Trials,
) -> Sifted {
  key = (goals.handles[group[0]].goals, own)
  if @known.get(key) is some(known) { return known }

  var sifted = Sifted {}
  for handle in group {
    var candidates = Candidates.alone(goals, handle, own, move.effort.max_windows)
    match candidates.next(edit goals) {
      :values(values) => sifted.members.push(guess(move, handle, values, edit trials))
      :gave_up => sifted.unsure += 1
      :no_more => {}
    }
  }

  sifted.members.sort()
  @known[key] = sifted
  sifted
}

fn guess(move: Move, handle: Int, values: Values, edit trials: Trials) -> Member {
  change = move.size_of(values.first)
  if trials.outcome(move.scene, values) is not :draws {
    return Member { is_in_doubt: true, change, handle }
  }

  Disturbance { shapes, edges } =
    trials.disturbance(move.scene.drawing.value, except: move.grip.shape)
  Member { is_in_doubt: false, shapes, edges, change, handle }
}
