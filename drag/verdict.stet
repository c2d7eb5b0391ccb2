// What each kind of drag concludes from a search and its replays.
import ./offers { Reason }
import ./replay { Outcome }

// A search is `refused` if it ruled out every value, and `gave_up` if its effort ran out first. The
// reason is what was wrong with the nearest value that it tried.
pub type Verdict<Found> = lands(Found) | refused(Reason) | gave_up(Reason)

// Returns what's wrong with the values that were replayed, if anything is. `is_in_place` says
// whether what's held has landed, and is only asked if the replay has a patch.
pub inline fn objection_to(outcome: Outcome, is_in_place: fn() -> Bool) -> Reason? {
  match outcome {
    :faults => :faults
    :changes_shape_count => :changes_shape_count
    :changes_labels => :changes_labels
    :draws => if is_in_place() { none } else { :misses }
  }
}
