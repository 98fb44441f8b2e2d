// Counts work, so that whatever could take exponential time can be cut short.
//
// A step is about the work of evaluating one term of a comparison. The counts are estimates, but
// they depend on nothing except the values being worked on.

pub type Limit = Int where it >= 0

// The steps are an i128 because some estimates multiply several sizes together.
pub type Budget { pub readonly limit: Limit?, used: i128 = 0 }

pub fn Budget.new(limit: Limit? = none) -> Budget { Budget { limit } }

// Whether some work has been refused. From then on, all of it is.
pub fn Budget.is_spent(self) -> Bool { @limit is some(limit) and @used > limit }

// Returns whether work of this many steps may go ahead. Counting them takes time too, so that's
// skipped if there's no limit.
pub fn Budget.spend(edit self, steps: pure fn() -> i128) -> Bool {
  claim result == not @is_spent()

  if @limit is not none and not @is_spent() { @used += steps() }
  not @is_spent()
}
