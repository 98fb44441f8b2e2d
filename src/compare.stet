// Decides whether two lists of rules say the same, as the client's have to once they've been
// written out and read back.

import ./budget { Budget }
import ./condition { Condition, plainly_implies }
import ./point { Fields }
import ./rule { Derived }
import ./solver { Solver }
import ./valuation { Valuation }

// Whether each rule has the same sources as the one beside it, and rejects the same values.
pub spec fn are_equivalent(fields: Fields, ours: [Derived], theirs: [Derived]) -> Bool {
  ours.size == theirs.size and every at in 0..ours.size {
    ours[at].sources == theirs[at].sources and every point: Valuation {
      if point.fits(fields) {
        ours[at].condition.holds(point) == theirs[at].condition.holds(point)
      }
    }
  }
}

pub fn say_the_same(
  fields: Fields,
  edit budget: Budget,
  ours: [Derived],
  theirs: [Derived],
) -> Bool {
  claim if result { are_equivalent(fields, ours, theirs) }

  if ours.size != theirs.size { return false }
  for at, each in ours {
    other = theirs[at]
    if each.sources != other.sources { return false }
    if not implies(fields, edit budget, each.condition, other.condition) { return false }
    if not implies(fields, edit budget, other.condition, each.condition) { return false }
  }

  true
}

// The text seldom changes more than the order of a group's parts. It's worth looking for that
// first, since the solver can take exponential time even to compare a condition with itself.
fn implies(fields: Fields, edit budget: Budget, premise: Condition, goal: Condition) -> Bool {
  claim every point: Valuation {
    if result and point.fits(fields) and premise.holds(point) { goal.holds(point) }
  }

  if plainly_implies(premise, goal) { return true }
  var assumed = premise.parts(:all)
  Solver { fields }.implies(edit budget, edit assumed, goal)
}
