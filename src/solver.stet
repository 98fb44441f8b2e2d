// Decides whether some conditions can all be met at once.
//
// The search keeps a point, and only looks into the conditions that the point breaks. It moves the
// point to meet a comparison or a category test, and tries each alternative of an "or" in turn.

import ./budget { Budget }
import ./condition { Condition, all_hold, any_holds, plainly_implies }
import ./fraction { one, zero }
import ./linear { Inequality, Linear, weighted_sum }
import ./point { FieldId, Fields, Point, option_count }
import ./simplex { Multiple, Tableau }
import ./valuation { Valuation, values_at }

// A conflict has the positions of some conditions that can't all be met.
pub type Conflict = Set<Size>

// The outcome is only unknown if the budget ran out.
pub type Outcome = possible(Point) | impossible(Conflict) | unknown

pub spec fn chosen_hold(assumed: [Condition], chosen: Conflict, point: Valuation) -> Bool {
  every at in chosen {
    if at < assumed.size { assumed[at].holds(point) }
  }
}

pub spec fn is_conflict(fields: Fields, assumed: [Condition], conflict: Conflict) -> Bool {
  every point: Valuation {
    if point.fits(fields) { not chosen_hold(assumed, conflict, point) }
  }
}

// Some values meet the assumptions, and break the goal.
pub spec fn has_exception(fields: Fields, assumed: [Condition], goal: Condition) -> Bool {
  any point: Valuation {
    point.fits(fields) and all_hold(assumed, point) and not goal.holds(point)
  }
}

pub spec fn can_all_hold(fields: Fields, conditions: [Condition]) -> Bool {
  any point: Valuation { point.fits(fields) and all_hold(conditions, point) }
}

// Any start will do, but a search is quicker from one that already meets most of the conditions.
//
// An exclusive solver assumes that each category test which it has given up on is false.
// Rules that list every combination of n options then take 2^n tries, and not n!. A split doesn't
// ask for that, since it would change which conflicts are named, and what a limit allows.
pub data Solver { fields: read Fields, start: Point = Point {}, is_exclusive: Bool = false }

pub spec fn Solver.can_start(self) -> Bool { values_at(@start).fits(@fields) }

// The search uses the end of `assumed` as its stack, and leaves the list as it was.
pub fn Solver.solve(self, edit budget: Budget, edit assumed: List<Condition>) -> Outcome {
  claim identical(assumed, old assumed)
  claim if result is :unknown or (old budget).is_spent() { budget.is_spent() }
  claim if result is :impossible(conflict) { is_conflict(@fields, assumed, conflict) }
  claim if @can_start() and result is :possible(found) {
    values_at(found).fits(@fields) and all_hold(assumed, values_at(found))
  }

  var agenda = Agenda { given_count: assumed.size }
  @search(edit budget, edit assumed, edit agenda, Attempt { point: @start, tableau: Tableau.new() })
}

// Once the budget is spent, this returns false, since nothing more can be shown.
pub fn Solver.implies(
  self,
  edit budget: Budget,
  edit assumed: List<Condition>,
  goal: Condition,
) -> Bool {
  claim identical(assumed, old assumed)
  claim every point: Valuation {
    if result and point.fits(@fields) and all_hold(assumed, point) { goal.holds(point) }
  }

  claim if @can_start() and not result and not budget.is_spent() {
    has_exception(@fields, assumed, goal)
  }

  claim if (old budget).is_spent() { budget.is_spent() }

  if not budget.spend(() => goal.steps()) { return false }
  count = assumed.size
  var agenda = Agenda { given_count: count }
  assumed.append(goal.negated().parts(:all))
  outcome = @search(edit budget, edit assumed, edit agenda, Attempt {
    point: @start,
    tableau: Tableau.new(),
  })

  assumed.truncate(count)
  outcome is :impossible(_)
}

// The tableau has the comparisons that the point has been moved to meet. Its variables are
// distances from the solver's start, so a field that it leaves at 0 stays where it started.
type Attempt { point: Point, tableau: Tableau }

// With fewer alternatives than this, it's quicker to try them than to call `find_denial`.
const long_list = 5

fn Solver.search(
  self,
  edit budget: Budget,
  edit assumed: List<Condition>,
  edit agenda: Agenda,
  take attempt: Attempt,
) -> Outcome {
  claim identical(assumed, old assumed)
  claim if result is :unknown or (old budget).is_spent() { budget.is_spent() }
  claim if result is :impossible(conflict) { is_conflict(@fields, assumed, conflict) }
  claim if result is :possible(found) { all_hold(assumed, values_at(found)) }
  claim if values_at((old attempt).point).fits(@fields) and result is :possible(found) {
    values_at(found).fits(@fields)
  }

  if @meet_tests(edit budget, assumed, edit attempt) is some(conflict) {
    return :impossible(conflict)
  }

  if not budget.spend(() => assumed.sum(each => each.steps())) { return :unknown }
  at = agenda.find_broken(assumed, attempt.point) else return :possible(attempt.point)

  count = assumed.size
  alternatives = assumed[at].parts(:any)
  var blamed = Set.of([at])
  for tried, alternative in alternatives {
    invariant identical(assumed, old assumed) and blamed.has(at)
    invariant every point: Valuation {
      if point.fits(@fields) and chosen_hold(assumed, blamed, point) {
        not any_holds(alternatives[..tried], point)
      }
    }

    if alternatives.size >= long_list
        and find_denial(edit budget, assumed, alternative) is some(denial) {
      blamed.add(denial)
      continue
    }

    if @is_exclusive { assumed.append(opposite_tests(alternatives[..tried])) }
    assumed.append(alternative.parts(:all))

    // allow(may-not-terminate): Each level opens a group that no level above it has opened.
    outcome = @search(edit budget, edit assumed, edit agenda, copy attempt)
    assumed.truncate(count)
    :impossible(conflict) = outcome else return outcome

    // If this alternative had no part in the conflict, the others would run into it too.
    if conflict.all(position => position < count) { return outcome }
    blamed.add_all(conflict.filter(position => position < count))
  }

  agenda.suspect(at)
  :impossible(blamed)
}

// Returns the opposites of those alternatives that are category tests.
fn opposite_tests(alternatives: [Condition]) -> List<Condition> {
  claim every point: Valuation { any_holds(alternatives, point) or all_hold(result, point) }

  alternatives.filter(each => each is :member(_)).map(each => each.negated())
}

// Finds "not a or not b", given the alternative "a and b". The search would reject the alternative
// anyway, but would blame its own choice between "not a" and "not b". With a long list of those, it
// would then go back and try every combination of its choices.
fn find_denial(edit budget: Budget, assumed: [Condition], alternative: Condition) -> Size? {
  claim if result is some(at) {
    at < assumed.size
      and every point: Valuation { not (assumed[at].holds(point) and alternative.holds(point)) }
  }

  if alternative is not :group(_, _) { return none }
  if not budget.spend(() => alternative.steps() + assumed.size) { return none }
  opposite = alternative.negated()

  // This skips `false`, which denies everything, and so would get unrelated rules blamed with it.
  assumed.find_where(each => each is :group(:any, [_, ..]) and plainly_implies(each, opposite))
}

// Moves the point until it meets every condition that's a single comparison or category test, or
// the budget is spent.
fn Solver.meet_tests(
  self,
  edit budget: Budget,
  assumed: [Condition],
  edit attempt: Attempt,
) -> Conflict? {
  claim if result is some(found) { is_conflict(@fields, assumed, found) }
  claim if values_at((old attempt).point).fits(@fields) { values_at(attempt.point).fits(@fields) }
  claim if (old budget).is_spent() { budget.is_spent() }

  while budget.spend(() => attempt.point.steps() + test_steps(assumed)) {
    at = try assumed.find_last_where(
      each => each is not :group(_, _) and not each.accepts(attempt.point)
    )
    conflict = match assumed[at] {
      :compare(inequality) => @move_numbers(edit budget, assumed, at, inequality, edit attempt)
      :member(membership) =>
        @choose_option(edit budget, assumed, membership.field, edit attempt.point)
      :group(_, _) => panic("groups were skipped")
    }

    if conflict is not none { return conflict }
  }

  none
}

// The steps that it takes to look through the conditions, if the groups are skipped.
fn test_steps(assumed: [Condition]) -> Int {
  assumed.sum(each => if each is :group(_, _) { 1 } else { each.steps() })
}

fn Solver.move_numbers(
  self,
  edit budget: Budget,
  assumed: [Condition],
  at: Size,
  inequality: Inequality,
  edit attempt: Attempt,
) -> Conflict? {
  claim if result is some(found) { is_conflict(@fields, assumed, found) }
  claim identical(attempt.point.options, (old attempt).point.options)

  excess = inequality.excess.with_constant(inequality.excess.numerator_at(@start))
  if attempt.tableau.add(edit budget, @fields, at, Inequality { ..inequality, excess })
      is some(multiples) {
    return checked_conflict(assumed, multiples)
  }

  if budget.is_spent() { return none }
  attempt.point.place(@start, attempt.tableau.solution())
  none
}

// Adds up the simplex method's evidence, and panics unless it's a contradiction such as 0 > 0.
fn checked_conflict(assumed: [Condition], multiples: [Multiple]) -> Conflict {
  claim every point: Valuation { not chosen_hold(assumed, result, point) }

  var total = Inequality { excess: Linear.of_constant(zero), is_strict: false }
  var conflict = Conflict()
  for multiple in multiples {
    invariant every point: Valuation {
      if chosen_hold(assumed, conflict, point) { total.holds(point) }
    }

    :compare(inequality) = assumed[multiple.label] else panic("only comparisons have labels")
    total = Inequality {
      excess: weighted_sum(one, total.excess, multiple.weight, inequality.excess),
      is_strict: total.is_strict or inequality.is_strict,
    }

    conflict.add(multiple.label)
  }

  if not total.excess.terms.is_empty() or total.accepts(Point {}) {
    panic("the evidence adds up to a contradiction")
  }

  conflict
}

// Gives a category the first option that all of its tests allow.
fn Solver.choose_option(
  self,
  edit budget: Budget,
  assumed: [Condition],
  field: FieldId,
  edit chosen: Point,
) -> Conflict? {
  claim if result is some(found) { is_conflict(@fields, assumed, found) }
  claim if values_at(old chosen).fits(@fields) { values_at(chosen).fits(@fields) }

  var conflict = Conflict()
  for option in 0..option_count(@fields, field) {
    invariant every point: Valuation {
      if chosen_hold(assumed, conflict, point) { point.option(field) >= option }
    }

    if not budget.spend(() => 1) { return none }
    refusal = assumed.find_last_where(each => {
      each is :member(membership) and membership.field == field and not membership.allows(option)
    })

    at = refusal else {
      chosen.options[field] = option
      return none
    }

    conflict.add(at)
  }

  conflict
}

// Chooses which broken condition to look into next. Those that the search added itself come first,
// newest first, so it never opens one group twice. Then come the given ones that last had no way
// out, since they're the likeliest to show that a choice was wrong before more are built on it.
type Agenda { given_count: Size, suspects: List<Size> = [] }

fn Agenda.find_broken(self, assumed: [Condition], point: Point) -> Size? {
  claim if result is none { all_hold(assumed, values_at(point)) }

  for at in reverse @given_count..assumed.size {
    if not assumed[at].accepts(point) { return at }
  }

  for at in reverse @suspects {
    if not assumed[at].accepts(point) { return at }
  }

  assumed[..@given_count].find_last_where(each => not each.accepts(point))
}

fn Agenda.suspect(edit self, at: Size) {
  if at >= @given_count { return }
  @suspects.retain(other => other != at)
  @suspects.push(at)
}
