// Conditions: comparisons and category tests, joined by "and" and "or".

import ./linear { Inequality, same_sign, slope_is_coefficient }
import ./point { FieldId, Fields, Mention, Point }
import ./valuation { Valuation, values_at }

// Says that a category has one of these options, or none of them if it's negated.
pub data Membership { field: FieldId, options: Set<Size>, is_negated: Bool = false }

pub fn Membership.allows(self, option: Size) -> Bool { @options.has(option) != @is_negated }

fn Membership.negated(self) -> Membership { Membership { ..self, is_negated: not @is_negated } }

pub fn Membership.is_subset_of(self, other: Membership) -> Bool {
  claim every option: Size {
    if result and @allows(option) { other.allows(option) }
  }

  if @is_negated { return other.is_negated and @options.has_all(other.options) }
  @options.all(option => other.allows(option))
}

fn Membership.intersection(self, other: Membership) -> Membership {
  claim result.field == @field
  claim every option: Size {
    result.allows(option) == (@allows(option) and other.allows(option))
  }

  options = match (@is_negated, other.is_negated) {
    (false, false) => @options.intersection(other.options)
    (false, true) => @options.difference(other.options)
    (true, false) => other.options.difference(@options)
    (true, true) => @options.union(other.options)
  }

  Membership { field: @field, options, is_negated: @is_negated and other.is_negated }
}

fn Membership.union(self, other: Membership) -> Membership {
  claim result.field == @field
  claim every option: Size {
    result.allows(option) == (@allows(option) or other.allows(option))
  }

  @negated().intersection(other.negated()).negated()
}

pub type Joiner = all | any

// There's no case for "not", so making any part easier to meet can only make the whole easier.
// Elimination relies on that.
//
// Build conditions with `comparison` and `join`, which work out whatever is constant, and never put
// a group directly inside another with the same joiner. Only a long table that has just been read
// is built in another way, which tables.stet explains.
pub type Condition = compare(Inequality) | member(Membership) | group(Joiner, List<Condition>)

// What a condition means.
pub spec fn Condition.holds(self, point: Valuation) -> Bool {
  match self {
    :compare(inequality) => inequality.holds(point)
    :member(membership) => membership.allows(point.option(membership.field))
    :group(:all, parts) => every part in parts { part.holds(point) }
    :group(:any, parts) => any part in parts { part.holds(point) }
  }
}

pub spec fn all_hold(conditions: [Condition], point: Valuation) -> Bool {
  every condition in conditions { condition.holds(point) }
}

pub spec fn any_holds(conditions: [Condition], point: Valuation) -> Bool {
  any condition in conditions { condition.holds(point) }
}

pub spec fn group_holds(joiner: Joiner, parts: [Condition], point: Valuation) -> Bool {
  if joiner == :all { all_hold(parts, point) } else { any_holds(parts, point) }
}

// Whether none of its tests mentions a field in this way.
pub spec fn Condition.lacks(self, mention: Mention) -> Bool {
  match self {
    :compare(inequality) => inequality.lacks(mention)
    :member(membership) => mention.role != :category or mention.field != membership.field
    :group(_, parts) => every part in parts { part.lacks(mention) }
  }
}

pub spec fn all_lack(conditions: [Condition], mention: Mention) -> Bool {
  every condition in conditions { condition.lacks(mention) }
}

pub spec fn Condition.ignores(self, field: FieldId) -> Bool {
  @lacks(Mention { field, role: :lower_bound })
    and @lacks(Mention { field, role: :upper_bound })
    and @lacks(Mention { field, role: :category })
}

// Whether it mentions a field only where the other does, and in the same way.
pub spec fn Condition.is_within(self, other: Condition) -> Bool {
  every mention: Mention {
    if other.lacks(mention) { @lacks(mention) }
  }
}

// True is "all" of nothing, and false is "any" of nothing.
pub fn constant(truth: Bool) -> Condition {
  claim every point: Valuation { result.holds(point) == truth }
  claim every mention: Mention { result.lacks(mention) }

  :group(if truth { :all } else { :any }, [])
}

pub fn comparison(take inequality: Inequality) -> Condition {
  claim every point: Valuation { result.holds(point) == (old inequality).holds(point) }
  claim every mention: Mention {
    if (old inequality).lacks(mention) { result.lacks(mention) }
  }

  if inequality.excess.terms.is_empty() { return constant(inequality.accepts(Point {})) }
  :compare(inequality)
}

pub fn both(take a: Condition, take b: Condition) -> Condition { join(:all, [a, b]) }

pub fn either(take a: Condition, take b: Condition) -> Condition { join(:any, [a, b]) }

pub fn join(joiner: Joiner, take conditions: List<Condition>) -> Condition {
  claim every point: Valuation {
    result.holds(point) == group_holds(joiner, old conditions, point)
  }

  claim every mention: Mention {
    if all_lack(old conditions, mention) { result.lacks(mention) }
  }

  var parts = List<Condition>()
  for at, condition in take conditions {
    invariant every point: Valuation {
      group_holds(joiner, parts, point) == group_holds(joiner, (old conditions)[..at], point)
    }

    match take condition {
      :group(inner, nested) if inner == joiner => add_parts(joiner, edit parts, nested)
      :group(inner, []) => return :group(inner, [])
      single => add_part(joiner, edit parts, single)
    }
  }

  if parts.size == 1 { parts.remove(0) } else { :group(joiner, parts) }
}

fn add_parts(joiner: Joiner, edit parts: List<Condition>, take more: List<Condition>) {
  claim every point: Valuation {
    group_holds(joiner, parts, point) == group_holds(joiner, old parts + more, point)
  }

  claim every mention: Mention {
    if all_lack(old parts, mention) and all_lack(more, mention) { all_lack(parts, mention) }
  }

  // The parts of one group have already been merged with each other.
  if parts.is_empty() {
    parts = more
    return
  }

  for part in take more { add_part(joiner, edit parts, part) }
}

fn add_part(joiner: Joiner, edit parts: List<Condition>, take part: Condition) {
  claim every point: Valuation {
    group_holds(joiner, parts, point) == group_holds(joiner, old parts + [old part], point)
  }

  claim every mention: Mention {
    if all_lack(old parts, mention) and (old part).lacks(mention) { all_lack(parts, mention) }
  }

  // Only tests merge.
  if part is :group(_, _) { return parts.push(part) }
  for at in 0..parts.size {
    if merged(joiner, parts[at], part) is some(single) {
      parts[at] = single
      return
    }
  }

  parts.push(part)
}

// Joins two tests of the same category, or two limits on the same sum, into one test.
fn merged(joiner: Joiner, first: Condition, second: Condition) -> Condition? {
  claim every point: Valuation {
    if result is some(single) {
      single.holds(point)
        == if joiner == :all {
          first.holds(point) and second.holds(point)
        } else {
          first.holds(point) or second.holds(point)
        }
    }
  }

  claim if result is some(single) { single.is_within(first) or single.is_within(second) }

  if first is :member(a) and second is :member(b) and a.field == b.field {
    :member(if joiner == :all { a.intersection(b) } else { a.union(b) })
  } else if first is :compare(a) and second is :compare(b) and a.excess.terms == b.excess.terms {
    if a.is_as_tight_as(b) == (joiner == :all) { first } else { second }
  } else {
    none
  }
}

// Returns the conditions that this one is all of, or any of. That may be just itself.
pub fn Condition.parts(take self, joiner: Joiner) -> List<Condition> {
  claim every point: Valuation {
    group_holds(joiner, result, point) == (old self).holds(point)
  }

  claim every part in result { part.is_within(old self) }

  match take self {
    :group(inner, parts) => if inner == joiner { parts } else { [:group(inner, parts)] }
    single => [single]
  }
}

pub fn Condition.negated(self) -> Condition {
  claim every point: Valuation { result.holds(point) != @holds(point) }
  claim every mention: Mention {
    if @lacks(mention.opposite()) { result.lacks(mention) }
  }

  match self {
    :compare(inequality) => :compare(inequality.negated())
    :member(membership) => :member(membership.negated())
    :group(:all, parts) => :group(:any, parts.map(part => part.negated()))
    :group(:any, parts) => :group(:all, parts.map(part => part.negated()))
  }
}

pub fn Condition.accepts(self, point: Point) -> Bool {
  claim result == @holds(values_at(point))

  match self {
    :compare(inequality) => inequality.accepts(point)
    :member(membership) => membership.allows(point.option(membership.field))
    :group(:all, parts) => parts.all(part => part.accepts(point))
    :group(:any, parts) => parts.any(part => part.accepts(point))
  }
}

// Joining "plan is basic" and "plan is pro" gives a test that lists no option, which is written as
// `true` or `false`. This works those out, so that the text reads back in the same shape.
pub fn without_empty_tests(condition: Condition) -> Condition {
  claim every point: Valuation { result.holds(point) == condition.holds(point) }
  claim result.is_within(condition)

  match condition {
    :member(membership) if membership.options.is_empty() => constant(membership.is_negated)
    :group(joiner, parts) => {
      settled = parts.map(part => without_empty_tests(part))

      // Each part keeps its meaning, so the group does too.
      prove every point: Valuation {
        group_holds(joiner, settled, point) == group_holds(joiner, parts, point)
      }

      decided_by_empty_test(joiner, join(joiner, settled))
    }
    else => condition
  }
}

// Joining parts can make a new test that lists no option, and that one decides the whole group.
fn decided_by_empty_test(joiner: Joiner, whole: Condition) -> Condition {
  claim every point: Valuation { result.holds(point) == whole.holds(point) }
  claim result.is_within(whole)

  truth = joiner == :any
  for part in whole.parts(joiner) {
    if part is :member(test) and test.options.is_empty() and test.is_negated == truth {
      return constant(truth)
    }
  }

  whole
}

// Whether the goal follows from the premise by its shape alone, as a reordered copy of it does.
pub fn plainly_implies(premise: Condition, goal: Condition) -> Bool {
  claim every point: Valuation {
    if result and premise.holds(point) { goal.holds(point) }
  }

  match (premise, goal) {
    (:compare(a), :compare(b)) => a == b
    (:member(a), :member(b)) => a == b
    (:group(:all, given), :group(:all, wanted)) =>
      wanted.all(part => given.any(each => plainly_implies(each, part)))
    (:group(:any, given), :group(:any, wanted)) =>
      given.all(each => wanted.any(part => plainly_implies(each, part)))
    else => false
  }
}

pub fn Condition.mentions(self, field: FieldId) -> Bool {
  claim result == not @ignores(field)

  match self {
    :compare(inequality) => inequality.excess.mentions(field)
    :member(membership) => membership.field == field
    :group(_, parts) => parts.any(part => part.mentions(field))
  }
}

pub spec fn Condition.ignores_all(self, fields: Set<FieldId>) -> Bool {
  every mention: Mention { not fields.has(mention.field) or @lacks(mention) }
}

pub fn Condition.mentions_any(self, fields: Set<FieldId>) -> Bool {
  claim result == not @ignores_all(fields)

  match self {
    :compare(inequality) => {
      prove every term in inequality.excess.terms { not @ignores(term.field) }
      inequality.excess.terms.any(term => fields.has(term.field))
    }
    :member(membership) => {
      prove not @ignores(membership.field)
      fields.has(membership.field)
    }
    :group(_, parts) => parts.any(part => part.mentions_any(fields))
  }
}

pub fn Condition.fields(self) -> Set<FieldId> {
  claim every mention: Mention { result.has(mention.field) or @lacks(mention) }

  var fields = Set<FieldId>()
  match self {
    :compare(inequality) => for term in inequality.excess.terms { fields.add(term.field) }
    :member(membership) => fields.add(membership.field)
    :group(_, parts) => for at, part in parts {
      invariant every mention: Mention {
        fields.has(mention.field) or all_lack(parts[..at], mention)
      }

      fields.add_all(part.fields())
    }
  }

  fields
}

// Whether the condition mentions no field but these.
pub spec fn Condition.is_about(self, fields: Fields) -> Bool {
  match self {
    :compare(inequality) => every term in inequality.excess.terms { fields.has(term.field) }
    :member(membership) => fields.has(membership.field)
    :group(_, parts) => every part in parts { part.is_about(fields) }
  }
}

pub fn Condition.mentions_only(self, fields: Fields) -> Bool {
  claim result == @is_about(fields)

  match self {
    :compare(inequality) => inequality.excess.terms.all(term => fields.has(term.field))
    :member(membership) => fields.has(membership.field)
    :group(_, parts) => parts.all(part => part.mentions_only(fields))
  }
}

// Counts the comparisons and category tests.
pub fn Condition.test_count(self) -> Int {
  if self is :group(_, parts) { parts.sum(part => part.test_count()) } else { 1 }
}

// The steps that it takes to evaluate or copy.
pub fn Condition.steps(self) -> Int {
  match self {
    :compare(inequality) => inequality.excess.steps()
    :member(membership) => 1 + membership.options.size
    :group(_, parts) => 1 + parts.sum(part => part.steps())
  }
}

pub spec fn Condition.inequalities(self) -> [Inequality] {
  claim every mention: Mention {
    mention.role == :category or @lacks(mention) == every each in result { each.lacks(mention) }
  }

  match self {
    :compare(inequality) => [inequality]
    :member(_) => []
    :group(_, parts) => parts.flat_map(part => part.inequalities())
  }
}

pub fn Condition.comparisons(self) -> List<Inequality> {
  claim identical(result, @inequalities())

  match self {
    :compare(inequality) => [inequality]
    :member(_) => []
    :group(_, parts) => parts.flat_map(part => part.comparisons())
  }
}

// Replacing each part of a group with a weaker one can only make the group weaker.
pub proof fn weaker_parts(
  joiner: Joiner,
  parts: [Condition],
  weaker: [Condition],
  point: Valuation,
) {
  require weaker.size == parts.size
  require every at in 0..parts.size {
    if parts[at].holds(point) { weaker[at].holds(point) }
  }

  claim if group_holds(joiner, parts, point) { group_holds(joiner, weaker, point) }
}

pub proof fn other_fields_dont_matter(
  condition: Condition,
  fields: Fields,
  a: Valuation,
  b: Valuation,
) {
  require condition.is_about(fields), every id, _ in fields { a.agrees_with(b, id) }
  claim condition.holds(a) == condition.holds(b)

  match condition {
    :compare(inequality) => same_sign(inequality.excess, a, b)
    :member(_) => {}
    :group(_, parts) => {
      prove every part in parts { part.holds(a) == part.holds(b) } by {
        other_fields_dont_matter(part, fields, a, b)
      }
    }
  }
}

pub proof fn ignored_fields_dont_matter(condition: Condition, a: Valuation, b: Valuation) {
  require every mention: Mention {
    condition.lacks(mention)
      or if mention.role == :category {
        a.option(mention.field) == b.option(mention.field)
      } else {
        a.has_number_of(b, mention.field)
      }
  }

  claim condition.holds(a) == condition.holds(b)

  match condition {
    :compare(inequality) => {
      prove every term in inequality.excess.terms { a.has_number_of(b, term.field) } by {
        slope_is_coefficient(inequality.excess, term.field)
        prove not condition.ignores(term.field)
      }

      same_sign(inequality.excess, a, b)
    }
    :member(membership) => {
      prove not condition.lacks(Mention { field: membership.field, role: :category })
    }
    :group(_, parts) => {
      prove every part in parts { part.holds(a) == part.holds(b) } by {
        ignored_fields_dont_matter(part, a, b)
      }
    }
  }
}
