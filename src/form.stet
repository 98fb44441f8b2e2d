// The client's rules beside a draft: which of them are linked, and what they ask of its blanks.

part proofs/form

import ./budget { Budget }
import ./condition {
  Condition, all_hold, group_holds, ignored_fields_dont_matter, join, without_empty_tests,
}
import ./draft { Draft }
import ./fraction { steps_for }
import ./point { FieldId, Fields, Mention }
import ./solver { Solver, can_all_hold }
import ./substitute { with_values }
import ./valuation { Valuation, agreement_carries, values_at }

// A rule goes by its position among the client's.
pub type Form {
  pub readonly fields: read Fields,
  pub readonly draft: read Draft,
  pub readonly rules: List<Condition>,
  // The fields that each rule mentions, and the rules that mention each field.
  mentioned: List<Set<FieldId>>,
  users: Map<FieldId, List<Size>>,
}
  claim values_at(@draft.point).fits(@fields)
  claim @mentioned.size == @rules.size and every at, rule in @rules {
    every id: FieldId {
      rule.ignores(id) or (@mentioned[at].has(id) and is_listed(@users, id, at))
    }
  }

// Whether the point has the draft's values, except in the field that's freed, and passes every
// rule.
pub spec fn Form.is_finished_by(self, point: Valuation, freed: FieldId?) -> Bool {
  point.fits(@fields) and @draft.is_kept_by(point, freed) and all_hold(@rules, point)
}

pub spec fn Form.can_be_finished(self) -> Bool {
  any point: Valuation { @is_finished_by(point, none) }
}

// The same, once one field has been given the value that it has in `chosen`.
pub spec fn Form.can_be_finished_with(self, field: FieldId, chosen: Valuation) -> Bool {
  any point: Valuation {
    @is_finished_by(point, field) and point.agrees_with(chosen, field)
  }
}

pub fn Form.new(fields: Fields, draft: Draft, written: [Condition]) -> Form {
  proved require values_at(draft.point).fits(fields)
  claim identical(result.fields, fields) and identical(result.draft, draft)
  claim result.rules.size == written.size and every point: Valuation {
    every at, rule in written { result.rules[at].holds(point) == rule.holds(point) }
  }

  rules = written.map(rule => in_standard_order(without_empty_tests(rule)))
  mentioned = rules.map(rule => rule.fields())
  users = users_of(mentioned)
  Form { fields, draft, rules, mentioned, users }
}

fn users_of(mentioned: [Set<FieldId>]) -> Map<FieldId, List<Size>> {
  claim lists_all(result, mentioned)

  var users = Map<FieldId, List<Size>>()
  for at, ids in mentioned {
    for id in ids {
      invariant lists_all(users, mentioned[..at])
      invariant every done in ids { _rest.has(done) or is_listed(users, done, at) }

      add_user(edit users, id, at)
    }
  }

  users
}

fn add_user(edit users: Map<FieldId, List<Size>>, field: FieldId, rule: Size) {
  claim is_listed(users, field, rule)
  claim every id: FieldId {
    every other: Size {
      if is_listed(old users, id, other) { is_listed(users, id, other) }
    }
  }

  users.get_or_insert(field, []).push(rule)
}

// Sending a rule as text can reorder the tests in a group, and a search's work depends on their
// order. No two tests in a group have the same key, and the text never reorders its inner groups.
fn in_standard_order(condition: Condition) -> Condition {
  claim every point: Valuation { result.holds(point) == condition.holds(point) }

  :group(joiner, parts) = condition else return condition
  ordered = parts.map(part => in_standard_order(part))

  // Each part keeps its meaning, so the group does too.
  prove every point: Valuation {
    group_holds(joiner, ordered, point) == group_holds(joiner, parts, point)
  }

  :group(joiner, ordered.sorted_by(sort_key))
}

fn sort_key(part: Condition) -> (Int, List<(FieldId, List<u8>)>) {
  match part {
    :member(membership) => (0, [(membership.field, [])])
    :compare(inequality) =>
      (1, inequality.excess.terms.map(term => (term.field, term.coefficient.signed_bytes())))
    :group(_, _) => (2, [])
  }
}

pub fn Form.solver(self) -> Solver { Solver { fields: @fields, is_exclusive: true } }

fn Form.rules_about(self, field: FieldId) -> List<Size> {
  claim every at: Size { result.has(at) == is_listed(@users, field, at) }

  @users.get(field) else []
}

pub fn Form.filled_fields(self, rule: Size) -> Set<FieldId> {
  @mentioned[rule].intersection(@draft.filled)
}

pub fn Form.has_blank(self, rule: Size) -> Bool { not @draft.filled.has_all(@mentioned[rule]) }

// Joins the rules that mention this field and no other.
pub fn Form.own_rules(self, field: FieldId) -> Condition {
  claim every point: Valuation {
    if all_hold(@rules, point) { result.holds(point) }
  }

  own = @rules_about(field).filter(rule => @mentioned[rule].size == 1)
  join(:all, own.map(rule => @rules[rule]))
}

// Returns these rules, and those that share a blank field with them, directly or through others.
fn Form.linked_to(self, first: [Size]) -> List<Size> {
  claim @is_closed(result) and every rule in first { result.has(rule) }

  var linked = Set<Size>(), followed = Set<FieldId>(), pending = copy first
  while pending.pop() is some(rule) {
    invariant every each in first { linked.has(each) or pending.has(each) }
    invariant every at in linked { @is_followed(at, followed) }
    invariant every field in followed {
      every at: Size {
        not is_listed(@users, field, at) or linked.has(at) or pending.has(at)
      }
    }

    if not linked.add(rule) { continue }
    fresh = @mentioned[rule].filter(id => not @draft.filled.has(id) and not followed.has(id))
    followed.add_all(fresh)
    pending.append(fresh.keys().flat_map(field => @rules_about(field)))
  }

  prove every field in followed {
    every at, rule in @rules { rule.ignores(field) or linked.has(at) }
  }

  prove every at, rule in @rules {
    every id: FieldId {
      not linked.has(at) or rule.ignores(id) or @draft.filled.has(id) or followed.has(id)
    }
  }

  set = linked.keys().sorted()
  prove every at: Size { set.has(at) == linked.has(at) }
  prove every field in followed { @owns(set, field) }
  set
}

// Sorts the rules into linked sets. The smallest come first, so that a hard one doesn't use up the
// budget before the easy ones have had their turn.
pub fn Form.linked_sets(self) -> List<List<Size>> {
  claim every set in result { @is_closed(set) }
  claim every rule in 0..@rules.size {
    any set in result { set.has(rule) }
  }

  var sets = List<List<Size>>(), placed = Set<Size>()
  for rule in 0..@rules.size {
    invariant every each in placed {
      any set in sets { set.has(each) }
    }

    if placed.has(rule) { continue }
    set = @linked_to([rule])
    placed.extend(set)
    sets.push(set)
  }

  sets.sorted_by(set => @size_of(set))
}

fn Form.size_of(self, set: [Size]) -> Int { set.sum(rule => @rules[rule].steps()) }

// For the same reason, this orders the fields by the size of the rules that decide their choices.
// A filled field counts as blank there, so it links all of the sets that mention it.
pub fn Form.easiest_fields_first(self) -> List<FieldId> {
  var sizes = Map.of(@fields.keys(), field => (field, 0))
  for set in @linked_sets() {
    size = @size_of(set)
    for field in Set.of(set.flat_map(rule => @mentioned[rule].keys())) { sizes[field] += size }
  }

  @fields.keys().sorted_by(field => sizes[field])
}

// Returns the demands of the rules that would be linked by this field if it were blank, in pieces.
pub fn Form.demands_on(self, edit budget: Budget, field: FieldId) -> List<Condition>? {
  claim (result is none) == budget.is_spent()
  claim if (old budget).is_spent() { budget.is_spent() }
  claim every point: Valuation {
    if result is some(pieces) and @is_finished_by(point, field) { all_hold(pieces, point) }
  }

  claim every point: Valuation {
    if result is some(pieces)
        and @can_be_finished()
        and point.fits(@fields)
        and all_hold(pieces, point) {
      @can_be_finished_with(field, point)
    }
  }

  if budget.is_spent() { return none }
  set = @linked_to(@rules_about(field))
  demands = try @demands(edit budget, set, freed: field)
  prove every point: Valuation {
    if @can_be_finished() and point.fits(@fields) and all_hold(demands, point) {
      @can_be_finished_with(field, point)
    }
  } by {
    choice_can_be_finished(self, set, demands, field, point)
  }

  demands.flat_map(each => each.parts(:all))
}

// Returns what each of these rules asks of the blank fields, or none if the budget runs out. A
// field that's freed counts as blank.
pub fn Form.demands(
  self,
  edit budget: Budget,
  set: [Size],
  freed: FieldId? = none,
) -> List<Condition>? {
  claim if result is none {
    budget.is_spent()
  } else {
    (old budget).is_spent() == budget.is_spent()
  }

  claim if result is some(found) { @are_demands(found, set, freed) }

  var demands = List<Condition>()
  for at, rule in set {
    invariant @are_demands(demands, set[..at], freed)

    fixed = @filled_fields(rule).filter(field => field != freed)
    if not budget.spend(() => @substitution_steps(@rules[rule], fixed)) { return none }
    demand = with_values(@rules[rule], @draft.point, fixed)
    prove @is_demand(demand, rule, freed)
    demands.push(demand)
  }

  demands
}

// A visitor's numbers can be of any length.
fn Form.substitution_steps(self, rule: Condition, fixed: Set<FieldId>) -> i128 {
  point = @draft.point
  longest = fixed.map(field => steps_for(point.number(field).numerator)).max() else 0
  i128(rule.steps()) * (longest + steps_for(point.denominator)) + joining_steps(rule)
}

// `join` takes a quick look at each pair of a group's parts.
fn joining_steps(condition: Condition) -> i128 {
  :group(_, parts) = condition else return 0
  i128(parts.size) * parts.size / 8 + parts.sum(part => joining_steps(part))
}
