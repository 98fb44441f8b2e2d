// The client's rules beside a draft: which of them are linked, and what they ask of its blanks.

import ./budget { Budget }
import ./condition { Condition, join, without_empty_tests }
import ./draft { Draft }
import ./fraction { steps_for }
import ./point { FieldId, Fields }
import ./solver { Solver }
import ./substitute { with_values }

// A rule goes by its position among the client's.
pub type Form {
  pub readonly fields: read Fields,
  pub readonly draft: read Draft,
  pub readonly rules: List<Condition>,
  // The fields that each rule mentions, and the rules that mention each field.
  mentioned: List<Set<FieldId>>,
  users: Map<FieldId, List<Size>>,
}

pub fn Form.new(fields: Fields, draft: Draft, written: [Condition]) -> Form {
  rules = written.map(rule => in_standard_order(without_empty_tests(rule)))
  mentioned = rules.map(rule => rule.fields())
  var users = Map<FieldId, List<Size>>()
  for at, ids in mentioned {
    for id in ids { users.get_or_insert(id, []).push(at) }
  }

  Form { fields, draft, rules, mentioned, users }
}

// Sending a rule as text can reorder the tests in a group, and a search's work depends on their
// order. No two tests in a group have the same key, and the text never reorders its inner groups.
fn in_standard_order(condition: Condition) -> Condition {
  :group(joiner, parts) = condition else return condition
  :group(joiner, parts.map(part => in_standard_order(part)).sorted_by(sort_key))
}

fn sort_key(part: Condition) -> (Int, List<(FieldId, List<u8>)>) {
  match part {
    :member(membership) => (0, [(membership.field, [])])
    :compare(inequality) =>
      (1, inequality.excess.terms.map(term => (term.field, term.coefficient.signed_bytes())))
    :group(_, _) => (2, [])
  }
}

pub fn Form.solver(self) -> Solver { Solver { fields: @fields, is_exclusive: true } }

fn Form.rules_about(self, field: FieldId) -> List<Size> { @users.get(field) else [] }

pub fn Form.filled_fields(self, rule: Size) -> Set<FieldId> {
  @mentioned[rule].intersection(@draft.filled)
}

pub fn Form.has_blank(self, rule: Size) -> Bool { not @draft.filled.has_all(@mentioned[rule]) }

// Joins the rules that mention this field and no other.
pub fn Form.own_rules(self, field: FieldId) -> Condition {
  own = @rules_about(field).filter(rule => @mentioned[rule].size == 1)
  join(:all, own.map(rule => @rules[rule]))
}

// Returns these rules, and those that share a blank field with them, directly or through others.
fn Form.linked_to(self, first: [Size]) -> List<Size> {
  var linked = Set.of(first), followed = Set<FieldId>(), done: Size = 0
  while done < linked.size {
    for field in @mentioned[linked.key_at(done)] {
      if not @draft.filled.has(field) and followed.add(field) { linked.extend(@rules_about(field)) }
    }

    done += 1
  }

  linked.keys().sorted()
}

// Sorts the rules into linked sets. The smallest come first, so that a hard one doesn't use up the
// budget before the easy ones have had their turn.
pub fn Form.linked_sets(self) -> List<List<Size>> {
  var sets = List<List<Size>>(), placed = Set<Size>()
  for rule in 0..@rules.size {
    if placed.has(rule) { continue }
    set = @linked_to([rule])
    placed.extend(set)
    sets.push(set)
  }

  sets.sorted_by(set => set.sum(rule => @rules[rule].steps()))
}

// For the same reason, this orders the fields by the largest set that mentions each.
pub fn Form.easiest_fields_first(self) -> List<FieldId> {
  var ranks = Map.of(@fields.keys(), field => (field, 0))
  for rank, set in @linked_sets() {
    for rule in set {
      for field in @mentioned[rule] { ranks[field] = rank }
    }
  }

  @fields.keys().sorted_by(field => ranks[field])
}

// Returns the demands of the rules that would be linked by this field if it were blank, in pieces.
pub fn Form.demands_on(self, edit budget: Budget, field: FieldId) -> List<Condition>? {
  if budget.is_spent() { return none }
  demands = try @demands(edit budget, @linked_to(@rules_about(field)), freed: field)
  demands.flat_map(each => each.parts(:all))
}

// Returns what each of these rules asks of the blank fields, or none if the budget runs out. A
// field that's freed counts as blank.
pub fn Form.demands(
  self,
  edit budget: Budget,
  set: [Size],
  freed: FieldId? = none,
) -> List<Condition>? {
  var demands = List<Condition>()
  for rule in set {
    fixed = @filled_fields(rule).filter(field => field != freed)
    if not budget.spend(() => @substitution_steps(@rules[rule], fixed)) { return none }
    demands.push(with_values(@rules[rule], @draft.point, fixed))
  }

  demands
}

// A visitor's numbers can be of any length.
fn Form.substitution_steps(self, rule: Condition, fixed: Set<FieldId>) -> i128 {
  point = @draft.point
  longest = fixed.map(field => steps_for(point.number(field).numerator)).max() else 0
  i128(rule.steps()) * (longest + steps_for(point.denominator)) + joining_steps(rule)
}

// `join` takes a quick look at each pair of a group's parts.
fn joining_steps(condition: Condition) -> i128 {
  :group(_, parts) = condition else return 0
  i128(parts.size) * parts.size / 8 + parts.sum(part => joining_steps(part))
}
