// Works out the client's rules, and which of the original rules they leave undecided. Nothing here
// is ever given a private value.

import ./condition { Condition, constant }
import ./eliminate_category { without_category }
import ./eliminate_number { without_number }
import ./point { FieldId, Fields, Point }
import ./rule { Derived, Rule, Scenario, all_right, entails, joined }
import ./simplify { minimized, without_redundant }
import ./solver { Conflict, Solver, is_conflict }
import ./substitute { with_number, with_option }
import ./valuation { Valuation, values_at }

pub data Derivation { client_rules: List<Derived>, server_checks: List<Text> }

// The points that could really occur, once the known fields have their values.
pub spec fn is_possible(point: Valuation, fields: Fields, known: Point) -> Bool {
  point.fits(fields) and every id, field in fields {
    field.visibility != :known or point.agrees_with(values_at(known), id)
  }
}

pub spec fn passes(rules: [Rule], scenario: Scenario) -> Bool {
  every each in rules {
    not scenario.passed.has(each.name) or each.condition.holds(scenario.point)
  }
}

pub spec fn all_accept(rules: [Derived], point: Valuation) -> Bool {
  every each in rules { each.condition.holds(point) }
}

pub spec fn breaks_only(rules: [Rule], names: [Text], point: Valuation) -> Bool {
  every each in rules { each.condition.holds(point) or names.has(each.name) }
}

// Each derived rule that the point breaks names an original that it breaks too.
pub spec fn blames_rightly(derived: [Derived], originals: [Rule], point: Valuation) -> Bool {
  every each in derived {
    each.condition.holds(point) or not passes(originals, Scenario { point, passed: each.sources })
  }
}

// `known` has the values of the known fields.
pub fn derive(fields: Fields, originals: [Rule], known: Point) -> Derivation {
  // Values that pass a client rule's sources pass that rule.
  claim every scenario: Scenario {
    if is_possible(scenario.point, fields, known) and passes(originals, scenario) {
      all_right(result.client_rules, scenario)
    }
  }

  // Values that pass the client's rules can only break those that are left for the server.
  claim every point: Valuation {
    if is_possible(point, fields, known) and all_accept(result.client_rules, point) {
      breaks_only(originals, result.server_checks, point)
    }
  }

  var rules = List<Rule>()
  for at, each in originals {
    // Each rule keeps its name, and its meaning wherever the known fields have their values.
    invariant rules.size == at
    invariant every i in 0..at { rules[i].name == originals[i].name }
    invariant every point: Valuation {
      if is_possible(point, fields, known) {
        every i in 0..at {
          rules[i].condition.holds(point) == originals[i].condition.holds(point)
        }
      }
    }

    rules.push(Rule { name: each.name, condition: with_known(each.condition, fields, known) })
  }

  without_private(fields, rules)
}

fn without_private(fields: Fields, rules: [Rule]) -> Derivation {
  claim every scenario: Scenario {
    if scenario.point.fits(fields) and passes(rules, scenario) {
      all_right(result.client_rules, scenario)
    }
  }

  claim every point: Valuation {
    if point.fits(fields) and all_accept(result.client_rules, point) {
      breaks_only(rules, result.server_checks, point)
    }
  }

  pieces = pieces_of(rules)
  var assumed = pieces.map(piece => piece.condition)
  match Solver { fields }.solve(edit assumed) {
    :impossible(conflict) => Derivation {
      client_rules: [refusal(pieces, conflict)],
      server_checks: [],
    }
    :possible(start) => {
      // This point meets all that can be derived too, so it's a good start for every later search.
      solver = Solver { fields, start }
      client_rules = merged_by_sources(public_part(solver, pieces))
      Derivation { client_rules, server_checks: undecided(solver, rules, client_rules) }
    }
  }
}

fn with_known(original: Condition, fields: Fields, known: Point) -> Condition {
  claim every point: Valuation {
    if is_possible(point, fields, known) { result.holds(point) == original.holds(point) }
  }

  var condition = copy original
  for id in original.fields() {
    if fields[id].visibility != :known { continue }
    condition = match fields[id].kind {
      :number => with_number(condition, id, known.number(id))
      :category(_) => with_option(condition, id, known.option(id))
    }
  }

  condition
}

fn pieces_of(rules: [Rule]) -> List<Derived> {
  claim every scenario: Scenario {
    if passes(rules, scenario) { all_right(result, scenario) }
  }

  rules.flat_map(
    each => Derived { condition: each.condition, sources: Set.of([each.name]) }.pieces()
  )
}

// Returns the rule that rejects every entry, and blames the pieces that conflict.
fn refusal(pieces: [Derived], conflict: Conflict) -> Derived {
  claim every point: Valuation { not result.condition.holds(point) }
  claim every at in conflict {
    at < pieces.size and result.sources.has_all(pieces[at].sources)
  }

  var sources = Set<Text>()
  for at in conflict { sources.add_all(pieces[at].sources) }
  Derived { condition: constant(false), sources }
}

// Eliminates one field at a time, until only public ones are left.
fn public_part(solver: Solver, take rules: List<Derived>) -> List<Derived> {
  claim entails(solver.fields, old rules, result)

  while next_to_eliminate(solver.fields, rules) is some(field) {
    invariant entails(solver.fields, old rules, rules)

    involved = without_redundant(solver, rules.filter(each => each.condition.mentions(field)))
    rules.retain(each => not each.condition.mentions(field))
    rules.append(match solver.fields[field].kind {
      :number => without_number(solver, involved, field)
      :category(_) => without_category(solver, involved, field)
    })
  }

  minimized(solver, rules)
}

// Eliminating a field ties together all the fields that share a rule with it, so this picks the one
// with the fewest such neighbors. The order only affects the time, and how the result is worded.
fn next_to_eliminate(fields: Fields, rules: [Derived]) -> FieldId? {
  var neighbors = Map<FieldId, Set<FieldId>>()
  for each in rules {
    mentioned = each.condition.fields()
    for field in mentioned {
      if fields[field].visibility != :public {
        neighbors.get_or_insert(field, Set()).add_all(mentioned)
      }
    }
  }

  neighbors.keys().min_by(field => neighbors[field].size)
}

// Puts pieces with the same sources back together, so that "1 <= x <= 9" is still one rule.
fn merged_by_sources(pieces: [Derived]) -> List<Derived> {
  claim every scenario: Scenario {
    if all_right(pieces, scenario) { all_right(result, scenario) }
  }

  var merged = List<Derived>()
  for _, group in pieces.group_by(piece => piece.source_names()) {
    merged.push(joined(:all, group))
  }

  merged
}

// Names the rules that an entry could still break after passing the client's.
fn undecided(solver: Solver, rules: [Rule], client_rules: [Derived]) -> List<Text> {
  claim every point: Valuation {
    if point.fits(solver.fields) and all_accept(client_rules, point) {
      breaks_only(rules, result, point)
    }
  }

  var assumed = client_rules.map(each => each.condition), names = List<Text>()
  for each in rules {
    if not solver.implies(edit assumed, each.condition) { names.push(each.name) }
  }

  names
}
