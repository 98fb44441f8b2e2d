// Works out the client's rules, and which of the original rules they leave undecided. Nothing here
// is ever given a private value.
//
// A split puts the known values in (known.stet), eliminates the private fields (eliminate.stet),
// drops what the other rules imply (simplify.stet), and shapes the rest for the client
// (sending.stet). Its claims are in the words of vocabulary.stet.

import ./budget { Budget, Limit }
import ./condition { constant }
import ./eliminate {
  are_private, eliminations_add_up, follows_from, keeps_all, keeps_public, other_rules_still_pass,
  public_ones_accept, without_fields,
}
import ./known { is_undecided, known_values_fit_in, rules_with_known }
import ./point { FieldId, Fields, Mention, Point, ids_with }
import ./rule { Derived, Rule, Scenario, adds_nothing, all_accept, all_right, entails, none_has }
import ./sending { merged_by_sources, ready_to_send }
import ./simplify { minimized }
import ./solver { Conflict, Solver }
import ./sources { Divide, kept_divide_splits_sources, names_only }
import ./valuation { Valuation, values_at }
import ./vocabulary {
  all_pass, blames_rightly, breaks_only, can_still_break, could_pass, is_possible, look_the_same,
  names_fairly, names_no_public_rule, passes, passes_public,
}

pub data Derivation { client_rules: List<Derived>, server_checks: List<Text>, is_complete: Bool }

// `known` has the values of the known fields.
pub fn derive(fields: Fields, originals: [Rule], known: Point, limit: Limit? = none) -> Derivation {
  proved require values_at(known).fits(fields)

  // Values that pass a client rule's sources pass that rule.
  claim every point: Valuation {
    if is_possible(point, fields, known) { blames_rightly(result.client_rules, originals, point) }
  }

  // Values that pass the client's rules can only break those that are left for the server.
  claim every point: Valuation {
    if is_possible(point, fields, known) and all_accept(result.client_rules, point) {
      breaks_only(originals, result.server_checks, point)
        and passes_public(originals, fields, point)
    }
  }

  // Values that pass the client's rules pass the originals, given the right private values.
  claim every point: Valuation {
    if result.is_complete
        and is_possible(point, fields, known)
        and all_accept(result.client_rules, point) {
      could_pass(originals, fields, point)
    }
  }

  claim if result.is_complete {
    every name in result.server_checks {
      any each in originals {
        each.name == name and can_still_break(each, result.client_rules, fields, known)
      }
    }
  }

  claim names_no_public_rule(result.server_checks, originals, fields)
  claim if limit is none { result.is_complete }
  claim names_fairly(result.client_rules, fields, originals)

  rules = rules_with_known(originals, fields, known, limit)
  derivation = without_private(fields, rules, limit)

  // The solver's example of a broken rule has any known values, so they're replaced by the real
  // ones.
  prove every i in 0..rules.size {
    if is_undecided(rules[i], derivation.client_rules, fields) {
      can_still_break(originals[i], derivation.client_rules, fields, known)
    }
  } by {
    known_values_fit_in(rules[i], originals[i], derivation.client_rules, fields, known)
  }

  // Changing the private values leaves the known ones as they were.
  prove every point: Valuation {
    every other: Valuation {
      if is_possible(point, fields, known)
          and other.fits(fields)
          and look_the_same(other, point, fields)
          and all_pass(rules, other) {
        all_pass(originals, other)
      }
    }
  }

  derivation
}

fn without_private(fields: Fields, rules: [Rule], limit: Limit?) -> Derivation {
  claim every scenario: Scenario {
    if scenario.point.fits(fields) and passes(rules, scenario) {
      all_right(result.client_rules, scenario)
    }
  }

  claim every point: Valuation {
    if point.fits(fields) and all_accept(result.client_rules, point) {
      breaks_only(rules, result.server_checks, point) and passes_public(rules, fields, point)
    }
  }

  claim every point: Valuation {
    if result.is_complete and point.fits(fields) and all_accept(result.client_rules, point) {
      could_pass(rules, fields, point)
    }
  }

  claim if result.is_complete {
    every name in result.server_checks {
      any each in rules {
        each.name == name and is_undecided(each, result.client_rules, fields)
      }
    }
  }

  claim names_no_public_rule(result.server_checks, rules, fields)
  claim if limit is none { result.is_complete }
  claim names_fairly(result.client_rules, fields, rules)
  claim every mention: Mention {
    if every each in rules { each.condition.lacks(mention) } {
      none_has(result.client_rules, :mention(mention))
    }
  }

  private = ids_with(fields, :private)
  var pieces = pieces_of(rules), lost_nothing = true
  spec first = pieces

  // With a limit, each set of linked rules first has its private fields eliminated by itself, on a
  // budget of its own. So neither its work nor its result depends on the other sets.
  sets = if limit is none { List() } else { linked_fields(pieces, private) }
  for hidden in sets {
    invariant follows_from(fields, first, pieces) and keeps_public(fields, first, pieces)
    invariant not lost_nothing or keeps_all(fields, private, first, pieces)

    var budget = Budget(limit)
    spec before = pieces
    if eliminate_set(fields, edit budget, edit pieces, hidden) is some(rule) {
      return Derivation.of_refusal(rule)
    }

    if budget.is_spent() { lost_nothing = false }
    proof eliminations_add_up(fields, private, hidden, first, before, pieces)
  }

  var budget = Budget(limit)
  solver = match find_start(fields, edit budget, pieces) {
    :at(start) => Solver { fields, start }
    :refused(rule) => return Derivation.of_refusal(rule)
  }

  spec before = pieces
  implied = without_fields(solver, edit budget, pieces, private)
  proof eliminations_add_up(fields, private, private, first, before, implied)
  public = minimized(solver, edit budget, implied)
  prove every divide: Divide {
    if divide.separates(fields, rules) { divide.splits_sources_of(public) }
  } by {
    kept_divide_splits_sources(divide, fields, public)
  }

  client_rules = merged_by_sources(public)
  server_checks = undecided(solver, edit budget, rules, client_rules)
  is_complete = lost_nothing and not budget.is_spent()
  Derivation { client_rules: ready_to_send(client_rules, is_complete), server_checks, is_complete }
}

// Replaces the pieces that mention these private fields with what they imply about the others. If
// those pieces conflict, this returns the rule that rejects every entry instead.
fn eliminate_set(
  fields: Fields,
  edit budget: Budget,
  edit pieces: List<Derived>,
  hidden: Set<FieldId>,
) -> Derived? {
  proved require are_private(fields, hidden)
  claim if result is some(rule) { is_refusal(rule, fields, old pieces) }
  claim follows_from(fields, old pieces, pieces) and keeps_public(fields, old pieces, pieces)
  claim budget.is_spent() or keeps_all(fields, hidden, old pieces, pieces)

  linked = pieces.filter(each => each.condition.mentions_any(hidden))
  solver = match find_start(fields, edit budget, linked) {
    :at(start) => Solver { fields, start }
    :refused(rule) => return rule
  }

  spec involved = linked
  implied = without_fields(solver, edit budget, linked, hidden)
  spec added = implied
  pieces.retain(each => not each.condition.mentions_any(hidden))
  pieces.append(implied)
  proof other_rules_still_pass(fields, hidden, old pieces, involved, added, pieces)
  none
}

// A point that meets all of the pieces meets all that can be derived from them too, so it's a good
// start for every later search.
type Start = at(Point) | refused(Derived)

fn find_start(fields: Fields, edit budget: Budget, pieces: [Derived]) -> Start {
  claim if result is :at(start) { values_at(start).fits(fields) }
  claim if result is :refused(rule) { is_refusal(rule, fields, pieces) }

  var assumed = pieces.map(piece => piece.condition)
  match Solver { fields }.solve(edit budget, edit assumed) {
    :possible(start) => :at(start)
    :impossible(conflict) => :refused(refusal(pieces, conflict))
    :unknown => :at(Point {})
  }
}

fn Derivation.of_refusal(take rule: Derived) -> Derivation {
  Derivation { client_rules: [rule], server_checks: [], is_complete: true }
}

// Sorts the hidden fields that the rules mention into the smallest sets that no rule spans two of.
fn linked_fields(rules: [Derived], hidden: Set<FieldId>) -> List<Set<FieldId>> {
  claim every set in result { hidden.has_all(set) }

  var sets = List<Set<FieldId>>()
  for each in rules {
    own = each.condition.fields().intersection(hidden)
    if own.is_empty() { continue }

    var linked = copy own
    for set in sets {
      if own.has_any(set) { linked.add_all(set) }
    }

    sets.retain(set => not own.has_any(set))
    sets.push(linked)
  }

  sets
}

fn pieces_of(rules: [Rule]) -> List<Derived> {
  claim every scenario: Scenario {
    if passes(rules, scenario) { all_right(result, scenario) }
  }

  claim every mention: Mention {
    if every each in rules { each.condition.lacks(mention) } { none_has(result, :mention(mention)) }
  }

  claim every point: Valuation {
    if all_accept(result, point) { all_pass(rules, point) }
  }

  claim every point: Valuation {
    every fields: Fields {
      if public_ones_accept(result, fields, point) { passes_public(rules, fields, point) }
    }
  }

  claim names_only(result, rules)
  claim every divide: Divide {
    every fields: Fields {
      if divide.separates(fields, rules) { divide.is_kept_by(fields, result) }
    }
  }

  rules.flat_map(
    each => Derived { condition: each.condition, sources: Set.of([each.name]) }.pieces()
  )
}

// Whether the rule is `false`, and blames some of these pieces that conflict.
spec fn is_refusal(rule: Derived, fields: Fields, pieces: [Derived]) -> Bool {
  rule.condition is :group(:any, [])
    and entails(fields, pieces, [rule])
    and adds_nothing(pieces, [rule])
}

// Returns the rule that rejects every entry, and blames the pieces that conflict.
fn refusal(pieces: [Derived], conflict: Conflict) -> Derived {
  claim result.condition is :group(:any, [])
  claim every name: Text {
    if none_has(pieces, :source(name)) { not result.sources.has(name) }
  }

  claim every at in conflict {
    at < pieces.size and result.sources.has_all(pieces[at].sources)
  }

  var sources = Set<Text>()
  for at in conflict { sources.add_all(pieces[at].sources) }
  Derived { condition: constant(false), sources }
}

// Names the rules that an entry could still break after passing the client's, and those that
// there's no budget to ask about. The client enforces every rule without a private field, so it
// skips those.
fn undecided(
  solver: Solver,
  edit budget: Budget,
  rules: [Rule],
  client_rules: [Derived],
) -> List<Text> {
  claim names_no_public_rule(result, rules, solver.fields)
  claim if (old budget).is_spent() { budget.is_spent() }
  claim every point: Valuation {
    if point.fits(solver.fields)
        and all_accept(client_rules, point)
        and passes_public(rules, solver.fields, point) {
      breaks_only(rules, result, point)
    }
  }

  claim if solver.can_start() and not budget.is_spent() {
    every name in result {
      any each in rules {
        each.name == name and is_undecided(each, client_rules, solver.fields)
      }
    }
  }

  hidden = ids_with(solver.fields, :private)
  var assumed = client_rules.map(each => each.condition), names = List<Text>()
  for each in rules {
    if not each.condition.mentions_any(hidden) { continue }
    if not solver.implies(edit budget, edit assumed, each.condition) { names.push(each.name) }
  }

  names
}
