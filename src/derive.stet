// Works out the client's rules, and which of the original rules they leave undecided. Nothing here
// is ever given a private value.

import ./condition { Condition, constant }
import ./eliminate_category { without_category }
import ./eliminate_number { without_number }
import ./point { FieldId, Fields, Point }
import ./rule { Derived, Rule, joined }
import ./simplify { minimized, without_redundant }
import ./solver { Solver }
import ./substitute { with_number, with_option }

pub data Derivation { client_rules: List<Derived>, server_checks: List<Text> }

// `known` has the values of the known fields.
pub fn derive(fields: Fields, originals: [Rule], known: Point) -> Derivation {
  rules = originals.map(each => Rule {
    name: each.name,
    condition: with_known(each.condition, fields, known),
  })

  pieces = pieces_of(rules)

  var assumed = pieces.map(piece => piece.condition)
  match Solver { fields }.solve(edit assumed) {
    :impossible(conflict) => {
      sources = joined(:all, conflict.map(at => pieces[at])).sources
      Derivation {
        client_rules: [Derived { condition: constant(false), sources }],
        server_checks: [],
      }
    }
    :possible(start) => {
      // This point meets all that can be derived too, so it's a good start for every later search.
      solver = Solver { fields, start }
      client_rules = merged_by_sources(public_part(solver, pieces))
      Derivation { client_rules, server_checks: undecided(solver, rules, client_rules) }
    }
  }
}

fn with_known(original: Condition, fields: Fields, known: Point) -> Condition {
  var condition = copy original
  for id in original.fields() {
    if fields[id].visibility != :known { continue }
    condition = match fields[id].kind {
      :number => with_number(condition, id, known.number(id))
      :category(_) => with_option(condition, id, known.option(id))
    }
  }

  condition
}

fn pieces_of(rules: [Rule]) -> List<Derived> {
  rules.flat_map(
    each => Derived { condition: each.condition, sources: Set.of([each.name]) }.pieces()
  )
}

// Eliminates one field at a time, until only public ones are left.
fn public_part(solver: Solver, take rules: List<Derived>) -> List<Derived> {
  while next_to_eliminate(solver.fields, rules) is some(field) {
    involved = without_redundant(solver, rules.filter(each => each.condition.mentions(field)))
    rules.retain(each => not each.condition.mentions(field))
    rules.append(match solver.fields[field].kind {
      :number => without_number(solver, involved, field)
      :category(_) => without_category(solver, involved, field)
    })
  }

  minimized(solver, rules)
}

// Eliminating a field ties together all the fields that share a rule with it, so this picks the one
// with the fewest such neighbors. The order only affects the time, and how the result is worded.
fn next_to_eliminate(fields: Fields, rules: [Derived]) -> FieldId? {
  var neighbors = Map<FieldId, Set<FieldId>>()
  for each in rules {
    mentioned = each.condition.fields()
    for field in mentioned {
      if fields[field].visibility != :public {
        neighbors.get_or_insert(field, Set()).add_all(mentioned)
      }
    }
  }

  neighbors.keys().min_by(field => neighbors[field].size)
}

// Puts pieces with the same sources back together, so that "1 <= x <= 9" is still one rule.
fn merged_by_sources(pieces: [Derived]) -> List<Derived> {
  var merged = List<Derived>()
  for _, group in pieces.group_by(piece => piece.source_names()) {
    merged.push(joined(:all, group))
  }

  merged
}

// Names the rules that an entry could still break after passing the client's.
fn undecided(solver: Solver, rules: [Rule], client_rules: [Derived]) -> List<Text> {
  var assumed = client_rules.map(each => each.condition), names = List<Text>()
  for each in rules {
    if not solver.implies(edit assumed, each.condition) { names.push(each.name) }
  }

  names
}
