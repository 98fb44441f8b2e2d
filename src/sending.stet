// Gives the derived rules the shape in which a client gets them, which is the last step of a split.

import ./condition { without_empty_tests }
import ./rule { Derived, Scenario, adds_nothing, all_accept, all_right, joined, none_has }
import ./shallow { readable_depth, shallow }
import ./sources { Divide }
import ./tables { gathered }
import ./valuation { Valuation }

// Puts pieces with the same sources back together, so that "1 <= x <= 9" is still one rule.
pub fn merged_by_sources(pieces: [Derived]) -> List<Derived> {
  claim every scenario: Scenario {
    if all_right(pieces, scenario) { all_right(result, scenario) }
  }

  claim every point: Valuation {
    if all_accept(result, point) { all_accept(pieces, point) }
  }

  claim adds_nothing(pieces, result)
  claim every divide: Divide {
    if divide.splits_sources_of(pieces) { divide.splits_sources_of(result) }
  }

  var merged = List<Derived>()
  for _, group in pieces.group_by(piece => piece.source_names()) {
    invariant every divide: Divide {
      if divide.splits_sources_of(pieces) { divide.splits_sources_of(merged) }
    }

    // The pieces of a group have the same sources, so joining them adds none.
    prove every name: Text { group[0].sources.has(name) or none_has(group, :source(name)) }
    prove pieces.has(group[0])
    merged.push(joined(:all, group))
  }

  merged
}

// Rewrites each rule to suit its text, without changing what it says.
pub fn ready_to_send(rules: [Derived], is_complete: Bool) -> List<Derived> {
  claim every point: Valuation { all_accept(result, point) == all_accept(rules, point) }
  claim every scenario: Scenario {
    if all_right(rules, scenario) { all_right(result, scenario) }
  }

  claim adds_nothing(rules, result)
  claim every divide: Divide {
    if divide.splits_sources_of(rules) { divide.splits_sources_of(result) }
  }

  rules.map(each => {
    // A split that was cut short may have left each row of a table with all the earlier premises.
    short = if is_complete { each.condition } else { gathered(each.condition) }

    // A client refuses text that's nested too deeply.
    shallow_enough = shallow(short, readable_depth)

    // This is the shape that the text will be read as, so comparing the two takes no search.
    Derived { ..each, condition: without_empty_tests(shallow_enough) }
  })
}
