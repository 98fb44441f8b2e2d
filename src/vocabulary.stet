// The words in which a split's promises are stated. Nothing here is ever run.

import ./condition { Condition }
import ./point { FieldId, Fields, Mention, Point }
import ./rule { Derived, Rule, Scenario, all_accept }
import ./sources { Divide, is_private, names_only }
import ./valuation { Valuation, values_at }

// The points that could really occur, once the known fields have their values.
pub spec fn is_possible(point: Valuation, fields: Fields, known: Point) -> Bool {
  point.fits(fields) and every id, field in fields {
    field.visibility != :known or point.agrees_with(values_at(known), id)
  }
}

pub spec fn passes(rules: [Rule], scenario: Scenario) -> Bool {
  every each in rules {
    not scenario.passed.has(each.name) or each.condition.holds(scenario.point)
  }
}

pub spec fn breaks_only(rules: [Rule], names: [Text], point: Valuation) -> Bool {
  every each in rules { each.condition.holds(point) or names.has(each.name) }
}

pub spec fn breaks_exactly(rules: [Rule], names: [Text], point: Valuation) -> Bool {
  breaks_only(rules, names, point) and every name in names {
    any each in rules { each.name == name and not each.condition.holds(point) }
  }
}

// Each derived rule that the point breaks names an original that it breaks too.
pub spec fn blames_rightly(derived: [Derived], originals: [Rule], point: Valuation) -> Bool {
  every each in derived {
    each.condition.holds(point) or not passes(originals, Scenario { point, passed: each.sources })
  }
}

// Each derived rule names only originals. Those are linked by the private fields that they share,
// unless it's the rule that rejects everything.
pub spec fn names_fairly(derived: [Derived], fields: Fields, originals: [Rule]) -> Bool {
  names_only(derived, originals)
    and ((derived is [only] and only.condition is :group(:any, [])) or every divide: Divide {
      if divide.separates(fields, originals) { divide.splits_sources_of(derived) }
    })
}

// Some values that could really occur pass the client's rules, and still break this one.
pub spec fn can_still_break(rule: Rule, derived: [Derived], fields: Fields, known: Point) -> Bool {
  any point: Valuation {
    is_possible(point, fields, known)
      and all_accept(derived, point)
      and not rule.condition.holds(point)
  }
}

// Whether the two differ only in private fields.
pub spec fn look_the_same(a: Valuation, b: Valuation, fields: Fields) -> Bool {
  every id: FieldId { is_private(fields, id) or a.agrees_with(b, id) }
}

pub spec fn all_pass(rules: [Rule], point: Valuation) -> Bool {
  every each in rules { each.condition.holds(point) }
}

// Whether some private values make the point pass all of these rules.
pub spec fn could_pass(rules: [Rule], fields: Fields, point: Valuation) -> Bool {
  any other: Valuation {
    other.fits(fields) and look_the_same(other, point, fields) and all_pass(rules, other)
  }
}

pub spec fn ignores_private(condition: Condition, fields: Fields) -> Bool {
  every mention: Mention {
    if is_private(fields, mention.field) { condition.lacks(mention) }
  }
}

// Whether the point passes each of these rules that mentions no private field.
pub spec fn passes_public(rules: [Rule], fields: Fields, point: Valuation) -> Bool {
  every each in rules {
    not ignores_private(each.condition, fields) or each.condition.holds(point)
  }
}

// Whether each name is that of a rule which mentions a private field.
pub spec fn names_no_public_rule(names: [Text], rules: [Rule], fields: Fields) -> Bool {
  every name in names {
    any each in rules {
      each.name == name and not ignores_private(each.condition, fields)
    }
  }
}
