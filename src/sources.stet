// The originals that a client rule may name.

import ./point { FieldId, Fields, Mention }
import ./rule { Derived, Ingredient, Rule, adds_nothing, none_has, none_has_both }

pub spec fn names_only(derived: [Derived], originals: [Rule]) -> Bool {
  every name: Text {
    if every each in originals { each.name != name } { none_has(derived, :source(name)) }
  }
}

// Divides the rules and the private fields in two: those that are listed here, and the others.
pub data Divide { names: Set<Text>, fields: Set<FieldId> }

// Whether each rule mentions only the private fields on its own side.
pub spec fn Divide.separates(self, fields: Fields, rules: [Rule]) -> Bool {
  every each in rules {
    every mention: Mention {
      if is_private(fields, mention.field) and not each.condition.lacks(mention) {
        @names.has(each.name) == @fields.has(mention.field)
      }
    }
  }
}

// Whether no derived rule has sources or private fields from both sides.
pub spec fn Divide.is_kept_by(self, fields: Fields, derived: [Derived]) -> Bool {
  every a: Ingredient {
    every b: Ingredient {
      if @is_on(true, fields, a) and @is_on(false, fields, b) { none_has_both(derived, a, b) }
    }
  }
}

// Whether no derived rule has sources from both sides.
pub spec fn Divide.splits_sources_of(self, derived: [Derived]) -> Bool {
  every each in derived {
    every a in each.sources {
      every b in each.sources { @names.has(a) == @names.has(b) }
    }
  }
}

spec fn Divide.is_on(self, is_listed: Bool, fields: Fields, ingredient: Ingredient) -> Bool {
  match ingredient {
    :source(name) => @names.has(name) == is_listed
    :mention(mention) =>
      is_private(fields, mention.field) and @fields.has(mention.field) == is_listed
  }
}

pub spec fn is_private(fields: Fields, id: FieldId) -> Bool {
  fields.get(id) is some(field) and field.visibility == :private
}

// Rules that share a private field are on one side, and so is whatever is made of them.
pub proof fn stays_on_its_side(
  divide: Divide,
  fields: Fields,
  field: FieldId,
  involved: [Derived],
  results: [Derived],
) {
  require divide.is_kept_by(fields, involved),
    is_private(fields, field),
    adds_nothing(involved, results)
  require every each in involved { not each.condition.ignores(field) }
  claim divide.is_kept_by(fields, results)

  prove every other: Ingredient {
    if divide.is_on(not divide.fields.has(field), fields, other) { none_has(involved, other) }
  } by {
    prove divide.is_on(divide.fields.has(field), fields, :mention(Mention {
      field,
      role: :lower_bound,
    }))

    prove divide.is_on(divide.fields.has(field), fields, :mention(Mention {
      field,
      role: :upper_bound,
    }))

    prove divide.is_on(divide.fields.has(field), fields, :mention(Mention {
      field,
      role: :category,
    }))
  }
}

pub proof fn kept_divide_splits_sources(divide: Divide, fields: Fields, derived: [Derived]) {
  require divide.is_kept_by(fields, derived)
  claim divide.splits_sources_of(derived)

  prove every a: Text {
    every b: Text {
      if divide.names.has(a) and not divide.names.has(b) {
        none_has_both(derived, :source(a), :source(b))
      }
    }
  }
}
