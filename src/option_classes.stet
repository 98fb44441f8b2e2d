// Tells which of a category's options some conditions treat alike.

import ./condition { Condition, all_hold, ignored_fields_dont_matter }
import ./point { FieldId, Fields }
import ./valuation { Valuation }

// Options are treated alike if the same tests list them. So an option's class is the positions of
// those tests.
pub type OptionClass = List<Size>

pub type OptionClasses { by_option: Map<Size, OptionClass> }

pub fn OptionClasses.new(conditions: [Condition], field: FieldId) -> OptionClasses {
  claim every a: Size {
    every b: Size {
      if result.of(a) == result.of(b) {
        every each in conditions { treats_alike(each, field, a, b) }
      }
    }
  }

  lists = conditions.flat_map(each => lists_in(each, field))
  var classes = OptionClasses { by_option: Map() }
  for at, list in lists {
    invariant every option: Size {
      every i: Size {
        classes.of(option).has(i) == (i < at and lists[i].has(option))
      }
    }

    for member in list {
      invariant every option: Size {
        every i: Size {
          classes.of(option).has(i)
            == (i <= at and lists[i].has(option) and not (i == at and _rest.has(option)))
        }
      }

      classes.add(member, at)
    }
  }

  classes
}

fn OptionClasses.add(edit self, option: Size, at: Size) {
  claim every other: Size {
    @of(other) == if other == option { (old self).of(other) + [at] } else { (old self).of(other) }
  }

  @by_option.get_or_insert(option, []).push(at)
}

pub fn OptionClasses.of(self, option: Size) -> OptionClass { @by_option.get(option) else [] }

// Returns the options of each test of this category.
fn lists_in(condition: Condition, field: FieldId) -> List<Set<Size>> {
  claim every a: Size {
    every b: Size {
      if every list in result { list.has(a) == list.has(b) } {
        treats_alike(condition, field, a, b)
      }
    }
  }

  var lists = List<Set<Size>>()
  match condition {
    :compare(_) => {}
    :member(test) => if test.field == field { lists.push(test.options) }
    :group(_, parts) => for at, part in parts {
      invariant every a: Size {
        every b: Size {
          if every list in lists { list.has(a) == list.has(b) } {
            every done in parts[..at] { treats_alike(done, field, a, b) }
          }
        }
      }

      lists.append(lists_in(part, field))
    }
  }

  lists
}

pub spec fn treats_alike(condition: Condition, field: FieldId, a: Size, b: Size) -> Bool {
  match condition {
    :compare(_) => true
    :member(test) => test.field != field or test.options.has(a) == test.options.has(b)
    :group(_, parts) => every part in parts { treats_alike(part, field, a, b) }
  }
}

pub spec fn is_possible_with(
  fields: Fields,
  conditions: [Condition],
  field: FieldId,
  option: Size,
) -> Bool {
  any point: Valuation {
    point.fits(fields) and point.option(field) == option and all_hold(conditions, point)
  }
}

// If the conditions can be met with one option, they can with any other that they treat alike.
pub proof fn alike_option_is_possible(
  fields: Fields,
  conditions: [Condition],
  field: FieldId,
  a: Size,
  b: Size,
) {
  require fields.get(field) is some(found) and found.kind is :category(options) and b < options.size
  require every each in conditions { treats_alike(each, field, a, b) }
  claim if is_possible_with(fields, conditions, field, a) {
    is_possible_with(fields, conditions, field, b)
  }

  prove every point: Valuation {
    if point.fits(fields) and point.option(field) == a and all_hold(conditions, point) {
      is_possible_with(fields, conditions, field, b)
    }
  } by {
    other = point.with_option(field, b)
    prove every each in conditions { each.holds(other) } by {
      swap_doesnt_matter(each, field, other, point)
    }
  }
}

proof fn swap_doesnt_matter(
  condition: Condition,
  field: FieldId,
  ours: Valuation,
  theirs: Valuation,
) {
  require treats_alike(condition, field, theirs.option(field), ours.option(field))
  require ours.differs_only_in(theirs, field), ours.has_number_of(theirs, field)
  claim condition.holds(ours) == condition.holds(theirs)

  match condition {
    :compare(_) => ignored_fields_dont_matter(condition, ours, theirs)
    :member(_) => {}
    :group(_, parts) => {
      prove every part in parts { part.holds(ours) == part.holds(theirs) } by {
        swap_doesnt_matter(part, field, ours, theirs)
      }
    }
  }
}
