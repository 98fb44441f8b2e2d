import ./linear { weighted_sum }
import ./point { Point }
import ./samples { expression, sample_fields }

// Small numbers make many ties, which is where the simplex method can go in circles.
type Small = Int where -3 <= it <= 3
data Sample { coefficients: [Small; 4], constant: Small, is_strict: Bool }

test "each answer is either a solution or a true contradiction" (drawn: List<Sample>) {
  fields = sample_fields()
  var tableau = Tableau.new(), budget = Budget(), added = List<Inequality>()
  for label, sample in drawn {
    excess = expression(sample.coefficients, sample.constant)
    added.push(Inequality { excess, is_strict: sample.is_strict })
    if tableau.add(edit budget, fields, label, added[label]) is some(evidence) {
      var total = expression([], 0)
      for part in evidence {
        total = weighted_sum(one, total, part.weight, added[part.label].excess)
      }

      is_strict = evidence.any(part => added[part.label].is_strict)
      expect total.terms.is_empty()
      expect total.constant.negative or (total.constant.is_zero() and is_strict)
      return
    }

    solution = Point.of(tableau.solution(), Map())
    expect added.all(inequality => inequality.accepts(solution))
  }
}

test "a solution is found in a narrow gap" {
  fields = sample_fields()
  var tableau = Tableau.new(), budget = Budget()
  expect tableau.add(edit budget, fields, 0, Inequality {
    excess: expression([1], 0),
    is_strict: true,
  }) is none

  expect tableau.add(edit budget, fields, 1, Inequality {
    excess: expression([-999], 1),
    is_strict: true,
  }) is none

  expect "{tableau.solution()[0]}" == "0.001"
}

test "a pivot isn't made unless the budget allows it" {
  fields = sample_fields()
  var tableau = Tableau.new(), budget = Budget(0)
  expect tableau.add(edit budget, fields, 0, Inequality {
    excess: expression([1], -5),
    is_strict: false,
  }) is none

  expect budget.is_spent() and tableau.solution().is_empty()
}
