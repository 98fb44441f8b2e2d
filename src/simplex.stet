// Finds numbers that meet some inequalities, by the simplex method in exact arithmetic. Nothing
// here is trusted: the solver checks both the numbers and the evidence that there are none.
//
// Each inequality gets a slack variable, which equals its excess and mustn't be negative. A strict
// one's slack is less by epsilon, which stands for a positive number that's as small as need be.
// These variables have negative ids, so that they can share a Linear with the fields.

import ./budget { Budget }
import ./fraction { Fraction, Positive, one }
import ./linear { Inequality, Linear, Term, cancel_steps, weighted_sum }
import ./point { FieldId, Fields }

const epsilon = -1

fn slack_of(label: Size) -> FieldId { epsilon - 1 - label }

fn label_of(slack: FieldId) -> Size { epsilon - 1 - slack }

fn is_slack(variable: FieldId) -> Bool { variable < epsilon }

fn is_field(variable: FieldId) -> Bool { variable > epsilon }

// The equation equals 0, and gives the value of its basic variable, which has a positive
// coefficient here and is in no other row. A field or a slack that isn't basic has the value 0.
data Row { basic: FieldId, equation: Linear }

// The rows are frozen because the solver copies the tableau for each branch that it tries.
pub type Tableau { rows: List<Frozen<Row>> }

pub fn Tableau.new() -> Tableau { Tableau { rows: [] } }

// One of the inequalities that were added, and a number to multiply it by.
pub data Multiple { label: Size, weight: Positive }

// Adds an inequality, under a label that no other has. If they can't all be met, this returns
// multiples of them that add up to a contradiction, and the tableau is of no further use.
// Nor is it if the budget runs out, and then this returns none.
pub fn Tableau.add(
  edit self,
  edit budget: Budget,
  fields: Fields,
  label: Size,
  inequality: Inequality,
) -> List<Multiple>? {
  var slack = Linear.of_term(slack_of(label), one)
  if inequality.is_strict {
    slack = weighted_sum(one, slack, one, Linear.of_term(epsilon, one))
  }

  var equation = weighted_sum(one, slack, one.neg(), inequality.excess)
  for row in @rows {
    if not equation.mentions(row.basic) { continue }
    if not budget.spend(() => cancel_steps(equation, row.equation)) { return none }
    equation = equation.cancel(row.basic, row.equation)
  }

  @rows.push(Frozen.of(Row { basic: slack_of(label), equation }))

  // Both choices take the highest id that will do. That's Bland's rule, which can't go in circles.
  while @find_negative_slack() is some(at) {
    terms = @rows[at].equation.terms
    var entering = terms.last_where(can_raise_basic)?.field else return multiples(terms)

    // Any field will do, since one that enters never leaves. Under a limit they go by name, so that
    // the work doesn't depend on where they were declared.
    if budget.limit is not none {
      candidates = terms.map(term => term.field).filter(is_field)
      entering = candidates.max_by(id => fields[id].name[..]) else entering
    }

    if not budget.spend(() => @pivot_steps(at, entering)) { return none }
    @pivot(at, entering)
  }

  none
}

fn Tableau.find_negative_slack(self) -> Size? {
  var found: Size? = none
  for at, row in @rows {
    if not is_slack(row.basic) or not row.is_negative() { continue }
    if found is some(best) and @rows[best].basic > row.basic { continue }
    found = at
  }

  found
}

fn Row.is_negative(self) -> Bool {
  if @equation.constant.is_zero() { return @equation.coefficient(epsilon).sign() > 0 }
  @equation.constant.sign() > 0
}

// A field can move either way from 0, but a slack can only rise.
fn can_raise_basic(term: Term) -> Bool {
  is_field(term.field) or (is_slack(term.field) and term.coefficient.negative)
}

fn multiples(terms: [Term]) -> List<Multiple> {
  terms
    .filter(term => is_slack(term.field))
    .map(term => Multiple { label: label_of(term.field), weight: term.coefficient })
}

fn Tableau.pivot_steps(self, at: Size, entering: FieldId) -> Int {
  @rows.sum(row => {
    if row.equation.mentions(entering) { cancel_steps(row.equation, @rows[at].equation) } else { 1 }
  })
}

fn Tableau.pivot(edit self, at: Size, entering: FieldId) {
  var equation = copy @rows[at].equation
  if equation.coefficient(entering).negative { equation = equation.negated() }
  for other, edit row in @rows {
    if other != at and row.equation.mentions(entering) {
      row = Frozen.of(Row { basic: row.basic, equation: row.equation.cancel(entering, equation) })
    }
  }

  @rows[at] = Frozen.of(Row { basic: entering, equation })
}

// Returns numbers that meet all the inequalities. A field that's left out is 0.
pub fn Tableau.solution(self) -> Map<FieldId, Fraction> {
  // Epsilon is 1 / scale. The constants are whole, so it can't outweigh one that isn't 0.
  var scale: Positive = one
  for row in @rows {
    weight = row.equation.coefficient(epsilon)
    if weight.compare(scale) > 0 { scale = weight }
  }

  var numbers = Map<FieldId, Fraction>()
  for row in @rows {
    if is_slack(row.basic) { continue }
    numbers[row.basic] = Fraction {
      numerator: row.equation.constant.mul(scale).add(row.equation.coefficient(epsilon)).neg(),
      denominator: row.equation.coefficient(row.basic).mul(scale),
    }
  }

  numbers
}
