// Turns a condition on one number into the stretches of the number line that meet it.

import ./condition { Condition }
import ./fraction { Fraction }
import ./linear { Inequality }
import ./point { FieldId }

// Divides the number line in two. It's never on a number, but just to one side, so an included end
// and an excluded one need no separate cases.
pub type Cut = bottom | below(Fraction) | above(Fraction) | top

fn Cut.precedes(self, other: Cut) -> Bool {
  match (self, other) {
    (_, :bottom) | (:top, _) => false
    (:bottom, _) | (_, :top) => true
    (:below(a), :above(b)) => not b.is_below(a)
    (:below(a) | :above(a), :below(b) | :above(b)) => a.is_below(b)
  }
}

// The numbers between two cuts.
pub data Span { low: Cut, high: Cut }

// The spans are in rising order, none is empty, and no two touch. The condition mustn't mention any
// other field.
pub fn spans_of(condition: Condition, field: FieldId) -> List<Span> {
  match condition {
    :compare(bound) => [span_of(bound, field)]
    :member(_) => panic("a number has no options")
    :group(:any, parts) => union(parts.flat_map(part => spans_of(part, field)))
    :group(:all, parts) => gaps(union(parts.flat_map(part => gaps(spans_of(part, field)))))
  }
}

fn span_of(bound: Inequality, field: FieldId) -> Span {
  [term] = bound.excess.terms else panic("the condition is about one field")
  if term.field != field { panic("the condition is about this field") }
  constant = bound.excess.constant
  if term.coefficient.negative {
    most = Fraction { numerator: constant, denominator: term.coefficient.neg() }
    Span { low: :bottom, high: if bound.is_strict { :below(most) } else { :above(most) } }
  } else {
    least = Fraction { numerator: constant.neg(), denominator: term.coefficient }
    Span { low: if bound.is_strict { :above(least) } else { :below(least) }, high: :top }
  }
}

fn union(take spans: List<Span>) -> List<Span> {
  spans.sort_with((a, b) => a.low.precedes(b.low))
  var joined = List<Span>()
  for span in spans {
    if joined.last() is some(last) and not last.high.precedes(span.low) {
      if last.high.precedes(span.high) { joined[joined.size - 1].high = span.high }
    } else {
      joined.push(span)
    }
  }

  joined
}

// Returns the numbers that are in none of these spans.
fn gaps(spans: [Span]) -> List<Span> {
  var found = List<Span>(), low = Cut.bottom
  for span in spans {
    if span.low is not :bottom { found.push(Span { low, high: span.low }) }
    low = span.high
  }

  if low is not :top { found.push(Span { low, high: :top }) }
  found
}
