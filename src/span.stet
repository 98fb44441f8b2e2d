// Turns a condition on one number into the stretches of the number line that meet it.

part proofs/span

import ./condition { Condition, all_hold, any_holds }
import ./fraction { Fraction }
import ./linear { Inequality }
import ./point { FieldId }
import ./valuation { Ratio, Valuation }

// Divides the number line in two. It's never on a number, but just to one side, so an included end
// and an excluded one need no separate cases.
pub type Cut = bottom | below(Fraction) | above(Fraction) | top

// Whether the number is on the upper side.
pub spec fn Cut.is_under(self, number: Ratio) -> Bool {
  match self {
    :bottom => true
    :below(edge) => excess_over(number, edge) >= 0
    :above(edge) => excess_over(number, edge) > 0
    :top => false
  }
}

// This has the sign of the number less the edge.
pub spec fn excess_over(number: Ratio, edge: Fraction) -> Int {
  number.numerator * edge.denominator.value() - edge.numerator.value() * number.denominator
}

fn Cut.precedes(self, other: Cut) -> Bool {
  claim result == @is_before(other)

  match (self, other) {
    (_, :bottom) | (:top, _) => false
    (:bottom, _) | (_, :top) => true
    (:below(a), :above(b)) => not b.is_below(a)
    (:below(a) | :above(a), :below(b) | :above(b)) => a.is_below(b)
  }
}

// The numbers between two cuts.
pub data Span { low: Cut, high: Cut }

pub spec fn Span.has(self, number: Ratio) -> Bool {
  @low.is_under(number) and not @high.is_under(number)
}

pub spec fn covers(spans: [Span], number: Ratio) -> Bool {
  any span in spans { span.has(number) }
}

// The spans are in rising order, none is empty, and no two touch. The condition mustn't mention any
// other field.
pub fn spans_of(condition: Condition, field: FieldId) -> List<Span> {
  claim every point: Valuation {
    covers(result, point.number(field)) == condition.holds(point)
  }

  claim rise_with_gaps(result)

  match condition {
    :compare(bound) => [span_of(bound, field)]
    :member(_) => panic("a number has no options")
    :group(:any, parts) => {
      var met = List<Span>()
      for at, part in parts {
        invariant every point: Valuation {
          covers(met, point.number(field)) == any_holds(parts[..at], point)
        }

        met.append(spans_of(part, field))
      }

      union(met)
    }
    :group(:all, parts) => {
      var broken = List<Span>()
      for at, part in parts {
        invariant every point: Valuation {
          covers(broken, point.number(field)) != all_hold(parts[..at], point)
        }

        broken.append(gaps(spans_of(part, field)))
      }

      gaps(union(broken))
    }
  }
}

fn span_of(bound: Inequality, field: FieldId) -> Span {
  claim every point: Valuation { result.has(point.number(field)) == bound.holds(point) }
  claim result.low.is_before(result.high)

  [term] = bound.excess.terms else panic("the condition is about one field")
  if term.field != field { panic("the condition is about this field") }
  constant = bound.excess.constant
  if term.coefficient.negative {
    most = Fraction { numerator: constant, denominator: term.coefficient.neg() }
    Span { low: :bottom, high: if bound.is_strict { :below(most) } else { :above(most) } }
  } else {
    least = Fraction { numerator: constant.neg(), denominator: term.coefficient }
    Span { low: if bound.is_strict { :above(least) } else { :below(least) }, high: :top }
  }
}

fn union(take spans: List<Span>) -> List<Span> {
  proved require none_is_empty(spans)
  claim every number: Ratio { covers(result, number) == covers(old spans, number) }
  claim rise_with_gaps(result)

  proof cuts_are_ordered()
  spans.sort_with((a, b) => a.low.precedes(b.low))
  var joined = List<Span>()
  for at, span in spans {
    invariant rise_with_gaps(joined)
    invariant every number: Ratio { covers(joined, number) == covers(spans[..at], number) }

    if joined.last() is some(last) and not last.high.precedes(span.low) {
      if span.low.precedes(last.low) { panic("the spans were sorted") }
      if last.high.precedes(span.high) { joined[joined.size - 1].high = span.high }
    } else {
      joined.push(span)
    }
  }

  joined
}

// Returns the numbers that are in none of these spans.
fn gaps(spans: [Span]) -> List<Span> {
  proved require rise_with_gaps(spans)
  claim every number: Ratio { covers(result, number) != covers(spans, number) }
  claim rise_with_gaps(result)

  proof cuts_are_ordered()
  var found = List<Span>(), low = Cut.bottom
  for at, span in spans {
    invariant low == if at == 0 { :bottom } else { spans[at - 1].high }
    invariant rise_with_gaps(found)
    invariant if found.last() is some(last) { last.high.is_before(low) }
    invariant every number: Ratio {
      if low.is_under(number) {
        not covers(found, number) and not covers(spans[..at], number)
      } else {
        covers(found, number) != covers(spans[..at], number) and not covers(spans[at..], number)
      }
    }

    if span.low is not :bottom { found.push(Span { low, high: span.low }) }
    low = span.high
  }

  if low is not :top { found.push(Span { low, high: :top }) }
  found
}
