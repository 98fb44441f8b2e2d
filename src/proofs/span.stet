// The order of cuts along the number line.

part of span

spec fn is_less(a: Fraction, b: Fraction) -> Bool {
  a.numerator.value() * b.denominator.value() < b.numerator.value() * a.denominator.value()
}

spec fn Cut.is_before(self, other: Cut) -> Bool {
  opaque

  match (self, other) {
    (_, :bottom) | (:top, _) => false
    (:bottom, _) | (_, :top) => true
    (:below(a), :above(b)) => not is_less(b, a)
    (:below(a) | :above(a), :below(b) | :above(b)) => is_less(a, b)
  }
}

spec fn none_is_empty(spans: [Span]) -> Bool {
  every span in spans { span.low.is_before(span.high) }
}

// Whether the spans are in rising order, none is empty, and no two touch.
spec fn rise_with_gaps(spans: [Span]) -> Bool {
  none_is_empty(spans) and every j in 0..spans.size {
    every i in 0..j { spans[i].high.is_before(spans[j].low) }
  }
}

proof fn cuts_are_ordered() {
  claim every a: Cut {
    every b: Cut { not (a.is_before(b) and b.is_before(a)) }
  }

  claim every a: Cut {
    every b: Cut {
      every c: Cut { not a.is_before(c) or a.is_before(b) or b.is_before(c) }
    }
  }

  claim every a: Cut {
    every b: Cut {
      every number: Ratio {
        a.is_before(b) or not a.is_under(number) or b.is_under(number)
      }
    }
  } by {
    order_fits_numbers(a, b, number)
  }

  claim every cut: Cut {
    Cut.bottom.is_before(cut) == (cut is not :bottom) and cut.is_before(:top) == (cut is not :top)
  }
}

proof fn order_fits_numbers(a: Cut, b: Cut, number: Ratio) {
  claim a.is_before(b) or not a.is_under(number) or b.is_under(number)

  if a is :below(high) | :above(high) and b is :below(low) | :above(low) {
    lower_edge_has_more_excess(low, high, number)
  }
}

pub proof fn lower_edge_has_more_excess(low: Fraction, high: Fraction, number: Ratio) {
  claim if not is_less(high, low) {
    excess_over(number, low).sign() >= excess_over(number, high).sign()
  }

  claim if is_less(low, high) and excess_over(number, high) >= 0 { excess_over(number, low) > 0 }

  prove excess_over(number, low) * high.denominator.value()
      - excess_over(number, high) * low.denominator.value()
    == (
      high.numerator.value() * low.denominator.value()
        - low.numerator.value() * high.denominator.value()
    ) * number.denominator
}

pub proof fn equal_numbers_are_covered_alike(spans: [Span], a: Ratio, b: Ratio) {
  require a.numerator * b.denominator == b.numerator * a.denominator
  claim covers(spans, a) == covers(spans, b)

  prove every edge: Fraction { excess_over(a, edge).sign() == excess_over(b, edge).sign() } by {
    prove excess_over(a, edge) * b.denominator == excess_over(b, edge) * a.denominator
  }
}
