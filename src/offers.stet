// Writes a field's choices as the text that an entry would give.

part of saferules

// Whether an entry that gives this text has taken one of the choices.
spec fn Choices.offers(self, value: Text) -> Bool {
  match self {
    :options(options) => options.has(value)
    :ranges(ranges) => Fraction.parse(value.trim()) is some(number)
      and any range in ranges { range.has(ratio_of(number)) }
  }
}

spec fn ratio_of(number: Fraction) -> Ratio {
  Ratio { numerator: number.numerator.value(), denominator: number.denominator.value() }
}

spec fn Range.has(self, number: Ratio) -> Bool {
  @low.admits(number, 1) and @high.admits(number, -1)
}

// The side is 1 for a low end, and -1 for a high one.
spec fn End.admits(self, number: Ratio, side: Int) -> Bool {
  match self {
    :included(text) =>
      Fraction.parse(text) is some(edge) and excess_over(number, edge).sign() != -side
    :excluded(text) =>
      Fraction.parse(text) is some(edge) and excess_over(number, edge).sign() == side
    :absent => true
  }
}

spec fn Choices.stand_for(self, field: Field, allowed: Allowed) -> Bool {
  match allowed {
    :options(open) => field.kind is :category(declared)
      and self is :options(names)
      and names.size == open.size
      and every at, option in open { option < declared.size and names[at] == declared[option] }
    :spans(spans) => field.kind is :number and self is :ranges(ranges) and every number: Ratio {
      covers(spans, number) == any range in ranges { range.has(number) }
    }
  }
}

fn Choices.of(field: Field, allowed: Allowed) -> Choices {
  claim result.stand_for(field, allowed)

  match (field.kind, allowed) {
    (:category(declared), :options(open)) => :options(open.map(option => declared[option]))
    (:number, :spans(spans)) => :ranges(spans.map(span => Range.of(span)))
    else => panic("a category has options, and a number has spans")
  }
}

fn Range.of(span: Span) -> Range {
  claim every number: Ratio { result.has(number) == span.has(number) }

  Range { low: low_end(span.low), high: high_end(span.high) }
}

fn low_end(cut: Cut) -> End {
  claim every number: Ratio { result.admits(number, 1) == cut.is_under(number) }

  match cut {
    :bottom => :absent
    :below(number) => :included(written(number))
    :above(number) => :excluded(written(number))
    :top => panic("no span is empty")
  }
}

fn high_end(cut: Cut) -> End {
  claim every number: Ratio { result.admits(number, -1) != cut.is_under(number) }

  match cut {
    :bottom => panic("no span is empty")
    :below(number) => :excluded(written(number))
    :above(number) => :included(written(number))
    :top => :absent
  }
}

// Writing and reading aren't proved. If a bug in either moved an end, a panic here is better than a
// page that turns good entries away.
fn written(edge: Fraction) -> Text {
  claim Fraction.parse(result) is some(again) and every number: Ratio {
    excess_over(number, again).sign() == excess_over(number, edge).sign()
  }

  text = "{edge}"
  again = Fraction.parse(text) else panic("an end can be read back")
  if again.is_below(edge) or edge.is_below(again) { panic("an end reads back as the same number") }
  prove every number: Ratio {
    excess_over(number, again).sign() == excess_over(number, edge).sign()
  } by {
    lower_edge_has_more_excess(again, edge, number)
    lower_edge_has_more_excess(edge, again, number)
  }

  text
}
