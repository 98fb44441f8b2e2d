// The helpers of `ClientRules.guide`. They take what mistakes.stet and choices.stet have found, and
// write it with the names and values that a page uses.

part of saferules

import ./choices { Allowed }
import ./fraction { Fraction }
import ./point { Field, FieldId }
import ./span { Cut, Span, excess_over, lower_edge_has_more_excess }

fn ClientRules.mistakes(self, blamed: [Size], form: Form, given: Values) -> List<Mistake> {
  reported = @with_messages(blamed.map(rule => @describe(@derived[rule])), given)
  List.filled_by(blamed.size, at => {
    ClientRule { text, sources, messages } = reported[at]
    fields = form.filled_fields(blamed[at]).keys().sorted().map(id => @fields[id].name)
    Mistake { text, sources, fields, messages }
  })
}

// Writes each field's choices, under its name.
fn ClientRules.offer(
  self,
  given: Values,
  form: Form,
  allowed: Map<FieldId, Allowed>,
) -> Map<Text, Choices> {
  spec is_exact = every id, each in allowed { each.leads_on(form, id) }

  proved require @is_form_of(given, form)
  proved require every id, each in allowed { each.rules_nothing_out(form, id) }
  claim every name, each in result {
    @rules_no_value_out(given, name, each) and (not is_exact or @can_take_any(given, name, each))
  }

  claim every _, field in @fields { result.has(field.name) }

  var choices = Map<Text, Choices>()
  for id, field in @fields {
    offered = Choices.of(field, allowed[id])
    proof choices_are_right(self, given, form, id, field, allowed[id], offered, is_exact)
    choices[field.name] = offered
  }

  choices
}

fn Choices.of(field: Field, allowed: Allowed) -> Choices {
  claim result.stand_for(field, allowed)

  match (field.kind, allowed) {
    (:category(declared), :options(open)) => :options(open.map(option => declared[option]))
    (:number, :spans(spans)) => :ranges(spans.map(span => Range.of(span)))
    else => panic("a category has options, and a number has spans")
  }
}

fn Range.of(span: Span) -> Range {
  claim every number: Ratio { result.has(number) == span.has(number) }

  Range { low: low_end(span.low), high: high_end(span.high) }
}

fn low_end(cut: Cut) -> End {
  claim every number: Ratio { result.admits(number, 1) == cut.is_under(number) }

  match cut {
    :bottom => :absent
    :below(number) => :included(written(number))
    :above(number) => :excluded(written(number))
    :top => panic("no span is empty")
  }
}

fn high_end(cut: Cut) -> End {
  claim every number: Ratio { result.admits(number, -1) != cut.is_under(number) }

  match cut {
    :bottom => panic("no span is empty")
    :below(number) => :excluded(written(number))
    :above(number) => :included(written(number))
    :top => :absent
  }
}

// Writing and reading aren't proved. If a bug in either moved an end, a panic here is better than a
// page that turns good entries away.
fn written(edge: Fraction) -> Text {
  claim Fraction.parse(result) is some(again) and every number: Ratio {
    excess_over(number, again).sign() == excess_over(number, edge).sign()
  }

  text = "{edge}"
  again = Fraction.parse(text) else panic("an end can be read back")
  if again.is_below(edge) or edge.is_below(again) { panic("an end reads back as the same number") }
  prove every number: Ratio {
    excess_over(number, again).sign() == excess_over(number, edge).sign()
  } by {
    lower_edge_has_more_excess(again, edge, number)
    lower_edge_has_more_excess(edge, again, number)
  }

  text
}
