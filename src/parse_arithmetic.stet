// Reads one side of a comparison, and refuses it unless it's linear.

part of parser

// This has letters too, so that "2x" and "1e3" are refused whole.
const literal_bytes = ascii_set_where(c => c is 'a'..='z' | 'A'..='Z' | '0'..='9' | '_' | '.')

data Quotient { numerator: Linear, denominator: Positive = one }

fn Quotient.negated(self) -> Quotient { Quotient { ..self, numerator: @numerator.negated() } }

fn Quotient.plus(self, other: Quotient) -> Quotient {
  denominator = lcm(@denominator, other.denominator)
  weight = divide_exactly(denominator, @denominator)
  other_weight = divide_exactly(denominator, other.denominator)
  Quotient {
    numerator: weighted_sum(weight, @numerator, other_weight, other.numerator),
    denominator,
  }
}

fn Quotient.times(self, factor: Fraction) -> Quotient {
  Quotient {
    numerator: @numerator.times(factor.numerator),
    denominator: @denominator.mul(factor.denominator),
  }
}

fn Quotient.as_constant(self) -> Fraction? {
  if not @numerator.terms.is_empty() { return none }
  Fraction { numerator: copy @numerator.constant, denominator: copy @denominator }
}

fn Parser.sum(edit self) -> Quotient {
  max_depth 500  // This keeps the stack from overflowing.

  var total = @product()
  loop {
    if @input.eat_token("+") {
      total = total.plus(@product())
    } else if @input.eat_token("-") {
      total = total.plus(@product().negated())
    } else {
      return total
    }
  }
}

fn Parser.product(edit self) -> Quotient {
  var left = @signed_operand()
  loop {
    start = @token_start()
    if @input.eat_token("*") {
      left = linear_product(left, @signed_operand())
        else fail @input.error_at(start, "a field can't be multiplied by a field")
    } else if @input.eat_token("/") {
      divisor =
        @signed_operand().as_constant() else fail @input.error_at(start, "can't divide by a field")
      inverse = divisor.inverse() else fail @input.error_at(start, "can't divide by zero")
      left = left.times(inverse)
    } else {
      return left
    }
  }
}

fn linear_product(a: Quotient, b: Quotient) -> Quotient? {
  if a.as_constant() is some(factor) { b.times(factor) } else { a.times(try b.as_constant()) }
}

fn Parser.signed_operand(edit self) -> Quotient {
  var is_negated = false
  while @input.eat_token("-") { is_negated = not is_negated }
  operand = @operand()
  if is_negated { operand.negated() } else { operand }
}

fn Parser.operand(edit self) -> Quotient {
  if @input.eat_token("(") {
    inner = @sum()
    @input.expect_token(")")
    return inner
  }

  start = @token_start()
  word = @input.eat_word(literal_bytes)
  if word.is_empty() { fail @input.error("expected a number or a field") }
  if Fraction.parse(word) is some(Fraction { numerator, denominator }) {
    return Quotient { numerator: Linear.of_constant(numerator), denominator }
  }

  field = @field_ids.get(word)
    else fail @input.error_at(start, "{word} isn't a number, or a field that's declared above")
  if @fields[field].kind is not :number {
    fail @input.error_at(start, "{word} is a category, and not a number")
  }

  Quotient { numerator: Linear.of_term(field, one) }
}
