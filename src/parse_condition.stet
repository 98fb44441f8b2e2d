// Reads a condition. From loosest to tightest, it's made of "if", "or", "and", "not" and tests.

part of parser

// A symbol has to come before any shorter one that it starts with.
table Relation | symbol: Str {
  at_most      | "<="
  at_least     | ">="
  below        | "<"
  above        | ">"
  equal        | "="
  unequal      | "!="
}

fn Parser.condition(edit self) -> Condition {
  max_depth 500  // This keeps the stack from overflowing.

  var rows = List<Row>(), earlier_applies = constant(false)
  start = @token_start()
  while @eat_keyword("if") {
    premise = @alternatives()
    if not @eat_keyword("then") { fail @input.error("expected then") }
    rows.push(Row { premise, conclusion: @condition() })
    if not @eat_keyword("else") { return table_of(rows, earlier_applies) }
    earlier_applies = either(earlier_applies, premise)

    // Each later row copies the premises. They can only have more tests than bytes if they hold
    // such copies already, and nesting those would double the rule's size at each level.
    if earlier_applies.test_count() > @input.offset() - start {
      fail @input.error_at(start, "too many elses are nested between this if and its then")
    }
  }

  last = @alternatives()
  if rows.is_empty() { return last }
  rows.push(Row { premise: constant(true), conclusion: last })
  table_of(rows, earlier_applies)
}

fn Parser.alternatives(edit self) -> Condition {
  var parts: List<Condition> = [@requirements()]
  while @eat_keyword("or") { parts.push(@requirements()) }
  join(:any, parts)
}

fn Parser.requirements(edit self) -> Condition {
  var parts: List<Condition> = [@negation()]
  while @eat_keyword("and") { parts.push(@negation()) }
  join(:all, parts)
}

fn Parser.negation(edit self) -> Condition {
  var is_negated = false
  while @eat_keyword("not") { is_negated = not is_negated }
  inner = @single_test()
  if is_negated { inner.negated() } else { inner }
}

fn Parser.single_test(edit self) -> Condition {
  if @eat_keyword("true") { return constant(true) }
  if @eat_keyword("false") { return constant(false) }
  if @category_test() is some(membership) { return :member(membership) }
  if @input.skip_to_token() != '(' or opens_arithmetic(@input) { return @comparisons() }

  @input.expect_token("(")
  inner = @condition()
  @input.expect_token(")")
  inner
}

// Tells "(a + b) < c" from "(a < b or c < d)", by whether an operator follows the parentheses.
fn opens_arithmetic(take ahead: Scanner) -> Bool {
  var depth = 0
  while ahead.skip_to_token() is some(byte) {
    _ = ahead.next()
    match byte {
      '(' => depth += 1
      ')' => depth -= 1
      '"' => {
        _ = ahead.eat_until('"')
        _ = ahead.next()
      }
      else => {}
    }

    if depth == 0 { break }
  }

  ahead.skip_to_token() is some('+' | '-' | '*' | '/' | '<' | '>' | '=' | '!')
}

// Returns none, and reads nothing, unless a category's name comes next.
fn Parser.category_test(edit self) -> Membership? {
  var ahead = copy @input
  field = try @field_ids.get(ahead.eat_word(word_bytes))
  :category(declared) = copy @fields[field].kind else return none
  @input = ahead

  if @eat_keyword("is") {
    is_negated = @eat_keyword("not")
    return Membership { field, options: Set.of([@option_among(declared)]), is_negated }
  }

  is_negated = @eat_keyword("not")
  if not @eat_keyword("in") { fail @input.error("expected is, is not, in or not in") }
  @input.expect_token("[")
  var options = Set.of([@option_among(declared)])
  while @input.eat_token(",") { options.add(@option_among(declared)) }
  @input.expect_token("]")
  Membership { field, options, is_negated }
}

fn Parser.option_among(edit self, declared: [Text]) -> Size {
  start = @token_start()
  option = @option()
  declared.find(option) else fail @input.error_at(start, "{option} isn't an option of this field")
}

// Reads one comparison, or a chain such as "1 <= x < 10".
fn Parser.comparisons(edit self) -> Condition {
  var left = @sum(), links = List<Condition>()
  while @relation() is some(relation) {
    right = @sum()
    links.push(relation.to_zero(left.plus(right.negated()).numerator.reduced()))
    left = right
  }

  if links.is_empty() { fail @input.error("expected <, <=, =, !=, >= or >") }
  join(:all, links)
}

fn Parser.relation(edit self) -> Relation? {
  for relation in Relation.all {
    if @input.eat_token(relation.symbol) { return relation }
  }

  none
}

// Returns the condition that an expression has this relation to 0.
fn Relation.to_zero(self, difference: Linear) -> Condition {
  is_strict = self is :below | :above | :unequal
  over = comparison(Inequality { excess: difference, is_strict })
  under = comparison(Inequality { excess: difference.negated(), is_strict })
  match self {
    :at_most | :below => under
    :at_least | :above => over
    :equal => both(over, under)
    :unequal => either(over, under)
  }
}
