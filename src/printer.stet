// Writes the client's rules in the rule language, much as a person would.

import big { Integer }
import ./condition { Condition, Joiner, Membership }
import ./fraction { Fraction, divide_exactly, gcd, one, zero }
import ./linear { Inequality, Linear }
import ./message { Message, Messages }
import ./parser { word_bytes }
import ./point { Fields }
import ./rule { Derived }

pub fn client_text(fields: Fields, rules: [Derived], messages: Messages) -> Text {
  var text = ""
  for _, field in fields {
    kind = if field.kind is :category(options) { options_text(options) } else { "number" }
    text += "{field.visibility.name} {field.name}: {kind}\n"
  }

  for each in rules {
    text += "from {each.source_names().join(", ")}: {condition_text(fields, each.condition)}\n"
  }

  // Many client rules can share a source, so each message is written once, under its rule's name.
  for name, message in messages { text += "message {name}: {message_text(fields, message)}\n" }
  text
}

fn message_text(fields: Fields, message: Message) -> Text {
  slots = message.slots.map(slot => `{` + fields[slot.field].name + `}` + escaped(slot.after))
  quoted(escaped(message.opening) + slots.join(""))
}

fn escaped(words: Str) -> Text { words.replace(`{`, `{{`).replace(`}`, `}}`) }

fn quoted(text: Str) -> Text { `"` + text.replace(`"`, `""`) + `"` }

pub fn condition_text(fields: Fields, condition: Condition) -> Text {
  // "plan is not pro or seats > 1" is easier to read as "if plan is pro then seats > 1".
  if condition is :group(:any, parts) {
    premises = parts.filter(is_exclusion).map(part => part.negated())
    others = parts.filter(part => not is_exclusion(part))
    if not premises.is_empty() and not others.is_empty() {
      // allow(may-not-terminate): A part is smaller than its group, and negating keeps the size.
      return "if {group_text(fields, :all, premises)} then {group_text(fields, :any, others)}"
    }
  }

  plain_text(fields, condition)
}

fn is_exclusion(condition: Condition) -> Bool {
  condition is :member(membership) and membership.is_negated
}

fn plain_text(fields: Fields, condition: Condition) -> Text {
  match condition {
    :compare(Inequality { excess, is_strict: true }) => comparison_text(fields, excess, ">", "<")
    :compare(Inequality { excess, .. }) => comparison_text(fields, excess, ">=", "<=")
    :member(membership) => membership_text(fields, membership)
    :group(joiner, parts) => group_text(fields, joiner, parts)
  }
}

fn group_text(fields: Fields, joiner: Joiner, parts: [Condition]) -> Text {
  if parts.is_empty() { return "{joiner == :all}" }

  var texts = List<Text>(), left = copy parts
  while not left.is_empty() {
    part = left.remove(0)
    if part is :compare(half) and find_other_half(left, joiner, half) is some(at) {
      _ = left.remove(at)
      symbol = if joiner == :all { "=" } else { "!=" }
      texts.push(comparison_text(fields, half.excess, symbol, symbol))
    } else if part is :group(_, _) and parts.size > 1 {
      texts.push("({condition_text(fields, part)})")
    } else {
      texts.push(plain_text(fields, part))
    }
  }

  texts.join(if joiner == :all { " and " } else { " or " })
}

// "a = b" is kept as "a >= b and a <= b", and "a != b" as "a > b or a < b".
fn find_other_half(parts: [Condition], joiner: Joiner, half: Inequality) -> Int? {
  if half.is_strict != (joiner == :any) { return none }
  parts.find(:compare(Inequality { ..half, excess: half.excess.negated() }))
}

// Writes "excess SYMBOL 0", with each term on the side where it's positive. If that leaves no field
// on the left, the sides are swapped, and the symbol with them.
fn comparison_text(fields: Fields, excess: Linear, symbol: Str, swapped_symbol: Str) -> Text {
  if excess.terms.all(term => term.coefficient.negative) {
    sides_text(fields, excess.negated(), swapped_symbol)
  } else {
    sides_text(fields, excess, symbol)
  }
}

fn sides_text(fields: Fields, excess: Linear, symbol: Str) -> Text {
  var factor = zero, left = List<Text>(), right = List<Text>()
  for term in excess.terms { factor = gcd(factor, term.coefficient) }
  for term in excess.terms {
    edit side = if term.coefficient.negative { right } else { left }
    side.push(term_text(divide_exactly(term.coefficient.abs(), factor), fields[term.field].name))
  }

  offset = Fraction { numerator: excess.constant.neg(), denominator: factor }
  "{left.join(" + ")} {symbol} {sum_text(right, offset)}"
}

fn term_text(coefficient: Integer, name: Str) -> Text {
  if coefficient == one { name } else { "{coefficient} * {name}" }
}

fn sum_text(terms: [Text], offset: Fraction) -> Text {
  if terms.is_empty() { return "{offset}" }
  if offset.numerator.is_zero() { return terms.join(" + ") }
  sign = if offset.numerator.negative { "-" } else { "+" }
  "{terms.join(" + ")} {sign} {Fraction { ..offset, numerator: offset.numerator.abs() }}"
}

fn membership_text(fields: Fields, membership: Membership) -> Text {
  field = fields[membership.field]
  :category(declared) = field.kind else panic("only a category has options")
  options = membership.options.keys().sorted().map(option => declared[option])
  negation = if membership.is_negated { "not " } else { "" }
  match options {
    [] => "{membership.is_negated}"
    [option] => "{field.name} is {negation}{option_text(option)}"
    else => "{field.name} {negation}in {options_text(options)}"
  }
}

fn options_text(options: [Text]) -> Text {
  "[{options.map(option => option_text(option)).join(", ")}]"
}

fn option_text(option: Str) -> Text {
  is_word = not option.is_empty() and option.bytes.all(byte => word_bytes.has(byte))

  // Without its quotes, `x is "not"` would read as the start of "x is not y".
  if is_word and option != "not" { option } else { quoted(option) }
}
