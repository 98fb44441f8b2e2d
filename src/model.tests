// A slow, plain model of what rules mean, for small rules that are drawn at random from the whole
// language. It calls none of the package's code.

import random { Rng }

pub const declarations = """
  private p: number
  public x: number
  known k: number
  private tier: [a, b, c]
  public plan: [a, b, c]
  known region: [a, b, c]
  private q: number
  public y: number
  private grade: [a, b, c]
  private s: number
  """

// In each list, the public fields come first, and then the known one.
pub const number_names: List<Text> = ["x", "y", "k", "p", "q", "s"]
pub const category_names: List<Text> = ["plan", "region", "tier", "grade"]
pub const option_names: List<Text> = ["a", "b", "c"]

// A field's number is kept as a count of 1/unit.
pub const unit = 6

pub data World { numbers: [Int; 6] = [0; 6], options: [Int; 4] = [0; 4] }

// A number as it's written, and the fraction that it means.
pub data Literal { text: Text, above: Int, below: Int }

const whole_literals: List<Literal> = [
  Literal { text: "1", above: 1, below: 1 },
  Literal { text: "-1", above: -1, below: 1 },
  Literal { text: "2", above: 2, below: 1 },
  Literal { text: "-2", above: -2, below: 1 },
]

const other_literals: List<Literal> = [
  Literal { text: "3", above: 3, below: 1 },
  Literal { text: "-7", above: -7, below: 1 },
  Literal { text: "0.5", above: 1, below: 2 },
  Literal { text: "-1.25", above: -5, below: 4 },
  Literal { text: ".10", above: 1, below: 10 },
  Literal { text: "(2/3)", above: 2, below: 3 },
]

pub type Sum =
  | literal(Literal)
  | field(Int)
  | negative(Sum)
  | plus(Sum, Sum)
  | minus(Sum, Sum)
  | scaled(Literal, Sum)
  | times(Sum, Literal)
  | divided(Sum, Literal)

// A chain has one more sum than it has symbols.
pub type Formula =
  | truth(Bool)
  | chain(List<Sum>, List<Text>)
  | among(Int, List<Int>)
  | outside(Int, List<Int>)
  | opposite(Formula)
  | conjunction(Formula, Formula)
  | disjunction(Formula, Formula)
  | implication(Formula, Formula)
  | choice(Formula, Formula, Formula)

pub fn draw_formula(edit rng: Rng, depth: Int) -> Formula {
  match rng.below(if depth == 0 { 3 } else { 9 }) {
    0 | 1 => if rng.below(40) == 0 { :truth(rng.below(2) == 0) } else { draw_chain(edit rng) }
    2 => {
      options = List.filled_by([1, 1, 2, 3][rng.below(4)], _ => rng.below(3))
      if rng.below(2) == 0 {
        :among(rng.below(4), options)
      } else {
        :outside(rng.below(4), options)
      }
    }
    3 => :opposite(draw_formula(edit rng, depth - 1))
    4 => :conjunction(draw_formula(edit rng, depth - 1), draw_formula(edit rng, depth - 1))
    5 => :disjunction(draw_formula(edit rng, depth - 1), draw_formula(edit rng, depth - 1))
    6 => :choice(
      draw_formula(edit rng, 0),
      draw_formula(edit rng, depth - 1),
      draw_formula(edit rng, depth - 1),
    )
    else => :implication(draw_formula(edit rng, depth - 1), draw_formula(edit rng, depth - 1))
  }
}

// Draws a rule that one number mustn't get far above another, which may have an exception.
pub fn draw_link(edit rng: Rng, lower: Int, upper: Int) -> Formula {
  factor = (whole_literals + other_literals).filter(each => each.above > 0)[rng.below(6)]
  link: Formula = :chain(
    [:divided(:field(lower), factor), :plus(:field(upper), draw_sum(edit rng, rng.below(2)))],
    [["<", "<=", "="][rng.below(3)]],
  )

  if rng.below(4) == 0 {
    :choice(draw_formula(edit rng, 0), link, draw_chain(edit rng))
  } else {
    link
  }
}

fn draw_chain(edit rng: Rng) -> Formula {
  links = if rng.below(5) == 0 { 2 } else { 1 }
  :chain(
    List.filled_by(links + 1, _ => draw_sum(edit rng, rng.below(3))),
    List.filled_by(links, _ => ["<", "<=", ">", ">=", "=", "!="][rng.below(6)]),
  )
}

fn draw_sum(edit rng: Rng, depth: Int) -> Sum {
  match rng.below(if depth == 0 { 3 } else { 9 }) {
    0 => :literal(draw_literal(edit rng))
    1 | 2 => :field(rng.below(6))
    3 => :negative(draw_sum(edit rng, depth - 1))
    4 => :plus(draw_sum(edit rng, depth - 1), draw_sum(edit rng, depth - 1))
    5 => :minus(draw_sum(edit rng, depth - 1), draw_sum(edit rng, depth - 1))
    6 => :scaled(draw_literal(edit rng), draw_sum(edit rng, depth - 1))
    7 => :times(draw_sum(edit rng, depth - 1), draw_literal(edit rng))
    else => :divided(draw_sum(edit rng, depth - 1), draw_literal(edit rng))
  }
}

// Most are small and whole, so that ties are common.
fn draw_literal(edit rng: Rng) -> Literal {
  if rng.below(3) == 0 { other_literals[rng.below(6)] } else { whole_literals[rng.below(4)] }
}

// Writes only the parentheses that are needed in a place that binds this tightly.
pub fn Formula.source(self, tightness: Int = 0) -> Text {
  (text, own): (Text, Int) = match self {
    :truth(value) => ("{value}", 4)
    :chain(sums, symbols) => {
      rest = List.filled_by(symbols.size, i => " {symbols[i]} {sums[i + 1].source(0)}")
      (sums[0].source(0) + rest.join(""), 4)
    }
    :among(field, options) => (test_source(field, options, ""), 4)
    :outside(field, options) => (test_source(field, options, "not "), 4)
    :opposite(a) => ("not {a.source(3)}", 3)
    :conjunction(a, b) => ("{a.source(2)} and {b.source(3)}", 2)
    :disjunction(a, b) => ("{a.source(1)} or {b.source(2)}", 1)
    :implication(a, b) => ("if {a.source(1)} then {b.source()}", 0)
    :choice(a, b, c) => ("if {a.source(1)} then {b.source(1)} else {c.source()}", 0)
  }

  if own < tightness { "({text})" } else { text }
}

fn test_source(field: Int, options: [Int], negation: Str) -> Text {
  names = options.map(option => option_names[option]).join(", ")
  test = if options.size == 1 { "is {negation}{names}" } else { "{negation}in [{names}]" }
  "{category_names[field]} {test}"
}

fn Sum.source(self, tightness: Int) -> Text {
  (text, own): (Text, Int) = match self {
    :literal(literal) => (literal.text, 2)
    :field(field) => (number_names[field], 2)
    :negative(a) => ("-{a.source(2)}", 2)
    :plus(a, b) => ("{a.source(0)} + {b.source(1)}", 0)
    :minus(a, b) => ("{a.source(0)} - {b.source(1)}", 0)
    :scaled(literal, a) => ("{literal.text} * {a.source(2)}", 1)
    :times(a, literal) => ("{a.source(1)} * {literal.text}", 1)
    :divided(a, literal) => ("{a.source(1)} / {literal.text}", 1)
  }

  if own < tightness { "({text})" } else { text }
}

// Every denominator that two steps of arithmetic on a literal or a field can make divides this.
const scale = 420 * 420 * 420

// The sum's value, as a count of 1/scale.
pub fn Sum.value(self, world: World) -> Int {
  match self {
    :literal(literal) => part_of(scale, literal.above, literal.below)
    :field(field) => part_of(scale, world.numbers[field], unit)
    :negative(a) => -a.value(world)
    :plus(a, b) => a.value(world) + b.value(world)
    :minus(a, b) => a.value(world) - b.value(world)
    :scaled(literal, a) | :times(a, literal) =>
      part_of(a.value(world), literal.above, literal.below)
    :divided(a, literal) => part_of(a.value(world), literal.below, literal.above)
  }
}

fn part_of(count: Int, above: Int, below: Int) -> Int {
  require count % below == 0

  count / below * above
}

// Whether a comparison holds if its left side, less its right, has this sign.
pub fn allows(symbol: Str, sign: Int) -> Bool {
  if symbol == "!=" { sign != 0 } else { symbol.contains(["<", "=", ">"][sign + 1]) }
}

pub fn Formula.is_true(self, world: World) -> Bool {
  match self {
    :truth(value) => value
    :chain(sums, symbols) => every i, symbol in symbols {
      allows(symbol, (sums[i].value(world) - sums[i + 1].value(world)).sign())
    }
    :among(field, options) => options.has(world.options[field])
    :outside(field, options) => not options.has(world.options[field])
    :opposite(a) => not a.is_true(world)
    :conjunction(a, b) => a.is_true(world) and b.is_true(world)
    :disjunction(a, b) => a.is_true(world) or b.is_true(world)
    :implication(a, b) => not a.is_true(world) or b.is_true(world)
    :choice(a, b, c) => if a.is_true(world) { b.is_true(world) } else { c.is_true(world) }
  }
}

// A part of a message: some words as they're written and as they're shown, or a field's name.
pub type Phrase = words(Text, Text) | value(Text)

const phrases: List<Phrase> = [
  :words(`""`, `"`),
  :words(`{{`, `{`),
  :words(`}}`, `}`),
  :words("x", "x"),
  :words(" # ", " # "),
  :words("\r", "\r"),
  :words("\n", "\n"),
  :words(`\`, `\`),
  :words("é\u{0}", "é\u{0}"),
  :words(" message r0: ", " message r0: "),
  :value("x"),
  :value("y"),
  :value("k"),
  :value("plan"),
  :value("region"),
]

pub fn draw_message(edit rng: Rng) -> List<Phrase> {
  List.filled_by(rng.below(7), _ => phrases[rng.below(phrases.size)])
}

pub fn message_source(message: [Phrase]) -> Text {
  parts = message.map(phrase => match phrase {
    :words(written, _) => written
    :value(name) => `{` + name + `}`
  })

  `message "` + parts.join("") + `"`
}

// Returns what the visitor is shown, unless the message needs one of the blank fields.
pub fn shown(message: [Phrase], world: World, blank: [Text]) -> Text? {
  var text = ""
  for phrase in message {
    match phrase {
      :words(_, meant) => text += meant
      :value(name) if blank.has(name) => return none
      :value(name) => text += value_text(name, world)
    }
  }

  text
}

fn value_text(name: Text, world: World) -> Text {
  if category_names.find(name) is some(i) { return option_names[world.options[i]] }
  sixths = world.numbers[number_names.find(name) else panic("it's a number")]
  sign = if sixths < 0 { "-" } else { "" }
  match sixths.abs() % unit {
    0 => "{sixths / unit}"
    3 => "{sign}{sixths.abs() / unit}.5"
    2 | 4 => "{sixths / 2}/3"
    else => "{sixths}/6"
  }
}
