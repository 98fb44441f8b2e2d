// A slow, plain model of what rules mean, for small rules that are drawn at random. It calls none
// of the package's code, and finds private values by trying every one that could make a difference.

import random { Rng }

pub const declarations = """
  private p: number
  public x: number
  known k: number
  private tier: [a, b, c]
  public plan: [a, b, c]
  known region: [a, b, c]
  private q: number
  public y: number
  private grade: [a, b, c]
  """

pub const number_names: List<Text> = ["x", "y", "k", "p", "q"]
pub const category_names: List<Text> = ["plan", "region", "tier", "grade"]
pub const option_names: List<Text> = ["a", "b", "c"]

const p = 3
const q = 4
const tier = 2
const grade = 3

// A number is kept as a count of 1/unit. Coefficients are at most 2, so a determinant is at most 8
// and divides 840. Then if the other numbers are multiples of a half, two lines cross where p is a
// multiple of 8, which leaves room to step to each side, and to do the same for q.
pub const unit = 840 * 16

pub data World { numbers: [Int; 5] = [0; 5], options: [Int; 4] = [0; 4] }

pub data Line { coefficients: [Int; 5], constant: Int }

pub type Formula =
  | compare(Line, Text)
  | has(Int, Int)
  | opposite(Formula)
  | conjunction(Formula, Formula)
  | disjunction(Formula, Formula)
  | implication(Formula, Formula)

pub fn draw_formula(edit rng: Rng, depth: Int) -> Formula {
  match rng.below(if depth == 0 { 3 } else { 8 }) {
    0 | 1 => :compare(draw_line(edit rng), ["<", "<=", ">", ">=", "=", "!="][rng.below(6)])
    2 => :has(rng.below(4), rng.below(3))
    3 => :opposite(draw_formula(edit rng, depth - 1))
    4 => :conjunction(draw_formula(edit rng, depth - 1), draw_formula(edit rng, depth - 1))
    5 => :disjunction(draw_formula(edit rng, depth - 1), draw_formula(edit rng, depth - 1))
    else => :implication(draw_formula(edit rng, depth - 1), draw_formula(edit rng, depth - 1))
  }
}

fn draw_line(edit rng: Rng) -> Line {
  var line = Line { coefficients: [0; 5], constant: rng.below(5) - 2 }
  for _ in 0..=rng.below(3) {
    line.coefficients[rng.below(5)] = [-2, -1, -1, 1, 1, 2][rng.below(6)]
  }

  line
}

pub fn Formula.source(self) -> Text {
  match self {
    :compare(line, symbol) => {
      terms = List.filled_by(5, i => "{line.coefficients[i]} * {number_names[i]}")
      "{terms.join(" + ")} {symbol} {-line.constant}"
    }
    :has(field, option) => "{category_names[field]} is {option_names[option]}"
    :opposite(a) => "not ({a.source()})"
    :conjunction(a, b) => "({a.source()}) and ({b.source()})"
    :disjunction(a, b) => "({a.source()}) or ({b.source()})"
    :implication(a, b) => "if ({a.source()}) then ({b.source()})"
  }
}

fn Line.value(self, world: World) -> Int {
  var total = @constant * unit
  for i in 0..5 { total += @coefficients[i] * world.numbers[i] }
  total
}

pub fn Formula.is_true(self, world: World) -> Bool {
  match self {
    :compare(line, "!=") => line.value(world) != 0
    :compare(line, symbol) => symbol.contains(["<", "=", ">"][line.value(world).sign() + 1])
    :has(field, option) => world.options[field] == option
    :opposite(a) => not a.is_true(world)
    :conjunction(a, b) => a.is_true(world) and b.is_true(world)
    :disjunction(a, b) => a.is_true(world) or b.is_true(world)
    :implication(a, b) => not a.is_true(world) or b.is_true(world)
  }
}

fn Formula.lines(self) -> List<Line> {
  match self {
    :compare(line, _) => [line]
    :has(_, _) => []
    :opposite(a) => a.lines()
    :conjunction(a, b) | :disjunction(a, b) | :implication(a, b) => a.lines() + b.lines()
  }
}

// Whether some private values make all the formulas true. Those of `visible` have to be 0.
pub fn could_accept(formulas: [Formula], visible: World) -> Bool {
  lines = formulas.flat_map(formula => formula.lines())
  var world = copy visible
  for p_value in around(crossings(lines, visible), 4) {
    world.numbers[p] = p_value
    world.numbers[q] = 0
    slanted = lines.filter(line => line.coefficients[q] != 0)
    for q_value in around(slanted.map(line => -line.value(world) / line.coefficients[q]), 1) {
      world.numbers[q] = q_value
      for options in 0..9 {
        world.options[tier] = options / 3
        world.options[grade] = options % 3
        if formulas.all(formula => formula.is_true(world)) { return true }
      }
    }
  }

  false
}

// The values of p at which two lines cross, or one runs along q.
fn crossings(lines: [Line], visible: World) -> List<Int> {
  var found = List<Int>()
  for a in lines {
    if a.coefficients[q] == 0 and a.coefficients[p] != 0 {
      found.push(-a.value(visible) / a.coefficients[p])
    }

    for b in lines {
      determinant = a.coefficients[p] * b.coefficients[q] - b.coefficients[p] * a.coefficients[q]
      rest = b.value(visible) * a.coefficients[q] - a.value(visible) * b.coefficients[q]
      if determinant > 0 { found.push(rest / determinant) }
    }
  }

  found
}

fn around(values: [Int], step: Int) -> Set<Int> {
  var all = Set.of([0])
  for value in values { all.extend([value - step, value, value + step]) }
  all
}
