// Decides whether some values make the model's formulas true, by trying each way that they could
// be. Like the model, it calls none of the package's code.

import big { Integer }
import ./model { Formula, Sum, World, allows, unit }

// Says which unknown each field is. A field with none has its value in `given`.
data Setting { given: World, numbers: [Int?; 6], categories: [Int?; 4] }

// Says that the first number, plus each of the others times its unknown, is at least or above 0.
data Row { numbers: List<Integer>, is_strict: Bool }

const row_size = 9

type Goal = row(Row) | among(Int, List<Int>) | all(List<Goal>) | any(List<Goal>)

// Whether some private values make all the formulas true, with the others as they are in `visible`.
pub fn could_accept(formulas: [Formula], visible: World) -> Bool {
  setting = Setting {
    given: visible,
    numbers: [none, none, none, 1, 2, 3],
    categories: [none, none, 0, 1],
  }

  can_meet(formulas.map(formula => goal_of(formula, true, setting)))
}

// Whether some entry could be accepted, and yet break this formula given other private values.
pub fn could_still_break(formula: Formula, formulas: [Formula], known: World) -> Bool {
  lucky = Setting { given: known, numbers: [1, 2, none, 3, 4, 5], categories: [0, none, 1, 2] }
  unlucky = Setting { given: known, numbers: [1, 2, none, 6, 7, 8], categories: [0, none, 3, 4] }
  can_meet([goal_of(formula, false, unlucky)] + formulas.map(each => goal_of(each, true, lucky)))
}

// Whether some values of the fields with these names make all the formulas true.
pub fn could_finish(formulas: [Formula], draft: World, blank: [Text]) -> Bool {
  var setting = Setting { given: draft, numbers: [none; 6], categories: [none; 4] }
  for i, name in model.number_names {
    if blank.has(name) { setting.numbers[i] = i + 1 }
  }

  for i, name in model.category_names {
    if blank.has(name) { setting.categories[i] = i }
  }

  can_meet(formulas.map(formula => goal_of(formula, true, setting)))
}

// The goal that the formula has this truth.
fn goal_of(formula: Formula, truth: Bool, setting: Setting) -> Goal {
  match formula {
    :truth(value) => fixed(value == truth)
    :chain(sums, symbols) => grouped(truth, List.filled_by(symbols.size, i => {
      comparison(:minus(sums[i], sums[i + 1]), symbols[i], truth, setting)
    }))
    :among(field, options) => {
      allowed = [0, 1, 2].filter(option => options.has(option) == truth)
      unknown =
        setting.categories[field] else return fixed(allowed.has(setting.given.options[field]))
      :among(unknown, allowed)
    }
    :outside(field, options) => goal_of(:among(field, options), not truth, setting)
    :opposite(a) => goal_of(a, not truth, setting)
    :conjunction(a, b) => grouped(truth, [goal_of(a, truth, setting), goal_of(b, truth, setting)])
    :disjunction(a, b) =>
      grouped(not truth, [goal_of(a, truth, setting), goal_of(b, truth, setting)])
    :implication(a, b) => goal_of(:disjunction(:opposite(a), b), truth, setting)
    :choice(a, b, c) =>
      goal_of(:disjunction(:conjunction(a, b), :conjunction(:opposite(a), c)), truth, setting)
  }
}

fn fixed(truth: Bool) -> Goal {
  if truth { :all([]) } else { :any([]) }
}

fn grouped(needs_all: Bool, goals: [Goal]) -> Goal {
  if goals.has(fixed(not needs_all)) { return fixed(not needs_all) }
  open = goals.filter(goal => goal != fixed(needs_all))
  if open is [only] { only } else if needs_all { :all(open) } else { :any(open) }
}

fn comparison(difference: Sum, symbol: Str, truth: Bool, setting: Setting) -> Goal {
  var origin = copy setting.given, numbers = List.filled(row_size, 0)
  for field, unknown in setting.numbers {
    if unknown is not none { origin.numbers[field] = 0 }
  }

  numbers[0] = difference.value(origin)
  for field, unknown in setting.numbers {
    var moved = copy origin
    moved.numbers[field] += unit
    if unknown is some(at) { numbers[at] = difference.value(moved) - numbers[0] }
  }

  if numbers[1..].all(number => number == 0) {
    return fixed(allows(symbol, numbers[0].sign()) == truth)
  }

  sides = [1, -1].filter(sign => allows(symbol, sign) == truth)
  if sides.is_empty() {
    return :all([row_of(numbers, 1, false), row_of(numbers, -1, false)])
  }

  grouped(false, sides.map(sign => row_of(numbers, sign, allows(symbol, 0) != truth)))
}

fn row_of(numbers: [Int], sign: Int, is_strict: Bool) -> Goal {
  var common = 0
  for number in numbers { common = common.gcd(number) }
  :row(Row { numbers: numbers.map(number => Integer.from_int(sign * number / common)), is_strict })
}

fn can_meet(take goals: List<Goal>) -> Bool {
  while goals.find_where(goal => goal is :all(_)) is some(at) {
    if goals.remove(at) is :all(parts) { goals.extend(parts) }
  }

  if not can_meet_tests(goals) { return false }

  // Dropping the alternatives that already fail, and then trying the shortest choice, saves time.
  var choices = List<List<Goal>>()
  tests = goals.filter(goal => goal is not :any(_))
  for goal in goals {
    if goal is :any(parts) {
      choices.push(parts.filter(part => can_meet_tests(tests + [part])))
    }
  }

  shortest = choices.remove(choices.find_min_by(parts => parts.size) else return true)
  rest = tests + choices.map(parts => Goal.any(parts))
  shortest.any(part => can_meet(rest + [part]))
}

// Ignores the groups.
fn can_meet_tests(goals: [Goal]) -> Bool {
  var rows = List<Row>(), options = List.filled(5, List<Int>() + [0, 1, 2])
  for goal in goals {
    if goal is :row(row) { rows.push(row) }
    if goal is :among(unknown, allowed) { options[unknown].retain(option => allowed.has(option)) }
  }

  options.all(left => not left.is_empty()) and can_meet_rows(rows)
}

// An unknown has a value just if each of its lower bounds leaves room beneath each upper one.
fn can_meet_rows(rows: [Row]) -> Bool {
  unknowns =
    List.filled_by(row_size - 1, i => i + 1).filter(at => with_sign(rows, at, 0).size < rows.size)
  at = unknowns.min_by(each => with_sign(rows, each, 1).size * with_sign(rows, each, -1).size)
    else return rows.all(row => row.numbers[0].sign() >= if row.is_strict { 1 } else { 0 })

  var next = with_sign(rows, at, 0)
  for low in with_sign(rows, at, 1) {
    for high in with_sign(rows, at, -1) {
      numbers = List.filled_by(row_size, i => {
        high.numbers[i].mul(low.numbers[at]).sub(low.numbers[i].mul(high.numbers[at]))
      })

      next.push(Row { numbers, is_strict: low.is_strict or high.is_strict })
    }
  }

  can_meet_rows(next)
}

fn with_sign(rows: [Row], unknown: Int, sign: Int) -> List<Row> {
  rows.filter(row => row.numbers[unknown].sign() == sign)
}
