// Forms that have many rules, but are easy to split.

import ./inputs { series }

// Fields that have nothing to do with each other, each with a private limit.
pub fn long_form(count: Size) -> Text {
  series(count, " ", n => {
    "public x{n}: number private m{n}: number rule r{n}: 0 <= x{n} <= m{n} <= 1000"
  })
}

// Rules that share only an age, whose own choices depend on them all.
pub fn age_limits(count: Size) -> Text {
  "public age: number " + series(count, " ", n => {
    "public q{n}: number rule r{n}: if age < {n} then q{n} <= 1 else q{n} <= 5"
  })
}
