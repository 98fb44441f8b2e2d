// Rules that take exponential time to split in full, for tests and scripts.

import random { Rng }
import saferules { Values }

fn listed(count: Size, separator: Str, item: fn(Int) -> Text) -> Text {
  List.filled_by(count, i => item(i + 1)).join(separator)
}

// Gives a value to each of the fields prefix1, prefix2 and so on.
pub fn numbered(prefix: Str, count: Size, value: Str) -> Values {
  Map.of_pairs(List.filled_by(count, i => ("{prefix}{i + 1}", "{value}")))
}

pub fn with_values(take values: Values, more: Values) -> Values {
  for name, value in more { values[name] = value }
  values
}

// Two lists of alternatives that differ only in their limits.
pub fn two_lists(count: Size) -> Text {
  """
    {listed(count, " ", n => "public id{n}: [yes, no] public age{n}: number")}
    rule child: {listed(count, " or ", n => "id{n} is yes and age{n} <= 17")}
    rule young: {listed(count, " or ", n => "id{n} is yes and age{n} <= 20")}
    """
}

// Lines with a private stock and a bulk discount, whose total has to be within a private credit.
pub fn cart(count: Size, is_stock_first: Bool = true) -> Text {
  stock = listed(count, " ", n => "rule have{n}: 0 <= q{n} <= stock{n} <= 100")
  prices = listed(count, " ", n => {
    "rule price{n}: if q{n} >= 10 then cost{n} = {n + 3} * q{n} else cost{n} = {n + 4} * q{n}"
  })

  """
    private credit: number
    {listed(count, " ", n => "public q{n}: number private stock{n}: number private cost{n}: number")}
    {if is_stock_first { stock } else { "" }}
    rule top: credit <= 9000
    {prices}
    rule total: {listed(count, " + ", n => "cost{n}")} <= credit
    {if is_stock_first { "" } else { stock }}
    """
}

// Yes-or-no extras with private surcharges, of which each combination has a different total.
pub fn extras(count: Size) -> Text {
  """
    public amount: number private credit: number
    {listed(count, " ", n => "public e{n}: [yes, no] private s{n}: number")}
    rule top: credit <= 1000
    {listed(count, " ", n => "rule x{n}: if e{n} is yes then s{n} >= {2.pow(n - 1)} else s{n} = 0")}
    rule total: amount + {listed(count, " + ", n => "s{n}")} <= credit
    """
}

// Amounts that are each nothing or a different power of two, so that every even total is possible.
pub fn sums(count: Size) -> Text {
  """
    public total: number
    {listed(count, " ", n => "public a{n}: number rule p{n}: a{n} = 0 or a{n} = {2.pow(n)}")}
    rule sum: total = {listed(count, " + ", n => "a{n}")}
    """
}

// Fields that have nothing to do with each other, each with a private limit.
pub fn long_form(count: Size) -> Text {
  listed(count, " ", n => {
    "public x{n}: number private m{n}: number rule r{n}: 0 <= x{n} <= m{n} <= 1000"
  })
}

// Easy rules that share only an age, whose own choices depend on them all.
pub fn age_limits(count: Size) -> Text {
  "public age: number " + listed(count, " ", n => {
    "public q{n}: number rule r{n}: if age < {n} then q{n} <= 1 else q{n} <= 5"
  })
}

// More guests than rooms, and no two may share. Only trying every way shows that it's impossible.
pub fn crowded_rooms(rooms: Size, visibility: Str) -> Text {
  listed(rooms + 1, " ", guest => {
    "{visibility} guest{guest}: [{listed(rooms, ", ", room => "r{room}")}] "
      + listed(guest - 1, " ", other => {
        "rule apart{guest}_{other}: " + listed(
          rooms,
          " and ",
          room => "not (guest{guest} is r{room} and guest{other} is r{room})",
        )
      })
  })
}

// Each alternative has a test that can't matter, and that's written back in other words.
pub fn needless_tests(count: Size) -> Text {
  """
    {listed(count, " ", n => "public id{n}: [yes, no] public age{n}: number public kind{n}: [a, b]")}
    rule papers: {listed(count, " or ", n => "id{n} is yes and (age{n} < 3 or kind{n} is a and kind{n} is b)")}
    """
}

// Private categories that each choose one of two public amounts for a total.
pub fn private_choices(count: Size) -> Text {
  """
    {listed(count, " ", n => "private way{n}: [a, b] private part{n}: number public a{n}: number public b{n}: number")}
    {listed(count, " ", n => "rule choice{n}: if way{n} is a then part{n} >= a{n} else part{n} >= b{n}")}
    rule sum: {listed(count, " + ", n => "part{n}")} <= 100
    """
}

// Comparisons that each mention every field, so that eliminating one multiplies them, and lengthens
// their numbers.
pub fn dense(count: Size, edit rng: Rng) -> Text {
  listed(count, " ", n => "{if n % 2 == 0 { "public" } else { "private" }} v{n}: number ")
    + listed(3 * count, " ", n => {
      "rule dense{n}: {listed(count, " + ", v => "{rng.below(1999) - 999} * v{v}")} <= 100"
    })
}

// Rules that each have three alternatives, about a few numbers of which half are private.
pub fn tangle(count: Size, edit rng: Rng) -> Text {
  listed(8, " ", n => "{if n % 2 == 0 { "public" } else { "private" }} t{n}: number ")
    + listed(count, " ", n => {
      "rule tangle{n}: " + listed(3, " or ", _ => {
        "{listed(3, " + ", _ => "{rng.below(19) - 9} * t{rng.below(8) + 1}")} <= {rng.below(19) - 9}"
      })
    })
}

// Between them, these make each part of a split blow up: its searches, both kinds of elimination,
// its numbers, and reading its text back.
pub type Hardship =
  | lists
  | cart
  | extras
  | public_rooms
  | private_rooms
  | needless
  | choices
  | dense
  | tangle

pub fn Hardship.rules(self, count: Size, edit rng: Rng) -> Text {
  match self {
    :lists => two_lists(count)
    :cart => cart(count)
    :extras => extras(count)
    :public_rooms => crowded_rooms(count / 2, "public")
    :private_rooms => crowded_rooms(count / 2, "private")
    :needless => needless_tests(count)
    :choices => private_choices(count)
    :dense => dense(count / 2, edit rng)
    :tangle => tangle(count, edit rng)
  }
}
