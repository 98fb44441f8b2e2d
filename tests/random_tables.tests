// Compares random `else if` tables, short and long, with looking up the first row that applies.

import random { Rng }
import saferules { ClientRules, Rules, Values, recommended_limit }
import ./support/limits { draw_limit }
import ./support/table_rules { Parcel, Shape, known_fields, known_values, parcel_fields }

// A row without a least price allows any.
data Row { shape: Shape, n: Int, least: Int? }

// Where the table stands in its rule.
type Place = alone | after_then | before_and | after_not

data Table { rows: List<Row>, otherwise: Int?, place: Place }

const most_rows = 130

fn draw_table(edit rng: Rng) -> Table {
  count = 1 + rng.below(most_rows)
  shapes = List.filled_by(1 + rng.below(2), _ => Shape.all[rng.below(Shape.all.size)])
  is_in_order = rng.below(3) > 0
  rows = List.filled_by(count, i => Row {
    shape: shapes[rng.below(shapes.size)],
    n: if is_in_order { i } else { rng.below(count) },
    least: if rng.below(20) == 0 { none } else { some(rng.below(9)) },
  })

  otherwise = if rng.below(2) == 0 { none } else { some(rng.below(9)) }
  Table { rows, otherwise, place: Place.all[rng.below(Place.all.size)] }
}

fn Table.source(self, mark: Str = "") -> Text {
  var text = @rows
    .map(row => {
      conclusion = if row.least is some(least) { "price >= {least}" } else { "true" }
      "if {row.shape.premise(row.n, mark)} then {conclusion}"
    })
    .join(" else ")
  if @otherwise is some(least) { text += " else price >= {least}" }
  match @place {
    :alone => text
    :after_then => "if plan is not p0 then {text}"
    :before_and => "({text}) and price < 8"
    :after_not => "not ({text})"
  }
}

fn Table.accepts(self, parcel: Parcel) -> Bool {
  first = @rows.first_where(row => row.shape.applies(row.n, parcel))
  least = if first is some(row) { row.least } else { @otherwise }
  is_enough = least is none or (least is some(price) and parcel.price >= price)
  match @place {
    :alone => is_enough
    :after_then => parcel.plan == 0 or is_enough
    :before_and => is_enough and parcel.price < 8
    :after_not => not is_enough
  }
}

fn draw_parcel(edit rng: Rng, count: Size) -> Parcel {
  Parcel {
    weight: rng.below(count + 2) - 1,
    size: rng.below(count + 2) - 1,
    country: rng.below(count) / [1, 5][rng.below(2)],
    plan: rng.below(5),
    price: rng.below(10) - 1,
  }
}

fn entry_of(parcel: Parcel) -> Values {
  Map.of_pairs([
    ("weight", "{parcel.weight}"),
    ("size", "{parcel.size}"),
    ("country", "c{parcel.country}"),
    ("plan", "p{parcel.plan}"),
    ("price", "{parcel.price}"),
  ])
}

test "under any limit, a table is sent in text of its own order of size, and enforced" (seed: u64) {
  set_time_limit(120s)
  var rng = random.new(seed)
  table = draw_table(edit rng)
  count = table.rows.size
  fields = parcel_fields(count)
  facts = known_values(count)
  source = table.source(["", "k"][rng.below(2)])
  rules = Rules.parse("{fields} {known_fields(count)} rule rate: {source}")
  split = rules.split(facts, min(draw_limit(edit rng, bits: 25), recommended_limit))
  sent = "{split.client}"

  // Most take less than 4 times their size, but rows of two shapes share less of their text.
  expect sent.size <= 20 * (fields.size + source.size) and split.server_checks == []

  received = ClientRules.parse(sent)
  by_hand = ClientRules.parse("{fields} from rate: {table.source()}")
  passed_on = ClientRules.parse("{by_hand}")
  for _ in 0..10 {
    parcel = draw_parcel(edit rng, count)
    entry = entry_of(parcel)
    expect rules.check(entry, facts).is_empty() == table.accepts(parcel)
    for client in [received, by_hand, passed_on] {
      expect client.check(entry).is_empty() == table.accepts(parcel)
    }
  }
}

// Making a table smaller to send mustn't make it harder to split.
test "a table of 70 rows splits completely under the recommended limit" {
  set_time_limit(120s)
  shape = each(Shape.band, :threshold, :corner, :slope, :country, :plan)
  text = "{parcel_fields(70)} {known_fields(70)} rule rate: {shape.rows(70, each("", "k"))}"
  expect Rules.parse(text).split(known_values(70), recommended_limit).is_complete
}

test "so does one of 40 known thresholds for a private cost" {
  rows = Shape.threshold.rows(40, "k").replace("price >=", "cost =")
  rules = Rules.parse("""
    {parcel_fields(40)} {known_fields(40)} private cost: number
    rule enough: price >= cost rule rate: {rows}
    """)

  expect rules.split(known_values(40), recommended_limit).is_complete
}
