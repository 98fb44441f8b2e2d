// Guides lists that depend on each other, of up to thousands of options, and compares the choices
// with a plain lookup.

import random { Rng }
import saferules { Rules, Values, recommended_limit }
import ./support/inputs { options }

// The ways to say which cities each country has.
type Style = forward | backward | table | alternatives

// City i is in the country `owners[i]`, and each country has some.
fn rules_for(style: Style, owners: [Int], countries: Size) -> Text {
  var cities = List.filled_by(countries, _ => List<Text>())
  for city, owner in owners { cities[owner].push("c{city}") }
  rows = List.filled_by(countries, n => {
    (country, city) = ("country is o{n}", "city in [{cities[n].join(", ")}]")
    match style {
      :forward => "rule r{n}: if {country} then {city}"
      :backward => "rule r{n}: if {city} then {country}"
      :table => "if {country} then {city}"
      :alternatives => "{country} and {city}"
    }
  })

  match style {
    :forward | :backward => rows.join(" ")
    :table => "rule r: {rows.join(" else ")}"
    :alternatives => "rule r: {rows.join(" or ")}"
  }
}

fn draw_choice(edit rng: Rng, count: Size) -> Int? {
  if rng.below(2) == 0 { none } else { some(rng.below(count)) }
}

test "one list that depends on another is guided exactly, however it's written" (seed: u64) {
  set_time_limit(120s)
  var rng = random.new(seed)
  (countries, each_has) = (1 + rng.below(60), 1 + rng.below(60))
  var owners = List.filled_by(countries * each_has, city => city / each_has)
  if rng.below(2) == 0 { rng.shuffle(edit owners) }

  var fields: List<Text> = [
    "public country: {options("o", 0, countries)}",
    "public city: {options("c", 0, owners.size)}",
  ]
  rng.shuffle(edit fields)
  rules = rules_for(Style.all[rng.below(Style.all.size)], owners, countries)
  client = Rules.parse("{fields.join(" ")} {rules}").split(Values(), recommended_limit).client

  country = draw_choice(edit rng, countries)
  city = draw_choice(edit rng, owners.size)
  var draft = Values()
  if country is some(n) { draft["country"] = "o{n}" }
  if city is some(n) { draft["city"] = "c{n}" }

  guidance = client.guide(draft, recommended_limit)
  expect guidance.is_complete
  expect guidance.is_dead_end == (country is some(n) and city is some(i) and owners[i] != n)

  open_countries =
    List.filled_by(countries, n => n).filter(n => city.map(i => owners[i] == n) else true)
  open_cities =
    List.filled_by(owners.size, i => i).filter(i => country is none or country == owners[i])
  expect guidance.choices["country"] == :options(open_countries.map(n => "o{n}"))
  expect guidance.choices["city"] == :options(open_cities.map(i => "c{i}"))
}
