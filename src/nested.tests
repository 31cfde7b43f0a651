fn with_groups(groups: Str) -> Text {
  `{"dishes": [{"name": "Pizza", "price": 9.5, "groups": [` + groups + "]}]}"
}

fn with_options(options: Str) -> Text {
  with_groups(`{"name": "Extras", "min": 0, "max": 2, "options": [` + options + "]}")
}

fn refusal(source: Str) -> Text {
  _ = read(parse(source)) catch e { return e.message }
  "accepted"
}

test "nesting and conditions become rules" {
  options = `
    {"name": "Ham", "price": 1, "not_with": {"Extras": ["Salad"]},
     "prices": [{"when": {"Extras > Salad > Dressing": ["Ranch"]}, "price": 0.75}]},
    {"name": "Salad", "groups": [
      {"name": "Dressing", "min": 1, "max": 5, "options": [{"name": "Ranch"}]}]}
    `

  dish = read(parse(with_options(options)))[0]
  expect dish.cents == 950
  expect dish.path(2) == "Extras > Salad > Dressing > Ranch"
  expect dish.choices[0].special_prices == [SpecialPrice { needs: [[2]], cents: 75 }]
  expect dish.rules == [
    Rule { trigger: 2, among: [1], min: 1, max: 1 },
    Rule { trigger: 1, among: [2], min: 1, max: 1 },
    Rule { trigger: none, among: [0, 1], min: 0, max: 2 },
    Rule { trigger: 0, among: [1], min: 0, max: 0 },
  ]
}

test "a misspelled field or a bad value is refused" {
  expect refusal(with_options(`{"name": "Ham", "alergens": ["soy"]}`)).contains("alergens")
  expect refusal(with_options(`{"name": "Ham", "price": -1}`)).contains("can't be negative")
  expect refusal(with_options(`{"name": "Ham", "price": 1.005}`)).contains("options[0].price")
  expect refusal(with_options(`{"name": " "}`)).contains("not blank")
  expect refusal(with_options(`{"name": "A\nB"}`)).contains("one line")
  expect refusal(with_options(`{"name": "Ham", "price": 92233720368547758.07}`))
    == "Pizza: the prices are too large to add up"
}

fn with_short_names(value: Str) -> Text {
  with_groups(
    `{"name": "A", "min": 0, "max": 1, "options": [{"name": "Ham"}], "short_names": ` + value + "}"
  )
}

test "short_names is true or false, and false if it's left out" {
  expect read(parse(with_short_names("true")))[0].groups[0].has_short_names
  expect not read(parse(with_short_names("false")))[0].groups[0].has_short_names
  expect not read(parse(with_options(`{"name": "Ham"}`)))[0].groups[0].has_short_names
  expect refusal(with_short_names(each("null", "0", "1", `"true"`, `""`, "[]", "\{}")))
    .contains("groups[0].short_names")
}

test "a field that's given twice, or as null, is refused rather than dropped" {
  fields = each(
    `"allergens": ["soy"], "allergens": []`,
    `"allergens": null`,
    `"price": null`,
    `"not_with": {"Extras": ["Egg"], "Extras": ["Bun"]}`,
  )

  options = `{"name": "Egg"}, {"name": "Bun"}, {"name": "Ham"`
  expect refusal(with_options(options + "}")) == "accepted"
  expect refusal(with_options("{options}, {fields}}")) != "accepted"
}

test "two options can't have the same path, even if their names differ" {
  salad = `
    {"name": "Salad", "groups": [
      {"name": "Dressing", "min": 0, "max": 1, "options": [{"name": "Oil"}]}]}
    `

  expect refusal(with_options(salad + `, {"name": "Salad > Dressing > Oil"}`))
    == "Pizza: Extras > Salad > Dressing > Oil: this name is used twice"
}

test "a condition has to name other options that exist" {
  expect refusal(with_options(`{"name": "Ham", "only_with": {"Size": ["Large"]}}`))
    == `Pizza: Extras > Ham: there is no group "Size"`
  expect refusal(with_options(`{"name": "Ham", "not_with": {"Extras": ["Egg"]}}`))
    == `Pizza: Extras > Ham: "Extras" has no option "Egg"`
  expect refusal(with_options(`{"name": "Ham", "not_with": {"Extras": ["Ham"]}}`))
    == "Pizza: Extras > Ham: an option can't depend on itself"
  expect refusal(with_options(`{"name": "Ham", "only_with": {"Extras": []}}`))
    == `Pizza: Extras > Ham: a condition names no option of "Extras"`
  expect refusal(with_options(`{"name": "Ham", "prices": [{"when": {}, "price": 1}]}`))
    == `Pizza: Extras > Ham: a price's "when" names no group`
}

test "a group has to be possible to fill" {
  options = `"options": [{"name": "Ham"}]}`
  expect refusal(with_options("")) == "Pizza: Extras: the group has no options"
  expect refusal(with_groups(`{"name": "A", "min": 0, "max": 0, ` + options))
    == "Pizza: A: max must be at least 1"
  expect refusal(with_groups(`{"name": "A", "min": 2, "max": 1, ` + options))
    == "Pizza: A: min is above max"
  expect refusal(with_groups(`{"name": "A", "min": 2, "max": 2, ` + options))
    == "Pizza: A: min is above the number of options"
}

test "a name can't be used twice" {
  expect refusal(with_options(`{"name": "Ham"}, {"name": "Ham"}`))
    == "Pizza: Extras > Ham: this name is used twice"
  expect refusal(`{"dishes": [{"name": "Tea", "price": 1}, {"name": "Tea", "price": 2}]}`)
    == "Tea: two dishes have this name"
}
