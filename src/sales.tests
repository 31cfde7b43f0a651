import random
import ./model
import ./random_menu { random_dish }
import ./samples { dish_with, group, names, sides, sizes }
import ./trial

fn mistake_in(entries: Str) -> Text {
  _ = parse("\{\"sales\": [\{\"dish\": \"Tea\"}, {entries}]}") catch e { return e.message }
  "none"
}

test "an entry has no choices and sold once, unless it says otherwise" {
  expect parse(`{"sales": [{"dish": "Tea"}, {"dish": "Tea", "count": 1000000000}]}`) == [
    Entry { dish: "Tea", choices: [], count: 1 },
    Entry { dish: "Tea", choices: [], count: 1_000_000_000 },
  ]
}

test "a mistake names its entry, counting from 1, and its field" {
  (entry, field) = each(
    (`{"count": 1}`, "dish"),
    (`{"dish": 7}`, "dish"),
    (`{"dish": "Tea", "count": 0}`, "count"),
    (`{"dish": "Tea", "count": 1000000001}`, "count"),
    (`{"dish": "Tea", "count": 1.5}`, "count"),
    (`{"dish": "Tea", "count": "2"}`, "count"),
    (`{"dish": "Tea", "count": null}`, "count"),
    (`{"dish": "Tea", "choices": null}`, "choices"),
    (`{"dish": "Tea", "choices": [1]}`, "choices"),
    (`{"dish": "Tea", "price": 2}`, "price"),
    (`{"dish": "Tea", "dish": "Tea"}`, "dish"),
  )

  expect mistake_in(entry).starts_with("sales entry 2: ") and mistake_in(entry).contains(field)
}

test "a file that isn't a list of sales is refused" {
  expect parse(each("", "[]", `{}`, `{"sales": [`, `{"sales": [], "x": 1}`)) fails InvalidSales {
    ..,
  }
}

test "an unknown field is named, even outside the entries" {
  expect parse(`{"sales": [], "month": 1}`) fails InvalidSales {
    message: `the sales: there is no field "month"`,
  }
}

fn pizza() -> Dish {
  dish_with([sizes(), sides(), group("Extras", 0, 2, ["Ham", "Egg"])].join(","))
}

fn entry(choices: [Str], count: Count = 1) -> Entry {
  Entry { dish: "Pizza", choices: choices.map(path => Text(path)), count }
}

test "entries for one order add up, in any sequence and with or without what's implied" {
  matched = match_up(
    [pizza()],
    [
      entry(["Side > Salad > Dressing > Oil", "Size > Large"], 2),
      entry(["Size > Small", "Side > Fries"]),
      entry(["Size > Large", "Side > Salad > Dressing > Oil", "Side > Salad"], 3),
    ],
  )

  expect matched.by_dish[0].map(sale => "{sale.count} {names(pizza(), sale.order)}")
    == ["5 Large Salad Oil", "1 Small Fries"]
  expect matched.skipped == []
}

test "an entry is skipped for the first reason that fits" {
  matched = match_up(
    [pizza()],
    [
      Entry { dish: "Calzone", choices: ["Size > Huge"] },
      entry(["Size > Small", "Size > Small", "Size > Huge", "Side > Rice"]),
      entry(["Side > Salad > Dressing"]),
      entry(["Size > Small", "Side > Fries", "Extras > Ham", "Extras > Ham"]),
      entry(["Size > Small", "Side > Salad"]),
      entry(["Size > Small", "Side > Fries", "Side > Salad > Dressing > Oil"]),
    ],
  )

  expect matched.by_dish[0] == []
  expect matched.skipped == [
    Skipped { number: 1, reason: :no_dish("Calzone") },
    Skipped { number: 2, reason: :no_choice("Size > Huge") },
    Skipped { number: 3, reason: :no_choice("Side > Salad > Dressing") },
    Skipped { number: 4, reason: :not_allowed },
    Skipped { number: 5, reason: :not_allowed },
    Skipped { number: 6, reason: :not_allowed },
  ]
}

test "an entry counts just if the model has its order" (seed: u64) {
  written = random_dish(seed, 8)
  dish = trial.read_dish(written)
  allowed = Set.of(model.old_orders(written).map(order => order.choices))
  paths = dish.choices.map(choice => choice.path)
  var rng = random.new(seed)
  for _ in 0..20 {
    choices = rng.sample(paths, rng.between(0, min(paths.size, 4)))
    implied = paths.filter(path => choices.any(given => "{given} > ".starts_with("{path} > ")))
    matched = match_up([dish], [Entry { dish: "Dish", choices }])
    expect matched.skipped.is_empty() == allowed.has(implied.sorted())
    expect matched.by_dish[0].map(sale => sale.order.map(id => dish.path(id)))
      == if matched.skipped.is_empty() { [implied] } else { [] }
  }
}
