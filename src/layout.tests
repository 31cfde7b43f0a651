import ./samples { dish_with, group, id, names, sides, sizes }

fn started(dish: Dish) -> Partial { partial.of_dish(dish) else panic("the dish can be ordered") }

fn outline(dish: Dish, order: Partial?) -> List<Text> {
  var counter = Counter()
  sections = arrange(dish, order else panic("a contradiction"), edit counter)
  sections.map(section => match section {
    :plain(plain) => "{plain.rule.min} to {plain.rule.max} of {names(dish, plain.rule.among)}"
    :combined(combined) => combined.offered.map(ids => names(dish, ids)).join(" / ")
  })
}

test "independent groups stay as they are, and nested ones are combined" {
  dish = dish_with([sizes(), group("Extras", 0, 9, ["Ham", "Egg"]), sides()].join(","))
  expect outline(dish, started(dish))
    == ["1 to 1 of Small Medium Large", "0 to 2 of Ham Egg", "Fries / Salad Ranch / Salad Oil"]
}

test "a price ties a choice to what it depends on, until that's decided" {
  ham = `Ham|"price": 1, "prices": [{"when": {"Size": ["Large"]}, "price": 2}]`
  dish = dish_with("{sizes()}, {group("Extras", 0, 2, [ham, "Egg"])}")
  expect outline(dish, started(dish))
    == ["Small / Small Ham / Medium / Medium Ham / Large / Large Ham", "0 to 1 of Egg"]
  expect outline(dish, started(dish).choose(id(dish, "Large"))) == ["0 to 2 of Ham Egg"]
  expect outline(dish, started(dish).choose(id(dish, "Ham")))
    == ["Small Ham / Medium Ham / Large Ham", "0 to 1 of Egg"]
}

test "a special price that changes nothing ties nothing" {
  ham = `Ham|"price": 1, "prices": [{"when": {"Size": ["Large"]}, "price": 1}]`
  dish = dish_with("{sizes()}, {group("Extras", 0, 1, [ham])}")
  expect outline(dish, started(dish)) == ["1 to 1 of Small Medium Large", "0 to 1 of Ham"]
}
