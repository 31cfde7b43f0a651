import ./dish { Dish }
import ./samples { dish_with, group, names, numbered, sides, sizes }

fn started(dish: Dish) -> Partial { partial.of_dish(dish) else panic("the dish can be ordered") }

fn order_count(groups: Str) -> Text {
  var counter = Counter()
  counter.count(started(dish_with(groups))).decimal()
}

test "orders are counted exactly, however many there are" {
  expect order_count("") == "1"
  expect order_count("{sizes()}, {sides()}") == "9"
  expect order_count(numbered("Top", 2, 3, 5)) == "20"
  expect order_count("{sizes()}, {numbered("Top", 0, 70, 70)}") == "3541774862152233910272"
}

test "nested groups under a shared maximum are counted without visiting each order" {
  amount = `|"groups": [` + group("Amount", 1, 1, ["Light", "Extra"]) + "]"

  // This is 3^40, less the 2^40 orders that have every topping.
  expect order_count(numbered("Top", 0, 39, 40, amount)) == "12157664359545301025"
}

test "combinations are listed with the simplest first" {
  dish = dish_with("{sides()}, {group("Extras", 0, 1, ["Ham"])}")
  var counter = Counter()
  expect counter.simplest(started(dish), 99).map(ids => names(dish, ids))
    == ["Fries", "Fries Ham", "Salad Ranch", "Salad Oil", "Salad Ranch Ham", "Salad Oil Ham"]
  expect counter.simplest(started(dish), 2).size == 2
}

test "a contradiction that only a search finds leaves no combinations" {
  apart = `|"not_with": {"B": ["B1", "B2"]}`
  order = started(dish_with("{numbered("A", 1, 1, 2, apart)}, {numbered("B", 1, 1, 2)}"))
  var counter = Counter()
  expect counter.count(order).is_zero()
  expect counter.simplest(order, 5).is_empty()
}
