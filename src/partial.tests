import ./samples { dish_with, group, id, names, sides, sizes, started }

fn pizza() -> Dish {
  extras = group("Extras", 0, 2, ["Ham", `Egg|"only_with": {"Size": ["Medium", "Large"]}`])
  dish_with([sizes(), extras, sides()].join(","))
}

fn part_names(dish: Dish, order: Partial?) -> List<Text> {
  (order else panic("a contradiction")).parts().map(part => names(dish, part.open))
}

test "choices that depend on each other are in one part" {
  dish = pizza()
  expect part_names(dish, started(dish))
    == ["Small Medium Large Egg", "Ham", "Fries Salad Ranch Oil"]
  expect started(dish).parts([[id(dish, "Ham"), id(dish, "Oil")]]).size == 2
}

test "a decision decides what it forces" {
  dish = pizza()
  ranch = started(dish).choose(id(dish, "Ranch")) else panic("ranch can be ordered")
  expect names(dish, ranch.chosen) == "Salad Ranch"
  expect ranch.has_any([id(dish, "Fries"), id(dish, "Oil")]) == false
  expect ranch.has_any([id(dish, "Ham")]) is none
  expect part_names(dish, ranch.choose(id(dish, "Small"))) == ["Ham"]
  expect ranch.rule_out([0, 1, 2]) is none
}

test "a condition is dropped once every size that's left meets it" {
  dish = pizza()
  bigger = started(dish).rule_out([id(dish, "Small")])
  expect part_names(dish, bigger) == ["Medium Large", "Ham", "Egg", "Fries Salad Ranch Oil"]
  expect bigger?.has_any([id(dish, "Medium"), id(dish, "Large")]) == true
}
