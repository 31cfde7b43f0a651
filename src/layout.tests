import ./samples { dish_with, group, id, names, numbered, sides, sizes, started }

fn outline(dish: Dish, order: Partial?, limit: Limit = 20) -> List<Text> {
  var counter = Counter()
  sections = arrange(dish, order else panic("a contradiction"), limit, edit counter)
  sections.map(section => match section {
    :plain(plain) => plain.shares
      .map(share => { "{share.min} to {share.max} of {names(dish, share.among)}" })
      .join(", ")
    :combined(combined) => combined.offered(edit counter).map(ids => names(dish, ids)).join(" / ")
  })
}

test "independent groups stay as they are, and nested ones are combined" {
  dish = dish_with([sizes(), group("Extras", 0, 9, ["Ham", "Egg"]), sides()].join(","))
  expect outline(dish, started(dish))
    == ["1 to 1 of Small Medium Large", "0 to 2 of Ham Egg", "Fries / Salad Ranch / Salad Oil"]
}

test "a price ties a choice to what it depends on, until that's decided" {
  ham = `Ham|"price": 1, "prices": [{"when": {"Size": ["Large"]}, "price": 2}]`
  dish = dish_with("{sizes()}, {group("Extras", 0, 2, [ham, "Egg"])}")
  expect outline(dish, started(dish))
    == ["Small / Small Ham / Medium / Medium Ham / Large / Large Ham", "0 to 1 of Egg"]
  expect outline(dish, started(dish).choose(id(dish, "Large"))) == ["0 to 2 of Ham Egg"]
  expect outline(dish, started(dish).choose(id(dish, "Ham")))
    == ["Small Ham / Medium Ham / Large Ham", "0 to 1 of Egg"]
}

test "a special price that changes nothing ties nothing" {
  ham = `Ham|"price": 1, "prices": [{"when": {"Size": ["Large"]}, "price": 1}]`
  dish = dish_with("{sizes()}, {group("Extras", 0, 1, [ham])}")
  expect outline(dish, started(dish)) == ["1 to 1 of Small Medium Large", "0 to 1 of Ham"]
}

test "a long group is shared out, along with its minimum and maximum" {
  any_number = dish_with(numbered("T", 0, 5, 5))
  expect outline(any_number, started(any_number), 2)
    == ["0 to 2 of T1 T2, 0 to 2 of T3 T4, 0 to 1 of T5"]

  up_to_three = dish_with(numbered("T", 1, 3, 5))
  expect outline(up_to_three, started(up_to_three), 4) == ["1 to 2 of T1 T2 T3, 0 to 1 of T4 T5"]

  just_one = dish_with(numbered("T", 1, 1, 5))
  expect outline(just_one, started(just_one), 3) == ["1 to 1 of T1 T2 T3"]
}

test "when combinations have to go, each choice keeps its simplest one" {
  dearer = `|"prices": [{"when": {"Size": ["Large"]}, "price": 2}]`
  dish = dish_with("{sizes()}, {numbered("T", 0, 3, 3, dearer)}")
  expect outline(dish, started(dish), 7)
    == ["Small / Small T1 / Small T2 / Small T3 / Medium / Medium T1 / Large"]
}

test "choosing nothing doesn't count toward the limit" {
  chicken = `Chicken|"groups": [` + group("Style", 1, 1, ["Grilled", "Fried"]) + "]"
  dish = dish_with(group("Extras", 0, 1, [chicken]))
  expect outline(dish, started(dish), 2) == [" / Chicken Grilled / Chicken Fried"]
}
