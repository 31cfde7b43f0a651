import ./samples { dish_with, group, sizes, started }

test "the first price that applies is charged" {
  ham = `
    Ham|"price": 1, "prices": [
      {"when": {"Size": ["Large"], "Crust": ["Deep"]}, "price": 3},
      {"when": {"Size": ["Medium", "Large"]}, "price": 2}]
    `

  crusts = group("Crust", 1, 1, ["Thin", "Deep"])
  dish = dish_with([sizes(), crusts, group("Extras", 0, 1, [ham])].join(","))
  order = started(dish)
  choice = dish.choices[5]
  expect deciders(choice, order) == [[2], [4], [1, 2]]
  expect price(choice, order, [2, 4]) == 300
  expect price(choice, order, [2, 3]) == 200
  expect price(choice, order, [0, 4]) == 100

  thin_and_bigger = order.rule_out([0, 4]) else panic("that's possible")
  expect deciders(choice, thin_and_bigger).is_empty()
  expect price(choice, thin_and_bigger, []) == 200
}
