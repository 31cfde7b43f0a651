import ./samples { dish_with, group, id }

// Returns the shape of what's left of a pizza once it has these toppings and lacks those.
fn left(has: [Str], lacks: [Str]) -> Shape {
  names: List<Str> = ["A", "B", "C", "D", "E", "F", "G"]
  doubles = names.reversed().map(name => "Double {name}|\"only_with\": \{\"T\": [\"{name}\"]}")
  groups = [group("T", 0, 3, names), group("Double", 0, 2, doubles.map(option => option[..]))]
  dish = dish_with(groups.join(","))

  var order = partial.of_dish(dish)
  for name in has { order = order?.choose(id(dish, name)) }
  of(order?.rule_out(lacks.map(name => id(dish, name))) else panic("that can be ordered"))
}

test "a shape goes by how many toppings are decided, and not by which" {
  expect left(["A"], ["B"]) == left(["F"], ["C"])
  expect left(["A"], ["B"]) != left(["A"], ["B", "C"])
  expect left(["A"], ["B"]) != left([], ["A", "B"])
  expect left(["A"], ["B"]) != left(["Double A"], ["B"])
}
