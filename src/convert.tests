import json
import ./model
import ./random_menu { random_dish }
import ./samples { group, menu_with, numbered, sides, sizes }

// Returns a line for each listing, followed by one for each of its groups.
fn outline(groups: [Text]) -> List<Text> {
  var lines = List<Text>()
  for listing in convert(menu_with(groups.join(","))).listings {
    lines.push("{listing.name} {listing.price}{notes(listing.allergens)}")
    for each in listing.groups {
      options = each.options.map(option => "{option.name} {option.price}{notes(option.allergens)}")
      lines.push("{each.name} {each.min}-{each.max}: {options.join("; ")}")
    }
  }

  lines
}

fn notes(allergens: [Text]) -> Text { allergens.map(note => " !{note}").join("") }

test "a salad is combined with its dressing, and keeps the notes of both" {
  expect outline([sizes(), sides()]) == [
    "Pizza 10.00",
    "Size 1-1: Small 0.00; Medium 2.00; Large 4.00",
    "Side 1-1: Fries 0.00; Salad (Ranch) 1.00 !celery !milk; Salad (Oil) 1.25 !celery",
  ]
}

test "an optional extra with choices of its own gets an optional group" {
  chicken = `Chicken|"groups": [` + group("Style", 1, 1, ["Grilled", "Fried"]) + "]"
  expect outline([group("Extras", 0, 3, ["Ham", chicken, "Egg"])]) == [
    "Pizza 10.00",
    "Extras 0-2: Ham 0.00; Egg 0.00",
    "Chicken 0-1: Chicken (Grilled) 0.00; Chicken (Fried) 0.00",
  ]
}

test "choices with the same name are told apart by their groups" {
  right = group("Right", 1, 1, ["Ham", `Egg|"not_with": {"Left": ["Egg"]}`])
  expect outline([group("Left", 1, 1, ["Ham", "Egg"]), right])[1]
    == "Left and Right 1-1: Left: Ham, Right: Ham 0.00; Left: Ham, Right: Egg 0.00; "
      + "Left: Egg, Right: Ham 0.00"
}

test "a dish that nobody could order is refused" {
  apart = `|"not_with": {"B": ["B1", "B2"]}`
  expect convert(
    menu_with("{numbered("A", 1, 1, 2, apart)}, {numbered("B", 1, 1, 2)}")
  ) fails InvalidMenu { message: "Pizza: its rules allow no order at all" }
}

fn compare_with_model(seed: u64) {
  dish = random_dish(seed)
  source = json.encode_deep(nested.Menu { dishes: [dish] })
  before = Set.of(model.old_orders(dish))
  if before.is_empty() {
    expect convert(source) fails InvalidMenu { message: "Dish: its rules allow no order at all" }
    return
  }

  listings = json.decode<flat.Menu>(convert(source).to_json()).listings
  after = listings.flat_map(listing => model.new_orders(listing))
  expect Set.of(after) == before
  expect after.size == before.size
}

test "the new menu has the old one's orders, prices and notes, each once" (seed: u64) {
  compare_with_model(seed)
}
