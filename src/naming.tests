import json
import ./convert { Settings }
import ./layout { Limits }
import ./model
import ./nested
import ./random_menu { last_names, options_in, random_dish }
import ./samples { flattened, group, numbered }

fn opening(name: Str, inner: Str) -> Text { "{name}|\"groups\": [{inner}]" }

test "a listing doesn't say that it has no peanuts while it sells some" {
  nuts = opening("Peanuts", numbered("Kind", 1, 1, 9))
  salad = opening("Salad", group("Topping", 0, 2, ["Seeds", "Egg", "Corn", "Feta", nuts]))
  sundae = opening("Sundae", group("Topping", 1, 1, ["Peanuts", "Fudge"]))
  groups = [group("Side", 1, 1, [salad]), group("Dessert", 1, 1, [sundae])]
  expect flattened(groups, 20, 12).listings.map(listing => listing.name)
    == ["Pizza (Salad (Peanuts), Sundae)", "Pizza (Salad, Sundae, no Salad Topping: Peanuts)"]
}

fn group_names(groups: [Text]) -> List<Text> {
  flattened(groups, 20, 12).listings[0].groups.map(each => each.name)
}

test "a group that's made from a choice says which half it's for" {
  chicken = opening("Chicken", group("Style", 1, 1, ["Grilled", "Fried"]))
  halves = [group("Left", 0, 2, ["Ham", chicken]), group("Right", 0, 2, ["Ham", chicken])]
  expect group_names(halves) == ["Left", "Left: Chicken", "Right", "Right: Chicken"]
}

test "a nested group says whose meal it's for" {
  pasta = opening("Pasta", group("Sauce", 1, 1, ["Pesto", "Tomato"]))
  expect group_names([group("Adult", 1, 1, [pasta]), group("Child", 1, 1, [pasta])])
    == ["Adult: Pasta Sauce", "Child: Pasta Sauce"]
}

type SmallLimit = Int where 1 <= it <= 8

// The proofs are about an option's `choices`, but a customer goes by its name.
test "a name says what the kitchen will make" (
  seed: u64,
  max_options: SmallLimit,
  max_listings: SmallLimit,
) {
  dish = random_dish(seed, has_unique_names: true)
  if model.old_orders(dish).is_empty() { return }

  settings = Settings { limits: Limits { max_options, max_listings }, max_reported: 1 }
  source = json.encode_deep(nested.Menu { dishes: [dish] })
  for listing in convert.convert(source, settings).menu.listings {
    for option in listing.groups.flat_map(group => group.options) {
      expect options_in(option.name) == last_names(option.choices)
    }

    orders = model.new_orders(listing).map(order => last_names(order.choices))
    mentioned = options_in(listing.name)
    expect last_names(listing.choices).all(name => mentioned.has(name))

    // A name such as "Dish (o1, no o2 or o3)" only says "no" of what no order has.
    (promised, _) = listing.name.cut_text("no ")
    expect options_in(promised).all(name => orders.any(order => order.has(name)))
    for denial in listing.name.split_text("no ").list()[1..] {
      expect not orders.any(order => order.has(options_in(denial.words().first() else "")[0]))
    }
  }
}
