import ./flat
import ./model
import ./random_menu { random_dish }
import ./reader { paths_of, read_line, read_listing, read_option, read_title, title_in }
import ./samples {
  SmallLimit, converted, dish_with, flattened, group, numbered, report_lines, short, sizes, within,
}
import ./trial { convert_dish, if_orderable }

fn opening(name: Str, inner: Str) -> Text { "{name}|\"groups\": [{inner}]" }

fn dearer_with(group_name: Str, option: Str) -> Text {
  `|"prices": [{"when": {"` + group_name + `": ["` + option + `"]}, "price": 1}]`
}

fn listing_names(groups: [Text]) -> List<Text> {
  flattened(groups, 20, 12).listings.map(listing => listing.name)
}

// Returns the title of the first group, and then the names of its options.
fn first_group(groups: [Text]) -> List<Text> {
  first = flattened(groups, 20, 1).listings[0].groups[0]
  [first.name] + first.options.map(option => option.name)
}

fn fries_or_salad() -> Text {
  salad = opening("Salad", group("Leave out", 0, 2, ["Walnuts", "Feta"]))
  group("Side", 1, 1, ["Fries", salad])
}

test "a salad without walnuts isn't named as if it had them" {
  expect first_group([fries_or_salad()]) == [
    "Side",
    "Fries",
    "Salad",
    "Salad (Leave out: Walnuts)",
    "Salad (Leave out: Walnuts, Feta)",
    "Salad (Leave out: Feta)",
  ]

  expect report_lines(converted([fries_or_salad()], within(4, 1)))[2..4] == [
    `    - any with 1 removed combination for "Side":`,
    "        Salad (Leave out: Walnuts, Feta)",
  ]
}

test "the listing with cheese doesn't say that it has none" {
  extras = numbered("Extra", 0, 3, 3, dearer_with("Leave out", "Cheese"))
  expect listing_names([group("Leave out", 0, 2, ["Cheese", "Onion"]), extras])
    == ["Pizza (Leave out: not Cheese)", "Pizza (Leave out: Cheese)"]
}

test "a combined option says what its yes or no is about" {
  size = group("Size", 1, 1, ["Single", "Double" + dearer_with("Add cheese", "Yes")])
  expect first_group([group("Add cheese", 1, 1, ["Yes", "No"]), size]) == [
    "Add cheese and Size",
    "Add cheese: Yes; Size: Single",
    "Add cheese: Yes; Size: Double",
    "Add cheese: No; Size: Single",
    "Add cheese: No; Size: Double",
  ]
}

test "a listing doesn't say that it has no peanuts while it sells some" {
  nuts = opening("Peanuts", numbered("Kind", 1, 1, 9))
  salad = opening("Salad", group("Topping", 0, 2, ["Seeds", "Egg", "Corn", "Feta", nuts]))
  sundae = opening("Sundae", group("Topping", 1, 1, ["Peanuts", "Fudge"]))
  groups = [group("Side", 1, 1, [salad]), group("Dessert", 1, 1, [sundae])]
  expect listing_names(groups) == [
    "Pizza (Side: Salad (Topping: Peanuts); Dessert: Sundae)",
    "Pizza (Side: Salad; Dessert: Sundae; Side: Salad Topping: not Peanuts)",
  ]
}

fn group_names(groups: [Text]) -> List<Text> {
  flattened(groups, 20, 12).listings[0].groups.map(each => each.name)
}

test "a group that's made from a choice says which half it's for" {
  chicken = opening("Chicken", group("Style", 1, 1, ["Grilled", "Fried"]))
  halves: List<Text> = [
    group("Left", 0, 2, ["Ham", chicken]),
    group("Right", 0, 2, ["Ham", chicken]),
  ]
  expect group_names(each(halves, halves.map(half => short(half))))
    == ["Left", "Left: Chicken", "Right", "Right: Chicken"]
}

test "a nested group says whose meal it's for" {
  pasta = opening("Pasta", group("Sauce", 1, 1, ["Pesto", "Tomato"]))
  meals: List<Text> = [group("Adult", 1, 1, [pasta]), group("Child", 1, 1, [pasta])]
  expect group_names(each(meals, meals.map(meal => short(meal))))
    == ["Adult: Pasta Sauce", "Child: Pasta Sauce"]
}

test "a listing gives a group once for its alternatives, unless it has short names" {
  toppings = numbered("T", 0, 3, 3, dearer_with("Size", "Large"))
  expect listing_names([sizes(), toppings])
    == ["Pizza (Size: Small or Medium)", "Pizza (Size: Large)"]
  expect listing_names([short(sizes()), toppings]) == ["Pizza (Small or Medium)", "Pizza (Large)"]

  side = group("Side", 0, 1, ["Fries", "Rice", "Soup", "Salad"])
  extras = numbered("T", 0, 5, 5, `|"prices": [{"when": {"Side": ["Soup", "Salad"]}, "price": 1}]`)
  expect listing_names([side, extras])[0] == "Pizza (Side: not Soup or Salad)"
  expect listing_names([short(side), extras])[0] == "Pizza (no Soup or Salad)"
}

test "short names don't pass to the groups inside, or to those outside" {
  expect first_group([short(fries_or_salad())]) == first_group([fries_or_salad()])

  dressing = short(group("Dressing", 1, 1, ["Ranch", "Oil"]))
  salad = opening("Salad", "{dressing}, {group("Leave out", 0, 1, ["Feta"])}")
  expect first_group([group("Extras", 0, 2, [salad, "Egg"])]) == [
    "Extras: Salad",
    "Salad (Ranch)",
    "Salad (Ranch; Leave out: Feta)",
    "Salad (Oil)",
    "Salad (Oil; Leave out: Feta)",
  ]
}

test "semicolons separate the parts of a name if any begins with a group" {
  peanuts = group("Leave out", 0, 1, ["Peanuts"])
  size = short(group("Size", 1, 1, ["Small", `Large|"not_with": {"Leave out": ["Peanuts"]}`]))
  expect first_group([peanuts, size])
    == ["Leave out: Peanuts; Size", "Leave out: Peanuts; Small", "Small", "Large"]
  expect first_group([short(peanuts), size])
    == ["Peanuts and Size", "Peanuts, Small", "Small", "Large"]
}

test "a group is given once even if a nested choice comes between its own" {
  chicken = opening("Chicken", group("Style", 1, 1, ["Grilled"]))
  extras = group("Extras", 0, 3, ["Ham", chicken, "Egg"])
  ids: List<Id> = [0, 2, 3]
  long = dish_with(extras)
  expect combination(long, ids, all_choices(long)) == "Extras: Ham, Egg; Style: Grilled"
  brief = dish_with(short(extras))
  expect combination(brief, ids, all_choices(brief)) == "Ham; Style: Grilled; Egg"
}

test "a listing names what it has, and then what it lacks" {
  dish = dish_with("{group("Extras", 0, 3, ["Egg", "Ham", "Corn"])}, {short(sizes())}")
  scope = Partial { chosen: [1, 5], open: [2], rules: [] }
  expect listing_name(dish, scope, asked: [0, 1, 5], offered: [2]) == ListingName {
    text: "Pizza (Extras: Ham; Large; Extras: not Egg)",
    terms: [between([1, 5], 2, 2), between([0], 0, 0)],
  }
}

test "a namesake brings back the group of the short names beside it" {
  left = short(group("Left", 0, 3, ["Egg", "Ham", "Corn"]))
  dish = dish_with("{left}, {short(group("Right", 0, 1, ["Ham"]))}")
  expect combination(dish, [0, 2], all_choices(dish)) == "Egg, Corn"
  expect combination(dish, [0, 1], all_choices(dish)) == "Left: Egg, Ham"
  denied = Narrowed { group: 0, ids: [0, 1], are_denied: true }
  expect alternatives(dish, denied).0.text == "Left: not Egg or Ham"
}

// The proofs are about an option's `choices`, but a customer goes by its name.
test "a name says what the kitchen will make" (
  seed: u64,
  max_options: SmallLimit,
  max_listings: SmallLimit,
) {
  drawn = trial.draw(seed, has_sales: each(false, true), has_unique_names: true) else return
  conversion = drawn.converted(within(max_options, max_listings, max_reported: 1))
  for listing in conversion.menu.listings {
    ordered = Set.of(model.new_orders(listing).flat_map(order => order.choices))
    check_listing(conversion.reports[0].dish, listing, ordered.keys())
  }
}

// Expects each name to mention just the choices that it stands for. A listing's name only denies
// what no order has, and only promises what some order has, where `ordered` has the choices of
// all its orders.
fn check_listing(dish: Dish, listing: flat.MenuListing, ordered: [Text]) {
  for each in listing.groups {
    titled = read_title(dish, each.name)
    for option in each.options {
      expect paths_of(read_option(dish, option.name, titled)) == option.choices.sorted()
    }
  }

  clauses = read_listing(dish, listing.name)
  promised = clauses.filter(clause => clause.needs is not :not_any).flat_map(each => each.paths())
  denied = clauses.filter(clause => clause.needs is :not_any).flat_map(each => each.paths())
  expect listing.choices.all(path => promised.has(path))
  expect promised.all(path => ordered.has(path)) and not denied.any(path => ordered.has(path))
}

test "no name in the new menu or the report gives a choice without its group" (
  seed: u64,
  max_options: SmallLimit,
  max_listings: SmallLimit,
) {
  written = random_dish(seed, 20, has_unique_names: true, short_share: each(0.0, 0.5))
  settings = within(max_options, max_listings, max_reported: 8)
  conversion = if_orderable(() => convert_dish(written, settings)) else return
  dish = conversion.reports[0].dish
  var mentions = List<reader.Mention>()
  for listing in conversion.menu.listings {
    mentions += read_listing(dish, listing.name).flat_map(clause => clause.mentions)
    for each in listing.groups {
      titled = read_title(dish, each.name)
      mentions += titled + each.options.flat_map(option => read_option(dish, option.name, titled))
    }
  }

  var titled = List<reader.Mention>()
  for line in report_lines(conversion) {
    if title_in(line) is some(title) { titled = read_title(dish, title) }
    mentions += if is_combination(line) {
      read_option(dish, line, titled)
    } else {
      read_line(dish, line)
    }
  }

  expect mentions.filter(mention => not mention.gives_its_group(dish)) == []
}

fn is_combination(line: Str) -> Bool {
  line.starts_with("        ") and not line.contains(" more: ")
}

// The groups of a random dish all draw on the same few names, at every depth.
test "a name in the new menu or the report can mean only one thing" (
  seed: u64,
  max_options: SmallLimit,
  max_listings: SmallLimit,
) {
  settings = within(max_options, max_listings, max_reported: 8)
  conversion = if_orderable(() => convert_dish(random_dish(seed, 20), settings)) else return
  dish = conversion.reports[0].dish
  for listing in conversion.menu.listings {
    options = listing.groups.flat_map(each => each.options)
    check_listing(dish, listing, listing.choices + options.flat_map(option => option.choices))
  }

  printed = report_lines(conversion).filter(line => is_combination(line))
  var at = 0
  for removal in conversion.reports[0].listings.flat_map(told => told.removals) {
    :combinations(unoffered) = removal else continue
    titled = read_title(dish, unoffered.group.name)
    for ids in unoffered.listed {
      expect paths_of(read_option(dish, printed[at], titled))
        == ids.map(id => dish.path(id)).sorted()
      at += 1
    }
  }
}
