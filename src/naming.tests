import json
import ./convert { Settings }
import ./dish { Group }
import ./flat
import ./layout { Limits }
import ./model
import ./nested
import ./random_menu { last_names, options_in, random_dish }
import ./report
import ./samples { flattened, group, numbered }

fn opening(name: Str, inner: Str) -> Text { "{name}|\"groups\": [{inner}]" }

fn dearer_with(group_name: Str, option: Str) -> Text {
  `|"prices": [{"when": {"` + group_name + `": ["` + option + `"]}, "price": 1}]`
}

fn listing_names(groups: [Text]) -> List<Text> {
  flattened(groups, 20, 12).listings.map(listing => listing.name)
}

// Returns the title of the first group, and then the names of its options.
fn first_group(groups: [Text]) -> List<Text> {
  first = flattened(groups, 20, 1).listings[0].groups[0]
  [first.name] + first.options.map(option => option.name)
}

fn fries_or_salad() -> Text {
  salad = opening("Salad", group("Leave out", 0, 2, ["Walnuts", "Feta"]))
  group("Side", 1, 1, ["Fries", salad])
}

test "a salad without walnuts isn't named as if it had them" {
  expect first_group([fries_or_salad()]) == [
    "Side",
    "Fries",
    "Salad",
    "Salad (Leave out: Walnuts)",
    "Salad (Leave out: Walnuts, Feta)",
    "Salad (Leave out: Feta)",
  ]

  expect report.to_text([flattened([fries_or_salad()], 4, 1).report]).lines()[2..4] == [
    `    - any with 1 removed combination for "Side":`,
    "        Salad (Leave out: Walnuts, Feta)",
  ]
}

test "the listing with cheese doesn't say that it has none" {
  extras = numbered("Extra", 0, 3, 3, dearer_with("Leave out", "Cheese"))
  expect listing_names([group("Leave out", 0, 2, ["Cheese", "Onion"]), extras])
    == ["Pizza (Leave out: not Cheese)", "Pizza (Leave out: Cheese)"]
}

test "a combined option says what its yes or no is about" {
  size = group("Size", 1, 1, ["Single", "Double" + dearer_with("Add cheese", "Yes")])
  expect first_group([group("Add cheese", 1, 1, ["Yes", "No"]), size]) == [
    "Add cheese and Size",
    "Add cheese: Yes; Size: Single",
    "Add cheese: Yes; Size: Double",
    "Add cheese: No; Size: Single",
    "Add cheese: No; Size: Double",
  ]
}

test "a listing doesn't say that it has no peanuts while it sells some" {
  nuts = opening("Peanuts", numbered("Kind", 1, 1, 9))
  salad = opening("Salad", group("Topping", 0, 2, ["Seeds", "Egg", "Corn", "Feta", nuts]))
  sundae = opening("Sundae", group("Topping", 1, 1, ["Peanuts", "Fudge"]))
  groups = [group("Side", 1, 1, [salad]), group("Dessert", 1, 1, [sundae])]
  expect flattened(groups, 20, 12).listings.map(listing => listing.name)
    == ["Pizza (Salad (Peanuts), Sundae)", "Pizza (Salad, Sundae, no Salad Topping: Peanuts)"]
}

fn group_names(groups: [Text]) -> List<Text> {
  flattened(groups, 20, 12).listings[0].groups.map(each => each.name)
}

test "a group that's made from a choice says which half it's for" {
  chicken = opening("Chicken", group("Style", 1, 1, ["Grilled", "Fried"]))
  halves = [group("Left", 0, 2, ["Ham", chicken]), group("Right", 0, 2, ["Ham", chicken])]
  expect group_names(halves) == ["Left", "Left: Chicken", "Right", "Right: Chicken"]
}

test "a nested group says whose meal it's for" {
  pasta = opening("Pasta", group("Sauce", 1, 1, ["Pesto", "Tomato"]))
  expect group_names([group("Adult", 1, 1, [pasta]), group("Child", 1, 1, [pasta])])
    == ["Adult: Pasta Sauce", "Child: Pasta Sauce"]
}

type SmallLimit = Int where 1 <= it <= 8

// The proofs are about an option's `choices`, but a customer goes by its name.
test "a name says what the kitchen will make" (
  seed: u64,
  max_options: SmallLimit,
  max_listings: SmallLimit,
) {
  dish = random_dish(seed, has_unique_names: true)
  if model.old_orders(dish).is_empty() { return }

  settings = Settings { limits: Limits { max_options, max_listings }, max_reported: 1 }
  source = json.encode_deep(nested.Menu { dishes: [dish] })
  for listing in convert.convert(source, settings).menu.listings {
    for option in listing.groups.flat_map(group => group.options) {
      expect options_in(option.name) == last_names(option.choices)
    }

    orders = model.new_orders(listing).map(order => last_names(order.choices))
    mentioned = options_in(listing.name)
    expect last_names(listing.choices).all(name => mentioned.has(name))

    // A name such as "Dish (o1, no o2 or o3)" only says "no" of what no order has.
    (promised, _) = listing.name.cut_text("no ")
    expect options_in(promised).all(name => orders.any(order => order.has(name)))
    for denial in listing.name.split_text("no ").list()[1..] {
      expect not orders.any(order => order.has(options_in(denial.words().first() else "")[0]))
    }
  }
}

fn is_group(word: Str) -> Bool { word.starts_with("G") }

// Reads a name as a customer would, who takes each choice to be from the group that's in front of
// it. That's `heading` at the start, and a semicolon or a bracket ends it. The dish's options must
// have unique names.
fn check_groups_are_given(dish: Dish, name: Str, heading: Text? = none) {
  var headings: List<Text?> = [heading]
  spaced = name.replace(" >", ":").replace("(", " ( ").replace(")", " ) ").replace(";", " ; ")
  for word in spaced.split_in(ascii_set(` ,"`)) {
    depth = headings.size - 1
    if word == "(" {
      headings.push(none)
    } else if word == ")" {
      headings.truncate(depth)
    } else if word == ";" or is_group(word) {
      headings[depth] = word.strip_suffix(":").map(given => Text(given))
    } else if options_in(word) is [option] {
      own = dish.groups[dish.choices[samples.id(dish, option)].group]
      expect headings[depth] == own.name or (headings[depth] is none and own.has_short_names)
    }
  }
}

// Returns the old group that a title's options are listed under, if it names just one.
fn listed_under(title: Str) -> Text? {
  if title.contains(";") or title.contains(" and ") { return none }
  Text((try title.words().filter(word => is_group(word)).last()).trim_suffix(":"))
}

test "no name in the new menu or the report gives a choice without its group" (
  seed: u64,
  max_options: SmallLimit,
  max_listings: SmallLimit,
) {
  written = random_dish(seed, 20, has_unique_names: true, short_share: each(0.0, 0.5))
  source = json.encode_deep(nested.Menu { dishes: [written] })
  settings = Settings { limits: Limits { max_options, max_listings }, max_reported: 8 }
  conversion = convert.convert(source, settings) catch nested.InvalidMenu {
    message: "Dish: its rules allow no order at all",
  } {
    return
  }

  dish = conversion.reports[0].dish
  for listing in conversion.menu.listings {
    check_groups_are_given(dish, listing.name)
    for each in listing.groups {
      check_groups_are_given(dish, each.name)
      for option in each.options {
        check_groups_are_given(dish, option.name, listed_under(each.name))
      }
    }
  }

  var heading: Text? = none
  text = report.to_text(conversion.reports)
  for line in text.lines() {
    check_groups_are_given(dish, line, if line.starts_with("        ") { heading } else { none })
    if line.split('"').get(1) is some(title) { heading = listed_under(title) }
  }
}

// What follows reads names as someone who knows the old menu would. A phrase such as "G0: o1" is
// the end of a path, or the whole of one, and it has to fit just one of `paths`.
fn only_meaning(phrase: Str, paths: [Text]) -> Text {
  ending = phrase.replace(":", "").replace(" ", " > ")
  if paths.has(ending) { return ending }

  meanings = paths.filter(path => path.ends_with(" > {ending}"))
  expect meanings.size == 1
  meanings[0]
}

fn choice_paths(dish: Dish) -> List<Text> { dish.choices.map(choice => choice.path) }

fn paths_in(dish: Dish, groups: [Group]) -> List<Text> {
  groups.flat_map(each => each.choices.map(id => dish.path(id)))
}

// Returns the choices that a group's name says it's about.
fn read_title(dish: Dish, name: Str) -> List<Text> {
  title = name.cut_text(" #").0.cut_text(" (").0.replace(" and ", ", ")
  title.split_text(", ").list().flat_map(phrase => {
    path = only_meaning(phrase, choice_paths(dish) + dish.groups.map(each => each.path))
    named = dish.groups.filter(each => each.path == path)
    if named.is_empty() { [path] } else { paths_in(dish, named) }
  })
}

// Returns the choices in a name such as "o1 (o2, G0: o3), o4", sorted. Those in brackets are opened
// by the one before, and the others are among `outer`.
fn read_choices(dish: Dish, name: Str, outer: [Text]) -> List<Text> {
  var found = List<Text>(), openers = List<Text>()
  marked = name.replace(" (", "(, ")
  for piece in marked.split_text(", ") {
    inner = dish.groups.filter(each => each.parent is some(id) and dish.path(id) == openers.last())
    phrase = piece.trim_suffix("(").cut(')').0
    path = only_meaning(phrase, if openers.is_empty() { outer } else { paths_in(dish, inner) })
    found.push(path)
    if piece.ends_with("(") { openers.push(path) }
    openers.truncate(openers.size - piece.count(")"))
  }

  found.sorted()
}

fn check_listing_name(dish: Dish, listing: flat.MenuListing) {
  details = listing.name.cut_text(" #").0.strip_prefix("Dish (") else return
  pieces = details.trim_suffix(")").replace(" or ", ", ").split_text(", ").map(piece => Text(piece))
  named = pieces.filter(piece => not piece.ends_with(" others"))
  mentioned = read_choices(dish, named.join(", ").replace("no ", ""), choice_paths(dish))
  expect listing.choices.all(path => mentioned.has(path))

  options = listing.groups.flat_map(each => each.options)
  sold = listing.choices + options.flat_map(option => option.choices)
  for denied in named.filter_map(piece => piece.strip_prefix("no ")) {
    expect not sold.has(only_meaning(denied, choice_paths(dish)))
  }
}

// The groups of a random dish all draw on the same few names, at every depth.
test "a name in the new menu or the report can mean only one thing" (
  seed: u64,
  max_options: SmallLimit,
  max_listings: SmallLimit,
) {
  source = json.encode_deep(nested.Menu { dishes: [random_dish(seed, 20)] })
  settings = Settings { limits: Limits { max_options, max_listings }, max_reported: 8 }
  conversion = convert.convert(source, settings) catch nested.InvalidMenu {
    message: "Dish: its rules allow no order at all",
  } {
    return
  }

  dish = conversion.reports[0].dish
  for listing in conversion.menu.listings {
    check_listing_name(dish, listing)
    for each in listing.groups {
      about = read_title(dish, each.name)
      for option in each.options {
        expect read_choices(dish, option.name, about) == option.choices.sorted()
      }
    }
  }

  lines = report.to_text(conversion.reports).lines().map(line => Text(line))
  printed = lines.filter(line => line.starts_with("        ") and not line.contains(" more: "))
  var at = 0
  for removal in conversion.reports[0].listings.flat_map(told => told.removals) {
    :combinations(unoffered) = removal else continue
    about = read_title(dish, unoffered.group.name)
    for ids in unoffered.listed {
      expect read_choices(dish, printed[at].trim(), about) == ids.map(id => dish.path(id)).sorted()
      at += 1
    }
  }
}
