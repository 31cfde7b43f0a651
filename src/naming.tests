import ./flat
import ./model
import ./random_menu { last_names, options_in, random_dish }
import ./reader { choice_paths, only_meaning, paths_in, read_title }
import ./samples {
  SmallLimit, converted, dish_with, flattened, group, numbered, report_lines, short, sizes, within,
}
import ./trial { convert_dish, if_orderable }

fn opening(name: Str, inner: Str) -> Text { "{name}|\"groups\": [{inner}]" }

fn dearer_with(group_name: Str, option: Str) -> Text {
  `|"prices": [{"when": {"` + group_name + `": ["` + option + `"]}, "price": 1}]`
}

fn listing_names(groups: [Text]) -> List<Text> {
  flattened(groups, 20, 12).listings.map(listing => listing.name)
}

// Returns the title of the first group, and then the names of its options.
fn first_group(groups: [Text]) -> List<Text> {
  first = flattened(groups, 20, 1).listings[0].groups[0]
  [first.name] + first.options.map(option => option.name)
}

fn fries_or_salad() -> Text {
  salad = opening("Salad", group("Leave out", 0, 2, ["Walnuts", "Feta"]))
  group("Side", 1, 1, ["Fries", salad])
}

test "a salad without walnuts isn't named as if it had them" {
  expect first_group([fries_or_salad()]) == [
    "Side",
    "Fries",
    "Salad",
    "Salad (Leave out: Walnuts)",
    "Salad (Leave out: Walnuts, Feta)",
    "Salad (Leave out: Feta)",
  ]

  expect report_lines(converted([fries_or_salad()], within(4, 1)))[2..4] == [
    `    - any with 1 removed combination for "Side":`,
    "        Salad (Leave out: Walnuts, Feta)",
  ]
}

test "the listing with cheese doesn't say that it has none" {
  extras = numbered("Extra", 0, 3, 3, dearer_with("Leave out", "Cheese"))
  expect listing_names([group("Leave out", 0, 2, ["Cheese", "Onion"]), extras])
    == ["Pizza (Leave out: not Cheese)", "Pizza (Leave out: Cheese)"]
}

test "a combined option says what its yes or no is about" {
  size = group("Size", 1, 1, ["Single", "Double" + dearer_with("Add cheese", "Yes")])
  expect first_group([group("Add cheese", 1, 1, ["Yes", "No"]), size]) == [
    "Add cheese and Size",
    "Add cheese: Yes; Size: Single",
    "Add cheese: Yes; Size: Double",
    "Add cheese: No; Size: Single",
    "Add cheese: No; Size: Double",
  ]
}

test "a listing doesn't say that it has no peanuts while it sells some" {
  nuts = opening("Peanuts", numbered("Kind", 1, 1, 9))
  salad = opening("Salad", group("Topping", 0, 2, ["Seeds", "Egg", "Corn", "Feta", nuts]))
  sundae = opening("Sundae", group("Topping", 1, 1, ["Peanuts", "Fudge"]))
  groups = [group("Side", 1, 1, [salad]), group("Dessert", 1, 1, [sundae])]
  expect listing_names(groups) == [
    "Pizza (Side: Salad (Topping: Peanuts); Dessert: Sundae)",
    "Pizza (Side: Salad; Dessert: Sundae; Side: Salad Topping: not Peanuts)",
  ]
}

fn group_names(groups: [Text]) -> List<Text> {
  flattened(groups, 20, 12).listings[0].groups.map(each => each.name)
}

test "a group that's made from a choice says which half it's for" {
  chicken = opening("Chicken", group("Style", 1, 1, ["Grilled", "Fried"]))
  halves: List<Text> = [
    group("Left", 0, 2, ["Ham", chicken]),
    group("Right", 0, 2, ["Ham", chicken]),
  ]
  expect group_names(each(halves, halves.map(half => short(half))))
    == ["Left", "Left: Chicken", "Right", "Right: Chicken"]
}

test "a nested group says whose meal it's for" {
  pasta = opening("Pasta", group("Sauce", 1, 1, ["Pesto", "Tomato"]))
  meals: List<Text> = [group("Adult", 1, 1, [pasta]), group("Child", 1, 1, [pasta])]
  expect group_names(each(meals, meals.map(meal => short(meal))))
    == ["Adult: Pasta Sauce", "Child: Pasta Sauce"]
}

test "a listing gives a group once for its alternatives, unless it has short names" {
  toppings = numbered("T", 0, 3, 3, dearer_with("Size", "Large"))
  expect listing_names([sizes(), toppings])
    == ["Pizza (Size: Small or Medium)", "Pizza (Size: Large)"]
  expect listing_names([short(sizes()), toppings]) == ["Pizza (Small or Medium)", "Pizza (Large)"]

  side = group("Side", 0, 1, ["Fries", "Rice", "Soup", "Salad"])
  extras = numbered("T", 0, 5, 5, `|"prices": [{"when": {"Side": ["Soup", "Salad"]}, "price": 1}]`)
  expect listing_names([side, extras])[0] == "Pizza (Side: not Soup or Salad)"
  expect listing_names([short(side), extras])[0] == "Pizza (no Soup or Salad)"
}

test "short names don't pass to the groups inside, or to those outside" {
  expect first_group([short(fries_or_salad())]) == first_group([fries_or_salad()])

  dressing = short(group("Dressing", 1, 1, ["Ranch", "Oil"]))
  salad = opening("Salad", "{dressing}, {group("Leave out", 0, 1, ["Feta"])}")
  expect first_group([group("Extras", 0, 2, [salad, "Egg"])]) == [
    "Extras: Salad",
    "Salad (Ranch)",
    "Salad (Ranch; Leave out: Feta)",
    "Salad (Oil)",
    "Salad (Oil; Leave out: Feta)",
  ]
}

test "semicolons separate the parts of a name if any begins with a group" {
  peanuts = group("Leave out", 0, 1, ["Peanuts"])
  size = short(group("Size", 1, 1, ["Small", `Large|"not_with": {"Leave out": ["Peanuts"]}`]))
  expect first_group([peanuts, size])
    == ["Leave out: Peanuts; Size", "Leave out: Peanuts; Small", "Small", "Large"]
  expect first_group([short(peanuts), size])
    == ["Peanuts and Size", "Peanuts, Small", "Small", "Large"]
}

test "a group is given once even if a nested choice comes between its own" {
  chicken = opening("Chicken", group("Style", 1, 1, ["Grilled"]))
  extras = group("Extras", 0, 3, ["Ham", chicken, "Egg"])
  ids: List<Id> = [0, 2, 3]
  long = dish_with(extras)
  expect combination(long, ids, all_choices(long)) == "Extras: Ham, Egg; Style: Grilled"
  brief = dish_with(short(extras))
  expect combination(brief, ids, all_choices(brief)) == "Ham; Style: Grilled; Egg"
}

test "a listing names what it has, and then what it lacks" {
  dish = dish_with("{group("Extras", 0, 3, ["Egg", "Ham", "Corn"])}, {short(sizes())}")
  scope = Partial { chosen: [1, 5], open: [2], rules: [] }
  expect listing_name(dish, scope, asked: [0, 1, 5], offered: [2])
    == "Pizza (Extras: Ham; Large; Extras: not Egg)"
}

test "a namesake brings back the group of the short names beside it" {
  left = short(group("Left", 0, 3, ["Egg", "Ham", "Corn"]))
  dish = dish_with("{left}, {short(group("Right", 0, 1, ["Ham"]))}")
  expect combination(dish, [0, 2], all_choices(dish)) == "Egg, Corn"
  expect combination(dish, [0, 1], all_choices(dish)) == "Left: Egg, Ham"
  expect alternatives(dish, 0, [0, 1], are_denied: true).text == "Left: not Egg or Ham"
}

// The proofs are about an option's `choices`, but a customer goes by its name.
test "a name says what the kitchen will make" (
  seed: u64,
  max_options: SmallLimit,
  max_listings: SmallLimit,
) {
  drawn = trial.draw(seed, has_sales: each(false, true), has_unique_names: true) else return
  for listing in drawn.converted(within(max_options, max_listings, max_reported: 1)).menu.listings {
    for option in listing.groups.flat_map(group => group.options) {
      expect options_in(option.name) == last_names(option.choices)
    }

    orders = model.new_orders(listing).map(order => last_names(order.choices))
    mentioned = options_in(listing.name)
    expect last_names(listing.choices).all(name => mentioned.has(name))

    // A name such as "Dish (o1; no o2 or o3; G0: not o4)" only denies what no order has.
    worded = listing.name.replace("not ", "no ")
    (promised, _) = worded.cut_text("no ")
    expect options_in(promised).all(name => orders.any(order => order.has(name)))
    for denial in worded.split_text("no ").list()[1..] {
      expect not orders.any(order => order.has(options_in(denial.words().first() else "")[0]))
    }
  }
}

fn is_group(word: Str) -> Bool { word.starts_with("G") }

// Reads a name as a customer would, who takes each choice to be from the group that's in front of
// it. That's `heading` at the start, and a semicolon or a bracket ends it. The dish's options must
// have unique names.
fn check_groups_are_given(dish: Dish, name: Str, heading: Text? = none) {
  var headings: List<Text?> = [heading]
  spaced = name.replace(" >", ":").replace("(", " ( ").replace(")", " ) ").replace(";", " ; ")
  for word in spaced.split_in(ascii_set(` ,"`)) {
    depth = headings.size - 1
    if word == "(" {
      headings.push(none)
    } else if word == ")" {
      headings.truncate(depth)
    } else if word == ";" or is_group(word) {
      headings[depth] = word.strip_suffix(":").map(given => Text(given))
    } else if options_in(word) is [option] {
      own = dish.groups[dish.choices[samples.id(dish, option)].group]
      expect headings[depth] == own.name or (headings[depth] is none and own.has_short_names)
    }
  }
}

// Returns the old group that a title's options are listed under, if it names just one.
fn listed_under(title: Str) -> Text? {
  if title.contains(";") or title.contains(" and ") { return none }
  Text((try title.words().filter(word => is_group(word)).last()).trim_suffix(":"))
}

test "no name in the new menu or the report gives a choice without its group" (
  seed: u64,
  max_options: SmallLimit,
  max_listings: SmallLimit,
) {
  written = random_dish(seed, 20, has_unique_names: true, short_share: each(0.0, 0.5))
  settings = within(max_options, max_listings, max_reported: 8)
  conversion = if_orderable(() => convert_dish(written, settings)) else return
  dish = conversion.reports[0].dish
  for listing in conversion.menu.listings {
    check_groups_are_given(dish, listing.name)
    for each in listing.groups {
      check_groups_are_given(dish, each.name)
      for option in each.options {
        check_groups_are_given(dish, option.name, listed_under(each.name))
      }
    }
  }

  var heading: Text? = none
  for line in report_lines(conversion) {
    check_groups_are_given(dish, line, if line.starts_with("        ") { heading } else { none })
    if line.split('"').get(1) is some(title) { heading = listed_under(title) }
  }
}

// What follows reads names as someone who knows the old menu would.
data Mention { path: Text, is_denied: Bool }

// Returns the choices in a name such as "G0: o1 (G0: o2, o3; o4), o5; G1: not o6". Those in
// brackets are opened by the one before, and the others are among `outer`. A heading lasts until
// the next semicolon.
fn read_mentions(dish: Dish, name: Str, outer: [Text]) -> List<Mention> {
  var found = List<Mention>(), openers = List<Text>(), headings: List<Text> = [""]
  marked = name.replace(" (", "(, ").replace("; ", ";, ")
  for piece in marked.split_text(", ") {
    inner = dish.groups.filter(each => each.parent is some(id) and dish.path(id) == openers.last())
    words = piece.trim_chars(ascii_set("();")).replace("not ", "").replace("no ", "")
    if words.cut_last(':') is (heading, some(_)) { headings[openers.size] = "{heading}: " }
    if not words.ends_with(" others") {
      phrase = headings[openers.size] + (words.cut_last(' ').1 else words)
      path = only_meaning(phrase, if openers.is_empty() { outer } else { paths_in(dish, inner) })
      found.push(Mention { path, is_denied: piece.contains("no ") or piece.contains("not ") })
      if piece.ends_with("(") {
        openers.push(path)
        headings.push("")
      }
    }

    openers.truncate(openers.size - piece.count(")"))
    headings.truncate(openers.size + 1)
    if piece.ends_with(";") { headings[openers.size] = "" }
  }

  found
}

fn read_choices(dish: Dish, name: Str, outer: [Text]) -> List<Text> {
  read_mentions(dish, name, outer).map(mention => mention.path).sorted()
}

fn check_listing_name(dish: Dish, listing: flat.MenuListing) {
  details = listing.name.cut_text(" #").0.strip_prefix("Dish (") else return
  mentions = read_mentions(dish, details.trim_suffix(")").replace(" or ", ", "), choice_paths(dish))
  expect listing.choices.all(path => mentions.has(Mention { path, is_denied: false }))

  options = listing.groups.flat_map(each => each.options)
  sold = listing.choices + options.flat_map(option => option.choices)
  expect not mentions.any(mention => mention.is_denied and sold.has(mention.path))
}

// The groups of a random dish all draw on the same few names, at every depth.
test "a name in the new menu or the report can mean only one thing" (
  seed: u64,
  max_options: SmallLimit,
  max_listings: SmallLimit,
) {
  settings = within(max_options, max_listings, max_reported: 8)
  conversion = if_orderable(() => convert_dish(random_dish(seed, 20), settings)) else return
  dish = conversion.reports[0].dish
  for listing in conversion.menu.listings {
    check_listing_name(dish, listing)
    for each in listing.groups {
      about = read_title(dish, each.name)
      for option in each.options {
        expect read_choices(dish, option.name, about) == option.choices.sorted()
      }
    }
  }

  lines = report_lines(conversion)
  printed = lines.filter(line => line.starts_with("        ") and not line.contains(" more: "))
  var at = 0
  for removal in conversion.reports[0].listings.flat_map(told => told.removals) {
    :combinations(unoffered) = removal else continue
    about = read_title(dish, unoffered.group.name)
    for ids in unoffered.listed {
      expect read_choices(dish, printed[at].trim(), about) == ids.map(id => dish.path(id)).sorted()
      at += 1
    }
  }
}
