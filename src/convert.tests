import json
import random
import ./dish { Id }
import ./model
import ./printing
import ./random_menu { random_dish, with_other_carriers }
import ./samples {
  SmallLimit, converted, flattened_dish, group, numbered, short, sides, sizes, within,
}
import ./trial { Trial, convert_dish, if_orderable, new_orders, read_dish }

// Returns a line for each listing, followed by one for each of its groups.
fn outline(groups: [Text]) -> List<Text> {
  var lines = List<Text>()
  for listing in converted(groups, within(20, 1)).menu.listings {
    lines.push("{listing.name} {listing.price}{notes(listing.allergens)}")
    for each in listing.groups {
      options = each.options.map(option => "{option.name} {option.price}{notes(option.allergens)}")
      lines.push("{each.name} {each.min}-{each.max}: {options.join("; ")}")
    }
  }

  lines
}

fn notes(allergens: [Text]) -> Text { allergens.map(note => " !{note}").join("") }

test "a salad is combined with its dressing, and keeps the notes of both" {
  expect outline([sizes(), sides()]) == [
    "Pizza 10.00",
    "Size 1-1: Small 0.00; Medium 2.00; Large 4.00",
    "Side 1-1: Fries 0.00; Salad (Dressing: Ranch) 1.00 !celery !milk; "
      + "Salad (Dressing: Oil) 1.25 !celery",
  ]
}

test "an optional extra with choices of its own gets an optional group" {
  chicken = `Chicken|"groups": [` + group("Style", 1, 1, ["Grilled", "Fried"]) + "]"
  expect outline([group("Extras", 0, 3, ["Ham", chicken, "Egg"])]) == [
    "Pizza 10.00",
    "Extras 0-2: Ham 0.00; Egg 0.00",
    "Extras: Chicken 0-1: Chicken (Style: Grilled) 0.00; Chicken (Style: Fried) 0.00",
  ]
}

test "choices with the same name are told apart by their groups" {
  right = group("Right", 1, 1, ["Ham", `Egg|"not_with": {"Left": ["Egg"]}`])
  expect outline([short(group("Left", 1, 1, ["Ham", "Egg"])), short(right)])[1]
    == "Left and Right 1-1: Left: Ham; Right: Ham 0.00; Left: Ham; Right: Egg 0.00; "
      + "Left: Egg; Right: Ham 0.00"
}

test "a dish that nobody could order is refused" {
  apart = `|"not_with": {"B": ["B1", "B2"]}`
  groups = [numbered("A", 1, 1, 2, apart), numbered("B", 1, 1, 2)]
  expect converted(groups, within(20, 1)) fails InvalidMenu {
    message: "Pizza: its rules allow no order at all",
  }
}

// No dish of twelve choices has more combinations than this.
const all_combinations = 4096

fn count_among(order: [Id], among: [Id]) -> Int { order.count(id => among.has(id)) }

fn is_in_scope(order: [Id], each: report.ListingReport) -> Bool {
  each.answers.all(answer => (count_among(order, answer.question) > 0) == answer.has_any)
}

fn describes(removal: report.Removal, order: [Id]) -> Bool {
  match removal {
    :choice(id) => order.has(id)
    :too_many(among, most) => count_among(order, among) > most
    :too_few(among, least) => count_among(order, among) < least
    :combinations(unoffered) => unoffered.listed.has(order.filter(id => unoffered.among.has(id)))
  }
}

fn ids_of(order: model.Order, ids: Map<Text, Id>) -> List<Id> {
  order.choices.map(path => ids.get(path) else panic("that's a choice")).sorted()
}

// Expects each old order to belong to one listing, and to be described there just if it's lost.
fn compare_report(dish_report: DishReport, before: Set<model.Order>, after: Set<model.Order>) {
  dish = dish_report.dish
  ids = Map.of(List<Id>.filled_by(dish.choices.size, id => id), id => (dish.path(id), id))
  var lost = List.filled(dish_report.listings.size, 0)
  for order in before {
    choices = ids_of(order, ids)
    expect dish_report.listings.count(each => is_in_scope(choices, each)) == 1
    for at, each in dish_report.listings {
      if not is_in_scope(choices, each) { continue }
      expect each.removals.any(removal => describes(removal, choices)) == not after.has(order)
      if not after.has(order) { lost[at] += 1 }
    }
  }

  for told in dish_report.listings {
    orders = before.map(order => ids_of(order, ids)).filter(choices => is_in_scope(choices, told))
    for removal in told.removals {
      :combinations(unoffered) = removal else continue
      were_possible = Set.of(orders.map(order => order.filter(id => unoffered.among.has(id))))
      expect unoffered.listed.all(listed => were_possible.has(listed))
      expect unoffered.count.decimal() == "{Set.of(unoffered.listed).size}"
    }
  }

  for path, id in ids {
    was_possible = before.any(order => order.choices.has(path))
    is_possible = after.any(order => order.choices.has(path))
    expect dish_report.unreachable.has(id) == not was_possible
    expect dish_report.discontinued.has(id) == (was_possible and not is_possible)
  }

  expect dish_report.old_count.decimal() == "{before.size}"
  expect dish_report.listings.map(each => each.lost.decimal()) == lost.map(count => "{count}")
}

fn compare_prices(drawn: Trial, settings: Settings, listings: [MenuListing]) {
  dish = read_dish(drawn.written)
  sold = sales.match_up([dish], drawn.entries else []).by_dish[0]
  arranged = flattened_dish(dish, sold, settings).listings
  written = listings.map(listing => {
    options = listing.groups.flat_map(each => each.options)
    [listing.price.units] + options.map(option => option.price.units)
  })

  expect written == arranged.map(listing => model.listed_cents(listing))
  expect written.all(prices => prices.all(cents => cents >= 0))
}

fn compare_with_model(seed: u64, settings: Settings, has_sales: Bool = false) {
  drawn = trial.draw(seed, has_sales) else {
    expect if_orderable(() => convert_dish(random_dish(seed), settings)) is none
    return
  }

  before = Set.of(drawn.orders)
  conversion = drawn.converted(settings)
  listings = json.decode<flat.Menu>(conversion.menu.to_json()).listings
  expect Set.of(listings.map(listing => listing.name)).size == listings.size
  expect listings.size <= settings.limits.max_listings
  for each in listings.flat_map(listing => listing.groups) {
    expect 1 <= each.max <= each.options.size <= settings.limits.max_options
      and each.min <= each.max
  }

  after = listings.flat_map(listing => model.new_orders(listing))
  expect after.filter(order => not before.has(order)) == []
  expect Set.of(after).size == after.size
  compare_report(conversion.reports[0], before, Set.of(after))
  compare_prices(drawn, settings, listings)

  if settings.limits.max_options >= all_combinations { expect after.size == before.size }
}

test "with room to spare, the new menu has all the old orders, prices and notes" (seed: u64) {
  compare_with_model(seed, within(all_combinations, 4, all_combinations))
}

test "under any limit, the new menu and the report account for each old order once" (
  seed: u64,
  max_options: SmallLimit,
  max_listings: SmallLimit,
) {
  compare_with_model(seed, within(max_options, max_listings, all_combinations))
}

test "whatever sells, the new menu and the report account for each old order once" (
  seed: u64,
  max_options: SmallLimit,
  max_listings: SmallLimit,
) {
  settings = within(max_options.ceil_div(2), max_listings, all_combinations)
  compare_with_model(seed, settings, has_sales: true)
}

fn lost_by_model(conversion: Conversion, entries: [Entry]) -> Int {
  kept = Set.of(new_orders(conversion).map(order => order.choices))
  entries.filter(entry => not kept.has(entry.choices.sorted())).sum(entry => entry.count)
}

test "sales never cost a sale, change a dish that loses none, or go by their sequence" (
  seed: u64,
  max_options: SmallLimit,
  max_listings: SmallLimit,
) {
  drawn = trial.draw(seed, has_sales: true) else return
  dish = drawn.written
  var entries = drawn.entries else panic("it has sales")
  settings = within(max_options.ceil_div(2), max_listings, all_combinations)
  usual = convert_dish(dish, settings)
  conversion = convert_dish(dish, settings, entries)
  expect lost_by_model(conversion, entries) <= lost_by_model(usual, entries)

  var rng = random.new(seed)
  rng.shuffle(edit entries)
  expect convert_dish(dish, settings, entries).menu.to_json() == conversion.menu.to_json()

  entries.retain(entry => lost_by_model(usual, [entry]) == 0)
  expect convert_dish(dish, settings, entries).menu.to_json() == usual.menu.to_json()
}

fn printed(dish: MenuDish, settings: Settings, entries: List<Entry>?) -> Text {
  conversion = convert_dish(dish, settings, entries)
  printing.report_text(conversion.reports, conversion.captions, conversion.sales)
    + conversion.menu.to_json()
}

test "which option carries a not_with changes neither the new menu nor the report" (
  seed: u64,
  max_options: SmallLimit,
  max_listings: SmallLimit,
) {
  dish = random_dish(seed)
  rewritten = with_other_carriers(seed, dish)
  expect model.old_orders(rewritten) == model.old_orders(dish)

  entries = (trial.draw(seed, has_sales: each(false, true)) else return).entries
  settings = within(max_options.ceil_div(2), max_listings, all_combinations)
  expect printed(rewritten, settings, entries) == printed(dish, settings, entries)
}

// The audit would panic if the planner ever relied on something that it can't confirm.
test "dishes too large for the model pass the audit" (
  seed: u64,
  max_options: SmallLimit,
  max_listings: SmallLimit,
) {
  settings = within(max_options * 3, max_listings, all_combinations)
  conversion = if_orderable(() => convert_dish(random_dish(seed, 30), settings)) else return
  expect 1 <= conversion.menu.listings.size <= max_listings
}

// Random choices are added to an order for as long as it can still be finished.
fn random_order(dish: Dish, edit rng: random.Rng, edit counter: Counter) -> List<Id>? {
  var order = try partial.of_dish(dish)
  if counter.count(order).is_zero() { return none }

  while rng.choice(order.open) is some(id) {
    cases = [order.choose(id), order.rule_out([id])]
    possible = cases.filter_map(case => case).filter(case => not counter.count(case).is_zero())
    order = rng.choice(possible) else panic("the order could be finished")
  }

  order.chosen
}

test "dishes too large for the model pass the audit, whatever sells" (
  seed: u64,
  max_options: SmallLimit,
  max_listings: SmallLimit,
) {
  written = random_dish(seed, 24)
  dish = read_dish(written)
  var rng = random.new(seed), counter = Counter(), entries = List<Entry>()
  for _ in 0..20 {
    order = random_order(dish, edit rng, edit counter) else return
    choices = order.map(id => dish.path(id))
    entries.push(Entry { dish: "Dish", choices, count: rng.between(1, 9) })
  }

  settings = within(max_options, max_listings.ceil_div(2), all_combinations)
  conversion = convert_dish(written, settings, entries)
  expect conversion.sales?.skipped == []
  expect 1 <= conversion.menu.listings.size <= max_listings.ceil_div(2)
}

fn erase_names(edit group: flat.Group) {
  group.name = ""
  for edit option in group.options { option.name = "" }
}

// Returns all that a random dish becomes, apart from names, or none if it has no order.
fn nameless(seed: u64, short_share: F64, settings: Settings) -> Flattened? {
  dish = read_dish(random_dish(seed, 20, short_share: short_share))
  var made = try if_orderable(() => flattened_dish(dish, [], settings))
  for edit each in made.report.dish.groups { each.has_short_names = false }
  for edit each in made.listings {
    each.name = ""
    for edit offered in each.groups { erase_names(edit offered) }
  }

  for edit told in made.report.listings {
    for edit removal in told.removals {
      if edit removal is :combinations(unoffered) { erase_names(edit unoffered.group) }
    }
  }

  for edit each in made.captions {
    each.heading = ""
    for _, edit title in each.titles { title.text = "" }
  }

  made
}

test "short names change no order, price, allergen note or loss" (
  seed: u64,
  max_options: SmallLimit,
  max_listings: SmallLimit,
) {
  settings = within(max_options, max_listings, max_reported: 8)
  expect nameless(seed, each(0.5, 1.0), settings) == nameless(seed, 0.0, settings)
}

test "a listing never takes another dish's name" {
  source = `
    {"dishes": [
      {"name": "Tea (Pot)", "price": 3},
      {"name": "Tea", "price": 2, "groups": [
        {"name": "Size", "min": 1, "max": 1, "short_names": true,
         "options": [{"name": "Cup"}, {"name": "Pot"}]}]}]}
    `

  expect convert(source, within(1, 2)).menu.listings.map(listing => listing.name)
    == ["Tea (Pot)", "Tea (Cup)", "Tea (Pot) #2"]
}

test "a dish keeps its name, even if an earlier dish's listing would like it" {
  source = `
    {"dishes": [
      {"name": "Tea", "price": 2, "groups": [
        {"name": "Size", "min": 1, "max": 1, "short_names": true,
         "options": [{"name": "Cup"}, {"name": "Pot"}]}]},
      {"name": "Tea (Pot)", "price": 3}]}
    `

  expect convert(source, within(1, 2)).menu.listings.map(listing => listing.name)
    == ["Tea (Cup)", "Tea (Pot) #2", "Tea (Pot)"]
}

test "each listing of a split dish has its description and its allergen notes" {
  source = `
    {"dishes": [
      {"name": "Chai", "description": "Spiced black tea", "price": 2, "allergens": ["milk"],
       "groups": [{"name": "Size", "min": 1, "max": 1, "short_names": true, "options": [
         {"name": "Cup"}, {"name": "Pot", "price": 1.5, "allergens": ["nuts"]}]}]},
      {"name": "Chai (Pot)", "price": 5}]}
    `

  lines = convert(source, within(1, 2)).menu.listings.map(listing => {
    "{listing.name} {listing.price}{notes(listing.allergens)}: {listing.description else "none"}"
  })

  expect lines == [
    "Chai (Cup) 2.00 !milk: Spiced black tea",
    "Chai (Pot) #2 3.50 !milk !nuts: Spiced black tea",
    "Chai (Pot) 5.00: none",
  ]
}

test "whatever their order, a dish's name is on no other dish's listing" (seed: u64) {
  var rng = random.new(seed)
  var names: List<Text> = ["Tea", "Tea (Pot)", "Tea (Pot) #2", "Tea (Pot) (Cup)", "Tea (Cup)"]
  rng.shuffle(edit names)

  var dishes = List<Text>()
  for name in names {
    groups = if rng.chance(0.5) { short(group("Size", 1, 1, ["Cup", "Pot"])) } else { "" }
    dishes.push("\{\"name\": \"{name}\", \"price\": 2, \"groups\": [{groups}]}")
  }

  listings = convert("\{\"dishes\": [{dishes.join(",")}]}", within(1, 2)).menu.listings
  expect Set.of(listings.map(listing => listing.name)).size == listings.size
  for listing in listings {
    if listing.choices.is_empty() {
      expect listing.name == listing.dish
    } else {
      expect not names.has(listing.name)
    }
  }
}
