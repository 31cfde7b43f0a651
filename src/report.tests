import json
import ./convert { Settings }
import ./model
import ./nested
import ./random_menu { last_names, options_in, random_dish }
import ./samples { group, menu_with, numbered, sides, sizes }

fn report_lines(groups: Str, settings: Settings) -> List<Text> {
  to_text(convert.convert(menu_with(groups), settings).reports).lines().map(line => Text(line))
}

fn limit(max_options: layout.Limit, max_listings: layout.Limit = 1) -> Settings {
  Settings { limits: layout.Limits { max_options, max_listings }, max_reported: 3 }
}

test "a dish that fits has nothing to report" {
  expect report_lines("{sizes()}, {numbered("T", 0, 10, 10)}", limit(4)) == [
    "Pizza: 1 listing, 3,072 orders, none lost",
    "1 dish became 1 listing. No orders were lost.",
  ]
}

test "removed choices and combinations are named" {
  expect report_lines("{sizes()}, {sides()}", limit(2)) == [
    "Pizza: 1 listing, 5 of 9 orders can no longer be placed",
    "  No longer offered at all: Size > Large",
    "  No longer offered at all: Side > Salad > Dressing > Oil",
    "  Pizza loses 5 orders:",
    "    - any with Size > Large",
    `    - any with 1 removed combination for "Side":`,
    "        Salad (Dressing: Oil)",
    "1 dish became 1 listing. 1 dish lost orders.",
  ]
}

test "the new limits on a shared-out group are named" {
  expect report_lines(numbered("T", 1, 2, 4), limit(2))[1..5] == [
    "  Pizza loses 4 orders:",
    "    - any with more than 1 of these from T: T1, T2",
    "    - any with fewer than 1 of these from T: T1, T2",
    "    - any with more than 1 of these from T: T3, T4",
  ]
}

test "combinations that are too many to list are counted" {
  dearer = `|"prices": [{"when": {"Size": ["Large"]}, "price": 2}]`
  expect report_lines("{sizes()}, {numbered("T", 0, 30, 30, dearer)}", limit(4)).last_items(6)[..5]
    == [
      `    - any with 3,221,225,468 removed combinations for "Size and T":`,
      "        Size: Small; T: T2",
      "        Size: Small; T: T3",
      "        Size: Small; T: T4",
      "        and 3,221,225,465 more: all the others that this group doesn't offer",
    ]
}

test "a choice that nobody could ever order is pointed out, and isn't a loss" {
  ham = `Ham|"not_with": {"Size": ["Small", "Medium", "Large"]}`
  expect report_lines("{sizes()}, {group("Extras", 0, 1, [ham])}", limit(4))[..2] == [
    "Pizza: 1 listing, 3 orders, none lost",
    "  Left out, as the old menu never allowed it: Extras > Ham",
  ]
}

test "a trimmed group is called what the new menu calls it" {
  dearer = `D|"prices": [{"when": {"T": ["C"]}, "price": 1}]`
  options = ["A", `B|"not_with": {"T": ["A"]}`, "C", dearer]
  expect report_lines(group("T", 0, 4, options), limit(2))[2..4]
    == [`    - any with 1 removed combination for "T #2":`, "        C, D"]
}

test "the report on a wrap covers its three lost orders" {
  tofu = `Tofu|"not_with": {"Fillings": ["Egg", "Ham"]}`
  fillings = group("Fillings", 3, 4, ["Egg", "Rice", "Beans", tofu, "Ham"])
  expect report_lines(fillings, limit(2))[2..5] == [
    "  Pizza loses 3 orders:",
    "    - any with Fillings > Tofu",
    "    - any with fewer than 2 of these from Fillings: Egg, Rice",
  ]
}

test "lost orders don't hide under a name that rules them out" {
  ham = `Ham|"groups": [` + group("Cut", 0, 1, ["Thick"]) + "]"
  fillings = group("Fillings", 3, 3, ["Egg", "Rice", "Beans", "Tofu", ham])
  conversion = convert.convert(menu_with(fillings), limit(2))
  expect conversion.menu.listings[0].name == "Pizza (Fillings: Ham)"

  lines = report_lines(fillings, limit(2))
  expect lines[1] == "  Pizza loses 8 orders:"
  expect lines[6] == "    - any with fewer than 1 of these from Fillings: Ham"
}

test "orders that another listing sells aren't called lost" {
  salad = `Salad|"groups": [` + group("Dressing", 0, 1, ["Ranch", "Caesar", "Honey"]) + "]"
  dressed = `{"Sides > Salad > Dressing": ["Ranch", "Caesar", "Honey"]}`
  brioche = `Brioche|"price": 1, "prices": [{"when": ` + dressed + `, "price": 0.5}]`
  groups = [group("Sides", 0, 2, [salad, "Fries", "Slaw"]), group("Bun", 1, 1, ["White", brioche])]
  expect report_lines(groups.join(","), limit(2, 2))[3..5] == [
    "  Pizza (Sides > Salad > Dressing: not Ranch) loses 18 orders:",
    "    - any with Sides > Salad",
  ]
}

test "a heading is never shortened" {
  expect report_lines(numbered("F", 1, 1, 9), limit(4, 2))[2..4]
    == ["  Pizza (F: not F1, F2, F3 or F4) loses 1 order:", "    - any with F > F9"]
}

test "a combination says which choices count, if its title doesn't" {
  salad = `Salad|"groups": [` + group("Leave out", 0, 1, ["Feta"]) + "]"
  soup = `Soup|"only_with": {"Sides": ["Salad"]}`

  // The order with fries as well is lost too, but not the one with soup and no feta.
  expect report_lines(group("Sides", 0, 3, ["Fries", salad, soup]), limit(3))[1..4] == [
    "  Pizza loses 2 orders:",
    `    - any with 1 removed combination for "Sides #2" `
      + "(counting only Sides: Salad, Soup; Sides > Salad > Leave out: Feta):",
    "        Salad (Leave out: Feta), Soup",
  ]
}

// What the report prints about one listing. Each item is a "- any with" line and those below it.
data Printed { name: Text, lost: Int, items: List<List<Text>> }

fn number_in(line: Str) -> Int {
  line.words().filter_map(word => word.replace(",", "").to_int()).first() else panic("no number")
}

fn read_back(text: Str) -> List<Printed> {
  var found = List<Printed>()
  for line in text.lines() {
    if line.cut_text(" loses ") is (name, some(rest)) {
      found.push(Printed { name: name.trim(), lost: number_in(rest), items: [] })
    } else if line.starts_with("    ") {
      edit items = found[found.size - 1].items
      if line.starts_with("    - ") { items.push([]) }
      items[items.size - 1].push(line)
    }
  }

  found
}

// Reads an item as the restaurant's owner would, with the new menu at hand. `order` has names.
fn is_named_by(item: [Text], listing: flat.MenuListing, order: [Text]) -> Bool {
  line = item[0]
  if line.cut_text(` for "`) is (_, some(rest)) {
    trimmed =
      listing.groups.first_where(each => rest == "{each.name}\":") else panic("no such group")
    listed = item[1..].map(below => options_in(below))
    expect number_in(line) == listed.size
    among = listed.flat_map(names => names)
      + trimmed.options.flat_map(option => last_names(option.choices))
    return listed.has(order.filter(name => among.has(name)))
  }

  (_, some(members)) = line.cut_last(':') else return order.has(last_names([line])[0])
  picked = options_in(members).count(name => order.has(name))
  if line.contains("more than") { picked > number_in(line) } else { picked < number_in(line) }
}

fn is_on_side(order: model.Order, dish: Dish, told: ListingReport) -> Bool {
  told.answers.all(
    answer => answer.question.any(id => order.choices.has(dish.path(id))) == answer.has_any
  )
}

type TightLimit = Int where 1 <= it <= 4

// The proofs stop at the report's contents, so this starts from its text.
test "the printed report names and counts just the orders that a model finds to be lost" (
  seed: u64,
  max_options: TightLimit,
  max_listings: TightLimit,
) {
  dish = random_dish(seed, has_unique_names: true)
  settings = Settings { limits: layout.Limits { max_options, max_listings }, max_reported: 4096 }
  before = model.old_orders(dish)
  if before.is_empty() { return }

  conversion = convert.convert(json.encode_deep(nested.Menu { dishes: [dish] }), settings)
  listings = conversion.menu.listings
  after = Set.of(listings.flat_map(listing => model.new_orders(listing)))
  text = to_text(conversion.reports)

  var named = List<model.Order>()
  for printed in read_back(text) {
    at = listings.find_where(listing => listing.name == printed.name) else panic("no such listing")
    told = conversion.reports[0]
    orders = before.filter(order => {
      is_on_side(order, told.dish, told.listings[at])
        and printed.items.any(item => is_named_by(item, listings[at], last_names(order.choices)))
    })

    expect orders.size == printed.lost
    named += orders
  }

  lost = before.filter(order => not after.has(order))
  expect Set.of(named) == Set.of(lost) and named.size == lost.size

  total = before.size.with_noun("order")
  expect text.lines()[0].ends_with(
    if lost.is_empty() {
      ", {total}, none lost"
    } else {
      ", {lost.size.with_commas()} of {total} can no longer be placed"
    }
  )
}
