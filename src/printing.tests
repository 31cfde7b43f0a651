import ./layout { Limit }
import ./reader
import ./report { ListingReport }
import ./samples { TightLimit, converted, group, numbered, report_lines, sides, sizes, within }
import ./trial { new_orders }

test "a dish that fits has nothing to report" {
  expect report_lines(converted([sizes(), numbered("T", 0, 10, 10)], within(4, 1))) == [
    "Pizza: 1 listing, 3,072 orders, none lost",
    "1 dish became 1 listing. No orders were lost.",
  ]
}

test "removed choices and combinations are named" {
  expect report_lines(converted([sizes(), sides()], within(2, 1))) == [
    "Pizza: 1 listing, 5 of 9 orders can no longer be placed",
    "  No longer offered at all: Size > Large",
    "  No longer offered at all: Side > Salad > Dressing > Oil",
    "  Pizza loses 5 orders:",
    "    - any with Size > Large",
    `    - any with 1 removed combination for "Side":`,
    "        Salad (Dressing: Oil)",
    "1 dish became 1 listing. 1 dish lost orders.",
  ]
}

test "the new limits on a shared-out group are named" {
  expect report_lines(converted([numbered("T", 1, 2, 4)], within(2, 1)))[1..5] == [
    "  Pizza loses 4 orders:",
    "    - any with more than 1 of these from T: T1, T2",
    "    - any with fewer than 1 of these from T: T1, T2",
    "    - any with more than 1 of these from T: T3, T4",
  ]
}

test "combinations that are too many to list are counted" {
  dearer = `|"prices": [{"when": {"Size": ["Large"]}, "price": 2}]`
  conversion = converted([sizes(), numbered("T", 0, 30, 30, dearer)], within(4, 1, max_reported: 3))
  expect report_lines(conversion).last_items(6)[..5] == [
    `    - any with 3,221,225,468 removed combinations for "Size and T":`,
    "        Size: Small; T: T2",
    "        Size: Small; T: T3",
    "        Size: Small; T: T4",
    "        and 3,221,225,465 more: all the others that this group doesn't offer",
  ]
}

test "a choice that nobody could ever order is pointed out, and isn't a loss" {
  ham = `Ham|"not_with": {"Size": ["Small", "Medium", "Large"]}`
  expect report_lines(converted([sizes(), group("Extras", 0, 1, [ham])], within(4, 1)))[..2] == [
    "Pizza: 1 listing, 3 orders, none lost",
    "  Left out, as the old menu never allowed it: Extras > Ham",
  ]
}

test "a trimmed group is called what the new menu calls it" {
  dearer = `D|"prices": [{"when": {"T": ["C"]}, "price": 1}]`
  options = ["A", `B|"not_with": {"T": ["A"]}`, "C", dearer]
  expect report_lines(converted([group("T", 0, 4, options)], within(2, 1)))[2..4]
    == [`    - any with 1 removed combination for "T #2" (counting only T: C, D):`, "        C, D"]
}

test "the report on a wrap covers its three lost orders" {
  tofu = `Tofu|"not_with": {"Fillings": ["Egg", "Ham"]}`
  fillings = group("Fillings", 3, 4, ["Egg", "Rice", "Beans", tofu, "Ham"])
  expect report_lines(converted([fillings], within(2, 1)))[2..5] == [
    "  Pizza loses 3 orders:",
    "    - any with Fillings > Tofu",
    "    - any with fewer than 2 of these from Fillings: Egg, Rice",
  ]
}

test "lost orders don't hide under a name that rules them out" {
  ham = `Ham|"groups": [` + group("Cut", 0, 1, ["Thick"]) + "]"
  fillings = group("Fillings", 3, 3, ["Egg", "Rice", "Beans", "Tofu", ham])
  conversion = converted([fillings], within(2, 1))
  expect conversion.menu.listings[0].name == "Pizza (Fillings: Ham)"

  lines = report_lines(conversion)
  expect lines[1] == "  Pizza loses 8 orders:"
  expect lines[6] == "    - any with fewer than 1 of these from Fillings: Ham"
}

test "orders that another listing sells aren't called lost" {
  salad = `Salad|"groups": [` + group("Dressing", 0, 1, ["Ranch", "Caesar", "Honey"]) + "]"
  dressed = `{"Sides > Salad > Dressing": ["Ranch", "Caesar", "Honey"]}`
  brioche = `Brioche|"price": 1, "prices": [{"when": ` + dressed + `, "price": 0.5}]`
  groups = [group("Sides", 0, 2, [salad, "Fries", "Slaw"]), group("Bun", 1, 1, ["White", brioche])]
  expect report_lines(converted(groups, within(2, 2)))[3..5] == [
    "  Pizza (Sides > Salad > Dressing: not Ranch) loses 18 orders:",
    "    - any with Sides > Salad",
  ]
}

test "a heading is never shortened" {
  expect report_lines(converted([numbered("F", 1, 1, 9)], within(4, 2)))[2..4]
    == ["  Pizza (F: not F1, F2, F3 or F4) loses 1 order:", "    - any with F > F9"]
}

test "a combination says which choices count, if its title doesn't" {
  salad = `Salad|"groups": [` + group("Leave out", 0, 1, ["Feta"]) + "]"
  soup = `Soup|"only_with": {"Sides": ["Salad"]}`

  // The order with fries as well is lost too, but not the one with soup and no feta.
  expect report_lines(converted([group("Sides", 0, 3, ["Fries", salad, soup])], within(3, 1)))[1..4]
    == [
      "  Pizza loses 2 orders:",
      `    - any with 1 removed combination for "Sides #2" `
        + "(counting only Sides: Salad, Soup; Sides > Salad > Leave out: Feta):",
      "        Salad (Leave out: Feta), Soup",
    ]
}

test "a divided group, a lost minimum and a choice that was never allowed are reported together" {
  crust = `Crust|"not_with": {"Bread": ["White", "Corn"]}`
  groups = [
    group("Fillings", 1, 2, ["Egg", "Rice", "Beans", "Ham"]),
    group("Bread", 1, 1, ["White", "Corn"]),
    group("Extras", 0, 1, [crust]),
  ]

  expect report_lines(converted(groups, within(2, 1))) == [
    "Pizza: 1 listing, 8 of 20 orders can no longer be placed",
    "  Left out, as the old menu never allowed it: Extras > Crust",
    "  Pizza loses 8 orders:",
    "    - any with more than 1 of these from Fillings: Egg, Rice",
    "    - any with fewer than 1 of these from Fillings: Egg, Rice",
    "    - any with more than 1 of these from Fillings: Beans, Ham",
    "1 dish became 1 listing. 1 dish lost orders.",
  ]
}

test "a list that's cut short still begins with the simplest removed combination" {
  salad = `Salad|"groups": [` + group("Leave out", 0, 3, ["Walnuts", "Feta", "Onion"]) + "]"
  conversion = converted([group("Side", 1, 1, ["Fries", salad])], within(5, 1, max_reported: 1))
  expect report_lines(conversion) == [
    "Pizza: 1 listing, 4 of 9 orders can no longer be placed",
    "  Pizza loses 4 orders:",
    `    - any with 4 removed combinations for "Side":`,
    "        Salad (Leave out: Walnuts, Feta)",
    "        and 3 more: all the others that this group doesn't offer",
    "1 dish became 1 listing. 1 dish lost orders.",
  ]
}

test "an order with no choices is called that" {
  expect order_text(samples.dish_with(sizes()), []) == "no choices"
}

fn is_on_side(order: [Text], dish: Dish, told: ListingReport) -> Bool {
  told.answers.all(answer => answer.question.any(id => order.has(dish.path(id))) == answer.has_any)
}

// The proofs stop at the report's contents, so this starts from its text.
fn compare_text_with_model(seed: u64, max_options: Limit, max_listings: Limit, has_sales: Bool) {
  drawn = trial.draw(seed, has_sales, has_unique_names: true) else return
  orders = drawn.orders
  conversion = drawn.converted(within(max_options, max_listings, max_reported: 4096))
  listings = conversion.menu.listings
  after = Set.of(new_orders(conversion))
  before = orders.map(order => order.choices)
  lost = Set.of(orders.filter(order => not after.has(order)).map(order => order.choices))

  text = report_text(conversion.reports, conversion.captions, none)
  dish = conversion.reports[0].dish
  var unread = reader.read_report(text), all_described = Set<List<Text>>()
  for at, told in conversion.reports[0].listings {
    lost_here = lost.keys().filter(order => is_on_side(order, dish, told))
    if lost_here.is_empty() { continue }

    printed = unread.remove(0)
    described = Set.of(printed.described(dish, before) else panic("the heading is shortened"))
    expect described.has_all(Set.of(lost_here)) and printed.lost == lost_here.size
    all_described.add_all(described)

    // The listing's name is the heading wherever that reads true.
    named = reader.Printed { ..copy printed, heading: listings[at].name }
    by_name = Set.of(named.described(dish, before) else continue)
    if by_name.has_all(Set.of(lost_here)) and lost.has_all(by_name) { expect printed == named }
  }

  expect unread.is_empty() and all_described == lost

  total = before.size.with_noun("order")
  expect text.lines()[0].ends_with(
    if lost.is_empty() {
      ", {total}, none lost"
    } else {
      ", {lost.size.with_commas()} of {total} can no longer be placed"
    }
  )
}

test "read as written, the report describes and counts every lost order and no other" (
  seed: u64,
  max_options: TightLimit,
  max_listings: TightLimit,
) {
  compare_text_with_model(seed, max_options, max_listings, each(false, true))
}

// Only about one dish in a hundred has some kinds of misleading name.
test "the report reads true for each of 500 dishes" {
  for seed in 0..500 {
    compare_text_with_model(u64(seed), 1 + seed % 3, 1 + seed % 4, has_sales: false)
  }
}
