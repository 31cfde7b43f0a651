import json
import random
import ./samples { converted, for_sales, group, numbered, report_lines, sides, sizes, sold, within }

const dearer_by_size = `
  |"price": 1, "prices": [
    {"when": {"Size": ["Medium"]}, "price": 1.5}, {"when": {"Size": ["Large"]}, "price": 2}]
  `

// Returns the names of the listings, and then how many orders were lost.
fn planned(groups: [Text], max_listings: layout.Limit = 12) -> Text {
  conversion = converted(groups, within(20, max_listings, max_reported: 1))
  names = conversion.menu.listings.map(listing => listing.name)
  "{names.join("; ")}; {conversion.reports[0].lost().decimal()} lost"
}

test "a dish is split by size if its toppings' prices depend on that" {
  expect planned([sizes(), numbered("T", 0, 40, 40, dearer_by_size), sides()])
    == "Pizza (Size: Small); Pizza (Size: Medium); Pizza (Size: Large); 0 lost"
}

test "small groups are combined, until splitting is tidier" {
  expect planned([sizes(), numbered("Crust", 1, 1, 2, dearer_by_size)]) == "Pizza; 0 lost"
  expect planned([sizes(), numbered("Crust", 1, 1, 6, dearer_by_size)])
    == "Pizza (Size: Small); Pizza (Size: Medium); Pizza (Size: Large); 0 lost"
}

test "sizes that share their prices share a listing" {
  dearer = `|"prices": [{"when": {"Size": ["L", "XL"]}, "price": 2}]`
  expect planned([group("Size", 1, 1, ["S", "M", "L", "XL"]), numbered("T", 0, 5, 9, dearer)])
    == "Pizza (Size: S or M); Pizza (Size: L or XL); 0 lost"
}

test "prices that depend on two groups take two splits" {
  dearer = `|"prices": [{"when": {"Size": ["Large"], "Crust": ["Deep"]}, "price": 2}]`
  crusts = group("Crust", 1, 1, ["Thin", "Deep"])
  expect planned([numbered("T", 0, 15, 15, dearer), sizes(), crusts])
    == "Pizza (Size: Small or Medium); Pizza (Size: Large; Crust: Thin); "
      + "Pizza (Size: Large; Crust: Deep); 0 lost"
}

test "a pick of two sides is split on the one that opens more choices" {
  salad = `Salad|"groups": [` + numbered("Dressing", 1, 1, 5) + "]"
  expect planned([group("Sides", 2, 2, ["Fries", "Rice", "Corn", "Beans", "Slaw", salad])])
    == "Pizza (Sides: not Salad); Pizza (Sides: Salad); 0 lost"
}

test "a long pick of one is divided among listings" {
  expect planned([numbered("F", 1, 1, 30)])
    == "Pizza (F: F1, F2 or 13 others); Pizza (F: F16, F17 or 13 others); 0 lost"
  expect planned([numbered("F", 1, 1, 50)], 2)
    == "Pizza (F: F1, F2 or 18 others); Pizza (F: F21, F22 or 18 others); 10 lost"

  // Each listing saves under 1% of the lost orders, but adds a lot to those that are kept.
  expect planned([numbered("F", 1, 1, 3000)], 3).ends_with("; 2940 lost")
}

test "a long pick of several is split only if that can save every order" {
  expect planned([numbered("T", 0, 2, 21)]) == "Pizza (T: not T21); Pizza (T: T21); 0 lost"
  expect planned([numbered("T", 0, 2, 30)]) == "Pizza; 210 lost"
}

test "up to 3 of 24 toppings loses what README.md's limits say" {
  expect planned([numbered("T", 0, 3, 24)]) == "Pizza; 1298 lost"
  expect planned([numbered("T", 0, 3, 24)], 14).ends_with("; 0 lost")
}

test "a long pick of one loses nothing if the listings can hold it" {
  expect planned([numbered("Wine", 1, 1, 200)]).ends_with("; 0 lost")

  // Six drinks in three sizes fit in a listing, so these need ten.
  expect planned([numbered("Drink", 1, 1, 60, "|\"groups\": [{sizes()}]")]).ends_with("; 0 lost")
}

test "a long pick of several loses nothing if a few listings can hold it" {
  expect planned([numbered("T", 0, 2, 24)]).ends_with("; 0 lost")
  expect planned([numbered("T", 1, 25, 25)]).ends_with("; 0 lost")
}

type Small = Int where 1 <= it <= 9
type Long = Int where 1 <= it <= 60

test "a pick of one loses only what its listings have no room for" (
  count: Long,
  is_required: Bool,
  max_options: Small,
  max_listings: Small,
) {
  flavors = numbered("F", if is_required { 1 } else { 0 }, 1, count)
  conversion = converted([flavors], within(max_options, max_listings, max_reported: 1))
  expect conversion.reports[0].lost().decimal() == "{max(count - max_options * max_listings, 0)}"
}

test "a pick of one whose options open choices loses nothing if they fit in the listings" (
  per_listing: Small,
  listings: Small,
  styles: Small,
  spare_options: Small,
) {
  opens = "|\"groups\": [{numbered("Style", 1, 1, styles)}]"
  drinks = numbered("Drink", 1, 1, per_listing * listings, opens)
  max_options = per_listing * styles + spare_options % styles
  conversion = converted([drinks], within(max_options, listings, max_reported: 1))
  expect conversion.reports[0].lost().is_zero()
}

test "a pick of several loses nothing if it has the listings that it would use with no limit" (
  count: Small,
  one_end: Small,
  other_end: Small,
  max_options: Small,
) {
  least = min(min(one_end, other_end) - 1, count)
  toppings = numbered("T", least, max(one_end, other_end), count)
  used = converted([toppings], within(max_options, 1000, max_reported: 1)).menu.listings.size
  conversion = converted([toppings], within(max_options, used, max_reported: 1))
  expect conversion.reports[0].lost().is_zero()
}

test "one awkward topping is withdrawn, unless a split can keep it" {
  chicken = `Chicken|"groups": [` + group("Style", 1, 1, ["Grilled", "Fried"]) + "]"
  toppings = group("Toppings", 0, 3, ["A", "B", "C", "D", "E", "F", "G", "H", chicken])

  // Only the 74 orders with chicken are lost. Keeping 21 combinations would lose 146.
  expect planned([toppings], 1) == "Pizza; 74 lost"
  expect planned([toppings], 2)
    == "Pizza (Toppings: not Chicken); Pizza (Toppings: Chicken); 0 lost"
}

test "toppings that all open choices are rationed, so that each can still be ordered" {
  placed = `|"groups": [` + group("Where", 1, 1, ["Left", "Right", "Whole"]) + "]"

  // Three groups of 18 options keep 19 × 19 × 19 of the 23,464 orders.
  expect planned([numbered("T", 0, 3, 18, placed)], 1) == "Pizza; 16605 lost"
}

// Each size has its own price for a topping, and "Plain" goes with none of them.
fn plain_pizza(size_count: Size, most: Int, count: Size, plain_at: Size, carrier: Carrier) -> Text {
  prices = List.filled_by(size_count, at => {
    `{"when": {"Size": ["` + "Size{at + 1}" + `"]}, "price": ` + "{at + 1}}"
  })

  names = List.filled_by(count, at => "T{at + 1}")
  not_plain = if carrier is :plain { "" } else { `, "not_with": {"T": ["Plain"]}` }
  no_topping = if carrier is :toppings {
    ""
  } else {
    `|"not_with": {"T": ` + json.encode(names) + "}"
  }

  var options = names.map(name => "{name}|\"prices\": [{prices.join(", ")}]{not_plain}")
  options.insert(plain_at, "Plain{no_topping}")
  "{numbered("Size", 1, 1, size_count)}, {group("T", 0, most, options.map(option => option[..]))}"
}

type Carrier = plain | toppings | both

test "a plain pizza takes one more listing, whichever option carries the not_with" {
  carrier = each(Carrier.all)
  expect report_lines(converted([plain_pizza(4, 13, 12, 12, carrier)], within(20, 12)))[0]
    == "Pizza: 5 listings, 16,388 orders, none lost"
  expect report_lines(converted([plain_pizza(3, 3, 20, 0, carrier)], within(20, 12)))[0]
    == "Pizza: 4 listings, 4,056 orders, none lost"
}

test "a pick of one's listings hold its best sellers" {
  counts: List<sales.Count> = [20, 7, 10, 23, 40]
  entries = List.filled_by(5, at => sold(counts[at], "F > F{at + 1}"))
  expect for_sales([numbered("F", 1, 1, 5)], entries, 2, 2)
    == ["1-1 of F1 / F3", "1-1 of F4 / F5", "7 lost"]
}

test "a pick of one loses only the worst sellers that its listings have no room for" (
  seed: u64,
  count: Long,
  is_required: Bool,
  max_options: Small,
  max_listings: Small,
) {
  var rng = random.new(seed)
  counts = List.filled_by(count, _ => rng.below(12))
  var entries = List<sales.Entry>()
  for at, times in counts {
    if times > 0 { entries.push(sold(times, "F > F{at + 1}")) }
  }

  flavors = numbered("F", Int(is_required), 1, count)
  conversion = converted([flavors], within(max_options, max_listings, max_reported: 1), entries)
  spare = max(count - max_options * max_listings, 0)
  expect samples.lost_sales(conversion) == counts.sorted()[..spare].sum()
  expect conversion.reports[0].lost().decimal() == "{spare}"
}

test "drinks that sell in few sizes share a listing" {
  drinks = numbered("Drink", 1, 1, 6, "|\"groups\": [{numbered("Size", 1, 1, 3)}]")
  orders = [(6, 1), (6, 2), (6, 3), (5, 3), (3, 2), (1, 2), (4, 1), (4, 3), (2, 3)]
  entries = orders.map(((drink, size)) => sold(1, "Drink > Drink{drink} > Size > Size{size}"))
  expect for_sales([drinks], entries, 3, 3).last() == "0 lost"
}

test "a dish is split on a short group, if its choices sell with different toppings" {
  small = [(1, 2), (1, 3), (2, 3)].map(((a, b)) => sold(1, "Size > Small; T > T{a}; T > T{b}"))
  large = [(4, 5), (4, 6), (5, 6)].map(((a, b)) => sold(1, "Size > Large; T > T{a}; T > T{b}"))
  groups = [group("Size", 1, 1, ["Small", "Large"]), numbered("T", 0, 2, 9)]
  expect for_sales(groups, small + large, 3, 2)
    == ["0-2 of T1 / T2 / T3", "0-2 of T4 / T5 / T6", "0 lost"]
}

test "a single sale is worth another listing" {
  entries = [sold(1_000_000_000, "F > F2999"), sold(1, "F > F3000")]
  expect for_sales([numbered("F", 1, 1, 3000)], entries, 1, 2).last() == "0 lost"
}

test "of two extras that exclude each other, the one that doesn't sell is withdrawn" {
  ham = `Ham|"not_with": {"T": ["Tofu"]}`
  toppings = group("T", 0, 3, [ham, "Tofu", "A", "B", "C"])
  others = ["A; T > B", "A; T > C", "B; T > C", "A", "B", "C"]
  extra = each("Ham", "Tofu")
  entries = others.map(rest => sold(1, "T > {extra}; T > {rest}"))
  expect for_sales([toppings], entries, 4) == ["0-3 of {extra} / A / B / C", "0 lost"]
}

test "toppings that sell together are rationed apart" {
  placed = "|\"groups\": [{samples.short(group("Side", 1, 1, ["L", "R"]))}]"
  entries = [(1, 2), (3, 4), (1, 4)].flat_map(((a, b)) => {
    ["L", "R"].map(side => sold(1, "T > T{a} > Side > {side}; T > T{b} > Side > {side}"))
  })

  expect for_sales([numbered("T", 0, 2, 4, placed)], entries, 4) == [
    "0-1 of T1 (L) / T1 (R) / T3 (L) / T3 (R), 0-1 of T2 (L) / T2 (R) / T4 (L) / T4 (R)",
    "0 lost",
  ]
}

test "the largest limits don't overflow" {
  most = 1_000_000_000
  groups = [sizes(), numbered("T", 0, 70, 70, dearer_by_size)]
  expect converted(groups, within(most, most, most)).menu.listings.size == 3
}
