import ./convert { Settings }
import ./sales { Entry }
import ./samples { group, menu_with, numbered, report_lines, sold, within }

// Converts a dish with this price. Returns a line for each listing, and then one for each group.
fn prices(
  price: Str,
  groups: [Text],
  settings: Settings = within(20, 12),
  entries: List<Entry>? = none,
) -> List<Text> {
  source = menu_with(groups.join(","), price)
  convert.convert(source, settings, entries).menu.listings.flat_map(listing => {
    ["{listing.name} {listing.price}"] + listing.groups.map(each => {
      options = each.options.map(option => "{option.name} {option.price}")
      "{each.min}-{each.max}: {options.join("; ")}"
    })
  })
}

test "a size's price moves into the listing, and a group that may be skipped keeps its own" {
  sizes = group("Size", 1, 1, [`Small|"price": 3.5`, `Medium|"price": 4`, `Large|"price": 4.75`])
  syrups = group("Syrup", 0, 2, [`Vanilla|"price": 0.5`, `Caramel|"price": 0.6`])
  expect prices("0", [sizes, syrups])
    == ["Pizza 3.50", "1-1: Small 0.00; Medium 0.50; Large 1.25", "0-2: Vanilla 0.50; Caramel 0.60"]
}

fn sides(least: Int, most: Int) -> Text {
  group("Sides", least, most, [`Fries|"price": 2`, `Rice|"price": 1`, `Slaw|"price": 2.5`])
}

test "the cheapest surcharge moves once for each pick" {
  expect prices("10", [sides(2, 2)]) == ["Pizza 12.00", "2-2: Fries 1.00; Rice 0.00; Slaw 1.50"]
}

test "a group whose number of picks can vary keeps its surcharges" {
  (least, most) = each((0, 1), (1, 2), (1, 3), (2, 3))
  expect prices("10", [sides(least, most)])
    == ["Pizza 10.00", "{least}-{most}: Fries 2.00; Rice 1.00; Slaw 2.50"]
}

test "a cone of one to three scoops lists at 0.00" {
  flavors = [`Vanilla|"price": 2`, `Mango|"price": 2.5`, `Coffee|"price": 2.5`]
  expect prices("0", [group("Scoops", 1, 3, flavors)])
    == ["Pizza 0.00", "1-3: Vanilla 2.00; Mango 2.50; Coffee 2.50"]
}

test "several groups' amounts add up, and a group with a free option has none" {
  bases = group("Base", 1, 1, [`Rice|"price": 1.1`, `Noodles|"price": 1.1`])
  proteins = group("Protein", 1, 1, [`Beef|"price": 5.35`, `Tofu|"price": 3.2`])
  sauces = group("Sauce", 1, 1, [`Satay|"price": 0.4`, "Chili"])
  expect prices("2", [bases, proteins, sauces]) == [
    "Pizza 6.30",
    "1-1: Rice 0.00; Noodles 0.00",
    "1-1: Beef 2.15; Tofu 0.00",
    "1-1: Satay 0.40; Chili 0.00",
  ]
}

test "a combined group goes by its cheapest combination" {
  dressings = group("Dressing", 1, 1, [`Ranch|"price": 0.5`, `Caesar|"price": 0.75`])
  salad = `Salad|"price": 1, "groups": [` + dressings + "]"
  expect prices("9", [group("Side", 1, 1, [`Fries|"price": 2`, salad])]) == [
    "Pizza 10.50",
    "1-1: Fries 0.50; Salad (Dressing: Ranch) 0.00; Salad (Dressing: Caesar) 0.25",
  ]
}

test "each listing of a split dish has its own amount" {
  sizes = group("Size", 1, 1, [`Small|"price": 8`, `Large|"price": 12`])
  crusts = group("Crust", 1, 1, [
    `Thin|"price": 1, "prices": [{"when": {"Size": ["Large"]}, "price": 2.5}]`,
    `Deep|"price": 1.5, "prices": [{"when": {"Size": ["Large"]}, "price": 2}]`,
  ])

  expect prices("0", [sizes, crusts], within(2, 12)) == [
    "Pizza (Size: Small) 9.00",
    "1-1: Thin 0.00; Deep 0.50",
    "Pizza (Size: Large) 14.00",
    "1-1: Thin 0.50; Deep 0.00",
  ]
}

test "each part of a divided group goes by its own picks and options" {
  four = group("Sides", 1, 2, [`A|"price": 2`, `B|"price": 3`, `C|"price": 1`, `D|"price": 4`])
  expect prices("10", [four], within(2, 1))
    == ["Pizza 12.00", "1-1: A 0.00; B 1.00", "0-1: C 1.00; D 4.00"]
}

test "only the options that stay count, and lost sales are still worth what they cost" {
  breads = group("Bread", 1, 1, [`White|"price": 0.5`, `Rye|"price": 1.25`, `Sourdough|"price": 2`])
  entries: List<Entry> = [
    sold(3, "Bread > White"),
    sold(40, "Bread > Rye"),
    sold(25, "Bread > Sourdough"),
  ]
  expect prices("4", [breads], within(2, 1), entries)
    == ["Pizza 5.25", "1-1: Rye 0.00; Sourdough 0.75"]

  conversion = convert.convert(menu_with(breads, "4"), within(2, 1), entries)
  expect report_lines(conversion) == [
    "Pizza: 1 listing, 1 of 3 orders can no longer be placed",
    "  No longer offered at all: Bread > White",
    "  Pizza loses 1 order:",
    "    - any with Bread > White",
    "  Sales: 3 of 68 lost, worth 13.50",
    "    - 3 sold: Bread > White",
    "1 dish became 1 listing. 1 dish lost orders.",
    "All sales: 3 of 68 lost, worth 13.50",
  ]
}

test "the largest prices that add up can be moved" {
  expect prices("0.01", [numbered("S", 2, 2, 3, `|"price": 30744573456182586.02`)])
    == ["Pizza 61489146912365172.05", "2-2: S1 0.00; S2 0.00; S3 0.00"]
}
