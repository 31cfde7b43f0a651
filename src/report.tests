import ./convert { Settings }
import ./samples { group, menu_with, numbered, sides, sizes }

fn report_lines(groups: Str, settings: Settings) -> List<Text> {
  to_text(convert.convert(menu_with(groups), settings).reports).lines().map(line => Text(line))
}

fn limit(max_options: layout.Limit) -> Settings {
  Settings { limits: layout.Limits { max_options, max_listings: 1 }, max_reported: 3 }
}

test "a dish that fits has nothing to report" {
  expect report_lines("{sizes()}, {numbered("T", 0, 10, 10)}", limit(4)) == [
    "Pizza: 1 listing, 3,072 orders, none lost",
    "1 dish became 1 listing. No orders were lost.",
  ]
}

test "removed choices and combinations are named" {
  expect report_lines("{sizes()}, {sides()}", limit(2)) == [
    "Pizza: 1 listing, 5 of 9 orders can no longer be placed",
    "  No longer offered at all: Size > Large",
    "  No longer offered at all: Side > Salad > Dressing > Oil",
    "  Pizza loses 5 orders:",
    "    - any with Size > Large",
    `    - any with 1 removed combination for "Side":`,
    "        Salad (Oil)",
    "1 dish became 1 listing. 1 dish lost orders.",
  ]
}

test "the new limits on a shared-out group are named" {
  expect report_lines(numbered("T", 1, 2, 4), limit(2))[1..5] == [
    "  Pizza loses 4 orders:",
    "    - any with more than 1 of these from T: T1, T2",
    "    - any with fewer than 1 of these from T: T1, T2",
    "    - any with more than 1 of these from T: T3, T4",
  ]
}

test "combinations that are too many to list are counted" {
  dearer = `|"prices": [{"when": {"Size": ["Large"]}, "price": 2}]`
  expect report_lines("{sizes()}, {numbered("T", 0, 30, 30, dearer)}", limit(4)).last_items(6)[..5]
    == [
      `    - any with 3,221,225,468 removed combinations for "Size and T":`,
      "        Small, T2",
      "        Small, T3",
      "        Small, T4",
      "        and 3,221,225,465 more: all the others that this group doesn't offer",
    ]
}

test "a choice that nobody could ever order is pointed out, and isn't a loss" {
  ham = `Ham|"not_with": {"Size": ["Small", "Medium", "Large"]}`
  expect report_lines("{sizes()}, {group("Extras", 0, 1, [ham])}", limit(4))[..2] == [
    "Pizza: 1 listing, 3 orders, none lost",
    "  Left out, as the old menu never allowed it: Extras > Ham",
  ]
}

test "a trimmed group is called what the new menu calls it" {
  dearer = `D|"prices": [{"when": {"T": ["C"]}, "price": 1}]`
  options = ["A", `B|"not_with": {"T": ["A"]}`, "C", dearer]
  expect report_lines(group("T", 0, 4, options), limit(2))[2..4]
    == [`    - any with 1 removed combination for "T #2":`, "        C, D"]
}
