import ./layout { Limit }
import ./sales { Entry }
import ./samples { TightLimit, converted, group, report_lines, sides, sizes, sold, within }
import ./trial { new_orders }

// Only one option of each group is kept.
fn tight_report(entries: List<Entry>, max_reported: Limit = 1000) -> List<Text> {
  report_lines(converted([sizes(), sides()], within(1, 1, max_reported), entries))
}

fn orders() -> List<Entry> {
  [
    sold(2000, "Size > Small; Side > Fries"),
    sold(3, "Side > Fries; Size > Large"),
    sold(1000, "Side > Salad > Dressing > Oil; Side > Salad; Size > Medium"),
    sold(3, "Size > Medium; Side > Fries"),
  ]
}

test "lost sales are listed best seller first, and then by their first entries" {
  expect tight_report(orders()).last_items(6) == [
    "  Sales: 1,006 of 3,006 lost, worth 13,328.00",
    "    - 1,000 sold: Size > Medium; Side > Salad > Dressing > Oil",
    "    - 3 sold: Size > Large; Side > Fries",
    "    - 3 sold: Size > Medium; Side > Fries",
    "1 dish became 1 listing. 1 dish lost orders.",
    "All sales: 1,006 of 3,006 lost, worth 13,328.00",
  ]
}

test "the lost orders that aren't listed are counted" {
  expect tight_report(orders(), max_reported: 1).last_items(4)[..2]
    == ["    - 1,000 sold: Size > Medium; Side > Salad > Dressing > Oil", "    - and 2 more"]
  expect not tight_report(orders(), max_reported: 3).any(line => line.ends_with(" more"))
}

test "skipped entries count nowhere, and can't forge a line" {
  entries = [Entry { dish: "12\" Sub\nAll sales: 9" }, sold(4, "Size > Huge"), sold(5)]
  lines = tight_report(entries)
  expect not lines.any(line => line.starts_with("  Sales"))
  expect lines.last_items(4) == [
    `Skipped sales entry 1: no dish "12" Sub\u000aAll sales: 9"`,
    `Skipped sales entry 2: no choice "Size > Huge"`,
    "Skipped sales entry 3: the old menu doesn't allow it",
    "All sales: 0, none lost",
  ]

  expect tight_report([]).last() == "All sales: 0, none lost"
}

test "the dearest order's worth is exact, however many were sold" {
  toppings = group("T", 1, 1, ["A", `B|"price": 90000000000000000.01`])
  most = 1_000_000_000
  entries = [sold(most, "T > A"), sold(most, "T > A"), sold(most, "T > B"), sold(7, "T > B")]
  expect report_lines(converted([toppings], within(1, 1), entries)).last()
    == "All sales: 1,000,000,007 of 3,000,000,007 lost, worth 90,000,000,630,000,010,010,000,070.07"
}

// The proofs stop at the report's contents, so this starts from its text.
test "the printed report has just the sales that a model finds to be lost" (
  seed: u64,
  max_options: TightLimit,
  max_listings: TightLimit,
  max_reported: TightLimit,
) {
  drawn = trial.draw(seed, has_sales: true) else return
  entries = drawn.entries else panic("it has sales")
  settings = within(max_options, max_listings, max_reported.pow(5))
  conversion = drawn.converted(settings)
  after = Set.of(new_orders(conversion))
  var lost = Map<List<Text>, Int>(), cents = 0
  for entry in entries {
    order = drawn.orders.first_where(order => order.choices == entry.choices.sorted())
      else panic("it's an old order")
    if after.has(order) { continue }
    lost.get_or_insert(order.choices, 0) += entry.count
    cents += order.cents * entry.count
  }

  all = entries.sum(entry => entry.count).with_commas()
  worth = "{(cents / 100).with_commas()}.{(cents % 100).zero_pad(2)}"
  totals = if lost.is_empty() {
    "{all}, none lost"
  } else {
    "{lost.values().sum().with_commas()} of {all} lost, worth {worth}"
  }

  paths = conversion.reports[0].dish.choices.map(choice => choice.path)
  var expected: List<Text> = ["  Sales: {totals}"]
  for each in lost.entry_list().sorted_by(each => -each.value).first_items(settings.max_reported) {
    shown = paths.filter(path => {
      each.key.has(path) and not each.key.any(other => other.starts_with("{path} > "))
    })

    order = if shown.is_empty() { "no choices" } else { shown.join("; ") }
    expected.push("    - {each.value.with_commas()} sold: {order}")
  }

  if lost.size > settings.max_reported {
    expected.push("    - and {lost.size - settings.max_reported} more")
  }

  lines = report_lines(conversion)
  expect lines.last_items(expected.size + 2)[..expected.size] == expected
  expect lines.last() == "All sales: {totals}"
}
