import ./convert { Flattened }
import ./layout { Limit }
import ./samples { flattened, group, id, numbered, sides, sizes, started }

// Converts a dish to one listing, which passes, and returns whether it still does after a change.
fn passes_after(groups: [Text], max_options: Limit, change: fn(edit Flattened)) -> Bool {
  var pizza = flattened(groups, max_options, 1)
  expect passes(pizza)
  change(edit pizza)
  passes(pizza)
}

fn passes(pizza: Flattened) -> Bool {
  whole = started(pizza.report.dish)
  var counter = Counter()
  is_complete(whole, pizza.listings[0], pizza.report.listings[0].removals, edit counter)
}

fn Flattened.change_unoffered(edit self, change: fn(edit Unoffered)) {
  for edit removal in @report.listings[0].removals {
    if edit removal is :combinations(unoffered) { change(edit unoffered) }
  }
}

test "an option, a combination or a group can't go missing unreported" {
  groups = [sizes(), sides(), numbered("T", 0, 2, 3)]
  at = each(0..3)
  expect not passes_after(groups, 20, pizza => _ = pizza.listings[0].groups.remove(at))
  expect not passes_after(
    groups,
    20,
    pizza => _ = pizza.listings[0].groups[at].options.remove(each(0..3)),
  )
}

test "a group can't be made stricter unreported" {
  chicken = `Chicken|"groups": [` + group("Style", 1, 1, ["Grilled", "Fried"]) + "]"
  groups = [numbered("T", 0, 2, 3), group("Extras", 0, 1, [chicken])]
  expect not passes_after(groups, 20, pizza => pizza.listings[0].groups[0].max = 1)
  expect not passes_after(groups, 20, pizza => pizza.listings[0].groups[each(0, 1)].min = 1)
  expect not passes_after(groups, 20, pizza => {
    _ = pizza.listings[0].groups[0].options.pop()
    pizza.listings[0].included = [id(pizza.report.dish, "T3")]
  })
}

test "no line of the report can be left out" {
  // These lose a choice, a combination, and orders with too many or too few from a share.
  groups = [sizes(), sides(), numbered("T", 1, 3, 4)]
  expect flattened(groups, 2, 1).report.listings[0].removals.size == 4
  expect not passes_after(
    groups,
    2,
    pizza => _ = pizza.report.listings[0].removals.remove(each(0..4)),
  )
}

test "a removed combination can only be left unlisted if the report says that there are more" {
  dearer = `|"prices": [{"when": {"Size": ["Large"]}, "price": 2}]`
  groups = [sizes(), numbered("Crust", 1, 1, 2, dearer)]
  expect passes_after(
    groups,
    4,
    pizza => pizza.change_unoffered(unoffered => unoffered.listed.truncate(1)),
  )
  expect not passes_after(groups, 4, pizza => pizza.change_unoffered(unoffered => {
    unoffered.listed.truncate(1)
    unoffered.count = nat(1)
  }))
}

test "the report has to be about the group that's in the listing" {
  expect not passes_after([sides()], 2, pizza => _ = pizza.listings[0].groups[0].options.pop())
  expect not passes_after(
    [sides()],
    2,
    pizza => pizza.change_unoffered(unoffered => unoffered.among = [0]),
  )
}

test "a choice that only a search shows to be impossible needs no report" {
  apart = `|"not_with": {"B": ["B1", "B2"]}`
  ham = `Ham|"only_with": {"A": ["A1", "A2"]}`
  groups = [numbered("A", 0, 2, 2, apart), numbered("B", 1, 1, 2), group("T", 0, 1, [ham])]
  expect flattened(groups, 20, 1).report.unreachable.size == 3
  expect passes_after(groups, 20, _ => {})
}
