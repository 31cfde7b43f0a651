import ./convert { Flattened }
import ./samples { flattened, numbered, sizes }

// There are two listings, which each lose some toppings' combinations.
fn adds_up_after(change: fn(edit Flattened)) -> Bool {
  var pizza = flattened([sizes(), numbered("T", 0, 2, 4)], 2, 2)
  expect pizza.listings.size == 2 and not pizza.report.lost().is_zero()
  change(edit pizza)
  add_up(pizza.listings, pizza.report)
}

test "a conversion adds up" {
  expect adds_up_after(_ => {})
}

test "a listing, a group or an option that went missing is noticed" {
  expect not adds_up_after(pizza => _ = pizza.listings.pop())
  expect not adds_up_after(pizza => _ = pizza.listings[0].groups.pop())
  expect not adds_up_after(pizza => _ = pizza.listings[0].groups[1].options.pop())
  expect not adds_up_after(pizza => {
    _ = pizza.listings.pop()
    _ = pizza.report.listings.pop()
  })
}

test "a wrong count in the report is noticed" {
  expect not adds_up_after(pizza => pizza.report.listings[0].lost = nat(0))
  expect not adds_up_after(pizza => pizza.report.old_count = pizza.report.old_count.add(nat(1)))
}
