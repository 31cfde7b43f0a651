import ./combinations { nat }
import ./convert { Flattened }
import ./samples { flattened, numbered }

fn passes(pizza: Flattened) -> Bool {
  var counter = Counter()
  are_reported_exactly(pizza.report.dish, pizza.listings, pizza.report, edit counter)
}

// Twelve flavors are split into four listings, which have room for eight.
fn passes_after(change: fn(edit Flattened)) -> Bool {
  var pizza = flattened([numbered("F", 1, 1, 12)], 2, 4)
  expect pizza.listings.size == 4 and passes(pizza)
  change(edit pizza)
  passes(pizza)
}

test "a listing can't go missing, even along with its report" {
  at = each(0..4)
  expect not passes_after(pizza => _ = pizza.listings.remove(at))
  expect not passes_after(pizza => {
    _ = pizza.listings.remove(at)
    _ = pizza.report.listings.remove(at)
  })
}

test "a listing can't take the place of another" {
  expect not passes_after(pizza => pizza.listings.swap(0, 3))
  expect not passes_after(pizza => pizza.report.listings[1] = pizza.report.listings[0])
  expect not passes_after(pizza => pizza.report.listings[0].answers = [])
}

test "each listing's losses are reported and counted" {
  at = each(0..4)
  expect not passes_after(pizza => {
    edit listing = pizza.report.listings[at]
    if listing.removals.is_empty() { _ = pizza.listings[at].groups[0].options.pop() }
    listing.removals = []
  })

  expect not passes_after(pizza => {
    edit listing = pizza.report.listings[at]
    listing.lost = listing.lost.add(nat(1))
  })
}
