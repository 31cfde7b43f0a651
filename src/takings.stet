// Works out which sales the new menu would lose, and what they were worth.
import big { Nat }
import ./combinations { nat }
import ./coverage
import ./dish { Choice, Dish, Id }
import ./flat { Listing }
import ./lookup
import ./losses { can_still_make }
import ./meaning
import ./report { DishReport }
import ./sales { Sale, Skipped, total }

// `sold` counts all of a dish's sales, and `cents` is what the lost ones came to.
pub data Takings { sold: Int, lost: List<Sale>, cents: Nat }

// `dishes` has an item for each dish of the menu.
pub data SalesReport { dishes: List<Takings>, skipped: List<Skipped>, max_reported: Size }

spec fn worth(dish: Dish, sold: [Sale]) -> Int {
  sold.sum(sale => meaning.old_price(dish, sale.order) * sale.count)
}

// Takes a dish's finished listings, and the report that has been checked against them.
pub fn of_dish(listings: [Listing], told: DishReport, sold: [Sale]) -> Takings {
  proved require losses.reports_just_the_losses(told.dish, listings, told)
  proved require every sale in sold { meaning.was_allowed(told.dish, sale.order) }
  claim result.sold == sold.sum(sale => sale.count)
  claim result.lost == sold.filter(sale => not can_still_make(listings, sale.order))
  claim result.cents.value() == worth(told.dish, result.lost)

  var lost = List<Sale>(), cents = nat(0)
  for sale in sold {
    invariant cents.value() == worth(told.dish, lost)

    if is_lost(listings, told, sale.order) {
      lost.push(sale)
      cents = cents.add(Nat.from_u64(u64(old_price(told.dish, sale.order))).mul(nat(sale.count)))
    }
  }

  Takings { sold: total(sold), lost, cents }
}

// Either answer takes evidence: a way to place the order, or a line of the report that rules it
// out.
fn is_lost(listings: [Listing], told: DishReport, order: [Id]) -> Bool {
  proved require losses.reports_just_the_losses(told.dish, listings, told)
  proved require meaning.was_allowed(told.dish, order)
  claim result == not can_still_make(listings, order)

  if listings.any(listing => coverage.has_order(listing, order)) { return false }
  if not lookup.is_among_losses(told, order) {
    panic("a sale is neither kept nor among the lost orders, so nothing was written")
  }

  true
}

fn old_price(dish: Dish, order: [Id]) -> Int {
  claim result == meaning.old_price(dish, order)

  var cents = dish.cents
  for id in order { cents += price_in(order, dish.choices[id]) }

  cents
}

fn price_in(order: [Id], choice: Choice) -> Int {
  claim result == meaning.first_price(order, choice.special_prices, choice.cents)

  for at, special in choice.special_prices {
    invariant meaning.first_price(order, choice.special_prices, choice.cents)
      == meaning.first_price(order, choice.special_prices[at..], choice.cents)

    if special.needs.all(need => order.count(id => need.has(id)) > 0) { return special.cents }
  }

  choice.cents
}
