// Works out which sales the new menu would lose, and says so in the report.
import big { Nat }
import ./combinations { nat }
import ./coverage
import ./dish { Choice, Dish, Id }
import ./flat { Listing }
import ./losses { can_still_make }
import ./meaning
import ./report { DishReport, with_commas }
import ./sales { Sale, Skipped, total }

// `sold` counts all of a dish's sales, and `cents` is what the lost ones came to.
pub data Takings { sold: Int, lost: List<Sale>, cents: Nat }

// `dishes` has an item for each dish of the menu.
pub data SalesReport { dishes: List<Takings>, skipped: List<Skipped>, max_reported: Size }

spec fn worth(dish: Dish, sold: [Sale]) -> Int {
  sold.sum(sale => meaning.old_price(dish, sale.order) * sale.count)
}

// Takes a dish's finished listings, and the report that has been checked against them.
pub fn of_dish(listings: [Listing], told: DishReport, sold: [Sale]) -> Takings {
  proved require losses.reports_just_the_losses(told.dish, listings, told)
  proved require every sale in sold { meaning.was_allowed(told.dish, sale.order) }
  claim result.sold == sold.sum(sale => sale.count)
  claim result.lost == sold.filter(sale => not can_still_make(listings, sale.order))
  claim result.cents.value() == worth(told.dish, result.lost)

  var lost = List<Sale>(), cents = nat(0)
  for sale in sold {
    invariant cents.value() == worth(told.dish, lost)

    if is_lost(listings, told, sale.order) {
      lost.push(sale)
      cents = cents.add(Nat.from_u64(u64(old_price(told.dish, sale.order))).mul(nat(sale.count)))
    }
  }

  Takings { sold: total(sold), lost, cents }
}

// Either answer takes evidence: a way to place the order, or a line of the report that rules it
// out.
fn is_lost(listings: [Listing], told: DishReport, order: [Id]) -> Bool {
  proved require losses.reports_just_the_losses(told.dish, listings, told)
  proved require meaning.was_allowed(told.dish, order)
  claim result == not can_still_make(listings, order)

  if listings.any(listing => coverage.has_order(listing, order)) { return false }
  if not told.has_order(order) {
    panic("a sale is neither kept nor among the lost orders, so nothing was written")
  }

  true
}

fn old_price(dish: Dish, order: [Id]) -> Int {
  claim result == meaning.old_price(dish, order)

  var cents = dish.cents
  for id in order { cents += price_in(order, dish.choices[id]) }

  cents
}

fn price_in(order: [Id], choice: Choice) -> Int {
  claim result == meaning.first_price(order, choice.special_prices, choice.cents)

  for at, special in choice.special_prices {
    invariant meaning.first_price(order, choice.special_prices, choice.cents)
      == meaning.first_price(order, choice.special_prices[at..], choice.cents)

    if special.needs.all(need => order.count(id => need.has(id)) > 0) { return special.cents }
  }

  choice.cents
}

// Returns the lines that end what the report says about the dish at this position.
pub fn SalesReport.dish_text(self, at: Size, dish: Dish) -> Text {
  takings = @dishes[at]
  if takings.sold == 0 { return "" }

  var text = "  Sales: {summary(takings.sold, total(takings.lost), takings.cents)}\n"
  for sale in takings.lost.sorted_by(sale => -sale.count).first_items(@max_reported) {
    text += "    - {sale.count.with_commas()} sold: {order_text(dish, sale.order)}\n"
  }

  rest = takings.lost.size - @max_reported
  if rest > 0 { text += "    - and {rest.with_commas()} more\n" }
  text
}

fn order_text(dish: Dish, order: [Id]) -> Text {
  if order.is_empty() { return "no choices" }
  innermost = order.filter(id => not order.any(other => dish.parent(other) == id))
  innermost.map(id => dish.path(id)).join("; ")
}

// Returns the lines that end the report.
pub fn SalesReport.closing_text(self) -> Text {
  var text = "", cents = nat(0)
  for skipped in @skipped {
    reason = match skipped.reason {
      :no_dish(name) => "no dish {quoted(name)}"
      :no_choice(path) => "no choice {quoted(path)}"
      :not_allowed => "the old menu doesn't allow it"
    }

    text += "Skipped sales entry {skipped.number.with_commas()}: {reason}\n"
  }

  for takings in @dishes { cents = cents.add(takings.cents) }
  sold = @dishes.sum(takings => takings.sold)
  text + "All sales: {summary(sold, @dishes.sum(takings => total(takings.lost)), cents)}\n"
}

// Unlike the menu's names, these may have control characters, which could forge a line.
fn quoted(name: Str) -> Text {
  shown = name.char_list().map(c => {
    if Int(c) is 0..=31 | 127..=159 { "\\u{Int(c).hex(4)}" } else { "{c}" }
  })

  "\"{shown.join("")}\""
}

fn summary(sold: Int, lost: Int, cents: Nat) -> Text {
  if lost == 0 { return "{sold.with_commas()}, none lost" }

  amount = cents.div_rem(nat(100)) else panic("the divisor is over 0")
  worth = "{with_commas(amount.quotient)}.{amount.remainder.decimal().pad_start(2, '0')}"
  "{lost.with_commas()} of {sold.with_commas()} lost, worth {worth}"
}
