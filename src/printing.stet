// Words the report, from the record of losses and the sums of lost sales. Those are proved or
// checked, but their wording is only tested.
import big { Nat }
import ./caption { Caption, Title }
import ./combinations { nat }
import ./dish { Dish, Id }
import ./naming
import ./report { DishReport, Removal, Unoffered }
import ./sales { total }
import ./takings { SalesReport, Takings }

// For each dish, `captions` has those of its listings.
pub fn report_text(reports: [DishReport], captions: [List<Caption>], sales: SalesReport?) -> Text {
  var text = ""
  for at, report in reports {
    text += dish_text(report, captions[at])
    if sales is some(sold) {
      text += sales_text(report.dish, sold.dishes[at], sold.max_reported)
    }
  }

  dishes = reports.size.with_noun("dish", "dishes")
  listings = reports.sum(report => report.listings.size).with_noun("listing")
  affected = reports.count(report => not report.lost().is_zero())
  losses = if affected == 0 {
    "No orders were lost"
  } else {
    "{affected.with_noun("dish", "dishes")} lost orders"
  }

  text += "{dishes} became {listings}. {losses}.\n"
  if sales is some(sold) { text += closing_text(sold) }
  text
}

fn dish_text(report: DishReport, captions: [Caption]) -> Text {
  lost = report.lost()
  var text = "{report.dish.name}: {report.listings.size.with_noun("listing")}, "
  if lost.is_zero() {
    text += "{counted(report.old_count, "order")}, none lost\n"
  } else {
    text += "{with_commas(lost)} of {counted(report.old_count, "order")} can no longer be placed\n"
  }

  for id in report.discontinued {
    text += "  No longer offered at all: {report.dish.path(id)}\n"
  }

  for id in report.unreachable {
    text += "  Left out, as the old menu never allowed it: {report.dish.path(id)}\n"
  }

  for at, listing in report.listings {
    if listing.lost.is_zero() { continue }
    text += "  {captions[at].heading} loses {counted(listing.lost, "order")}:\n"
    for removal in listing.removals {
      text += "    - {removal_text(report.dish, removal, captions[at])}\n"
    }
  }

  text
}

fn removal_text(dish: Dish, removal: Removal, caption: Caption) -> Text {
  match removal {
    :choice(id) => "any with {dish.path(id)}"
    :too_many(among, most) =>
      "any with more than {most} of these from {naming.with_paths(dish, among)}"
    :too_few(among, least) =>
      "any with fewer than {least} of these from {naming.with_paths(dish, among)}"
    :combinations(unoffered) => unoffered_text(dish, unoffered, caption.title(unoffered))
  }
}

fn unoffered_text(dish: Dish, unoffered: Unoffered, title: Title) -> Text {
  var text = "any with {counted(unoffered.count, "removed combination")} for {title.text}:"
  peers = naming.peers_under_title(dish, unoffered.among)
  for ids in unoffered.listed { text += "\n        {naming.combination(dish, ids, peers)}" }

  rest = unoffered.count.checked_sub(nat(unoffered.listed.size)) else panic("only some are listed")
  if not rest.is_zero() {
    text += "\n        and {with_commas(rest)} more: all the others that this group doesn't offer"
  }

  text
}

// Returns the lines that end what the report says about a dish.
fn sales_text(dish: Dish, takings: Takings, max_reported: Size) -> Text {
  if takings.sold == 0 { return "" }

  var text = "  Sales: {summary(takings.sold, total(takings.lost), takings.cents)}\n"
  for sale in takings.lost.sorted_by(sale => -sale.count).first_items(max_reported) {
    text += "    - {sale.count.with_commas()} sold: {order_text(dish, sale.order)}\n"
  }

  rest = takings.lost.size - max_reported
  if rest > 0 { text += "    - and {rest.with_commas()} more\n" }
  text
}

fn order_text(dish: Dish, order: [Id]) -> Text {
  if order.is_empty() { return "no choices" }
  innermost = order.filter(id => not order.any(other => dish.parent(other) == id))
  innermost.map(id => dish.path(id)).join("; ")
}

// Returns the lines that end the report.
fn closing_text(told: SalesReport) -> Text {
  var text = "", cents = nat(0)
  for skipped in told.skipped {
    reason = match skipped.reason {
      :no_dish(name) => "no dish {quoted(name)}"
      :no_choice(path) => "no choice {quoted(path)}"
      :not_allowed => "the old menu doesn't allow it"
    }

    text += "Skipped sales entry {skipped.number.with_commas()}: {reason}\n"
  }

  for takings in told.dishes { cents = cents.add(takings.cents) }
  sold = told.dishes.sum(takings => takings.sold)
  text + "All sales: {summary(sold, told.dishes.sum(takings => total(takings.lost)), cents)}\n"
}

// Unlike the menu's names, these may have control characters, which could forge a line.
fn quoted(name: Str) -> Text {
  shown = name.char_list().map(c => {
    if Int(c) is 0..=31 | 127..=159 { "\\u{Int(c).hex(4)}" } else { "{c}" }
  })

  "\"{shown.join("")}\""
}

fn summary(sold: Int, lost: Int, cents: Nat) -> Text {
  if lost == 0 { return "{sold.with_commas()}, none lost" }

  amount = cents.div_rem(nat(100)) else panic("the divisor is over 0")
  worth = "{with_commas(amount.quotient)}.{amount.remainder.decimal().pad_start(2, '0')}"
  "{lost.with_commas()} of {sold.with_commas()} lost, worth {worth}"
}

fn counted(count: Nat, noun: Str) -> Text {
  "{with_commas(count)} {noun}{if count == nat(1) { "" } else { "s" }}"
}

fn with_commas(count: Nat) -> Text {
  digits = count.decimal()
  var text = ""
  for at, digit in digits.bytes {
    if at > 0 and (digits.size - at) % 3 == 0 { text.push(',') }
    text.push(digit)
  }

  text
}
