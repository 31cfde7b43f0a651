// Checks a finished listing against the old menu's dish, without listing its orders and without
// using any of the code that made it.
//
// Every rule and every special price depends only on how many of some choices an order has. So the
// audit works out the range that such a count can have, and passes only what holds across all of
// it.
import ./dish { Choice, Dish, Id, Rule }
import ./flat { Group, Listing, Option }

data Range { low: Int, high: Int }

// Narrows a question to the orders in which this option is picked from this group.
data Given { group: Size, option: Option }

pub fn passes(dish: Dish, listing: Listing, max_options: Int) -> Bool {
  listing.groups.all(group => group.options.size <= max_options)
    and has_only_old_orders(dish, listing)
    and has_right_notes(dish, listing)
}

fn has_only_old_orders(dish: Dish, listing: Listing) -> Bool {
  for rule in dish.rules {
    if rule.trigger is none and not always_obeys(listing, none, rule) { return false }
  }

  included_cents = settled_total(dish, listing, none, listing.included) else return false
  if listing.cents != dish.cents + included_cents { return false }

  for at, group in listing.groups {
    for option in group.options {
      given = Given { group: at, option }
      if settled_total(dish, listing, given, option.choices) != option.cents { return false }
    }
  }

  true
}

// Returns what `choices` cost, if they're always allowed and always cost the same.
fn settled_total(dish: Dish, listing: Listing, given: Given?, choices: [Id]) -> Int? {
  var total = 0
  for id in choices {
    if not is_always_allowed(dish, listing, given, id) { return none }
    total += try settled_price(dish.choices[id], listing, given)
  }

  total
}

fn is_always_allowed(dish: Dish, listing: Listing, given: Given?, id: Id) -> Bool {
  if id >= dish.choices.size or count_range(listing, given, [id]).high > 1 { return false }
  for rule in dish.rules {
    if rule.trigger == id and not always_obeys(listing, given, rule) { return false }
  }

  true
}

fn always_obeys(listing: Listing, given: Given?, rule: Rule) -> Bool {
  range = count_range(listing, given, rule.among)
  rule.min <= range.low and range.high <= rule.max
}

// Earlier special prices override later ones, so this works backward from the ordinary price.
fn settled_price(choice: Choice, listing: Listing, given: Given?) -> Int? {
  var price: Int? = choice.cents
  for special in reverse choice.special_prices {
    match needs_are_met(special.needs, listing, given) {
      some(is_met) => if is_met { price = special.cents }
      none => if price != special.cents { price = none }
    }
  }

  price
}

// Returns none if that may differ from one order to another.
fn needs_are_met(needs: [List<Id>], listing: Listing, given: Given?) -> Bool? {
  var is_certain = true
  for need in needs {
    range = count_range(listing, given, need)
    if range.high == 0 { return false }
    if range.low <= 0 { is_certain = false }
  }

  if is_certain { true } else { none }
}

// Returns bounds on how many of the choices in `among` an order can have.
fn count_range(listing: Listing, given: Given?, among: [Id]) -> Range {
  var low = count_among(listing.included, among), high = low
  for at, group in listing.groups {
    range = if given is some(pick) and pick.group == at and group.max == 1 {
      count = count_among(pick.option.choices, among)
      Range { low: count, high: count }
    } else {
      group_range(group, among)
    }

    low += range.low
    high += range.high
  }

  Range { low, high }
}

fn group_range(group: Group, among: [Id]) -> Range {
  var least = 0, most = 0, total = 0
  for at, option in group.options {
    count = count_among(option.choices, among)
    if at == 0 or count < least { least = count }
    most = max(most, count)
    total += count
  }

  Range { low: group.min * least, high: min(group.max * most, total) }
}

fn count_among(choices: [Id], among: [Id]) -> Int { choices.count(id => among.has(id)) }

fn has_right_notes(dish: Dish, listing: Listing) -> Bool {
  shows_notes(dish, listing.allergens, dish.allergens, listing.included)
    and listing.groups.all(group => {
      group.options.all(option => shows_notes(dish, option.allergens, [], option.choices))
    })
}

// Returns true if `shown` has the notes of `choices` and those in `base`, and no others.
fn shows_notes(dish: Dish, shown: [Text], base: [Text], choices: [Id]) -> Bool {
  choices.all(
    id => id < dish.choices.size and dish.choices[id].allergens.all(note => shown.has(note))
  )
    and base.all(note => shown.has(note))
    and shown.all(note => base.has(note) or choices.any(id => dish.choices[id].allergens.has(note)))
}
