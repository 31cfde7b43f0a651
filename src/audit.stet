// Checks a finished listing against the old menu's dish, without listing its orders and without
// using any of the code that made it.
//
// Every rule and every special price depends only on how many of some choices an order has. So the
// audit works out the range that such a count can have, and passes only what holds across all of
// it.
import ./dish { Choice, Dish, Id, Rule, SpecialPrice }
import ./flat { Group, Listing, Option }
import ./meaning {
  all_ticked, can_be_ordered, can_pick, can_place, choice_price, choices_of, fills, first_price,
  has_note, keeps_notes, keeps_promises, keeps_rules_and_prices, meets, new_price, new_warns,
  number_among, obeys, old_price, old_warns, order_of, ticked, was_allowed,
}

part proofs/audit, proofs/filling

data Range { low: Int, high: Int }

// Narrows a question to the orders in which this option is picked from this group.
data Given { group: Size, option: Option }

pub fn passes(dish: Dish, listing: Listing, max_options: Int) -> Bool {
  claim if result { keeps_promises(dish, listing) }
  claim if result {
    every group in listing.groups { group.options.size <= max_options }
  }

  listing.groups.all(group => group.options.size <= max_options)
    and can_fill_groups(listing)
    and has_only_old_orders(dish, listing)
    and has_right_notes(dish, listing)
}

fn can_fill_groups(listing: Listing) -> Bool {
  claim if result { can_be_ordered(listing) }

  if not listing.groups.all(has_sound_bounds) { return false }
  proof listing_can_be_ordered(listing)
  true
}

fn has_sound_bounds(group: Group) -> Bool { max(group.min, 1) <= group.max <= group.options.size }

fn has_only_old_orders(dish: Dish, listing: Listing) -> Bool {
  claim if result { keeps_rules_and_prices(dish, listing) }

  if not triggered_rules_hold(dish, listing, none, none) { return false }
  included_cents = settled_total(dish, listing, none, listing.included) else return false
  if listing.cents != dish.cents + included_cents { return false }

  for at in 0..listing.groups.size {
    if not has_right_options(dish, listing, at) { return false }
  }

  prove every ticks: List<List<Bool>> {
    if can_place(listing, ticks) {
      was_allowed(dish, order_of(listing, ticks))
        and new_price(listing, ticks) == old_price(dish, order_of(listing, ticks))
    }
  } by {
    order_is_right(dish, listing, ticks)
  }

  true
}

fn has_right_options(dish: Dish, listing: Listing, group: Size) -> Bool {
  require group < listing.groups.size
  claim if result {
    every option in listing.groups[group].options {
      option_always_fits(dish, listing, group, option)
    }
  }

  options = listing.groups[group].options
  for option in options {
    cents = settled_total(dish, listing, Given { group, option }, option.choices)
    if cents != option.cents { return false }
  }

  true
}

// Returns what `choices` cost, if they're always allowed and always cost the same.
fn settled_total(dish: Dish, listing: Listing, given: Given?, choices: [Id]) -> Int? {
  claim if result is some(cents) { always_fits(dish, listing, given, choices, cents) }

  var total = 0
  for id in choices {
    if id >= dish.choices.size or count_range(listing, given, [id]).high > 1 { return none }
    if not triggered_rules_hold(dish, listing, given, id) { return none }
    total += try settled_price(dish.choices[id], listing, given)
  }

  total
}

// With no trigger, this checks the rules that bind every order.
fn triggered_rules_hold(dish: Dish, listing: Listing, given: Given?, trigger: Id?) -> Bool {
  claim if result { always_obeys(listing, given, dish.rules, trigger) }

  for rule in dish.rules {
    if rule.trigger != trigger { continue }
    range = count_range(listing, given, rule.among)
    if range.low < rule.min or range.high > rule.max { return false }
  }

  true
}

// Earlier special prices override later ones, so this works backward from the ordinary price.
fn settled_price(choice: Choice, listing: Listing, given: Given?) -> Int? {
  claim always_costs(listing, given, choice.special_prices, choice.cents, result)

  var price: Int? = choice.cents
  for at, special in reverse choice.special_prices {
    // `price` is what the choice would cost if it had only the special prices seen so far.
    invariant always_costs(listing, given, choice.special_prices[at..], choice.cents, price)

    match needs_are_met(special.needs, listing, given) {
      some(is_met) => if is_met { price = special.cents }
      none => if price != special.cents { price = none }
    }
  }

  price
}

// Returns none if that may differ from one order to another.
fn needs_are_met(needs: [List<Id>], listing: Listing, given: Given?) -> Bool? {
  claim if result is some(is_met) { always_meets(listing, given, needs, is_met) }

  var is_certain = true
  for at, need in needs {
    invariant if is_certain { always_meets(listing, given, needs[..at], true) }

    range = count_range(listing, given, need)
    if range.high == 0 { return false }
    if range.low <= 0 { is_certain = false }
  }

  if is_certain { true } else { none }
}

// Returns true if it's plain that every order has from `least` to `most` of these choices.
pub fn always_has(listing: Listing, among: [Id], least: Int, most: Int) -> Bool {
  claim if result {
    every ticks: List<List<Bool>> {
      if can_place(listing, ticks) {
        least <= number_among(order_of(listing, ticks), among) <= most
      }
    }
  }

  range = count_range(listing, none, among)
  least <= range.low and range.high <= most
}

// Returns bounds on how many of the choices in `among` an order can have.
fn count_range(listing: Listing, given: Given?, among: [Id]) -> Range {
  claim every ticks: List<List<Bool>> {
    if is_covered(listing, given, ticks) {
      result.low <= number_among(order_of(listing, ticks), among) <= result.high
    }
  }

  var low = count_among(listing.included, among), high = low
  for at, group in listing.groups {
    invariant every ticks: List<List<Bool>> {
      if is_covered(listing, given, ticks) {
        low <= count_so_far(listing, ticks, among, at) <= high
      }
    }

    pick: Option? = if given is some(known) and known.group == at { known.option } else { none }
    range = group_range(group, pick, among)

    low += range.low
    high += range.high
  }

  prove every ticks: List<List<Bool>> {
    if is_covered(listing, given, ticks) {
      low <= number_among(order_of(listing, ticks), among) <= high
    }
  } by {
    count_of_order(listing, ticks, among, listing.groups.size)
  }

  Range { low, high }
}

// The same, for what one group adds. `pick` is an option that's known to be picked from it.
fn group_range(group: Group, pick: Option?, among: [Id]) -> Range {
  claim every ticks: List<Bool> {
    if is_filled_with(group, pick, ticks) {
      result.low <= ticked_count(group.options, ticks, among) <= result.high
    }
  }

  if pick is some(option) and group.max == 1 {
    count = count_among(option.choices, among)

    return Range { low: count, high: count }
  }

  var least = 0, most = 0, total = 0
  for at, option in group.options {
    invariant total == group.options[..at].sum(done => number_among(done.choices, among))

    count = count_among(option.choices, among)
    if at == 0 or count < least { least = count }
    most = max(most, count)
    total += count
  }

  range = Range { low: group.min * least, high: min(group.max * most, total) }
  prove every ticks: List<Bool> {
    if fills(group, ticks) {
      range.low <= ticked_count(group.options, ticks, among) <= range.high
    }
  } by {
    group_count_bounds(group, ticks, among, least, most)
  }

  range
}

fn count_among(choices: [Id], among: [Id]) -> Int {
  claim result == number_among(choices, among)

  choices.count(id => among.has(id))
}

fn has_right_notes(dish: Dish, listing: Listing) -> Bool {
  claim if result { keeps_notes(dish, listing) }

  if not shows_notes(dish, listing.allergens, dish.allergens, listing.included) { return false }
  for group in listing.groups {
    if not group.options.all(option => shows_notes(dish, option.allergens, [], option.choices)) {
      return false
    }
  }

  prove every ticks: List<List<Bool>> {
    every note: Text {
      new_warns(listing, ticks, note) == old_warns(dish, order_of(listing, ticks), note)
    }
  } by {
    note_is_right(dish, listing, ticks, note)
  }

  true
}

// Returns true if `shown` has the notes of `choices` and those in `base`, and no others.
fn shows_notes(dish: Dish, shown: [Text], base: [Text], choices: [Id]) -> Bool {
  claim if result { shows_exactly(dish, shown, base, choices) }

  choices.all(id => {
    id < dish.choices.size and dish.choices[id].allergens.all(note => shown.has(note))
  })
    and base.all(note => shown.has(note))
    and shown.all(note => base.has(note) or choices.any(id => dish.choices[id].allergens.has(note)))
}
