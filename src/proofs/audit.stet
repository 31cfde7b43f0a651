// The lemmas and terms behind the audit's claims.
part of audit

// Counts.

proof fn choices_of_join(first: [Option], second: [Option]) {
  claim choices_of(first + second) == choices_of(first) + choices_of(second)

  if second.size > 0 { choices_of_join(first, second[..second.size - 1]) }
}

spec fn ticked_count(options: [Option], ticks: [Bool], among: [Id]) -> Int {
  number_among(choices_of(ticked(options, ticks)), among)
}

proof fn ticked_count_bounds(options: [Option], ticks: [Bool], among: [Id], least: Int, most: Int) {
  require every option in options { least <= number_among(option.choices, among) <= most }
  claim ticked(options, ticks).size * least <= ticked_count(options, ticks, among)
  claim ticked_count(options, ticks, among) <= ticked(options, ticks).size * most
  claim ticked_count(options, ticks, among)
    <= options.sum(option => number_among(option.choices, among))

  if options.size > 0 {
    ticked_count_bounds(options[..options.size - 1], ticks, among, least, most)
  }
}

proof fn group_count_bounds(group: Group, ticks: [Bool], among: [Id], least: Int, most: Int) {
  require fills(group, ticks), least >= 0, most >= 0
  require every option in group.options { least <= number_among(option.choices, among) <= most }
  claim group.min * least <= ticked_count(group.options, ticks, among) <= group.max * most
  claim ticked_count(group.options, ticks, among)
    <= group.options.sum(option => number_among(option.choices, among))

  ticked_count_bounds(group.options, ticks, among, least, most)
}

// The count from the included choices and the first `done` groups.
spec fn count_so_far(listing: Listing, ticks: [List<Bool>], among: [Id], done: Int) -> Int {
  if done <= 0 or done > listing.groups.size or done > ticks.size {
    return number_among(listing.included, among)
  }

  count_so_far(listing, ticks, among, done - 1)
    + ticked_count(listing.groups[done - 1].options, ticks[done - 1], among)
}

proof fn count_of_order(listing: Listing, ticks: [List<Bool>], among: [Id], done: Int) {
  require 0 <= done <= listing.groups.size, ticks.size == listing.groups.size
  claim count_so_far(listing, ticks, among, done)
    == number_among(listing.included, among)
      + number_among(choices_of(all_ticked(listing.groups[..done], ticks)), among)

  if done > 0 {
    count_of_order(listing, ticks, among, done - 1)
    choices_of_join(
      all_ticked(listing.groups[..done - 1], ticks),
      ticked(listing.groups[done - 1].options, ticks[done - 1]),
    )
  }
}

spec fn is_filled_with(group: Group, pick: Option?, ticks: [Bool]) -> Bool {
  fills(group, ticks)
    and (pick is none or (pick is some(option) and ticked(group.options, ticks).has(option)))
}

// Rules and prices.

// The ticks make an order, which has the given option if there is one.
spec fn is_covered(listing: Listing, given: Given?, ticks: [List<Bool>]) -> Bool {
  can_place(listing, ticks)
    and if given is some(pick) {
      pick.group < listing.groups.size
        and ticked(listing.groups[pick.group].options, ticks[pick.group]).has(pick.option)
    } else {
      true
    }
}

spec fn always_obeys(listing: Listing, given: Given?, rules: [Rule], trigger: Id?) -> Bool {
  every ticks: List<List<Bool>> {
    if is_covered(listing, given, ticks) {
      every rule in rules {
        if rule.trigger == trigger { obeys(order_of(listing, ticks), rule) }
      }
    }
  }
}

spec fn always_meets(listing: Listing, given: Given?, needs: [List<Id>], is_met: Bool) -> Bool {
  every ticks: List<List<Bool>> {
    if is_covered(listing, given, ticks) { meets(order_of(listing, ticks), needs) == is_met }
  }
}

// This says nothing if `price` is none.
spec fn always_costs(
  listing: Listing,
  given: Given?,
  specials: [SpecialPrice],
  otherwise: Int,
  price: Int?,
) -> Bool {
  cents = price else return true
  every ticks: List<List<Bool>> {
    if is_covered(listing, given, ticks) {
      first_price(order_of(listing, ticks), specials, otherwise) == cents
    }
  }
}

spec fn is_allowed_in(dish: Dish, order: [Id], id: Id) -> Bool {
  id < dish.choices.size and number_among(order, [id]) <= 1 and every rule in dish.rules {
    if rule.trigger == id { obeys(order, rule) }
  }
}

spec fn price_in(dish: Dish, order: [Id], choices: [Id]) -> Int {
  choices.sum(id => choice_price(dish, order, id))
}

// These choices are allowed in the order, and add this much to its price.
spec fn fits(dish: Dish, order: [Id], choices: [Id], cents: Int) -> Bool {
  (every id in choices { is_allowed_in(dish, order, id) })
    and price_in(dish, order, choices) == cents
}

spec fn always_fits(
  dish: Dish,
  listing: Listing,
  given: Given?,
  choices: [Id],
  cents: Int,
) -> Bool {
  every ticks: List<List<Bool>> {
    if is_covered(listing, given, ticks) { fits(dish, order_of(listing, ticks), choices, cents) }
  }
}

spec fn option_always_fits(dish: Dish, listing: Listing, group: Size, option: Option) -> Bool {
  always_fits(dish, listing, Given { group, option }, option.choices, option.cents)
}

proof fn ticked_are_options(options: [Option], ticks: [Bool]) {
  claim every option in ticked(options, ticks) { options.has(option) }

  if options.size > 0 { ticked_are_options(options[..options.size - 1], ticks) }
}

proof fn options_fit(dish: Dish, order: [Id], options: [Option]) {
  require every option in options { fits(dish, order, option.choices, option.cents) }
  claim fits(dish, order, choices_of(options), options.sum(option => option.cents))

  if options.last() is some(last) {
    earlier = options[..options.size - 1]
    options_fit(dish, order, earlier)
  }
}

proof fn all_ticked_fit(dish: Dish, order: [Id], groups: [Group], ticks: [List<Bool>]) {
  require groups.size <= ticks.size
  require every at, group in groups {
    every option in ticked(group.options, ticks[at]) {
      fits(dish, order, option.choices, option.cents)
    }
  }

  claim every option in all_ticked(groups, ticks) {
    fits(dish, order, option.choices, option.cents)
  }

  if groups.size > 0 {
    all_ticked_fit(dish, order, groups[..groups.size - 1], ticks)
  }
}

proof fn order_is_right(dish: Dish, listing: Listing, ticks: List<List<Bool>>) {
  require can_place(listing, ticks)
  require every rule in dish.rules {
    if rule.trigger is none { obeys(order_of(listing, ticks), rule) }
  }

  require always_fits(dish, listing, none, listing.included, listing.cents - dish.cents)
  require every at, group in listing.groups {
    every option in group.options { option_always_fits(dish, listing, at, option) }
  }

  claim was_allowed(dish, order_of(listing, ticks))
  claim new_price(listing, ticks) == old_price(dish, order_of(listing, ticks))

  order = order_of(listing, ticks)
  options = all_ticked(listing.groups, ticks)
  prove every at, group in listing.groups {
    every option in ticked(group.options, ticks[at]) {
      fits(dish, order, option.choices, option.cents)
    }
  } by {
    ticked_are_options(group.options, ticks[at])
  }

  all_ticked_fit(dish, order, listing.groups, ticks)
  options_fit(dish, order, options)
}

// Allergen notes.

spec fn shows_exactly(dish: Dish, shown: [Text], base: [Text], choices: [Id]) -> Bool {
  every note: Text {
    shown.has(note) == (base.has(note) or has_note(dish, choices, note))
  }
}

spec fn option_is_noted(dish: Dish, option: Option) -> Bool {
  shows_exactly(dish, option.allergens, [], option.choices)
}

proof fn all_ticked_are_noted(dish: Dish, groups: [Group], ticks: [List<Bool>]) {
  require every group in groups {
    every option in group.options { option_is_noted(dish, option) }
  }

  claim every option in all_ticked(groups, ticks) { option_is_noted(dish, option) }

  if groups.last() is some(last) {
    at = groups.size - 1
    all_ticked_are_noted(dish, groups[..at], ticks)
    if at < ticks.size { ticked_are_options(last.options, ticks[at]) }
  }
}

proof fn note_of_options(dish: Dish, options: [Option], note: Text) {
  require every option in options { option_is_noted(dish, option) }
  claim has_note(dish, choices_of(options), note)
    == any option in options { option.allergens.has(note) }

  if options.last() is some(last) {
    earlier = options[..options.size - 1]
    note_of_options(dish, earlier, note)
  }
}

proof fn note_is_right(dish: Dish, listing: Listing, ticks: [List<Bool>], note: Text) {
  require shows_exactly(dish, listing.allergens, dish.allergens, listing.included)
  require every group in listing.groups {
    every option in group.options { option_is_noted(dish, option) }
  }

  claim new_warns(listing, ticks, note) == old_warns(dish, order_of(listing, ticks), note)

  options = all_ticked(listing.groups, ticks)
  all_ticked_are_noted(dish, listing.groups, ticks)
  note_of_options(dish, options, note)
}
