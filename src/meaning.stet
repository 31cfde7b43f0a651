// What the two menus mean, in the terms that the audit's claims use. None of this runs.
import ./dish { Dish, Id, Rule, SpecialPrice }
import ./flat { Group, Listing, Option }

part proofs/meaning

// On the old menu, an order is a list of choices.

// The same order, as the files have it.
pub spec fn paths_of(dish: Dish, order: [Id]) -> [Text] {
  order.map(id => if id < dish.choices.size { dish.choices[id].path } else { "" })
}

pub spec fn number_among(order: [Id], among: [Id]) -> Int { order.count(id => among.has(id)) }

pub spec fn obeys(order: [Id], rule: Rule) -> Bool {
  rule.min <= number_among(order, rule.among) <= rule.max
}

pub spec fn was_allowed(dish: Dish, order: [Id]) -> Bool {
  (every id in order { id < dish.choices.size and number_among(order, [id]) <= 1 })
    and every rule in dish.rules {
      (rule.trigger is some(id) and not order.has(id)) or obeys(order, rule)
    }
}

pub spec fn meets(order: [Id], needs: [List<Id>]) -> Bool {
  every need in needs { number_among(order, need) > 0 }
}

pub spec fn first_price(order: [Id], specials: [SpecialPrice], otherwise: Int) -> Int {
  special = specials.first() else return otherwise
  if meets(order, special.needs) {
    special.cents
  } else {
    first_price(order, specials[1..], otherwise)
  }
}

pub spec fn choice_price(dish: Dish, order: [Id], id: Id) -> Int {
  choice = dish.choices.get(id) else return 0
  first_price(order, choice.special_prices, choice.cents)
}

pub spec fn old_price(dish: Dish, order: [Id]) -> Int {
  dish.cents + order.sum(id => choice_price(dish, order, id))
}

pub spec fn has_note(dish: Dish, choices: [Id], note: Text) -> Bool {
  any id in choices {
    id < dish.choices.size and dish.choices[id].allergens.has(note)
  }
}

pub spec fn old_warns(dish: Dish, order: [Id], note: Text) -> Bool {
  dish.allergens.has(note) or has_note(dish, order, note)
}

// On the new menu, a customer ticks options. `ticks[g][i]` is for option i of group g.

pub spec fn ticked(options: [Option], ticks: [Bool]) -> [Option] {
  last = options.last() else return []
  at = options.size - 1
  earlier = ticked(options[..at], ticks)
  if ticks.get(at) == true { earlier + [last] } else { earlier }
}

pub spec fn fills(group: Group, ticks: [Bool]) -> Bool {
  group.min <= ticked(group.options, ticks).size <= group.max
}

pub spec fn can_place(listing: Listing, ticks: [List<Bool>]) -> Bool {
  ticks.size == listing.groups.size
    and every at, group in listing.groups { fills(group, ticks[at]) }
}

pub spec fn all_ticked(groups: [Group], ticks: [List<Bool>]) -> [Option] {
  last = groups.last() else return []
  at = groups.size - 1
  earlier = all_ticked(groups[..at], ticks)
  if at < ticks.size { earlier + ticked(last.options, ticks[at]) } else { earlier }
}

pub spec fn choices_of(options: [Option]) -> [Id] {
  last = options.last() else return []
  choices_of(options[..options.size - 1]) + last.choices
}

// The old menu's order that the kitchen makes for these ticks.
pub spec fn order_of(listing: Listing, ticks: [List<Bool>]) -> [Id] {
  listing.included + choices_of(all_ticked(listing.groups, ticks))
}

pub spec fn new_price(listing: Listing, ticks: [List<Bool>]) -> Int {
  listing.cents + all_ticked(listing.groups, ticks).sum(option => option.cents)
}

pub spec fn new_warns(listing: Listing, ticks: [List<Bool>], note: Text) -> Bool {
  listing.allergens.has(note)
    or any option in all_ticked(listing.groups, ticks) { option.allergens.has(note) }
}

// The promises about one listing, for every way of ticking it.

pub spec fn keeps_promises(dish: Dish, listing: Listing) -> Bool {
  keeps_rules_and_prices(dish, listing) and keeps_notes(dish, listing) and can_be_ordered(listing)
}

pub spec fn is_within(listing: Listing, max_options: Int) -> Bool {
  every group in listing.groups { group.options.size <= max_options }
}

pub spec fn keeps_rules_and_prices(dish: Dish, listing: Listing) -> Bool {
  every ticks: List<List<Bool>> {
    if can_place(listing, ticks) {
      was_allowed(dish, order_of(listing, ticks))
        and new_price(listing, ticks) == old_price(dish, order_of(listing, ticks))
    }
  }
}

pub spec fn repeats_no_choice(listing: Listing) -> Bool {
  every ticks: List<List<Bool>> {
    if can_place(listing, ticks) { order_of(listing, ticks).all_distinct(id => id) }
  }
}

pub spec fn keeps_notes(dish: Dish, listing: Listing) -> Bool {
  every ticks: List<List<Bool>> {
    every note: Text {
      new_warns(listing, ticks, note) == old_warns(dish, order_of(listing, ticks), note)
    }
  }
}

// Without this, a listing that allows no order would keep the other promises.
pub spec fn can_be_ordered(listing: Listing) -> Bool {
  (any ticks: List<List<Bool>> { can_place(listing, ticks) })
    and every at, group in listing.groups {
      every option in group.options { can_pick(listing, at, option) }
    }
}

pub spec fn can_pick(listing: Listing, group: Int, option: Option) -> Bool {
  0 <= group < listing.groups.size and any ticks: List<List<Bool>> {
    can_place(listing, ticks) and ticked(listing.groups[group].options, ticks[group]).has(option)
  }
}

// The promises about a dish's listings together.

pub spec fn is_same_order(first: [Id], second: [Id]) -> Bool {
  every id: Id { first.has(id) == second.has(id) }
}

pub spec fn can_make(listing: Listing, order: [Id]) -> Bool {
  any ticks: List<List<Bool>> {
    can_place(listing, ticks) and is_same_order(order_of(listing, ticks), order)
  }
}

pub spec fn is_ticked(ticks: [List<Bool>], group: Int, option: Int) -> Bool {
  0 <= group < ticks.size and ticks[group].get(option) == true
}

pub spec fn tick_the_same(listing: Listing, first: [List<Bool>], second: [List<Bool>]) -> Bool {
  every at, group in listing.groups {
    every option in 0..group.options.size {
      is_ticked(first, at, option) == is_ticked(second, at, option)
    }
  }
}

pub spec fn has_one_way(listing: Listing) -> Bool {
  every first: List<List<Bool>> {
    every second: List<List<Bool>> {
      if place_same_order(listing, first, listing, second) { tick_the_same(listing, first, second) }
    }
  }
}

pub spec fn share_no_order(one: Listing, other: Listing) -> Bool {
  every first: List<List<Bool>> {
    every second: List<List<Bool>> { not place_same_order(one, first, other, second) }
  }
}

pub spec fn place_same_order(
  one: Listing,
  first: [List<Bool>],
  other: Listing,
  second: [List<Bool>],
) -> Bool {
  can_place(one, first)
    and can_place(other, second)
    and is_same_order(order_of(one, first), order_of(other, second))
}

pub spec fn place_each_order_once(listings: [Listing]) -> Bool {
  every at, listing in listings {
    has_one_way(listing) and every earlier in 0..at { share_no_order(listings[earlier], listing) }
  }
}
