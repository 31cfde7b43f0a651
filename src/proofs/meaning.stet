// Lemmas about orders, which several proofs use.
part of meaning

// Which choices an order has.

pub proof fn ticked_has(options: [Option], ticks: [Bool], id: Id) {
  claim choices_of(ticked(options, ticks)).has(id)
    == any at, option in options { ticks.get(at) == true and option.choices.has(id) }

  if options.size > 0 { ticked_has(options[..options.size - 1], ticks, id) }
}

proof fn joined_has(first: [Option], second: [Option], id: Id) {
  claim choices_of(first + second).has(id)
    == (choices_of(first).has(id) or choices_of(second).has(id))

  if second.size > 0 { joined_has(first, second[..second.size - 1], id) }
}

pub spec fn adds(group: Group, ticks: [List<Bool>], at: Int, id: Id) -> Bool {
  any position, option in group.options {
    is_ticked(ticks, at, position) and option.choices.has(id)
  }
}

proof fn all_ticked_has(groups: [Group], ticks: [List<Bool>], id: Id) {
  claim choices_of(all_ticked(groups, ticks)).has(id)
    == any at, group in groups { adds(group, ticks, at, id) }

  if groups.last() is some(last) {
    at = groups.size - 1
    all_ticked_has(groups[..at], ticks, id)
    if at < ticks.size {
      ticked_has(last.options, ticks[at], id)
      joined_has(all_ticked(groups[..at], ticks), ticked(last.options, ticks[at]), id)
    }
  }
}

pub proof fn order_has(listing: Listing, ticks: [List<Bool>], id: Id) {
  claim order_of(listing, ticks).has(id)
    == (listing.included.has(id) or any at, group in listing.groups { adds(group, ticks, at, id) })

  all_ticked_has(listing.groups, ticks, id)
}

pub proof fn ticked_size(options: [Option], ticks: [Bool]) {
  claim (ticked(options, ticks).size > 0) == any at in 0..options.size { ticks.get(at) == true }
  claim if ticked(options, ticks).size <= 1 {
    every at in 0..options.size {
      every earlier in 0..at { ticks.get(at) != true or ticks.get(earlier) != true }
    }
  }

  if options.size > 0 { ticked_size(options[..options.size - 1], ticks) }
}

// Counts.

pub proof fn count_swaps(order: [Id], among: [Id]) {
  require order.all_distinct(id => id)
  claim number_among(order, among) <= among.count(id => order.has(id))
  claim if among.all_distinct(id => id) {
    number_among(order, among) == among.count(id => order.has(id))
  }

  if among.last() is some(last) {
    earlier = among[..among.size - 1]
    count_swaps(order, earlier)
  }
}

pub proof fn once_each(order: [Id]) {
  claim order.all_distinct(id => id) == every id in order { number_among(order, [id]) <= 1 }

  if order.last() is some(last) {
    earlier = order[..order.size - 1]
    once_each(earlier)
  }
}

pub proof fn old_orders_repeat_no_choice(dish: Dish, listing: Listing) {
  require keeps_rules_and_prices(dish, listing)
  claim repeats_no_choice(listing)
}
