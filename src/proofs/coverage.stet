// The lemmas and terms behind the coverage check's claims.
part of coverage

spec fn escapes(order: [Id], trimmed: [Unoffered]) -> Bool {
  every unoffered in trimmed { not is_removed(order, unoffered) }
}

spec fn is_in_group(group: Group, id: Id) -> Bool {
  any option in group.options { option.choices.has(id) }
}

spec fn is_in(listing: Listing, id: Id) -> Bool {
  listing.included.has(id) or any group in listing.groups { is_in_group(group, id) }
}

// A group serves an order if it can be ticked to give just the order's choices from that group.

spec fn is_match(group: Group, order: [Id], ids: [Id]) -> Bool {
  every option in group.options { has_just(order, option.choices, ids) }
}

spec fn serves_as_one(group: Group, order: [Id]) -> Bool {
  is_pick_of_one(group)
    and ((any option in group.options { is_match(group, order, option.choices) })
      or (group.min == 0 and is_match(group, order, [])))
}

spec fn is_wanted(option: Option, order: [Id]) -> Bool {
  option.choices.size == 1 and order.has(option.choices[0])
}

spec fn wanted_count(options: [Option], order: [Id]) -> Int {
  options.count(option => is_wanted(option, order))
}

spec fn serves_plainly(group: Group, order: [Id]) -> Bool {
  (every option in group.options { option.choices.size == 1 })
    and group.min <= wanted_count(group.options, order) <= group.max
}

spec fn serves(group: Group, order: [Id]) -> Bool {
  serves_plainly(group, order) or serves_as_one(group, order)
}

spec fn always_serves(rest: Partial, group: Group) -> Bool {
  every order: List<Id> {
    if finishes(order, rest) { serves(group, order) }
  }
}

spec fn is_sound(rest: Partial, listing: Listing, unoffered: Unoffered) -> Bool {
  listing.groups.has(unoffered.group)
    and is_pick_of_one(unoffered.group)
    and (every option in unoffered.group.options {
      every id in option.choices { unoffered.among.has(id) }
    })
    and every order: List<Id> {
      if finishes(order, rest) and not is_removed(order, unoffered) {
        is_offered(order, unoffered.among, unoffered.group)
      }
    }
}

proof fn offer_serves(group: Group, among: [Id], order: [Id]) {
  require is_pick_of_one(group), is_offered(order, among, group)
  require every option in group.options {
    every id in option.choices { among.has(id) }
  }

  claim serves_as_one(group, order)
}

proof fn trimmed_groups_serve(
  rest: Partial,
  listing: Listing,
  trimmed: [Unoffered],
  order: List<Id>,
) {
  require finishes(order, rest), escapes(order, trimmed)
  require every unoffered in trimmed { is_sound(rest, listing, unoffered) }
  claim every unoffered in trimmed { serves(unoffered.group, order) }
  claim every unoffered in trimmed {
    every id in unoffered.among {
      if order.has(id) { is_in(listing, id) }
    }
  }
}

// Ticking a listing to make an order.

spec fn ticks_for(group: Group, order: [Id]) -> [Bool] {
  claim result.size == group.options.size

  if serves_plainly(group, order) { return group.options.map(option => is_wanted(option, order)) }
  found = group.options.find_where(option => is_match(group, order, option.choices))
  range_list(0, group.options.size).map(at => found is some(position) and at == position)
}

proof fn wanted_are_ticked(options: [Option], ticks: [Bool], order: [Id]) {
  require options.size <= ticks.size,
    every at, option in options { ticks[at] == is_wanted(option, order) }
  claim ticked(options, ticks).size == wanted_count(options, order)

  if options.size > 0 { wanted_are_ticked(options[..options.size - 1], ticks, order) }
}

proof fn one_is_ticked(options: [Option], ticks: [Bool], position: Int) {
  require options.size <= ticks.size, every at, tick in ticks { tick == (at == position) }
  claim ticked(options, ticks).size == Int(0 <= position < options.size)

  if options.size > 0 { one_is_ticked(options[..options.size - 1], ticks, position) }
}

spec fn supplies(group: Group, ticks: [Bool], order: [Id]) -> Bool {
  fills(group, ticks)
    and (every at, option in group.options {
      ticks.get(at) != true or every id in option.choices { order.has(id) }
    })
    and every id in order {
      not is_in_group(group, id)
        or any at, option in group.options { ticks.get(at) == true and option.choices.has(id) }
    }
}

proof fn ticks_supply(group: Group, order: [Id]) {
  require serves(group, order)
  claim supplies(group, ticks_for(group, order), order)

  ticks = ticks_for(group, order)
  if serves_plainly(group, order) {
    wanted_are_ticked(group.options, ticks, order)
  } else {
    found = group.options.find_where(option => is_match(group, order, option.choices))
    one_is_ticked(group.options, ticks, if found is some(position) { position } else { -1 })
  }
}

proof fn order_can_be_made(listing: Listing, order: [Id]) {
  require every group in listing.groups { serves(group, order) }
  require every id in listing.included { order.has(id) }
  require every id in order { is_in(listing, id) }
  claim can_make(listing, order)

  ticks = listing.groups.map(group => ticks_for(group, order))
  prove every at, group in listing.groups { supplies(group, ticks[at], order) } by {
    ticks_supply(group, order)
  }

  prove every id: Id { order_of(listing, ticks).has(id) == order.has(id) } by {
    order_has(listing, ticks, id)
  }
}
