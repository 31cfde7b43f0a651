// The lemmas and terms behind the overlap check's claims.
part of overlap

// Two listings.

spec fn stays_within(listing: Listing, choices: Set<Id>) -> Bool {
  every ticks: List<List<Bool>> {
    every id in order_of(listing, ticks) { choices.has(id) }
  }
}

spec fn never_within(listing: Listing, choices: Set<Id>) -> Bool {
  every ticks: List<List<Bool>> {
    if can_place(listing, ticks) {
      any id in order_of(listing, ticks) { not choices.has(id) }
    }
  }
}

proof fn orders_stay_within(listing: Listing, choices: Set<Id>) {
  require every id in listing.included { choices.has(id) }
  require every group in listing.groups {
    every option in group.options {
      every id in option.choices { choices.has(id) }
    }
  }

  claim stays_within(listing, choices)

  prove every ticks: List<List<Bool>> {
    every id in order_of(listing, ticks) { choices.has(id) }
  } by {
    order_has(listing, ticks, id)
  }
}

proof fn group_goes_outside(listing: Listing, at: Int, choices: Set<Id>) {
  require 0 <= at < listing.groups.size, listing.groups[at].min > 0
  require every option in listing.groups[at].options {
    any id in option.choices { not choices.has(id) }
  }

  claim never_within(listing, choices)

  options = listing.groups[at].options
  prove every ticks: List<List<Bool>> {
    if can_place(listing, ticks) {
      any id in order_of(listing, ticks) { not choices.has(id) }
    }
  } by {
    ticked_size(options, ticks[at])
    prove every position, option in options {
      every id in option.choices {
        if is_ticked(ticks, at, position) { order_of(listing, ticks).has(id) }
      }
    } by {
      order_has(listing, ticks, id)
    }
  }
}

// One listing.

spec fn rises(ids: [Id]) -> Bool {
  every at in 1..ids.size { ids[at - 1] < ids[at] }
}

proof fn rising_lists_are_equal(first: [Id], second: [Id]) {
  require rises(first), rises(second)
  require every id in first { second.has(id) }
  require every id in second { first.has(id) }
  claim first == second

  if first.size > 0 and second.size > 0 {
    rising_lists_are_equal(first[..first.size - 1], second[..second.size - 1])
  }
}

spec fn differ(options: [Option]) -> Bool {
  (every option in options { option.choices.size > 0 and rises(option.choices) })
    and options.all_distinct(option => option.choices)
}

spec fn lives_at(group: Group, at: Size, homes: Map<Id, Home>) -> Bool {
  every position, option in group.options {
    every id in option.choices { homes.get(id) == home(group, at, position) }
  }
}

spec fn has_homes(listing: Listing, homes: Map<Id, Home>) -> Bool {
  (every id in listing.included { not homes.has(id) })
    and every at, group in listing.groups { lives_at(group, at, homes) and differ(group.options) }
}

// An order only gets a choice from its home.
proof fn comes_from_home(
  listing: Listing,
  homes: Map<Id, Home>,
  ticks: [List<Bool>],
  at: Size,
  position: Size,
  id: Id,
) {
  require has_homes(listing, homes), at < listing.groups.size
  require position < listing.groups[at].options.size
  require listing.groups[at].options[position].choices.has(id)
  claim if is_ticked(ticks, at, position) { order_of(listing, ticks).has(id) }
  claim if order_of(listing, ticks).has(id) {
    adds(listing.groups[at], ticks, at, id)
      and (listing.groups[at].max == 1 or is_ticked(ticks, at, position))
  }

  order_has(listing, ticks, id)
}

// If two options of a pick of one are ticked for the same order, one has all the other's choices.
proof fn pick_has_choices(
  listing: Listing,
  homes: Map<Id, Home>,
  first: [List<Bool>],
  second: [List<Bool>],
  at: Size,
  one: Size,
  other: Size,
) {
  require has_homes(listing, homes), can_place(listing, second)
  require is_same_order(order_of(listing, first), order_of(listing, second))
  require at < listing.groups.size, listing.groups[at].max == 1
  require one < listing.groups[at].options.size, other < listing.groups[at].options.size
  require is_ticked(first, at, one), is_ticked(second, at, other)
  claim every id in listing.groups[at].options[one].choices {
    listing.groups[at].options[other].choices.has(id)
  } by {
    comes_from_home(listing, homes, first, at, one, id)
    comes_from_home(listing, homes, second, at, one, id)
    ticked_size(listing.groups[at].options, second[at])
  }
}

proof fn tick_is_shared(
  listing: Listing,
  homes: Map<Id, Home>,
  first: [List<Bool>],
  second: [List<Bool>],
  at: Size,
  position: Size,
) {
  require has_homes(listing, homes), place_same_order(listing, first, listing, second)
  require at < listing.groups.size, position < listing.groups[at].options.size
  claim if is_ticked(first, at, position) { is_ticked(second, at, position) }

  options = listing.groups[at].options
  choices = options[position].choices
  comes_from_home(listing, homes, first, at, position, choices[0])
  comes_from_home(listing, homes, second, at, position, choices[0])
  if listing.groups[at].max == 1 and is_ticked(first, at, position) {
    prove every other in 0..options.size {
      if is_ticked(second, at, other) { other == position }
    } by {
      pick_has_choices(listing, homes, first, second, at, position, other)
      pick_has_choices(listing, homes, second, first, at, other, position)
      rising_lists_are_equal(choices, options[other].choices)
    }
  }
}

proof fn ticks_are_the_same(
  listing: Listing,
  homes: Map<Id, Home>,
  first: [List<Bool>],
  second: [List<Bool>],
) {
  require has_homes(listing, homes), place_same_order(listing, first, listing, second)
  claim tick_the_same(listing, first, second)

  prove every at, group in listing.groups {
    every option in 0..group.options.size {
      is_ticked(first, at, option) == is_ticked(second, at, option)
    }
  } by {
    tick_is_shared(listing, homes, first, second, at, option)
    tick_is_shared(listing, homes, second, first, at, option)
  }
}

proof fn homes_leave_one_way(listing: Listing, homes: Map<Id, Home>) {
  require has_homes(listing, homes)
  claim has_one_way(listing)

  prove every first: List<List<Bool>> {
    every second: List<List<Bool>> {
      if place_same_order(listing, first, listing, second) { tick_the_same(listing, first, second) }
    }
  } by {
    ticks_are_the_same(listing, homes, first, second)
  }
}
