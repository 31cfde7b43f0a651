// The lemmas and terms that carry the audit's findings over to the menu that's written.
part of flat

spec fn cheapest(options: [Option]) -> Int {
  claim every option in options { result <= option.cents }
  claim options.is_empty() or any option in options { result == option.cents }

  last = options.last() else return 0
  if options.size == 1 {
    last.cents
  } else {
    min(cheapest(options[..options.size - 1]), last.cents)
  }
}

spec fn moved_from(group: Group) -> Int {
  if group.min == group.max { cheapest(group.options) } else { 0 }
}

spec fn moved_from_all(groups: [Group]) -> Int {
  groups.sum(group => group.min * moved_from(group))
}

// This leaves out the price, which depends on the option's group.
spec fn is_option_written_as(written: MenuOption, dish: Dish, option: Option) -> Bool {
  written.name == option.name
    and written.allergens == option.allergens
    and written.choices == meaning.paths_of(dish, option.choices)
}

spec fn are_options_written_as(written: [MenuOption], dish: Dish, options: [Option]) -> Bool {
  written.size == options.size
    and every at, option in options { is_option_written_as(written[at], dish, option) }
}

spec fn are_cheaper_by(written: [MenuOption], options: [Option], cents: Int) -> Bool {
  written.size == options.size
    and every at, option in options { written[at].price.units == option.cents - cents }
}

spec fn is_group_written_as(written: MenuGroup, dish: Dish, group: Group) -> Bool {
  written.name == group.name
    and written.min == group.min
    and written.max == group.max
    and are_options_written_as(written.options, dish, group.options)
    and are_cheaper_by(written.options, group.options, moved_from(group))
}

spec fn are_groups_written_as(written: [MenuGroup], dish: Dish, groups: [Group]) -> Bool {
  written.size == groups.size
    and every at, group in groups { is_group_written_as(written[at], dish, group) }
}

spec fn is_written_as(written: MenuListing, dish: Dish, listing: Listing) -> Bool {
  written.name == listing.name
    and written.dish == dish.name
    and written.description == dish.description
    and written.price.units == listing.cents + moved_from_all(listing.groups)
    and written.allergens == listing.allergens
    and written.choices == meaning.paths_of(dish, listing.included)
    and are_groups_written_as(written.groups, dish, listing.groups)
}

pub spec fn are_written_as(written: [MenuListing], dish: Dish, listings: [Listing]) -> Bool {
  written.size == listings.size
    and every at, listing in listings { is_written_as(written[at], dish, listing) }
}

// The same ticks do the same in both forms.

proof fn ticked_match(dish: Dish, options: [Option], written: [MenuOption], ticks: [Bool]) {
  require are_options_written_as(written, dish, options)
  claim are_options_written_as(
    promises.ticked(written, ticks),
    dish,
    meaning.ticked(options, ticks),
  )

  if options.size > 0 {
    ticked_match(dish, options[..options.size - 1], written[..options.size - 1], ticks)
  }
}

proof fn all_ticked_match(dish: Dish, groups: [Group], written: [MenuGroup], ticks: [List<Bool>]) {
  require are_groups_written_as(written, dish, groups)
  claim are_options_written_as(
    promises.all_ticked(written, ticks),
    dish,
    meaning.all_ticked(groups, ticks),
  )

  if groups.size > 0 {
    at = groups.size - 1
    all_ticked_match(dish, groups[..at], written[..at], ticks)
    if at < ticks.size {
      ticked_match(dish, groups[at].options, written[at].options, ticks[at])
    }
  }
}

proof fn options_match(dish: Dish, options: [Option], written: [MenuOption]) {
  require are_options_written_as(written, dish, options)
  claim written.flat_map(option => option.choices)
    == meaning.paths_of(dish, meaning.choices_of(options))

  if options.size > 0 {
    options_match(dish, options[..options.size - 1], written[..options.size - 1])
  }
}

proof fn ticks_match(dish: Dish, listing: Listing, written: MenuListing, ticks: [List<Bool>]) {
  require is_written_as(written, dish, listing)
  claim promises.can_place(written, ticks) == meaning.can_place(listing, ticks)
  claim promises.order_of(written, ticks)
    == meaning.paths_of(dish, meaning.order_of(listing, ticks))
  claim every note: Text {
    promises.new_warns(written, ticks, note) == meaning.new_warns(listing, ticks, note)
  }

  all_ticked_match(dish, listing.groups, written.groups, ticks)
  options_match(
    dish,
    meaning.all_ticked(listing.groups, ticks),
    promises.all_ticked(written.groups, ticks),
  )
  prove every at, group in listing.groups {
    if at < ticks.size {
      promises.ticked(written.groups[at].options, ticks[at]).size
        == meaning.ticked(group.options, ticks[at]).size
    }
  } by {
    ticked_match(dish, group.options, written.groups[at].options, ticks[at])
  }
}

// What's moved into a listing's price is just what comes off the options of any one order.

proof fn ticked_are_cheaper(options: [Option], written: [MenuOption], cents: Int, ticks: [Bool]) {
  require are_cheaper_by(written, options, cents)
  claim are_cheaper_by(promises.ticked(written, ticks), meaning.ticked(options, ticks), cents)
  claim promises.ticked(written, ticks).sum(option => option.price.units)
    == meaning.ticked(options, ticks).sum(option => option.cents)
      - meaning.ticked(options, ticks).size * cents

  if options.size > 0 {
    ticked_are_cheaper(options[..options.size - 1], written[..options.size - 1], cents, ticks)
  }
}

proof fn all_ticked_are_cheaper(
  dish: Dish,
  groups: [Group],
  written: [MenuGroup],
  ticks: [List<Bool>],
) {
  require are_groups_written_as(written, dish, groups), groups.size <= ticks.size
  require every at, group in groups { meaning.fills(group, ticks[at]) }
  claim promises.all_ticked(written, ticks).sum(option => option.price.units)
    == meaning.all_ticked(groups, ticks).sum(option => option.cents) - moved_from_all(groups)

  if groups.last() is some(last) {
    at = groups.size - 1
    all_ticked_are_cheaper(dish, groups[..at], written[..at], ticks)
    ticked_are_cheaper(last.options, written[at].options, moved_from(last), ticks[at])
  }
}

// So each promise carries over.

proof fn orders_are_kept(source: MenuDish, dish: Dish, listing: Listing, written: MenuListing) {
  require nested.is_read_from(dish, source), is_written_as(written, dish, listing)
  require meaning.keeps_promises(dish, listing)
  claim promises.has_only_old_orders(source, written)

  prove every ticks: List<List<Bool>> {
    if promises.can_place(written, ticks) { promises.keeps_order(source, written, ticks) }
  } by {
    ticks_match(dish, listing, written, ticks)
    all_ticked_are_cheaper(dish, listing.groups, written.groups, ticks)
    nested.reading_keeps_meaning(dish, source, meaning.order_of(listing, ticks))
  }
}

proof fn prices_are_up_front(dish: Dish, listing: Listing, written: MenuListing) {
  require is_written_as(written, dish, listing), meaning.can_be_ordered(listing)
  claim promises.is_priced_up_front(written)
}

proof fn can_still_pick(
  dish: Dish,
  listing: Listing,
  written: MenuListing,
  at: Size,
  position: Size,
) {
  require is_written_as(written, dish, listing), at < listing.groups.size
  require position < listing.groups[at].options.size
  require meaning.can_pick(listing, at, listing.groups[at].options[position])
  claim promises.can_pick(written, at, written.groups[at].options[position])

  options = listing.groups[at].options
  prove every ticks: List<List<Bool>> {
    if meaning.can_place(listing, ticks)
        and meaning.ticked(options, ticks[at]).has(options[position]) {
      promises.can_place(written, ticks)
        and promises.ticked(written.groups[at].options, ticks[at])
          .has(written.groups[at].options[position])
    }
  } by {
    ticked_match(dish, options, written.groups[at].options, ticks[at])
    ticked_are_cheaper(
      options,
      written.groups[at].options,
      moved_from(listing.groups[at]),
      ticks[at],
    )
  }
}

proof fn can_still_be_ordered(dish: Dish, listing: Listing, written: MenuListing) {
  require is_written_as(written, dish, listing), meaning.can_be_ordered(listing)
  claim promises.can_be_ordered(written)

  prove every at, group in written.groups {
    every position, option in group.options { promises.can_pick(written, at, option) }
  } by {
    can_still_pick(dish, listing, written, at, position)
  }
}

proof fn same_paths_are_same_order(dish: Dish, first: [Id], second: [Id]) {
  require dish.choices.all_distinct(choice => choice.path)
  require every id in first { id < dish.choices.size }
  require every id in second { id < dish.choices.size }
  require every path: Text {
    meaning.paths_of(dish, first).has(path) == meaning.paths_of(dish, second).has(path)
  }

  claim meaning.is_same_order(first, second)

  prove every id, choice in dish.choices {
    first.has(id) == meaning.paths_of(dish, first).has(choice.path)
      and second.has(id) == meaning.paths_of(dish, second).has(choice.path)
  }
}

spec fn is_written_well(written: MenuListing, dish: Dish, listing: Listing) -> Bool {
  dish.choices.all_distinct(choice => choice.path)
    and is_written_as(written, dish, listing)
    and meaning.keeps_rules_and_prices(dish, listing)
}

proof fn same_order_matches(
  dish: Dish,
  one: Listing,
  one_written: MenuListing,
  first: List<List<Bool>>,
  other: Listing,
  other_written: MenuListing,
  second: List<List<Bool>>,
) {
  require is_written_well(one_written, dish, one), is_written_well(other_written, dish, other)
  require promises.place_same_order(one_written, first, other_written, second)
  claim meaning.place_same_order(one, first, other, second)

  ticks_match(dish, one, one_written, first)
  ticks_match(dish, other, other_written, second)
  same_paths_are_same_order(dish, meaning.order_of(one, first), meaning.order_of(other, second))
}

proof fn still_has_one_way(dish: Dish, listing: Listing, written: MenuListing) {
  require is_written_well(written, dish, listing), meaning.has_one_way(listing)
  claim promises.has_one_way(written)

  prove every first: List<List<Bool>> {
    every second: List<List<Bool>> {
      if promises.place_same_order(written, first, written, second) {
        meaning.tick_the_same(listing, first, second)
      }
    }
  } by {
    same_order_matches(dish, listing, written, first, listing, written, second)
  }
}

proof fn still_share_no_order(
  dish: Dish,
  one: Listing,
  one_written: MenuListing,
  other: Listing,
  other_written: MenuListing,
) {
  require is_written_well(one_written, dish, one), is_written_well(other_written, dish, other)
  require meaning.share_no_order(one, other)
  claim promises.share_no_order(one_written, other_written)

  prove every first: List<List<Bool>> {
    every second: List<List<Bool>> {
      if promises.place_same_order(one_written, first, other_written, second) {
        meaning.place_same_order(one, first, other, second)
      }
    }
  } by {
    same_order_matches(dish, one, one_written, first, other, other_written, second)
  }
}

proof fn same_order_has_same_paths(dish: Dish, first: [Id], second: [Id]) {
  require meaning.is_same_order(first, second)
  claim have_same_paths(meaning.paths_of(dish, first), meaning.paths_of(dish, second))
}

spec fn have_same_paths(first: [Text], second: [Text]) -> Bool {
  every path: Text { first.has(path) == second.has(path) }
}

proof fn order_is_still_made(dish: Dish, listing: Listing, written: MenuListing, order: [Id]) {
  require is_written_well(written, dish, listing), every id in order { id < dish.choices.size }
  claim meaning.can_make(listing, order)
    == promises.can_order(written, meaning.paths_of(dish, order))

  paths = meaning.paths_of(dish, order)
  prove every ticks: List<List<Bool>> {
    if meaning.can_place(listing, ticks)
        and meaning.is_same_order(meaning.order_of(listing, ticks), order) {
      promises.can_place(written, ticks)
        and have_same_paths(promises.order_of(written, ticks), paths)
    }
  } by {
    ticks_match(dish, listing, written, ticks)
    same_order_has_same_paths(dish, meaning.order_of(listing, ticks), order)
  }

  prove every ticks: List<List<Bool>> {
    if promises.can_place(written, ticks)
        and have_same_paths(promises.order_of(written, ticks), paths) {
      meaning.can_place(listing, ticks)
        and meaning.is_same_order(meaning.order_of(listing, ticks), order)
    }
  } by {
    ticks_match(dish, listing, written, ticks)
    same_paths_are_same_order(dish, meaning.order_of(listing, ticks), order)
  }
}
