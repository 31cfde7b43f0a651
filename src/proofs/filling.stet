// Shows that a listing can be ordered, by ticking it.
part of audit

// Ticks `count` options in a row, starting at `from`.
spec fn run_of_ticks(size: Int, from: Int, count: Int) -> [Bool] {
  range_list(0, size).map(at => from <= at < from + count)
}

proof fn run_is_ticked(options: [Option], ticks: [Bool], from: Int, count: Int) {
  require from >= 0, count >= 0, options.size <= ticks.size
  require every at, tick in ticks { tick == (from <= at < from + count) }
  claim ticked(options, ticks).size == min(max(options.size - from, 0), count)

  if options.size > 0 {
    run_is_ticked(options[..options.size - 1], ticks, from, count)
  }
}

proof fn tick_is_picked(options: [Option], ticks: [Bool], at: Int) {
  require 0 <= at < options.size, ticks.get(at) == true
  claim ticked(options, ticks).has(options[at])

  if at < options.size - 1 { tick_is_picked(options[..options.size - 1], ticks, at) }
}

// Ticks as many options as the group allows, including the one at `wanted` if it has that many.
spec fn filling(group: Group, wanted: Int) -> [Bool] {
  run_of_ticks(group.options.size, min(wanted, group.options.size - group.max), group.max)
}

proof fn filling_fills(group: Group, wanted: Int) {
  require has_sound_bounds(group), wanted >= 0
  claim fills(group, filling(group, wanted))
  claim if wanted < group.options.size {
    ticked(group.options, filling(group, wanted)).has(group.options[wanted])
  }

  ticks = filling(group, wanted)
  run_is_ticked(group.options, ticks, min(wanted, group.options.size - group.max), group.max)
  if wanted < group.options.size { tick_is_picked(group.options, ticks, wanted) }
}

proof fn fillings_can_be_placed(listing: Listing, wanted: Int) {
  require listing.groups.all(has_sound_bounds), wanted >= 0
  claim any ticks: List<List<Bool>> { can_place(listing, ticks) }
  claim every at, group in listing.groups {
    if wanted < group.options.size { can_pick(listing, at, group.options[wanted]) }
  }

  ticks = listing.groups.map(group => filling(group, wanted))
  prove every at, group in listing.groups {
    fills(group, ticks[at])
      and (wanted >= group.options.size
        or ticked(group.options, ticks[at]).has(group.options[wanted]))
  } by {
    filling_fills(group, wanted)
  }
}

proof fn listing_can_be_ordered(listing: Listing) {
  require listing.groups.all(has_sound_bounds)
  claim can_be_ordered(listing)

  prove every at, group in listing.groups {
    every wanted, option in group.options { can_pick(listing, at, option) }
  } by {
    fillings_can_be_placed(listing, wanted)
  }
}
