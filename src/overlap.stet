// Checks that a dish's listings have only one way to place each order.
import ./dish { Id }
import ./flat { Group, Listing, Option }
import ./meaning {
  adds, can_place, has_one_way, is_same_order, is_ticked, order_has, order_of,
  place_each_order_once, place_same_order, share_no_order, tick_the_same, ticked_size,
}

part proofs/overlap

// The only place in a listing that offers some choice. That's one option, or else a whole group if
// just one of its options can be picked.
data Home { group: Size, option: Size? }

pub fn is_ruled_out(listings: [Listing]) -> Bool {
  claim if result { place_each_order_once(listings) }

  offered = listings.map(listing => choice_set(listing))
  for at, listing in listings {
    if not has_distinct_options(listing) { return false }
    for earlier in 0..at {
      invariant every done in 0..earlier { share_no_order(listings[done], listing) }

      other = listings[earlier]
      if not always_needs_more(listing, offered[earlier])
          and not always_needs_more(other, offered[at]) {
        return false
      }
    }
  }

  true
}

fn choice_set(listing: Listing) -> Set<Id> {
  claim stays_within(listing, result)

  choices = Set.of(listing.choices())
  proof orders_stay_within(listing, choices)
  choices
}

// Returns true if it's plain that each of the listing's orders has a choice outside `choices`.
fn always_needs_more(listing: Listing, choices: Set<Id>) -> Bool {
  claim if result { never_within(listing, choices) }

  if listing.included.any(id => not choices.has(id)) { return true }
  for at, group in listing.groups {
    if group.min > 0
        and group.options.all(option => option.choices.any(id => not choices.has(id))) {
      proof group_goes_outside(listing, at, choices)
      return true
    }
  }

  false
}

fn has_distinct_options(listing: Listing) -> Bool {
  claim if result { has_one_way(listing) }

  var homes = Map<Id, Home>()
  for at, group in listing.groups {
    for position, option in group.options {
      for id in option.choices { homes[id] = home(group, at, position) }
    }
  }

  for at, group in listing.groups {
    if not is_at_home(group, at, homes) or not has_different_options(group) { return false }
  }

  if listing.included.any(id => homes.has(id)) { return false }
  proof homes_leave_one_way(listing, homes)
  true
}

fn home(group: Group, at: Size, position: Size) -> Home {
  Home { group: at, option: if group.max == 1 { none } else { position } }
}

fn is_at_home(group: Group, at: Size, homes: Map<Id, Home>) -> Bool {
  claim if result { lives_at(group, at, homes) }

  for position, option in group.options {
    if option.choices.any(id => homes.get(id) != home(group, at, position)) { return false }
  }

  true
}

// Sorted lists are equal just if they have the same choices.
fn has_different_options(group: Group) -> Bool {
  claim if result { differ(group.options) }

  lists = group.options.map(option => option.choices)
  lists.all(ids => not ids.is_empty() and is_rising(ids)) and Set.of(lists).size == lists.size
}

fn is_rising(ids: [Id]) -> Bool {
  claim result == rises(ids)

  for at in 1..ids.size {
    if ids[at - 1] >= ids[at] { return false }
  }

  true
}
