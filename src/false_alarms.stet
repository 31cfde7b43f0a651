// Checks that a listing's report says nothing false about the orders that can still be placed
// there.
import ./audit
import ./dish { Id }
import ./flat { Group, Listing }
import ./meaning {
  adds, can_make, can_place, count_swaps, is_same_order, number_among, order_has, order_of,
  ticked_size,
}
import ./partial { picks }
import ./questions { Answer, gives }
import ./report {
  ListingReport, Removal, Unoffered, describes, has_just, is_offered, is_removed, stands_for,
}

part proofs/false_alarms

pub spec fn is_true_of(told: ListingReport, listing: Listing) -> Bool {
  every order: List<Id> {
    if can_make(listing, order) {
      stands_for(told.answers, order)
        and every removal in told.removals { not describes(removal, order) }
    }
  }
}

pub fn are_ruled_out(listing: Listing, told: ListingReport) -> Bool {
  proved require meaning.repeats_no_choice(listing)
  claim if result { is_true_of(told, listing) }

  told.answers.all(answer => always_gives(listing, answer))
    and told.removals.all(removal => describes_none(listing, removal))
}

fn always_gives(listing: Listing, answer: Answer) -> Bool {
  proved require meaning.repeats_no_choice(listing)
  claim if result {
    every order: List<Id> {
      if can_make(listing, order) { gives(order, answer) }
    }
  }

  if answer.has_any {
    always_picks(listing, answer.question, 1, answer.question.size)
  } else {
    always_picks(listing, answer.question, 0, 0)
  }
}

fn describes_none(listing: Listing, removal: Removal) -> Bool {
  proved require meaning.repeats_no_choice(listing)
  claim if result {
    every order: List<Id> {
      if can_make(listing, order) { not describes(removal, order) }
    }
  }

  match removal {
    :choice(id) => always_picks(listing, [id], 0, 0)
    :too_many(among, most) => always_picks(listing, among, 0, most)
    :too_few(among, least) => always_picks(listing, among, least, Int.max_value())
    :combinations(unoffered) => is_really_removed(listing, unoffered)
  }
}

fn always_picks(listing: Listing, among: [Id], least: Int, most: Int) -> Bool {
  proved require meaning.repeats_no_choice(listing)
  claim if result {
    every order: List<Id> {
      if can_make(listing, order) { least <= picks(order, among) <= most }
    }
  }

  if Set.of(among).size != among.size or not audit.always_has(listing, among, least, most) {
    return false
  }

  prove every order: List<Id> {
    every ticks: List<List<Bool>> {
      if makes(listing, ticks, order) { least <= picks(order, among) <= most }
    }
  } by {
    picks_are_counted(listing, ticks, order, among)
  }

  true
}

fn is_really_removed(listing: Listing, unoffered: Unoffered) -> Bool {
  claim if result {
    every order: List<Id> {
      if can_make(listing, order) { not is_removed(order, unoffered) }
    }
  }

  among = unoffered.among
  group = unoffered.group
  home = listing.groups.find(group) else return false
  if not has_sole_say(listing, home, among) { return false }
  if not unoffered.listed.all(ids => is_not_offered(ids, among, group)) { return false }

  prove every order: List<Id> {
    every ticks: List<List<Bool>> {
      if makes(listing, ticks, order) { not is_removed(order, unoffered) }
    }
  } by {
    placed_order_is_offered(listing, ticks, order, home, among)
  }

  true
}

// Returns true if one pick from the group at `home` decides which of `among` an order has.
fn has_sole_say(listing: Listing, home: Size, among: [Id]) -> Bool {
  require home < listing.groups.size
  claim if result { decides(listing, home, among) }

  if listing.groups[home].max != 1 or listing.included.any(id => among.has(id)) { return false }
  for at, group in listing.groups {
    if at != home and group.options.any(option => option.choices.any(id => among.has(id))) {
      return false
    }
  }

  true
}

fn is_not_offered(ids: [Id], among: [Id], group: Group) -> Bool {
  claim if result {
    every order: List<Id> {
      not has_just(order, among, ids) or not is_offered(order, among, group)
    }
  }

  group.options.all(option => differ(ids, option.choices, among))
    and (group.min > 0 or differ(ids, [], among))
}

fn differ(first: [Id], second: [Id], among: [Id]) -> Bool {
  claim if result {
    any id in among { first.has(id) != second.has(id) }
  }

  first.any(id => not second.has(id) and among.has(id))
    or second.any(id => not first.has(id) and among.has(id))
}
