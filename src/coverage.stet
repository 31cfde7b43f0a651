// Checks that a listing's report leaves nothing out: each old order that the listing stands for can
// still be placed, or else a removal describes it.
//
// The orders are too many to list. So this narrows them to those that no removal describes, and
// then has the counter show that none of the rest goes against the listing.
import ./combinations { Counter, nat }
import ./dish { Id, Rule, between }
import ./flat { Group, Listing, Option }
import ./meaning { can_make, fills, order_has, order_of, ticked }
import ./partial { Partial, finishes, follows, follows_all, picks }
import ./report { Removal, Unoffered, describes, has_just, has_one_of, is_offered, is_removed }

part proofs/coverage

pub spec fn is_accounted_for(order: [Id], listing: Listing, removals: [Removal]) -> Bool {
  can_make(listing, order) or any removal in removals { describes(removal, order) }
}

pub fn is_complete(
  scope: Partial,
  listing: Listing,
  removals: [Removal],
  edit counter: Counter,
) -> Bool {
  claim if result {
    every order: List<Id> {
      if finishes(order, scope) { is_accounted_for(order, listing, removals) }
    }
  }

  var limits = List<Rule>(), trimmed = List<Unoffered>()
  for removal in removals {
    invariant every order: List<Id> {
      if not any each in removals { describes(each, order) } {
        follows_all(order, limits) and escapes(order, trimmed)
      }
    }

    match removal {
      :choice(id) => limits.push(between([id], 0, 0))
      :too_many(among, most) => limits.push(between(among, 0, most))
      :too_few(among, least) => limits.push(between(among, least, among.size))
      :combinations(unoffered) => trimmed.push(unoffered)
    }
  }

  rest = scope.with_rules(limits) else return true
  offers_all(rest, listing, trimmed, edit counter)
}

// Returns true if it's plain that a customer can place this order in the listing.
pub fn has_order(listing: Listing, order: [Id]) -> Bool {
  claim if result { can_make(listing, order) }

  if not listing.included.all(id => order.has(id)) { return false }
  if not listing.groups.all(group => can_serve(group, order)) { return false }
  for id in order {
    if not listing.included.has(id) and not listing.groups.any(group => has_choice(group, id)) {
      return false
    }
  }

  proof order_can_be_made(listing, order)
  true
}

fn has_choice(group: Group, id: Id) -> Bool {
  claim result == is_in_group(group, id)

  group.options.any(option => option.choices.has(id))
}

fn can_serve(group: Group, order: [Id]) -> Bool {
  claim if result { serves(group, order) }

  if group.options.all(option => option.choices.size == 1) {
    return group.min <= group.options.count(option => order.has(option.choices[0])) <= group.max
  }

  picked = order.filter(id => has_choice(group, id))
  is_pick_of_one(group)
    and (group.options.any(option => option.choices == picked)
      or (group.min == 0 and picked.is_empty()))
}

fn offers_all(
  rest: Partial,
  listing: Listing,
  trimmed: [Unoffered],
  edit counter: Counter,
) -> Bool {
  claim if result {
    every order: List<Id> {
      if finishes(order, rest) and escapes(order, trimmed) { can_make(listing, order) }
    }
  }

  for at, unoffered in trimmed {
    invariant every done in trimmed[..at] { is_sound(rest, listing, done) }

    if not lists_all(rest, listing, unoffered, edit counter) { return false }
  }

  for at, group in listing.groups {
    invariant every done in listing.groups[..at] {
      (any unoffered in trimmed { unoffered.group == done }) or always_serves(rest, done)
    }

    if trimmed.any(unoffered => unoffered.group == group) { continue }
    if not serves_all(rest, group, edit counter) { return false }
  }

  if not all_have(rest, listing.included, edit counter) { return false }

  offered = Set.of(listing.choices())
  missing = (rest.chosen + rest.open).filter(id => {
    not offered.has(id) and not trimmed.any(unoffered => unoffered.among.has(id))
  })

  if not none_has(rest, missing, edit counter) { return false }

  prove every id in rest.chosen + rest.open {
    missing.has(id) or is_in(listing, id) or any unoffered in trimmed { unoffered.among.has(id) }
  }

  prove every order: List<Id> {
    if finishes(order, rest) and escapes(order, trimmed) { can_make(listing, order) }
  } by {
    trimmed_groups_serve(rest, listing, trimmed, order)
    order_can_be_made(listing, order)
  }

  true
}

fn lists_all(rest: Partial, listing: Listing, unoffered: Unoffered, edit counter: Counter) -> Bool {
  claim if result { is_sound(rest, listing, unoffered) }

  group = unoffered.group
  if not listing.groups.has(group) or not is_pick_of_one(group) { return false }
  if not group.options.all(option => option.choices.all(id => unoffered.among.has(id))) {
    return false
  }

  // A list that was cut short ends by describing all the others.
  if nat(unoffered.listed.size).compare(unoffered.count) < 0 { return true }
  has_only(rest, unoffered.among, combinations_of(group) + unoffered.listed, edit counter)
}

fn is_pick_of_one(group: Group) -> Bool { group.min <= 1 and group.max == 1 }

fn combinations_of(group: Group) -> List<List<Id>> {
  claim every order: List<Id> {
    every among: List<Id> {
      has_one_of(order, among, result) == is_offered(order, among, group)
    }
  }

  var found = group.options.map(option => option.choices)
  if group.min == 0 { found.push([]) }
  found
}

// Returns true if the group can supply its part of every order.
fn serves_all(rest: Partial, group: Group, edit counter: Counter) -> Bool {
  claim if result { always_serves(rest, group) }

  if group.options.all(option => option.choices.size == 1) {
    ids = group.options.map(option => option.choices[0])
    return has_at_least(rest, ids, group.min, edit counter)
      and has_at_most(rest, ids, group.max, edit counter)
  }

  among = Set.of(group.options.flat_map(option => option.choices)).keys()

  prove every order: List<Id> {
    if is_pick_of_one(group) and is_offered(order, among, group) { serves(group, order) }
  } by {
    offer_serves(group, among, order)
  }

  is_pick_of_one(group) and has_only(rest, among, combinations_of(group), edit counter)
}

// Returns true if what each order has of `among` is one of `combinations`.
fn has_only(
  take rest: Partial,
  among: [Id],
  take combinations: List<List<Id>>,
  edit counter: Counter,
) -> Bool {
  claim if result {
    every order: List<Id> {
      if finishes(order, old rest) { has_one_of(order, among, old combinations) }
    }
  }

  spec start = rest
  spec all = combinations
  for at, id in among {
    invariant every ids in combinations { all.has(ids) }
    invariant every order: List<Id> {
      if finishes(order, start) and not has_one_of(order, among, all) {
        finishes(order, rest) and every ids in combinations { has_just(order, among[..at], ids) }
      }
    }

    if combinations.is_empty() { break }
    is_chosen = rest.chosen.has(id)
    if not is_chosen and rest.open.has(id) {
      if rest.choose(id) is some(with_it)
          and not has_only(with_it, among, combinations.filter(ids => ids.has(id)), edit counter) {
        return false
      }

      rest = rest.rule_out([id]) else return true
    }

    combinations.retain(ids => ids.has(id) == is_chosen)
  }

  not combinations.is_empty() or counter.count(rest).is_zero()
}

// These two look for the rule that says so first, since a search of a long group is slow.

fn has_at_least(rest: Partial, among: [Id], least: Size, edit counter: Counter) -> Bool {
  claim if result {
    every order: List<Id> {
      if finishes(order, rest) { picks(order, among) >= least }
    }
  }

  least == 0
    or rest.rules.any(rule => rule.trigger is none and rule.min >= least and rule.among == among)
    or none_follows(rest, between(among, 0, least - 1), edit counter)
}

fn has_at_most(rest: Partial, among: [Id], most: Size, edit counter: Counter) -> Bool {
  claim if result {
    every order: List<Id> {
      if finishes(order, rest) { picks(order, among) <= most }
    }
  }

  most >= among.size
    or rest.rules.any(rule => rule.trigger is none and rule.max <= most and rule.among == among)
    or none_follows(rest, between(among, most + 1, among.size), edit counter)
}

fn all_have(rest: Partial, ids: [Id], edit counter: Counter) -> Bool {
  claim if result {
    every order: List<Id> {
      if finishes(order, rest) {
        every id in ids { order.has(id) }
      }
    }
  }

  has_at_least(rest, ids, ids.size, edit counter)
}

fn none_has(rest: Partial, ids: [Id], edit counter: Counter) -> Bool {
  claim if result {
    every order: List<Id> {
      if finishes(order, rest) {
        every id in ids { not order.has(id) }
      }
    }
  }

  for id in ids {
    if not none_follows(rest, between([id], 1, 1), edit counter) { return false }
  }

  true
}

fn none_follows(rest: Partial, rule: Rule, edit counter: Counter) -> Bool {
  require rule.trigger is none
  claim if result {
    every order: List<Id> {
      if finishes(order, rest) { not follows(order, rule) }
    }
  }

  counter.count(rest.with_rules([rule]) else return true).is_zero()
}
