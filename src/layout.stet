// Arranges what's open in an order as sections that don't depend on each other, and cuts each
// section down to the option limit.
import big { Nat }
import ./combinations { Counter, nat, ways_to_pick }
import ./dish { Dish, Id, Rule, between, is_among }
import ./partial { Partial }
import ./pricing

// The top of the range is far beyond any menu, and keeps sums of these from overflowing.
pub type Limit = Int where 1 <= it <= 1_000_000_000

pub data Limits {
  max_options: Limit,   // in a group
  max_listings: Limit,  // for a dish
}

pub type Section =
  | plain(Plain)        // choices from one group, offered as they were
  | combined(Combined)  // choices that depend on each other, offered as ready-made combinations

// `rule` is what the old menu asked. Each of `shares` becomes a group, and a choice that's in none
// is dropped.
pub data Plain { rule: Rule, shares: List<Rule> }

pub data Combined {
  part: Partial,
  carried: List<Id>,  // choices that are already made, but whose price depends on this part
  is_optional: Bool,  // whether one of the combinations is to choose nothing
  kept: Size,  // how many of the part's combinations are offered
  removed: Nat,  // and how many aren't
  favorites: List<List<Id>> = [],  // combinations that are kept for their sales
}

// A choice whose price isn't fixed yet, with the conditions that it depends on.
pub data Dependent { id: Id, deciders: List<List<Id>> }

pub fn dependents(dish: Dish, order: Partial) -> List<Dependent> {
  (order.chosen + order.open).filter_map(id => {
    deciders = pricing.deciders(dish.choices[id], order)
    if deciders.is_empty() { none } else { Dependent { id, deciders } }
  })
}

pub fn arrange(dish: Dish, order: Partial, limit: Limit, edit counter: Counter) -> List<Section> {
  priced = dependents(dish, order)
  ties = priced.map(dependent => {
    own: List<Id> = if order.is_open(dependent.id) { [dependent.id] } else { [] }
    own + dependent.deciders.flat_map(ids => ids)
  })

  var sections = List<Section>(), free = Map<Size, List<Id>>()
  for part in order.parts(ties) {
    priced_here = priced.filter(dependent => part.is_open(dependent.deciders[0][0]))
    if priced_here.is_empty() and part.rules.is_empty() {
      id = part.open[0]
      free.get_or_insert(dish.choices[id].group, []).push(id)
    } else if priced_here.is_empty() and part.only_rule() is some(rule) {
      sections.push(:plain(share_out(rule, limit)))
    } else {
      carried = priced_here.map(dependent => dependent.id).filter(id => not part.is_open(id))
      sections.push(:combined(combine(part, carried, limit, edit counter)))
    }
  }

  // Choices that nothing restricts go back together with the others from their group.
  for _, among in free {
    sections.push(:plain(share_out(between(among, 0, among.size), limit)))
  }

  sections.sort_by(section => section.choices()[0])
  sections
}

// Divides a long group into even shares, and its minimum and maximum likewise. That loses nothing
// if any number may be picked. Each share needs a maximum of at least 1, so a group with a low
// maximum may not have enough shares for its last choices.
pub fn share_out(rule: Rule, limit: Limit) -> Plain {
  count = min(rule.among.size.ceil_div(limit), rule.max)
  kept = min(rule.among.size, count * limit)
  var shares = List<Rule>(), start = 0
  for at in 0..count {
    end = start + even_share(kept, count, at)
    among = rule.among[start..end]
    shares.push(between(among, even_share(rule.min, count, at), even_share(rule.max, count, at)))
    start = end
  }

  Plain { rule, shares }
}

fn even_share(total: Size, count: Size, at: Size) -> Size {
  total / count + if at < total % count { 1 } else { 0 }
}

fn combine(part: Partial, carried: [Id], limit: Limit, edit counter: Counter) -> Combined {
  is_optional =
    carried.is_empty() and part.rules.all(rule => rule.trigger is not none or rule.min == 0)

  // Choosing nothing takes up no option.
  room = if is_optional { limit + 1 } else { limit }
  total = counter.count(part)
  if total.checked_sub(nat(room)) is some(removed) {
    return Combined { part, carried, is_optional, kept: room, removed }
  }

  kept = Int(total.to_u64() else panic("it's less than the room"))
  Combined { part, carried, is_optional, kept, removed: nat(0) }
}

// Returns the combinations that are kept, each with the carried choices. The favorites come first.
pub fn Combined.offered(self, edit counter: Counter) -> List<List<Id>> {
  var found = Set<List<Id>>()
  if @is_optional { found.add([]) }
  found.extend(@favorites)

  // If every combination is kept, so is every choice.
  at_risk: List<Id> = if @removed.is_zero() { [] } else { @part.open }
  simplest = counter.simplest(@part, @kept)
  fill_with_simplest(edit found, @kept, at_risk, simplest, id => {
    counter.simplest(try @part.choose(id), 1).first()
  })

  found.map(ids => (ids + @carried).sorted()).sorted()
}

// Adds combinations until `found` has `room` of them. First it adds the simplest for each of
// `choices` that has none yet, so that the choice stays on the menu. Then it adds the `others`,
// which have the simplest first.
pub fn fill_with_simplest(
  edit found: Set<List<Id>>,
  room: Size,
  choices: [Id],
  others: [List<Id>],
  simplest_with: fn(Id) -> List<Id>?,
) {
  for id in choices {
    if found.size == room { return }
    if found.any(ids => ids.has(id)) { continue }
    _ = found.add(simplest_with(id) else continue)
  }

  for ids in others {
    if found.size < room { found.add(ids) }
  }
}

// Returns the number of orders that these sections allow between them.
pub fn order_count(sections: [Section]) -> Nat {
  var count = nat(1)
  for section in sections {
    match section {
      :plain(plain) => for share in plain.shares {
        count = count.mul(ways_to_pick(share.among.size, share.min, share.max))
      }
      :combined(combined) => count = count.mul(nat(combined.kept))
    }
  }

  count
}

pub fn Section.loses_orders(self) -> Bool {
  match self {
    :plain(plain) => {
      order_count([self]) != ways_to_pick(plain.rule.among.size, plain.rule.min, plain.rule.max)
    }
    :combined(combined) => not combined.removed.is_zero()
  }
}

pub fn Plain.dropped(self) -> List<Id> {
  @rule.among.filter(id => not @shares.any(share => is_among(id, share.among)))
}

// Takes an order that the old menu allowed.
pub fn Plain.allows(self, order: [Id]) -> Bool {
  var unplaced = order.count(id => is_among(id, @rule.among))
  for share in @shares {
    picks = order.count(id => is_among(id, share.among))
    if not (share.min <= picks <= share.max) { return false }
    unplaced -= picks
  }

  unplaced == 0
}

// Returns the choices that the section is about, in the menu's order.
pub fn Section.choices(self) -> List<Id> {
  match self {
    :plain(plain) => plain.rule.among
    :combined(combined) => (combined.part.open + combined.carried).sorted()
  }
}
