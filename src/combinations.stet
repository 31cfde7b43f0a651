// Counts and lists the ways to finish a partial order. Thirty toppings already make a billion, so
// counting never visits them one by one.
import big { Nat }
import ./dish { Id, Rule }
import ./partial { Partial, follows_all }
import ./shape { Shape }

part proofs/combinations

// `fewest` is the number of choices in the smallest combination, if there is one.
data Tally { count: Nat, fewest: Size }

// Remembers the parts that it has counted, since a search meets the same shapes many times. The
// checks rest on a count of zero, so that's never taken from another part of the same shape.
pub type Counter { known: Map<Shape, Tally>, impossible: Set<Partial> }
  claim every _, tally in @known { tally.count.value() > 0 }
  claim every part in @impossible { is_impossible(part) }

pub spec fn is_impossible(start: Partial) -> Bool {
  every order: List<Id> { not follows_all(order, start.rules) }
}

pub fn Counter.new() -> Counter { Counter { known: Map(), impossible: Set() } }

pub fn nat(n: Size) -> Nat { Nat.from_u64(u64(n)) }

// Pascal's triangle.
spec fn subsets(size: Int, picked: Int) -> Int {
  claim (result > 0) == (picked == 0 or 0 < picked <= size) and result >= 0

  if picked == 0 { return 1 }
  if picked < 0 or size <= 0 { return 0 }
  subsets(size - 1, picked - 1) + subsets(size - 1, picked)
}

spec fn subsets_between(size: Int, least: Int, most: Int) -> Int {
  decreases most - least + 1
  claim result >= 0 and (result > 0 or not (0 <= least <= most <= size))

  if most < least { 0 } else { subsets_between(size, least, most - 1) + subsets(size, most) }
}

// Returns the number of ways to pick from `least` to `most` of `size` things.
pub fn ways_to_pick(size: Size, least: Size, most: Size) -> Nat {
  claim result.value() == subsets_between(size, least, min(most, size))

  var total = nat(0), ways = nat(1)
  for picked in 0..min(most, size) + 1 {
    invariant ways.value() == subsets(size, picked)

    proof next_subsets(size, picked)
    if picked >= least { total = total.add(ways) }
    next = ways.mul(nat(size - picked)).div_rem(nat(picked + 1)) else panic("the divisor is over 0")
    ways = next.quotient
  }

  total
}

pub fn Counter.count(edit self, order: Partial) -> Nat {
  claim if result.value() == 0 { is_impossible(order) }

  @tally(order).count
}

// Counts only the ways that follow these rules too. None of them may have a trigger.
pub fn Counter.count_following(edit self, order: Partial, rules: [Rule]) -> Nat {
  @count(order.with_rules(rules) else return nat(0))
}

fn Counter.tally(edit self, order: Partial) -> Tally {
  claim if result.count.value() == 0 { is_impossible(order) }

  var total = Tally { count: nat(1), fewest: order.chosen.size }
  for part in order.parts() {
    tally = @tally_part(part)
    if tally.count.is_zero() { return tally }
    total = Tally { count: total.count.mul(tally.count), fewest: total.fewest + tally.fewest }
  }

  total
}

fn Counter.tally_part(edit self, part: Partial) -> Tally {
  claim if result.count.value() == 0 { is_impossible(part) }

  if part.rules.is_empty() { return Tally { count: nat(2), fewest: 0 } }

  key = shape.of(part)
  if @known.get(key) is some(tally) { return tally }
  if @impossible.has(part) { return Tally { count: nat(0), fewest: 0 } }

  tally = if part.only_rule() is some(rule) {
    Tally { count: ways_to_pick(rule.among.size, rule.min, rule.max), fewest: rule.min }
  } else {
    @tally_by_cases(part, busiest(part))
  }

  if tally.count.is_zero() { @impossible.add(part) } else { @known[key] = tally }
  tally
}

fn Counter.tally_by_cases(edit self, part: Partial, id: Id) -> Tally {
  claim if result.count.value() == 0 { is_impossible(part) }

  var total = Tally { count: nat(0), fewest: part.open.size }
  for case in [part.choose(id), part.rule_out([id])] {
    tally = @tally(case else continue)
    if tally.count.is_zero() { continue }
    total = Tally { count: total.count.add(tally.count), fewest: min(total.fewest, tally.fewest) }
  }

  total
}

// Returns the choice that's in the most rules, as deciding it is likeliest to break the part up.
fn busiest(part: Partial) -> Id {
  var mentions = List.filled(part.id_limit(), 0)
  for rule in part.rules {
    if rule.trigger is some(id) { mentions[id] += 1 }
    for id in rule.among { mentions[id] += 1 }
  }

  part.open.min_by(id => -mentions[id]) else panic("a part has a choice")
}

// Returns up to `wanted` combinations: those with the fewest choices, and then in the menu's order.
pub fn Counter.simplest(edit self, order: Partial, wanted: Size) -> List<List<Id>> {
  tally = @tally(order)
  var found = List<List<Id>>(), size = tally.fewest
  while found.size < wanted and nat(found.size) != tally.count {
    @collect(order, size, wanted, edit found)
    size += 1
  }

  found
}

// Adds the combinations of exactly `size` choices, until `found` has as many as are wanted.
fn Counter.collect(
  edit self,
  take order: Partial,
  size: Size,
  wanted: Size,
  edit found: List<List<Id>>,
) {
  while found.size < wanted and order.chosen.size + order.open.size >= size {
    tally = @tally(order)
    if tally.count.is_zero() or tally.fewest > size { return }
    if order.chosen.size == size { return found.push(order.chosen) }

    id = order.open[0]
    if order.choose(id) is some(with_it) { @collect(with_it, size, wanted, edit found) }
    order = order.rule_out([id]) else return
  }
}
