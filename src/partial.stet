// An order that's partly decided. Deciding a choice also decides those that it forces, and leaves
// simpler rules, which is how choices that depended on each other come apart.
import graph { UnionFind }
import ./dish { Dish, Id, Rule, between, is_among }

part proofs/partial

// A choice that's neither chosen nor open is ruled out. Both lists are sorted. The rules name only
// open choices, and each of them still forbids something.
pub data Partial { chosen: List<Id>, open: List<Id>, rules: List<Rule> }

type Mark = open | chosen | ruled_out

pub spec fn picks(order: [Id], among: [Id]) -> Int { among.count(id => order.has(id)) }

pub spec fn follows(order: [Id], rule: Rule) -> Bool {
  (rule.trigger is some(id) and not order.has(id))
    or rule.min <= picks(order, rule.among) <= rule.max
}

pub spec fn follows_all(order: [Id], rules: [Rule]) -> Bool {
  every rule in rules { follows(order, rule) }
}

pub spec fn finishes(order: [Id], start: Partial) -> Bool {
  follows_all(order, start.rules)
    and (every id in start.chosen { order.has(id) })
    and (every id in order { start.chosen.has(id) or start.open.has(id) })
}

// Narrowing `start` hasn't lost this order. The rules are treated by themselves too, since the
// counter narrows one part of an order at a time.
pub spec fn survives(order: [Id], start: Partial, narrowed: Partial?) -> Bool {
  if not follows_all(order, start.rules) { return true }
  narrowed is some(next)
    and follows_all(order, next.rules)
    and (finishes(order, next) or not finishes(order, start))
}

// Like the methods that narrow an order, this returns none if it runs into a contradiction. It
// doesn't search for one, so an order that it returns may still be impossible to finish.
pub fn of_dish(dish: Dish) -> Partial? {
  claim every order: List<Id> {
    if follows_all(order, dish.rules) and order.all(id => id < dish.choices.size) {
      result is some(whole) and finishes(order, whole)
    }
  }

  all = List<Id>.filled_by(dish.choices.size, id => id)
  prove every id in 0..dish.choices.size { all[id] == id and all.has(id) }
  Partial { chosen: [], open: all, rules: dish.rules }.simplified()
}

pub fn Partial.choose(self, id: Id) -> Partial? {
  claim every order: List<Id> {
    if order.has(id) { survives(order, self, result) }
  }

  @decide([id], :chosen)
}

pub fn Partial.rule_out(self, ids: [Id]) -> Partial? {
  claim every order: List<Id> {
    if not ids.any(id => order.has(id)) { survives(order, self, result) }
  }

  @decide(ids, :ruled_out)
}

// The order can be made to have one of `ids` if it could have no more than one anyway.
pub fn Partial.can_require_one_of(self, ids: [Id]) -> Bool {
  ids.size == 1 or @rules.any(rule => allows_just_one_of(rule, ids))
}

pub fn Partial.require_one_of(self, ids: [Id]) -> Partial? {
  claim every order: List<Id> {
    if ids.any(id => order.has(id)) { survives(order, self, result) }
  }

  if ids is [id] { return @choose(id) }

  at = @rules.find_where(rule => allows_just_one_of(rule, ids)) else panic("can't require that")
  proof one_pick_is_among(@rules[at], ids)
  var narrowed = copy self
  narrowed.rules[at].min = 1
  narrowed.rule_out(@rules[at].among.filter(id => not ids.has(id)))
}

fn allows_just_one_of(rule: Rule, ids: [Id]) -> Bool {
  rule.trigger is none and rule.max == 1 and ids.all(id => rule.among.has(id))
}

// Puts `stricter` in place of one of the rules.
pub fn Partial.replace_rule(self, rule: Rule, stricter: [Rule]) -> Partial? {
  Partial { ..copy self, rules: @rules.filter(other => other != rule) + stricter }.simplified()
}

// Adds rules, which may also name choices that are already decided.
pub fn Partial.with_rules(self, added: [Rule]) -> Partial? {
  require added.all(rule => rule.trigger is none)
  claim every order: List<Id> {
    if finishes(order, self) and follows_all(order, added) {
      result is some(next) and finishes(order, next)
    }
  }

  var narrowed = copy self
  for rule in added {
    invariant every order: List<Id> {
      if finishes(order, self) and follows_all(order, added) { finishes(order, narrowed) }
    }

    taken = rule.among.count(id => @chosen.has(id))
    among = rule.among.filter(id => not @chosen.has(id) and @open.has(id))
    prove every order: List<Id> {
      if finishes(order, self) { picks(order, rule.among) == taken + picks(order, among) }
    } by {
      picks_by_decisions(order, rule.among, self)
    }

    if taken > rule.max { return none }
    narrowed.rules.push(between(among, max(rule.min - taken, 0), rule.max - taken))
  }

  narrowed.simplified()
}

pub fn Partial.is_ruled_out(self, id: Id) -> Bool { not @is_open(id) and not @chosen.has(id) }

pub fn Partial.is_open(self, id: Id) -> Bool { is_among(id, @open) }

// Returns whether the finished order will have any of `ids`, or none if that isn't settled yet.
pub fn Partial.has_any(self, ids: [Id]) -> Bool? {
  if ids.any(id => @chosen.has(id)) or @rules.any(rule => demands_one_of(rule, ids)) { return true }
  if ids.any(id => @is_open(id)) { none } else { false }
}

fn demands_one_of(rule: Rule, ids: [Id]) -> Bool {
  rule.trigger is none and rule.min > 0 and rule.among.all(id => ids.has(id))
}

// One more than the highest open id, for tables that are indexed by id.
pub fn Partial.id_limit(self) -> Size {
  if @open.last() is some(id) { id + 1 } else { 0 }
}

// Decides only what the rules already force, and restates them without it.
fn Partial.simplified(self) -> Partial? {
  claim every order: List<Id> { survives(order, self, result) }

  @rule_out([])
}

fn Partial.decide(self, ids: [Id], decision: Mark) -> Partial? {
  require ids.all(id => @is_open(id))
  claim every order: List<Id> {
    if ids.all(id => fits(order, id, decision)) { survives(order, self, result) }
  }

  var marks = List<Mark>.filled(@id_limit(), :open)
  for id in ids { marks[id] = decision }

  spec decided = marks
  prove every order: List<Id> {
    if ids.all(id => fits(order, id, decision)) { fits_all(order, decided) }
  }

  var rules = copy @rules, open_count = @open.size + 1
  loop {
    invariant every order: List<Id> {
      if follows_all(order, @rules) and fits_all(order, decided) {
        follows_all(order, rules) and fits_all(order, marks)
      }
    }

    still_open = @open.count(id => marks[id] is :open)
    if still_open == open_count { break }
    open_count = still_open

    var simpler = List<Rule>()
    for rule in take rules {
      match apply(rule, edit marks) {
        :broken => return none
        :done => {}
        :remains(rest) => simpler.push(rest)
      }
    }

    rules = simpler
  }

  drop_implied(edit rules)
  @marked(marks, rules)
}

fn Partial.marked(self, marks: [Mark], take rules: List<Rule>) -> Partial {
  claim result.rules == old rules
  claim every order: List<Id> {
    if finishes(order, self) and fits_all(order, marks) and follows_all(order, old rules) {
      finishes(order, result)
    }
  }

  Partial {
    chosen: (copy @chosen + @open.filter(id => marks[id] is :chosen)).sorted(),
    open: @open.filter(id => marks[id] is :open),
    rules,
  }
}

type Outcome = broken | done | remains(Rule)

// Restates a rule without the choices that are decided, and marks any that it forces.
fn apply(take rule: Rule, edit marks: [Mark]) -> Outcome {
  claim every order: List<Id> {
    if follows(order, old rule) and fits_all(order, old marks) {
      fits_all(order, marks) and match result {
        :broken => false
        :done => true
        :remains(rest) => follows(order, rest)
      }
    }
  }

  if rule.trigger is some(id) and marks[id] is :ruled_out { return :done }
  if rule.trigger is some(id) and marks[id] is :chosen { rule.trigger = none }

  taken = rule.among.count(id => marks[id] is :chosen)
  spec among = rule.among
  rule.among.retain(id => marks[id] is :open)
  prove every order: List<Id> {
    if fits_all(order, marks) { picks(order, among) == taken + picks(order, rule.among) }
  } by {
    picks_by_marks(order, among, marks)
  }

  if taken > rule.max or taken + rule.among.size < rule.min {
    trigger = rule.trigger else return :broken
    marks[trigger] = :ruled_out
    return :done
  }

  rule.min = max(rule.min - taken, 0)
  rule.max = min(rule.max - taken, rule.among.size)
  if rule.min == 0 and rule.max == rule.among.size { return :done }
  if rule.trigger is none and (rule.max == 0 or rule.min == rule.among.size) {
    for id in rule.among {
      marks[id] = if rule.max == 0 { :ruled_out } else { :chosen }
    }

    return :done
  }

  :remains(rule)
}

// Drops a rule such as "only with Medium or Large" once those are the only sizes left.
fn drop_implied(edit rules: List<Rule>) {
  claim every rule in rules { (old rules).has(rule) }

  for at in reverse 0..rules.size {
    rule = rules[at]

    // A lone choice that some rule demanded would already have been chosen.
    if rule.min != 1 or rule.max != rule.among.size or rule.among.size == 1 { continue }
    others_demand = (rules[..at].any(other => demands_one_of(other, rule.among))
      or rules[at + 1..].any(other => demands_one_of(other, rule.among)))
    if others_demand { _ = rules.remove(at) }
  }
}

// Divides the open choices into parts that can be decided independently, in the menu's order. The
// choices in each of `ties` stay in one part, even if no rule joins them.
pub fn Partial.parts(self, ties: [List<Id>] = []) -> List<Partial> {
  claim every part in result {
    every rule in part.rules { @rules.has(rule) }
  }

  var joined = UnionFind()
  for tie in ties { join(edit joined, tie) }
  for rule in @rules {
    join(edit joined, rule.among)
    if rule.trigger is some(id) { _ = joined.union(id, rule.among[0]) }
  }

  // `places` has the position of each set's part, by its root. Hashing the roots would be slower.
  var parts = List<Partial>(), places = List<Size?>.filled(@id_limit(), none)
  for id in @open {
    root = joined.find(id)
    if places[root] is some(at) {
      parts[at].open.push(id)
    } else {
      places[root] = parts.size
      parts.push(Partial { chosen: [], open: [id], rules: [] })
    }
  }

  for rule in @rules {
    at = places[joined.find(rule.among[0])] else panic("rules name open choices")
    parts[at].rules.push(rule)
  }

  parts
}

fn join(edit joined: UnionFind, ids: [Id]) {
  for at in 1..ids.size { _ = joined.union(ids[0], ids[at]) }
}

// If all that's asked is to pick some number of the open choices, returns that rule.
pub fn Partial.only_rule(self) -> Rule? {
  match @rules {
    [] => between(@open, 0, @open.size)
    [rule] if rule.trigger is none and rule.among == @open => rule
    else => none
  }
}
