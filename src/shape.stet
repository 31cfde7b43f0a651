// The shape of a part is its rules, without which choices they're about. Parts of one shape have as
// many combinations of each size, so only one of them has to be counted.
//
// Deciding which toppings are on a pizza leaves millions of different parts, which differ in the
// toppings that may still be doubled. But they have only a few shapes, as all that matters is how
// many of those there are.
import graph { UnionFind }
import ./dish { Id }
import ./partial { Partial }

// For each rule, its trigger or 0, its minimum and maximum, and how many choices it has and which.
pub type Shape = List<u32>

// A part this small is quick to count, so it isn't worth sorting its choices.
const few_choices = 8

// Every choice of the part has to be in one of its rules.
pub fn of(part: Partial) -> Shape {
  first = part.open[0]
  var numbers = List.filled(part.id_limit() - first, u32(0))
  ids = if part.open.size <= few_choices { part.open } else { by_role(part) }
  for at, id in ids { numbers[id - first] = u32(at + 1) }

  rules = part.rules
  triggers = rules.map(rule => if rule.trigger is some(id) { numbers[id - first] } else { 0 })
  var sequence = List<Size>.filled_by(rules.size, at => at), shape = Shape()
  sequence.sort_by_int(at => Int(triggers[at]))
  shape.reserve(rules.sum(rule => 4 + rule.among.size))
  for at in sequence {
    rule = rules[at]
    shape.extend([triggers[at], u32(rule.min), u32(rule.max), u32(rule.among.size)])
    start = shape.size
    for id in rule.among { shape.push(numbers[id - first]) }
    shape[start..].sort()
  }

  shape
}

// Some choices that conditions join, such as a topping and its double. `groups` sums up which of
// the rules without a trigger they're in.
data Cluster { size: Int = 0, groups: Int = 0, place: Int = 0 }

// Returns the part's choices, with each cluster's together and like clusters side by side. Any
// sequence would give a true shape, but this one gives the same shape to most parts that are alike.
fn by_role(part: Partial) -> List<Id> {
  // A small part may come late in a large dish, so the tables start at its first choice.
  first = part.open[0]
  var joined = UnionFind()
  for rule in part.rules {
    trigger = rule.trigger else continue
    for id in rule.among { _ = joined.union(trigger - first, id - first) }
  }

  roots = List.filled_by(part.id_limit() - first, at => joined.find(at))
  var clusters = List.filled(roots.size, Cluster {})
  for id in part.open { clusters[roots[id - first]].size += 1 }

  // Each rule adds the square of its number, so that different sets of rules seldom have the same
  // sum, as 1 + 2 and 3 would. If they do, some alike parts are just counted separately.
  var number = 0
  for rule in part.rules {
    if rule.trigger is not none { continue }
    number += 1
    for id in rule.among { clusters[roots[id - first]].groups += number * number }
  }

  var sequence = part.open.map(id => id - first).filter(at => roots[at] == at)
  sequence.sort_by(root => (clusters[root].size, clusters[root].groups))
  for place, root in sequence { clusters[root].place = place }

  var ids = copy part.open
  ids.sort_by_int(id => clusters[roots[id - first]].place)
  ids
}
