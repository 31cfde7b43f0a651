// The questions that a dish could be split on. A question is a list of open choices from one group.
// The orders that have any of them go in one listing, and the rest go in another.
import ./dish { Dish, Id }
import ./layout { Combined, Limits, Plain, Section }
import ./partial { Partial, survives }

pub type Question = List<Id>

// Says which side of a split a listing is on.
pub data Answer { question: Question, has_any: Bool }

pub spec fn gives(order: [Id], answer: Answer) -> Bool {
  (any id in answer.question { order.has(id) }) == answer.has_any
}

// Keeps just the orders that give this answer.
pub fn Answer.narrow(self, scope: Partial) -> Partial? {
  claim every order: List<Id> {
    if gives(order, self) { survives(order, scope, result) }
  }

  if @has_any { scope.require_one_of(@question) } else { scope.rule_out(@question) }
}

// Returns what other choices depend on in a combined section, with the most depended on first.
pub fn by_influence(dish: Dish, order: Partial, combined: Combined) -> List<Question> {
  part = combined.part
  var conditions = List<List<Id>>()
  for rule in part.rules {
    if rule.trigger is some(id) { conditions += [rule.among, [id]] }
  }

  for dependent in layout.dependents(dish, order) {
    if not part.is_open(dependent.deciders[0][0]) { continue }
    conditions += dependent.deciders
    if part.is_open(dependent.id) { conditions.push([dependent.id]) }
  }

  // Overlapping counts may be all that holds the part together, so every choice is a last resort.
  for id in part.open { conditions.push([id]) }

  var influence = Map<Question, Int>()
  for ids in conditions {
    if part.can_require_one_of(ids) {
      influence.increment(ids)
    } else {
      for id in ids { influence.increment([id]) }
    }
  }

  influence.entry_list().sorted_by(entry => -entry.value).map(entry => entry.key)
}

// Returns questions that shorten a section's groups, whatever depends on them.
pub fn by_length(section: Section, limits: Limits) -> List<Question> {
  match section {
    :plain(plain) => for_long_group(plain, limits)
    :combined(combined) => combined.part.rules
      .filter(rule => rule.trigger is none and rule.max == 1)
      .map(rule => first_half(rule.among))
  }
}

fn for_long_group(plain: Plain, limits: Limits) -> List<Question> {
  among = plain.rule.among
  excess = among.size - limits.max_options
  if excess <= 0 or (plain.rule.min == 0 and plain.rule.max == among.size) { return [] }
  if plain.rule.max == 1 { return [first_half(among), among[..limits.max_options]] }

  // Taking one choice out of a "pick several" group doubles the listings, so that's only worth
  // starting if there's room to finish.
  if Int(2).checked_pow(excess) is some(needed) and needed <= limits.max_listings {
    return [among.last_items(1)]
  }

  []
}

fn first_half(ids: [Id]) -> Question { ids[..ids.size.ceil_div(2)] }
