// The questions that a dish could be split on. A question is a list of open choices from one group.
// The orders that have any of them go in one listing, and the rest go in another.
import ./combinations { Counter, nat }
import ./dish { Dish, Id, Rule }
import ./layout { Combined, Limit, Limits, Section }
import ./partial { Partial, survives }
import ./sales { Sale, total }

pub type Question = List<Id>

// Says which side of a split a listing is on.
pub data Answer { question: Question, has_any: Bool }

pub spec fn gives(order: [Id], answer: Answer) -> Bool {
  (any id in answer.question { order.has(id) }) == answer.has_any
}

pub fn Answer.is_given_by(self, order: [Id]) -> Bool {
  claim result == gives(order, self)

  order.any(id => @question.has(id)) == @has_any
}

// Keeps just the orders that give this answer.
pub fn Answer.narrow(self, scope: Partial) -> Partial? {
  claim every order: List<Id> {
    if gives(order, self) { survives(order, scope, result) }
  }

  if @has_any { scope.require_one_of(@question) } else { scope.rule_out(@question) }
}

// Returns what other choices depend on in a combined section, with the most depended on first.
pub fn by_influence(dish: Dish, order: Partial, combined: Combined) -> List<Question> {
  ranked = influence_in(dish, order, combined).entry_list().sorted_by(entry => -entry.value)
  ranked.map(entry => entry.key)
}

// A choice's influence is just 1 if no condition involves it.
pub fn influence_in(dish: Dish, order: Partial, combined: Combined) -> Map<Question, Int> {
  part = combined.part
  var conditions = List<List<Id>>()
  for rule in part.rules {
    if rule.trigger is some(id) and not is_exclusion(rule) { conditions += [rule.among, [id]] }
  }

  conditions += exclusions(dish, part)

  for dependent in layout.dependents(dish, order) {
    if not part.is_open(dependent.deciders[0][0]) { continue }
    conditions += dependent.deciders
    if part.is_open(dependent.id) { conditions.push([dependent.id]) }
  }

  // Overlapping counts may be all that holds the part together, so every choice is a last resort.
  for id in part.open { conditions.push([id]) }

  var influence = Map<Question, Int>()
  for ids in conditions {
    if part.can_require_one_of(ids) {
      influence.increment(ids)
    } else {
      for id in ids { influence.increment([id]) }
    }
  }

  influence
}

fn is_exclusion(rule: Rule) -> Bool { rule.trigger is not none and rule.max == 0 }

// Returns what each choice excludes, as one list for each group. A `not_with` binds both of its
// options alike, so this keeps no trace of which one carried it.
fn exclusions(dish: Dish, part: Partial) -> List<List<Id>> {
  var pairs = List<(Id, Id)>()
  for rule in part.rules {
    if rule.trigger is some(id) and is_exclusion(rule) {
      for other in rule.among { pairs += [(id, other), (other, id)] }
    }
  }

  pairs.sort()
  pairs.dedup()
  excluded = pairs.group_by(((id, other)) => (id, dish.choices[other].group))
  excluded.map((_, members) => members.map(pair => pair.1))
}

// Returns questions that shorten a section's groups, whatever depends on them.
pub fn by_length(section: Section, limits: Limits, edit counter: Counter) -> List<Question> {
  match section {
    :plain(plain) => for_long_group(plain.rule, limits)
    :combined(combined) => {
      var found = List<Question>()
      for rule in combined.part.rules {
        if rule.trigger is not none or rule.max != 1 { continue }
        widths = widths_in(combined.part, rule.among, limits.max_options, edit counter)
        found += if widths is some(each) {
          cuts(rule.among, each, limits.max_options)
        } else {
          [first_half(rule.among)]
        }
      }

      found
    }
  }
}

// Returns the open choices that say the most about whether a sale is among those `kept`.
pub fn by_lost_sales(scope: Partial, sold: [Sale], kept: [Sale]) -> List<Question> {
  sold_with = sales.per_choice(sold)
  kept_with = sales.per_choice(kept)
  all = total(sold)
  share_kept = F64(total(kept)) / F64(all)
  scored = scope.open.filter_map(id => {
    count = try sold_with.get(id)
    if count == all { return none }

    // This goes by the square of the correlation.
    surprise = F64(kept_with.get(id) else 0) - share_kept * F64(count)
    (surprise * surprise / (F64(count) * F64(all - count)), id)
  })

  scored.sorted_by(pair => -pair.0).map(pair => [pair.1])
}

// Returns questions that fill one listing with a pick of one's best sellers. The section may be
// spread over `room` listings in the end.
pub fn by_best_sellers(
  section: Section,
  sold: [Sale],
  limit: Limit,
  room: Limit,
) -> List<Question> {
  if not section.loses_orders() { return [] }

  rules: List<Rule> = match section {
    :plain(plain) => [plain.rule]
    :combined(combined) => combined.part.rules
  }

  var options = sales.merged(sold, section.choices()).filter(sale => not sale.order.is_empty())
  options.sort_by_int(sale => -sale.count)
  options.truncate(limit * room)
  rules
    .filter(rule => rule.trigger is none and rule.max == 1)
    .map(rule => first_listing(rule.among, options, limit))
    .filter(question => not question.is_empty())
}

// Takes the best sellers of `ids` whose `options` fit in a group together.
fn first_listing(ids: [Id], options: [Sale], limit: Limit) -> Question {
  var widths = Map<Id, Int>(), found = List<Id>(), used = 0
  for option in options {
    for id in option.order { widths.increment(id) }
  }

  for id in sales.ranked(ids, options) {
    width = widths.get(id) else break
    if found.is_empty() or used + width <= limit {
      found.push(id)
      used += width
    }
  }

  found.sorted()
}

fn for_long_group(rule: Rule, limits: Limits) -> List<Question> {
  among = rule.among
  if among.size <= limits.max_options or (rule.min == 0 and rule.max == among.size) { return [] }
  if rule.max == 1 {
    return cuts(among, List.filled(among.size, 1), limits.max_options)
  }

  // Each choice that's taken out of a "pick several" group can double the listings, so that's only
  // worth starting if there's room to finish.
  if has_room_to_shorten(rule, limits) { [among.last_items(1)] } else { [] }
}

// Returns how many combinations have each of `ids`, or none if one's wouldn't fit in a group.
fn widths_in(part: Partial, ids: [Id], limit: Limit, edit counter: Counter) -> List<Int>? {
  var widths = List<Int>()
  for id in ids {
    count = if part.choose(id) is some(with_it) { counter.count(with_it) } else { nat(0) }
    if count.compare(nat(limit)) > 0 { return none }
    widths.push(Int(count.to_u64() else panic("it's within the limit")))
  }

  widths
}

// Returns ways to divide a pick of one, whose choices take up `widths` options. Halving it again
// and again would leave listings part empty, so a long one is cut where a full listing ends.
fn cuts(ids: [Id], widths: [Int], limit: Limit) -> List<Question> {
  var ends = List<Size>(), used = 0
  for at, width in widths {
    if used + width > limit {
      ends.push(at)
      used = 0
    }

    used += width
  }

  match ends {
    [] => [first_half(ids)]
    [end] => [first_half(ids), ids[..end]]
    else => [ids[..ends[(ends.size - 1) / 2]]]
  }
}

fn first_half(ids: [Id]) -> Question { ids[..ids.size.ceil_div(2)] }

// Counts the listings that it takes to split on a group's last choice until what's left fits.
fn has_room_to_shorten(rule: Rule, limits: Limits) -> Bool {
  // `unfinished` counts listings by how many they have of the choices that were taken out.
  var listings = 1, unfinished = Map.of_pairs([(0, 1)])
  for size in reverse limits.max_options + 1..rule.among.size + 1 {
    var next = Map<Int, Int>()
    for taken, count in unfinished {
      least = rule.min - taken
      most = rule.max - taken
      if least == size or (least <= 0 and most >= size) { continue }
      if most == 1 {
        listings += count * (size.ceil_div(limits.max_options) - 1)
      } else {
        listings += count
        next.get_or_insert(taken, 0) += count
        next.get_or_insert(taken + 1, 0) += count
      }
    }

    if listings > limits.max_listings { return false }
    unfinished = next
  }

  true
}
