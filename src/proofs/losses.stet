// The lemmas and terms behind the claims about a dish's report.
part of losses

proof fn old_order_follows_rules(dish: Dish, order: [Id]) {
  require was_allowed(dish, order), every rule in dish.rules { rule.among.all_distinct(id => id) }
  claim partial.follows_all(order, dish.rules)

  meaning.once_each(order)
  prove every rule in dish.rules { partial.follows(order, rule) } by {
    meaning.count_swaps(order, rule.among)
  }
}

spec fn gives_from(order: [Id], answers: [Answer], depth: Int) -> Bool {
  every at, answer in answers { at < depth or gives(order, answer) }
}

spec fn has_member(
  order: [Id],
  depth: Int,
  members: [Size],
  listings: [Listing],
  reports: [ListingReport],
) -> Bool {
  any at in members {
    at < listings.size
      and at < reports.size
      and gives_from(order, reports[at].answers, depth)
      and coverage.is_accounted_for(order, listings[at], reports[at].removals)
  }
}

spec fn is_covered(
  scope: Partial,
  depth: Int,
  members: [Size],
  listings: [Listing],
  reports: [ListingReport],
) -> Bool {
  every order: List<Id> {
    if finishes(order, scope) { has_member(order, depth, members, listings, reports) }
  }
}

proof fn one_answer_up(
  order: [Id],
  depth: Size,
  answer: Answer,
  side: [Size],
  members: [Size],
  listings: [Listing],
  reports: [ListingReport],
) {
  require gives(order, answer), has_member(order, depth + 1, side, listings, reports)
  require every at in side {
    members.has(at) and at < reports.size and reports[at].answers.get(depth) == answer
  }

  claim has_member(order, depth, members, listings, reports)
}
