// The lemmas and terms behind the claims about a dish's report.
part of losses

proof fn old_order_follows_rules(dish: Dish, order: [Id]) {
  require was_allowed(dish, order), every rule in dish.rules { rule.among.all_distinct(id => id) }
  claim partial.follows_all(order, dish.rules)

  prove every rule in dish.rules { partial.follows(order, rule) } by {
    meaning.count_swaps(order, rule.among)
  }
}

spec fn gives_from(order: [Id], answers: [Answer], depth: Int) -> Bool {
  every at, answer in answers { at < depth or gives(order, answer) }
}

spec fn is_kept_or_told(order: [Id], listing: Listing, told: ListingReport) -> Bool {
  coverage.is_accounted_for(order, listing, told.removals)
    and (told.lost.value() > 0 or told.removals.size == 0)
}

spec fn has_member(
  order: [Id],
  depth: Int,
  members: [Size],
  listings: [Listing],
  reports: [ListingReport],
) -> Bool {
  any at in members {
    at < listings.size
      and at < reports.size
      and gives_from(order, reports[at].answers, depth)
      and is_kept_or_told(order, listings[at], reports[at])
  }
}

spec fn is_covered(
  scope: Partial,
  depth: Int,
  members: [Size],
  listings: [Listing],
  reports: [ListingReport],
) -> Bool {
  every order: List<Id> {
    if finishes(order, scope) { has_member(order, depth, members, listings, reports) }
  }
}

proof fn one_answer_up(
  order: [Id],
  depth: Size,
  answer: Answer,
  side: [Size],
  members: [Size],
  listings: [Listing],
  reports: [ListingReport],
) {
  require gives(order, answer), has_member(order, depth + 1, side, listings, reports)
  require every at in side {
    members.has(at) and at < reports.size and reports[at].answers.get(depth) == answer
  }

  claim has_member(order, depth, members, listings, reports)
}

// No order gives the answers of two of these listings.
spec fn are_apart(depth: Int, members: [Size], reports: [ListingReport]) -> Bool {
  every order: List<Id> {
    every one in members {
      every other in members {
        one == other
          or not is_member_for(order, depth, one, reports)
          or not is_member_for(order, depth, other, reports)
      }
    }
  }
}

spec fn is_member_for(order: [Id], depth: Int, at: Size, reports: [ListingReport]) -> Bool {
  at < reports.size and gives_from(order, reports[at].answers, depth)
}

proof fn sides_are_apart(
  depth: Size,
  yes: Answer,
  no: Answer,
  with_any: [Size],
  with_none: [Size],
  members: [Size],
  reports: [ListingReport],
) {
  require yes.question == no.question, yes.has_any, not no.has_any
  require are_apart(depth + 1, with_any, reports), are_apart(depth + 1, with_none, reports)
  require every at in members {
    at < reports.size
      and ((with_any.has(at) and reports[at].answers.get(depth) == yes)
        or (with_none.has(at) and reports[at].answers.get(depth) == no))
  }

  claim are_apart(depth, members, reports)
}

proof fn placed_order_is_not_reported(
  order: List<Id>,
  members: [Size],
  listings: [Listing],
  report: DishReport,
) {
  require listings.size == report.listings.size, are_apart(0, members, report.listings)
  require every at in 0..listings.size {
    members.has(at) and false_alarms.is_true_of(report.listings[at], listings[at])
  }

  claim not can_still_make(listings, order) or not is_reported(report, order)
}
