// Checks a dish's report against its listings. It follows the splits from the whole dish down, so a
// listing that went missing leaves a side of some split with nothing on it.
import ./combinations { Counter }
import ./coverage
import ./dish { Dish, Id }
import ./false_alarms
import ./flat { Listing }
import ./meaning { can_make, was_allowed }
import ./partial { Partial, finishes }
import ./questions { Answer, gives }
import ./report { DishReport, ListingReport, is_reported }
import ./totals

part proofs/losses

pub spec fn can_still_make(listings: [Listing], order: [Id]) -> Bool {
  any listing in listings { can_make(listing, order) }
}

// Each old order can still be placed or is reported, and never both.
pub spec fn reports_just_the_losses(dish: Dish, listings: [Listing], report: DishReport) -> Bool {
  every order: List<Id> {
    if was_allowed(dish, order) {
      can_still_make(listings, order) != is_reported(report, order)
    }
  }
}

pub fn are_reported_exactly(
  dish: Dish,
  listings: [Listing],
  report: DishReport,
  edit counter: Counter,
) -> Bool {
  proved require every listing in listings { meaning.keeps_rules_and_prices(dish, listing) }
  claim if result { reports_just_the_losses(dish, listings, report) }

  if listings.size != report.listings.size { return false }
  if not dish.rules.all(rule => Set.of(rule.among).size == rule.among.size) { return false }

  whole = partial.of_dish(dish) else return false
  members = List<Size>.filled_by(listings.size, at => at)
  if not covers(whole, 0, members, listings, report.listings, edit counter) { return false }

  for at, listing in listings {
    invariant every done in 0..at {
      false_alarms.is_true_of(report.listings[done], listings[done])
    }

    // The check of counts relies on this, which follows from the audit.
    proof meaning.old_orders_repeat_no_choice(dish, listing)
    if not false_alarms.are_ruled_out(listing, report.listings[at]) { return false }
  }

  prove every order: List<Id> {
    if was_allowed(dish, order) {
      can_still_make(listings, order) != is_reported(report, order)
    }
  } by {
    old_order_follows_rules(dish, order)
    placed_order_is_not_reported(order, members, listings, report)
  }

  true
}

// `members` are the positions of the listings whose first `depth` answers led to `scope`.
fn covers(
  scope: Partial,
  depth: Size,
  members: [Size],
  listings: [Listing],
  reports: [ListingReport],
  edit counter: Counter,
) -> Bool {
  proved require listings.size == reports.size, every at in members { at < reports.size }
  claim if result { is_covered(scope, depth, members, listings, reports) }
  claim if result { are_apart(depth, members, reports) }

  first = members.first() else return false
  split = reports[first].answers.get(depth) else return members.size == 1
    and covers_alone(scope, listings[first], reports[first], edit counter)

  yes = Answer { question: split.question, has_any: true }
  no = Answer { question: split.question, has_any: false }
  if not members.all(
    at => reports[at].answers.get(depth) is some(answer) and answer.question == split.question
  ) {
    return false
  }

  with_any = members.filter(at => reports[at].answers.get(depth) == yes)
  with_none = members.filter(at => reports[at].answers.get(depth) == no)
  any_scope = yes.narrow(scope) else return false
  none_scope = no.narrow(scope) else return false
  if not covers(any_scope, depth + 1, with_any, listings, reports, edit counter) { return false }
  if not covers(none_scope, depth + 1, with_none, listings, reports, edit counter) { return false }

  proof sides_are_apart(depth, yes, no, with_any, with_none, members, reports)
  prove every order: List<Id> {
    if finishes(order, scope) { has_member(order, depth, members, listings, reports) }
  } by {
    if gives(order, yes) {
      one_answer_up(order, depth, yes, with_any, members, listings, reports)
    } else {
      one_answer_up(order, depth, no, with_none, members, listings, reports)
    }
  }

  true
}

fn covers_alone(
  scope: Partial,
  listing: Listing,
  told: ListingReport,
  edit counter: Counter,
) -> Bool {
  claim if result {
    every order: List<Id> {
      if finishes(order, scope) { is_kept_or_told(order, listing, told) }
    }
  }

  totals.order_count(listing).add(told.lost) == counter.count(scope)
    and told.lost.is_zero() == told.removals.is_empty()
    and coverage.is_complete(scope, listing, told.removals, edit counter)
}
