// Checks a dish's report against its listings. It follows the splits from the whole dish down, so a
// listing that went missing leaves a side of some split with nothing on it.
import ./combinations { Counter }
import ./coverage
import ./dish { Dish, Id }
import ./flat { Listing }
import ./meaning { can_make, was_allowed }
import ./partial { Partial, finishes }
import ./questions { Answer, gives }
import ./report { DishReport, ListingReport, is_reported, stands_for }
import ./totals

part proofs/losses

pub spec fn can_still_make(listings: [Listing], order: [Id]) -> Bool {
  any listing in listings { can_make(listing, order) }
}

pub spec fn reports_every_loss(dish: Dish, listings: [Listing], report: DishReport) -> Bool {
  every order: List<Id> {
    if was_allowed(dish, order) {
      can_still_make(listings, order) or is_reported(report, order)
    }
  }
}

pub fn are_all_reported(
  dish: Dish,
  listings: [Listing],
  report: DishReport,
  edit counter: Counter,
) -> Bool {
  claim if result { reports_every_loss(dish, listings, report) }

  if listings.size != report.listings.size { return false }
  if not dish.rules.all(rule => Set.of(rule.among).size == rule.among.size) { return false }

  whole = partial.of_dish(dish) else return false
  members = List<Size>.filled_by(listings.size, at => at)
  if not covers(whole, 0, members, listings, report.listings, edit counter) { return false }

  prove every order: List<Id> {
    if was_allowed(dish, order) {
      can_still_make(listings, order) or is_reported(report, order)
    }
  } by {
    old_order_follows_rules(dish, order)
  }

  true
}

// `members` are the positions of the listings whose first `depth` answers led to `scope`.
fn covers(
  scope: Partial,
  depth: Size,
  members: [Size],
  listings: [Listing],
  reports: [ListingReport],
  edit counter: Counter,
) -> Bool {
  proved require listings.size == reports.size, every at in members { at < reports.size }
  claim if result { is_covered(scope, depth, members, listings, reports) }

  first = members.first() else return false
  split = reports[first].answers.get(depth)
    else return members.size == 1
      and totals.order_count(listings[first]).add(reports[first].lost) == counter.count(scope)
      and coverage.is_complete(scope, listings[first], reports[first].removals, edit counter)

  yes = Answer { question: split.question, has_any: true }
  no = Answer { question: split.question, has_any: false }
  with_any = members.filter(at => reports[at].answers.get(depth) == yes)
  with_none = members.filter(at => reports[at].answers.get(depth) == no)
  any_scope = yes.narrow(scope) else return false
  none_scope = no.narrow(scope) else return false
  if not covers(any_scope, depth + 1, with_any, listings, reports, edit counter) { return false }
  if not covers(none_scope, depth + 1, with_none, listings, reports, edit counter) { return false }

  prove every order: List<Id> {
    if finishes(order, scope) { has_member(order, depth, members, listings, reports) }
  } by {
    if gives(order, yes) {
      one_answer_up(order, depth, yes, with_any, members, listings, reports)
    } else {
      one_answer_up(order, depth, no, with_none, members, listings, reports)
    }
  }

  true
}
