// The record of the orders that customers can no longer place, and what it means. Those may be far
// too many to list, so it says what they have in common.
//
// The claims about the report are about this record. recording.stet builds it, losses.stet checks
// it and lookup.stet finds an order in it. Its wording is in caption.stet and printing.stet, and is
// only tested.
import big { Nat }
import ./combinations { nat }
import ./dish { Dish, Id }
import ./flat { Group }
import ./partial { picks }
import ./questions { Answer }

// Describes the orders that have…
pub type Removal =
  | choice(Id)                            // this choice
  | too_many(among: List<Id>, max: Size)  // more than `max` of these
  | too_few(among: List<Id>, min: Size)   // fewer than `min` of these
  | combinations(Unoffered)               // a combination that's no longer offered

// `listed` has the simplest of the `count` removed combinations of `among`, and `group` offers the
// others.
pub data Unoffered { group: Group, among: List<Id>, count: Nat, listed: List<List<Id>> }

// What a line of the report says about an order.
pub spec fn describes(removal: Removal, order: [Id]) -> Bool {
  match removal {
    :choice(id) => order.has(id)
    :too_many(among, most) => picks(order, among) > most
    :too_few(among, least) => picks(order, among) < least
    :combinations(unoffered) => is_removed(order, unoffered)
  }
}

// A list that was cut short ends with "all the others that this group doesn't offer".
pub spec fn is_removed(order: [Id], unoffered: Unoffered) -> Bool {
  has_one_of(order, unoffered.among, unoffered.listed)
    or (unoffered.listed.size < unoffered.count.value()
      and not is_offered(order, unoffered.among, unoffered.group))
}

pub spec fn is_offered(order: [Id], among: [Id], group: Group) -> Bool {
  (any option in group.options { has_just(order, among, option.choices) })
    or (group.min == 0 and has_just(order, among, []))
}

pub spec fn has_one_of(order: [Id], among: [Id], combinations: [List<Id>]) -> Bool {
  any ids in combinations { has_just(order, among, ids) }
}

pub spec fn has_just(order: [Id], among: [Id], ids: [Id]) -> Bool {
  every id in among { order.has(id) == ids.has(id) }
}

// A listing stands for the old orders that give its `answers`, less those that a removal describes.
pub data ListingReport { answers: List<Answer>, lost: Nat, removals: List<Removal> }

pub data DishReport {
  dish: Dish,
  old_count: Nat,
  listings: List<ListingReport>,
  discontinued: List<Id>,  // choices that could be ordered before, but are in no listing
  unreachable: List<Id>,   // choices that the old menu's own rules kept from being ordered
}

pub spec fn stands_for(answers: [Answer], order: [Id]) -> Bool {
  every answer in answers { questions.gives(order, answer) }
}

// The report says that this order can no longer be placed. It's silent about a listing that counts
// no losses.
pub spec fn is_reported(report: DishReport, order: [Id]) -> Bool {
  any listing in report.listings {
    listing.lost.value() > 0
      and stands_for(listing.answers, order)
      and any removal in listing.removals { describes(removal, order) }
  }
}

pub fn DishReport.lost(self) -> Nat {
  var total = nat(0)
  for listing in @listings { total = total.add(listing.lost) }
  total
}
