// Builds the record of a dish's losses from its drafts. Nothing here is trusted, since losses.stet
// checks the record against the finished listings.
import ./combinations { Counter }
import ./dish { Dish, Id }
import ./draft { Draft }
import ./flat { Group, Listing }
import ./layout { Combined, Plain }
import ./partial { Partial }
import ./report { DishReport, ListingReport, Removal, Unoffered }

// `whole` is the dish with nothing decided, and each of `listings` was built from one of `drafts`.
pub fn of_dish(
  dish: Dish,
  whole: Partial,
  drafts: [Draft],
  listings: [Listing],
  max_reported: Size,
  edit counter: Counter,
) -> DishReport {
  claim result.dish == dish

  var reports = List<ListingReport>()
  for at, draft in drafts {
    found = removals(draft, listings[at].groups, max_reported, edit counter)
    lost = draft.loss.order_count()
    reports.push(ListingReport { answers: draft.answers, lost, removals: found })
  }

  offered = Set.of(listings.flat_map(each => each.choices()))
  var discontinued = List<Id>(), unreachable = List<Id>()
  for id in 0..dish.choices.size {
    if offered.has(id) { continue }
    was_possible =
      whole.is_open(id) and whole.choose(id) is some(order) and not counter.count(order).is_zero()
    if was_possible { discontinued.push(id) } else { unreachable.push(id) }
  }

  DishReport { dish, old_count: counter.count(whole), listings: reports, discontinued, unreachable }
}

// `groups` are those of the listing that was built from the draft.
fn removals(
  draft: Draft,
  groups: [Group],
  max_reported: Size,
  edit counter: Counter,
) -> List<Removal> {
  if draft.loss.orders.is_zero() { return [] }

  var found = draft.withdrawn.sorted().map(id => Removal.choice(id))
  for plain in draft.rationed { found += plain_removals(plain) }
  for section in draft.sections {
    match section {
      :plain(plain) => found += plain_removals(plain)
      :combined(combined) => if not combined.removed.is_zero() {
        among = section.choices()
        group = groups.first_where(group => among.has(group.options[0].choices[0]))
          else panic("a trimmed section keeps an option")
        listed = list_removed(combined, max_reported, edit counter)
        found.push(:combinations(Unoffered { group, among, count: combined.removed, listed }))
      }
    }
  }

  found
}

fn plain_removals(plain: Plain) -> List<Removal> {
  rule = plain.rule
  var found = plain.dropped().map(id => Removal.choice(id))
  for share in plain.shares {
    if share.max < min(rule.max, share.among.size) { found.push(:too_many(share.among, share.max)) }
    elsewhere = rule.among.size - share.among.size

    // A lone share has the whole minimum, which only an order with a dropped choice can miss.
    if plain.shares.size > 1 and share.min > max(rule.min - elsewhere, 0) {
      found.push(:too_few(share.among, share.min))
    }
  }

  found
}

fn list_removed(combined: Combined, max_reported: Size, edit counter: Counter) -> List<List<Id>> {
  offered = Set.of(combined.offered(edit counter))
  simplest = counter.simplest(combined.part, max_reported + offered.size)
  var removed = simplest.map(ids => (ids + combined.carried).sorted())
  removed.retain(ids => not offered.has(ids))
  removed.truncate(max_reported)
  removed
}
