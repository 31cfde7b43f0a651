// The words that say which old orders a listing's reasons are about: the heading above them, and
// the title of each list of removed combinations. They aren't part of the record, and are only
// tested.
//
// The new menu's own names are best, if they read true. But a name describes what's still sold, and
// briefly. So it may rule out orders that were lost, or take in some that are still sold, and then
// the caption has to spell out what it means.
import ./combinations { Counter }
import ./dish { Dish, Id, Rule, between }
import ./draft { Draft }
import ./flat { Listing }
import ./naming { ListingName }
import ./partial { Partial }
import ./report { Removal, Unoffered }

// `titles` has one for each list of removed combinations, by the choices that the list is about.
pub data Caption { heading: Text, titles: Map<List<Id>, Title> }

// A reader takes each combination below `text` to be all that an order has of `counted`.
pub data Title { text: Text, counted: List<Id> }

// `listings` has all of the dish's, and `name` is that of the one that was built from `draft`.
pub fn for_losses(
  dish: Dish,
  draft: Draft,
  name: ListingName,
  listings: [Listing],
  removals: [Removal],
  edit counter: Counter,
) -> Caption {
  var caption = Caption { heading: name.text, titles: Map() }
  if removals.is_empty() { return caption }

  for removal in removals {
    :combinations(unoffered) = removal else continue
    caption.titles[unoffered.among] = title_of(dish, draft, unoffered, edit counter)
  }

  if not name_reads_true(dish, draft, name, listings, removals, caption, edit counter) {
    caption.heading = naming.scope_name(dish, draft.scope, draft.answers)
  }

  caption
}

pub fn Caption.title(self, unoffered: Unoffered) -> read Title {
  @titles.get(unoffered.among) else panic("each list has a title")
}

// The group's name is too wide if it takes in a choice that an order may have beside any of its
// combinations. The heading accounts for those that the whole scope has.
fn title_of(dish: Dish, draft: Draft, unoffered: Unoffered, edit counter: Counter) -> Title {
  among = unoffered.among
  name = "\"{unoffered.group.name}\""
  named = naming.under_title(dish, among)
  is_too_wide = named.any(id => {
    not among.has(id)
      and not draft.scope.chosen.has(id)
      and not counter.count_following(draft.order, [between([id], 1, 1)]).is_zero()
  })

  if is_too_wide {
    Title { text: "{name} (counting only {naming.with_paths(dish, among)})", counted: among }
  } else {
    Title { text: name, counted: named }
  }
}

fn name_reads_true(
  dish: Dish,
  draft: Draft,
  name: ListingName,
  listings: [Listing],
  removals: [Removal],
  caption: Caption,
  edit counter: Counter,
) -> Bool {
  terms = name.terms else return false

  // All that the listing sells fits its name, so an order of its scope that doesn't is a lost one.
  in_scope = counter.count(draft.scope)
  if counter.count_following(draft.scope, terms) != in_scope { return false }

  // A name that's wider than the scope does no harm, so long as what it adds is lost too.
  whole = partial.of_dish(dish) else panic("the dish has an order")
  if counter.count_following(whole, terms) == in_scope { return true }

  reasons = removals.flat_map(removal => as_written(removal, caption, draft.scope))
  listings.all(listing => {
    named = orders_of(dish, listing).with_rules(terms) else return true
    reasons.all(reason => counter.count_following(named, reason).is_zero())
  })
}

// Returns a list of rules for each line that a removal prints, which the orders that fit it follow.
fn as_written(removal: Removal, caption: Caption, scope: Partial) -> List<List<Rule>> {
  match removal {
    :choice(id) => [[between([id], 1, 1)]]
    :too_many(among, most) => [[between(among, most + 1, among.size)]]
    :too_few(among, least) => [[between(among, 0, least - 1)]]
    :combinations(unoffered) => {
      counted = caption.title(unoffered).counted
      unoffered.listed.map(ids => [
        between(ids, ids.size, ids.size),
        between(counted.filter(id => not ids.has(id) and not scope.chosen.has(id)), 0, 0),
      ])
    }
  }
}

// Restates a listing as rules. Its options are numbered after the dish's choices.
fn orders_of(dish: Dish, listing: Listing) -> Partial {
  var rules = List<Rule>(), options = List<Id>(), holders = Map<Id, List<Id>>()
  for group in listing.groups {
    first = options.size
    for option in group.options {
      id = dish.choices.size + options.size
      options.push(id)
      size = option.choices.size
      rules.push(Rule { trigger: id, among: option.choices, min: size, max: size })
      for choice in option.choices { holders.get_or_insert(choice, []).push(id) }
    }

    rules.push(between(options[first..], group.min, group.max))
  }

  for choice, among in holders {
    rules.push(Rule { trigger: choice, among, min: 1, max: among.size })
  }

  Partial { chosen: listing.included, open: holders.keys().sorted() + options, rules }
}
