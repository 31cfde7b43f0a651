// Turns an arranged order into a listing, with its names, prices and allergen notes.
import ./combinations { Counter }
import ./dish { Dish, Id }
import ./draft { Draft }
import ./flat { Group, Listing, Option }
import ./layout { Plain }
import ./naming { ListingName }
import ./partial { Partial }
import ./pricing

// Returns the listing and what its name says. That name is added to those that are `taken`.
pub fn build(
  dish: Dish,
  draft: Draft,
  edit taken: Set<Text>,
  edit counter: Counter,
) -> (Listing, ListingName) {
  order = draft.order
  var included = copy order.chosen, groups = List<Group>()
  for section in draft.sections {
    match section {
      :plain(plain) => groups += plain_groups(dish, order, plain)
      :combined(combined) => {
        included.retain(id => not combined.carried.has(id))
        groups.push(combined_group(dish, order, section.choices(), combined.offered(edit counter)))
      }
    }
  }

  // A section's only combination may be to choose nothing.
  groups.retain(group => not group.options.is_empty())
  make_names_distinct(edit groups)

  offered = groups.flat_map(group => group.options.flat_map(each => each.choices))
  var name = naming.listing_name(dish, order, draft.asked(), offered)
  name.text = naming.claim_name(edit taken, name.text)
  base = option(dish, order, included, name.text)
  listing = Listing {
    name: base.name,
    included,
    cents: dish.cents + base.cents,
    allergens: distinct(dish.allergens + base.allergens),
    groups,
  }

  (listing, name)
}

fn plain_groups(dish: Dish, order: Partial, plain: Plain) -> List<Group> {
  name = naming.group_label(dish, dish.choices[plain.rule.among[0]].group)
  var groups = List<Group>()
  for at, share in plain.shares {
    groups.push(Group {
      name: if plain.shares.size == 1 { name } else { "{name} ({at + 1} of {plain.shares.size})" },
      min: share.min,
      max: share.max,
      options: share.among.map(id => option(dish, order, [id], dish.choices[id].name)),
    })
  }

  groups
}

fn combined_group(dish: Dish, order: Partial, choices: [Id], offered: [List<Id>]) -> Group {
  peers = naming.peers_under_title(dish, choices)
  filled = offered.filter(ids => not ids.is_empty())
  Group {
    name: naming.title(dish, choices),
    min: if filled.size < offered.size { 0 } else { 1 },
    max: 1,
    options: filled.map(ids => option(dish, order, ids, naming.combination(dish, ids, peers))),
  }
}

fn option(dish: Dish, order: Partial, choices: [Id], name: Str) -> Option {
  Option {
    name,
    choices,
    cents: choices.sum(id => pricing.price(dish.choices[id], order, choices)),
    allergens: distinct(choices.flat_map(id => dish.choices[id].allergens)),
  }
}

fn distinct(notes: [Text]) -> List<Text> { Set.of(notes).keys() }

fn make_names_distinct(edit groups: [Group]) {
  var group_names = Set<Text>()
  for edit group in groups {
    group.name = naming.claim_name(edit group_names, group.name)
    var option_names = Set<Text>()
    for edit each in group.options { each.name = naming.claim_name(edit option_names, each.name) }
  }
}
