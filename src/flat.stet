// The new menu, which has only independent groups and fixed surcharges, and how it's written.
import json { Json }
import ./dish { Dish, Id, Money }
import ./meaning
import ./nested { MenuDish, Price }
import ./promises

part proofs/flat

// `included` has the old menu's choices that come with every order of the listing.
pub data Listing {
  name: Text,
  included: List<Id>,
  cents: Int,
  allergens: List<Text>,
  groups: List<Group>,
}

pub data Group { name: Text, min: Size, max: Size, options: List<Option> }

// An option stands for one or more of the old menu's choices.
pub data Option { name: Text, choices: List<Id>, cents: Int, allergens: List<Text> }

// Returns every choice that can be part of an order, perhaps more than once.
pub fn Listing.choices(self) -> List<Id> {
  @included + @groups.flat_map(group => group.options.flat_map(option => option.choices))
}

// Returns how much of each option's surcharge is shown in the listing's price instead. That takes a
// fixed number of picks, or else each pick beyond the minimum would be undercharged.
fn Group.moved_cents(self) -> Int {
  claim result == moved_from(self)

  if @min != @max { return 0 }
  @options.map(option => option.cents).min() else panic("a group that was audited has options")
}

// Only `add` can put a listing here, and it takes only those that keep the promises.
pub type Menu { pub readonly listings: List<MenuListing> }

pub Menu is Json

pub data MenuListing is Json {
  name: Text,
  dish: Text,
  description: Text?,
  price: Price,
  allergens: List<Text>,
  choices: List<Text>,
  groups: List<MenuGroup>,
}

pub data MenuGroup is Json { name: Text, min: Size, max: Size, options: List<MenuOption> }

pub data MenuOption is Json { name: Text, price: Price, allergens: List<Text>, choices: List<Text> }

pub fn Menu.new() -> Menu { Menu { listings: [] } }

// Adds all of a dish's listings.
pub fn Menu.add(edit self, dish: Dish, listings: [Listing]) {
  proved require every listing in listings { meaning.keeps_promises(dish, listing) }
  proved require meaning.place_each_order_once(listings)
  claim (old @listings).is_prefix_of(@listings)
  claim are_written_as(@listings[old @listings.size..], dish, listings)

  @listings += listings.map(listing => written_listing(dish, listing))
}

// Surcharges are only moved here, so that has no say in how a dish is arranged or reported.
fn written_listing(dish: Dish, listing: Listing) -> MenuListing {
  claim is_written_as(result, dish, listing)

  moved = listing.groups.sum(group => group.min * group.moved_cents())
  MenuListing {
    name: listing.name,
    dish: dish.name,
    description: dish.description,
    price: Money.units(listing.cents + moved),
    allergens: listing.allergens,
    choices: listing.included.map(id => dish.path(id)),
    groups: listing.groups.map(group => written_group(dish, group)),
  }
}

fn written_group(dish: Dish, group: Group) -> MenuGroup {
  claim is_group_written_as(result, dish, group)

  moved = group.moved_cents()
  MenuGroup {
    name: group.name,
    min: group.min,
    max: group.max,
    options: group.options.map(option => written_option(dish, option, moved)),
  }
}

fn written_option(dish: Dish, option: Option, moved: Int) -> MenuOption {
  MenuOption {
    name: option.name,
    price: Money.units(option.cents - moved),
    allergens: option.allergens,
    choices: option.choices.map(id => dish.path(id)),
  }
}

pub fn Menu.to_json(self) -> Text {
  claim json.means(result, self)

  json.pretty(json.encode(self)) + "\n"
}

// What the audit found about a dish's listings is true of the two menus as they're written.
pub proof fn writing_keeps_promises(
  source: MenuDish,
  dish: Dish,
  listings: [Listing],
  written: [MenuListing],
  max_options: Int,
) {
  require nested.is_read_from(dish, source), are_written_as(written, dish, listings)
  require listings.size > 0, meaning.place_each_order_once(listings)
  require every listing in listings {
    meaning.keeps_promises(dish, listing) and meaning.is_within(listing, max_options)
  }

  claim promises.keeps_dish(source, written, max_options)
  claim every listing in written { listing.dish == source.name }

  prove every at, listing in written {
    promises.has_only_old_orders(source, listing)
      and promises.is_priced_up_front(listing)
      and promises.can_be_ordered(listing)
      and promises.has_one_way(listing)
  } by {
    orders_are_kept(source, dish, listings[at], listing)
    prices_are_up_front(dish, listings[at], listing)
    can_still_be_ordered(dish, listings[at], listing)
    still_has_one_way(dish, listings[at], listing)
  }

  prove every at, listing in written {
    every earlier in 0..at { promises.share_no_order(written[earlier], listing) }
  } by {
    still_share_no_order(dish, listings[earlier], written[earlier], listings[at], listing)
  }
}

// Writing neither loses nor adds an order.
pub proof fn writing_keeps_orders(
  source: MenuDish,
  dish: Dish,
  listings: [Listing],
  written: [MenuListing],
  order: [Id],
) {
  require nested.is_read_from(dish, source), are_written_as(written, dish, listings)
  require every listing in listings { meaning.keeps_promises(dish, listing) }
  require every id in order { id < dish.choices.size }
  claim every at, listing in listings {
    meaning.can_make(listing, order)
      == promises.can_order(written[at], meaning.paths_of(dish, order))
  } by {
    order_is_still_made(dish, listing, written[at], order)
  }
}
