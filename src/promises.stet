// What the menus mean as they're written in JSON, and what the new one and its report promise about
// the old. None of this runs, and it uses none of the converter's code.
import json
import ./flat { MenuListing }
import ./nested { Condition, MenuDish, MenuGroup, MenuOption, MenuPrice }
import ./report { DishReport, is_reported }

// An order is a list of paths, such as "Side > Salad".

pub spec fn path_to(outer: [u8], name: [u8]) -> [u8] { outer + " > ".bytes + name }

pub spec fn has(order: [Text], path: [u8]) -> Bool {
  any chosen in order { chosen.bytes == path }
}

// The old menu.

// An option, however deeply it's nested.
pub spec data Entry { path: List<u8>, option: MenuOption }

pub spec fn dish_entries(dish: MenuDish) -> [Entry] {
  dish.groups.flat_map(group => group_entries(group, group.name))
}

pub spec fn group_entries(group: MenuGroup, path: [u8]) -> [Entry] {
  group.options.flat_map(option => option_entries(option, path_to(path, option.name)))
}

pub spec fn option_entries(option: MenuOption, path: [u8]) -> [Entry] {
  [Entry { path, option }]
    + option.groups.flat_map(group => group_entries(group, path_to(path, group.name)))
}

pub spec fn picked_from(order: [Text], options: [MenuOption], path: [u8]) -> Int {
  options.count(option => has(order, path_to(path, option.name)))
}

// A nested group is open if the order has the option that it's in.
pub spec fn fills_group(order: [Text], group: MenuGroup, path: [u8], is_open: Bool) -> Bool {
  (not is_open or group.min <= picked_from(order, group.options, path) <= group.max)
    and every option in group.options {
      fills_option(order, option, path_to(path, option.name), is_open)
    }
}

pub spec fn fills_option(order: [Text], option: MenuOption, path: [u8], is_open: Bool) -> Bool {
  (is_open or not has(order, path)) and every group in option.groups {
    fills_group(order, group, path_to(path, group.name), has(order, path))
  }
}

pub spec fn has_one_of(order: [Text], path: [u8], names: [Text]) -> Bool {
  any name in names { has(order, path_to(path, name)) }
}

pub spec fn meets(order: [Text], condition: Condition) -> Bool {
  every part in condition.entry_list() { has_one_of(order, part.key, part.value) }
}

pub spec fn avoids(order: [Text], condition: Condition) -> Bool {
  every part in condition.entry_list() { not has_one_of(order, part.key, part.value) }
}

pub spec fn suits(order: [Text], entry: Entry) -> Bool {
  not has(order, entry.path)
    or (meets(order, entry.option.only_with) and avoids(order, entry.option.not_with))
}

pub spec fn was_allowed(dish: MenuDish, order: [Text]) -> Bool {
  order.all_distinct(path => path)
    and (every path in order {
      any entry in dish_entries(dish) { entry.path == path.bytes }
    })
    and (every group in dish.groups { fills_group(order, group, group.name, true) })
    and (every entry in dish_entries(dish) { suits(order, entry) })
}

pub spec fn first_price(order: [Text], prices: [MenuPrice], otherwise: Int) -> Int {
  first = prices.first() else return otherwise
  if meets(order, first.when) {
    first.price.units
  } else {
    first_price(order, prices[1..], otherwise)
  }
}

pub spec fn surcharge(dish: MenuDish, order: [Text], path: Text) -> Int {
  entries = dish_entries(dish)
  at = entries.find_where(entry => entry.path == path.bytes) else return 0
  first_price(order, entries[at].option.prices, entries[at].option.price.units)
}

pub spec fn old_price(dish: MenuDish, order: [Text]) -> Int {
  dish.price.units + order.sum(path => surcharge(dish, order, path))
}

pub spec fn old_warns(dish: MenuDish, order: [Text], note: Text) -> Bool {
  (any own in dish.allergens { own == note }) or any entry in dish_entries(dish) {
    has(order, entry.path) and any own in entry.option.allergens { own == note }
  }
}

// The new menu. A customer ticks options, and `ticks[g][i]` is for option i of group g.

pub spec fn ticked(options: [flat.MenuOption], ticks: [Bool]) -> [flat.MenuOption] {
  last = options.last() else return []
  at = options.size - 1
  earlier = ticked(options[..at], ticks)
  if ticks.get(at) == true { earlier + [last] } else { earlier }
}

pub spec fn all_ticked(groups: [flat.MenuGroup], ticks: [List<Bool>]) -> [flat.MenuOption] {
  last = groups.last() else return []
  at = groups.size - 1
  earlier = all_ticked(groups[..at], ticks)
  if at < ticks.size { earlier + ticked(last.options, ticks[at]) } else { earlier }
}

pub spec fn can_place(listing: MenuListing, ticks: [List<Bool>]) -> Bool {
  ticks.size == listing.groups.size and every at, group in listing.groups {
    group.min <= ticked(group.options, ticks[at]).size <= group.max
  }
}

// The order that the kitchen makes for these ticks.
pub spec fn order_of(listing: MenuListing, ticks: [List<Bool>]) -> [Text] {
  listing.choices + all_ticked(listing.groups, ticks).flat_map(option => option.choices)
}

pub spec fn new_price(listing: MenuListing, ticks: [List<Bool>]) -> Int {
  listing.price.units + all_ticked(listing.groups, ticks).sum(option => option.price.units)
}

pub spec fn new_warns(listing: MenuListing, ticks: [List<Bool>], note: Text) -> Bool {
  listing.allergens.has(note)
    or any option in all_ticked(listing.groups, ticks) { option.allergens.has(note) }
}

// The promises.

pub spec fn keeps_order(dish: MenuDish, listing: MenuListing, ticks: [List<Bool>]) -> Bool {
  order = order_of(listing, ticks)
  was_allowed(dish, order)
    and new_price(listing, ticks) == old_price(dish, order)
    and every note: Text {
      new_warns(listing, ticks, note) == old_warns(dish, order, note)
    }
}

pub spec fn has_only_old_orders(dish: MenuDish, listing: MenuListing) -> Bool {
  every ticks: List<List<Bool>> {
    if can_place(listing, ticks) { keeps_order(dish, listing, ticks) }
  }
}

// Nothing has a negative price, and where a customer has to pick just so many options, one is free.
pub spec fn is_priced_up_front(listing: MenuListing) -> Bool {
  listing.price.units >= 0 and every group in listing.groups {
    (every option in group.options { option.price.units >= 0 })
      and if 0 < group.min == group.max {
        any option in group.options { option.price.units == 0 }
      }
  }
}

pub spec fn can_pick(listing: MenuListing, group: Int, option: flat.MenuOption) -> Bool {
  0 <= group < listing.groups.size and any ticks: List<List<Bool>> {
    can_place(listing, ticks) and ticked(listing.groups[group].options, ticks[group]).has(option)
  }
}

pub spec fn can_be_ordered(listing: MenuListing) -> Bool {
  (any ticks: List<List<Bool>> { can_place(listing, ticks) })
    and every at, group in listing.groups {
      every option in group.options { can_pick(listing, at, option) }
    }
}

pub spec fn place_same_order(
  one: MenuListing,
  first: [List<Bool>],
  other: MenuListing,
  second: [List<Bool>],
) -> Bool {
  can_place(one, first) and can_place(other, second) and every path: Text {
    order_of(one, first).has(path) == order_of(other, second).has(path)
  }
}

pub spec fn has_one_way(listing: MenuListing) -> Bool {
  every first: List<List<Bool>> {
    every second: List<List<Bool>> {
      if place_same_order(listing, first, listing, second) {
        every at, group in listing.groups {
          every option in 0..group.options.size {
            (first[at].get(option) == true) == (second[at].get(option) == true)
          }
        }
      }
    }
  }
}

pub spec fn share_no_order(one: MenuListing, other: MenuListing) -> Bool {
  every first: List<List<Bool>> {
    every second: List<List<Bool>> { not place_same_order(one, first, other, second) }
  }
}

pub spec fn keeps_dish(dish: MenuDish, listings: [MenuListing], max_options: Int) -> Bool {
  opaque

  listings.size > 0 and every at, listing in listings {
    listing.description == dish.description
      and has_only_old_orders(dish, listing)
      and is_priced_up_front(listing)
      and (every group in listing.groups { group.options.size <= max_options })
      and can_be_ordered(listing)
      and has_one_way(listing)
      and every earlier in 0..at { share_no_order(listings[earlier], listing) }
  }
}

pub spec fn can_order(listing: MenuListing, order: [Text]) -> Bool {
  any ticks: List<List<Bool>> {
    can_place(listing, ticks)
      and every path: Text { order_of(listing, ticks).has(path) == order.has(path) }
  }
}

// A report names choices by their positions in its own dish, and prints them from there.
pub spec fn ids_in(told: DishReport, order: [Text]) -> [Size] {
  order.map(path => told.dish.choices.find_where(choice => choice.path == path) else 0)
}

// Each old order can still be placed or is reported, and never both.
pub spec fn reports_dish(dish: MenuDish, listings: [MenuListing], told: DishReport) -> Bool {
  opaque

  told.dish.name == dish.name and every order: List<Text> {
    if was_allowed(dish, order) {
      (any listing in listings { can_order(listing, order) })
        != is_reported(told, ids_in(told, order))
    }
  }
}

pub spec fn listings_of(dish: MenuDish, listings: [MenuListing]) -> [MenuListing] {
  listings.filter(listing => listing.dish == dish.name)
}

pub spec fn keeps_menu(
  dishes: [MenuDish],
  listings: [MenuListing],
  reports: [DishReport],
  max_options: Int,
) -> Bool {
  reports.size == dishes.size
    and (every listing in listings {
      any dish in dishes { listing.dish == dish.name }
    })
    and every at, dish in dishes {
      keeps_dish(dish, listings_of(dish, listings), max_options)
        and reports_dish(dish, listings_of(dish, listings), reports[at])
    }
}

// `source` is the contents of the old menu's file.
pub spec fn is_flattened(
  source: [u8],
  new_menu: flat.Menu,
  reports: [DishReport],
  max_options: Int,
) -> Bool {
  any old_menu: nested.Menu {
    json.means_strictly(json.unmarked(source), old_menu)
      and keeps_menu(old_menu.dishes, new_menu.listings, reports, max_options)
  }
}
