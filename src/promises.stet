// What the menus mean as they're written in JSON. None of this runs, and it uses none of the
// converter's code.
import ./nested { Condition, MenuDish, MenuGroup, MenuOption, MenuPrice }

// An order is a list of paths, such as "Side > Salad".

pub spec fn path_to(outer: [u8], name: [u8]) -> [u8] { outer + " > ".bytes + name }

pub spec fn has(order: [Text], path: [u8]) -> Bool {
  any chosen in order { chosen.bytes == path }
}

// The old menu.

// An option, however deeply it's nested.
pub spec data Entry { path: List<u8>, option: MenuOption }

pub spec fn dish_entries(dish: MenuDish) -> [Entry] {
  dish.groups.flat_map(group => group_entries(group, group.name))
}

pub spec fn group_entries(group: MenuGroup, path: [u8]) -> [Entry] {
  group.options.flat_map(option => option_entries(option, path_to(path, option.name)))
}

pub spec fn option_entries(option: MenuOption, path: [u8]) -> [Entry] {
  [Entry { path, option }]
    + option.groups.flat_map(group => group_entries(group, path_to(path, group.name)))
}

pub spec fn picked_from(order: [Text], options: [MenuOption], path: [u8]) -> Int {
  options.count(option => has(order, path_to(path, option.name)))
}

// A nested group is open if the order has the option that it's in.
pub spec fn fills_group(order: [Text], group: MenuGroup, path: [u8], is_open: Bool) -> Bool {
  (not is_open or group.min <= picked_from(order, group.options, path) <= group.max)
    and every option in group.options {
      fills_option(order, option, path_to(path, option.name), is_open)
    }
}

pub spec fn fills_option(order: [Text], option: MenuOption, path: [u8], is_open: Bool) -> Bool {
  (is_open or not has(order, path)) and every group in option.groups {
    fills_group(order, group, path_to(path, group.name), has(order, path))
  }
}

pub spec fn has_one_of(order: [Text], path: [u8], names: [Text]) -> Bool {
  any name in names { has(order, path_to(path, name)) }
}

pub spec fn meets(order: [Text], condition: Condition) -> Bool {
  every part in condition.entry_list() { has_one_of(order, part.key, part.value) }
}

pub spec fn avoids(order: [Text], condition: Condition) -> Bool {
  every part in condition.entry_list() { not has_one_of(order, part.key, part.value) }
}

pub spec fn suits(order: [Text], entry: Entry) -> Bool {
  not has(order, entry.path)
    or (meets(order, entry.option.only_with) and avoids(order, entry.option.not_with))
}

pub spec fn was_allowed(dish: MenuDish, order: [Text]) -> Bool {
  order.all_distinct(path => path)
    and (every path in order {
      any entry in dish_entries(dish) { entry.path == path.bytes }
    })
    and (every group in dish.groups { fills_group(order, group, group.name, true) })
    and (every entry in dish_entries(dish) { suits(order, entry) })
}

pub spec fn first_price(order: [Text], prices: [MenuPrice], otherwise: Int) -> Int {
  first = prices.first() else return otherwise
  if meets(order, first.when) {
    first.price.units
  } else {
    first_price(order, prices[1..], otherwise)
  }
}

pub spec fn surcharge(dish: MenuDish, order: [Text], path: Text) -> Int {
  entries = dish_entries(dish)
  at = entries.find_where(entry => entry.path == path.bytes) else return 0
  first_price(order, entries[at].option.prices, entries[at].option.price.units)
}

pub spec fn old_price(dish: MenuDish, order: [Text]) -> Int {
  dish.price.units + order.sum(path => surcharge(dish, order, path))
}

pub spec fn old_warns(dish: MenuDish, order: [Text], note: Text) -> Bool {
  (any own in dish.allergens { own == note }) or any entry in dish_entries(dish) {
    has(order, entry.path) and any own in entry.option.allergens { own == note }
  }
}
