// The lemmas and terms behind the reader's claims.
part of nested

// One order, both as the converter has it and as the files do.
spec data Order { ids: List<Id>, paths: List<Text> }

// The two sides of the order agree about the choices that have been read so far.
spec fn agrees(choices: [Choice], order: Order) -> Bool {
  order.ids.all_distinct(id => id)
    and every id, choice in choices { order.ids.has(id) == promises.has(order.paths, choice.path) }
}

spec fn obeys_all(order: [Id], rules: [Rule]) -> Bool {
  every rule in rules { is_closed(order, rule.trigger) or meaning.obeys(order, rule) }
}

spec fn is_closed(order: [Id], opener: Id?) -> Bool { opener is some(id) and not order.has(id) }

// Groups and options.

spec fn is_named(choices: [Choice], id: Int, path: [u8], name: [u8]) -> Bool {
  0 <= id < choices.size and choices[id].path.bytes == path and choices[id].name.bytes == name
}

spec fn groups_hold_choices(dish: Dish) -> Bool {
  every group in dish.groups {
    every id in group.choices {
      id < dish.choices.size
        and dish.choices[id].path.bytes == path_to(group.path, dish.choices[id].name)
    }
  }
}

spec fn has_same_notes(notes: [Text], written: [Name]) -> Bool {
  notes.size == written.size and every at, note in notes { note == written[at] }
}

spec fn is_choice_of(choice: Choice, entry: Entry) -> Bool {
  choice.path.bytes == entry.path
    and choice.cents == entry.option.price.units
    and has_same_notes(choice.allergens, entry.option.allergens)
}

spec fn are_choices_of(choices: [Choice], entries: [Entry]) -> Bool {
  choices.size == entries.size
    and choices.all_distinct(choice => choice.path)
    and every id, choice in choices { is_choice_of(choice, entries[id]) }
}

spec fn is_in_step(reader: Reader) -> Bool {
  are_choices_of(reader.dish.choices, reader.entries)
    and reader.options.size == reader.entries.size
    and (every id, entry in reader.entries { identical(reader.options[id], entry.option) })
    and (every choice in reader.dish.choices {
      reader.paths.has(choice.path) and choice.special_prices.size == 0
    })
    and groups_hold_choices(reader.dish)
}

// These are the fields that don't come from the dish's groups.
spec fn has_same_own_fields(dish: Dish, earlier: Dish) -> Bool {
  dish.name == earlier.name
    and dish.description == earlier.description
    and dish.cents == earlier.cents
    and dish.allergens == earlier.allergens
}

spec fn extends(dish: Dish, earlier: Dish) -> Bool {
  has_same_own_fields(dish, earlier)
    and earlier.choices.is_prefix_of(dish.choices)
    and earlier.groups.is_prefix_of(dish.groups)
}

spec fn are_ids_of(ids: [Id], choices: [Choice], options: [MenuOption], path: [u8]) -> Bool {
  ids.size == options.size and ids.all_distinct(id => id) and every at, id in ids {
    is_named(choices, id, path_to(path, options[at].name), options[at].name)
  }
}

// Each of the next four says what the rules that were added since `earlier` ask of an order.

spec fn adds_group(dish: Dish, earlier: Dish, group: MenuGroup, path: [u8], parent: Id?) -> Bool {
  every order: Order {
    if agrees(dish.choices, order) {
      obeys_all(order.ids, dish.rules)
        == (obeys_all(order.ids, earlier.rules)
          and promises.fills_group(order.paths, group, path, not is_closed(order.ids, parent)))
    }
  }
}

spec fn adds_option(
  dish: Dish,
  earlier: Dish,
  option: MenuOption,
  path: [u8],
  parent: Id?,
) -> Bool {
  every order: Order {
    if agrees(dish.choices, order) {
      obeys_all(order.ids, dish.rules)
        == (obeys_all(order.ids, earlier.rules)
          and promises.fills_option(order.paths, option, path, not is_closed(order.ids, parent)))
    }
  }
}

spec fn adds_groups(
  dish: Dish,
  earlier: Dish,
  groups: [MenuGroup],
  path: [u8],
  parent: Id,
) -> Bool {
  every order: Order {
    if agrees(dish.choices, order) {
      obeys_all(order.ids, dish.rules)
        == (obeys_all(order.ids, earlier.rules) and every group in groups {
          promises.fills_group(order.paths, group, path_to(path, group.name), order.ids.has(parent))
        })
    }
  }
}

spec fn adds_options(
  dish: Dish,
  earlier: Dish,
  options: [MenuOption],
  path: [u8],
  parent: Id?,
) -> Bool {
  every order: Order {
    if agrees(dish.choices, order) {
      obeys_all(order.ids, dish.rules)
        == (obeys_all(order.ids, earlier.rules) and every option in options {
          promises.fills_option(
            order.paths,
            option,
            path_to(path, option.name),
            not is_closed(order.ids, parent),
          )
        })
    }
  }
}

proof fn group_rule_counts(choices: [Choice], among: [Id], options: [MenuOption], path: [u8]) {
  require are_ids_of(among, choices, options, path)
  claim every order: Order {
    if agrees(choices, order) {
      meaning.number_among(order.ids, among) == promises.picked_from(order.paths, options, path)
    }
  } by {
    meaning.count_swaps(order.ids, among)
  }
}

proof fn parent_rule_counts(parent: Id?) {
  claim every order: Order {
    if order.ids.all_distinct(id => id) and parent is some(outer) {
      meaning.number_among(order.ids, [outer]) == Int(order.ids.has(outer))
    }
  }
}

// Conditions and prices.

spec fn are_named(ids: [Id], choices: [Choice], path: [u8], names: [Text]) -> Bool {
  (every id in ids {
    id < choices.size and any name in names { choices[id].path.bytes == path_to(path, name) }
  })
    and every name in names {
      any id in ids {
        id < choices.size and choices[id].path.bytes == path_to(path, name)
      }
    }
}

spec fn resolves(
  lists: [List<Id>],
  choices: [Choice],
  parts: [MapEntry<Text, List<Text>>],
) -> Bool {
  lists.size == parts.size
    and every at, ids in lists { are_named(ids, choices, parts[at].key, parts[at].value) }
}

spec fn are_prices_of(specials: [SpecialPrice], choices: [Choice], prices: [MenuPrice]) -> Bool {
  specials.size == prices.size and every at, special in specials {
    special.cents == prices[at].price.units
      and resolves(special.needs, choices, prices[at].when.entry_list())
  }
}

spec fn has_prices(choices: [Choice], id: Id, option: MenuOption) -> Bool {
  id < choices.size and are_prices_of(choices[id].special_prices, choices, option.prices)
}

// Only rules and special prices may differ.
spec fn has_same_outline(dish: Dish, earlier: Dish) -> Bool {
  has_same_own_fields(dish, earlier)
    and dish.groups == earlier.groups
    and dish.choices.size == earlier.choices.size
    and every id, choice in dish.choices {
      choice.name == earlier.choices[id].name
        and choice.path == earlier.choices[id].path
        and choice.cents == earlier.choices[id].cents
        and choice.allergens == earlier.choices[id].allergens
    }
}

spec fn meets_conditions(order: Order, id: Id, option: MenuOption) -> Bool {
  not order.ids.has(id)
    or (promises.meets(order.paths, option.only_with)
      and promises.avoids(order.paths, option.not_with))
}

spec fn adds_conditions(dish: Dish, earlier: Dish, id: Id, option: MenuOption) -> Bool {
  every order: Order {
    if agrees(earlier.choices, order) {
      obeys_all(order.ids, dish.rules)
        == (obeys_all(order.ids, earlier.rules) and meets_conditions(order, id, option))
    }
  }
}

spec fn has_conditions_up_to(dish: Dish, nesting: Dish, entries: [Entry], done: Int) -> Bool {
  has_same_outline(dish, nesting)
    and (every id, entry in entries {
      if id < done {
        has_prices(dish.choices, id, entry.option)
      } else {
        id < dish.choices.size and dish.choices[id].special_prices.size == 0
      }
    })
    and every order: Order {
      if agrees(nesting.choices, order) {
        obeys_all(order.ids, dish.rules)
          == (obeys_all(order.ids, nesting.rules)
            and every id, entry in entries { id >= done or promises.suits(order.paths, entry) })
      }
    }
}

proof fn named_are_counted(choices: [Choice], order: Order, ids: [Id], path: [u8], names: [Text]) {
  require agrees(choices, order), are_named(ids, choices, path, names)
  claim (meaning.number_among(order.ids, ids) > 0) == promises.has_one_of(order.paths, path, names)
  claim meaning.number_among(order.ids, ids) <= ids.size

  meaning.count_swaps(order.ids, ids)
}

proof fn condition_is_counted(
  choices: [Choice],
  order: Order,
  lists: [List<Id>],
  condition: Condition,
) {
  require agrees(choices, order), resolves(lists, choices, condition.entry_list())
  claim meaning.meets(order.ids, lists) == promises.meets(order.paths, condition)
  claim (every ids in lists { meaning.number_among(order.ids, ids) == 0 })
    == promises.avoids(order.paths, condition)
  claim every ids in lists { meaning.number_among(order.ids, ids) <= ids.size }

  parts = condition.entry_list()
  prove every at, ids in lists {
    (meaning.number_among(order.ids, ids) > 0)
        == promises.has_one_of(order.paths, parts[at].key, parts[at].value)
      and meaning.number_among(order.ids, ids) <= ids.size
  } by {
    named_are_counted(choices, order, ids, parts[at].key, parts[at].value)
  }
}

proof fn condition_rules_hold(
  choices: [Choice],
  id: Id,
  option: MenuOption,
  required: [List<Id>],
  forbidden: [List<Id>],
  rules: [Rule],
) {
  require resolves(required, choices, option.only_with.entry_list())
  require resolves(forbidden, choices, option.not_with.entry_list())
  require rules.size == required.size + forbidden.size
  require every at, among in required { is_rule(rules[at], id, among, 1, among.size) }
  require every at, among in forbidden { is_rule(rules[required.size + at], id, among, 0, 0) }
  claim every order: Order {
    if agrees(choices, order) {
      obeys_all(order.ids, rules) == meets_conditions(order, id, option)
    }
  } by {
    condition_is_counted(choices, order, required, option.only_with)
  }
}

spec fn is_rule(rule: Rule, trigger: Id, among: [Id], least: Int, most: Int) -> Bool {
  rule.trigger == trigger and rule.among == among and rule.min == least and rule.max == most
}

// The whole dish.

pub spec fn is_read_from(dish: Dish, written: MenuDish) -> Bool {
  opaque

  dish.name == written.name
    and dish.description == written.description
    and dish.cents == written.price.units
    and has_same_notes(dish.allergens, written.allergens)
    and are_choices_of(dish.choices, dish_entries(written))
    and (every id, entry in dish_entries(written) { has_prices(dish.choices, id, entry.option) })
    and every order: Order {
      if agrees(dish.choices, order) {
        obeys_all(order.ids, dish.rules)
          == ((every group in written.groups {
            promises.fills_group(order.paths, group, group.name, true)
          }) and every entry in dish_entries(written) { promises.suits(order.paths, entry) })
      }
    }
}

proof fn paths_agree(dish: Dish, order: [Id]) {
  require dish.choices.all_distinct(choice => choice.path)
  require every id in order { id < dish.choices.size }
  claim every id, choice in dish.choices {
    order.has(id) == promises.has(meaning.paths_of(dish, order), choice.path)
  }

  claim order.all_distinct(id => id) == meaning.paths_of(dish, order).all_distinct(path => path)
}

proof fn rules_are_kept(dish: Dish, written: MenuDish, ids: [Id]) {
  require is_read_from(dish, written), every id in ids { id < dish.choices.size }
  claim meaning.was_allowed(dish, ids) == promises.was_allowed(written, meaning.paths_of(dish, ids))
  claim if meaning.was_allowed(dish, ids) {
    agrees(dish.choices, Order { ids, paths: meaning.paths_of(dish, ids) })
  }

  paths_agree(dish, ids)
}

proof fn first_price_is_kept(
  choices: [Choice],
  order: Order,
  specials: [SpecialPrice],
  prices: [MenuPrice],
  otherwise: Int,
) {
  require agrees(choices, order), are_prices_of(specials, choices, prices)
  claim meaning.first_price(order.ids, specials, otherwise)
    == promises.first_price(order.paths, prices, otherwise)

  if specials.size > 0 {
    first_price_is_kept(choices, order, specials[1..], prices[1..], otherwise)
  }
}

proof fn surcharge_is_kept(dish: Dish, written: MenuDish, order: Order, id: Id) {
  require is_read_from(dish, written), agrees(dish.choices, order), id < dish.choices.size
  claim meaning.choice_price(dish, order.ids, id)
    == promises.surcharge(written, order.paths, dish.choices[id].path)

  choice = dish.choices[id]
  entries = dish_entries(written)
  prove entries.find_where(entry => entry.path == choice.path.bytes) == id
  first_price_is_kept(
    dish.choices,
    order,
    choice.special_prices,
    entries[id].option.prices,
    choice.cents,
  )
}

proof fn price_is_kept(dish: Dish, written: MenuDish, ids: [Id]) {
  require is_read_from(dish, written), meaning.was_allowed(dish, ids)
  claim meaning.old_price(dish, ids) == promises.old_price(written, meaning.paths_of(dish, ids))

  order = Order { ids, paths: meaning.paths_of(dish, ids) }
  rules_are_kept(dish, written, ids)
  prove every at, id in ids {
    meaning.choice_price(dish, ids, id) == promises.surcharge(written, order.paths, order.paths[at])
  } by {
    surcharge_is_kept(dish, written, order, id)
  }
}

proof fn notes_are_kept(dish: Dish, written: MenuDish, order: [Id], note: Text) {
  require is_read_from(dish, written), every id in order { id < dish.choices.size }
  claim meaning.old_warns(dish, order, note)
    == promises.old_warns(written, meaning.paths_of(dish, order), note)
}
