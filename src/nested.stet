// Reads the old, nested menu. Anything doubtful is refused, since a misspelled field or name could
// otherwise lose a price or an allergen note without a word.
import json { Json }
import unicode
import ./dish { Choice, Dish, Group, Id, Money, Rule, SpecialPrice, join_path }
import ./meaning
import ./promises { Entry, dish_entries, group_entries, option_entries, path_to }

part proofs/nested

type Name = Text where is_name(it), "must be one line of text, and not blank"
pub type Price = Money where it >= 0, "can't be negative"

// For each group's path, the names of some of its options.
pub type Condition = Map<Text, List<Text>>

pub data Menu is Json { dishes: List<MenuDish> }

pub data MenuDish is Json {
  name: Name,
  description: Text? = none,
  price: Price,
  allergens: List<Name> = [],
  groups: List<MenuGroup> = [],
}

pub data MenuGroup is Json {
  name: Name,
  min: Size,
  max: Size,
  short_names: Bool = false,
  options: List<MenuOption>,
}

pub data MenuOption is Json {
  name: Name,
  price: Price = 0,
  prices: List<MenuPrice> = [],
  allergens: List<Name> = [],
  only_with: Condition = Map(),
  not_with: Condition = Map(),
  groups: List<MenuGroup> = [],
}

pub data MenuPrice is Json { when: Condition, price: Price }

pub data InvalidMenu { message: Text }

fn is_name(text: Str) -> Bool {
  not unicode.trim(text).is_empty() and not text.chars.any(c => Int(c) is 0..=31 | 127..=159)
}

pub fn parse(source: [u8]) -> Menu {
  claim if succeeds { json.means_strictly(json.unmarked(source), result) }

  json.decode_strict<Menu>(source) catch e { fail InvalidMenu { message: "{e}" } }
}

pub fn read(menu: Menu) -> List<Dish> {
  claim if succeeds {
    result.size == menu.dishes.size
      and every at, dish in result { is_read_from(dish, menu.dishes[at]) }
  }

  claim if succeeds { result.all_distinct(dish => dish.name) }

  var dishes = List<Dish>(), names = Set<Text>()
  for at, written in menu.dishes {
    invariant dishes.size == at
    invariant every done, dish in dishes {
      is_read_from(dish, menu.dishes[done]) and names.has(dish.name)
    }

    if not names.add(written.name) { fail invalid(written.name, "two dishes have this name") }
    dishes.push(read_dish(written) catch e { fail invalid(written.name, e.message) })
  }

  dishes
}

// Nothing is lost or added in reading: the same orders are allowed, at the same prices and with the
// same allergen notes.
pub proof fn reading_keeps_meaning(dish: Dish, written: MenuDish, order: [Id]) {
  require is_read_from(dish, written), every id in order { id < dish.choices.size }
  claim dish.choices.map(choice => choice.path.bytes)
    == dish_entries(written).map(entry => entry.path)
  claim meaning.was_allowed(dish, order)
    == promises.was_allowed(written, meaning.paths_of(dish, order))
  claim if meaning.was_allowed(dish, order) {
    meaning.old_price(dish, order) == promises.old_price(written, meaning.paths_of(dish, order))
  }

  claim every note: Text {
    meaning.old_warns(dish, order, note)
      == promises.old_warns(written, meaning.paths_of(dish, order), note)
  } by {
    notes_are_kept(dish, written, order, note)
  }

  rules_are_kept(dish, written, order)
  if meaning.was_allowed(dish, order) { price_is_kept(dish, written, order) }
}

fn invalid(place: Str, problem: Str) -> InvalidMenu {
  InvalidMenu { message: "{place}: {problem}" }
}

// A dish as far as it has been read. `options` has the source of each of its choices.
type Reader {
  dish: Dish,
  options: List<read MenuOption>,
  paths: Set<Text>,
  entries: ProofOnly<List<Entry>>,
}

fn read_dish(written: MenuDish) -> Dish {
  claim if succeeds { is_read_from(result, written) }

  empty = Dish {
    name: written.name,
    description: written.description,
    cents: written.price.units,
    allergens: written.allergens.map(note => Text(note)),
    choices: [],
    groups: [],
    rules: [],
  }

  spec start = empty
  var reader = Reader { dish: empty, options: [], paths: Set(), entries: proof_only([]) }
  for at, group in written.groups {
    invariant is_in_step(reader) and has_same_own_fields(reader.dish, start)
    invariant identical(
      reader.entries,
      written.groups[..at].flat_map(done => group_entries(done, done.name)),
    )
    invariant every order: Order {
      if agrees(reader.dish.choices, order) {
        obeys_all(order.ids, reader.dish.rules) == every done in written.groups[..at] {
          promises.fills_group(order.paths, done, done.name, true)
        }
      }
    }

    reader.add_group(group, group.name, none)
  }

  // A condition may name a later group, so these wait until every choice has its id.
  spec nesting = reader.dish
  var dish = copy reader.dish
  for id in 0..reader.options.size {
    invariant has_conditions_up_to(dish, nesting, reader.entries, id)

    add_conditions(edit dish, id, reader.options[id])
  }

  check_total(dish)
  dish
}

fn Reader.add_path(edit self, path: Str) {
  if not @paths.add(path) { fail invalid(path, "this name is used twice") }
}

fn Reader.add_group(edit self, written: MenuGroup, path: Str, parent: Id?) {
  from written
  proved require is_in_step(self)
  claim if succeeds { is_in_step(self) and extends(@dish, old @dish) }
  claim if succeeds {
    identical(@entries, old @entries + group_entries(written, path))
  }

  claim if succeeds { adds_group(@dish, old @dish, written, path, parent) }

  @add_path(path)
  if written.options.is_empty() { fail invalid(path, "the group has no options") }
  if written.max == 0 { fail invalid(path, "max must be at least 1") }
  if written.min > written.max { fail invalid(path, "min is above max") }
  if written.min > written.options.size { fail invalid(path, "min is above the number of options") }

  group = @dish.groups.size
  most = min(written.max, written.options.size)
  @dish.groups.push(Group {
    name: written.name,
    path,
    parent,
    choices: [],
    min: written.min,
    max: most,
    has_short_names: written.short_names,
  })

  spec start = @dish
  var among = List<Id>()
  for at, option in written.options {
    invariant identical(
      @entries,
      old @entries
        + written.options[..at].flat_map(done => option_entries(done, path_to(path, done.name))),
    )
    invariant adds_options(@dish, start, written.options[..at], path, parent)

    among.push(@dish.choices.size)
    @add_option(option, join_path(path, option.name), group, parent)
  }

  proof group_rule_counts(@dish.choices, among, written.options, path)
  @dish.groups[group].choices = among
  @dish.rules.push(Rule { trigger: parent, among, min: written.min, max: most })
}

// `parent` is the choice that opens the option's group.
fn Reader.add_option(edit self, written: MenuOption, path: Str, group: Size, parent: Id?) {
  from written
  proved require is_in_step(self)
  claim if succeeds { is_in_step(self) and extends(@dish, old @dish) }
  claim if succeeds {
    identical(@entries, old @entries + option_entries(written, path))
  }

  claim if succeeds { adds_option(@dish, old @dish, written, path, parent) }
  claim if succeeds {
    is_named(@dish.choices, old @dish.choices.size, path, written.name)
  }

  @add_path(path)
  id = @dish.choices.size
  @options.push(written)
  @entries = proof_only(@entries + [Entry { path: path.bytes, option: written }])
  @dish.choices.push(Choice {
    name: written.name,
    path,
    group,
    allergens: written.allergens.map(note => Text(note)),
    special_prices: [],
    cents: written.price.units,
  })

  if parent is some(outer) {
    @dish.rules.push(Rule { trigger: id, among: [outer], min: 1, max: 1 })
  }

  proof parent_rule_counts(parent)
  spec start = @dish
  spec first_entries = @entries
  for at, inner in written.groups {
    invariant identical(
      @entries,
      first_entries
        + written.groups[..at].flat_map(done => group_entries(done, path_to(path, done.name))),
    )
    invariant adds_groups(@dish, start, written.groups[..at], path, id)

    @add_group(inner, join_path(path, inner.name), id)
  }
}

fn add_conditions(edit dish: Dish, id: Id, written: MenuOption) {
  proved require id < dish.choices.size, groups_hold_choices(dish)
  proved require dish.choices[id].special_prices.is_empty()
  claim if succeeds { has_same_outline(dish, old dish) }
  claim if succeeds { has_prices(dish.choices, id, written) }
  claim if succeeds {
    every other, choice in dish.choices { other == id or choice == (old dish).choices[other] }
  }

  claim if succeeds { adds_conditions(dish, old dish, id, written) }

  required = resolve(dish, id, written.only_with)
  forbidden = resolve(dish, id, written.not_with)
  specials = special_prices(dish, id, written.prices)
  new_rules = required.map(among => Rule { trigger: id, among, min: 1, max: among.size })
    + forbidden.map(among => Rule { trigger: id, among, min: 0, max: 0 })
  proof condition_rules_hold(dish.choices, id, written, required, forbidden, new_rules)
  dish.rules += new_rules
  dish.choices[id].special_prices = specials
}

fn special_prices(dish: Dish, owner: Id, prices: [MenuPrice]) -> List<SpecialPrice> {
  proved require groups_hold_choices(dish)
  claim if succeeds { are_prices_of(result, dish.choices, prices) }

  var specials = List<SpecialPrice>()
  for special in prices {
    needs = resolve(dish, owner, special.when)
    if needs.is_empty() {
      fail invalid(dish.path(owner), "a price's \"when\" names no group")
    }

    specials.push(SpecialPrice { needs, cents: special.price.units })
  }

  specials
}

// Returns the choices that a condition of `owner` names, as one sorted list for each group.
fn resolve(dish: Dish, owner: Id, condition: Condition) -> List<List<Id>> {
  proved require groups_hold_choices(dish)
  claim if succeeds { resolves(result, dish.choices, condition.entry_list()) }

  var lists = List<List<Id>>()
  for part in condition.entry_list() {
    lists.push(resolve_names(dish, owner, part.key, part.value))
  }

  lists
}

fn resolve_names(dish: Dish, owner: Id, path: Str, names: [Text]) -> List<Id> {
  proved require groups_hold_choices(dish)
  claim if succeeds { are_named(result, dish.choices, path, names) }

  place = dish.path(owner)
  group = dish.groups.first_where(group => group.path == path)
    else fail invalid(place, "there is no group \"{path}\"")
  if names.is_empty() {
    fail invalid(place, "a condition names no option of \"{path}\"")
  }

  var ids = List<Id>()
  for name in names {
    id = group.choices.first_where(id => dish.choices[id].name == name)
      else fail invalid(place, "\"{path}\" has no option \"{name}\"")
    if id == owner { fail invalid(place, "an option can't depend on itself") }
    ids.push_unique(id)
  }

  ids.sorted()
}

// Once all the prices are known to add up, no total of some of them can overflow.
fn check_total(dish: Dish) {
  var total = dish.cents
  for choice in dish.choices {
    for cents in choice.special_prices.map(special => special.cents) + [choice.cents] {
      total = total.checked_add(cents)
        else fail InvalidMenu { message: "the prices are too large to add up" }
    }
  }
}
