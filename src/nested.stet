// Reads the old, nested menu. Anything doubtful is refused, since a misspelled field or name could
// otherwise lose a price or an allergen note without a word.
import json { Json }
import unicode
import ./dish { Choice, Dish, Group, Id, Money, Rule, SpecialPrice, join_path }

type Name = Text where is_name(it), "must be one line of text, and not blank"
pub type Price = Money where it >= 0, "can't be negative"

// For each group's path, the names of some of its options.
pub type Condition = Map<Text, List<Text>>

pub data Menu is Json { dishes: List<MenuDish> }

pub data MenuDish is Json {
  name: Name,
  description: Text? = none,
  price: Price,
  allergens: List<Name> = [],
  groups: List<MenuGroup> = [],
}

pub data MenuGroup is Json { name: Name, min: Size, max: Size, options: List<MenuOption> }

pub data MenuOption is Json {
  name: Name,
  price: Price = 0,
  prices: List<MenuPrice> = [],
  allergens: List<Name> = [],
  only_with: Condition = Map(),
  not_with: Condition = Map(),
  groups: List<MenuGroup> = [],
}

pub data MenuPrice is Json { when: Condition, price: Price }

pub data InvalidMenu { message: Text }

fn is_name(text: Str) -> Bool {
  not unicode.trim(text).is_empty() and not text.chars.any(c => Int(c) is 0..=31 | 127..=159)
}

pub fn read(source: [u8]) -> List<Dish> {
  menu = json.decode_strict<Menu>(source) catch e { fail InvalidMenu { message: "{e}" } }
  var dishes = List<Dish>(), names = Set<Text>()
  for written in menu.dishes {
    if not names.add(written.name) { fail invalid(written.name, "two dishes have this name") }
    dishes.push(read_dish(written) catch e { fail invalid(written.name, e.message) })
  }

  dishes
}

fn invalid(place: Str, problem: Str) -> InvalidMenu {
  InvalidMenu { message: "{place}: {problem}" }
}

// A dish as far as it has been read. `options` has the source of each of its choices.
type Reader { dish: Dish, options: List<read MenuOption>, paths: Set<Text> }

fn read_dish(written: MenuDish) -> Dish {
  empty = Dish {
    name: written.name,
    description: written.description,
    cents: written.price.units,
    allergens: written.allergens.map(note => Text(note)),
    choices: [],
    groups: [],
    rules: [],
  }

  var reader = Reader { dish: empty, options: [], paths: Set() }
  for group in written.groups { reader.add_group(group, none) }

  // A condition may name a later group, so these wait until every choice has its id.
  for id in 0..reader.options.size { reader.add_conditions(id) }
  check_total(reader.dish)
  reader.dish
}

fn Reader.add_path(edit self, path: Str) {
  if not @paths.add(path) { fail invalid(path, "this name is used twice") }
}

fn Reader.add_group(edit self, written: MenuGroup, parent: Id?) {
  from written

  path = if parent is some(id) { join_path(@dish.path(id), written.name) } else { written.name }
  @add_path(path)
  if written.options.is_empty() { fail invalid(path, "the group has no options") }
  if written.max == 0 { fail invalid(path, "max must be at least 1") }
  if written.min > written.max { fail invalid(path, "min is above max") }
  if written.min > written.options.size { fail invalid(path, "min is above the number of options") }

  group = @dish.groups.size
  most = min(written.max, written.options.size)
  @dish.groups.push(Group {
    name: written.name,
    path,
    parent,
    choices: [],
    min: written.min,
    max: most,
  })

  for option in written.options { @add_option(option, group) }
  among = copy @dish.groups[group].choices
  @dish.rules.push(Rule { trigger: parent, among, min: written.min, max: most })
}

fn Reader.add_option(edit self, written: MenuOption, group: Size) {
  from written

  id = @dish.choices.size
  @options.push(written)
  @dish.groups[group].choices.push(id)
  @dish.choices.push(Choice {
    name: written.name,
    group,
    allergens: written.allergens.map(note => Text(note)),
    special_prices: [],
    cents: written.price.units,
  })

  @add_path(@dish.path(id))
  if @dish.groups[group].parent is some(parent) {
    @dish.rules.push(Rule { trigger: id, among: [parent], min: 1, max: 1 })
  }

  for inner in written.groups { @add_group(inner, id) }
}

fn Reader.add_conditions(edit self, id: Id) {
  written = @options[id]
  for among in resolve(@dish, id, written.only_with) {
    @dish.rules.push(Rule { trigger: id, among, min: 1, max: among.size })
  }

  for among in resolve(@dish, id, written.not_with) {
    @dish.rules.push(Rule { trigger: id, among, min: 0, max: 0 })
  }

  for special in written.prices {
    needs = resolve(@dish, id, special.when)
    if needs.is_empty() {
      fail invalid(@dish.path(id), "a price's \"when\" names no group")
    }

    @dish.choices[id].special_prices.push(SpecialPrice { needs, cents: special.price.units })
  }
}

// Returns the choices that a condition of `owner` names, as one sorted list for each group.
fn resolve(dish: Dish, owner: Id, condition: Condition) -> List<List<Id>> {
  place = dish.path(owner)
  var lists = List<List<Id>>()
  for path, names in condition {
    group = dish.groups.first_where(group => group.path == path)
      else fail invalid(place, "there is no group \"{path}\"")
    if names.is_empty() {
      fail invalid(place, "a condition names no option of \"{path}\"")
    }

    var ids = List<Id>()
    for name in names {
      id = group.choices.first_where(id => dish.choices[id].name == name)
        else fail invalid(place, "\"{path}\" has no option \"{name}\"")
      if id == owner { fail invalid(place, "an option can't depend on itself") }
      ids.push_unique(id)
    }

    lists.push(ids.sorted())
  }

  lists
}

// Once all the prices are known to add up, no total of some of them can overflow.
fn check_total(dish: Dish) {
  var total = dish.cents
  for choice in dish.choices {
    for cents in choice.special_prices.map(special => special.cents) + [choice.cents] {
      total = total.checked_add(cents)
        else fail InvalidMenu { message: "the prices are too large to add up" }
    }
  }
}
