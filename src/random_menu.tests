// Makes up small dishes that use every feature of the nested menu.
import random
import ./dish { Money }
import ./model
import ./sales { Entry }
import ./nested { Condition, MenuDish, MenuGroup, MenuOption, MenuPrice, Price }

const allergens: List<Text> = ["milk", "egg", "soy"]

// `room` is how many more options the dish may have, which keeps its orders few enough to list.
// `option_names` has those of each group so far, by its path.
type Maker {
  rng: random.Rng,
  room: Int,
  option_names: Map<Text, List<Text>>,
  has_unique_names: Bool,
  short_share: F64,
  named: Int = 0,
}

// Every option is called "o" and a number. `short_share` is the chance that a group has short
// names, and changes nothing else about the dish.
pub fn random_dish(
  seed: u64,
  max_choices: Int = 12,
  has_unique_names: Bool = false,
  short_share: F64 = 0.5,
) -> MenuDish {
  var maker = Maker {
    rng: random.new(seed),
    room: max_choices,
    option_names: Map(),
    has_unique_names,
    short_share,
  }

  var groups = maker.groups("", maker.rng.between(1, max_choices / 3))
  maker.add_conditions(edit groups, "", maker.rng.float() * 5.0 / F64(max_choices))
  MenuDish { name: "Dish", price: maker.price(), allergens: ["wheat"], groups }
}

fn Maker.price(edit self) -> Price { Money.units(@rng.below(4) * 35) }

fn Maker.groups(edit self, prefix: Str, count: Int) -> List<MenuGroup> {
  var groups = List<MenuGroup>()
  for number in 0..count {
    if @room <= 0 { break }
    size = min(@rng.between(1, 6), @room)
    @room -= size
    groups.push(@group("{prefix}G{number}", "G{number}", size))
  }

  groups
}

fn Maker.group(edit self, path: Str, name: Str, size: Size) -> MenuGroup {
  var options = List<MenuOption>()
  for number in 0..size {
    option_name = "o{if @has_unique_names { @named } else { number }}"
    @named += 1
    var option = MenuOption { name: option_name, price: @price() }
    for note in allergens {
      if @rng.chance(0.15) { option.allergens.push(note) }
    }

    if @rng.chance(0.15) {
      option.groups = @groups("{path} > {option_name} > ", @rng.between(1, 2))
    }

    options.push(option)
  }

  @option_names[path] = options.map(option => Text(option.name))
  most = if @rng.chance(0.4) { 1 } else { @rng.between(1, size + 1) }
  least = if @rng.chance(0.4) { 0 } else { @rng.between(1, min(most, size)) }
  MenuGroup { name, min: least, max: most, short_names: @rng.float() < @short_share, options }
}

fn Maker.add_conditions(edit self, edit groups: [MenuGroup], prefix: Str, chance: F64) {
  for edit group in groups {
    for edit option in group.options {
      path = "{prefix}{group.name} > {option.name}"
      if @rng.chance(chance / 2.0) { option.only_with = @condition(path) }
      if @rng.chance(chance / 2.0) { option.not_with = @condition(path) }
      while @rng.chance(chance) {
        when = @condition(path)
        if not when.is_empty() { option.prices.push(MenuPrice { when, price: @price() }) }
      }

      @add_conditions(edit option.groups, "{path} > ", chance)
    }
  }
}

fn Maker.condition(edit self, owner: Str) -> Condition {
  var condition = Condition()
  for _ in 0..@rng.between(1, 2) {
    group = @rng.choice(@option_names.keys()) else panic("the owner has a group")
    names = @option_names.get(group) else panic("that's a key")
    others = names.filter(name => "{group} > {name}" != owner)
    if not others.is_empty() {
      condition[group] = @rng.sample(others, @rng.between(1, others.size))
    }
  }

  condition
}

// Returns the same dish, written another way. For each pair of options that exclude each other,
// chance decides whether one carries the `not_with`, or the other, or both.
pub fn with_other_carriers(seed: u64, take dish: MenuDish) -> MenuDish {
  var rng = random.new(seed), pairs = List<(Text, Text)>()
  for (one, other) in take_exclusions(edit dish.groups, "") {
    pairs += match rng.below(3) {
      0 => [(one, other)]
      1 => [(other, one)]
      else => [(one, other), (other, one)]
    }
  }

  rng.shuffle(edit pairs)
  add_exclusions(edit dish.groups, "", pairs)
  dish
}

// Each pair has the path of the option that carried a `not_with`, and of one that it named.
fn take_exclusions(edit groups: [MenuGroup], prefix: Str) -> List<(Text, Text)> {
  var pairs = List<(Text, Text)>()
  for edit group in groups {
    for edit option in group.options {
      path = "{prefix}{group.name} > {option.name}"
      for other, names in replace(edit option.not_with, Condition()) {
        for name in names { pairs.push((path, "{other} > {name}")) }
      }

      pairs += take_exclusions(edit option.groups, "{path} > ")
    }
  }

  pairs
}

fn add_exclusions(edit groups: [MenuGroup], prefix: Str, pairs: [(Text, Text)]) {
  for edit group in groups {
    for edit option in group.options {
      path = "{prefix}{group.name} > {option.name}"
      for (carrier, named) in pairs {
        if carrier != path { continue }
        (other, some(name)) = named.cut_last('>') else panic("a path has a group")
        option.not_with.get_or_insert(other.trim(), []).push_unique(name.trim())
      }

      add_exclusions(edit option.groups, "{path} > ", pairs)
    }
  }
}

// Makes up sales of some of a random dish's orders, which may repeat. Counts are often tied.
pub fn random_sales(seed: u64, orders: [model.Order]) -> List<Entry> {
  var rng = random.new(seed), entries = List<Entry>()
  most = if rng.chance(0.5) { 3 } else { 2000 }
  for _ in 0..rng.between(1, 30) {
    order = rng.choice(orders) else break
    var choices = copy order.choices
    rng.shuffle(edit choices)
    entries.push(Entry { dish: "Dish", choices, count: rng.between(1, most) })
  }

  entries
}
