// A dish of the old menu, with its nesting and its conditions all restated as one kind of rule.

// A choice's position in its dish's `choices`. An order is a list of these.
pub type Id = Size

pub type Money = Decimal(2)

pub data Dish {
  name: Text,
  description: Text?,
  cents: Int,
  allergens: List<Text>,
  choices: List<Choice>,  // in the menu's order, so a choice comes before those that it opens
  groups: List<Group>,
  rules: List<Rule>,
}

pub data Group {
  name: Text,
  path: Text,
  parent: Id?,  // the choice that opens the group, if it's nested
  choices: List<Id>,
  min: Size,
  max: Size,
  has_short_names: Bool,  // whether its choices make sense without the group's name
}

pub data Choice {
  name: Text,
  path: Text,  // its full name, such as "Side > Salad > Dressing > Ranch"
  group: Size,
  allergens: List<Text>,
  special_prices: List<SpecialPrice>,  // the first that applies is charged
  cents: Int,                          // charged if none of those applies
}

// A price that applies if the order has at least one choice from each list in `needs`.
pub data SpecialPrice { needs: List<List<Id>>, cents: Int }

// An order has from `min` to `max` of the choices in `among`. A rule with a `trigger` only binds
// the orders that have that choice.
pub data Rule { trigger: Id?, among: List<Id>, min: Size, max: Size }

// Returns a rule that binds every order.
pub fn between(take among: List<Id>, least: Size, most: Size) -> Rule {
  Rule { trigger: none, among, min: least, max: most }
}

// `among` has to be sorted.
pub fn is_among(id: Id, among: [Id]) -> Bool {
  among.get(among.partition_point(other => other < id)) == id
}

pub fn join_path(outer: Str, name: Str) -> Text { "{outer} > {name}" }

pub fn Dish.path(self, id: Id) -> Text { @choices[id].path }

// Returns the choice that opens this one's group.
pub fn Dish.parent(self, id: Id) -> Id? { @groups[@choices[id].group].parent }
