// Arranges what's open in an order as sections that don't depend on each other.
import ./combinations { Counter }
import ./dish { Dish, Id, Rule }
import ./partial { Partial }
import ./pricing

pub type Section =
  | plain(Plain)        // choices from one group, offered as they were
  | combined(Combined)  // choices that depend on each other, offered as ready-made combinations

pub data Plain { rule: Rule }

pub data Combined {
  part: Partial,
  carried: List<Id>,        // choices that are already made, but whose price depends on this part
  offered: List<List<Id>>,  // each includes `carried`. An empty one makes the group optional
}

// A choice whose price isn't fixed yet, with the conditions that it depends on.
pub data Dependent { id: Id, deciders: List<List<Id>> }

pub fn dependents(dish: Dish, order: Partial) -> List<Dependent> {
  (order.chosen + order.open).filter_map(id => {
    deciders = pricing.deciders(dish.choices[id], order)
    if deciders.is_empty() { none } else { Dependent { id, deciders } }
  })
}

pub fn arrange(dish: Dish, order: Partial, edit counter: Counter) -> List<Section> {
  priced = dependents(dish, order)
  ties = priced.map(dependent => {
    own: List<Id> = if order.is_open(dependent.id) { [dependent.id] } else { [] }
    own + dependent.deciders.flat_map(ids => ids)
  })

  var sections = List<Section>(), free = Map<Size, List<Id>>()
  for part in order.parts(ties) {
    priced_here = priced.filter(dependent => part.is_open(dependent.deciders[0][0]))
    if priced_here.is_empty() and part.rules.is_empty() {
      id = part.open[0]
      free.get_or_insert(dish.choices[id].group, []).push(id)
    } else if priced_here.is_empty() and part.only_rule() is some(rule) {
      sections.push(:plain(Plain { rule }))
    } else {
      carried = priced_here.map(dependent => dependent.id).filter(id => not part.is_open(id))
      sections.push(:combined(combine(part, carried, edit counter)))
    }
  }

  // Choices that nothing restricts go back together with the others from their group.
  for _, among in free {
    sections.push(:plain(Plain { rule: Rule { trigger: none, among, min: 0, max: among.size } }))
  }

  sections.sort_by(section => section.choices()[0])
  sections
}

fn combine(part: Partial, carried: [Id], edit counter: Counter) -> Combined {
  offered = counter.simplest(part, Size.max_items()).map(ids => (ids + carried).sorted())
  Combined { part, carried, offered: offered.sorted() }
}

// Returns the choices that the section is about, in the menu's order.
pub fn Section.choices(self) -> List<Id> {
  match self {
    :plain(plain) => plain.rule.among
    :combined(combined) => (combined.part.open + combined.carried).sorted()
  }
}
