// The words that a customer sees for choices and groups once their nesting is gone.
import ./dish { Dish, Id }
import ./partial { Partial }

// A listing's name spells out no more alternatives than this.
const max_alternatives = 3

fn parent(dish: Dish, id: Id) -> Id? { dish.groups[dish.choices[id].group].parent }

// Returns those of `ids` that no other of them opens.
fn outermost(dish: Dish, ids: [Id]) -> List<Id> {
  ids.filter(id => not (parent(dish, id) is some(outer) and ids.has(outer)))
}

// Returns what a choice could be mistaken for, under the title that `ids` get.
pub fn peers_under_title(dish: Dish, ids: [Id]) -> List<Id> {
  groups = Set.of(outermost(dish, ids).map(id => dish.choices[id].group))
  groups.keys().flat_map(group => dish.groups[group].choices)
}

fn all_choices(dish: Dish) -> List<Id> { List<Id>.filled_by(dish.choices.size, id => id) }

fn has_namesake(dish: Dish, id: Id, peers: [Id]) -> Bool {
  peers.any(peer => peer != id and dish.choices[peer].name == dish.choices[id].name)
}

// Names a choice, with its group if that's needed to tell it from one of `peers`.
fn label(dish: Dish, id: Id, peers: [Id]) -> Text {
  choice = dish.choices[id]
  if has_namesake(dish, id, peers) {
    "{group_label(dish, choice.group)}: {choice.name}"
  } else {
    choice.name
  }
}

// Names a group, with as much of what opens it as is needed to tell it from the dish's others.
pub fn group_label(dish: Dish, group: Size) -> Text {
  name = dish.groups[group].name
  is_shared = dish.groups.count(other => other.name == name) > 1
  if is_shared and dish.groups[group].parent is some(outer) {
    "{label(dish, outer, all_choices(dish))} {name}"
  } else {
    name
  }
}

// Names a combination, as in "Large, Salad (Ranch)". `peers` are the choices that its outermost
// ones could be mistaken for.
pub fn combination(dish: Dish, ids: [Id], peers: [Id]) -> Text {
  outermost(dish, ids).map(id => label(dish, id, peers) + brackets(dish, id, ids)).join(", ")
}

// Names those of `ids` that `outer` opens. Its name comes just before, so theirs don't repeat it.
fn brackets(dish: Dish, outer: Id, ids: [Id]) -> Text {
  inner = ids.filter(id => parent(dish, id) == outer)
  if inner.is_empty() { return "" }

  siblings = dish.groups.filter(group => group.parent == outer).flat_map(group => group.choices)
  details = inner.map(id => {
    choice = dish.choices[id]
    prefix = if has_namesake(dish, id, siblings) {
      "{dish.groups[choice.group].name}: "
    } else {
      ""
    }

    "{prefix}{choice.name}{brackets(dish, id, ids)}"
  })

  " ({details.join(", ")})"
}

// Names a group of combinations after what it's made of, as in "Size and Crust". If only one of a
// group's choices takes part, that choice is named instead.
pub fn title(dish: Dish, ids: [Id]) -> Text {
  var words = List<Text>()
  peers = all_choices(dish)
  for group, members in outermost(dish, ids).group_by(id => dish.choices[id].group) {
    words.push(if members is [id] { label(dish, id, peers) } else { group_label(dish, group) })
  }

  series(words, "and")
}

// Names a listing after what sets it apart, as in "Pizza (Large, no Salad)". `asked` has the
// choices that its dish was split on, and `offered` has those in its groups.
pub fn listing_name(dish: Dish, scope: Partial, asked: [Id], offered: [Id]) -> Text {
  peers = all_choices(dish)
  var details = List<Text>()
  if not scope.chosen.is_empty() { details.push(combination(dish, scope.chosen, peers)) }
  for group in dish.groups {
    asked_here = group.choices.filter(id => asked.has(id))
    if asked_here.is_empty() or (group.parent is some(id) and scope.is_ruled_out(id)) { continue }

    open = group.choices.filter(id => scope.is_open(id))
    on_offer = open.filter(id => offered.has(id))
    is_one_of_open = group.max == 1 and scope.has_any(open) == true
    gone =
      (if is_one_of_open { group.choices } else { asked_here }).filter(id => scope.is_ruled_out(id))
    is_full = group.choices.count(id => scope.chosen.has(id)) == group.max
    if is_one_of_open and on_offer.size <= max(gone.size, max_alternatives) {
      details.push(alternatives(dish, on_offer, peers))
    } else if not gone.is_empty() and not is_full {
      details.push("no {alternatives(dish, gone, peers)}")
    }
  }

  if details.is_empty() { dish.name } else { "{dish.name} ({details.join(", ")})" }
}

fn alternatives(dish: Dish, ids: [Id], peers: [Id]) -> Text {
  shown = if ids.size > max_alternatives { max_alternatives - 1 } else { ids.size }
  var words = ids[..shown].map(id => label(dish, id, peers))
  if shown < ids.size { words.push("{ids.size - shown} others") }
  series(words, "or")
}

// Joins words as in "a, b and c".
pub fn series(words: [Text], conjunction: Str) -> Text {
  if words.size < 2 { return words.join("") }
  "{words[..words.size - 1].join(", ")} {conjunction} {words[words.size - 1]}"
}

// Returns `name`, with a number after it if it's already taken.
pub fn claim_name(edit taken: Set<Text>, name: Str) -> Text {
  var free: Text = name, number = 1
  while not taken.add(free) {
    number += 1
    free = "{name} #{number}"
  }

  free
}
