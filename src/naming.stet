// The words for listings, choices and groups once their nesting is gone, in the new menu and the
// report.
import ./dish { Dish, Id, Rule, between }
import ./partial { Partial }
import ./questions { Answer }

// A listing's name spells out no more alternatives than this.
const max_alternatives = 3

// Part of a name. It may begin with a group, as "Leave out: Walnuts" does.
data Phrase { text: Text, begins_with_group: Bool = false }

fn after_group(group: Str, text: Str) -> Phrase {
  Phrase { text: "{group}: {text}", begins_with_group: true }
}

// A comma would make the next phrase look like more of the same group.
fn side_by_side(phrases: [Phrase]) -> Text {
  separator = if phrases.any(phrase => phrase.begins_with_group) { "; " } else { ", " }
  phrases.map(phrase => phrase.text).join(separator)
}

// Returns those of `ids` that no other of them opens.
fn outermost(dish: Dish, ids: [Id]) -> List<Id> {
  ids.filter(id => not (dish.parent(id) is some(outer) and ids.has(outer)))
}

// Returns what a choice could be mistaken for, under the title that `ids` get.
pub fn peers_under_title(dish: Dish, ids: [Id]) -> List<Id> {
  groups = Set.of(outermost(dish, ids).map(id => dish.choices[id].group))
  groups.keys().flat_map(group => dish.groups[group].choices)
}

fn all_choices(dish: Dish) -> List<Id> { List<Id>.filled_by(dish.choices.size, id => id) }

fn has_namesake(dish: Dish, id: Id, peers: [Id]) -> Bool {
  peers.any(peer => peer != id and dish.choices[peer].name == dish.choices[id].name)
}

// Returns whether `group` has to be given when its `members` are named away from it. `peers` are
// the choices that they could be mistaken for.
fn needs_group(dish: Dish, group: Size, members: [Id], peers: [Id]) -> Bool {
  not dish.groups[group].has_short_names or members.any(id => has_namesake(dish, id, peers))
}

// Names one choice away from its group.
fn label(dish: Dish, id: Id) -> Phrase { phrases(dish, [id], [id], all_choices(dish))[0] }

// Names a group, with as much of what opens it as is needed to tell it from the dish's others.
pub fn group_label(dish: Dish, group: Size) -> Text { group_phrase(dish, group).text }

fn group_phrase(dish: Dish, group: Size) -> Phrase {
  name = dish.groups[group].name
  is_shared = dish.groups.count(other => other.name == name) > 1
  if is_shared and dish.groups[group].parent is some(outer) {
    opener = label(dish, outer)
    Phrase { text: "{opener.text} {name}", begins_with_group: opener.begins_with_group }
  } else {
    Phrase { text: name }
  }
}

// Names a combination, as in "Size: Large; Side: Salad (Dressing: Ranch)". `peers` are the choices
// of the old groups in its title. If that's just one group, the name doesn't repeat it.
pub fn combination(dish: Dish, ids: [Id], peers: [Id]) -> Text {
  outer = outermost(dish, ids)
  if peers.all(id => dish.choices[id].group == dish.choices[peers[0]].group) {
    listed(dish, outer, ids)
  } else {
    side_by_side(phrases(dish, outer, ids, peers))
  }
}

// Names some of the combination `ids` away from their groups. A group is given once, in the place
// of its first choice.
fn phrases(dish: Dish, named: [Id], ids: [Id], peers: [Id]) -> List<Phrase> {
  var found = List<Phrase>()
  for run in named.chunks_by(id => dish.choices[id].group) {
    group = dish.choices[run[0]].group
    members = named.filter(id => dish.choices[id].group == group)
    if not needs_group(dish, group, members, peers) {
      found.push(Phrase { text: listed(dish, run, ids) })
    } else if run[0] == members[0] {
      // In brackets, what opens the group has just been named.
      is_in_brackets = dish.groups[group].parent is some(outer) and ids.has(outer)
      given = if is_in_brackets { dish.groups[group].name } else { group_label(dish, group) }
      found.push(after_group(given, listed(dish, members, ids)))
    }
  }

  found
}

// Names `members` of one group without it, each with those of `ids` that it opens.
fn listed(dish: Dish, members: [Id], ids: [Id]) -> Text {
  members.map(id => dish.choices[id].name + brackets(dish, id, ids)).join(", ")
}

fn brackets(dish: Dish, outer: Id, ids: [Id]) -> Text {
  inner = ids.filter(id => dish.parent(id) == outer)
  if inner.is_empty() { return "" }

  siblings = dish.groups.filter(group => group.parent == outer).flat_map(group => group.choices)
  " ({side_by_side(phrases(dish, inner, ids, siblings))})"
}

// Names a group of combinations after what it's made of, as in "Size and Crust". If only one of a
// group's choices takes part, that choice is named instead, as in "Leave out: Peanuts; Size".
pub fn title(dish: Dish, ids: [Id]) -> Text {
  by_group = outermost(dish, ids).group_by(id => dish.choices[id].group)
  named = by_group.map((group, members) => {
    if members is [id] { label(dish, id) } else { group_phrase(dish, group) }
  })

  names_a_choice = by_group.any((_, members) => members.size == 1)
  if names_a_choice and named.any(phrase => phrase.begins_with_group) {
    side_by_side(named)
  } else {
    series(named.map(phrase => phrase.text), "and")
  }
}

// Returns the choices that a reader would take the title of `ids` to be about: those that it names,
// those of the groups that it names, and all that they open.
pub fn under_title(dish: Dish, ids: [Id]) -> List<Id> {
  var found = Set<Id>()
  for group, members in outermost(dish, ids).group_by(id => dish.choices[id].group) {
    found.extend(if members.size == 1 { members } else { dish.groups[group].choices })
  }

  for id in 0..dish.choices.size {
    if dish.parent(id) is some(outer) and found.has(outer) { found.add(id) }
  }

  found.keys()
}

// `terms` are what `text` says about an order, or none if it's too short to tell.
pub data ListingName { text: Text, terms: List<Rule>? }

// Names a listing after what sets it apart, as in "Pizza (Size: Large; Side: not Salad)". `asked`
// has the choices that its dish was split on, and `offered` has those in its groups.
pub fn listing_name(dish: Dish, scope: Partial, asked: [Id], offered: [Id]) -> ListingName {
  chosen = scope.chosen
  var details = phrases(dish, outermost(dish, chosen), chosen, all_choices(dish))
  var terms: List<Rule>? = [between(chosen, chosen.size, chosen.size)]
  for narrowed in narrowed_groups(dish, scope, asked, offered) {
    (phrase, term) = alternatives(dish, narrowed)
    details.push(phrase)
    if term is some(rule) and edit terms is some(rules) { rules.push(rule) } else { terms = none }
  }

  ListingName { text: with_details(dish, details), terms }
}

fn with_details(dish: Dish, details: [Phrase]) -> Text {
  if details.is_empty() { dish.name } else { "{dish.name} ({side_by_side(details)})" }
}

// Each order of a listing has one of these choices from a group, or else none of them.
data Narrowed { group: Size, ids: List<Id>, are_denied: Bool }

fn narrowed_groups(dish: Dish, scope: Partial, asked: [Id], offered: [Id]) -> List<Narrowed> {
  var found = List<Narrowed>()
  for at, group in dish.groups {
    asked_here = group.choices.filter(id => asked.has(id))
    if asked_here.is_empty() or (group.parent is some(id) and scope.is_ruled_out(id)) { continue }

    open = group.choices.filter(id => scope.is_open(id))
    on_offer = open.filter(id => offered.has(id))
    is_one_of_open = group.max == 1 and scope.has_any(open) == true
    gone =
      (if is_one_of_open { group.choices } else { asked_here }).filter(id => scope.is_ruled_out(id))
    is_full = group.choices.count(id => scope.chosen.has(id)) == group.max
    if is_one_of_open and on_offer.size <= max(gone.size, max_alternatives) {
      found.push(Narrowed { group: at, ids: on_offer, are_denied: false })
    } else if not gone.is_empty() and not is_full {
      found.push(Narrowed { group: at, ids: gone, are_denied: true })
    }
  }

  found
}

// Returns the words for a narrowed group, and the rule that they state. They state none if they're
// shortened, as in "Vanilla, Mango or 7 others".
fn alternatives(dish: Dish, narrowed: Narrowed) -> (Phrase, Rule?) {
  Narrowed { group, ids, are_denied } = narrowed
  is_shortened = ids.size > max_alternatives
  shown = if is_shortened { ids[..max_alternatives - 1] } else { ids[..] }
  var words = own_names(dish, shown)
  if is_shortened { words.push("{ids.size - shown.size} others") }
  text = series(words, "or")
  phrase = if needs_group(dish, group, shown, all_choices(dish)) {
    after_group(group_label(dish, group), if are_denied { "not {text}" } else { text })
  } else {
    Phrase { text: if are_denied { "no {text}" } else { text } }
  }

  picks = if are_denied { 0 } else { 1 }
  (phrase, if is_shortened { none } else { between(ids, picks, picks) })
}

// Describes just the orders of the scope that `answers` led to, in the form of a listing's name. It
// gives each group's whole path and shortens nothing.
pub fn scope_name(dish: Dish, scope: Partial, answers: [Answer]) -> Text {
  denied = answers.filter(answer => not answer.has_any).flat_map(answer => answer.question)
  undecided = Set.of(answers.filter_map(answer => {
    if not answer.has_any or answer.question.any(id => scope.chosen.has(id)) { return none }
    answer.question.filter(id => scope.is_open(id))
  }))

  var details = List<Phrase>()
  for group in dish.groups {
    chosen = group.choices.filter(id => scope.chosen.has(id))
    var said = List<Text>()
    if not chosen.is_empty() { said.push(own_names(dish, chosen).join(", ")) }
    for ids in undecided {
      if group.choices.has(ids[0]) { said.push(series(own_names(dish, ids), "or")) }
    }

    // Saying what was picked from a pick of one rules out its others.
    lacked = group.choices.filter(id => denied.has(id))
    if not lacked.is_empty() and (group.max > 1 or said.is_empty()) {
      said.push("not {series(own_names(dish, lacked), "or")}")
    }

    details += said.map(text => after_group(group.path, text))
  }

  with_details(dish, details)
}

fn own_names(dish: Dish, ids: [Id]) -> List<Text> { ids.map(id => dish.choices[id].name) }

// Lists choices by their groups' whole paths, as in "Sides: Salad, Soup; Sides > Salad > Add:
// Feta".
pub fn with_paths(dish: Dish, ids: [Id]) -> Text {
  by_group = ids.group_by(id => dish.choices[id].group)
  side_by_side(by_group.map((group, members) => {
    after_group(dish.groups[group].path, own_names(dish, members).join(", "))
  }))
}

// Joins words as in "a, b and c".
fn series(words: [Text], conjunction: Str) -> Text {
  if words.size < 2 { return words.join("") }
  "{words[..words.size - 1].join(", ")} {conjunction} {words[words.size - 1]}"
}

// Returns `name`, with a number after it if it's already taken.
pub fn claim_name(edit taken: Set<Text>, name: Str) -> Text {
  var free: Text = name, number = 1
  while not taken.add(free) {
    number += 1
    free = "{name} #{number}"
  }

  free
}
