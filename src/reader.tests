// Reads names and the report as written, as README.md tells the restaurant's owner to. It knows the
// old menu, which has to be a random one, and nothing of the new menu or of how that was made.
import ./dish { Dish, Group }
import ./random_menu { last_names, options_in }

// A phrase such as "G0: o1" is the end of a path, or the whole of one, and it has to fit just one
// of `paths`.
pub fn only_meaning(phrase: Str, paths: [Text]) -> Text {
  ending = phrase.replace(":", "").replace(" ", " > ")
  if paths.has(ending) { return ending }

  meanings = paths.filter(path => path.ends_with(" > {ending}"))
  expect meanings.size == 1
  meanings[0]
}

pub fn choice_paths(dish: Dish) -> List<Text> { dish.choices.map(choice => choice.path) }

pub fn paths_in(dish: Dish, groups: [Group]) -> List<Text> {
  groups.flat_map(each => each.choices.map(id => dish.path(id)))
}

// Returns the choices that a group's name says it's about.
pub fn read_title(dish: Dish, name: Str) -> List<Text> {
  title = name.cut_text(" #").0.cut_text(" (").0.replace(" and ", ", ").replace("; ", ", ")
  title.split_text(", ").list().flat_map(phrase => {
    path = only_meaning(phrase, choice_paths(dish) + dish.groups.map(each => each.path))
    named = dish.groups.filter(each => each.path == path)
    if named.is_empty() { [path] } else { paths_in(dish, named) }
  })
}

// The rest is about the report. It needs options with unique names, and takes an order as the
// sorted names of its choices.

// What the report prints about one listing. Each reason is a "- any with" line and those below it.
pub data Printed { heading: Text, lost: Int, reasons: List<List<Text>> }

fn number_in(line: Str) -> Int {
  line.words().filter_map(word => word.replace(",", "").to_int()).first() else panic("no number")
}

pub fn read_report(text: Str) -> List<Printed> {
  var found = List<Printed>()
  for line in text.lines() {
    if line.cut_text(" loses ") is (heading, some(rest)) {
      found.push(Printed { heading: heading.trim(), lost: number_in(rest), reasons: [] })
    } else if line.starts_with("    ") {
      edit reasons = found[found.size - 1].reasons
      if line.starts_with("    - ") { reasons.push([]) }
      reasons[reasons.size - 1].push(line)
    }
  }

  found
}

// Returns those of `orders` that fit the heading and one of its reasons, or none if the heading is
// too short to tell.
pub fn Printed.described(self, dish: Dish, orders: [List<Text>]) -> List<List<Text>>? {
  if @heading.contains(" others") { return none }

  clauses = read_heading(dish, @heading)
  given = clauses.filter(clause => clause.needs is :all).flat_map(clause => clause.names)
  under_heading = orders.filter(order => clauses.all(clause => clause.is_met_by(order)))
  Set.of(@reasons.flat_map(reason => fitting(dish, reason, given, under_heading))).keys()
}

type Needs = all | any | not_any

data Clause { needs: Needs, names: List<Text> = [] }

fn Clause.is_met_by(self, order: [Text]) -> Bool {
  match @needs {
    :all => @names.all(name => order.has(name))
    :any => @names.any(name => order.has(name))
    :not_any => not @names.any(name => order.has(name))
  }
}

// In "G0 > o1 > G0: o2", o1 only says which G0 is meant, and `options_in` skips it once it's
// joined.
fn with_joined_groups(text: Str) -> Text { text.replace(" > G", "G").replace(" G", "G") }

fn group_of(dish: Dish, name: Str) -> Size? {
  dish.choices.first_where(choice => choice.name == name)?.group
}

// A clause ends at a semicolon, or where a denial or another group's choices begin.
fn read_heading(dish: Dish, heading: Str) -> List<Clause> {
  var clauses = List<Clause>()
  for phrase in heading.split(';') {
    var clause = Clause { needs: :all }
    for word in with_joined_groups(phrase).split_in(ascii_set(" ,():")) {
      if word == "no" or word == "not" {
        clauses.push(replace(edit clause, Clause { needs: :not_any }))
      } else if word == "or" and clause.needs is :all {
        clause.needs = :any
      } else if options_in(word) is [name] {
        if clause.names.any(other => group_of(dish, other) != group_of(dish, name)) {
          clauses.push(replace(edit clause, Clause { needs: :all }))
        }

        clause.names.push(name)
      }
    }

    clauses.push(clause)
  }

  clauses
}

// `given` has the choices that the heading says every order has.
fn fitting(dish: Dish, reason: [Text], given: [Text], orders: [List<Text>]) -> List<List<Text>> {
  line = reason[0]
  if line.contains(" removed combination") {
    listed = reason[1..].map(below => options_in(below))
    expect number_in(line) == listed.size
    counted = counted_by(dish, line).filter(name => not given.has(name))
    return orders.filter(order => {
      listed.any(names => {
        names.all(name => order.has(name))
          and order.all(name => names.has(name) or not counted.has(name))
      })
    })
  }

  (_, some(members)) =
    line.cut_last(':') else return orders.filter(order => order.has(last_names([line])[0]))
  among = options_in(members)
  bound = number_in(line)
  orders.filter(order => {
    picked = among.count(name => order.has(name))
    if line.contains("more than") { picked > bound } else { picked < bound }
  })
}

// Returns the choices that a list of removed combinations is about.
fn counted_by(dish: Dish, line: Str) -> List<Text> {
  if line.cut_text("(counting only ") is (_, some(rest)) {
    return options_in(with_joined_groups(rest))
  }

  titled = read_title(dish, line.split('"').get(1) else panic("no title"))
  last_names(choice_paths(dish).filter(path => {
    titled.any(outer => path == outer or path.starts_with("{outer} > "))
  }))
}
