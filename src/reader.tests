// Reads names and the report as written, as README.md tells the restaurant's owner to. It knows the
// old menu, which has to be a random one, and nothing of the new menu or of how that was made.
//
// Only `read_clauses` knows how a name is worded.
import ./dish { Dish, Group }

// A choice or a group that a name speaks of. `given` has the last steps of its path, as many as the
// name gave. So in "G0: o1, o2" they're G0 and o2 for the second choice.
pub data Mention { path: Text, given: List<Text> }

pub type Needs = all | any | not_any

// A stretch of a name, about one group. It's shortened if it ends as in "or 3 others".
pub data Clause { needs: Needs = :all, mentions: List<Mention> = [], is_shortened: Bool = false }

pub fn Clause.paths(self) -> List<Text> { @mentions.map(mention => mention.path) }

fn Clause.is_met_by(self, order: [Text]) -> Bool {
  match @needs {
    :all => @paths().all(path => order.has(path))
    :any => @paths().any(path => order.has(path))
    :not_any => not @paths().any(path => order.has(path))
  }
}

// A whole name, or what's in one pair of its brackets. Each mention there is of one of `paths`.
// `group` has the steps of the group that stands in front, which lasts until the next semicolon.
data Level { paths: List<Text>, group: List<Text> = [] }

fn is_numbered(word: Str, letter: Str) -> Bool {
  word.trim_suffix(":").strip_prefix(letter)?.to_u64() is not none
}

fn is_option(word: Str) -> Bool { is_numbered(word, "o") }

fn is_group(word: Str) -> Bool { is_numbered(word, "G") }

// A path's " >" does the job of a colon, and a quotation mark that of a semicolon.
fn words_of(text: Str) -> List<Text> {
  var spaced = text.replace(" >", ":").replace("\"", ";")
  for mark in ["(", ")", ";", ","] { spaced = spaced.replace(mark, " {mark} ") }
  spaced.words().map(word => Text(word))
}

// Reads a text such as "G0: o1 (G0: o2, o3; o4), o5; o1 G1: not o6 or o7", and passes over any
// other words. A clause ends at a semicolon, or where a denial or another group's choices begin.
fn read_clauses(dish: Dish, words: [Text], top: Level) -> List<Clause> {
  var clauses: List<Clause> = [Clause {}], levels: List<Level> = [top], opener = List<Text>()
  for at, word in words {
    depth = levels.size - 1
    last = clauses.size - 1
    step = Text(word.trim_suffix(":"))
    if is_option(word) and words.get(at + 1) is some(next) and is_group(next) {
      // In "o1 G1", o1 only says which G1 is meant.
      opener = levels[depth].group + [step]
    } else if is_option(word) {
      add(edit clauses, only_meaning(levels[depth].group + [step], levels[depth].paths))
    } else if is_group(word) and word.ends_with(":") {
      levels[depth].group = replace(edit opener, []) + [step]
    } else if is_group(word) {
      add(edit clauses, only_meaning(replace(edit opener, []) + [step], levels[depth].paths))
      levels[depth].group = []
    } else if word == "(" and at > 0 and is_option(words[at - 1]) {
      outer = clauses[last].paths().last() else panic("that option was just read")
      opened = dish.groups.filter(each => each.parent is some(id) and dish.path(id) == outer)
      levels.push(Level { paths: paths_in(dish, opened) })
    } else {
      match word[..] {
        "(" => levels.push(Level { paths: top.paths })
        ")" => levels.truncate(depth)
        ";" => {
          levels[depth].group = []
          clauses.push(Clause {})
        }
        "no" | "not" => clauses.push(Clause { needs: :not_any })
        "or" if clauses[last].needs is :all => clauses[last].needs = :any
        "others" => clauses[last].is_shortened = true
        else => {}
      }
    }
  }

  clauses
}

fn add(edit clauses: List<Clause>, mention: Mention) {
  group = mention.path.cut_last('>').0
  if clauses[clauses.size - 1].paths().any(path => path.cut_last('>').0 != group) {
    clauses.push(Clause {})
  }

  clauses[clauses.size - 1].mentions.push(mention)
}

// The steps are the end of a path, or the whole of one, and have to fit just one of `paths`.
fn only_meaning(given: [Text], paths: [Text]) -> Mention {
  ending = given.join(" > ")
  if paths.has(ending) { return Mention { path: ending, given } }

  meanings = paths.filter(path => path.ends_with(" > {ending}"))
  expect meanings.size == 1
  Mention { path: meanings[0], given }
}

fn choice_paths(dish: Dish) -> List<Text> { dish.choices.map(choice => choice.path) }

fn all_paths(dish: Dish) -> List<Text> { choice_paths(dish) + dish.groups.map(each => each.path) }

fn paths_in(dish: Dish, groups: [Group]) -> List<Text> {
  groups.flat_map(each => each.choices.map(id => dish.path(id)))
}

const other_words: List<Text> = [
  "Dish", "(", ")", ";", ",", "and", "or", "no", "not", "of", "others",
]

// Unlike a line of the report, a name has no word that this reader doesn't know.
fn read_name(dish: Dish, name: Str, top: Level) -> List<Clause> {
  words = words_of(name)
  for word in words {
    is_number = word.trim_prefix("#").to_u64() is not none
    expect is_option(word) or is_group(word) or is_number or other_words.has(word)
  }

  read_clauses(dish, words, top)
}

// Takes the clauses of a name that denies nothing, and offers no alternatives.
fn plain_mentions(clauses: [Clause]) -> List<Mention> {
  expect clauses.all(clause => clause.needs is :all)
  clauses.flat_map(clause => clause.mentions)
}

// Reads a listing's name, or a heading in the report.
pub fn read_listing(dish: Dish, name: Str) -> List<Clause> {
  read_name(dish, name, Level { paths: choice_paths(dish) })
}

pub fn read_title(dish: Dish, title: Str) -> List<Mention> {
  plain_mentions(read_name(dish, title, Level { paths: all_paths(dish) }))
}

// Returns the choices that a title names, and those of the groups that it names.
fn choices_under(dish: Dish, titled: [Mention]) -> List<Text> {
  titled.flat_map(mention => {
    named = dish.groups.filter(each => each.path == mention.path)
    if named.is_empty() { [mention.path] } else { paths_in(dish, named) }
  })
}

// Reads the name of an option or a removed combination. If its title mentions just one thing, that
// one's group stands in front of it.
pub fn read_option(dish: Dish, name: Str, titled: [Mention]) -> List<Mention> {
  var top = Level { paths: choices_under(dish, titled) }
  if titled is [only] and only.given.last_where(step => is_group(step)) is some(group) {
    top.group = [group]
  }

  plain_mentions(read_name(dish, name, top))
}

// Reads whatever a line of the report mentions, unless it's a removed combination.
pub fn read_line(dish: Dish, line: Str) -> List<Mention> {
  clauses = read_clauses(dish, words_of(line), Level { paths: all_paths(dish) })
  clauses.flat_map(clause => clause.mentions)
}

pub fn paths_of(mentions: [Mention]) -> List<Text> { mentions.map(each => each.path).sorted() }

// Returns whether a mention begins with a group, or else with a choice that has short names.
pub fn Mention.gives_its_group(self, dish: Dish) -> Bool {
  steps = @path.split_text(" > ").list()
  group = steps[..steps.size - @given.size].join(" > ")
  is_group(@given[0]) or dish.groups.any(each => each.path == group and each.has_short_names)
}

// The rest is about the report's losses. It takes an order as the paths of its choices.

// What the report prints about one listing. Each reason is a "- any with" line and those below it.
pub data Printed { heading: Text, lost: Int, reasons: List<List<Text>> }

fn number_in(line: Str) -> Int {
  line.words().filter_map(word => word.replace(",", "").to_int()).first() else panic("no number")
}

pub fn read_report(text: Str) -> List<Printed> {
  var found = List<Printed>()
  for line in text.lines() {
    if line.cut_text(" loses ") is (heading, some(rest)) {
      found.push(Printed { heading: heading.trim(), lost: number_in(rest), reasons: [] })
    } else if line.starts_with("    ") {
      edit reasons = found[found.size - 1].reasons
      if line.starts_with("    - ") { reasons.push([]) }
      reasons[reasons.size - 1].push(line)
    }
  }

  found
}

// Returns those of `orders` that fit the heading and one of its reasons, or none if the heading is
// too short to tell.
pub fn Printed.described(self, dish: Dish, orders: [List<Text>]) -> List<List<Text>>? {
  clauses = read_listing(dish, @heading)
  if clauses.any(clause => clause.is_shortened) { return none }

  given = clauses.filter(clause => clause.needs is :all).flat_map(clause => clause.paths())
  under_heading = orders.filter(order => clauses.all(clause => clause.is_met_by(order)))
  Set.of(@reasons.flat_map(reason => fitting(dish, reason, given, under_heading))).keys()
}

// `given` has the choices that the heading says every order has.
fn fitting(dish: Dish, reason: [Text], given: [Text], orders: [List<Text>]) -> List<List<Text>> {
  line = reason[0]
  if title_in(line) is some(title) {
    titled = read_title(dish, title)
    listed = reason[1..].map(below => paths_of(read_option(dish, below, titled)))
    expect number_in(line) == listed.size
    counted = counted_by(dish, line, titled).filter(path => not given.has(path))
    return orders.filter(order => {
      listed.any(paths => {
        paths.all(path => order.has(path))
          and order.all(path => paths.has(path) or not counted.has(path))
      })
    })
  }

  among = paths_of(read_line(dish, line))
  if not line.contains(" of these from ") { return orders.filter(order => order.has(among[0])) }

  bound = number_in(line)
  orders.filter(order => {
    picked = among.count(path => order.has(path))
    if line.contains("more than") { picked > bound } else { picked < bound }
  })
}

// Returns the title, if this line begins a list of removed combinations.
pub fn title_in(line: Str) -> Str? {
  if not line.contains(" removed combination") { return none }
  line.split('"').get(1) else panic("no title")
}

// Returns the choices that a list of removed combinations is about.
fn counted_by(dish: Dish, line: Str, titled: [Mention]) -> List<Text> {
  if line.cut_text("(counting only ") is (_, some(rest)) {
    return paths_of(read_line(dish, rest.cut(')').0))
  }

  outer = choices_under(dish, titled)
  choice_paths(dish)
    .filter(path => outer.any(each => path == each or path.starts_with("{each} > ")))
}
