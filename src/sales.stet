// Reads the record of what has sold, and matches it with the old menu's orders.
import json { Json }
import ./dish { Dish, Id, is_among }
import ./meaning

pub type Count = Int where 1 <= it <= 1_000_000_000

data SalesFile is Json { sales: List<Entry> }

pub data Entry is Json { dish: Text, choices: List<Text> = [], count: Count = 1 }

pub data InvalidSales { message: Text }

// An order, with its choices in the menu's order, and how often it sold. The search copies these
// all the time, so the copies share their choices.
pub data Sale { order: Frozen<List<Id>>, count: Int }

pub fn total(sales: [Sale]) -> Int { sales.sum(sale => sale.count) }

pub fn Sale.choices(self) -> List<Id> { copy @order[..] }

// Returns what the order has of `among`, which is sorted.
pub fn Sale.choices_among(self, among: [Id]) -> List<Id> {
  @order.filter(id => is_among(id, among))
}

// Leaves no trace of the sequence that the sales came in. The orders are copied so that they're in
// sequence in memory too, which makes a large search much faster.
pub fn in_menu_order(sales: [Sale]) -> List<Sale> {
  sorted = sales.sorted_by(sale => sale.order[..])
  sorted.map(sale => Sale { order: Frozen.of(sale.choices()), count: sale.count })
}

// Reduces each order to its choices of `among`, and adds up those that are then the same.
pub fn merged(sales: [Sale], among: [Id]) -> List<Sale> {
  var counts = Map<List<Id>, Int>()
  for sale in sales {
    counts.get_or_insert(sale.choices_among(among), 0) += sale.count
  }

  from_counts(counts)
}

// Returns how many of the sales have each choice that any of them has.
pub fn per_choice(sales: [Sale]) -> Map<Id, Int> {
  var counts = Map<Id, Int>()
  for sale in sales {
    for id in sale.order { counts.get_or_insert(id, 0) += sale.count }
  }

  counts
}

// Puts the best sellers first, and leaves ties as they are.
pub fn ranked(ids: [Id], sales: [Sale]) -> List<Id> {
  counts = per_choice(sales)
  ids.sorted_by(id => -(counts.get(id) else 0))
}

pub type Reason = no_dish(Text) | no_choice(Text) | not_allowed

// Entries are numbered from 1.
pub data Skipped { number: Int, reason: Reason }

// A dish has one sale for each order, in the sequence of their first entries.
pub data Matched { by_dish: List<List<Sale>>, skipped: List<Skipped> }

pub fn parse(source: [u8]) -> List<Entry> {
  file = json.decode_strict<SalesFile>(source) catch e {
    fail InvalidSales { message: explain(source, e) }
  }

  file.sales
}

// The reader counts entries from 0, unlike the report, and gives only the column of a field that it
// doesn't know.
fn explain(source: [u8], mistake: json.Error) -> Text {
  at = entry_index(mistake.path)
    else return "the sales: {unknown_field(source, none) else "{mistake}"}"
  problem = if mistake.path.cut('.') is (_, some(field)) {
    "{json.quote(field)}: {mistake.reason}"
  } else {
    unknown_field(source, at) else "{mistake.reason}"
  }

  "sales entry {(at + 1).with_commas()}: {problem}"
}

// Takes a path such as sales[0].count.
fn entry_index(path: Str) -> Int? { (try path.strip_prefix("sales[")).cut(']').0.to_int() }

// Looks in one entry, or else at the top of the file.
fn unknown_field(source: [u8], entry: Int?) -> Text? {
  document = json.parse(source) catch _ { return none }  // Broken JSON has no fields to name.
  object = if entry is some(at) { document.at("sales").item(at) } else { document.root() }
  known: List<Str> = if entry is none { ["sales"] } else { ["dish", "choices", "count"] }
  member = try (try object.as_object()).first_where(member => not known.has(member.name))
  "there is no field {json.quote(member.name)}"
}

pub fn match_up(dishes: [Dish], entries: [Entry]) -> Matched {
  claim result.by_dish.size == dishes.size and every at, sold in result.by_dish {
    every sale in sold { meaning.was_allowed(dishes[at], sale.order) }
  }

  positions = positions_of(dishes.map(dish => dish.name))
  ids = dishes.map(dish => positions_of(dish.choices.map(choice => choice.path)))
  var counts = List.filled(dishes.size, Map<List<Id>, Int>()), skipped = List<Skipped>()
  for index, entry in entries {
    invariant counts.size == dishes.size and every at, sold in counts {
      every order, _ in sold { meaning.was_allowed(dishes[at], order) }
    }

    {
      at = positions.get(entry.dish) else fail Reason.no_dish(entry.dish)
      counts[at].get_or_insert(order_of(dishes[at], ids[at], entry.choices), 0) += entry.count
    } catch reason {
      skipped.push(Skipped { number: index + 1, reason })
    }
  }

  Matched { by_dish: counts.map(each => from_counts(each)), skipped }
}

fn positions_of(names: [Text]) -> Map<Text, Size> {
  Map.of(List<Size>.filled_by(names.size, at => at), at => (names[at], at))
}

fn from_counts(counts: Map<List<Id>, Int>) -> List<Sale> {
  claim every sale in result { counts.has(sale.order) }

  counts.map((order, count) => Sale { order: Frozen.of(order), count })
}

// Fails with the reason why `paths` aren't an order of the dish.
fn order_of(dish: Dish, ids: Map<Text, Size>, paths: [Text]) -> List<Id> {
  claim if succeeds { meaning.was_allowed(dish, result) }

  var given = List<Id>()
  for path in paths { given.push(ids.get(path) else fail Reason.no_choice(path)) }
  if Set.of(given).size < given.size { fail Reason.not_allowed }

  var order = copy given
  for id in given {
    var inner = id
    while dish.parent(inner) is some(outer) {
      order.push_unique(outer)
      inner = outer
    }
  }

  order.sort()
  if not is_allowed(dish, order) { fail Reason.not_allowed }
  order
}

fn is_allowed(dish: Dish, order: [Id]) -> Bool {
  claim result == meaning.was_allowed(dish, order)

  order.all(id => id < dish.choices.size and count_among(order, [id]) <= 1)
    and dish.rules.all(rule => {
      (rule.trigger is some(id) and not order.has(id))
        or rule.min <= count_among(order, rule.among) <= rule.max
    })
}

fn count_among(order: [Id], among: [Id]) -> Int {
  claim result == meaning.number_among(order, among)

  order.count(id => among.has(id))
}
