import random
import ./samples { dish_with, group, names, numbered, sides, sizes, started }

fn order_count(groups: Str) -> Text {
  var counter = Counter()
  counter.count(started(dish_with(groups))).decimal()
}

test "orders are counted exactly, however many there are" {
  expect order_count("") == "1"
  expect order_count("{sizes()}, {sides()}") == "9"
  expect order_count(numbered("Top", 2, 3, 5)) == "20"
  expect order_count("{sizes()}, {numbered("Top", 0, 70, 70)}") == "3541774862152233910272"
}

test "nested groups under a shared maximum are counted without visiting each order" {
  amount = `|"groups": [` + group("Amount", 1, 1, ["Light", "Extra"]) + "]"

  // This is 3^40, less the 2^40 orders that have every topping.
  expect order_count(numbered("Top", 0, 39, 40, amount)) == "12157664359545301025"
}

// How a topping in one group is tied to its namesake in another.
table Tie | on_first: Str | on_second: Str | allows_first: Bool | allows_second: Bool
    | allows_both: Bool {
  free            | ""          | ""          | true  | true  | true
  second_needs    | ""          | "only_with" | true  | false | true
  first_needs     | "only_with" | ""          | false | true  | true
  second_excludes | ""          | "not_with"  | true  | true  | false
  first_excludes  | "not_with"  | ""          | true  | true  | false
}

fn tied_option(number: Int, field: Str, other_group: Str) -> Text {
  if field.is_empty() { return "T{number}" }
  "T{number}|\"{field}\": \{\"{other_group}\": [\"T{number}\"]}"
}

// Adds one topping at a time. `ways[a][b]` counts the orders with that many from each group.
fn count_by_picks(ties: [Tie], first_max: Size, second_max: Size) -> Int {
  var ways = List.filled(first_max + 1, List.filled(second_max + 1, 0))
  ways[0][0] = 1
  for tie in ties {
    for a in reverse 0..first_max + 1 {
      for b in reverse 0..second_max + 1 {
        if tie.allows_first and a > 0 { ways[a][b] += ways[a - 1][b] }
        if tie.allows_second and b > 0 { ways[a][b] += ways[a][b - 1] }
        if tie.allows_both and a > 0 and b > 0 { ways[a][b] += ways[a - 1][b - 1] }
      }
    }
  }

  ways.sum(row => row.sum())
}

// The counter's time and memory go by how many parts it has to remember. Trying each set of
// toppings would take far more than this.
const few_parts = 3000

test "two groups that are tied topping by topping are counted without trying each set" (seed: u64) {
  var rng = random.new(seed)
  count = rng.between(16, 24)
  (first_max, second_max) = (rng.between(3, 10), rng.between(3, 10))
  kinds = rng.sample(Tie.all, rng.between(1, 3))
  ties = List.filled_by(count, _ => kinds[rng.below(kinds.size)])
  first = List.filled_by(count, at => tied_option(at, ties[at].on_first, "B"))
  var second = List.filled_by(count, at => tied_option(at, ties[at].on_second, "A"))
  rng.shuffle(edit second)
  groups = [
    group("A", 0, first_max, first.map(option => option[..])),
    group("B", 0, second_max, second.map(option => option[..])),
  ]

  var counter = Counter()
  expect counter.count(started(dish_with(groups.join(",")))).decimal()
    == "{count_by_picks(ties, first_max, second_max)}"
  expect counter.known.size + counter.impossible.size <= few_parts
}

test "combinations are listed with the simplest first" {
  dish = dish_with("{sides()}, {group("Extras", 0, 1, ["Ham"])}")
  var counter = Counter()
  expect counter.simplest(started(dish), 99).map(ids => names(dish, ids))
    == ["Fries", "Fries Ham", "Salad Ranch", "Salad Oil", "Salad Ranch Ham", "Salad Oil Ham"]
  expect counter.simplest(started(dish), 2).size == 2
}

test "a contradiction that only a search finds leaves no combinations" {
  apart = `|"not_with": {"B": ["B1", "B2"]}`
  order = started(dish_with("{numbered("A", 1, 1, 2, apart)}, {numbered("B", 1, 1, 2)}"))
  var counter = Counter()
  expect counter.count(order).is_zero()
  expect counter.simplest(order, 5).is_empty()
}
