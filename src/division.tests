import random
import ./samples { for_sales, numbered, sold }
import ./combinations

// Takes the numbers of some options of the group T.
fn with_toppings(count: sales.Count, numbers: [Int]) -> sales.Entry {
  sold(count, numbers.map(number => "T > T{number}").join("; "))
}

test "toppings that sell together go in different picks of one" {
  entries = [
    with_toppings(10, [1, 2]),
    with_toppings(5, [4, 3]),
    with_toppings(3, [1, 4]),
    with_toppings(1, [3, 1]),
  ]

  expect for_sales([numbered("T", 0, 2, 4)], entries, 2)
    == ["0-1 of T1 / T3, 0-1 of T2 / T4", "1 lost"]
}

test "parts may be uneven, and go by their first option" {
  pairs = [[1, 2], [4, 5], [1, 4], [2, 5], [1, 5], [2, 4]]
  entries = pairs.map(pair => with_toppings(5, [3, pair[0], pair[1]])) + [sold(8)]
  expect for_sales([numbered("T", 0, 3, 5)], entries, 4)
    == ["0-2 of T1 / T2 / T4 / T5, 0-1 of T3", "0 lost"]
}

test "an option is dropped if the others need the whole maximum" {
  entries = [[1, 3], [1, 4], [3, 4]].map(pair => with_toppings(5, pair))
  expect for_sales([numbered("T", 0, 2, 4)], entries + [with_toppings(1, [2])], 3)
    == ["0-2 of T1 / T3 / T4", "1 lost"]
}

test "the minimum goes to a part that every sale picks from" {
  entries = [with_toppings(2, [4]), with_toppings(2, [2]), with_toppings(2, [1, 2, 3, 4])]
  expect for_sales([numbered("T", 1, 4, 4)], entries, 2)
    == ["0-2 of T1 / T3, 1-2 of T2 / T4", "0 lost"]
}

// What follows tries every division of a small group.

fn score(shares: [Rule], sold_orders: [Sale]) -> (Int, Int) {
  kept = sold_orders.filter(sale => {
    sale.order.all(id => shares.any(share => share.among.has(id)))
      and shares.all(share => share.min <= share.among.count(id => sale.order.has(id)) <= share.max)
  })

  var orders = 1
  for share in shares {
    ways = combinations.ways_to_pick(share.among.size, share.min, share.max)
    orders *= Int(ways.to_u64() else panic("the group is small"))
  }

  (total(kept), orders)
}

fn is_sound(shares: [Rule], rule: Rule, limit: Limit) -> Bool {
  shares.all(share => max(share.min, 1) <= share.max <= share.among.size <= limit)
    and shares.sum(share => share.min) >= rule.min
    and shares.sum(share => share.max) <= rule.max
}

// `shares` have the options before `next` that aren't dropped.
fn best_score(shares: [Rule], next: Id, rule: Rule, limit: Limit, orders: [Sale]) -> (Int, Int) {
  if next == rule.among.size {
    return if is_sound(shares, rule, limit) { score(shares, orders) } else { (0, 0) }
  }

  var tries: List<List<Rule>> = [shares]
  for at, share in shares {
    if share.among.size == limit { continue }
    var longer = copy shares
    longer[at].among.push(next)
    tries.push(longer)
  }

  for most in 1..=min(rule.max - shares.sum(share => share.max), limit) {
    for least in 0..=min(rule.min - shares.sum(share => share.min), most) {
      tries.push(shares + [between([next], least, most)])
    }
  }

  tries.map(each => best_score(each, next + 1, rule, limit, orders)).max() else (0, 0)
}

// The search is greedy, so this has fixed seeds.
test "small groups get the best division that there is" {
  var rng = random.new(each(0..500))
  size = rng.between(3, 6)
  limit = rng.between(1, size - 1)
  most = rng.between(2, size)
  least = if rng.chance(0.5) { 0 } else { rng.between(1, min(most, size - 1)) }
  rule = between(List<Id>.filled_by(size, id => id), least, most)
  orders = List.filled_by(rng.between(1, 12), _ => Sale {
    order: Frozen.of(rng.sample(rule.among, rng.between(least, most)).sorted()),
    count: rng.between(1, 20),
  })

  shares = improve(layout.share_out(rule, limit), orders, limit, most).shares
  expect is_sound(shares, rule, limit)
  expect score(shares, orders) == best_score([], 0, rule, limit, orders)
}
